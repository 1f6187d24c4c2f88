// Adds up the bills that were already sent, and refuses them if a file seems doubled or missing.
import time { Date }
import ./money { Money }

// A row of a report that was sent. A refund is negative.
pub data Row { vehicle: Text, day: Date, charged: Money }

// What each vehicle was billed for each day, in cents. Unlike Money, these can hold any sum of
// rows.
pub type Sums = Map<Text, Map<Date, i128>>

pub type Refusal =
  | doubled(Text, Text)  // these two files have the same bytes
  | too_large
  | below_zero(Text, Date)  // this vehicle was refunded more than it was charged
  | no_traffic(Date)        // somebody was billed for this day, but none of its passages were given

pub fn Refusal.message(self) -> Text {
  match self {
    :doubled(first, second) => "{first} and {second} are the same, so their rows would count twice"
    :too_large => "the billed amounts are too large to add up"
    :below_zero(vehicle, day) =>
      "{vehicle} was billed less than zero for {day}, so a bill may be missing"
    :no_traffic(day) => "{day} was billed but has no passages, so a file of them may be missing"
  }
}

// What the rows add up to for this vehicle and day, in cents.
pub spec fn billed_on(rows: [Row], vehicle: Str, day: Date) -> Int {
  rows.sum(row => if row.vehicle == vehicle and row.day == day { row.charged.units } else { 0 })
}

// The entry for this vehicle and day, or 0 if there's none.
pub spec fn look_up(sums: Sums, vehicle: Str, day: Date) -> Int {
  if sums.get(vehicle) is some(days) { days.get(day) else 0 } else { 0 }
}

// Even without their signs, real bills add up to far less than this.
pub spec fn is_vast(rows: [Row]) -> Bool {
  rows.sum(row => max(row.charged.units, -row.charged.units)) > Int.max_value()
}

// Without `--since`, every day is included.
pub spec fn is_included(day: Date, since: Date?) -> Bool {
  if since is some(first) { day >= first }
}

pub fn is_on_or_after(day: Date, since: Date?) -> Bool {
  claim result == is_included(day, since)

  if since is some(first) { day >= first } else { true }
}

// Days before `since` are left out.
pub fn add_up(rows: [Row], since: Date?) -> Sums {
  claim every vehicle: Text, day: Date {
    look_up(result, vehicle, day)
      == if is_included(day, since) { billed_on(rows, vehicle, day) } else { 0 }
  }

  var sums = Sums()
  for at, row in rows {
    invariant every vehicle: Text, day: Date {
      look_up(sums, vehicle, day)
        == if is_included(day, since) { billed_on(rows[..at], vehicle, day) } else { 0 }
    }

    if not is_on_or_after(row.day, since) { continue }
    sums.get_or_insert(row.vehicle, Map()).get_or_insert(row.day, 0) += row.charged.units
  }

  sums
}

pub type SeenFiles { name_by_contents: Map<Text, Text> }

pub fn SeenFiles.new() -> SeenFiles { SeenFiles { name_by_contents: Map() } }

// Equal rows each count, so a file that's given twice would be refunded in full. It's refused,
// unless all of its `rows` from `since` on are 0.00.
pub fn SeenFiles.add(edit self, name: Str, take contents: Text, rows: [Row], since: Date?) {
  if not rows.any(row => is_on_or_after(row.day, since) and row.charged != 0) { return }
  if @name_by_contents.get(contents) is some(first) { fail Refusal.doubled(first, name) }
  @name_by_contents[contents] = name
}

// Makes sure that the sums from `since` on fit in a Money. Charges and refunds are totaled apart,
// so that this holds for any of those rows, in any order.
pub fn check_size(rows: [Row], since: Date?) {
  claim if fails { fails :too_large and is_vast(rows) }

  var charges: i128 = 0, refunds: i128 = 0
  for at, row in rows {
    invariant min(charges, refunds) >= 0
      and charges + refunds <= rows[..at].sum(done => max(done.charged.units, -done.charged.units))

    if not is_on_or_after(row.day, since) { continue }
    if row.charged > 0 { charges += row.charged.units } else { refunds -= row.charged.units }
  }

  if max(charges, refunds) > Int.max_value() { fail Refusal.too_large }
}

// `traffic` has each day on which any vehicle has a passage or an item.
pub fn check_complete(sums: Sums, traffic: Set<Date>, since: Date?) {
  claim never fails :too_large | :doubled(_, _)
  claim if succeeds {
    every vehicle: Text, day: Date {
      sum = look_up(sums, vehicle, day)
      not is_included(day, since) or sum == 0 or sum > 0 and traffic.has(day)
    }
  }

  claim if fails :below_zero(vehicle, day) {
    is_included(day, since) and look_up(sums, vehicle, day) < 0
  }

  claim if fails :no_traffic(day) {
    is_included(day, since)
      and not traffic.has(day)
      and any vehicle: Text { look_up(sums, vehicle, day) > 0 }
  }

  below_zero = earliest(sums, (day, sum) => is_on_or_after(day, since) and sum < 0)
  if below_zero is some((day, vehicle)) { fail Refusal.below_zero(vehicle, day) }

  no_traffic =
    earliest(sums, (day, sum) => is_on_or_after(day, since) and sum > 0 and not traffic.has(day))
  if no_traffic is some((day, _)) { fail Refusal.no_traffic(day) }
}

// The first day and vehicle that match, so that a refusal doesn't depend on the order of the rows.
fn earliest(sums: Sums, matches: pure fn(Date, i128) -> Bool) -> (Date, Text)? {
  claim if result is none {
    every _, days in sums {
      every day, sum in days { not matches(day, sum) }
    }
  }

  claim if result is some((day, vehicle)) {
    sums.has(vehicle) and sums[vehicle].has(day) and matches(day, sums[vehicle][day])
  }

  var first: (Date, Text)? = none
  for vehicle, days in sums {
    invariant if first is some((day, found)) {
      sums.has(found) and sums[found].has(day) and matches(day, sums[found][day])
    } else {
      every done, own in sums {
        _rest.has(done) or every day, sum in own { not matches(day, sum) }
      }
    }

    day = days.keys().filter(day => matches(day, days[day])).min() else continue
    first = min(first else (day, vehicle), (day, vehicle))
  }

  first
}
