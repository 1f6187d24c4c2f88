// Adds up the bills that were already sent, and refuses them if a file seems to be missing.
import time { Date }
import ./money { Money }

// A row of a report that was sent. A refund is negative.
pub data Row { vehicle: Text, day: Date, charged: Money }

// What each vehicle was billed for each day.
pub type Billed = Map<Text, Map<Date, Money>>

pub type Refusal =
  | too_large
  | below_zero(Text, Date)  // this vehicle was refunded more than it was charged
  | no_traffic(Date)        // somebody was billed for this day, but none of its passages were given

pub spec fn billed_on(rows: [Row], vehicle: Str, day: Date) -> Int {
  rows.sum(row => if row.vehicle == vehicle and row.day == day { row.charged.units } else { 0 })
}

pub spec fn units_on(days: Map<Date, Money>, day: Date) -> Int { (days.get(day) else 0).units }

pub spec fn sum_on(billed: Billed, vehicle: Str, day: Date) -> Int {
  if billed.get(vehicle) is some(days) { units_on(days, day) } else { 0 }
}

// Even without their signs, real bills add up to far less than this.
pub spec fn is_vast(rows: [Row]) -> Bool {
  rows.sum(row => max(row.charged.units, -row.charged.units)) > Int.max_value()
}

// Days before `since` are left out.
pub fn add_up(rows: [Row], since: Date) -> Billed {
  claim if fails { fails :too_large and is_vast(rows) }
  claim if succeeds {
    every vehicle: Text, day: Date {
      sum_on(result, vehicle, day) == if day < since { 0 } else { billed_on(rows, vehicle, day) }
    }
  }

  // With charges and refunds taken apart, no sum of any of the rows can overflow, in any order.
  charges = rows.sum(row => if row.day < since { 0 } else { i128(max(row.charged.units, 0)) })
  refunds = rows.sum(row => if row.day < since { 0 } else { i128(min(row.charged.units, 0)) })
  if max(charges, -refunds) > Int.max_value() { fail Refusal.too_large }

  var billed = Billed()
  for at, row in rows {
    invariant every vehicle: Text, day: Date {
      sum_on(billed, vehicle, day)
        == if day < since { 0 } else { billed_on(rows[..at], vehicle, day) }
    }

    if row.day < since { continue }
    billed.get_or_insert(row.vehicle, Map()).get_or_insert(row.day, 0) += row.charged
  }

  billed
}

// What each vehicle was billed for one day, in cents. Unlike `add_up`, this refuses no sum.
pub fn cents_on(rows: [Row], day: Date) -> Map<Text, i128> {
  claim every vehicle: Text {
    (result.get(vehicle) else 0) == billed_on(rows, vehicle, day)
  }

  var cents = Map<Text, i128>()
  for at, row in rows {
    invariant every vehicle: Text {
      (cents.get(vehicle) else 0) == billed_on(rows[..at], vehicle, day)
    }

    if row.day == day { cents.get_or_insert(row.vehicle, 0) += row.charged.units }
  }

  cents
}

// `traffic` has each day on which any vehicle has a passage or an item.
pub fn check(billed: Billed, traffic: Set<Date>) {
  claim never fails :too_large
  claim if succeeds {
    every vehicle: Text, day: Date {
      sum_on(billed, vehicle, day) == 0 or sum_on(billed, vehicle, day) > 0 and traffic.has(day)
    }
  }

  claim if fails :below_zero(vehicle, day) { sum_on(billed, vehicle, day) < 0 }
  claim if fails :no_traffic(day) {
    not traffic.has(day) and any vehicle: Text { sum_on(billed, vehicle, day) > 0 }
  }

  if earliest(billed, (_, sum) => sum < 0) is some((day, vehicle)) {
    fail Refusal.below_zero(vehicle, day)
  }

  if earliest(billed, (day, sum) => sum > 0 and not traffic.has(day)) is some((day, _)) {
    fail Refusal.no_traffic(day)
  }
}

// The first day and vehicle that match, so that a refusal doesn't depend on the order of the rows.
fn earliest(billed: Billed, matches: pure fn(Date, Money) -> Bool) -> (Date, Text)? {
  claim if result is none {
    every _, days in billed {
      every day, sum in days { not matches(day, sum) }
    }
  }

  claim if result is some((day, vehicle)) {
    billed.has(vehicle) and billed[vehicle].has(day) and matches(day, billed[vehicle][day])
  }

  var first: (Date, Text)? = none
  for vehicle, days in billed {
    invariant if first is some((day, found)) {
      billed.has(found) and billed[found].has(day) and matches(day, billed[found][day])
    } else {
      every done, own in billed {
        _rest.has(done) or every day, sum in own { not matches(day, sum) }
      }
    }

    day = days.keys().filter(day => matches(day, days[day])).min() else continue
    first = min(first else (day, vehicle), (day, vehicle))
  }

  first
}
