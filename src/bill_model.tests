// A slow, obvious model of the whole command, from the rules in README.md and NOTES.md: random
// traffic on a model road, the files that describe it, and the reports that they should give.
import random { Rng }
import zone
import ./helpers
import ./model { World, amount_text }

data Passage { vehicle: Text, tick: Int, gantry: Text }

// Caps and the fee are in cents, and the pause and the reread window are in ticks.
pub data Traffic {
  world: World,
  seen: List<Passage>,
  standard_cap: Int,
  van_cap: Int,
  pause: Int,
  window: Int,
  fee: Int,
}

const vehicles: [Str; 3] = ["CAR", "CAR2", "VAN"]

// Passages may be at the same instant, at the same gantry, or at one that isn't in the network.
pub fn random_traffic(edit rng: Rng, world: World) -> Traffic {
  var seen = List<Passage>()
  for vehicle in vehicles {
    var tick = rng.below(6), gantry = "A"
    for _ in 0..rng.below(10) {
      tick += rng.below(if rng.below(5) == 0 { 16 } else { 7 })
      if rng.below(5) > 0 { gantry = model.gantry_names[rng.below(6)] }
      if rng.below(15) == 0 { gantry = "X" }
      seen.push(Passage { vehicle, tick, gantry })
    }
  }

  Traffic {
    world,
    seen,
    standard_cap: rng.below(100),
    van_cap: rng.below(200),
    pause: rng.below(8),
    window: rng.below(3),
    fee: if rng.below(2) == 0 { 0 } else { 1 + rng.below(40) },
  }
}

pub fn Traffic.options(self) -> Text {
  clocks = @world.clocks
  (pause, window) = (@pause * clocks.tick_seconds, @window * clocks.tick_seconds)
  "--zone {clocks.zone} --pause {pause}s --reread-window {window}s"
    + " --trip-fee {amount_text(@fee)}"
}

pub fn Traffic.network_file(self) -> Text {
  file("from,to,min_seconds,prices", @world.roads.map(road => {
    "{road.from},{road.to},{road.ticks * @world.clocks.tick_seconds},{road.prices_text()}"
  }))
}

pub fn Traffic.caps_file(self) -> Text {
  file("vehicle,cap", ["Van,{amount_text(@van_cap)}", "*,{amount_text(@standard_cap)}"])
}

// Each passage once or twice, in any order, and with its plate and its time spelled either way.
pub fn Traffic.passage_files(self, edit rng: Rng) -> (Text, Text) {
  var lines = List<Text>()
  for passage in @seen {
    for _ in 0..1 + rng.below(2) {
      plate = if rng.below(2) == 0 { passage.vehicle } else { passage.vehicle.lower_ascii() }
      time = if rng.below(2) == 0 {
        @timestamp(passage.tick)
      } else {
        "{@world.clocks.moment_of(passage.tick)}"
      }

      lines.push("{plate},{passage.gantry},{time}")
    }
  }

  rng.shuffle(edit lines)
  cut = rng.below(lines.size + 1)
  (file("vehicle,gantry,time", lines[..cut]), file("vehicle,gantry,time", lines[cut..]))
}

fn file(header: Str, lines: [Text]) -> Text {
  "{header}\n" + lines.map(line => "{line}\n").join("")
}

fn Traffic.on_the_clock(self, pattern: Str, tick: Int) -> Text {
  zone.format(pattern, @world.clocks.moment_of(tick) + @world.clocks.offset_at(tick) * 1m)
}

fn Traffic.timestamp(self, tick: Int) -> Text {
  offset = @world.clocks.offset_at(tick)
  (sign, minutes) = (if offset < 0 { "-" } else { "+" }, offset.abs())
  "{@on_the_clock("%FT%T", tick)}{sign}{(minutes / 60).zero_pad(2)}:{(minutes % 60).zero_pad(2)}"
}

// A line of the bill.
data Line {
  from: Text,
  entered: Int,
  to: Text,
  exited: Int,
  kind: Text,
  reason: Text = "",
  price: Int = 0,
  vehicle: Text = "",
  trip: Int = 0,
  day: Text = "",
  charged: Int = 0,
}

fn Traffic.is_known(self, gantry: Str) -> Bool {
  @world.roads.any(road => road.from == gantry or road.to == gantry)
}

fn Traffic.trips_of(self, vehicle: Str) -> List<List<Passage>> {
  var own = List<Passage>()
  for passage in @seen {
    if passage.vehicle == vehicle { own.push_unique(passage) }
  }

  own.sort_by(passage => (passage.tick, passage.gantry[..]))
  var trips = List<List<Passage>>()
  for at, next in own {
    if own.any(other => other.gantry == next.gantry and 0 < next.tick - other.tick <= @window) {
      continue
    }

    // A reread isn't billed, but the vehicle was seen then.
    if trips.last()?.last() is some(last)
        and next.tick - own[at - 1].tick <= @driving(last.gantry, next.gantry) + @pause {
      trips[trips.size - 1].push(next)
    } else {
      trips.push([next])
    }
  }

  trips
}

fn Traffic.driving(self, from: Str, to: Str) -> Int {
  direct = @world.roads.first_where(road => road.from == from and road.to == to)
  direct?.ticks else @world.fastest_ticks([from], to) else 0
}

fn unbilled(first: Passage, second: Passage, kind: Str, reason: Str) -> List<Line> {
  [
    Line {
      from: first.gantry,
      entered: first.tick,
      to: second.gantry,
      exited: second.tick,
      kind,
      reason,
    },
  ]
}

fn Traffic.gap_lines(self, first: Passage, second: Passage) -> List<Line> {
  (from, left, to, arrived) = (first.gantry, first.tick, second.gantry, second.tick)
  if not @is_known(from) or not @is_known(to) {
    return unbilled(first, second, "review", "unknown_gantry")
  }

  if from == to { return unbilled(first, second, "review", "same_gantry") }
  if @world.fastest_ticks([from], to) is none {
    return unbilled(first, second, "review", "no_route")
  }

  for road in @world.roads {
    if road.from == from and road.to == to and road.ticks <= arrived - left {
      return [
        Line {
          from,
          entered: left,
          to,
          exited: arrived,
          kind: "observed",
          price: @world.cents_at(road, left),
        },
      ]
    }
  }

  steps = @world.best_route(from, left, to, arrived)
    else return unbilled(first, second, "review", "too_fast")
  List.filled_by(steps.size, at => Line {
    from: steps[at].from,
    entered: steps[at].entered,
    to: steps[at].to,
    exited: steps.get(at + 1)?.entered else arrived,
    kind: "inferred",
    price: steps[at].cents,
  })
}

fn Traffic.trip_lines(self, trip: [Passage]) -> List<Line> {
  if trip is [only] {
    if @is_known(only.gantry) { return unbilled(only, only, "lone", "") }
    return unbilled(only, only, "review", "unknown_gantry")
  }

  var lines = List<Line>()
  for at in 1..trip.size { lines += @gap_lines(trip[at - 1], trip[at]) }
  @with_fee(trip[0], with_overlaps(lines))
}

fn Traffic.with_fee(self, first: Passage, take lines: List<Line>) -> List<Line> {
  if @fee == 0 or not lines.any(line => line.kind == "observed" or line.kind == "inferred") {
    return lines
  }

  (gantry, tick) = (first.gantry, first.tick)
  lines.insert(0, Line {
    from: gantry,
    entered: tick,
    to: gantry,
    exited: tick,
    kind: "fee",
    price: @fee,
  })

  lines
}

// Cuts one trip at its gaps for review, and sets each inferred link beside the other parts.
fn with_overlaps(lines: [Line]) -> List<Line> {
  var parts: List<List<Line>> = [[]]
  for line in lines {
    parts[parts.size - 1].push(line)
    if line.kind == "review" { parts.push([]) }
  }

  var reviewed = List<Line>()
  for at, part_lines in parts {
    for line in part_lines {
      is_overlap = line.kind == "inferred"
        and (has_link(parts[..at], line, ["observed", "inferred"])
          or has_link(parts[at + 1..], line, ["observed"]))
      reviewed.push(
        if is_overlap { Line { ..line, kind: "review", reason: "overlap", price: 0 } } else { line }
      )
    }
  }

  reviewed
}

fn has_link(parts: [List<Line>], link: Line, kinds: [Str]) -> Bool {
  parts.any(lines => {
    lines.any(line => line.from == link.from and line.to == link.to and kinds.has(line.kind))
  })
}

fn Traffic.cap_of(self, vehicle: Str) -> Int {
  if vehicle == "VAN" { @van_cap } else { @standard_cap }
}

fn Traffic.bill(self) -> List<Line> {
  var bill = List<Line>()
  for vehicle in vehicles {
    for at, trip in @trips_of(vehicle) {
      for line in @trip_lines(trip) {
        day = @on_the_clock("%F", line.entered)
        spent =
          bill.filter(done => done.vehicle == vehicle and done.day == day).sum(done => done.charged)
        charged = min(line.price, @cap_of(vehicle) - spent)
        bill.push(Line { ..line, vehicle, trip: at + 1, day, charged })
      }
    }
  }

  bill
}

// Each report's name and text, and the summary that goes with all of them.
pub fn Traffic.expected(self) -> (List<(Text, Text)>, Text) {
  bill = @bill()
  reviews = bill.filter(line => line.kind == "review")

  items = file(
    "vehicle,trip,day,from,to,entered,exited,kind,reason,price,cap_discount,charged",
    bill.map(
      line => "{line.vehicle},{line.trip},{line.day},{@span([line])},{line.kind},{line.reason},{amounts([line])}"
    ),
  )

  trips = file(
    "vehicle,trip,from,to,entered,exited,inferred_links,review_gaps,price,cap_discount,charged",
    bill
      .group_by(line => "{line.vehicle},{line.trip}")
      .map((key, lines) => "{key},{@span(lines)},{totals(lines)}"),
  )

  days = file(
    "vehicle,day,cap,inferred_links,review_gaps,price,cap_discount,charged",
    bill.group_by(line => "{line.vehicle},{line.day}").map((key, lines) => {
      "{key},{amount_text(@cap_of(lines[0].vehicle))},{totals(lines)}"
    }),
  )

  review = file(
    "vehicle,trip,from,to,entered,exited,reason",
    reviews.map(line => "{line.vehicle},{line.trip},{@span([line])},{line.reason}"),
  )

  vehicles_seen = vehicles.count(vehicle => @seen.any(passage => passage.vehicle == vehicle))
  charged = amount_text(bill.sum(line => line.charged))
  gaps = reviews.size.with_noun("gap", "gaps")
  summary = "gantry: {vehicles_seen.with_noun("vehicle", "vehicles")}, {charged} charged, {gaps} for review\n"
  ([("items", items), ("trips", trips), ("days", days), ("review", review)], summary)
}

fn Traffic.span(self, lines: [Line]) -> Text {
  (first, last) = (lines[0], lines[lines.size - 1])
  "{first.from},{last.to},{@timestamp(first.entered)},{@timestamp(last.exited)}"
}

fn totals(lines: [Line]) -> Text {
  inferred = lines.count(line => line.kind == "inferred")
  "{inferred},{lines.count(line => line.kind == "review")},{amounts(lines)}"
}

fn amounts(lines: [Line]) -> Text {
  (price, charged) = (lines.sum(line => line.price), lines.sum(line => line.charged))
  [price, price - charged, charged].map(amount_text).join(",")
}

// A row of a bill that was sent, in cents.
data Charge { vehicle: Text, day: Text, cents: Int }

// What's given with `--report adjustments`. `since` is empty if every day is compared.
pub data Round { sent: List<Charge>, since: Text, min_debit: Int }

// The items of an earlier run that lacked some passages, and now and then a stray row.
pub fn Traffic.random_round(self, edit rng: Rng) -> Round {
  early = Traffic { ..self, seen: @seen.filter(_ => rng.below(5) > 0) }
  var sent =
    early.bill().map(line => Charge { vehicle: line.vehicle, day: line.day, cents: line.charged })

  // The first of these is long before any traffic.
  days = [-20_000, 0, 0, 50, 50].map(tick => @on_the_clock("%F", tick))
  for _ in 0..rng.below(3) {
    vehicle = ["BUS", "CAR", "CAR1", "VAN"][rng.below(4)]
    sent.push(Charge { vehicle, day: days[rng.below(days.size)], cents: 10 * rng.below(8) - 10 })
  }

  rng.shuffle(edit sent)
  since = if rng.below(2) == 0 { "" } else { days[rng.below(days.size)] }
  Round { sent, since, min_debit: 10 * rng.below(8) }
}

pub fn Round.options(self) -> Text {
  "--min-debit {amount_text(@min_debit)}" + if @since == "" { "" } else { " --since {@since}" }
}

pub fn Round.billed_file(self) -> Text {
  file("vehicle,day,charged", @sent.map(row => "{row.vehicle},{row.day},{signed_text(row.cents)}"))
}

fn signed_text(cents: Int) -> Text {
  (if cents < 0 { "-" } else { "" }) + amount_text(cents.abs())
}

data Compared { vehicle: Text, day: Text, billed: Int, due: Int }

// Every vehicle and day that's compared, in the days report's order.
fn compare(bill: [Line], round: Round) -> List<Compared> {
  var compared = List<Compared>()
  for vehicle in Set.of(bill.map(line => line.vehicle) + round.sent.map(row => row.vehicle))
      .keys()
      .sorted() {
    (lines, rows) = (
      bill.filter(line => line.vehicle == vehicle),
      round.sent.filter(row => row.vehicle == vehicle),
    )
    var days = Set.of(lines.map(line => line.day)).keys()
    for row in rows {
      if not days.has(row.day) {
        days.insert(days.find_where(day => day > row.day) else days.size, row.day)
      }
    }

    for day in days.filter(day => day >= round.since) {
      billed = rows.filter(row => row.day == day).sum(row => row.cents)
      due = lines.filter(line => line.day == day).sum(line => line.charged)
      compared.push(Compared { vehicle, day, billed, due })
    }
  }

  compared
}

// One of the vehicle's trips runs into the `since` day, and it was billed too much the day before.
fn Traffic.waits_for_day_before(self, bill: [Line], round: Round, vehicle: Str) -> Bool {
  lines = bill.filter(line => line.vehicle == vehicle)
  runs_into_it = lines.group_by(line => line.trip).any((_, trip) => {
    @on_the_clock("%F", trip[0].entered) < round.since
      and @on_the_clock("%F", trip[trip.size - 1].exited) >= round.since
  })

  day = zone.format("%F", helpers.moment("{round.since}T00:00:00Z") - 24h)
  billed = round.sent.filter(row => row.vehicle == vehicle and row.day == day).sum(row => row.cents)
  runs_into_it and billed > lines.filter(line => line.day == day).sum(line => line.charged)
}

// The adjustments report and its summary, or no report and why it's refused.
pub fn Traffic.expected_adjustments(self, round: Round) -> (Text, Text) {
  bill = @bill()
  compared = compare(bill, round)
  by_day = compared.sorted_by(one => one.day[..])
  if by_day.first_where(one => one.billed < 0) is some(one) {
    return (
      "",
      "gantry: {one.vehicle} was billed less than zero for {one.day}, so a bill may be missing\n",
    )
  }

  given = bill.map(line => line.day) + @seen.map(passage => @on_the_clock("%F", passage.tick))
  if by_day.first_where(one => one.billed > 0 and not given.has(one.day)) is some(one) {
    return (
      "",
      "gantry: {one.day} was billed but has no passages, so a file of them may be missing\n",
    )
  }

  var lines = List<Text>(), sums = Map<Text, Int>()
  for one in compared.filter(one => one.billed != one.due) {
    own = compared
      .filter(other => other.vehicle == one.vehicle)
      .map(other => other.due - other.billed)
    is_held = own.all(cents => cents >= 0) and own.sum() < round.min_debit
      or one.day == round.since
        and one.due > one.billed
        and @waits_for_day_before(bill, round, one.vehicle)
    status = if is_held { "held" } else if one.due > one.billed { "debit" } else { "credit" }
    charged = signed_text(if is_held { 0 } else { one.due - one.billed })
    lines.push(
      "{one.vehicle},{one.day},{amount_text(one.billed)},{amount_text(one.due)},{status},{charged}"
    )
    sums.get_or_insert(status, 0) += (one.due - one.billed).abs()
  }

  [debited, credited, held] =
    ["debit", "credit", "held"].map(status => amount_text(sums.get(status) else 0)) else never
  gaps =
    bill.count(line => line.kind == "review" and line.day >= round.since).with_noun("gap", "gaps")
  (
    file("vehicle,day,billed,due,status,charged", lines),
    "gantry: {debited} debited, {credited} credited, {held} held, {gaps} for review\n",
  )
}
