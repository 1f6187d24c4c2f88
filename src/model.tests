// Small random roads, and a slow, obvious model of their prices and routes. It works in cents and
// in whole ticks of a few seconds or minutes, and calls none of the code that it checks.
import random { Rng }
import ./helpers
import ./network { NamedLink, Network }

pub const gantry_names: [Str; 6] = ["A", "B", "C", "D", "E", "F"]

// At `turn`, it's midnight or the clocks change. The offsets from UTC are written out here, in
// minutes, so that the model needs no time zones.
pub table Clocks   | zone: Str          | turn: Str              | tick_seconds: Int | before: Int | after: Int {
  midnight         | "UTC"              | "2027-01-06T00:00:00Z" | 60                | 0           | 0
  odd_offset       | "Asia/Kathmandu"   | "2027-01-05T18:15:00Z" | 7                 | 345         | 345
  forward          | "Europe/Oslo"      | "2027-03-28T01:00:00Z" | 300               | 60          | 120
  back             | "Europe/Oslo"      | "2027-10-31T01:00:00Z" | 300               | 120         | 60
  midnight_skipped | "America/Santiago" | "2022-09-11T04:00:00Z" | 360               | -240        | -180
  day_resumed      | "America/St_Johns" | "2010-11-07T02:31:00Z" | 60                | -150        | -210
}

pub const turn_tick = 10

pub fn Clocks.tick(self) -> Duration { @tick_seconds * 1s }

pub fn Clocks.moment_of(self, tick: Int) -> Moment {
  helpers.moment(@turn) + (tick - turn_tick) * @tick()
}

pub fn Clocks.tick_of(self, moment: Moment) -> Int { (moment - @moment_of(0)) / @tick() }

pub fn Clocks.offset_at(self, tick: Int) -> Int {
  if tick < turn_tick { @before } else { @after }
}

fn Clocks.second_of_day(self, tick: Int, offset: Int) -> Int {
  (@moment_of(tick).seconds() + offset * 60) % 86_400
}

// Each band is the second of the day when it starts, and its price in cents.
pub data Road { from: Text, to: Text, ticks: Int, bands: List<(Int, Int)> }

pub data World { clocks: Clocks, roads: List<Road> }

// With few prices to choose from, routes often tie.
pub fn random_world(edit rng: Rng, clocks: Clocks) -> World {
  // Prices change around the turn, including at times that the clocks skip or repeat.
  var changes = List<Int>()
  for tick in [2, 5, 8, 12, 15, 21] {
    for offset in [clocks.before, clocks.after] {
      changes.push_unique(clocks.second_of_day(tick, offset))
    }
  }

  changes.sort()
  price_count = if rng.below(2) == 0 { 10 } else { 2 }
  var roads = List<Road>()
  for from in gantry_names {
    for to in gantry_names {
      if from == to or rng.below(5) >= 2 { continue }
      var bands: List<(Int, Int)> = [(0, rng.below(price_count) * 7)]
      for starts in changes {
        if starts > 0 and rng.below(2) == 0 { bands.push((starts, rng.below(price_count) * 7)) }
      }

      roads.push(Road { from, to, ticks: 1 + rng.below(5), bands })
    }
  }

  rng.shuffle(edit roads)
  World { clocks, roads }
}

pub fn Road.prices_text(self) -> Text {
  @bands.map(((starts, cents)) => "{clock_text(starts)}={amount_text(cents)}").join(" ")
}

fn clock_text(second: Int) -> Text {
  [second / 3600, second / 60 % 60, second % 60].map(part => part.zero_pad(2)).join(":")
}

pub fn amount_text(cents: Int) -> Text { "{cents / 100}.{(cents % 100).zero_pad(2)}" }

// The same roads, as the code under test holds them.
pub fn World.network(self) -> Network {
  links: List<NamedLink> = @roads.map(road => {
    helpers.link(road.from, road.to, u32(road.ticks * @clocks.tick_seconds), road.prices_text())
  })

  Network.new(links, helpers.zone_named(@clocks.zone))
}

pub fn World.cents_at(self, road: Road, tick: Int) -> Int {
  second = @clocks.second_of_day(tick, @clocks.offset_at(tick))
  var price = 0
  for (starts, cents) in road.bands {
    if starts <= second { price = cents }
  }

  price
}

// One link of a route, entered at this tick.
pub data Step { from: Text, to: Text, entered: Int, soonest_exit: Int, cents: Int }

// The cheapest route. A tie goes to the one that could arrive first, then to the one whose last
// link starts at the first gantry by name, and then likewise for each link before that.
pub fn World.best_route(self, from: Str, left: Int, to: Str, arrived: Int) -> List<Step>? {
  @all_routes([from], left, to, arrived).min_by(steps => {
    (steps.sum(step => step.cents), steps.reversed().map(step => (step.soonest_exit, step.from)))
  })
}

// Tries every route that passes no gantry twice, and every tick for each gantry on the way.
fn World.all_routes(self, passed: [Text], tick: Int, to: Str, arrived: Int) -> List<List<Step>> {
  var found = List<List<Step>>()
  for road in @roads {
    soonest_exit = tick + road.ticks
    if road.from != passed[passed.size - 1] or passed.has(road.to) or soonest_exit > arrived {
      continue
    }

    first: List<Step> = [
      Step {
        from: road.from,
        to: road.to,
        entered: tick,
        soonest_exit,
        cents: @cents_at(road, tick),
      },
    ]

    if road.to == to {
      found.push(first)
      continue
    }

    for next in soonest_exit..=arrived {
      for rest in @all_routes(passed + [road.to], next, to, arrived) { found.push(first + rest) }
    }
  }

  found
}

// Tries every route that passes no gantry twice.
pub fn World.fastest_ticks(self, passed: [Text], to: Str) -> Int? {
  here = passed[passed.size - 1]
  if here == to { return 0 }

  var times = List<Int>()
  for road in @roads {
    if road.from != here or passed.has(road.to) { continue }
    if @fastest_ticks(passed + [road.to], to) is some(rest) { times.push(road.ticks + rest) }
  }

  times.min()
}
