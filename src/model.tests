// Small random roads, and a slow, obvious model of their prices and routes. It works in whole
// minutes and cents, and calls none of the code that it checks.
import random { Rng }
import ./helpers
import ./network { NamedLink }

pub const gantry_names: [Str; 6] = ["A", "B", "C", "D", "E", "F"]

// Minute 0 is 23:50 UTC, so that journeys cross midnight.
const first_minute_of_day = 23 * 60 + 50

pub fn moment_of(minute: Int) -> Moment { helpers.at("23:50:00") + minute * 1m }

pub fn minute_of(moment: Moment) -> Int { (moment - moment_of(0)) / 1m }

// Each band is the minute of the day when it starts, and its price in cents.
pub data Road { from: Text, to: Text, minutes: Int, bands: List<(Int, Int)> }

pub fn random_roads(edit rng: Rng) -> List<Road> {
  var roads = List<Road>()
  for from in gantry_names {
    for to in gantry_names {
      if from == to or rng.below(5) >= 2 { continue }
      var bands: List<(Int, Int)> = [(0, rng.below(10) * 7)]
      for starts in [2, 5, 11, 1432, 1435, 1438] {
        if rng.below(2) == 0 { bands.push((starts, rng.below(10) * 7)) }
      }

      roads.push(Road { from, to, minutes: 1 + rng.below(5), bands })
    }
  }

  roads
}

pub fn Road.prices_text(self) -> Text {
  @bands
    .map(
      ((
        starts,
        cents,
      )) => "{(starts / 60).zero_pad(2)}:{(starts % 60).zero_pad(2)}={amount_text(cents)}"
    )
    .join(" ")
}

pub fn amount_text(cents: Int) -> Text { "{cents / 100}.{(cents % 100).zero_pad(2)}" }

pub fn Road.link(self) -> NamedLink { helpers.link(@from, @to, u32(@minutes * 60), @prices_text()) }

pub fn Road.cents_at(self, minute: Int) -> Int {
  var price = 0
  for (starts, cents) in @bands {
    if starts <= (first_minute_of_day + minute) % 1440 { price = cents }
  }

  price
}

// Tries every route that passes no gantry twice, and every minute for each gantry on the way.
pub fn cheapest_cents(roads: [Road], passed: [Text], minute: Int, to: Str, arrived: Int) -> Int? {
  var costs = List<Int>()
  for road in roads {
    if road.from != passed[passed.size - 1] or passed.has(road.to) { continue }
    for next in minute + road.minutes..=arrived {
      rest: Int? = if road.to == to {
        0
      } else {
        cheapest_cents(roads, passed + [road.to], next, to, arrived)
      }

      if rest is some(cents) { costs.push(road.cents_at(minute) + cents) }
    }
  }

  costs.min()
}

// Tries every route that passes no gantry twice.
pub fn fastest_minutes(roads: [Road], passed: [Text], to: Str) -> Int? {
  here = passed[passed.size - 1]
  if here == to { return 0 }

  var times = List<Int>()
  for road in roads {
    if road.from != here or passed.has(road.to) { continue }
    if fastest_minutes(roads, passed + [road.to], to) is some(rest) {
      times.push(road.minutes + rest)
    }
  }

  times.min()
}
