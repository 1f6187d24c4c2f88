import random
import ./helpers { in_utc, link, sightings }
import ./model { Road }
import ./money { Money }

test "each vehicle has its own trips and its own cap" {
  road = in_utc([link("A", "B", 60, "4"), link("B", "C", 60, "4")])
  limits = Caps { standard: 5, by_vehicle: Map.of_pairs([("VAN", caps.Cap(7))]) }
  arrived = sightings("C 08:04:00, A 08:00:30", "VAN")
    + sightings("B 08:02:00, C 08:04:00, A 08:00:00, A 08:00:02")
  bill = rate(arrived, Tariff { road, caps: limits, pause: 30m, reread_window: 1m })
  expect bill.keys() == ["CAR", "VAN"]
  expect bill["CAR"].map(item => "{item.charged}") == ["4.00", "1.00"]
  expect bill["VAN"].map(item => "{item.charged}") == ["4.00", "3.00"]
}

// What the spec asks for two sightings in one trip, before the cap.
fn gap_cents(roads: [Road], first: Passage, second: Passage) -> Int {
  (left, arrived) = (model.minute_of(first.time), model.minute_of(second.time))
  for road in roads {
    if road.from == first.gantry and road.to == second.gantry and road.minutes <= arrived - left {
      return road.cents_at(left)
    }
  }

  model.cheapest_cents(roads, [first.gantry], left, second.gantry, arrived) else 0
}

test "a shuffled, repeated journey over midnight is priced and capped as the model says" (
  seed: u32,
) {
  var rng = random.new(seed)
  roads = model.random_roads(edit rng)
  cap = rng.below(200)

  var journey = List<Passage>(), minute = 0
  for _ in 0..1 + rng.below(8) {
    minute += 1 + rng.below(8)
    journey.push(Passage {
      vehicle: "CAR",
      time: model.moment_of(minute),
      gantry: model.gantry_names[rng.below(6)],
    })
  }

  var arrived = journey + journey.filter(_ => rng.below(2) == 0)
  for passage in journey { arrived.push(Passage { ..passage, time: passage.time + 2s }) }
  rng.shuffle(edit arrived)

  limits = Caps { standard: Money.units(cap), by_vehicle: Map() }
  road = in_utc(roads.map(one => one.link()))
  items = rate(arrived, Tariff { road, caps: limits, pause: 30m, reread_window: 10s })["CAR"]

  var expected = 0
  for at in 1..journey.size { expected += gap_cents(roads, journey[at - 1], journey[at]) }
  expect items.sum(item => item.stretch.price().units) == expected

  // The items cover the whole journey, with no hole and no overlap.
  var (gantry, time) = (journey[0].gantry, journey[0].time)
  for item in items {
    expect item.stretch.from == gantry and item.stretch.entered == time
    (gantry, time) = (item.stretch.to, item.stretch.exited)
  }

  expect gantry == journey[journey.size - 1].gantry and time == model.moment_of(minute)

  for is_after_midnight in [false, true] {
    day = items.filter(item => (model.minute_of(item.stretch.entered) >= 10) == is_after_midnight)
    expect day.sum(item => item.charged.units)
      == min(cap, day.sum(item => item.stretch.price().units))
  }
}
