import random
import ./helpers { link, passages_at, utc_network }
import ./model { World }
import ./money { Money }
import ./network { NamedLink, Seconds }

// The command's defaults, with one cap for every vehicle.
fn tariff_for(take road: Network, cap: caps.Cap = 5) -> Tariff {
  Tariff { road, caps: Caps { standard: cap, by_vehicle: Map() }, pause: 30m, reread_window: 1m }
}

test "each vehicle has its own trips and its own cap" {
  var tariff = tariff_for(utc_network([link("A", "B", 60, "4"), link("B", "C", 60, "4")]))
  tariff.caps.by_vehicle["VAN"] = 7
  arrived = passages_at("C 08:04:00, A 08:00:30", "VAN")
    + passages_at("B 08:02:00, C 08:04:00, A 08:00:00, A 08:00:02")
  bill = rate(arrived, tariff)
  expect bill.keys() == ["CAR", "VAN"]
  expect bill["CAR"].map(item => "{item.charged}") == ["4.00", "1.00"]
  expect bill["VAN"].map(item => "{item.charged}") == ["4.00", "3.00"]
}

// Gantry A reads a vehicle each minute from 08:00 to 08:35, and then there are these passages.
fn items_after_a_jam(later: Str) -> List<Text> {
  var arrived = passages_at(later)
  for minute in 0..=35 { arrived += passages_at("A 08:{minute.zero_pad(2)}:00") }

  road = utc_network([link("A", "B", 60, "4")])
  bill = rate(arrived, tariff_for(road))
  bill["CAR"].map(item => "{item.stretch.trip} {item.stretch.kind}")
}

test "a pause counts from a gantry's last reread, so a long jam under it doesn't end the trip" {
  expect items_after_a_jam("B 08:37:00") == ["1 observed(4.00)"]
  expect items_after_a_jam("B 09:06:00") == ["1 observed(4.00)"]
  expect items_after_a_jam("B 09:06:01") == ["1 lone", "2 lone"]
}

// Each item's link, and what it's charged under a cap of 5.
fn charges(take links: List<NamedLink>, take arrived: List<Passage>) -> List<Text> {
  bill = rate(arrived, tariff_for(utc_network(links)))
  bill["CAR"].map(item => "{item.stretch.from}{item.stretch.to} {item.charged}")
}

// A slow, cheap way from A to D, and a fast, dear one.
fn slow_or_fast(slow_seconds: Seconds) -> List<NamedLink> {
  [
    link("A", "S", slow_seconds, "1"),
    link("S", "D", slow_seconds, "1"),
    link("A", "F", 30, "2"),
    link("F", "D", 30, "2"),
  ]
}

test "a route is timed from the first of a gantry's rereads, even if it wouldn't fit after the last" {
  arrived = passages_at("A 08:00:00, A 08:01:00, A 08:02:00, D 08:03:00")
  expect charges(slow_or_fast(90), arrived) == ["AS 1.00", "SD 1.00"]
}

test "a route that's slower than the fastest by more than the pause is taken for two trips" {
  expect charges(slow_or_fast(1200), passages_at("A 08:00:00, D 08:40:00"))
    == ["AA 0.00", "DD 0.00"]
}

test "a link is timed for a lower price after midnight, even if the cap made it free before" {
  arrived = passages_at("A 23:50:00")
    + [Passage { vehicle: "CAR", gantry: "C", time: helpers.at("23:50:00") + 15m }]
  expect charges([link("A", "B", 60, "5"), link("B", "C", 60, "00:00=1 07:00=4")], arrived)
    == ["AB 5.00", "BC 1.00"]
}

test "one drive along a one-way road pays for no link twice, however wrong the clocks are" (
  seed: u32,
) {
  var rng = random.new(seed)
  names = model.gantry_names
  var links = List<NamedLink>(), arrived = List<Passage>(), passed = helpers.at("08:00:00")
  for at, gantry in names {
    if at > 0 {
      links.push(link(names[at - 1], gantry, 10, "1"))
      passed += (1 + rng.below(4)) * 10s
    }

    // Some gantries miss the vehicle, and some times tie.
    if at == 0 or rng.below(5) > 0 {
      arrived.push(Passage { vehicle: "CAR", gantry, time: passed + (rng.below(13) - 6) * 10s })
    }
  }

  bill = rate(arrived, tariff_for(utc_network(links), cap: 50))
  for gantry in names {
    expect bill["CAR"].count(item => item.stretch.from == gantry and item.charged > 0) <= 1
  }
}

data Toll { from: Text, to: Text, cents: Int, is_observed: Bool }

// What the spec asks for two sightings in one trip. There are no tolls if no route fits.
fn gap_tolls(world: World, first: Passage, second: Passage) -> List<Toll> {
  (left, arrived) = (world.clocks.tick_of(first.time), world.clocks.tick_of(second.time))
  for road in world.roads {
    if road.from == first.gantry and road.to == second.gantry and road.ticks <= arrived - left {
      return [
        Toll { from: road.from, to: road.to, cents: world.cents_at(road, left), is_observed: true },
      ]
    }
  }

  steps = world.best_route(first.gantry, left, second.gantry, arrived) else return []
  steps.map(step => Toll { from: step.from, to: step.to, cents: step.cents, is_observed: false })
}

// What one trip costs without its overlaps, before the cap.
fn trip_cents(world: World, journey: [Passage]) -> Int {
  var tolls = List<(Int, Toll)>(), gaps = 0
  for at in 1..journey.size {
    added = gap_tolls(world, journey[at - 1], journey[at])
    if added.is_empty() { gaps += 1 }
    for toll in added { tolls.push((gaps, toll)) }
  }

  tolls.sum(((own_part, toll)) => {
    is_elsewhere = tolls.any(((other_part, other)) => {
      (other.from, other.to) == (toll.from, toll.to)
        and (other_part < own_part or (other_part > own_part and other.is_observed))
    })

    if is_elsewhere and not toll.is_observed { 0 } else { toll.cents }
  })
}

test "a shuffled, repeated journey over midnight is priced and capped as the model says" (
  seed: u32,
) {
  var rng = random.new(seed)
  world = model.random_world(edit rng, :midnight)
  cap = rng.below(200)

  var journey = List<Passage>(), minute = 0
  for _ in 0..1 + rng.below(8) {
    minute += 1 + rng.below(8)
    journey.push(Passage {
      vehicle: "CAR",
      time: world.clocks.moment_of(minute),
      gantry: model.gantry_names[rng.below(6)],
    })
  }

  var arrived = journey + journey.filter(_ => rng.below(2) == 0)
  for passage in journey { arrived.push(Passage { ..passage, time: passage.time + 2s }) }
  rng.shuffle(edit arrived)

  tariff = Tariff { ..tariff_for(world.network(), Money.units(cap)), reread_window: 10s }
  items = rate(arrived, tariff)["CAR"]

  expect items.sum(item => item.stretch.price().units) == trip_cents(world, journey)

  // The items cover the whole journey, each starting where and when the last ended.
  var (gantry, time) = (journey[0].gantry, journey[0].time)
  for item in items {
    expect item.stretch.from == gantry and item.stretch.entered == time
    (gantry, time) = (item.stretch.to, item.stretch.exited)
  }

  expect gantry == journey[journey.size - 1].gantry and time == world.clocks.moment_of(minute)

  for is_after_midnight in [false, true] {
    day = items.filter(
      item => (world.clocks.tick_of(item.stretch.entered) >= model.turn_tick) == is_after_midnight
    )
    expect day.sum(item => item.charged.units)
      == min(cap, day.sum(item => item.stretch.price().units))
  }
}
