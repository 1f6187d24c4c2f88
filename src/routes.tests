import random
import zone
import ./helpers { at, gantry, link, utc_network }
import ./model { Clocks }
import ./network { NamedLink }

fn gap_of(road: Network, from: Str, left: Str, to: Str, arrived: Str) -> Gap {
  Gap { from: gantry(road, from), left: at(left), to: gantry(road, to), arrived: at(arrived) }
}

// The route from A, at 08:00, to D, as the gantry and the time at which each leg starts.
fn route_to_d(road: Network, arrived: Str) -> Text? {
  legs = try cheapest_route(road, gap_of(road, "A", "08:00:00", "D", arrived))
  legs
    .map(leg => "{road.name(road.links[leg.link].from)} {zone.format("%R", leg.entered)}")
    .join(", ")
}

fn fast_or_cheap() -> Network {
  utc_network([
    link("A", "B", 120, "3"),
    link("B", "D", 120, "3"),
    link("A", "C", 300, "1"),
    link("C", "D", 300, "1"),
  ])
}

test "the cheap route is only chosen if there was time for it" {
  road = fast_or_cheap()
  expect route_to_d(road, "08:10:00") == "A 08:00, C 08:05"
  expect route_to_d(road, "08:09:59.999999") == "A 08:00, B 08:02"
  expect route_to_d(road, "08:04:00") == "A 08:00, B 08:02"
  expect route_to_d(road, "08:03:59") is none
}

test "a dearer start wins if it leaves time for a much cheaper end" {
  road = utc_network([
    link("A", "C", 300, "1"),
    link("A", "B", 60, "1"),
    link("B", "C", 60, "1"),
    link("C", "D", 60, "9"),
    link("C", "E", 180, "1"),
    link("E", "D", 180, "1"),
  ])
  expect route_to_d(road, "08:08:00") == "A 08:00, B 08:01, C 08:02, E 08:05"
}

test "a missed gantry is timed after a price drop, if the vehicle could have been that slow" {
  road = utc_network([link("A", "B", 60, "1"), link("B", "D", 60, "00:00=5 08:05=2")])
  expect route_to_d(road, "08:06:00") == "A 08:00, B 08:05"
  expect route_to_d(road, "08:05:59") == "A 08:00, B 08:01"
}

test "a tie goes to the faster route, and then to the same one however the links are listed" {
  var links: List<NamedLink> = [
    link("A", "B", 60, "1"),
    link("B", "D", 60, "1"),
    link("A", "C", 60, "1"),
    link("C", "D", 60, "1"),
  ]
  expect route_to_d(utc_network(links), "08:10:00") == "A 08:00, B 08:01"
  expect route_to_d(utc_network(links.reversed()), "08:10:00") == "A 08:00, B 08:01"

  links[1].min_seconds = 61
  expect route_to_d(utc_network(links), "08:10:00") == "A 08:00, C 08:01"
}

test "going backward, a tie goes to the sooner arrival at each gantry before it goes by name" {
  road = utc_network([
    link("A", "B", 120, "1"),
    link("B", "M", 120, "1"),
    link("A", "C", 60, "1"),
    link("C", "M", 60, "1"),
    link("M", "D", 60, "00:00=5 08:10=1"),
  ])
  expect route_to_d(road, "08:15:00") == "A 08:00, C 08:01, M 08:10"
}

test "a free loop is never driven" {
  road = utc_network([
    link("A", "B", 1, "0"),
    link("B", "C", 1, "0"),
    link("C", "B", 1, "0"),
    link("B", "D", 1, "1"),
  ])
  expect route_to_d(road, "23:00:00") == "A 08:00, B 08:00"
}

test "a loop back to the first gantry isn't inferred, even if it would wait out a high price" {
  road = utc_network([
    link("A", "X", 60, "0"),
    link("X", "A", 60, "0"),
    link("A", "B", 60, "00:00=5 08:05=2"),
    link("B", "D", 60, "1"),
  ])
  expect route_to_d(road, "08:10:00") == "A 08:00, B 08:01"
}

test "the check refuses a route that's too fast, broken, short, late to start or empty" {
  road = fast_or_cheap()
  gap = gap_of(road, "A", "08:00:00", "D", "08:05:00")
  (a_b, b_d, c_d) = (0, 2, 3)
  first = Leg { link: a_b, entered: at("08:00:00") }
  expect fits(road, gap, [first, Leg { link: b_d, entered: at("08:03:00") }])
  expect not fits(road, gap, [first, Leg { link: b_d, entered: at(each("08:01:59", "08:03:01")) }])
  expect not fits(road, gap, [first]) and not fits(road, gap, [])
  expect not fits(road, gap, [
    Leg { link: a_b, entered: at("08:00:01") },
    Leg { link: b_d, entered: at("08:03:00") },
  ])

  slow = Gap { ..gap, arrived: at("09:00:00") }
  expect not fits(road, slow, [first, Leg { link: c_d, entered: at("08:03:00") }])
}

test "the route, its times and its prices are the best of all routes and timings" (seed: u32) {
  var rng = random.new(seed)
  for clocks in Clocks.all {
    world = model.random_world(edit rng, clocks)
    road = world.network()
    for from in road.names {
      for to in road.names {
        left = rng.below(16)
        arrived = left + rng.below(16)
        gap = Gap {
          from: gantry(road, from),
          left: clocks.moment_of(left),
          to: gantry(road, to),
          arrived: clocks.moment_of(arrived),
        }

        found = cheapest_route(road, gap).map(legs => legs.map(leg => {
          cents = road.price(leg.link, leg.entered).units
          "{road.name(road.links[leg.link].to)} {leg.entered} {cents}"
        }))

        expect found == world.best_route(from, left, to, arrived).map(steps => {
          steps.map(step => "{step.to} {clocks.moment_of(step.entered)} {step.cents}")
        })
      }
    }
  }
}
