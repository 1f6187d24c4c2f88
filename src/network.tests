import random
import ./helpers { gantry, link, utc_network }
import ./model

fn triangle() -> Network {
  utc_network([link("B", "C", 60, "1"), link("A", "C", 600, "1"), link("A", "B", 120, "1")])
}

test "the fastest route may not be the direct link" {
  road = triangle()
  (a, c) = (gantry(road, "A"), gantry(road, "C"))
  expect road.fastest_time(a, c) == 3m
  expect road.link_between(a, c) is some(direct) and road.links[direct].min_time == 10m
}

test "links go one way" {
  road = triangle()
  (a, c) = (gantry(road, "A"), gantry(road, "C"))
  expect road.fastest_time(c, a) is none and road.link_between(c, a) is none
}

test "a gantry is known by its exact name" {
  road = triangle()
  expect road.name(gantry(road, "B")) == "B"
  expect road.gantry("b") is none and utc_network([]).gantry("A") is none
}

test "the fastest time is that of the fastest of all routes" (seed: u32) {
  var rng = random.new(seed)
  world = model.random_world(edit rng, :odd_offset)
  road = world.network()
  for from in road.names {
    for to in road.names {
      expect road.fastest_time(gantry(road, from), gantry(road, to)).map(time => time.seconds())
        == world.fastest_ticks([from], to).map(ticks => ticks * world.clocks.tick_seconds)
    }
  }
}
