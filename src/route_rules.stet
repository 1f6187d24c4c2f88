// The words in which claims describe a route. Times are in microseconds, and costs in cents.
part of routes

pub spec fn start_of(road: Network, leg: Leg) -> Int { road.links.get(leg.link)?.from else 0 }

pub spec fn end_of(road: Network, leg: Leg) -> Int { road.links.get(leg.link)?.to else 0 }

pub spec fn soonest_exit(road: Network, leg: Leg) -> Int {
  leg.entered.micros() + (road.links.get(leg.link)?.min_time else 0s).micros()
}

pub spec fn price_of(road: Network, leg: Leg) -> Int {
  claim result >= 0

  if leg.link >= road.links.size { return 0 }
  road.links[leg.link].prices.in_force(road.zone, leg.entered).units
}

pub spec fn cost_of(road: Network, legs: [Leg]) -> Int { legs.sum(leg => price_of(road, leg)) }

// The legs are links that follow on from the first sighting, with at least the minimum time for
// each.
pub spec fn sets_out(road: Network, gap: Gap, legs: [Leg]) -> Bool {
  legs.size > 0
    and start_of(road, legs[0]) == gap.from
    and legs[0].entered == gap.left
    and (every leg in legs { leg.link < road.links.size })
    and every at in 1..legs.size {
      start_of(road, legs[at]) == end_of(road, legs[at - 1])
        and soonest_exit(road, legs[at - 1]) <= legs[at].entered.micros()
    }
}

// They also reach the second sighting in time.
pub spec fn is_drivable(road: Network, gap: Gap, legs: [Leg]) -> Bool {
  sets_out(road, gap, legs)
    and end_of(road, legs[legs.size - 1]) == gap.to
    and soonest_exit(road, legs[legs.size - 1]) <= gap.arrived.micros()
}

pub spec fn never_comes_back(road: Network, gap: Gap, legs: [Leg]) -> Bool {
  every leg in legs { end_of(road, leg) != gap.from }
}

pub spec fn passes_no_gantry_twice(road: Network, gap: Gap, legs: [Leg]) -> Bool {
  never_comes_back(road, gap, legs) and every later in 0..legs.size {
    every at in 0..later { end_of(road, legs[at]) != end_of(road, legs[later]) }
  }
}

// Each missed gantry is passed as soon as the vehicle could have got there, unless the next link
// cost more at every moment from then on until it's entered.
pub spec fn is_timed_early(road: Network, legs: [Leg]) -> Bool {
  every at in 1..legs.size {
    is_dearer_before(road, legs[at], soonest_exit(road, legs[at - 1]))
  }
}

pub spec fn is_dearer_before(road: Network, leg: Leg, reached: Int) -> Bool {
  every sooner: Moment {
    if reached <= sooner.micros() and sooner < leg.entered {
      price_of(road, Leg { link: leg.link, entered: sooner }) > price_of(road, leg)
    }
  }
}

// No other route or timing that could be driven costs less, or costs the same and could arrive
// sooner. That leaves out routes that come back to the gantry where the vehicle was first seen.
pub spec fn is_cheapest(road: Network, gap: Gap, legs: [Leg]) -> Bool {
  legs.size > 0 and every other: List<Leg> {
    if is_drivable(road, gap, other) and never_comes_back(road, gap, other) {
      cost_of(road, legs) < cost_of(road, other)
        or (cost_of(road, legs) == cost_of(road, other)
          and soonest_exit(road, legs[legs.size - 1]) <= soonest_exit(road, other[other.size - 1]))
    }
  }
}

// Nothing could be driven between two different gantries in the time, even by way of a loop.
pub spec fn no_route_fits(road: Network, gap: Gap) -> Bool {
  gap.from == gap.to or every legs: List<Leg> { not is_drivable(road, gap, legs) }
}
