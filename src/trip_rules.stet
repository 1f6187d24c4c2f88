// The words in which claims describe a vehicle's stretches.
part of trips

pub spec fn joins(road: Network, link: Link, from: Str, to: Str) -> Bool {
  road.names.get(link.from) == from and road.names.get(link.to) == to
}

// A stretch with a price is a link of the network, had at least that link's minimum time, and costs
// what the link did when it was entered.
pub spec fn is_fairly_priced(road: Network, stretch: Stretch) -> Bool {
  if stretch.kind is :observed(price) | :inferred(price) {
    any link in road.links {
      joins(road, link, stretch.from, stretch.to)
        and stretch.exited - stretch.entered >= link.min_time
        and price == link.prices.in_force(road.zone, stretch.entered)
    }
  }
}

pub spec fn leads_into(stretch: Stretch, next: Stretch) -> Bool {
  stretch.to == next.from and stretch.exited == next.entered
}

// The stretches go from one sighting to the other, each starting where and when the last ended.
pub spec fn runs_between(first: Sighting, second: Sighting, stretches: [Stretch]) -> Bool {
  stretches.size > 0
    and stretches[0].from == first.gantry
    and stretches[0].entered == first.time
    and stretches[stretches.size - 1].to == second.gantry
    and stretches[stretches.size - 1].exited == second.time
    and every at in 1..stretches.size { leads_into(stretches[at - 1], stretches[at]) }
}

// Each stretch is the leg in the same position, marked as inferred.
pub spec fn are_inferred_from(road: Network, legs: [Leg], stretches: [Stretch]) -> Bool {
  stretches.size == legs.size and every at, leg in legs {
    road.links.get(leg.link) is some(link)
      and joins(road, link, stretches[at].from, stretches[at].to)
      and stretches[at].entered == leg.entered
      and stretches[at].kind is :inferred(price)
      and price.units == routes.price_of(road, leg)
  }
}

pub spec fn is_cheapest_route(road: Network, gap: Gap, stretches: [Stretch]) -> Bool {
  any legs: List<Leg> {
    are_inferred_from(road, legs, stretches)
      and routes.is_drivable(road, gap, legs)
      and routes.is_cheapest(road, gap, legs)
      and routes.passes_no_gantry_twice(road, gap, legs)
      and routes.is_timed_early(road, legs)
  }
}

// Two sightings in a trip give the link that joins them if it fits, or else the cheapest route that
// does, or else a gap for review. It doesn't say whether the reason is `too_fast` or `no_route`.
pub spec fn accounts_for_gap(
  road: Network,
  first: Sighting,
  second: Sighting,
  stretches: [Stretch],
) -> Bool {
  if not runs_between(first, second, stretches) { return false }
  (some(from), some(to)) = (road.names.find(first.gantry), road.names.find(second.gantry))
    else return stretches.size == 1 and stretches[0].kind is :review(:unknown_gantry)

  gap = Gap { from, left: first.time, to, arrived: second.time }
  if any link in road.links {
    link.from == from and link.to == to and link.min_time <= second.time - first.time
  } {
    stretches.size == 1 and stretches[0].kind is :observed(_)
  } else if stretches[0].kind is :review(reason) {
    stretches.size == 1
      and routes.no_route_fits(road, gap)
      and if from == to { reason is :same_gantry } else { reason is :too_fast | :no_route }
  } else {
    is_cheapest_route(road, gap, stretches)
  }
}

pub spec fn allowed_for_driving(road: Network, from_name: Str, to_name: Str) -> Duration {
  (some(from), some(to)) = (road.names.find(from_name), road.names.find(to_name)) else return 0s
  direct = road.links.first_where(link => link.from == from and link.to == to)
  direct?.min_time else road.time_in_table(from, to) else 0s
}

pub spec fn is_long_pause(road: Network, last: Sighting, next: Sighting, pause: Duration) -> Bool {
  next.time - next.unseen_since - allowed_for_driving(road, last.gantry, next.gantry) > pause
}

// This is also true just past the last sighting, since no trip carries on there.
pub spec fn starts_trip(road: Network, sightings: [Sighting], pause: Duration, at: Int) -> Bool {
  not 0 < at < sightings.size or is_long_pause(road, sightings[at - 1], sightings[at], pause)
}

pub spec fn trips_begun(road: Network, sightings: [Sighting], pause: Duration, count: Int) -> Int {
  range_list(0, count).count(at => starts_trip(road, sightings, pause, at))
}

// What one sighting adds to the bill: the way from the one before it in its trip, or a line of its
// own if it's the whole trip, or nothing if it's the start of a longer one.
pub spec fn accounts_for_sighting(
  road: Network,
  sightings: [Sighting],
  pause: Duration,
  at: Int,
  added: [Stretch],
) -> Bool {
  sighting = sightings.get(at) else return false
  if any stretch in added { stretch.trip != trips_begun(road, sightings, pause, at + 1) } {
    return false
  }

  if not starts_trip(road, sightings, pause, at) {
    accounts_for_gap(road, sightings[at - 1], sighting, added)
  } else if starts_trip(road, sightings, pause, at + 1) {
    added.size == 1
      and runs_between(sighting, sighting, added)
      and added[0].kind
        == if road.names.has(sighting.gantry) { Kind.lone } else { Kind.review(:unknown_gantry) }
  } else {
    added.is_empty()
  }
}

// The stretches are what each of the first `count` sightings adds, in turn, and nothing else.
pub spec fn accounts_for(
  road: Network,
  sightings: [Sighting],
  pause: Duration,
  count: Int,
  stretches: [Stretch],
) -> Bool {
  decreases count

  if count <= 0 { return stretches.is_empty() }
  any cut in 0..=stretches.size {
    accounts_for(road, sightings, pause, count - 1, stretches[..cut])
      and accounts_for_sighting(road, sightings, pause, count - 1, stretches[cut..])
  }
}

// No time is billed twice, and within a trip each stretch starts where and when the last one ended.
pub spec fn are_consecutive(stretches: [Stretch]) -> Bool {
  (every stretch in stretches { stretch.entered <= stretch.exited })
    and every at in 1..stretches.size { may_follow(stretches[at - 1], stretches[at]) }
}

pub spec fn may_follow(stretch: Stretch, next: Stretch) -> Bool {
  if next.trip == stretch.trip {
    leads_into(stretch, next)
  } else {
    next.trip == stretch.trip + 1 and stretch.exited <= next.entered
  }
}

// Each trip but the first begins at a sighting of a vehicle that was unseen for more than the
// pause.
pub spec fn begin_after_pauses(
  stretches: [Stretch],
  sightings: [Sighting],
  pause: Duration,
) -> Bool {
  every at in 1..stretches.size {
    if stretches[at].trip != stretches[at - 1].trip {
      any first in sightings {
        first.time == stretches[at].entered and first.time - first.unseen_since > pause
      }
    }
  }
}

pub spec fn is_link(stretch: Stretch) -> Bool { stretch.kind is :observed(_) | :inferred(_) }

pub spec fn is_same_trip_and_link(stretch: Stretch, other: Stretch) -> Bool {
  stretch.trip == other.trip and stretch.from == other.from and stretch.to == other.to
}

// Gaps for review cut a trip into parts, but overlaps don't.
pub spec fn is_in_earlier_part(stretches: [Stretch], at: Int, other: Int) -> Bool {
  any gap in at..other {
    stretches.get(gap)?.kind is some(:review(reason)) and reason != :overlap
  }
}

// A trip pays for one link in two of its parts only if that link was observed both times.
pub spec fn charges_no_link_twice(stretches: [Stretch]) -> Bool {
  every at, first in stretches {
    every later, second in stretches {
      if is_same_trip_and_link(first, second)
          and is_link(first)
          and is_link(second)
          and is_in_earlier_part(stretches, at, later) {
        first.kind is :observed(_) and second.kind is :observed(_)
      }
    }
  }
}

// A link is only an overlap if its trip still has it, with a price, on another row.
pub spec fn keeps_each_overlap_priced(stretches: [Stretch]) -> Bool {
  every stretch in stretches {
    if stretch.kind is :review(:overlap) {
      any other in stretches { is_same_trip_and_link(stretch, other) and is_link(other) }
    }
  }
}
