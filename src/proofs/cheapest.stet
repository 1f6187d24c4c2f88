// Why the search finds the cheapest route, if there is one.
//
// Every way on from the first sighting, or from a settled partial, is matched by a partial that's
// queued or settled. So along any route that could be driven, the match for each leg is settled
// until one is still queued, and that one costs no more than the whole route.
part of routes

spec fn has_all(partials: [Partial], others: [Partial]) -> Bool {
  every other in others {
    any partial in partials { identical(partial, other) }
  }
}

// The queue is a heap of sound partials, none of them cheaper than the one that was settled last.
spec fn is_in_order(road: Network, gap: Gap, queued: [Partial], settled: [Partial]) -> Bool {
  all_sound(road, gap, queued, settled)
    and is_heap(queued, goes_first)
    and every waiting in queued { waiting.cost >= (settled.last()?.cost else 0) }
}

spec fn is_from_settled(
  road: Network,
  gap: Gap,
  soonest: Map<Gantry, Moment>,
  settled: [Partial],
) -> Bool {
  every gantry, time in soonest {
    gantry == gap.from or any done in settled {
      end_of(road, done.leg) == gantry and done.earliest_arrival == time
    }
  }
}

// The table of fastest times leaves enough time after this leg.
spec fn is_worth_trying(road: Network, gap: Gap, leg: Leg) -> Bool {
  leg.link < road.links.size
    and end_of(road, leg) != gap.from
    and gap.left <= leg.entered
    and soonest_exit(road, leg) <= gap.arrived.micros()
    and road.is_in_reach(end_of(road, leg), gap.to, gap.arrived.micros() - soonest_exit(road, leg))
}

// The partial ends where the leg does, no later, and for no more than `spent` and the leg's price.
spec fn matches(road: Network, partial: Partial, spent: Int, leg: Leg) -> Bool {
  end_of(road, partial.leg) == end_of(road, leg)
    and partial.cost.units <= spent + price_of(road, leg)
    and partial.earliest_arrival.micros() <= soonest_exit(road, leg)
}

spec fn has_match(road: Network, partials: [Partial], spent: Int, leg: Leg) -> Bool {
  any partial in partials { matches(road, partial, spent, leg) }
}

spec fn is_offered(road: Network, gap: Gap, partials: [Partial], spent: Int, leg: Leg) -> Bool {
  if is_worth_trying(road, gap, leg) { has_match(road, partials, spent, leg) }
}

spec fn is_followed(
  road: Network,
  gap: Gap,
  partials: [Partial],
  done: Partial,
  link: Size,
) -> Bool {
  every entered: Moment {
    if done.earliest_arrival <= entered {
      is_offered(road, gap, partials, done.cost.units, Leg { link, entered })
    }
  }
}

spec fn has_every_start(road: Network, gap: Gap, partials: [Partial]) -> Bool {
  every link in 0..road.links.size {
    if road.links[link].from == gap.from {
      is_offered(road, gap, partials, 0, Leg { link, entered: gap.left })
    }
  }
}

spec fn has_every_way_on(road: Network, gap: Gap, partials: [Partial], done: Partial) -> Bool {
  every link in 0..road.links.size {
    if road.links[link].from == end_of(road, done.leg) {
      is_followed(road, gap, partials, done, link)
    }
  }
}

spec fn misses_nothing(road: Network, gap: Gap, queued: [Partial], settled: [Partial]) -> Bool {
  has_every_start(road, gap, queued + settled)
    and every done in settled { has_every_way_on(road, gap, queued + settled, done) }
}

spec fn is_as_good(road: Network, partial: Partial, other: Partial) -> Bool {
  end_of(road, partial.leg) == end_of(road, other.leg)
    and partial.cost <= other.cost
    and partial.earliest_arrival <= other.earliest_arrival
}

spec fn can_replace(road: Network, gap: Gap, after: [Partial], before: [Partial]) -> Bool {
  every other in before {
    end_of(road, other.leg) == gap.from or any partial in after { is_as_good(road, partial, other) }
  }
}

proof fn goes_first_is_an_order(partials: [Partial]) {
  claim is_strict_weak_order(partials, goes_first)
}

proof fn stays_followed(
  road: Network,
  gap: Gap,
  before: [Partial],
  after: [Partial],
  done: Partial,
  link: Size,
) {
  require has_all(after, before) or can_replace(road, gap, after, before)
  require is_followed(road, gap, before, done, link)

  claim is_followed(road, gap, after, done, link)
}

proof fn replacing_misses_nothing(
  road: Network,
  gap: Gap,
  queued: [Partial],
  settled: [Partial],
  after: [Partial],
) {
  require misses_nothing(road, gap, queued, settled)
    and can_replace(road, gap, after, queued + settled)

  claim has_every_start(road, gap, after)
  claim every done in settled { has_every_way_on(road, gap, after, done) }

  prove every done in settled { has_every_way_on(road, gap, after, done) } by {
    prove has_every_way_on(road, gap, queued + settled, done)
    prove every link in 0..road.links.size {
      if road.links[link].from == end_of(road, done.leg) {
        is_followed(road, gap, after, done, link)
      }
    }
  }
}

proof fn skipping_misses_nothing(
  road: Network,
  gap: Gap,
  before: [Partial],
  after: [Partial],
  settled: [Partial],
  skipped: Partial,
) {
  require misses_nothing(road, gap, before, settled) and has_all(after + [skipped], before)
  require end_of(road, skipped.leg) == gap.from
    or any done in settled { is_as_good(road, done, skipped) }

  claim misses_nothing(road, gap, after, settled)

  replacing_misses_nothing(road, gap, before, settled, after + settled)
}

proof fn settling_misses_nothing(
  road: Network,
  gap: Gap,
  before: [Partial],
  after: [Partial],
  settled: [Partial],
  partial: Partial,
) {
  require misses_nothing(road, gap, before, settled) and has_all(after + [partial], before)
  require has_every_way_on(road, gap, after, partial)

  claim misses_nothing(road, gap, after, settled + [partial])

  spec all = after + (settled + [partial])
  replacing_misses_nothing(road, gap, before, settled, all)
}

proof fn no_leg_is_before_the_gap(road: Network, gap: Gap, legs: [Leg], at: Int) {
  require sets_out(road, gap, legs) and 0 <= at < legs.size
  decreases at

  claim gap.left <= legs[at].entered

  if at > 0 { no_leg_is_before_the_gap(road, gap, legs, at - 1) }
}

// The search prunes no leg of a route that could be driven.
proof fn every_leg_is_worth_trying(road: Network, gap: Gap, legs: [Leg], at: Int) {
  require is_drivable(road, gap, legs) and never_comes_back(road, gap, legs) and 0 <= at < legs.size
  decreases legs.size - at

  claim is_worth_trying(road, gap, legs[at])
  claim soonest_exit(road, legs[at]) <= soonest_exit(road, legs[legs.size - 1])

  no_leg_is_before_the_gap(road, gap, legs, at)
  spec spare = gap.arrived.micros() - soonest_exit(road, legs[at])
  if at + 1 == legs.size {
    // The last leg ends at the goal.
    road.goal_is_in_reach(gap.to, spare)
  } else {
    every_leg_is_worth_trying(road, gap, legs, at + 1)
    spec after = gap.arrived.micros() - soonest_exit(road, legs[at + 1])

    // Any other is one link before a gantry that's in reach.
    road.link_stays_in_reach(legs[at + 1].link, gap.to, after, spare)
  }
}

// Something in the queue has cost no more than the whole route, and ends no later.
spec fn has_bound(road: Network, queued: [Partial], legs: [Leg]) -> Bool {
  legs.size > 0 and any waiting in queued {
    waiting.cost.units <= cost_of(road, legs)
      and waiting.earliest_arrival.micros() <= soonest_exit(road, legs[legs.size - 1])
  }
}

proof fn leg_has_match(
  road: Network,
  gap: Gap,
  queued: [Partial],
  settled: [Partial],
  legs: [Leg],
  at: Int,
) {
  require misses_nothing(road, gap, queued, settled)
  require is_drivable(road, gap, legs) and never_comes_back(road, gap, legs) and 0 <= at < legs.size
  decreases at

  spec spent = cost_of(road, legs[..at])
  claim has_bound(road, queued, legs) or has_match(road, settled, spent, legs[at])

  every_leg_is_worth_trying(road, gap, legs, at)

  if at == 0 {
    // Every first link that's worth trying was queued when the search began.
    prove is_offered(road, gap, queued + settled, 0, Leg { link: legs[0].link, entered: gap.left })
  } else {
    leg_has_match(road, gap, queued, settled, legs, at - 1)
    spec earlier = cost_of(road, legs[..at - 1])
    prove every done in settled {
      if matches(road, done, earlier, legs[at - 1]) {
        has_match(road, queued + settled, spent, legs[at])
      }
    }
  }
}

spec fn bounds_every_route(road: Network, gap: Gap, queued: [Partial]) -> Bool {
  every legs: List<Leg> {
    if is_drivable(road, gap, legs) and never_comes_back(road, gap, legs) {
      has_bound(road, queued, legs)
    }
  }
}

proof fn queue_bounds_every_route(road: Network, gap: Gap, queued: [Partial], settled: [Partial]) {
  require misses_nothing(road, gap, queued, settled)
  require every done in settled { end_of(road, done.leg) != gap.to }

  claim bounds_every_route(road, gap, queued)
  claim if queued.is_empty() { no_route_fits(road, gap) }

  prove every legs: List<Leg> {
    if is_drivable(road, gap, legs) and never_comes_back(road, gap, legs) {
      has_bound(road, queued, legs)
    }
  } by {
    leg_has_match(road, gap, queued, settled, legs, legs.size - 1)
  }

  prove every legs: List<Leg> {
    if queued.is_empty() and gap.from != gap.to { not is_drivable(road, gap, legs) }
  } by {
    coming_back_gains_no_time(road, gap, legs)
  }
}

// A route that comes back to its first gantry could have skipped the loop.
proof fn coming_back_gains_no_time(road: Network, gap: Gap, legs: [Leg]) {
  require gap.from != gap.to and legs.size <= 1 << 48
  require bounds_every_route(road, gap, [])
  decreases legs.size

  claim not is_drivable(road, gap, legs)

  if is_drivable(road, gap, legs)
      and legs.find_where(leg => end_of(road, leg) == gap.from) is some(back) {
    spec shorter = [Leg { link: legs[back + 1].link, entered: gap.left }] + legs[back + 2..]
    no_leg_is_before_the_gap(road, gap, legs, back + 1)
    coming_back_gains_no_time(road, gap, shorter)
  }
}
