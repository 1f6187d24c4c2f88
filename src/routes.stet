// Finds the cheapest route that a vehicle could have driven between two sightings.
//
// A link's minimum time is only a minimum, so the vehicle may have reached a missed gantry at any
// later time that still gets it to the second sighting. The search therefore chooses the times as
// well as the links.
part route_rules, proofs/routes, proofs/cheapest

import ./money { Money }
import ./network { Gantry, Network }

// Two sightings of a vehicle, with none in between.
pub data Gap { from: Gantry, left: Moment, to: Gantry, arrived: Moment }

// One link of a route, and when the vehicle passed the gantry at its start.
pub data Leg { link: Size, entered: Moment }

// The first part of a route. It ends with `leg`, and `previous` is the rest, among those settled.
data Partial {
  leg: Leg,
  previous: Size?,
  cost: Money,
  earliest_arrival: Moment,
  route: ProofOnly<List<Leg>>,
}

// Returns none if no route fits. A route never passes a gantry twice. Of those that cost the same,
// this picks the one that could arrive first, and has each missed gantry passed as early as that
// price allows.
pub fn cheapest_route(road: Network, gap: Gap) -> List<Leg>? {
  claim if result is some(legs) { is_drivable(road, gap, legs) }
  claim if result is some(legs) { passes_no_gantry_twice(road, gap, legs) }
  claim if result is some(legs) { is_timed_early(road, legs) }
  claim if result is some(legs) { is_cheapest(road, gap, legs) } else { no_route_fits(road, gap) }

  legs = try search(road, gap)
  if not fits(road, gap, legs) { panic("the search only follows routes that fit") }
  legs
}

// Whether the legs join the two sightings, with at least its minimum time for each link.
pub fn fits(road: Network, gap: Gap, legs: [Leg]) -> Bool {
  claim result == is_drivable(road, gap, legs)

  if legs.is_empty() or legs[0].entered != gap.left { return false }

  var gantry = gap.from
  for at, leg in legs {
    invariant if at == 0 {
      gantry == gap.from
    } else {
      sets_out(road, gap, legs[..at])
        and gantry == end_of(road, legs[at - 1])
        and soonest_exit(road, legs[at - 1]) <= exit_time(gap, legs, at - 1).micros()
    }

    link = road.links[leg.link]
    if link.from != gantry or exit_time(gap, legs, at) - leg.entered < link.min_time {
      return false
    }

    gantry = link.to
  }

  gantry == gap.to
}

// When the vehicle passed the gantry at the end of a leg.
pub fn exit_time(gap: Gap, legs: [Leg], at: Size) -> Moment {
  legs.get(at + 1)?.entered else gap.arrived
}

// Dijkstra's search by cost, except that a gantry can be settled several times. A dearer way to it
// is still worth following if it gets there sooner, since it may leave time for cheaper links.
fn search(road: Network, gap: Gap) -> List<Leg>? {
  claim if result is some(legs) { is_drivable(road, gap, legs) }
  claim if result is some(legs) { passes_no_gantry_twice(road, gap, legs) }
  claim if result is some(legs) { is_timed_early(road, legs) }
  claim if result is some(legs) { is_cheapest(road, gap, legs) } else { no_route_fits(road, gap) }

  var queue = first_legs(road, gap), settled = List<Partial>(), soonest = Map<Gantry, Moment>()
  soonest[gap.from] = gap.left
  spec var least: Money = 0

  loop {
    invariant all_sound(road, gap, queue.items(), settled)
    invariant soonest.get(gap.from) is some(time) and time <= gap.left
    invariant is_heap(queue.items(), goes_first)
    invariant every done in settled { done.cost <= least and end_of(road, done.leg) != gap.to }
    invariant every waiting in queue.items() { waiting.cost >= least }
    invariant is_from_settled(road, gap, soonest, settled)

    // This is why no route passes a gantry twice.
    invariant every done in settled { is_noted(road, done, soonest) }

    // This is why the first route to arrive is the cheapest.
    invariant misses_nothing(road, gap, queue.items(), settled)

    spec queued = queue.items()
    proof queue_bounds_every_route(road, gap, queued, settled)
    proof goes_first_is_an_order(queued)
    partial = queue.pop(goes_first) else return none
    proof permutation_has_same_items(queue.items() + [partial], queued)
    gantry = road.links[partial.leg.link].to
    if soonest.get(gantry) is some(time) and time <= partial.earliest_arrival {
      proof skipping_misses_nothing(road, gap, queued, queue.items(), settled, partial)
      continue
    }

    proof new_gantry_is_no_repeat(road, gap, partial, settled, soonest)
    if gantry == gap.to { return legs_of(partial, settled) }

    spec was_soonest = soonest
    soonest[gantry] = partial.earliest_arrival
    proof settling_stays_sound(road, gap, queue.items(), settled, partial)
    proof settling_stays_noted(road, gap, settled, partial, was_soonest, soonest)
    spec was_settled = settled
    spec least = partial.cost
    settled.push(partial)
    follow(edit queue, road, gap, settled)
    proof settling_misses_nothing(road, gap, queued, queue.items(), was_settled, partial)
  }
}

// The first gantry saw the vehicle, so there's no choice of time for the first link.
fn first_legs(road: Network, gap: Gap) -> Heap<Partial> {
  claim all_sound(road, gap, result.items(), [])
  claim is_heap(result.items(), goes_first)
  claim every waiting in result.items() { waiting.cost >= 0 }
  claim misses_nothing(road, gap, result.items(), [])

  var queue = Heap<Partial>()
  links = road.links_from(gap.from)
  for at, link in links {
    invariant every done in 0..at {
      is_offered(road, gap, queue.items(), 0, Leg { link: links[done], entered: gap.left })
    }

    if latest_entry(road, gap, link) is none { continue }
    first = extended(road, [], Leg { link, entered: gap.left })
    proof first_leg_is_sound(road, gap, first)
    enqueue(edit queue, first)
  }

  queue
}

// Queues the ways on from the partial route that was settled last.
fn follow(edit queue: Heap<Partial>, road: Network, gap: Gap, settled: [Partial]) {
  proved require settled.size > 0
  spec last = settled[settled.size - 1]
  proved require is_sound(road, gap, last, settled)
  proved require is_in_order(road, gap, queue.items(), settled)

  claim is_in_order(road, gap, queue.items(), settled)
  claim has_all(queue.items(), old queue.items())
  claim every link in 0..road.links.size {
    if road.links[link].from == end_of(road, last.leg) {
      is_followed(road, gap, queue.items(), last, link)
    }
  }

  links = road.links_from(road.links[settled[settled.size - 1].leg.link].to)
  for at, link in links {
    spec before = queue.items()
    follow_link(edit queue, road, gap, settled, link)
    prove every done in 0..at { is_followed(road, gap, queue.items(), last, links[done]) } by {
      stays_followed(road, gap, before, queue.items(), last, links[done])
    }
  }
}

fn follow_link(edit queue: Heap<Partial>, road: Network, gap: Gap, settled: [Partial], link: Size) {
  proved require settled.size > 0
  spec last = settled[settled.size - 1]
  proved require is_sound(road, gap, last, settled)
  proved require link < road.links.size and road.links[link].from == end_of(road, last.leg)
  proved require is_in_order(road, gap, queue.items(), settled)

  claim is_in_order(road, gap, queue.items(), settled)
  claim has_all(queue.items(), old queue.items())
  claim is_followed(road, gap, queue.items(), last, link)

  latest = latest_entry(road, gap, link) else return
  reached = settled[settled.size - 1].earliest_arrival

  // Entering later only helps if the price has dropped by then.
  var entry: Moment? = reached
  while entry is some(entered) and entered <= latest {
    invariant if entry is some(time) {
      reached <= time and is_dearer_before(road, Leg { link, entered: time }, reached.micros())
    }

    invariant every time: Moment {
      if reached <= time <= latest and (if entry is some(next) { time < next }) {
        has_match(road, queue.items(), last.cost.units, Leg { link, entered: time })
      }
    }

    next = extended(road, settled, Leg { link, entered })
    proof next_leg_is_sound(road, gap, settled, next)
    enqueue(edit queue, next)
    entry = road.links[link].prices.next_cheaper(road.zone, entered, latest)
    prove every time: Moment {
      if entered <= time <= latest and (if entry is some(drop) { time < drop }) {
        matches(road, next, last.cost.units, Leg { link, entered: time })
      }
    }
  }
}

fn enqueue(edit queue: Heap<Partial>, take partial: Partial) {
  claim has_all(queue.items(), old queue.items()) and has_all(queue.items(), [old partial])
  claim has_all(old queue.items() + [old partial], queue.items())
  claim if is_heap(old queue.items(), goes_first) { is_heap(queue.items(), goes_first) }

  queue.push(partial, goes_first)
}

// The last moment to enter a link and still make the second sighting, or none if the gap is too
// short for that, or the link leads elsewhere.
fn latest_entry(road: Network, gap: Gap, link: Size) -> Moment? {
  claim if result is some(latest) {
    gap.left <= latest and soonest_exit(road, Leg { link, entered: latest }) <= gap.arrived.micros()
  }

  claim every entered: Moment {
    if is_worth_trying(road, gap, Leg { link, entered }) {
      result is some(latest) and entered <= latest
    }
  }

  rest = try road.fastest_time(road.links[link].to, gap.to)
  spare = gap.arrived - gap.left - rest - road.links[link].min_time
  if spare < 0s { none } else { gap.left + spare }
}

// Adds a leg to the partial route that was settled last, or starts one if there's none.
fn extended(road: Network, settled: [Partial], leg: Leg) -> Partial {
  Partial {
    leg,
    previous: Size.of(settled.size - 1),
    cost: (settled.last()?.cost else 0) + road.price(leg.link, leg.entered),
    earliest_arrival: leg.entered + road.links[leg.link].min_time,
    route: proof_only(if settled.last() is some(last) { last.route + [leg] } else { [leg] }),
  }
}

fn goes_first(a: Partial, b: Partial) -> Bool {
  (a.cost, a.earliest_arrival, a.leg.link) < (b.cost, b.earliest_arrival, b.leg.link)
}

fn legs_of(last: Partial, settled: [Partial]) -> List<Leg> {
  proved require is_linked(last, settled) and every done in settled { is_linked(done, settled) }

  claim result == last.route

  var legs: List<Leg> = [last.leg], previous = last.previous
  while previous is some(position) {
    invariant if previous is some(at) {
      at < settled.size and last.route == settled[at].route + legs.reversed()
    } else {
      last.route == legs.reversed()
    }

    legs.push(settled[position].leg)
    previous = settled[position].previous
  }

  legs.reverse()
  legs
}
