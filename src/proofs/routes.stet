// Why the search only finds routes that could be driven.
part of routes

// Following `previous` gives the partial's route.
spec fn is_linked(partial: Partial, settled: [Partial]) -> Bool {
  if partial.previous is some(at) {
    at < settled.size and partial.route == settled[at].route + [partial.leg]
  } else {
    partial.route == [partial.leg]
  }
}

// The partial's route could be driven so far, and its cost and its time are that route's.
spec fn is_possible(road: Network, gap: Gap, partial: Partial) -> Bool {
  sets_out(road, gap, partial.route)
    and is_timed_early(road, partial.route)
    and partial.route[partial.route.size - 1] == partial.leg
    and partial.cost.units == cost_of(road, partial.route)
    and partial.earliest_arrival.micros() == soonest_exit(road, partial.leg)
    and gap.left < partial.earliest_arrival <= gap.arrived
}

spec fn is_sound(road: Network, gap: Gap, partial: Partial, settled: [Partial]) -> Bool {
  is_possible(road, gap, partial)
    and is_linked(partial, settled)
    and if partial.previous is some(at) { settled[at].earliest_arrival < partial.earliest_arrival }
}

spec fn all_sound(road: Network, gap: Gap, partials: [Partial], settled: [Partial]) -> Bool {
  every partial in partials { is_sound(road, gap, partial, settled) }
}

// Every gantry on the partial's route is known to be reached by the time that the route ends.
spec fn is_noted(road: Network, partial: Partial, soonest: Map<Gantry, Moment>) -> Bool {
  every leg in partial.route {
    soonest.get(end_of(road, leg)) is some(time) and time <= partial.earliest_arrival
  }
}

proof fn first_leg_is_sound(road: Network, gap: Gap, first: Partial) {
  require first.route == [first.leg] and first.previous is none
  require first.leg.link < road.links.size
  require start_of(road, first.leg) == gap.from and first.leg.entered == gap.left
  require first.cost.units == price_of(road, first.leg)
  require first.earliest_arrival.micros() == soonest_exit(road, first.leg) <= gap.arrived.micros()

  claim is_sound(road, gap, first, [])
}

proof fn next_leg_is_sound(road: Network, gap: Gap, settled: [Partial], next: Partial) {
  require settled.size > 0

  spec last = settled[settled.size - 1]

  require is_possible(road, gap, last)
  require next.route == last.route + [next.leg] and next.previous == settled.size - 1
  require next.leg.link < road.links.size and start_of(road, next.leg) == end_of(road, last.leg)
  require last.earliest_arrival <= next.leg.entered
  require is_dearer_before(road, next.leg, last.earliest_arrival.micros())
  require next.cost.units == last.cost.units + price_of(road, next.leg)
  require next.earliest_arrival.micros() == soonest_exit(road, next.leg) <= gap.arrived.micros()

  claim is_sound(road, gap, next, settled)
}

// A route that came back to a gantry would get there later than it did the first time.
proof fn new_gantry_is_no_repeat(
  road: Network,
  gap: Gap,
  partial: Partial,
  settled: [Partial],
  soonest: Map<Gantry, Moment>,
) {
  require is_sound(road, gap, partial, settled)
  require soonest.get(gap.from) is some(time) and time <= gap.left
  require every done in settled { passes_no_gantry_twice(road, gap, done.route) }
  require every done in settled { is_noted(road, done, soonest) }
  require if soonest.get(end_of(road, partial.leg)) is some(time) {
    time > partial.earliest_arrival
  }

  claim passes_no_gantry_twice(road, gap, partial.route)
}

proof fn settling_stays_sound(
  road: Network,
  gap: Gap,
  queued: [Partial],
  settled: [Partial],
  partial: Partial,
) {
  require all_sound(road, gap, queued, settled) and all_sound(road, gap, settled, settled)
  require is_sound(road, gap, partial, settled)

  claim all_sound(road, gap, queued, settled + [partial])
  claim all_sound(road, gap, settled + [partial], settled + [partial])
}

proof fn settling_stays_noted(
  road: Network,
  gap: Gap,
  settled: [Partial],
  partial: Partial,
  before: Map<Gantry, Moment>,
  after: Map<Gantry, Moment>,
) {
  require is_sound(road, gap, partial, settled)
  require every done in settled { is_noted(road, done, before) }
  require after.get(end_of(road, partial.leg)) == partial.earliest_arrival
  require every gantry, time in before { after.get(gantry) is some(now) and now <= time }

  claim every done in settled + [partial] { is_noted(road, done, after) }

  prove every done in settled { is_noted(road, done, after) }
}
