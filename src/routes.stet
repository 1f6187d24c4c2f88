// Finds the cheapest route that a vehicle could have driven between two sightings.
//
// A link's minimum time is only a minimum, so the vehicle may have reached a missed gantry at any
// later time that still gets it to the second sighting. The search therefore chooses the times as
// well as the links.
import ./money { Money }
import ./network { Gantry, Network }

// Two sightings of a vehicle, with none in between.
pub data Gap { from: Gantry, left: Moment, to: Gantry, arrived: Moment }

// One link of a route, and when the vehicle passed the gantry at its start.
pub data Leg { link: Size, entered: Moment }

// The first part of a route. It ends with `leg`, and `previous` is the rest, among those settled.
data Partial { leg: Leg, previous: Size?, cost: Money, earliest_arrival: Moment }

// Returns none if no route fits. A route never passes a gantry twice. Of those that cost the same,
// this picks the one that could arrive first, and has each missed gantry passed as early as that
// price allows.
pub fn cheapest_route(road: Network, gap: Gap) -> List<Leg>? {
  claim if result is some(legs) { fits(road, gap, legs) }

  legs = try search(road, gap)
  if not fits(road, gap, legs) { panic("the search only follows routes that fit") }
  legs
}

// Whether the legs join the two sightings, with at least its minimum time for each link.
pub fn fits(road: Network, gap: Gap, legs: [Leg]) -> Bool {
  if legs.is_empty() or legs[0].entered != gap.left { return false }

  var gantry = gap.from
  for at, leg in legs {
    link = road.links[leg.link]
    if link.from != gantry or exit_time(gap, legs, at) - leg.entered < link.min_time {
      return false
    }

    gantry = link.to
  }

  gantry == gap.to
}

// When the vehicle passed the gantry at the end of a leg.
pub fn exit_time(gap: Gap, legs: [Leg], at: Size) -> Moment {
  legs.get(at + 1)?.entered else gap.arrived
}

// Dijkstra's search by cost, except that a gantry can be settled several times. A dearer way to it
// is still worth following if it gets there sooner, since it may leave time for cheaper links.
fn search(road: Network, gap: Gap) -> List<Leg>? {
  var queue = Heap<Partial>(), settled = List<Partial>(), soonest = Map<Gantry, Moment>()
  soonest[gap.from] = gap.left

  // The first gantry saw the vehicle, so there's no choice of time for the first link.
  for link in road.links_from(gap.from) {
    if latest_entry(road, gap, link) is some(latest) and gap.left <= latest {
      queue.push(extended(road, none, 0, Leg { link, entered: gap.left }), goes_first)
    }
  }

  while queue.pop(goes_first) is some(partial) {
    gantry = road.links[partial.leg.link].to
    if soonest.get(gantry) is some(time) and time <= partial.earliest_arrival { continue }
    if gantry == gap.to { return legs_of(partial, settled) }

    soonest[gantry] = partial.earliest_arrival
    position = settled.size
    settled.push(partial)
    for link in road.links_from(gantry) {
      latest = latest_entry(road, gap, link) else continue

      // Entering later only helps if the price has dropped by then.
      var entry: Moment? = partial.earliest_arrival
      while entry is some(entered) and entered <= latest {
        queue.push(extended(road, position, partial.cost, Leg { link, entered }), goes_first)
        entry = road.links[link].prices.next_cheaper(road.zone, entered, latest)
      }
    }
  }

  none
}

// The last moment to enter a link and still make the second sighting, or none if it leads
// elsewhere.
fn latest_entry(road: Network, gap: Gap, link: Size) -> Moment? {
  rest = try road.fastest_time(road.links[link].to, gap.to)
  gap.arrived - rest - road.links[link].min_time
}

fn extended(road: Network, previous: Size?, cost: Money, leg: Leg) -> Partial {
  Partial {
    leg,
    previous,
    cost: cost + road.price(leg.link, leg.entered),
    earliest_arrival: leg.entered + road.links[leg.link].min_time,
  }
}

fn goes_first(a: Partial, b: Partial) -> Bool {
  (a.cost, a.earliest_arrival, a.leg.link) < (b.cost, b.earliest_arrival, b.leg.link)
}

fn legs_of(last: Partial, settled: [Partial]) -> List<Leg> {
  var legs: List<Leg> = [last.leg], previous = last.previous
  while previous is some(position) {
    legs.push(settled[position].leg)
    previous = settled[position].previous
  }

  legs.reverse()
  legs
}
