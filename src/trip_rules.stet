// The words in which claims describe a vehicle's stretches.
part of trips

pub spec fn joins(road: Network, link: Link, from: Str, to: Str) -> Bool {
  road.names.get(link.from) == from and road.names.get(link.to) == to
}

// A stretch with a price is a link of the network, had at least that link's minimum time, and costs
// what the link did when it was entered.
pub spec fn is_fairly_priced(road: Network, stretch: Stretch) -> Bool {
  if stretch.kind is :observed(price) | :inferred(price) {
    any link in road.links {
      joins(road, link, stretch.from, stretch.to)
        and stretch.exited - stretch.entered >= link.min_time
        and price == link.prices.in_force(road.zone, stretch.entered)
    }
  }
}

pub spec fn leads_into(stretch: Stretch, next: Stretch) -> Bool {
  stretch.to == next.from and stretch.exited == next.entered
}

// The stretches go from one sighting to the other, with no hole and no overlap.
pub spec fn runs_between(first: Passage, second: Passage, stretches: [Stretch]) -> Bool {
  stretches.size > 0
    and stretches[0].from == first.gantry
    and stretches[0].entered == first.time
    and stretches[stretches.size - 1].to == second.gantry
    and stretches[stretches.size - 1].exited == second.time
    and every at in 1..stretches.size { leads_into(stretches[at - 1], stretches[at]) }
}

// Each stretch is the leg in the same position, marked as inferred.
pub spec fn are_inferred_from(road: Network, legs: [Leg], stretches: [Stretch]) -> Bool {
  stretches.size == legs.size and every at, leg in legs {
    road.links.get(leg.link) is some(link)
      and joins(road, link, stretches[at].from, stretches[at].to)
      and stretches[at].entered == leg.entered
      and stretches[at].kind is :inferred(price)
      and price.units == routes.price_of(road, leg)
  }
}

pub spec fn is_cheapest_route(road: Network, gap: Gap, stretches: [Stretch]) -> Bool {
  any legs: List<Leg> {
    are_inferred_from(road, legs, stretches)
      and routes.is_drivable(road, gap, legs)
      and routes.is_cheapest(road, gap, legs)
      and routes.passes_no_gantry_twice(road, gap, legs)
      and routes.is_timed_early(road, legs)
  }
}

// Two sightings in a trip give the link that joins them if it fits, or else the cheapest route that
// does, or else a gap for review. It doesn't say whether the reason is `too_fast` or `no_route`.
pub spec fn accounts_for_gap(
  road: Network,
  first: Passage,
  second: Passage,
  stretches: [Stretch],
) -> Bool {
  if not runs_between(first, second, stretches) { return false }
  (some(from), some(to)) = (road.names.find(first.gantry), road.names.find(second.gantry))
    else return stretches.size == 1 and stretches[0].kind is :review(:unknown_gantry)

  gap = Gap { from, left: first.time, to, arrived: second.time }
  if any link in road.links {
    link.from == from and link.to == to and link.min_time <= second.time - first.time
  } {
    stretches.size == 1 and stretches[0].kind is :observed(_)
  } else if stretches[0].kind is :review(reason) {
    stretches.size == 1
      and routes.no_route_fits(road, gap)
      and if from == to { reason is :same_gantry } else { reason is :too_fast | :no_route }
  } else {
    is_cheapest_route(road, gap, stretches)
  }
}
