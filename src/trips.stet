// Splits one vehicle's sightings into trips, and each trip into priced stretches.
part trip_rules, proofs/trips

import ./money { Price }
import ./network { Gantry, Link, Network }
import ./passages { Sighting }
import ./routes { Gap, Leg }

// Why a stretch needs a person to look at it. An `overlap` is an inferred link that another part of
// its trip pays for, and the rest are gaps that no route fits.
pub type Reason = too_fast | no_route | same_gantry | unknown_gantry | overlap

// Only a link or a fee has a price, so there's no way to bill a stretch that's under review.
pub type Kind =
  | observed(Price)  // a link whose two gantries saw the vehicle, one after the other
  | inferred(Price)  // a link of the cheapest route across a gap
  | review(Reason)   // a gap that no route fits, or an overlap
  | lone             // a trip with one sighting, and so no link
  | fee(Price)       // a trip's flat fee, which covers no road and no time

// `trip` counts the vehicle's trips from 1.
pub data Stretch { trip: Int, from: Text, entered: Moment, to: Text, exited: Moment, kind: Kind }

pub fn Stretch.price(self) -> Price {
  claim if @kind is :observed(price) | :inferred(price) | :fee(price) {
    result == price
  } else {
    result == 0
  }

  match @kind {
    :observed(price) | :inferred(price) | :fee(price) => price
    :review(_) | :lone => 0
  }
}

// Whether this cuts its trip into parts, as a gap that no route fits does and an overlap doesn't.
pub fn Stretch.is_gap(self) -> Bool {
  @kind is :review(:too_fast | :no_route | :same_gantry | :unknown_gantry)
}

// `sightings` are one vehicle's, in order.
pub fn stretches(road: Network, sightings: [Sighting], pause: Duration) -> List<Stretch> {
  proved require every at in 1..sightings.size { sightings[at - 1].time <= sightings[at].time }

  claim accounts_for(road, sightings, pause, sightings.size, result)
  claim every stretch in result { is_fairly_priced(road, stretch) }
  claim every stretch in result { stretch.kind is not :review(:overlap) | :fee(_) }
  claim are_consecutive(result)
  claim begin_after_pauses(result, sightings, pause)

  var all = List<Stretch>(), trip = 0
  for at, sighting in sightings {
    invariant trip == trips_begun(road, sightings, pause, at)
    invariant if all.last() is some(last) {
      at > 0
        and last.exited <= sightings[at - 1].time
        and if last.trip == trip {
          last.to == sightings[at - 1].gantry and last.exited == sightings[at - 1].time
        } else {
          last.trip == trip - 1
            and sightings[at - 1].time - sightings[at - 1].unseen_since > pause
            and not starts_trip(road, sightings, pause, at)
            and at < sightings.size
        }
    }

    if at > 0 and not ends_trip(road, sightings[at - 1], sighting, pause) {
      added = between(road, trip, sightings[at - 1], sighting)
      proof accounts_for_one_more(road, sightings, pause, at, all, added)
      proof joining_stays_consecutive(all, added, trip)
      all.append(added)
      continue
    }

    trip += 1
    is_alone = at + 1 == sightings.size or ends_trip(road, sighting, sightings[at + 1], pause)
    if is_alone {
      kind: Kind = if road.gantry(sighting.gantry) is none {
        :review(:unknown_gantry)
      } else {
        :lone
      }

      lone = spanning(trip, sighting, sighting, kind)
      proof accounts_for_one_more(road, sightings, pause, at, all, [lone])
      all.push(lone)
    } else {
      proof accounts_for_one_more(road, sightings, pause, at, all, [])
    }
  }

  all
}

// The pause is counted on top of the driving, so that a long link doesn't end a trip by itself.
fn ends_trip(road: Network, last: Sighting, next: Sighting, pause: Duration) -> Bool {
  claim result == is_long_pause(road, last, next, pause)

  // A vehicle that's seen again within the pause is always on the same trip.
  claim if result { next.time - next.unseen_since > pause }

  next.time - next.unseen_since - (driving_time(road, last.gantry, next.gantry) else 0s) > pause
}

// The minimum time of the link between two gantries, or else of the fastest route.
fn driving_time(road: Network, from_name: Str, to_name: Str) -> Duration? {
  claim (result else 0s) == allowed_for_driving(road, from_name, to_name)

  (from, to) = (try road.gantry(from_name), try road.gantry(to_name))
  if road.link_between(from, to) is some(link) { return road.links[link].min_time }
  road.fastest_time(from, to)
}

// The stretches between two sightings that follow each other in a trip.
fn between(road: Network, trip: Int, first: Sighting, second: Sighting) -> List<Stretch> {
  claim accounts_for_gap(road, first, second, result)
  claim every stretch in result { stretch.trip == trip and is_fairly_priced(road, stretch) }
  claim if first.time <= second.time {
    every stretch in result { stretch.entered <= stretch.exited }
  }

  (some(from), some(to)) = (road.gantry(first.gantry), road.gantry(second.gantry))
    else return [spanning(trip, first, second, :review(:unknown_gantry))]

  if road.link_between(from, to) is some(link)
      and second.time - first.time >= road.links[link].min_time {
    return [spanning(trip, first, second, :observed(road.price(link, first.time)))]
  }

  gap = Gap { from, left: first.time, to, arrived: second.time }
  legs = routes.cheapest_route(road, gap)
    else return [spanning(trip, first, second, :review(why_no_route_fits(road, from, to)))]

  inferred = List.filled_by(legs.size, at => Stretch {
    trip,
    from: road.name(road.links[legs[at].link].from),
    entered: legs[at].entered,
    to: road.name(road.links[legs[at].link].to),
    exited: routes.exit_time(gap, legs, at),
    kind: :inferred(road.price(legs[at].link, legs[at].entered)),
  })

  prove are_inferred_from(road, legs, inferred)
  prove runs_between(first, second, inferred)
  prove every at, stretch in inferred { is_fairly_priced(road, stretch) } by {
    prove joins(road, road.links[legs[at].link], stretch.from, stretch.to)
  }

  inferred
}

fn why_no_route_fits(road: Network, from: Gantry, to: Gantry) -> Reason {
  if from == to { return :same_gantry }
  if road.fastest_time(from, to) is none { :no_route } else { :too_fast }
}

fn spanning(trip: Int, first: Sighting, second: Sighting, kind: Kind) -> Stretch {
  Stretch {
    trip,
    from: first.gantry,
    entered: first.time,
    to: second.gantry,
    exited: second.time,
    kind,
  }
}
