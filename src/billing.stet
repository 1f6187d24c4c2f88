// Turns every vehicle's passages into its bill.
import time { Date }
import ./caps { Caps, Item }
import ./fees
import ./money { Price }
import ./network { Network }
import ./overlaps
import ./passages { Passage }
import ./trips { Stretch }

pub data Tariff {
  road: Network,
  caps: Caps,
  pause: Duration,
  reread_window: Duration,
  trip_fee: Price = 0,
}

// Each vehicle's items. Vehicles are in order of their names, and items in order of time.
pub type Bill = Map<Text, List<Item>>

// The stretches are just what the vehicle's own passages call for, once its rereads are dropped.
pub spec fn is_routed(
  stretches: [Stretch],
  vehicle: Str,
  ordered: [Passage],
  tariff: Tariff,
) -> Bool {
  own = passages.of_vehicle(ordered, vehicle)
  sightings = passages.sightings_among(own, own.size, tariff.reread_window)
  trips.accounts_for(tariff.road, sightings, tariff.pause, sightings.size, stretches)
}

// Apart from fees, the items are those stretches, with their overlaps sent to review.
pub spec fn is_itemized(items: [Item], vehicle: Str, ordered: [Passage], tariff: Tariff) -> Bool {
  any routed: List<Stretch> {
    is_routed(routed, vehicle, ordered, tariff)
      and overlaps.are_sent_to_review(routed, driven(items))
  }
}

pub spec fn shows_no_overlap(items: [Item]) -> Bool {
  every item in items { item.stretch.kind is not :review(:overlap) }
}

// Whatever the passages were, nobody pays for a link that doesn't exist, that they couldn't have
// driven in the time or at another time's price, and nobody pays for two links at once.
pub spec fn is_fair(items: [Item], road: Network) -> Bool {
  (every item in items { trips.is_fairly_priced(road, item.stretch) })
    and trips.are_consecutive(stretches_of(items))
}

// A trip is never cut short while the vehicle is still being read, even if only by rereads. When
// the next trip begins, no gantry has read the vehicle within the pause.
pub spec fn keeps_trips_whole(
  items: [Item],
  vehicle: Str,
  read: [Passage],
  pause: Duration,
) -> Bool {
  every at in 1..items.size {
    if items[at].stretch.trip != items[at - 1].stretch.trip {
      every passage in read {
        if passage.vehicle == vehicle and passage.time < items[at].stretch.entered {
          items[at].stretch.entered - passage.time > pause
        }
      }
    }
  }
}

pub spec fn stretches_of(items: [Item]) -> [Stretch] { items.map(item => item.stretch) }

pub spec fn driven(items: [Item]) -> [Stretch] { fees.without_fees(stretches_of(items)) }

pub fn rate(take arrived: List<Passage>, tariff: Tariff) -> Bill {
  // Every vehicle that was seen is billed, and no other.
  claim every passage in old arrived { result.has(passage.vehicle) }
  claim every vehicle, _ in result {
    any passage in old arrived { passage.vehicle == vehicle }
  }

  claim every vehicle, items in result {
    every day: Date { caps.charged_on(items, day) <= tariff.caps.of(vehicle).units }
  }

  claim every vehicle, items in result {
    caps.is_capped(items, tariff.road.zone, tariff.caps.of(vehicle))
      and caps.is_charged_in_turn(items, tariff.caps.of(vehicle))
  }

  claim every vehicle, items in result {
    is_itemized(items, vehicle, passages.in_order(old arrived), tariff)
  }

  claim every vehicle, items in result {
    if shows_no_overlap(items) {
      is_routed(driven(items), vehicle, passages.in_order(old arrived), tariff)
    }
  }

  claim every _, items in result { is_fair(items, tariff.road) }
  claim every _, items in result { trips.charges_no_link_twice(driven(items)) }
  claim every _, items in result { trips.keeps_each_overlap_priced(driven(items)) }
  claim every _, items in result { fees.are_once_per_trip(stretches_of(items), tariff.trip_fee) }
  claim every _, items in result { fees.open_their_trips(stretches_of(items), tariff.trip_fee) }
  claim every vehicle, items in result {
    keeps_trips_whole(items, vehicle, old arrived, tariff.pause)
  }

  rate_in_order(passages.in_order(arrived), tariff)
}

pub proof fn same_passages_give_the_same_bill(a: List<Passage>, b: List<Passage>, tariff: Tariff) {
  require every passage in a { b.has(passage) }
  require every passage in b { a.has(passage) }

  claim if rate(a, tariff) returns first and rate(b, tariff) returns second {
    identical(first, second)
  }

  passages.order_and_copies_are_ignored(a, b)
}

fn rate_in_order(ordered: [Passage], tariff: Tariff) -> Bill {
  proved require ordered.strictly_sorted((a, b) => a < b)

  claim every passage in ordered { result.has(passage.vehicle) }
  claim every vehicle, _ in result {
    any passage in ordered { passage.vehicle == vehicle }
  }

  claim every vehicle, items in result {
    every day: Date { caps.charged_on(items, day) <= tariff.caps.of(vehicle).units }
  }

  claim every vehicle, items in result {
    caps.is_capped(items, tariff.road.zone, tariff.caps.of(vehicle))
      and caps.is_charged_in_turn(items, tariff.caps.of(vehicle))
  }

  claim every vehicle, items in result { is_itemized(items, vehicle, ordered, tariff) }
  claim every vehicle, items in result {
    if shows_no_overlap(items) { is_routed(driven(items), vehicle, ordered, tariff) }
  }

  claim every _, items in result { is_fair(items, tariff.road) }
  claim every _, items in result { trips.charges_no_link_twice(driven(items)) }
  claim every _, items in result { trips.keeps_each_overlap_priced(driven(items)) }
  claim every _, items in result { fees.are_once_per_trip(stretches_of(items), tariff.trip_fee) }
  claim every _, items in result { fees.open_their_trips(stretches_of(items), tariff.trip_fee) }
  claim every vehicle, items in result { keeps_trips_whole(items, vehicle, ordered, tariff.pause) }

  var bill = Bill()
  for own in passages.by_vehicle(ordered) {
    vehicle = own[0].vehicle
    sightings = passages.without_rereads(own, tariff.reread_window)
    routed = trips.stretches(tariff.road, sightings, tariff.pause)
    reviewed = overlaps.send_to_review(routed)
    spec before_fees = reviewed

    // Fees go in before the cap, since nobody may pay more than that for a day.
    stretches = fees.add(reviewed, tariff.trip_fee)
    items = caps.charge(stretches, tariff.road.zone, tariff.caps.of(vehicle))
    prove identical(stretches_of(items), stretches)
    prove identical(driven(items), before_fees)
    prove if shows_no_overlap(items) {
      every stretch in before_fees { stretch.kind is not :review(:overlap) }
    }

    prove is_itemized(items, vehicle, ordered, tariff)
    prove is_fair(items, tariff.road)
    prove trips.begin_after_pauses(before_fees, sightings, tariff.pause)
    prove trips.begin_after_pauses(stretches, sightings, tariff.pause)
    prove keeps_trips_whole(items, vehicle, ordered, tariff.pause)
    bill[vehicle] = items
  }

  bill
}
