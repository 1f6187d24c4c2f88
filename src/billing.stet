// Turns every vehicle's passages into its bill.
part billing_rules

import time { Date }
import ./caps { Caps, Item }
import ./fees
import ./money { Price }
import ./network { Network }
import ./overlaps
import ./passages { Passage }
import ./trips { Stretch }

pub data Tariff {
  road: Network,
  caps: Caps,
  pause: Duration,
  reread_window: Duration,
  trip_fee: Price = 0,
}

// Each vehicle's items. Vehicles are in order of their names, and items in order of time.
pub type Bill = Map<Text, List<Item>>

// billing_rules.stet spells out each of these promises.
pub fn rate(take arrived: List<Passage>, tariff: Tariff) -> Bill {
  // Every vehicle that was seen is billed, and no other.
  claim has_the_vehicles_seen(result, old arrived)

  // Its trips and routes are what its own passages call for. No trip is cut short, no time is
  // billed twice, and each link could have been driven and has the price of its time.
  claim follows_the_passages(result, passages.in_order(old arrived), tariff)

  // A trip pays for a link in just one of its parts, unless it was observed each time. A vehicle
  // with no overlap is billed just as it was routed.
  claim pays_for_overlaps_once(result, passages.in_order(old arrived), tariff)

  // If there's a fee, each trip that has a link pays it once, as its first item.
  claim has_right_fees(result, tariff.trip_fee)

  // Each day's items are charged in turn, up to the vehicle's cap and no further.
  claim keeps_to_the_caps(result, tariff)

  rate_in_order(passages.in_order(arrived), tariff)
}

pub proof fn same_passages_give_the_same_bill(a: List<Passage>, b: List<Passage>, tariff: Tariff) {
  require every passage in a { b.has(passage) }
  require every passage in b { a.has(passage) }

  claim if rate(a, tariff) returns first and rate(b, tariff) returns second {
    identical(first, second)
  }

  passages.order_and_copies_are_ignored(a, b)
}

// This is apart from `rate`, so that the proof above can see that a bill depends only on the
// passages once they're in order.
fn rate_in_order(ordered: [Passage], tariff: Tariff) -> Bill {
  proved require ordered.strictly_sorted((a, b) => a < b)

  claim has_the_vehicles_seen(result, ordered)
  claim follows_the_passages(result, ordered, tariff)
  claim pays_for_overlaps_once(result, ordered, tariff)
  claim has_right_fees(result, tariff.trip_fee)
  claim keeps_to_the_caps(result, tariff)

  by_vehicle = passages.by_vehicle(ordered)
  var bill = Bill()
  for at, own in by_vehicle {
    invariant every done in by_vehicle[..at] { bill.has(done[0].vehicle) }
    invariant every done, _ in bill {
      any passage in ordered { passage.vehicle == done }
    }

    vehicle = own[0].vehicle
    sightings = passages.without_rereads(own, tariff.reread_window)
    routed = trips.stretches(tariff.road, sightings, tariff.pause)
    reviewed = overlaps.send_to_review(routed)
    spec before_fees = reviewed

    // Fees go in before the cap, since nobody may pay more than that for a day.
    stretches = fees.add(reviewed, tariff.trip_fee)
    items = caps.charge(stretches, tariff.road.zone, tariff.caps.of(vehicle))
    prove identical(stretches_of(items), stretches)
    prove identical(driven(items), before_fees)
    prove if shows_no_overlap(items) {
      every stretch in before_fees { stretch.kind is not :review(:overlap) }
    }

    prove is_itemized(items, vehicle, ordered, tariff)
    prove is_fair(items, tariff.road)
    prove trips.begin_after_pauses(before_fees, sightings, tariff.pause)
    prove trips.begin_after_pauses(stretches, sightings, tariff.pause)
    prove keeps_trips_whole(items, vehicle, ordered, tariff.pause)
    bill[vehicle] = items
  }

  bill
}
