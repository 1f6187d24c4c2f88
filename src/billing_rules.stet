// What `rate` promises, by subject. A new rule goes into the promise that it belongs to.
part of billing

pub spec fn has_the_vehicles_seen(bill: Bill, read: [Passage]) -> Bool {
  (every passage in read { bill.has(passage.vehicle) }) and every vehicle, _ in bill {
    any passage in read { passage.vehicle == vehicle }
  }
}

pub spec fn follows_the_passages(bill: Bill, ordered: [Passage], tariff: Tariff) -> Bool {
  every vehicle, items in bill {
    is_itemized(items, vehicle, ordered, tariff)
      and is_fair(items, tariff.road)
      and keeps_trips_whole(items, vehicle, ordered, tariff.pause)
  }
}

pub spec fn pays_for_overlaps_once(bill: Bill, ordered: [Passage], tariff: Tariff) -> Bool {
  every vehicle, items in bill {
    trips.charges_no_link_twice(driven(items))
      and trips.keeps_each_overlap_priced(driven(items))
      and if shows_no_overlap(items) { is_routed(driven(items), vehicle, ordered, tariff) }
  }
}

pub spec fn has_right_fees(bill: Bill, fee: Price) -> Bool {
  every _, items in bill {
    fees.are_once_per_trip(stretches_of(items), fee)
      and fees.open_their_trips(stretches_of(items), fee)
  }
}

pub spec fn keeps_to_the_caps(bill: Bill, tariff: Tariff) -> Bool {
  every vehicle, items in bill {
    cap = tariff.caps.of(vehicle)
    caps.is_capped(items, tariff.road.zone, cap)
      and caps.is_charged_in_turn(items, cap)
      and every day: Date { caps.charged_on(items, day) <= cap.units }
  }
}

// The stretches are just what the vehicle's own passages call for, once its rereads are dropped.
pub spec fn is_routed(
  stretches: [Stretch],
  vehicle: Str,
  ordered: [Passage],
  tariff: Tariff,
) -> Bool {
  own = passages.of_vehicle(ordered, vehicle)
  sightings = passages.sightings_among(own, own.size, tariff.reread_window)
  trips.accounts_for(tariff.road, sightings, tariff.pause, sightings.size, stretches)
}

// Apart from fees, the items are those stretches, with their overlaps sent to review.
pub spec fn is_itemized(items: [Item], vehicle: Str, ordered: [Passage], tariff: Tariff) -> Bool {
  any routed: List<Stretch> {
    is_routed(routed, vehicle, ordered, tariff)
      and overlaps.are_sent_to_review(routed, driven(items))
  }
}

pub spec fn shows_no_overlap(items: [Item]) -> Bool {
  every item in items { item.stretch.kind is not :review(:overlap) }
}

// Whatever the passages were, nobody pays for a link that doesn't exist, that they couldn't have
// driven in the time or at another time's price, and nobody pays for two links at once.
pub spec fn is_fair(items: [Item], road: Network) -> Bool {
  (every item in items { trips.is_fairly_priced(road, item.stretch) })
    and trips.are_consecutive(stretches_of(items))
}

// A trip is never cut short while the vehicle is still being read, even if only by rereads. When
// the next trip begins, no gantry has read the vehicle within the pause.
pub spec fn keeps_trips_whole(
  items: [Item],
  vehicle: Str,
  read: [Passage],
  pause: Duration,
) -> Bool {
  every at in 1..items.size {
    if items[at].stretch.trip != items[at - 1].stretch.trip {
      every passage in read {
        if passage.vehicle == vehicle and passage.time < items[at].stretch.entered {
          items[at].stretch.entered - passage.time > pause
        }
      }
    }
  }
}

pub spec fn stretches_of(items: [Item]) -> [Stretch] { items.map(item => item.stretch) }

pub spec fn driven(items: [Item]) -> [Stretch] { fees.without_fees(stretches_of(items)) }
