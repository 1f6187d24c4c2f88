// Turns every vehicle's passages into its bill.
import time { Date }
import ./caps { Caps, Item }
import ./network { Network }
import ./passages { Passage }
import ./trips

pub data Tariff { road: Network, caps: Caps, pause: Duration, reread_window: Duration }

// Each vehicle's items. Vehicles are in order of their names, and items in order of time.
pub type Bill = Map<Text, List<Item>>

pub fn rate(take arrived: List<Passage>, tariff: Tariff) -> Bill {
  // Every vehicle that was seen is billed, and no other.
  claim every passage in old arrived { result.has(passage.vehicle) }
  claim every vehicle, _ in result {
    any passage in old arrived { passage.vehicle == vehicle }
  }

  claim every vehicle, items in result {
    every day: Date { caps.charged_on(items, day) <= tariff.caps.of(vehicle).units }
  }

  claim every vehicle, items in result {
    caps.is_capped(items, tariff.road.zone, tariff.caps.of(vehicle))
  }

  rate_in_order(passages.in_order(arrived), tariff)
}

pub proof fn same_passages_give_the_same_bill(a: List<Passage>, b: List<Passage>, tariff: Tariff) {
  require every passage in a { b.has(passage) }
  require every passage in b { a.has(passage) }

  claim if rate(a, tariff) returns first and rate(b, tariff) returns second {
    identical(first, second)
  }

  passages.order_and_copies_are_ignored(a, b)
}

fn rate_in_order(ordered: [Passage], tariff: Tariff) -> Bill {
  proved require ordered.strictly_sorted((a, b) => a < b)

  claim every passage in ordered { result.has(passage.vehicle) }
  claim every vehicle, _ in result {
    any passage in ordered { passage.vehicle == vehicle }
  }

  claim every vehicle, items in result {
    every day: Date { caps.charged_on(items, day) <= tariff.caps.of(vehicle).units }
  }

  claim every vehicle, items in result {
    caps.is_capped(items, tariff.road.zone, tariff.caps.of(vehicle))
  }

  var bill = Bill()
  for own in passages.by_vehicle(ordered) {
    vehicle = own[0].vehicle
    sightings = passages.without_rereads(own, tariff.reread_window)
    stretches = trips.stretches(tariff.road, sightings, tariff.pause)
    bill[vehicle] = caps.charge(stretches, tariff.road.zone, tariff.caps.of(vehicle))
  }

  bill
}
