// Holds what a vehicle is charged each day to its cap.
import time { Date }
import zone { Zone }
import ./money { Money }
import ./trips { Stretch }

pub type Cap = Money where it >= 0

pub fn parse_cap(text: Str) -> Cap? { Cap.of(try Money.read(text)) }

// Every vehicle has the standard cap, unless it has one of its own.
pub data Caps { standard: Cap, by_vehicle: Map<Text, Cap> }

pub fn Caps.of(self, vehicle: Str) -> Cap {
  claim result == if @by_vehicle.has(vehicle) { @by_vehicle[vehicle] } else { @standard }

  @by_vehicle.get(vehicle) else @standard
}

// A line of the bill. It counts toward the local day on which its stretch was entered.
pub data Item { stretch: Stretch, day: Date, charged: Money }

pub spec fn charged_on(items: [Item], day: Date) -> Int {
  items.sum(item => if item.day == day { item.charged.units } else { 0 })
}

pub spec fn priced_on(items: [Item], day: Date) -> Int {
  items.sum(item => if item.day == day { item.stretch.price().units } else { 0 })
}

// Each item is dated by the road's clocks when it was entered, and each day is charged the lesser
// of its prices and the cap.
pub spec fn is_capped(items: [Item], local: Zone, cap: Cap) -> Bool {
  (every item in items { item.day == local.to_local(item.stretch.entered).date })
    and (every item in items { 0 <= item.charged <= item.stretch.price() })
    and every day: Date {
      charged_on(items, day) == min(priced_on(items, day), cap.units)
    }
}

// The items are charged in turn, so none gets a discount while its day is still under the cap.
pub spec fn is_charged_in_turn(items: [Item], cap: Cap) -> Bool {
  every at, item in items {
    item.charged.units
      == min(item.stretch.price().units, cap.units - charged_on(items[..at], item.day))
  }
}

// Charges one vehicle's stretches in turn. The one that reaches the cap is charged what's left of
// it, and the rest of that day's are free.
pub fn charge(stretches: [Stretch], local: Zone, cap: Cap) -> List<Item> {
  claim is_capped(result, local, cap)
  claim is_charged_in_turn(result, cap)
  claim result.size == stretches.size
  claim every at, item in result { item.stretch == stretches[at] }

  // When the clocks go back, a day can resume after the next has begun, so each keeps its total.
  var items = List<Item>(), spent = Map<Date, Money>()
  for at, stretch in stretches {
    invariant every day: Date { (spent.get(day) else 0).units == charged_on(items, day) }
    invariant every day: Date {
      charged_on(items, day) == min(priced_on(items, day), cap.units)
    }

    day = local.to_local(stretch.entered).date
    so_far = spent.get(day) else 0
    charged = min(stretch.price(), cap - so_far)
    spent[day] = so_far + charged
    items.push(Item { stretch, day, charged })
  }

  items
}
