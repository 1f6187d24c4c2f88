// What the claims about adjustments say. Amounts here are in cents.
part of adjustments

// What the days report charges, or 0 if it has no row.
pub spec fn due_on(bill: Bill, vehicle: Str, day: Date) -> Int {
  if bill.get(vehicle) is some(items) { caps.charged_on(items, day) } else { 0 }
}

pub spec fn row_on(adjusted: Adjustments, vehicle: Str, day: Date) -> Adjustment? {
  if adjusted.get(vehicle) is some(days) { days.get(day) } else { none }
}

// There's a row for just the days that are compared and differ, and it shows both amounts.
pub spec fn lists_the_differences(
  adjusted: Adjustments,
  bill: Bill,
  sent: [billed.Row],
  since: Date?,
) -> Bool {
  every vehicle: Text, day: Date {
    shows(
      row_on(adjusted, vehicle, day),
      billed.is_included(day, since),
      billed.billed_on(sent, vehicle, day),
      due_on(bill, vehicle, day),
    )
  }
}

pub spec fn shows(row: Adjustment?, is_compared: Bool, sum: Int, due: Int) -> Bool {
  if row is some(shown) {
    is_compared and sum != due and shown.billed.units == sum and shown.due.units == due
  } else {
    not is_compared or sum == due
  }
}

// One vehicle has no credit, and its debits add up to less than the minimum.
pub spec fn is_too_small(days: Map<Date, Adjustment>, min_debit: MinDebit) -> Bool {
  (every _, row in days { row.due > row.billed })
    and days.values().sum(row => row.due.units - row.billed.units) < min_debit.units
}

pub spec fn has_right_statuses(
  days: Map<Date, Adjustment>,
  terms: Terms,
  is_held_on_since: Bool,
) -> Bool {
  every day, row in days {
    row.status()
      == if row.due < row.billed {
        :credit
      } else if is_too_small(days, terms.min_debit) or is_held_on_since and day == terms.since {
        :held
      } else {
        :debit
      }
  }
}

pub spec fn adjusted_on(adjusted: Adjustments, vehicle: Str, day: Date) -> Int {
  if row_on(adjusted, vehicle, day) is some(row) and row.status() is not :held {
    row.due.units - row.billed.units
  } else {
    0
  }
}

// With its adjustment, each day that's compared has been billed exactly what's due, or else less,
// and is marked as held.
pub spec fn settles(adjusted: Adjustments, bill: Bill, sent: [billed.Row], since: Date?) -> Bool {
  every vehicle: Text, day: Date {
    paid = billed.billed_on(sent, vehicle, day) + adjusted_on(adjusted, vehicle, day)
    not billed.is_included(day, since)
      or paid == due_on(bill, vehicle, day)
      or paid < due_on(bill, vehicle, day) and row_on(adjusted, vehicle, day)?.status() == :held
  }
}

// These are the positions of one trip's first and last items, whose times the trips report shows.
pub spec fn spans_trip(items: [Item], first: Int, last: Int) -> Bool {
  0 <= first <= last < items.size
    and items[last].stretch.trip == items[first].stretch.trip
    and every at, item in items {
      if item.stretch.trip == items[first].stretch.trip { first <= at <= last }
    }
}

// One of the trips begins before the first day that's compared, and ends on or after it.
pub spec fn has_trip_into_since(items: [Item], terms: Terms) -> Bool {
  since = terms.since else return false
  any first: Int, last: Int {
    spans_trip(items, first, last)
      and terms.zone.to_local(items[first].stretch.entered).date < since
      and terms.zone.to_local(items[last].stretch.exited).date >= since
  }
}

// The vehicle has a trip into `since`, and was billed more than is due for the day before.
pub spec fn may_pay_twice(bill: Bill, sent: [billed.Row], terms: Terms, vehicle: Str) -> Bool {
  terms.since?.plus_days(-1) is some(day_before)
    and bill.get(vehicle) is some(items)
    and has_trip_into_since(items, terms)
    and billed.billed_on(sent, vehicle, day_before) > due_on(bill, vehicle, day_before)
}

// After a trip into `since`, a debit for that day never leaves the vehicle having paid more than is
// due for that day and the one before together.
pub spec fn overcharges_no_trip_into_since(
  adjusted: Adjustments,
  bill: Bill,
  sent: [billed.Row],
  terms: Terms,
) -> Bool {
  since = terms.since else return true
  day_before = since.plus_days(-1) else return true
  every vehicle, items in bill {
    debit = adjusted_on(adjusted, vehicle, since)
    if debit > 0 and has_trip_into_since(items, terms) {
      billed.billed_on(sent, vehicle, day_before) + billed.billed_on(sent, vehicle, since) + debit
        <= due_on(bill, vehicle, day_before) + due_on(bill, vehicle, since)
    }
  }
}

pub spec fn includes(resent: [billed.Row], sent: [billed.Row], adjusted: Adjustments) -> Bool {
  every vehicle: Text, day: Date {
    billed.billed_on(resent, vehicle, day)
      == billed.billed_on(sent, vehicle, day) + adjusted_on(adjusted, vehicle, day)
  }
}

pub spec fn has_item_on(bill: Bill, day: Date) -> Bool {
  any _, items in bill {
    any item in items { item.day == day }
  }
}

// On the days that are compared, nobody was billed below zero, or for a day with no traffic.
pub spec fn seems_complete(
  bill: Bill,
  passage_days: Set<Date>,
  sent: [billed.Row],
  since: Date?,
) -> Bool {
  every vehicle: Text, day: Date {
    sum = billed.billed_on(sent, vehicle, day)
    not billed.is_included(day, since)
      or sum == 0
      or sum > 0 and (passage_days.has(day) or has_item_on(bill, day))
  }
}

spec fn have_same_amounts(a: Map<Date, Adjustment>, b: Map<Date, Adjustment>) -> Bool {
  every day: Date {
    a.get(day)?.billed == b.get(day)?.billed and a.get(day)?.due == b.get(day)?.due
  }
}
