// Sets what's due beside what was already billed, to find what's left to charge or refund.
import time { Date }
import zone { Zone }
import ./billed { Billed }
import ./billing { Bill }
import ./caps { Item }
import ./money { Money }
import ./passages { Passage }
import ./totals

pub type MinDebit = Money where it >= 0, "can't be negative"

// Days before `since` are left alone.
pub data Terms { since: Date, min_debit: MinDebit }

// A debit that's `held` is too small to collect yet.
pub type Status = debit | credit | held

pub data Adjustment { billed: Money, due: Money, status: Status }

pub fn Adjustment.charged(self) -> Money {
  if @status is :held { 0 } else { @due - @billed }
}

// Each vehicle's days on which billed and due differ, in the order of the days report.
pub type Adjustments = Map<Text, Map<Date, Adjustment>>

pub fn local_days(arrived: [Passage], local: Zone) -> Set<Date> {
  var days = Set<Date>()
  for passage in arrived { _ = days.add(local.to_local(passage.time).date) }
  days
}

// `passage_days` are the local days of the passages that the bill was made from.
pub fn work_out(
  bill: Bill,
  passage_days: Set<Date>,
  sent: [billed.Row],
  terms: Terms,
) -> Adjustments {
  sums = billed.add_up(sent, terms.since)
  billed.check(sums, passage_days.union(item_days(bill)))

  var adjustments = Adjustments()
  for vehicle in vehicles_of(bill, sums) {
    days = differences(bill.get(vehicle) else [], sums.get(vehicle) else Map(), terms.since)
    if not days.is_empty() { adjustments[vehicle] = with_holds(days, terms.min_debit) }
  }

  adjustments
}

fn item_days(bill: Bill) -> Set<Date> {
  var days = Set<Date>()
  for _, items in bill {
    for item in items { _ = days.add(item.day) }
  }

  days
}

fn vehicles_of(bill: Bill, sums: Billed) -> List<Text> {
  var vehicles = bill.keys() + sums.keys()
  vehicles.sort()
  vehicles.dedup()
  vehicles
}

// Compares one vehicle's items with what it was billed.
fn differences(
  items: [Item],
  billed_by_day: Map<Date, Money>,
  since: Date,
) -> Map<Date, Adjustment> {
  rated = totals.by(items, item => item.day)
  only_billed = billed_by_day.keys().filter(day => not rated.has(day)).sorted()

  var days = Map<Date, Adjustment>()
  for day in merged(rated.keys(), only_billed) {
    (sum, due) = (billed_by_day.get(day) else 0, rated.get(day)?.charged else 0)
    if day >= since and due != sum {
      days[day] = Adjustment { billed: sum, due, status: if due > sum { :debit } else { :credit } }
    }
  }

  days
}

// Holds all of one vehicle's debits, or none of them.
fn with_holds(take days: Map<Date, Adjustment>, min_debit: MinDebit) -> Map<Date, Adjustment> {
  is_too_small = days.all((_, adjustment) => adjustment.status is :debit)
    and days.values().sum(adjustment => adjustment.charged()) < min_debit
  if is_too_small {
    for _, edit adjustment in days { adjustment.status = :held }
  }

  days
}

// Puts each of the sorted `others` before the first of `days` that's later. `days` keep their
// order, which isn't by date if the clocks went back over midnight.
fn merged(days: [Date], others: [Date]) -> List<Date> {
  var all = List<Date>(), next = 0
  for day in days {
    while next < others.size and others[next] < day {
      all.push(others[next])
      next += 1
    }

    all.push(day)
  }

  all.extend(others[next..])
  all
}
