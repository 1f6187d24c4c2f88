// Sets what's due beside what was already billed, to find what's left to charge or refund.
part adjustment_rules, proofs/adjustments

import time { Date }
import zone { Zone }
import ./billed { Sums }
import ./billing { Bill, Tariff }
import ./caps { Item }
import ./money { Money }
import ./passages { Passage }
import ./totals

pub type MinDebit = Money where it >= 0, "can't be negative"

// Days before `since`, by the clocks of `zone`, are left alone. Without it, all are compared.
pub data Terms { since: Date?, zone: Zone, min_debit: MinDebit }

// This day is never compared or refused, but what it was billed can hold a debit.
fn Terms.day_before(self) -> Date? { @since?.plus_days(-1) }

// A debit that's `held` is too small to collect yet, or may be on the bill for the day before.
pub type Status = debit | credit | held

pub data Adjustment { billed: Money, due: Money, is_held: Bool = false }

pub fn Adjustment.status(self) -> Status {
  if @is_held { :held } else if @due > @billed { :debit } else { :credit }
}

pub fn Adjustment.charged(self) -> Money {
  claim result.units == if @status() is :held { 0 } else { @due.units - @billed.units }

  if @is_held { 0 } else { @due - @billed }
}

// Each vehicle's days on which billed and due differ, in the order of the days report.
pub type Adjustments = Map<Text, Map<Date, Adjustment>>

pub fn local_days(arrived: [Passage], local: Zone) -> Set<Date> {
  claim every day: Date {
    result.has(day) == any passage in arrived { local.to_local(passage.time).date == day }
  }

  var days = Set<Date>()
  for passage in arrived { _ = days.add(local.to_local(passage.time).date) }
  days
}

// `passage_days` are the local days of the passages that the bill was made from.
pub fn work_out(
  bill: Bill,
  passage_days: Set<Date>,
  sent: [billed.Row],
  terms: Terms,
) -> Adjustments {
  claim if succeeds { lists_the_differences(result, bill, sent, terms.since) }
  claim if succeeds {
    every vehicle, days in result {
      has_right_statuses(days, terms, may_pay_twice(bill, sent, terms, vehicle))
    }
  }

  claim if succeeds { settles(result, bill, sent, terms.since) }
  claim if succeeds { overcharges_no_trip_into_since(result, bill, sent, terms) }

  // It's refused just when a file seems to be missing, or the amounts are too large.
  claim never fails :doubled(_, _)
  claim if fails :too_large { billed.is_vast(sent) }
  claim if succeeds { seems_complete(bill, passage_days, sent, terms.since) }
  claim if fails :below_zero(vehicle, day) {
    billed.is_included(day, terms.since) and billed.billed_on(sent, vehicle, day) < 0
  }

  claim if fails :no_traffic(day) {
    billed.is_included(day, terms.since)
      and not passage_days.has(day)
      and not has_item_on(bill, day)
      and any vehicle: Text { billed.billed_on(sent, vehicle, day) > 0 }
  }

  billed.check_size(sent, terms.since)

  // If there's no day before, no day is left out.
  sums = billed.add_up(sent, terms.day_before())
  billed.check_complete(sums, passage_days.union(item_days(bill)), terms.since)
  compare(bill, sums, who_may_pay_twice(bill, sums, terms, proof_only(sent)), terms)
}

pub proof fn nobody_is_adjusted_above_the_cap(
  arrived: List<Passage>,
  tariff: Tariff,
  passage_days: Set<Date>,
  sent: [billed.Row],
  terms: Terms,
) {
  claim if billing.rate(arrived, tariff) returns bill
      and work_out(bill, passage_days, sent, terms) returns adjusted {
    every vehicle: Text, day: Date {
      not billed.is_included(day, terms.since)
        or billed.billed_on(sent, vehicle, day) + adjusted_on(adjusted, vehicle, day)
          <= tariff.caps.of(vehicle).units
    }
  }
}

// `resent` is any rows that add up to `sent` and the first run's adjustments.
pub proof fn running_again_charges_nothing(
  bill: Bill,
  passage_days: Set<Date>,
  sent: [billed.Row],
  resent: [billed.Row],
  terms: Terms,
) {
  claim if work_out(bill, passage_days, sent, terms) returns first
      and work_out(bill, passage_days, resent, terms) returns second
      and includes(resent, sent, first) {
    every vehicle: Text, day: Date { adjusted_on(second, vehicle, day) == 0 }
  }

  if work_out(bill, passage_days, sent, terms) returns first
      and work_out(bill, passage_days, resent, terms) returns second
      and includes(resent, sent, first) {
    prove every vehicle: Text, day: Date { adjusted_on(second, vehicle, day) == 0 } by {
      what_is_left_is_held(bill, sent, resent, terms, first, second, vehicle, day)
    }
  }
}

fn compare(bill: Bill, sums: Sums, held_on_since: Set<Text>, terms: Terms) -> Adjustments {
  claim every vehicle: Text, day: Date {
    shows(
      row_on(result, vehicle, day),
      billed.is_included(day, terms.since),
      billed.look_up(sums, vehicle, day),
      due_on(bill, vehicle, day),
    )
  }

  claim every vehicle, days in result {
    has_right_statuses(days, terms, held_on_since.has(vehicle))
  }

  vehicles = vehicles_of(bill, sums)
  var adjustments = Adjustments()
  for at, vehicle in vehicles {
    invariant every done, days in adjustments {
      has_right_statuses(days, terms, held_on_since.has(done))
    }

    invariant every done, _ in adjustments { vehicles[..at].has(done) }
    invariant every done: Text, day: Date {
      if vehicles[..at].has(done) {
        shows(
          row_on(adjustments, done, day),
          billed.is_included(day, terms.since),
          billed.look_up(sums, done, day),
          due_on(bill, done, day),
        )
      }
    }

    days = differences(bill.get(vehicle) else [], sums.get(vehicle) else Map(), terms.since)
    if not days.is_empty() {
      adjustments[vehicle] = with_holds(days, terms, held_on_since.has(vehicle))
    }
  }

  adjustments
}

// A late passage can move a link over midnight into `since`. The day before gets no credit for it,
// so these vehicles could pay for it twice.
fn who_may_pay_twice(
  bill: Bill,
  sums: Sums,
  terms: Terms,
  sent: ProofOnly<List<billed.Row>>,
) -> Set<Text> {
  proved require if terms.day_before() is some(day) {
    every vehicle: Text {
      billed.look_up(sums, vehicle, day) == billed.billed_on(sent, vehicle, day)
    }
  }

  claim every vehicle: Text {
    result.has(vehicle) == may_pay_twice(bill, sent, terms, vehicle)
  }

  var held_on_since = Set<Text>()
  day_before = terms.day_before() else return held_on_since
  for vehicle, items in bill {
    invariant every done: Text {
      held_on_since.has(done) == (not _rest.has(done) and may_pay_twice(bill, sent, terms, done))
    }

    sum = sums.get(vehicle)?.get(day_before) else 0
    due = items.sum(item => if item.day == day_before { item.charged.units } else { 0 })
    if sum > due and any_trip_into_since(items, terms) { held_on_since.add(vehicle) }
  }

  held_on_since
}

fn any_trip_into_since(items: [Item], terms: Terms) -> Bool {
  claim result == has_trip_into_since(items, terms)

  since = terms.since else return false
  totals.by(items, item => item.stretch.trip).any((_, trip) => {
    begins = terms.zone.to_local(items[trip.first].stretch.entered).date
    ends = terms.zone.to_local(items[trip.last].stretch.exited).date
    begins < since <= ends
  })
}

fn item_days(bill: Bill) -> Set<Date> {
  claim every day: Date { result.has(day) == has_item_on(bill, day) }

  var days = Set<Date>()
  for _, items in bill {
    invariant every day in days { has_item_on(bill, day) }
    invariant every vehicle, own in bill {
      _rest.has(vehicle) or every item in own { days.has(item.day) }
    }

    days.extend(items.map(item => item.day))
  }

  days
}

fn vehicles_of(bill: Bill, sums: Sums) -> List<Text> {
  claim every vehicle: Text {
    result.has(vehicle) == (bill.has(vehicle) or sums.has(vehicle))
  }

  var vehicles = bill.keys() + sums.keys()
  vehicles.sort()
  vehicles.dedup()
  vehicles
}

// Compares one vehicle's items with what it was billed.
fn differences(
  items: [Item],
  billed_cents: Map<Date, i128>,
  since: Date?,
) -> Map<Date, Adjustment> {
  claim every day: Date {
    result.has(day)
      == (billed.is_included(day, since)
        and (billed_cents.get(day) else 0) != caps.charged_on(items, day))
  }

  claim every day, adjustment in result {
    adjustment.billed.units == (billed_cents.get(day) else 0)
      and adjustment.due.units == caps.charged_on(items, day)
      and not adjustment.is_held
  }

  rated = totals.by(items, item => item.day)
  only_billed = billed_cents.keys().filter(day => not rated.has(day)).sorted()
  candidates = merged(rated.keys(), only_billed)

  var days = Map<Date, Adjustment>()
  for at, day in candidates {
    invariant every done, adjustment in days {
      billed.is_included(done, since)
        and adjustment.billed != adjustment.due
        and adjustment.billed.units == (billed_cents.get(done) else 0)
        and adjustment.due.units == caps.charged_on(items, done)
        and not adjustment.is_held
    }

    invariant every done in candidates[..at] {
      days.has(done)
        or not billed.is_included(done, since)
        or (billed_cents.get(done) else 0) == caps.charged_on(items, done)
    }

    if not billed.is_on_or_after(day, since) { continue }

    // This fits, since `billed.check_size` has passed the days that are compared.
    sum = Money.units(Int(billed_cents.get(day) else 0))
    due = rated.get(day)?.charged else 0
    prove due.units == caps.charged_on(items, day)
    if due != sum { days[day] = Adjustment { billed: sum, due } }
  }

  days
}

// Holds all of one vehicle's debits if they're too small, and its debit for `since` if it may have
// been paid the day before.
fn with_holds(
  take days: Map<Date, Adjustment>,
  terms: Terms,
  is_held_on_since: Bool,
) -> Map<Date, Adjustment> {
  proved require every _, adjustment in days {
    adjustment.due != adjustment.billed and not adjustment.is_held
  }

  claim have_same_amounts(result, old days)
  claim has_right_statuses(result, terms, is_held_on_since)

  is_too_small = days.all((_, adjustment) => adjustment.status() is :debit)
    and days.values().sum(adjustment => adjustment.charged()) < terms.min_debit
  for day, edit adjustment in days {
    if adjustment.status() is :debit and (is_too_small or is_held_on_since and day == terms.since) {
      adjustment.is_held = true
    }
  }

  days
}

// Puts each of the sorted `others` before the first of `days` that's later. `days` keep their
// order, which isn't by date if the clocks went back over midnight.
fn merged(days: [Date], others: [Date]) -> List<Date> {
  claim every day: Date { result.has(day) == (days.has(day) or others.has(day)) }

  var all = List<Date>(), next = 0
  for day in days {
    while next < others.size and others[next] < day {
      all.push(others[next])
      next += 1
    }

    all.push(day)
  }

  all.extend(others[next..])
  all
}
