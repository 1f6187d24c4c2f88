part of adjustments

// A vehicle only has a row the second time if it was held the first time. If its debits were too
// small, none of its days were charged, so they still are. If it may pay twice, it still may,
// since the day before got no row.
proof fn what_is_left_is_held(
  bill: Bill,
  sent: [billed.Row],
  resent: [billed.Row],
  terms: Terms,
  first: Adjustments,
  second: Adjustments,
  vehicle: Text,
  day: Date,
) {
  require lists_the_differences(first, bill, sent, terms.since)
  require lists_the_differences(second, bill, resent, terms.since)
  require every own, days in first {
    has_right_statuses(days, terms, may_pay_twice(bill, sent, terms, own))
  }

  require every own, days in second {
    has_right_statuses(days, terms, may_pay_twice(bill, resent, terms, own))
  }

  require includes(resent, sent, first)

  claim adjusted_on(second, vehicle, day) == 0

  if row_on(second, vehicle, day) is not none {
    prove row_on(first, vehicle, day)?.status() == :held
    if is_too_small(first[vehicle], terms.min_debit) {
      same_amounts_are_as_small(first[vehicle], second[vehicle], terms.min_debit)
    } else {
      prove may_pay_twice(bill, resent, terms, vehicle)
    }
  }
}

proof fn same_amounts_are_as_small(
  a: Map<Date, Adjustment>,
  b: Map<Date, Adjustment>,
  min_debit: MinDebit,
) {
  require have_same_amounts(a, b), is_too_small(a, min_debit)

  claim is_too_small(b, min_debit)

  prove every day: Date {
    a.has(day) == b.has(day) and difference_on(a, day) == difference_on(b, day)
  }

  prove every day: Date {
    a.keys().count_of(day) == if a.has(day) { 1 } else { 0 }
  }

  prove every day: Date {
    b.keys().count_of(day) == if b.has(day) { 1 } else { 0 }
  }

  sum_by_keys(a)
  sum_by_keys(b)  // Now both are sums over the same days, though perhaps in another order.
  permutation_sum(a.keys(), b.keys(), day => difference_on(a, day))
  sum_same(b.keys(), day => difference_on(a, day), day => difference_on(b, day))
}

spec fn difference_on(days: Map<Date, Adjustment>, day: Date) -> Int {
  if days.get(day) is some(row) { row.due.units - row.billed.units } else { 0 }
}

proof fn sum_by_keys(days: Map<Date, Adjustment>) {
  claim days.values().sum(row => row.due.units - row.billed.units)
    == days.keys().sum(day => difference_on(days, day))
}
