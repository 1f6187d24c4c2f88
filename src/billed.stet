// Adds up the bills that were already sent, and refuses them if a file seems to be missing.
import time { Date }
import ./money { Money }

// A row of a report that was sent. A refund is negative.
pub data Row { vehicle: Text, day: Date, charged: Money }

// What each vehicle was billed for each day.
pub type Billed = Map<Text, Map<Date, Money>>

pub type Refusal =
  | too_large
  | below_zero(Text, Date)  // this vehicle was refunded more than it was charged
  | no_traffic(Date)        // somebody was billed for this day, but none of its passages were given

// Days before `since` are left out.
pub fn add_up(rows: [Row], since: Date) -> Billed {
  // With charges and refunds taken apart, no sum of any of the rows can overflow, in any order.
  charges = rows.sum(row => if row.day < since { 0 } else { i128(max(row.charged.units, 0)) })
  refunds = rows.sum(row => if row.day < since { 0 } else { i128(min(row.charged.units, 0)) })
  if max(charges, -refunds) > Int.max_value() { fail Refusal.too_large }

  var billed = Billed()
  for row in rows {
    if row.day < since { continue }
    billed.get_or_insert(row.vehicle, Map()).get_or_insert(row.day, 0) += row.charged
  }

  billed
}

// `traffic` has each day on which any vehicle has a passage or an item.
pub fn check(billed: Billed, traffic: Set<Date>) {
  if earliest(billed, (_, sum) => sum < 0) is some((day, vehicle)) {
    fail Refusal.below_zero(vehicle, day)
  }

  if earliest(billed, (day, sum) => sum > 0 and not traffic.has(day)) is some((day, _)) {
    fail Refusal.no_traffic(day)
  }
}

// The first day and vehicle that match, so that a refusal doesn't depend on the order of the rows.
fn earliest(billed: Billed, matches: pure fn(Date, Money) -> Bool) -> (Date, Text)? {
  var found = List<(Date, Text)>()
  for vehicle, days in billed {
    for day, sum in days {
      if matches(day, sum) { found.push((day, vehicle)) }
    }
  }

  found.min()
}
