// Adds up the bills that were already sent.
import time { Date }
import ./money { Money }

// A row of a report that was sent. A refund is negative.
pub data Row { vehicle: Text, day: Date, charged: Money }

// What each vehicle was billed for each day.
pub type Billed = Map<Text, Map<Date, Money>>

pub data TooLarge {}

pub fn add_up(rows: [Row]) -> Billed {
  // With charges and refunds taken apart, no sum of any of the rows can overflow, in any order.
  charges = rows.sum(row => i128(max(row.charged.units, 0)))
  refunds = rows.sum(row => i128(min(row.charged.units, 0)))
  if max(charges, -refunds) > Int.max_value() { fail TooLarge {} }

  var billed = Billed()
  for row in rows {
    billed.get_or_insert(row.vehicle, Map()).get_or_insert(row.day, 0) += row.charged
  }

  billed
}
