// Writes a bill's adjustments as CSV.
import csv
import io
import time { Date }
import ./adjustments { Adjustment, Adjustments, Status }
import ./billed
import ./billing { Bill }
import ./money { Money }
import ./reports { for_review }

pub fn write(adjusted: Adjustments, add: fn([u8]) fails io.Error) {
  add("vehicle,day,billed,due,status,charged\n")
  for vehicle, days in adjusted {
    for day, adjustment in days { add(line_for(vehicle, day, adjustment)) }
  }
}

// The writer would quote every cell of a row that has a minus sign, though only a name can be a
// risk. So it's given the amount without its sign, which is then put back before the digits.
fn line_for(vehicle: Str, day: Date, adjustment: Adjustment) -> Text {
  charged = adjustment.charged()
  digits = "{charged.abs()}"

  var sheet = csv.Writer.for_people(',', line_ending: :lf)
  sheet.write_row([
    vehicle,
    "{day}",
    "{adjustment.billed}",
    "{adjustment.due}",
    adjustment.status().name,
    digits,
  ])

  line = sheet.take_text()
  if charged >= 0 { return line }

  last_cell = line.find_last(',') else panic("a row has several cells")
  line[..last_cell] + line[last_cell..].replace(digits, "-{digits}")
}

pub fn summary(adjusted: Adjustments, bill: Bill, since: Date?) -> Text {
  var review_gaps = 0
  for _, items in bill {
    review_gaps += items.count(
      item => billed.is_on_or_after(item.day, since) and item.stretch.kind is :review(_)
    )
  }

  (debited, credited) = (total_of(adjusted, :debit), total_of(adjusted, :credit))
  held = total_of(adjusted, :held)
  "{debited} debited, {credited} credited, {held} held, {for_review(review_gaps)}"
}

// How far billed is from due, over all the adjustments that have this status.
fn total_of(adjusted: Adjustments, status: Status) -> Money {
  var total: Money = 0
  for _, days in adjusted {
    for _, adjustment in days {
      if adjustment.status() == status { total += (adjustment.due - adjustment.billed).abs() }
    }
  }

  total
}
