// Writes a bill as CSV.
import csv
import io
import zone { Zone }
import ./billing { Bill, Tariff }
import ./caps { Item }
import ./money { Money }
import ./totals { Total }

pub table Layout | columns: Str {
  items          | "vehicle,trip,day,from,to,entered,exited,kind,reason,price,cap_discount,charged"
  trips          | "vehicle,trip,from,to,entered,exited,inferred_links,review_gaps,price,cap_discount,charged"
  days           | "vehicle,day,cap,inferred_links,review_gaps,price,cap_discount,charged"
  review         | "vehicle,trip,from,to,entered,exited,reason"
}

pub fn write(layout: Layout, bill: Bill, tariff: Tariff, add: fn([u8]) fails io.Error) {
  add("{layout.columns}\n")

  // Names come from outside, so this is the writer that keeps a spreadsheet from running them.
  var sheet = csv.Writer.for_people(',', line_ending: :lf)
  for vehicle, items in bill {
    for row in rows(layout, vehicle, items, tariff) { sheet.write_row(row) }
    add(sheet.take_text())
  }
}

// One line about the whole bill, so that gaps for review don't go unnoticed in a long report.
pub fn summary(bill: Bill) -> Text {
  var charged: Money = 0, review_gaps = 0
  for _, items in bill {
    charged += items.sum(item => item.charged)
    review_gaps += items.count(item => item.stretch.kind is :review(_))
  }

  vehicles = bill.size.with_noun("vehicle", "vehicles")
  "{vehicles}, {charged} charged, {for_review(review_gaps)}"
}

pub fn for_review(gaps: Int) -> Text { "{gaps.with_noun("gap", "gaps")} for review" }

fn rows(layout: Layout, vehicle: Str, items: [Item], tariff: Tariff) -> List<List<Text>> {
  local = tariff.road.zone
  match layout {
    :items => items.map(item => item_row(vehicle, item, local))
    :trips => totals.by(items, item => item.stretch.trip).map((trip, total) => {
      row: List<Text> = [vehicle, "{trip}"]
      row + span_cells(items[total.first], items[total.last], local) + total_cells(total)
    })
    :days => totals.by(items, item => item.day).map((day, total) => {
      row: List<Text> = [vehicle, "{day}", "{tariff.caps.of(vehicle)}"]
      row + total_cells(total)
    })
    :review => items.filter_map(item => review_row(vehicle, item, local))
  }
}

fn item_row(vehicle: Str, item: Item, local: Zone) -> List<Text> {
  (kind, reason) = match item.stretch.kind {
    :observed(_) => ("observed", "")
    :inferred(_) => ("inferred", "")
    :review(why) => ("review", why.name)
    :lone => ("lone", "")
    :fee(_) => ("fee", "")
  }

  row: List<Text> = [vehicle, "{item.stretch.trip}", "{item.day}"]
  row
    + span_cells(item, item, local)
    + [kind, reason]
    + money_cells(item.stretch.price(), item.charged)
}

fn review_row(vehicle: Str, item: Item, local: Zone) -> List<Text>? {
  :review(reason) = item.stretch.kind else return none
  row: List<Text> = [vehicle, "{item.stretch.trip}"]
  row + span_cells(item, item, local) + [reason.name]
}

// The columns from, to, entered and exited.
fn span_cells(first: Item, last: Item, local: Zone) -> List<Text> {
  [
    first.stretch.from,
    last.stretch.to,
    timestamp(local, first.stretch.entered),
    timestamp(local, last.stretch.exited),
  ]
}

fn total_cells(total: Total) -> List<Text> {
  counts: List<Text> = ["{total.inferred_links}", "{total.review_gaps}"]
  counts + money_cells(total.price, total.charged)
}

// The columns price, cap_discount and charged.
fn money_cells(price: Money, charged: Money) -> List<Text> {
  ["{price}", "{price - charged}", "{charged}"]
}

fn timestamp(local: Zone, moment: Moment) -> Text { local.format("%FT%T%.f%:z", moment) }
