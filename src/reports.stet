// Writes a bill as CSV.
import csv
import io
import zone { Zone }
import ./billing { Bill }
import ./caps { Item }

const item_columns: List<Text> = [
  "vehicle", "trip", "day", "from", "to", "entered", "exited", "kind", "reason", "price",
  "cap_discount", "charged",
]

pub fn write(bill: Bill, local: Zone, add: fn([u8]) fails io.Error) {
  // Names come from outside, so this is the writer that keeps a spreadsheet from running them.
  var sheet = csv.Writer.for_people(',', line_ending: :lf)
  sheet.write_row(item_columns)
  add(sheet.take_text())
  for vehicle, items in bill {
    for item in items { sheet.write_row(item_row(vehicle, item, local)) }
    add(sheet.take_text())
  }
}

fn item_row(vehicle: Str, item: Item, local: Zone) -> List<Text> {
  stretch = item.stretch
  (kind, reason) = match stretch.kind {
    :observed(_) => ("observed", "")
    :inferred(_) => ("inferred", "")
    :review(why) => ("review", why.name)
    :lone => ("lone", "")
  }

  [
    vehicle,
    "{stretch.trip}",
    "{item.day}",
    stretch.from,
    stretch.to,
    timestamp(local, stretch.entered),
    timestamp(local, stretch.exited),
    kind,
    reason,
    "{stretch.price()}",
    "{stretch.price() - item.charged}",
    "{item.charged}",
  ]
}

fn timestamp(local: Zone, moment: Moment) -> Text { local.format("%FT%T%.f%:z", moment) }
