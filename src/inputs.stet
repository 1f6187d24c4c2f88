// What the rows mean in each of the four kinds of file. tables.stet reads the rows themselves.
import csv
import time { Date }
import unicode
import ./billed
import ./caps { Cap, Caps }
import ./money { Money }
import ./network { NamedLink, Seconds }
import ./passages { Passage }
import ./prices { Schedule }
import ./tables { BadRow, Invalid, for_each_row }

pub fn read_passages(text: Str) -> List<Passage> {
  var read = List<Passage>()
  for_each_row(text, ["vehicle", "gantry", "time"], cells => {
    moment = time.parse(cells[2]) else fail BadRow {
      message: "time has to have a date and an offset, as in 2027-01-05T08:00:00Z",
    }

    read.push(Passage { vehicle: vehicle_id(cells[0]), time: moment, gantry: cells[1] })
  })

  read
}

pub fn read_links(text: Str) -> List<NamedLink> {
  var links = List<NamedLink>(), joined = Set<(Text, Text)>()
  for_each_row(text, ["from", "to", "min_seconds", "prices"], cells => {
    (from, to) = (cells[0], cells[1])
    if from == to {
      fail BadRow { message: "a link has to join two different gantries" }
    }

    if not joined.add((from, to)) {
      fail BadRow { message: "the link from {from} to {to} is listed twice" }
    }

    min_seconds = parse_seconds(cells[2]) else fail BadRow {
      message: "min_seconds has to be a whole number from 1 to {u32.max_value()}",
    }

    schedule = Schedule.parse(cells[3]) else fail BadRow { message: prices_help }
    links.push(NamedLink { from, to, min_seconds, prices: schedule })
  })

  if links.is_empty() { fail Invalid { line: none, message: "there are no links" } }
  links
}

const prices_help =
  "prices has to be one amount, or rising times from 00:00 as in \"00:00=1.50 07:00=3.00\", "
    + "with amounts in whole cents from 0 to 10000000"

fn parse_seconds(text: Str) -> Seconds? { Seconds.of(try text.parse_digits(10)) }

pub fn read_caps(text: Str) -> Caps {
  var by_vehicle = Map<Text, Cap>()
  for_each_row(text, ["vehicle", "cap"], cells => {
    vehicle = vehicle_id(cells[0])
    if by_vehicle.has(vehicle) {
      fail BadRow { message: "the cap for {vehicle} is listed twice" }
    }

    by_vehicle[vehicle] = caps.parse_cap(cells[1])
      else fail BadRow { message: "cap has to be an amount in whole cents, 0 or more" }
  })

  standard = by_vehicle.swap_remove("*") else fail Invalid {
    line: none,
    message: "there's no row for the vehicle *, which is the standard cap",
  }

  Caps { standard, by_vehicle }
}

// Reads a report that was sent, in which a name may have a ' to keep a spreadsheet from running it.
pub fn read_billed(text: Str) -> List<billed.Row> {
  var rows = List<billed.Row>()
  for_each_row(text, ["vehicle", "day", "charged"], cells => {
    day = Date.parse(cells[1])
      else fail BadRow { message: "day has to be a date, as in 2027-01-04" }
    charged = Money.read(cells[2]) else fail BadRow {
      message: "charged has to be an amount in whole cents, as in 8.00 or -1.50",
    }

    rows.push(billed.Row { vehicle: vehicle_id(csv.unescape_formula(cells[0])), day, charged })
  })

  rows
}

// Cameras and staff differ in how they capitalize a plate, which mustn't give it a second cap.
fn vehicle_id(cell: Str) -> Text {
  if cell.is_ascii() { return cell.upper_ascii() }  // This is the same, and quicker.
  unicode.nfc(unicode.upper(unicode.nfd(cell)))
}
