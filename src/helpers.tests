// Short ways for tests to write their inputs.
import time { Date }
import tzdata
import zone { Zone }
import ./billed
import ./money { Money }
import ./network { NamedLink, Network, Seconds }
import ./passages { Passage }
import ./prices { Schedule }

pub fn moment(text: Str) -> Moment { time.parse(text) else panic("not a timestamp") }

// A time such as "08:30:00", in UTC on an ordinary day.
pub fn at(clock: Str) -> Moment { moment("2027-01-05T{clock}Z") }

pub fn zone_named(name: Str) -> Zone { tzdata.load(name) else panic("not a zone") }

pub fn schedule(text: Str) -> Schedule { Schedule.parse(text) else panic("not a schedule") }

pub fn link(from: Str, to: Str, min_seconds: Seconds, prices: Str) -> NamedLink {
  NamedLink { from, to, min_seconds, prices: schedule(prices) }
}

pub fn utc_network(take links: List<NamedLink>) -> Network { Network.new(links, Zone.new_utc()) }

pub fn gantry(road: Network, name: Str) -> Size { road.gantry(name) else panic("not a gantry") }

// Reads one vehicle's passages from a text such as "A 08:00:00, B 08:02:00".
pub fn passages_at(text: Str, vehicle: Str = "CAR") -> List<Passage> {
  text.split(',').map(passage => {
    [name, clock] = passage.words().list() else panic("not a gantry and a time")
    Passage { vehicle, time: at(clock), gantry: name }
  })
}

// A day such as "04", in January 2027.
pub fn date(day: Str) -> Date { Date.parse("2027-01-{day}") else panic("not a day") }

// Reads billed rows from a text such as "CAR 04 8.00, CAR 05 -1.50".
pub fn billed_rows(text: Str) -> List<billed.Row> {
  text.split(',').map(row => {
    [vehicle, day, amount] = row.words().list() else panic("not a vehicle, a day and an amount")
    billed.Row { vehicle, day: date(day), charged: Money.read(amount) else panic("not an amount") }
  })
}
