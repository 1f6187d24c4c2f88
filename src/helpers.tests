// Short ways for tests to write their inputs.
import time
import tzdata
import zone { Zone }
import ./network { NamedLink, Network, Seconds }
import ./prices { Schedule }

pub fn moment(text: Str) -> Moment { time.parse(text) else panic("not a timestamp") }

// A time such as "08:30:00", in UTC on an ordinary day.
pub fn at(clock: Str) -> Moment { moment("2027-01-05T{clock}Z") }

pub fn zone_named(name: Str) -> Zone { tzdata.load(name) else panic("not a zone") }

pub fn schedule(text: Str) -> Schedule { Schedule.parse(text) else panic("not a schedule") }

pub fn link(from: Str, to: Str, min_seconds: Seconds, prices: Str) -> NamedLink {
  NamedLink { from, to, min_seconds, prices: schedule(prices) }
}

pub fn in_utc(take links: List<NamedLink>) -> Network { Network.new(links, Zone.new_utc()) }

pub fn gantry(road: Network, name: Str) -> Size { road.gantry(name) else panic("not a gantry") }
