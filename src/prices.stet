// What a link costs at each local time of day.
part proofs/prices

import time
import zone { Zone }
import ./money { Price }

// A price that holds from `starts`, counted from midnight, until the next band starts.
data Band { starts: Duration, price: Price }

pub type Schedule { bands: List<Band> } where covers_the_day(bands)

fn covers_the_day(bands: [Band]) -> Bool {
  bands.size > 0
    and bands[0].starts == 0s
    and bands.all(band => band.starts < 24h)
    and every i in 1..bands.size { bands[i - 1].starts < bands[i].starts }
}

// Reads one price for the whole day, as in "1.50", or a price from each time of day, as in
// "00:00=1.50 07:00=3.00 09:30=1.50". The times have to start at midnight, and go up.
pub fn Schedule.parse(text: Str) -> Schedule? {
  if money.parse_price(text) is some(price) {
    return Schedule { bands: [Band { starts: 0s, price }] }
  }

  var bands = List<Band>()
  for word in text.words() { bands.push(try parse_band(word)) }
  if not covers_the_day(bands) { return none }
  Schedule { bands }
}

fn parse_band(word: Str) -> Band? {
  (clock, amount) = word.cut('=')
  starts = try time.TimeOfDay.parse(clock)
  Band { starts: starts.ms_since_midnight() * 1ms, price: try money.parse_price(try amount) }
}

// The microseconds since midnight that the zone's clocks show.
spec fn shown_at(local: Zone, moment: Moment) -> Int {
  (moment.micros() + local.offset_at(moment).seconds * 1_000_000).floor_mod(86_400_000_000)
}

// The price in force, which is that of the last band to have started by the zone's clocks.
pub spec fn Schedule.in_force(self, local: Zone, moment: Moment) -> Price {
  opaque
  @bands.last_where(band => band.starts.micros() <= shown_at(local, moment))?.price else 0
}

// What the zone's clocks show, as a time since midnight.
fn time_of_day(local: Zone, moment: Moment) -> Duration {
  claim 0s <= result < 24h
  claim result.micros() == shown_at(local, moment)

  // Prices go by the same clock as the days that are capped. Dates end at the years 0 and 9999.
  claim if time.min_millis <= (moment - 200h).ms() and (moment + 200h).ms() <= time.max_millis {
    result.ms() == local.to_local(moment).time.ms_since_midnight()
  }

  on_the_clock = moment.micros() + local.offset_at(moment).seconds * 1_000_000
  on_the_clock.floor_mod(24h.micros()) * 1us
}

// The position of the last band that has started when the clock shows this time.
fn Schedule.band_at(self, clock: Duration) -> Size {
  require clock >= 0s
  claim result < @bands.size and @bands[result].starts <= clock
  claim every later in result + 1..@bands.size { clock < @bands[later].starts }

  @bands.find_last_where(band => band.starts <= clock) else panic("a band starts at midnight")
}

pub fn Schedule.price_at(self, local: Zone, moment: Moment) -> Price {
  claim result == @in_force(local, moment)

  // A band holds from its first instant until the next one's, and no other price is charged then.
  spec clock = shown_at(local, moment)
  claim every at, band in @bands {
    if band.starts.micros() <= clock < (@bands.get(at + 1)?.starts else 24h).micros() {
      result == band.price
    }
  }

  @bands[@band_at(time_of_day(local, moment))].price
}

// The first time after `moment`, and no later than `latest`, when the price is lower than it is at
// `moment`.
pub fn Schedule.next_cheaper(self, local: Zone, moment: Moment, latest: Moment) -> Moment? {
  spec now = @in_force(local, moment)
  claim if result is some(drop) { moment < drop <= latest and @in_force(local, drop) < now }
  claim every later: Moment {
    if moment <= later <= latest and @in_force(local, later) < now {
      result is some(drop) and drop <= later
    }
  }

  price = @price_at(local, moment)
  if @bands.all(band => band.price >= price) { return none }

  var change = @next_change(local, moment)
  while change <= latest {
    if @price_at(local, change) < price { return change }
    change = @next_change(local, change)
  }

  none
}

// The price can only change when a band starts, or when the clocks are put forward or back.
fn Schedule.next_change(self, local: Zone, moment: Moment) -> Moment {
  claim moment <= result
  claim every later: Moment {
    if moment <= later < result { @in_force(local, later) == @in_force(local, moment) }
  }

  clock = time_of_day(local, moment)
  band_ends = @bands.get(@band_at(clock) + 1)?.starts else 24h
  next_band = moment + (band_ends - clock)
  prove every later: Moment {
    if moment <= later < next_band and local.offset_at(later) == local.offset_at(moment) {
      @in_force(local, later) == @in_force(local, moment)
    }
  } by {
    clock_runs_on(local, moment, later)
  }

  if local.next_change(moment) is some(clock_change) {
    min(next_band, clock_change)
  } else {
    next_band
  }
}
