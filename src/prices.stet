// What a link costs at each local time of day.
import time
import zone { Zone }
import ./money { Price }

// A price that holds from `starts`, counted from midnight, until the next band starts.
data Band { starts: Duration, price: Price }

pub type Schedule { bands: List<Band> } where covers_the_day(bands)

fn covers_the_day(bands: [Band]) -> Bool {
  bands.size > 0
    and bands[0].starts == 0s
    and every i in 1..bands.size { bands[i - 1].starts < bands[i].starts }
}

// Reads one price for the whole day, as in "1.50", or a price from each time of day, as in
// "00:00=1.50 07:00=3.00 09:30=1.50". The times have to start at midnight, and go up.
pub fn Schedule.parse(text: Str) -> Schedule? {
  if money.parse_price(text) is some(price) {
    return Schedule { bands: [Band { starts: 0s, price }] }
  }

  var bands = List<Band>()
  for word in text.words() { bands.push(try parse_band(word)) }
  if not covers_the_day(bands) { return none }
  Schedule { bands }
}

fn parse_band(word: Str) -> Band? {
  (clock, amount) = word.cut('=')
  starts = try time.TimeOfDay.parse(clock)
  Band { starts: starts.ms_since_midnight() * 1ms, price: try money.parse_price(try amount) }
}

// What the zone's clocks show, as a time since midnight.
fn time_of_day(local: Zone, moment: Moment) -> Duration {
  claim 0s <= result < 24h

  on_the_clock = moment.micros() + local.offset_at(moment).seconds * 1_000_000
  on_the_clock.floor_mod(24h.micros()) * 1us
}

// The position of the last band that has started when the clock shows this time.
fn Schedule.band_at(self, clock: Duration) -> Size {
  require clock >= 0s
  claim result < @bands.size and @bands[result].starts <= clock
  claim every later in result + 1..@bands.size { clock < @bands[later].starts }

  @bands.find_last_where(band => band.starts <= clock) else panic("a band starts at midnight")
}

pub fn Schedule.price_at(self, local: Zone, moment: Moment) -> Price {
  @bands[@band_at(time_of_day(local, moment))].price
}

// The first time after `moment`, and no later than `latest`, when the price is lower than it is at
// `moment`.
pub fn Schedule.next_cheaper(self, local: Zone, moment: Moment, latest: Moment) -> Moment? {
  price = @price_at(local, moment)
  if @bands.all(band => band.price >= price) { return none }

  var change = @next_change(local, moment)
  while change <= latest {
    if @price_at(local, change) < price { return change }
    change = @next_change(local, change)
  }

  none
}

// The price can only change when a band starts, or when the clocks are put forward or back.
fn Schedule.next_change(self, local: Zone, moment: Moment) -> Moment {
  clock = time_of_day(local, moment)
  band_ends = @bands.get(@band_at(clock) + 1)?.starts else 24h
  next_band = moment + (band_ends - clock)
  if local.next_change(moment) is some(clock_change) {
    min(next_band, clock_change)
  } else {
    next_band
  }
}
