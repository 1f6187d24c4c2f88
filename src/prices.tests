import ./helpers { at, moment, schedule, zone_named }

const rush_hour = "00:00=1.00 07:00=3.00 09:30=2.00"

test "a band includes its first instant, and not its last" {
  prices = schedule(rush_hour)
  utc = Zone.new_utc()
  expect prices.price_at(utc, at("00:00:00")) == 1.00
  expect prices.price_at(utc, at("06:59:59.999999")) == 1.00
  expect prices.price_at(utc, at("07:00:00")) == 3.00
  expect prices.price_at(utc, at("09:30:00")) == 2.00
  expect prices.price_at(utc, at("23:59:59")) == 2.00
  expect prices.price_at(utc, moment("1969-12-31T08:00:00Z")) == 3.00
  expect schedule("1.5").price_at(utc, at("12:00:00")) == 1.50
}

test "prices follow the local clock, in winter and in summer" {
  prices = schedule(rush_hour)
  oslo = zone_named("Europe/Oslo")
  expect prices.price_at(oslo, moment("2027-01-05T05:30:00Z")) == 1.00
  expect prices.price_at(oslo, moment("2027-07-05T05:30:00Z")) == 3.00
}

test "a schedule has to cover the day once, in order" {
  text = each(
    "",
    "07:00=1",
    "00:00=1 00:00=2",
    "00:00=1 09:00=2 08:00=3",
    "00:00",
    "00:00=-1",
    "00:00=1 24:00=2",
  )
  expect Schedule.parse(text) is none
}

test "the next cheaper time skips dearer bands, and may be tomorrow" {
  prices = schedule("00:00=1.00 06:00=2.00 07:00=3.00")
  utc = Zone.new_utc()
  midnight = moment("2027-01-06T00:00:00Z")
  expect prices.next_cheaper(utc, at("06:30:00"), midnight) == midnight
  expect prices.next_cheaper(utc, at("06:30:00"), midnight - 1us) is none
  expect prices.next_cheaper(utc, at("01:00:00"), midnight + 100h) is none
}

test "a change of the clocks can end a band early" {
  prices = schedule("00:00=1.00 01:00=3.00 02:30=2.00")
  oslo = zone_named("Europe/Oslo")
  spring = moment("2027-03-28T01:00:00Z")  // 02:00 becomes 03:00.
  expect prices.next_cheaper(oslo, spring - 10m, spring + 1h) == spring

  autumn = moment("2027-10-31T01:00:00Z")  // 03:00 becomes 02:00.
  expect schedule("00:00=1.00 02:30=2.00").next_cheaper(oslo, autumn - 10m, autumn + 1h) == autumn
}
