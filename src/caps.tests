import ./helpers { moment, zone_named }
import ./money { Price }

// What's charged for a link of this price at each of these times.
fn charges(times: [Str], price: Price, zone_name: Str, cap: Cap) -> Text {
  stretches = times.map(text => {
    entered = moment(text)
    Stretch { trip: 1, from: "A", entered, to: "B", exited: entered + 5m, kind: :observed(price) }
  })

  charge(stretches, zone_named(zone_name), cap).map(item => "{item.charged}").join(" ")
}

const late_evening: [Str; 4] = [
  "2027-01-05T22:00:00Z", "2027-01-05T22:30:00Z", "2027-01-05T22:59:59Z", "2027-01-05T23:00:00Z",
]

test "the link that reaches the cap is charged what's left" {
  expect charges(late_evening, 3, "UTC", 4.01) == "3.00 1.01 0.00 0.00"
  expect charges(late_evening, 3, "UTC", 12) == "3.00 3.00 3.00 3.00"
  expect charges(late_evening, 3, "UTC", 0) == "0.00 0.00 0.00 0.00"
}

test "the cap starts again at local midnight" {
  expect charges(late_evening, 3, "Europe/Oslo", 4) == "3.00 1.00 0.00 3.00"
}

test "a day that resumes when the clocks go back doesn't get a second cap" {
  // In St. John's, 00:01 on 7 November 2010 became 23:01 on the 6th.
  times = ["2010-11-07T02:00:00Z", "2010-11-07T02:30:30Z", "2010-11-07T02:45:00Z"]
  expect charges(times, 3, "America/St_Johns", 4) == "3.00 3.00 1.00"
}

test "a vehicle's own cap replaces the standard one, even if it's higher" {
  caps = Caps { standard: 10, by_vehicle: Map.of_pairs([("VAN", Cap(25))]) }
  expect caps.of("VAN") == 25 and caps.of("CAR") == 10
}
