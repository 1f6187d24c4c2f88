import ./helpers { sightings }

test "passages sort by vehicle, time and gantry, and copies go" {
  van = sightings("A 07:00:00", "VAN")
  mixed = van + sightings("C 08:05:00, A 09:00:00, B 08:05:00, C 08:05:00") + van
  expect in_order(mixed) == sightings("B 08:05:00, C 08:05:00, A 09:00:00") + van
}

test "a reread is one within the window of that gantry's previous reading" {
  crawling = sightings("A 08:00:00, A 08:01:00, A 08:02:00, A 08:03:01")
  expect without_rereads(crawling, 1m) == sightings("A 08:00:00, A 08:03:01")
  expect without_rereads(crawling, 0s) == crawling
}

test "a reread is dropped even after the next gantry has seen the vehicle" {
  close_together = sightings("A 08:00:00, B 08:00:15, A 08:00:20, B 08:00:35")
  expect without_rereads(close_together, 1m) == sightings("A 08:00:00, B 08:00:15")
}
