import zone
import ./helpers { passages_at }

test "passages sort by vehicle, time and gantry, and copies go" {
  van = passages_at("A 07:00:00", "VAN")
  mixed = van + passages_at("C 08:05:00, A 09:00:00, B 08:05:00, C 08:05:00") + van
  expect in_order(mixed) == passages_at("B 08:05:00, C 08:05:00, A 09:00:00") + van
}

// Each sighting's gantry, and the times between which the vehicle was unseen before it.
fn kept(text: Str, window: Duration) -> List<Text> {
  without_rereads(passages_at(text), window).map(seen => {
    "{seen.gantry} {zone.format("%T", seen.unseen_since)}-{zone.format("%T", seen.time)}"
  })
}

test "a reread is one within the window of that gantry's previous reading" {
  crawling = "A 08:00:00, A 08:01:00, A 08:02:00, A 08:03:01"
  expect kept(crawling, 1m) == ["A 08:00:00-08:00:00", "A 08:02:00-08:03:01"]
  expect kept(crawling, 0s)
    == ["A 08:00:00-08:00:00", "A 08:00:00-08:01:00", "A 08:01:00-08:02:00", "A 08:02:00-08:03:01"]
}

test "a reread is dropped even after the next gantry has seen the vehicle" {
  close_together = "A 08:00:00, B 08:00:15, A 08:00:20, B 08:00:35"
  expect kept(close_together, 1m) == ["A 08:00:00-08:00:00", "B 08:00:00-08:00:15"]
}
