import ./helpers { link, passages_at, utc_network }
import ./passages

// Each stretch's gantries, with a ? after a gap for review and a ! after an overlap. A, B and C are
// on a ring road, which has an exit from C to D.
fn marked(text: Str) -> Text {
  road = utc_network([
    link("A", "B", 60, "1"),
    link("B", "C", 60, "1"),
    link("C", "A", 60, "1"),
    link("C", "D", 60, "1"),
  ])

  routed = trips.stretches(road, passages.without_rereads(passages_at(text), 0s), 30m)
  send_to_review(routed)
    .map(stretch => match stretch.kind {
      :review(:overlap) => "{stretch.from}{stretch.to}!"
      :review(_) => "{stretch.from}{stretch.to}?"
      :observed(_) | :inferred(_) | :lone | :fee(_) => "{stretch.from}{stretch.to}"
    })
    .join(" ")
}

test "a gap of any reason cuts a trip into parts" {
  expect marked("A 08:00:00, C 08:02:00, B 08:02:05, D 08:05:00") == "AB BC CB? BC! CD"
  expect marked("A 08:00:00, D 08:03:00, B 08:03:05, D 08:06:00") == "AB BC CD DB? BC! CD!"
  expect marked("A 08:00:00, C 08:02:00, C 08:04:00, B 08:06:00, A 08:08:00")
    == "AB BC CC? CA AB! BC! CA"
  expect marked("A 08:00:00, C 08:02:00, X 08:02:05, B 08:02:10, D 08:05:00")
    == "AB BC CX? XB? BC! CD"
}

test "an overlap doesn't cut its trip, so the laps on each side of it are charged" {
  expect marked("A 08:00:00, B 08:01:00, B 08:02:00, A 08:04:00, C 08:06:00")
    == "AB BB? BC CA AB! BC"
}

test "of a link that's inferred in several parts, the first is charged, unless one observed it" {
  inferred_twice = "B 08:00:00, D 08:02:00, B 08:03:00, D 08:05:00"
  expect marked("{inferred_twice}, B 08:06:00, D 08:08:00") == "BC CD DB? BC! CD! DB? BC! CD!"
  expect marked("{inferred_twice}, B 08:06:00, C 08:07:00") == "BC! CD DB? BC! CD! DB? BC"
}

test "a gap for review between a link's gantries doesn't count as having that link" {
  expect marked("A 08:00:00, B 08:00:05, A 08:02:05, C 08:04:05") == "AB? BC CA AB BC"
}

test "if a route fits between two gantries whose times are the wrong way round, it's billed" {
  expect marked("A 08:00:00, C 08:02:00, B 08:04:00, D 08:06:00") == "AB BC CA AB BC CD"
}
