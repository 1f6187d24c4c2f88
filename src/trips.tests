import zone
import ./helpers { link, passages_at, utc_network }

// A to C is a slow, dear link, with a fast, cheap way around it by B. D to E is a long one.
fn rated(text: Str) -> List<Text> {
  road = utc_network([
    link("A", "B", 120, "00:00=1 09:00=2"),
    link("B", "C", 120, "00:00=1 09:00=2"),
    link("A", "C", 600, "7"),
    link("C", "D", 60, "3"),
    link("D", "E", 3600, "5"),
  ])

  stretches(road, passages.without_rereads(passages_at(text), 0s), 30m).map(stretch => {
    (entered, exited) = (zone.format("%R", stretch.entered), zone.format("%R", stretch.exited))
    "{stretch.trip} {stretch.from}{stretch.to} {entered}-{exited} {stretch.kind}"
  })
}

test "each link is priced when it's entered" {
  expect rated("A 08:59:00, B 09:01:00, C 09:04:00")
    == ["1 AB 08:59-09:01 observed(1.00)", "1 BC 09:01-09:04 observed(2.00)"]
}

test "a direct link is charged if it fits, and otherwise a faster route is inferred" {
  expect rated("A 08:00:00, C 08:10:00") == ["1 AC 08:00-08:10 observed(7.00)"]
  expect rated("A 08:00:00, C 08:09:59")
    == ["1 AB 08:00-08:02 inferred(1.00)", "1 BC 08:02-08:09 inferred(1.00)"]
}

test "an inferred link is priced at its estimated time" {
  expect rated("A 08:59:00, C 09:05:00")
    == ["1 AB 08:59-09:01 inferred(1.00)", "1 BC 09:01-09:05 inferred(2.00)"]
}

test "a gap that no route fits goes to review, and the rest of its trip is billed" {
  expect rated("A 08:00:00, C 08:03:00, D 08:04:00")
    == ["1 AC 08:00-08:03 review(too_fast)", "1 CD 08:03-08:04 observed(3.00)"]
  expect rated("A 08:00:00, B 08:00:00") == ["1 AB 08:00-08:00 review(too_fast)"]
  expect rated("B 08:00:00, A 08:10:00") == ["1 BA 08:00-08:10 review(no_route)"]
  expect rated("A 08:00:00, A 08:10:00") == ["1 AA 08:00-08:10 review(same_gantry)"]
  expect rated("A 08:00:00, X 08:10:00") == ["1 AX 08:00-08:10 review(unknown_gantry)"]
  expect rated("X 08:00:00") == ["1 XX 08:00-08:00 review(unknown_gantry)"]
}

// These are the routes before overlaps.stet sends the second BC to review.
test "if two gantries' times are the wrong way round, the link between them is inferred twice" {
  expect rated("A 08:00:00, C 08:05:00, B 08:05:01, D 08:10:00") == [
    "1 AB 08:00-08:02 inferred(1.00)",
    "1 BC 08:02-08:05 inferred(1.00)",
    "1 CB 08:05-08:05 review(no_route)",
    "1 BC 08:05-08:07 inferred(1.00)",
    "1 CD 08:07-08:10 inferred(3.00)",
  ]
}

test "a trip ends after a pause on top of the driving time" {
  expect rated("D 08:00:00, E 09:30:00") == ["1 DE 08:00-09:30 observed(5.00)"]
  expect rated("D 08:00:00, E 09:30:01") == ["1 DD 08:00-08:00 lone", "2 EE 09:30-09:30 lone"]
  expect rated("A 08:00:00, C 08:40:00") == ["1 AC 08:00-08:40 observed(7.00)"]
  expect rated("C 08:00:00, E 09:31:00")
    == ["1 CD 08:00-08:01 inferred(3.00)", "1 DE 08:01-09:31 inferred(5.00)"]
  expect rated("A 08:00:00, B 08:02:00, A 08:32:01, B 08:35:00")
    == ["1 AB 08:00-08:02 observed(1.00)", "2 AB 08:32-08:35 observed(1.00)"]
}
