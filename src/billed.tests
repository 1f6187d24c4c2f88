import ./helpers { billed_rows, date }

fn sums_of(text: Str, since: Str = "01") -> Sums {
  rows = billed_rows(text)
  check_size(rows, date(since))
  add_up(rows, date(since))
}

test "a vehicle's rows for a day are added up, and equal rows each count" {
  sums = sums_of("CAR 04 5, VAN 04 1, CAR 05 2, CAR 04 5, CAR 04 -1.50")
  expect sums.keys() == ["CAR", "VAN"]
  expect sums["CAR"].map((day, sum) => "{day} {sum}") == ["2027-01-04 850", "2027-01-05 200"]
  expect sums["VAN"][date("04")] == 100
}

test "rows that are too large to add up are refused, in any order" {
  most = "92233720368547758.07"
  expect sums_of("CAR 04 {most}, CAR 04 -{most}")["CAR"][date("04")] == 0
  rows = each(
    "CAR 04 {most}, CAR 04 0.01, CAR 04 -1",
    "CAR 04 -1, CAR 04 {most}, CAR 04 0.01",
    "CAR 04 {most}, VAN 05 0.01",
    "CAR 04 -{most}, CAR 04 -1",
  )
  expect sums_of(rows) fails :too_large
}

test "rows before the first day are left out, however large" {
  sums = sums_of("VAN 03 92233720368547758.07, CAR 03 -1, CAR 04 1", since: "04")
  expect sums.keys() == ["CAR"] and sums["CAR"].keys() == [date("04")]
}

fn check_on_the_4th(rows: Str) { check_complete(sums_of(rows), Set.of([date("04")]), none) }

test "a day's sum decides whether it's refused, and not its rows" {
  check_on_the_4th("CAR 04 -1, CAR 04 1, VAN 04 0.01, CAR 05 2, CAR 05 -2, VAN 06 0")
  expect check_on_the_4th("CAR 04 1, CAR 04 -1.01, VAN 04 5") fails :below_zero("CAR", _)
  expect check_on_the_4th("CAR 04 1, CAR 05 0.01") fails :no_traffic(_)
}

test "a refusal names the earliest day, and then the first vehicle" {
  expect check_on_the_4th("A 02 1, A 05 -1, C 04 -1, B 04 -1") fails :below_zero("B", Date {
    day: 4,
    ..,
  })

  expect check_on_the_4th("A 06 1, B 03 1, C 05 1") fails :no_traffic(Date { day: 3, .. })
}
