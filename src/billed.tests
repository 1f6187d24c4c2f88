import ./helpers { billed_rows, date }

test "a vehicle's rows for a day are added up, and equal rows each count" {
  sums = add_up(billed_rows("CAR 04 5, VAN 04 1, CAR 05 2, CAR 04 5, CAR 04 -1.50"))
  expect sums.keys() == ["CAR", "VAN"]
  expect sums["CAR"].map((day, sum) => "{day} {sum}") == ["2027-01-04 8.50", "2027-01-05 2.00"]
  expect sums["VAN"][date("04")] == 1
}

test "rows that are too large to add up are refused, in any order" {
  most = "92233720368547758.07"
  expect add_up(billed_rows("CAR 04 {most}, CAR 04 -{most}"))["CAR"][date("04")] == 0
  rows = each(
    "CAR 04 {most}, CAR 04 0.01, CAR 04 -1",
    "CAR 04 -1, CAR 04 {most}, CAR 04 0.01",
    "CAR 04 {most}, VAN 05 0.01",
    "CAR 04 -{most}, CAR 04 -1",
  )
  expect add_up(billed_rows(rows)) fails TooLarge {}
}
