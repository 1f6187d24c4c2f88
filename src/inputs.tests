import ./helpers { billed_rows, link }

test "a passage that can't be read is refused with its line" {
  header = "vehicle,gantry,time\n\n"
  expect read_passages("{header}CAR,A,2027-01-05T08:00:00") fails Invalid { line: 3, .. }
  expect read_passages("{header}CAR,A,2027-02-30T08:00:00Z") fails Invalid { line: 3, .. }
  expect read_passages("{header}CAR,A") fails Invalid { line: 3, .. }
  expect read_passages("{header} ,A,2027-01-05T08:00:00Z") fails Invalid {
    line: 3,
    message: "vehicle is empty",
  }

  expect read_passages("vehicle,time\n") fails Invalid {
    line: none,
    message: "there's no column called gantry",
  }

  expect read_passages("") fails Invalid { line: none, .. }
}

pub const links_header = "from,to,min_seconds,prices\n"

test "links are read with their prices" {
  expect read_links("{links_header}A,B,60,1.5\nB,A,4294967295,00:00=1 07:00=2\n")
    == [link("A", "B", 60, "1.50"), link("B", "A", 4294967295, "00:00=1 07:00=2")]
}

test "a link that makes no sense is refused" {
  row = each(
    "A,B,60,2",
    "C,C,60,1",
    "B,C,0,1",
    "B,C,1.5,1",
    "B,C,4294967296,1",
    "B,C,60,-1",
    "B,C,60,07:00=1",
  )
  expect read_links("{links_header}A,B,60,1\n{row}\n") fails Invalid { line: 3, .. }
  expect read_links(links_header) fails Invalid { line: none, message: "there are no links" }
}

test "caps need a standard one, and only one for each vehicle" {
  read = read_caps("vehicle,cap\nvan,25\n*,10.50\n")
  expect read.of("VAN") == 25 and read.of("CAR") == 10.50
  expect read_caps("vehicle,cap\nVAN,25\n") fails Invalid { line: none, .. }
  expect read_caps(
    "vehicle,cap\n*,1\nVAN,2\n{each("van,3", "*,3", "CAR,-1", "CAR,1.001")}\n"
  ) fails Invalid { line: 4, .. }
}

test "billed rows are read with their signs, and without the marks that protect a name" {
  text = """
    Charged,due,day,vehicle
    8.00,1,2027-01-04,car
    -1.50,1,2027-01-05, '=1
    0,1,2027-01-04,''=1
    2.5,1,2027-01-04,'A
    """

  expect read_billed(text) == billed_rows("CAR 04 8, =1 05 -1.50, '=1 04 0, 'A 04 2.50")
}

test "a billed row that can't be read is refused with its line" {
  row = each(
    "CAR,2027-01-04,1.005",
    "CAR,2027-01-04,free",
    "CAR,2027-01-04,",
    "CAR,2027-01-04,1,50",
    "CAR,2027-01-04,92233720368547758.08",
    "CAR,2027-02-30,1",
    "CAR,2027-1-4,1",
    "CAR,2027-01-04T08:00:00Z,1",
    ",2027-01-04,1",
  )
  expect read_billed("vehicle,day,charged\nCAR,2027-01-04,1\n{row}\n") fails Invalid { line: 3, .. }
}
