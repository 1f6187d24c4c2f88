// Adjusting only the days from --since on, and holding a debit for the first of them.
import server/scenarios
import ../main { with_tool }
import ./adjustments { days_sent, detour, on_time }
import ./harness { Road, adjusted, billed_file, doubled, refused }

test "days before --since are rated, but aren't compared, refused or counted" with scenarios {
  with_tool(() => {
    seen = """
      CAR1,A,2027-01-04T23:59:00+01:00
      CAR1,C,2027-01-05T00:06:00+01:00
      CAR2,C,2027-01-04T10:00:00+01:00
      CAR2,D,2027-01-04T10:03:00+01:00
      CAR2,C,2027-01-05T10:00:00+01:00
      CAR2,D,2027-01-05T10:03:00+01:00
      CAR3,A,2027-01-04T12:00:00+01:00
      CAR3,B,2027-01-04T12:01:00+01:00
      CAR4,A,2027-01-05T12:00:00+01:00
      CAR4,B,2027-01-05T12:03:00+01:00
      """

    sent =
      "vehicle,day,charged\nCAR1,2027-01-02,4.00\nCAR2,2027-01-03,-1.00\nCAR4,2027-01-05,1.25\n"
    expect detour.adjust(sent, [seen], "--since 2027-01-05 --min-debit 0.60") == adjusted(
      [
        "CAR1,2027-01-05,0.00,0.50,held,0.00",
        "CAR2,2027-01-05,0.00,0.40,held,0.00",
        "CAR4,2027-01-05,1.25,2.00,debit,0.75",
      ],
      "0.75 debited, 0.00 credited, 0.90 held, 0 gaps",
    )
  })
}

test "billed rows before --since may be doubled, but have to be valid" with scenarios {
  with_tool(() => {
    expect detour.adjust(days_sent, [on_time], "--billed sent.csv --since 2027-01-05")
      == adjusted([], "0.00 debited, 0.00 credited, 0.00 held, 0 gaps")
    expect detour.adjust(days_sent, [on_time], "--billed sent.csv --since 2027-01-04")
      == doubled("sent.csv", "sent.csv")
    expect detour.adjust(
      "vehicle,day,charged\nCAR1,2027-01-04,6.005\n",
      [on_time],
      "--since 2027-01-05",
    ) == refused(1, "sent.csv:2: charged has to be an amount in whole cents, as in 8.00 or -1.50")
  })
}

const bridge = Road { links: "NORTH,BRIDGE,120,2.00\nBRIDGE,SOUTH,120,1.50\n", cap: "8.00" }

// Until BRIDGE came late, all 3.50 of this trip was Monday's. Now 1.50 of it is Tuesday's.
fn night_trip(plate: Str) -> Text {
  "{plate},NORTH,2027-01-04T23:55:00Z\n{plate},BRIDGE,2027-01-05T00:01:00Z\n"
    + "{plate},SOUTH,2027-01-05T00:05:00Z\n"
}

// This costs 2.00.
fn noon_trip(plate: Str, day: Str) -> Text {
  "{plate},NORTH,2027-01-{day}T12:00:00Z\n{plate},BRIDGE,2027-01-{day}T12:03:00Z\n"
}

test "a link that moved into the --since day is held, until an earlier --since settles it"
    with scenarios {
  with_tool(() => {
    sent = ["CAR1,2027-01-04,3.50", "CAR2,2027-01-04,2.00", "CAR3,2027-01-04,3.50"]
    seen = [
      night_trip("CAR1"),
      night_trip("CAR2"),
      noon_trip("CAR3", "04"),
      noon_trip("CAR3", "05"),
    ]
    expect bridge.adjust(billed_file(sent), [seen.join("")], "--since 2027-01-05") == adjusted(
      [
        "CAR1,2027-01-05,0.00,1.50,held,0.00",
        "CAR2,2027-01-05,0.00,1.50,debit,1.50",
        "CAR3,2027-01-05,0.00,2.00,debit,2.00",
      ],
      "3.50 debited, 0.00 credited, 1.50 held, 0 gaps",
    )

    expect bridge.adjust(billed_file(sent[..1]), [seen[0]], "--since 2027-01-04") == adjusted(
      ["CAR1,2027-01-04,3.50,2.00,credit,-1.50", "CAR1,2027-01-05,0.00,1.50,debit,1.50"],
      "1.50 debited, 1.50 credited, 0.00 held, 0 gaps",
    )
  })
}

test "a debit for the --since day is held in full, and still counts toward --min-debit"
    with scenarios {
  with_tool(() => {
    sent = [
      "CAR1,2027-01-04,3.50", "CAR2,2027-01-04,3.50", "CAR2,2027-01-05,2.00",
      "CAR3,2027-01-04,3.50", "CAR4,2027-01-04,3.50", "CAR4,2027-01-04,-1.50",
    ]
    seen = ["CAR1", "CAR2", "CAR3", "CAR4"].map(night_trip)
      + [noon_trip("CAR1", "06"), noon_trip("CAR3", "05"), noon_trip("CAR4", "05")]
    options = "--since 2027-01-05 --min-debit 3.00"
    expect bridge.adjust(billed_file(sent), [seen.join("")], options) == adjusted(
      [
        "CAR1,2027-01-05,0.00,1.50,held,0.00",
        "CAR1,2027-01-06,0.00,2.00,debit,2.00",
        "CAR2,2027-01-05,2.00,1.50,credit,-0.50",
        "CAR3,2027-01-05,0.00,3.50,held,0.00",
        "CAR4,2027-01-05,0.00,3.50,debit,3.50",
      ],
      "5.50 debited, 0.50 credited, 5.00 held, 0 gaps",
    )
  })
}

test "a trip runs into the --since day by its first and last times, on the road's clocks"
    with scenarios {
  with_tool(() => {
    road = Road { ..bridge, zone: "Europe/Oslo" }
    (begins, ends, status) = each(
      ("04T23:57:00", "05T00:00:00", "held,0.00"),
      ("04T23:59:59", "05T00:00:01", "held,0.00"),  // This is only a gap for review.
      ("04T23:57:00", "04T23:59:59", "debit,2.00"),
      ("05T00:00:00", "05T00:00:01", "debit,2.00"),
    )

    night = "CAR1,NORTH,2027-01-{begins}+01:00\nCAR1,BRIDGE,2027-01-{ends}+01:00\n"
    sent = billed_file(["CAR1,2027-01-04,2.01"])
    result = road.adjust(sent, [night, noon_trip("CAR1", "05")], "--since 2027-01-05")
    expect result.stdout.lines()[1..] == ["CAR1,2027-01-05,0.00,2.00,{status}"]
  })
}

test "the day before --since is never refused, however much or little it was billed"
    with scenarios {
  with_tool(() => {
    (sign, status) = each(("", "held,0.00"), ("-", "debit,1.50"))
    row = "CAR1,2027-01-04,{sign}92233720368547758.07"
    result = bridge.adjust(billed_file([row, row]), [night_trip("CAR1")], "--since 2027-01-05")
    expect result.stdout.lines()[1..] == ["CAR1,2027-01-05,0.00,1.50,{status}"]
  })
}
