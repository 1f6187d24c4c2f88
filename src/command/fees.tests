// The fee for each trip.
import server/scenarios { run_command, write_file }
import ../main { oslo_options, with_tool }
import ./harness { Road, adjusted, rated }

const free_last_link = Road {
  links: "A,B,120,2.00\nB,C,120,3.00\nC,D,120,0.00\n",
  zone: "Europe/Oslo",
}

const two_trips = """
  CAR1,A,2027-01-04T08:00:00+01:00
  CAR1,B,2027-01-04T08:03:00+01:00
  CAR1,C,2027-01-04T08:06:00+01:00
  CAR1,A,2027-01-04T17:00:00+01:00
  CAR1,C,2027-01-04T17:06:00+01:00
  CAR1,A,2027-01-04T08:00:00+01:00

  """

test "a fee is each trip's first item, and counts in its total" with scenarios {
  with_tool(() => {
    itemized = """
      vehicle,trip,day,from,to,entered,exited,kind,reason,price,cap_discount,charged
      CAR1,1,2027-01-04,A,A,2027-01-04T08:00:00+01:00,2027-01-04T08:00:00+01:00,fee,,0.75,0.00,0.75
      CAR1,1,2027-01-04,A,B,2027-01-04T08:00:00+01:00,2027-01-04T08:03:00+01:00,observed,,2.00,0.00,2.00
      CAR1,1,2027-01-04,B,C,2027-01-04T08:03:00+01:00,2027-01-04T08:06:00+01:00,observed,,3.00,0.00,3.00
      CAR1,2,2027-01-04,A,A,2027-01-04T17:00:00+01:00,2027-01-04T17:00:00+01:00,fee,,0.75,0.00,0.75
      CAR1,2,2027-01-04,A,B,2027-01-04T17:00:00+01:00,2027-01-04T17:02:00+01:00,inferred,,2.00,0.00,2.00
      CAR1,2,2027-01-04,B,C,2027-01-04T17:02:00+01:00,2027-01-04T17:06:00+01:00,inferred,,3.00,0.00,3.00

      """

    by_trip = """
      vehicle,trip,from,to,entered,exited,inferred_links,review_gaps,price,cap_discount,charged
      CAR1,1,A,C,2027-01-04T08:00:00+01:00,2027-01-04T08:06:00+01:00,0,0,5.75,0.00,5.75
      CAR1,2,A,C,2027-01-04T17:00:00+01:00,2027-01-04T17:06:00+01:00,2,0,5.75,0.00,5.75

      """

    in_all = "1 vehicle, 11.50 charged, 0 gaps"
    expect free_last_link.run([two_trips], "--trip-fee 0.75 --report items")
      == rated(itemized, in_all)
    expect free_last_link.run([two_trips], "--trip-fee 0.75 --report trips")
      == rated(by_trip, in_all)
  })
}

test "a free link pays the fee, but a lone sighting or a gap doesn't" with scenarios {
  with_tool(() => {
    seen = """
      FREE,C,2027-01-04T08:00:00+01:00
      FREE,D,2027-01-04T08:03:00+01:00
      GAPS,A,2027-01-04T08:00:00+01:00
      GAPS,C,2027-01-04T08:01:00+01:00
      LATE,Z,2027-01-04T08:00:00+01:00
      LATE,A,2027-01-04T08:03:00+01:00
      LATE,B,2027-01-04T08:06:00+01:00
      LONE,A,2027-01-04T08:00:00+01:00

      """

    itemized = """
      vehicle,trip,day,from,to,entered,exited,kind,reason,price,cap_discount,charged
      FREE,1,2027-01-04,C,C,2027-01-04T08:00:00+01:00,2027-01-04T08:00:00+01:00,fee,,0.75,0.00,0.75
      FREE,1,2027-01-04,C,D,2027-01-04T08:00:00+01:00,2027-01-04T08:03:00+01:00,observed,,0.00,0.00,0.00
      GAPS,1,2027-01-04,A,C,2027-01-04T08:00:00+01:00,2027-01-04T08:01:00+01:00,review,too_fast,0.00,0.00,0.00
      LATE,1,2027-01-04,Z,Z,2027-01-04T08:00:00+01:00,2027-01-04T08:00:00+01:00,fee,,0.75,0.00,0.75
      LATE,1,2027-01-04,Z,A,2027-01-04T08:00:00+01:00,2027-01-04T08:03:00+01:00,review,unknown_gantry,0.00,0.00,0.00
      LATE,1,2027-01-04,A,B,2027-01-04T08:03:00+01:00,2027-01-04T08:06:00+01:00,observed,,2.00,0.00,2.00
      LONE,1,2027-01-04,A,A,2027-01-04T08:00:00+01:00,2027-01-04T08:00:00+01:00,lone,,0.00,0.00,0.00

      """

    expect free_last_link.run([seen], "--trip-fee 0.75")
      == rated(itemized, "4 vehicles, 3.50 charged, 2 gaps")
  })
}

test "a trip in two parts pays one fee, which isn't for review" with scenarios {
  with_tool(() => {
    seen = """
      CAR1,A,2027-01-04T08:00:00+01:00
      CAR1,C,2027-01-04T08:05:00+01:00
      CAR1,B,2027-01-04T08:06:00+01:00
      CAR1,D,2027-01-04T08:12:00+01:00

      """

    itemized = """
      vehicle,trip,day,from,to,entered,exited,kind,reason,price,cap_discount,charged
      CAR1,1,2027-01-04,A,A,2027-01-04T08:00:00+01:00,2027-01-04T08:00:00+01:00,fee,,1.25,0.00,1.25
      CAR1,1,2027-01-04,A,B,2027-01-04T08:00:00+01:00,2027-01-04T08:02:00+01:00,inferred,,2.00,0.00,2.00
      CAR1,1,2027-01-04,B,C,2027-01-04T08:02:00+01:00,2027-01-04T08:05:00+01:00,inferred,,3.00,0.00,3.00
      CAR1,1,2027-01-04,C,B,2027-01-04T08:05:00+01:00,2027-01-04T08:06:00+01:00,review,no_route,0.00,0.00,0.00
      CAR1,1,2027-01-04,B,C,2027-01-04T08:06:00+01:00,2027-01-04T08:08:00+01:00,review,overlap,0.00,0.00,0.00
      CAR1,1,2027-01-04,C,D,2027-01-04T08:08:00+01:00,2027-01-04T08:12:00+01:00,inferred,,0.00,0.00,0.00

      """

    expect free_last_link.run([seen], "--trip-fee 1.25")
      == rated(itemized, "1 vehicle, 6.25 charged, 2 gaps")
    expect free_last_link.run([seen], "--trip-fee 1.25 --report review").stdout
      == free_last_link.run([seen], "--trip-fee 0 --report review").stdout
  })
}

test "a fee counts toward the day when its trip began" with scenarios {
  with_tool(() => {
    seen = """
      CAR1,A,2027-01-04T23:58:00+01:00
      CAR1,B,2027-01-05T00:01:00+01:00
      CAR1,C,2027-01-05T00:04:00+01:00
      CAR2,A,2027-01-05T00:10:00+01:00
      CAR2,B,2027-01-05T00:13:00+01:00

      """

    by_day = """
      vehicle,day,cap,inferred_links,review_gaps,price,cap_discount,charged
      CAR1,2027-01-04,50.00,0,0,2.75,0.00,2.75
      CAR1,2027-01-05,50.00,0,0,3.00,0.00,3.00
      CAR2,2027-01-05,50.00,0,0,2.75,0.00,2.75

      """

    expect free_last_link.run([seen], "--trip-fee 0.75 --report days")
      == rated(by_day, "2 vehicles, 8.50 charged, 0 gaps")
  })
}

test "a fee uses the cap first, and is free once the cap is reached" with scenarios {
  with_tool(() => {
    (cap, charges) = each(
      ("0.00", "0.00 0.00 0.00 0.00 0.00 0.00"),
      ("0.50", "0.50 0.00 0.00 0.00 0.00 0.00"),
      ("5.00", "0.75 2.00 2.25 0.00 0.00 0.00"),
      ("6.00", "0.75 2.00 3.00 0.25 0.00 0.00"),
    )
    result = Road { ..free_last_link, cap }.run([two_trips], "--trip-fee 0.75")
    expect result.stdout.lines()[1..].map(line => line.cut_last(',').1 else "").join(" ") == charges
    expect result.stdout.count(",fee,,0.75,") == 2
    expect result.stderr == "gantry: 1 vehicle, {cap} charged, 0 gaps for review\n"
  })
}

test "a fee is held to a vehicle's own cap" with scenarios {
  with_tool(() => {
    write_file("caps.csv", "vehicle,cap\n*,8.00\nCAR1,0.50\n")
    result = run_command("{oslo_options} --trip-fee 0.75 monday.csv")
    expect result.stdout.lines()[1].ends_with(",fee,,0.75,0.25,0.50")
    expect result.stderr == "gantry: 3 vehicles, 0.50 charged, 1 gap for review\n"
  })
}

test "late passages that join two trips refund a fee, and a first link adds one" with scenarios {
  with_tool(() => {
    seen = """
      CAR1,A,2027-01-04T08:00:00+01:00
      CAR1,B,2027-01-04T08:03:00+01:00
      CAR1,A,2027-01-04T08:50:00+01:00
      CAR1,B,2027-01-04T08:53:00+01:00
      CAR2,A,2027-01-04T09:00:00+01:00

      """

    late = """
      CAR1,B,2027-01-04T08:30:00+01:00
      CAR2,B,2027-01-04T09:03:00+01:00

      """

    sent = """
      vehicle,day,cap,inferred_links,review_gaps,price,cap_discount,charged
      CAR1,2027-01-04,50.00,0,0,5.50,0.00,5.50
      CAR2,2027-01-04,50.00,0,0,0.00,0.00,0.00

      """

    expect free_last_link.adjust(sent, [late, seen], "--trip-fee 0.75") == adjusted(
      ["CAR1,2027-01-04,5.50,4.75,credit,-0.75", "CAR2,2027-01-04,0.00,2.75,debit,2.75"],
      "2.75 debited, 0.75 credited, 0.00 held, 2 gaps",
    )
  })
}

test "a fee of 0.00 has no rows" with scenarios {
  with_tool(() => {
    itemized = """
      vehicle,trip,day,from,to,entered,exited,kind,reason,price,cap_discount,charged
      CAR1,1,2027-01-04,A,B,2027-01-04T08:00:00+01:00,2027-01-04T08:03:00+01:00,observed,,2.00,0.00,2.00
      CAR1,1,2027-01-04,B,C,2027-01-04T08:03:00+01:00,2027-01-04T08:06:00+01:00,observed,,3.00,0.00,3.00
      CAR1,2,2027-01-04,A,B,2027-01-04T17:00:00+01:00,2027-01-04T17:02:00+01:00,inferred,,2.00,0.00,2.00
      CAR1,2,2027-01-04,B,C,2027-01-04T17:02:00+01:00,2027-01-04T17:06:00+01:00,inferred,,3.00,0.00,3.00

      """

    expect free_last_link.run([two_trips], "--trip-fee 0.00")
      == rated(itemized, "1 vehicle, 10.00 charged, 0 gaps")
  })
}

test "a fee may be as low or as high as a price" with scenarios {
  with_tool(() => {
    fee = each("0.01", "10000000.00")
    expect free_last_link.run([two_trips], "--trip-fee {fee}").stdout.count(",fee,,{fee},") == 2
  })
}

test "a fee that couldn't be a price exits with 2" with scenarios {
  with_tool(() => {
    fee = each("0.755", "-0.01", "10000000.01", "free", "$1", "1,50")
    result = free_last_link.run([two_trips], "--trip-fee {fee}")
    expect result.exit_code == 2 and result.stdout == "" and result.stderr.contains("--trip-fee")
  })
}
