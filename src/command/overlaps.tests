// Links that could be charged on both sides of a gap for review.
import server/scenarios
import ../main { with_tool }
import ./harness { Road, rated }

// B and C are so close that a small error in a clock puts their times the wrong way round.
const close_gantries = Road { links: "A,B,120,1.00\nB,C,10,5.00\nC,D,120,1.00\n" }

const b_is_ahead = """
  CAR,A,2027-01-04T08:00:00Z
  CAR,C,2027-01-04T08:03:00Z
  CAR,B,2027-01-04T08:03:05Z
  CAR,D,2027-01-04T08:06:00Z

  """

test "a link is charged once if its gantries' times are the wrong way round" with scenarios {
  with_tool(() => {
    itemized = """
      vehicle,trip,day,from,to,entered,exited,kind,reason,price,cap_discount,charged
      CAR,1,2027-01-04,A,B,2027-01-04T08:00:00+00:00,2027-01-04T08:02:00+00:00,inferred,,1.00,0.00,1.00
      CAR,1,2027-01-04,B,C,2027-01-04T08:02:00+00:00,2027-01-04T08:03:00+00:00,inferred,,5.00,0.00,5.00
      CAR,1,2027-01-04,C,B,2027-01-04T08:03:00+00:00,2027-01-04T08:03:05+00:00,review,no_route,0.00,0.00,0.00
      CAR,1,2027-01-04,B,C,2027-01-04T08:03:05+00:00,2027-01-04T08:03:15+00:00,review,overlap,0.00,0.00,0.00
      CAR,1,2027-01-04,C,D,2027-01-04T08:03:15+00:00,2027-01-04T08:06:00+00:00,inferred,,1.00,0.00,1.00

      """

    expect close_gantries.run([b_is_ahead]) == rated(itemized, "1 vehicle, 7.00 charged, 2 gaps")
  })
}

test "a link is charged once if its gantries' times tie, and sort against the road" with scenarios {
  with_tool(() => {
    road = Road { links: "S4,S3,120,1.00\nS3,S2,10,5.00\nS2,S1,120,1.00\n" }
    seen = """
      CAR,S1,2027-01-04T08:06:00Z
      CAR,S3,2027-01-04T08:03:00Z
      CAR,S2,2027-01-04T08:03:00Z
      CAR,S4,2027-01-04T08:00:00Z
      CAR,S3,2027-01-04T08:03:00Z
      """

    for_review = """
      vehicle,trip,from,to,entered,exited,reason
      CAR,1,S2,S3,2027-01-04T08:03:00+00:00,2027-01-04T08:03:00+00:00,no_route
      CAR,1,S3,S2,2027-01-04T08:03:00+00:00,2027-01-04T08:03:10+00:00,overlap

      """

    expect road.run([seen], "--report review")
      == rated(for_review, "1 vehicle, 7.00 charged, 2 gaps")
  })
}

test "an overlap uses none of the cap, and the next trip pays for its link" with scenarios {
  with_tool(() => {
    road = Road { ..close_gantries, cap: "10.00" }
    seen = b_is_ahead + "CAR,A,2027-01-04T17:00:00Z\nCAR,D,2027-01-04T17:06:00Z\n"

    by_trip = """
      vehicle,trip,from,to,entered,exited,inferred_links,review_gaps,price,cap_discount,charged
      CAR,1,A,D,2027-01-04T08:00:00+00:00,2027-01-04T08:06:00+00:00,3,2,7.00,0.00,7.00
      CAR,2,A,D,2027-01-04T17:00:00+00:00,2027-01-04T17:06:00+00:00,3,0,7.00,4.00,3.00

      """

    expect road.run([seen], "--report trips") == rated(by_trip, "1 vehicle, 10.00 charged, 2 gaps")
  })
}

test "an observed link is charged in place of an earlier inferred one" with scenarios {
  with_tool(() => {
    road = Road { links: close_gantries.links + "D,E,60,2.00\n" }
    seen = """
      CAR,A,2027-01-04T08:00:00Z
      CAR,D,2027-01-04T08:04:30Z
      CAR,B,2027-01-04T08:04:40Z
      CAR,C,2027-01-04T08:05:00Z
      CAR,E,2027-01-04T08:10:00Z
      """

    itemized = """
      vehicle,trip,day,from,to,entered,exited,kind,reason,price,cap_discount,charged
      CAR,1,2027-01-04,A,B,2027-01-04T08:00:00+00:00,2027-01-04T08:02:00+00:00,inferred,,1.00,0.00,1.00
      CAR,1,2027-01-04,B,C,2027-01-04T08:02:00+00:00,2027-01-04T08:02:10+00:00,review,overlap,0.00,0.00,0.00
      CAR,1,2027-01-04,C,D,2027-01-04T08:02:10+00:00,2027-01-04T08:04:30+00:00,inferred,,1.00,0.00,1.00
      CAR,1,2027-01-04,D,B,2027-01-04T08:04:30+00:00,2027-01-04T08:04:40+00:00,review,no_route,0.00,0.00,0.00
      CAR,1,2027-01-04,B,C,2027-01-04T08:04:40+00:00,2027-01-04T08:05:00+00:00,observed,,5.00,0.00,5.00
      CAR,1,2027-01-04,C,D,2027-01-04T08:05:00+00:00,2027-01-04T08:07:00+00:00,review,overlap,0.00,0.00,0.00
      CAR,1,2027-01-04,D,E,2027-01-04T08:07:00+00:00,2027-01-04T08:10:00+00:00,inferred,,2.00,0.00,2.00

      """

    expect road.run([seen]) == rated(itemized, "1 vehicle, 9.00 charged, 3 gaps")
  })
}

test "an overlap is found across midnight and an unknown gantry" with scenarios {
  with_tool(() => {
    seen = """
      CAR,A,2027-01-04T23:57:00Z
      CAR,C,2027-01-05T00:00:00Z
      CAR,X,2027-01-05T00:00:02Z
      CAR,B,2027-01-05T00:00:05Z
      CAR,D,2027-01-05T00:03:00Z
      """

    by_day = """
      vehicle,day,cap,inferred_links,review_gaps,price,cap_discount,charged
      CAR,2027-01-04,50.00,2,0,6.00,0.00,6.00
      CAR,2027-01-05,50.00,1,3,1.00,0.00,1.00

      """

    expect close_gantries.run([seen], "--report days")
      == rated(by_day, "1 vehicle, 7.00 charged, 3 gaps")
  })
}

test "a second drive after a gap is charged if it's observed, but not if inferred" with scenarios {
  with_tool(() => {
    seen = """
      CAR,A,2027-01-04T08:00:00Z
      CAR,B,2027-01-04T08:03:00Z
      CAR,A,2027-01-04T08:15:00Z
      CAR,B,2027-01-04T08:18:00Z
      VAN,A,2027-01-04T08:00:00Z
      VAN,B,2027-01-04T08:03:00Z
      VAN,A,2027-01-04T08:15:00Z
      VAN,C,2027-01-04T08:18:00Z
      """

    itemized = """
      vehicle,trip,day,from,to,entered,exited,kind,reason,price,cap_discount,charged
      CAR,1,2027-01-04,A,B,2027-01-04T08:00:00+00:00,2027-01-04T08:03:00+00:00,observed,,1.00,0.00,1.00
      CAR,1,2027-01-04,B,A,2027-01-04T08:03:00+00:00,2027-01-04T08:15:00+00:00,review,no_route,0.00,0.00,0.00
      CAR,1,2027-01-04,A,B,2027-01-04T08:15:00+00:00,2027-01-04T08:18:00+00:00,observed,,1.00,0.00,1.00
      VAN,1,2027-01-04,A,B,2027-01-04T08:00:00+00:00,2027-01-04T08:03:00+00:00,observed,,1.00,0.00,1.00
      VAN,1,2027-01-04,B,A,2027-01-04T08:03:00+00:00,2027-01-04T08:15:00+00:00,review,no_route,0.00,0.00,0.00
      VAN,1,2027-01-04,A,B,2027-01-04T08:15:00+00:00,2027-01-04T08:17:00+00:00,review,overlap,0.00,0.00,0.00
      VAN,1,2027-01-04,B,C,2027-01-04T08:17:00+00:00,2027-01-04T08:18:00+00:00,inferred,,5.00,0.00,5.00

      """

    expect close_gantries.run([seen]) == rated(itemized, "2 vehicles, 8.00 charged, 3 gaps")
  })
}

test "every lap of a ring road is charged" with scenarios {
  with_tool(() => {
    road = Road { links: "A,B,120,1.00\nB,C,120,2.00\nC,A,120,4.00\n" }
    seen = """
      CAR,A,2027-01-04T08:00:00Z
      CAR,C,2027-01-04T08:05:00Z
      CAR,A,2027-01-04T08:08:00Z
      CAR,C,2027-01-04T08:13:00Z
      """

    itemized = """
      vehicle,trip,day,from,to,entered,exited,kind,reason,price,cap_discount,charged
      CAR,1,2027-01-04,A,B,2027-01-04T08:00:00+00:00,2027-01-04T08:02:00+00:00,inferred,,1.00,0.00,1.00
      CAR,1,2027-01-04,B,C,2027-01-04T08:02:00+00:00,2027-01-04T08:05:00+00:00,inferred,,2.00,0.00,2.00
      CAR,1,2027-01-04,C,A,2027-01-04T08:05:00+00:00,2027-01-04T08:08:00+00:00,observed,,4.00,0.00,4.00
      CAR,1,2027-01-04,A,B,2027-01-04T08:08:00+00:00,2027-01-04T08:10:00+00:00,inferred,,1.00,0.00,1.00
      CAR,1,2027-01-04,B,C,2027-01-04T08:10:00+00:00,2027-01-04T08:13:00+00:00,inferred,,2.00,0.00,2.00

      """

    expect road.run([seen]) == rated(itemized, "1 vehicle, 10.00 charged, 0 gaps")
  })
}
