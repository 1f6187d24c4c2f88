// The adjustments report, its refusals and its options. since.tests has the tests of --since.
import random
import server/scenarios { write_file }
import ../main { example_trips, with_tool }
import ./harness { Road, adjusted, doubled, rated, refused }

// The road and the passages that most of the tests of adjustments use.
pub const detour = Road {
  links: "A,B,120,2.00\nB,C,120,3.00\nA,X,120,0.50\nX,C,120,0.50\nC,D,120,0.40\n",
  cap: "8.00",
  zone: "Europe/Oslo",
}

pub const on_time = """
  CAR1,A,2027-01-04T08:00:00+01:00
  CAR1,B,2027-01-04T08:03:00+01:00
  CAR1,C,2027-01-04T08:06:00+01:00
  CAR1,A,2027-01-04T17:00:00+01:00
  CAR1,C,2027-01-04T17:06:00+01:00
  CAR2,A,2027-01-04T08:00:00+01:00
  CAR2,C,2027-01-04T08:06:00+01:00
  CAR4,A,2027-01-04T09:00:00+01:00
  CAR4,C,2027-01-04T09:05:00+01:00
  """

const came_late = """
  CAR1,B,2027-01-04T17:03:00+01:00
  CAR2,X,2027-01-04T08:03:00+01:00
  CAR3,C,2027-01-04T10:00:00+01:00
  CAR3,D,2027-01-04T10:03:00+01:00
  CAR4,X,2027-01-04T09:01:00+01:00
  """

pub const days_sent = """
  vehicle,day,cap,inferred_links,review_gaps,price,cap_discount,charged
  CAR1,2027-01-04,8.00,2,0,6.00,0.00,6.00
  CAR2,2027-01-04,8.00,2,0,1.00,0.00,1.00
  CAR4,2027-01-04,8.00,2,0,1.00,0.00,1.00

  """

const first_round = """
  vehicle,day,billed,due,status,charged
  CAR1,2027-01-04,6.00,8.00,debit,2.00
  CAR3,2027-01-04,0.00,0.40,debit,0.40
  CAR4,2027-01-04,1.00,0.50,credit,-0.50

  """

test "late passages are debited up to the cap, or credited" with scenarios {
  with_tool(() => {
    expect detour.adjust(days_sent, [on_time, came_late])
      == rated(first_round, "2.40 debited, 0.50 credited, 0.00 held, 1 gap")

    write_file("adjusted.csv", first_round)
    expect detour.adjust(days_sent, [on_time, came_late], "--billed adjusted.csv")
      == adjusted([], "0.00 debited, 0.00 credited, 0.00 held, 1 gap")
  })
}

test "a second round is set against the items that were sent and the first round" with scenarios {
  with_tool(() => {
    sent = detour.run([on_time], "--report items").stdout
    write_file("adjusted.csv", first_round)
    later = "CAR1,D,2027-01-04T17:09:00+01:00\nCAR2,D,2027-01-04T08:09:00+01:00"
    expect detour.adjust(sent, [on_time, came_late, later], "--billed adjusted.csv") == adjusted(
      ["CAR2,2027-01-04,1.00,1.40,debit,0.40"],
      "0.40 debited, 0.00 credited, 0.00 held, 1 gap",
    )
  })
}

test "a day that was billed past its cap, and a misread plate, are credited" with scenarios {
  with_tool(() => {
    morning = """
      CAR1,A,2027-01-04T08:00:00+01:00
      CAR1,B,2027-01-04T08:03:00+01:00
      CAR1,C,2027-01-04T08:06:00+01:00
      =1,C,2027-01-04T08:00:00+01:00
      =1,D,2027-01-04T08:03:00+01:00
      """

    evening = """
      CAR1,A,2027-01-04T17:00:00+01:00
      CAR1,B,2027-01-04T17:03:00+01:00
      CAR1,C,2027-01-04T17:06:00+01:00
      """

    sent = """
      charged,day,vehicle
      0.40,2027-01-04,'=1
      5.00,2027-01-04,car1
      5.00,2027-01-04,car1
      3.00,2027-01-04,CARI
      """

    expect detour.adjust(sent, [morning, evening]) == adjusted(
      ["CAR1,2027-01-04,10.00,8.00,credit,-2.00", "CARI,2027-01-04,3.00,0.00,credit,-3.00"],
      "0.00 debited, 5.00 credited, 0.00 held, 0 gaps",
    )
  })
}

test "a vehicle's debits are held if it has no credit, and they add up to too little"
    with scenarios {
  with_tool(() => {
    night = "CAR1,A,2027-01-04T23:57:00+01:00\nCAR1,C,2027-01-05T00:04:00+01:00"
    late = """
      CAR1,X,2027-01-05T00:01:00+01:00
      CAR2,C,2027-01-04T10:00:00+01:00
      CAR2,D,2027-01-04T10:03:00+01:00
      CAR2,C,2027-01-05T10:00:00+01:00
      CAR2,D,2027-01-05T10:03:00+01:00
      CAR3,A,2027-01-05T10:00:00+01:00
      CAR3,X,2027-01-05T10:03:00+01:00
      """

    sent = detour.run([night], "--report days").stdout
    result = detour.adjust(sent, [night, late], "--min-debit 0.80")
    expect result == adjusted(
      [
        "CAR1,2027-01-04,1.00,0.50,credit,-0.50",
        "CAR1,2027-01-05,0.00,0.50,debit,0.50",
        "CAR2,2027-01-04,0.00,0.40,debit,0.40",
        "CAR2,2027-01-05,0.00,0.40,debit,0.40",
        "CAR3,2027-01-05,0.00,0.50,held,0.00",
      ],
      "1.30 debited, 0.50 credited, 0.50 held, 0 gaps",
    )

    // What was held comes up again, and is charged once there's enough.
    write_file("adjusted.csv", result.stdout)
    options = "--min-debit 0.80 --billed adjusted.csv"
    expect detour.adjust(sent, [night, late], options) == adjusted(
      ["CAR3,2027-01-05,0.00,0.50,held,0.00"],
      "0.00 debited, 0.00 credited, 0.50 held, 0 gaps",
    )
    expect detour.adjust(sent, [night, late, "CAR3,C,2027-01-05T10:06:00+01:00"], options)
      == adjusted(
        ["CAR3,2027-01-05,0.00,1.00,debit,1.00"],
        "1.00 debited, 0.00 credited, 0.00 held, 0 gaps",
      )
  })
}

test "adjustments follow the days report, even if the clocks go back over midnight" with scenarios {
  with_tool(() => {
    road = Road { ..detour, zone: "America/St_Johns" }
    seen = """
      CAR,C,2010-11-07T00:00:30-02:30
      CAR,D,2010-11-06T23:03:00-03:30
      CAR,A,2010-11-06T23:50:00-03:30
      CAR,X,2010-11-06T23:53:00-03:30
      VAN,A,2010-11-05T12:00:00Z
      VAN,A,2010-11-08T12:00:00Z
      """

    expect road.run([seen], "--report days").stdout.lines()[1..3].map(line => line[..14])
      == ["CAR,2010-11-07", "CAR,2010-11-06"]

    sent = "vehicle,day,charged\nCAR,2010-11-08,1\nCAR,2010-11-05,2\n"
    expect road.adjust(sent, [seen]) == adjusted(
      [
        "CAR,2010-11-05,2.00,0.00,credit,-2.00",
        "CAR,2010-11-07,0.00,0.40,debit,0.40",
        "CAR,2010-11-06,0.00,0.50,debit,0.50",
        "CAR,2010-11-08,1.00,0.00,credit,-1.00",
      ],
      "0.90 debited, 3.00 credited, 0.00 held, 0 gaps",
    )
  })
}

test "an adjustment's name is protected and quoted as in the other reports" with scenarios {
  with_tool(() => {
    sent = "vehicle,day,charged\n'=1,2027-01-04,1\n\"A,1\",2027-01-04,2\nB-1,2027-01-04,3\n"
    expect detour.adjust(sent, [on_time]).stdout.lines()[1..4] == [
      `"'=1","2027-01-04","1.00","0.00","credit","-1.00"`,
      `"A,1",2027-01-04,2.00,0.00,credit,-2.00`,
      `B-1,2027-01-04,3.00,0.00,credit,-3.00`,
    ]
  })
}

test "a protected name's bill is set against its passages" with scenarios {
  with_tool(() => {
    seen = "=1,A,2027-01-04T12:00:00Z\n=1,B,2027-01-04T12:03:00Z"
    expect detour.adjust("vehicle,day,charged\n'=1,2027-01-04,3.50\n", [seen]) == adjusted(
      [`"'=1","2027-01-04","3.50","2.00","credit","-1.50"`],
      "0.00 debited, 1.50 credited, 0.00 held, 0 gaps",
    )
  })
}

test "every name that a report prints is read back as the same vehicle" (seed: u32) with scenarios {
  with_tool(() => {
    var rng = random.new(seed), seen = ""
    pieces = ["'", "=", "-", "+", "@", ";", ",", `""`, " A", "1", "e", "true", "ß", "\u{ff1d}"]
    for _ in 0..20 {
      name = List.filled_by(1 + rng.below(4), _ => pieces[rng.below(pieces.size)]).join("")
      seen.add("\"{name}\",C,2027-01-04T08:00:00Z\n\"{name}\",D,2027-01-04T08:03:00Z\n")
    }

    unbilled = detour.adjust("vehicle,day,charged\n", [seen]).stdout
    for sent in [
      unbilled,
      detour.run([seen], "--report days").stdout,
      detour.run([seen], "--report items").stdout,
    ] {
      expect detour.adjust(sent, [seen])
        == adjusted([], "0.00 debited, 0.00 credited, 0.00 held, 0 gaps")
    }
  })
}

test "a billed file that's invalid or missing prints no adjustments" with scenarios {
  with_tool(() => {
    expect detour.adjust("vehicle,day,charged\nCAR1,2027-01-04,6.005\n", [on_time])
      == refused(1, "sent.csv:2: charged has to be an amount in whole cents, as in 8.00 or -1.50")
    expect detour.adjust(example_trips, [on_time])
      == refused(1, "sent.csv: there's no column called day")
    expect detour.adjust("{days_sent}VAN,2027-01-04,,,,,,92233720368547758.07\n", [on_time])
      == refused(1, "the billed amounts are too large to add up")
    expect detour.adjust(days_sent, [on_time], "--billed x.csv")
      == refused(2, "x.csv: no such file or folder")
  })
}

test "a billed file that's copied or given twice is refused" with scenarios {
  with_tool(() => {
    write_file("copy.csv", days_sent)
    write_file("adjusted.csv", first_round)
    first = each("copy.csv", "sent.csv")
    expect detour.adjust(days_sent, [on_time], "--billed {first} --billed adjusted.csv")
      == doubled(first, "sent.csv")
  })
}

test "billed files may be the same if all their rows are 0.00, or if a byte differs"
    with scenarios {
  with_tool(() => {
    header = "vehicle,day,charged\n"
    nothing = adjusted([], "0.00 debited, 0.00 credited, 0.00 held, 0 gaps")
    expect detour.adjust(header + each("", "CAR,2027-01-04,0.00\n"), [""], "--billed sent.csv")
      == nothing
    expect detour.adjust("{header}CAR,2027-01-04,1\nCAR,2027-01-04,-1\n", [""], "--billed sent.csv")
      == doubled("sent.csv", "sent.csv")

    half = "{header}CAR,2027-01-04,0.20\n"
    write_file("other.csv", each("{half}\n", "\u{feff}{half}"))
    expect detour.adjust(
      half,
      ["CAR,C,2027-01-04T08:00:00Z\nCAR,D,2027-01-04T08:03:00Z"],
      "--billed other.csv",
    ) == nothing
  })
}

test "a credit without the bill that it corrects is refused" with scenarios {
  with_tool(() => {
    expect detour.adjust(first_round, [on_time, came_late])
      == refused(1, "CAR4 was billed less than zero for 2027-01-04, so a bill may be missing")
  })
}

test "a day that was billed is refused if none of its passages were given" with scenarios {
  with_tool(() => {
    // These are on Monday in UTC, but not by the road's clocks.
    tuesday = "CAR1,A,2027-01-05T00:10:00+01:00\nCAR1,B,2027-01-05T00:13:00+01:00"
    expect detour.adjust("{days_sent}CAR1,2027-01-05,8.00,0,0,2.00,0.00,2.00\n", [tuesday])
      == refused(1, "2027-01-04 was billed but has no passages, so a file of them may be missing")
  })
}

test "any passage or item shows that its day was given" with scenarios {
  with_tool(() => {
    road = Road { ..detour, zone: "UTC" }

    // The 5th has only the end of a link, only a reread, or only an inferred link.
    seen = each(
      "CAR,C,2027-01-04T23:59:00Z\nCAR,D,2027-01-05T00:02:00Z",
      "CAR,C,2027-01-04T23:59:59Z\nCAR,C,2027-01-05T00:00:00Z",
      "CAR,A,2027-01-04T23:59:00Z\nCAR,C,2027-01-06T00:00:00Z",
    )

    result = road.adjust("vehicle,day,charged\nVAN,2027-01-05,1\n", [seen], "--pause 48h")
    expect result.exit_code == 0
      and result.stdout.ends_with("VAN,2027-01-05,1.00,0.00,credit,-1.00\n")
  })
}

test "the adjustments report and its options need each other" with scenarios {
  with_tool(() => {
    write_file("sent.csv", days_sent)
    other = each("", "--report items", "--report trips", "--report days", "--report review")
    (options, message) = each(
      ("--report adjustments", "--report adjustments needs --billed"),
      ("{other} --billed sent.csv", "--billed is only for --report adjustments"),
      ("{other} --min-debit 0.00", "--min-debit is only for --report adjustments"),
      ("{other} --since 2027-01-04", "--since is only for --report adjustments"),
    )
    result = detour.run([on_time], options)
    expect result.exit_code == 2 and result.stdout == "" and result.stderr.contains(message)
  })
}

test "a bad value for an option of adjustments exits with 2" with scenarios {
  with_tool(() => {
    (option, value) = each(
      ("--min-debit", "-0.01"),
      ("--min-debit", "0.005"),
      ("--min-debit", "few"),
      ("--since", "2027-02-30"),
      ("--since", "2027-1-4"),
      ("--since", "monday"),
    )
    result = detour.adjust(days_sent, [on_time], "{option}{each(" ", "=")}{value}")
    expect result.exit_code == 2 and result.stdout == "" and result.stderr.contains(option)
  })
}
