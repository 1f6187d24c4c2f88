// These tests run the real main on a simulated machine, with the files in example/.
import random
import server/scenarios { CommandResult, run_command, start_command, write_file }
import ./bill_model
import ./model { Clocks }

const network_file: [u8] = embed "../example/network.csv"
const caps_file: [u8] = embed "../example/caps.csv"
const monday_file: [u8] = embed "../example/monday.csv"
const late_file: [u8] = embed "../example/late.csv"
const later_file: [u8] = embed "../example/later.csv"

// The options for the example's network and caps.
const oslo_options = "--network network.csv --caps caps.csv --zone Europe/Oslo"
const utc_options = "--network network.csv --caps caps.csv --zone UTC"

fn with_tool(scene: fn()) {
  scenarios.run(
    main,
    autostart: false,
    files: [
      ("network.csv", network_file),
      ("caps.csv", caps_file),
      ("monday.csv", monday_file),
      ("late.csv", late_file),
      ("later.csv", later_file),
    ],
    scene,
  )
}

// A road of a test's own. `links` are the rows of its network, and `cap` is every vehicle's.
data Road { links: Text, cap: Text = "50.00", zone: Text = "UTC" }

// Runs the command with a file for each of `passages`, which are rows with no header.
fn Road.run(self, passages: [Str], options: Str = "") -> CommandResult {
  write_file("n.csv", "from,to,min_seconds,prices\n{@links}")
  write_file("c.csv", "vehicle,cap\n*,{@cap}\n")
  var command = "--network n.csv --caps c.csv --zone {@zone} {options}"
  for at, rows in passages {
    write_file("p{at}.csv", "vehicle,gantry,time\n{rows}")
    command.add(" p{at}.csv")
  }

  run_command(command)
}

// Asks for the adjustments to the report `sent`, which is saved as sent.csv.
fn Road.adjust(self, sent: Str, passages: [Str], options: Str = "") -> CommandResult {
  write_file("sent.csv", sent)
  @run(passages, "--report adjustments {options} --billed sent.csv")
}

fn rated(stdout: Str, summary_line: Str) -> CommandResult {
  CommandResult { stdout, stderr: "gantry: {summary_line} for review\n" }
}

fn adjusted(rows: [Str], summary_line: Str) -> CommandResult {
  report = "vehicle,day,billed,due,status,charged\n" + rows.map(row => "{row}\n").join("")
  rated(report, summary_line)
}

fn refused(exit_code: u8, message: Str) -> CommandResult {
  CommandResult { exit_code, stderr: "gantry: {message}\n" }
}

fn doubled(first: Str, second: Str) -> CommandResult {
  refused(1, "{first} and {second} are the same, so their rows would count twice")
}

const summary = "3 vehicles, 12.25 charged, 1 gap"

const items = """
  vehicle,trip,day,from,to,entered,exited,kind,reason,price,cap_discount,charged
  CAR1,1,2027-01-04,NORTH,BRIDGE,2027-01-04T08:00:00+01:00,2027-01-04T08:02:00+01:00,inferred,,4.00,0.00,4.00
  CAR1,1,2027-01-04,BRIDGE,SOUTH,2027-01-04T08:02:00+01:00,2027-01-04T08:05:00+01:00,inferred,,3.50,0.00,3.50
  CAR1,1,2027-01-04,SOUTH,PORT,2027-01-04T08:05:00+01:00,2027-01-04T08:09:00+01:00,observed,,2.00,1.50,0.50
  CAR2,1,2027-01-04,NORTH,SOUTH,2027-01-04T08:00:00+01:00,2027-01-04T08:01:00+01:00,review,too_fast,0.00,0.00,0.00
  CAR2,2,2027-01-04,PORT,PORT,2027-01-04T17:00:00+01:00,2027-01-04T17:00:00+01:00,lone,,0.00,0.00,0.00
  VAN7,1,2027-01-04,NORTH,VALLEY,2027-01-04T23:50:00+01:00,2027-01-04T23:56:00+01:00,inferred,,1.00,0.00,1.00
  VAN7,1,2027-01-04,VALLEY,SOUTH,2027-01-04T23:56:00+01:00,2027-01-05T00:05:00+01:00,inferred,,1.25,0.00,1.25
  VAN7,1,2027-01-05,SOUTH,PORT,2027-01-05T00:05:00+01:00,2027-01-05T00:09:00+01:00,observed,,2.00,0.00,2.00

  """

test "the example's bill is the same however its files are given" with scenarios {
  with_tool(() => {
    files = each("monday.csv late.csv", "late.csv monday.csv late.csv")
    expect run_command("{oslo_options} {files}") == rated(items, summary)
  })
}

const trips = """
  vehicle,trip,from,to,entered,exited,inferred_links,review_gaps,price,cap_discount,charged
  CAR1,1,NORTH,PORT,2027-01-04T08:00:00+01:00,2027-01-04T08:09:00+01:00,2,0,9.50,1.50,8.00
  CAR2,1,NORTH,SOUTH,2027-01-04T08:00:00+01:00,2027-01-04T08:01:00+01:00,0,1,0.00,0.00,0.00
  CAR2,2,PORT,PORT,2027-01-04T17:00:00+01:00,2027-01-04T17:00:00+01:00,0,0,0.00,0.00,0.00
  VAN7,1,NORTH,PORT,2027-01-04T23:50:00+01:00,2027-01-05T00:09:00+01:00,2,0,4.25,0.00,4.25

  """

const days = """
  vehicle,day,cap,inferred_links,review_gaps,price,cap_discount,charged
  CAR1,2027-01-04,8.00,2,0,9.50,1.50,8.00
  CAR2,2027-01-04,8.00,0,1,0.00,0.00,0.00
  VAN7,2027-01-04,20.00,2,0,2.25,0.00,2.25
  VAN7,2027-01-05,20.00,0,0,2.00,0.00,2.00

  """

const review = """
  vehicle,trip,from,to,entered,exited,reason
  CAR2,1,NORTH,SOUTH,2027-01-04T08:00:00+01:00,2027-01-04T08:01:00+01:00,too_fast

  """

test "the example's trips, days and gaps for review" with scenarios {
  with_tool(() => {
    command = "{oslo_options} monday.csv late.csv --report"
    expect run_command("{command} trips") == rated(trips, summary)
    expect run_command("{command} days") == rated(days, summary)
    expect run_command("{command} review") == rated(review, summary)
  })
}

// Saves the traffic's files, and returns the command that rates them.
fn write_traffic(traffic: bill_model.Traffic, edit rng: random.Rng) -> Text {
  (early, late) = traffic.passage_files(edit rng)
  write_file("network.csv", traffic.network_file())
  write_file("caps.csv", traffic.caps_file())
  write_file("early.csv", early)
  write_file("late.csv", late)
  "--network network.csv --caps caps.csv {traffic.options()} late.csv early.csv"
}

test "every report is the model's, for random traffic across midnight and clock changes" (seed: u32)
    with scenarios {
  with_tool(() => {
    var rng = random.new(seed)
    for clocks in Clocks.all {
      world = model.random_world(edit rng, clocks)
      if world.roads.is_empty() { continue }  // The command refuses a network with no links.
      traffic = bill_model.random_traffic(edit rng, world)
      command = write_traffic(traffic, edit rng)
      (expected, stderr) = traffic.expected()
      for (report, stdout) in expected {
        expect run_command("{command} --report {report}") == CommandResult { stdout, stderr }
      }
    }
  })
}

// B and C are so close that a small error in a clock puts their times the wrong way round.
const close_gantries = Road { links: "A,B,120,1.00\nB,C,10,5.00\nC,D,120,1.00\n" }

const b_is_ahead = """
  CAR,A,2027-01-04T08:00:00Z
  CAR,C,2027-01-04T08:03:00Z
  CAR,B,2027-01-04T08:03:05Z
  CAR,D,2027-01-04T08:06:00Z

  """

test "a link is charged once if its gantries' times are the wrong way round" with scenarios {
  with_tool(() => {
    itemized = """
      vehicle,trip,day,from,to,entered,exited,kind,reason,price,cap_discount,charged
      CAR,1,2027-01-04,A,B,2027-01-04T08:00:00+00:00,2027-01-04T08:02:00+00:00,inferred,,1.00,0.00,1.00
      CAR,1,2027-01-04,B,C,2027-01-04T08:02:00+00:00,2027-01-04T08:03:00+00:00,inferred,,5.00,0.00,5.00
      CAR,1,2027-01-04,C,B,2027-01-04T08:03:00+00:00,2027-01-04T08:03:05+00:00,review,no_route,0.00,0.00,0.00
      CAR,1,2027-01-04,B,C,2027-01-04T08:03:05+00:00,2027-01-04T08:03:15+00:00,review,overlap,0.00,0.00,0.00
      CAR,1,2027-01-04,C,D,2027-01-04T08:03:15+00:00,2027-01-04T08:06:00+00:00,inferred,,1.00,0.00,1.00

      """

    expect close_gantries.run([b_is_ahead]) == rated(itemized, "1 vehicle, 7.00 charged, 2 gaps")
  })
}

test "a link is charged once if its gantries' times tie, and sort against the road" with scenarios {
  with_tool(() => {
    road = Road { links: "S4,S3,120,1.00\nS3,S2,10,5.00\nS2,S1,120,1.00\n" }
    seen = """
      CAR,S1,2027-01-04T08:06:00Z
      CAR,S3,2027-01-04T08:03:00Z
      CAR,S2,2027-01-04T08:03:00Z
      CAR,S4,2027-01-04T08:00:00Z
      CAR,S3,2027-01-04T08:03:00Z
      """

    for_review = """
      vehicle,trip,from,to,entered,exited,reason
      CAR,1,S2,S3,2027-01-04T08:03:00+00:00,2027-01-04T08:03:00+00:00,no_route
      CAR,1,S3,S2,2027-01-04T08:03:00+00:00,2027-01-04T08:03:10+00:00,overlap

      """

    expect road.run([seen], "--report review")
      == rated(for_review, "1 vehicle, 7.00 charged, 2 gaps")
  })
}

test "an overlap uses none of the cap, and the next trip pays for its link" with scenarios {
  with_tool(() => {
    road = Road { ..close_gantries, cap: "10.00" }
    seen = b_is_ahead + "CAR,A,2027-01-04T17:00:00Z\nCAR,D,2027-01-04T17:06:00Z\n"

    by_trip = """
      vehicle,trip,from,to,entered,exited,inferred_links,review_gaps,price,cap_discount,charged
      CAR,1,A,D,2027-01-04T08:00:00+00:00,2027-01-04T08:06:00+00:00,3,2,7.00,0.00,7.00
      CAR,2,A,D,2027-01-04T17:00:00+00:00,2027-01-04T17:06:00+00:00,3,0,7.00,4.00,3.00

      """

    expect road.run([seen], "--report trips") == rated(by_trip, "1 vehicle, 10.00 charged, 2 gaps")
  })
}

test "an observed link is charged in place of an earlier inferred one" with scenarios {
  with_tool(() => {
    road = Road { links: close_gantries.links + "D,E,60,2.00\n" }
    seen = """
      CAR,A,2027-01-04T08:00:00Z
      CAR,D,2027-01-04T08:04:30Z
      CAR,B,2027-01-04T08:04:40Z
      CAR,C,2027-01-04T08:05:00Z
      CAR,E,2027-01-04T08:10:00Z
      """

    itemized = """
      vehicle,trip,day,from,to,entered,exited,kind,reason,price,cap_discount,charged
      CAR,1,2027-01-04,A,B,2027-01-04T08:00:00+00:00,2027-01-04T08:02:00+00:00,inferred,,1.00,0.00,1.00
      CAR,1,2027-01-04,B,C,2027-01-04T08:02:00+00:00,2027-01-04T08:02:10+00:00,review,overlap,0.00,0.00,0.00
      CAR,1,2027-01-04,C,D,2027-01-04T08:02:10+00:00,2027-01-04T08:04:30+00:00,inferred,,1.00,0.00,1.00
      CAR,1,2027-01-04,D,B,2027-01-04T08:04:30+00:00,2027-01-04T08:04:40+00:00,review,no_route,0.00,0.00,0.00
      CAR,1,2027-01-04,B,C,2027-01-04T08:04:40+00:00,2027-01-04T08:05:00+00:00,observed,,5.00,0.00,5.00
      CAR,1,2027-01-04,C,D,2027-01-04T08:05:00+00:00,2027-01-04T08:07:00+00:00,review,overlap,0.00,0.00,0.00
      CAR,1,2027-01-04,D,E,2027-01-04T08:07:00+00:00,2027-01-04T08:10:00+00:00,inferred,,2.00,0.00,2.00

      """

    expect road.run([seen]) == rated(itemized, "1 vehicle, 9.00 charged, 3 gaps")
  })
}

test "an overlap is found across midnight and an unknown gantry" with scenarios {
  with_tool(() => {
    seen = """
      CAR,A,2027-01-04T23:57:00Z
      CAR,C,2027-01-05T00:00:00Z
      CAR,X,2027-01-05T00:00:02Z
      CAR,B,2027-01-05T00:00:05Z
      CAR,D,2027-01-05T00:03:00Z
      """

    by_day = """
      vehicle,day,cap,inferred_links,review_gaps,price,cap_discount,charged
      CAR,2027-01-04,50.00,2,0,6.00,0.00,6.00
      CAR,2027-01-05,50.00,1,3,1.00,0.00,1.00

      """

    expect close_gantries.run([seen], "--report days")
      == rated(by_day, "1 vehicle, 7.00 charged, 3 gaps")
  })
}

test "a second drive after a gap is charged if it's observed, but not if inferred" with scenarios {
  with_tool(() => {
    seen = """
      CAR,A,2027-01-04T08:00:00Z
      CAR,B,2027-01-04T08:03:00Z
      CAR,A,2027-01-04T08:15:00Z
      CAR,B,2027-01-04T08:18:00Z
      VAN,A,2027-01-04T08:00:00Z
      VAN,B,2027-01-04T08:03:00Z
      VAN,A,2027-01-04T08:15:00Z
      VAN,C,2027-01-04T08:18:00Z
      """

    itemized = """
      vehicle,trip,day,from,to,entered,exited,kind,reason,price,cap_discount,charged
      CAR,1,2027-01-04,A,B,2027-01-04T08:00:00+00:00,2027-01-04T08:03:00+00:00,observed,,1.00,0.00,1.00
      CAR,1,2027-01-04,B,A,2027-01-04T08:03:00+00:00,2027-01-04T08:15:00+00:00,review,no_route,0.00,0.00,0.00
      CAR,1,2027-01-04,A,B,2027-01-04T08:15:00+00:00,2027-01-04T08:18:00+00:00,observed,,1.00,0.00,1.00
      VAN,1,2027-01-04,A,B,2027-01-04T08:00:00+00:00,2027-01-04T08:03:00+00:00,observed,,1.00,0.00,1.00
      VAN,1,2027-01-04,B,A,2027-01-04T08:03:00+00:00,2027-01-04T08:15:00+00:00,review,no_route,0.00,0.00,0.00
      VAN,1,2027-01-04,A,B,2027-01-04T08:15:00+00:00,2027-01-04T08:17:00+00:00,review,overlap,0.00,0.00,0.00
      VAN,1,2027-01-04,B,C,2027-01-04T08:17:00+00:00,2027-01-04T08:18:00+00:00,inferred,,5.00,0.00,5.00

      """

    expect close_gantries.run([seen]) == rated(itemized, "2 vehicles, 8.00 charged, 3 gaps")
  })
}

test "every lap of a ring road is charged" with scenarios {
  with_tool(() => {
    road = Road { links: "A,B,120,1.00\nB,C,120,2.00\nC,A,120,4.00\n" }
    seen = """
      CAR,A,2027-01-04T08:00:00Z
      CAR,C,2027-01-04T08:05:00Z
      CAR,A,2027-01-04T08:08:00Z
      CAR,C,2027-01-04T08:13:00Z
      """

    itemized = """
      vehicle,trip,day,from,to,entered,exited,kind,reason,price,cap_discount,charged
      CAR,1,2027-01-04,A,B,2027-01-04T08:00:00+00:00,2027-01-04T08:02:00+00:00,inferred,,1.00,0.00,1.00
      CAR,1,2027-01-04,B,C,2027-01-04T08:02:00+00:00,2027-01-04T08:05:00+00:00,inferred,,2.00,0.00,2.00
      CAR,1,2027-01-04,C,A,2027-01-04T08:05:00+00:00,2027-01-04T08:08:00+00:00,observed,,4.00,0.00,4.00
      CAR,1,2027-01-04,A,B,2027-01-04T08:08:00+00:00,2027-01-04T08:10:00+00:00,inferred,,1.00,0.00,1.00
      CAR,1,2027-01-04,B,C,2027-01-04T08:10:00+00:00,2027-01-04T08:13:00+00:00,inferred,,2.00,0.00,2.00

      """

    expect road.run([seen]) == rated(itemized, "1 vehicle, 10.00 charged, 0 gaps")
  })
}

test "no passages give an empty bill" with scenarios {
  with_tool(() => {
    write_file("none.csv", "vehicle,gantry,time\n")
    expect run_command("{oslo_options} none.csv --report review")
      == rated("vehicle,trip,from,to,entered,exited,reason\n", "0 vehicles, 0.00 charged, 0 gaps")
  })
}

test "by default a trip ends after 30 minutes, and a reread is within a minute" with scenarios {
  with_tool(() => {
    write_file(
      "edges.csv",
      """
        vehicle,gantry,time
        PAUSE1,SOUTH,2027-01-04T08:00:00Z
        PAUSE1,PORT,2027-01-04T08:33:00Z
        PAUSE2,SOUTH,2027-01-04T08:00:00Z
        PAUSE2,PORT,2027-01-04T08:33:00.000001Z
        READ1,PORT,2027-01-04T08:00:00Z
        READ1,PORT,2027-01-04T08:01:00Z
        READ2,PORT,2027-01-04T08:00:00Z
        READ2,PORT,2027-01-04T08:01:00.5Z
        """,
    )

    expect run_command("{oslo_options} edges.csv").stdout.lines()[1..] == [
      "PAUSE1,1,2027-01-04,SOUTH,PORT,2027-01-04T09:00:00+01:00,2027-01-04T09:33:00+01:00,observed,,2.00,0.00,2.00",
      "PAUSE2,1,2027-01-04,SOUTH,SOUTH,2027-01-04T09:00:00+01:00,2027-01-04T09:00:00+01:00,lone,,0.00,0.00,0.00",
      "PAUSE2,2,2027-01-04,PORT,PORT,2027-01-04T09:33:00.000001+01:00,2027-01-04T09:33:00.000001+01:00,lone,,0.00,0.00,0.00",
      "READ1,1,2027-01-04,PORT,PORT,2027-01-04T09:00:00+01:00,2027-01-04T09:00:00+01:00,lone,,0.00,0.00,0.00",
      "READ2,1,2027-01-04,PORT,PORT,2027-01-04T09:00:00+01:00,2027-01-04T09:01:00.500+01:00,review,same_gantry,0.00,0.00,0.00",
    ]
  })
}

test "the pause and the reread window can be set" with scenarios {
  with_tool(() => {
    expect run_command("{oslo_options} monday.csv --pause 10h").stdout
      .contains("CAR2,1,2027-01-04,SOUTH,PORT")
    expect run_command("{oslo_options} monday.csv --reread-window 1s").stdout
      .contains("same_gantry")
  })
}

test "a plate has one bill and one cap, whether its accent is one character or two" with scenarios {
  with_tool(() => {
    (one, two) = ("\u{d6}L", "o\u{308}l")
    write_file("caps.csv", "vehicle,cap\n*,8\n{two},1.50\n")
    write_file(
      "odd.csv",
      "vehicle,gantry,time\n"
        + [one, two]
          .map(plate => "{plate},SOUTH,2027-01-04T08:00:00Z\n{plate},PORT,2027-01-04T08:04:00Z\n")
          .join(""),
    )

    expect run_command("{oslo_options} odd.csv --report days").stdout.lines()[1..]
      == ["{one},2027-01-04,1.50,0,0,2.00,0.50,1.50"]
  })
}

test "a plate keeps its cap if it's pasted with a no-break space or an invisible mark"
    with scenarios {
  with_tool(() => {
    pasted = each("AB\u{a0}12", "AB 12\u{200b}", "\u{202a}AB 12\u{202c}")
    write_file("caps.csv", "vehicle,cap\n*,8\n{pasted},1.50\n")
    write_file(
      "odd.csv",
      "vehicle,gantry,time\nAB 12,SOUTH,2027-01-04T08:00:00Z\nAB 12,PORT,2027-01-04T08:04:00Z\n",
    )

    expect run_command("{oslo_options} odd.csv --report days").stdout.lines()[1..]
      == ["AB 12,2027-01-04,1.50,0,0,2.00,0.50,1.50"]
  })
}

test "a name can't run as a spreadsheet's formula" with scenarios {
  with_tool(() => {
    write_file("odd.csv", "vehicle,gantry,time\n=1+1,PORT,2027-01-04T08:00:00Z\n")
    expect run_command("{oslo_options} odd.csv").stdout.contains("'=1+1")
  })
}

test "a comma or a quote in a name doesn't shift the columns" with scenarios {
  with_tool(() => {
    write_file("odd.csv", "vehicle,gantry,time\n\"A,\"\"1\",PORT,2027-01-04T08:00:00Z\n")
    expect run_command("{oslo_options} odd.csv --report days").stdout.lines()[1..]
      == [`"A,""1",2027-01-04,8.00,0,0,0.00,0.00,0.00`]
  })
}

test "bad input prints no bill, and says where it is" with scenarios {
  with_tool(() => {
    write_file("bad.csv", "vehicle,gantry,time\nCAR1,,2027-01-04T08:00:00Z\n")
    expect run_command("{oslo_options} monday.csv bad.csv")
      == refused(1, "bad.csv:2: gantry is empty")
    expect run_command("{oslo_options} caps.csv")
      == refused(1, "caps.csv: there's no column called gantry")

    expect run_command("{oslo_options} x.csv") == refused(2, "x.csv: no such file or folder")
  })
}

test "a row that isn't UTF-8 is invalid data, and the message gives its line" with scenarios {
  with_tool(() => {
    (name, good) = each(
      ("late.csv", "vehicle,gantry,time\r\nÖL,PORT,2027-01-04T08:00:00Z\r\n"),
      ("caps.csv", "vehicle,cap\n*,8\n"),
      ("caps.csv", "vehicle,cap\r*,8\r"),
      ("network.csv", "from,to,min_seconds,prices\n\n"),
    )

    latin_1: [u8; 2] = [0xd6, 'L']
    write_file(name, concat([good, latin_1, each("", ",1\nCAR,2\n")]))
    expect run_command("{oslo_options} late.csv")
      == refused(1, "{name}:3: this line isn't UTF-8 text")
  })
}

test "a wrong command line exits with 2" with scenarios {
  with_tool(() => {
    result = run_command(
      each(
        "{oslo_options}",
        "{oslo_options} monday.csv --pause=-1s",
        "{oslo_options} monday.csv --caps caps.csv",
        "--network network.csv --caps caps.csv monday.csv",
        "--network network.csv --caps caps.csv --zone Mars monday.csv",
      )
    )

    expect result.exit_code == 2 and result.stdout == ""
  })
}

test "a reader that goes away ends the tool with 141" with scenarios {
  with_tool(() => {
    process = start_command("{oslo_options} monday.csv")
    process.close_output()
    expect process.wait_for_exit(1m) == 141
  })
}

// The road and the passages that most of the tests of adjustments use.
const detour = Road {
  links: "A,B,120,2.00\nB,C,120,3.00\nA,X,120,0.50\nX,C,120,0.50\nC,D,120,0.40\n",
  cap: "8.00",
  zone: "Europe/Oslo",
}

const on_time = """
  CAR1,A,2027-01-04T08:00:00+01:00
  CAR1,B,2027-01-04T08:03:00+01:00
  CAR1,C,2027-01-04T08:06:00+01:00
  CAR1,A,2027-01-04T17:00:00+01:00
  CAR1,C,2027-01-04T17:06:00+01:00
  CAR2,A,2027-01-04T08:00:00+01:00
  CAR2,C,2027-01-04T08:06:00+01:00
  CAR4,A,2027-01-04T09:00:00+01:00
  CAR4,C,2027-01-04T09:05:00+01:00
  """

const came_late = """
  CAR1,B,2027-01-04T17:03:00+01:00
  CAR2,X,2027-01-04T08:03:00+01:00
  CAR3,C,2027-01-04T10:00:00+01:00
  CAR3,D,2027-01-04T10:03:00+01:00
  CAR4,X,2027-01-04T09:01:00+01:00
  """

const days_sent = """
  vehicle,day,cap,inferred_links,review_gaps,price,cap_discount,charged
  CAR1,2027-01-04,8.00,2,0,6.00,0.00,6.00
  CAR2,2027-01-04,8.00,2,0,1.00,0.00,1.00
  CAR4,2027-01-04,8.00,2,0,1.00,0.00,1.00

  """

const first_round = """
  vehicle,day,billed,due,status,charged
  CAR1,2027-01-04,6.00,8.00,debit,2.00
  CAR3,2027-01-04,0.00,0.40,debit,0.40
  CAR4,2027-01-04,1.00,0.50,credit,-0.50

  """

test "the example's two rounds of late passages, as in README.md" with scenarios {
  with_tool(() => {
    write_file("sent.csv", run_command("{oslo_options} --report days monday.csv").stdout)
    command = "{oslo_options} --report adjustments --billed sent.csv monday.csv late.csv"
    first = run_command(command)
    expect first == adjusted(
      [
        "CAR1,2027-01-04,7.50,8.00,debit,0.50", "VAN7,2027-01-04,0.00,2.25,debit,2.25",
        "VAN7,2027-01-05,0.00,2.00,debit,2.00",
      ],
      "4.75 debited, 0.00 credited, 0.00 held, 1 gap",
    )

    write_file("round1.csv", first.stdout)
    expect run_command("{command} later.csv --billed round1.csv --min-debit 2.50") == adjusted(
      [
        "CAR2,2027-01-04,0.00,2.00,held,0.00", "VAN7,2027-01-04,2.25,2.00,credit,-0.25",
        "VAN7,2027-01-05,2.00,3.50,debit,1.50",
      ],
      "1.50 debited, 0.25 credited, 2.00 held, 1 gap",
    )
  })
}

test "late passages are debited up to the cap, or credited" with scenarios {
  with_tool(() => {
    expect detour.adjust(days_sent, [on_time, came_late])
      == rated(first_round, "2.40 debited, 0.50 credited, 0.00 held, 1 gap")

    write_file("adjusted.csv", first_round)
    expect detour.adjust(days_sent, [on_time, came_late], "--billed adjusted.csv")
      == adjusted([], "0.00 debited, 0.00 credited, 0.00 held, 1 gap")
  })
}

test "a second round is set against the items that were sent and the first round" with scenarios {
  with_tool(() => {
    sent = detour.run([on_time], "--report items").stdout
    write_file("adjusted.csv", first_round)
    later = "CAR1,D,2027-01-04T17:09:00+01:00\nCAR2,D,2027-01-04T08:09:00+01:00"
    expect detour.adjust(sent, [on_time, came_late, later], "--billed adjusted.csv") == adjusted(
      ["CAR2,2027-01-04,1.00,1.40,debit,0.40"],
      "0.40 debited, 0.00 credited, 0.00 held, 1 gap",
    )
  })
}

test "a day that was billed past its cap, and a misread plate, are credited" with scenarios {
  with_tool(() => {
    morning = """
      CAR1,A,2027-01-04T08:00:00+01:00
      CAR1,B,2027-01-04T08:03:00+01:00
      CAR1,C,2027-01-04T08:06:00+01:00
      =1,C,2027-01-04T08:00:00+01:00
      =1,D,2027-01-04T08:03:00+01:00
      """

    evening = """
      CAR1,A,2027-01-04T17:00:00+01:00
      CAR1,B,2027-01-04T17:03:00+01:00
      CAR1,C,2027-01-04T17:06:00+01:00
      """

    sent = """
      charged,day,vehicle
      0.40,2027-01-04,'=1
      5.00,2027-01-04,car1
      5.00,2027-01-04,car1
      3.00,2027-01-04,CARI
      """

    expect detour.adjust(sent, [morning, evening]) == adjusted(
      ["CAR1,2027-01-04,10.00,8.00,credit,-2.00", "CARI,2027-01-04,3.00,0.00,credit,-3.00"],
      "0.00 debited, 5.00 credited, 0.00 held, 0 gaps",
    )
  })
}

test "an adjustment's name is protected and quoted as in the other reports" with scenarios {
  with_tool(() => {
    sent = "vehicle,day,charged\n'=1,2027-01-04,1\n\"A,1\",2027-01-04,2\nB-1,2027-01-04,3\n"
    expect detour.adjust(sent, [on_time]).stdout.lines()[1..4] == [
      `"'=1","2027-01-04","1.00","0.00","credit","-1.00"`,
      `"A,1",2027-01-04,2.00,0.00,credit,-2.00`,
      `B-1,2027-01-04,3.00,0.00,credit,-3.00`,
    ]
  })
}

test "every name that a report prints is read back as the same vehicle" (seed: u32) with scenarios {
  with_tool(() => {
    var rng = random.new(seed), seen = ""
    pieces = ["'", "=", "-", "+", "@", ";", ",", `""`, " A", "1", "e", "true", "ß", "\u{ff1d}"]
    for _ in 0..20 {
      name = List.filled_by(1 + rng.below(4), _ => pieces[rng.below(pieces.size)]).join("")
      seen.add("\"{name}\",C,2027-01-04T08:00:00Z\n\"{name}\",D,2027-01-04T08:03:00Z\n")
    }

    unbilled = detour.adjust("vehicle,day,charged\n", [seen]).stdout
    for sent in [
      unbilled,
      detour.run([seen], "--report days").stdout,
      detour.run([seen], "--report items").stdout,
    ] {
      expect detour.adjust(sent, [seen])
        == adjusted([], "0.00 debited, 0.00 credited, 0.00 held, 0 gaps")
    }
  })
}

test "adjustments follow the days report, even if the clocks go back over midnight" with scenarios {
  with_tool(() => {
    road = Road { ..detour, zone: "America/St_Johns" }
    seen = """
      CAR,C,2010-11-07T00:00:30-02:30
      CAR,D,2010-11-06T23:03:00-03:30
      CAR,A,2010-11-06T23:50:00-03:30
      CAR,X,2010-11-06T23:53:00-03:30
      VAN,A,2010-11-05T12:00:00Z
      VAN,A,2010-11-08T12:00:00Z
      """

    expect road.run([seen], "--report days").stdout.lines()[1..3].map(line => line[..14])
      == ["CAR,2010-11-07", "CAR,2010-11-06"]

    sent = "vehicle,day,charged\nCAR,2010-11-08,1\nCAR,2010-11-05,2\n"
    expect road.adjust(sent, [seen]) == adjusted(
      [
        "CAR,2010-11-05,2.00,0.00,credit,-2.00",
        "CAR,2010-11-07,0.00,0.40,debit,0.40",
        "CAR,2010-11-06,0.00,0.50,debit,0.50",
        "CAR,2010-11-08,1.00,0.00,credit,-1.00",
      ],
      "0.90 debited, 3.00 credited, 0.00 held, 0 gaps",
    )
  })
}

test "a billed file that's invalid or missing prints no adjustments" with scenarios {
  with_tool(() => {
    expect detour.adjust("vehicle,day,charged\nCAR1,2027-01-04,6.005\n", [on_time])
      == refused(1, "sent.csv:2: charged has to be an amount in whole cents, as in 8.00 or -1.50")
    expect detour.adjust(trips, [on_time]) == refused(1, "sent.csv: there's no column called day")
    expect detour.adjust("{days_sent}VAN,2027-01-04,,,,,,92233720368547758.07\n", [on_time])
      == refused(1, "the billed amounts are too large to add up")
    expect detour.adjust(days_sent, [on_time], "--billed x.csv")
      == refused(2, "x.csv: no such file or folder")
  })
}

test "a billed file that's copied or given twice is refused" with scenarios {
  with_tool(() => {
    write_file("copy.csv", days_sent)
    write_file("adjusted.csv", first_round)
    first = each("copy.csv", "sent.csv")
    expect detour.adjust(days_sent, [on_time], "--billed {first} --billed adjusted.csv")
      == doubled(first, "sent.csv")
  })
}

test "billed files may be the same if all their rows are 0.00, or if a byte differs"
    with scenarios {
  with_tool(() => {
    header = "vehicle,day,charged\n"
    nothing = adjusted([], "0.00 debited, 0.00 credited, 0.00 held, 0 gaps")
    expect detour.adjust(header + each("", "CAR,2027-01-04,0.00\n"), [""], "--billed sent.csv")
      == nothing
    expect detour.adjust("{header}CAR,2027-01-04,1\nCAR,2027-01-04,-1\n", [""], "--billed sent.csv")
      == doubled("sent.csv", "sent.csv")

    half = "{header}CAR,2027-01-04,0.20\n"
    write_file("other.csv", each("{half}\n", "\u{feff}{half}"))
    expect detour.adjust(
      half,
      ["CAR,C,2027-01-04T08:00:00Z\nCAR,D,2027-01-04T08:03:00Z"],
      "--billed other.csv",
    ) == nothing
  })
}

test "a credit without the bill that it corrects is refused" with scenarios {
  with_tool(() => {
    expect detour.adjust(first_round, [on_time, came_late])
      == refused(1, "CAR4 was billed less than zero for 2027-01-04, so a bill may be missing")
  })
}

test "a day that was billed is refused if none of its passages were given" with scenarios {
  with_tool(() => {
    // These are on Monday in UTC, but not by the road's clocks.
    tuesday = "CAR1,A,2027-01-05T00:10:00+01:00\nCAR1,B,2027-01-05T00:13:00+01:00"
    expect detour.adjust("{days_sent}CAR1,2027-01-05,8.00,0,0,2.00,0.00,2.00\n", [tuesday])
      == refused(1, "2027-01-04 was billed but has no passages, so a file of them may be missing")
  })
}

test "any passage or item shows that its day was given" with scenarios {
  with_tool(() => {
    road = Road { ..detour, zone: "UTC" }

    // The 5th has only the end of a link, only a reread, or only an inferred link.
    seen = each(
      "CAR,C,2027-01-04T23:59:00Z\nCAR,D,2027-01-05T00:02:00Z",
      "CAR,C,2027-01-04T23:59:59Z\nCAR,C,2027-01-05T00:00:00Z",
      "CAR,A,2027-01-04T23:59:00Z\nCAR,C,2027-01-06T00:00:00Z",
    )

    result = road.adjust("vehicle,day,charged\nVAN,2027-01-05,1\n", [seen], "--pause 48h")
    expect result.exit_code == 0
      and result.stdout.ends_with("VAN,2027-01-05,1.00,0.00,credit,-1.00\n")
  })
}

test "the adjustments report and its options need each other" with scenarios {
  with_tool(() => {
    write_file("sent.csv", days_sent)
    other = each("", "--report items", "--report trips", "--report days", "--report review")
    options = each(
      "--report adjustments",
      "{other} --billed sent.csv",
      "{other} --min-debit 0.00",
      "{other} --since 2027-01-04",
    )
    result = detour.run([on_time], options)
    expect result.exit_code == 2
      and result.stdout == ""
      and result.stderr.contains("--report adjustments")
  })
}

test "a vehicle's debits are held if it has no credit, and they add up to too little"
    with scenarios {
  with_tool(() => {
    night = "CAR1,A,2027-01-04T23:57:00+01:00\nCAR1,C,2027-01-05T00:04:00+01:00"
    late = """
      CAR1,X,2027-01-05T00:01:00+01:00
      CAR2,C,2027-01-04T10:00:00+01:00
      CAR2,D,2027-01-04T10:03:00+01:00
      CAR2,C,2027-01-05T10:00:00+01:00
      CAR2,D,2027-01-05T10:03:00+01:00
      CAR3,A,2027-01-05T10:00:00+01:00
      CAR3,X,2027-01-05T10:03:00+01:00
      """

    sent = detour.run([night], "--report days").stdout
    result = detour.adjust(sent, [night, late], "--min-debit 0.80")
    expect result == adjusted(
      [
        "CAR1,2027-01-04,1.00,0.50,credit,-0.50",
        "CAR1,2027-01-05,0.00,0.50,debit,0.50",
        "CAR2,2027-01-04,0.00,0.40,debit,0.40",
        "CAR2,2027-01-05,0.00,0.40,debit,0.40",
        "CAR3,2027-01-05,0.00,0.50,held,0.00",
      ],
      "1.30 debited, 0.50 credited, 0.50 held, 0 gaps",
    )

    // What was held comes up again, and is charged once there's enough.
    write_file("adjusted.csv", result.stdout)
    options = "--min-debit 0.80 --billed adjusted.csv"
    expect detour.adjust(sent, [night, late], options) == adjusted(
      ["CAR3,2027-01-05,0.00,0.50,held,0.00"],
      "0.00 debited, 0.00 credited, 0.50 held, 0 gaps",
    )
    expect detour.adjust(sent, [night, late, "CAR3,C,2027-01-05T10:06:00+01:00"], options)
      == adjusted(
        ["CAR3,2027-01-05,0.00,1.00,debit,1.00"],
        "1.00 debited, 0.00 credited, 0.00 held, 0 gaps",
      )
  })
}

test "days before --since are rated, but aren't compared, refused or counted" with scenarios {
  with_tool(() => {
    seen = """
      CAR1,A,2027-01-04T23:59:00+01:00
      CAR1,C,2027-01-05T00:06:00+01:00
      CAR2,C,2027-01-04T10:00:00+01:00
      CAR2,D,2027-01-04T10:03:00+01:00
      CAR2,C,2027-01-05T10:00:00+01:00
      CAR2,D,2027-01-05T10:03:00+01:00
      CAR3,A,2027-01-04T12:00:00+01:00
      CAR3,B,2027-01-04T12:01:00+01:00
      CAR4,A,2027-01-05T12:00:00+01:00
      CAR4,B,2027-01-05T12:03:00+01:00
      """

    sent =
      "vehicle,day,charged\nCAR1,2027-01-02,4.00\nCAR2,2027-01-03,-1.00\nCAR4,2027-01-05,1.25\n"
    expect detour.adjust(sent, [seen], "--since 2027-01-05 --min-debit 0.60") == adjusted(
      [
        "CAR1,2027-01-05,0.00,0.50,held,0.00",
        "CAR2,2027-01-05,0.00,0.40,held,0.00",
        "CAR4,2027-01-05,1.25,2.00,debit,0.75",
      ],
      "0.75 debited, 0.00 credited, 0.90 held, 0 gaps",
    )
  })
}

test "billed rows before --since may be doubled, but have to be valid" with scenarios {
  with_tool(() => {
    expect detour.adjust(days_sent, [on_time], "--billed sent.csv --since 2027-01-05")
      == adjusted([], "0.00 debited, 0.00 credited, 0.00 held, 0 gaps")
    expect detour.adjust(days_sent, [on_time], "--billed sent.csv --since 2027-01-04")
      == doubled("sent.csv", "sent.csv")
    expect detour.adjust(
      "vehicle,day,charged\nCAR1,2027-01-04,6.005\n",
      [on_time],
      "--since 2027-01-05",
    ) == refused(1, "sent.csv:2: charged has to be an amount in whole cents, as in 8.00 or -1.50")
  })
}

test "a bad value for an option of adjustments exits with 2" with scenarios {
  with_tool(() => {
    (option, value) = each(
      ("--min-debit", "-0.01"),
      ("--min-debit", "0.005"),
      ("--min-debit", "few"),
      ("--since", "2027-02-30"),
      ("--since", "2027-1-4"),
      ("--since", "monday"),
    )
    result = detour.adjust(days_sent, [on_time], "{option}{each(" ", "=")}{value}")
    expect result.exit_code == 2 and result.stdout == "" and result.stderr.contains(option)
  })
}

test "adjustments are the model's, and once they're sent only what was held is left" (seed: u32)
    with scenarios {
  with_tool(() => {
    var rng = random.new(seed)
    for clocks in Clocks.all {
      world = model.random_world(edit rng, clocks)
      if world.roads.is_empty() { continue }  // The command refuses a network with no links.
      traffic = bill_model.random_traffic(edit rng, world)
      round = traffic.random_round(edit rng)
      write_file("sent.csv", round.billed_file())
      command = write_traffic(traffic, edit rng)
        + " --report adjustments --billed sent.csv {round.options()}"

      (stdout, stderr) = traffic.expected_adjustments(round)
      expect run_command(command)
        == CommandResult { exit_code: if stdout == "" { 1 } else { 0 }, stdout, stderr }
      if stdout == "" { continue }

      write_file("adjusted.csv", stdout)
      again = run_command("{command} --billed adjusted.csv")
      expect again.exit_code == 0
        and again.stderr.starts_with("gantry: 0.00 debited, 0.00 credited")
      expect again.stdout.lines()[1..] == stdout.lines().filter(line => line.contains(",held,"))
    }
  })
}

const free_last_link = Road {
  links: "A,B,120,2.00\nB,C,120,3.00\nC,D,120,0.00\n",
  zone: "Europe/Oslo",
}

const two_trips = """
  CAR1,A,2027-01-04T08:00:00+01:00
  CAR1,B,2027-01-04T08:03:00+01:00
  CAR1,C,2027-01-04T08:06:00+01:00
  CAR1,A,2027-01-04T17:00:00+01:00
  CAR1,C,2027-01-04T17:06:00+01:00
  CAR1,A,2027-01-04T08:00:00+01:00

  """

test "a fee is each trip's first item, and counts in its total" with scenarios {
  with_tool(() => {
    itemized = """
      vehicle,trip,day,from,to,entered,exited,kind,reason,price,cap_discount,charged
      CAR1,1,2027-01-04,A,A,2027-01-04T08:00:00+01:00,2027-01-04T08:00:00+01:00,fee,,0.75,0.00,0.75
      CAR1,1,2027-01-04,A,B,2027-01-04T08:00:00+01:00,2027-01-04T08:03:00+01:00,observed,,2.00,0.00,2.00
      CAR1,1,2027-01-04,B,C,2027-01-04T08:03:00+01:00,2027-01-04T08:06:00+01:00,observed,,3.00,0.00,3.00
      CAR1,2,2027-01-04,A,A,2027-01-04T17:00:00+01:00,2027-01-04T17:00:00+01:00,fee,,0.75,0.00,0.75
      CAR1,2,2027-01-04,A,B,2027-01-04T17:00:00+01:00,2027-01-04T17:02:00+01:00,inferred,,2.00,0.00,2.00
      CAR1,2,2027-01-04,B,C,2027-01-04T17:02:00+01:00,2027-01-04T17:06:00+01:00,inferred,,3.00,0.00,3.00

      """

    by_trip = """
      vehicle,trip,from,to,entered,exited,inferred_links,review_gaps,price,cap_discount,charged
      CAR1,1,A,C,2027-01-04T08:00:00+01:00,2027-01-04T08:06:00+01:00,0,0,5.75,0.00,5.75
      CAR1,2,A,C,2027-01-04T17:00:00+01:00,2027-01-04T17:06:00+01:00,2,0,5.75,0.00,5.75

      """

    in_all = "1 vehicle, 11.50 charged, 0 gaps"
    expect free_last_link.run([two_trips], "--trip-fee 0.75 --report items")
      == rated(itemized, in_all)
    expect free_last_link.run([two_trips], "--trip-fee 0.75 --report trips")
      == rated(by_trip, in_all)
  })
}

test "a free link pays the fee, but a lone sighting or a gap doesn't" with scenarios {
  with_tool(() => {
    seen = """
      FREE,C,2027-01-04T08:00:00+01:00
      FREE,D,2027-01-04T08:03:00+01:00
      GAPS,A,2027-01-04T08:00:00+01:00
      GAPS,C,2027-01-04T08:01:00+01:00
      LATE,Z,2027-01-04T08:00:00+01:00
      LATE,A,2027-01-04T08:03:00+01:00
      LATE,B,2027-01-04T08:06:00+01:00
      LONE,A,2027-01-04T08:00:00+01:00

      """

    itemized = """
      vehicle,trip,day,from,to,entered,exited,kind,reason,price,cap_discount,charged
      FREE,1,2027-01-04,C,C,2027-01-04T08:00:00+01:00,2027-01-04T08:00:00+01:00,fee,,0.75,0.00,0.75
      FREE,1,2027-01-04,C,D,2027-01-04T08:00:00+01:00,2027-01-04T08:03:00+01:00,observed,,0.00,0.00,0.00
      GAPS,1,2027-01-04,A,C,2027-01-04T08:00:00+01:00,2027-01-04T08:01:00+01:00,review,too_fast,0.00,0.00,0.00
      LATE,1,2027-01-04,Z,Z,2027-01-04T08:00:00+01:00,2027-01-04T08:00:00+01:00,fee,,0.75,0.00,0.75
      LATE,1,2027-01-04,Z,A,2027-01-04T08:00:00+01:00,2027-01-04T08:03:00+01:00,review,unknown_gantry,0.00,0.00,0.00
      LATE,1,2027-01-04,A,B,2027-01-04T08:03:00+01:00,2027-01-04T08:06:00+01:00,observed,,2.00,0.00,2.00
      LONE,1,2027-01-04,A,A,2027-01-04T08:00:00+01:00,2027-01-04T08:00:00+01:00,lone,,0.00,0.00,0.00

      """

    expect free_last_link.run([seen], "--trip-fee 0.75")
      == rated(itemized, "4 vehicles, 3.50 charged, 2 gaps")
  })
}

test "a trip in two parts pays one fee, which isn't for review" with scenarios {
  with_tool(() => {
    seen = """
      CAR1,A,2027-01-04T08:00:00+01:00
      CAR1,C,2027-01-04T08:05:00+01:00
      CAR1,B,2027-01-04T08:06:00+01:00
      CAR1,D,2027-01-04T08:12:00+01:00

      """

    itemized = """
      vehicle,trip,day,from,to,entered,exited,kind,reason,price,cap_discount,charged
      CAR1,1,2027-01-04,A,A,2027-01-04T08:00:00+01:00,2027-01-04T08:00:00+01:00,fee,,1.25,0.00,1.25
      CAR1,1,2027-01-04,A,B,2027-01-04T08:00:00+01:00,2027-01-04T08:02:00+01:00,inferred,,2.00,0.00,2.00
      CAR1,1,2027-01-04,B,C,2027-01-04T08:02:00+01:00,2027-01-04T08:05:00+01:00,inferred,,3.00,0.00,3.00
      CAR1,1,2027-01-04,C,B,2027-01-04T08:05:00+01:00,2027-01-04T08:06:00+01:00,review,no_route,0.00,0.00,0.00
      CAR1,1,2027-01-04,B,C,2027-01-04T08:06:00+01:00,2027-01-04T08:08:00+01:00,review,overlap,0.00,0.00,0.00
      CAR1,1,2027-01-04,C,D,2027-01-04T08:08:00+01:00,2027-01-04T08:12:00+01:00,inferred,,0.00,0.00,0.00

      """

    expect free_last_link.run([seen], "--trip-fee 1.25")
      == rated(itemized, "1 vehicle, 6.25 charged, 2 gaps")
    expect free_last_link.run([seen], "--trip-fee 1.25 --report review").stdout
      == free_last_link.run([seen], "--trip-fee 0 --report review").stdout
  })
}

test "a fee counts toward the day when its trip began" with scenarios {
  with_tool(() => {
    seen = """
      CAR1,A,2027-01-04T23:58:00+01:00
      CAR1,B,2027-01-05T00:01:00+01:00
      CAR1,C,2027-01-05T00:04:00+01:00
      CAR2,A,2027-01-05T00:10:00+01:00
      CAR2,B,2027-01-05T00:13:00+01:00

      """

    by_day = """
      vehicle,day,cap,inferred_links,review_gaps,price,cap_discount,charged
      CAR1,2027-01-04,50.00,0,0,2.75,0.00,2.75
      CAR1,2027-01-05,50.00,0,0,3.00,0.00,3.00
      CAR2,2027-01-05,50.00,0,0,2.75,0.00,2.75

      """

    expect free_last_link.run([seen], "--trip-fee 0.75 --report days")
      == rated(by_day, "2 vehicles, 8.50 charged, 0 gaps")
  })
}

test "a fee uses the cap first, and is free once the cap is reached" with scenarios {
  with_tool(() => {
    (cap, charges) = each(
      ("0.00", "0.00 0.00 0.00 0.00 0.00 0.00"),
      ("0.50", "0.50 0.00 0.00 0.00 0.00 0.00"),
      ("5.00", "0.75 2.00 2.25 0.00 0.00 0.00"),
      ("6.00", "0.75 2.00 3.00 0.25 0.00 0.00"),
    )
    result = Road { ..free_last_link, cap }.run([two_trips], "--trip-fee 0.75")
    expect result.stdout.lines()[1..].map(line => line.cut_last(',').1 else "").join(" ") == charges
    expect result.stdout.count(",fee,,0.75,") == 2
    expect result.stderr == "gantry: 1 vehicle, {cap} charged, 0 gaps for review\n"
  })
}

test "late passages that join two trips refund a fee, and a first link adds one" with scenarios {
  with_tool(() => {
    seen = """
      CAR1,A,2027-01-04T08:00:00+01:00
      CAR1,B,2027-01-04T08:03:00+01:00
      CAR1,A,2027-01-04T08:50:00+01:00
      CAR1,B,2027-01-04T08:53:00+01:00
      CAR2,A,2027-01-04T09:00:00+01:00

      """

    late = """
      CAR1,B,2027-01-04T08:30:00+01:00
      CAR2,B,2027-01-04T09:03:00+01:00

      """

    sent = """
      vehicle,day,cap,inferred_links,review_gaps,price,cap_discount,charged
      CAR1,2027-01-04,50.00,0,0,5.50,0.00,5.50
      CAR2,2027-01-04,50.00,0,0,0.00,0.00,0.00

      """

    expect free_last_link.adjust(sent, [late, seen], "--trip-fee 0.75") == adjusted(
      ["CAR1,2027-01-04,5.50,4.75,credit,-0.75", "CAR2,2027-01-04,0.00,2.75,debit,2.75"],
      "2.75 debited, 0.75 credited, 0.00 held, 2 gaps",
    )
  })
}

test "a fee of 0.00 has no rows" with scenarios {
  with_tool(() => {
    itemized = """
      vehicle,trip,day,from,to,entered,exited,kind,reason,price,cap_discount,charged
      CAR1,1,2027-01-04,A,B,2027-01-04T08:00:00+01:00,2027-01-04T08:03:00+01:00,observed,,2.00,0.00,2.00
      CAR1,1,2027-01-04,B,C,2027-01-04T08:03:00+01:00,2027-01-04T08:06:00+01:00,observed,,3.00,0.00,3.00
      CAR1,2,2027-01-04,A,B,2027-01-04T17:00:00+01:00,2027-01-04T17:02:00+01:00,inferred,,2.00,0.00,2.00
      CAR1,2,2027-01-04,B,C,2027-01-04T17:02:00+01:00,2027-01-04T17:06:00+01:00,inferred,,3.00,0.00,3.00

      """

    expect free_last_link.run([two_trips], "--trip-fee 0.00")
      == rated(itemized, "1 vehicle, 10.00 charged, 0 gaps")
  })
}

test "a fee may be as low or as high as a price" with scenarios {
  with_tool(() => {
    fee = each("0.01", "10000000.00")
    expect free_last_link.run([two_trips], "--trip-fee {fee}").stdout.count(",fee,,{fee},") == 2
  })
}

test "a fee that couldn't be a price exits with 2" with scenarios {
  with_tool(() => {
    fee = each("0.755", "-0.01", "10000000.01", "free", "$1", "1,50")
    result = free_last_link.run([two_trips], "--trip-fee {fee}")
    expect result.exit_code == 2 and result.stdout == "" and result.stderr.contains("--trip-fee")
  })
}

const days_header = "vehicle,day,cap,inferred_links,review_gaps,price,cap_discount,charged\n"

// A file in which each plate makes the same trip, which costs 7.50.
fn rush_hour_trips(plates: [Str]) -> Text {
  "vehicle,gantry,time\n"
    + plates
      .map(plate => "{plate},NORTH,2027-01-04T08:00:00Z\n{plate},SOUTH,2027-01-04T08:05:00Z\n")
      .join("")
}

test "a trip that's sent again with control characters in its plate is charged once"
    with scenarios {
  with_tool(() => {
    write_file("p.csv", rush_hour_trips(["CAR1"]))
    write_file("again.csv", rush_hour_trips(["CAR1\u{0}", "\u{2}CA\u{7f}R1\u{9d}"]))
    expect run_command("{utc_options} --report days p.csv again.csv") == rated(
      "{days_header}CAR1,2027-01-04,8.00,2,0,7.50,0.00,7.50\n",
      "1 vehicle, 7.50 charged, 0 gaps",
    )
  })
}

test "a bill that charged a plate again for its control character is credited" with scenarios {
  with_tool(() => {
    write_file("p.csv", rush_hour_trips(["CAR1", "CAR1\u{0}"]))
    write_file(
      "sent.csv",
      "{days_header}CAR1,2027-01-04,8.00,2,0,7.50,0.00,7.50\n\"CAR1\u{0}\","
        + `"2027-01-04","8.00","2","0","7.50","0.00","7.50"`,
    )

    expect run_command("{utc_options} --report adjustments --billed sent.csv p.csv") == adjusted(
      ["CAR1,2027-01-04,15.00,7.50,credit,-7.50"],
      "0.00 debited, 7.50 credited, 0.00 held, 0 gaps",
    )
  })
}

test "control characters are dropped from headers, gantries and caps, but a tab is a space"
    with scenarios {
  with_tool(() => {
    write_file("network.csv", network_file.replace("BRIDGE,SOUTH", "BRIDGE,SOUTH\u{3}"))
    write_file("caps.csv", "vehicle,cap\n*,8.00\nBUS1\u{1a},0.00\u{0}\n")
    write_file(
      "p.csv",
      "vehicle\u{0},gantry,time,note\n"
        + "BUS1,NORTH,2027-01-04T12:00:00Z,\"wet, dark\"\n"
        + "BUS1,BRIDGE,2027-01-04T12:03:00Z,\"checked\nby hand\"\n"
        + "CAR\t2,NORTH,2027-01-04T12:00:00Z,\"\"\"\"\n"
        + "CAR 2,BRIDGE\u{0},2027-01-04T12:03:00Z,\"\"\"\"\n"
        + "CAR \u{1f} 2,SOUTH,2027-01-04T12:06:00Z,\n",
    )

    expect run_command("{utc_options} --report days p.csv") == rated(
      days_header
        + "BUS1,2027-01-04,0.00,0,0,2.00,2.00,0.00\nCAR 2,2027-01-04,8.00,0,0,3.50,0.00,3.50\n",
      "2 vehicles, 3.50 charged, 0 gaps",
    )
  })
}

const stray_quote_help =
  "a cell has both a comma and a line break, so a stray quote may be hiding rows"

test "ditto marks that would hide a passage, a cap or a sent bill are refused" with scenarios {
  with_tool(() => {
    (name, line, contents) = each(
      (
        "monday.csv",
        3,
        "vehicle,gantry,time,note\nCAR1,NORTH,2027-01-04T12:00:00Z,wet\n"
          + "CAR1,BRIDGE,2027-01-04T12:03:00Z,\"\nCAR1,SOUTH,2027-01-04T12:06:00Z,\"\n",
      ),
      (
        "caps.csv",
        4,
        "vehicle,note,cap\n*,standard,8.00\nBUS8,exempt,0.00\nBUS9,\",0.00\nBUS1,\",0.00\n",
      ),
      ("sent.csv", 2, "vehicle,day,charged,note\nCAR2,2027-01-04,0,\"\nCAR1,2027-01-04,7.50,\"\n"),
    )

    write_file("sent.csv", days_header)
    write_file(name, contents)
    expect run_command("{utc_options} --report adjustments --billed sent.csv monday.csv")
      == refused(1, "{name}:{line}: {stray_quote_help}")
  })
}

test "a file whose lines end in U+0085, U+2028 or U+2029 doesn't pass as empty" with scenarios {
  with_tool(() => {
    end = each("\u{85}", "\u{2028}", "\u{2029}")
    write_file(
      "p.csv",
      "vehicle,gantry,time,note{end}CAR1,NORTH,2027-01-04T12:00:00Z,wet{end}"
        + "CAR1,BRIDGE,2027-01-04T12:03:00Z,dry{end}",
    )

    expect run_command("{utc_options} p.csv")
      == refused(1, "p.csv:1: the header has U+0085, U+2028 or U+2029, which can't end a line")
  })
}

const bridge = Road { links: "NORTH,BRIDGE,120,2.00\nBRIDGE,SOUTH,120,1.50\n", cap: "8.00" }

fn billed_file(rows: [Str]) -> Text { "vehicle,day,charged\n" + rows.join("\n") }

// Until BRIDGE came late, all 3.50 of this trip was Monday's. Now 1.50 of it is Tuesday's.
fn night_trip(plate: Str) -> Text {
  "{plate},NORTH,2027-01-04T23:55:00Z\n{plate},BRIDGE,2027-01-05T00:01:00Z\n"
    + "{plate},SOUTH,2027-01-05T00:05:00Z\n"
}

// This costs 2.00.
fn noon_trip(plate: Str, day: Str) -> Text {
  "{plate},NORTH,2027-01-{day}T12:00:00Z\n{plate},BRIDGE,2027-01-{day}T12:03:00Z\n"
}

test "a link that moved into the --since day is held, until an earlier --since settles it"
    with scenarios {
  with_tool(() => {
    sent = ["CAR1,2027-01-04,3.50", "CAR2,2027-01-04,2.00", "CAR3,2027-01-04,3.50"]
    seen = [
      night_trip("CAR1"),
      night_trip("CAR2"),
      noon_trip("CAR3", "04"),
      noon_trip("CAR3", "05"),
    ]
    expect bridge.adjust(billed_file(sent), [seen.join("")], "--since 2027-01-05") == adjusted(
      [
        "CAR1,2027-01-05,0.00,1.50,held,0.00",
        "CAR2,2027-01-05,0.00,1.50,debit,1.50",
        "CAR3,2027-01-05,0.00,2.00,debit,2.00",
      ],
      "3.50 debited, 0.00 credited, 1.50 held, 0 gaps",
    )

    expect bridge.adjust(billed_file(sent[..1]), [seen[0]], "--since 2027-01-04") == adjusted(
      ["CAR1,2027-01-04,3.50,2.00,credit,-1.50", "CAR1,2027-01-05,0.00,1.50,debit,1.50"],
      "1.50 debited, 1.50 credited, 0.00 held, 0 gaps",
    )
  })
}

test "a debit for the --since day is held in full, and still counts toward --min-debit"
    with scenarios {
  with_tool(() => {
    sent = [
      "CAR1,2027-01-04,3.50", "CAR2,2027-01-04,3.50", "CAR2,2027-01-05,2.00",
      "CAR3,2027-01-04,3.50", "CAR4,2027-01-04,3.50", "CAR4,2027-01-04,-1.50",
    ]
    seen = ["CAR1", "CAR2", "CAR3", "CAR4"].map(night_trip)
      + [noon_trip("CAR1", "06"), noon_trip("CAR3", "05"), noon_trip("CAR4", "05")]
    options = "--since 2027-01-05 --min-debit 3.00"
    expect bridge.adjust(billed_file(sent), [seen.join("")], options) == adjusted(
      [
        "CAR1,2027-01-05,0.00,1.50,held,0.00",
        "CAR1,2027-01-06,0.00,2.00,debit,2.00",
        "CAR2,2027-01-05,2.00,1.50,credit,-0.50",
        "CAR3,2027-01-05,0.00,3.50,held,0.00",
        "CAR4,2027-01-05,0.00,3.50,debit,3.50",
      ],
      "5.50 debited, 0.50 credited, 5.00 held, 0 gaps",
    )
  })
}

test "a trip runs into the --since day by its first and last times, on the road's clocks"
    with scenarios {
  with_tool(() => {
    road = Road { ..bridge, zone: "Europe/Oslo" }
    (begins, ends, status) = each(
      ("04T23:57:00", "05T00:00:00", "held,0.00"),
      ("04T23:59:59", "05T00:00:01", "held,0.00"),  // This is only a gap for review.
      ("04T23:57:00", "04T23:59:59", "debit,2.00"),
      ("05T00:00:00", "05T00:00:01", "debit,2.00"),
    )

    night = "CAR1,NORTH,2027-01-{begins}+01:00\nCAR1,BRIDGE,2027-01-{ends}+01:00\n"
    sent = billed_file(["CAR1,2027-01-04,2.01"])
    result = road.adjust(sent, [night, noon_trip("CAR1", "05")], "--since 2027-01-05")
    expect result.stdout.lines()[1..] == ["CAR1,2027-01-05,0.00,2.00,{status}"]
  })
}

test "the day before --since is never refused, however much or little it was billed"
    with scenarios {
  with_tool(() => {
    (sign, status) = each(("", "held,0.00"), ("-", "debit,1.50"))
    row = "CAR1,2027-01-04,{sign}92233720368547758.07"
    result = bridge.adjust(billed_file([row, row]), [night_trip("CAR1")], "--since 2027-01-05")
    expect result.stdout.lines()[1..] == ["CAR1,2027-01-05,0.00,1.50,{status}"]
  })
}
