// These tests run the real main on a simulated machine, with the files in example/. The rest of the
// command's tests are in command/, by subject.
import server/scenarios { run_command, start_command, write_file }
import ./command/harness { Road, adjusted, rated }

pub const network_file: [u8] = embed "../example/network.csv"
const caps_file: [u8] = embed "../example/caps.csv"
const monday_file: [u8] = embed "../example/monday.csv"
const late_file: [u8] = embed "../example/late.csv"
const later_file: [u8] = embed "../example/later.csv"

// The options for the example's network and caps.
pub const oslo_options = "--network network.csv --caps caps.csv --zone Europe/Oslo"
pub const utc_options = "--network network.csv --caps caps.csv --zone UTC"

pub fn with_tool(scene: fn()) {
  scenarios.run(
    main,
    autostart: false,
    files: [
      ("network.csv", network_file),
      ("caps.csv", caps_file),
      ("monday.csv", monday_file),
      ("late.csv", late_file),
      ("later.csv", later_file),
    ],
    scene,
  )
}

const summary = "3 vehicles, 12.25 charged, 1 gap"

const example_items = """
  vehicle,trip,day,from,to,entered,exited,kind,reason,price,cap_discount,charged
  CAR1,1,2027-01-04,NORTH,BRIDGE,2027-01-04T08:00:00+01:00,2027-01-04T08:02:00+01:00,inferred,,4.00,0.00,4.00
  CAR1,1,2027-01-04,BRIDGE,SOUTH,2027-01-04T08:02:00+01:00,2027-01-04T08:05:00+01:00,inferred,,3.50,0.00,3.50
  CAR1,1,2027-01-04,SOUTH,PORT,2027-01-04T08:05:00+01:00,2027-01-04T08:09:00+01:00,observed,,2.00,1.50,0.50
  CAR2,1,2027-01-04,NORTH,SOUTH,2027-01-04T08:00:00+01:00,2027-01-04T08:01:00+01:00,review,too_fast,0.00,0.00,0.00
  CAR2,2,2027-01-04,PORT,PORT,2027-01-04T17:00:00+01:00,2027-01-04T17:00:00+01:00,lone,,0.00,0.00,0.00
  VAN7,1,2027-01-04,NORTH,VALLEY,2027-01-04T23:50:00+01:00,2027-01-04T23:56:00+01:00,inferred,,1.00,0.00,1.00
  VAN7,1,2027-01-04,VALLEY,SOUTH,2027-01-04T23:56:00+01:00,2027-01-05T00:05:00+01:00,inferred,,1.25,0.00,1.25
  VAN7,1,2027-01-05,SOUTH,PORT,2027-01-05T00:05:00+01:00,2027-01-05T00:09:00+01:00,observed,,2.00,0.00,2.00

  """

test "the example's bill is the same however its files are given" with scenarios {
  with_tool(() => {
    files = each("monday.csv late.csv", "late.csv monday.csv late.csv")
    expect run_command("{oslo_options} {files}") == rated(example_items, summary)
  })
}

pub const example_trips = """
  vehicle,trip,from,to,entered,exited,inferred_links,review_gaps,price,cap_discount,charged
  CAR1,1,NORTH,PORT,2027-01-04T08:00:00+01:00,2027-01-04T08:09:00+01:00,2,0,9.50,1.50,8.00
  CAR2,1,NORTH,SOUTH,2027-01-04T08:00:00+01:00,2027-01-04T08:01:00+01:00,0,1,0.00,0.00,0.00
  CAR2,2,PORT,PORT,2027-01-04T17:00:00+01:00,2027-01-04T17:00:00+01:00,0,0,0.00,0.00,0.00
  VAN7,1,NORTH,PORT,2027-01-04T23:50:00+01:00,2027-01-05T00:09:00+01:00,2,0,4.25,0.00,4.25

  """

const example_days = """
  vehicle,day,cap,inferred_links,review_gaps,price,cap_discount,charged
  CAR1,2027-01-04,8.00,2,0,9.50,1.50,8.00
  CAR2,2027-01-04,8.00,0,1,0.00,0.00,0.00
  VAN7,2027-01-04,20.00,2,0,2.25,0.00,2.25
  VAN7,2027-01-05,20.00,0,0,2.00,0.00,2.00

  """

const example_review = """
  vehicle,trip,from,to,entered,exited,reason
  CAR2,1,NORTH,SOUTH,2027-01-04T08:00:00+01:00,2027-01-04T08:01:00+01:00,too_fast

  """

test "the example's trips, days and gaps for review" with scenarios {
  with_tool(() => {
    command = "{oslo_options} monday.csv late.csv --report"
    expect run_command("{command} trips") == rated(example_trips, summary)
    expect run_command("{command} days") == rated(example_days, summary)
    expect run_command("{command} review") == rated(example_review, summary)
  })
}

test "the example's two rounds of late passages, as in README.md" with scenarios {
  with_tool(() => {
    write_file("sent.csv", run_command("{oslo_options} --report days monday.csv").stdout)
    command = "{oslo_options} --report adjustments --billed sent.csv monday.csv late.csv"
    first = run_command(command)
    expect first == adjusted(
      [
        "CAR1,2027-01-04,7.50,8.00,debit,0.50", "VAN7,2027-01-04,0.00,2.25,debit,2.25",
        "VAN7,2027-01-05,0.00,2.00,debit,2.00",
      ],
      "4.75 debited, 0.00 credited, 0.00 held, 1 gap",
    )

    write_file("round1.csv", first.stdout)
    expect run_command("{command} later.csv --billed round1.csv --min-debit 2.50") == adjusted(
      [
        "CAR2,2027-01-04,0.00,2.00,held,0.00", "VAN7,2027-01-04,2.25,2.00,credit,-0.25",
        "VAN7,2027-01-05,2.00,3.50,debit,1.50",
      ],
      "1.50 debited, 0.25 credited, 2.00 held, 1 gap",
    )
  })
}

test "no passages give an empty bill" with scenarios {
  with_tool(() => {
    write_file("none.csv", "vehicle,gantry,time\n")
    expect run_command("{oslo_options} none.csv --report review")
      == rated("vehicle,trip,from,to,entered,exited,reason\n", "0 vehicles, 0.00 charged, 0 gaps")
  })
}

test "by default a trip ends after 30 minutes, and a reread is within a minute" with scenarios {
  with_tool(() => {
    write_file(
      "edges.csv",
      """
        vehicle,gantry,time
        PAUSE1,SOUTH,2027-01-04T08:00:00Z
        PAUSE1,PORT,2027-01-04T08:33:00Z
        PAUSE2,SOUTH,2027-01-04T08:00:00Z
        PAUSE2,PORT,2027-01-04T08:33:00.000001Z
        READ1,PORT,2027-01-04T08:00:00Z
        READ1,PORT,2027-01-04T08:01:00Z
        READ2,PORT,2027-01-04T08:00:00Z
        READ2,PORT,2027-01-04T08:01:00.5Z
        """,
    )

    expect run_command("{oslo_options} edges.csv").stdout.lines()[1..] == [
      "PAUSE1,1,2027-01-04,SOUTH,PORT,2027-01-04T09:00:00+01:00,2027-01-04T09:33:00+01:00,observed,,2.00,0.00,2.00",
      "PAUSE2,1,2027-01-04,SOUTH,SOUTH,2027-01-04T09:00:00+01:00,2027-01-04T09:00:00+01:00,lone,,0.00,0.00,0.00",
      "PAUSE2,2,2027-01-04,PORT,PORT,2027-01-04T09:33:00.000001+01:00,2027-01-04T09:33:00.000001+01:00,lone,,0.00,0.00,0.00",
      "READ1,1,2027-01-04,PORT,PORT,2027-01-04T09:00:00+01:00,2027-01-04T09:00:00+01:00,lone,,0.00,0.00,0.00",
      "READ2,1,2027-01-04,PORT,PORT,2027-01-04T09:00:00+01:00,2027-01-04T09:01:00.500+01:00,review,same_gantry,0.00,0.00,0.00",
    ]
  })
}

test "the pause and the reread window can be set" with scenarios {
  with_tool(() => {
    expect run_command("{oslo_options} monday.csv --pause 10h").stdout
      .contains("CAR2,1,2027-01-04,SOUTH,PORT")
    expect run_command("{oslo_options} monday.csv --reread-window 1s").stdout
      .contains("same_gantry")
  })
}

test "a pause and a reread window that were set are exact to the second" with scenarios {
  with_tool(() => {
    road = Road { links: "A,B,120,2.00\n" }
    seen = """
      CAR1,A,2027-01-04T08:00:00Z
      CAR1,B,2027-01-04T08:12:00Z
      CAR2,A,2027-01-04T08:00:00Z
      CAR2,B,2027-01-04T08:12:01Z
      CAR3,A,2027-01-04T08:00:00Z
      CAR3,A,2027-01-04T08:00:05Z
      CAR3,A,2027-01-04T08:00:11Z
      CAR3,B,2027-01-04T08:03:00Z
      """

    itemized = """
      vehicle,trip,day,from,to,entered,exited,kind,reason,price,cap_discount,charged
      CAR1,1,2027-01-04,A,B,2027-01-04T08:00:00+00:00,2027-01-04T08:12:00+00:00,observed,,2.00,0.00,2.00
      CAR2,1,2027-01-04,A,A,2027-01-04T08:00:00+00:00,2027-01-04T08:00:00+00:00,lone,,0.00,0.00,0.00
      CAR2,2,2027-01-04,B,B,2027-01-04T08:12:01+00:00,2027-01-04T08:12:01+00:00,lone,,0.00,0.00,0.00
      CAR3,1,2027-01-04,A,A,2027-01-04T08:00:00+00:00,2027-01-04T08:00:11+00:00,review,same_gantry,0.00,0.00,0.00
      CAR3,1,2027-01-04,A,B,2027-01-04T08:00:11+00:00,2027-01-04T08:03:00+00:00,observed,,2.00,0.00,2.00

      """

    expect road.run([seen], "--pause 10m --reread-window 5s")
      == rated(itemized, "3 vehicles, 4.00 charged, 1 gap")
  })
}

test "a wrong command line exits with 2" with scenarios {
  with_tool(() => {
    result = run_command(
      each(
        "{oslo_options}",
        "{oslo_options} monday.csv --pause=-1s",
        "{oslo_options} monday.csv --caps caps.csv",
        "--network network.csv --caps caps.csv monday.csv",
        "--network network.csv --caps caps.csv --zone Mars monday.csv",
      )
    )

    expect result.exit_code == 2 and result.stdout == ""
  })
}

test "a reader that goes away ends the tool with 141" with scenarios {
  with_tool(() => {
    process = start_command("{oslo_options} monday.csv")
    process.close_output()
    expect process.wait_for_exit(1m) == 141
  })
}
