// How names are read and printed, and which files are refused.
import server/scenarios { run_command, write_file }
import ../main { network_file, oslo_options, utc_options, with_tool }
import ./harness { adjusted, rated, refused }

const days_header = "vehicle,day,cap,inferred_links,review_gaps,price,cap_discount,charged\n"

test "a plate has one bill and one cap, whether its accent is one character or two" with scenarios {
  with_tool(() => {
    (one, two) = ("\u{d6}L", "o\u{308}l")
    write_file("caps.csv", "vehicle,cap\n*,8\n{two},1.50\n")
    write_file(
      "odd.csv",
      "vehicle,gantry,time\n"
        + [one, two]
          .map(plate => "{plate},SOUTH,2027-01-04T08:00:00Z\n{plate},PORT,2027-01-04T08:04:00Z\n")
          .join(""),
    )

    expect run_command("{oslo_options} odd.csv --report days").stdout.lines()[1..]
      == ["{one},2027-01-04,1.50,0,0,2.00,0.50,1.50"]
  })
}

test "a plate keeps its cap if it's pasted with a no-break space or an invisible mark"
    with scenarios {
  with_tool(() => {
    pasted = each("AB\u{a0}12", "AB 12\u{200b}", "\u{202a}AB 12\u{202c}")
    write_file("caps.csv", "vehicle,cap\n*,8\n{pasted},1.50\n")
    write_file(
      "odd.csv",
      "vehicle,gantry,time\nAB 12,SOUTH,2027-01-04T08:00:00Z\nAB 12,PORT,2027-01-04T08:04:00Z\n",
    )

    expect run_command("{oslo_options} odd.csv --report days").stdout.lines()[1..]
      == ["AB 12,2027-01-04,1.50,0,0,2.00,0.50,1.50"]
  })
}

// A file in which each plate makes the same trip, which costs 7.50.
fn rush_hour_trips(plates: [Str]) -> Text {
  "vehicle,gantry,time\n"
    + plates
      .map(plate => "{plate},NORTH,2027-01-04T08:00:00Z\n{plate},SOUTH,2027-01-04T08:05:00Z\n")
      .join("")
}

test "a trip that's sent again with control characters in its plate is charged once"
    with scenarios {
  with_tool(() => {
    write_file("p.csv", rush_hour_trips(["CAR1"]))
    write_file("again.csv", rush_hour_trips(["CAR1\u{0}", "\u{2}CA\u{7f}R1\u{9d}"]))
    expect run_command("{utc_options} --report days p.csv again.csv") == rated(
      "{days_header}CAR1,2027-01-04,8.00,2,0,7.50,0.00,7.50\n",
      "1 vehicle, 7.50 charged, 0 gaps",
    )
  })
}

test "a bill that charged a plate again for its control character is credited" with scenarios {
  with_tool(() => {
    write_file("p.csv", rush_hour_trips(["CAR1", "CAR1\u{0}"]))
    write_file(
      "sent.csv",
      "{days_header}CAR1,2027-01-04,8.00,2,0,7.50,0.00,7.50\n\"CAR1\u{0}\","
        + `"2027-01-04","8.00","2","0","7.50","0.00","7.50"`,
    )

    expect run_command("{utc_options} --report adjustments --billed sent.csv p.csv") == adjusted(
      ["CAR1,2027-01-04,15.00,7.50,credit,-7.50"],
      "0.00 debited, 7.50 credited, 0.00 held, 0 gaps",
    )
  })
}

test "control characters are dropped from headers, gantries and caps, but a tab is a space"
    with scenarios {
  with_tool(() => {
    write_file("network.csv", network_file.replace("BRIDGE,SOUTH", "BRIDGE,SOUTH\u{3}"))
    write_file("caps.csv", "vehicle,cap\n*,8.00\nBUS1\u{1a},0.00\u{0}\n")
    write_file(
      "p.csv",
      "vehicle\u{0},gantry,time,note\n"
        + "BUS1,NORTH,2027-01-04T12:00:00Z,\"wet, dark\"\n"
        + "BUS1,BRIDGE,2027-01-04T12:03:00Z,\"checked\nby hand\"\n"
        + "CAR\t2,NORTH,2027-01-04T12:00:00Z,\"\"\"\"\n"
        + "CAR 2,BRIDGE\u{0},2027-01-04T12:03:00Z,\"\"\"\"\n"
        + "CAR \u{1f} 2,SOUTH,2027-01-04T12:06:00Z,\n",
    )

    expect run_command("{utc_options} --report days p.csv") == rated(
      days_header
        + "BUS1,2027-01-04,0.00,0,0,2.00,2.00,0.00\nCAR 2,2027-01-04,8.00,0,0,3.50,0.00,3.50\n",
      "2 vehicles, 3.50 charged, 0 gaps",
    )
  })
}

test "a name can't run as a spreadsheet's formula" with scenarios {
  with_tool(() => {
    write_file("odd.csv", "vehicle,gantry,time\n=1+1,PORT,2027-01-04T08:00:00Z\n")
    expect run_command("{oslo_options} odd.csv").stdout.contains("'=1+1")
  })
}

test "a comma or a quote in a name doesn't shift the columns" with scenarios {
  with_tool(() => {
    write_file("odd.csv", "vehicle,gantry,time\n\"A,\"\"1\",PORT,2027-01-04T08:00:00Z\n")
    expect run_command("{oslo_options} odd.csv --report days").stdout.lines()[1..]
      == [`"A,""1",2027-01-04,8.00,0,0,0.00,0.00,0.00`]
  })
}

test "bad input prints no bill, and says where it is" with scenarios {
  with_tool(() => {
    write_file("bad.csv", "vehicle,gantry,time\nCAR1,,2027-01-04T08:00:00Z\n")
    expect run_command("{oslo_options} monday.csv bad.csv")
      == refused(1, "bad.csv:2: gantry is empty")
    expect run_command("{oslo_options} caps.csv")
      == refused(1, "caps.csv: there's no column called gantry")

    expect run_command("{oslo_options} x.csv") == refused(2, "x.csv: no such file or folder")
  })
}

test "a row that isn't UTF-8 is invalid data, and the message gives its line" with scenarios {
  with_tool(() => {
    (name, good) = each(
      ("late.csv", "vehicle,gantry,time\r\nÖL,PORT,2027-01-04T08:00:00Z\r\n"),
      ("caps.csv", "vehicle,cap\n*,8\n"),
      ("caps.csv", "vehicle,cap\r*,8\r"),
      ("network.csv", "from,to,min_seconds,prices\n\n"),
    )

    latin_1: [u8; 2] = [0xd6, 'L']
    write_file(name, concat([good, latin_1, each("", ",1\nCAR,2\n")]))
    expect run_command("{oslo_options} late.csv")
      == refused(1, "{name}:3: this line isn't UTF-8 text")
  })
}

const stray_quote_help =
  "a cell has both a comma and a line break, so a stray quote may be hiding rows"

test "ditto marks that would hide a passage, a cap or a sent bill are refused" with scenarios {
  with_tool(() => {
    (name, line, contents) = each(
      (
        "monday.csv",
        3,
        "vehicle,gantry,time,note\nCAR1,NORTH,2027-01-04T12:00:00Z,wet\n"
          + "CAR1,BRIDGE,2027-01-04T12:03:00Z,\"\nCAR1,SOUTH,2027-01-04T12:06:00Z,\"\n",
      ),
      (
        "caps.csv",
        4,
        "vehicle,note,cap\n*,standard,8.00\nBUS8,exempt,0.00\nBUS9,\",0.00\nBUS1,\",0.00\n",
      ),
      ("sent.csv", 2, "vehicle,day,charged,note\nCAR2,2027-01-04,0,\"\nCAR1,2027-01-04,7.50,\"\n"),
    )

    write_file("sent.csv", days_header)
    write_file(name, contents)
    expect run_command("{utc_options} --report adjustments --billed sent.csv monday.csv")
      == refused(1, "{name}:{line}: {stray_quote_help}")
  })
}

test "a sent bill whose row a stray quote has joined to its header is refused" with scenarios {
  with_tool(() => {
    write_file("sent.csv", "vehicle,day,charged,\"note\nCAR1\",2027-01-04,3.50,wet\n")
    expect run_command("{utc_options} --report adjustments --billed sent.csv monday.csv")
      == refused(1, "sent.csv:1: a stray quote has joined a row to the header")
  })
}

test "files whose lines end in a bare CR are billed" with scenarios {
  with_tool(() => {
    write_file("network.csv", network_file.replace("\n", "\r"))
    write_file("caps.csv", "vehicle,cap\r*,8.00\r")
    write_file(
      "p.csv",
      "vehicle,gantry,time,\"long\rnote\"\r"
        + "CAR,NORTH,2027-01-04T12:00:00Z,wet\rCAR,SOUTH,2027-01-04T12:06:00Z,dry\r",
    )

    expect run_command("{utc_options} --report days p.csv") == rated(
      "{days_header}CAR,2027-01-04,8.00,2,0,3.50,0.00,3.50\n",
      "1 vehicle, 3.50 charged, 0 gaps",
    )
  })
}

test "a file whose lines end in U+0085, U+2028 or U+2029 doesn't pass as empty" with scenarios {
  with_tool(() => {
    end = each("\u{85}", "\u{2028}", "\u{2029}")
    write_file(
      "p.csv",
      "vehicle,gantry,time,note{end}CAR1,NORTH,2027-01-04T12:00:00Z,wet{end}"
        + "CAR1,BRIDGE,2027-01-04T12:03:00Z,dry{end}",
    )

    expect run_command("{utc_options} p.csv")
      == refused(1, "p.csv:1: the header has U+0085, U+2028 or U+2029, which can't end a line")
  })
}
