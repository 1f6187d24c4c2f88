// The command: reads the files, rates the passages and prints the bill.
import cli
import io
import system
import time { Date }
import tzdata
import zone { Zone }
import ./adjustments
import ./adjustments_report
import ./billed
import ./billing { Tariff }
import ./inputs
import ./money { Price }
import ./network { Network }
import ./passages { Passage }
import ./reports
import ./tables

// Turns toll gantry passages into priced trips, and prints the charges as CSV.
data Options {
  passages: Files,  // CSV files with the columns vehicle, gantry and time, in any order
  network: cli.File,  // a CSV file with the columns from, to, min_seconds and prices
  caps: cli.File,  // a CSV file with the columns vehicle and cap, where vehicle * is the standard
  zone: Text,  // the road's time zone, such as Europe/Oslo or UTC
  report: Report = :items,  // what to print
  // a trip ends if a vehicle is unseen for longer than this, on top of its driving time
  pause: Span = 30m,
  reread_window: Span = 1m,  // a gantry's readings of a vehicle count once if they're this close
  trip_fee: Price = 0,  // a flat fee for each trip that has a link, which counts toward the cap
  // for adjustments: a report that was sent, with the columns vehicle, day and charged
  billed: List<cli.File>,
  since: Date?,  // for adjustments: leave the days before this one alone
  // for adjustments: hold a vehicle's debits if they add up to less than this, 0.00 by default
  min_debit: adjustments.MinDebit?,
}
  where report is not :adjustments or billed.size > 0, "--report adjustments needs --billed",
    report is :adjustments or billed.is_empty(), "--billed is only for --report adjustments",
    report is :adjustments or since is none, "--since is only for --report adjustments",
    report is :adjustments or min_debit is none, "--min-debit is only for --report adjustments"

Options is cli.Cli {
  passages as "PASSAGES",
  zone as "--zone NAME",
  report as "--report",
  trip_fee as "--trip-fee AMOUNT",
  billed as "--billed PATH",
  since as "--since DAY",
  min_debit as "--min-debit AMOUNT"
}

type Report = items | trips | days | review | adjustments
type Files = List<cli.File> where it.size > 0
type Span = Duration where it >= 0s, "can't be negative"

// The ways that a run can fail. Each one holds the message for the user.
type Failure = invalid_input(Text) | read_failed(Text) | write_failed(Text)

fn load<T: Owned>(file: cli.File, parse: fn(Str) -> T fails tables.Invalid) -> T {
  contents = io.read(file.path()) catch e { fail Failure.read_failed("{e.unquoted()}") }
  parse(tables.decode(contents)) catch invalid {
    place = if invalid.line is some(line) { "{file.text()}:{line}" } else { "{file.text()}" }
    fail Failure.invalid_input("{place}: {invalid.message}")
  }
}

fn load_billed(files: [cli.File], since: Date?) -> List<billed.Row> {
  var sent = List<billed.Row>(), seen = billed.SeenFiles.new()
  for file in files {
    (contents, rows) = load(file, text => (copy text, inputs.read_billed(text)))
    seen.add(file.text(), contents, rows, since) catch refusal { fail refused(refusal) }

    sent.append(rows)
  }

  sent
}

fn run(options: Options, local: Zone) {
  tariff = Tariff {
    road: Network.new(load(options.network, inputs.read_links), local),
    caps: load(options.caps, inputs.read_caps),
    pause: options.pause,
    reread_window: options.reread_window,
    trip_fee: options.trip_fee,
  }

  var arrived = List<Passage>()
  for file in options.passages { arrived.append(load(file, inputs.read_passages)) }

  summary = match options.report {
    :items => print_bill(:items, arrived, tariff)
    :trips => print_bill(:trips, arrived, tariff)
    :days => print_bill(:days, arrived, tariff)
    :review => print_bill(:review, arrived, tariff)
    :adjustments => print_adjustments(options, arrived, tariff)
  }

  io.print_error("gantry: {summary}")
}

// Returns the summary.
fn print_bill(layout: reports.Layout, take arrived: List<Passage>, tariff: Tariff) -> Text {
  bill = billing.rate(arrived, tariff)
  io.with_stdout(add => reports.write(layout, bill, tariff, add)) catch e { fail lost_output(e) }
  reports.summary(bill)
}

// Returns the summary.
fn print_adjustments(options: Options, take arrived: List<Passage>, tariff: Tariff) -> Text {
  terms = adjustments.Terms {
    since: options.since,
    zone: tariff.road.zone,
    min_debit: options.min_debit else 0,
  }

  sent = load_billed(options.billed, terms.since)
  passage_days = adjustments.local_days(arrived, tariff.road.zone)
  bill = billing.rate(arrived, tariff)
  adjusted = adjustments.work_out(bill, passage_days, sent, terms) catch refusal {
    fail refused(refusal)
  }

  io.with_stdout(add => adjustments_report.write(adjusted, add)) catch e { fail lost_output(e) }
  adjustments_report.summary(adjusted, bill, terms.since)
}

fn refused(refusal: billed.Refusal) -> Failure { :invalid_input(refusal.message()) }

fn lost_output(e: io.Error) -> Failure { :write_failed("the output is incomplete: {e.text()}") }

// Prints the message on standard error, with any control characters escaped, and returns the code.
fn report_error(exit_code: u8, message: Str) -> u8 {
  io.report(exit_code, "gantry: {system.unquoted_line(message)}")
}

fn main() -> u8 {
  options = cli.read<Options>("gantry", reject_repeats: true) catch e { return cli.report(e) }
  local = tzdata.load(options.zone) else return cli.report(
    cli.invalid("gantry", "--zone has to be a name such as Europe/Oslo or UTC")
  )

  run(options, local) catch failure {
    return match failure {
      :invalid_input(message) => report_error(1, message)
      :read_failed(message) => report_error(2, message)
      :write_failed(message) => report_error(3, message)
    }
  }

  0
}
