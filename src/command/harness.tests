// What the tests of the whole command share: a way to run it, and the results that it can give.
import server/scenarios { CommandResult, run_command, write_file }

// A road of a test's own. `links` are the rows of its network, and `cap` is every vehicle's.
pub data Road { links: Text, cap: Text = "50.00", zone: Text = "UTC" }

// Runs the command with a file for each of `passages`, which are rows with no header.
pub fn Road.run(self, passages: [Str], options: Str = "") -> CommandResult {
  write_file("n.csv", "from,to,min_seconds,prices\n{@links}")
  write_file("c.csv", "vehicle,cap\n*,{@cap}\n")
  var command = "--network n.csv --caps c.csv --zone {@zone} {options}"
  for at, rows in passages {
    write_file("p{at}.csv", "vehicle,gantry,time\n{rows}")
    command.add(" p{at}.csv")
  }

  run_command(command)
}

// Asks for the adjustments to the report `sent`, which is saved as sent.csv.
pub fn Road.adjust(self, sent: Str, passages: [Str], options: Str = "") -> CommandResult {
  write_file("sent.csv", sent)
  @run(passages, "--report adjustments {options} --billed sent.csv")
}

pub fn billed_file(rows: [Str]) -> Text { "vehicle,day,charged\n" + rows.join("\n") }

pub fn rated(stdout: Str, summary_line: Str) -> CommandResult {
  CommandResult { stdout, stderr: "gantry: {summary_line} for review\n" }
}

pub fn adjusted(rows: [Str], summary_line: Str) -> CommandResult {
  report = "vehicle,day,billed,due,status,charged\n" + rows.map(row => "{row}\n").join("")
  rated(report, summary_line)
}

pub fn refused(exit_code: u8, message: Str) -> CommandResult {
  CommandResult { exit_code, stderr: "gantry: {message}\n" }
}

pub fn doubled(first: Str, second: Str) -> CommandResult {
  refused(1, "{first} and {second} are the same, so their rows would count twice")
}
