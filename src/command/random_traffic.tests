// Compares every report with the slow model's.
import random
import server/scenarios { CommandResult, run_command, write_file }
import ../bill_model
import ../main { with_tool }
import ../model { Clocks }

// Saves the traffic's files, and returns the command that rates them.
fn write_traffic(traffic: bill_model.Traffic, edit rng: random.Rng) -> Text {
  (early, late) = traffic.passage_files(edit rng)
  write_file("network.csv", traffic.network_file())
  write_file("caps.csv", traffic.caps_file())
  write_file("early.csv", early)
  write_file("late.csv", late)
  "--network network.csv --caps caps.csv {traffic.options()} late.csv early.csv"
}

test "every report is the model's, for random traffic across midnight and clock changes" (seed: u32)
    with scenarios {
  with_tool(() => {
    var rng = random.new(seed)
    for clocks in Clocks.all {
      world = model.random_world(edit rng, clocks)
      if world.roads.is_empty() { continue }  // The command refuses a network with no links.
      traffic = bill_model.random_traffic(edit rng, world)
      command = write_traffic(traffic, edit rng)
      (expected, stderr) = traffic.expected()
      for (report, stdout) in expected {
        expect run_command("{command} --report {report}") == CommandResult { stdout, stderr }
      }
    }
  })
}

test "adjustments are the model's, and once they're sent only what was held is left" (seed: u32)
    with scenarios {
  with_tool(() => {
    var rng = random.new(seed)
    for clocks in Clocks.all {
      world = model.random_world(edit rng, clocks)
      if world.roads.is_empty() { continue }  // The command refuses a network with no links.
      traffic = bill_model.random_traffic(edit rng, world)
      round = traffic.random_round(edit rng)
      write_file("sent.csv", round.billed_file())
      command = write_traffic(traffic, edit rng)
        + " --report adjustments --billed sent.csv {round.options()}"

      (stdout, stderr) = traffic.expected_adjustments(round)
      expect run_command(command)
        == CommandResult { exit_code: if stdout == "" { 1 } else { 0 }, stdout, stderr }
      if stdout == "" { continue }

      write_file("adjusted.csv", stdout)
      again = run_command("{command} --billed adjusted.csv")
      expect again.exit_code == 0
        and again.stderr.starts_with("gantry: 0.00 debited, 0.00 credited")
      expect again.stdout.lines()[1..] == stdout.lines().filter(line => line.contains(",held,"))
    }
  })
}
