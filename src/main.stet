// uplink SCENARIO [--speed N] [--quiet]
//
// Uploads the scenario's schedules to simulated satellites, and prints a report.
import cli
import io
import sockets
import system
import ./dish
import ./fleet { Fleet, SimulatedLink }
import ./link { Link }
import ./mission { Mission }
import ./report { Report }
import ./scenario { Count }
import ./scenario_file
import ./transfer
import ./worker

// Books antennas, uploads schedules to simulated satellites, and reports any time left uncovered.
data Options {
  scenario: cli.FileOrDash,  // a JSON file of passes and uploads, or - for standard input
  speed: Count?,             // run at N times real time, and not as fast as possible
  quiet: Bool,               // print only the report, and no log
}

Options is cli.Cli { scenario as "SCENARIO", quiet as "-q --quiet" }

// Every Slot and every Activation comes from the one Mission, so its claims cover all that's sent.
claim never uses dish.Dish.begin except [Mission.begin_exchanges]
claim never uses transfer.Transfer.next_request except [Mission.begin_exchanges]

const exit_success: u8 = 0
const exit_incomplete: u8 = 1
const exit_bad_input: u8 = 2
const exit_lost_output: u8 = 3

fn main() -> u8 {
  claim Mission.new.calls.size <= 1

  options = cli.read<Options>("uplink") catch e { return cli.report(e) }
  source = io.reader_or_stdin(options.scenario.path()).read_all() catch e {
    return io.report(exit_bad_input, "uplink: {e}")
  }

  (given, faults) = scenario_file.parse(source) catch e {
    return io.report(exit_bad_input, "uplink: {system.unquoted_line(e.message)}")
  }

  var state = Mission(given)
  settings = worker.Settings { is_quiet: options.quiet, speed: options.speed }
  (is_finished, received) = sockets.until_signal([:int, :term, :hup], 5s, () => {
    with Link = SimulatedLink { fleet: Fleet(state.given.satellites.size, faults) } {
      worker.run(edit state, settings) catch worker.Interrupted(_) { return false }
    }

    true
  })

  exit_code = print_report(if is_finished { Report(state) } else { Report.interrupted(state) })
  if received is some(signal) { Signals.exit_with_signal(signal) }
  exit_code
}

fn print_report(outcome: Report) -> u8 {
  io.write_stdout(outcome.text) catch e {
    return io.report(exit_lost_output, "uplink: the report was lost: {e}")
  }

  if outcome.is_success { exit_success } else { exit_incomplete }
}
