// Reads a plan, simulates it, and prints the report.
import cli
import io
import system
import ./network
import ./plan_file
import ./report
import ./simulation

// Simulates dispatch centers that move fire engines into empty stations.
data Options {
  plan: cli.File?,               // the plan to run, in place of standard input
  loss: network.Percent = 10,    // the percentage of messages that are lost
  repeats: network.Percent = 5,  // the percentage of the rest that come twice
  delay: network.Delay = 2,      // the most minutes that a message takes
  seed: Int = 1,                 // chooses which messages suffer
}

Options is cli.Cli { plan as "PLAN" }

// Prints the message on standard error, with any control characters escaped, and returns the code.
fn report_error(exit_code: u8, message: Str) -> u8 {
  io.report(exit_code, "moveup: {system.unquoted_line(message)}")
}

fn read_input(file: cli.File?) -> List<u8> {
  reader = io.reader_or_stdin(file?.path())
  reader.read_all()
}

fn main() -> u8 {
  options = cli.read<Options>("moveup") catch e { return cli.report(e) }
  input = read_input(options.plan) catch e { return report_error(2, "{e}") }
  text = input.utf8() else return report_error(2, "the plan isn't UTF-8")
  plan = plan_file.parse(text) catch e {
    return report_error(2, "line {e.line_number}: {e.message}")
  }

  faults = network.Faults { loss: options.loss, repeats: options.repeats, delay: options.delay }
  history = simulation.run(plan, faults, options.seed)
  io.write_stdout(report.render(plan, history)) catch e {
    return report_error(3, "the output is incomplete: {e}")
  }

  if history.is_settled { 0 } else { 1 }
}
