// moveup [PLAN]
//
// Reads a plan, and checks it.
import cli
import io
import system
import ./plan_file

// Simulates dispatch centers that move fire engines into empty stations.
data Options {
  plan: cli.File?,  // the plan to run, in place of standard input
}

Options is cli.Cli { plan as "PLAN" }

// Prints the message on standard error, with any control characters escaped, and returns the code.
fn report_error(exit_code: u8, message: Str) -> u8 {
  io.report(exit_code, "moveup: {system.unquoted_line(message)}")
}

fn read_input(file: cli.File?) -> List<u8> {
  reader = io.reader_or_stdin(file?.path())
  reader.read_all()
}

fn main() -> u8 {
  options = cli.read<Options>("moveup") catch e { return cli.report(e) }
  input = read_input(options.plan) catch e { return report_error(2, "{e}") }
  text = input.utf8() else return report_error(2, "the plan isn't UTF-8")
  _ = plan_file.parse(text) catch e { return report_error(2, "line {e.line_number}: {e.message}") }
  0
}
