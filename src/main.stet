// ticket-clocks [FILE] [--seed N]
//
// Plays a scenario on simulated service desks, and prints what they agree on. It exits with 2 if
// the scenario can't be read or has a mistake, and with 3 if the report can't be written. A closed
// pipe ends it quietly, with 141.
import cli
import io
import system
import ./parser
import ./report
import ./simulation

// Plays a scenario on simulated service desks, and prints each ticket's timeline, its overruled
// actions and any missed deadline.
data Options {
  file: cli.File?,  // the scenario, which is read from standard input if there's no file
  seed: Int = 1,    // chooses the network's delays, losses, repeats and crashes
}

Options is cli.Cli { file as "FILE" }

fn report_error(exit_code: u8, message: Str) -> u8 {
  io.report(exit_code, "ticket-clocks: {system.unquoted_line(message)}")
}

fn main() -> u8 {
  options = cli.read<Options>("ticket-clocks") catch e { return cli.report(e) }
  input = io.reader_or_stdin(options.file?.path()).read_all() catch e {
    return report_error(2, "{e}")
  }

  text = input.utf8() else return report_error(2, "the scenario isn't UTF-8")
  scenario = parser.parse(text.trim_prefix("\u{feff}")) catch e {
    return report_error(2, "line {e.line}: {e.message}")
  }

  output = report.describe(scenario, simulation.run(scenario, options.seed))
  io.with_stdout(print => print(output)) catch e {
    return report_error(3, "the output is incomplete: {e.text()}")
  }

  0
}
