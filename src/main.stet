// rebalance [FILE] [--seed N]
import cli
import io
import system
import ./parser
import ./report
import ./scenario { Scenario }

// Simulates the consumer group in a scenario file, or on standard input, and reports each
// assignment, pause and reread message.
data Options {
  file: cli.File?,
  seed: Int?,  // seed the network with N, in place of the scenario's seed
}

Options is cli.Cli { file as "FILE", seed as "--seed N" }

const bad_scenario: u8 = 1
const unreadable_input: u8 = 2
const lost_output: u8 = 3

fn read_input(file: cli.File?) -> List<u8> { io.reader_or_stdin(file?.path()).read_all() }

fn complain(exit_code: u8, message: Str) -> u8 {
  io.report(exit_code, "rebalance: {system.unquoted_line(message)}")
}

fn main() -> u8 {
  options = cli.read<Options>("rebalance") catch e { return cli.report(e) }
  input = read_input(options.file) catch e { return complain(unreadable_input, "{e}") }
  text = input.utf8() else return complain(bad_scenario, "the scenario isn't UTF-8")
  (written, names) = parser.parse(text) catch mistake {
    place = if mistake.line is some(line) { "line {line}: " } else { "" }
    return complain(bad_scenario, "{place}{mistake.message}")
  }

  output = report.run(Scenario { ..written, seed: options.seed else written.seed }, names)
  io.with_stdout(add => add(output)) catch e {
    return complain(lost_output, "the report is incomplete: {e}")
  }

  0
}
