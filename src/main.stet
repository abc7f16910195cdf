import cli
import io
import system
import ./report
import ./scenario { Invalid, Scenario }
import ./simulation

// Simulates meters that relay tariff orders, and shows each acceptance with its routes.
data Options {
  scenario: cli.FileOrDash,  // the network and what happens to it, or - for standard input
  seed: u64 = 1,             // chooses the radio's luck
  summary: Bool,             // prints only what became of each order
}

Options is cli.Cli { scenario as "SCENARIO" }

fn read_scenario(file: cli.FileOrDash) -> Scenario {
  bytes = io.reader_or_stdin(file.path()).read_all()
  scenario.parse(bytes.utf8() else fail Invalid { reason: "the scenario isn't UTF-8" })
}

fn report_invalid(invalid: Invalid) -> u8 {
  place = if invalid.line_number is some(number) { "line {number}: " } else { "" }
  io.report(2, "meters: {system.unquoted_line(place + invalid.reason)}")
}

fn main() -> u8 {
  // Exit code 1 means that an honest meter was fooled, and 0 that none was.
  claim if result == 1 {
    last simulation.run returned run and run.has_accepted_forgery()
  }

  claim if result == 0 {
    every simulation.run returned run { not run.has_accepted_forgery() }
  }

  options = cli.read<Options>("meters") catch e { return cli.report(e) }
  chosen = read_scenario(options.scenario) catch e {
    return match e {
      Invalid(invalid) => report_invalid(invalid)
      io.Error(error) => io.report(2, "meters: {error}")
    }
  }

  finished = simulation.run(chosen, options.seed)
  names = chosen.names.keys()
  text = if options.summary {
    report.describe_summary(finished, names)
  } else {
    report.describe(finished, names)
  }

  io.with_stdout(add => add(text)) catch e { return io.report(3, "meters: output was lost: {e}") }

  if finished.has_accepted_forgery() { 1 } else { 0 }
}
