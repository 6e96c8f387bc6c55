// suspects [SCRIPT] [--seed N] [--trace]
import cli
import io
import system
import ./report { Report }
import ./script { Script }
import ./simulation { Simulation, conflict_takes_more_than_a_third }

// Simulates a replication chain, and prints each rearrangement and the committed results. Reads the
// script from standard input if none is named.
data Options {
  script: cli.File?,
  seed: Int = 1,  // chooses the network's delays and losses
  trace: Bool,    // print every message too
}

Options is cli.Cli { script as "SCRIPT" }

type Failure = bad_script(Text) | write_failed(Text)

fn read_script(file: cli.File?) -> Script {
  bytes = io.reader_or_stdin(file?.path()).read_all() catch e { fail Failure.bad_script("{e}") }
  text = bytes.utf8() else fail Failure.bad_script("the script isn't UTF-8")
  script.parse(text) catch e {
    place = if e.line is some(line) { "line {line}: " } else { "" }
    fail Failure.bad_script("{place}{e.message}")
  }
}

// Returns the exit code for how the run ended.
fn run(options: Options) -> u8 {
  // No script, whatever its faults and its network, ends in a conflict while at most a third lie.
  claim if succeeds and result == 4 {
    last read_script returned parsed and not parsed.has_at_most_a_third_faulty()
  }

  // It succeeds only if the closing list has as many results as the script, numbered from 1.
  claim if succeeds and result == 0 {
    last read_script returned parsed
      and last Report.closing(_, ended) returned _
      and ended.lists_up_to(parsed.submissions.size)
  }

  // The closing list leaves out no member's commit, unless a conflict ended the run.
  claim before Report.closing(_, ended) { ended.lists_every_commit() }

  script = read_script(options.script)
  report = Report { script, shows_messages: options.trace }
  var simulation = Simulation(script, options.seed)
  io.with_stdout(print => {
    print(report.opening(simulation.chain))
    simulation.run(seen => if report.line(seen) is some(line) { print(line) })
    print(report.closing(simulation))
  }) catch e {
    fail Failure.write_failed("the output is incomplete: {e.text()}")
  }

  proof conflict_takes_more_than_a_third(simulation)
  if simulation.commits.conflict is not none { return 4 }
  if simulation.is_finished() { 0 } else { 1 }
}

fn report_error(exit_code: u8, message: Str) -> u8 {
  io.report(exit_code, "suspects: {system.unquoted_line(message)}")
}

fn main() -> u8 {
  options = cli.read<Options>("suspects") catch e { return cli.report(e) }
  run(options) catch failure {
    match failure {
      :bad_script(message) => report_error(2, message)
      :write_failed(message) => report_error(3, message)
    }
  }
}
