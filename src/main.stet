// progress [FILE] [--until TICK] [--seed N] [--trace]
//
// Reads a scenario from the file or from standard input, runs it, and prints a report.
import cli
import io
import system
import ./parser { BadLine }
import ./plan { Plan, TooBig }
import ./report
import ./simulation { Simulation }
import ./validity { BadDataflow }

// Runs a dataflow on simulated workers, and shows when each operator may close each timestamp.
data Options {
  file: cli.File?,  // the scenario, which is otherwise read from standard input
  until: Size?,     // stop after this tick
  seed: u64 = 1,    // decides which messages are lost, repeated and delayed
  trace: Bool,      // first print each numbered update and each closing as it happens
}

Options is cli.Cli { file as "FILE", until as "--until TICK", seed as "--seed N" }

data NotText {}

fn read_plan(file: cli.File?) -> Frozen<Plan> {
  bytes = io.reader_or_stdin(file?.path()).read_all()
  text = bytes.utf8() else fail NotText {}
  Frozen.of(Plan.new(parser.parse(text.trim_prefix("\u{feff}"))))
}

// Prints the message on standard error, with any control characters escaped, and returns the code.
fn complain(exit_code: u8, message: Str) -> u8 {
  io.report(exit_code, "progress: {system.unquoted_line(message)}")
}

fn main() -> u8 {
  options = cli.read<Options>("progress") catch e { return cli.report(e) }
  plan = read_plan(options.file) catch e {
    return match e {
      io.Error(problem) => complain(2, "{problem}")
      NotText(_) => complain(2, "the scenario isn't UTF-8")
      BadLine(line) => complain(2, "line {line.number}: {line.message}")
      BadDataflow(problem) => complain(2, problem.message())
      TooBig(big) => complain(2, "the scenario has more than {big.limit.with_commas()} timestamps")
    }
  }

  var run = Simulation.new(plan, options.seed)
  io.with_stdout(print => {
    run.run(options.until, happening => {
      if options.trace { print(report.trace_line(plan, happening)) }
    })

    print(report.summary(run))
  }) catch e {
    return complain(3, "the output is incomplete: {e}")
  }

  if run.is_finished() { 0 } else { 1 }
}
