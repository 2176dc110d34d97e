// The command: reads a scenario, simulates it with and without the pool, and prints a report.
import cli
import io
import system
import ./narration
import ./network { LossPercent, Percent }
import ./report
import ./scenario { Scenario }
import ./scenario_file
import ./simulation

// Simulates cooperatives that lend each other idle build machines. FILE is a scenario in JSON, or -
// for standard input. The options override the scenario's values.
data Options {
  file: cli.FileOrDash,
  seed: Int?,          // decides when jobs arrive, and which packets go wrong
  loss: LossPercent?,  // the percentage of packets that are lost
  repeat: Percent?,    // the percentage of the rest that arrive twice
  trace: Bool,         // print what each node does, before the report
}

Options is cli.Cli { file as "FILE" }

fn load(options: Options) -> Scenario {
  var loaded = scenario_file.parse(io.reader_or_stdin(options.file.path()).read_all())
  if options.seed is some(seed) { loaded.seed = seed }
  if options.loss is some(percent) { loaded.network.loss_percent = percent }
  if options.repeat is some(percent) { loaded.network.repeat_percent = percent }
  loaded
}

fn complain(exit_code: u8, message: Str) -> u8 {
  io.report(exit_code, "buildpool: {system.unquoted_line(message)}")
}

fn main() -> u8 {
  options = cli.read<Options>("buildpool") catch e { return cli.report(e) }
  loaded = load(options) catch e {
    return match e {
      scenario_file.Invalid(problem) => complain(1, problem.message)
      io.Error(problem) => complain(2, "{problem}")
    }
  }

  io.with_stdout(print => {
    pooled = simulation.run(loaded, step => {
      if options.trace { print(narration.narrate(loaded, step)) }
    })

    if options.trace { print("\n") }
    print(report.render(loaded, pooled, simulation.run_alone(loaded)))
  }) catch e {
    return complain(3, "the output is incomplete: {e.text()}")
  }

  0
}
