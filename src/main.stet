// The command line. Only this module reads or writes anything.
import cli
import io
import system
import ./invent { Edits, Failures }
import ./report
import ./scenario
import ./simulation

// Simulates a family that keeps a long video on a few slow machines.
type Command =
  | run(scenario: cli.FileOrDash)  // play a scenario: report the versions read and the bytes moved
  | invent(Invention)              // print a random scenario

data Invention {
  seed: Int = 1,          // the same seed gives the same scenario
  survive: Failures = 1,  // how many holders may fail
  edits: Edits = 5,       // how many times the video is edited
}

Command is cli.Cli
Invention is cli.Cli

// The ways that a command can fail. Each one holds the message for the user.
type Failure = bad_scenario(Text) | read_failed(Text) | write_failed(Text)

fn play(file: cli.FileOrDash) -> Text {
  bytes = io.reader_or_stdin(file.path()).read_all() catch e { fail Failure.read_failed("{e}") }
  text = bytes.utf8() else fail Failure.bad_scenario("the scenario isn't UTF-8")
  run = simulation.run(scenario.parse(text)) catch e { fail Failure.bad_scenario(e.message) }
  report.render(run)
}

fn obey(command: Command) {
  output = match command {
    :run(file) => play(file)
    :invent(options) => invent.invent(options.seed, options.survive, options.edits)
  }

  io.with_stdout(add => add(output)) catch e {
    fail Failure.write_failed("the output is incomplete: {e.text()}")
  }
}

// Prints the message on standard error, with any control characters escaped, and returns the code.
fn report_error(exit_code: u8, message: Str) -> u8 {
  io.report(exit_code, "quorums: {system.unquoted_line(message)}")
}

fn main() -> u8 {
  command = cli.read<Command>("quorums") catch e { return cli.report(e) }
  obey(command) catch failure {
    return match failure {
      :bad_scenario(message) => report_error(1, message)
      :read_failed(message) => report_error(2, message)
      :write_failed(message) => report_error(3, message)
    }
  }

  0
}
