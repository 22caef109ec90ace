// The command line, and all reading and writing of files.
import cli
import io
import system
import ./figure { Figure, Invalid }
import ./figure_file
import ./report

// Removes joints from an animated figure, and measures how much its performance changes.
data Options { command: Command }

type Command =
  | show(file: cli.File)  // list a figure's joints

Options is cli.Cli { command as "COMMAND" }

table Trouble | exit_code: u8 {
  bad_input   | 2
  lost_output | 3
}

data Failure { trouble: Trouble, message: Text }

fn load(path: Path) -> Figure {
  file = io.read(path) catch e { fail Failure { trouble: :bad_input, message: "{e}" } }
  figure_file.decode(file) catch Invalid(e) {
    fail Failure { trouble: :bad_input, message: "\"{path}\": {e.message}" }
  }
}

fn print(text: Str) {
  io.with_stdout(add => add(text)) catch e {
    fail Failure { trouble: :lost_output, message: "the report is incomplete: {e}" }
  }
}

fn run(command: Command) {
  match command {
    :show(file) => print(report.overview(load(file.path())))
  }
}

fn main() -> u8 {
  options = cli.read<Options>("marionette") catch e { return cli.report(e) }
  run(options.command) catch e {
    return io.report(e.trouble.exit_code, "marionette: {system.unquoted_line(e.message)}")
  }

  0
}
