// The command line. This is the only module that reads or prints anything.
import cli
import io
import scan
import system
import ./checker
import ./syntax { Mistake }

// Turns sequential page handlers into service calls that start as early as they can.
type Command =
  | check(file: cli.File)  // look for mistakes in the source

Command is cli.Cli

table Failure | exit_code: u8 {
  bad_source  | 1
  bad_input   | 2
}

data Stop { failure: Failure, message: Text }

// Words a mistake as compilers do, so that an editor can jump to it.
fn describe(mistake: Mistake, file: cli.File, source: Str) -> Text {
  position = scan.position(source, mistake.at)
  "{file.setting()}:{position.line}:{position.column}: {mistake.message}"
}

fn load(file: cli.File) -> syntax.Program {
  source = io.read_text(file.path()) catch e {
    fail Stop { failure: :bad_input, message: "serentak: {e.unquoted()}" }
  }

  checker.read_program(source) catch mistake {
    fail Stop { failure: :bad_source, message: describe(mistake, file, source) }
  }
}

fn run(command: Command) {
  match command {
    :check(file) => {
      program = load(file)
      Console.print("No mistakes in {program.handlers.size.with_noun("handler", "handlers")}.")
    }
  }
}

fn main() -> u8 {
  command = cli.read<Command>("serentak") catch e { return cli.report(e) }
  run(command) catch stop {
    return io.report(stop.failure.exit_code, "{system.unquoted_line(stop.message)}")
  }

  0
}
