// The command line. This is the only module that reads or prints anything.
import cli
import io
import scan
import system
import ./both_versions { Disagreement, Runs }
import ./checker
import ./overrides
import ./plan { Plan }
import ./plan_report
import ./python
import ./syntax { Handler, Mistake, Program }
import ./timeline { Trace }
import ./world { Percent, Scenario, World }

const byte_order_mark = "\u{feff}"

// Turns sequential page handlers into service calls that start as early as they can.
data Options {
  handler: Text?,  // use only this handler
  command: Command,
}

type Command =
  | check(file: cli.File)                    // look for mistakes in the source
  | plan(file: cli.File)                     // show what each call waits for, and the slowest chain
  | compile(file: cli.File)                  // print a Python module with explicit starts and waits
  | compare(file: cli.File, CompareOptions)  // run both versions many times, on made-up replies
  | trace(file: cli.File, TraceOptions)      // run both versions once, and show each call

type RunCount = u32 where it >= 1

data CompareOptions {
  runs: RunCount = 1000,      // how many seeds to try
  seed: u32 = 1,              // the first seed
  jitter: Percent = 25,       // how far a delay may be from the typical one
  failures: Percent = 2,      // how many calls fail
  failing: List<Text>,        // make every call of this service fail
  fixed: List<(Text, Text)>,  // fix an input, a reply, a field of one, or size(PATH) of a list
}

data TraceOptions {
  seed: Int = 1,              // which made-up replies to use
  jitter: Percent = 0,        // how far a delay may be from the typical one
  failures: Percent = 0,      // how many calls fail
  failing: List<Text>,        // make every call of this service fail
  fixed: List<(Text, Text)>,  // fix an input, a reply, a field of one, or size(PATH) of a list
  json: Bool,                 // print a line of JSON for each handler, with the replies
}

Options is cli.Cli { handler as "--handler NAME", command as "COMMAND" }

CompareOptions is cli.Cli {
  jitter as "--jitter PERCENT"
  failures as "--failures PERCENT"
  failing as "--fail SERVICE"
  fixed as "--set PATH=VALUE"
}

TraceOptions is cli.Cli {
  jitter as "--jitter PERCENT"
  failures as "--failures PERCENT"
  failing as "--fail SERVICE"
  fixed as "--set PATH=VALUE"
}

table StopReason | exit_code: u8 {
  bad_source     | 1
  bad_input      | 2
  disagreement   | 3
}

data Stop { reason: StopReason, message: Text }

fn bad_input(message: Str) -> Stop { Stop { reason: :bad_input, message: "serentak: {message}" } }

// Words a mistake as compilers do, so that an editor can jump to it.
fn describe(mistake: Mistake, file: cli.File, source: Str) -> Text {
  position = scan.position(source, mistake.at)
  "{file.setting()}:{position.line}:{position.column}: {mistake.message}"
}

// Returns the file's program, with only the handler that was asked for, if one was.
fn load(file: cli.File, only: Text?) -> Program {
  contents = io.read_text(file.path()) catch e { fail bad_input("{e.unquoted()}") }
  source = contents.trim_prefix(byte_order_mark)
  var program = checker.read_program(source) catch mistake {
    fail Stop { reason: :bad_source, message: describe(mistake, file, source) }
  }

  if only is some(name) {
    program.handlers.retain(handler => handler.name == name)
    if program.handlers.is_empty() { fail bad_input("--handler {name}: there's no such handler") }
  }

  if program.handlers.is_empty() {
    fail Stop { reason: :bad_source, message: "{file.setting()}: there's no handler" }
  }

  program
}

// `compare` and `trace` share these options, but each declares its own, as their defaults differ.
fn scenario_for(
  program: Program,
  seed: Int,
  jitter: Percent,
  failure_rate: Percent,
  failing: [Text],
  settings: [(Text, Text)],
) -> Scenario {
  {
    overrides.check_failing(program.services, failing)
    scenario = overrides.read_settings(program.services, program.handlers, settings)
    Scenario { ..scenario, seed, jitter, failure_rate, failing: copy failing }
  } catch e {
    fail bad_input(e.message)
  }
}

fn compare(program: Program, options: CompareOptions) -> Text {
  CompareOptions { runs, seed, jitter, failures, failing, fixed } = options
  scenario = scenario_for(program, seed, jitter, failures, failing, fixed)
  program.handlers
    .map(handler => {
      summary = both_versions.compare(program.services, handler, copy scenario, runs) catch e {
        fail compiled_wrongly(handler, e)
      }

      summary.report(handler.name)
    })
    .join("\n")
}

fn trace_each(program: Program, options: TraceOptions) -> Text {
  TraceOptions { seed, jitter, failures, failing, fixed, json } = options
  scenario = scenario_for(program, seed, jitter, failures, failing, fixed)
  services = program.services
  program.handlers
    .map(handler => {
      plan = Plan(services, handler)
      Runs { written, fast } = both_versions.run_once(services, handler, plan, scenario) catch e {
        fail compiled_wrongly(handler, e)
      }

      inputs = World(services, handler, scenario).inputs()
      traced = Trace { services, handler: handler.name, inputs, written, fast }
      if json { traced.json() } else { traced.chart() }
    })
    .join(if json { "" } else { "\n" })
}

fn compiled_wrongly(handler: Handler, found: Disagreement) -> Stop {
  message = "serentak: {handler.name} was compiled wrongly: with --seed {found.seed}, "
    + found.breach.description
  Stop { reason: :disagreement, message }
}

// Returns all of the output, so that a command that fails prints none.
fn run(options: Options) -> Text {
  match options.command {
    :check(file) => {
      count = load(file, options.handler).handlers.size
      "No mistakes in {count.with_noun("handler", "handlers")}.\n"
    }
    :plan(file) => {
      program = load(file, options.handler)
      program.handlers.map(handler => plan_report.report(program.services, handler)).join("\n")
    }
    :compile(file) => python.emit(load(file, options.handler))
    :compare(file, compare_options) => compare(load(file, options.handler), compare_options)
    :trace(file, trace_options) => trace_each(load(file, options.handler), trace_options)
  }
}

fn main() -> u8 {
  options = cli.read<Options>("serentak") catch e { return cli.report(e) }
  output = run(options) catch stop {
    return io.report(stop.reason.exit_code, "{system.unquoted_line(stop.message)}")
  }

  io.with_stdout(print => print(output)) catch e {
    return io.report(2, "serentak: the output is incomplete: {e}")
  }

  0
}
