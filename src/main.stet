// The command line. This is the only module that reads or prints anything.
import cli
import io
import scan
import system
import ./audit
import ./checker
import ./both_versions
import ./concurrent
import ./overrides
import ./plan { Plan }
import ./plan_report
import ./python
import ./sequential
import ./syntax { Handler, Mistake, Program }
import ./timeline { Trace }
import ./world { Percent, Scenario, World }

const byte_order_mark = "\u{feff}"

// Turns sequential page handlers into service calls that start as early as they can.
data Options {
  handler: Text?,  // use only this handler
  command: Command,
}

type Command =
  | check(file: cli.File)                    // look for mistakes in the source
  | plan(file: cli.File)                     // show what each call waits for, and the slowest chain
  | compile(file: cli.File)                  // print a Python module with explicit starts and waits
  | compare(file: cli.File, CompareOptions)  // run both versions many times, on made-up replies
  | trace(file: cli.File, TraceOptions)      // run both versions once, and show each call

type RunCount = u32 where it >= 1

data CompareOptions {
  runs: RunCount = 1000,      // how many seeds to try
  seed: u32 = 1,              // the first seed
  jitter: Percent = 25,       // how far a delay may be from the typical one
  failures: Percent = 2,      // how many calls fail
  failing: List<Text>,        // make every call of this service fail
  fixed: List<(Text, Text)>,  // fix an input, a reply, a field of one, or size(PATH) of a list
}

data TraceOptions {
  seed: Int = 1,              // which made-up replies to use
  jitter: Percent = 0,        // how far a delay may be from the typical one
  failures: Percent = 0,      // how many calls fail
  failing: List<Text>,        // make every call of this service fail
  fixed: List<(Text, Text)>,  // fix an input, a reply, a field of one, or size(PATH) of a list
  json: Bool,                 // print a line of JSON for each handler, with the replies
}

Options is cli.Cli { handler as "--handler NAME", command as "COMMAND" }

CompareOptions is cli.Cli {
  jitter as "--jitter PERCENT"
  failures as "--failures PERCENT"
  failing as "--fail SERVICE"
  fixed as "--set PATH=VALUE"
}

TraceOptions is cli.Cli {
  jitter as "--jitter PERCENT"
  failures as "--failures PERCENT"
  failing as "--fail SERVICE"
  fixed as "--set PATH=VALUE"
}

table StopReason | exit_code: u8 {
  bad_source     | 1
  bad_input      | 2
  disagreement   | 3
}

data Stop { reason: StopReason, message: Text }

fn bad_input(message: Str) -> Stop { Stop { reason: :bad_input, message: "serentak: {message}" } }

// Words a mistake as compilers do, so that an editor can jump to it.
fn describe(mistake: Mistake, file: cli.File, source: Str) -> Text {
  position = scan.position(source, mistake.at)
  "{file.setting()}:{position.line}:{position.column}: {mistake.message}"
}

// Returns the file's program, with only the handler that was asked for, if one was.
fn load(file: cli.File, only: Text?) -> Program {
  contents = io.read_text(file.path()) catch e { fail bad_input("{e.unquoted()}") }
  source = contents.trim_prefix(byte_order_mark)
  var program = checker.read_program(source) catch mistake {
    fail Stop { reason: :bad_source, message: describe(mistake, file, source) }
  }

  if only is some(name) {
    program.handlers.retain(handler => handler.name == name)
    if program.handlers.is_empty() { fail bad_input("--handler {name}: there's no such handler") }
  }

  if program.handlers.is_empty() {
    fail Stop { reason: :bad_source, message: "{file.setting()}: there's no handler" }
  }

  program
}

fn scenario_for(program: Program, failing: [Text], settings: [(Text, Text)]) -> Scenario {
  {
    overrides.check_failing(program.services, failing)
    scenario = overrides.read_settings(program.services, program.handlers, settings)
    Scenario { ..scenario, failing: copy failing }
  } catch e {
    fail bad_input(e.message)
  }
}

fn compare(program: Program, options: CompareOptions) -> Text {
  scenario = Scenario {
    ..scenario_for(program, options.failing, options.fixed),
    seed: options.seed,
    jitter: options.jitter,
    failure_rate: options.failures,
  }

  program.handlers
    .map(handler => {
      found = both_versions.compare(
        program.services,
        handler,
        copy scenario,
        options.runs,
      ) catch e {
        fail disagreement(handler, e.seed, e.breach)
      }

      found.report(handler.name)
    })
    .join("\n")
}

fn trace_each(program: Program, options: TraceOptions) -> Text {
  scenario = Scenario {
    ..scenario_for(program, options.failing, options.fixed),
    seed: options.seed,
    jitter: options.jitter,
    failure_rate: options.failures,
  }

  services = program.services
  program.handlers
    .map(handler => {
      made_up = World(services, handler, scenario)
      written = sequential.simulate(handler, made_up)
      fast = concurrent.simulate(Plan(services, handler), made_up)
      if audit.find_breach(services, written, fast) is some(breach) {
        fail disagreement(handler, options.seed, breach)
      }

      traced = Trace { services, handler: handler.name, inputs: made_up.inputs(), written, fast }
      if options.json { traced.json() } else { traced.chart() }
    })
    .join(if options.json { "" } else { "\n" })
}

fn disagreement(handler: Handler, seed: Int, breach: audit.Breach) -> Stop {
  message =
    "serentak: {handler.name} was compiled wrongly: with --seed {seed}, {breach.description}"
  Stop { reason: :disagreement, message }
}

// Returns all of the output, so that a command that fails prints none.
fn run(options: Options) -> Text {
  match options.command {
    :check(file) => {
      count = load(file, options.handler).handlers.size
      "No mistakes in {count.with_noun("handler", "handlers")}.\n"
    }
    :plan(file) => {
      program = load(file, options.handler)
      program.handlers.map(handler => plan_report.report(program.services, handler)).join("\n")
    }
    :compile(file) => python.emit(load(file, options.handler))
    :compare(file, compare_options) => compare(load(file, options.handler), compare_options)
    :trace(file, trace_options) => trace_each(load(file, options.handler), trace_options)
  }
}

fn main() -> u8 {
  options = cli.read<Options>("serentak") catch e { return cli.report(e) }
  output = run(options) catch stop {
    return io.report(stop.reason.exit_code, "{system.unquoted_line(stop.message)}")
  }

  io.with_stdout(print => print(output)) catch e {
    return io.report(2, "serentak: the output is incomplete: {e}")
  }

  0
}
