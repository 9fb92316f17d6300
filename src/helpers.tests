// Small handlers for tests, over a few services whose delays are easy to add up.
import ./checker
import ./run { Run }
import ./syntax { Program }
import ./value { Value }
import ./world { Scenario }

// This is all on line 1, with the handler's first line.
const declarations = [
  "things stock, cart",
  "service quick(n: int) -> int takes 10ms",
  "service slow(n: int) -> int takes 100ms",
  "service yes() -> bool takes 30ms",
  "service no() -> bool takes 30ms",
  "service count(n: int) -> int takes 20ms reads stock",
  "service reserve(n: int) -> int takes 40ms changes stock",
  "service add(n: int) takes 50ms changes cart",
  "service fee(route: \{ from: int, to: int }) -> int takes 10ms",
  "service secret(n: int) -> int takes 25ms reads stock never guessed",
  "service pay(n: int) takes 50ms changes cart never guessed",
  "service pair() -> [int] takes 15ms",
  "service extra(n: int) -> int takes 20ms reads stock otherwise -1",
]

pub fn program_of(body: Str, inputs: Str = "on: bool, off: bool") -> Program {
  checker.read_program("{declarations.join(" ")} handler page({inputs}) \{ {body} }")
}

// Every bool is what its name says, every number is fixed, and the pair is 5 and 6.
pub fn scenario(failing: [Str] = []) -> Scenario {
  truths = [("on", true), ("off", false), ("yes", true), ("no", false)]
  numbers = [("quick", 1), ("slow", 2), ("count", 3), ("reserve", 4), ("extra", 8)]
  var fixed = Map<Text, Value>()
  for (name, truth) in truths { fixed[name] = :bool(truth) }
  for (name, number) in numbers { fixed[name] = value.of_int(number) }
  fixed["pair"] = value.of_list([value.of_int(5), value.of_int(6)])
  Scenario { fixed, failing: failing.map(name => Text(name)) }
}

// Lists each call with its start, and then the outcome with its time.
pub fn summary(program: Program, run: Run) -> Text {
  starts = run.exchanges.map(call => "{call.request.spelling(program.services)}@{call.start_ms} ")
  outcome = match run.outcome {
    :page(page) => page.json()
    :failure(failure) => "{program.services[failure.service].name} on line {failure.site.line}"
  }

  "{starts.join("")}=> {outcome} @{run.elapsed_ms}"
}
