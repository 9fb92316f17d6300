import ./helpers

fn run_of(body: Str, failing: [Str] = []) -> Text {
  program = helpers.program_of(body)
  scenario = helpers.scenario(failing)
  handler = program.handlers[0]
  helpers.summary(program, simulate(handler, World(program.services, handler, scenario)))
}

test "calls run from left to right, and arguments first" {
  expect run_of("return \{ b: slow(quick(0)), a: [count(5) * 2] }")
    == `quick(0)@0 slow(1)@10 count(5)@110 => {"a": [6], "b": 2} @130`
}

test "branches, returns, `and` and `or` skip calls" {
  expect run_of("if no() \{ add(1) } else if on \{ return 7 } return quick(0)") == "no()@0 => 7 @30"
  expect run_of("return [off and yes(), on or yes(), on and no()]")
    == "no()@0 => [false, true, false] @30"
}

test "a failure ends the handler" {
  expect run_of("add(1) \n slow(1) \n add(2) return 0", ["slow"])
    == "add(1)@0 slow(1)@50 => slow on line 2 @150"
}
