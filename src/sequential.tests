import ./helpers

fn run_of(body: Str, failing: [Str] = []) -> Text {
  program = helpers.program_of(body)
  scenario = helpers.scenario(failing)
  handler = program.handlers[0]
  helpers.summary(program, simulate(handler, World(program.services, handler, scenario)))
}

test "calls run from left to right, and arguments first" {
  expect run_of("return \{ b: slow(quick(0)), a: [count(5) * 2] }")
    == `quick(0)@0 slow(1)@10 count(5)@110 => {"a": [6], "b": 2} @130`
}

test "branches, returns, `and` and `or` skip calls" {
  expect run_of("if no() \{ add(1) } else if on \{ return 7 } return quick(0)") == "no()@0 => 7 @30"
  expect run_of("return [off and yes(), on or yes(), on and no()]")
    == "no()@0 => [false, true, false] @30"
}

test "a failure ends the handler" {
  expect run_of("add(1) \n slow(1) \n add(2) return 0", ["slow"])
    == "add(1)@0 slow(1)@50 => slow on line 2 @150"
}

test "a fallback takes the place of a failed call's reply, and of no other" {
  expect run_of("return quick(extra(0))") == "extra(0)@0 quick(8)@20 => 1 @30"
  expect run_of("return quick(extra(0))", ["extra"]) == "extra(0)@0 quick(-1)@20 => 1 @30"
}

test "a call that fell back is reported if a change or another failure follows it" {
  expect run_of("add(1) \n extra(0) \n extra(1) \n add(quick(0)) return 0", ["extra"])
    == "add(1)@0 extra(0)@50 extra(1)@70 quick(0)@90 => extra on line 2 @100"
  expect run_of("extra(0) \n slow(0) return 0", ["extra", "slow"])
    == "extra(0)@0 slow(0)@20 => extra on line 1 @120"
}

test "a loop works out its list once, and runs a round for each of the first items" {
  expect run_of(
    "l = [5, quick(0), 7] n = 0 for x in first 2 of l \{ l = [] n = n * 10 + x } return n"
  ) == "quick(0)@0 => 51 @10"
  expect run_of("for x in first 9 of [5, 6, 7] \{ add(x) if x == 6 \{ return x } } return 0")
    == "add(5)@0 add(6)@50 => 6 @100"
  expect run_of("for x in first 9 of [] \{ return x } return 0") == "=> 0 @0"
}
