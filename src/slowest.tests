import ./checker
import ./helpers
import ./random_source { Features }
import ./sequential
import ./syntax { Program }
import ./value

fn slowest_in(program: Program) -> SlowestCase {
  find(program.services, program.handlers[0], Plan(program.services, program.handlers[0]))
}

fn slowest_of(body: Str) -> SlowestCase { slowest_in(helpers.program_of("{body} return 0")) }

// Searches, even if there are few enough ways to try them all.
fn search_in(program: Program) -> SlowestCase {
  handler = program.handlers[0]
  find(program.services, handler, Plan(program.services, handler), max_ways: 1)
}

fn search_of(body: Str) -> SlowestCase { search_in(helpers.program_of("{body} return 0")) }

fn steps_of(case: SlowestCase) -> List<Int> { case.chain.map(link => Int(link.step)) }

test "the chain follows data, changes and conditions" {
  expect steps_of(slowest_of("a = quick(0) b = quick(1) count(0) slow(a)")) == [0, 3]
  expect steps_of(slowest_of("quick(0) slow(0) reserve(1) count(1)")) == [1, 2, 3]
  expect steps_of(slowest_of("if yes() \{ count(1) } reserve(1)")) == [0, 1, 2]
}

test "a guess that's canceled just as a call starts isn't in the chain" {
  case = slowest_of("c = yes() n = 1 if c \{ n = slow(0) } m = slow(n) if not c \{ slow(m + 1) }")
  expect (case.elapsed_ms, steps_of(case)) == (230, [0, 2, 3])
}

test "the slowest branch is found, however rarely it's taken" {
  case = slowest_of("if quick(0) * 3 == 999_999 \{ add(1) } else \{ count(1) }")
  expect (case.elapsed_ms, case.sequential_ms, steps_of(case)) == (60, 60, [0, 1])
  expect case.skipped == [2] and case.is_exhaustive
}

test "no value is worked out, however large" {
  expect slowest_of("n = quick(0) + 2 {"n = n * n ".repeat(60)} slow(n)").elapsed_ms == 110
}

test "a chain doesn't join calls that exclude each other" {
  expect slowest_of("if on \{ add(1) } reserve(1) if not on \{ add(2) }").elapsed_ms == 90
}

test "the search takes one number for a value too" {
  case = search_of(List.filled_by(20, n => "if quick(0) == {n} \{ add({n}) }").join(" "))
  expect case.elapsed_ms == 10 + 50 and not case.is_exhaustive
}

// Each of these values has one way more than it has tests.
fn tests_of_values(counts: [Int]) -> Text {
  var body = ""
  for value, count in counts {
    for n in 0..count { body.add("if quick({value}) > {n} \{ slow({value}) } ") }
  }

  body
}

test "it searches only if the tests can be answered together in more than 4,096 ways" {
  set_time_limit(120s)
  expect slowest_of(tests_of_values([15, 15, 15])).is_exhaustive
  expect slowest_of(tests_of_values([15, 15, 7]) + "if on \{ add(1) }").is_exhaustive
  expect not slowest_of(tests_of_values([15, 15, 8]) + "if on \{ add(1) }").is_exhaustive
  expect not slowest_of(tests_of_values([16, 240])).is_exhaustive
}

test "a loop alone has one way more than it has rounds" {
  set_time_limit(120s)
  (first, second) = ("for x in first 63 of pair() \{ quick(x) }", "of pair() + [1] \{ add(x) }")
  var case = slowest_of("{first} for x in first 63 {second}")
  expect case.is_exhaustive and case.elapsed_ms == 15 + 10 + 63 * 50
  case = slowest_of("{first} for x in first 64 {second}")
  expect not case.is_exhaustive and case.elapsed_ms == 15 + 10 + 64 * 50
}

test "a list's size is never below 0" {
  body = "if size(ids) == 0 \{ return 1 } if size(ids) > 0 \{ return 2 } add(1) return 0"
  program = helpers.program_of(body, "ids: [int]")
  expect slowest_in(program).skipped == [0]
  expect search_in(program).skipped == [0]
}

const most = "9223372036854775807"

table Pair         | first: Str            | second: Str           | can_both_hold: Bool {
  no_gap           | "quick(0) > 4"        | "5 > quick(0)"        | false
  one_between      | "quick(0) > 4"        | "6 > quick(0)"        | true
  opposite         | "quick(0) == -1"      | "-1 != quick(0)"      | false
  beyond_64_bits   | "quick(0) >= {most}"  | "quick(0) != {most}"  | true
  same_arithmetic  | "quick(0) + 1 == 1"   | "quick(0) + 1 == 2"   | false
  both_written     | "1 == 1"              | "2 == 1"              | false
  written_texts    | `"a" == "a"`          | `"a" != "b"`          | true
  other_arguments  | "quick(0) == 1"       | "quick(1) == 2"       | true
  other_arithmetic | "quick(0) == 1"       | "quick(0) + 0 == 2"   | true
  neither_written  | "quick(0) < quick(1)" | "quick(1) < quick(0)" | true
}

test "tests of the same value go together, and others are independent" {
  pair = each(Pair.all)
  case = slowest_of("if {pair.first} \{ add(1) } if {pair.second} \{ add(2) }")
  expect case.skipped.is_empty() == pair.can_both_hold
}

test "a read that's made again after a change is another value" {
  expect slowest_of("if count(0) == 1 \{ reserve(1) } if count(0) == 2 \{ add(1) }").skipped == []
}

test "the search finds the one number that gets past every check" {
  checks = List.filled_by(200, at => if at == 137 { "" } else { "if n == {at} \{ return 1 }" })
  case = search_of("n = quick(0) if n < 0 or n > 199 \{ return 1 } {checks.join(" ")} add(1)")
  expect (case.elapsed_ms, steps_of(case)) == (60, [0, 1])
}

test "with many conditions, the search gets past the early returns" {
  body = List.filled_by(20, n => "if quick({n}) > 0 \{ return 1 } if count({n}) > 0 \{ add({n}) }")
  case = slowest_of(body.join(" "))
  expect case.elapsed_ms == 20 + 20 * 50 and not case.is_exhaustive
}

test "the search gets past checks that have to come out in different ways" {
  // Any number from 20 up passes them all.
  checks = List.filled_by(10, at => "if n == {at} \{ return 1 } if not n > {at + 10} \{ return 2 }")
  case = search_of("n = quick(0) {checks.join(" ")} add(1)")
  expect (case.elapsed_ms, steps_of(case)) == (60, [0, 1])
}

// Returns a condition on the inputs g0, g1 and so on, which has this truth if they have `truths`.
fn check_that_is(truth: Bool, truths: [Bool], depth: Int, edit rng: random.Rng) -> Text {
  if depth == 0 or rng.below(3) == 0 {
    input = rng.below(truths.size)
    return if truths[input] == truth { "g{input}" } else { "not g{input}" }
  }

  // One side is enough to make an `or` true, or an `and` false.
  is_either = rng.below(2) == 0
  other_truth = if is_either == truth { rng.below(2) == 0 } else { truth }
  var sides = [truth, other_truth].map(side => check_that_is(side, truths, depth - 1, edit rng))
  rng.shuffle(edit sides)
  "({sides.join(if is_either { " or " } else { " and " })})"
}

// Puts a random handler's statements behind checks of new inputs, which some run passes.
fn behind_checks(source: Str, seed: Int) -> Text {
  var rng = random.new(seed), opening = "", closing = ""
  truths = List.filled_by(40, _ => rng.below(2) == 0)
  for _ in 0..20 {
    is_nested = rng.below(3) == 0
    opening.add("if {check_that_is(is_nested, truths, 2, edit rng)} \{\n")
    if is_nested { closing.add("return 0 }\n") } else { opening.add("return 0 }\n") }
  }

  inputs = List.filled_by(truths.size, input => ", g{input}: bool").join("")
  (declarations, some(body)) = source.cut_text(") \{\n") else panic("it has a handler")
  "{declarations}{inputs}) \{\n{opening}{body}{closing}"
}

// It's still a search, so on other seeds it can be a little off, about once in 200.
test "checks that take no time leave the slowest chain as slow as it is without them" {
  set_time_limit(120s)
  for seed in 0..60 {
    source = random_source.source(seed)
    bare = slowest_in(checker.read_program(source))
    if not bare.is_exhaustive { continue }

    checked = slowest_in(checker.read_program(behind_checks(source, seed)))
    expect (seed, checked.elapsed_ms) == (seed, bare.elapsed_ms)
  }
}

test "the chain has no gaps, and no made-up run at typical delays is slower" {
  set_time_limit(120s)
  for handler_seed in 0..400 {
    features = Features { never_guessed: 250 <= handler_seed < 340, loops: handler_seed >= 320 }
    source = random_source.source(handler_seed, features)
    program = checker.read_program(source)
    handler = program.handlers[0]
    plan = Plan(program.services, handler)
    case = find(program.services, handler, plan)
    expect case.chain.sum(link => link.end_ms - link.start_ms) == case.elapsed_ms
    expect case.elapsed_ms <= case.sequential_ms
    if not case.is_exhaustive { continue }

    for seed in 0..20 {
      scenario = Scenario { seed }
      run = concurrent.simulate(plan, World(program.services, handler, scenario))
      expect run.elapsed_ms <= case.elapsed_ms
    }
  }
}

// Returns a test of `on`, or one that compares a number or a text with a written one.
fn random_test(edit rng: random.Rng) -> Text {
  if rng.below(8) == 0 { return "on" }
  is_text = rng.below(4) == 0
  symbol = ["==", "!=", "<", "<=", ">", ">="][rng.below(if is_text { 2 } else { 6 })]
  var sides: List<Text> = if is_text {
    ["tier", "\"{rng.below(3)}\""]
  } else {
    [["quick(0)", "quick(0)", "n"][rng.below(3)], "{[-1, 0, 1, 3, 6][rng.below(5)]}"]
  }

  rng.shuffle(edit sides)
  sides.join(" {symbol} ")
}

fn random_branch(at: Int, edit rng: random.Rng) -> Text {
  var condition = random_test(edit rng)
  if rng.below(2) == 0 {
    condition.add([" and ", " or "][rng.below(2)] + random_test(edit rng))
  }

  call = ["add", "reserve", "count", "slow"][rng.below(4)]
  "if {condition} \{ {call}({at}) {if rng.below(6) == 0 { "return 1" } else { "" }} }"
}

// Returns the times of each version, for values that answer those tests in every possible way.
fn times_of_every_run(program: Program) -> List<(Int, Int)> {
  handler = program.handlers[0]
  plan = Plan(program.services, handler)
  var times = List<(Int, Int)>()
  for choice in 0..800 {
    fixed: Map<Text, value.Value> = Map.of_pairs([
      ("quick", value.of_int(choice % 10 - 2)),
      ("n", value.of_int(choice / 10 % 10 - 2)),
      ("tier", :text("{choice / 100 % 4}")),
      ("on", :bool(choice >= 400)),
    ])
    scenario = Scenario { fixed }
    made_up = World(program.services, handler, scenario)
    fast = concurrent.simulate(plan, made_up)
    times.push((fast.elapsed_ms, sequential.simulate(handler, made_up).elapsed_ms))
  }

  times
}

// On other seeds a search can come out low, about once in 500.
test "if tests compare values with written ones, the chain is that of the slowest real run" {
  set_time_limit(120s)
  var searches = 0
  for seed in 0..120 {
    var rng = random.new(seed)
    body = List.filled_by(1 + seed % 20, at => random_branch(at, edit rng)).join(" ")
    program = helpers.program_of("{body} return 0", "on: bool, n: int, tier: text")
    slowest_run = times_of_every_run(program).max()
    for case in [slowest_in(program), search_in(program)] {
      expect (body, some((case.elapsed_ms, case.sequential_ms))) == (body, slowest_run)
      if not case.is_exhaustive { searches += 1 }
    }
  }

  expect 40 < searches <= 120
}
