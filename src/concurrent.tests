import ./audit
import ./checker
import ./helpers
import ./needs
import ./plan_report
import ./random_source { Features }
import ./sequential
import ./syntax { Handler, Service, Site }

fn run_of(body: Str, failing: [Str] = []) -> Text {
  program = helpers.program_of(body)
  scenario = helpers.scenario(failing)
  handler = program.handlers[0]
  plan = Plan(program.services, handler)
  helpers.summary(program, simulate(plan, World(program.services, handler, scenario)))
}

test "a read starts when its data is there" {
  expect run_of("return [slow(0), count(quick(0)), slow(0)]")
    == "slow(0)@0 quick(0)@0 count(1)@10 => [2, 3, 2] @100"
  expect run_of("n = slow(0) if yes() \{ n = 7 } return quick(n)")
    == "slow(0)@0 yes()@0 quick(7)@30 => 1 @100"
  expect run_of("return on") == "=> true @0"
}

test "a read starts before its condition is known, but not once that's known to be false" {
  expect run_of("if no() \{ return slow(0) } return 5") == "no()@0 slow(0)@0 => 5 @30"
  expect run_of("if yes() and off \{ return slow(0) } return 5") == "yes()@0 => 5 @30"
  expect run_of("n = slow(0) if no() \{ quick(n) } return count(n)")
    == "slow(0)@0 no()@0 count(2)@100 => 3 @120"
}

test "a change waits for its conditions and for every earlier call" {
  expect run_of("slow(0) add(1) reserve(1) return quick(0)")
    == "slow(0)@0 quick(0)@0 add(1)@100 reserve(1)@150 => 1 @190"
  expect run_of("if no() \{ add(1) slow(0) } else \{ add(2) } return 0")
    == "no()@0 slow(0)@0 add(2)@30 => 0 @80"
  expect run_of("if on \{ if yes() \{ return 1 } } add(1) return 2") == "yes()@0 => 1 @30"
  expect run_of("slow(0) add(1) return 0", ["slow"]) == "slow(0)@0 => slow on line 1 @100"
}

test "a read waits for a change to its thing, or to learn that there's none" {
  expect run_of("reserve(1) return count(1)") == "reserve(1)@0 count(1)@40 => 3 @60"
  expect run_of("add(1) return count(1)") == "add(1)@0 count(1)@0 => 3 @50"
  expect run_of("slow(0) if no() \{ reserve(1) } return count(1)")
    == "slow(0)@0 no()@0 count(1)@30 => 3 @100"
}

test "a read isn't guessed if a wrong guess could run into a change" {
  expect run_of("if no() \{ count(1) } return reserve(1)") == "no()@0 reserve(1)@30 => 4 @70"
  expect run_of("if yes() \{ count(1) } return reserve(1)")
    == "yes()@0 count(1)@30 reserve(1)@50 => 4 @90"

  // In these, the change can't run without the read.
  expect run_of("if yes() \{ count(1) reserve(1) } return 0")
    == "yes()@0 count(1)@0 reserve(1)@30 => 0 @70"
  expect run_of("if no() \{ count(1) } count(1) return reserve(1)")
    == "no()@0 count(1)@0 reserve(1)@30 => 4 @70"
  expect run_of("if yes() \{ count(1) } if off \{ reserve(1) } return 0")
    == "yes()@0 count(1)@0 => 0 @30"
}

test "a read in a condition is guessed if the change can't be reached without it" {
  expect run_of("if yes() and count(1) > 0 \{ reserve(1) } return 0")
    == "yes()@0 count(1)@0 reserve(1)@30 => 0 @70"
  expect run_of("if not yes() or count(1) == 0 \{ return 1 } reserve(1) return 0")
    == "yes()@0 count(1)@0 reserve(1)@30 => 0 @70"

  // In these, it can.
  expect run_of("if yes() or count(1) > 0 \{ reserve(1) } return 0")
    == "yes()@0 reserve(1)@30 => 0 @70"
  expect run_of("if no() and count(1) == 0 \{ return 1 } reserve(1) return 0")
    == "no()@0 reserve(1)@30 => 0 @70"
}

test "a read that's never guessed starts once a line that uses it is known to be reached" {
  expect run_of("if no() \{ secret(1) } return 0") == "no()@0 => 0 @30"
  expect run_of("if yes() \{ secret(1) } return 0") == "yes()@0 secret(1)@30 => 0 @55"
  expect run_of("c = no() and secret(1) > 0 return 0") == "no()@0 => 0 @30"
  expect run_of("if slow(0) > 0 \{ secret(1) } if yes() \{ secret(1) } return 0")
    == "slow(0)@0 yes()@0 secret(1)@30 => 0 @100"
  expect run_of("if no() \{ secret(1) } else \{ secret(1) } return 0")
    == "no()@0 secret(1)@30 => 0 @55"
  expect run_of("if no() \{ secret(1) } else \{ secret(1) } return 0", ["no"])
    == "no()@0 => no on line 1 @30"
}

test "in all else it's an ordinary read, and the words do nothing to a change" {
  expect run_of("slow(0) secret(1) return 0", ["slow"])
    == "slow(0)@0 secret(1)@0 => slow on line 1 @100"
  expect run_of("reserve(1) secret(1) return 0") == "reserve(1)@0 secret(1)@40 => 0 @65"
  expect run_of("quick(0) if yes() \{ pay(1) pay(1) } return 0")
    == "quick(0)@0 yes()@0 pay(1)@30 pay(1)@80 => 0 @130"
}

test "the order of the sides of an `and` costs no time" {
  expect run_of(
    "a = yes() b = slow(0) > 0 if a and b \{ count(1) } if b and a \{ reserve(1) } return 0"
  ) == "yes()@0 slow(0)@0 count(1)@0 reserve(1)@100 => 0 @140"
}

test "lists are joined in order" {
  expect run_of("return [slow(0)] + [] + [quick(0), 7]") == "slow(0)@0 quick(0)@0 => [2, 1, 7] @100"
}

test "the order of a record's fields costs no call" {
  expect run_of("fee(\{ from: 1, to: 2 }) fee(\{ to: 2, from: 1 }) return 0")
    == `fee({"from": 1, "to": 2})@0 => 0 @10`
}

test "the failure that's reported is the earliest in the source that's reached" {
  expect run_of("slow(0) \n quick(0) return 0", ["quick", "slow"])
    == "slow(0)@0 quick(0)@0 => slow on line 1 @100"
  expect run_of("quick(0) \n slow(0) return 0", ["quick", "slow"])
    == "quick(0)@0 slow(0)@0 => quick on line 1 @10"
  expect run_of("if no() \{ quick(0) } add(1) return 0", ["quick"])
    == "no()@0 quick(0)@0 add(1)@30 => 0 @80"
  expect run_of("if no() \{ quick(0) } \n add(1) \n return quick(0)", ["quick"])
    == "no()@0 quick(0)@0 add(1)@30 => quick on line 3 @80"
}

test "the handler goes on with a fallback from the moment that its call fails" {
  expect run_of("slow(0) return [extra(0), quick(extra(0))]")
    == "slow(0)@0 extra(0)@0 quick(8)@20 => [8, 1] @100"
  expect run_of("slow(0) return [extra(0), quick(extra(0))]", ["extra"])
    == "slow(0)@0 extra(0)@0 quick(-1)@20 => [-1, 1] @100"
  expect run_of("if extra(0) > 0 \{ slow(0) add(1) } return 0", ["extra"])
    == "extra(0)@0 slow(0)@0 => 0 @20"
}

test "no change is made after a call that fell back, which is reported in its turn" {
  expect run_of("add(extra(0)) return 0", ["extra"]) == "extra(0)@0 => extra on line 1 @20"
  expect run_of("extra(0) \n extra(1) \n if yes() \{ reserve(1) } return count(0)", ["extra"])
    == "extra(0)@0 extra(1)@0 yes()@0 => extra on line 1 @30"

  // In these, the change comes first in the source, or the failed call wasn't needed.
  expect run_of("slow(0) add(1) return extra(0)", ["extra"])
    == "slow(0)@0 extra(0)@0 add(1)@100 => -1 @150"
  expect run_of("if no() \{ extra(0) } add(1) return extra(0)", ["extra"])
    == "no()@0 extra(0)@0 add(1)@30 => -1 @80"
}

test "if the handler fails, the earliest failure is reported even if it fell back" {
  expect run_of("extra(0) \n quick(0) return 0", ["quick", "extra"])
    == "extra(0)@0 quick(0)@0 => extra on line 1 @20"
  expect run_of("if no() \{ extra(0) } \n quick(0) return 0", ["quick", "extra"])
    == "no()@0 extra(0)@0 quick(0)@0 => quick on line 2 @30"
}

test "a variable may have different types in two branches, if it isn't used after them" {
  value = each("\{ q: 1 }", "\{ p: \{ q: 1 } }", "\{ p: 1 }", "1")
  expect run_of("v = \{ p: \{ p: 1 } } if on \{ v = {value} } return 0") == "=> 0 @0"
}

// Runs a loop whose item is x, over the pair. It has room for a third round.
fn run_of_loop(before: Str, body: Str, after: Str = "return 0") -> Text {
  run_of("{before} for x in first 3 of pair() \{ {body} } {after}")
}

test "the reads of all rounds start once the list is known, whatever else the rounds do" {
  expect run_of_loop("n = 0", "n = n + slow(x)", "return n")
    == "pair()@0 slow(5)@15 slow(6)@15 => 4 @115"
  expect run_of_loop("", "if slow(x) > 0 \{ return x }")
    == "pair()@0 slow(5)@15 slow(6)@15 => 5 @115"
  expect run_of_loop("n = 0", "n = n + x + quick(x) slow(n)")
    == "pair()@0 quick(5)@15 quick(6)@15 slow(6)@25 slow(13)@25 => 0 @125"
}

test "no call is made for an item that isn't there, or isn't among the first" {
  expect run_of("for x in first 1 of pair() \{ quick(x) } return 0")
    == "pair()@0 quick(5)@15 => 0 @25"
  expect run_of("l = [7, 8] if yes() \{ l = [7] } for x in first 3 of l \{ quick(x) } return 0")
    == "yes()@0 quick(7)@30 => 0 @40"
  expect run_of("for x in first 3 of [] \{ quick(x.a + 1) } return 0") == "=> 0 @0"
}

test "changes are made one at a time, in round order, and reads keep their order with them" {
  expect run_of_loop("", "count(x) reserve(x)")
    == "pair()@0 count(5)@15 reserve(5)@35 count(6)@75 reserve(6)@95 => 0 @135"
  expect run_of_loop("", "slow(x) add(x)")
    == "pair()@0 slow(5)@15 slow(6)@15 add(5)@115 add(6)@165 => 0 @215"
}

test "the same position of the same list is one value, and equal items of a reply aren't" {
  expect run_of_loop("", "quick(x)", "for y in first 2 of pair() \{ quick(y) } return 0")
    == "pair()@0 quick(5)@15 quick(6)@15 => 0 @25"
  expect run_of("for x in first 3 of pair() + [5] \{ quick(x) } return 0")
    == "pair()@0 quick(5)@15 quick(6)@15 quick(5)@15 => 0 @25"
}

test "an item of a written list is what's written there" {
  expect run_of("for x in first 3 of [4, slow(0), 4] \{ quick(x) } return 0")
    == "slow(0)@0 quick(4)@0 quick(2)@100 => 0 @110"
}

test "a read that's the same in every round is guessed, and made again only after a change" {
  expect run_of_loop("", "count(1)") == "pair()@0 count(1)@0 => 0 @20"
  expect run_of_loop("", "secret(1)") == "pair()@0 secret(1)@15 => 0 @40"
  expect run_of_loop("", "reserve(x) count(1)")
    == "pair()@0 reserve(5)@15 count(1)@55 reserve(6)@75 count(1)@115 => 0 @135"
}

test "an earlier round's `return` holds back no read, even if the loop is nested and a change follows" {
  checks = "for x in first 3 of l \{ if count(x) < 1 \{ return 1 } }"
  around = each("l = pair()", "l = pair() if on", "for l in first 2 of [pair()]")
  nested = if around == "l = pair()" { checks } else { "\{ {checks} }" }
  expect run_of("{around} {nested} return reserve(1)")
    == "pair()@0 count(5)@15 count(6)@15 reserve(1)@35 => 4 @75"
}

test "a round may loop over what the earlier ones have gathered" {
  expect run_of_loop(
    "seen = []",
    "for y in first 3 of seen \{ quick(x * y) } seen = seen + [x]",
    "return seen",
  ) == "pair()@0 quick(30)@15 => [5, 6] @25"
}

// One concurrent run of a random handler. `made_up` is the world as it was before the run.
type Trial {
  source: Str,
  seed: Int,
  handler: read Handler,
  plan: read Plan,
  made_up: World,
  run: Run,
}

// Runs each of 8,000 handlers on this many seeds, with and without uneven delays and failures.
fn for_each_trial(seeds: Int, judge: fn(Trial)) {
  for source in random_source.of_every_kind() {
    program = checker.read_program(source)
    handler = program.handlers[0]
    plan = Plan(program.services, handler)
    for seed in 0..seeds {
      scenario = world.Scenario { seed, jitter: seed % 2 * 100, failure_rate: seed % 3 * 10 }
      made_up = World(program.services, handler, scenario)
      judge(Trial { source, seed, handler, plan, run: simulate(plan, made_up), made_up })
    }
  }
}

fn Trial.describe(self, fault: Str) -> Text { "{fault} with seed {@seed} in\n{@source}" }

// Returns the exchange that was made for each call in the source, in each round.
fn Trial.exchanges_by_site(self) -> Map<Site, Exchange> {
  Map.of_pairs(@plan.steps.filter_map(step => {
    (step.site, try @run.exchanges.first_where(call => call.site == @plan.steps[step.maker].site))
  }))
}

fn Trial.deadlines(self, made: Map<Site, Exchange>) -> needs.Deadlines {
  needs.deadlines(@made_up.services, @handler, @made_up.inputs(), made)
}

test "random handlers keep every rule, whatever fails and whatever is slow" {
  set_time_limit(120s)
  for_each_trial(12, trial => {
    written = sequential.simulate(trial.handler, trial.made_up)
    breach = audit.find_breach(trial.made_up.services, written, trial.run)
    expect breach.map(found => trial.describe(found.name)) is none
  })
}

test "with branches, no call waits for something that it doesn't need" {
  set_time_limit(120s)
  var checked = 0, just_in_time = 0
  for_each_trial(6, trial => {
    made = trial.exchanges_by_site()
    due = trial.deadlines(made)
    if trial.run.elapsed_ms > due.end_ms { panic("{trial.describe("a late end")}") }

    // The audit sees to it that a call which isn't made wasn't needed.
    for at, call in made {
      due_ms = due.starts_ms.get(at) else continue
      if call.start_ms > due_ms { panic("{trial.describe("a late call at {at}")}") }
      checked += 1
      if call.start_ms == due_ms { just_in_time += 1 }
    }
  })

  // The deadlines aren't so loose that a slow plan would meet them.
  expect checked > 100_000 and just_in_time * 100 >= checked * 95
}

test "no call runs on once all its lines are known to be skipped, or its handler has ended" {
  set_time_limit(120s)
  var canceled = 0, just_in_time = 0
  for_each_trial(3, trial => {
    run = trial.run
    due = trial.deadlines(trial.exchanges_by_site())
    for call in run.exchanges {
      stop_ms = min(due.stops_ms[call.site], run.elapsed_ms)
      if call.end_ms > stop_ms { panic("{trial.describe("a late stop")}") }
      if call.ending is not :canceled or call.end_ms == run.elapsed_ms { continue }
      canceled += 1
      if call.end_ms == stop_ms { just_in_time += 1 }
    }
  })

  // The audit sees to it that a call which is canceled wasn't needed.
  expect canceled > 1000 and just_in_time * 100 >= canceled * 95
}

// A made-up reply is the same whether or not other calls fail, so a run without failures shows
// which branches a run with them would have taken.
test "a service that's never guessed isn't called for a branch that isn't taken, whatever fails" {
  set_time_limit(120s)
  var checked = 0
  for seed in 0..4000 {
    source = random_source.source(seed, Features { never_guessed: true, loops: seed >= 3000 })
    program = checker.read_program(source)
    handler = program.handlers[0]
    (calm, stormy) =
      (world.Scenario { seed }, world.Scenario { seed, jitter: 100, failure_rate: 20 })
    taken = sequential.simulate(handler, World(program.services, handler, calm)).exchanges
    run = simulate(Plan(program.services, handler), World(program.services, handler, stormy))
    for call in run.exchanges {
      if not program.services[call.request.service].is_never_guessed { continue }
      if not taken.any(made => made.request == call.request) {
        panic("a guess with seed {seed} in\n{source}")
      }

      checked += 1
    }
  }

  expect checked > 1000
}

fn changes_in(services: [Service], run: Run) -> List<Exchange> {
  run.exchanges.filter(call => not services[call.request.service].changes.is_empty())
}

// The same source without its fallbacks is the judge here, so a slip in both versions would show.
test "fallbacks can turn a failure into a page, but alter no change, other outcome or plan" {
  set_time_limit(120s)
  var saved = 0, stopped = 0
  for handler_seed in 0..1500 {
    features = Features.mixed(handler_seed)
    before = checker.read_program(random_source.source(handler_seed, features))
    source = random_source.source(handler_seed, Features { ..features, fallbacks: true })
    after = checker.read_program(source)
    (old_handler, handler) = (before.handlers[0], after.handlers[0])
    if handler_seed < 100 {
      expect plan_report.report(after.services, handler)
        == plan_report.report(before.services, old_handler)
    }

    plan = Plan(after.services, handler)
    for seed in 0..6 {
      scenario = world.Scenario { seed, jitter: 100, failure_rate: seed * 10 }
      was = sequential.simulate(old_handler, World(before.services, old_handler, scenario))
      run = simulate(plan, World(after.services, handler, scenario))
      expect changes_in(after.services, run).map(call => (call.request, call.ending))
        == changes_in(before.services, was).map(call => (call.request, call.ending))

      match (was.outcome, run.outcome) {
        (:page(expected), _) => expect run.outcome == :page(expected)
        (:failure(first), :page(_)) => {
          expect after.services[first.service].fallback is not none
          saved += 1
        }
        (:failure(first), :failure(reported)) => {
          expect (reported.service, reported.site.line, reported.site.round)
            == (first.service, first.site.line, first.site.round)
          if after.services[first.service].fallback is not none { stopped += 1 }
        }
      }
    }
  }

  expect saved > 300 and stopped > 300
}

table Modeled | delay_ms: Int | is_change: Bool | is_about_stock: Bool {
  quick       | 10            | false           | false
  slow        | 100           | false           | false
  count       | 20            | false           | true
  reserve     | 40            | true            | true
  add         | 50            | true            | false
}

// Each call takes the reply of the earlier one that `source` picks, if there is one with a reply.
// Adding its position makes every request different.
test "without branches, every call starts exactly when SPEC.md first allows" (
  calls: List<(Modeled, u8)>,
) {
  var body = "", expected = List<Text>(), ends = List<Int>()
  for index, (service, source) in calls {
    var start = 0, argument = "{index}"
    if source < index and calls[source].0 is not :add {
      start = ends[source]
      argument = "0 * v{source} + {index}"
    }

    for earlier, (other, _) in calls[..index] {
      is_ordered = service.is_change or (service.is_about_stock and other is :reserve)
      if is_ordered { start = max(start, ends[earlier]) }
    }

    body.add("{if service is :add { "" } else { "v{index} =" }} {service.name}({argument}) ")
    expected.push("{service.name}({index})@{start}")
    ends.push(start + service.delay_ms)
  }

  expected.extend(["=>", "0", "@{ends.max() else 0}"])
  expect run_of("{body} return 0").words().map(word => Text(word)).sorted() == expected.sorted()
}
