// Finds the branches that make a plan slowest at its typical delays, and the chain of calls that
// sets that time. The longest path in the graph won't do, as it may join calls that exclude each
// other. So this runs the plan, with its tests forced each way that they can go together.
import random
import ./answers { Answers, Ways }
import ./concurrent { Rehearsal }
import ./flow { NodeId }
import ./plan { Plan }
import ./steering
import ./syntax { Handler, Service }
import ./world { Scenario, World }

// If the tests can be answered together in more ways than this, it searches with as many tries.
const max_tries = 4096

pub data Link { step: Size, start_ms: Int, end_ms: Int }

pub data SlowestCase {
  chain: List<Link>,
  elapsed_ms: Int,
  sequential_ms: Int,
  skipped: List<Size>,
  is_exhaustive: Bool,
}

type Attempt { answers: Answers, rehearsal: Rehearsal, sequential_ms: Int }

// Of two cases that take as long, the one with more to do is the better illustration.
fn Attempt.cost(self) -> (Int, Int) { (@rehearsal.run.elapsed_ms, @sequential_ms) }

fn attempt(plan: Plan, made_up: World, answers: Answers) -> Attempt {
  rehearsal = concurrent.rehearse(plan, made_up, copy answers.assumed)
  var sequential_ms = 0
  for index, step in plan.steps {
    if rehearsal.is_reached[index] { sequential_ms += made_up.services[step.service].typical_ms }
  }

  Attempt { answers, rehearsal, sequential_ms }
}

pub fn find(
  services: [Service],
  handler: Handler,
  plan: Plan,
  max_ways: Int = max_tries,
) -> SlowestCase {
  scenario = Scenario {}
  made_up = World(services, handler, scenario)
  tests = tests_in(plan)
  (worst, is_exhaustive) = match Ways.of(plan.flow, tests, max_ways) {
    some(ways) => (try_all(plan, made_up, tests, ways), true)
    none => (climb(plan, made_up, tests), false)
  }

  var skipped = List<Size>()
  for index, is_reached in worst.rehearsal.is_reached {
    if not is_reached { skipped.push(index) }
  }

  SlowestCase {
    chain: chain_of(plan, worst.rehearsal),
    elapsed_ms: worst.rehearsal.run.elapsed_ms,
    sequential_ms: worst.sequential_ms,
    skipped,
    is_exhaustive,
  }
}

// Returns the simple tests, such as comparisons, that can affect when a call starts.
fn tests_in(plan: Plan) -> List<NodeId> {
  var conditions = Set.of(plan.steps.map(step => step.guard)), tests = List<NodeId>()
  relevant = plan.flow.upstream(plan.steps.flat_map(step => step.arguments + [step.guard]))
  for id in relevant.keys().sorted().reversed() {
    node = plan.flow.nodes[id]
    match node {
      :binary(:both | :either, _, _) => conditions.extend(node.operands())
      :choice(_, _, _) | :unary(:invert, _) if conditions.has(id) => {
        conditions.extend(node.operands())
      }
      :choice(condition, _, _) => _ = conditions.add(condition)
      :constant(_) => {}
      else => if conditions.has(id) { tests.push(id) }
    }
  }

  tests.reversed()
}

// Of cases that cost the same, this takes the one whose later tests are false.
fn try_all(plan: Plan, made_up: World, tests: [NodeId], ways: Ways) -> Attempt {
  var worst = attempt(plan, made_up, ways.get(0))
  for index in 1..ways.count {
    next = attempt(plan, made_up, ways.get(index))
    if next.rank(tests) > worst.rank(tests) { worst = next }
  }

  worst
}

fn Attempt.rank(self, tests: [NodeId]) -> ((Int, Int), List<Bool>) {
  (@cost(), tests.reversed().map(test => not @answers.assumed[test]))
}

// Steers to each call in turn, and returns the slowest case on the way.
fn tour(plan: Plan, made_up: World, tests: [NodeId], edit rng: random.Rng) -> Attempt {
  var answers = Answers(plan.flow, Map.of(tests, test => (test, false)))
  var worst = attempt(plan, made_up, answers)
  for guard in Set.of(plan.steps.map(step => step.guard)) {
    answers = steering.steer(plan.flow, copy answers, guard, edit rng) else continue
    next = attempt(plan, made_up, answers)
    if next.cost() > worst.cost() { worst = next }
  }

  worst
}

// Flips each test in turn, sometimes with another, and keeps each flip that's no faster.
fn climb(plan: Plan, made_up: World, tests: [NodeId]) -> Attempt {
  var rng = random.new(1), worst = tour(plan, made_up, tests, edit rng)
  for turn in 0..max_tries {
    var answers = copy worst.answers
    answers.flip(plan.flow, tests[turn % tests.size])
    if turn >= tests.size and rng.below(2) == 0 {
      answers.flip(plan.flow, tests[rng.below(tests.size)])
    }

    next = attempt(plan, made_up, answers)
    if next.cost() >= worst.cost() { worst = next }
  }

  worst
}

// Works back from the last call that the page needs, to the call whose end let each one start.
fn chain_of(plan: Plan, rehearsal: Rehearsal) -> List<Link> {
  step_at = Map.of_pairs(List.filled_by(plan.steps.size, index => (plan.steps[index].site, index)))
  links = rehearsal.run.exchanges.filter_map(call => {
    if call.ending is :canceled { return none }  // Nothing waits for it.
    step = step_at.get(call.site) else panic("every call comes from a step")
    Link { step, start_ms: call.start_ms, end_ms: call.end_ms }
  })

  var chain = List<Link>(), before = links.size, time_ms = rehearsal.run.elapsed_ms
  var causes = reached_calls(plan, rehearsal, plan.steps.size)
  while time_ms > 0 {
    before = links[..before].find_last_where(
      link => link.end_ms == time_ms and causes.has(link.step)
    ) else panic("a call starts, and a page ends, only when something that it waits for ends")
    chain.push(links[before])
    time_ms = links[before].start_ms
    causes = awaited_calls(plan, rehearsal, links[before].step)
  }

  chain.reversed()
}

// Returns the calls that are made for the steps that are reached before `end`.
fn reached_calls(plan: Plan, rehearsal: Rehearsal, end: Size) -> Set<Size> {
  var calls = Set<Size>()
  for index, step in plan.steps[..end] {
    if rehearsal.is_reached[index] { calls.add(step.maker) }
  }

  calls
}

fn awaited_calls(plan: Plan, rehearsal: Rehearsal, index: Size) -> Set<Size> {
  :read(read) = plan.starts[index] else return reached_calls(plan, rehearsal, index)
  guards = read.after.map(earlier => plan.steps[earlier].guard)
  Set.of(
    read.after + plan.flow.calls_behind(plan.steps[index].arguments + guards + [read.released])
  )
}
