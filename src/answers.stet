// One way for a flow's simple tests to come out. Tests that compare the same value with a written
// number or text have answers that one number or text gives together. The rest are independent.
import ./flow { Flow, NodeId }
import ./knowledge { Assumptions }
import ./syntax { Operator }

// A test's answers when its value is below, at and above the number that's written.
data Comparison { test: NodeId, value: NodeId, written: i128, answers: (Bool, Bool, Bool) }

fn Comparison.answer(self, number: i128) -> Bool {
  (if_below, if_at, if_above) = @answers
  if number < @written { if_below } else if number == @written { if_at } else { if_above }
}

fn answers_of(operator: Operator) -> (Bool, Bool, Bool)? {
  match operator {
    :equal => (false, true, false)
    :unequal => (true, false, true)
    :at_most => (true, true, false)
    :at_least => (false, true, true)
    :less => (true, false, false)
    :greater => (false, false, true)
    :either | :both | :add | :subtract | :multiply | :divide | :remainder => none
  }
}

// Texts are only tested for being equal, so a text's node can stand in for it as a number.
fn written_number(flow: Flow, id: NodeId) -> i128? {
  match flow.nodes[id] {
    :constant(:int(number)) => i128(number)
    :constant(:text(_)) => i128(Int(id))
    else => none
  }
}

fn comparison_of(flow: Flow, test: NodeId) -> Comparison? {
  :binary(operator, left, right) = flow.nodes[test] else return none
  (if_below, if_at, if_above) = try answers_of(operator)
  if written_number(flow, right) is some(written) {
    return Comparison { test, value: left, written, answers: (if_below, if_at, if_above) }
  }

  written = try written_number(flow, left)
  Comparison { test, value: right, written, answers: (if_above, if_at, if_below) }
}

// The numbers that a value may still be.
type Candidates { low: i128, high: i128, excluded: Set<i128> = Set() }
  claim @low <= @high and not @excluded.has(@low) and not @excluded.has(@high)

// A number that's further out than these answers every test as one of them does.
fn Candidates.of(flow: Flow, value: NodeId) -> Candidates {
  if written_number(flow, value) is some(only) { return Candidates { low: only, high: only } }
  low: i128 = if flow.nodes[value] is :unary(:size, _) { 0 } else { i128(Int.min_value()) - 1 }
  Candidates { low, high: i128(Int.max_value()) + 1 }
}

fn Candidates.has(self, number: i128) -> Bool {
  @low <= number <= @high and not @excluded.has(number)
}

// Keeps just the numbers that give this answer, unless none does.
fn Candidates.prefer(edit self, comparison: Comparison, truth: Bool) {
  claim every number: i128 {
    if @has(number) { (old self).has(number) }
  }

  claim every witness: i128 {
    if (old self).has(witness) and comparison.answer(witness) == truth {
      @has(witness) and every number: i128 {
        if @has(number) { comparison.answer(number) == truth }
      }
    }
  }

  written = comparison.written
  is_possible = comparison.answer(@low) == truth
    or comparison.answer(@high) == truth
    or (@has(written) and comparison.answer(written) == truth)
  if not is_possible { return }

  (if_below, if_at, if_above) = comparison.answers
  if if_below != truth { @low = max(@low, written) }
  if if_above != truth { @high = min(@high, written) }
  if if_at != truth { @excluded.add(written) }
  while @excluded.has(@low) { @low += 1 }
  while @excluded.has(@high) { @high -= 1 }
}

// Returns a number that gives each answer in turn, unless that can't be with those before it.
fn best_number(take candidates: Candidates, wishes: [(Comparison, Bool)]) -> i128 {
  // No answers are ruled out that some number gives together.
  claim every witness: i128 {
    if (old candidates).has(witness) and gives(witness, wishes) { gives(result, wishes) }
  }

  for at, (comparison, truth) in wishes {
    invariant every witness: i128 {
      if (old candidates).has(witness) and gives(witness, wishes) {
        candidates.has(witness) and every number: i128 {
          if candidates.has(number) { gives(number, wishes[..at]) }
        }
      }
    }

    candidates.prefer(comparison, truth)
  }

  candidates.low
}

spec fn gives(number: i128, wishes: [(Comparison, Bool)]) -> Bool {
  every wish in wishes { wish.0.answer(number) == wish.1 }
}

pub type Answers {
  pub readonly assumed: Assumptions,
  comparisons: List<Comparison>,  // The one that was flipped last comes first.
}

// Returns the wished answers if they can be given together, and otherwise keeps those that it can.
pub fn Answers.new(flow: Flow, take wished: Assumptions) -> Answers {
  comparisons = wished.filter_map((test, _) => comparison_of(flow, test))
  values = Set.of(comparisons.map(comparison => comparison.value))
  var answers = Answers { assumed: wished, comparisons }
  for value in values { answers.settle(flow, value) }
  answers
}

// Other tests of the same value give way if they have to. Those flipped lately are the last to, so
// that a search which mends one test after another doesn't undo its own work.
pub fn Answers.flip(edit self, flow: Flow, test: NodeId) {
  @assumed[test] = not @assumed[test]
  at = @comparisons.find_where(comparison => comparison.test == test) else return
  flipped = @comparisons.remove(at)
  @comparisons.insert(0, flipped)
  @settle(flow, flipped.value)
}

// Answers all the tests of a value from one number.
fn Answers.settle(edit self, flow: Flow, value: NodeId) {
  wishes = @comparisons.filter_map(comparison => {
    if comparison.value == value { (comparison, @assumed[comparison.test]) } else { none }
  })

  number = best_number(Candidates.of(flow, value), wishes)
  for (comparison, _) in wishes { @assumed[comparison.test] = comparison.answer(number) }
}

// The tests of one value, and a number for each way in which they can be answered together.
data TestedValue { comparisons: List<Comparison>, numbers: List<i128> }

fn TestedValue.of(flow: Flow, value: NodeId, take comparisons: List<Comparison>) -> TestedValue {
  candidates = Candidates.of(flow, value)
  var numbers = turning_points(candidates.low, comparisons), seen = Set<List<Bool>>()
  numbers.retain(number => {
    candidates.has(number) and seen.add(comparisons.map(comparison => comparison.answer(number)))
  })

  TestedValue { comparisons, numbers }
}

// Going up from `low`, an answer can change only at a written number or just after it.
fn turning_points(low: i128, comparisons: [Comparison]) -> List<i128> {
  // No way of answering the tests is missed.
  claim every number: i128 {
    if low <= number {
      any point in result { low <= point and answer_alike(comparisons, point, number) }
    }
  }

  var numbers: List<i128> = [low]
  for at, comparison in comparisons {
    invariant every number: i128 {
      if low <= number {
        any point in numbers { low <= point and is_level(comparisons[..at], point, number) }
      }
    }

    numbers.push(comparison.written)
    numbers.push(comparison.written + 1)
  }

  numbers
}

spec fn answer_alike(comparisons: [Comparison], a: i128, b: i128) -> Bool {
  every comparison in comparisons { comparison.answer(a) == comparison.answer(b) }
}

// Going up from `from` to `to` neither gets to a written number nor leaves one.
spec fn is_level(comparisons: [Comparison], from: i128, to: i128) -> Bool {
  from <= to
    and every comparison in comparisons { from == to or not from <= comparison.written <= to }
}

// All the ways in which some tests can be answered together.
pub type Ways { pub readonly count: Int, values: List<TestedValue>, independent: List<NodeId> }

// Returns none if there are more than `most`.
pub fn Ways.of(flow: Flow, tests: [NodeId], most: Int) -> Ways? {
  var by_value = Map<NodeId, List<Comparison>>(), independent = List<NodeId>()
  for test in tests {
    match comparison_of(flow, test) {
      some(comparison) => by_value.get_or_insert(comparison.value, []).push(comparison)
      none => independent.push(test)
    }
  }

  values = by_value.map((value, comparisons) => TestedValue.of(flow, value, comparisons))
  var count = 1
  for choices in values.map(value => Int(value.numbers.size)) + independent.map(_ => 2) {
    count *= choices
    if count > most { return none }
  }

  Ways { count, values, independent }
}

pub fn Ways.get(self, index: Int) -> Answers {
  require 0 <= index < @count

  var answers = Answers { assumed: Map(), comparisons: [] }, rest = index
  for value in @values {
    number = value.numbers[rest % value.numbers.size]
    rest /= value.numbers.size
    for comparison in value.comparisons {
      answers.assumed[comparison.test] = comparison.answer(number)
      answers.comparisons.push(comparison)
    }
  }

  for bit, test in @independent { answers.assumed[test] = ((rest >> bit) & 1) == 1 }
  answers
}
