import random
import ./value

// Returns up to six tests of two values, each against a number from -3 to 3.
fn draw_tests(edit flow: Flow, edit rng: random.Rng) -> List<NodeId> {
  list = flow.add(:input("list"))
  values = [flow.add(:input("n")), flow.add(:unary(:size, list))]
  operators = Operator.all.filter(operator => operator.precedence is :comparison)
  Set.of(List.filled_by(rng.below(7), _ => {
    var sides = [values[rng.below(2)], flow.add(:constant(:int(rng.below(7) - 3)))]
    rng.shuffle(edit sides)
    flow.add(:binary(operators[rng.below(operators.size)], sides[0], sides[1]))
  })).keys()
}

test "each way that real values can answer the tests is listed once, and no other" (seed: Int) {
  var flow = Flow(), rng = random.new(seed), real = Set<List<Bool>>()
  tests = draw_tests(edit flow, edit rng)
  for n in -4..=4 {
    for size in 0..=4 {
      inputs: Map<Text, value.Value> = Map.of_pairs([
        ("n", value.of_int(n)),
        ("list", value.of_list(List.filled(size, value.Value.nothing))),
      ])
      known = knowledge.Knowledge(flow, inputs)
      real.add(tests.map(test => known.truth(test) == true))
    }
  }

  ways = Ways.of(flow, tests, real.size) else panic("there are no more ways than the real ones")
  listed = List.filled_by(ways.count, index => tests.map(test => ways.get(index).assumed[test]))
  expect listed.sorted() == real.keys().sorted()
}
