// Finds truths for a flow's simple tests that make a condition hold. A condition can take many
// tests at once, such as all the checks before a call, so blind flips would never get there.
import random
import ./answers { Answers }
import ./flow { Flow, NodeId }
import ./knowledge { Assumptions }

// A condition that still doesn't hold after a flip for each test, and this many more, is given up.
const spare_flips = 500

// Flips only tests that are in the way. Returns none if it gives up, as it must if no run will do.
pub fn steer(
  flow: Flow,
  take answers: Answers,
  condition: NodeId,
  edit rng: random.Rng,
) -> Answers? {
  for _ in 0..answers.assumed.size + spare_flips {
    truths = truths_under(flow, answers.assumed)
    if truths[Int(condition)] { return answers }
    if cause_of(flow, truths, condition, edit rng) is some(test) { answers.flip(flow, test) }
  }

  none
}

// Returns a truth for each node, which means nothing if the node isn't a condition.
fn truths_under(flow: Flow, assumed: Assumptions) -> List<Bool> {
  var truths = List.filled(flow.nodes.size, false)
  for test, truth in assumed { truths[Int(test)] = truth }
  for index, node in flow.nodes {
    truths[index] = match node {
      :constant(:bool(truth)) => truth
      :unary(:invert, a) => not truths[Int(a)]
      :binary(:both, a, b) => truths[Int(a)] and truths[Int(b)]
      :binary(:either, a, b) => truths[Int(a)] or truths[Int(b)]
      :choice(condition, a, b) => truths[Int(if truths[Int(condition)] { a } else { b })]
      else => truths[index]
    }
  }

  truths
}

// Returns one of the tests that give a condition its truth, or none if it comes to a constant.
fn cause_of(flow: Flow, truths: [Bool], condition: NodeId, edit rng: random.Rng) -> NodeId? {
  var id = condition
  loop {
    causes: List<NodeId> = match flow.nodes[id] {
      :constant(_) => []
      :unary(:invert, a) => [a]
      :binary(:both | :either, a, b) => [a, b].filter(side => truths[Int(side)] == truths[Int(id)])
      :choice(test, a, b) => [test, if truths[Int(test)] { a } else { b }]
      else => return id
    }

    id = try rng.choice(causes)
  }
}
