test "a value is known as soon as the replies so far settle it" {
  var flow = Flow()
  early = flow.add(:reply(0))
  late = flow.add(:reply(1))
  both = flow.both(late, early)
  either = flow.either(late, early)
  chosen = flow.add(:choice(early, late, flow.truth(true)))
  var knowledge = Knowledge(flow, Map())
  expect not knowledge.has(both) and not knowledge.has(either) and not knowledge.has(chosen)

  knowledge.learn(early, :bool(false))
  expect knowledge.truth(both) == false and knowledge.truth(chosen) == true
  expect not knowledge.has(either)

  knowledge.learn(late, :bool(true))
  expect knowledge.truth(either) == true
}

// Each operation picks its operands among the results so far.
type Operation = invert(u8) | both(u8, u8) | either(u8, u8) | choice(u8, u8, u8)

test "simplified logic has the truth of what was written" (
  operations: List<Operation>,
  a: Bool,
  b: Bool,
) {
  var flow = Flow(), truths: List<Bool> = [a, b, true, false]
  var ids: List<NodeId> = [flow.add(:reply(0)), flow.add(:reply(1))]
  ids.append([flow.truth(true), flow.truth(false)])
  for operation in operations {
    n = ids.size
    (node, truth): (Node, Bool) = match operation {
      :invert(x) => (:unary(:invert, ids[x % n]), not truths[x % n])
      :both(x, y) => (:binary(:both, ids[x % n], ids[y % n]), truths[x % n] and truths[y % n])
      :either(x, y) => (:binary(:either, ids[x % n], ids[y % n]), truths[x % n] or truths[y % n])
      :choice(c, x, y) => {
        (
          :choice(ids[c % n], ids[x % n], ids[y % n]),
          truths[if truths[c % n] { x % n } else { y % n }],
        )
      }
    }

    ids.push(flow.add(node))
    truths.push(truth)
  }

  var knowledge = Knowledge(flow, Map())
  knowledge.learn(ids[0], :bool(a))
  knowledge.learn(ids[1], :bool(b))
  for index, id in ids { expect knowledge.truth(id) == truths[index] }
}
