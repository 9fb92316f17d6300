test "equal computations are one node" {
  var flow = Flow()
  a = flow.add(:reply(0))
  b = flow.add(:reply(1))
  expect flow.add(:binary(:add, a, b)) == flow.add(:binary(:add, a, b))
  expect flow.add(:binary(:add, a, b)) != flow.add(:binary(:add, b, a))
}

test "a field doesn't depend on the rest of its record, even across a choice" {
  var flow = Flow()
  [condition, same, x, y] = List.filled_by(4, call => flow.add(:reply(call))) else panic("four")
  first = flow.add(:record([("a", same), ("b", x)]))
  second = flow.add(:record([("b", y), ("a", same)]))
  chosen = flow.add(:choice(condition, first, second))
  expect flow.add(:field(chosen, "a")) == same
  expect flow.add(:field(chosen, "b")) == flow.add(:choice(condition, x, y))
}

test "nor does it when the other choice is a whole reply" {
  var flow = Flow()
  [condition, whole, x, y] = List.filled_by(4, call => flow.add(:reply(call))) else panic("four")
  written = flow.add(:record([("a", x), ("b", y)]))
  (first, second) = each((written, whole), (whole, written))
  chosen = flow.add(:choice(condition, first, second))
  field = flow.add(:field(chosen, "a"))
  expect flow.calls_behind([field]) == [0, 1, 2]
}
