import random

test "equal computations are one node" {
  var flow = Flow()
  a = flow.add(:reply(0))
  b = flow.add(:reply(1))
  expect flow.add(:binary(:add, a, b)) == flow.add(:binary(:add, a, b))
  expect flow.add(:binary(:add, a, b)) != flow.add(:binary(:add, b, a))
}

test "a field doesn't depend on the rest of its record, even across a choice" {
  var flow = Flow()
  [condition, same, x, y] = List.filled_by(4, call => flow.add(:reply(call))) else panic("four")
  first = flow.add(:record([("a", same), ("b", x)]))
  second = flow.add(:record([("b", y), ("a", same)]))
  chosen = flow.add(:choice(condition, first, second))
  expect flow.add(:field(chosen, "a")) == same
  expect flow.add(:field(chosen, "b")) == flow.add(:choice(condition, x, y))
}

test "nor does it when the other choice is a whole reply" {
  var flow = Flow()
  [condition, whole, x, y] = List.filled_by(4, call => flow.add(:reply(call))) else panic("four")
  written = flow.add(:record([("a", x), ("b", y)]))
  (first, second) = each((written, whole), (whole, written))
  chosen = flow.add(:choice(condition, first, second))
  field = flow.add(:field(chosen, "a"))
  expect flow.calls_behind([field]) == [0, 1, 2]
}

// Builds a random computation from `shape`. Where order means nothing, `order` picks one.
fn Flow.draw(edit self, depth: Int, edit shape: random.Rng, edit order: random.Rng) -> NodeId {
  if depth == 0 { return @add(:reply(shape.below(4))) }

  var parts = ["a", "b", "c"].map(name => (Text(name), @draw(depth - 1, edit shape, edit order)))
  form = shape.below(5)
  if form == 0 { return @add(:binary(:add, parts[0].1, parts[1].1)) }
  if form == 1 { return @add(:list(parts.map(((_, item)) => item))) }

  if form < 4 { parts.truncate(2) }
  order.shuffle(edit parts)
  match form {
    2 => @both(parts[0].1, parts[1].1)
    3 => @either(parts[0].1, parts[1].1)
    else => @add(:record(parts))
  }
}

test "a computation is one node, whatever order its fields and its conditions' sides are in" (
  seed: Int,
) {
  var flow = Flow(), order = random.new(seed), first = random.new(seed), second = random.new(seed)
  expect flow.draw(3, edit first, edit order) == flow.draw(3, edit second, edit order)
}

test "order still counts in a list, and so does which field has which value" {
  var flow = Flow()
  (x, y) = (flow.add(:reply(0)), flow.add(:reply(1)))
  expect flow.add(:list([x, y])) != flow.add(:list([y, x]))
  expect flow.add(:record([("a", x), ("b", y)])) != flow.add(:record([("b", x), ("a", y)]))
}
