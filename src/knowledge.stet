// The values of a flow that are known so far, as inputs and replies arrive.
import ./flow { Flow, Node, NodeId, Truths }
import ./value { Value }

// A real run has no assumptions.
pub type Knowledge { pub readonly flow: read Flow, assumed: Assumptions?, values: List<Value?> }

// Truths that some simple tests take in place of their own, to force a handler down certain
// branches. Real values may not fit those branches, so a rehearsal doesn't compute any. It has
// `stand_in` for each, which still becomes known only when the real value would.
pub type Assumptions = Map<NodeId, Bool>

const stand_in: Value = :bool(false)

pub fn Knowledge.new(
  flow: Flow,
  inputs: Map<Text, Value>,
  take assumed: Assumptions? = none,
) -> Knowledge {
  claim identical(result.flow, flow) and result.is_sound() and result.knows_constants()

  var knowledge = Knowledge { flow, assumed, values: List.filled(flow.nodes.size, none) }
  for id: NodeId, node in flow.nodes {
    known = if node is :input(name) { inputs.get(name) } else { knowledge.work_out(node) }
    if take known is some(found) { knowledge.set(id, found) }
  }

  knowledge
}

pub fn Knowledge.get(self, id: NodeId) -> read Value? { try @values[Int(id)] }

pub fn Knowledge.has(self, id: NodeId) -> Bool { @values[Int(id)] is not none }

pub spec fn Knowledge.knows(self, id: NodeId) -> Bool { @values.get(Int(id)) is some(some(_)) }

// A rehearsal may have an assumed truth in its place.
pub spec fn Knowledge.takes_as(self, id: NodeId, known: Value?) -> Bool {
  @assumed is not none or (0 <= Int(id) < @values.size and identical(@values[Int(id)], known))
}

pub spec fn Knowledge.says(self, id: NodeId, truth: Bool) -> Bool {
  0 <= Int(id) < @values.size and @values[Int(id)] is some(:bool(known)) and known == truth
}

// Returns whether what's known of a node's operands bears out that it has this truth.
spec fn Knowledge.bears_out(self, node: Node, truth: Bool) -> Bool {
  match (node, truth) {
    (:constant(:bool(fixed)), _) => truth == fixed
    (:unary(:invert, a), _) => @says(a, not truth)
    (:binary(:both, a, b), true) | (:binary(:either, a, b), false) => {
      @says(a, truth) and @says(b, truth)
    }
    (:binary(:both | :either, a, b), _) => @says(a, truth) or @says(b, truth)
    else => true
  }
}

pub spec fn Knowledge.is_sound(self) -> Bool {
  @values.size == @flow.nodes.size and every index, known in @values {
    if known is some(:bool(truth)) { @bears_out(@flow.nodes[index], truth) }
  }
}

pub spec fn Knowledge.knows_constants(self) -> Bool {
  every id: NodeId, node in @flow.nodes {
    if node is :constant(:bool(truth)) { @says(id, truth) }
  }
}

// The run could still be the one that's going on.
pub spec fn Knowledge.agrees_with(self, truths: Truths) -> Bool {
  @flow.allows(truths) and every id: NodeId { not @says(id, not truths.holds(id)) }
}

// A truth never changes once it's known.
pub spec fn Knowledge.follows(self, earlier: Knowledge) -> Bool {
  identical(@flow, earlier.flow) and every id: NodeId {
    (not earlier.says(id, true) or @says(id, true))
      and (not earlier.says(id, false) or @says(id, false))
  }
}

// Returns the truths of the first nodes in a run where every test that's still unknown is false.
spec fn Knowledge.finished(self, count: Int) -> Truths {
  if not 0 < count <= @flow.nodes.size { return Truths { by_node: [] } }
  before = @finished(count - 1)
  node = @flow.nodes[count - 1]
  is_true = if node.is_logic() {
    before.fits(node, true)
  } else {
    @values.get(count - 1) is some(some(:bool(true)))
  }

  Truths { by_node: before.by_node + [is_true] }
}

pub spec fn Knowledge.possible_run(self) -> Truths { @finished(@flow.nodes.size) }

// Some run agrees with all that's known, so what's proved of every run applies to it.
pub proof fn never_contradicts_itself(knowledge: Knowledge) {
  require knowledge.is_sound()
  claim knowledge.agrees_with(knowledge.possible_run())

  agrees_up_to(knowledge, knowledge.flow.nodes.size)
}

proof fn agrees_up_to(knowledge: Knowledge, count: Int) {
  require knowledge.is_sound() and 0 <= count <= knowledge.flow.nodes.size

  spec truths = knowledge.finished(count)
  claim truths.by_node.size == count
  claim every index in 0..count {
    truths.fits(knowledge.flow.nodes[index], truths.by_node[index])
  }

  claim every index in 0..count {
    if knowledge.values[index] is some(:bool(truth)) { truths.by_node[index] == truth }
  }

  if count > 0 { agrees_up_to(knowledge, count - 1) }
}

pub fn Knowledge.truth(self, id: NodeId) -> Bool? {
  if @values[Int(id)] is some(:bool(truth)) { truth } else { none }
}

fn Knowledge.set(edit self, id: NodeId, take known: Value) {
  @values[Int(id)] = match @assumed?.get(id) {
    some(truth) if not @flow.nodes[id].is_logic() => :bool(truth)
    else => known
  }
}

// Records a reply, and all that follows from it.
pub fn Knowledge.learn(edit self, reply: NodeId, take known: Value) {
  require @flow.nodes[reply] is :reply(_) and not @has(reply)
  claim @follows(old self) and @takes_as(reply, old known)
  claim if (old self).is_sound() { @is_sound() }

  @set(reply, known)
  var learned: List<NodeId> = [reply]
  while learned.pop() is some(id) {
    for user in @flow.users_of(id) {
      if @has(user) { continue }
      worked_out = @work_out(@flow.nodes[user]) else continue
      @set(user, worked_out)
      learned.push(user)
    }
  }
}

// Returns whether the node's value is made from all of its operands, and isn't a matter of logic.
fn is_computed(node: Node) -> Bool {
  not node.is_logic() and node is not :input(_) | :reply(_) | :choice(_, _, _)
}

// A choice needs only the side that it chooses, and either side can settle an `and` or an `or`.
fn Knowledge.work_out(self, node: Node) -> Value? {
  claim if result is some(:bool(truth)) { @bears_out(node, truth) }

  // In a real run, an item is known just when its list is, and is long enough to have it.
  claim if @assumed is none and node is :item(list, position) {
    (result is not none)
      == (@values.get(Int(list)) is some(some(:list(items))) and position < items.size)
  }

  if @assumed is not none and is_computed(node) {
    return if node.operands().all(operand => @has(operand)) { stand_in } else { none }
  }

  match node {
    :input(_) | :reply(_) => none
    :constant(constant) => value.of_constant(constant)
    :field(record, name) => {
      // A variable is joined field by field even if its branches give it different types. The
      // checker has seen to it that such a variable isn't used, so its fields can stay unknown.
      :record(fields) = try @get(record) else return none
      try fields.get(name)
    }
    :item(list, position) => {
      :list(items) = try @get(list) else panic("only a list has items")
      try items.get(position)
    }
    :unary(operator, operand) => value.unary(operator, try @get(operand))
    :binary(:both, a, b) if @truth(a) == false or @truth(b) == false => :bool(false)
    :binary(:either, a, b) if @truth(a) == true or @truth(b) == true => :bool(true)
    :binary(operator, a, b) => value.binary(operator, try @get(a), try @get(b))
    :choice(condition, a, b) => try @get(if try @truth(condition) { a } else { b })
    :record(fields) => {
      var known = Map<Text, Value>()
      for (name, field) in fields { known[name] = try @get(field) }
      value.of_record(known)
    }
    :list(items) => value.of_list(try @get_all(items))
  }
}

pub fn Knowledge.get_all(self, ids: [NodeId]) -> List<Value>? {
  var known = List<Value>()
  for id in ids { known.push(try @get(id)) }
  known
}
