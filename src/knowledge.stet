// The values of a flow that are known so far, as inputs and replies arrive.
import ./flow { Flow, Node, NodeId }
import ./value { Value }

// A value never changes once it's known.
pub type Knowledge { flow: read Flow, assumed: Assumptions, values: List<Value?> }

// Truths that some nodes take in place of their own, to force a handler down certain branches. Such
// a node still becomes known only when its real value would.
pub type Assumptions = Map<NodeId, Bool>

pub fn Knowledge.new(
  flow: Flow,
  inputs: Map<Text, Value>,
  take assumed: Assumptions = Map(),
) -> Knowledge {
  var knowledge = Knowledge { flow, assumed, values: List.filled(flow.nodes.size, none) }
  for id: NodeId, node in flow.nodes {
    known = if node is :input(name) { inputs.get(name) } else { knowledge.work_out(node) }
    if take known is some(found) { knowledge.set(id, found) }
  }

  knowledge
}

pub fn Knowledge.get(self, id: NodeId) -> read Value? { try @values[Int(id)] }

pub fn Knowledge.has(self, id: NodeId) -> Bool { @values[Int(id)] is not none }

pub spec fn Knowledge.says(self, id: NodeId, truth: Bool) -> Bool {
  0 <= Int(id) < @values.size and @values[Int(id)] is some(:bool(known)) and known == truth
}

pub fn Knowledge.truth(self, id: NodeId) -> Bool? {
  if @values[Int(id)] is some(:bool(truth)) { truth } else { none }
}

fn Knowledge.set(edit self, id: NodeId, take known: Value) {
  @values[Int(id)] = if @assumed.get(id) is some(truth) { :bool(truth) } else { known }
}

// Records a reply, and all that follows from it.
pub fn Knowledge.learn(edit self, reply: NodeId, take known: Value) {
  @set(reply, known)
  var learned: List<NodeId> = [reply]
  while learned.pop() is some(id) {
    for user in @flow.users_of(id) {
      if @has(user) { continue }
      worked_out = @work_out(@flow.nodes[user]) else continue
      @set(user, worked_out)
      learned.push(user)
    }
  }
}

// A choice needs only the side that it chooses, and either side can settle an `and` or an `or`.
fn Knowledge.work_out(self, node: Node) -> Value? {
  match node {
    :input(_) | :reply(_) => none
    :constant(constant) => value.of_constant(constant)
    :field(record, name) => {
      // A variable is joined field by field even if its branches give it different types. The
      // checker has seen to it that such a variable isn't used, so its fields can stay unknown.
      :record(fields) = try @get(record) else return none
      try fields.get(name)
    }
    :unary(operator, operand) => value.unary(operator, try @get(operand))
    :binary(:both, a, b) if @truth(a) == false or @truth(b) == false => :bool(false)
    :binary(:either, a, b) if @truth(a) == true or @truth(b) == true => :bool(true)
    :binary(operator, a, b) => value.binary(operator, try @get(a), try @get(b))
    :choice(condition, a, b) => try @get(if try @truth(condition) { a } else { b })
    :record(fields) => {
      var known = Map<Text, Value>()
      for (name, field) in fields { known[name] = try @get(field) }
      :record(known)
    }
    :list(items) => :list(try @get_all(items))
  }
}

pub fn Knowledge.get_all(self, ids: [NodeId]) -> List<Value>? {
  var known = List<Value>()
  for id in ids { known.push(try @get(id)) }
  known
}
