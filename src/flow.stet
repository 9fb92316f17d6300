// The data flow of a handler: a graph of values with no variables in it. Equal computations are one
// node, so two calls have the same arguments if they have the same nodes.
import ./syntax { Constant, Operator, UnaryOperator }

pub type NodeId = index of Flow.nodes

pub type Node =
  | input(Text)
  | constant(Constant)
  | reply(call: Size)
  | field(NodeId, Text)
  | item(list: NodeId, position: Size)  // This has no value if the list is too short.
  | unary(UnaryOperator, NodeId)
  | binary(Operator, NodeId, NodeId)
  | choice(condition: NodeId, if_true: NodeId, if_false: NodeId)
  | record(List<(Text, NodeId)>)
  | list(List<NodeId>)

pub type Flow {
  pub readonly nodes: List<Node> = [],
  users: List<List<NodeId>> = [],
  ids: Map<Node, NodeId> = Map(),
}
  claim every key, id in @ids {
    @nodes.get(Int(id)) is some(stored) and identical(stored.in_standard_order(), key)
  }
  // A node comes after its operands.
  claim @users.size == @nodes.size
  claim every index, node in @nodes { has_operands_below(node, index) }

pub spec fn has_operands_below(node: Node, end: Int) -> Bool {
  match node {
    :unary(_, operand) => 0 <= Int(operand) < end
    :binary(_, left, right) => 0 <= Int(left) < end and 0 <= Int(right) < end
    else => true
  }
}

pub fn Flow.new() -> Flow { Flow {} }

// How the conditions come out in one run, with a truth for each node. Nothing is supposed of a
// simple test, such as a comparison or a reply, so a claim about all truths covers every run.
pub spec data Truths { by_node: List<Bool> }

pub spec fn Truths.holds(self, id: NodeId) -> Bool { @by_node.get(Int(id)) == true }

// Returns whether a node could have this truth, given those of its operands.
pub spec fn Truths.fits(self, node: Node, truth: Bool) -> Bool {
  match node {
    :constant(:bool(fixed)) => truth == fixed
    :unary(:invert, operand) => truth == not @holds(operand)
    :binary(:both, left, right) => truth == (@holds(left) and @holds(right))
    :binary(:either, left, right) => truth == (@holds(left) or @holds(right))
    else => true
  }
}

pub spec fn Flow.allows(self, truths: Truths) -> Bool {
  every id: NodeId, node in @nodes { truths.fits(node, truths.holds(id)) }
}

// What was shown of every run of the earlier flow is still true.
pub spec fn Flow.refines(self, earlier: Flow) -> Bool { earlier.nodes.is_prefix_of(@nodes) }

pub spec fn Flow.is_fixed(self, id: NodeId, truth: Bool) -> Bool {
  @nodes.get(Int(id)) is some(:constant(:bool(fixed))) and fixed == truth
}

// The node with this id has the truth that `node` should have, in every run.
pub spec fn Flow.means(self, id: NodeId, node: Node) -> Bool {
  every truths: Truths {
    if @allows(truths) { truths.fits(node, truths.holds(id)) }
  }
}

pub fn Node.operands(self) -> List<NodeId> {
  match self {
    :input(_) | :constant(_) | :reply(_) => []
    :field(operand, _) | :item(operand, _) | :unary(_, operand) => [operand]
    :binary(_, left, right) => [left, right]
    :choice(condition, if_true, if_false) => [condition, if_true, if_false]
    :record(fields) => fields.map(((_, field)) => field)
    :list(items) => items
  }
}

// Returns whether the node's truth follows from its operands', unlike that of a simple test.
pub fn Node.is_logic(self) -> Bool {
  self is :constant(:bool(_)) | :unary(:invert, _) | :binary(:both | :either, _, _)
}

// Order means nothing among a record's fields. Nor does it for the sides of an `and` or an `or`,
// since a call on the right has the left side in its own path.
fn Node.in_standard_order(self) -> Node {
  match self {
    :record(fields) => :record(fields.sorted())
    :binary(operator, a, b) if operator is :both | :either and b < a => :binary(operator, b, a)
    else => self
  }
}

// Returns the nodes that have this one as an operand.
pub fn Flow.users_of(self, id: NodeId) -> [NodeId] { @users[Int(id)] }

// Returns these nodes, and all that they're computed from.
pub fn Flow.upstream(self, ids: [NodeId]) -> Set<NodeId> {
  var found = Set<NodeId>(), waiting = copy ids
  while waiting.pop() is some(id) {
    if found.add(id) { waiting.append(@nodes[id].operands()) }
  }

  found
}

// Returns the calls whose replies these nodes are computed from, in source order.
pub fn Flow.calls_behind(self, ids: [NodeId]) -> List<Size> {
  @upstream(ids).filter_map(id => if @nodes[id] is :reply(call) { call } else { none }).sorted()
}

pub fn Flow.reply_of(self, call: Size) -> NodeId {
  @ids.get(:reply(call)) else panic("every call that's made has a node for its reply")
}

// Returns the node's truth if it's the constant true or false.
pub fn Flow.fixed_truth(self, id: NodeId) -> Bool? {
  if @nodes[id] is :constant(:bool(truth)) { truth } else { none }
}

pub fn Flow.truth(edit self, truth: Bool) -> NodeId { @add(:constant(:bool(truth))) }
pub fn Flow.invert(edit self, id: NodeId) -> NodeId { @add(:unary(:invert, id)) }
pub fn Flow.both(edit self, a: NodeId, b: NodeId) -> NodeId { @add(:binary(:both, a, b)) }
pub fn Flow.either(edit self, a: NodeId, b: NodeId) -> NodeId { @add(:binary(:either, a, b)) }

// `either` is true from the start if its sides are opposites. This isn't known to be true until one
// side is.
pub fn Flow.either_once_one_holds(edit self, a: NodeId, b: NodeId) -> NodeId {
  if @are_opposite(a, b) { @add_as_written(:binary(:either, a, b)) } else { @either(a, b) }
}

// Returns a node with this one's value, which is new only if it has to be.
pub fn Flow.add(edit self, take node: Node) -> NodeId {
  claim @refines(old self) and @means(result, old node)
  claim if old node is :constant(:bool(truth)) { @is_fixed(result, truth) }

  if @simplify(node) is some(simpler) { return simpler }
  @add_as_written(node)
}

fn Flow.add_as_written(edit self, take node: Node) -> NodeId {
  key = node.in_standard_order()
  if @ids.get(key) is some(existing) { return existing }

  @nodes.push(node)
  id = NodeId.at(@nodes, @nodes.size - 1)
  for operand in node.operands() { @users[Int(operand)].push(id) }
  @users.push([])
  @ids[key] = id
  id
}

// Removes false dependencies, such as that of one field of a record on the others.
fn Flow.simplify(edit self, node: Node) -> NodeId? {
  claim @refines(old self)
  claim if result is some(simpler) { @means(simpler, node) and node is not :constant(_) }

  match node {
    :field(record, name) if @nodes[record] is :record(fields) => {
      (try fields.first_where(((label, _)) => label == name)).1
    }
    :item(list, position) if @nodes[list] is :list(items) => try items.get(position)
    :unary(:size, list) if @nodes[list] is :list(items) => @add(:constant(:int(items.size)))
    :unary(:invert, operand) if @nodes[operand] is :unary(:invert, inner) => inner
    :unary(:invert, operand) => @truth(not try @fixed_truth(operand))
    :binary(:both, left, right) => @simplify_logic(left, right, false)
    :binary(:either, left, right) => @simplify_logic(left, right, true)
    :choice(condition, if_true, if_false) => @simplify_choice(condition, if_true, if_false)
    else => none
  }
}

// `decisive` is the truth that settles the result alone: false for `and`, and true for `or`.
fn Flow.simplify_logic(edit self, left: NodeId, right: NodeId, decisive: Bool) -> NodeId? {
  if left == right { return left }
  if @fixed_truth(left) is some(truth) {
    return if truth == decisive { left } else { right }
  }

  if @fixed_truth(right) is some(truth) {
    return if truth == decisive { right } else { left }
  }

  if @are_opposite(left, right) { @truth(decisive) } else { none }
}

fn Flow.are_opposite(self, a: NodeId, b: NodeId) -> Bool {
  @nodes[a] == :unary(:invert, b) or @nodes[b] == :unary(:invert, a)
}

fn Flow.simplify_choice(
  edit self,
  condition: NodeId,
  if_true: NodeId,
  if_false: NodeId,
) -> NodeId? {
  claim @refines(old self)

  if if_true == if_false { return if_true }
  if @fixed_truth(condition) is some(truth) {
    return if truth { if_true } else { if_false }
  }

  // Choosing field by field lets a field be used before the others are known, and at once if it's
  // the same on both sides. A record that isn't written out arrives whole anyway.
  written_side = if @nodes[if_true] is :record(_) { if_true } else { if_false }
  :record(fields) = @nodes[written_side] else return none
  var chosen = fields
  for edit field in chosen {
    first = @add(:field(if_true, field.0))
    second = @add(:field(if_false, field.0))
    field.1 = @add(:choice(condition, first, second))
  }

  @add(:record(chosen))
}
