// Writes plans out as a Python module. Each handler builds its graph, starts all of its reads, and
// then goes through the source in order, waiting for each call and starting each change.
//
// Every name from the source gets a prefix or a number, so none can clash with Python's.
import json
import ./flow { Node, NodeId }
import ./plan { Plan, Read }
import ./syntax { Constant, Handler, Operator, Program, Service, Type }
import ./value { Value }

const runtime: Str = embed "runtime.py"

// Deeper expressions are split up, to keep them readable and within Python's limits.
const max_inline_depth = 4

pub fn emit(program: Program) -> Text {
  handlers = program.handlers.map(handler => "\n\n{emit_handler(program.services, handler)}")
  runtime + handlers.join("")
}

// A Python expression for a node's value, which can run once the cells in `needs` are known. If the
// node has a cell of its own, that's its only need.
type Code { text: Text, needs: List<Text> = [], depth: Int = 0, has_cell: Bool = false }

fn Code.of_cell(name: Str) -> Code { Code { text: "{name}.value", needs: [name], has_cell: true } }

// Returns an expression for a cell with this value.
fn Code.cell(self) -> Text {
  if @has_cell { return @needs[0] }
  if @needs.is_empty() { return "known({@text})" }
  "derive([{@needs.join(", ")}], lambda: {@text})"
}

type Writer {
  services: [Service],
  plan: read Plan,
  codes: Map<NodeId, Code> = Map(),
  cell_count: Int = 0,
  lines: List<Text> = [],
}

fn emit_handler(services: [Service], handler: Handler) -> Text {
  plan = Plan(services, handler)
  var writer = Writer { services, plan }
  writer.write_graph()
  writer.write_overs()
  writer.write_starts()
  writer.write_waits()

  called = Set.of(plan.steps.map(step => json.quote(services[step.service].name))).keys()
  body = writer.lines.map(line => if line.is_empty() { "\n" } else { "        {line}\n" })
  "async def handle_{handler.name}(services, inputs):\n"
    + "    inputs = conform(inputs, {shape(:record(handler.inputs))})\n"
    + "    services = look_up(services, [{called.join(", ")}])\n"
    + "    async with Page(services) as page:\n{body.join("")}"
}

fn shape(declared: Type) -> Text {
  match declared {
    :int => "int"
    :text => "str"
    :bool => "bool"
    :opaque => "object"
    :list(item) => "[{shape(item)}]"
    :no_item => panic("no declaration has the type of an empty list")
    :record(fields) => dictionary(fields.map((name, field) => (name, shape(field))))
  }
}

fn dictionary(entries: [(Text, Text)]) -> Text {
  "\{{entries.map(((name, entry)) => "{json.quote(name)}: {entry}").join(", ")}}"
}

fn literal(constant: Constant) -> Text {
  match constant {
    :int(number) => "{number}"
    :text(text) => json.quote(text)
    :bool(truth) => if truth { "True" } else { "False" }
  }
}

fn python_of(written: Value) -> Text {
  match written {
    :int(_) | :text(_) => written.json()
    :bool(truth) => literal(:bool(truth))
    :list(items) => "[{items.map(item => python_of(item)).join(", ")}]"
    :record(fields) => dictionary(fields.map((name, field) => (name, python_of(field))))
    :nothing => panic("a service with no reply has no fallback")
  }
}

fn symbol(operator: Operator) -> Str {
  if operator is :divide { "//" } else { operator.symbol }
}

// How the emitted code uses a node.
type Use = never_used | once | often | as_cell

fn find_uses(plan: Plan) -> List<Use> {
  var uses = List.filled(plan.flow.nodes.size, Use.never_used)
  for step in plan.steps {
    add_uses(edit uses, step.arguments + [plan.flow.reply_of(step.maker)])
    uses[Int(step.guard)] = :as_cell
  }

  for start in plan.starts {
    :read(read) = start else continue
    for condition in [read.wanted, read.released] { uses[Int(condition)] = :as_cell }
  }

  for exit in plan.exits { add_uses(edit uses, [exit.guard, exit.page]) }
  for index, node in reverse plan.flow.nodes {
    if uses[index] is not :never_used { add_uses(edit uses, node.operands()) }
  }

  uses
}

fn add_uses(edit uses: [Use], ids: [NodeId]) {
  for id in ids {
    edit use = uses[Int(id)]
    use = match use {
      :never_used => :once
      :once | :often => :often
      :as_cell => :as_cell
    }
  }
}

fn Writer.code(self, id: NodeId) -> read Code {
  @codes.get(id) else panic("a node is written before its users")
}

fn Writer.text(self, id: NodeId) -> Text { @code(id).text }

fn Writer.cell(self, id: NodeId) -> Text { @code(id).cell() }

fn Writer.list(self, ids: [NodeId]) -> Text { "[{ids.map(id => @text(id)).join(", ")}]" }

fn Writer.needs(self, ids: [NodeId]) -> List<Text> {
  Set.of(ids.flat_map(id => @code(id).needs)).keys()
}

fn Writer.call_name(self, index: Size) -> Text {
  "{@services[@plan.steps[index].service].name.replace(".", "_")}_{index + 1}"
}

fn Writer.is_always(self, id: NodeId) -> Bool { @plan.flow.fixed_truth(id) == true }

fn Writer.write_graph(edit self) {
  @lines.push("# The graph. Nothing starts yet.")
  uses = find_uses(@plan)
  for id: NodeId, node in @plan.flow.nodes {
    use = uses[Int(id)]
    if use is :never_used { continue }

    var code = @write_node(node)
    is_worth_sharing = use is :as_cell or (use is :often and node is not :field(_, _))
    if code.depth > max_inline_depth or (is_worth_sharing and not is_plain(node, code)) {
      code = @define(code.cell())
    }

    @codes[id] = code
  }
}

// Returns whether a name would be no shorter than the node's code.
fn is_plain(node: Node, code: Code) -> Bool { code.has_cell or node is :input(_) | :constant(_) }

fn Writer.define(edit self, cell: Str) -> Code {
  @cell_count += 1
  name = "value{@cell_count}"
  @lines.push("{name} = {cell}")
  Code.of_cell(name)
}

fn Writer.write_node(edit self, node: Node) -> Code {
  text = match node {
    :reply(index) => return @write_call(index)
    :binary(:both, a, b) => return @define("both({@cell(a)}, {@cell(b)})")
    :binary(:either, a, b) => return @define("either({@cell(a)}, {@cell(b)})")
    :choice(test, a, b) => return @define("choose({@cell(test)}, {@cell(a)}, {@cell(b)})")
    :item(list, position) => return @define("item({@cell(list)}, {position})")
    :input(name) => "inputs[{json.quote(name)}]"
    :constant(constant) => literal(constant)
    :field(record, name) => "{@text(record)}[{json.quote(name)}]"
    :unary(:negate, operand) => "(-{@text(operand)})"
    :unary(:invert, operand) => "(not {@text(operand)})"
    :unary(:size, operand) => "len({@text(operand)})"
    :binary(operator, a, b) => "({@text(a)} {symbol(operator)} {@text(b)})"
    :record(fields) => dictionary(fields.map(((name, field)) => (name, @text(field))))
    :list(items) => @list(items)
  }

  operands = node.operands()
  depth = operands.map(operand => @code(operand).depth + 1).max() else 0
  Code { text, needs: @needs(operands), depth }
}

fn Writer.write_call(edit self, index: Size) -> Code {
  step = @plan.steps[index]
  service = @services[step.service]
  reply = if service.reply is some(declared) { shape(declared) } else { "None" }
  name = @call_name(index)
  arguments = @list(step.arguments)
  fallback = if step.fallback is some(written) { ", otherwise={python_of(written)}" } else { "" }
  kind = if step.is_change() { "Change" } else { "Read" }
  @lines.push(
    "{name} = {kind}(page, {json.quote(service.name)}, lambda: {arguments}, {reply}{fallback})"
  )
  Code.of_cell(name)
}

// Names the cell that's known once a change has succeeded, or is known to be skipped.
fn Writer.over_name(self, change: Size) -> Text {
  name = @call_name(change)
  if @is_always(@plan.steps[change].guard) { name } else { "{name}_over" }
}

// All the reads that follow a change share one cell for it, since in a loop each may follow every
// earlier round.
fn Writer.write_overs(edit self) {
  var followed = Set<Size>()
  for start in @plan.starts {
    if start is :read(read) { followed.extend(read.after) }
  }

  for change in followed {
    guard = @plan.steps[change].guard
    if @is_always(guard) { continue }
    @lines.push("{@over_name(change)} = over({@call_name(change)}, {@cell(guard)})")
  }
}

fn Writer.write_starts(edit self) {
  @lines.extend(["", "# Each read starts as soon as it can."])
  for index, start in @plan.starts {
    :read(read) = start else continue
    options = @start_options(index, read)
    @lines.push("{@call_name(index)}.start({options.join(", ")})")
  }
}

fn Writer.start_options(self, index: Size, read: Read) -> List<Text> {
  var after = @needs(@plan.steps[index].arguments), options = List<Text>()
  for change in read.after { after.push(@over_name(change)) }
  if not after.is_empty() { options.push("after=[{after.join(", ")}]") }
  if not @is_always(read.released) { options.push("only_if={@cell(read.released)}") }
  is_guess = not @is_always(read.wanted) and not @plan.steps[index].is_never_guessed
  if is_guess { options.push("guess={@cell(read.wanted)}") }
  options
}

fn Writer.write_waits(edit self) {
  @lines.extend(["", "# Waits are in source order, and a change starts when its turn comes."])
  for run in @plan.steps.chunks_by(step => step.guard) {
    var block = List<Text>()
    for step in run {
      name = @call_name(step.maker)
      if step.is_change() { block.push("{name}.start()") }
      round = if step.site.round.is_empty() { "" } else { ", round={step.site.round}" }
      block.push("await {name}.wait(line={step.site.line}{round})")
    }

    @write_guarded(run[0].guard, block)
  }

  for exit in @plan.exits { @write_guarded(exit.guard, ["return {@text(exit.page)}"]) }
}

fn Writer.write_guarded(edit self, guard: NodeId, block: [Text]) {
  if @is_always(guard) { return @lines.extend(block) }
  test = @text(guard)
  @lines.push("if {test}:")
  for line in block { @lines.push("    {line}") }
}
