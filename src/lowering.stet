// Flattens a handler into a list of steps over a flow. Variables, branches and loops are gone from
// the result, so all that's left between two calls is what one really needs from the other.
import ./flow { Flow, NodeId }
import ./steps { Condition, Step, are_merged_rightly, is_as_declared, stands_for }
import ./syntax { Call, Expression, Handler, Loop, Operator, Round, Service, Site, Statement }

// A `return`. In any run that doesn't fail, exactly one exit's guard is true.
pub data Exit { guard: NodeId, page: NodeId }

pub data FlatHandler { flow: Flow, steps: List<Step>, exits: List<Exit> }

// What holds at one place in the source.
type Place { variables: Map<Text, NodeId>, path: List<Condition> }

type Lowering {
  services: [Service],
  flow: Flow = Flow(),
  steps: List<Step> = [],
  exits: List<Exit> = [],
  round: Round = [],
  rounds_passed: Set<Condition> = Set(),  // Each says that some round so far didn't return.
}
  claim every step in @steps { stands_for(@flow, step.guard, step.path) }
  claim every step in @steps { is_as_declared(step, @services) }
  claim are_merged_rightly(@steps)

pub fn flatten(services: [Service], handler: Handler) -> FlatHandler {
  claim every step in result.steps { stands_for(result.flow, step.guard, step.path) }
  claim every step in result.steps { is_as_declared(step, services) }
  claim are_merged_rightly(result.steps)

  var lowering = Lowering { services }, entry = Place { variables: Map(), path: [] }
  for name, _ in handler.inputs { entry.variables[name] = lowering.flow.add(:input(name)) }
  _ = lowering.block(handler.body, entry)
  FlatHandler { flow: lowering.flow, steps: lowering.steps, exits: lowering.exits }
}

// Returns a node that's true if all the conditions hold.
pub fn conjunction(edit flow: Flow, conditions: [Condition]) -> NodeId {
  claim flow.refines(old flow) and stands_for(flow, result, conditions)

  var all = flow.truth(true)
  for at, condition in conditions {
    invariant flow.refines(old flow) and stands_for(flow, all, conditions[..at])

    holds = if condition.truth { condition.node } else { flow.invert(condition.node) }
    all = flow.both(all, holds)
  }

  all
}

fn Lowering.narrow(self, place: Place, node: NodeId, truth: Bool) -> Place {
  Place { ..place, path: place.path + [Condition.of(@flow, node, truth)] }
}

// Returns the place at the end of the block, or none if the block always returns.
fn Lowering.block(edit self, block: [Statement], take place: Place) -> Place? {
  for statement in block {
    match statement.action {
      :assign(name, expression) => {
        assigned = @expression(expression, place)
        place.variables[name] = assigned
      }
      :call(call) => _ = @call(call, place)
      :respond(expression) => {
        page = @expression(expression, place)
        guard = conjunction(edit @flow, place.path)
        @exits.push(Exit { guard, page })
        return none
      }
      :branch(condition, if_true, if_false) => {
        test = @expression(condition, place)
        after_true = @block(if_true, @narrow(place, test, true))
        after_false = @block(if_false, @narrow(place, test, false))
        place = match (after_true, after_false) {
          (some(first), some(second)) => @join(place, test, first, second)
          else => try (after_true else after_false)
        }
      }
      :repeat(repeated) => place = @write_out(repeated, place)
    }
  }

  place
}

// Writes the rounds out one after another, with round k under its own `if size(list) >= k`.
fn Lowering.write_out(edit self, repeated: Loop, take place: Place) -> Place {
  list = @expression(repeated.list, place)
  size = @flow.add(:unary(:size, list))
  for position in 0..repeated.rounds {
    number = @flow.add(:constant(:int(position + 1)))
    has_item = @flow.add(:binary(:at_least, size, number))
    var inside = @narrow(place, has_item, true)
    inside.variables[repeated.name] = @flow.add(:item(list, position))

    @round.push(position + 1)
    after_round = @block(repeated.body, inside)
    _ = @round.pop()

    skipped = @narrow(place, has_item, false)
    next = if after_round is some(end) { @join(place, has_item, end, skipped) } else { skipped }
    @rounds_passed.extend(next.path[place.path.size..])
    place = next
  }

  place
}

// Returns the place after an `if`, both of whose sides can reach their end.
fn Lowering.join(edit self, before: Place, test: NodeId, if_true: Place, if_false: Place) -> Place {
  var joined = Place { variables: Map(), path: copy before.path }
  for name, first in if_true.variables {
    second = if_false.variables.get(name) else continue
    joined.variables[name] = @flow.add(:choice(test, first, second))
  }

  // A side's path has grown if it has a `return` inside. Going on then takes the other side, or
  // getting past that `return`.
  inverse = @flow.invert(test)
  for (side, is_other_side) in [(if_true, inverse), (if_false, test)] {
    added = side.path[before.path.size + 1..]
    if added.is_empty() { continue }
    gets_past = conjunction(edit @flow, added)
    goes_on = @flow.either(is_other_side, gets_past)
    joined.path.push(Condition.of(@flow, goes_on, true))
  }

  joined
}

fn Lowering.expression(edit self, expression: Expression, place: Place) -> NodeId {
  node: flow.Node = match expression.form {
    :variable(name) => return place.variables.get(name) else panic("a checked handler sets it")
    :call(call) => return @call(call, place)
    :constant(constant) => :constant(constant)
    :field(record, name) => :field(@expression(record, place), name)
    :unary(operator, operand) => :unary(operator, @expression(operand, place))
    :binary(operator, left, right) => @operation(operator, left, right, place)
    :record(fields) => :record(fields.map((name, field) => (name, @expression(field, place))))
    :list(items) => :list(items.map(item => @expression(item, place)))
  }

  @flow.add(node)
}

// A call on the right of an `and` or an `or` is in a branch of its own.
fn Lowering.operation(
  edit self,
  operator: Operator,
  left: Expression,
  right: Expression,
  place: Place,
) -> flow.Node {
  first = @expression(left, place)
  second = match operator {
    :both => @expression(right, @narrow(place, first, true))
    :either => @expression(right, @narrow(place, first, false))
    else => @expression(right, place)
  }

  :binary(operator, first, second)
}

// Adds the call's step, and returns the node of its reply.
fn Lowering.call(edit self, call: Call, place: Place) -> NodeId {
  arguments = call.arguments.map(argument => @expression(argument, place))
  service = @services[call.service]
  var step = Step {
    site: Site { ..call.site, round: @round },
    service: call.service,
    arguments,
    reads: service.reads,
    changes: service.changes,
    is_never_guessed: service.is_never_guessed,
    fallback: service.fallback,
    path: place.path,
    rounds_passed: Set.of(place.path.filter(condition => @rounds_passed.has(condition))),
    guard: conjunction(edit @flow, place.path),
    maker: @steps.size,
  }

  if steps.find_duplicate(@steps, step) is some(first) { step.maker = first }
  @steps.push(step)
  @flow.add(:reply(step.maker))
}
