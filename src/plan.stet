// Decides when each call of a handler may start.
//
// A change starts when the handler, going through its steps in order, gets to it. A read doesn't
// wait for that: it starts once it has its arguments and what `Read` lists.
import ./flow { Flow, NodeId }
import ./lowering { Exit }
import ./steps {
  Condition, Step, are_merged_rightly, changes_what_it_touches, is_as_declared, stands_for,
}
import ./syntax { Handler, Service }

pub data Read {
  // The earlier changes to its things, each of which has to succeed or be skipped first.
  after: List<Size>,

  // This is true if a step that uses the reply is reached. The read starts unless it's known to be
  // false, so it may start on a guess.
  wanted: NodeId,

  // This has to be true first. It keeps a wrong guess from running into a change to its things.
  released: NodeId,
}

pub type Start = read(Read) | change | merged

// There's one start for each step.
pub type Plan {
  pub readonly flow: Flow,
  pub readonly steps: List<Step>,
  pub readonly starts: List<Start>,
  pub readonly exits: List<Exit>,
}
  claim @starts.size == @steps.size
    and every index in 0..@steps.size { keeps_order(@steps, index, @starts[index]) }
  // Planning goes by a step's path, and a run goes by its guard. The two always agree.
  claim every step in @steps { stands_for(@flow, step.guard, step.path) }
  claim are_merged_rightly(@steps)

pub spec fn keeps_order(all: [Step], index: Int, start: Start) -> Bool {
  if not 0 <= index < all.size { return false }
  match start {
    :change => not all[index].changes.is_empty()
    :merged => all[index].changes.is_empty() and all[index].maker != index
    :read(read) => all[index].changes.is_empty()
      and all[index].maker == index
      and every earlier in 0..index {
        if changes_what_it_touches(all[earlier], all[index]) { read.after.has(earlier) }
      }
  }
}

pub fn Plan.new(services: [Service], handler: Handler) -> Plan {
  claim every step in result.steps { is_as_declared(step, services) }

  var flat = lowering.flatten(services, handler), starts = List<Start>()
  for index in 0..flat.steps.size { starts.push(start_of(edit flat.flow, flat.steps, index)) }
  Plan { flow: flat.flow, steps: flat.steps, starts, exits: flat.exits }
}

fn start_of(edit flow: Flow, all: [Step], index: Size) -> Start {
  claim flow.refines(old flow)
  claim keeps_order(all, index, result)

  if all[index].is_change() { return :change }
  if all[index].maker != index { return :merged }

  var wanted = flow.truth(false)
  for step in all[index..] {
    if step.maker == index { wanted = flow.either(wanted, step.guard) }
  }

  released = release_of(edit flow, all, index)
  :read(Read { after: steps.earlier_disturbers(all, index), wanted, released })
}

// A later change waits for this read only if the read's step is reached. If it were started on a
// wrong guess, the change would have to overlap it, or wait for a reply that nobody needs. So for
// each later change to its things, the read waits to learn that the change is off, or that the
// change can only be reached by way of the read.
fn release_of(edit flow: Flow, all: [Step], index: Size) -> NodeId {
  claim flow.refines(old flow)

  var released = flow.truth(true), users: List<Size> = [index]
  for later in index + 1..all.size {
    change = all[later]
    if change.maker == index { users.push(later) }
    if not change.disturbs(all[index]) { continue }

    given = implied_by(flow, change.path)
    var is_safe = flow.invert(change.guard)
    for user in users {
      further = all[user].path.filter(condition => not given.has(condition))
      is_on_the_way = lowering.conjunction(edit flow, further)
      is_safe = flow.either(is_safe, is_on_the_way)
    }

    released = flow.both(released, is_safe)
  }

  released
}

// Returns the conditions and their parts, such as both sides of an `and` that's true.
fn implied_by(flow: Flow, conditions: [Condition]) -> Set<Condition> {
  var found = Set<Condition>(), waiting = copy conditions
  while waiting.pop() is some(condition) {
    if not found.add(condition) { continue }
    match (flow.nodes[condition.node], condition.truth) {
      (:unary(:invert, node), truth) => waiting.push(Condition { node, truth: not truth })
      (:binary(:both, left, right), true) | (:binary(:either, left, right), false) => {
        waiting.push(Condition { node: left, truth: condition.truth })
        waiting.push(Condition { node: right, truth: condition.truth })
      }
      else => {}
    }
  }

  found
}
