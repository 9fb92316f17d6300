// Decides when each call of a handler may start.
//
// A change starts when the handler, going through its steps in order, gets to it. A read doesn't
// wait for that: it starts once it has its arguments and what `Read` lists.
import ./flow { Flow, NodeId, Truths }
import ./guessing { has_later_change, is_safe_before, is_used_before }
import ./lowering { Exit }
import ./steps { Step, are_merged_rightly, changes_what_it_touches, is_as_declared, stands_for }
import ./syntax { Handler, Service }

pub data Read {
  // The earlier changes to its things, each of which has to succeed or be skipped first.
  after: List<Size>,

  // This is true if a step that uses the reply is reached. The read starts unless it's known to be
  // false, so it may start on a guess.
  wanted: NodeId,

  // This has to be true first. It keeps a wrong guess from running into a change to its things,
  // and a service that's never guessed from being called until it's wanted.
  released: NodeId,
}

pub type Start = read(Read) | change | merged

// There's one start for each step.
pub type Plan {
  pub readonly flow: Flow,
  pub readonly steps: List<Step>,
  pub readonly starts: List<Start>,
  pub readonly exits: List<Exit>,
}
  claim @starts.size == @steps.size
    and every index in 0..@steps.size { keeps_order(@steps, index, @starts[index]) }
  // Planning goes by a step's path, and a run goes by its guard. The two always agree.
  claim every step in @steps { stands_for(@flow, step.guard, step.path) }
  claim are_merged_rightly(@steps)
  claim every index, start in @starts {
    if start is :read(read) { is_guessed_rightly(@flow, @steps, index, read) }
  }

pub spec fn keeps_order(all: [Step], index: Int, start: Start) -> Bool {
  if not 0 <= index < all.size { return false }
  match start {
    :change => not all[index].changes.is_empty() and all[index].maker == index
    :merged => all[index].changes.is_empty() and all[index].maker != index
    :read(read) => all[index].changes.is_empty()
      and all[index].maker == index
      and (every earlier in 0..index {
        if changes_what_it_touches(all[earlier], all[index]) { read.after.has(earlier) }
      })
      and every earlier in read.after {
        earlier < index and changes_what_it_touches(all[earlier], all[index])
      }
  }
}

// A read is wanted in just the runs that use it, and released in just those where it's safe and,
// if it's never guessed, used. Any other is released from the start if no change to its things
// follows.
pub spec fn is_guessed_rightly(flow: Flow, all: [Step], index: Int, read: Read) -> Bool {
  step = all.get(index) else return false
  (has_later_change(all, index, all.size)
      or flow.is_fixed(read.released, true)
      or step.is_never_guessed)
    and every truths: Truths {
      if flow.allows(truths) {
        truths.holds(read.wanted) == is_used_before(all, index, all.size, truths)
          and truths.holds(read.released)
            == (is_safe_before(all, index, all.size, truths)
              and (truths.holds(read.wanted) or not step.is_never_guessed))
      }
    }
}

pub fn Plan.new(services: [Service], handler: Handler) -> Plan {
  claim every step in result.steps { is_as_declared(step, services) }

  var flat = lowering.flatten(services, handler), starts = List<Start>()
  for index in 0..flat.steps.size { starts.push(start_of(edit flat.flow, flat.steps, index)) }
  Plan { flow: flat.flow, steps: flat.steps, starts, exits: flat.exits }
}

fn start_of(edit flow: Flow, all: [Step], index: Size) -> Start {
  proved require every step in all { stands_for(flow, step.guard, step.path) }
  proved require are_merged_rightly(all)
  claim flow.refines(old flow)
  claim keeps_order(all, index, result)
  claim if result is :read(read) { is_guessed_rightly(flow, all, index, read) }

  if all[index].is_change() { return :change }
  if all[index].maker != index { return :merged }

  wanted = demand_for(edit flow, all, index)
  is_safe = guessing.release_of(edit flow, all, index)
  released = if all[index].is_never_guessed { flow.both(is_safe, wanted) } else { is_safe }
  :read(Read { after: steps.earlier_disturbers(all, index), wanted, released })
}

fn demand_for(edit flow: Flow, all: [Step], index: Size) -> NodeId {
  proved require index < all.size
  proved require every step in all { stands_for(flow, step.guard, step.path) }
  claim flow.refines(old flow)
  claim every truths: Truths {
    if flow.allows(truths) {
      truths.holds(result) == is_used_before(all, index, all.size, truths)
    }
  }

  var wanted = flow.truth(false)
  for user in index..all.size {
    invariant flow.refines(old flow)
    invariant every truths: Truths {
      if flow.allows(truths) {
        truths.holds(wanted) == is_used_before(all, index, user, truths)
      }
    }

    if all[user].maker != index { continue }

    // A read that's never guessed waits for one of its lines, even if it's on both sides of an
    // `if`.
    guard = all[user].guard
    wanted = if all[index].is_never_guessed {
      flow.either_once_one_holds(wanted, guard)
    } else {
      flow.either(wanted, guard)
    }
  }

  wanted
}
