// Decides when a guess is safe: when a read may start before it's known to be needed, with no risk
// of running into a later change to its things.
import ./flow { Flow, NodeId, Truths }
import ./lowering
import ./steps { Condition, Step, are_met, changes_what_it_touches, is_met, is_reached, stands_for }

// The run reaches a step before `end` that takes this read's reply.
pub spec fn is_used_before(all: [Step], index: Int, end: Int, truths: Truths) -> Bool {
  any user in index..end {
    all.get(user) is some(step) and step.maker == index and is_reached(step, truths)
  }
}

// Each later change to the read's things that the run reaches, up to `end`, has to wait for the
// read anyway.
pub spec fn is_safe_before(all: [Step], index: Int, end: Int, truths: Truths) -> Bool {
  read = all.get(index) else return false
  every later in index + 1..end {
    if all.get(later) is some(change)
        and changes_what_it_touches(change, read)
        and is_reached(change, truths) {
      is_used_before(all, index, later, truths)
    }
  }
}

pub spec fn has_later_change(all: [Step], index: Int, end: Int) -> Bool {
  read = all.get(index) else return false
  any later in index + 1..end {
    all.get(later) is some(change) and changes_what_it_touches(change, read)
  }
}

// Returns a node that's true if it's safe to start the read.
//
// A later change waits for this read only if the read's step is reached. If it were started on a
// wrong guess, the change would have to overlap it, or wait for a reply that nobody needs. So for
// each later change to its things, the read waits to learn that the change is off, or that the
// change can only be reached by way of the read.
pub fn release_of(edit flow: Flow, all: [Step], index: Size) -> NodeId {
  proved require index < all.size and all[index].maker == index
  proved require every step in all { stands_for(flow, step.guard, step.path) }
  claim flow.refines(old flow)
  claim every truths: Truths {
    if flow.allows(truths) {
      truths.holds(result) == is_safe_before(all, index, all.size, truths)
    }
  }

  claim has_later_change(all, index, all.size) or flow.is_fixed(result, true)

  var hazards = Hazards(), users: List<Size> = [index]
  for later in index + 1..all.size {
    invariant every user in users { index <= user < later and all[user].maker == index }
    invariant every user in index..later {
      if all[user].maker == index { users.has(user) }
    }

    invariant hazards.is_empty() or has_later_change(all, index, later)
    invariant every truths: Truths {
      if flow.allows(truths) {
        are_averted(hazards, all, truths) == is_safe_before(all, index, later, truths)
      }
    }

    if all[later].disturbs(all[index])
        and ways_to_read(edit flow, all, users, all[later]) is some(ways) {
      hazards.get_or_insert(Hazard { change_at: all[later].site.at, ways }, []).push(later)
    }

    if all[later].maker == index { users.push(later) }
  }

  safety_from(edit flow, all, hazards)
}

// A change in the source. It's safe from a read if it's off, or if one of `ways` is true.
data Hazard { change_at: Size, ways: List<NodeId> }

// The steps of each hazard. Taking a change's rounds together keeps a plan from having a node for
// each pair of rounds.
type Hazards = Map<Hazard, List<Size>>

spec fn are_off(all: [Step], changes: [Size], truths: Truths) -> Bool {
  every change in changes {
    all.get(change) is some(step) and not is_reached(step, truths)
  }
}

spec fn is_any_true(ids: [NodeId], truths: Truths) -> Bool {
  any id in ids { truths.holds(id) }
}

spec fn are_averted(hazards: Hazards, all: [Step], truths: Truths) -> Bool {
  every hazard, changes in hazards {
    are_off(all, changes, truths) or is_any_true(hazard.ways, truths)
  }
}

// Returns a node that's true if every hazard is averted.
fn safety_from(edit flow: Flow, all: [Step], hazards: Hazards) -> NodeId {
  proved require every step in all { stands_for(flow, step.guard, step.path) }
  claim flow.refines(old flow)
  claim every truths: Truths {
    if flow.allows(truths) { truths.holds(result) == are_averted(hazards, all, truths) }
  }

  claim if hazards.is_empty() { flow.is_fixed(result, true) }

  var is_safe = flow.truth(true)
  for hazard, changes in hazards {
    invariant every truths: Truths {
      if flow.allows(truths) {
        truths.holds(is_safe) == every done, steps in hazards {
          _rest.has(done) or are_off(all, steps, truths) or is_any_true(done.ways, truths)
        }
      }
    }

    is_off = all_off(edit flow, all, changes)
    is_averted = either_of_many(edit flow, is_off, hazard.ways)
    is_safe = flow.both(is_safe, is_averted)
  }

  is_safe
}

// This is `Flow.either` over and over, so it may be known to be true before any of them is.
fn either_of_many(edit flow: Flow, first: NodeId, others: [NodeId]) -> NodeId {
  claim flow.refines(old flow)
  claim every truths: Truths {
    if flow.allows(truths) {
      truths.holds(result) == (truths.holds(first) or is_any_true(others, truths))
    }
  }

  var found = first
  for other in others { found = flow.either(found, other) }
  found
}

// Returns a node that's true if none of the changes is reached.
fn all_off(edit flow: Flow, all: [Step], changes: [Size]) -> NodeId {
  proved require every step in all { stands_for(flow, step.guard, step.path) }
  claim flow.refines(old flow)
  claim every truths: Truths {
    if flow.allows(truths) { truths.holds(result) == are_off(all, changes, truths) }
  }

  if changes is [only] { return flow.invert(all[only].guard) }

  split = aligned_split(changes)
  first = all_off(edit flow, all, changes[..split])
  second = all_off(edit flow, all, changes[split..])
  flow.both(first, second)
}

// Returns where to split two or more steps: before the one whose number is a multiple of the
// highest power of two. In a loop, each round's read has nearly the same later changes as the round
// before, such as steps 3 to 15 and then 5 to 15. Splitting both before step 8 lets them share the
// node for 8 to 15, and so on down. Halving them would give each read a whole tree of its own.
fn aligned_split(changes: [Size]) -> Size {
  claim 0 < result < changes.size

  at = changes[1..].find_max_by(change => change.trailing_zeros()) else panic("it has two steps")
  at + 1
}

// Returns a node for each of the read's users, which is true if it's reached. They leave out the
// conditions that they share with the change, so they can be known before those are. Returns none
// if the change can't be reached without the read.
fn ways_to_read(edit flow: Flow, all: [Step], users: [Size], change: Step) -> List<NodeId>? {
  proved require every user in users { user < all.size }
  claim flow.refines(old flow)
  claim every truths: Truths {
    if flow.allows(truths) and is_reached(change, truths) {
      (result is not some(ways) or is_any_true(ways, truths))
        == any user in users { is_reached(all[user], truths) }
    }
  }

  given = implied_by(flow, change.path)
  var ways = List<NodeId>()
  for user in users {
    further = further_conditions(flow, all[user], change, given)
    if further.is_empty() { return none }
    ways.push(lowering.conjunction(edit flow, further))
  }

  ways
}

spec fn are_all_met(conditions: Set<Condition>, truths: Truths) -> Bool {
  every condition in conditions { is_met(condition, truths) }
}

// Returns what else has to hold to reach the user, in a run that reaches the change. `given` has
// what the change's path implies by itself.
fn further_conditions(
  flow: Flow,
  user: Step,
  change: Step,
  given: Set<Condition>,
) -> List<Condition> {
  claim every truths: Truths {
    if flow.allows(truths) and is_reached(change, truths) and are_all_met(given, truths) {
      are_met(result, truths) == is_reached(user, truths)
    }
  }

  further = user.path.filter(condition => not given.has(condition))
  if not further.any(condition => user.rounds_passed.has(condition)) { return further }
  without_rounds_passed(flow, further, user, change)
}

// An earlier round's `return` holds back no read, since it would stop the change too. A step's path
// has two kinds of condition: `rounds_passed`, each of which says that an earlier round didn't
// return, and its branches, which are the rest. This leaves out those of the first kind that the
// change needs as well. The change's path doesn't show them by itself if the loop is in a branch:
//
//     if checks { for id in first 2 of ids { if count(id) < 1 { return 409 } } }
//     reserve(1)
//
// The second `count` needs "round 1 didn't return", and `reserve` only "not checks, or no round
// returned". But `checks` is one of the read's branches, and then the first follows from the
// second. So the read waits to learn its branches, and not for round 1's reply.
fn without_rounds_passed(
  flow: Flow,
  further: [Condition],
  user: Step,
  change: Step,
) -> List<Condition> {
  // It keeps every branch, and in a run that takes those, what it leaves out holds anyway.
  claim every condition in result { further.has(condition) }
  claim every condition in further {
    if user.path.has(condition) and not user.rounds_passed.has(condition) { result.has(condition) }
  }

  claim every truths: Truths {
    if flow.allows(truths) and is_reached(change, truths) and takes_branches(user, truths) {
      are_met(result, truths) == are_met(further, truths)
    }
  }

  branches = Set.of(user.path.filter(condition => not user.rounds_passed.has(condition)))
  implied = implied_by(flow, change.path, supposed: branches)
  further.filter(condition => branches.has(condition) or not implied.has(condition))
}

spec fn takes_branches(step: Step, truths: Truths) -> Bool {
  every condition in step.path {
    step.rounds_passed.has(condition) or is_met(condition, truths)
  }
}

// Returns the conditions and their parts, such as both sides of an `and` that's true, or one side
// of an `or` if `supposed` rules out the other.
fn implied_by(
  flow: Flow,
  conditions: [Condition],
  supposed: Set<Condition> = Set(),
) -> Set<Condition> {
  claim every truths: Truths {
    if flow.allows(truths) and are_met(conditions, truths) and are_all_met(supposed, truths) {
      are_all_met(result, truths)
    }
  }

  var found = Set<Condition>(), waiting = copy conditions
  while waiting.pop() is some(condition) {
    invariant every truths: Truths {
      if flow.allows(truths) and are_met(conditions, truths) and are_all_met(supposed, truths) {
        are_met(waiting, truths) and are_all_met(found, truths)
      }
    }

    if not found.add(condition) { continue }
    match (flow.nodes[condition.node], condition.truth) {
      (:unary(:invert, node), truth) => waiting.push(Condition { node, truth: not truth })
      (:binary(:both, left, right), true) | (:binary(:either, left, right), false) => {
        waiting.push(Condition { node: left, truth: condition.truth })
        waiting.push(Condition { node: right, truth: condition.truth })
      }
      (:binary(:either, left, right), true) => for (side, other) in [(left, right), (right, left)] {
        if supposed.has(Condition.of(flow, other, false)) {
          waiting.push(Condition { node: side, truth: true })
        }
      }
      else => {}
    }
  }

  found
}
