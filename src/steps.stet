// The calls of a handler in source order, and the rules for which of them may pass or replace
// another.
import ./flow { Flow, NodeId, Truths }
import ./syntax { Service, Site }
import ./value { Value }

pub data Condition { node: NodeId, truth: Bool }

// Taking off a `not` lets `if x` and `if not x` be seen as opposites.
pub fn Condition.of(flow: Flow, node: NodeId, truth: Bool) -> Condition {
  :unary(:invert, inner) = flow.nodes[node] else return Condition { node, truth }
  Condition { node: inner, truth: not truth }
}

// One call as it's written in the source, in one round of any loops around it.
pub data Step {
  site: Site,
  service: Size,
  arguments: List<NodeId>,
  reads: List<Text>,
  changes: List<Text>,
  is_never_guessed: Bool,
  fallback: Value?,
  path: List<Condition>,  // The handler reaches the step if all of these hold.
  rounds_passed: Set<Condition>,  // Those of them that say that an earlier round didn't return.
  guard: NodeId,  // This is true if they all hold.
  maker: Size,  // The step that makes the call: this one, or an earlier one that it's merged with.
}

pub fn Step.is_change(self) -> Bool { not @changes.is_empty() }

// The step reads and changes just what its service declares, may be guessed if that may, and has
// that one's fallback.
pub spec fn is_as_declared(step: Step, services: [Service]) -> Bool {
  services.get(step.service) is some(service)
    and step.reads == service.reads
    and step.changes == service.changes
    and step.is_never_guessed == service.is_never_guessed
    and identical(step.fallback, service.fallback)
}

pub spec fn touches(step: Step, thing: Text) -> Bool {
  step.reads.has(thing) or step.changes.has(thing)
}

pub spec fn changes_what_it_touches(changer: Step, other: Step) -> Bool {
  any thing in changer.changes { touches(other, thing) }
}

// Returns whether this step changes something that the other one reads or changes.
pub fn Step.disturbs(self, other: Step) -> Bool {
  claim result == changes_what_it_touches(self, other)

  @changes.any(thing => other.reads.has(thing) or other.changes.has(thing))
}

// Returns the positions of the steps before `index` that disturb it.
pub fn earlier_disturbers(steps: [Step], index: Size) -> List<Size> {
  require index < steps.size
  claim every earlier in 0..index {
    if changes_what_it_touches(steps[earlier], steps[index]) { result.has(earlier) }
  }

  claim every earlier in result {
    earlier < index and changes_what_it_touches(steps[earlier], steps[index])
  }

  var found = List<Size>()
  for earlier in 0..index {
    if steps[earlier].disturbs(steps[index]) { found.push(earlier) }
  }

  found
}

pub spec fn is_met(condition: Condition, truths: Truths) -> Bool {
  truths.holds(condition.node) == condition.truth
}

pub spec fn are_met(conditions: [Condition], truths: Truths) -> Bool {
  every condition in conditions { is_met(condition, truths) }
}

pub spec fn is_reached(step: Step, truths: Truths) -> Bool { are_met(step.path, truths) }

// The node is true in just those runs that meet all the conditions.
pub spec fn stands_for(flow: Flow, node: NodeId, conditions: [Condition]) -> Bool {
  every truths: Truths {
    if flow.allows(truths) { truths.holds(node) == are_met(conditions, truths) }
  }
}

// Returns true if the steps are on opposite sides of some condition.
fn Step.excludes(self, other: Step) -> Bool {
  claim if result {
    every truths: Truths { not (is_reached(self, truths) and is_reached(other, truths)) }
  }

  @path.any(
    mine => other.path.any(theirs => mine.node == theirs.node and mine.truth != theirs.truth)
  )
}

pub spec fn is_same_read(a: Step, b: Step) -> Bool {
  a.service == b.service
    and a.arguments == b.arguments
    and a.reads == b.reads
    and a.changes.is_empty()
    and b.changes.is_empty()
}

// The step makes its own call, or else takes the reply of the same read, which an earlier step
// makes. No run reaches both it and a change to its things between the two.
pub spec fn is_merged_safely(all: [Step], index: Int) -> Bool {
  step = all.get(index) else return false
  step.maker == index
    or (step.maker < index
      and all[step.maker].maker == step.maker
      and is_same_read(all[step.maker], step)
      and every between in step.maker + 1..index {
        every truths: Truths {
          if is_reached(step, truths) and is_reached(all[between], truths) {
            not changes_what_it_touches(all[between], step)
          }
        }
      })
}

// If the step makes a read that was made before, a change to its things is written between the two.
pub spec fn is_not_repeated(all: [Step], index: Int) -> Bool {
  step = all.get(index) else return false
  every first in 0..index {
    if step.maker == index and all[first].maker == first and is_same_read(all[first], step) {
      any between in first..index { changes_what_it_touches(all[between], step) }
    }
  }
}

pub spec fn are_merged_rightly(all: [Step]) -> Bool {
  every index in 0..all.size { is_merged_safely(all, index) and is_not_repeated(all, index) }
}

// Returns the earliest step whose reply can stand in for that of `next`, which follows `steps`. A
// step that's merged itself won't do, since its reply may be from before a change that `next` sees.
pub fn find_duplicate(steps: [Step], next: Step) -> Size? {
  // Only a read is merged, and only with the same request.
  claim if result is some(first) {
    first < steps.size
      and steps[first].maker == first
      and next.changes.is_empty()
      and steps[first].service == next.service
      and steps[first].arguments == next.arguments
  }

  // The reply is never stale: no run reaches both `next` and a change to its things in between.
  claim if result is some(first) {
    every between in first + 1..steps.size {
      every truths: Truths {
        if is_reached(next, truths) and is_reached(steps[between], truths) {
          not changes_what_it_touches(steps[between], next)
        }
      }
    }
  }

  // A read is always merged if nothing has changed its things since the same call was made.
  claim every first, step in steps {
    if next.changes.is_empty()
        and step.maker == first
        and step.service == next.service
        and step.arguments == next.arguments
        and (every between in first..steps.size {
          not changes_what_it_touches(steps[between], next)
        }) {
      result is not none
    }
  }

  if next.is_change() { return none }

  var found: Size? = none
  for index, step in reverse steps {
    if step.disturbs(next) and not step.excludes(next) { break }
    is_same_request = step.service == next.service and step.arguments == next.arguments
    if is_same_request and step.maker == index { found = index }
  }

  found
}
