// How far a run of a plan has got, and what that allows next. These are the rules of SPEC.md.
import ./flow { Truths }
import ./guessing { has_later_change, is_used_before }
import ./knowledge { Assumptions, Knowledge }
import ./plan { Plan }
import ./steps { Step, changes_what_it_touches }
import ./value { Value }

pub type CallState = not_started | running | succeeded | failed | canceled

// There's one state for each step. A merged step has its maker's. A call that falls back stays
// failed, so it clears the way for no change.
pub type Progress {
  pub readonly plan: read Plan,
  pub readonly knowledge: Knowledge,
  pub readonly states: List<CallState>,
}
  claim @states.size == @plan.steps.size
  claim identical(@knowledge.flow, @plan.flow)
    and @knowledge.is_sound()
    and @knowledge.knows_constants()
  claim every index, state in @states { state is :not_started or is_cleared(self, index) }
  claim every index, state in @states { state is not :canceled or is_wrong_guess(self, index) }

pub fn Progress.new(plan: Plan, inputs: Map<Text, Value>, take assumed: Assumptions?) -> Progress {
  knowledge = Knowledge(plan.flow, inputs, assumed)
  Progress { plan, knowledge, states: List.filled(plan.steps.size, CallState.not_started) }
}

pub spec fn is_reached_and(progress: Progress, step: Step, state: CallState) -> Bool {
  progress.knowledge.says(step.guard, true) and progress.states.get(step.maker) == state
}

// The handler is known to skip this step, or to reach it, and then its call has succeeded. A change
// needs this of every earlier step, so that nothing is ever changed on the strength of a fallback.
pub spec fn is_over_without_fallback(progress: Progress, step: Step) -> Bool {
  progress.knowledge.says(step.guard, false) or is_reached_and(progress, step, :succeeded)
}

// All that has to come before this call has happened.
pub spec fn is_cleared(progress: Progress, index: Int) -> Bool {
  all = progress.plan.steps
  step = all.get(index) else return false
  match progress.plan.starts[index] {
    :merged => false
    :change => progress.knowledge.says(step.guard, true)
      and every earlier in 0..index { is_over_without_fallback(progress, all[earlier]) }
    :read(read) => progress.knowledge.says(read.released, true) and every earlier in 0..index {
      if changes_what_it_touches(all[earlier], step) {
        is_over_without_fallback(progress, all[earlier])
      }
    }
  }
}

// Once a call has started, no earlier one that it conflicts with is running, has failed or was
// canceled, even one that was a wrong guess. As this is always so, none can start afterward either.
pub proof fn conflicting_calls_keep_their_order(progress: Progress, first: Size, second: Size) {
  require first < second < progress.plan.steps.size
  require changes_what_it_touches(progress.plan.steps[first], progress.plan.steps[second])
    or changes_what_it_touches(progress.plan.steps[second], progress.plan.steps[first])
  require progress.states[second] is not :not_started
  claim progress.states[first] is :not_started | :succeeded
  claim is_over_without_fallback(progress, progress.plan.steps[first])

  knowledge.never_contradicts_itself(progress.knowledge)
}

// Whichever call a read takes its reply from, no change to its things comes between that call and
// the read's own place in the source.
pub proof fn no_reply_is_stale(progress: Progress, change: Size, read: Size) {
  require change < read < progress.plan.steps.size
  require changes_what_it_touches(progress.plan.steps[change], progress.plan.steps[read])
  require progress.knowledge.says(progress.plan.steps[read].guard, true)
  require progress.states[change] is not :not_started
  claim change < progress.plan.steps[read].maker
  claim progress.states[change] is :succeeded
    or progress.states[progress.plan.steps[read].maker] is :not_started

  knowledge.never_contradicts_itself(progress.knowledge)
}

fn Progress.is_over_without_fallback(self, step: Step) -> Bool {
  claim result == is_over_without_fallback(self, step)

  is_reached = @knowledge.truth(step.guard) else return false
  not is_reached or @states[step.maker] is :succeeded
}

// The handler can go on from this step, though perhaps only with its fallback. That's enough for a
// page, but not for a change.
pub spec fn is_over_allowing_fallback(progress: Progress, step: Step) -> Bool {
  is_over_without_fallback(progress, step)
    or (is_reached_and(progress, step, :failed) and step.fallback is not none)
}

fn Progress.is_over_allowing_fallback(self, step: Step) -> Bool {
  claim result == is_over_allowing_fallback(self, step)

  is_reached = @knowledge.truth(step.guard) else return false
  state = @states[step.maker]
  not is_reached or state is :succeeded or (state is :failed and step.fallback is not none)
}

// The handler has got to a failed call with no fallback, or to a change that it has yet to make.
spec fn has_stopped_at(progress: Progress, index: Int) -> Bool {
  all = progress.plan.steps
  step = all.get(index) else return false
  (every earlier in 0..index { is_over_allowing_fallback(progress, all[earlier]) })
    and ((is_reached_and(progress, step, :failed) and step.fallback is none)
      or (is_reached_and(progress, step, :not_started) and not step.changes.is_empty()))
}

pub spec fn is_change_due(progress: Progress, index: Int) -> Bool {
  progress.plan.starts.get(index) is some(:change)
    and progress.states[index] is :not_started
    and is_cleared(progress, index)
}

// What the handler, going through its steps in source order, does next.
pub type Turn = wait | start_change(Size) | report_failure(Size) | respond

pub fn Progress.turn(self) -> Turn {
  // A change starts exactly when its conditions are known to hold and all earlier calls succeeded.
  claim every index, step in @plan.steps {
    (result is :start_change(chosen) and chosen == index)
      == (not step.changes.is_empty()
        and is_reached_and(self, step, :not_started)
        and every earlier in 0..index { is_over_without_fallback(self, @plan.steps[earlier]) })
  }

  // A failure is reported exactly when its step is reached and no earlier one can fail any more. If
  // it has a fallback, the handler also has to have stopped further on.
  claim every index, step in @plan.steps {
    (result is :report_failure(chosen) and chosen == index)
      == (is_reached_and(self, step, :failed)
        and (every earlier in 0..index { is_over_without_fallback(self, @plan.steps[earlier]) })
        and (step.fallback is none
          or any later in index + 1..@plan.steps.size { has_stopped_at(self, later) }))
  }

  // No page goes out while a call that it reaches might still fail, or has failed with no fallback.
  claim (result is :respond) == every step in @plan.steps { is_over_allowing_fallback(self, step) }

  // The handler has got as far as `current`. If a call has fallen back, `first` is the earliest
  // that has, and otherwise they're the same step.
  first = @plan.steps.find_where(step => not @is_over_without_fallback(step)) else return :respond
  distance = @plan.steps[first..].find_where(step => not @is_over_allowing_fallback(step))
    else return :respond
  current = first + distance
  step = @plan.steps[current]
  if @knowledge.truth(step.guard) is none { return :wait }
  match @states[step.maker] {
    :failed => :report_failure(first)
    :not_started if step.is_change() => {
      has_fallen_back = first < current
      if has_fallen_back { :report_failure(first) } else { :start_change(current) }
    }
    else => :wait
  }
}

// A read starts as soon as it's cleared and has its arguments, unless it's known not to be wanted.
pub spec fn is_read_due(progress: Progress, index: Int) -> Bool {
  progress.plan.starts.get(index) is some(:read(read))
    and progress.states[index] is :not_started
    and is_cleared(progress, index)
    and (every argument in progress.plan.steps[index].arguments {
      progress.knowledge.knows(argument)
    })
    and not progress.knowledge.says(read.wanted, false)
}

pub fn Progress.may_start_read(self, index: Size) -> Bool {
  // A call that's due as a read changes nothing, and is cleared. So no change starts ahead of its
  // turn this way, and no read passes or overlaps an earlier change to its things.
  claim result == is_read_due(self, index)

  // The changes are searched from the end, since the latest is the likeliest not to be over.
  :read(read) = @plan.starts[index] else return false
  @states[index] is :not_started
    and @plan.steps[index].arguments.all(argument => @knowledge.has(argument))
    and read.after.last_where(earlier => not @is_over_without_fallback(@plan.steps[earlier]))
      is none
    and @knowledge.truth(read.released) == true
    and @knowledge.truth(read.wanted) != false
}

// If no change to its things follows, a read that some run may yet use waits only for its arguments
// and for the earlier changes to its things. It doesn't wait for any other call, or for its
// conditions, unless it's never guessed.
pub proof fn a_read_waits_for_nothing_else(progress: Progress, index: Size, truths: Truths) {
  spec all = progress.plan.steps

  require index < all.size
    and all[index].changes.is_empty()
    and progress.states[index] is :not_started
  require not has_later_change(all, index, all.size) and not all[index].is_never_guessed
  require progress.knowledge.agrees_with(truths) and is_used_before(all, index, all.size, truths)
  require every argument in all[index].arguments { progress.knowledge.knows(argument) }
  require every earlier in 0..index {
    if changes_what_it_touches(all[earlier], all[index]) {
      is_over_without_fallback(progress, all[earlier])
    }
  }

  claim is_read_due(progress, index)
}

// Once a service that's never guessed has been called, every run that's still possible reaches a
// line that uses that call.
pub proof fn never_guessed_means_reached(progress: Progress, index: Size, truths: Truths) {
  spec all = progress.plan.steps

  require index < all.size and all[index].is_never_guessed
  require progress.states[index] is not :not_started and progress.knowledge.agrees_with(truths)

  claim is_used_before(all, index, all.size, truths)
}

// Every line that would use this read's reply is known to be skipped.
pub spec fn is_wrong_guess(progress: Progress, index: Int) -> Bool {
  progress.plan.starts.get(index) is some(:read(read))
    and progress.knowledge.says(read.wanted, false)
}

pub spec fn Progress.runs_no_wrong_guess(self) -> Bool {
  every index, state in @states { not (state is :running and is_wrong_guess(self, index)) }
}

// Cancels the running reads that are known not to be wanted, and returns their positions.
pub fn Progress.cancel_wrong_guesses(edit self) -> Set<Size> {
  claim @runs_no_wrong_guess()

  var wrong = Set<Size>()
  for index in 0..@states.size {
    if @states[index] is :running
        and @plan.starts[index] is :read(read)
        and @knowledge.truth(read.wanted) == false {
      @states[index] = :canceled
      wrong.add(index)
    }
  }

  wrong
}

// No run that's still possible reaches a line whose call has been canceled.
pub proof fn no_needed_call_is_canceled(progress: Progress, line: Size, truths: Truths) {
  require line < progress.plan.steps.size
  require progress.knowledge.agrees_with(truths)
    and steps.is_reached(progress.plan.steps[line], truths)
  claim progress.states[progress.plan.steps[line].maker] is not :canceled
}

pub spec fn Progress.has_only_started(self, before: Progress, index: Int) -> Bool {
  identical(@plan, before.plan)
    and identical(@knowledge, before.knowledge)
    and 0 <= index < before.states.size
    and @states == before.states.with_item_at(index, :running)
}

pub fn Progress.start(edit self, index: Size) {
  proved require is_cleared(self, index) and @states[index] is :not_started
  claim @has_only_started(old self, index)

  @states[index] = :running
}

// A call that has failed has no reply, and any fallback then takes its place.
pub fn Progress.end(edit self, index: Size, take reply: Value?) {
  require @states.get(index) == :running
  claim @knowledge.follows(old @knowledge)
  claim @states
    == (old @states).with_item_at(index, if old reply is none { :failed } else { :succeeded })

  // A reply is never replaced by a fallback, and a failure with no fallback gives no value.
  claim match (old reply, @plan.steps[index].fallback) {
    (some(known), _) | (none, some(known)) => @knowledge.takes_as(@plan.flow.reply_of(index), known)
    (none, none) => identical(@knowledge, old @knowledge)
  }

  @states[index] = if reply is none { :failed } else { :succeeded }
  known = reply else (@plan.steps[index].fallback else return)
  @knowledge.learn(@plan.flow.reply_of(index), known)
}
