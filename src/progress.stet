// How far a run of a plan has got, and what that allows next. These are the rules of SPEC.md.
import ./knowledge { Knowledge }
import ./plan { Plan }
import ./steps { Step, changes_what_it_touches }

pub type CallState = not_started | running | succeeded | failed

// There's one state for each step. A merged step has its maker's.
pub data Progress { knowledge: Knowledge, states: List<CallState> }

pub spec fn is_reached_and(progress: Progress, step: Step, state: CallState) -> Bool {
  progress.knowledge.says(step.guard, true) and progress.states.get(step.maker) == state
}

// The handler is known to skip this step, or to reach it, and then its call has succeeded.
pub spec fn is_over(progress: Progress, step: Step) -> Bool {
  progress.knowledge.says(step.guard, false) or is_reached_and(progress, step, :succeeded)
}

fn Progress.is_past(self, step: Step) -> Bool {
  claim result == is_over(self, step)

  is_reached = @knowledge.truth(step.guard) else return false
  not is_reached or @states[step.maker] is :succeeded
}

// What the handler, going through its steps in source order, does next.
pub type Turn = wait | start_change(Size) | report_failure(Size) | respond

pub fn Progress.turn(self, plan: Plan) -> Turn {
  // A change starts exactly when its conditions are known to hold and all earlier calls succeeded.
  claim every index, step in plan.steps {
    (result is :start_change(chosen) and chosen == index)
      == (not step.changes.is_empty()
        and is_reached_and(self, step, :not_started)
        and every earlier in 0..index { is_over(self, plan.steps[earlier]) })
  }

  // A failure is reported exactly when its step is reached and no earlier one can fail any more.
  claim every index, step in plan.steps {
    (result is :report_failure(chosen) and chosen == index)
      == (is_reached_and(self, step, :failed)
        and every earlier in 0..index { is_over(self, plan.steps[earlier]) })
  }

  // No page goes out while a call that it reaches has failed or might still fail.
  claim (result is :respond) == every step in plan.steps { is_over(self, step) }

  index = plan.steps.find_where(step => not @is_past(step)) else return :respond
  step = plan.steps[index]
  if @knowledge.truth(step.guard) is none { return :wait }
  match @states[step.maker] {
    :failed => :report_failure(index)
    :not_started if step.is_change() => :start_change(index)
    else => :wait
  }
}

pub fn Progress.may_start_read(self, plan: Plan, index: Size) -> Bool {
  // Nothing that changes anything starts ahead of its turn.
  claim if result { plan.steps[index].changes.is_empty() }

  // A read never passes or overlaps an earlier change to something that it reads.
  claim if result {
    every earlier in 0..index {
      if changes_what_it_touches(plan.steps[earlier], plan.steps[index]) {
        is_over(self, plan.steps[earlier])
      }
    }
  }

  // The changes are searched from the end, since the latest is the likeliest not to be over.
  :read(read) = plan.starts[index] else return false
  @states[index] is :not_started
    and plan.steps[index].arguments.all(argument => @knowledge.has(argument))
    and read.after.last_where(earlier => not @is_past(plan.steps[earlier])) is none
    and @knowledge.truth(read.released) == true
    and @knowledge.truth(read.wanted) != false
}
