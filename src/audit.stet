// Judges a concurrent run by the sequential one, from what the services and the caller could see.
// It knows nothing of plans, so that it can't share their mistakes.
import ./run { Exchange, Run }
import ./syntax { Service }

pub table Breach | description: Str {
  other_outcome  | "it gave another page, or reported another failure"
  other_changes  | "it made other changes"
  overlap        | "a change overlapped a call that touches the same thing"
  early_change   | "a change started before an earlier one had succeeded"
  late_read      | "a read was missing, or on the wrong side of a change"
  guessed        | "a service that's never guessed was called for a branch that wasn't taken"
  slower         | "it was slower"
}

pub fn find_breach(services: [Service], written: Run, fast: Run) -> Breach? {
  if fast.outcome != written.outcome { return :other_outcome }

  audit = Audit { services }
  changes = audit.changes_in(fast)
  if effects_of(changes) != effects_of(audit.changes_in(written)) { return :other_changes }
  if audit.has_overlap(fast.exchanges) { return :overlap }
  for index in 1..changes.size {
    if changes[index].start_ms < changes[index - 1].end_ms { return :early_change }
  }

  var changes_done = 0
  for call in written.exchanges {
    if audit.is_change(call) {
      changes_done += 1
    } else if not audit.has_read(fast, call, changes[..changes_done], changes.get(changes_done)) {
      return :late_read
    }
  }

  if audit.has_forbidden_guess(written, fast) { return :guessed }
  if fast.elapsed_ms > written.elapsed_ms { :slower } else { none }
}

fn effects_of(calls: [Exchange]) -> List<Exchange> {
  calls.map(call => Exchange { ..call, start_ms: 0, end_ms: 0 })
}

type Audit { services: [Service] }

fn Audit.is_change(self, call: Exchange) -> Bool {
  not @services[call.request.service].changes.is_empty()
}

fn Audit.changes_in(self, run: Run) -> List<Exchange> {
  run.exchanges.filter(call => @is_change(call))
}

fn Audit.disturbs(self, change: Exchange, call: Exchange) -> Bool {
  touched = @services[call.request.service]
  @services[change.request.service].changes.any(thing => {
    touched.reads.has(thing) or touched.changes.has(thing)
  })
}

// This counts calls that were started on a wrong guess too. One that's canceled may be slow to
// stop, so it counts as running from then on.
fn Audit.has_overlap(self, calls: [Exchange]) -> Bool {
  for index, first in calls {
    for second in calls[index + 1..] {
      if second.start_ms >= first.end_ms and first.ending is not :canceled { break }
      if @disturbs(first, second) or @disturbs(second, first) { return true }
    }
  }

  false
}

// Returns whether the run made this read after the earlier changes to its things, and had its
// answer before the next change, whatever that changes, or else before it ended.
fn Audit.has_read(self, fast: Run, read: Exchange, earlier: [Exchange], next: Exchange?) -> Bool {
  from_ms = earlier.last_where(change => @disturbs(change, read))?.end_ms else 0
  to_ms = next?.start_ms else fast.elapsed_ms
  fast.exchanges.any(call => {
    from_ms <= call.start_ms
      and call.end_ms <= to_ms
      and call.request == read.request
      and call.ending == read.ending
  })
}

// A run that fails doesn't show which branches lay ahead, so only a page is judged.
fn Audit.has_forbidden_guess(self, written: Run, fast: Run) -> Bool {
  written.outcome is :page(_) and fast.exchanges.any(call => {
    @services[call.request.service].is_never_guessed
      and not written.exchanges.any(
        made => made.request == call.request and made.ending == call.ending
      )
  })
}
