# Notes

## Open questions
- **May a read start before its branch is known?** SPEC.md forbids that only for changes, so yes. If
  the branch isn't taken, the read's reply or failure is ignored. Services see some extra reads,
  even ones behind a permission check. To stop that for a service, declare that it changes something.
- **May calls compete for something that isn't declared, such as a pool of connections?** Rule 6 takes
  it that they don't. A wrong guess runs until its handler ends, so with one connection, a needless
  200 ms read holds up a 10 ms one that's needed. It could be canceled once it's known to be wrong, or
  a service could be marked as never to be guessed.
- **Does a guess count as a call that has to keep its order?** We say yes. So that it can never
  overlap or hold up a change to the same thing, a read isn't guessed where that could happen.
- **May a canceled read outlive its handler?** Yes, since waiting for it would break rule 6. So one
  that's slow to stop can overlap whatever the caller does next, even a change to the same thing. Its
  reply is never used.
- **How hard does it look for what a call doesn't need?** No compiler can see every case, so rule 6
  goes by how things are written. A call needs whatever its arguments are computed from, even in
  `0 * slow()`, and `not`, `and` and `or` are worked out one at a time. A read is guessed ahead of a
  change to its things if its conditions are among the change's, or are parts of them. The order
  of two sides doesn't matter, but their grouping does. So one under `a and b and c` still waits for
  all three if the change is under `c and b and a`. A read may also wait to learn that a change is
  skipped, even though that change's conditions contradict each other.
- **Should the slowest chain leave out branches that no run takes together?** It treats different tests
  as independent, even `n == 1` and `n != 1`, so it can overstate the time. Ruling those out would take
  reasoning about numbers and texts.
- **Should `--set` take a list's size?** A made-up list has at most three items, so `compare` never
  reaches a call under `size(items) >= 5`. It names that line, but no option gets there.
- **Should a value's size be limited?** It isn't. Arithmetic may be worked out even in a branch that
  isn't taken, so forty lines of `n = n * n` there make `trace` hang.
- **How fine is a "thing"?** It's a declared name, such as `stock`. Two products' stock is one thing.
- **Which languages?** SPEC.md names none. Handlers are in a small language of our own, and the
  output is Python, with asyncio.

## Rules that must always hold
1. The faster handler gives me the same page, and makes the same changes, as the one I wrote.
2. Calls that touch the same thing keep their order whenever either changes it.
3. Nothing is changed until its conditions are known and all earlier calls have succeeded.
4. If several calls fail, I'm told of the earliest in the source, and never of one in a branch that
   wasn't taken.
5. Merging two reads never gives me a reply from before a change.
6. No call waits for something that it doesn't need, so my page is never slower than it was.

## Other rules
- A read that's known to be in a branch that isn't taken doesn't start.
- Two reads have the same arguments if those are computed in the same way from the same inputs and
  replies. Arguments that only turn out equal in a run aren't merged.
- The order of a record's fields means nothing, and a page may not keep the order that was written.
- A read is made again after any change to its things that might have run, even in a run that skips
  that change.
- A merged read that fails is reported at the first of its lines that's reached.
- In emitted code, a reply that doesn't have its declared type is a failed call, and an input that
  doesn't is a TypeError. Fields that aren't declared are dropped.
- A call that raises CancelledError has failed, unless it's the handler or the call that was canceled.
- When an emitted handler ends, it cancels the reads that are still running, and doesn't wait for them
  to stop. A change never outlives its handler. Nothing is retried, timed out or undone.
- The slowest chain is at typical delays. A search for it starts from a way to reach each call.
- `compare` times only the runs that give a page.
- Nesting, or a chain of operators or `else if`s, can be about 150 deep. So can a type, however it's
  built, and it can have 10,000 fields, counting those inside others. A written number has to fit in
  64 bits, and a typical delay in a day.
