# Notes

## Rules that must always hold
1. The faster handler gives me the same page, and makes the same changes, as the one I wrote.
2. Calls that touch the same thing keep their order whenever either changes it.
3. Nothing is changed until its conditions are known and all earlier calls have succeeded.
4. If several calls fail, I'm told of the earliest in the source, and never of one in a branch that
   wasn't taken.
5. Merging two reads never gives me a reply from before a change.
6. No call waits for something that it doesn't need, so my page is never slower than it was.
7. A read is canceled once all its lines are known to be skipped, and otherwise only when its handler
   ends.
8. A service that's never guessed is never called for a branch that isn't taken.
9. A loop gives the same page, changes and failure as running its rounds one after another.
10. No call is made for an item that isn't among the list's first N, even as a guess.
11. A call that fails counts as failed, however it fails, unless it or its handler was canceled. A
    fallback is used only for a call that failed.
12. If I leave out a service that a handler calls, I'm told before any call is made.
13. If I give up on a page while no change is running, it ends at once, and changes nothing more.

## Other rules

### Guesses and waits
- A failed guess that wasn't needed holds back no change, whether or not it has a fallback. A read that's
  known to be in a branch that isn't taken doesn't start.
- A read isn't guessed where it could overlap or hold up a change to its things. It is guessed ahead of
  such a change if its conditions are among the change's, or are parts of them. The order of two sides
  doesn't matter, but their grouping does. So one under `a and b and c` still waits for all three if the
  change is under `c and b and a`.
- A read that's never guessed waits for the condition even if it's on both sides of an `if`.
- In rule 6, needs are judged by how things are written. A call needs whatever its arguments are computed
  from, even in `0 * slow()`, and `not`, `and` and `or` are worked out one at a time. A read may wait to
  learn that a change is skipped, even though that change's conditions contradict each other. The rule
  takes no account of queues or shared connections.

### Merged reads
- Two reads have the same arguments if those are computed in the same way from the same inputs and
  replies. Arguments that only turn out equal in a run aren't merged.
- A read is made again after any change to its things that might have run, even in a run that skips
  that change.
- A merged read that fails is reported at the first of its lines that's reached.

### Loops
- Every rule applies to a loop as if its rounds were written out, with round k under its own
  `if size(LIST) >= k`. So `plan` lists all N rounds, even of a written list that's shorter, and if
  several rounds fail, the earliest is reported, whatever the lines.
- There's one exception. An earlier round's `return` holds back no read, even where the rounds written
  out would wait for it: in a loop inside an `if` or another loop, with a change to the read's things
  after that. A `return` in the read's own round does hold it back there.
- The same position of the same list is the same value, even in another loop. An item of a written list
  is what's written there, so it doesn't wait for the others, and the reads for `[4, 4]` are merged.
- A loop may go over `[]`, whose item fits any type. A list that gains an item type in one round has it
  in the next, so the body has to fit that too.

### Canceled calls
- A call counts as canceled only if its handler canceled it, or passed on the caller's cancel. Any other
  that raises CancelledError has failed, even if the service or someone else canceled its task.
- A read is canceled just once. From then on it can't fail the page or fall back, and its reply is never
  used. A reply or failure that arrives at that very moment counts as arrived. In emitted code, that's in
  the same turn of the event loop.

### The language
- A thing is one declared name, such as `stock`. Two products' stock is one thing.
- `never`, `guessed`, `otherwise`, `for`, `in`, `first` and `of` are free as names.
- The order of a record's fields means nothing, and a page may not keep the order that was written.
- A fallback has no parentheses or operators, other than one `-` before a number. No written value is
  `opaque`, so a reply with an opaque part can have a fallback only if that part is in a list, left empty.
- Nesting, or a chain of operators or `else if`s, can be about 150 deep. So can a type, however it's
  built, and it can have 10,000 fields, counting those inside others. A written number has to fit in
  64 bits, and a typical delay in a day.

### Emitted code
- A service is looked up once for each page, and is missing only if that raises KeyError. Any other error
  from the mapping is passed on, before any call. A service that itself raises KeyError is a failed call.
- A change never outlives its handler.
- KeyboardInterrupt and SystemExit aren't failures of a call. They stop the event loop, as usual.

### Commands
- The slowest chain is at typical delays. In it, a test of two written numbers or texts, such as `1 > 2`,
  has its real answer, and a list's size is never below 0.
- In counting the 4,096 ways above which `plan` searches, each list that's looped over counts on its own,
  even an item of another, and so does a test in each round. A search starts from a way to reach each call.
- `compare` times only the runs that give a page, and a canceled call counts in "calls per page". It
  counts a call in a loop as reached if any round reached it. It counts a page as using a fallback if it
  reached a call that failed, even if it then ignores the value.
- `trace` ends a canceled call when it's canceled. In JSON it has `"canceled": true`, and no `reply` or
  `failed`.
- `--set 'size(PATH)=N'` is a bad option unless all that's at PATH is a list.
