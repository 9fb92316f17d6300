# serentak

Turns a top-to-bottom page handler into a graph of service calls that start as early as their data
and effects allow, and emits it as Python with explicit starts and waits. *Serentak* is Indonesian
for "at the same time".

## Running it

Build it with `stet build`, which writes tmp/main. Then:

    tmp/main check examples/marketplace.page      # look for mistakes
    tmp/main plan examples/marketplace.page       # what each call waits for, and the slowest chain
    tmp/main trace examples/marketplace.page      # one run of both versions, as timelines
    tmp/main compare examples/marketplace.page --set catalog.product.listed=true
    tmp/main compile examples/marketplace.page > examples/pages.py
    python3 examples/serve.py                     # call the emitted code

`plan` ends with the chain that sets the page's time, on its slowest branches:

    Slowest chain: 195 ms, where the same branches take 640 ms in sequence
     1  catalog.product    0  to   40 ms
     9  catalog.similar   40  to  160 ms
    13  history.add      160  to  175 ms
    14  history.recent   175  to  195 ms

Where tests compare the same value with a written number or text, as `n == 1` and `5 < n` do, it takes
only answers that one whole number or text could give together. Values are the same if they're computed
in the same way from the same inputs and replies. **Other tests count as independent,** so it may still
join branches that no run takes together, such as `a < b` and `b < a`, or `n == 1` and `n + 1 == 5`.
How many rounds a loop runs is a test of its list's size, so it goes together with other tests of that
size. Only a written list's size is fixed: one that's joined or chosen in a branch may have any.
If the tests can be answered together in more than 4,096 ways, it searches, by the same rule, and says
that a slower case may exist.

`compare` runs both versions 1,000 times on made-up replies, with uneven delays and some failures:

    product_page: both versions agreed in 1,000 runs, on 765 pages and 235 failures.

                     sequential  concurrent  speedup
    median               598 ms      203 ms     2.9x
    95th percentile      668 ms      225 ms     3.0x
    slowest              709 ms      239 ms     3.0x
    calls per page         13.5        12.5

A made-up bool is true half of the time, so use `--set` to fix an input or a part of a reply, and
`--fail SERVICE` to take a service down. A made-up list has at most three items, and
`--set 'size(cart.get.items)=12'` gives it any number from 0 to 1,000. `trace` has the same options, and
shows the same run for the same `--seed`, `--jitter` and `--failures`. `--handler NAME` picks one
handler, and `--help` after a command lists the rest. The exit code is 1 for a mistake in the source, 2
for a bad option or file, and 3 if the versions disagreed, which would be a bug in serentak.

## Writing handlers

    things stock, carts                           # what services keep
    type Product = { name: text, price: int, listed: bool }

    service catalog.product(id: int) -> Product  takes 40ms
    service stock.count(id: int) -> int          takes 20ms reads stock
    service cart.add(member: int, id: int)       takes 30ms reads stock changes carts

    handler add_to_cart(member: int, id: int) {
      product = catalog.product(id)
      if not product.listed or stock.count(id) == 0 {
        return { status: 404 }
      }

      cart.add(member, id)
      return { status: 200, name: product.name, price: product.price * 90 / 100 }
    }

- Declare things, types and services above their uses. **The result is only as right as `reads` and
  `changes` are.** A service without `changes` may be called early, needlessly, or once for two uses.
- A service's declaration may have `never guessed`, after any `reads` and `changes`. Its read then
  starts only once a line that uses it is known to be reached. It's still merged, and doesn't wait for
  earlier calls that it doesn't need, so one of those may yet fail. **So a permission check has to be
  written as a condition,** as in `if not auth.valid(member) { return { status: 401 } }`. A call that
  only fails when it refuses doesn't hold the read back. On a change, the words do nothing.
- Types are `int` (of any size), `text`, `bool`, lists such as `[int]`, records, and `opaque` for
  data that's only passed on.
- Statements are assignments, calls, `if` with `else` or `else if`, `for`, and `return`.
- Expressions have `or and not == != < <= > >= + - * / %`, `size(list)`, `.field`, calls, lists and
  records, where `{ price }` means `{ price: price }`. They run from left to right, and `and` and `or`
  stop early. `+` also joins two texts, or two lists of one type. `/` rounds down, and a divisor has to
  be a written number.

A read that the page can do without may end its declaration with `otherwise VALUE`, after all its other
parts. If a call of it fails, the handler goes on from that moment, with VALUE in place of the reply:

    service catalog.similar(category: int) -> [int] takes 120ms reads products otherwise []

- VALUE is a written number, which may be negative, a written text, `true`, `false`, or a list or record
  of those. It has to have the reply's type. A service with `changes`, or with no reply, can't have one.
- Each call falls back on its own, so the other rounds of a loop keep their replies. Nothing is retried.
  In emitted code, a reply of the wrong type falls back too.
- **The call has still failed, so no change is made after it.** A run that then gets to a change stops
  there, and reports the failed call. **So write an optional read below the last change.** It still starts
  as early as it can, unless that change is to its things. In the example's product page, that means moving
  `catalog.similar` below `history.add`.
- If a later call without a fallback fails, it's the earliest failure that's reported, even if that one
  fell back. So a run that fails reports just what it would without any fallbacks.
- `trace` still shows the call as failed, and `plan` shows what it would without the fallback. `compare`
  counts and times the run as a page, and its second line says "3 of the pages used a fallback." A failed
  guess that wasn't needed doesn't count.

A loop works out its list once, and runs a round for each of the first N items. **Further items are
ignored,** so refuse a list that's too long before the loop:

    items = cart.items(member)
    if size(items) > 20 { return { status: 413 } }

    cards = []
    for item in first 20 of items {
      cards = cards + [{ name: catalog.product(item.id).name, count: item.count }]
    }

- N is a written number from 1 to 100, and the Ns of nested loops may multiply to 100 at most.
- The item's name has to be new, and can't be assigned. It lasts for one round, as does a variable
  that's first set in the body. Other variables carry over, and have to end each round with the type
  that they had, though an empty list may gain an item type.
- The body may hold any statements. A loop may have no rounds, so a `return` still has to follow it.
- The reads of all rounds start together once the list is known, unless they need something from an
  earlier round, or wait for a change to their things. Changes are made one at a time, in round order.
  So check every item in one loop, and change them in a second.
- A read that's the same in every round is made once, unless a change to its things comes between. It
  may be guessed before the list arrives.
- Rounds count from 1, and nested ones are joined by dots. `plan` lists a call once for each round, as
  `price.of[1.2]`, and a failure reads "failed on line 7, round 1.2". In `trace --json`, it also has
  `"round": [1, 2]`.
- The emitted code sets up all N rounds for each page, however short the list. That takes some 15 ms of
  Python for two loops of 100, so keep N near what you need.

The emitted module needs only Python 3.11 or later. Call `await handle_NAME(services, inputs)`, where
`services` maps names to async functions, which mustn't alter their arguments. If a call fails, and no
fallback saves the page, it raises `CallFailed`, with the `service`, the source `line` and the `round`, a
list that's empty outside a loop.

Before it makes any call, a handler checks its inputs, and then looks up every service that it has a call
of, in any branch. If any are missing, it raises `KeyError`, naming them all, even those with fallbacks.
Other services needn't be given, and the mapping may supply entries on demand, as a `defaultdict` does.

A running read is canceled as soon as every line that would use its reply is known to be skipped, or
else when its handler ends. Nothing waits for it to stop.
**So a read has to be safe to cancel.** If several pages share one fetch, wait for it through
`asyncio.shield`, or one page's wrong guess can make another page fail.

A canceled read gets to finish its cleaning up if its event loop lives on. `asyncio.run` cancels it again
as it ends. If the loop is just closed, the read is freed along with it, and asyncio logs that a pending
task was destroyed.

If the caller gives up, by canceling the handler, while no change is running, the handler ends as canceled
at once, and changes nothing more. If a change is running, that call is canceled, and the handler waits for
it to stop. Nothing is undone. The rest depends on how the change stops:

- If it raises `CancelledError`, the handler ends as canceled.
- If it raises another error, the handler raises `CallFailed`.
- **If it replies anyway, the handler goes on** as if it hadn't been canceled, and makes its later changes.

## What's proved, and what's only tested

The proofs are about a handler's plan, and about the simulator that runs it for `trace` and `compare`.
**Nothing is proved about the emitted Python,** which follows the same plan, and is only tested. Below, a
change is a call of a service with `changes`, and a read is any other call. A call in a loop counts once
for each round.

Proved of every plan:
- Each call reads and changes what its service declares, and has that service's fallback.
- A call counts as reached exactly when all of its conditions hold.
- A read is merged only with an earlier call of the same service with the same arguments, and only if
  no run reaches both the read and a change to its things between the two.
- The same read is made a second time only if a change to its things is written between the two.
- The changes that a read has to follow are all the earlier changes to its things, and no others.
- A read is allowed to start, except in a run that would get to a later change to its things without
  having used the read. One that's never guessed is also held back in a run that doesn't use it.

Proved of the simulator, whatever the replies and whatever order they come in:
- Calls that touch the same thing keep their order whenever either changes it: once the later one has
  started, the earlier one isn't running, and can't start. That's so even for a wrong guess.
- A line never gets a stale reply, even from a merged read. If an earlier change to its things is made,
  that change has succeeded before the read starts.
- A change starts exactly when its conditions are known to hold, and every earlier call has succeeded or
  is known to be skipped. One that fell back hasn't succeeded.
- It decides to report a failed call exactly when that call is reached, and every earlier one has
  succeeded or is known to be skipped. If the call has a fallback, the handler must also have got to a
  change, or to a failed call with no fallback.
- It decides to return a page exactly when every call has succeeded, has fallen back or is known to be
  skipped. That it then acts on either decision is only tested.
- When a call ends, its value is its reply, or its fallback if it failed. A failed call with no fallback
  gets no value. That a call ends as its service answered, and gets a value in no other way, is only tested.
- A read that may yet be used waits only for its arguments, and for the earlier changes to its things. If
  a change to its things follows it, or it's never guessed, it also waits to learn that it's allowed to
  start. No time passes while a call could start.
- A service that's never guessed is called only once the branches are known to lead to a line that uses
  the call. That it also waits to learn which line is only tested.
- A read is canceled as soon as it's known to be unwanted. Until the handler ends, no read is canceled
  that the run may yet use. That the timeline shows it so is only tested.
- Whether a condition holds never changes once it's known, and never contradicts its parts under
  `not`, `and` and `or`.
- A list's item can be worked out only once the list is known, and is long enough to have it. That it's
  the right item, and that no call is made for one beyond the first N, is only tested.

That the slowest chain is the slowest is only tested. Two steps in finding it are proved. Both are about
tests that compare one value with written numbers or texts, and both take that value's range as given:
- The numbers that it lists for the value cover every way of answering those tests.
- When it searches, and some number gives all the answers that it wants, it picks such a number.

The proofs take the declarations, and each call's arguments and conditions, as given. They don't cover:
- reading those from the source, or writing out a loop's rounds
- working out values, such as an argument, the page, or whether `stock < 1` holds
- how soon a value becomes known, or that the times shown are right
- that a run ends, though one that got stuck, or had two replies to one call, would panic.

All of that is only tested, and so is the rest:
- On 8,000 random handlers, of which 2,250 may have loops and 1,500 fallbacks, both versions give the
  same page or failure and make the same changes. The sequential one runs a loop's rounds one after
  another. No change overlaps a call that touches its things (even one made on a wrong guess), and the
  concurrent one is never slower. `compare` and `trace` check the same on every run. If it gives a page,
  they also check that each call of a service that's never guessed was needed. Another test covers runs
  that fail, for handlers without fallbacks.
- On the same handlers, with their branches, no call starts or stops, and no run ends, later than a
  separate model of what each call needs allows. Without branches, a second model gives each start
  exactly.
- On 1,500 random handlers, adding fallbacks turns some failures into pages, and alters no other page,
  failure or change. On 100 of them, the plan is checked to be the same too.
- `compare` takes about as long on a page that collects 100 large products, in random ways, as on one that
  collects their names.
- The slowest chain has no gaps. If every way was tried, no made-up run at typical delays is slower.
  The search still finds the known answer for 58 handlers behind 20 random checks.
- On 120 random handlers that compare values with written numbers and texts, the slowest chain takes
  just as long as the slowest real run, whether or not it's found by a search.
- Two tests of the emitted Python each run 2,400 random handlers, of which 900 may have loops and 600
  fallbacks. They use 173 sets of services, which have up to three arguments and three things, and may
  have no reply or delay, or be never guessed.
  - In one, it makes and cancels the simulator's calls at the simulator's times, and ends as the same
    handler does in plain Python.
  - In the other, services answer at once, end almost together, take 200 ms to stop, cancel their own
    tasks, or fail with many kinds of error. It ends as plain Python does, makes the same changes after the
    same calls, overlaps none of them with a call that touches its things, and is never slower. That's on a
    simulated clock, which leaves out Python's own work, and with services that never queue their calls.
  - That one also leaves out random services. The handler is refused, before any call, just if it has a
    call of one of them.
  - And it cancels handlers at random moments when no change is running. Each ends as canceled at once,
    and changes nothing more. One handler is canceled during a change, which stops in each of the three ways.
  - Nothing is kept of 300 random pages, whether each has an event loop that's then closed, or all share
    one. There, each canceled read finishes its cleaning up.
  - One more handler is run with its services on one connection, which its wrong guess has to give up.
  - A few with fallbacks are run with replies of the wrong type, and with reads that are canceled.
