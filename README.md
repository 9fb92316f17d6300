# serentak

Serentak makes a page faster by making its service calls at the same time. You write the page's handler
from top to bottom, in a small language, and declare what each service reads and changes. Serentak works
out which calls really depend on each other, and emits Python that starts each one as early as it safely
can. *Serentak* is Indonesian for "at the same time".

Before you put the emitted code in front of customers, read [Limits that can hurt](#limits-that-can-hurt).

## A first handler

Run `stet build` in this folder, which writes the command to tmp/main. You also need Python 3.11. This
handler looks up a product's price and its stock, and then adds it to a cart:

    $ cat examples/cart.page
    things stock, carts

    service catalog.price(id: int) -> int   takes 40ms
    service stock.count(id: int) -> int     takes 20ms  reads stock
    service cart.add(member: int, id: int)  takes 30ms  changes carts

    handler add_to_cart(member: int, id: int) {
      price = catalog.price(id)
      if stock.count(id) == 0 {
        return { status: 409 }
      }

      cart.add(member, id)
      return { status: 200, price }
    }

The two lookups don't depend on each other, so they can run together. `cart.add` changes something, so it
has to wait until both have succeeded. `trace` shows that, by running the handler as it's written and as
it's compiled, on made-up services:

    $ tmp/main trace examples/cart.page --set member=1 --set id=7 --set catalog.price=85000
    add_to_cart(member: 1, id: 7)

    Sequential: 90 ms
       0  40  #############.................  catalog.price(7)
      40  60  .............#######..........  stock.count(7)
      60  90  ....................##########  cart.add(1, 7)

    Concurrent: 70 ms
       0  40  #############.................  catalog.price(7)
       0  20  ######........................  stock.count(7)
      40  70  .............##########.......  cart.add(1, 7)

    Both return {"price": 85000, "status": 200}

`compile` prints a Python module. To call a handler in it, pass an async function for each service, and
the handler's inputs:

    $ tmp/main compile examples/cart.page > examples/cart.py
    $ cat examples/serve_cart.py
    import asyncio

    import cart


    async def price(id):
        return 85_000


    async def count(id):
        return 4


    async def add(member, id):
        print(f"Member {member} has added product {id}.")


    services = {"catalog.price": price, "stock.count": count, "cart.add": add}
    print(asyncio.run(cart.handle_add_to_cart(services, {"member": 1, "id": 7})))
    $ python3 examples/serve_cart.py
    Member 1 has added product 7.
    {'status': 200, 'price': 85000}

examples/marketplace.page is a larger example, with a product page, a cart and a checkout. Once you've
compiled it to examples/pages.py, examples/serve.py calls its checkout.

## The commands

Each command takes a source file. `--handler NAME` picks one of its handlers, and `--help` after a command
lists the other options. The exit code is 1 for a mistake in the source, 2 for a bad option or file, and 3
if the two versions disagreed, which would be a bug in serentak.

| Command | What it does |
|-|-|
| `check` | It looks for mistakes in the source. |
| `compile` | It prints the Python module. |
| `plan` | It shows what each call waits for, and the slowest chain of calls. |
| `trace` | It runs both versions once, and shows each call, as a timeline or with `--json`. |
| `compare` | It runs both versions 1,000 times, checks that they agree, and sums up their times. |

`plan` ends with the chain that sets the page's time, on its slowest branches:

    $ tmp/main plan examples/cart.page
    add_to_cart: 3 calls, 3 after merging

    #  line  call           takes  conditions from  waits for
    1     8  catalog.price  40 ms                   nothing
    2     9  stock.count    20 ms                   nothing
    3    13  cart.add       30 ms  2                all earlier calls, as it changes carts

    Slowest chain: 70 ms, where the same branches take 90 ms in sequence
    1  catalog.price   0  to  40 ms
    3  cart.add       40  to  70 ms

Where tests compare the same value with a written number or text, as `n == 1` and `5 < n` do, `plan` takes
only answers that one whole number or text could give together. Values are the same if they're computed
in the same way from the same inputs and replies. How many rounds a loop runs is a test of its list's size,
so it goes together with other tests of that size. Only a written list's size is fixed: one that's joined
or chosen in a branch may have any. If the tests can be answered together in more than 4,096 ways, `plan`
searches among them, by the same rule, and says that a slower case may exist.

`compare` makes up the replies, with uneven delays and some failures:

    $ tmp/main compare examples/marketplace.page --handler product_page --set catalog.product.listed=true
    product_page: both versions agreed in 1,000 runs, on 765 pages and 235 failures.

                     sequential  concurrent  speedup
    median               598 ms      203 ms     2.9x
    95th percentile      668 ms      225 ms     3.0x
    slowest              709 ms      239 ms     3.0x
    calls per page         13.5        12.5

A made-up bool is true half of the time, so use `--set` to fix an input or a part of a reply, and
`--fail SERVICE` to take a service down. A made-up list has at most three items, and
`--set 'size(cart.items)=12'` gives it any number from 0 to 1,000. `trace` has the same options, and shows
the same run for the same `--seed`, `--jitter` and `--failures`.

## Writing handlers

A file declares its things, types and services above the handlers that use them. A *thing* is something
that services keep, such as `stock`. A service has a typical delay, and may list the things that it `reads`
and `changes`:

    things stock, carts                           # This is a comment.
    type Product = { name: text, price: int, listed: bool }

    service catalog.product(id: int) -> Product  takes 40ms
    service cart.add(member: int, id: int)       takes 30ms reads stock changes carts

- Types are `int` (of any size), `text`, `bool`, lists such as `[int]`, records, and `opaque` for
  data that's only passed on.
- Statements are assignments, calls, `if` with `else` or `else if`, `for`, and `return`. What a handler
  returns is its *page*.
- Expressions have `or and not == != < <= > >= + - * / %`, `size(list)`, `.field`, calls, lists and
  records, where `{ price }` means `{ price: price }`. They run from left to right, and `and` and `or`
  stop early. `+` also joins two texts, or two lists of one type. `/` rounds down, and a divisor has to
  be a written number.

### Reads, changes and guesses

A *change* is a call of a service with `changes`, and a *read* is any other call. A change starts only
once its conditions are known and every earlier call has succeeded. A read waits for its arguments, and
keeps its order with the changes to its things. The same read is *merged*, and made just once, unless such
a change comes between.

A read may start before its branch is known, as a *guess*. If the branch isn't taken, its reply or failure
is ignored. To prevent that, write `never guessed` after the service's `reads` and `changes`. Its read then
starts only once a line that uses it is known to be reached, and it's still merged. On a change, the words
do nothing.

### Fallbacks

A read that the page can do without may end its declaration with `otherwise VALUE`, after all its other
parts. If a call of it fails, the handler goes on from that moment, with VALUE in place of the reply:

    service catalog.similar(category: int) -> [int] takes 120ms reads products otherwise []

- VALUE is a written number, which may be negative, a written text, `true`, `false`, or a list or record
  of those. It has to have the reply's type. A service with `changes`, or with no reply, can't have one.
- Each call falls back on its own, so the other rounds of a loop keep their replies.
- The call has still failed. So a run that then gets to a change, or to a failed call with no fallback,
  stops there, and reports just what it would without any fallbacks.
- `trace` still shows the call as failed, and `plan` shows what it would without the fallback. `compare`
  counts and times the run as a page, and its second line says "3 of the pages used a fallback." A failed
  guess that wasn't needed doesn't count.

### Loops

A loop works out its list once, and runs a *round* for each of the first N items:

    items = cart.items(member)
    if size(items) > 20 { return { status: 413 } }

    cards = []
    for item in first 20 of items {
      cards = cards + [{ name: catalog.product(item.id).name, count: item.count }]
    }

- N is a written number from 1 to 100, and the Ns of nested loops may multiply to 100 at most.
- The item's name has to be new, and can't be assigned. It lasts for one round, as does a variable
  that's first set in the body. Other variables carry over, and have to end each round with the type
  that they had, though an empty list may gain an item type.
- The body may hold any statements. A loop may have no rounds, so a `return` still has to follow it.
- The reads of all rounds start together once the list is known, unless they need something from an
  earlier round, or wait for a change to their things. Changes are made one at a time, in round order.
  So check every item in one loop, and change them in a second.
- A read that's the same in every round is made once, unless a change to its things comes between. It
  may be guessed before the list arrives.
- Rounds count from 1, and nested ones are joined by dots. `plan` lists a call once for each round, as
  `price.of[1.2]`, and a failure reads "failed on line 7, round 1.2". In `trace --json`, it also has
  `"round": [1, 2]`.

## The emitted Python

The module needs only Python's standard library, from version 3.11 on. Call a handler as
`await handle_NAME(services, inputs)`. `services` maps each service's name to an async function, which
mustn't alter its arguments, and `inputs` maps each input's name to its value.

**Before any call,** a handler checks its inputs, and raises `TypeError` if one doesn't have its declared
type. It then looks up every service that it has a call of, in any branch. If any are missing, it raises
`KeyError`, naming them all, even those with fallbacks. Other services needn't be given, and the mapping
may supply entries on demand, as a `defaultdict` does.

**A call fails** if its service raises an error, or replies with the wrong type. Fields that aren't declared
are dropped, from replies and from inputs. If no fallback saves the page, the handler raises `CallFailed`
for the earliest failed call in the source. That has the `service`, the source `line` and the `round`, a
list that's empty outside a loop. Nothing is retried, timed out or undone.

**A running read is canceled** as soon as every line that would use its reply is known to be skipped, or
else when its handler ends. Nothing waits for it to stop. It gets to finish its cleaning up if its event
loop lives on, though `asyncio.run` cancels it again as it ends. If the loop is just closed, the read is
freed along with it, and asyncio logs that a pending task was destroyed.

**The caller may give up,** by canceling the handler. If no change is running, the handler ends as canceled
at once, and changes nothing more. If a change is running, that call is canceled, and the handler waits for
it to stop. The rest depends on how the change stops:

- If it raises `CancelledError`, the handler ends as canceled.
- If it raises another error, the handler raises `CallFailed`.
- If it replies anyway, the handler goes on as if it hadn't been canceled.

## Limits that can hurt

`check` warns of none of these.

### In what you declare and write

- **The result is only as right as `reads` and `changes` are.** A service without `changes` may be called
  early, needlessly, or once for two uses.
- **A lock covers a read only if it's declared to change that read's things.** If `lock.take` only
  `changes locks`, a `wallet.balance` below it is read before the lock is held, so two callers can spend
  the same money. Declare it as `changes locks, wallets`. `compare` agrees either way, since it has only
  one caller.
- **A loop that polls asks only once,** because the same read is merged, unless its pause is declared to
  change what's polled. If `pay.done` `reads payments`, declare the pause as `changes payments`.
- **A permission check has to be written as a condition,** as in
  `if not auth.valid(member) { return { status: 401 } }`, with `never guessed` on the read that it protects.
  That read doesn't wait for earlier calls that it doesn't need, so a check that only fails when it refuses
  doesn't hold it back.
- **No change is made after a call that fell back,** so write an optional read below the last change. It
  still starts as early as it can, unless that change is to its things. In the marketplace's product page,
  that means moving `catalog.similar` below `history.add`.
- **A fallback can hide the failure that stopped a page.** If a later call without a fallback fails, it's
  the earliest failure that's reported, even if that one fell back.
- **A loop ignores the items beyond its first N,** so refuse a list that's too long before the loop.
- **Arithmetic may be worked out even in a branch that isn't taken,** and values have no size limit. So
  forty lines of `n = n * n` there hang the emitted code, as well as `trace`.

### In the emitted code

- **A read has to be safe to cancel.** If several pages share one fetch, wait for it through
  `asyncio.shield`, or one page's wrong guess can make another page fail.
- **A canceled read may outlive its handler.** One that's slow to stop can overlap whatever the caller does
  next, even a change to the same thing.
- **Giving up doesn't always stop the changes.** If the running change replies in spite of being canceled,
  the handler makes its later changes too.
- **A context variable that one service sets isn't seen by another,** since each call has its own task.
- **The caller isn't told that a fallback was used,** so have your services log their own failures.
- **All N rounds of a loop are set up for each page,** however short the list. That takes some 15 ms of
  Python for two loops of 100, so keep N near what you need.
- **Only Python 3.11 has been tested.**

### In the times that are shown

- **They leave out Python's own work, queues and shared connections.** So a real page can be slower than
  they say, and even slower than the handler in plain Python.
- **The slowest chain may be one that no run takes.** Tests count as independent unless they compare the
  same value with a written one, so it may join `a < b` with `b < a`, or `n == 1` with `n + 1 == 5`. If
  `plan` has to search, it may also miss a slower chain.

## What's proved, and what's only tested

The proofs are about a handler's plan, and about the simulator that runs it for `trace` and `compare`.
**Nothing is proved about the emitted Python,** which follows the same plan, and is only tested. Below, a
call in a loop counts once for each round. `stet prove` checks the proofs, and `stet test --scripts` runs
the tests.

### Proved

These hold for every plan:
- Each call reads and changes what its service declares, and has that service's fallback.
- A call counts as reached exactly when all of its conditions hold.
- A read is merged only with an earlier call of the same service with the same arguments, and only if
  no run reaches both the read and a change to its things between the two.
- The same read is made a second time only if a change to its things is written between the two.
- The changes that a read has to follow are all the earlier changes to its things, and no others.
- A read is allowed to start, except in a run that would get to a later change to its things without
  having used the read. One that's never guessed is also held back in a run that doesn't use it.

These hold for the simulator, whatever the replies and whatever order they come in:
- Calls that touch the same thing keep their order whenever either changes it: once the later one has
  started, the earlier one isn't running, and can't start. That's so even for a wrong guess.
- A line never gets a stale reply, even from a merged read. If an earlier change to its things is made,
  that change has succeeded before the read starts.
- A change starts exactly when its conditions are known to hold, and every earlier call has succeeded or
  is known to be skipped. One that fell back hasn't succeeded.
- It decides to report a failed call exactly when that call is reached, and every earlier one has
  succeeded or is known to be skipped. If the call has a fallback, the handler must also have got to a
  change, or to a failed call with no fallback.
- It decides to return a page exactly when every call has succeeded, has fallen back or is known to be
  skipped. That it then acts on either decision is only tested.
- When a call ends, its value is its reply, or its fallback if it failed. A failed call with no fallback
  gets no value. That a call ends as its service answered, and gets a value in no other way, is only tested.
- A read that may yet be used waits only for its arguments, and for the earlier changes to its things. If
  a change to its things follows it, or it's never guessed, it also waits to learn that it's allowed to
  start. No time passes while a call could start.
- A service that's never guessed is called only once the branches are known to lead to a line that uses
  the call. That it also waits to learn which line is only tested.
- A read is canceled as soon as it's known to be unwanted. Until the handler ends, no read is canceled
  that the run may yet use. That the timeline shows it so is only tested.
- Whether a condition holds never changes once it's known, and never contradicts its parts under
  `not`, `and` and `or`.
- A list's item can be worked out only once the list is known, and is long enough to have it. That it's
  the right item, and that no call is made for one beyond the first N, is only tested.

That the slowest chain is the slowest is only tested. Two steps in finding it are proved. Both are about
tests that compare one value with written numbers or texts, and both take that value's range as given:
- The numbers that it lists for the value cover every way of answering those tests.
- When it searches, and some number gives all the answers that it wants, it picks such a number.

### Only tested

The proofs take the declarations, and each call's arguments and conditions, as given. They don't cover
reading those from the source, writing out a loop's rounds, or working out values, such as an argument, the
page, or whether `stock < 1` holds. Nor do they cover how soon a value becomes known, that the times shown
are right, or that a run ends, though one that got stuck, or had two replies to one call, would panic.

The tests in src/ cover those, the commands' output, and the following. Their random handlers have
branches, loops, fallbacks and services that are never guessed.
- Both versions give the same page or failure, and make the same changes. No change overlaps a call that
  touches its things, even one made on a wrong guess, and the concurrent version is never slower. A service
  that's never guessed isn't called for a branch that isn't taken. `compare` and `trace` check all of this
  on every run, though they check the last only if the run gives a page. For runs that fail, that one is
  tested only without fallbacks.
- No call starts or stops, and no run ends, later than a separate model of what each call needs allows.
  Without branches, a second model gives each start exactly.
- Adding fallbacks turns some failures into pages, and alters no other page, failure, change or plan.
- The slowest chain has no gaps, and if every way was tried, no made-up run at typical delays is slower.
  Where tests compare values with written numbers and texts, it takes just as long as the slowest real run.
  The search also finds known answers behind many random checks.

The scripts in test/ run the built command and the Python that it emits. They cover the following.
- On random handlers, the emitted code makes and cancels the simulator's calls at the simulator's times,
  and ends as the same handler does in plain Python.
- It still ends as plain Python does when services answer at once, end almost together, are slow to stop,
  cancel their own tasks, or fail with many kinds of error. It makes the same changes after the same calls,
  overlaps none of them with a call that touches its things, and is never slower. That's on a simulated
  clock, which leaves out Python's own work, and with services that never queue their calls.
- A handler is refused, before any call, just if it has a call of a service that was left out.
- A handler that's canceled while no change is running ends at once, and changes nothing more. Hand-written
  cases cancel one during a change, which stops in each of the three ways.
- Nothing is kept of a page that's over, whether its event loop is closed or lives on. If it lives on, each
  canceled read finishes its cleaning up.
- Other hand-written cases cover replies of the wrong type, fallbacks, and a wrong guess that has to give
  up a shared connection.
- Very large handlers, types and loops get through each command, and `compare` takes about as long on a
  page that collects large products as on one that collects their names.
- The commands that follow a `$` in this file print what's shown.
