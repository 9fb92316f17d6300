# serentak

Turns a top-to-bottom page handler into a graph of service calls that start as early as their data
and effects allow, and emits it as Python with explicit starts and waits. *Serentak* is Indonesian
for "at the same time".

## Running it

Build it with `stet build`, which writes tmp/main. Then:

    tmp/main check examples/marketplace.page      # look for mistakes
    tmp/main plan examples/marketplace.page       # what each call waits for, and the slowest chain
    tmp/main trace examples/marketplace.page      # one run of both versions, as timelines
    tmp/main compare examples/marketplace.page --set catalog.product.listed=true
    tmp/main compile examples/marketplace.page > examples/pages.py
    python3 examples/serve.py                     # call the emitted code

`plan` ends with the chain that sets the page's time, on its slowest branches:

    Slowest chain: 195 ms, where the same branches take 640 ms in sequence
     1  catalog.product    0  to   40 ms
     9  catalog.similar   40  to  160 ms
    13  history.add      160  to  175 ms
    14  history.recent   175  to  195 ms

`compare` runs both versions 1,000 times on made-up replies, with uneven delays and some failures:

    product_page: both versions agreed in 1,000 runs, on 765 pages and 235 failures.

                     sequential  concurrent  speedup
    median               598 ms      203 ms     2.9x
    95th percentile      668 ms      225 ms     3.0x
    slowest              709 ms      239 ms     3.0x
    calls per page         13.5        12.5

A made-up bool is true half of the time, so use `--set` to fix an input or a part of a reply, and
`--fail SERVICE` to take a service down. `trace` has the same options, and shows the same run for the
same `--seed`, `--jitter` and `--failures`. `--handler NAME` picks one handler, and `--help` after a
command lists the rest. The exit code is 1 for a mistake in the source, 2 for a bad option or file,
and 3 if the versions disagreed, which would be a bug in serentak.

## Writing handlers

    things stock, carts                           # what services keep
    type Product = { name: text, price: int, listed: bool }

    service catalog.product(id: int) -> Product  takes 40ms
    service stock.count(id: int) -> int          takes 20ms reads stock
    service cart.add(member: int, id: int)       takes 30ms reads stock changes carts

    handler add_to_cart(member: int, id: int) {
      product = catalog.product(id)
      if not product.listed or stock.count(id) == 0 {
        return { status: 404 }
      }

      cart.add(member, id)
      return { status: 200, name: product.name, price: product.price * 90 / 100 }
    }

- Declare things, types and services above their uses. **The result is only as right as `reads` and
  `changes` are.** A service without `changes` may be called early, needlessly, or once for two uses.
- Types are `int` (of any size), `text`, `bool`, lists such as `[int]`, records, and `opaque` for
  data that's only passed on.
- Statements are assignments, calls, `if` with `else` or `else if`, and `return`. There are no loops.
- Expressions have `or and not == != < <= > >= + - * / %`, `size(list)`, `.field`, calls, lists and
  records, where `{ price }` means `{ price: price }`. They run from left to right, and `and` and `or`
  stop early. `+` also joins texts. `/` rounds down, and a divisor has to be a written number.

The emitted module needs only Python's asyncio. Call `await handle_NAME(services, inputs)`, where
`services` maps names to async functions, which mustn't alter their arguments. If a call fails, it
raises `CallFailed`, with the `service` and the source `line`.

## What's proved, and what's only tested

Proved of the compiler:
- A read is merged only with an earlier call of the same service with the same arguments, and only if
  no run reaches both it and a change to its things between the two. It's always merged if there's
  such a call and no such change is written between them.
- Each read's plan lists every earlier change to something that it reads.

Proved of the rules by which the simulator runs a plan:
- A change is started exactly when its conditions are known to hold, and every earlier call has
  succeeded or is known to be skipped.
- A read isn't started until each earlier change to its things has succeeded or is known to be skipped.
- A failure is reported exactly when its call is reached, and every earlier call has succeeded or is
  known to be skipped. A page is returned exactly when that's true of every call.

These take each call's arguments, conditions and things as given. Working those out from the source
is only tested, and so is the rest:
- On 4,000 random handlers, both versions give the same page or failure and make the same changes, no
  change overlaps a call that touches its things (even one made on a wrong guess), and the concurrent
  one is never slower. `compare` and `trace` check the same on every run.
- Calls start as early as they may: by a model for handlers without branches, and by examples.
- The slowest chain has no gaps, and no made-up run at typical delays is slower.
- **Nothing is proved about the emitted Python.** On 300 random handlers, it makes the simulator's
  calls at the simulator's times, and ends as the same handler does in plain Python.
