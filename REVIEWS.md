# Reviews

## 2027-01-09, at c750e8f (after fallbacks)

I found one small bug, and no wrong page, change or reported failure in a run that isn't canceled.

### What I tried
- 27,000 random handlers from a new generator, with lists of records, lists of lists, loops three deep,
  variables that change type, fallbacks and reads that are never guessed. Each went through `compare`,
  and its emitted code was replayed against five traces. The shorter ones also went through `plan`, whose
  chain was never beaten by a run. Nothing disagreed or panicked.
- 23 ways to write a fallback, right and wrong. Texts with control characters and emoji, CRLF, a byte
  order mark, the example cut short at every third byte, a folder, a binary, emitted code as the source,
  and the edges of `--set`, `--seed`, `--jitter` and `--runs`.
- Checkouts and a search page with loops of 100 rounds. `plan` took 2 to 9 s, and `compare` under 4 s
  with lists of 100. Only inputs beyond a real page took minutes: `plan` on five such loops, each with a
  `return` and a change (65 to 82 s), and `compare` with 100 replies of 1,000 items each (178 s).
- Emitted code with a caller that gives up, and with services that are missing, down or slow to stop.

### Bug: a handler that's canceled waits for a read to stop, and that read can still fail the page
    things wallets
    service price.of(id: int) -> int takes 100ms
    service wallet.charge(amount: int) takes 10ms changes wallets
    handler buy(id: int) {
      wallet.charge(price.of(id))
      return 200
    }

Compile it, and run `asyncio.wait_for(handle_buy(services, {"id": 1}), 0.05)` with:

    async def price_of(id):
        try:
            await asyncio.sleep(0.1)
        except asyncio.CancelledError:
            await asyncio.sleep(0.5)  # It's slow to stop.
            raise                     # The table varies this line.
        return 5

**Right answer:** TimeoutError at 50 ms, with nothing charged. NOTES.md says of a canceled read that
"Nothing waits for it to stop, and it never fails the page", and that "Its reply is never used".
README.md also says that nothing waits for it.

| The read stops by | What the program did |
|-|-|
| `raise` | TimeoutError, but at 550 ms |
| `raise OSError()` | `CallFailed`, "price.of failed on line 5", at 550 ms |
| `pass` | called `wallet.charge(5)` after the caller had given up, and returned 200 |

With `otherwise 0` on `price.of`, all three give the right answer. It's small, since the same handler in
plain Python does no better.

### For the owner to decide
README.md or NOTES.md names each of these, or implies it. I ran each one, and each could hurt a user.

1. **The ticket's own page still fails.** Add `otherwise []` to `catalog.similar` in the example, and run
   `compare --handler product_page --set catalog.product.listed=true --fail catalog.similar`. It gives
   0 pages and 1,000 failures, since `history.add` follows. `check` and `plan` give no warning. This is
   NOTES.md's first open question.
2. **A fallback hides the outage that stopped the page.** If `ads.pick` falls back and then `price.of`
   fails, the error is "ads.pick failed". The price service's error is nowhere in the traceback. This is
   the second open question.
3. **A fallback hides a misspelled service for good.** With `ads.pikc` in `services`, the page goes out
   with the fallback. Emitted code never tells its caller that one was used.
4. **An emitted page can be slower than the written one,** despite rule 6. A checkout with three loops of
   100 rounds (903 calls in `plan`) took 191 ms for an empty cart, against 166 ms in plain Python. With
   services that answer at once it took 66 ms, all of it Python's own work. `compare` doesn't count that.
5. **`never guessed` doesn't wait for a check that refuses by failing.** In
   `auth.check(m) return secret.get(m)`, with `--fail auth.check`, the secret is fetched at 0 ms.
6. **Items beyond a loop's N are dropped with no warning.** `for id in first 2 of ids { stock.take(id) }`
   takes two of three items, and the handler returns 200.
7. **A canceled read can overlap the caller's next change.** A wrong guess of `stock.count` that took
   50 ms to stop was still running when the next handler called `stock.take`.
8. **The slowest chain may be one that no run takes.** With a change of 5 ms under `a < b`, and another
   under `b < a`, it says 10 ms.
9. **Arithmetic in a branch that isn't taken hangs emitted code too,** and not only `trace`, as NOTES.md
   has it. Forty lines of `n = n * n` there were still running when I stopped them after 10 s.

### Not tried
Only Python 3.11 is here. From reading alone, I doubt that a fallback works under 3.12's
`asyncio.eager_task_factory` when its service fails without ever waiting.
