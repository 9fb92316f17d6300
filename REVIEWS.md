# Reviews

## 2027-01-09, at c750e8f (after fallbacks)

I found one small bug, and no wrong page, change or reported failure in a run that isn't canceled.

### What I tried
- 27,000 random handlers from a new generator, with lists of records, lists of lists, loops three deep,
  variables that change type, fallbacks and reads that are never guessed. Each went through `compare`,
  and its emitted code was replayed against five traces. The shorter ones also went through `plan`, whose
  chain was never beaten by a run. Nothing disagreed or panicked.
- 23 ways to write a fallback, right and wrong. Texts with control characters and emoji, CRLF, a byte
  order mark, the example cut short at every third byte, a folder, a binary, emitted code as the source,
  and the edges of `--set`, `--seed`, `--jitter` and `--runs`.
- Checkouts and a search page with loops of 100 rounds. `plan` took 2 to 9 s, and `compare` under 4 s
  with lists of 100. Only inputs beyond a real page took minutes: `plan` on five such loops, each with a
  `return` and a change (65 to 82 s), and `compare` with 100 replies of 1,000 items each (178 s).
- Emitted code with a caller that gives up, and with services that are missing, down or slow to stop.

### Bug: a handler that's canceled waits for a read to stop, and that read can still fail the page
    things wallets
    service price.of(id: int) -> int takes 100ms
    service wallet.charge(amount: int) takes 10ms changes wallets
    handler buy(id: int) {
      wallet.charge(price.of(id))
      return 200
    }

Compile it, and run `asyncio.wait_for(handle_buy(services, {"id": 1}), 0.05)` with:

    async def price_of(id):
        try:
            await asyncio.sleep(0.1)
        except asyncio.CancelledError:
            await asyncio.sleep(0.5)  # It's slow to stop.
            raise                     # The table varies this line.
        return 5

**Right answer:** TimeoutError at 50 ms, with nothing charged. NOTES.md says of a canceled read that
"Nothing waits for it to stop, and it never fails the page", and that "Its reply is never used".
README.md also says that nothing waits for it.

| The read stops by | What the program did |
|-|-|
| `raise` | TimeoutError, but at 550 ms |
| `raise OSError()` | `CallFailed`, "price.of failed on line 5", at 550 ms |
| `pass` | called `wallet.charge(5)` after the caller had given up, and returned 200 |

With `otherwise 0` on `price.of`, all three give the right answer. It's small, since the same handler in
plain Python does no better.

### For the owner to decide
README.md or NOTES.md names each of these, or implies it. I ran each one, and each could hurt a user.

1. **The ticket's own page still fails.** Add `otherwise []` to `catalog.similar` in the example, and run
   `compare --handler product_page --set catalog.product.listed=true --fail catalog.similar`. It gives
   0 pages and 1,000 failures, since `history.add` follows. `check` and `plan` give no warning. This is
   NOTES.md's first open question.
2. **A fallback hides the outage that stopped the page.** If `ads.pick` falls back and then `price.of`
   fails, the error is "ads.pick failed". The price service's error is nowhere in the traceback. This is
   the second open question.
3. **A fallback hides a misspelled service for good.** With `ads.pikc` in `services`, the page goes out
   with the fallback. Emitted code never tells its caller that one was used.
4. **An emitted page can be slower than the written one,** despite rule 6. A checkout with three loops of
   100 rounds (903 calls in `plan`) took 191 ms for an empty cart, against 166 ms in plain Python. With
   services that answer at once it took 66 ms, all of it Python's own work. `compare` doesn't count that.
5. **`never guessed` doesn't wait for a check that refuses by failing.** In
   `auth.check(m) return secret.get(m)`, with `--fail auth.check`, the secret is fetched at 0 ms.
6. **Items beyond a loop's N are dropped with no warning.** `for id in first 2 of ids { stock.take(id) }`
   takes two of three items, and the handler returns 200.
7. **A canceled read can overlap the caller's next change.** A wrong guess of `stock.count` that took
   50 ms to stop was still running when the next handler called `stock.take`.
8. **The slowest chain may be one that no run takes.** With a change of 5 ms under `a < b`, and another
   under `b < a`, it says 10 ms.
9. **Arithmetic in a branch that isn't taken hangs emitted code too,** and not only `trace`, as NOTES.md
   has it. Forty lines of `n = n * n` there were still running when I stopped them after 10 s.

### Not tried
Only Python 3.11 is here. From reading alone, I doubt that a fallback works under 3.12's
`asyncio.eager_task_factory` when its service fails without ever waiting.

## 2027-01-09, at 8f92b4b (second review, of the same code)

I found three bugs: a memory leak in emitted code, a slow `compare`, and a rare missed fallback.

### What I tried
- 38,000 handlers made of random statements with no regard to types, keeping those that `check` accepts,
  with many `[]`s and their items. Each went through `plan` and `compare`, and its emitted code was
  replayed against three traces. Nothing disagreed or panicked.
- About 60 odd ways to write numbers, texts, names and comments, and nine kinds of nesting at the depth
  limit, through to Python. A pipe, a link, a full disk, the example twice over, and 3,000 handlers in a file.
- Records as large as a real product's, nested checkouts, and loops whose N is above their size check.
- Emitted code with 1,000 callers at once, in threads, on short-lived loops and inside another handler,
  and with services that use locks, timeouts, task groups and context variables.

### Bug 1: emitted code leaks whole pages if the caller uses one event loop for each
Compile the example to pages.py, and call it as a synchronous worker might:

    async def product(id):
        await asyncio.sleep(0)
        return {"name": "Kopi", "shop": 3, "category": 9, "listed": False, "flash_sale": False}

    async def slow(*_):
        await asyncio.sleep(1)

    services = collections.defaultdict(lambda: slow, {"catalog.product": product})
    for _ in range(10_000):
        loop = asyncio.new_event_loop()
        loop.run_until_complete(pages.handle_product_page(services, {"member": 1, "id": 7}))
        loop.close()

**Right answer:** memory stays level. Every read here stops as soon as it's canceled, and README.md
doesn't ask for a loop that lives on.

**What it did:** the pages were right, but the process grew from 26 MB to 507 MB, with no warning, and
`gc.collect()` didn't help. The module still held 79,994 tasks, all of them done. With `asyncio.run` in
place of those three lines, it stays at 26 MB.

### Bug 2: `compare` takes minutes on a search page that collects its products
    type Image = { url: text, alt: text, width: int, height: int }
    type Variant = { sku: text, name: text, price: int, stock: int, images: [Image] }
    type Review = { author: text, stars: int, title: text, body: text, images: [Image] }
    type Product = { name: text, listed: bool, images: [Image], variants: [Variant], reviews: [Review] }
    service search.find(query: text) -> [int] takes 80ms
    service catalog.product(id: int) -> Product takes 40ms
    handler search(query: text) {
      found = []
      for id in first 100 of search.find(query) {
        product = catalog.product(id)
        if product.listed { found = found + [product] }
      }
      return found
    }

Run `compare` with these options. The second line gives each product ten reviews and five pictures.

    --failures 0 --set catalog.product.listed=true --set 'size(search.find)=100'
    --set 'size(catalog.product.reviews)=10' --set 'size(catalog.product.images)=5'

**Right answer:** the report in seconds. With `[product.name]` in place of `[product]`, it makes up the
same replies, and prints the same report.

| Options | With `[product]` | With `[product.name]` |
|-|-|-|
| The first line | 54 s | 1.2 s |
| Both lines | **235 s** | 3.3 s |

With the first line's options, 25 products and rounds take 2 s, and 50 take 11 s.

### Bug 3: after a service has used a task group, its CancelledError skips the fallback
    service ads.pick(id: int) -> int takes 5ms otherwise 0
    handler ad(id: int) { return ads.pick(id) }

Compile it, and run `asyncio.run(handle_ad({"ads.pick": ads_pick}, {"id": 1}))` on Python 3.11.7, with:

    async def cache_is_down():
        raise OSError()

    async def ads_pick(id):
        try:
            async with asyncio.TaskGroup() as group:
                group.create_task(cache_is_down())
        except* OSError:
            pass
        fetch = asyncio.create_task(asyncio.sleep(1))  # A shared fetch, which someone else cancels.
        fetch.cancel()
        return await fetch

**Right answer:** 0, as it gives without the `try` block. NOTES.md says that "A call that raises
CancelledError has failed, unless it's the handler or the call that was canceled", and nobody canceled either.

**What it did:** the handler raised CancelledError. Without `otherwise 0` it does the same, in place of
`CallFailed`. It's small, since it takes two faults in one call.

### For the owner to decide
These go on from the list above. The rules allow each, or README.md names it. I ran each one.

10. **A lock doesn't cover the reads below it, so a wallet can be spent twice.** A handler calls
    `lock.take`, which `changes locks`, checks `wallet.balance`, charges, and lets the lock go. The balance
    is read at 0 ms, before the lock is held. Two callers at once each spent the same 100, and left -100,
    where plain Python refuses the second. Declaring `changes locks, wallets` mends it, but README.md
    doesn't say so, and `compare` agrees either way, since it has only one caller.
11. **A context variable that a change sets is lost, even if its thing is declared.** `locale.use(name)`,
    which `changes locale`, sets a `ContextVar`, and then `words.greeting()`, which `reads locale`, gets it.
    Plain Python gave "Selamat datang", and emitted code gave "Welcome". README.md doesn't warn of it.
12. **A loop that polls asks only once.** Three rounds of `if pay.done(id) { return "paid" }`, each with a
    pause of 50 ms, made one call of `pay.done`. A payment at 30 ms gave "unpaid".
13. **`plan`'s search can miss the slowest chain of one plain loop.** Each of 100 rounds reads an item, and
    makes a change of 200 ms if `item.local and not item.fragile and item.weight < 20 and not item.cold`,
    or else one of 10 ms. `plan` found 18,345 ms, and `trace` took 20,055 ms. It does say that a case may
    be slower.
