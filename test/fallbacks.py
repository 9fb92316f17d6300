#!/usr/bin/env python3
# Runs emitted handlers whose reads have fallbacks, on a simulated clock.
import asyncio
import unittest

from made_up_time import clock, loop
from program import compile_source

SOURCE = r"""
things orders
service member(id: int) -> { zone: int, tags: [text], gold: bool } takes 10ms
    otherwise { gold: false, tags: ["\"é\n"], zone: -1 }
service score(id: int) -> int takes 10ms otherwise 0
service fee(zone: int) -> int takes 10ms
service charge(amount: int) takes 10ms changes orders

handler page(id: int) {
  member = member(id)
  return { member, fee: fee(member.zone) }
}

handler scores(ids: [int], pays: bool) {
  scores = []
  for id in first 5 of ids { scores = scores + [score(id)] }
  if pays { charge(1) }
  return scores
}

handler guess(id: int) {
  if member(id).gold { fee(score(id)) }
  return fee(9)
}
"""
MEMBER = {"zone": 4, "tags": [], "gold": False}
BASIC = {"zone": -1, "tags": ['"é\n'], "gold": False}

emitted = compile_source(SOURCE)


class Fallbacks(unittest.TestCase):
    def setUp(self):
        clock.now_ms = 0
        self.calls = []

    def handle(self, name, inputs, delays_ms={}, **answers):
        """A service's answer is a function of its argument, and is raised if it's an error."""

        def service(service_name):
            async def call(argument):
                self.calls.append(f"{service_name}({argument})@{clock.now_ms}")
                try:
                    await clock.sleep(delays_ms.get(service_name, 10))
                except asyncio.CancelledError:
                    raise OSError("lost the connection while stopping")
                answer = answers.get(service_name, lambda n: n)(argument)
                if isinstance(answer, BaseException):
                    raise answer
                return answer

            return call

        services = {name: service(name) for name in ("member", "score", "fee", "charge")}
        return getattr(emitted, f"handle_{name}")(services, inputs)

    def serve(self, *arguments, **options):
        return loop.run_until_complete(self.handle(*arguments, **options))

    def test_an_error_or_a_reply_of_the_wrong_type_falls_back_at_once_with_no_retry(self):
        for answer in (OSError(), asyncio.CancelledError(), None, {**MEMBER, "zone": True}):
            self.setUp()
            page = self.serve("page", {"id": 7}, member=lambda _: answer)
            self.assertEqual(page, {"member": BASIC, "fee": -1})
            self.assertEqual(self.calls, ["member(7)@0", "fee(-1)@10"])

    def test_each_round_falls_back_on_its_own(self):
        page = self.serve("scores", {"ids": [1, 2, 3], "pays": False},
                          score=lambda id: OSError() if id == 2 else id)
        self.assertEqual(page, [1, 0, 3])

    def test_no_change_follows_a_fallback(self):
        errors = {2: OSError("first"), 3: OSError("second")}
        with self.assertRaisesRegex(emitted.CallFailed, "^score failed on line 16, round 2$") as caught:
            self.serve("scores", {"ids": [1, 2, 3], "pays": True}, score=lambda id: errors.get(id, id))
        self.assertIs(caught.exception.__cause__, errors[2])
        self.assertEqual(self.calls, ["score(1)@0", "score(2)@0", "score(3)@0"])

    def test_the_earliest_failure_is_reported_even_if_it_fell_back(self):
        with self.assertRaisesRegex(emitted.CallFailed, "^member failed on line 10$"):
            self.serve("page", {"id": 7}, member=lambda _: OSError(), fee=lambda _: OSError())

    def test_a_wrong_guess_that_raises_an_error_as_it_stops_does_no_harm(self):
        page = self.serve("guess", {"id": 7}, {"score": 30, "fee": 50}, member=lambda _: MEMBER)
        self.assertEqual((page, self.calls), (9, ["member(7)@0", "score(7)@0", "fee(9)@0"]))

    def test_a_read_that_is_canceled_gets_no_fallback(self):
        async def score():
            try:
                await clock.sleep(10)
            finally:
                raise OSError("lost the connection while stopping")

        async def cancel_read():
            async with emitted.Page({"score": score}) as page:
                call = emitted.Read(page, "score", lambda: [], int, otherwise=0)
                call.start()
                await clock.sleep(5)
            await clock.sleep(100)
            return call.value

        self.assertIs(loop.run_until_complete(cancel_read()), emitted.UNKNOWN)

    def test_pages_that_run_at_once_share_no_fallback_or_failure(self):
        async def serve_all():
            return await asyncio.gather(
                *(self.handle("page", {"id": id}, member=lambda id: MEMBER if id == 1 else None)
                  for id in range(3)),
                self.handle("scores", {"ids": [5], "pays": True}))

        first, second, third, paid = loop.run_until_complete(serve_all())
        first["member"]["tags"].clear()
        self.assertEqual((second["member"], third["member"], paid), (MEMBER, BASIC, [5]))
        self.assertIn("charge(1)@10", self.calls)


unittest.main()
