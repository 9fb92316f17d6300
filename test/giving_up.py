#!/usr/bin/env python3
# Every hand-written test of a caller that gives up, by canceling an emitted handler. rules.py gives up
# on random handlers too, and memory.py checks that nothing is left of those that are given up.
import asyncio
import faulthandler
import itertools
import unittest

from made_up_time import clock, loop
from program import compile_source
from self_canceling import recover_from_a_task_group

SOURCE = """
things wallets, orders
service price.of(id: int) -> int takes 100ms
service price.or_zero(id: int) -> int takes 100ms otherwise 0
service tax.on(amount: int) -> int takes 10ms
service sale.is_on(id: int) -> bool takes 10ms
service wallet.charge(amount: int) takes 10ms changes wallets
service orders.create(id: int) takes 10ms changes orders

handler buy(id: int) {
  wallet.charge(price.of(id))
  return 200
}

handler buy_or_zero(id: int) {
  wallet.charge(price.or_zero(id))
  return 200
}

handler tax(id: int) { return tax.on(price.or_zero(id)) }

handler guess(id: int) {
  if sale.is_on(id) { price.of(id) }
  wallet.charge(1)
  return 200
}

handler order(id: int) {
  wallet.charge(1)
  orders.create(id)
  return 200
}
"""
WAYS_TO_STOP = (asyncio.CancelledError, OSError, None)  # With None, it replies anyway.

emitted = compile_source(SOURCE)


def services(log, error):
    """Each takes 100 ms. If it's canceled, it takes 500 ms to stop, and then raises any error."""

    def service(name):
        async def call(_argument):
            log.append(f"{name} started at {clock.now_ms}")
            try:
                await clock.sleep(100)
            except asyncio.CancelledError:
                await clock.sleep(500)
                log.append(f"{name} stopped at {clock.now_ms}")
                if error:
                    raise error()
            return 5

        return call

    return {"price.of": service("price"), "price.or_zero": service("price"), "tax.on": service("tax"),
            "wallet.charge": service("charge"), "orders.create": service("order")}


def give_up(name, error, at_ms=50):
    """Returns what the services did, and how the handler ended. With `at_ms` of None, the caller's
    task has just been canceled when it calls the handler."""
    clock.now_ms, log = 0, []

    async def caller():
        if at_ms is None:
            asyncio.current_task().cancel()
        try:
            outcome = await getattr(emitted, f"handle_{name}")(services(log, error), {"id": 1})
        except (asyncio.CancelledError, emitted.CallFailed) as ending:
            outcome = type(ending).__name__
        log.append(f"{outcome} at {clock.now_ms}")

    async def run():
        task = asyncio.create_task(caller())
        if at_ms is not None:
            await clock.sleep(at_ms)
            task.cancel()
        await clock.sleep(2000)
        assert asyncio.all_tasks() == {asyncio.current_task()}, "a task was left behind"

    loop.run_until_complete(run())
    return log


class OnASimulatedClock(unittest.TestCase):
    def test_before_it_begins_it_changes_nothing(self):
        self.assertEqual(give_up("order", None, at_ms=None), ["CancelledError at 0"])

    def test_during_a_read_it_ends_at_once_and_makes_no_other_call_even_with_a_fallback(self):
        for name in ("buy", "buy_or_zero", "tax"):
            for error in WAYS_TO_STOP:
                with self.subTest(name=name, error=error):
                    self.assertEqual(give_up(name, error),
                                     ["price started at 0", "CancelledError at 50", "price stopped at 550"])

    def test_during_a_change_it_waits_for_that_to_stop_and_goes_by_how_the_change_ends(self):
        charge = ["charge started at 0", "charge stopped at 550"]
        self.assertEqual(give_up("order", asyncio.CancelledError), [*charge, "CancelledError at 550"])
        self.assertEqual(give_up("order", OSError), [*charge, "CallFailed at 550"])
        self.assertEqual(give_up("order", None), [*charge, "order started at 550", "200 at 650"])


class OnARealLoop(unittest.IsolatedAsyncioTestCase):
    def guess(self, is_right):
        """Calls a handler that guesses a read, which never replies, and then makes a change."""
        self.log = []

        async def is_on(_id):
            await asyncio.sleep(0)
            return is_right

        async def price(_id):
            try:
                await asyncio.Event().wait()
            finally:
                self.log.append("price canceled")

        async def charge(_amount):
            self.log.append("charge started")
            await asyncio.sleep(0)

        services = {"sale.is_on": is_on, "price.of": price, "wallet.charge": charge}
        return emitted.handle_guess(services, {"id": 1})

    async def asyncTearDown(self):
        await asyncio.sleep(0)  # A call hears that it's canceled a turn later.
        self.assertEqual(asyncio.all_tasks(), {asyncio.current_task()})

    async def test_a_timeout_cancels_a_guess_that_was_right_and_stops_the_change_to_come(self):
        with self.assertRaises(TimeoutError):
            await asyncio.wait_for(self.guess(is_right=True), 0.2)
        await asyncio.sleep(0)
        self.assertEqual(self.log, ["price canceled"])

    async def test_at_any_turn_of_the_loop_it_ends_as_canceled_and_starts_no_change(self):
        for turns in itertools.count():
            handler = asyncio.create_task(self.guess(is_right=False))
            for _ in range(turns):
                await asyncio.sleep(0)
            if not handler.cancel():
                break
            changes = self.log.count("charge started")
            with self.assertRaises(asyncio.CancelledError):
                await handler
            await asyncio.sleep(0)
            self.assertEqual(self.log.count("charge started"), changes)
        self.assertEqual(handler.result(), 200)

    async def test_a_timeout_works_on_a_read_or_change_that_has_used_a_task_group(self):
        async def service(_argument):
            await recover_from_a_task_group()
            timeout.reschedule(asyncio.get_running_loop().time())
            await asyncio.Event().wait()

        services = dict.fromkeys(["price.of", "price.or_zero", "wallet.charge", "orders.create"], service)
        for handler in (emitted.handle_buy, emitted.handle_buy_or_zero, emitted.handle_order):
            with self.subTest(handler.__name__), self.assertRaises(TimeoutError):
                async with asyncio.timeout(None) as timeout:
                    await handler(services, {"id": 1})


# These tests take under a second, unless a handler waits forever.
faulthandler.dump_traceback_later(30, exit=True)
unittest.main()
