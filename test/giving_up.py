#!/usr/bin/env python3
# Cancels emitted handlers while a call is running, on a simulated clock.
import asyncio
import unittest

from made_up_time import clock, loop
from program import compile_source

SOURCE = """
things wallets, orders
service price.of(id: int) -> int takes 100ms
service price.or_zero(id: int) -> int takes 100ms otherwise 0
service wallet.charge(amount: int) takes 10ms changes wallets
service orders.create(id: int) takes 10ms changes orders

handler buy(id: int) {
  wallet.charge(price.of(id))
  return 200
}

handler buy_or_zero(id: int) {
  wallet.charge(price.or_zero(id))
  return 200
}

handler order(id: int) {
  wallet.charge(1)
  orders.create(id)
  return 200
}
"""
WAYS_TO_STOP = (asyncio.CancelledError, OSError, None)  # With None, it replies anyway.

emitted = compile_source(SOURCE)


def services(log, error):
    """Each takes 100 ms. If it's canceled, it takes 500 ms to stop, and then raises any error."""

    def service(name):
        async def call(_argument):
            log.append(f"{name} started at {clock.now_ms}")
            try:
                await clock.sleep(100)
            except asyncio.CancelledError:
                await clock.sleep(500)
                log.append(f"{name} stopped at {clock.now_ms}")
                if error:
                    raise error()
            return 5

        return call

    return {"price.of": service("price"), "price.or_zero": service("price"),
            "wallet.charge": service("charge"), "orders.create": service("order")}


def give_up(name, error, at_ms=50):
    """Returns what the services did, and how the handler ended. With `at_ms` of None, the caller's
    task has just been canceled when it calls the handler."""
    clock.now_ms, log = 0, []

    async def caller():
        if at_ms is None:
            asyncio.current_task().cancel()
        try:
            outcome = await getattr(emitted, f"handle_{name}")(services(log, error), {"id": 1})
        except (asyncio.CancelledError, emitted.CallFailed) as ending:
            outcome = type(ending).__name__
        log.append(f"{outcome} at {clock.now_ms}")

    async def run():
        task = asyncio.create_task(caller())
        if at_ms is not None:
            await clock.sleep(at_ms)
            task.cancel()
        await clock.sleep(2000)

    loop.run_until_complete(run())
    return log


class GivingUp(unittest.TestCase):
    def test_during_a_read_it_ends_at_once_and_charges_nothing(self):
        for name in ("buy", "buy_or_zero"):
            for error in WAYS_TO_STOP:
                with self.subTest(name=name, error=error):
                    self.assertEqual(give_up(name, error),
                                     ["price started at 0", "CancelledError at 50", "price stopped at 550"])

    def test_before_it_begins_it_changes_nothing(self):
        self.assertEqual(give_up("order", None, at_ms=None), ["CancelledError at 0"])

    def test_during_a_change_it_waits_and_goes_by_how_the_change_ends(self):
        charge = ["charge started at 0", "charge stopped at 550"]
        self.assertEqual(give_up("order", asyncio.CancelledError), [*charge, "CancelledError at 550"])
        self.assertEqual(give_up("order", OSError), [*charge, "CallFailed at 550"])
        self.assertEqual(give_up("order", None), [*charge, "order started at 550", "200 at 650"])


unittest.main()
