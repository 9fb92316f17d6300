#!/usr/bin/env python3
# Runs emitted handlers whose services fail in unusual ways.
import asyncio
import unittest

from program import compile_source
from self_canceling import recover_from_a_task_group

SOURCE = """
things wallets
service ads.pick(id: int) -> int takes 5ms otherwise 0
service price.of(id: int) -> int takes 5ms
service wallet.charge(id: int) -> int takes 5ms changes wallets
handler ad(id: int) { return ads.pick(id) }
handler price(id: int) { return price.of(id) }
handler buy(id: int) { return wallet.charge(id) }
"""

emitted = compile_source(SOURCE)


def handle(name, service):
    services = dict.fromkeys(["ads.pick", "price.of", "wallet.charge"], service)
    return getattr(emitted, f"handle_{name}")(services, {"id": 1})


async def lose_a_shared_fetch(_id):
    await recover_from_a_task_group()
    fetch = asyncio.create_task(asyncio.sleep(1))
    fetch.cancel()
    return await fetch


class Failures(unittest.TestCase):
    def test_a_lost_fetch_falls_back_after_a_failed_task_group(self):
        self.assertEqual(asyncio.run(handle("ad", lose_a_shared_fetch)), 0)

    def test_without_a_fallback_it_is_a_failed_read_or_change(self):
        for name in ("price", "buy"):
            with self.subTest(name):
                with self.assertRaises(emitted.CallFailed) as caught:
                    asyncio.run(handle(name, lose_a_shared_fetch))
                self.assertIsInstance(caught.exception.__cause__, asyncio.CancelledError)

    def test_a_generator_exit_from_something_that_a_service_awaits_is_a_failure(self):
        async def service(_id):
            fetch = asyncio.get_running_loop().create_future()
            asyncio.get_running_loop().call_soon(fetch.set_exception, GeneratorExit())
            await fetch

        self.assertEqual(asyncio.run(handle("ad", service)), 0)
        for name in ("price", "buy"):
            with self.subTest(name), self.assertRaises(emitted.CallFailed):
                asyncio.run(handle(name, service))

    def test_a_service_can_still_end_the_program(self):
        for error in (KeyboardInterrupt, SystemExit):
            async def service(_id):
                raise error()

            for name in ("ad", "price", "buy"):
                with self.subTest(name), self.assertRaises(error):
                    asyncio.run(handle(name, service))


unittest.main()
