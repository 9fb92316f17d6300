#!/usr/bin/env python3
# Runs emitted code as a user would, with services that misbehave in ways that made-up ones don't.
import asyncio
import faulthandler
import gc
import unittest
import weakref

from program import compile_source

SOURCE = r"""
things cart
service product(id: int) -> { name: text, tags: [int], sale: bool, more: opaque } takes 10ms
service slow() -> int takes 10ms
service add(id: int) takes 10ms changes cart
service value() -> int takes 10ms

handler page(id: int) {
  product = product(id)
  if product.sale { slow() }
  add(id)
  return product
}

handler class(page: text, None: int) {
  lambda = "\"\\\né' {" + page
  return { def: lambda, inputs: value() + None }
}

handler shops(shops: [[int]]) {
  for shop in first 2 of shops {
    for id in first 2 of shop { add(id) }
  }
  return 0
}
"""
PRODUCT = {"name": "kopi", "tags": [1], "sale": False, "more": 4.5}

emitted = compile_source(SOURCE)


async def settle():
    """Lets the calls that were canceled run, which is enough for those that stop at once."""
    await asyncio.sleep(0)


class Runtime(unittest.IsolatedAsyncioTestCase):
    def services(self, reply):
        self.log = []

        async def product(id):
            await asyncio.sleep(0)
            if isinstance(reply, Exception):
                raise reply
            return reply

        async def slow():
            try:
                await asyncio.Event().wait()
            finally:
                self.log.append("slow canceled")

        async def add(id):
            self.log.append(f"add {id}")

        return {"product": product, "slow": slow, "add": add}

    async def asyncTearDown(self):
        self.assertEqual(asyncio.all_tasks(), {asyncio.current_task()})

    async def test_a_wrong_guess_is_canceled_and_undeclared_fields_are_dropped(self):
        page = await emitted.handle_page(self.services({**PRODUCT, "cost": 1}), {"id": 7})
        self.assertEqual(page, PRODUCT)
        await settle()
        self.assertEqual(self.log, ["slow canceled", "add 7"])

    def slow_to_stop(self, reply):
        """Returns services whose `slow` goes on after it's canceled, until `may_stop` is set."""
        self.may_stop = asyncio.Event()

        async def slow():
            try:
                await asyncio.Event().wait()
            except asyncio.CancelledError:
                self.log.append("slow canceled")
                await self.may_stop.wait()
                raise OSError("lost the connection")

        return {**self.services(reply), "slow": slow}

    async def test_a_page_does_not_wait_for_a_wrong_guess_to_stop(self):
        page = await asyncio.wait_for(emitted.handle_page(self.slow_to_stop(PRODUCT), {"id": 7}), 5)
        self.assertEqual(page, PRODUCT)
        await settle()
        self.assertEqual(self.log, ["slow canceled", "add 7"])
        self.may_stop.set()
        await settle()

    async def test_a_failure_does_not_wait_for_a_later_read_to_stop(self):
        with self.assertRaises(emitted.CallFailed):
            await asyncio.wait_for(emitted.handle_page(self.slow_to_stop(None), {"id": 7}), 5)
        self.may_stop.set()
        await settle()

    async def test_a_read_that_is_stopping_is_kept_until_it_has_stopped(self):
        await emitted.handle_page(self.slow_to_stop(PRODUCT), {"id": 7})
        await settle()
        self.may_stop = None  # Nothing outside the emitted module leads to the task now.
        gc.collect()
        [stopping] = asyncio.all_tasks() - {asyncio.current_task()}
        stopping.cancel()
        await asyncio.wait([stopping])
        stopping = weakref.ref(stopping)
        gc.collect()
        self.assertIsNone(stopping())

    async def test_a_failure_has_its_line_and_its_cause(self):
        error = OSError("down")
        with self.assertRaisesRegex(emitted.CallFailed, "^product failed on line 9$") as caught:
            await emitted.handle_page(self.services(error), {"id": 7})
        self.assertIs(caught.exception.__cause__, error)
        self.assertEqual(caught.exception.round, [])
        await settle()
        self.assertEqual(self.log, ["slow canceled"])

    async def test_a_failure_in_a_loop_has_its_round(self):
        added = []

        async def add(id):
            added.append(id)
            if id == 4:
                raise OSError("down")

        with self.assertRaisesRegex(emitted.CallFailed, "^add failed on line 22, round 2.1$") as caught:
            await emitted.handle_shops({"add": add}, {"shops": [[1, 2, 3], (4, 5)]})
        self.assertEqual((caught.exception.round, added), ([2, 1], [1, 2, 4]))

    async def test_a_call_whose_shared_work_is_canceled_by_another_page_is_a_failure(self):
        fetch = asyncio.get_running_loop().create_future()

        async def slow():
            return await fetch

        # The first page cancels its wrong guess, and with it the fetch that the second one needs.
        first, second = await asyncio.gather(
            *(emitted.handle_page({**self.services({**PRODUCT, "sale": sale}), "slow": slow},
                                  {"id": 7})
              for sale in (False, True)),
            return_exceptions=True)
        self.assertEqual(first, PRODUCT)
        self.assertIsInstance(second, emitted.CallFailed)
        self.assertEqual(str(second), "slow failed on line 10")

    async def test_a_reply_of_the_wrong_type_is_a_failure(self):
        wrong = [{"sale": 0}, {"tags": [True]}, {"tags": "1"}, {"name": None}]
        for reply in [None, {}] + [{**PRODUCT, **change} for change in wrong]:
            with self.assertRaises(emitted.CallFailed):
                await emitted.handle_page(self.services(reply), {"id": 7})
            await settle()
            self.assertEqual(self.log, ["slow canceled"])

    async def test_a_wrong_input_starts_nothing(self):
        with self.assertRaises(TypeError):
            await emitted.handle_page(self.services(PRODUCT), {"id": "7"})
        await settle()
        self.assertEqual(self.log, [])

    async def test_pages_that_run_at_once_share_nothing(self):
        services = self.services(PRODUCT)
        await asyncio.gather(*(emitted.handle_page(services, {"id": id}) for id in range(20)))
        await settle()
        expected = [f"add {id}" for id in range(20)] + ["slow canceled"] * 20
        self.assertCountEqual(self.log, expected)

    async def test_names_and_texts_that_mean_something_to_python(self):
        async def value():
            return 1

        page = await emitted.handle_class({"value": value}, {"page": "!", "None": 2})
        self.assertEqual(page, {"def": "\"\\\né' {!", "inputs": 3})


# These tests take under a second, unless a handler waits forever.
faulthandler.dump_traceback_later(30, exit=True)
unittest.main()
