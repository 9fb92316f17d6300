#!/usr/bin/env python3
# Checks that emitted code keeps nothing of a page that's over, whatever becomes of its event loop.
import asyncio
import collections
import concurrent.futures
import functools
import gc
import pathlib
import random
import unittest
import weakref

from program import compile_source
from random_handlers import LIST_SERVICES, make_up, make_up_inputs, with_fallbacks, write_handlers

HANDLERS = 300

example = compile_source((pathlib.Path(__file__).parent.parent / "examples/marketplace.page").read_text())
handlers = write_handlers(random.Random(3), with_fallbacks(random.Random(3), LIST_SERVICES), HANDLERS,
                          has_loops=True)


def run_on_new_loop(handler):
    loop = asyncio.new_event_loop()
    loop.set_exception_handler(lambda *_: None)  # It would log each read that never stops.
    try:
        return loop.run_until_complete(handler)
    finally:
        loop.close()


async def take_turns(count):
    for _ in range(count):
        await asyncio.sleep(0)


class Opaque:
    pass


class Worker:
    """Serves random pages, which may fail or be given up. It refers only weakly to what they use."""

    def __init__(self):
        self.remains = weakref.WeakSet()  # The tasks of calls, and an opaque input of each page.
        self.holds = weakref.WeakSet()  # Each keeps a canceled read from stopping until it's set.
        self.cleanups_begun = self.cleanups_done = 0

    async def call(self, rng, service, *_):
        self.remains.add(asyncio.current_task())
        try:
            await take_turns(rng.randrange(20))
        except asyncio.CancelledError:
            if not service.changes and rng.random() < 0.5:
                await self.clean_up()
            if rng.random() < 0.5:
                raise
        if rng.random() < 0.1:
            raise OSError("down")
        return make_up(rng, service.reply)

    async def clean_up(self):
        hold = asyncio.Event()
        self.holds.add(hold)
        self.cleanups_begun += 1
        await hold.wait()
        self.cleanups_done += 1

    async def serve(self, number):
        rng = random.Random(number)
        inputs = make_up_inputs(rng)
        inputs["o"] = Opaque()
        self.remains.add(inputs["o"])
        services = {service.name: functools.partial(self.call, rng, service) for service in LIST_SERVICES}
        handler = asyncio.create_task(handlers[number].emitted(services, inputs))
        if rng.random() < 0.3:
            await take_turns(rng.randrange(30))
            handler.cancel()
        await asyncio.wait([handler])


class Memory(unittest.TestCase):
    def test_it_stays_level_with_one_loop_for_each_page(self):
        async def product(id):
            await asyncio.sleep(0)
            return {"name": "Kopi", "shop": 3, "category": 9, "listed": False, "flash_sale": False}

        async def stops_at_once(*_):
            await asyncio.sleep(1)

        async def stops_slowly(*_):
            try:
                await asyncio.sleep(1)
            except asyncio.CancelledError:
                await asyncio.sleep(1)

        def objects_after_pages(read):
            services = collections.defaultdict(lambda: read, {"catalog.product": product})
            for _ in range(500):
                page = run_on_new_loop(example.handle_product_page(services, {"member": 1, "id": 7}))
                self.assertEqual(page, {"status": 404})
            gc.collect()
            return len(gc.get_objects())

        for read in (stops_at_once, stops_slowly):
            with self.subTest(read.__name__):
                before = objects_after_pages(read)
                self.assertLess(objects_after_pages(read) - before, 100)

    def test_nothing_is_left_of_random_pages_once_their_loops_are_closed(self):
        worker = Worker()
        with concurrent.futures.ThreadPoolExecutor(4) as threads:
            list(threads.map(lambda number: run_on_new_loop(worker.serve(number)), range(HANDLERS)))
        gc.collect()
        self.assertGreater(worker.cleanups_begun, 50)
        self.assertEqual(len(worker.remains), 0)

    def test_on_a_loop_that_lives_on_each_read_cleans_up_and_then_nothing_is_left(self):
        async def serve_all():
            worker = Worker()
            await asyncio.gather(*map(worker.serve, range(HANDLERS)))
            await take_turns(5)
            gc.collect()
            while worker.holds:
                worker.holds.pop().set()
            await take_turns(5)
            gc.collect()
            self.assertGreater(worker.cleanups_begun, 50)
            self.assertEqual(worker.cleanups_done, worker.cleanups_begun)
            self.assertEqual(len(worker.remains), 0)

        run_on_new_loop(serve_all())


unittest.main()
