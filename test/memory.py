#!/usr/bin/env python3
# Checks that emitted code keeps nothing of a page that's over, whatever becomes of its event loop.
import asyncio
import collections
import gc
import pathlib
import shutil
import unittest

from random_handlers import serentak

shutil.copy(pathlib.Path(__file__).parent.parent / "examples/marketplace.page", "in")
example = {}
exec(serentak("compile"), example)


def run_on_new_loop(handler):
    loop = asyncio.new_event_loop()
    loop.set_exception_handler(lambda *_: None)  # It would log each read that never stops.
    try:
        return loop.run_until_complete(handler)
    finally:
        loop.close()


class Memory(unittest.TestCase):
    def test_it_stays_level_with_one_loop_for_each_page(self):
        async def product(id):
            await asyncio.sleep(0)
            return {"name": "Kopi", "shop": 3, "category": 9, "listed": False, "flash_sale": False}

        async def stops_at_once(*_):
            await asyncio.sleep(1)

        async def stops_slowly(*_):
            try:
                await asyncio.sleep(1)
            except asyncio.CancelledError:
                await asyncio.sleep(1)

        def objects_after_pages(read):
            services = collections.defaultdict(lambda: read, {"catalog.product": product})
            for _ in range(500):
                page = run_on_new_loop(example["handle_product_page"](services, {"member": 1, "id": 7}))
                self.assertEqual(page, {"status": 404})
            gc.collect()
            return len(gc.get_objects())

        for read in (stops_at_once, stops_slowly):
            with self.subTest(read.__name__):
                before = objects_after_pages(read)
                self.assertLess(objects_after_pages(read) - before, 100)


unittest.main()
