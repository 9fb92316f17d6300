#!/usr/bin/env python3
# Runs an emitted handler whose guess turns out wrong, on a simulated clock.
import asyncio
import unittest

from made_up_time import clock, loop
from program import compile_source

SOURCE = """
service cache.has(id: int) -> bool takes 5ms
service search.similar(id: int) -> int takes 200ms
service price.of(id: int) -> int takes 10ms
handler page(id: int) {
  similar = 0
  if not cache.has(id) { similar = search.similar(id) }
  return { similar, price: price.of(id) }
}
"""

emitted = compile_source(SOURCE)


def service(delay_ms, reply, connection=None):
    async def call(_id):
        async with connection or asyncio.Lock():
            await clock.sleep(delay_ms)
        return reply

    return call


class WrongGuess(unittest.TestCase):
    def setUp(self):
        clock.now_ms = 0

    def serve(self, search, connection=None, pages=1):
        """Serves pages that hit the cache, all at once, and returns when the last was ready."""
        services = {"cache.has": service(5, True, connection), "search.similar": search,
                    "price.of": service(10, 900, connection)}

        async def run():
            handlers = [emitted.handle_page(services, {"id": id}) for id in range(pages)]
            self.assertEqual(await asyncio.gather(*handlers), [{"similar": 0, "price": 900}] * pages)
            ready_ms = clock.now_ms
            await clock.sleep(1000)
            self.assertEqual(asyncio.all_tasks(), {asyncio.current_task()})
            return ready_ms

        return loop.run_until_complete(run())

    def test_it_gives_up_a_connection_that_a_needed_call_is_waiting_for(self):
        for pages in (1, 3):
            self.setUp()
            connection = asyncio.Lock()
            self.assertEqual(self.serve(service(200, 1, connection), connection, pages), 15 * pages)

    def test_it_is_canceled_just_once_and_may_stop_slowly_or_fail(self):
        log = []

        async def search(_id):
            try:
                await clock.sleep(200)
            finally:
                log.append(clock.now_ms)
                await clock.sleep(50)
                log.append(clock.now_ms)
                raise OSError("lost the connection")

        self.assertEqual(self.serve(search), 10)
        self.assertEqual(log, [5, 55])

    def test_a_reply_at_the_very_moment_counts_as_arrived(self):
        log = []

        async def search(_id):
            await clock.sleep(5)
            log.append("arrived")
            return 1

        self.assertEqual(self.serve(search), 10)
        self.assertEqual(log, ["arrived"])


unittest.main()
