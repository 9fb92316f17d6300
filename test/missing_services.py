#!/usr/bin/env python3
# Runs emitted handlers with services that are left out or misspelled.
import asyncio
import collections
import unittest

from program import compile_source

SOURCE = """
things wallets, orders
service wallet.charge(id: int) takes 10ms changes wallets
service wallet.refund(id: int) takes 10ms changes wallets
service orders.create(id: int) -> int takes 10ms changes orders
service ads.pick(id: int) -> int takes 10ms otherwise 0

handler buy(id: int) {
  wallet.charge(id)
  return orders.create(id)
}

handler ad(id: int) { return ads.pick(id) }

handler refund(id: int) {
  if false { wallet.refund(ads.pick(id) + ads.pick(1)) }
  for other in first 2 of [] { wallet.charge(id) }
  return 0
}

handler empty(id: int) { return id }
"""

emitted = compile_source(SOURCE)


def serve(name, services, id=7):
    return asyncio.run(getattr(emitted, f"handle_{name}")(services, {"id": id}))


class MissingServices(unittest.TestCase):
    def setUp(self):
        self.calls = []

    async def service(self, id):
        self.calls.append(id)
        return id

    def test_nothing_is_charged_if_a_later_service_is_misspelled(self):
        with self.assertRaisesRegex(KeyError, "^'missing services: orders.create'$"):
            serve("buy", {"wallet.charge": self.service, "order.create": self.service})
        self.assertEqual(self.calls, [])

    def test_a_fallback_does_not_hide_a_misspelled_service(self):
        with self.assertRaisesRegex(KeyError, "^'missing services: ads.pick'$"):
            serve("ad", {"ads.pikc": self.service})

    def test_each_is_named_once_even_if_no_run_reaches_it(self):
        with self.assertRaisesRegex(KeyError, "^'missing services: ads.pick, wallet.refund, wallet.charge'$"):
            serve("refund", {})

    def test_a_bad_input_is_reported_first(self):
        with self.assertRaises(TypeError):
            serve("buy", {}, id="7")

    def test_a_service_that_is_never_called_need_not_be_given(self):
        self.assertEqual(serve("ad", {"ads.pick": self.service}), 7)
        self.assertEqual(serve("empty", {}), 7)

    def test_a_mapping_may_supply_services_on_demand(self):
        services = collections.defaultdict(lambda: self.service)
        self.assertEqual(serve("buy", services), 7)
        self.assertEqual(list(services), ["wallet.charge", "orders.create"])

    def test_a_service_that_is_taken_away_during_a_page_is_still_called(self):
        async def charge(id):
            services.clear()

        services = {"wallet.charge": charge, "orders.create": self.service}
        self.assertEqual(serve("buy", services), 7)

    def test_a_service_that_raises_key_error_has_failed(self):
        async def lose_key(id):
            raise KeyError(id)

        self.assertEqual(serve("ad", {"ads.pick": lose_key}), 0)
        with self.assertRaisesRegex(emitted.CallFailed, "^orders.create failed on line 10$"):
            serve("buy", {"wallet.charge": self.service, "orders.create": lose_key})


unittest.main()
