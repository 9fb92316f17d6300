# Runs the compiled buy_now handler on stand-in services. First make pages.py, with
# `tmp/main compile examples/marketplace.page > examples/pages.py`.
import asyncio

import pages


def service(delay_ms, reply=None):
    async def call(*_arguments):
        await asyncio.sleep(delay_ms / 1000)
        return reply

    return call


KOPI = {"name": "Kopi Gayo", "shop": 3, "category": 9, "listed": True, "flash_sale": False}
SERVICES = {
    "catalog.product": service(40, KOPI),
    "shops.profile": service(35, {"name": "Toko Sari", "city": "Medan"}),
    "members.profile": service(30, {"city": "Bandung", "tier": "gold"}),
    "shipping.quote": service(80, {"courier": "kilat", "fee": 12_000}),
    "pricing.regular": service(25, 85_000),
    "stock.count": service(20, 4),
    "stock.reserve": service(45),
    "wallet.balance": service(40, 250_000),
    "wallet.charge": service(110),
    "orders.create": service(70, 1212),
}

print(asyncio.run(pages.handle_buy_now(SERVICES, {"member": 1, "id": 7})))
