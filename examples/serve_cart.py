import asyncio

import cart


async def price(id):
    return 85_000


async def count(id):
    return 4


async def add(member, id):
    print(f"Member {member} has added product {id}.")


services = {"catalog.price": price, "stock.count": count, "cart.add": add}
print(asyncio.run(cart.handle_add_to_cart(services, {"member": 1, "id": 7})))
