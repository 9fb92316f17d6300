things stock, carts

service catalog.price(id: int) -> int   takes 40ms
service stock.count(id: int) -> int     takes 20ms  reads stock
service cart.add(member: int, id: int)  takes 30ms  changes carts

handler add_to_cart(member: int, id: int) {
  price = catalog.price(id)
  if stock.count(id) == 0 {
    return { status: 409 }
  }

  cart.add(member, id)
  return { status: 200, price }
}
