# A marketplace's product page, cart and checkout. Prices are in whole rupiah.

things products, shops, prices, stock, reviews, members, history, vouchers, carts, orders, wallets

type Product = { name: text, shop: int, category: int, listed: bool, flash_sale: bool }
type Shop = { name: text, city: text }
type Member = { city: text, tier: text }
type Quote = { courier: text, fee: int }
type Item = { id: int, count: int }

service catalog.product(id: int) -> Product            takes 40ms  reads products
service catalog.similar(category: int) -> [int]        takes 120ms reads products
service shops.profile(id: int) -> Shop                 takes 35ms  reads shops
service members.profile(id: int) -> Member             takes 30ms  reads members
service pricing.regular(id: int) -> int                takes 25ms  reads prices
service pricing.flash(id: int) -> int                  takes 60ms  reads prices
service stock.count(id: int) -> int                    takes 20ms  reads stock
service stock.reserve(id: int, count: int)             takes 45ms  changes stock
service reviews.latest(id: int) -> [opaque]            takes 90ms  reads reviews
service shipping.quote(from: text, to: text) -> Quote  takes 80ms
service vouchers.best(member: int, price: int) -> int  takes 50ms  reads vouchers
service history.add(member: int, id: int)              takes 15ms  changes history
service history.recent(member: int) -> [int]           takes 20ms  reads history
service cart.size(member: int) -> int                  takes 15ms  reads carts
service cart.items(member: int) -> [Item]              takes 15ms  reads carts
service wallet.balance(member: int) -> int             takes 40ms  reads wallets
service wallet.charge(member: int, amount: int)        takes 110ms changes wallets
service orders.create(member: int, id: int) -> int     takes 70ms  changes orders

handler product_page(member: int, id: int) {
  product = catalog.product(id)
  if not product.listed {
    return { status: 404 }
  }

  shop = shops.profile(product.shop)
  if product.flash_sale {
    price = pricing.flash(id)
  } else {
    price = pricing.regular(id)
  }

  if members.profile(member).tier == "gold" {
    price = price - vouchers.best(member, price)
  }

  in_stock = stock.count(id) > 0
  reviews = reviews.latest(id)
  similar = catalog.similar(product.category)
  shipping = shipping.quote(shops.profile(product.shop).city, members.profile(member).city)
  history.add(member, id)

  return {
    status: 200, name: product.name, shop: shop.name, price, in_stock, reviews, similar, shipping,
    recent: history.recent(member), cart: cart.size(member),
  }
}

handler cart_page(member: int) {
  items = cart.items(member)
  if size(items) > 20 {
    return { status: 413, reason: "Keranjang terlalu penuh" }
  }

  rows = []
  total = 0
  for item in first 20 of items {
    product = catalog.product(item.id)
    price = pricing.regular(item.id) * item.count
    total = total + price
    rows = rows + [{
      name: product.name, shop: shops.profile(product.shop).name, count: item.count, price,
      in_stock: stock.count(item.id) >= item.count,
    }]
  }

  return { status: 200, rows, total, discount: vouchers.best(member, total) }
}

handler buy_now(member: int, id: int) {
  product = catalog.product(id)
  shipping = shipping.quote(shops.profile(product.shop).city, members.profile(member).city)
  total = pricing.regular(id) + shipping.fee
  if stock.count(id) < 1 {
    return { status: 409, reason: "Stok habis" }
  }

  if wallet.balance(member) < total {
    return { status: 402, reason: "Saldo tidak cukup" }
  }

  stock.reserve(id, 1)
  wallet.charge(member, total)
  order = orders.create(member, id)
  return { status: 200, order, total, left: stock.count(id), balance: wallet.balance(member) }
}
