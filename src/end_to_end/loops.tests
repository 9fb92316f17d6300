// Runs the commands on handlers that have loops.
import server/scenarios { CommandResult, run_command }
import ../main { one_line, with_source }

const too_many_rounds = """
  service price.of(id: int) -> int takes 20ms
  handler page(shops: [[int]]) \{
    total = 0
    for shop in first 11 of shops \{
      for id in first 10 of shop \{ total = total + price.of(id) }
    }
    return total
  }
  """

test "nested loops may not multiply to more than 100" with scenarios {
  with_source(too_many_rounds, () => {
    stderr = "in:5:5: nested loops may have 100 rounds in all, but these have 110\n"
    expect run_command("check in") == CommandResult { exit_code: 1, stderr }
  })
}

const running_total = """
  service price.of(id: int) -> int takes 20ms
  service rates.tax(zone: int) -> int takes 30ms
  handler page(zone: int) \{
    total = 0
    cards = []
    for id in first 3 of [4, 5, 6, 7] \{
      total = total + price.of(id) + rates.tax(zone)
      cards = cards + [\{ id, total }]
    }
    return cards
  }
  """

test "a running total holds back no read, and one that's the same in each round is made once"
    with scenarios {
  with_source(running_total, () => {
    result = run_command("trace in --set zone=1 --set price.of=900 --set rates.tax=100")
    expect result.stdout == """
      page(zone: 1)

      Sequential: 150 ms
          0   20  ####..........................  price.of(4)
         20   50  ....######....................  rates.tax(1)
         50   70  ..........####................  price.of(5)
         70  100  ..............######..........  rates.tax(1)
        100  120  ....................####......  price.of(6)
        120  150  ........................######  rates.tax(1)

      Concurrent: 30 ms
        0  20  ####..........................  price.of(4)
        0  30  ######........................  rates.tax(1)
        0  20  ####..........................  price.of(5)
        0  20  ####..........................  price.of(6)

      Both return [\{"id": 4, "total": 1000}, \{"id": 5, "total": 2000}, \{"id": 6, "total": 3000}]

      """
  })
}

const collecting = """
  service catalog.product(id: int) -> \{ name: text, listed: bool } takes 40ms
  handler page(skip: int) \{
    found = []
    before = []
    for id in first 3 of [1, 2, 3] \{
      before = found
      product = catalog.product(id)
      if product.listed and id != skip \{ found = found + [\{ id, product }] }
    }
    return \{ before, found }
  }
  """

test "adding to a list leaves its earlier value as it was" with scenarios {
  with_source(collecting, () => {
    page = one_line(`
      "page": {
        "before": [{"id": 1, "product": {"listed": true, "name": "kopi"}}],
        "found": [
          {"id": 1, "product": {"listed": true, "name": "kopi"}},
          {"id": 3, "product": {"listed": true, "name": "kopi"}}
        ]
      }
      `)
    settings = "--set skip=2 --set catalog.product.name=kopi --set catalog.product.listed=true"
    traced = run_command("trace in --json {settings}").stdout
    expect traced.contains(`"elapsed_ms": 40, ` + page)
    expect traced.contains(`"elapsed_ms": 120, ` + page)
  })
}

const cart_rows = """
  service cart.items(member: int) -> [\{ id: int, count: int }] takes 15ms
  service catalog.product(id: int) -> \{ name: text, shop: int } takes 40ms
  service shops.name(id: int) -> text takes 35ms
  handler cart(member: int) \{
    rows = []
    for item in first 20 of cart.items(member) \{
      product = catalog.product(item.id)
      rows = rows + [\{ name: product.name, shop: shops.name(product.shop), count: item.count }]
    }
    return rows
  }
  """

test "a cart's rows take as long as one of them" with scenarios {
  with_source(cart_rows, () => {
    result = run_command("compare in --runs 20 --jitter 0 --failures 0 --set size(cart.items)=12")
    expect result.stdout == """
      cart: both versions agreed in 20 runs, on 20 pages and 0 failures.

                       sequential  concurrent  speedup
      median               915 ms       90 ms    10.2x
      95th percentile      915 ms       90 ms    10.2x
      slowest              915 ms       90 ms    10.2x
      calls per page         25.0        25.0

      """
  })
}

const checkout = """
  things stock
  service stock.count(id: int) -> int takes 20ms reads stock
  service stock.reserve(id: int) takes 40ms changes stock
  handler buy() \{
    items = [4, 5, 6]
    for id in first 100 of items \{
      if stock.count(id) < 1 \{ return \{ status: 409 } }
    }
    for id in first 100 of items \{ stock.reserve(id) }
    return \{ status: 200 }
  }
  """

test "a checkout checks every item at once, and then reserves one at a time" with scenarios {
  with_source(checkout, () => {
    result = run_command("trace in --set stock.count=2")
    expect result.stdout == """
      buy()

      Sequential: 180 ms
          0   20  ###...........................  stock.count(4)
         20   40  ...###........................  stock.count(5)
         40   60  ......####....................  stock.count(6)
         60  100  ..........######..............  stock.reserve(4)
        100  140  ................#######.......  stock.reserve(5)
        140  180  .......................#######  stock.reserve(6)

      Concurrent: 140 ms
          0   20  ###...........................  stock.count(4)
          0   20  ###...........................  stock.count(5)
          0   20  ###...........................  stock.count(6)
         20   60  ...#######....................  stock.reserve(4)
         60  100  ..........######..............  stock.reserve(5)
        100  140  ................#######.......  stock.reserve(6)

      Both return \{"status": 200}

      """
  })
}

const counted_views = """
  things views
  service cart.items(member: int) -> [int] takes 15ms
  service price.of(id: int) -> int takes 20ms
  service rates.tax(member: int) -> int takes 30ms
  service views.count(id: int) takes 10ms changes views
  handler page(member: int) \{
    total = 0
    for id in first 2 of cart.items(member) \{
      total = total + price.of(id) + rates.tax(member)
      views.count(id)
    }
    return total
  }
  """

test "plan lists each call once for each round" with scenarios {
  with_source(counted_views, () => {
    result = run_command("plan in")
    expect result.stdout == """
      page: 7 calls, 6 after merging

      #  line  call            takes  conditions from  waits for
      1     8  cart.items      15 ms                   nothing
      2     9  price.of[1]     20 ms  1                data from 1
      3     9  rates.tax[1]    30 ms  1                nothing
      4    10  views.count[1]  10 ms  1                all earlier calls, as it changes views
      5     9  price.of[2]     20 ms  1                data from 1
      6     9  rates.tax[2]           1                (merged with 3)
      7    10  views.count[2]  10 ms  1                all earlier calls, as it changes views

      Slowest chain: 55 ms, where the same branches take 135 ms in sequence
      1  cart.items       0  to  15 ms
      2  price.of[1]     15  to  35 ms
      4  views.count[1]  35  to  45 ms
      7  views.count[2]  45  to  55 ms

      """
  })
}

const empty_cart = """
  service cart.items(member: int) -> [int] takes 15ms
  service price.of(id: int) -> int takes 20ms
  service rates.tax(member: int) -> int takes 30ms
  service members.discount(member: int) -> int takes 10ms never guessed
  service members.name(member: int) -> text takes 45ms
  handler page(member: int) \{
    total = 0
    for id in first 50 of cart.items(member) \{
      total = total + price.of(id) + rates.tax(member) - members.discount(member)
    }
    return \{ total, name: members.name(member) }
  }
  """

test "a loop with no rounds cancels its guess, and makes no other call" with scenarios {
  with_source(empty_cart, () => {
    result = run_command("trace in --set member=3 --set size(cart.items)=0 --set members.name=Sari")
    expect result.stdout == """
      page(member: 3)

      Sequential: 60 ms
         0  15  #######.......................  cart.items(3)
        15  60  .......#######################  members.name(3)

      Concurrent: 45 ms
        0  15  #######.......................  cart.items(3)
        0  15  #######.......................  rates.tax(3) (not needed, canceled)
        0  45  ######################........  members.name(3)

      Both return \{"name": "Sari", "total": 0}

      """
  })
}

test "compare counts a line as reached if any round reached it" with scenarios {
  with_source(empty_cart, () => {
    expect not run_command("compare in --runs 9 --set size(cart.items)=1").stdout.contains("no run")
    expect run_command("compare in --runs 9 --set size(cart.items)=0").stdout
      .contains("Lines with a call that no run reached: 9.")
  })
}

const nested_failures = """
  service ads.pick(id: int) -> int takes 10ms
  service price.of(id: int) -> int takes 40ms
  handler page() \{
    for shop in first 2 of [[1, 2], [3]] \{
      for id in first 2 of shop \{
        if id == 3 \{ ads.pick(id) }
        if id >= 2 \{ price.of(id) }
      }
    }
    return 0
  }
  """

test "the earliest round's failure is reported, whatever the lines" with scenarios {
  with_source(nested_failures, () => {
    result = run_command("trace in --fail ads.pick --fail price.of")
    expect result.stdout == """
      page()

      Sequential: 40 ms
        0  40  ##############################  price.of(2) (failed)

      Concurrent: 40 ms
        0  40  ##############################  price.of(2) (failed)
        0  10  #######.......................  ads.pick(3) (not needed, failed)
        0  40  ##############################  price.of(3) (not needed, failed)

      Both report that price.of failed on line 7, round 1.2.

      """
  })
}

test "nested rounds are a list in JSON, and joined by dots in a plan" with scenarios {
  with_source(nested_failures, () => {
    failure = `"failure": {"line": 7, "round": [1, 2], "service": "price.of"}`
    expect run_command("trace in --json --fail price.of").stdout.count(failure) == 2
    expect run_command("plan in").stdout.contains("4     7  price.of[1.2]  40 ms")
  })
}

const optional_checks = """
  things stock
  service cart.first(member: int) -> int takes 15ms
  service stock.count(id: int) -> int takes 20ms reads stock
  service stock.hold(member: int) takes 35ms changes stock
  handler buy(member: int, checks: bool) \{
    id = cart.first(member)
    if checks \{
      for item in first 2 of [id, id + 1] \{
        if stock.count(item) < 1 \{ return 409 }
      }
    }
    stock.hold(member)
    return 200
  }
  """

test "a loop in a branch checks every item at once too, though a change follows the branch"
    with scenarios {
  with_source(optional_checks, () => {
    result = run_command(
      "trace in --set member=3 --set checks=true --set stock.count=2 --set cart.first=4"
    )
    expect result.stdout == """
      buy(member: 3, checks: true)

      Sequential: 90 ms
         0  15  #####.........................  cart.first(3)
        15  35  .....######...................  stock.count(4)
        35  55  ...........#######............  stock.count(5)
        55  90  ..................############  stock.hold(3)

      Concurrent: 70 ms
         0  15  #####.........................  cart.first(3)
        15  35  .....######...................  stock.count(4)
        15  35  .....######...................  stock.count(5)
        35  70  ...........############.......  stock.hold(3)

      Both return 200

      """
  })
}
