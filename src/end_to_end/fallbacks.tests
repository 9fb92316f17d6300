// Runs the commands on handlers whose reads have fallbacks.
import server/scenarios { CommandResult, run_command }
import ../main { marketplace, one_line, with_source }

test "check refuses a fallback on a change, or of another type" with scenarios {
  change = """
    things orders
    service orders.create(id: int) -> int takes 70ms changes orders otherwise 0
    handler buy(id: int) \{
      return orders.create(id)
    }
    """
  with_source(change, () => {
    stderr = "in:2:65: a service with `changes` can't have `otherwise`\n"
    expect run_command("check in") == CommandResult { exit_code: 1, stderr }
  })

  other_type = """
    service catalog.similar(id: int) -> [int] takes 120ms otherwise ["none"]
    handler page(id: int) \{
      return catalog.similar(id)
    }
    """
  with_source(other_type, () => {
    stderr = "in:1:66: in the value after `otherwise`, expected a written int\n"
    expect run_command("check in") == CommandResult { exit_code: 1, stderr }
  })
}

const optional_strip = """
  service catalog.name(id: int) -> text takes 40ms otherwise "?"
  service catalog.similar(id: int) -> [int] takes 120ms otherwise []
  handler page(id: int) \{
    return \{ name: catalog.name(id), similar: catalog.similar(id) }
  }
  """

test "a page goes on without an optional read, which is still shown as failed" with scenarios {
  with_source(optional_strip, () => {
    result = run_command("trace in --set id=7 --set catalog.name=kopi --fail catalog.similar")
    expect result.stdout == """
      page(id: 7)

      Sequential: 160 ms
         0   40  #######.......................  catalog.name(7)
        40  160  .......#######################  catalog.similar(7) (failed)

      Concurrent: 120 ms
        0   40  #######.......................  catalog.name(7)
        0  120  ######################........  catalog.similar(7) (failed)

      Both return \{"name": "kopi", "similar": []}

      """
  })
}

const basic_member = """
  service members.profile(id: int) -> \{ tier: text, zone: int } takes 30ms otherwise \{ zone: -1, tier: "basic" }
  service vouchers.best(id: int) -> int takes 100ms
  service shipping.fee(zone: int) -> int takes 20ms never guessed otherwise 0
  handler page(id: int) \{
    member = members.profile(id)
    discount = 0
    if member.tier == "gold" \{ discount = vouchers.best(id) }
    return \{ discount, fee: shipping.fee(member.zone) }
  }
  """

test "a fallback settles a branch and feeds a read, and its call is failed in JSON" with scenarios {
  with_source(basic_member, () => {
    settings = "--set id=3 --set shipping.fee=9000 --fail members.profile"
    expect run_command("trace in --json {settings}").stdout
      == one_line(`
        {"concurrent": {"calls": [
          {"arguments": [3], "end_ms": 30, "failed": true, "service": "members.profile", "start_ms": 0},
          {"arguments": [3], "canceled": true, "end_ms": 30, "service": "vouchers.best", "start_ms": 0},
          {"arguments": [-1], "end_ms": 50, "reply": 9000, "service": "shipping.fee", "start_ms": 30}
        ], "elapsed_ms": 50, "page": {"discount": 0, "fee": 9000}},
        "handler": "page", "inputs": {"id": 3},
        "sequential": {"calls": [
          {"arguments": [3], "end_ms": 30, "failed": true, "service": "members.profile", "start_ms": 0},
          {"arguments": [-1], "end_ms": 50, "reply": 9000, "service": "shipping.fee", "start_ms": 30}
        ], "elapsed_ms": 50, "page": {"discount": 0, "fee": 9000}}}
        `)
        + "\n"
  })
}

const optional_price = """
  things wallets
  service price.of(id: int) -> int takes 40ms otherwise 0
  service wallet.charge(amount: int) takes 10ms changes wallets
  handler buy(id: int) \{
    wallet.charge(price.of(id))
    return 200
  }
  """

test "no change follows a call that fell back" with scenarios {
  with_source(optional_price, () => {
    expect run_command("trace in --set id=7 --fail price.of").stdout == """
      buy(id: 7)

      Sequential: 40 ms
        0  40  ##############################  price.of(7) (failed)

      Concurrent: 40 ms
        0  40  ##############################  price.of(7) (failed)

      Both report that price.of failed on line 5.

      """
  })
}

const ad_after_change = """
  things history, ads
  service catalog.name(id: int) -> text takes 40ms
  service history.add(id: int) takes 15ms changes history
  service ads.pick(id: int) -> int takes 10ms reads ads otherwise 0
  handler page(id: int) \{
    name = catalog.name(id)
    history.add(id)
    otherwise = ads.pick(id)
    return \{ name, otherwise }
  }
  """

test "a read that falls back doesn't stop an earlier change" with scenarios {
  with_source(ad_after_change, () => {
    result = run_command("trace in --set id=7 --set catalog.name=kopi --fail ads.pick")
    expect result.stdout == """
      page(id: 7)

      Sequential: 65 ms
         0  40  ##################............  catalog.name(7)
        40  55  ..................#######.....  history.add(7)
        55  65  .........................#####  ads.pick(7) (failed)

      Concurrent: 55 ms
         0  40  ##################............  catalog.name(7)
         0  10  ####..........................  ads.pick(7) (failed)
        40  55  ..................#######.....  history.add(7)

      Both return \{"name": "kopi", "otherwise": 0}

      """
  })
}

test "the example's product page can do without similar products, once they follow its change"
    with scenarios {
  optional = marketplace.replace("120ms reads products", "120ms reads products otherwise []")
  command = "compare in --handler product_page --runs 20 --failures 0 --fail catalog.similar "
    + "--set catalog.product.listed=true"
  with_source(optional, () => {
    expect run_command(command).stdout.contains("on 0 pages and 20 failures.\n\n")
  })

  (read, change) = ("similar = catalog.similar(product.category)", "history.add(member, id)")
  with_source(optional.replace(read, "").replace(change, "{change} {read}"), () => {
    expect run_command(command).stdout
      .contains("on 20 pages and 0 failures.\n20 of the pages used a fallback.\n")
  })
}

const ad_and_price = """
  service ads.pick(id: int) -> int takes 20ms otherwise 0
  service price.of(id: int) -> int takes 40ms
  handler page(id: int) \{
    ad = ads.pick(id)
    return \{ ad, price: price.of(id) }
  }
  """

test "the earliest failure is reported, even if that call fell back" with scenarios {
  with_source(ad_and_price, () => {
    expect run_command("trace in --set id=7 --fail ads.pick --fail price.of").stdout == """
      page(id: 7)

      Sequential: 60 ms
         0  20  ##########....................  ads.pick(7) (failed)
        20  60  ..........####################  price.of(7) (failed)

      Concurrent: 40 ms
        0  20  ##########....................  ads.pick(7) (failed)
        0  40  ####################..........  price.of(7) (failed)

      Both report that ads.pick failed on line 4.

      """
  })
}

const price_and_ad = """
  service price.of(id: int) -> int takes 40ms
  service ads.pick(id: int) -> int takes 10ms otherwise 0
  handler page(id: int) \{
    price = price.of(id)
    return \{ price, ad: ads.pick(id) }
  }
  """

test "a fallback doesn't save a page from an earlier failure" with scenarios {
  with_source(price_and_ad, () => {
    result = run_command("trace in --set id=7 --fail price.of --fail ads.pick")
    expect result.stdout == """
      page(id: 7)

      Sequential: 40 ms
        0  40  ##############################  price.of(7) (failed)

      Concurrent: 40 ms
        0  40  ##############################  price.of(7) (failed)
        0  10  #######.......................  ads.pick(7) (not needed, failed)

      Both report that price.of failed on line 4.

      """
  })
}

test "compare counts just the pages whose traces show a fallback, and no failure" with scenarios {
  with_source(price_and_ad, () => {
    traces = List.filled_by(40, at => run_command("trace in --failures 30 --seed {at + 1}").stdout)
    count = traces.count(traced => traced.contains("(failed)") and traced.contains("Both return"))
    expect 0 < count < 20
    expect run_command("compare in --runs 40 --failures 30").stdout.lines()[1]
      == "{count} of the pages used a fallback."
    expect run_command("compare in --failures 0 --fail ads.pick").stdout.lines()[1]
      == "1,000 of the pages used a fallback."
  })
}

const optional_scores = """
  service cart.items(member: int) -> [int] takes 15ms
  service reviews.score(id: int) -> int takes 40ms otherwise 0
  handler cart(member: int) \{
    scores = []
    for id in first 20 of cart.items(member) \{
      scores = scores + [reviews.score(id)]
    }
    return scores
  }
  """

test "compare counts a page once, however many of its rounds fell back" with scenarios {
  with_source(optional_scores, () => {
    result = run_command(
      "compare in --runs 20 --jitter 0 --failures 0 --set size(cart.items)=12 --fail reviews.score"
    )
    expect result.stdout == """
      cart: both versions agreed in 20 runs, on 20 pages and 0 failures.
      20 of the pages used a fallback.

                       sequential  concurrent  speedup
      median               495 ms       55 ms     9.0x
      95th percentile      495 ms       55 ms     9.0x
      slowest              495 ms       55 ms     9.0x
      calls per page         13.0        13.0

      """
  })
}

const optional_ad = """
  service flags.ads(id: int) -> bool takes 30ms otherwise true
  service ads.pick(id: int) -> int takes 10ms otherwise 0
  handler page(id: int) \{
    ad = 1
    if flags.ads(id) \{ ad = ads.pick(id) }
    return ad
  }
  """

test "compare doesn't count a failed guess that wasn't needed as a fallback" with scenarios {
  with_source(optional_ad, () => {
    result = run_command(
      "compare in --runs 20 --jitter 0 --failures 0 --set flags.ads=false --fail ads.pick"
    )
    expect result.stdout == """
      page: both versions agreed in 20 runs, on 20 pages and 0 failures.

                       sequential  concurrent  speedup
      median                30 ms       30 ms     1.0x
      95th percentile       30 ms       30 ms     1.0x
      slowest               30 ms       30 ms     1.0x
      calls per page          1.0         2.0

      Lines with a call that no run reached: 5. Try --set or more --runs.

      """
  })
}
