// These tests run the real main on a simulated machine.
import server/scenarios { CommandResult, run_command }

pub const marketplace: Str = embed "../examples/marketplace.page"

// Runs a test's commands on a machine whose file "in" holds the source.
pub fn with_source(source: Str, scene: fn()) {
  scenarios.run(main, autostart: false, files: [("in", source)], scene)
}

// Puts JSON that's written over several lines on one, spaced as `trace --json` prints it.
pub fn one_line(json: Str) -> Text {
  var line = ""
  for written in json.lines() {
    if line.ends_with(",") { line.add(" ") }
    line.add(written.trim())
  }

  line
}

test "check accepts a good file" with scenarios {
  with_source(marketplace, () => {
    expect run_command("check in") == CommandResult { stdout: "No mistakes in 3 handlers.\n" }
  })
}

test "a mistake is reported with its place, and a missing file with its name" with scenarios {
  with_source("things a\nthings b, a", () => {
    expect run_command("check in")
      == CommandResult { exit_code: 1, stderr: "in:2:11: `a` is declared twice\n" }
    expect run_command("check x")
      == CommandResult { exit_code: 2, stderr: "serentak: x: no such file or folder\n" }
  })
}

test "a file from a Windows editor is read like any other" with scenarios {
  with_source("\u{feff}{marketplace.replace("\n", "\r\n")}", () => {
    expect run_command("check in") == CommandResult { stdout: "No mistakes in 3 handlers.\n" }
  })
}

const small = """
  things cart
  service product(id: int) -> \{ price: int, rare: bool } takes 40ms
  service reviews(id: int) -> [text] takes 60ms
  service add(id: int) takes 20ms changes cart
  handler page(id: int) \{
    if product(id).rare \{ add(id) }
    return \{ price: product(id).price, reviews: size(reviews(id)) }
  }
  """

test "compare sums up both versions, and names the calls that it never reached" with scenarios {
  with_source(small, () => {
    expect run_command("compare in --jitter 0 --failures 0 --set product.rare=false").stdout == """
      page: both versions agreed in 1,000 runs, on 1,000 pages and 0 failures.

                       sequential  concurrent  speedup
      median               140 ms       60 ms     2.3x
      95th percentile      140 ms       60 ms     2.3x
      slowest              140 ms       60 ms     2.3x
      calls per page          3.0         2.0

      Lines with a call that no run reached: 6. Try --set or more --runs.

      """
    expect run_command("compare in --runs 50 --fail reviews").stdout
      == "page: both versions agreed in 50 runs, on 0 pages and 50 failures.\n"
  })
}

table BadOption  | arguments: Str          | message: Str {
  handler        | "--handler x"           | "--handler x: there's no such handler"
  service        | "--fail x"              | "--fail x: there's no such service"
  path           | "--set product.x=1"     | "--set product.x: no input or reply has that name"
  number         | "--set id=x"            | "--set id: expected an int"
  truth          | "--set product.rare=1"  | "--set product.rare: expected true or false"
  list           | "--set reviews=1"       | "--set reviews: a list or a record can't be set"
  size_of_none   | "--set size(x)=1"       | "--set size(x): no input or reply has that name"
  size_of_int    | "--set size(id)=1"      | "--set size(id): it isn't a list"
  size_of_record | "--set size(product)=1" | "--set size(product): it isn't a list"
  unclosed       | "--set size(reviews=1"  | "--set size(reviews: no input or reply has that name"
}

test "an option that names nothing, or has the wrong type, is refused" with scenarios {
  with_source(small, () => {
    for option in BadOption.all {
      expect run_command("compare in {option.arguments}")
        == CommandResult { exit_code: 2, stderr: "serentak: {option.message}\n" }
    }
  })
}

const bulk = """
  service cart.get(member: int) -> \{ items: [int], city: text } takes 15ms
  service shipping.bulk(member: int) -> int takes 80ms
  handler page(member: int) \{
    if size(cart.get(member).items) == 12 \{ return shipping.bulk(member) }
    return 0
  }
  """

test "compare reaches a call that takes a long list, once its size is set" with scenarios {
  with_source(bulk, () => {
    expect run_command(
      "compare in --runs 20 --jitter 0 --failures 0 --set size(cart.get.items)=12"
    ).stdout == """
      page: both versions agreed in 20 runs, on 20 pages and 0 failures.

                       sequential  concurrent  speedup
      median                95 ms       80 ms     1.2x
      95th percentile       95 ms       80 ms     1.2x
      slowest               95 ms       80 ms     1.2x
      calls per page          2.0         2.0

      """
  })
}

test "a size is a whole number from 0 to 1,000" with scenarios {
  with_source(bulk, () => {
    stderr = "serentak: --set size(cart.get.items): expected a size from 0 to 1,000\n"
    for size in ["1001", "-1", "1.5", "x", "", "99999999999999999999"] {
      expect run_command("trace in --set size(cart.get.items)={size}")
        == CommandResult { exit_code: 2, stderr }
    }
  })
}

test "a size goes to every list at its path, whatever it holds" with scenarios {
  source = """
    service tags() -> [text] takes 1ms
    handler a(ids: [int], size: int) \{ return [size(ids), size(tags()), size] }
    handler b(ids: [[text]]) \{ return size(ids) }
    """
  with_source(source, () => {
    traced = run_command("trace in --set size(ids)=1000 --set size(tags)=0 --set size=5").stdout
    expect traced.contains("Both return [1000, 0, 5]\n") and traced.ends_with("Both return 1000\n")
  })
}

test "a file with no handler is refused" with scenarios {
  with_source("", () => {
    expect run_command("compare in")
      == CommandResult { exit_code: 1, stderr: "in: there's no handler\n" }
  })
}

test "trace draws both versions on one scale" with scenarios {
  with_source(small, () => {
    result = run_command("trace in --set id=7 --set product.rare=true --set product.price=5")
    expect result.stdout.starts_with("""
      page(id: 7)

      Sequential: 160 ms
          0   40  #######.......................  product(7)
         40   60  .......####...................  add(7)
         60  100  ...........#######............  product(7)
        100  160  ..................############  reviews(7)

      Concurrent: 60 ms
         0  40  #######.......................  product(7)
         0  60  ###########...................  reviews(7)
        40  60  .......####...................  add(7)

      Both return \{"price": 5, "reviews":
      """)
  })
}

test "trace shows a failure, and the calls that it made needless" with scenarios {
  with_source(small, () => {
    expect run_command("trace in --set id=7 --fail product").stdout.ends_with("""
      Concurrent: 40 ms
        0  40  ##############################  product(7) (failed)
        0  40  ##############################  reviews(7) (not needed, canceled)

      Both report that product failed on line 6.

      """)
  })
}

test "trace can print JSON" with scenarios {
  with_source("service a(n: int) takes 5ms handler h(n: int) \{ a(n) return 1 }", () => {
    expect run_command("trace in --json --set n=7").stdout
      == one_line(`
        {"concurrent": {"calls": [
          {"arguments": [7], "end_ms": 5, "reply": null, "service": "a", "start_ms": 0}
        ], "elapsed_ms": 5, "page": 1},
        "handler": "h", "inputs": {"n": 7},
        "sequential": {"calls": [
          {"arguments": [7], "end_ms": 5, "reply": null, "service": "a", "start_ms": 0}
        ], "elapsed_ms": 5, "page": 1}}
        `)
        + "\n"
  })
}

const cached = """
  service cache.has(id: int) -> bool takes 5ms
  service search.similar(id: int) -> int takes 200ms
  service price.of(id: int) -> int takes 10ms
  handler page(id: int) \{
    similar = 0
    if not cache.has(id) \{ similar = search.similar(id) }
    return \{ similar, price: price.of(id) }
  }
  """

test "trace ends a wrong guess's row when it's known to be wrong" with scenarios {
  with_source(cached, () => {
    expect run_command("trace in --set id=7 --set cache.has=true --set price.of=900").stdout == """
      page(id: 7)

      Sequential: 15 ms
        0   5  ##########....................  cache.has(7)
        5  15  ..........####################  price.of(7)

      Concurrent: 10 ms
        0   5  ##########....................  cache.has(7)
        0   5  ##########....................  search.similar(7) (not needed, canceled)
        0  10  ####################..........  price.of(7)

      Both return \{"price": 900, "similar": 0}

      """
  })
}

const two_slots = """
  service flags.top(id: int) -> bool takes 10ms
  service flags.bottom(id: int) -> bool takes 30ms
  service search.similar(id: int) -> int takes 200ms
  service ads.pick(id: int) -> int takes 10ms
  service price.of(id: int) -> int takes 60ms
  handler page(id: int) \{
    top = 0
    bottom = 0
    if flags.top(id) \{ top = search.similar(id) + ads.pick(id) }
    if flags.bottom(id) \{ bottom = search.similar(id) }
    return \{ top, bottom, price: price.of(id) }
  }
  """

test "a merged guess runs until its last line is skipped, and a reply at that moment counts"
    with scenarios {
  with_source(two_slots, () => {
    settings = "--set flags.top=false --set flags.bottom=false --set ads.pick=3 --set price.of=900"
    expect run_command("trace in --json --set id=7 {settings}").stdout
      == one_line(`
        {"concurrent": {"calls": [
          {"arguments": [7], "end_ms": 10, "reply": false, "service": "flags.top", "start_ms": 0},
          {"arguments": [7], "canceled": true, "end_ms": 30, "service": "search.similar", "start_ms": 0},
          {"arguments": [7], "end_ms": 10, "reply": 3, "service": "ads.pick", "start_ms": 0},
          {"arguments": [7], "end_ms": 30, "reply": false, "service": "flags.bottom", "start_ms": 0},
          {"arguments": [7], "end_ms": 60, "reply": 900, "service": "price.of", "start_ms": 0}
        ], "elapsed_ms": 60, "page": {"bottom": 0, "price": 900, "top": 0}},
        "handler": "page", "inputs": {"id": 7},
        "sequential": {"calls": [
          {"arguments": [7], "end_ms": 10, "reply": false, "service": "flags.top", "start_ms": 0},
          {"arguments": [7], "end_ms": 40, "reply": false, "service": "flags.bottom", "start_ms": 10},
          {"arguments": [7], "end_ms": 100, "reply": 900, "service": "price.of", "start_ms": 40}
        ], "elapsed_ms": 100, "page": {"bottom": 0, "price": 900, "top": 0}}}
        `)
        + "\n"
  })
}

test "in JSON, a call that's running when its handler ends is canceled then" with scenarios {
  with_source(small, () => {
    expect run_command("trace in --json --set id=7 --fail product --fail reviews").stdout.contains(
      `{"arguments": [7], "canceled": true, "end_ms": 40, "service": "reviews", "start_ms": 0}`
    )
  })
}

test "a canceled call counts among the calls per page" with scenarios {
  with_source(cached, () => {
    expect run_command("compare in --runs 5 --failures 0 --set cache.has=true").stdout
      .contains("calls per page          2.0         3.0\n")
  })
}

const tiers = """
  things points
  service members.tier(id: int) -> text takes 30ms
  service points.gold(id: int) takes 100ms changes points
  service points.silver(id: int) takes 80ms changes points
  handler page(id: int) \{
    tier = members.tier(id)
    if tier == "gold" \{ points.gold(id) }
    if tier == "silver" \{ points.silver(id) }
    return tier
  }
  """

test "the slowest chain takes one text for a value" with scenarios {
  with_source(tiers, () => {
    expect run_command("plan in").stdout == """
      page: 3 calls, 3 after merging

      #  line  call            takes  conditions from  waits for
      1     6  members.tier    30 ms                   nothing
      2     7  points.gold    100 ms  1                all earlier calls, as it changes points
      3     8  points.silver   80 ms  1                all earlier calls, as it changes points

      Slowest chain: 130 ms, where the same branches take 130 ms in sequence
      1  members.tier   0  to   30 ms
      2  points.gold   30  to  130 ms
      Those branches skip 3.

      """
  })
}

const alerts = """
  things alerts
  service stock.count(id: int) -> int takes 20ms
  service alerts.low(id: int) takes 50ms changes alerts
  service alerts.plenty(id: int) takes 70ms changes alerts
  service alerts.out(id: int) takes 40ms changes alerts
  handler page(id: int) \{
    left = stock.count(id)
    if left < 5 \{ alerts.low(id) }
    if 4 < left \{ alerts.plenty(id) }
    if left == 0 \{ alerts.out(id) }
    return left
  }
  """

test "the slowest chain takes one whole number for a value" with scenarios {
  with_source(alerts, () => {
    expect run_command("plan in").stdout == """
      page: 4 calls, 4 after merging

      #  line  call           takes  conditions from  waits for
      1     7  stock.count    20 ms                   nothing
      2     8  alerts.low     50 ms  1                all earlier calls, as it changes alerts
      3     9  alerts.plenty  70 ms  1                all earlier calls, as it changes alerts
      4    10  alerts.out     40 ms  1                all earlier calls, as it changes alerts

      Slowest chain: 110 ms, where the same branches take 110 ms in sequence
      1  stock.count   0  to   20 ms
      2  alerts.low   20  to   70 ms
      4  alerts.out   70  to  110 ms
      Those branches skip 3.

      """
  })
}

const sign_in = """
  things addresses
  service catalog.name(id: int) -> text takes 40ms
  service auth.valid(member: int) -> bool takes 30ms
  service members.address(member: int) -> text takes 25ms reads addresses never guessed
  handler page(member: int, id: int) \{
    name = catalog.name(id)
    if not auth.valid(member) \{ return \{ status: 401 } }
    ship_to = members.address(member)
    return \{ status: 200, name, ship_to, bill_to: members.address(member) }
  }
  """

test "an address that's never guessed waits for the sign-in check" with scenarios {
  with_source(sign_in, () => {
    expect run_command("plan in").stdout == """
      page: 4 calls, 3 after merging

      #  line  call             takes  conditions from  waits for
      1     6  catalog.name     40 ms                   nothing
      2     7  auth.valid       30 ms                   nothing
      3     8  members.address  25 ms  2                its conditions, as it's never guessed
      4     9  members.address         2                (merged with 3)

      Slowest chain: 55 ms, where the same branches take 120 ms in sequence
      2  auth.valid        0  to  30 ms
      3  members.address  30  to  55 ms

      """
    expect run_command("trace in --set member=3 --set id=7 --set auth.valid=false").stdout == """
      page(member: 3, id: 7)

      Sequential: 70 ms
         0  40  #################.............  catalog.name(7)
        40  70  .................#############  auth.valid(3)

      Concurrent: 40 ms
        0  40  #################.............  catalog.name(7)
        0  30  ############..................  auth.valid(3)

      Both return \{"status": 401}

      """
  })
}

const refused_when_long = """
  things views
  service views.count(id: int) takes 10ms changes views
  handler page(ids: [int]) \{
    if size(ids) > 13 \{ return 400 }
    for id in first 14 of ids \{ views.count(id) }
    return 200
  }
  """

test "the slowest chain takes one size for a loop and for other tests of its list" with scenarios {
  with_source(refused_when_long, () => {
    result = run_command("plan in")
    expect result.stdout == """
      page: 14 calls, 14 after merging

       #  line  call             takes  conditions from  waits for
       1     5  views.count[1]   10 ms  inputs           all earlier calls, as it changes views
       2     5  views.count[2]   10 ms  inputs           all earlier calls, as it changes views
       3     5  views.count[3]   10 ms  inputs           all earlier calls, as it changes views
       4     5  views.count[4]   10 ms  inputs           all earlier calls, as it changes views
       5     5  views.count[5]   10 ms  inputs           all earlier calls, as it changes views
       6     5  views.count[6]   10 ms  inputs           all earlier calls, as it changes views
       7     5  views.count[7]   10 ms  inputs           all earlier calls, as it changes views
       8     5  views.count[8]   10 ms  inputs           all earlier calls, as it changes views
       9     5  views.count[9]   10 ms  inputs           all earlier calls, as it changes views
      10     5  views.count[10]  10 ms  inputs           all earlier calls, as it changes views
      11     5  views.count[11]  10 ms  inputs           all earlier calls, as it changes views
      12     5  views.count[12]  10 ms  inputs           all earlier calls, as it changes views
      13     5  views.count[13]  10 ms  inputs           all earlier calls, as it changes views
      14     5  views.count[14]  10 ms  inputs           all earlier calls, as it changes views

      Slowest chain: 130 ms, where the same branches take 130 ms in sequence
       1  views.count[1]     0  to   10 ms
       2  views.count[2]    10  to   20 ms
       3  views.count[3]    20  to   30 ms
       4  views.count[4]    30  to   40 ms
       5  views.count[5]    40  to   50 ms
       6  views.count[6]    50  to   60 ms
       7  views.count[7]    60  to   70 ms
       8  views.count[8]    70  to   80 ms
       9  views.count[9]    80  to   90 ms
      10  views.count[10]   90  to  100 ms
      11  views.count[11]  100  to  110 ms
      12  views.count[12]  110  to  120 ms
      13  views.count[13]  120  to  130 ms
      Those branches skip 14.

      """
  })
}

const optional_strip = """
  service catalog.name(id: int) -> text takes 40ms otherwise "?"
  service catalog.similar(id: int) -> [int] takes 120ms otherwise []
  handler page(id: int) \{
    return \{ name: catalog.name(id), similar: catalog.similar(id) }
  }
  """

test "a page goes on without an optional read, which is still shown as failed" with scenarios {
  with_source(optional_strip, () => {
    result = run_command("trace in --set id=7 --set catalog.name=kopi --fail catalog.similar")
    expect result.stdout == """
      page(id: 7)

      Sequential: 160 ms
         0   40  #######.......................  catalog.name(7)
        40  160  .......#######################  catalog.similar(7) (failed)

      Concurrent: 120 ms
        0   40  #######.......................  catalog.name(7)
        0  120  ######################........  catalog.similar(7) (failed)

      Both return \{"name": "kopi", "similar": []}

      """
  })
}

const basic_member = """
  service members.profile(id: int) -> \{ tier: text, zone: int } takes 30ms otherwise \{ zone: -1, tier: "basic" }
  service vouchers.best(id: int) -> int takes 100ms
  service shipping.fee(zone: int) -> int takes 20ms never guessed otherwise 0
  handler page(id: int) \{
    member = members.profile(id)
    discount = 0
    if member.tier == "gold" \{ discount = vouchers.best(id) }
    return \{ discount, fee: shipping.fee(member.zone) }
  }
  """

test "a fallback settles a branch and feeds a read, and its call is failed in JSON" with scenarios {
  with_source(basic_member, () => {
    settings = "--set id=3 --set shipping.fee=9000 --fail members.profile"
    expect run_command("trace in --json {settings}").stdout
      == one_line(`
        {"concurrent": {"calls": [
          {"arguments": [3], "end_ms": 30, "failed": true, "service": "members.profile", "start_ms": 0},
          {"arguments": [3], "canceled": true, "end_ms": 30, "service": "vouchers.best", "start_ms": 0},
          {"arguments": [-1], "end_ms": 50, "reply": 9000, "service": "shipping.fee", "start_ms": 30}
        ], "elapsed_ms": 50, "page": {"discount": 0, "fee": 9000}},
        "handler": "page", "inputs": {"id": 3},
        "sequential": {"calls": [
          {"arguments": [3], "end_ms": 30, "failed": true, "service": "members.profile", "start_ms": 0},
          {"arguments": [-1], "end_ms": 50, "reply": 9000, "service": "shipping.fee", "start_ms": 30}
        ], "elapsed_ms": 50, "page": {"discount": 0, "fee": 9000}}}
        `)
        + "\n"
  })
}

const ad_after_change = """
  things history, ads
  service catalog.name(id: int) -> text takes 40ms
  service history.add(id: int) takes 15ms changes history
  service ads.pick(id: int) -> int takes 10ms reads ads otherwise 0
  handler page(id: int) \{
    name = catalog.name(id)
    history.add(id)
    otherwise = ads.pick(id)
    return \{ name, otherwise }
  }
  """

test "a read that falls back doesn't stop an earlier change" with scenarios {
  with_source(ad_after_change, () => {
    result = run_command("trace in --set id=7 --set catalog.name=kopi --fail ads.pick")
    expect result.stdout == """
      page(id: 7)

      Sequential: 65 ms
         0  40  ##################............  catalog.name(7)
        40  55  ..................#######.....  history.add(7)
        55  65  .........................#####  ads.pick(7) (failed)

      Concurrent: 55 ms
         0  40  ##################............  catalog.name(7)
         0  10  ####..........................  ads.pick(7) (failed)
        40  55  ..................#######.....  history.add(7)

      Both return \{"name": "kopi", "otherwise": 0}

      """
  })
}

const price_and_ad = """
  service price.of(id: int) -> int takes 40ms
  service ads.pick(id: int) -> int takes 10ms otherwise 0
  handler page(id: int) \{
    price = price.of(id)
    return \{ price, ad: ads.pick(id) }
  }
  """

test "a fallback doesn't save a page from an earlier failure" with scenarios {
  with_source(price_and_ad, () => {
    result = run_command("trace in --set id=7 --fail price.of --fail ads.pick")
    expect result.stdout == """
      page(id: 7)

      Sequential: 40 ms
        0  40  ##############################  price.of(7) (failed)

      Concurrent: 40 ms
        0  40  ##############################  price.of(7) (failed)
        0  10  #######.......................  ads.pick(7) (not needed, failed)

      Both report that price.of failed on line 4.

      """
  })
}

const optional_price = """
  things wallets
  service price.of(id: int) -> int takes 40ms otherwise 0
  service wallet.charge(amount: int) takes 10ms changes wallets
  handler buy(id: int) \{
    wallet.charge(price.of(id))
    return 200
  }
  """

test "no change follows a call that fell back" with scenarios {
  with_source(optional_price, () => {
    expect run_command("trace in --set id=7 --fail price.of").stdout == """
      buy(id: 7)

      Sequential: 40 ms
        0  40  ##############################  price.of(7) (failed)

      Concurrent: 40 ms
        0  40  ##############################  price.of(7) (failed)

      Both report that price.of failed on line 5.

      """
  })
}

const ad_and_price = """
  service ads.pick(id: int) -> int takes 20ms otherwise 0
  service price.of(id: int) -> int takes 40ms
  handler page(id: int) \{
    ad = ads.pick(id)
    return \{ ad, price: price.of(id) }
  }
  """

test "the earliest failure is reported, even if that call fell back" with scenarios {
  with_source(ad_and_price, () => {
    expect run_command("trace in --set id=7 --fail ads.pick --fail price.of").stdout == """
      page(id: 7)

      Sequential: 60 ms
         0  20  ##########....................  ads.pick(7) (failed)
        20  60  ..........####################  price.of(7) (failed)

      Concurrent: 40 ms
        0  20  ##########....................  ads.pick(7) (failed)
        0  40  ####################..........  price.of(7) (failed)

      Both report that ads.pick failed on line 4.

      """
  })
}

const optional_scores = """
  service cart.items(member: int) -> [int] takes 15ms
  service reviews.score(id: int) -> int takes 40ms otherwise 0
  handler cart(member: int) \{
    scores = []
    for id in first 20 of cart.items(member) \{
      scores = scores + [reviews.score(id)]
    }
    return scores
  }
  """

test "compare counts a page once, however many of its rounds fell back" with scenarios {
  with_source(optional_scores, () => {
    result = run_command(
      "compare in --runs 20 --jitter 0 --failures 0 --set size(cart.items)=12 --fail reviews.score"
    )
    expect result.stdout == """
      cart: both versions agreed in 20 runs, on 20 pages and 0 failures.
      20 of the pages used a fallback.

                       sequential  concurrent  speedup
      median               495 ms       55 ms     9.0x
      95th percentile      495 ms       55 ms     9.0x
      slowest              495 ms       55 ms     9.0x
      calls per page         13.0        13.0

      """
  })
}

const optional_ad = """
  service flags.ads(id: int) -> bool takes 30ms otherwise true
  service ads.pick(id: int) -> int takes 10ms otherwise 0
  handler page(id: int) \{
    ad = 1
    if flags.ads(id) \{ ad = ads.pick(id) }
    return ad
  }
  """

test "compare doesn't count a failed guess that wasn't needed as a fallback" with scenarios {
  with_source(optional_ad, () => {
    result = run_command(
      "compare in --runs 20 --jitter 0 --failures 0 --set flags.ads=false --fail ads.pick"
    )
    expect result.stdout == """
      page: both versions agreed in 20 runs, on 20 pages and 0 failures.

                       sequential  concurrent  speedup
      median                30 ms       30 ms     1.0x
      95th percentile       30 ms       30 ms     1.0x
      slowest               30 ms       30 ms     1.0x
      calls per page          1.0         2.0

      Lines with a call that no run reached: 5. Try --set or more --runs.

      """
  })
}

test "compare counts just the pages whose traces show a fallback, and no failure" with scenarios {
  with_source(price_and_ad, () => {
    traces = List.filled_by(40, at => run_command("trace in --failures 30 --seed {at + 1}").stdout)
    count = traces.count(traced => traced.contains("(failed)") and traced.contains("Both return"))
    expect 0 < count < 20
    expect run_command("compare in --runs 40 --failures 30").stdout.lines()[1]
      == "{count} of the pages used a fallback."
    expect run_command("compare in --failures 0 --fail ads.pick").stdout.lines()[1]
      == "1,000 of the pages used a fallback."
  })
}

test "the example's product page can do without similar products, once they follow its change"
    with scenarios {
  optional = marketplace.replace("120ms reads products", "120ms reads products otherwise []")
  command = "compare in --handler product_page --runs 20 --failures 0 --fail catalog.similar "
    + "--set catalog.product.listed=true"
  with_source(optional, () => {
    expect run_command(command).stdout.contains("on 0 pages and 20 failures.\n\n")
  })

  (read, change) = ("similar = catalog.similar(product.category)", "history.add(member, id)")
  with_source(optional.replace(read, "").replace(change, "{change} {read}"), () => {
    expect run_command(command).stdout
      .contains("on 20 pages and 0 failures.\n20 of the pages used a fallback.\n")
  })
}

test "check refuses a fallback on a change, or of another type" with scenarios {
  change = """
    things orders
    service orders.create(id: int) -> int takes 70ms changes orders otherwise 0
    handler buy(id: int) \{
      return orders.create(id)
    }
    """
  with_source(change, () => {
    stderr = "in:2:65: a service with `changes` can't have `otherwise`\n"
    expect run_command("check in") == CommandResult { exit_code: 1, stderr }
  })

  other_type = """
    service catalog.similar(id: int) -> [int] takes 120ms otherwise ["none"]
    handler page(id: int) \{
      return catalog.similar(id)
    }
    """
  with_source(other_type, () => {
    stderr = "in:1:66: in the value after `otherwise`, expected a written int\n"
    expect run_command("check in") == CommandResult { exit_code: 1, stderr }
  })
}

test "compile prints a module, with every handler or the one that's asked for" with scenarios {
  with_source(marketplace, () => {
    expect run_command("compile in").stdout.count("async def handle_") == 3
    module = run_command("compile in --handler buy_now").stdout
    expect module.count("async def handle_") == 1 and module.contains("def handle_buy_now(")
  })
}

test "the example's plan and comparison" with scenarios {
  with_source(marketplace, () => {
    planned = run_command("plan in --handler product_page").stdout
    expect planned.starts_with("product_page: 15 calls, 13 after merging\n")
    expect planned.contains(
      "Slowest chain: 195 ms, where the same branches take 640 ms in sequence"
    )

    compared = run_command("compare in --runs 200")
    expect compared.exit_code == 0 and not compared.stdout.contains("no run reached")
  })
}

test "the example's cart takes no longer for being full, and is refused if it's too long"
    with scenarios {
  with_source(marketplace, () => {
    expect run_command("plan in --handler cart_page").stdout
      .contains("Slowest chain: 90 ms, where the same branches take 2465 ms in sequence")
    expect run_command("trace in --handler cart_page --set size(cart.items)=21").stdout
      .ends_with("\"status\": 413}\n")
  })
}
