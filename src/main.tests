// These tests run the real main on a simulated machine.
import server/scenarios { CommandResult, run_command }

pub const marketplace: Str = embed "../examples/marketplace.page"

// Runs a test's commands on a machine whose file "in" holds the source.
pub fn with_source(source: Str, scene: fn()) {
  scenarios.run(main, autostart: false, files: [("in", source)], scene)
}

// Puts JSON that's written over several lines on one, spaced as `trace --json` prints it.
pub fn one_line(json: Str) -> Text {
  var line = ""
  for written in json.lines() {
    if line.ends_with(",") { line.add(" ") }
    line.add(written.trim())
  }

  line
}

test "check accepts a good file" with scenarios {
  with_source(marketplace, () => {
    expect run_command("check in") == CommandResult { stdout: "No mistakes in 3 handlers.\n" }
  })
}

test "a mistake is reported with its place, and a missing file with its name" with scenarios {
  with_source("things a\nthings b, a", () => {
    expect run_command("check in")
      == CommandResult { exit_code: 1, stderr: "in:2:11: `a` is declared twice\n" }
    expect run_command("check x")
      == CommandResult { exit_code: 2, stderr: "serentak: x: no such file or folder\n" }
  })
}

test "a file from a Windows editor is read like any other" with scenarios {
  with_source("\u{feff}{marketplace.replace("\n", "\r\n")}", () => {
    expect run_command("check in") == CommandResult { stdout: "No mistakes in 3 handlers.\n" }
  })
}

const small = """
  things cart
  service product(id: int) -> \{ price: int, rare: bool } takes 40ms
  service reviews(id: int) -> [text] takes 60ms
  service add(id: int) takes 20ms changes cart
  handler page(id: int) \{
    if product(id).rare \{ add(id) }
    return \{ price: product(id).price, reviews: size(reviews(id)) }
  }
  """

test "compare sums up both versions, and names the calls that it never reached" with scenarios {
  with_source(small, () => {
    expect run_command("compare in --jitter 0 --failures 0 --set product.rare=false").stdout == """
      page: both versions agreed in 1,000 runs, on 1,000 pages and 0 failures.

                       sequential  concurrent  speedup
      median               140 ms       60 ms     2.3x
      95th percentile      140 ms       60 ms     2.3x
      slowest              140 ms       60 ms     2.3x
      calls per page          3.0         2.0

      Lines with a call that no run reached: 6. Try --set or more --runs.

      """
    expect run_command("compare in --runs 50 --fail reviews").stdout
      == "page: both versions agreed in 50 runs, on 0 pages and 50 failures.\n"
  })
}

table BadOption  | arguments: Str          | message: Str {
  handler        | "--handler x"           | "--handler x: there's no such handler"
  service        | "--fail x"              | "--fail x: there's no such service"
  path           | "--set product.x=1"     | "--set product.x: no input or reply has that name"
  number         | "--set id=x"            | "--set id: expected an int"
  truth          | "--set product.rare=1"  | "--set product.rare: expected true or false"
  list           | "--set reviews=1"       | "--set reviews: a list or a record can't be set"
  size_of_none   | "--set size(x)=1"       | "--set size(x): no input or reply has that name"
  size_of_int    | "--set size(id)=1"      | "--set size(id): it isn't a list"
  size_of_record | "--set size(product)=1" | "--set size(product): it isn't a list"
  unclosed       | "--set size(reviews=1"  | "--set size(reviews: no input or reply has that name"
}

test "an option that names nothing, or has the wrong type, is refused" with scenarios {
  with_source(small, () => {
    for option in BadOption.all {
      expect run_command("compare in {option.arguments}")
        == CommandResult { exit_code: 2, stderr: "serentak: {option.message}\n" }
    }
  })
}

const bulk = """
  service cart.get(member: int) -> \{ items: [int], city: text } takes 15ms
  service shipping.bulk(member: int) -> int takes 80ms
  handler page(member: int) \{
    if size(cart.get(member).items) == 12 \{ return shipping.bulk(member) }
    return 0
  }
  """

test "compare reaches a call that takes a long list, once its size is set" with scenarios {
  with_source(bulk, () => {
    expect run_command(
      "compare in --runs 20 --jitter 0 --failures 0 --set size(cart.get.items)=12"
    ).stdout == """
      page: both versions agreed in 20 runs, on 20 pages and 0 failures.

                       sequential  concurrent  speedup
      median                95 ms       80 ms     1.2x
      95th percentile       95 ms       80 ms     1.2x
      slowest               95 ms       80 ms     1.2x
      calls per page          2.0         2.0

      """
  })
}

test "a size is a whole number from 0 to 1,000" with scenarios {
  with_source(bulk, () => {
    stderr = "serentak: --set size(cart.get.items): expected a size from 0 to 1,000\n"
    for size in ["1001", "-1", "1.5", "x", "", "99999999999999999999"] {
      expect run_command("trace in --set size(cart.get.items)={size}")
        == CommandResult { exit_code: 2, stderr }
    }
  })
}

test "a size goes to every list at its path, whatever it holds" with scenarios {
  source = """
    service tags() -> [text] takes 1ms
    handler a(ids: [int], size: int) \{ return [size(ids), size(tags()), size] }
    handler b(ids: [[text]]) \{ return size(ids) }
    """
  with_source(source, () => {
    traced = run_command("trace in --set size(ids)=1000 --set size(tags)=0 --set size=5").stdout
    expect traced.contains("Both return [1000, 0, 5]\n") and traced.ends_with("Both return 1000\n")
  })
}

test "a file with no handler is refused" with scenarios {
  with_source("", () => {
    expect run_command("compare in")
      == CommandResult { exit_code: 1, stderr: "in: there's no handler\n" }
  })
}

test "trace draws both versions on one scale" with scenarios {
  with_source(small, () => {
    result = run_command("trace in --set id=7 --set product.rare=true --set product.price=5")
    expect result.stdout.starts_with("""
      page(id: 7)

      Sequential: 160 ms
          0   40  #######.......................  product(7)
         40   60  .......####...................  add(7)
         60  100  ...........#######............  product(7)
        100  160  ..................############  reviews(7)

      Concurrent: 60 ms
         0  40  #######.......................  product(7)
         0  60  ###########...................  reviews(7)
        40  60  .......####...................  add(7)

      Both return \{"price": 5, "reviews":
      """)
  })
}

test "trace shows a failure, and the calls that it made needless" with scenarios {
  with_source(small, () => {
    expect run_command("trace in --set id=7 --fail product").stdout.ends_with("""
      Concurrent: 40 ms
        0  40  ##############################  product(7) (failed)
        0  40  ##############################  reviews(7) (not needed, canceled)

      Both report that product failed on line 6.

      """)
  })
}

test "trace can print JSON" with scenarios {
  with_source("service a(n: int) takes 5ms handler h(n: int) \{ a(n) return 1 }", () => {
    expect run_command("trace in --json --set n=7").stdout
      == one_line(`
        {"concurrent": {"calls": [
          {"arguments": [7], "end_ms": 5, "reply": null, "service": "a", "start_ms": 0}
        ], "elapsed_ms": 5, "page": 1},
        "handler": "h", "inputs": {"n": 7},
        "sequential": {"calls": [
          {"arguments": [7], "end_ms": 5, "reply": null, "service": "a", "start_ms": 0}
        ], "elapsed_ms": 5, "page": 1}}
        `)
        + "\n"
  })
}

const cached = """
  service cache.has(id: int) -> bool takes 5ms
  service search.similar(id: int) -> int takes 200ms
  service price.of(id: int) -> int takes 10ms
  handler page(id: int) \{
    similar = 0
    if not cache.has(id) \{ similar = search.similar(id) }
    return \{ similar, price: price.of(id) }
  }
  """

test "trace ends a wrong guess's row when it's known to be wrong" with scenarios {
  with_source(cached, () => {
    expect run_command("trace in --set id=7 --set cache.has=true --set price.of=900").stdout == """
      page(id: 7)

      Sequential: 15 ms
        0   5  ##########....................  cache.has(7)
        5  15  ..........####################  price.of(7)

      Concurrent: 10 ms
        0   5  ##########....................  cache.has(7)
        0   5  ##########....................  search.similar(7) (not needed, canceled)
        0  10  ####################..........  price.of(7)

      Both return \{"price": 900, "similar": 0}

      """
  })
}

const two_slots = """
  service flags.top(id: int) -> bool takes 10ms
  service flags.bottom(id: int) -> bool takes 30ms
  service search.similar(id: int) -> int takes 200ms
  service ads.pick(id: int) -> int takes 10ms
  service price.of(id: int) -> int takes 60ms
  handler page(id: int) \{
    top = 0
    bottom = 0
    if flags.top(id) \{ top = search.similar(id) + ads.pick(id) }
    if flags.bottom(id) \{ bottom = search.similar(id) }
    return \{ top, bottom, price: price.of(id) }
  }
  """

test "a merged guess runs until its last line is skipped, and a reply at that moment counts"
    with scenarios {
  with_source(two_slots, () => {
    settings = "--set flags.top=false --set flags.bottom=false --set ads.pick=3 --set price.of=900"
    expect run_command("trace in --json --set id=7 {settings}").stdout
      == one_line(`
        {"concurrent": {"calls": [
          {"arguments": [7], "end_ms": 10, "reply": false, "service": "flags.top", "start_ms": 0},
          {"arguments": [7], "canceled": true, "end_ms": 30, "service": "search.similar", "start_ms": 0},
          {"arguments": [7], "end_ms": 10, "reply": 3, "service": "ads.pick", "start_ms": 0},
          {"arguments": [7], "end_ms": 30, "reply": false, "service": "flags.bottom", "start_ms": 0},
          {"arguments": [7], "end_ms": 60, "reply": 900, "service": "price.of", "start_ms": 0}
        ], "elapsed_ms": 60, "page": {"bottom": 0, "price": 900, "top": 0}},
        "handler": "page", "inputs": {"id": 7},
        "sequential": {"calls": [
          {"arguments": [7], "end_ms": 10, "reply": false, "service": "flags.top", "start_ms": 0},
          {"arguments": [7], "end_ms": 40, "reply": false, "service": "flags.bottom", "start_ms": 10},
          {"arguments": [7], "end_ms": 100, "reply": 900, "service": "price.of", "start_ms": 40}
        ], "elapsed_ms": 100, "page": {"bottom": 0, "price": 900, "top": 0}}}
        `)
        + "\n"
  })
}

test "in JSON, a call that's running when its handler ends is canceled then" with scenarios {
  with_source(small, () => {
    expect run_command("trace in --json --set id=7 --fail product --fail reviews").stdout.contains(
      `{"arguments": [7], "canceled": true, "end_ms": 40, "service": "reviews", "start_ms": 0}`
    )
  })
}

test "a canceled call counts among the calls per page" with scenarios {
  with_source(cached, () => {
    expect run_command("compare in --runs 5 --failures 0 --set cache.has=true").stdout
      .contains("calls per page          2.0         3.0\n")
  })
}

const tiers = """
  things points
  service members.tier(id: int) -> text takes 30ms
  service points.gold(id: int) takes 100ms changes points
  service points.silver(id: int) takes 80ms changes points
  handler page(id: int) \{
    tier = members.tier(id)
    if tier == "gold" \{ points.gold(id) }
    if tier == "silver" \{ points.silver(id) }
    return tier
  }
  """

test "the slowest chain takes one text for a value" with scenarios {
  with_source(tiers, () => {
    expect run_command("plan in").stdout == """
      page: 3 calls, 3 after merging

      #  line  call            takes  conditions from  waits for
      1     6  members.tier    30 ms                   nothing
      2     7  points.gold    100 ms  1                all earlier calls, as it changes points
      3     8  points.silver   80 ms  1                all earlier calls, as it changes points

      Slowest chain: 130 ms, where the same branches take 130 ms in sequence
      1  members.tier   0  to   30 ms
      2  points.gold   30  to  130 ms
      Those branches skip 3.

      """
  })
}

const alerts = """
  things alerts
  service stock.count(id: int) -> int takes 20ms
  service alerts.low(id: int) takes 50ms changes alerts
  service alerts.plenty(id: int) takes 70ms changes alerts
  service alerts.out(id: int) takes 40ms changes alerts
  handler page(id: int) \{
    left = stock.count(id)
    if left < 5 \{ alerts.low(id) }
    if 4 < left \{ alerts.plenty(id) }
    if left == 0 \{ alerts.out(id) }
    return left
  }
  """

test "the slowest chain takes one whole number for a value" with scenarios {
  with_source(alerts, () => {
    expect run_command("plan in").stdout == """
      page: 4 calls, 4 after merging

      #  line  call           takes  conditions from  waits for
      1     7  stock.count    20 ms                   nothing
      2     8  alerts.low     50 ms  1                all earlier calls, as it changes alerts
      3     9  alerts.plenty  70 ms  1                all earlier calls, as it changes alerts
      4    10  alerts.out     40 ms  1                all earlier calls, as it changes alerts

      Slowest chain: 110 ms, where the same branches take 110 ms in sequence
      1  stock.count   0  to   20 ms
      2  alerts.low   20  to   70 ms
      4  alerts.out   70  to  110 ms
      Those branches skip 3.

      """
  })
}

const sign_in = """
  things addresses
  service catalog.name(id: int) -> text takes 40ms
  service auth.valid(member: int) -> bool takes 30ms
  service members.address(member: int) -> text takes 25ms reads addresses never guessed
  handler page(member: int, id: int) \{
    name = catalog.name(id)
    if not auth.valid(member) \{ return \{ status: 401 } }
    ship_to = members.address(member)
    return \{ status: 200, name, ship_to, bill_to: members.address(member) }
  }
  """

test "an address that's never guessed waits for the sign-in check" with scenarios {
  with_source(sign_in, () => {
    expect run_command("plan in").stdout == """
      page: 4 calls, 3 after merging

      #  line  call             takes  conditions from  waits for
      1     6  catalog.name     40 ms                   nothing
      2     7  auth.valid       30 ms                   nothing
      3     8  members.address  25 ms  2                its conditions, as it's never guessed
      4     9  members.address         2                (merged with 3)

      Slowest chain: 55 ms, where the same branches take 120 ms in sequence
      2  auth.valid        0  to  30 ms
      3  members.address  30  to  55 ms

      """
    expect run_command("trace in --set member=3 --set id=7 --set auth.valid=false").stdout == """
      page(member: 3, id: 7)

      Sequential: 70 ms
         0  40  #################.............  catalog.name(7)
        40  70  .................#############  auth.valid(3)

      Concurrent: 40 ms
        0  40  #################.............  catalog.name(7)
        0  30  ############..................  auth.valid(3)

      Both return \{"status": 401}

      """
  })
}

const refused_when_long = """
  things views
  service views.count(id: int) takes 10ms changes views
  handler page(ids: [int]) \{
    if size(ids) > 13 \{ return 400 }
    for id in first 14 of ids \{ views.count(id) }
    return 200
  }
  """

test "the slowest chain takes one size for a loop and for other tests of its list" with scenarios {
  with_source(refused_when_long, () => {
    result = run_command("plan in")
    expect result.stdout == """
      page: 14 calls, 14 after merging

       #  line  call             takes  conditions from  waits for
       1     5  views.count[1]   10 ms  inputs           all earlier calls, as it changes views
       2     5  views.count[2]   10 ms  inputs           all earlier calls, as it changes views
       3     5  views.count[3]   10 ms  inputs           all earlier calls, as it changes views
       4     5  views.count[4]   10 ms  inputs           all earlier calls, as it changes views
       5     5  views.count[5]   10 ms  inputs           all earlier calls, as it changes views
       6     5  views.count[6]   10 ms  inputs           all earlier calls, as it changes views
       7     5  views.count[7]   10 ms  inputs           all earlier calls, as it changes views
       8     5  views.count[8]   10 ms  inputs           all earlier calls, as it changes views
       9     5  views.count[9]   10 ms  inputs           all earlier calls, as it changes views
      10     5  views.count[10]  10 ms  inputs           all earlier calls, as it changes views
      11     5  views.count[11]  10 ms  inputs           all earlier calls, as it changes views
      12     5  views.count[12]  10 ms  inputs           all earlier calls, as it changes views
      13     5  views.count[13]  10 ms  inputs           all earlier calls, as it changes views
      14     5  views.count[14]  10 ms  inputs           all earlier calls, as it changes views

      Slowest chain: 130 ms, where the same branches take 130 ms in sequence
       1  views.count[1]     0  to   10 ms
       2  views.count[2]    10  to   20 ms
       3  views.count[3]    20  to   30 ms
       4  views.count[4]    30  to   40 ms
       5  views.count[5]    40  to   50 ms
       6  views.count[6]    50  to   60 ms
       7  views.count[7]    60  to   70 ms
       8  views.count[8]    70  to   80 ms
       9  views.count[9]    80  to   90 ms
      10  views.count[10]   90  to  100 ms
      11  views.count[11]  100  to  110 ms
      12  views.count[12]  110  to  120 ms
      13  views.count[13]  120  to  130 ms
      Those branches skip 14.

      """
  })
}

test "compile prints a module, with every handler or the one that's asked for" with scenarios {
  with_source(marketplace, () => {
    expect run_command("compile in").stdout.count("async def handle_") == 3
    module = run_command("compile in --handler buy_now").stdout
    expect module.count("async def handle_") == 1 and module.contains("def handle_buy_now(")
  })
}

test "the example's plan and comparison" with scenarios {
  with_source(marketplace, () => {
    planned = run_command("plan in --handler product_page").stdout
    expect planned.starts_with("product_page: 15 calls, 13 after merging\n")
    expect planned.contains(
      "Slowest chain: 195 ms, where the same branches take 640 ms in sequence"
    )

    compared = run_command("compare in --runs 200")
    expect compared.exit_code == 0 and not compared.stdout.contains("no run reached")
  })
}

test "the example's cart takes no longer for being full, and is refused if it's too long"
    with scenarios {
  with_source(marketplace, () => {
    expect run_command("plan in --handler cart_page").stdout
      .contains("Slowest chain: 90 ms, where the same branches take 2465 ms in sequence")
    expect run_command("trace in --handler cart_page --set size(cart.items)=21").stdout
      .ends_with("\"status\": 413}\n")
  })
}
