// These tests run the real main on a simulated machine. They cover reading a file, each command and
// its options, and the example. Those in end_to_end/ do the same for one topic each.
import server/scenarios { CommandResult, run_command }

pub const marketplace: Str = embed "../examples/marketplace.page"

// Runs a test's commands on a machine whose file "in" holds the source.
pub fn with_source(source: Str, scene: fn()) {
  scenarios.run(main, autostart: false, files: [("in", source)], scene)
}

// Puts JSON that's written over several lines on one, spaced as `trace --json` prints it.
pub fn one_line(json: Str) -> Text {
  var line = ""
  for written in json.lines() {
    if line.ends_with(",") { line.add(" ") }
    line.add(written.trim())
  }

  line
}

test "check accepts a good file" with scenarios {
  with_source(marketplace, () => {
    expect run_command("check in") == CommandResult { stdout: "No mistakes in 3 handlers.\n" }
  })
}

test "a mistake is reported with its place, and a missing file with its name" with scenarios {
  with_source("things a\nthings b, a", () => {
    expect run_command("check in")
      == CommandResult { exit_code: 1, stderr: "in:2:11: `a` is declared twice\n" }
    expect run_command("check x")
      == CommandResult { exit_code: 2, stderr: "serentak: x: no such file or folder\n" }
  })
}

test "a file from a Windows editor is read like any other" with scenarios {
  with_source("\u{feff}{marketplace.replace("\n", "\r\n")}", () => {
    expect run_command("check in") == CommandResult { stdout: "No mistakes in 3 handlers.\n" }
  })
}

test "a file with no handler is refused" with scenarios {
  with_source("", () => {
    expect run_command("compare in")
      == CommandResult { exit_code: 1, stderr: "in: there's no handler\n" }
  })
}

const small = """
  things cart
  service product(id: int) -> \{ price: int, rare: bool } takes 40ms
  service reviews(id: int) -> [text] takes 60ms
  service add(id: int) takes 20ms changes cart
  handler page(id: int) \{
    if product(id).rare \{ add(id) }
    return \{ price: product(id).price, reviews: size(reviews(id)) }
  }
  """

test "trace draws both versions on one scale" with scenarios {
  with_source(small, () => {
    result = run_command("trace in --set id=7 --set product.rare=true --set product.price=5")
    expect result.stdout.starts_with("""
      page(id: 7)

      Sequential: 160 ms
          0   40  #######.......................  product(7)
         40   60  .......####...................  add(7)
         60  100  ...........#######............  product(7)
        100  160  ..................############  reviews(7)

      Concurrent: 60 ms
         0  40  #######.......................  product(7)
         0  60  ###########...................  reviews(7)
        40  60  .......####...................  add(7)

      Both return \{"price": 5, "reviews":
      """)
  })
}

test "trace shows a failure, and the calls that it made needless" with scenarios {
  with_source(small, () => {
    expect run_command("trace in --set id=7 --fail product").stdout.ends_with("""
      Concurrent: 40 ms
        0  40  ##############################  product(7) (failed)
        0  40  ##############################  reviews(7) (not needed, canceled)

      Both report that product failed on line 6.

      """)
  })
}

test "in JSON, a call that's running when its handler ends is canceled then" with scenarios {
  with_source(small, () => {
    expect run_command("trace in --json --set id=7 --fail product --fail reviews").stdout.contains(
      `{"arguments": [7], "canceled": true, "end_ms": 40, "service": "reviews", "start_ms": 0}`
    )
  })
}

test "trace can print JSON" with scenarios {
  with_source("service a(n: int) takes 5ms handler h(n: int) \{ a(n) return 1 }", () => {
    expect run_command("trace in --json --set n=7").stdout
      == one_line(`
        {"concurrent": {"calls": [
          {"arguments": [7], "end_ms": 5, "reply": null, "service": "a", "start_ms": 0}
        ], "elapsed_ms": 5, "page": 1},
        "handler": "h", "inputs": {"n": 7},
        "sequential": {"calls": [
          {"arguments": [7], "end_ms": 5, "reply": null, "service": "a", "start_ms": 0}
        ], "elapsed_ms": 5, "page": 1}}
        `)
        + "\n"
  })
}

test "compare sums up both versions, and names the calls that it never reached" with scenarios {
  with_source(small, () => {
    expect run_command("compare in --jitter 0 --failures 0 --set product.rare=false").stdout == """
      page: both versions agreed in 1,000 runs, on 1,000 pages and 0 failures.

                       sequential  concurrent  speedup
      median               140 ms       60 ms     2.3x
      95th percentile      140 ms       60 ms     2.3x
      slowest              140 ms       60 ms     2.3x
      calls per page          3.0         2.0

      Lines with a call that no run reached: 6. Try --set or more --runs.

      """
    expect run_command("compare in --runs 50 --fail reviews").stdout
      == "page: both versions agreed in 50 runs, on 0 pages and 50 failures.\n"
  })
}

table BadOption  | arguments: Str          | message: Str {
  handler        | "--handler x"           | "--handler x: there's no such handler"
  service        | "--fail x"              | "--fail x: there's no such service"
  path           | "--set product.x=1"     | "--set product.x: no input or reply has that name"
  number         | "--set id=x"            | "--set id: expected an int"
  truth          | "--set product.rare=1"  | "--set product.rare: expected true or false"
  list           | "--set reviews=1"       | "--set reviews: a list or a record can't be set"
  size_of_none   | "--set size(x)=1"       | "--set size(x): no input or reply has that name"
  size_of_int    | "--set size(id)=1"      | "--set size(id): it isn't a list"
  size_of_record | "--set size(product)=1" | "--set size(product): it isn't a list"
  unclosed       | "--set size(reviews=1"  | "--set size(reviews: no input or reply has that name"
}

test "an option that names nothing, or has the wrong type, is refused" with scenarios {
  with_source(small, () => {
    for option in BadOption.all {
      expect run_command("compare in {option.arguments}")
        == CommandResult { exit_code: 2, stderr: "serentak: {option.message}\n" }
    }
  })
}

const bulk = """
  service cart.get(member: int) -> \{ items: [int], city: text } takes 15ms
  service shipping.bulk(member: int) -> int takes 80ms
  handler page(member: int) \{
    if size(cart.get(member).items) == 12 \{ return shipping.bulk(member) }
    return 0
  }
  """

test "compare reaches a call that takes a long list, once its size is set" with scenarios {
  with_source(bulk, () => {
    expect run_command(
      "compare in --runs 20 --jitter 0 --failures 0 --set size(cart.get.items)=12"
    ).stdout == """
      page: both versions agreed in 20 runs, on 20 pages and 0 failures.

                       sequential  concurrent  speedup
      median                95 ms       80 ms     1.2x
      95th percentile       95 ms       80 ms     1.2x
      slowest               95 ms       80 ms     1.2x
      calls per page          2.0         2.0

      """
  })
}

test "a size is a whole number from 0 to 1,000" with scenarios {
  with_source(bulk, () => {
    stderr = "serentak: --set size(cart.get.items): expected a size from 0 to 1,000\n"
    for size in ["1001", "-1", "1.5", "x", "", "99999999999999999999"] {
      expect run_command("trace in --set size(cart.get.items)={size}")
        == CommandResult { exit_code: 2, stderr }
    }
  })
}

test "a size goes to every list at its path, whatever it holds" with scenarios {
  source = """
    service tags() -> [text] takes 1ms
    handler a(ids: [int], size: int) \{ return [size(ids), size(tags()), size] }
    handler b(ids: [[text]]) \{ return size(ids) }
    """
  with_source(source, () => {
    traced = run_command("trace in --set size(ids)=1000 --set size(tags)=0 --set size=5").stdout
    expect traced.contains("Both return [1000, 0, 5]\n") and traced.ends_with("Both return 1000\n")
  })
}

const sums = """
  service price.of(id: int) -> int takes 30ms
  handler other(id: int) \{ return id }
  handler sums(id: int) \{
    n = price.of(id)
    return [n / 2, n % 2, n * 9223372036854775807, 1 + 2 * -n]
  }
  """

test "numbers have any size, and division rounds down" with scenarios {
  with_source(sums, () => {
    result = run_command("trace in --handler sums --set id=1 --set price.of=-7")
    expect result.stdout == """
      sums(id: 1)

      Sequential: 30 ms
        0  30  ##############################  price.of(1)

      Concurrent: 30 ms
        0  30  ##############################  price.of(1)

      Both return [-4, 1, -64563604257983430649, 15]

      """
  })
}

test "compile prints a module, with every handler or the one that's asked for" with scenarios {
  with_source(marketplace, () => {
    expect run_command("compile in").stdout.count("async def handle_") == 3
    module = run_command("compile in --handler buy_now").stdout
    expect module.count("async def handle_") == 1 and module.contains("def handle_buy_now(")
  })
}

test "the example's plan and comparison" with scenarios {
  with_source(marketplace, () => {
    planned = run_command("plan in --handler product_page").stdout
    expect planned.starts_with("product_page: 15 calls, 13 after merging\n")
    expect planned.contains(
      "Slowest chain: 195 ms, where the same branches take 640 ms in sequence"
    )

    compared = run_command("compare in --runs 200")
    expect compared.exit_code == 0 and not compared.stdout.contains("no run reached")
  })
}

test "the example's cart takes no longer for being full, and is refused if it's too long"
    with scenarios {
  with_source(marketplace, () => {
    expect run_command("plan in --handler cart_page").stdout
      .contains("Slowest chain: 90 ms, where the same branches take 2465 ms in sequence")
    expect run_command("trace in --handler cart_page --set size(cart.items)=21").stdout
      .ends_with("\"status\": 413}\n")
  })
}
