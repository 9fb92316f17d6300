// These tests run the real main on a simulated machine.
import server/scenarios { CommandResult, run_command }

const marketplace: Str = embed "../examples/marketplace.page"

// Runs a test's commands on a machine whose file "in" holds the source.
fn with_source(source: Str, scene: fn()) {
  scenarios.run(main, autostart: false, files: [("in", source)], scene)
}

test "check accepts a good file" with scenarios {
  with_source(marketplace, () => {
    expect run_command("check in") == CommandResult { stdout: "No mistakes in 2 handlers.\n" }
  })
}

test "a mistake is reported with its place, and a missing file with its name" with scenarios {
  with_source("things a\nthings b, a", () => {
    expect run_command("check in")
      == CommandResult { exit_code: 1, stderr: "in:2:11: `a` is declared twice\n" }
    expect run_command("check x")
      == CommandResult { exit_code: 2, stderr: "serentak: x: no such file or folder\n" }
  })
}

test "a file from a Windows editor is read like any other" with scenarios {
  with_source("\u{feff}{marketplace.replace("\n", "\r\n")}", () => {
    expect run_command("check in") == CommandResult { stdout: "No mistakes in 2 handlers.\n" }
  })
}

const small = """
  things cart
  service product(id: int) -> \{ price: int, rare: bool } takes 40ms
  service reviews(id: int) -> [text] takes 60ms
  service add(id: int) takes 20ms changes cart
  handler page(id: int) \{
    if product(id).rare \{ add(id) }
    return \{ price: product(id).price, reviews: size(reviews(id)) }
  }
  """

test "compare sums up both versions, and names the calls that it never reached" with scenarios {
  with_source(small, () => {
    expect run_command("compare in --jitter 0 --failures 0 --set product.rare=false").stdout == """
      page: both versions agreed in 1,000 runs, on 1,000 pages and 0 failures.

                       sequential  concurrent  speedup
      median               140 ms       60 ms     2.3x
      95th percentile      140 ms       60 ms     2.3x
      slowest              140 ms       60 ms     2.3x
      calls per page          3.0         2.0

      Lines with a call that no run reached: 6. Try --set or more --runs.

      """
    expect run_command("compare in --runs 50 --fail reviews").stdout
      == "page: both versions agreed in 50 runs, on 0 pages and 50 failures.\n"
  })
}

table BadOption | arguments: Str         | message: Str {
  handler       | "--handler x"          | "--handler x: there's no such handler"
  service       | "--fail x"             | "--fail x: there's no such service"
  path          | "--set product.x=1"    | "--set product.x: no input or reply has that name"
  number        | "--set id=x"           | "--set id: expected an int"
  truth         | "--set product.rare=1" | "--set product.rare: expected true or false"
  list          | "--set reviews=1"      | "--set reviews: a list or a record can't be set"
}

test "an option that names nothing, or has the wrong type, is refused" with scenarios {
  with_source(small, () => {
    for option in BadOption.all {
      expect run_command("compare in {option.arguments}")
        == CommandResult { exit_code: 2, stderr: "serentak: {option.message}\n" }
    }
  })
}

test "a file with no handler is refused" with scenarios {
  with_source("", () => {
    expect run_command("compare in")
      == CommandResult { exit_code: 1, stderr: "in: there's no handler\n" }
  })
}

test "trace draws both versions on one scale" with scenarios {
  with_source(small, () => {
    result = run_command("trace in --set id=7 --set product.rare=true --set product.price=5")
    expect result.stdout.starts_with("""
      page(id: 7)

      Sequential: 160 ms
          0   40  #######.......................  product(7)
         40   60  .......####...................  add(7)
         60  100  ...........#######............  product(7)
        100  160  ..................############  reviews(7)

      Concurrent: 60 ms
         0  40  #######.......................  product(7)
         0  60  ###########...................  reviews(7)
        40  60  .......####...................  add(7)

      Both return \{"price": 5, "reviews":
      """)
  })
}

test "trace shows a failure, and the calls that it made needless" with scenarios {
  with_source(small, () => {
    expect run_command("trace in --set id=7 --fail product").stdout.ends_with("""
      Concurrent: 40 ms
        0  40  ##############################  product(7) (failed)
        0  40  ##############################  reviews(7) (not needed, canceled)

      Both report that product failed on line 6.

      """)
  })
}

test "trace can print JSON" with scenarios {
  with_source("service a(n: int) takes 5ms handler h(n: int) \{ a(n) return 1 }", () => {
    call = `{"arguments": [7], "end_ms": 5, "reply": null, "service": "a", "start_ms": 0}`
    run = `{"calls": [` + call + `], "elapsed_ms": 5, "page": 1}`
    expect run_command("trace in --json --set n=7").stdout
      == `{"concurrent": `
        + run
        + `, "handler": "h", "inputs": {"n": 7}, "sequential": `
        + "{run}}\n"
  })
}

test "compile prints a module, with every handler or the one that's asked for" with scenarios {
  with_source(marketplace, () => {
    expect run_command("compile in").stdout.count("async def handle_") == 2
    module = run_command("compile in --handler buy_now").stdout
    expect module.count("async def handle_") == 1 and module.contains("def handle_buy_now(")
  })
}

test "the example's plan and comparison" with scenarios {
  with_source(marketplace, () => {
    planned = run_command("plan in --handler product_page").stdout
    expect planned.starts_with("product_page: 15 calls, 13 after merging\n")
    expect planned.contains(
      "Slowest chain: 195 ms, where the same branches take 640 ms in sequence"
    )

    compared = run_command("compare in --runs 200")
    expect compared.exit_code == 0 and not compared.stdout.contains("no run reached")
  })
}
