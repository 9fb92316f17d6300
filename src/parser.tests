// Returns the column and the message of the mistake in a source of one line.
fn mistake_in(source: Str) -> Text {
  _ = parse(source) catch mistake { return "{mistake.at + 1}: {mistake.message}" }
  "none"
}

test "a service has parameters, a reply, a delay and effects" {
  program = parse("""
    things cart, stock  # What the services keep.
    type Line = \{ id: int, tags: [text], }
    service cart.add(line: Line) -> bool takes 30ms reads stock changes cart
    service ping() takes 0ms
    """)
  line: Type = :record(Map.of_pairs([("id", :int), ("tags", :list(:text))]))
  expect program.services == [
    Service {
      name: "cart.add",
      parameters: Map.of_pairs([("line", line)]),
      reply: :bool,
      typical_ms: 30,
      reads: ["stock"],
      changes: ["cart"],
    },
    Service { name: "ping", typical_ms: 0 },
  ]
}

test "mistakes in declarations" {
  expect mistake_in("things stock service a() takes 1ms changes stok")
    == "44: no thing `stok` is declared above"
  expect mistake_in("things a, a") == "11: `a` is declared twice"
  expect mistake_in("type int = text") == "6: `int` is declared twice"
  expect mistake_in("service a() takes 1ms service a() takes 1ms") == "31: `a` is declared twice"
  expect mistake_in("service a(x: int, x: int)") == "19: `x` is declared twice"
  expect mistake_in("service a(x: int y: int)") == "18: expected `,` or `)`"
  expect mistake_in("type A = [A]") == "11: no type `A` is declared above"
  expect mistake_in("things 1") == "8: expected a name"
  expect mistake_in("type A = " + "[".repeat(1000)) == "60: this is nested too deeply"
  expect mistake_in("service a() " + each("", "takes 4", "takes -4ms", "takes 86400001ms"))
    == "13: expected a typical delay of up to a day, such as `takes 40ms`"
}
