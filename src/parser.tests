// Returns the column and the message of the mistake in a source of one line.
fn mistake_in(source: Str) -> Text {
  _ = parse(source) catch mistake { return "{mistake.at + 1}: {mistake.message}" }
  "none"
}

test "a service has parameters, a reply, a delay and effects" {
  program = parse("""
    things cart, stock  # What the services keep.
    type Line = \{ id: int, tags: [text], }
    service cart.add(line: Line) -> bool takes 30ms reads stock changes cart
    service ping() takes 0ms
    """)
  line: Type = :record(Map.of_pairs([("id", :int), ("tags", :list(:text))]))
  expect program.services == [
    Service {
      name: "cart.add",
      parameters: Map.of_pairs([("line", line)]),
      reply: :bool,
      typical_ms: 30,
      reads: ["stock"],
      changes: ["cart"],
    },
    Service { name: "ping", typical_ms: 0 },
  ]
}

test "a service keeps every thing that it lists" {
  service = parse("things a, b, c service s() takes 1ms reads a, b, a changes c, b").services[0]
  expect service.reads == ["a", "b"] and service.changes == ["c", "b"]
}

test "a service may end with `never guessed`, whose words are still free as names" {
  program = parse("""
    things never, guessed
    type never = int
    service never(guessed: never) -> never takes 1ms reads never never guessed
    service guessed() takes 1ms reads guessed changes never
    service both() takes 1ms reads never changes guessed never guessed
    service plain() takes 1ms never guessed
    handler never(never: int) \{ guessed = never(never) return guessed }
    """)
  expect program.services.map(service => service.is_never_guessed) == [true, false, true, true]
}

test "mistakes in declarations" {
  expect mistake_in("service a() takes 1ms never") == "28: expected `guessed`"
  expect mistake_in("things x service a() takes 1ms never guessed reads x").starts_with("46: ")
  expect mistake_in("things stock service a() takes 1ms changes stok")
    == "44: no thing `stok` is declared above"
  expect mistake_in("things a, a") == "11: `a` is declared twice"
  expect mistake_in("type int = text") == "6: `int` is declared twice"
  expect mistake_in("service a() takes 1ms service a() takes 1ms") == "31: `a` is declared twice"
  expect mistake_in("service a(x: int, x: int)") == "19: `x` is declared twice"
  expect mistake_in("service a(x: int y: int)") == "18: expected `,` or `)`"
  expect mistake_in("type A = [A]") == "11: no type `A` is declared above"
  expect mistake_in("things 1") == "8: expected a name"
  expect mistake_in("type A = " + "[".repeat(1000)) == "160: this is nested too deeply"
  expect mistake_in("service a() " + each("", "takes 4", "takes -4ms", "takes 86400001ms"))
    == "13: expected a typical delay of up to a day, such as `takes 40ms`"
}

fn fallback_of(reply: Str, written: Str) -> Text? {
  parse("service a() -> {reply} takes 1ms otherwise {written}").services[0].fallback?.json()
}

test "a fallback is a written value of the reply's type" {
  expect fallback_of("int", "-1_000  # A comment.") == "-1000"
  expect fallback_of("text", `"é\n"`) == `"é\n"`
  expect fallback_of("[bool]", "[true, false,]") == "[true, false]"
  expect fallback_of("[opaque]", "[]") == "[]"
  expect fallback_of(`{ b: [[int]], a: {} }`, `{ a: {}, b: [[], [0]] }`)
    == `{"a": {}, "b": [[], [0]]}`
}

test "`otherwise` comes after a service's other parts, and is still free as a name" {
  program = parse("""
    service a() -> int takes 1ms otherwise 1 things otherwise
    service b() -> int takes 1ms reads otherwise otherwise 2 type otherwise = int
    service c() -> otherwise takes 1ms reads otherwise never guessed otherwise 3
    service otherwise(otherwise: int) takes 1ms changes otherwise
    service d() -> \{ otherwise: int } takes 1ms otherwise \{ otherwise: 4 }
    handler otherwise(otherwise: int) \{ otherwise(otherwise) otherwise = 1 return otherwise }
    """)
  expect program.services.map(service => service.fallback?.json() else "none")
    == ["1", "2", "3", "none", `{"otherwise": 4}`]
}

fn mistake_in_fallback(reply: Str, written: Str) -> Text {
  mistake_in("service a() -> {reply} takes 1ms otherwise {written}")
}

test "only a read with a reply may have a fallback" {
  expect mistake_in("things x service a() -> int takes 1ms changes x otherwise 0")
    == "49: a service with `changes` can't have `otherwise`"
  expect mistake_in("service a() takes 1ms otherwise 0")
    == "23: a service with no reply can't have `otherwise`"
}

test "a mistake in a fallback is pointed out" {
  intro = "in the value after `otherwise`,"
  expect mistake_in_fallback("[int]", "[1, true]") == "46: {intro} expected a written int"
  expect mistake_in_fallback("opaque", "0") == "43: {intro} nothing that's written can be opaque"
  expect mistake_in_fallback(`{ n: int }`, `{}`) == "47: {intro} the field `n` is missing"
  expect mistake_in_fallback(`{ n: int }`, `{ m: 1 }`) == "49: {intro} no field `m` is declared"
  expect mistake_in_fallback("int", "1 + 2")
    == "42: expected the declaration to end after `otherwise` and one written value"
}

fn refuses_each(reply: Str, values: [Str]) {
  for written in values {
    expect mistake_in_fallback(reply, written).contains("`otherwise`")
  }
}

test "anything else after `otherwise` is a mistake that has that word" {
  refuses_each("int", ["", "n", "a()", "(1)", "--1", "-", "1.5", "_1", "9223372036854775808"])
  refuses_each("int", ["true", `"1"`, "[]", "0 reads x", "0 never guessed", "0 otherwise 0"])
  refuses_each("text", ["1", "kopi", `"a`, `"\q"`, `"a" + "b"`])
  refuses_each("bool", ["0", "not true", "trueish", "true or false", "1 < 2"])
  refuses_each("[int]", ["1", "[", "[1 2]", "[,]", "[[]]", "[1 + 1]", "[] + []", `{}`])
  refuses_each(`{ n: int }`, ["[]", `{ n }`, `{ n: 1, n: 1 }`, `{ n: "" }`, `{ n: 1`, `{ n: 1 }.n`])
  expect mistake_in_fallback("[[int]]", "[".repeat(5000)).contains("`otherwise`")
}

// Writes an expression out again, with every operation in parentheses.
fn spell(expression: Expression) -> Text {
  match expression.form {
    :constant(:int(number)) => "{number}"
    :constant(:text(text)) => "'{text}'"
    :constant(:bool(truth)) => "{truth}"
    :variable(name) => name
    :field(record, name) => "{spell(record)}.{name}"
    :unary(operator, operand) => "({operator.name} {spell(operand)})"
    :binary(operator, left, right) => "({spell(left)} {operator.symbol} {spell(right)})"
    :record(fields) => "<{fields.map((name, field) => "{name}={spell(field)}").join(" ")}>"
    :list(items) => "[{items.map(item => spell(item)).join(" ")}]"
    :call(call) => "call{call.service}[{call.arguments.map(item => spell(item)).join(" ")}]"
  }
}

fn reading_of(expression: Str) -> Text {
  program = parse("service a.b() takes 1ms handler page() \{ return {expression} }")
  :respond(page) = program.handlers[0].body[0].action else panic("it's a return")
  spell(page)
}

test "operators bind as they do in Python" {
  expect reading_of("1 - 2 - 3 * 4 % 5") == "((1 - 2) - ((3 * 4) % 5))"
  expect reading_of("a or not b <= 2 and order") == "(a or ((invert (b <= 2)) and order))"
  expect reading_of("-a.b * -7 / (2 + size(c))") == "(((negate a.b) * -7) / (2 + (size c)))"
}

test "calls, records, lists and texts" {
  expect reading_of("a.b(a.b, true).c") == "call0[a.b true].c"
  expect reading_of(`{ a, b: [1_000, "#\"é\\\n"] }`) == "<a=a b=[1000 '#\"é\\\n']>"
}

test "else if is a branch inside a branch" {
  body = parse("handler page() \{ if a \{} else if b \{ x = 1 } return x }").handlers[0].body
  expect body.size == 2
  expect body[0].action is :branch(_, [], [inner]) and inner.action is :branch(_, [_], [])
}

fn mistake_in_body(body: Str) -> Text { mistake_in("handler h() \{ {body} }") }

test "mistakes in handlers" {
  expect mistake_in_body("x = a.b()") == "19: no service `a.b` is declared above"
  expect mistake_in_body("x + 1") == "17: expected `=`"
  expect mistake_in_body("true = 1") == "15: `true` is a reserved word"
  expect mistake_in_body("x = 1 < 2 < 3") == "25: comparisons can't be chained"
  expect mistake_in_body("x = \{ a, a }") == "24: `a` is declared twice"
  expect mistake_in_body("x = 9223372036854775808") == "19: this number is too large"
  expect mistake_in_body(`x = "a`) == "19: this text doesn't end on its line"
  expect mistake_in_body(`x = "\q"`) == `21: expected ", \ or n after a backslash`
  expect mistake_in_body("x =") == "19: expected a value"
  expect mistake_in("handler h() \{} handler h() \{}") == "24: `h` is declared twice"
  expect mistake_in("service size() takes 1ms") == "9: `size` is a reserved word"
}

test "every kind of deep nesting is refused" {
  deep = each("(", "[", "-", "not ", "a + ", "a.", "size(").repeat(5000)
  expect mistake_in_body("x = {deep}a").ends_with("this is nested too deeply")
  expect mistake_in_body(each("if a \{", "if a \{} else ").repeat(5000)).ends_with("too deeply")
}

test "a loop's words are still free as names" {
  body = parse("""
    service for(in: int) takes 1ms service for.of() takes 1ms
    handler for(of: [int]) \{
      for = 1 for(for) for.of() first = for
      for in in first 1_0 of of \{ for for in first 100 of (first) \{} }
    }
    """).handlers[0].body
  :repeat(outer) = body[4].action else panic("it's a loop")
  :repeat(inner) = outer.body[0].action else panic("it's a loop")
  expect (outer.name, outer.rounds, spell(outer.list)) == ("in", 10, "of")
  expect (inner.name, inner.rounds, spell(inner.list)) == ("for", 100, "first")
}

test "a loop's limit is a written number from 1 to 100" {
  count = each("0", "101", "-1", "n", "_3", "(3)", "1 + 2", "1.5", "", "99999999999999999999")
  message = "24: expected `first N of`, where N is a written number from 1 to 100"
  expect mistake_in_body("for x in first {count} of xs \{}") == message
  expect mistake_in_body("for x in xs \{}") == message
}

test "other mistakes in loops" {
  expect mistake_in_body("for x first 3 of xs \{}") == "21: expected `in`"
  expect mistake_in_body("for if in first 3 of xs \{}") == "19: `if` is a reserved word"
  expect mistake_in_body("for x in first 1 of xs \{".repeat(5000)).ends_with("too deeply")
}
