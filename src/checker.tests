import random

const declarations = """
  service get(id: int) -> \{ a: int, b: [text] } takes 1ms
  service put(item: \{ a: int, b: [text] }) takes 1ms
  service raw() -> opaque takes 1ms
  """

fn mistake_in(body: Str) -> Text {
  _ = read_program("{declarations} handler h(n: int, c: bool) \{ {body} }") catch mistake {
    return mistake.message
  }

  "none"
}

test "what's allowed" {
  expect "none" == mistake_in(
    each(
      "put(\{ b: [], a: -n / 2 % -3 }) put(get(1)) return raw()",
      "x = [] if c \{ x = get(n).b } return size(x) > 0 and not c",
      "if c \{ x = 1 } else \{ return false } return x",
      "if c \{ return 1 } else if n == 2 \{ return [[], [1]] } else \{ return \"a\" + \"b\" }",
      "x = 1 x = x == 1 if c \{ y = 1 } else \{ y = true } return x or c",
    )
  )
}

test "every path returns once, and sets what it uses" {
  expect mistake_in("if c \{ return 1 }") == "`h` can end without a `return`"
  expect mistake_in("return 1 get(1)") == "this can never run, as the handler has returned"
  expect mistake_in("if c \{ x = 1 } return x") == "`x` isn't set on every path to here"
  expect mistake_in("if c \{ n = true } return n")
    == "`n` has different types in the branches above"
}

test "calls match their declarations" {
  expect mistake_in("return get()") == "`get` takes 1 argument"
  expect mistake_in("return get(c)") == "expected int, but this is bool"
  expect mistake_in("return put(get(1))") == "`put` has no reply to use"
  expect mistake_in("put(\{ a: 1 })") == "expected \{a: int, b: [text]}, but this is \{a: int}"
  expect mistake_in("return get(1).z") == "\{a: int, b: [text]} has no field `z`"
}

test "nothing but a call can fail" {
  expect mistake_in(each("if n \{}", "return not n", "return c and n", "return n or c"))
    == "expected bool, but this is int"
  expect mistake_in(each("return -c", "return c < c", "return n + c", "return [n, c]"))
    == "expected int, but this is bool"
  expect mistake_in("return size(n)") == "expected a list, but this is int"
  expect mistake_in("return raw() == raw()") == "expected int or text or bool, but this is opaque"
  expect mistake_in("return n {each("/", "%")} {each("0", "n")}")
    == "a divisor has to be a written number other than 0"
}

test "`+` joins two lists of one type" {
  expect mistake_in("put(\{ a: 1, b: [] + get(1).b + [\"x\"] + [] }) return [[]] + [[1]]") == "none"
  expect mistake_in("return [] + [1] + get(1).b") == "expected [int], but this is [text]"
  expect mistake_in("return [1] + 1") == "expected [int], but this is int"
  expect mistake_in("return c + c") == "expected int or text or a list, but this is bool"
  expect mistake_in("return [1] - [1]") == "expected int, but this is [int]"
}

fn mistake_in_loop(before: Str, body: Str, after: Str = "return 0") -> Text {
  mistake_in("{before} for x in first 10 of get(n).b \{ {body} } {after}")
}

test "a loop is over a list, and may have no rounds" {
  expect mistake_in("for x in first 3 of n \{} return 0") == "expected a list, but this is int"
  expect mistake_in_loop("", "get(x)") == "expected int, but this is text"
  expect mistake_in_loop("", "return x") == "none"
  expect mistake_in_loop("", "return x", "") == "`h` can end without a `return`"
}

test "nested loops have at most 100 rounds in all" {
  expect mistake_in_loop("", "for y in first 10 of [x] \{} for y in first 10 of [x] \{}") == "none"
  expect mistake_in_loop("", "for y in first 3 of [x] \{ if c \{ for z in first 4 of [] \{} } }")
    == "nested loops may have 100 rounds in all, but these have 120"
}

test "a loop's item is a new name, and can't be assigned" {
  expect mistake_in_loop("x = 1", "") == "`x` is set already"
  expect mistake_in_loop("", "for x in first 1 of [] \{}") == "`x` is set already"
  expect mistake_in_loop("", each("x = x", "if c \{ x = x }", "for y in first 1 of [] \{ x = x }"))
    == "`x` is a loop's item, and can't be assigned"
  expect mistake_in_loop("", "", "x = 1 return x") == "none"
}

test "what's first set in a round is set only there" {
  expect mistake_in_loop("", "", "return x") == "`x` isn't set on every path to here"
  expect mistake_in_loop("", "y = 1", "return y") == "`y` isn't set on every path to here"
  expect mistake_in_loop("", "if c \{ get(y) } y = 1") == "`y` isn't set on every path to here"
}

test "other variables end a round with the type that they had" {
  expect mistake_in_loop("", each("n = x n = 1", "if c \{ n = x return n }")) == "none"
  expect mistake_in_loop("", each("n = x", "if c \{ n = x }"))
    == "`n` has to be int at the end of each round"
  expect mistake_in_loop("l = [1]", "l = [x]") == "`l` has to be [int] at the end of each round"
  expect mistake_in_loop("l = []", "l = [l]") == "this is nested too deeply"
}

test "an empty list may gain an item type, which it has from then on" {
  expect mistake_in_loop("r = \{ a: 1, b: [] }", "put(r) r = \{ a: 1, b: r.b + [x] }") == "none"
  expect mistake_in_loop("l = []", "l = l + [x]", "return l + [1]")
    == "expected [text], but this is [int]"
  expect mistake_in_loop("k = [] l = []", "put(\{ a: 1, b: k }) k = l l = [1]")
    == "expected \{a: int, b: [text]}, but this is \{a: int, b: [int]}"
  expect mistake_in_loop("l = []", "for y in first 3 of l \{ get(y) } l = l + [x]")
    == "expected int, but this is text"
}

test "an item of an empty list fits anywhere, but the rest of the body is still checked" {
  fitting = each("put(y)", "n = y.a + size(y) * -y", "c = y or y == 1", "for z in first 1 of y \{}")
  expect mistake_in("for y in first 3 of [] \{ {fitting} } return 0") == "none"
  expect mistake_in("for y in first 3 of [] \{ z = y - c } return 0")
    == "expected int, but this is bool"
}

test "a record can't be put inside itself without end" {
  expect mistake_in("r = n {"r = \{ q: r, p: r } ".repeat(16)} return 1")
    == "this has more than 10,000 fields, counting those inside others"
  expect mistake_in("r = n {"r = \{ q: r } ".repeat(300)} return r") == "this is nested too deeply"
}

// The ways to make a type from the one before, as a declaration and as a value.
table Wrap | declared: Str       | built: Str          | copies: Int | fields: Int {
  list     | "[?]"               | "[?]"               | 1           | 0
  record   | `{ a: ? }`          | `{ a: ? }`          | 1           | 1
  wide     | `{ a: ?, b: bool }` | `{ a: ?, b: true }` | 1           | 2
  doubled  | `{ a: ?, b: ? }`    | `{ a: ?, b: ? }`    | 2           | 2
}

fn is_accepted(source: Str) -> Bool {
  _ = read_program(source) catch _ { return false }
  true
}

// The first `declared` wraps are named types, and a handler builds the rest on its input.
fn source_of(wraps: [Wrap], declared: Int) -> Text {
  var types = "type T0 = int\n", body = "", last = 0
  for index, wrap in wraps {
    if index < declared {
      last = index + 1
      types.add("type T{last} = {wrap.declared.replace("?", "T{index}")}\n")
    } else {
      body.add("r = {wrap.built.replace("?", "r")}\n")
    }
  }

  "{types}handler h(r: T{last}) \{\n{body}return r }"
}

test "a type is accepted just until it's 150 deep or has 10,000 fields, however it's built" {
  for seed in 0..60 {
    var rng = random.new(seed), wraps = List<Wrap>(), fields = 0
    while wraps.size < 150 and fields <= 10_000 {
      wrap = if rng.below(60) < seed / 2 { Wrap.doubled } else { Wrap.all[rng.below(3)] }
      wraps.push(wrap)
      fields = wrap.copies * fields + wrap.fields
    }

    for declared in [0, rng.below(wraps.size), wraps.size] {
      expect is_accepted(source_of(wraps[..wraps.size - 1], declared))
      expect not is_accepted(source_of(wraps, declared))
    }
  }
}
