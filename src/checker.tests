import random

const declarations = """
  service get(id: int) -> \{ a: int, b: [text] } takes 1ms
  service put(item: \{ a: int, b: [text] }) takes 1ms
  service raw() -> opaque takes 1ms
  """

fn mistake_in(body: Str) -> Text {
  _ = read_program("{declarations} handler h(n: int, c: bool) \{ {body} }") catch mistake {
    return mistake.message
  }

  "none"
}

test "what's allowed" {
  expect "none" == mistake_in(
    each(
      "put(\{ b: [], a: -n / 2 % -3 }) put(get(1)) return raw()",
      "x = [] if c \{ x = get(n).b } return size(x) > 0 and not c",
      "if c \{ x = 1 } else \{ return false } return x",
      "if c \{ return 1 } else if n == 2 \{ return [[], [1]] } else \{ return \"a\" + \"b\" }",
      "x = 1 x = x == 1 if c \{ y = 1 } else \{ y = true } return x or c",
    )
  )
}

test "every path returns once, and sets what it uses" {
  expect mistake_in("if c \{ return 1 }") == "`h` can end without a `return`"
  expect mistake_in("return 1 get(1)") == "this can never run, as the handler has returned"
  expect mistake_in("if c \{ x = 1 } return x") == "`x` isn't set on every path to here"
  expect mistake_in("if c \{ n = true } return n")
    == "`n` has different types in the branches above"
}

test "calls match their declarations" {
  expect mistake_in("return get()") == "`get` takes 1 argument"
  expect mistake_in("return get(c)") == "expected int, but this is bool"
  expect mistake_in("return put(get(1))") == "`put` has no reply to use"
  expect mistake_in("put(\{ a: 1 })") == "expected \{a: int, b: [text]}, but this is \{a: int}"
  expect mistake_in("return get(1).z") == "\{a: int, b: [text]} has no field `z`"
}

test "nothing but a call can fail" {
  expect mistake_in(each("if n \{}", "return not n", "return c and n", "return n or c"))
    == "expected bool, but this is int"
  expect mistake_in(each("return -c", "return c < c", "return n + c", "return [n, c]"))
    == "expected int, but this is bool"
  expect mistake_in("return size(n)") == "expected a list, but this is int"
  expect mistake_in("return raw() == raw()") == "expected int or text or bool, but this is opaque"
  expect mistake_in("return n {each("/", "%")} {each("0", "n")}")
    == "a divisor has to be a written number other than 0"
}

test "`+` joins two lists of one type" {
  expect mistake_in("put(\{ a: 1, b: [] + get(1).b + [\"x\"] + [] }) return [[]] + [[1]]") == "none"
  expect mistake_in("return [] + [1] + get(1).b") == "expected [int], but this is [text]"
  expect mistake_in("return [1] + 1") == "expected [int], but this is int"
  expect mistake_in("return c + c") == "expected int or text or a list, but this is bool"
  expect mistake_in("return [1] - [1]") == "expected int, but this is [int]"
}

test "a record can't be put inside itself without end" {
  expect mistake_in("r = n {"r = \{ q: r, p: r } ".repeat(16)} return 1")
    == "this has more than 10,000 fields, counting those inside others"
  expect mistake_in("r = n {"r = \{ q: r } ".repeat(300)} return r") == "this is nested too deeply"
}

// The ways to make a type from the one before, as a declaration and as a value.
table Wrap | declared: Str       | built: Str          | copies: Int | fields: Int {
  list     | "[?]"               | "[?]"               | 1           | 0
  record   | `{ a: ? }`          | `{ a: ? }`          | 1           | 1
  wide     | `{ a: ?, b: bool }` | `{ a: ?, b: true }` | 1           | 2
  doubled  | `{ a: ?, b: ? }`    | `{ a: ?, b: ? }`    | 2           | 2
}

fn is_accepted(source: Str) -> Bool {
  _ = read_program(source) catch _ { return false }
  true
}

// The first `declared` wraps are named types, and a handler builds the rest on its input.
fn source_of(wraps: [Wrap], declared: Int) -> Text {
  var types = "type T0 = int\n", body = "", last = 0
  for index, wrap in wraps {
    if index < declared {
      last = index + 1
      types.add("type T{last} = {wrap.declared.replace("?", "T{index}")}\n")
    } else {
      body.add("r = {wrap.built.replace("?", "r")}\n")
    }
  }

  "{types}handler h(r: T{last}) \{\n{body}return r }"
}

test "a type is accepted just until it's 150 deep or has 10,000 fields, however it's built" {
  for seed in 0..60 {
    var rng = random.new(seed), wraps = List<Wrap>(), fields = 0
    while wraps.size < 150 and fields <= 10_000 {
      wrap = if rng.below(60) < seed / 2 { Wrap.doubled } else { Wrap.all[rng.below(3)] }
      wraps.push(wrap)
      fields = wrap.copies * fields + wrap.fields
    }

    for declared in [0, rng.below(wraps.size), wraps.size] {
      expect is_accepted(source_of(wraps[..wraps.size - 1], declared))
      expect not is_accepted(source_of(wraps, declared))
    }
  }
}
