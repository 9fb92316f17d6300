// Writes random handlers. They have few things, services and numbers, so that their calls often
// conflict or repeat.
import random

// `items` has the names of the loops that are open, whose items are ints.
type Writer { rng: random.Rng, has_loops: Bool, items: List<Text> = [] }

// What a handler may have, beyond calls and branches.
pub data Features {
  never_guessed: Bool = false,  // About half of the services are never guessed.
  loops: Bool = false,
  fallbacks: Bool = false,  // About three quarters of the reads have one. Nothing else differs.
}

// Returns the features for one of many seeds, so that every mix of the first two comes up.
pub fn Features.mixed(seed: Int) -> Features {
  Features { never_guessed: seed % 3 == 0, loops: seed % 2 == 0 }
}

// The kinds of handler, in the order that `of_every_kind` gives them.
table Kind           | count: Int {
  plain              | 4000
  with_never_guessed | 1000
  with_loops         | 1500
  with_fallbacks     | 1500
}

fn Kind.features(self, seed: Int) -> Features {
  match self {
    :plain => Features {}
    :with_never_guessed => Features { never_guessed: true }
    :with_loops => Features { ..Features.mixed(seed), loops: true }
    :with_fallbacks => Features { ..Features.mixed(seed), fallbacks: true }
  }
}

// Returns 8,000 handlers. Each one's seed is its position.
pub fn of_every_kind() -> List<Text> {
  var sources = List<Text>()
  for kind in Kind.all {
    for seed in sources.size..sources.size + kind.count {
      sources.push(source(seed, kind.features(seed)))
    }
  }

  sources
}

// The handler has the variables a and b, which are ints, the bool c and the record r. It never uses
// `unused`, which may have any type. If it may have loops, it also has the list l.
pub fn source(seed: Int, features: Features = Features {}) -> Text {
  plain = without_fallbacks(seed, features)
  if features.fallbacks { with_fallbacks(plain, seed) } else { plain }
}

fn without_fallbacks(seed: Int, features: Features) -> Text {
  has_loops = features.loops
  var writer = Writer { rng: random.new(seed), has_loops }, text = "things x, y\n"
  for declaration in [
    "pure(n: int) -> int takes ?",
    "flag(n: int) -> bool takes ?",
    "get_x(n: int) -> int takes ? reads x",
    "get_xy(n: int) -> \{ p: int, q: int } takes ? reads x, y",
    "has_y(n: int) -> bool takes ? reads y",
    "set_x(n: int) -> int takes ? changes x",
    "set_y(n: int) -> bool takes ? reads x changes y",
  ] {
    mark = if features.never_guessed and writer.rng.below(2) == 0 { " never guessed" } else { "" }
    text.add("service {declaration.replace("?", "{10 * writer.rng.below(8)}ms")}{mark}\n")
  }

  if has_loops {
    text.add("service ids(n: int) -> [int] takes {10 * writer.rng.below(8)}ms\n")
    text.add("service ids_x() -> [int] takes {10 * writer.rng.below(8)}ms reads x\n")
  }

  (input, field) = if has_loops { (", l: [int]", ", l") } else { ("", "") }
  "{text}handler page(a: int, b: int, c: bool, r: \{ p: int, q: int }{input}) \{\n"
    + "{writer.statements(if has_loops { 5 } else { 8 }, 3)}return \{ a, b, c, r{field} }\n}\n"
}

fn with_fallbacks(plain: Str, seed: Int) -> Text {
  var rng = random.new(seed)
  lines: List<Text> = plain.lines().map(line => {
    is_read = line.starts_with("service") and not line.contains("changes")
    if is_read and rng.below(4) > 0 {
      "{line} otherwise {fallback_for(line, edit rng)}"
    } else {
      line
    }
  })

  lines.join("\n")
}

fn fallback_for(declaration: Str, edit rng: random.Rng) -> Text {
  number = rng.below(3) - 1
  if declaration.contains("-> int") { return "{number}" }
  if declaration.contains("-> bool") { return "{rng.below(2) == 0}" }
  if declaration.contains("-> [int]") {
    return if number == 0 { "[]" } else { "[{number}, 2]" }
  }

  "\{ q: 2, p: {number} }"
}

fn Writer.statements(edit self, most: Int, depth: Int) -> Text {
  List.filled_by(@rng.below(most + 1), _ => "{@statement(depth)}\n").join("")
}

fn Writer.statement(edit self, depth: Int) -> Text {
  if @has_loops and depth > 0 and @rng.below(3) == 0 { return @repeat(depth) }
  if @has_loops and @rng.below(10) == 0 { return "l = {@list(2)}" }

  match @rng.below(if depth > 0 { 10 } else { 6 }) {
    0 => "a = {@int(2)}"
    1 => "b = {@int(2)}"
    2 => "c = {@bool(2)}"
    3 if not @items.is_empty() => "r = {@record(2)}"
    3 => "r = {@record(2)} unused = {@anything()}"
    4 => "set_x({@int(1)})"
    5 => "get_x({@int(0)})"
    6 | 7 => "if {@bool(2)} {@side(depth, true)}"
    8 => "if {@bool(2)} {@side(depth, true)} else {@side(depth, false)}"
    else => "if {@bool(2)} {@side(depth, false)} else {@side(depth, true)}"
  }
}

fn Writer.side(edit self, depth: Int, may_return: Bool) -> Text {
  body = @statements(3, depth - 1)
  end = if may_return and @rng.below(3) == 0 { "return [{@int(1)}]\n" } else { "" }
  "\{\n{body}{end}}"
}

fn Writer.repeat(edit self, depth: Int) -> Text {
  name = "item{@items.size}"
  head = "for {name} in first {1 + @rng.below(3)} of {@list(1)}"
  @items.push(name)
  body = @side(depth, @rng.below(4) == 0)
  _ = @items.pop()
  "{head} {body}"
}

fn Writer.list(edit self, depth: Int) -> Text {
  match @rng.below(if depth > 0 { 7 } else { 5 }) {
    0 | 1 => "l"
    2 => "ids({@int(0)})"
    3 => "ids_x()"
    4 => "[{List.filled_by(@rng.below(3), _ => @int(depth)).join(", ")}]"
    5 => "l + [{@int(depth)}]"
    else => "({@list(depth - 1)} + {@list(depth - 1)})"
  }
}

fn Writer.int(edit self, depth: Int) -> Text {
  if not @items.is_empty() and @rng.below(4) == 0 { return @items[@rng.below(@items.size)] }

  match @rng.below(if depth > 0 { 12 } else { 4 }) {
    0 | 1 => "1"
    2 => "a"
    3 => "b"
    4 => "pure({@int(depth - 1)})"
    5 | 6 | 7 => "get_x({@int(depth - 1)})"
    8 => "set_x({@int(depth - 1)})"
    9 => "{@record(depth)}.p"
    10 => "({@int(depth - 1)} - {@int(depth - 1)})"
    else => "size([{@int(depth - 1)}])"
  }
}

fn Writer.bool(edit self, depth: Int) -> Text {
  if @has_loops and @rng.below(12) == 0 { return "size({@list(0)}) > {@rng.below(3)}" }

  match @rng.below(if depth > 0 { 11 } else { 3 }) {
    0 | 1 => "c"
    2 => "flag({@int(0)})"
    3 | 4 => "has_y({@int(depth - 1)})"
    5 => "set_y({@int(depth - 1)})"
    6 => "not {@bool(depth - 1)}"
    7 => "({@bool(depth - 1)} and {@bool(depth - 1)})"
    8 => "({@bool(depth - 1)} or {@bool(depth - 1)})"
    9 => "{@int(depth - 1)} < {@int(depth - 1)}"
    else => "{@rng.below(2) == 0}"
  }
}

fn Writer.anything(edit self) -> Text {
  match @rng.below(4) {
    0 => "r"
    1 => "c"
    2 => "\{ p: {@anything()} }"
    else => "\{ other: {@anything()} }"
  }
}

fn Writer.record(edit self, depth: Int) -> Text {
  match @rng.below(3) {
    0 => "r"
    1 => "get_xy({@int(depth - 1)})"
    else => "\{ q: {@int(depth - 1)}, p: {@int(depth - 1)} }"
  }
}
