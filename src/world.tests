import ./checker

const source = """
  things stock, cart
  service count() -> \{ left: [[int]], batch: [int], shelf: text, sold: int } takes 100ms reads stock
  service reserve() takes 5ms changes stock
  service add() takes 5ms changes cart
  handler page(id: int, tier: text) \{ return tier == "gold" and id == 123457 }
  """

const count = Request { service: 0, arguments: [] }

fn in_world(scenario: Scenario, scene: fn(edit World)) {
  program = checker.read_program(source)
  var world = World(program.services, program.handlers[0], scenario)
  scene(edit world)
}

test "a reply changes when what it reads does, and only then" {
  in_world(Scenario { seed: each(1..20) }, world => {
    before = world.answer(count)
    world.apply(Request { service: 2, arguments: [] })
    expect world.answer(count) == before
    world.apply(Request { service: 1, arguments: [] })
    expect world.answer(count) != before
  })
}

test "a delay is within the jitter of the typical one" (seed: Int, jitter: Percent) {
  in_world(Scenario { seed, jitter }, world => {
    expect 100 - jitter <= world.answer(count).delay_ms <= 100 + jitter
  })
}

test "calls can be made to fail, and values can be fixed" {
  in_world(each(Scenario { failing: ["count"] }, Scenario { failure_rate: 100 }), world => {
    expect world.answer(count).reply is none
  })

  seven = value.of_int(7)
  in_world(Scenario { fixed: Map.of_pairs([("id", seven), ("count.sold", seven)]) }, world => {
    expect world.inputs().get("id") == seven
    expect world.answer(count).reply is some(reply) and reply.field("sold") == seven
  })
}

test "a list has the size that's set, and the other values stay as they were" (
  seed: Int,
  size: ListSize,
) {
  in_world(Scenario { seed }, plain => {
    in_world(Scenario { seed, sizes: Map.of_pairs([("count.left", size)]) }, sized => {
      before = plain.answer(count).reply else panic("no call fails")
      after = sized.answer(count).reply else panic("no call fails")
      expect after.field("left") is :list(items) and items.size == size
      expect ["batch", "shelf", "sold"].all(name => after.field(name) == before.field(name))
    })
  })
}

test "values that the handler looks for turn up" {
  var seen = List<Value>()
  for seed in 0..100 {
    in_world(Scenario { seed }, world => seen.append(world.inputs().values()))
  }

  expect seen.has(:text("gold")) and seen.has(value.of_int(123457))
}

test "a hint mostly goes to the name that it's compared with" {
  var hinted = 0
  for seed in 0..200 {
    in_world(Scenario { seed }, world => {
      if world.answer(count).reply?.field("shelf") == :text("gold") { hinted += 1 }
    })
  }

  expect 0 < hinted < 20
}

fn made_up_input(written_type: Str, seed: Int) -> Value {
  program = checker.read_program("handler page(input: {written_type}) \{ return 1 }")
  scenario = Scenario { seed }
  World(program.services, program.handlers[0], scenario).inputs()["input"]
}

test "lists inside lists don't multiply without end" {
  expect made_up_input("[".repeat(25) + "int" + "]".repeat(25), each(1..10)).json().size < 2000
}

fn part_count(made_up: Value) -> Int {
  1 + match made_up {
    :list(items) => items.sum(item => part_count(item))
    :record(fields) => fields.values().sum(field => part_count(field))
    :int(_) | :text(_) | :bool(_) | :nothing => 0
  }
}

test "a made-up value has at most 27 parts for each part of its type" {
  for seed in 0..200 {
    var rng = random.new(seed), written = "int", parts = 1
    for _ in 0..rng.below(30) {
      is_list = rng.below(4) > 0
      written = if is_list { "[{written}]" } else { "\{ a: {written}, b: [text] }" }
      parts += if is_list { 1 } else { 3 }
    }

    expect part_count(made_up_input(written, seed)) <= 27 * parts
  }
}
