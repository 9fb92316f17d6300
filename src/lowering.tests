import ./helpers

// Returns, for each call in the source, the position of the one that's made for it.
fn makers(body: Str) -> List<Int> {
  program = helpers.program_of("{body} return 0")
  flatten(program.services, program.handlers[0]).steps.map(step => Int(step.maker))
}

test "the same read is made once, however it's spelled" {
  expect makers("count(1) count(2) n = 1 count(n) quick(1)") == [0, 1, 0, 3]
  expect makers("a = quick(0) slow(a + 1) slow(\{ n: quick(0) }.n + 1)") == [0, 1, 0, 1]
  expect makers("if yes() \{ count(1) } else \{ count(1) } count(1)") == [0, 1, 1, 1]
}

test "changes are never merged" { expect makers("reserve(1) reserve(1)") == [0, 1] }

test "a read is made again after a change to its thing, and no other" {
  expect makers("count(1) reserve(1) count(1) count(1)") == [0, 1, 2, 2]
  expect makers("count(1) if yes() \{ reserve(1) } count(1)") == [0, 1, 2, 3]
  expect makers("count(1) add(1) count(1)") == [0, 1, 0]
}

test "a change that can't have run doesn't stop a merge" {
  expect makers("count(1) if on \{ reserve(1) return 1 } count(1)") == [0, 1, 0]
  expect makers("count(1) if on \{ reserve(1) } if not on \{ count(1) }") == [0, 1, 0]
}

test "a merged read doesn't pass an old reply on past a change" {
  expect makers("count(1) if on \{ reserve(1) } else \{ count(1) } count(1)") == [0, 1, 0, 3]
}
