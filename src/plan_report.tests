import ./helpers

fn report_of(body: Str) -> Text {
  program = helpers.program_of(body)
  report(program.services, program.handlers[0])
}

test "each call is listed with what it waits for, and then comes the slowest chain" {
  body = """
    n = quick(1)
    if yes() \{ count(n) }
    if on \{ reserve(quick(1)) } else \{ quick(2) }
    return count(n + quick(0))
    """
  expect report_of(body) == """
    page: 8 calls, 7 after merging

    #  line  call     takes  conditions from  waits for
    1     1  quick    10 ms                   nothing
    2     2  yes      30 ms                   nothing
    3     2  count    20 ms  2                data from 1; its conditions, as a change may follow
    4     3  quick           inputs           (merged with 1)
    5     3  reserve  40 ms  inputs           all earlier calls, as it changes stock
    6     3  quick    10 ms  inputs           nothing
    7     4  quick    10 ms                   nothing
    8     4  count    20 ms                   data from 1, 7; what 5 may change

    Slowest chain: 110 ms, where the same branches take 140 ms in sequence
    2  yes       0  to   30 ms
    3  count    30  to   50 ms
    5  reserve  50  to   90 ms
    8  count    90  to  110 ms
    Those branches skip 6.

    """
  expect report_of("return 1") == "page: 0 calls, 0 after merging\n"
}

test "a read that's never guessed says so, if it waits for a call on that account" {
  expect report_of("if yes() \{ secret(quick(0)) } reserve(1) return 0")
    .contains("  data from 2; its conditions, as it's never guessed\n")
  body = each(
    "secret(1)",
    "if on \{ secret(1) }",
    "if yes() \{ secret(1) } secret(1)",
    "if yes() \{ pay(1) }",
  )
  expect not report_of("{body} return 0").contains("its conditions")
}

expect numbers([0, 2, 3, 4, 6, 7]) == "1, 3-5, 7, 8"
