import ./helpers

fn report_of(body: Str) -> Text {
  program = helpers.program_of(body)
  report(program.services, program.handlers[0])
}

test "each call is listed with what it waits for" {
  expect report_of("""
    n = quick(1)
    if yes() \{ count(n) }
    if on \{ reserve(quick(1)) }
    return count(n + slow(0))
    """)
    .starts_with("""
      page: 7 calls, 6 after merging

      #  line  call      takes  conditions from  waits for
      1     1  quick     10 ms                   nothing
      2     2  yes       30 ms                   nothing
      3     2  count     20 ms  2                data from 1; its conditions, as a change may follow
      4     3  quick            inputs           (merged with 1)
      5     3  reserve   40 ms  inputs           all earlier calls, as it changes stock
      6     4  slow     100 ms                   nothing
      7     4  count     20 ms                   data from 1, 6; what 5 may change

      """)
  expect report_of("return 1") == "page: 0 calls, 0 after merging\n"
}

expect numbers([0, 2, 3, 4, 6, 7]) == "1, 3-5, 7, 8"
