// Runs the commands on handlers whose reads are guessed, or may not be.
import server/scenarios { run_command }
import ../main { one_line, with_source }

const cached = """
  service cache.has(id: int) -> bool takes 5ms
  service search.similar(id: int) -> int takes 200ms
  service price.of(id: int) -> int takes 10ms
  handler page(id: int) \{
    similar = 0
    if not cache.has(id) \{ similar = search.similar(id) }
    return \{ similar, price: price.of(id) }
  }
  """

test "trace ends a wrong guess's row when it's known to be wrong" with scenarios {
  with_source(cached, () => {
    expect run_command("trace in --set id=7 --set cache.has=true --set price.of=900").stdout == """
      page(id: 7)

      Sequential: 15 ms
        0   5  ##########....................  cache.has(7)
        5  15  ..........####################  price.of(7)

      Concurrent: 10 ms
        0   5  ##########....................  cache.has(7)
        0   5  ##########....................  search.similar(7) (not needed, canceled)
        0  10  ####################..........  price.of(7)

      Both return \{"price": 900, "similar": 0}

      """
  })
}

test "a canceled call counts among the calls per page" with scenarios {
  with_source(cached, () => {
    expect run_command("compare in --runs 5 --failures 0 --set cache.has=true").stdout
      .contains("calls per page          2.0         3.0\n")
  })
}

const two_slots = """
  service flags.top(id: int) -> bool takes 10ms
  service flags.bottom(id: int) -> bool takes 30ms
  service search.similar(id: int) -> int takes 200ms
  service ads.pick(id: int) -> int takes 10ms
  service price.of(id: int) -> int takes 60ms
  handler page(id: int) \{
    top = 0
    bottom = 0
    if flags.top(id) \{ top = search.similar(id) + ads.pick(id) }
    if flags.bottom(id) \{ bottom = search.similar(id) }
    return \{ top, bottom, price: price.of(id) }
  }
  """

test "a merged guess runs until its last line is skipped, and a reply at that moment counts"
    with scenarios {
  with_source(two_slots, () => {
    settings = "--set flags.top=false --set flags.bottom=false --set ads.pick=3 --set price.of=900"
    expect run_command("trace in --json --set id=7 {settings}").stdout
      == one_line(`
        {"concurrent": {"calls": [
          {"arguments": [7], "end_ms": 10, "reply": false, "service": "flags.top", "start_ms": 0},
          {"arguments": [7], "canceled": true, "end_ms": 30, "service": "search.similar", "start_ms": 0},
          {"arguments": [7], "end_ms": 10, "reply": 3, "service": "ads.pick", "start_ms": 0},
          {"arguments": [7], "end_ms": 30, "reply": false, "service": "flags.bottom", "start_ms": 0},
          {"arguments": [7], "end_ms": 60, "reply": 900, "service": "price.of", "start_ms": 0}
        ], "elapsed_ms": 60, "page": {"bottom": 0, "price": 900, "top": 0}},
        "handler": "page", "inputs": {"id": 7},
        "sequential": {"calls": [
          {"arguments": [7], "end_ms": 10, "reply": false, "service": "flags.top", "start_ms": 0},
          {"arguments": [7], "end_ms": 40, "reply": false, "service": "flags.bottom", "start_ms": 10},
          {"arguments": [7], "end_ms": 100, "reply": 900, "service": "price.of", "start_ms": 40}
        ], "elapsed_ms": 100, "page": {"bottom": 0, "price": 900, "top": 0}}}
        `)
        + "\n"
  })
}

const sign_in = """
  things addresses
  service catalog.name(id: int) -> text takes 40ms
  service auth.valid(member: int) -> bool takes 30ms
  service members.address(member: int) -> text takes 25ms reads addresses never guessed
  handler page(member: int, id: int) \{
    name = catalog.name(id)
    if not auth.valid(member) \{ return \{ status: 401 } }
    ship_to = members.address(member)
    return \{ status: 200, name, ship_to, bill_to: members.address(member) }
  }
  """

test "an address that's never guessed waits for the sign-in check" with scenarios {
  with_source(sign_in, () => {
    expect run_command("plan in").stdout == """
      page: 4 calls, 3 after merging

      #  line  call             takes  conditions from  waits for
      1     6  catalog.name     40 ms                   nothing
      2     7  auth.valid       30 ms                   nothing
      3     8  members.address  25 ms  2                its conditions, as it's never guessed
      4     9  members.address         2                (merged with 3)

      Slowest chain: 55 ms, where the same branches take 120 ms in sequence
      2  auth.valid        0  to  30 ms
      3  members.address  30  to  55 ms

      """
    expect run_command("trace in --set member=3 --set id=7 --set auth.valid=false").stdout == """
      page(member: 3, id: 7)

      Sequential: 70 ms
         0  40  #################.............  catalog.name(7)
        40  70  .................#############  auth.valid(3)

      Concurrent: 40 ms
        0  40  #################.............  catalog.name(7)
        0  30  ############..................  auth.valid(3)

      Both return \{"status": 401}

      """
  })
}
