// Runs the commands on handlers whose reads have to keep their order with changes.
import server/scenarios { CommandResult, run_command }
import ../main { with_source }

const locked = """
  things locks, wallets
  service lock.take(member: int) takes 10ms changes locks
  service lock.wallet(member: int) takes 10ms changes locks, wallets
  service wallet.balance(member: int) -> int takes 20ms reads wallets
  handler loose(member: int) \{
    lock.take(member)
    return wallet.balance(member)
  }
  handler tight(member: int) \{
    lock.wallet(member)
    return wallet.balance(member)
  }
  """

test "a lock covers a read only if it's declared to change that read's things" with scenarios {
  with_source(locked, () => {
    result = run_command("trace in --set member=3 --set wallet.balance=100")
    expect result.stdout == """
      loose(member: 3)

      Sequential: 30 ms
         0  10  ##########....................  lock.take(3)
        10  30  ..........####################  wallet.balance(3)

      Concurrent: 20 ms
        0  10  ##########....................  lock.take(3)
        0  20  ####################..........  wallet.balance(3)

      Both return 100

      tight(member: 3)

      Sequential: 30 ms
         0  10  ##########....................  lock.wallet(3)
        10  30  ..........####################  wallet.balance(3)

      Concurrent: 30 ms
         0  10  ##########....................  lock.wallet(3)
        10  30  ..........####################  wallet.balance(3)

      Both return 100

      """
  })
}

test "check doesn't warn of such a lock, and --handler takes only a whole name" with scenarios {
  with_source(locked, () => {
    expect run_command("check in") == CommandResult { stdout: "No mistakes in 2 handlers.\n" }
    stderr = "serentak: --handler lose: there's no such handler\n"
    expect run_command("compile in --handler lose") == CommandResult { exit_code: 2, stderr }
  })
}

const polling = """
  things payments, clock
  service pay.done(id: int) -> bool takes 10ms reads payments
  service clock.pause() takes 20ms changes clock
  handler poll(id: int) \{
    for attempt in first 2 of [1, 2] \{
      if pay.done(id) \{ return "paid" }
      clock.pause()
    }
    return "unpaid"
  }
  """

test "a loop that polls asks only once, if its pause doesn't change what's polled" with scenarios {
  with_source(polling, () => {
    result = run_command("trace in --set id=7 --set pay.done=false")
    expect result.stdout == """
      poll(id: 7)

      Sequential: 60 ms
         0  10  #####.........................  pay.done(7)
        10  30  .....##########...............  clock.pause()
        30  40  ...............#####..........  pay.done(7)
        40  60  ....................##########  clock.pause()

      Concurrent: 50 ms
         0  10  #####.........................  pay.done(7)
        10  30  .....##########...............  clock.pause()
        30  50  ...............##########.....  clock.pause()

      Both return "unpaid"

      """
  })
}

const counted_twice = """
  things stock
  service flags.sale(id: int) -> bool takes 30ms
  service stock.count(id: int) -> int takes 20ms reads stock
  service stock.reserve(id: int) takes 40ms changes stock
  handler page(id: int) \{
    before = 0
    if flags.sale(id) \{ before = stock.count(id) }
    stock.reserve(id)
    if false \{ flags.sale(0) }
    return \{ before, left: stock.count(id), again: stock.count(id) }
  }
  """

test "plan says why a read waits, before a change to its things and after it" with scenarios {
  with_source(counted_twice, () => {
    result = run_command("plan in")
    expect result.stdout == """
      page: 6 calls, 5 after merging

      #  line  call           takes  conditions from  waits for
      1     7  flags.sale     30 ms                   nothing
      2     7  stock.count    20 ms  1                its conditions, as a change may follow
      3     8  stock.reserve  40 ms                   all earlier calls, as it changes stock
      4     9  flags.sale     30 ms  (never)          nothing
      5    10  stock.count    20 ms                   what 3 may change
      6    10  stock.count                            (merged with 5)

      Slowest chain: 110 ms, where the same branches take 130 ms in sequence
      1  flags.sale      0  to   30 ms
      2  stock.count    30  to   50 ms
      3  stock.reserve  50  to   90 ms
      5  stock.count    90  to  110 ms
      Those branches skip 4.

      """
  })
}

test "no run gets past a change that fails" with scenarios {
  with_source(counted_twice, () => {
    result =
      run_command("compare in --runs 20 --fail stock.reserve --failures 0 --set flags.sale=true")
    expect result.stdout == """
      page: both versions agreed in 20 runs, on 0 pages and 20 failures.

      Lines with a call that no run reached: 9, 10. Try --set or more --runs.

      """
  })
}
