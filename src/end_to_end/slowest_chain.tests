// Runs `plan` on handlers whose branches can't all be taken together.
import server/scenarios { run_command }
import ../main { with_source }

const tiers = """
  things points
  service members.tier(id: int) -> text takes 30ms
  service points.gold(id: int) takes 100ms changes points
  service points.silver(id: int) takes 80ms changes points
  handler page(id: int) \{
    tier = members.tier(id)
    if tier == "gold" \{ points.gold(id) }
    if tier == "silver" \{ points.silver(id) }
    return tier
  }
  """

test "the slowest chain takes one text for a value" with scenarios {
  with_source(tiers, () => {
    expect run_command("plan in").stdout == """
      page: 3 calls, 3 after merging

      #  line  call            takes  conditions from  waits for
      1     6  members.tier    30 ms                   nothing
      2     7  points.gold    100 ms  1                all earlier calls, as it changes points
      3     8  points.silver   80 ms  1                all earlier calls, as it changes points

      Slowest chain: 130 ms, where the same branches take 130 ms in sequence
      1  members.tier   0  to   30 ms
      2  points.gold   30  to  130 ms
      Those branches skip 3.

      """
  })
}

const alerts = """
  things alerts
  service stock.count(id: int) -> int takes 20ms
  service alerts.low(id: int) takes 50ms changes alerts
  service alerts.plenty(id: int) takes 70ms changes alerts
  service alerts.out(id: int) takes 40ms changes alerts
  handler page(id: int) \{
    left = stock.count(id)
    if left < 5 \{ alerts.low(id) }
    if 4 < left \{ alerts.plenty(id) }
    if left == 0 \{ alerts.out(id) }
    return left
  }
  """

test "the slowest chain takes one whole number for a value" with scenarios {
  with_source(alerts, () => {
    expect run_command("plan in").stdout == """
      page: 4 calls, 4 after merging

      #  line  call           takes  conditions from  waits for
      1     7  stock.count    20 ms                   nothing
      2     8  alerts.low     50 ms  1                all earlier calls, as it changes alerts
      3     9  alerts.plenty  70 ms  1                all earlier calls, as it changes alerts
      4    10  alerts.out     40 ms  1                all earlier calls, as it changes alerts

      Slowest chain: 110 ms, where the same branches take 110 ms in sequence
      1  stock.count   0  to   20 ms
      2  alerts.low   20  to   70 ms
      4  alerts.out   70  to  110 ms
      Those branches skip 3.

      """
  })
}

const refused_when_long = """
  things views
  service views.count(id: int) takes 10ms changes views
  handler page(ids: [int]) \{
    if size(ids) > 13 \{ return 400 }
    for id in first 14 of ids \{ views.count(id) }
    return 200
  }
  """

test "the slowest chain takes one size for a loop and for other tests of its list" with scenarios {
  with_source(refused_when_long, () => {
    result = run_command("plan in")
    expect result.stdout == """
      page: 14 calls, 14 after merging

       #  line  call             takes  conditions from  waits for
       1     5  views.count[1]   10 ms  inputs           all earlier calls, as it changes views
       2     5  views.count[2]   10 ms  inputs           all earlier calls, as it changes views
       3     5  views.count[3]   10 ms  inputs           all earlier calls, as it changes views
       4     5  views.count[4]   10 ms  inputs           all earlier calls, as it changes views
       5     5  views.count[5]   10 ms  inputs           all earlier calls, as it changes views
       6     5  views.count[6]   10 ms  inputs           all earlier calls, as it changes views
       7     5  views.count[7]   10 ms  inputs           all earlier calls, as it changes views
       8     5  views.count[8]   10 ms  inputs           all earlier calls, as it changes views
       9     5  views.count[9]   10 ms  inputs           all earlier calls, as it changes views
      10     5  views.count[10]  10 ms  inputs           all earlier calls, as it changes views
      11     5  views.count[11]  10 ms  inputs           all earlier calls, as it changes views
      12     5  views.count[12]  10 ms  inputs           all earlier calls, as it changes views
      13     5  views.count[13]  10 ms  inputs           all earlier calls, as it changes views
      14     5  views.count[14]  10 ms  inputs           all earlier calls, as it changes views

      Slowest chain: 130 ms, where the same branches take 130 ms in sequence
       1  views.count[1]     0  to   10 ms
       2  views.count[2]    10  to   20 ms
       3  views.count[3]    20  to   30 ms
       4  views.count[4]    30  to   40 ms
       5  views.count[5]    40  to   50 ms
       6  views.count[6]    50  to   60 ms
       7  views.count[7]    60  to   70 ms
       8  views.count[8]    70  to   80 ms
       9  views.count[9]    80  to   90 ms
      10  views.count[10]   90  to  100 ms
      11  views.count[11]  100  to  110 ms
      12  views.count[12]  110  to  120 ms
      13  views.count[13]  120  to  130 ms
      Those branches skip 14.

      """
  })
}
