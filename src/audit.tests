import ./helpers
import ./syntax
import ./value
import ./world

const count = 4
const reserve = 5
const add = 6
const secret = 8

fn call(service: Size, start_ms: Int, end_ms: Int) -> Exchange {
  request = world.Request { service, arguments: [] }
  Exchange {
    site: syntax.Site { at: 0, line: 1 },
    request,
    ending: :replied(:nothing),
    start_ms,
    end_ms,
  }
}

fn run_of(calls: [Exchange], elapsed_ms: Int = 40) -> Run {
  Run { exchanges: copy calls, outcome: :page(value.of_int(0)), elapsed_ms }
}

fn breach_in(fast: Run) -> Breach? {
  written = [call(reserve, 0, 10), call(count, 10, 20), call(add, 20, 30), call(count, 30, 40)]
  find_breach(helpers.program_of("return 0").services, run_of(written), fast)
}

test "each kind of breach is noticed" {
  good = [call(reserve, 0, 10), call(count, 10, 20), call(add, 20, 30)]
  expect breach_in(run_of(good, 30)) is none
  expect breach_in(Run { ..run_of(good), outcome: :page(:nothing) }) == :other_outcome
  expect breach_in(run_of(good[..2])) == :other_changes
  expect breach_in(run_of(good + [call(add, 30, 40)])) == :other_changes
  expect breach_in(run_of([good[0], call(count, 9, 19), good[1], good[2]])) == :overlap
  expect breach_in(run_of([good[0], call(add, 9, 19), good[1]])) == :early_change
  expect breach_in(run_of([good[0], good[1], call(add, 19, 29)])) == :late_read
  expect breach_in(run_of([call(count, 0, 10), call(reserve, 10, 20), good[2]])) == :late_read
  expect breach_in(run_of([good[0], good[2]])) == :late_read
  expect breach_in(run_of(good + [call(secret, 20, 30)])) == :guessed
  expect breach_in(run_of(good, 41)) == :slower
}

test "a canceled read may still be running, and is no answer" {
  good = [call(reserve, 0, 10), call(count, 10, 20), call(add, 20, 30)]
  expect breach_in(run_of([Exchange { ..call(count, 0, 0), ending: :canceled }] + good)) == :overlap
  expect breach_in(run_of([good[0], Exchange { ..good[1], ending: :canceled }, good[2]]))
    == :late_read
}
