// Shows one run of each version of a handler, for people or as JSON.
import unicode
import ./run { Exchange, Failure, Run }
import ./syntax { Service }
import ./value { Value }

const bar_width = 30

pub data Trace {
  services: [Service],
  handler: Str,
  inputs: Map<Text, Value>,
  written: Run,
  fast: Run,
}

pub fn Trace.chart(self) -> Text {
  inputs = @inputs.map((name, input) => "{name}: {input.json()}").join(", ")
  outcome = match @written.outcome {
    :page(page) => "Both return {page.json()}"
    :failure(failure) => {
      round = if failure.site.round_name() is some(name) { ", round {name}" } else { "" }
      "Both report that {@services[failure.service].name} failed on line {failure.site.line}{round}."
    }
  }

  "{@handler}({inputs})\n\nSequential: {@written.elapsed_ms} ms\n{@rows(@written)}\n"
    + "Concurrent: {@fast.elapsed_ms} ms\n{@rows(@fast)}\n{outcome}\n"
}

fn Trace.rows(self, run: Run) -> Text {
  rows: List<List<Text>> = run.exchanges.map(call => [
    "{call.start_ms}",
    "{call.end_ms}",
    bar(call.start_ms, call.end_ms, @written.elapsed_ms),
    "{call.request.spelling(@services)}{@remark(call)}",
  ])

  aligned = unicode.format_table(rows, [:right, :right])
  aligned.lines().map(line => "  {line}\n").join("")
}

fn Trace.remark(self, call: Exchange) -> Str {
  is_needed =
    @written.exchanges.any(made => made.request == call.request and made.ending == call.ending)
  match (is_needed, call.ending) {
    (_, :canceled) => " (not needed, canceled)"
    (true, :replied(_)) => ""
    (true, :failed) => " (failed)"
    (false, :replied(_)) => " (not needed)"
    (false, :failed) => " (not needed, failed)"
  }
}

// Even the shortest call gets one cell.
fn bar(start_ms: Int, end_ms: Int, total_ms: Int) -> Text {
  scale_ms = max(total_ms, 1)
  from = min(start_ms * bar_width / scale_ms, bar_width - 1)
  to = max(end_ms * bar_width / scale_ms, from + 1)
  ".".repeat(from) + "#".repeat(to - from) + ".".repeat(bar_width - to)
}

pub fn Trace.json(self) -> Text {
  whole = record([
    ("handler", :text(@handler)),
    ("inputs", value.of_record(copy @inputs)),
    ("sequential", @run_record(@written)),
    ("concurrent", @run_record(@fast)),
  ])

  "{whole.json()}\n"
}

fn record(fields: [(Text, Value)]) -> Value { value.of_record(Map.of_pairs(fields)) }

fn Trace.run_record(self, run: Run) -> Value {
  outcome: (Text, Value) = match run.outcome {
    :page(page) => ("page", page)
    :failure(failure) => ("failure", @failure_record(failure))
  }

  calls = run.exchanges.map(call => record([
    ("service", :text(@services[call.request.service].name)),
    ("arguments", value.of_list(call.request.arguments)),
    ("start_ms", value.of_int(call.start_ms)),
    ("end_ms", value.of_int(call.end_ms)),
    match call.ending {
      :replied(reply) => ("reply", reply)
      :failed => ("failed", :bool(true))
      :canceled => ("canceled", :bool(true))
    },
  ]))

  record([outcome, ("calls", value.of_list(calls)), ("elapsed_ms", value.of_int(run.elapsed_ms))])
}

fn Trace.failure_record(self, failure: Failure) -> Value {
  var fields: List<(Text, Value)> = [
    ("service", :text(@services[failure.service].name)),
    ("line", value.of_int(failure.site.line)),
  ]

  round = failure.site.round.map(number => value.of_int(number))
  if not round.is_empty() { fields.push(("round", value.of_list(round))) }
  record(fields)
}
