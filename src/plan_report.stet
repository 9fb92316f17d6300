// Describes a plan for people. Calls are numbered from 1, in source order, as in the emitted code.
import unicode
import ./plan { Plan, Read }
import ./slowest
import ./steps { Step }
import ./syntax { Handler, Service }

pub fn report(services: [Service], handler: Handler) -> Text {
  plan = Plan(services, handler)
  made = plan.starts.count(start => start is not :merged)
  heading = "{handler.name}: {plan.steps.size.with_noun("call", "calls")}, {made} after merging\n"
  if made == 0 { return heading }
  "{heading}\n{graph_table(services, plan)}\n{chain_table(services, handler, plan)}"
}

fn call_name(services: [Service], step: Step) -> Text {
  name = services[step.service].name
  if step.site.round_name() is some(round) { "{name}[{round}]" } else { name }
}

fn chain_table(services: [Service], handler: Handler, plan: Plan) -> Text {
  case = slowest.find(services, handler, plan)
  title = if case.is_exhaustive { "Slowest chain" } else { "Slowest chain found" }
  rows: List<List<Text>> = case.chain.map(link => {
    name = call_name(services, plan.steps[link.step])
    ["{link.step + 1}", name, "{link.start_ms}", "to", "{link.end_ms} ms"]
  })

  var text = "{title}: {case.elapsed_ms} ms, where the same branches take {case.sequential_ms} ms "
    + "in sequence\n{unicode.format_table(rows, [:right, :left, :right, :left, :right])}"
  if not case.skipped.is_empty() { text.add("Those branches skip {numbers(case.skipped)}.\n") }
  if not case.is_exhaustive {
    text.add("There are too many conditions to try every combination, so one may be slower.\n")
  }

  text
}

fn graph_table(services: [Service], plan: Plan) -> Text {
  var rows: List<List<Text>> = [["#", "line", "call", "takes", "conditions from", "waits for"]]
  for index, step in plan.steps {
    service = services[step.service]
    (takes, waits): (Text, Text) = match plan.starts[index] {
      :merged => ("", "(merged with {step.maker + 1})")
      :change =>
        ("{service.typical_ms} ms", "all earlier calls, as it changes {step.changes.join(", ")}")
      :read(read) => ("{service.typical_ms} ms", waits_of_read(plan, step, read))
    }

    rows.push([
      "{index + 1}",
      "{step.site.line}",
      call_name(services, step),
      takes,
      conditions(plan, step),
      waits,
    ])
  }

  unicode.format_table(rows, [:right, :right, :left, :right])
}

// Runs of three or more are shortened, as in "1, 3-6".
fn numbers(indexes: [Size]) -> Text {
  var runs = List<(Int, Int)>()
  for index in indexes {
    if edit runs.last() is some(run) and run.1 == index {
      run.1 += 1
    } else {
      runs.push((index + 1, index + 1))
    }
  }

  runs
    .map(((first, last)) => match last - first {
      0 => "{first}"
      1 => "{first}, {last}"
      else => "{first}-{last}"
    })
    .join(", ")
}

fn conditions(plan: Plan, step: Step) -> Text {
  if plan.flow.fixed_truth(step.guard) is some(truth) {
    return if truth { "" } else { "(never)" }
  }

  calls = plan.flow.calls_behind([step.guard])
  if calls.is_empty() { "inputs" } else { numbers(calls) }
}

fn waits_of_read(plan: Plan, step: Step, read: Read) -> Text {
  var waits = List<Text>()
  suppliers = plan.flow.calls_behind(step.arguments)
  if not suppliers.is_empty() { waits.push("data from {numbers(suppliers)}") }
  if not read.after.is_empty() { waits.push("what {numbers(read.after)} may change") }
  if step.is_never_guessed and not plan.flow.calls_behind([read.wanted]).is_empty() {
    waits.push("its conditions, as it's never guessed")
  } else if not plan.flow.calls_behind([read.released]).is_empty() {
    waits.push("its conditions, as a change may follow")
  }

  if waits.is_empty() { "nothing" } else { waits.join("; ") }
}
