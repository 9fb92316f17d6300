// A model of rule 6. It goes through a handler's source, works out when each value is known in a
// given run, and from that, the latest moment at which each call may start or stop. It shares
// nothing with the planner, and is told only which call was made for each one in the source.
//
// It reasons less than the planner does, which also knows that `c or not c` is true. So a call may
// be earlier than this says, and it's for the audit to say if one is too early.
import ./run { Exchange }
import ./syntax { Call, Expression, Handler, Loop, Round, Service, Site, Statement }
import ./value { Value }

// This is later than any run ends.
const never_ms = 1 << 60

// A value and when it's known. The fields of a record are known one by one.
type Timed = unknown | known(Value, at_ms: Int) | record(Map<Text, Timed>)

fn Timed.of(take known: Value, at_ms: Int) -> Timed {
  :record(fields) = known else return :known(known, at_ms)
  :record(Map.of_pairs(fields.map((name, field) => (name, Timed.of(field, at_ms)))))
}

fn Timed.at_ms(self) -> Int {
  match self {
    :unknown => never_ms
    :known(_, at_ms) => at_ms
    :record(fields) => latest(fields.values())
  }
}

fn Timed.value(self) -> Value? {
  match self {
    :unknown => none
    :known(known, _) => known
    :record(fields) => {
      var known = Map<Text, Value>()
      for name, field in fields { known[name] = try field.value() }
      value.of_record(known)
    }
  }
}

fn latest(values: [Timed]) -> Int { values.map(timed => timed.at_ms()).max() else 0 }

fn Timed.not_before(self, from_ms: Int) -> Timed {
  match self {
    :unknown => :unknown
    :known(known, at_ms) => :known(known, max(at_ms, from_ms))
    :record(fields) => {
      :record(Map.of_pairs(fields.map((name, field) => (name, field.not_before(from_ms)))))
    }
  }
}

// Returns when this is known to have the given truth.
fn Timed.is_ms(self, truth: Bool) -> Int {
  if self is :known(:bool(known), at_ms) and known == truth { at_ms } else { never_ms }
}

// Something that has to hold to reach a call, with when it's known to hold, and known not to.
data Gate { id: Int, open_ms: Int, shut_ms: Int, ends_round: Bool = false }

fn open_ms(gates: [Gate]) -> Int { gates.map(gate => gate.open_ms).max() else 0 }
fn shut_ms(gates: [Gate]) -> Int { gates.map(gate => gate.shut_ms).min() else never_ms }

data WrittenCall { call: Call, site: Site, gates: List<Gate>, arguments_ms: Int }

type Place { variables: Map<Text, Timed>, gates: List<Gate> = [], assigned: Set<Text> = Set() }

// `made` has the exchange that was made for each call in the source, in each round.
type Model {
  services: [Service],
  made: read Map<Site, Exchange>,
  calls: List<WrittenCall> = [],
  gate_count: Int = 0,
  round: Round = [],
}

fn Model.gate(edit self, open_ms: Int, shut_ms: Int) -> Gate {
  @gate_count += 1
  Gate { id: @gate_count, open_ms, shut_ms }
}

// A condition's value, and the gates that the handler has passed if it's true, and if it's false.
data Test { value: Timed, if_true: List<Gate>, if_false: List<Gate> }

fn Model.test_of(edit self, take value: Timed) -> Test {
  (true_ms, false_ms) = (value.is_ms(true), value.is_ms(false))
  Test { value, if_true: [@gate(true_ms, false_ms)], if_false: [@gate(false_ms, true_ms)] }
}

fn Test.inverted(self) -> Test {
  value: Timed = if @value is :known(truth, at_ms) {
    :known(:bool(not truth.truth()), at_ms)
  } else {
    :unknown
  }

  Test { value, if_true: @if_false, if_false: @if_true }
}

fn Model.both(edit self, left: Test, right: Test) -> Test {
  gates = left.if_true + right.if_true
  value: Timed = if open_ms(gates) < never_ms {
    :known(:bool(true), open_ms(gates))
  } else {
    :known(:bool(false), shut_ms(gates))
  }

  Test { ..@test_of(value), if_true: gates }
}

fn Model.test(edit self, condition: Expression, place: Place) -> Test {
  match condition.form {
    :unary(:invert, operand) => @test(operand, place).inverted()
    :binary(:both, left, right) => {
      first = @test(left, place)
      second = @test(right, Place { ..place, gates: place.gates + first.if_true })
      @both(first, second)
    }
    :binary(:either, left, right) => {
      first = @test(left, place)
      second = @test(right, Place { ..place, gates: place.gates + first.if_false })
      @both(first.inverted(), second.inverted()).inverted()
    }
    else => {
      value = @evaluate(condition, place)
      @test_of(value)
    }
  }
}

fn Model.evaluate(edit self, expression: Expression, place: Place) -> Timed {
  match expression.form {
    :constant(constant) => :known(value.of_constant(constant), 0)
    :variable(name) => place.variables[name]
    :call(call) => @call(call, place)
    :unary(:invert, _) | :binary(:both | :either, _, _) => @test(expression, place).value
    :record(fields) => {
      :record(Map.of_pairs(fields.map((name, field) => (name, @evaluate(field, place)))))
    }
    :field(record, name) => {
      if @evaluate(record, place) is :record(fields) { fields[name] } else { :unknown }
    }
    :unary(operator, operand) => {
      :known(known, at_ms) = @evaluate(operand, place) else return :unknown
      :known(value.unary(operator, known), at_ms)
    }
    :binary(operator, left, right) => {
      operands = (@evaluate(left, place), @evaluate(right, place))
      (:known(a, a_ms), :known(b, b_ms)) = operands else return :unknown
      :known(value.binary(operator, a, b), max(a_ms, b_ms))
    }
    :list(items) => {
      timed = items.map(item => @evaluate(item, place))
      known = timed.filter_map(item => item.value())
      if known.size < items.size { :unknown } else { :known(value.of_list(known), latest(timed)) }
    }
  }
}

fn Model.call(edit self, call: Call, place: Place) -> Timed {
  arguments_ms = latest(call.arguments.map(argument => @evaluate(argument, place)))
  site = Site { ..call.site, round: @round }
  @calls.push(WrittenCall { call, site, gates: place.gates, arguments_ms })
  exchange = @made.get(site) else return :unknown
  known = if exchange.ending is :failed {
    @services[call.service].fallback
  } else {
    exchange.reply()
  }

  Timed.of(known else return :unknown, exchange.end_ms)
}

// Goes through both sides of every `if`. Returns none if the block always returns.
fn Model.block(edit self, block: [Statement], take place: Place) -> Place? {
  for statement in block {
    match statement.action {
      :assign(name, expression) => {
        assigned = @evaluate(expression, place)
        place.variables[name] = assigned
        place.assigned.add(name)
      }
      :call(call) => _ = @call(call, place)
      :respond(page) => {
        _ = @evaluate(page, place)
        return none
      }
      :repeat(repeated) => place = @repeat(repeated, place)
      :branch(condition, if_true, if_false) => {
        test = @test(condition, place)
        variables = place.variables
        first = @block(if_true, Place { variables, gates: place.gates + test.if_true })
        second = @block(if_false, Place { variables, gates: place.gates + test.if_false })
        var after = match (first, second) {
          (some(one), some(other)) => @join(place, test, one, other)
          else => try (first else second)
        }

        after.assigned.add_all(place.assigned)
        place = after
      }
    }
  }

  place
}

// Round k is under its own `if size(LIST) >= k`.
fn Model.repeat(edit self, repeated: Loop, take place: Place) -> Place {
  list = @evaluate(repeated.list, place)
  for round in 1..=repeated.rounds {
    var has_item = Timed.unknown, variables = place.variables
    variables[repeated.name] = :unknown
    if list is :known(:list(items), at_ms) {
      has_item = :known(:bool(items.size >= round), at_ms)
      if items.get(round - 1) is some(item) { variables[repeated.name] = Timed.of(item, at_ms) }
    }

    test = @test_of(has_item)
    @round.push(round)
    end = @block(repeated.body, Place { variables, gates: place.gates + test.if_true })
    _ = @round.pop()

    skipped = Place { variables: place.variables, gates: place.gates + test.if_false }
    var after = if end is some(ended) { @join(place, test, ended, skipped) } else { skipped }
    after.assigned.add_all(place.assigned)
    for edit gate in after.gates[place.gates.size..] { gate.ends_round = true }
    place = after
  }

  place
}

fn Model.join(edit self, before: Place, test: Test, if_true: Place, if_false: Place) -> Place {
  var joined = Place { ..before, assigned: if_true.assigned.union(if_false.assigned) }
  taken = if test.value.is_ms(true) < never_ms { if_true } else { if_false }
  for name in joined.assigned {
    chosen = taken.variables.get(name) else Timed.unknown
    joined.variables[name] = chosen.not_before(test.value.at_ms())
  }

  // To go on, the handler has to stay out of each side, or get past the `return`s in it.
  for (side, entry) in [(if_true, test.if_true), (if_false, test.if_false)] {
    inside = side.gates[before.gates.size + entry.size..]
    if inside.is_empty() { continue }
    gate = @gate(min(shut_ms(entry), open_ms(inside)), max(open_ms(entry), shut_ms(inside)))
    joined.gates.push(gate)
  }

  joined
}

fn Model.disturbs(self, change: WrittenCall, read: WrittenCall) -> Bool {
  @services[change.call.service].changes.any(thing => @services[read.call.service].reads.has(thing))
}

// Returns when a call is known to be skipped, or to be reached and to have succeeded.
fn Model.over_ms(self, written: WrittenCall) -> Int {
  exchange = @made.get(written.site)
  success_ms = if exchange is some(made) and made.ending is :replied(_) {
    made.end_ms
  } else {
    never_ms
  }

  min(shut_ms(written.gates), max(open_ms(written.gates), success_ms))
}

fn Model.turn_ms(self, index: Size) -> Int {
  @calls[..index].map(earlier => @over_ms(earlier)).max() else 0
}

fn Model.due_ms(self, index: Size) -> Int {
  written = @calls[index]
  if not @services[written.call.service].changes.is_empty() {
    return max(open_ms(written.gates), @turn_ms(index))
  }

  var due_ms = written.arguments_ms
  if @services[written.call.service].is_never_guessed {
    due_ms = max(due_ms, open_ms(written.gates))
  }

  for other_index, other in @calls {
    if not @disturbs(other, written) { continue }

    // A guess is safe from a later change that's off, or that can't be reached without the read.
    // If an earlier round returns, the change isn't reached either.
    own_gates = written.gates.filter(gate => not other.gates.has(gate) and not gate.ends_round)
    safe_ms = min(shut_ms(other.gates), open_ms(own_gates))
    due_ms = max(due_ms, if other_index < index { @over_ms(other) } else { safe_ms })
  }

  due_ms
}

// A handler ends once it's past every call, or gets to one that has failed with no fallback, or to
// a change after one that fell back.
fn Model.end_ms(self) -> Int {
  var end_ms = never_ms, arrival_ms = 0, has_fallen_back = false
  for written in @calls {
    service = @services[written.call.service]
    reached_ms = max(arrival_ms, open_ms(written.gates))
    if has_fallen_back and not service.changes.is_empty() { end_ms = min(end_ms, reached_ms) }

    var past_ms = @over_ms(written)
    if @made.get(written.site) is some(exchange) and exchange.ending is :failed {
      failure_ms = max(exchange.end_ms, reached_ms)
      if service.fallback is none {
        end_ms = min(end_ms, failure_ms)
      } else if failure_ms < never_ms {
        past_ms = failure_ms
        has_fallen_back = true
      }
    }

    arrival_ms = max(arrival_ms, past_ms)
  }

  min(end_ms, arrival_ms)
}

// `starts_ms` leaves out a call that's known to be skipped
// in time. `stops_ms` has when all the lines that would use a call are known to be skipped.
pub data Deadlines { starts_ms: Map<Site, Int>, stops_ms: Map<Site, Int>, end_ms: Int }

pub fn deadlines(
  services: [Service],
  handler: Handler,
  inputs: Map<Text, Value>,
  made: Map<Site, Exchange>,
) -> Deadlines {
  var model = Model { services, made }, starts_ms = Map<Site, Int>(), stops_ms = Map<Site, Int>()
  variables = Map.of_pairs(inputs.map((name, input) => (name, Timed.of(input, 0))))
  _ = model.block(handler.body, Place { variables })
  for index, written in model.calls {
    due_ms = model.due_ms(index)
    if due_ms < shut_ms(written.gates) { starts_ms[written.site] = due_ms }
    exchange = made.get(written.site) else continue
    edit stop_ms = stops_ms.get_or_insert(exchange.site, 0)
    stop_ms = max(stop_ms, shut_ms(written.gates))
  }

  Deadlines { starts_ms, stops_ms, end_ms: model.end_ms() }
}
