// Runs a handler as it's written, one call at a time. This defines what a handler means, so it
// works on the syntax and shares nothing with the compiler.
import ./run { Ending, Exchange, Failure, Outcome, Run }
import ./syntax { Call, Expression, Handler, Loop, Round, Site, Statement }
import ./value { Value }
import ./world { Request, World }

type Interpreter {
  world: World,
  variables: Map<Text, Value>,
  exchanges: List<Exchange> = [],
  now_ms: Int = 0,
  round: Round = [],
  first_failure: Failure? = none,
}

pub fn simulate(handler: Handler, world: World) -> Run {
  var interpreter = Interpreter { world, variables: world.inputs() }
  outcome = interpreter.outcome(handler)
  Run { exchanges: interpreter.exchanges, outcome, elapsed_ms: interpreter.now_ms }
}

fn Interpreter.outcome(edit self, handler: Handler) -> Outcome {
  page = @execute(handler.body) catch failure { return :failure(failure) }
  :page(page else panic("every path of a checked handler returns"))
}

// Returns the page, if the block reaches a `return`.
fn Interpreter.execute(edit self, block: [Statement]) -> Value? {
  for statement in block {
    match statement.action {
      :assign(name, expression) => {
        assigned = @evaluate(expression)
        @variables[name] = assigned
      }
      :call(call) => _ = @call(call)
      :respond(page) => return @evaluate(page)
      :branch(condition, if_true, if_false) => {
        page = if @evaluate(condition).truth() { @execute(if_true) } else { @execute(if_false) }
        if page is not none { return page }
      }
      :repeat(repeated) => if @repeat(repeated) is some(page) { return page }
    }
  }

  none
}

fn Interpreter.repeat(edit self, repeated: Loop) -> Value? {
  :list(items) = @evaluate(repeated.list) else panic("a loop is over a list")
  for index, item in items.first_items(repeated.rounds) {
    @variables[repeated.name] = item
    @round.push(index + 1)
    if @execute(repeated.body) is some(page) { return page }
    _ = @round.pop()
  }

  none
}

fn Interpreter.evaluate(edit self, expression: Expression) -> Value {
  match expression.form {
    :constant(constant) => value.of_constant(constant)
    :variable(name) => @variables.get(name) else panic("a checked handler sets what it uses")
    :field(record, name) => @evaluate(record).field(name)
    :unary(operator, operand) => value.unary(operator, @evaluate(operand))
    :binary(:both, left, right) => :bool(@evaluate(left).truth() and @evaluate(right).truth())
    :binary(:either, left, right) => :bool(@evaluate(left).truth() or @evaluate(right).truth())
    :binary(operator, left, right) => value.binary(operator, @evaluate(left), @evaluate(right))
    :record(fields) =>
      value.of_record(Map.of_pairs(fields.map((name, field) => (name, @evaluate(field)))))
    :list(items) => value.of_list(items.map(item => @evaluate(item)))
    :call(call) => @call(call)
  }
}

// A call that falls back has still failed. So no change may follow it, and if the handler can't go
// on, it's that call that is reported.
fn Interpreter.call(edit self, call: Call) -> Value {
  arguments = call.arguments.map(argument => @evaluate(argument))
  if @first_failure is some(failure) and not @world.services[call.service].changes.is_empty() {
    fail failure
  }

  request = Request { service: call.service, arguments }
  answer = @world.answer(request)
  site = Site { ..call.site, round: @round }
  end_ms = @now_ms + answer.delay_ms
  @exchanges.push(Exchange {
    site,
    request,
    ending: Ending.of(answer.reply),
    start_ms: @now_ms,
    end_ms,
  })

  @now_ms = end_ms

  reply = answer.reply else {
    first = @first_failure else Failure { service: call.service, site }
    @first_failure = first
    return @world.services[call.service].fallback else fail first
  }

  @world.apply(request)
  reply
}
