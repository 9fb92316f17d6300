// Checks names and types. In a program that passes, only a call can fail, so everything else can be
// worked out early, late or not at all without changing what a handler does.
import ./parser
import ./syntax {
  Call, Expression, Loop, Mistake, Operator, Program, Service, Statement, Type, max_rounds,
  within_limits,
}

// The variables that are set on every path. One that has different types on them maps to none.
type Scope = Map<Text, Type?>

// The loops around a statement: the names of their items, and how many rounds they make in all.
data Loops { names: List<Text> = [], rounds: Int = 1 }

// Parses a source file and checks it.
pub fn read_program(source: Str) -> Program {
  program = parser.parse(source)
  for handler in program.handlers {
    inputs: Scope = Map.of_pairs(handler.inputs.map((name, input) => (name, some(input))))
    if check_block(program.services, handler.body, inputs, Loops {}) is not none {
      fail Mistake { at: handler.at, message: "`{handler.name}` can end without a `return`" }
    }
  }

  program
}

// Returns the scope at the end of the block, or none if the block always returns.
fn check_block(services: [Service], block: [Statement], take scope: Scope, outer: Loops) -> Scope? {
  for index, statement in block {
    scope = check_statement(services, statement, scope, outer) else {
      next = try block.get(index + 1)
      fail Mistake { at: next.at, message: "this can never run, as the handler has returned" }
    }
  }

  scope
}

fn check_statement(
  services: [Service],
  statement: Statement,
  take scope: Scope,
  outer: Loops,
) -> Scope? {
  context = Context { services, scope }
  match statement.action {
    :assign(name, value) => {
      if outer.names.has(name) {
        fail Mistake {
          at: statement.at,
          message: "`{name}` is a loop's item, and can't be assigned",
        }
      }

      assigned = context.type_of(value)
      scope[name] = assigned
    }
    :call(call) => context.check_arguments(call)
    :respond(page) => {
      _ = context.type_of(page)
      return none
    }
    :branch(condition, if_true, if_false) => {
      context.need(condition, :bool)
      after_true = check_block(services, if_true, scope, outer)
      after_false = check_block(services, if_false, scope, outer)
      return join(after_true else return after_false, after_false else return after_true)
    }
    :repeat(repeated) => return check_loop(services, repeated, statement.at, scope, outer)
  }

  scope
}

// Returns the scope after the loop, which is reached even if the body always returns.
fn check_loop(
  services: [Service],
  repeated: Loop,
  at: Size,
  take scope: Scope,
  outer: Loops,
) -> Scope {
  if scope.has(repeated.name) {
    fail Mistake { at, message: "`{repeated.name}` is set already" }
  }

  loops = Loops { names: outer.names + [repeated.name], rounds: outer.rounds * repeated.rounds }
  if loops.rounds > max_rounds {
    message = "nested loops may have {max_rounds} rounds in all, but these have {loops.rounds}"
    fail Mistake { at, message }
  }

  item = Context { services, scope }.item_type(repeated.list)

  // If a list gains an item type, the next round has to be checked with it. Types can only grow,
  // and are limited, so this ends.
  loop {
    var inside = scope
    inside[repeated.name] = item
    end = check_block(services, repeated.body, inside, loops) else return scope
    next = carry_over(scope, end, at)
    if next == scope or repeated.rounds == 1 { return next }
    scope = next
  }
}

// Returns the variables from the start of a round, with any item types that they've gained by its
// end.
fn carry_over(start: Scope, end: Scope, at: Size) -> Scope {
  next = join(start, end)
  for name, before in start {
    if before is some(had) and next[name] is none {
      fail Mistake { at, message: "`{name}` has to be {had.spelling()} at the end of each round" }
    }
  }

  next
}

fn join(first: Scope, second: Scope) -> Scope {
  var joined = Scope()
  for name, one in first {
    other = second.get(name) else continue
    joined[name] = if (one, other) is (some(a), some(b)) { common_type(a, b) } else { none }
  }

  joined
}

// Returns the type that values of both types have. Only an empty list makes that differ from `==`.
fn common_type(first: Type, second: Type) -> Type? {
  match (first, second) {
    (:no_item, _) => second
    (_, :no_item) => first
    (:list(a), :list(b)) => :list(try common_type(a, b))
    (:record(a), :record(b)) if a.size == b.size => {
      var fields = Map<Text, Type>()
      for name, field in a { fields[name] = try common_type(field, try b.get(name)) }
      :record(fields)
    }
    else => if first == second { first } else { none }
  }
}

fn mismatch(at: Size, wanted: Str, found: Type) -> Mistake {
  Mistake { at, message: "expected {wanted}, but this is {found.spelling()}" }
}

type Context { services: [Service], scope: read Scope }

fn Context.need(self, expression: Expression, wanted: Type) {
  found = @type_of(expression)
  if common_type(found, wanted) is none { fail mismatch(expression.at, wanted.spelling(), found) }
}

fn Context.item_type(self, list: Expression) -> Type {
  match @type_of(list) {
    :list(item) => item
    :no_item => :no_item
    other => fail mismatch(list.at, "a list", other)
  }
}

fn Context.check_arguments(self, call: Call) {
  service = @services[call.service]
  parameters = service.parameters.values()
  if call.arguments.size != parameters.size {
    count = parameters.size.with_noun("argument", "arguments")
    fail Mistake { at: call.site.at, message: "`{service.name}` takes {count}" }
  }

  for index, argument in call.arguments { @need(argument, parameters[index]) }
}

fn Context.type_of(self, expression: Expression) -> Type {
  at = expression.at
  match expression.form {
    :constant(:int(_)) => :int
    :constant(:text(_)) => :text
    :constant(:bool(_)) => :bool
    :variable(name) => {
      known = @scope.get(name)
        else fail Mistake { at, message: "`{name}` isn't set on every path to here" }
      known else fail Mistake { at, message: "`{name}` has different types in the branches above" }
    }
    :field(record, name) => {
      found = @type_of(record)
      if found is :no_item { return found }
      if found is :record(fields) and fields.get(name) is some(field) { return field }
      fail Mistake { at, message: "{found.spelling()} has no field `{name}`" }
    }
    :unary(:negate, operand) => {
      @need(operand, :int)
      :int
    }
    :unary(:invert, operand) => {
      @need(operand, :bool)
      :bool
    }
    :unary(:size, operand) => {
      _ = @item_type(operand)
      :int
    }
    :binary(operator, left, right) => @type_of_operation(operator, left, right)
    :record(fields) => {
      types = Map.of_pairs(fields.map((name, field) => (name, @type_of(field))))
      within_limits(:record(types), at)
    }
    :list(items) => within_limits(@type_of_list(items), at)
    :call(call) => {
      @check_arguments(call)
      service = @services[call.service]
      service.reply else fail Mistake { at, message: "`{service.name}` has no reply to use" }
    }
  }
}

fn Context.type_of_list(self, items: [Expression]) -> Type {
  var common = Type.no_item
  for item in items {
    found = @type_of(item)
    common = common_type(common, found) else fail mismatch(item.at, common.spelling(), found)
  }

  :list(common)
}

fn Context.type_of_operation(
  self,
  operator: Operator,
  left: Expression,
  right: Expression,
) -> Type {
  first = @type_of(left)
  check_operand(operator, left.at, first)
  second = @type_of(right)
  operands = common_type(first, second) else fail mismatch(right.at, first.spelling(), second)
  check_operand(operator, right.at, second)
  is_safe_divisor = right.form is :constant(:int(divisor)) and divisor != 0
  if operator is :divide | :remainder and not is_safe_divisor {
    fail Mistake { at: right.at, message: "a divisor has to be a written number other than 0" }
  }

  if operator.precedence is :comparison { :bool } else { within_limits(operands, right.at) }
}

fn check_operand(operator: Operator, at: Size, found: Type) {
  (fits, wanted): (Bool, Str) = match operator {
    :either | :both => (found is :bool, "bool")
    :equal | :unequal => (found is :int | :text | :bool, "int or text or bool")
    :add => (found is :int | :text | :list(_), "int or text or a list")
    :at_most | :at_least | :less | :greater | :subtract | :multiply | :divide | :remainder => {
      (found is :int, "int")
    }
  }

  if not fits and found is not :no_item { fail mismatch(at, wanted, found) }
}
