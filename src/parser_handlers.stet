// Reads handlers, with their statements and expressions.
part of parser

const ends_plain_text = ascii_set("\"\\\n")
const number_bytes = ascii_set("0123456789_")

fn is_reserved(name: Str) -> Bool {
  name is "if" | "else" | "return" | "and" | "or" | "not" | "true" | "false"
}

fn reserved(at: Size, name: Str) -> Mistake {
  Mistake { at, message: "`{name}` is a reserved word" }
}

fn Parser.handler_declaration(edit self) {
  at = @here()
  name = @name()
  if @program.handlers.any(handler => handler.name == name) { fail declared_twice(at, name) }

  @need("(")
  inputs = @typed_names(")")
  for input, _ in inputs {
    if is_reserved(input) { fail reserved(at, input) }
  }

  body = @block()
  hints = replace(edit @hints, [])
  @program.handlers.push(Handler { at, name, inputs, body, hints })
}

fn Parser.block(edit self) -> List<Statement> {
  @need("\{")
  var statements = List<Statement>()
  while not @eat("}") { statements.push(@statement()) }
  statements
}

fn Parser.statement(edit self) -> Statement {
  at = @here()
  if @eat_keyword("if") { return Statement { at, action: @branch() } }
  if @eat_keyword("return") { return Statement { at, action: :respond(@expression()) } }
  if @is_at_call() { return Statement { at, action: :call(@call()) } }

  // `for` is also free as a name, but then no other name can follow it.
  name = @variable_name()
  if name == "for" and @is_at_name() { return Statement { at, action: :repeat(@rest_of_loop()) } }

  @need("=")
  Statement { at, action: :assign(name, @expression()) }
}

// Reads what follows an `if`.
fn Parser.branch(edit self) -> Action {
  max_depth max_nesting

  condition = @expression()
  if_true = @block()
  if not @eat_keyword("else") { return :branch(condition, if_true, []) }

  at = @here()
  if_false = if @eat_keyword("if") { [Statement { at, action: @branch() }] } else { @block() }
  :branch(condition, if_true, if_false)
}

// Reads what follows a `for`.
fn Parser.rest_of_loop(edit self) -> Loop {
  max_depth max_nesting

  name = @variable_name()
  if not @eat_keyword("in") { fail @mistake("expected `in`") }

  bad_count = @mistake("expected `first N of`, where N is a written number from 1 to {max_rounds}")
  if not (@eat_keyword("first") and @input.skip_to_token() is some('0'..='9')) { fail bad_count }
  number = @number() catch _ { fail bad_count }
  rounds = RoundCount.of(number) else fail bad_count
  if not @eat_keyword("of") { fail bad_count }

  list = @expression()
  Loop { name, rounds, list, body: @block() }
}

fn Parser.variable_name(edit self) -> Text {
  at = @here()
  name = @name()
  if is_reserved(name) { fail reserved(at, name) }
  name
}

// A service's name looks like a variable's field, until its parenthesis.
fn Parser.is_at_call(self) -> Bool {
  var ahead = @input
  loop {
    if ahead.eat_word(name_bytes).is_empty() { return false }
    if not ahead.eat_token(".") { return ahead.eat_token("(") }
  }
}

fn Parser.call(edit self) -> Call {
  at = @here()
  name = @dotted_name()
  service = @program.services.find_where(declared => declared.name == name)
    else fail Mistake { at, message: "no service `{name}` is declared above" }

  @need("(")
  Call { service, arguments: @expressions(")"), site: Site { at, line: @lines.line_at(at) } }
}

fn Parser.expressions(edit self, close: Str) -> List<Expression> {
  var items = List<Expression>()
  while @has_item(close, items.is_empty()) { items.push(@expression()) }
  items
}

// A long chain such as `a + b + …` is read by a loop, but later passes recurse down it.
fn make(at: Size, take form: Form) -> Expression {
  below = match form {
    :constant(_) | :variable(_) => 0
    :field(inner, _) | :unary(_, inner) => inner.height
    :binary(_, left, right) => max(left.height, right.height)
    :record(fields) => fields.map((_, field) => field.height).max() else 0
    :list(items) => items.map(item => item.height).max() else 0
    :call(call) => call.arguments.map(argument => argument.height).max() else 0
  }

  if below >= max_nesting { fail TooDeep {} }
  Expression { at, height: below + 1, form }
}

fn Parser.expression(edit self) -> Expression {
  max_depth max_nesting

  @chain(:disjunction)
}

// Reads operands that are joined by the operators of one precedence.
fn Parser.chain(edit self, precedence: Precedence) -> Expression {
  var left = @operand(precedence), is_first = true
  loop {
    at = @here()
    operator = @eat_operator(precedence) else return left
    right = @operand(precedence)
    if precedence is :comparison {
      if not is_first { fail Mistake { at, message: "comparisons can't be chained" } }
      @note_hint(left, right)
      @note_hint(right, left)
    }

    left = make(at, :binary(operator, Box.of(left), Box.of(right)))
    is_first = false
  }
}

fn Parser.note_hint(edit self, side: Expression, other_side: Expression) {
  :constant(constant) = side.form else return
  name: Text? = match other_side.form {
    :variable(name) | :field(_, name) => name
    :call(call) => @program.services[call.service].name
    else => none
  }

  @hints.push(Hint { constant, name })
}

fn Parser.eat_operator(edit self, precedence: Precedence) -> Operator? {
  for operator in Operator.all {
    if operator.precedence != precedence { continue }
    is_word = operator is :both | :either
    is_next = if is_word { @eat_keyword(operator.symbol) } else { @eat(operator.symbol) }
    if is_next { return operator }
  }

  none
}

fn Parser.operand(edit self, precedence: Precedence) -> Expression {
  match precedence {
    :disjunction => @chain(:conjunction)
    :conjunction => @inversion()
    :comparison => @chain(:sum)
    :sum => @chain(:product)
    :product => @negation()
  }
}

fn Parser.inversion(edit self) -> Expression {
  max_depth max_nesting

  at = @here()
  if not @eat_keyword("not") { return @chain(:comparison) }
  make(at, :unary(:invert, Box.of(@inversion())))
}

fn Parser.negation(edit self) -> Expression {
  max_depth max_nesting

  at = @here()
  if not @eat("-") { return @fields_of_value() }
  operand = @negation()
  if operand.form is :constant(:int(number)) { return make(at, :constant(:int(-number))) }
  make(at, :unary(:negate, Box.of(operand)))
}

fn Parser.fields_of_value(edit self) -> Expression {
  var value = @value()
  while @eat(".") { value = make(@here(), :field(Box.of(value), @name())) }
  value
}

fn Parser.value(edit self) -> Expression {
  at = @here()
  if @eat("(") {
    inner = @expression()
    @need(")")
    return inner
  }

  if @eat("\"") { return make(at, :constant(:text(@rest_of_text(at)))) }
  if @eat("[") { return make(at, :list(@expressions("]"))) }
  if @eat("\{") { return make(at, :record(@record_fields())) }

  make(at, match @input.peek_byte() {
    some('0'..='9') => :constant(:int(@number()))
    some('a'..='z' | 'A'..='Z') => @named_value()
    else => fail @mistake("expected a value")
  })
}

fn Parser.named_value(edit self) -> Form {
  if @eat_keyword("true") { return :constant(:bool(true)) }
  if @eat_keyword("false") { return :constant(:bool(false)) }
  if not @is_at_call() { return :variable(@variable_name()) }

  before = @input
  if @eat_keyword("size") and @eat("(") {
    list = @expression()
    @need(")")
    return :unary(:size, Box.of(list))
  }

  @input = before
  :call(@call())
}

fn Parser.number(edit self) -> Int {
  at = @here()
  written = @input.eat_word(number_bytes).replace("_", "")
  written.to_int() else fail Mistake { at, message: "this number is too large" }
}

// Reads a text whose opening quote was at `at`.
fn Parser.rest_of_text(edit self, at: Size) -> Text {
  var text = ""
  loop {
    text.add(@input.eat_until_one_of(ends_plain_text))
    if @input.eat("\"") { return text }
    if not @input.eat("\\") {
      fail Mistake { at, message: "this text doesn't end on its line" }
    }

    escape_at = @input.offset()
    text.add(match @input.next() {
      some('"') => "\""
      some('\\') => "\\"
      some('n') => "\n"
      else => fail Mistake { at: escape_at, message: `expected ", \ or n after a backslash` }
    })
  }
}

// `{ price }` is short for `{ price: price }`.
fn Parser.record_fields(edit self) -> Map<Text, Expression> {
  var fields = Map<Text, Expression>()
  while @has_item("}", fields.is_empty()) {
    at = @here()
    name = @name()
    if fields.has(name) { fail declared_twice(at, name) }
    fields[name] = if @eat(":") { @expression() } else { make(at, :variable(name)) }
  }

  fields
}
