// Reads a source file. Things, types and services have to be declared before they're used.
part parser_fallbacks, parser_handlers

import scan
import ./syntax {
  Action, Call, Delay, Expression, Form, Handler, Hint, Loop, Mistake, Operator, Precedence,
  Program, RoundCount, Service, Site, Statement, Type, max_nesting, max_rounds, too_deep,
  within_limits,
}
import ./value { Value }

const digits = ascii_set("0123456789")
const name_bytes = ascii_set_where(byte => byte is 'a'..='z' | 'A'..='Z' | '0'..='9' | '_')

type Parser {
  input: scan.Scanner,
  lines: scan.LineIndex,
  things: Set<Text> = Set(),
  types: Map<Text, Type>,
  program: Program = Program {},
  hints: List<Hint> = [],  // This is for the handler that's being read.
}

pub fn parse(source: Str) -> Program {
  var parser = Parser {
    input: scan.new(source, scan.Comments { line: "#" }),
    lines: scan.LineIndex.new(source),
    types: Map.of_pairs([("int", :int), ("text", :text), ("bool", :bool), ("opaque", :opaque)]),
  }

  while parser.input.skip_to_token() is not none {
    parser.declaration() catch TooDeep {} { fail too_deep(parser.here()) }
  }

  parser.program
}

// Returns the offset of the next token.
fn Parser.here(edit self) -> Size {
  _ = @input.skip_to_token()
  @input.offset()
}

fn Parser.mistake(edit self, take message: Text) -> Mistake { Mistake { at: @here(), message } }

fn Parser.eat(edit self, symbol: Str) -> Bool { @input.eat_token(symbol) }

fn Parser.eat_keyword(edit self, keyword: Str) -> Bool { @input.eat_keyword(keyword, name_bytes) }

fn Parser.need(edit self, symbol: Str) {
  if not @eat(symbol) { fail @mistake("expected `{symbol}`") }
}

// Returns whether another item comes before `close`. A comma may follow the last item.
fn Parser.has_item(edit self, close: Str, is_first: Bool) -> Bool {
  if @eat(close) { return false }
  if is_first { return true }
  if not @eat(",") { fail @mistake("expected `,` or `{close}`") }
  not @eat(close)
}

fn Parser.is_at_name(edit self) -> Bool {
  @input.skip_to_token() is some(byte) and byte.is_letter()
}

fn Parser.name(edit self) -> Text {
  if not @is_at_name() { fail @mistake("expected a name") }
  @input.eat_word(name_bytes)
}

fn Parser.dotted_name(edit self) -> Text {
  var name = @name()
  while @eat(".") { name.add(".{@name()}") }
  name
}

fn declared_twice(at: Size, name: Str) -> Mistake {
  Mistake { at, message: "`{name}` is declared twice" }
}

fn Parser.declaration(edit self) {
  if @eat_keyword("things") { return @thing_declarations() }
  if @eat_keyword("type") { return @type_declaration() }
  if @eat_keyword("service") { return @service_declaration() }
  if @eat_keyword("handler") { return @handler_declaration() }
  fail @mistake("expected `things`, `type`, `service` or `handler`")
}

fn Parser.thing_declarations(edit self) {
  loop {
    at = @here()
    name = @name()
    if not @things.add(name) { fail declared_twice(at, name) }
    if not @eat(",") { return }
  }
}

fn Parser.type_declaration(edit self) {
  at = @here()
  name = @name()
  if @types.has(name) { fail declared_twice(at, name) }
  @need("=")
  meaning = @written_type()
  @types[name] = meaning
}

fn Parser.written_type(edit self) -> Type {
  max_depth max_nesting

  at = @here()
  if @eat("\{") { return within_limits(:record(@typed_names("}")), at) }
  if @eat("[") {
    item = @written_type()
    @need("]")
    return within_limits(:list(item), at)
  }

  name = @name()
  @types.get(name) else fail Mistake { at, message: "no type `{name}` is declared above" }
}

// Reads parameters or a record's fields, such as `id: int, name: text`, and then `close`.
fn Parser.typed_names(edit self, close: Str) -> Map<Text, Type> {
  var names = Map<Text, Type>()
  while @has_item(close, names.is_empty()) {
    at = @here()
    name = @name()
    if names.has(name) { fail declared_twice(at, name) }
    @need(":")
    names[name] = @written_type()
  }

  names
}

fn Parser.service_declaration(edit self) {
  at = @here()
  name = @dotted_name()
  if name == "size" or is_reserved(name.cut('.').0) { fail reserved(at, name) }
  if @program.services.any(service => service.name == name) { fail declared_twice(at, name) }

  @need("(")
  parameters = @typed_names(")")
  reply: Type? = if @eat("->") { @written_type() } else { none }
  typical_ms = @delay()
  reads = @things_after("reads")
  changes = @things_after("changes")
  is_never_guessed = @eat_keyword("never")
  if is_never_guessed and not @eat_keyword("guessed") { fail @mistake("expected `guessed`") }
  fallback = @fallback(reply, changes)
  @program.services.push(Service {
    name,
    parameters,
    reply,
    typical_ms,
    reads,
    changes,
    is_never_guessed,
    fallback,
  })
}

fn Parser.delay(edit self) -> Delay {
  at = @here()
  missing = Mistake { at, message: "expected a typical delay of up to a day, such as `takes 40ms`" }
  if not @eat_keyword("takes") { fail missing }
  number = @input.eat_word(digits).to_int() else fail missing
  if not @eat_keyword("ms") { fail missing }
  Delay.of(number) else fail missing
}

// A misspelled thing would silently lose an ordering, which is why things have to be declared.
fn Parser.things_after(edit self, keyword: Str) -> List<Text> {
  var things = List<Text>()
  if not @eat_keyword(keyword) { return things }
  loop {
    at = @here()
    name = @name()
    if not @things.has(name) {
      fail Mistake { at, message: "no thing `{name}` is declared above" }
    }

    things.push_unique(name)
    if not @eat(",") { return things }
  }
}
