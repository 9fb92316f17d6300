// Reads the `otherwise VALUE` that may end a service's declaration.
part of parser

fn Parser.fallback(edit self, reply: Type?, changes: [Text]) -> Value? {
  at = @here()
  if not @eat_keyword("otherwise") { return none }
  if not changes.is_empty() {
    fail Mistake { at, message: "a service with `changes` can't have `otherwise`" }
  }

  wanted = reply else fail Mistake { at, message: "a service with no reply can't have `otherwise`" }
  written = @written_value(wanted) catch e {
    fail Mistake { at: e.at, message: "in the value after `otherwise`, {e.message}" }
  }

  if not @is_between_declarations() {
    fail @mistake("expected the declaration to end after `otherwise` and one written value")
  }

  written
}

fn Parser.is_between_declarations(self) -> Bool {
  var ahead = @input
  ahead.skip_to_token() is none
    or ahead.eat_word(name_bytes) is "things" | "type" | "service" | "handler"
}

// This follows the type, so it goes no deeper than a type can.
fn Parser.written_value(edit self, wanted: Type) -> Value {
  at = @here()
  match wanted {
    :int => {
      sign = if @eat("-") { -1 } else { 1 }
      if @input.skip_to_token() is some('0'..='9') { return value.of_int(sign * @number()) }
    }
    :text => if @eat("\"") { return :text(@rest_of_text(at)) }
    :bool => {
      if @eat_keyword("true") { return :bool(true) }
      if @eat_keyword("false") { return :bool(false) }
    }
    :list(item) => if @eat("[") { return @rest_of_written_list(item) }
    :record(fields) => if @eat("\{") { return @rest_of_written_record(fields, at) }
    :opaque | :no_item => fail Mistake { at, message: "nothing that's written can be opaque" }
  }

  fail Mistake { at, message: "expected a written {wanted.spelling()}" }
}

fn Parser.rest_of_written_list(edit self, item: Type) -> Value {
  var items = List<Value>()
  while @has_item("]", items.is_empty()) { items.push(@written_value(item)) }
  value.of_list(items)
}

// Reads a record whose opening brace was at `start`.
fn Parser.rest_of_written_record(edit self, declared: Map<Text, Type>, start: Size) -> Value {
  var fields = Map<Text, Value>()
  while @has_item("}", fields.is_empty()) {
    at = @here()
    name = @name()
    if fields.has(name) { fail declared_twice(at, name) }
    wanted = declared.get(name) else fail Mistake { at, message: "no field `{name}` is declared" }
    @need(":")
    fields[name] = @written_value(wanted)
  }

  for name, _ in declared {
    if not fields.has(name) {
      fail Mistake { at: start, message: "the field `{name}` is missing" }
    }
  }

  value.of_record(fields)
}
