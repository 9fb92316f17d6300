// A source file, as the parser hands it on.
import ./value { Value }

// A day is far beyond any service's delay, and keeps sums of delays from overflowing.
pub type Delay = Int where 0 <= it <= 86_400_000

// Nesting is limited so that no source can overflow the stack, or Python's parser.
pub const max_nesting = 150

// This is far beyond any page's data. Each line of a source can double a type's fields.
const max_fields = 10_000

// This is for a loop together with those around it, so that a huge list can't flood a service.
pub const max_rounds = 100

pub type RoundCount = Int where 1 <= it <= max_rounds

pub type Type =
  | int
  | text
  | bool
  | opaque  // Data that a handler passes on without looking inside it.
  | list(Type)
  | no_item  // The type of the items of `[]`. As there are none, it fits anywhere.
  | record(Map<Text, Type>)

pub fn Type.spelling(self) -> Text {
  match self {
    :int => "int"
    :text => "text"
    :bool => "bool"
    :opaque => "opaque"
    :list(:no_item) => "[]"
    :list(item) => "[{item.spelling()}]"
    :no_item => "an item of []"
    :record(fields) => "\{{fields.map((name, field) => "{name}: {field.spelling()}").join(", ")}}"
  }
}

fn Type.depth(self) -> Int {
  match self {
    :no_item => 0
    :int | :text | :bool | :opaque => 1
    :list(item) => 1 + item.depth()
    :record(fields) => 1 + (fields.map((_, field) => field.depth()).max() else 0)
  }
}

fn Type.field_count(self) -> Int {
  match self {
    :int | :text | :bool | :opaque | :no_item => 0
    :list(item) => item.field_count()
    :record(fields) => fields.map((_, field) => 1 + field.field_count()).sum()
  }
}

// Type names and variables let a type grow far beyond what's written in any one place.
pub fn within_limits(take built: Type, at: Size) -> Type {
  if built.depth() > max_nesting { fail too_deep(at) }
  if built.field_count() > max_fields {
    message = "this has more than {max_fields.with_commas()} fields, counting those inside others"
    fail Mistake { at, message }
  }

  built
}

pub data Service {
  name: Text,
  parameters: Map<Text, Type> = Map(),
  reply: Type? = none,
  typical_ms: Delay,
  reads: List<Text> = [],
  changes: List<Text> = [],
  is_never_guessed: Bool = false,
  fallback: Value? = none,  // This takes the place of the reply if a call fails.
}

pub type Constant = int(Int) | text(Text) | bool(Bool)

pub type UnaryOperator = negate | invert | size

pub type Precedence = disjunction | conjunction | comparison | sum | product

// A symbol comes before any shorter one that it starts with, since the parser takes the first.
pub table Operator | symbol: Str | precedence: Precedence {
  either           | "or"        | :disjunction
  both             | "and"       | :conjunction
  equal            | "=="        | :comparison
  unequal          | "!="        | :comparison
  at_most          | "<="        | :comparison
  at_least         | ">="        | :comparison
  less             | "<"         | :comparison
  greater          | ">"         | :comparison
  add              | "+"         | :sum
  subtract         | "-"         | :sum
  multiply         | "*"         | :product
  divide           | "/"         | :product
  remainder        | "%"         | :product
}

// The round of each loop around a call, outermost first. They count from 1.
pub type Round = List<Int>

// Where a call is written. The offset tells apart two calls on one line. The round is filled in
// when the loops are run or written out.
pub data Site { at: Size, line: Int, round: Round = [] }

// Returns the round as in "1.2", or none outside a loop.
pub fn Site.round_name(self) -> Text? {
  if @round.is_empty() { none } else { @round.map(number => "{number}").join(".") }
}

// `service` is a position in the program's services.
pub data Call { service: Size, arguments: List<Expression>, site: Site }

// `height` counts the levels of expressions that this one is made of.
pub data Expression { at: Size, height: Int, form: Form }

pub type Form =
  | constant(Constant)
  | variable(Text)
  | field(Box<Expression>, Text)
  | unary(UnaryOperator, Box<Expression>)
  | binary(Operator, Box<Expression>, Box<Expression>)
  | record(Map<Text, Expression>)
  | list(List<Expression>)
  | call(Call)

pub data Statement { at: Size, action: Action }

// `for name in first rounds of list { body }`
pub data Loop { name: Text, rounds: RoundCount, list: Expression, body: List<Statement> }

pub type Action =
  | assign(Text, Expression)
  | call(Call)
  | branch(condition: Expression, if_true: List<Statement>, if_false: List<Statement>)
  | repeat(Loop)
  | respond(Expression)

// A constant that a handler compares with, and the last name on the other side, if there is one. In
// `member.tier == "gold"`, that's `tier`.
pub data Hint { constant: Constant, name: Text? }

pub data Handler {
  at: Size,
  name: Text,
  inputs: Map<Text, Type>,
  body: List<Statement>,
  hints: List<Hint>,
}

pub data Program { services: List<Service> = [], handlers: List<Handler> = [] }

// A mistake in the source, at a byte offset.
pub data Mistake { at: Size, message: Text }

pub fn too_deep(at: Size) -> Mistake { Mistake { at, message: "this is nested too deeply" } }
