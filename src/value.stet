// The values that handlers compute. Operators follow Python's, since that's what is emitted.
import big { Integer }
import json
import ./syntax { Constant, Operator, UnaryOperator }

// A list or a record is shared, so that passing one on costs the same however much it holds.
pub type Value =
  | int(Integer)
  | text(Text)
  | bool(Bool)
  | list(Frozen<List<Value>>)
  | record(Frozen<Map<Text, Value>>)
  | nothing  // The reply of a service that declares none.

pub fn of_int(number: Int) -> Value { :int(Integer.from_int(number)) }

pub fn of_list(take items: List<Value>) -> Value { :list(Frozen.of(items)) }

pub fn of_record(take fields: Map<Text, Value>) -> Value { :record(Frozen.of(fields)) }

pub fn of_constant(constant: Constant) -> Value {
  match constant {
    :int(number) => of_int(number)
    :text(text) => :text(text)
    :bool(truth) => :bool(truth)
  }
}

// Fields are sorted, so that equal values have the same JSON.
pub fn Value.json(self) -> Text {
  match self {
    :int(number) => number.decimal()
    :text(text) => json.quote(text)
    :bool(truth) => "{truth}"
    :list(items) => "[{items.map(item => item.json()).join(", ")}]"
    :record(fields) => {
      members = fields.map((name, field) => "{json.quote(name)}: {field.json()}")
      "\{{members.sorted().join(", ")}}"
    }
    :nothing => "null"
  }
}

// The panics below are all for programs that the checker refuses.

pub fn Value.truth(self) -> Bool {
  :bool(truth) = self else panic("a condition is a bool")
  truth
}

pub fn Value.field(self, name: Str) -> Value {
  :record(fields) = self else panic("only a record has fields")
  fields.get(name) else panic("a record has the fields of its type")
}

pub fn unary(operator: UnaryOperator, operand: Value) -> Value {
  match (operator, operand) {
    (:negate, :int(number)) => :int(number.neg())
    (:invert, :bool(truth)) => :bool(not truth)
    (:size, :list(items)) => of_int(items.size)
    else => panic("an operand has the type that its operator takes")
  }
}

pub fn binary(operator: Operator, left: Value, right: Value) -> Value {
  match (operator, left, right) {
    (:either, :bool(a), :bool(b)) => :bool(a or b)
    (:both, :bool(a), :bool(b)) => :bool(a and b)
    (:equal, _, _) => :bool(left == right)
    (:unequal, _, _) => :bool(left != right)
    (:at_most, :int(a), :int(b)) => :bool(a.compare(b) <= 0)
    (:at_least, :int(a), :int(b)) => :bool(a.compare(b) >= 0)
    (:less, :int(a), :int(b)) => :bool(a.compare(b) < 0)
    (:greater, :int(a), :int(b)) => :bool(a.compare(b) > 0)
    (:add, :text(a), :text(b)) => :text(a + b)
    (:add, :list(a), :list(b)) => of_list(a.value + b.value)
    (:add, :int(a), :int(b)) => :int(a.add(b))
    (:subtract, :int(a), :int(b)) => :int(a.sub(b))
    (:multiply, :int(a), :int(b)) => :int(a.mul(b))
    (:divide, :int(a), :int(b)) => :int(divide(a, b).quotient)
    (:remainder, :int(a), :int(b)) => :int(divide(a, b).remainder)
    else => panic("operands have the types that their operator takes")
  }
}

fn divide(dividend: Integer, divisor: Integer) -> big.Division {
  dividend.div_rem_floor(divisor) else panic("a divisor isn't 0")
}
