// A source file, as the parser hands it on.

// A day is far beyond any service's delay, and keeps sums of delays from overflowing.
pub type Delay = Int where 0 <= it <= 86_400_000

pub type Type =
  | int
  | text
  | bool
  | opaque  // Data that a handler passes on without looking inside it.
  | list(Type)
  | record(Map<Text, Type>)

pub data Service {
  name: Text,
  parameters: Map<Text, Type> = Map(),
  reply: Type? = none,
  typical_ms: Delay,
  reads: List<Text> = [],
  changes: List<Text> = [],
}

pub data Program { services: List<Service> = [] }

// A mistake in the source, at a byte offset.
pub data Mistake { at: Size, message: Text }
