// Made-up inputs and services. An answer depends only on the seed, the request, and the changes so
// far to the things that the service touches. So two versions of a handler get the same answers if
// they keep the order of effects, and a read on the wrong side of a change gets a different one.
import random
import xxh
import ./syntax { Constant, Handler, Service, Type }
import ./value { Value }

pub type Percent = Int where 0 <= it <= 100
pub type ListSize = Int where 0 <= it <= 1000

pub data Scenario {
  seed: Int = 1,
  jitter: Percent = 0,  // How far a delay may be from the typical one.
  failure_rate: Percent = 0,
  failing: List<Text> = [],            // Services whose calls always fail.
  fixed: Map<Text, Value> = Map(),     // Values by path, such as `id` or `catalog.product.listed`.
  sizes: Map<Text, ListSize> = Map(),  // The sizes of lists, by path.
}

// `service` is a position in the program's services.
pub data Request { service: Size, arguments: List<Value> }

// A call that fails has no reply.
pub data Answer { delay_ms: Size, reply: Value? }

pub type World {
  pub readonly services: [Service],
  handler: read Handler,
  scenario: read Scenario,
  histories: Map<Text, u64> = Map(),  // A hash of the changes to each thing.
}

const words = ["batik", "kopi", "rendang", "Bandung", "Medan", "Surabaya", "sari", "tenun"]

// Unless its size is set, a list has up to three items. Inside this many others it has up to one,
// since the sizes multiply.
const max_long_lists = 3

pub fn World.new(services: [Service], handler: Handler, scenario: Scenario) -> World {
  World { services, handler, scenario }
}

pub fn World.inputs(self) -> Map<Text, Value> {
  var rng = random.new(@scenario.seed)
  Map.of_pairs(@handler.inputs.map((name, input) => (name, @make_up(input, name, edit rng))))
}

pub fn Request.spelling(self, services: [Service]) -> Text {
  "{services[@service].name}({@arguments.map(argument => argument.json()).join(", ")})"
}

fn World.fingerprint(self, request: Request) -> u64 {
  service = @services[request.service]
  histories = (service.reads + service.changes).map(thing => @histories.get(thing) else 0)
  xxh.xxh64("{@scenario.seed} {request.spelling(@services)} {histories}")
}

// Returns how a call that starts now will end.
pub fn World.answer(self, request: Request) -> Answer {
  service = @services[request.service]
  var rng = random.new(@fingerprint(request))
  spread = service.typical_ms * @scenario.jitter / 100
  delay_ms = service.typical_ms - spread + rng.below(2 * spread + 1)
  if rng.below(100) < @scenario.failure_rate or @scenario.failing.has(service.name) {
    return Answer { delay_ms, reply: none }
  }

  reply = service.reply else return Answer { delay_ms, reply: :nothing }
  Answer { delay_ms, reply: @make_up(reply, service.name, edit rng) }
}

// Makes the changes of a call that has just succeeded.
pub fn World.apply(edit self, request: Request) {
  fingerprint = @fingerprint(request)
  for thing in @services[request.service].changes { @histories[thing] = fingerprint }
}

// A fixed value or size is drawn too, so that fixing it leaves the other values as they were.
fn World.make_up(
  self,
  wanted: Type,
  path: Str,
  edit rng: random.Rng,
  outer_lists: Int = 0,
) -> Value {
  drawn: Value = match wanted {
    :int => value.of_int(@make_up_int(path, edit rng))
    :text | :opaque => :text(@make_up_text(path, edit rng))
    :bool => :bool(rng.below(2) == 1)
    :list(item) => {
      count = rng.below(if outer_lists < max_long_lists { 4 } else { 2 })
      var items = List.filled_by(count, _ => @make_up(item, "", edit rng, outer_lists + 1))
      if @scenario.sizes.get(path) is some(size) {
        var spare = copy rng
        items.truncate(size)
        while items.size < size { items.push(@make_up(item, "", edit spare, outer_lists + 1)) }
      }

      value.of_list(items)
    }
    :no_item => panic("no declaration has the type of an empty list")
    :record(fields) => value.of_record(Map.of_pairs(fields.map((name, field) => {
      (name, @make_up(field, "{path}.{name}", edit rng, outer_lists))
    })))
  }

  @scenario.fixed.get(path) else drawn
}

// Values lean toward those that the handler compares with, so that its branches get taken. A hint
// for another name is tried now and then, since a value can be compared under any name.
fn World.hint_for(self, path: Str, edit rng: random.Rng) -> Constant? {
  if rng.below(16) == 0 { return rng.choice(@handler.hints)?.constant }
  if rng.below(2) == 0 { return none }
  own = @handler.hints.filter(hint => {
    hint.name is some(name) and (path == name or path.ends_with(".{name}"))
  })

  rng.choice(own)?.constant
}

fn World.make_up_int(self, path: Str, edit rng: random.Rng) -> Int {
  if @hint_for(path, edit rng) is some(:int(number)) {
    return number.checked_add(rng.below(3) - 1) else number
  }

  if rng.below(3) == 0 { rng.below(10) } else { 500 * rng.below(1000) }
}

fn World.make_up_text(self, path: Str, edit rng: random.Rng) -> Text {
  if @hint_for(path, edit rng) is some(:text(text)) { return text }
  words[rng.below(words.size)]
}
