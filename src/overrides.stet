// Reads the options that take the place of something made up.
import big { Integer }
import ./syntax { Handler, Service, Type }
import ./value { Value }
import ./world { ListSize, Scenario }

pub data BadOverride { message: Text }

pub fn check_failing(services: [Service], names: [Text]) {
  for name in names {
    if not services.any(service => service.name == name) {
      fail BadOverride { message: "--fail {name}: there's no such service" }
    }
  }
}

// A path starts with the name of a service, or of an input of one of the handlers, and goes on with
// any fields. A setting's name is a path, or `size(PATH)`.
pub fn read_settings(
  services: [Service],
  handlers: [Handler],
  settings: [(Text, Text)],
) -> Scenario {
  var roots = services.filter_map(service => (service.name, try service.reply))
  for handler in handlers {
    roots.append(handler.inputs.map((name, input) => (name, input)))
  }

  var scenario = Scenario {}
  for (name, written) in settings {
    list = name.strip_prefix("size(")?.strip_suffix(")")
    path = list else name
    types = roots.filter_map(((root, root_type)) => type_at(path, root, root_type))
    wanted = types.first() else fail bad_setting(name, "no input or reply has that name")
    if list is not none {
      if types.any(found => found is not :list(_)) { fail bad_setting(name, "it isn't a list") }
      scenario.sizes[path] =
        read_size(written) else fail bad_setting(name, "expected a size from 0 to 1,000")
    } else {
      if types.any(other => other != wanted) { fail bad_setting(name, "it has more than one type") }
      scenario.fixed[path] = read_value(path, wanted, written)
    }
  }

  scenario
}

fn read_size(written: Str) -> ListSize? { ListSize.of(try written.to_int()) }

fn bad_setting(name: Str, reason: Str) -> BadOverride {
  BadOverride { message: "--set {name}: {reason}" }
}

fn type_at(path: Str, root: Str, root_type: Type) -> Type? {
  if path == root { return root_type }
  :record(fields) = root_type else return none
  name = (try path.strip_prefix("{root}.")).cut('.').0
  type_at(path, "{root}.{name}", try fields.get(name))
}

fn read_value(path: Str, wanted: Type, written: Str) -> Value {
  match wanted {
    :int => :int(Integer.parse_decimal(written) else fail bad_setting(path, "expected an int"))
    :bool if written is "true" | "false" => :bool(written == "true")
    :bool => fail bad_setting(path, "expected true or false")
    :text | :opaque => :text(written)
    :list(_) | :no_item | :record(_) => fail bad_setting(path, "a list or a record can't be set")
  }
}
