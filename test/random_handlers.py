# Writes random services and handlers. Each handler is written twice, as source and as plain Python,
# with the same line numbers.
import collections
import sys

from program import compile_source, load_module

# A type is a capital: Int, Bool, Text, Record, List or Opaque. A service without a reply has "".
TYPES = {"I": "int", "B": "bool", "T": "text", "R": "{ p: int, q: [text] }", "L": "[text]",
         "O": "opaque"}
VARIABLES = {"a": "I", "b": "I", "c": "B", "t": "T", "r": "R", "o": "O", "l": "L"}
Service = collections.namedtuple(
    "Service", "name parameters reply delay_ms reads changes never_guessed fallback",
    defaults=[False, None])

# `called` has the name of each service that it has a call of, in any branch. `plain` and `emitted` are
# its two functions, and `call_failed` is the class of error that the emitted one raises.
Handler = collections.namedtuple("Handler", "name services called plain emitted call_failed")

# Each is written as source, and as its value. Nothing that's written can be opaque.
FALLBACKS = {
    "I": [("0", 0), ("-3", -3)],
    "B": [("true", True), ("false", False)],
    "T": [('""', ""), (r'"\\é\n"', "\\é\n")],
    "R": [('{ q: ["teh"], p: -1 }', {"p": -1, "q": ["teh"]})],
    "L": [("[]", []), ('["kopi", "es"]', ["kopi", "es"])],
}

# These are few, so that their calls often conflict or repeat.
BUSY_SERVICES = [
    Service("pure", "I", "I", 10, "", ""),
    Service("flag", "I", "B", 40, "", ""),
    Service("get_x", "I", "I", 20, "x", ""),
    Service("get_xy", "I", "R", 70, "xy", ""),
    Service("has_y", "I", "B", 30, "y", ""),
    Service("set_x", "I", "I", 20, "", "x"),
    Service("set_y", "I", "B", 10, "x", "y"),
]

LIST_SERVICES = BUSY_SERVICES + [
    Service("tags_x", "", "L", 30, "x", ""),
    Service("rank", "T", "I", 20, "", ""),
    Service("has_tag", "T", "B", 10, "y", ""),
    Service("tag", "T", "", 10, "", "y"),
]

# The ways to write each type without a call, in both languages if they differ. A capital stands for
# a smaller expression.
FORMS = {
    "I": ["1", "a", "b", "1", "-3", "(I + I)", "(I - I)", "(I * I)", "(I % -7)", "-(I)",
          ("(I / 4)", "(I // 4)"), ("R.p", "R['p']"), ("size(L)", "len(L)")],
    "B": ["c", ("true", "(1 == 1)"), ("false", "(1 == 0)"), "(not B)", "(B and B)", "(B or B)",
          "(I < I)", "(I <= 1)", "(I > I)", "(I >= 1)", "(I == I)", "(B != B)", "(T == T)"],
    "T": ["t", '"kopi"', r'"\\/é\n\""', "(T + T)"],
    "R": ["r", "r", ("{ q: L, p: I }", "{'q': L, 'p': I}")],
    "L": ["l", "[]", "[T]", "[T, T]", "(L + L)", ("R.q", "R['q']")],
    "O": ["o"],
}


def random_services(rng):
    def things(*counts):
        return "".join(rng.sample("xyz", rng.choice(counts)))

    # Most conditions come from the first two.
    replies = ["B", "B", "I", ""] + rng.choices([*TYPES, ""], k=rng.randint(1, 5))
    return [Service(name=rng.choice(["get", "shop.cart", "value"]) + str(number),
                    parameters="".join(rng.choices("IIIBTRLO", k=rng.choice([0, 0, 1, 1, 2, 3]))),
                    reply=reply,
                    delay_ms=rng.choice([0, 0, 1, 10, 20, 30, 70]),
                    reads=things(0, 1, 1, 2, 3),
                    changes=things(1, 2, 2, 3) if rng.random() < (0.3 if reply else 0.7) else "",
                    never_guessed=rng.random() < 0.25)
            for number, reply in enumerate(replies)]


def with_fallbacks(rng, services):
    """Gives one to about three quarters of the services that can have one."""
    return [service._replace(fallback=rng.choice(FALLBACKS[service.reply]))
            if service.reply in FALLBACKS and not service.changes and rng.random() < 0.75 else service
            for service in services]


def make_up(rng, kind):
    number, word = rng.choice([0, 1, 2, -5, 10**20]), rng.choice(["kopi", "", "é"])
    return {"I": number, "B": rng.random() < 0.5, "T": word, "R": {"p": number, "q": [word]},
            "L": rng.choices([word, "teh", "gula"], k=rng.randrange(5)),
            "O": rng.choice([None, 0.5, False]), "": None}[kind]


def make_up_inputs(rng):
    return {variable: make_up(rng, kind) for variable, kind in VARIABLES.items()}


def declaration(service):
    parameters = ", ".join(f"n{at}: {TYPES[kind]}" for at, kind in enumerate(service.parameters))
    clauses = [("->", TYPES.get(service.reply)), ("takes", f"{service.delay_ms}ms"),
               ("reads", ", ".join(service.reads)), ("changes", ", ".join(service.changes)),
               ("never", "guessed" if service.never_guessed else ""),
               ("otherwise", service.fallback and service.fallback[0])]
    return f"service {service.name}({parameters}) " + " ".join(
        f"{keyword} {rest}" for keyword, rest in clauses if rest)


class Writer:
    """Writes one handler."""

    def __init__(self, rng, services, has_loops):
        self.rng = rng
        self.services = services
        self.has_loops = has_loops
        self.items = []  # The names of the open loops' items, which are texts.
        self.called = set()

    def fill(self, form, depth):
        both = (form, form) if isinstance(form, str) else form
        parts = [self.expression(letter, depth) for letter in both[0] if letter in TYPES]
        sides = [iter([part[side] for part in parts]) for side in (0, 1)]
        return ["".join(next(sides[side]) if letter in TYPES else letter for letter in both[side])
                for side in (0, 1)]

    def call(self, service, depth):
        self.called.add(service.name)
        form = (f"{service.name}({', '.join(service.parameters)})",
                f"(await call({', '.join([repr(service.name), *service.parameters])}))")
        return self.fill(form, depth)

    def expression(self, kind, depth):
        if kind == "T" and self.items and self.rng.random() < 0.6:
            return [self.rng.choice(self.items)] * 2
        # At the bottom, only a condition may be a call, and its arguments are plain.
        callable = [service for service in self.services if service.reply == kind]
        if callable and (depth > 0 or (depth == 0 and kind == "B")) and self.rng.random() < 0.4:
            return self.call(self.rng.choice(callable), depth - 1)
        forms = [form for form in FORMS[kind] if depth > 0 or TYPES.keys().isdisjoint(str(form))]
        return self.fill(self.rng.choice(forms), depth - 1)

    def loop(self, depth, indent):
        name, most = f"item{len(self.items)}", self.rng.randint(1, 3)
        source, python = self.expression("L", self.rng.choice([0, 1, 1, 2]))
        head = (f"for {name} in first {most} of {source} {{",
                f"{indent}for {name} in counted(({python})[:{most}], rounds):")
        self.items.append(name)
        body = self.block(4, depth - 1, indent + " ", self.rng.randrange(12) == 0)
        self.items.pop()
        return [head, *body, ("}", "")]

    def block(self, most, depth, indent, may_return=False):
        """Returns pairs of lines."""
        lines = [("", f"{indent}pass")]
        for _ in range(self.rng.randint(0, most)):
            if self.has_loops and depth and len(self.items) < 2 and self.rng.random() < 0.25:
                lines += self.loop(depth, indent)
            elif depth and self.rng.random() < 0.35:
                source, python = self.expression("B", 2)
                returning_side = self.rng.randrange(6)
                lines.append((f"if {source} {{", f"{indent}if {python}:"))
                lines += self.block(3, depth - 1, indent + " ", returning_side == 0)
                lines.append(("} else {", f"{indent}else:"))
                lines += self.block(2, depth - 1, indent + " ", returning_side == 1)
                lines.append(("}", ""))
            elif self.rng.random() < 0.25:
                source, python = self.call(self.rng.choice(self.services), 0)
                lines.append((source, indent + python))
            else:
                name = self.rng.choice("abbctrol")
                source, python = self.expression(VARIABLES[name], 2)
                lines.append((f"{name} = {source}", f"{indent}{name} = {python}"))
        if may_return:
            lines.append(("return [a, b]", f"{indent}return [a, b]"))
        return lines


def counted(items, rounds):
    """Keeps the number of each round at the end of `rounds`, until the round is over."""
    for number, item in enumerate(items, 1):
        rounds.append(number)
        yield item
        rounds.pop()


def falling_back(call, services, kinds_of_error):
    """Returns the `call` for one run of a plain handler. The run's first error is raised once a call
    without a fallback fails, or a change is due. Its `place` is its line and its round."""
    by_name, errors = {service.name: service for service in services}, []

    async def call_or_fall_back(name, *arguments):
        handler, service = sys._getframe(1), by_name[name]
        if errors and service.changes:
            raise errors[0]
        try:
            return await call(name, *arguments)
        except kinds_of_error as error:
            error.place = handler.f_lineno, list(handler.f_locals["rounds"])
            errors.append(error)
        if service.fallback is None:
            raise errors[0]
        return service.fallback[1]

    return call_or_fall_back


def write_handlers(rng, services, count, has_loops=False):
    """Writes handlers as the source for `serentak`, and returns them."""
    names = ", ".join(VARIABLES)
    inputs = ", ".join(f"{name}: {TYPES[kind]}" for name, kind in VARIABLES.items())
    page = ", ".join(f"{name}={name}" for name in VARIABLES)
    lines = [("things x, y, z", "")] + [(declaration(service), "") for service in services]
    writers = {f"h{number}": Writer(rng, services, has_loops) for number in range(count)}
    for name, writer in writers.items():
        lines.append((f"handler {name}({inputs}) {{", f"async def {name}(call, {names}):"))
        lines.append(("", " rounds = []"))
        lines += writer.block(6 if has_loops else 9, 3, " ")
        lines.append((f"return {{ {names} }} }}", f" return dict({page})"))

    source, python = ["\n".join(side) for side in zip(*lines)]
    plain, emitted = load_module(python), compile_source(source)
    plain.counted = counted
    return [Handler(name, services, writer.called, getattr(plain, name),
                    getattr(emitted, f"handle_{name}"), emitted.CallFailed)
            for name, writer in writers.items()]


def batches_of_every_kind(rng):
    """Yields lists of handlers, 2,400 in all. Each list is the source for `serentak` until the next."""
    yield write_handlers(rng, BUSY_SERVICES, 300)
    for _ in range(100):
        yield write_handlers(rng, random_services(rng), 10)
    yield write_handlers(rng, LIST_SERVICES, 200, has_loops=True)
    for _ in range(30):
        yield write_handlers(rng, random_services(rng), 10, has_loops=True)
    yield write_handlers(rng, with_fallbacks(rng, LIST_SERVICES), 200, has_loops=True)
    for number in range(40):
        yield write_handlers(rng, with_fallbacks(rng, random_services(rng)), 10, has_loops=number % 2 == 0)
