#!/usr/bin/env python3
# Shows that the emitted code does what the simulator says, so that what is tested, proved and
# measured there carries over. Each random handler is written twice, as source and as plain Python.
# The plain one is run on the trace's sequential calls, and the emitted one on its concurrent calls.
# Each has to make just those calls, at just those times, and end in the same way.
import asyncio
import json
import os
import random
import selectors
import subprocess

HANDLERS = 300
SEEDS = 12
DECLARATIONS = """things x, y
service pure(n: int) -> int takes 10ms
service flag(n: int) -> bool takes 40ms
service get_x(n: int) -> int takes 20ms reads x
service get_xy(n: int) -> { p: int, q: [text] } takes 70ms reads x, y
service has_y(n: int) -> bool takes 30ms reads y
service set_x(n: int) -> int takes 20ms changes x
service set_y(n: int) -> bool takes 10ms reads x changes y
"""
INPUTS = "a: int, b: int, c: bool, t: text, r: { p: int, q: [text] }"


def call(name):
    return (f"{name}(I)", f"(await call('{name}', I))")


# The ways to write an Int, a Bool, a Text and a Record, in both languages if they differ. A capital
# stands for a smaller expression. The first two of each have none.
FORMS = {
    "I": ["1", "a", "b", "1", "-3", "(I + I)", "(I - I)", "(I * I)", "(I % -7)", "-(I)",
          ("(I / 4)", "(I // 4)"), ("R.p", "R['p']"), ("size(R.q)", "len(R['q'])"),
          call("pure"), call("get_x"), call("get_x"), call("get_x"), call("set_x")],
    "B": ["c", ("flag(1)", "(await call('flag', 1))"), ("true", "(1 == 1)"), "(not B)", "(B and B)",
          "(B or B)", "(I < I)", "(I <= 1)", "(I > I)", "(I >= 1)", "(B != B)", "(T == T)",
          call("has_y"), call("has_y"), call("set_y")],
    "T": ["t", '"kopi"', "(T + T)"],
    "R": ["r", "r", call("get_xy"), ("{ q: [T], p: I }", "{'q': [T], 'p': I}")],
}
rng = random.Random(1)


def expression(kind, depth):
    form = rng.choice(FORMS[kind] if depth else FORMS[kind][:2])
    both = (form, form) if isinstance(form, str) else form
    parts = [expression(letter, depth - 1) for letter in both[0] if letter in FORMS]
    sides = [iter([part[side] for part in parts]) for side in (0, 1)]
    return ["".join(next(sides[side]) if letter in FORMS else letter for letter in both[side])
            for side in (0, 1)]


def block(most, depth, indent, may_return=False):
    """Returns pairs of lines, so that both versions have the same line numbers."""
    lines = [("", f"{indent}pass")]
    for _ in range(rng.randint(0, most)):
        if depth and rng.random() < 0.35:
            source, python = expression("B", 2)
            returning_side = rng.randrange(6)
            lines.append((f"if {source} {{", f"{indent}if {python}:"))
            lines += block(3, depth - 1, indent + " ", returning_side == 0)
            lines.append(("} else {", f"{indent}else:"))
            lines += block(2, depth - 1, indent + " ", returning_side == 1)
            lines.append(("}", ""))
        else:
            name, kind = rng.choice(["aI", "bI", "bI", "cB", "tT", "rR"])
            source, python = expression(kind, 2)
            lines.append((f"{name} = {source}", f"{indent}{name} = {python}"))
    if may_return:
        lines.append(("return [a, b]", f"{indent}return [a, b]"))
    return lines


def write_handlers():
    lines = [(line, "") for line in DECLARATIONS.splitlines()]
    for number in range(HANDLERS):
        lines.append((f"handler h{number}({INPUTS}) {{", f"async def h{number}(call, a, b, c, t, r):"))
        lines += block(9, 3, " ")
        lines.append(("return { a, b, c, t, r } }", " return dict(a=a, b=b, c=c, t=t, r=r)"))
    return ["\n".join(side) for side in zip(*lines)]


class Clock(selectors.DefaultSelector):
    """Skips ahead in place of sleeping. One of its seconds stands for a millisecond."""

    now = 0

    def select(self, timeout=None):
        assert timeout is not None, "the handler waits forever"
        self.now += timeout
        return []


class Down(Exception):
    pass


async def replay(run, handler):
    """Runs `handler(call)` on the calls of `run`, and compares the two."""
    began, expected, unexpected = clock.now, list(run["calls"]), []

    async def call(service, *arguments):
        key = [service, list(arguments), clock.now - began]
        found = next((c for c in expected if [c["service"], c["arguments"], c["start_ms"]] == key), None)
        if found is None:
            unexpected.append(key)
            await asyncio.Event().wait()
        expected.remove(found)
        await asyncio.sleep(found["end_ms"] - found["start_ms"])
        if "failed" in found:
            raise Down(service)
        return found["reply"]

    try:
        outcome = {"page": await handler(call)}
    except emitted["CallFailed"] as error:
        outcome = {"failure": {"service": error.service, "line": error.line}}
    except Down as error:
        outcome = {"failure": {"service": error.args[0], "line": error.__traceback__.tb_next.tb_lineno}}

    # A read may start in the very moment that a failure is reported. It's canceled at once.
    unexpected = [key for key in unexpected
                  if "page" in outcome or key[2] < run["elapsed_ms"] or key[0].startswith("set_")]
    assert not expected and not unexpected, f"not called: {expected}, unexpected: {unexpected}"
    assert {**outcome, "elapsed_ms": clock.now - began, "calls": run["calls"]} == run, outcome


def check(trace):
    name, inputs = trace["handler"], trace["inputs"]

    def run_emitted(call):
        services = {s: lambda n, s=s: call(s, n) for s in
                    ["pure", "flag", "get_x", "get_xy", "has_y", "set_x", "set_y"]}
        return emitted[f"handle_{name}"](services, inputs)

    loop.run_until_complete(replay(trace["sequential"], lambda call: plain[name](call, **inputs)))
    loop.run_until_complete(replay(trace["concurrent"], run_emitted))


def serentak(*arguments):
    return subprocess.check_output([os.environ["PROGRAM"], *arguments, "in"])


source, python = write_handlers()
with open("in", "w") as file:
    file.write(source)
plain, emitted = {}, {}
exec(python, plain)
exec(serentak("compile"), emitted)
clock = Clock()
loop = asyncio.SelectorEventLoop(clock)
loop.time = lambda: clock.now

for seed in range(SEEDS):
    options = [f"--seed={seed}", f"--jitter={seed % 2 * 80}", f"--failures={seed % 3 * 8}"]
    traces = serentak("trace", "--json", *options).splitlines()
    assert len(traces) == HANDLERS
    for trace in traces:
        try:
            check(json.loads(trace))
        except AssertionError:
            print(*options, trace.decode())
            raise
