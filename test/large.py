#!/usr/bin/env python3
# Runs handlers far larger than any page through each command, and runs what's emitted for them.
import asyncio
import json
import time

from program import load_module, serentak, write_source

DECLARATIONS = """things x
service get(n: int) -> int takes 20ms reads x
service put(n: int) takes 5ms changes x
"""


def run_emitted(services, inputs):
    emitted = load_module(serentak("compile"))
    return asyncio.run(asyncio.wait_for(emitted.handle_page(services, inputs), 30))


async def get(n):
    return n + 1


async def put(n):
    pass


async def echo(x):
    return x


async def down():
    raise OSError("down")


def check(statement, count, slowest_ms, page):
    body = "\n".join(statement.replace("N", str(n)) for n in range(count))
    write_source(f"{DECLARATIONS}handler page(a: int) {{ b = get(a)\n{body}\nreturn b }}")

    assert f": {slowest_ms} ms, where" in serentak("plan")
    assert "agreed in 20 runs, on 20 pages" in serentak("compare", "--runs=20", "--failures=0")
    assert "Both return" in serentak("trace")
    assert run_emitted({"get": get, "put": put}, {"a": 0}) == page


def check_type(declared, value):
    """Passes a value whose type is at a limit from an input, through a service, to the page."""
    write_source(f"type T = {declared} service echo(x: T) -> T takes 1ms\n"
                 "handler page(x: T) { return echo(x) }")

    assert ": 1 ms, where" in serentak("plan")
    assert "agreed in 20 runs" in serentak("compare", "--runs=20")
    assert run_emitted({"echo": echo}, {"x": value}) == value


def check_fallback(declared, written, value):
    """Falls back on a value whose type is at a limit."""
    write_source(f"service down() -> {declared} takes 1ms otherwise {written}\n"
                 "handler page() { return down() }")

    assert "20 of the pages used" in serentak("compare", "--runs=20", "--fail=down")
    assert json.loads(serentak("trace", "--json", "--fail=down"))["concurrent"]["page"] == value
    assert run_emitted({"down": down}, {}) == value


def check_longest_list():
    write_source("type T = [{ id: int, tags: [[text]] }] service echo(x: T) -> T takes 1ms\n"
                 "handler page(x: T) { return size(x) + size(echo(x)) }")

    sizes = ["--set=size(x)=1000", "--set=size(echo)=1000"]
    assert "agreed in 20 runs" in serentak("compare", "--runs=20", *sizes)
    assert serentak("trace", *sizes).endswith("Both return 2000\n")


def check_loops(loops, items, slowest_ms):
    """Each command has 10 seconds for loops of 100 rounds."""
    write_source(f"{DECLARATIONS}service ids() -> [int] takes 15ms\n"
                 f"handler page() {{ ids = {items} {loops} return 200 }}")

    passing = ["--set=size(ids)=1000", "--set=get=1", "--failures=0"]
    for command, expected in [(["check"], "No mistakes"), (["plan"], f": {slowest_ms} ms, where"),
                              (["compile"], "round=[100]"), (["trace", *passing], "return 200"),
                              (["compare", *passing], "on 1,000 pages")]:
        began = time.monotonic()
        assert expected in serentak(*command), command
        assert time.monotonic() - began < 10, command

    changed = []

    async def put(n):
        changed.append(n)

    async def ids():
        return list(range(1000))

    assert run_emitted({"get": get, "put": put, "ids": ids}, {}) == 200
    return changed


check("b = b + get(N) - N", 1000, slowest_ms=20, page=1001)
check("b = get(b)", 1000, slowest_ms=20020, page=1001)
check("if get(N) > 0 { put(N) }", 100, slowest_ms=2500, page=1)
check("if b > N { b = b + 1 }", 5000, slowest_ms=20, page=5001)

check_type("{ a: " * 149 + "int" + "}" * 149, json.loads('{"a": ' * 149 + "1" + "}" * 149))
check_type("[" * 149 + "int" + "]" * 149, json.loads("[" * 149 + "1" + "]" * 149))
WIDE = {f"f{n}": n for n in range(10_000)}
check_type("{" + ", ".join(f"{name}: int" for name in WIDE) + "}", WIDE)
check_longest_list()

DEEP = "[" * 149 + "1" + "]" * 149
check_fallback(DEEP.replace("1", "int"), DEEP, json.loads(DEEP))
check_fallback("{" + ", ".join(f"{name}: int" for name in WIDE) + "}",
               json.dumps(WIDE).replace('"', ""), WIDE)

CHECK, CHANGE = "if get(id) < 1 { return 409 }", "put(id)"
TWO_LOOPS = " ".join(f"for id in first 100 of ids {{ {body} }}" for body in (CHECK, CHANGE))
ONE_LOOP = f"for id in first 100 of ids {{ {CHECK} {CHANGE} }}"
assert check_loops(TWO_LOOPS, "[4, 5, 6]", slowest_ms=35) == [4, 5, 6]
assert check_loops(TWO_LOOPS, "ids()", slowest_ms=535) == list(range(100))
assert check_loops(ONE_LOOP, "ids()", slowest_ms=2515) == list(range(100))
