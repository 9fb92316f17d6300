#!/usr/bin/env python3
# Shows that the emitted code does what the simulator says, so that what is tested, proved and
# measured there carries over. A random handler's plain Python is run on the trace's sequential
# calls, and its emitted code on the concurrent ones. Each has to make just those calls, at just
# those times, cancel just those that the trace does, at its times, and end in the same way.
import asyncio
import functools
import json
import random

from made_up_time import clock, loop
from program import serentak
from random_handlers import (BUSY_SERVICES, LIST_SERVICES, falling_back, random_services,
                             with_fallbacks, write_handlers)

SEEDS = 12
HOUR_MS = 3_600_000


class Down(Exception):
    pass


def key_of(call):
    # Unlike ==, JSON tells True from 1.
    return json.dumps([call["service"], call["arguments"], call["start_ms"]])


def failure(service, line, round):
    return {"failure": {"service": service, "line": line, **({"round": round} if round else {})}}


async def replay(run, handler, services, emitted):
    """Runs `handler(call)` on the calls of `run`, and compares the two."""
    began, expected, unexpected = clock.now_ms, list(run["calls"]), []
    canceled = []

    async def call(service, *arguments):
        key = json.dumps([service, arguments, clock.now_ms - began], sort_keys=True)
        found = next((c for c in expected if key_of(c) == key), None)
        if found is None:
            unexpected.append(json.loads(key))
            await asyncio.Event().wait()
        expected.remove(found)
        if "canceled" in found:
            # Two equal calls that start together can't be told apart, so both get any answer.
            twins = (c for c in run["calls"] if key_of(c) == key and c["end_ms"] > found["end_ms"])
            found = next((c for c in twins if "canceled" not in c), {**found, "end_ms": HOUR_MS})
        try:
            await clock.sleep(found["end_ms"] - found["start_ms"])
        except asyncio.CancelledError:
            canceled.append((key, clock.now_ms - began))
            raise
        if "failed" in found:
            raise Down(service)
        return found["reply"]

    try:
        outcome = {"page": await handler(call)}
    except emitted.CallFailed as error:
        outcome = failure(error.service, error.line, error.round)
    except Down as error:
        outcome = failure(error.args[0], *error.place)

    # A read may start in the very moment that a failure is reported. It's canceled at once.
    changers = {service.name for service in services if service.changes}
    unexpected = [key for key in unexpected
                  if "page" in outcome or key[2] < run["elapsed_ms"] or key[0] in changers]
    assert not expected and not unexpected, f"not called: {expected}, unexpected: {unexpected}"
    assert {**outcome, "elapsed_ms": clock.now_ms - began, "calls": run["calls"]} == run, outcome

    await clock.sleep(0)  # A call hears that it's canceled a turn later.
    due = [(key_of(call), call["end_ms"]) for call in run["calls"] if "canceled" in call]
    assert sorted(canceled) == sorted(due), f"canceled: {canceled}"


def check_trace(trace, services, plain, emitted):
    name, inputs = trace["handler"], trace["inputs"]

    def run_plain(call):
        return getattr(plain, name)(falling_back(call, services, Down), **inputs)

    def run_emitted(call):
        functions = {service.name: functools.partial(call, service.name) for service in services}
        return getattr(emitted, f"handle_{name}")(functions, inputs)

    loop.run_until_complete(replay(trace["sequential"], run_plain, services, emitted))
    loop.run_until_complete(replay(trace["concurrent"], run_emitted, services, emitted))


def check_handlers(services, count, has_loops=False):
    plain, emitted = write_handlers(rng, services, count, has_loops)
    for seed in range(SEEDS):
        options = [f"--seed={seed}", f"--jitter={seed % 2 * 80}", f"--failures={seed % 3 * 8}"]
        traces = serentak("trace", "--json", *options).splitlines()
        assert len(traces) == count
        for trace in traces:
            try:
                check_trace(json.loads(trace), services, plain, emitted)
            except AssertionError:
                print(*services, *options, trace, sep="\n")
                raise


rng = random.Random(1)
check_handlers(BUSY_SERVICES, 300)
for _ in range(100):
    check_handlers(random_services(rng), 10)
check_handlers(LIST_SERVICES, 200, has_loops=True)
for _ in range(30):
    check_handlers(random_services(rng), 10, has_loops=True)
check_handlers(with_fallbacks(rng, LIST_SERVICES), 200, has_loops=True)
for number in range(40):
    check_handlers(with_fallbacks(rng, random_services(rng)), 10, has_loops=number % 2 == 0)
