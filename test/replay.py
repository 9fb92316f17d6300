#!/usr/bin/env python3
# Shows that the emitted code does what the simulator says, so that what is tested, proved and
# measured there carries over. A random handler's plain Python is run on the trace's sequential
# calls, and its emitted code on the concurrent ones. Each has to make just those calls, at just
# those times, cancel just those that the trace does, at its times, and end in the same way.
import asyncio
import functools
import json
import random

from made_up_time import clock, loop
from program import serentak
from random_handlers import batches_of_every_kind, falling_back

SEEDS = 12
HOUR_MS = 3_600_000


class Down(Exception):
    pass


def key_of(call):
    # Unlike ==, JSON tells True from 1.
    return json.dumps([call["service"], call["arguments"], call["start_ms"]])


def failure(service, line, round):
    return {"failure": {"service": service, "line": line, **({"round": round} if round else {})}}


async def replay(run, handler, run_version):
    """Runs `run_version(call)` on the calls of `run`, and compares the two."""
    began, expected, unexpected = clock.now_ms, list(run["calls"]), []
    canceled = []

    async def call(service, *arguments):
        key = json.dumps([service, arguments, clock.now_ms - began], sort_keys=True)
        found = next((c for c in expected if key_of(c) == key), None)
        if found is None:
            unexpected.append(json.loads(key))
            await asyncio.Event().wait()
        expected.remove(found)
        if "canceled" in found:
            # Two equal calls that start together can't be told apart, so both get any answer.
            twins = (c for c in run["calls"] if key_of(c) == key and c["end_ms"] > found["end_ms"])
            found = next((c for c in twins if "canceled" not in c), {**found, "end_ms": HOUR_MS})
        try:
            await clock.sleep(found["end_ms"] - found["start_ms"])
        except asyncio.CancelledError:
            canceled.append((key, clock.now_ms - began))
            raise
        if "failed" in found:
            raise Down(service)
        return found["reply"]

    try:
        outcome = {"page": await run_version(call)}
    except handler.call_failed as error:
        outcome = failure(error.service, error.line, error.round)
    except Down as error:
        outcome = failure(error.args[0], *error.place)

    # A read may start in the very moment that a failure is reported. It's canceled at once.
    changers = {service.name for service in handler.services if service.changes}
    unexpected = [key for key in unexpected
                  if "page" in outcome or key[2] < run["elapsed_ms"] or key[0] in changers]
    assert not expected and not unexpected, f"not called: {expected}, unexpected: {unexpected}"
    assert {**outcome, "elapsed_ms": clock.now_ms - began, "calls": run["calls"]} == run, outcome

    await clock.sleep(0)  # A call hears that it's canceled a turn later.
    due = [(key_of(call), call["end_ms"]) for call in run["calls"] if "canceled" in call]
    assert sorted(canceled) == sorted(due), f"canceled: {canceled}"


def check_trace(trace, handler):
    assert trace["handler"] == handler.name

    def run_plain(call):
        return handler.plain(falling_back(call, handler.services, Down), **trace["inputs"])

    def run_emitted(call):
        functions = {service.name: functools.partial(call, service.name) for service in handler.services}
        return handler.emitted(functions, trace["inputs"])

    loop.run_until_complete(replay(trace["sequential"], handler, run_plain))
    loop.run_until_complete(replay(trace["concurrent"], handler, run_emitted))


for handlers in batches_of_every_kind(random.Random(1)):
    for seed in range(SEEDS):
        options = [f"--seed={seed}", f"--jitter={seed % 2 * 80}", f"--failures={seed % 3 * 8}"]
        traces = serentak("trace", "--json", *options).splitlines()
        for handler, trace in zip(handlers, traces, strict=True):
            try:
                check_trace(json.loads(trace), handler)
            except AssertionError:
                print(*handler.services, *options, trace, sep="\n")
                raise
