#!/usr/bin/env python3
# Holds the emitted code to the rules in NOTES.md, judged by plain Python and not by the simulator.
# These services do what made-up ones don't: they answer without waiting, end a few turns of the
# event loop apart, take long to stop or ignore being canceled, cancel their own tasks, and fail with
# many kinds of error.
import asyncio
import collections
import functools
import json
import random
import re

from made_up_time import clock, loop
from random_handlers import batches_of_every_kind, falling_back, make_up, make_up_inputs
from self_canceling import recover_from_canceling_itself

SEEDS = 8
STOP_MS = 200


class Group(BaseExceptionGroup):
    def __new__(cls, message):
        return super().__new__(cls, message, [asyncio.CancelledError()])


class Abort(BaseException):
    pass


# A service raises CancelledError if something that it waits for is canceled.
FAILURES = (OSError, TimeoutError, StopAsyncIteration, asyncio.CancelledError, Group, Abort, GeneratorExit)


class World:
    """Services for one run of a handler. An answer depends on the request and on the changes to its
    things."""

    def __init__(self, handler, inputs, seed):
        self.handler = handler
        self.inputs = inputs
        self.services = {service.name: service for service in handler.services}
        self.seed = seed
        self.histories = dict.fromkeys("xyz", 0)
        self.running = []
        self.kept = collections.Counter()  # Calls that weren't canceled before the handler ended.
        self.succeeded = set()
        self.changes = []  # Each change, with the calls that had succeeded when it started.
        self.breaches = []  # These aren't raised, since a wrong guess's error would be dropped.
        self.has_ended = False
        self.task = asyncio.current_task()  # Plain Python makes its calls in this one.

    async def call(self, name, *arguments):
        service = self.services[name]
        things = service.reads + service.changes
        request = json.dumps([name, arguments, [self.histories[thing] for thing in things]],
                             sort_keys=True)
        if self.has_ended:
            self.breaches.append(f"{name} started after the handler had ended")
        for other in self.running:
            if set(things) & set(other.changes) or set(service.changes) & set(other.reads):
                self.breaches.append(f"{name} overlapped {other.name}")
        if service.changes:
            self.changes.append((request, set(self.succeeded)))

        rng = random.Random(f"{self.seed} {request}")
        self.kept[request] += 1
        self.running.append(service)
        try:
            if rng.random() < 0.2:
                await recover_from_canceling_itself()
            await self.take_time(service, rng, request)
        finally:
            self.running.remove(service)

        if rng.random() < 0.1 and asyncio.current_task() is not self.task:
            asyncio.current_task().cancel()  # This comes too late to alter how the call ends.
        if rng.random() < self.seed % 3 * 0.08:
            raise rng.choice(FAILURES)(name)
        self.succeeded.add(request)
        for thing in service.changes:
            self.histories[thing] += 1
        return make_up(rng, service.reply)

    async def take_time(self, service, rng, request):
        try:
            if rng.random() < 0.6:
                await clock.sleep(service.delay_ms * rng.choice([1, 1, 5]))
            for _ in range(rng.choice([0, 0, 1, 2, 5])):
                await asyncio.sleep(0)
        except asyncio.CancelledError:
            if service.changes:
                self.breaches.append(f"{service.name} was canceled")
            if not self.has_ended:
                self.kept[request] -= 1
            await clock.sleep(STOP_MS)
            if rng.random() < 0.5:
                raise

    def call_emitted(self, left_out=()):
        functions = {name: functools.partial(self.call, name)
                     for name in self.services if name not in left_out}
        return self.handler.emitted(functions, self.inputs)

    async def run_emitted(self, left_out=()):
        return await self.run(self.call_emitted(left_out), self.handler.call_failed)

    async def run_plain(self):
        call = falling_back(self.call, self.handler.services, FAILURES)
        return await self.run(self.handler.plain(call, **self.inputs), call_failed=())

    async def run(self, version, call_failed):
        """Returns how this version of the handler ended, and how long it took."""
        began = clock.now_ms
        try:
            outcome = json.dumps(await version, sort_keys=True)
        except call_failed as error:
            outcome = (error.service, error.line, error.round, repr(error.__cause__))
        except FAILURES as error:
            assert not call_failed, f"it raised {error!r}, which only plain Python may"
            outcome = (error.args[0], *error.place, repr(error))
        elapsed_ms = clock.now_ms - began
        await self.end()
        return outcome, elapsed_ms

    async def end(self):
        self.has_ended = True
        await clock.sleep(2 * STOP_MS)
        assert asyncio.all_tasks() == {asyncio.current_task()}, "a task was left behind"


async def check_run(handler, inputs, seed):
    """The emitted handler ends as the plain one does, makes the same changes, and is no slower."""
    written, fast = World(handler, inputs, seed), World(handler, inputs, seed)
    expected, written_ms = await written.run_plain()
    outcome, fast_ms = await fast.run_emitted()

    assert outcome == expected, f"{outcome} in place of {expected}"
    assert not fast.breaches, fast.breaches
    assert [change for change, _ in fast.changes] == [change for change, _ in written.changes]
    for (change, done), (_, earlier) in zip(fast.changes, written.changes):
        assert done >= earlier, f"{change} started before {earlier - done} had succeeded"
    assert fast.succeeded >= written.succeeded, "a call was left out, or moved past a change"
    assert all(fast.kept[request] for request in written.kept), "a call that's needed was canceled"
    if isinstance(expected, str):  # It's a page, so plain Python got to every line that's reached.
        for request in fast.kept.keys() - written.kept.keys():
            assert not fast.services[json.loads(request)[0]].never_guessed, f"guessed {request}"
    assert fast_ms <= written_ms, f"{fast_ms} ms in place of {written_ms}"


async def check_leaving_out(handler, inputs, seed):
    """A handler is refused, before any call, just if one that's written in it has no service."""
    rng, world = random.Random(f"{handler.name} {seed}"), World(handler, inputs, seed)
    left_out = rng.sample(list(world.services), seed % 3 + 1)
    missing = handler.called.intersection(left_out)
    try:
        await world.run_emitted(left_out)
    except KeyError as error:
        named = [word for word in re.findall(r"[\w.]+", str(error)) if word in world.services]
        assert missing and sorted(named) == sorted(missing), f"{error} in place of {missing}"
        await world.end()
        assert not world.kept, f"{list(world.kept)} came before {error}"
    else:
        assert not missing, f"it ran without {missing}"


async def check_giving_up(handler, inputs, seed):
    """A handler that's canceled while no change is running ends at once, and changes nothing more."""
    rng, world = random.Random(f"{handler.name} {seed}"), World(handler, inputs, seed)

    async def caller():
        if seed == 0:  # As Ctrl-C can, this cancels a task while it's running.
            asyncio.current_task().cancel()
        return await world.call_emitted()

    task = asyncio.create_task(caller())
    while seed > 0 and not task.done():
        if delay_ms := rng.choice([0, 0, 1, 10, 20, 30, 70]):
            await clock.sleep(delay_ms)
        for _ in range(rng.randrange(8)):
            await asyncio.sleep(0)
        if not any(service.changes for service in world.running):
            break
    if seed > 0 and not task.cancel():
        task.exception()  # It has ended already, perhaps with a failure that would be logged.
    else:
        gave_up_ms, changes = clock.now_ms, list(world.changes)
        await asyncio.wait([task])
        assert task.cancelled(), f"it ended with {task.exception() or task.result()}"
        assert clock.now_ms == gave_up_ms, f"it went on for {clock.now_ms - gave_up_ms} ms"
        assert world.changes == changes, f"it went on to make {world.changes[len(changes):]}"
    await world.end()
    assert not world.breaches, world.breaches


def check_handler(handler, rng):
    for seed in range(SEEDS):
        inputs = make_up_inputs(rng)
        try:
            for check in (check_run, check_leaving_out, check_giving_up):
                loop.run_until_complete(check(handler, inputs, seed))
        except AssertionError:
            print(*handler.services, f"{handler.name} with seed {seed} and {inputs}", sep="\n")
            raise


def check_all(rng):
    for handlers in batches_of_every_kind(rng):
        for handler in handlers:
            check_handler(handler, rng)


check_all(random.Random(2))
