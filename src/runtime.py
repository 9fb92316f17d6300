# Generated by serentak, for Python 3.11 or later. Edit the handlers' source, and not this file.
#
# Call a handler as `await handle_NAME(services, inputs)`. `services` maps each service's name to an
# async function, and `inputs` maps each input's name to its value.

import asyncio


class CallFailed(Exception):
    """The earliest call in the source that failed. Its own error is the `__cause__`. `round`
    has the round of each loop around it, outermost first."""

    def __init__(self, service, line, round=()):
        super().__init__(service, line)
        self.service = service
        self.line = line
        self.round = list(round)

    def __str__(self):
        round = f", round {'.'.join(map(str, self.round))}" if self.round else ""
        return f"{self.service} failed on line {self.line}{round}"


def conform(value, shape):
    """Returns the declared parts of a value, or raises TypeError if it has another type."""
    if shape is None:
        return None
    if isinstance(shape, list):
        if isinstance(value, (list, tuple)):
            return [conform(item, shape[0]) for item in value]
    elif isinstance(shape, dict):
        if isinstance(value, dict) and value.keys() >= shape.keys():
            return {name: conform(value[name], field) for name, field in shape.items()}
    elif isinstance(value, shape) and not (shape is int and isinstance(value, bool)):
        return value
    raise TypeError(f"expected {shape}, but got a {type(value).__name__} that doesn't fit")


def look_up(services, names):
    """Returns the services with these names, or raises KeyError with all that are missing."""
    found, missing = {}, []
    for name in names:
        try:
            found[name] = services[name]  # A mapping may make it on demand, so `in` won't do.
        except KeyError:
            missing.append(name)
    if missing:
        raise KeyError(f"missing services: {', '.join(missing)}")
    return found


class Unknown:
    def __bool__(self):
        raise AssertionError("a condition was tested before it was known")


UNKNOWN = Unknown()


class Cell:
    """A value that may become known later. `rule` is tried whenever a source becomes known."""

    def __init__(self, sources, rule):
        self.value = rule()
        self._rule = rule
        self._users = []
        self._arrived = None  # Few cells are ever waited for.
        for source in sources:
            source._users.append(self)

    async def arrival(self):
        if self.value is UNKNOWN:
            self._arrived = self._arrived or asyncio.Event()
            await self._arrived.wait()

    def _learn(self, value):
        # All that follows from a reply is worked out before any task wakes. So a read sees whether
        # the reply that brought its arguments also ruled it out.
        self.value = value
        learned = [self]
        while learned:
            cell = learned.pop()
            if cell._arrived is not None:
                cell._arrived.set()
            for user in cell._users:
                if user.value is UNKNOWN:
                    user.value = user._rule()
                    if user.value is not UNKNOWN:
                        learned.append(user)


def known(value):
    return Cell([], lambda: value)


def derive(sources, compute):
    return Cell(sources, lambda: UNKNOWN if any(s.value is UNKNOWN for s in sources) else compute())


def logic(a, b, decisive):
    """Either side settles the result alone if it has the decisive truth."""

    def rule():
        if a.value is decisive or b.value is decisive:
            return decisive
        return UNKNOWN if a.value is UNKNOWN or b.value is UNKNOWN else not decisive

    return Cell([a, b], rule)


def both(a, b):
    return logic(a, b, decisive=False)


def either(a, b):
    return logic(a, b, decisive=True)


def choose(condition, a, b):
    def rule():
        return UNKNOWN if condition.value is UNKNOWN else (a if condition.value else b).value

    return Cell([condition, a, b], rule)


def item(items, position):
    """Stays unknown if the list has no such item, so that no call can be made for it."""

    def rule():
        is_there = items.value is not UNKNOWN and position < len(items.value)
        return items.value[position] if is_there else UNKNOWN

    return Cell([items], rule)


def over(change, guard):
    """Becomes known when the change has succeeded, or is known to be skipped."""
    return Cell([change, guard], lambda: None if guard.value is False else change.value)


# How a call stands. It's pending until its service has replied or raised an error, or its page has
# canceled it. A canceled call can't fail any more, though it may still reply.
PENDING, SUCCEEDED, FAILED, CANCELED = "pending", "succeeded", "failed", "canceled"


class Call(Cell):
    """One call of a service, whose value is the reply. Read and Change each add `start`, `wait` and
    `_get_clearance`, which waits for the call's conditions and returns whether to make it.

    The call has a task of its own, but that doesn't show how it stands, since a service may cancel
    the task that it runs in."""

    def __init__(self, page, service, arguments, shape):
        super().__init__([], lambda: UNKNOWN)
        self._page = page
        self._service = service
        self._arguments = arguments
        self._shape = shape
        self._state = PENDING
        self._error = None  # What the service raised, if the call has failed.
        self._task = None  # It has none until it's started.

    def _start(self, *conditions):
        self._task = asyncio.create_task(self._run(conditions))
        self._page.started.append(self)

    async def _run(self, conditions):
        if not await self._get_clearance(*conditions):
            return

        # This has to be in the task's outermost coroutine, which is where Python throws a GeneratorExit.
        arguments = self._arguments()
        try:
            reply = conform(await self._page.services[self._service](*arguments), self._shape)
        except (KeyboardInterrupt, SystemExit):
            raise
        except BaseException as error:
            if self._state is PENDING:
                self._fail(error)
            if isinstance(error, asyncio.CancelledError):
                raise  # It's for `wait` to say whether this ends the handler too.
        else:
            self._state = SUCCEEDED
            self._learn(reply)

    def _fail(self, error):
        self._state = FAILED
        self._error = error

    def _record_failure(self, line, round):
        self._page.failures.append((CallFailed(self._service, line, round), self._error))

    def cancel(self):
        """Cancels the call just once, since a second time would cut short its cleaning up."""
        if self._state is PENDING and self._task.cancel():
            self._state = CANCELED
            keep_until_done(self._task)


class Read(Call):
    """A call that changes nothing, so it's started ahead of its turn. If it fails, its value is the
    fallback, or else stays unknown."""

    def __init__(self, page, service, arguments, shape, otherwise=None):
        super().__init__(page, service, arguments, shape)
        self._fallback = otherwise

    def start(self, after=(), only_if=None, guess=None):
        """Makes the call once all of `after` are known and `only_if` is true, unless `guess` is
        known to be false by then. If it turns out false later, the call is canceled."""
        self._start(after, only_if, guess)

    async def _get_clearance(self, after, only_if, guess):
        for cell in after:
            await cell.arrival()
        if only_if is not None:
            await only_if.arrival()
            if only_if.value is False:
                return False
        if guess is not None:
            if guess.value is False:
                return False
            derive([guess], lambda: self._cancel_unless(guess.value))
        return True

    def _cancel_unless(self, is_wanted):
        # This takes a turn of the loop, so that a reply that arrives at the same moment still counts.
        if not is_wanted:
            asyncio.get_running_loop().call_soon(self.cancel)

    def _fail(self, error):
        super()._fail(error)
        if self._fallback is not None:
            self._learn(self._fallback)

    async def wait(self, line, round=()):
        """If the handler is canceled, it leaves at once, and doesn't wait for the read to stop."""
        if not self._task.done():
            await asyncio.wait([self._task])
        try:
            self._task.result()
        except asyncio.CancelledError:
            if self._state is PENDING:  # Its task was canceled before it called the service.
                raise

        if self._state is FAILED:
            self._record_failure(line, round)
            if self._fallback is None:
                self._page.raise_first_failure()


class Change(Call):
    """A call that changes something, so it's started only in its turn, and waited for at once."""

    def start(self):
        """Makes the call, unless an earlier one has failed. The handler only gets this far if that
        one had a fallback, and it's reported now."""
        self._page.raise_first_failure()
        self._start()

    async def _get_clearance(self):
        return True  # Its turn has come, so there's nothing left to wait for.

    async def wait(self, line, round=()):
        """If the handler is canceled, that's passed on to the change, and it waits for it to stop."""
        handler = asyncio.current_task()
        earlier_cancels = handler.cancelling()
        try:
            await self._task
        except asyncio.CancelledError:
            # It ends the handler only if that was canceled meanwhile, or the service was never called.
            if handler.cancelling() > earlier_cancels or self._state is PENDING:
                raise

        if self._state is FAILED:
            self._record_failure(line, round)
            self._page.raise_first_failure()


def keep_until_done(task):
    """An event loop only refers weakly to its tasks. These are kept on the loop itself, so that any
    which it never finishes are freed along with it."""
    kept = vars(task.get_loop()).setdefault("_serentak_tasks", set())
    kept.add(task)
    task.add_done_callback(kept.discard)


class Page:
    """One run of a handler. When it ends, the reads that are still running are canceled. It doesn't
    wait for them to stop, since that would hold up the page for calls that it doesn't need."""

    def __init__(self, services):
        self.services = services
        self.started = []
        self.failures = []  # Those that the handler has got to, each with its cause.

    def raise_first_failure(self):
        if self.failures:
            failure, cause = self.failures[0]
            raise failure from cause

    async def __aenter__(self):
        return self

    async def __aexit__(self, *_):
        for call in self.started:
            call.cancel()
