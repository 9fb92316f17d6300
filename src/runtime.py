# Generated by serentak, for Python 3.11 or later. Edit the handlers' source, and not this file.
#
# Call a handler as `await handle_NAME(services, inputs)`. `services` maps each service's name to an
# async function, and `inputs` maps each input's name to its value.

import asyncio


class CallFailed(Exception):
    """The earliest call in the source that failed. Its own error is the `__cause__`. `round`
    has the round of each loop around it, outermost first."""

    def __init__(self, service, line, round=()):
        super().__init__(service, line)
        self.service = service
        self.line = line
        self.round = list(round)

    def __str__(self):
        round = f", round {'.'.join(map(str, self.round))}" if self.round else ""
        return f"{self.service} failed on line {self.line}{round}"


def conform(value, shape):
    """Returns the declared parts of a value, or raises TypeError if it has another type."""
    if shape is None:
        return None
    if isinstance(shape, list):
        if isinstance(value, (list, tuple)):
            return [conform(item, shape[0]) for item in value]
    elif isinstance(shape, dict):
        if isinstance(value, dict) and value.keys() >= shape.keys():
            return {name: conform(value[name], field) for name, field in shape.items()}
    elif isinstance(value, shape) and not (shape is int and isinstance(value, bool)):
        return value
    raise TypeError(f"expected {shape}, but got a {type(value).__name__} that doesn't fit")


def look_up(services, names):
    """Returns the services with these names, or raises KeyError with all that are missing."""
    found, missing = {}, []
    for name in names:
        try:
            found[name] = services[name]  # A mapping may make it on demand, so `in` won't do.
        except KeyError:
            missing.append(name)
    if missing:
        raise KeyError(f"missing services: {', '.join(missing)}")
    return found


class Unknown:
    def __bool__(self):
        raise AssertionError("a condition was tested before it was known")


UNKNOWN = Unknown()


class Cell:
    """A value that may become known later. `rule` is tried whenever a source becomes known."""

    def __init__(self, sources, rule):
        self.value = rule()
        self._rule = rule
        self._users = []
        self._arrived = None  # Few cells are ever waited for.
        for source in sources:
            source._users.append(self)

    async def arrival(self):
        if self.value is UNKNOWN:
            self._arrived = self._arrived or asyncio.Event()
            await self._arrived.wait()

    def _learn(self, value):
        # All that follows from a reply is worked out before any task wakes. So a read sees whether
        # the reply that brought its arguments also ruled it out.
        self.value = value
        learned = [self]
        while learned:
            cell = learned.pop()
            if cell._arrived is not None:
                cell._arrived.set()
            for user in cell._users:
                if user.value is UNKNOWN:
                    user.value = user._rule()
                    if user.value is not UNKNOWN:
                        learned.append(user)


def known(value):
    return Cell([], lambda: value)


def derive(sources, compute):
    return Cell(sources, lambda: UNKNOWN if any(s.value is UNKNOWN for s in sources) else compute())


def logic(a, b, decisive):
    """Either side settles the result alone if it has the decisive truth."""

    def rule():
        if a.value is decisive or b.value is decisive:
            return decisive
        return UNKNOWN if a.value is UNKNOWN or b.value is UNKNOWN else not decisive

    return Cell([a, b], rule)


def both(a, b):
    return logic(a, b, decisive=False)


def either(a, b):
    return logic(a, b, decisive=True)


def choose(condition, a, b):
    def rule():
        return UNKNOWN if condition.value is UNKNOWN else (a if condition.value else b).value

    return Cell([condition, a, b], rule)


def item(items, position):
    """Stays unknown if the list has no such item, so that no call can be made for it."""

    def rule():
        is_there = items.value is not UNKNOWN and position < len(items.value)
        return items.value[position] if is_there else UNKNOWN

    return Cell([items], rule)


def over(change, guard):
    """Becomes known when the change has succeeded, or is known to be skipped. All the reads that
    wait for it share one cell, since in a loop each may wait for every earlier round."""
    if change._over is None:
        change._over = Cell([change, guard], lambda: None if guard.value is False else change.value)
    return change._over


class Call(Cell):
    """One call of a service. Its value is the reply. If the call fails, it's the fallback, or else
    stays unknown."""

    def __init__(self, page, service, arguments, shape, fallback, is_change):
        super().__init__([], lambda: UNKNOWN)
        self._page = page
        self._service = service
        self._arguments = arguments
        self._shape = shape
        self._fallback = fallback
        self._is_change = is_change
        self._is_canceled = False
        self._error = None
        self._over = None

    def start(self, after=(), only_if=None, guess=None):
        """Makes the call once all of `after` are known and `only_if` is true, unless `guess` is
        known to be false by then. If it turns out false later, the call is canceled.

        A change is started in its turn, so it's refused if an earlier call has fallen back."""
        self._page.raise_first_failure()
        self._task = asyncio.create_task(self._run(after, only_if, guess))
        self._page.started.append(self)

    async def wait(self, line, round=()):
        await self._end()
        if self._error is not None:
            self._page.failures.append((CallFailed(self._service, line, round), self._error))
            if self._fallback is None:
                self._page.raise_first_failure()

    async def _end(self):
        """If the handler is canceled, it leaves a read at once, but cancels a change and waits for it."""
        if not self._is_change and not self._task.done():
            await asyncio.wait([self._task])

        # A service may cancel its own task, so only a new cancel of the handler's means anything.
        handler = asyncio.current_task()
        earlier_cancels = handler.cancelling()
        try:
            await self._task
        except asyncio.CancelledError:
            was_made = self.value is not UNKNOWN or self._error is not None
            if handler.cancelling() > earlier_cancels or not was_made:
                raise

    async def _run(self, after, only_if, guess):
        for cell in after:
            await cell.arrival()
        if only_if is not None:
            await only_if.arrival()
        if any(cell is not None and cell.value is False for cell in (only_if, guess)):
            return
        if guess is not None:
            derive([guess], lambda: self._cancel_unless(guess.value))

        arguments = self._arguments()
        try:
            reply = conform(await self._page.services[self._service](*arguments), self._shape)
        except (KeyboardInterrupt, SystemExit):
            raise
        except asyncio.CancelledError as error:
            self._fail(error)
            raise  # It's for `_end` to say whether this ends the handler too.
        except BaseException as error:
            self._fail(error)
        else:
            self._learn(reply)

    def _fail(self, error):
        self._error = error
        # A read that raises an error as it stops was canceled, and hasn't failed.
        if self._fallback is not None and not self._is_canceled:
            self._learn(self._fallback)

    def _cancel_unless(self, is_wanted):
        # This takes a turn of the loop, so that a reply that arrives at the same moment still counts.
        if not is_wanted:
            asyncio.get_running_loop().call_soon(self.cancel)

    def cancel(self):
        """Cancels the call just once, since a second time would cut short its cleaning up."""
        if not self._is_canceled and self._task.cancel():
            self._is_canceled = True
            keep_until_done(self._task)


def keep_until_done(task):
    """An event loop only refers weakly to its tasks. These are kept on the loop itself, so that any
    which it never finishes are freed along with it."""
    kept = vars(task.get_loop()).setdefault("_serentak_tasks", set())
    kept.add(task)
    task.add_done_callback(kept.discard)


class Page:
    """One run of a handler. When it ends, the reads that are still running are canceled. It doesn't
    wait for them to stop, since that would hold up the page for calls that it doesn't need."""

    def __init__(self, services):
        self.services = services
        self.started = []
        self.failures = []  # Those that the handler has got to, each with its cause.

    def call(self, service, arguments, shape, otherwise=None, is_change=False):
        return Call(self, service, arguments, shape, otherwise, is_change)

    def raise_first_failure(self):
        if self.failures:
            failure, cause = self.failures[0]
            raise failure from cause

    async def __aenter__(self):
        return self

    async def __aexit__(self, *_):
        for call in self.started:
            call.cancel()
