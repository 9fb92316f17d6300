# An event loop whose clock skips ahead, so that calls take no real time and end in a known order.
import asyncio
import selectors


class Clock(selectors.DefaultSelector):
    """Whenever no task can run, moves on to the next moment that's awaited, as the simulator does."""

    def __init__(self):
        super().__init__()
        self.now_ms = 0
        self.sleepers = []

    async def sleep(self, delay_ms):
        woken = asyncio.get_running_loop().create_future()
        self.sleepers.append((self.now_ms + delay_ms, woken))
        await woken

    def select(self, timeout=None):
        if timeout is None:
            self.sleepers = [(at, woken) for at, woken in self.sleepers if not woken.done()]
            assert self.sleepers, "the handler waits forever"
            self.now_ms = min(at for at, _ in self.sleepers)
            for at, woken in self.sleepers:
                if at == self.now_ms:
                    woken.set_result(None)
        return []


clock = Clock()
loop = asyncio.SelectorEventLoop(clock)
