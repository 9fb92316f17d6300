# Ways in which a service leaves its own task marked as canceled, and carries on.
import asyncio
import contextlib


async def recover_from_a_task_group():
    async def cache_is_down():
        raise OSError()

    try:
        async with asyncio.TaskGroup() as group:
            group.create_task(cache_is_down())
    except* OSError:
        pass


async def recover_from_canceling_itself():
    """A library's timeout may do this."""
    asyncio.current_task().cancel()
    with contextlib.suppress(asyncio.CancelledError):
        await asyncio.sleep(0)
