import ./helpers

test "a handler is a graph, then starts, then waits" {
  program = helpers.program_of("""
    n = quick(1)
    if yes() \{ reserve(n / 2) slow(n) }
    return \{ left: count(quick(1)) }
    """)
  expect emit_handler(program.services, program.handlers[0]) == """
    async def handle_page(services, inputs):
        inputs = conform(inputs, \{"on": bool, "off": bool})
        services = look_up(services, ["quick", "yes", "reserve", "slow", "count"])
        async with Page(services) as page:
            # The graph. Nothing starts yet.
            quick_1 = Read(page, "quick", lambda: [1], int)
            yes_2 = Read(page, "yes", lambda: [], bool)
            reserve_3 = Change(page, "reserve", lambda: [(quick_1.value // 2)], int)
            slow_4 = Read(page, "slow", lambda: [quick_1.value], int)
            count_6 = Read(page, "count", lambda: [quick_1.value], int)
            reserve_3_over = over(reserve_3, yes_2)

            # Each read starts as soon as it can.
            quick_1.start()
            yes_2.start()
            slow_4.start(after=[quick_1], guess=yes_2)
            count_6.start(after=[quick_1, reserve_3_over])

            # Waits are in source order, and a change starts when its turn comes.
            await quick_1.wait(line=1)
            await yes_2.wait(line=2)
            if yes_2.value:
                reserve_3.start()
                await reserve_3.wait(line=2)
                await slow_4.wait(line=2)
            await quick_1.wait(line=3)
            await count_6.wait(line=3)
            return \{"left": count_6.value}

    """
}

test "a call has its service's fallback" {
  program = helpers.program_of("return extra(1)")
  expect emit_handler(program.services, program.handlers[0])
    .contains(`extra_1 = Read(page, "extra", lambda: [1], int, otherwise=-1)`)
}

test "a checkout's code grows with its rounds, and not with each pair of them" {
  program = helpers.program_of("""
    for x in first 100 of pair() \{ if count(x) < 1 \{ return 1 } }
    for x in first 100 of pair() \{ reserve(x) }
    return 0
    """)
  expect emit_handler(program.services, program.handlers[0]).lines().size < 4000
}
