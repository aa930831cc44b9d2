#!/usr/bin/env python3
"""Thousands of short movements leave next to nothing behind, even on the smallest server."""
from small_server import SmallServer


def count_what_fits(server, bars):
    while server.offer(bars):
        server.fill(bars)
        server.finish()

    server.restart()  # It has to start again, even if the last movement doubled its table.
    names = list(server.movements)
    for name in names:
        server.remove(name)
    return len(names)


with SmallServer("16M") as server:
    longer = [["", *["c4"] * 30]] * 20
    before = count_what_fits(server, longer)
    assert count_what_fits(server, [["", "c4"]]) > 5_000

    # The catalog's empty slots would cost a quarter, if it kept them.
    after = count_what_fits(server, longer)
    assert after >= 0.85 * before, (before, after)
