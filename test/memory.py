#!/usr/bin/env python3
"""Fills the built server's memory, which a simulation has no limit on."""
from harness import (
    LIBRARIAN_TOKEN, MAX_INSTRUMENTS, Client, largest_movements, load, start_server, start_worker,
    wait_until_done,
)


def check_full_memory(bars):
    """A server that fills up refuses the next movement, and can still take a snapshot."""
    server = start_server("small", STET_MEMORY="450M")
    worker = start_worker()
    librarian = Client(LIBRARIAN_TOKEN)
    names = []
    while (reply := load(librarian, f"copy-{len(names)}", bars)) == "OK":
        names.append(f"copy-{len(names)}")
        wait_until_done(librarian, names)

    assert names and reply.startswith("ERR unavailable"), reply
    worker.kill()
    server.terminate()
    assert server.wait(60) == 0


def check_a_backlog_can_be_finished(folder, bars):
    """Movements that are loaded before any worker comes all have room for their parts."""
    server = start_server(folder, STET_MEMORY="450M")
    librarian = Client(LIBRARIAN_TOKEN)
    names = []
    while (reply := load(librarian, f"copy-{len(names)}", bars)) == "OK":
        names.append(f"copy-{len(names)}")

    assert len(names) >= 5 and reply.startswith("ERR unavailable"), (len(names), reply)
    worker = start_worker()
    wait_until_done(librarian, names)
    worker.kill()
    server.terminate()
    assert server.wait(60) == 0


def main():
    tutti = largest_movements()["tutti"]
    check_full_memory(tutti)
    check_a_backlog_can_be_finished("backlog", tutti[:1_000])

    # Every part has a copy of every sign.
    long_signs = f"mark={'A' * 64} key={'D' * 64}"
    check_a_backlog_can_be_finished("signs", [[long_signs, *["c4"] * MAX_INSTRUMENTS]] * 600)


main()
