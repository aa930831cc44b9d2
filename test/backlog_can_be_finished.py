#!/usr/bin/env python3
"""A server refuses a movement before it runs out of room for the parts of those that it has."""
from program import start_worker
from scores import MAX_INSTRUMENTS, largest_movements
from small_server import SmallServer


def check_a_server_whose_worker_keeps_up(bars):
    """A server that fills up refuses the next movement, and can still take a snapshot."""
    with SmallServer("450M") as server:
        worker = start_worker()
        while server.offer(bars):
            status = server.librarian.wait_until_done(server.movements)
            assert status == [f"{name} done" for name in server.movements]

        assert server.movements
        worker.kill()


def check_a_backlog_can_be_finished(bars):
    """Movements that are loaded before any worker comes all have room for their parts."""
    with SmallServer("450M") as server:
        server.fill(bars)
        assert len(server.movements) >= 5
        server.finish()
        assert server.librarian.ask_for_block("STATUS") == [f"{name} done" for name in server.movements]


def main():
    tutti = largest_movements()["tutti"]
    check_a_server_whose_worker_keeps_up(tutti)
    check_a_backlog_can_be_finished(tutti[:1_000])

    # Every part has a copy of every sign.
    long_signs = f"mark={'A' * 64} key={'D' * 64}"
    check_a_backlog_can_be_finished([[long_signs, *["c4"] * MAX_INSTRUMENTS]] * 600)


main()
