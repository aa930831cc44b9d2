#!/usr/bin/env python3
"""A moment of full disk costs a busy server nothing, however full its memory is."""
import time

from plain_parts import expected_download
from program import LIBRARIAN_TOKEN, Client
from scores import FILLER, plain
from small_server import SmallServer


def fail_on_a_full_disk(server, client, request, seconds):
    """Returns 10 seconds after the disk has room again."""
    server.set_disk_full(True)
    assert client.ask(request).startswith("ERR unavailable")
    time.sleep(seconds)
    server.set_disk_full(False)
    time.sleep(10)


def check_workers_who_hold_movements():
    with SmallServer("256M") as server:
        bars = plain(50, 1, "c" * 60_000)
        for _ in range(24):
            assert server.offer(bars, patience=10)

        for _ in range(24):
            server.have_a_worker_hang(has_sent_parts=True)

        names = list(server.movements)
        fail_on_a_full_disk(server, server.hung[names[0]], "ACK", seconds=3)

        librarian = Client(LIBRARIAN_TOKEN)
        assert librarian.ask_for_block("STATUS") == [f"{name} held ann" for name in names]
        assert librarian.ask(f"REQUEUE {names[1]}") == "OK"
        assert librarian.ask(f"REMOVE {names[2]}") == "OK"
        for name in names[3:]:
            assert server.hung[name].ask("ACK") == "OK"


def check_a_paused_download():
    with SmallServer("420M") as server:
        big = plain(5_000, 128, "c" * 23)
        assert (big_name := server.offer(big))
        server.finish()
        server.fill_with_finished(FILLER)
        reader = Client(LIBRARIAN_TOKEN)
        assert reader.ask(f"DOWNLOAD {big_name}") == "OK"

        fail_on_a_full_disk(server, server.librarian, f"REMOVE {big_name}", seconds=5)
        assert server.librarian.ask_for_block("STATUS") == [f"{name} done" for name in server.movements]
        assert reader.read_block() == expected_download(big)


check_workers_who_hold_movements()
check_a_paused_download()
