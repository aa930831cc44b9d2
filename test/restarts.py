#!/usr/bin/env python3
"""A server that says it's listening can be used from that moment."""
from plain_parts import expected_download
from program import start_worker
from scores import FILLER, plain
from small_server import SmallServer, remove_fillers


def check_a_download_straight_after_a_crash(memory, bar_count):
    bars = plain(bar_count, 1, "c" * 65_534)
    expected = expected_download(bars)
    for _ in range(10):
        with SmallServer(memory) as server:
            assert (name := server.offer(bars))
            worker = start_worker()
            assert server.librarian.wait_until_done(server.movements, pause=0) == [f"{name} done"]
            assert worker.poll() is None

            server.restart(is_clean=False)
            worker.kill()
            assert server.librarian.ask_for_block(f"DOWNLOAD {name}") == expected
            server.stop(is_clean=False)


def check_a_lower_limit():
    with SmallServer("256M") as server:
        server.fill_with_finished(FILLER)
        server.stop()
        assert not server.try_to_start("100M")
        for memory, is_clean in [("150M", True), ("180M", False), ("200M", True), ("220M", False)]:
            if server.try_to_start(memory):
                assert server.librarian.ask_for_block("STATUS") == [f"{name} done" for name in server.movements]
                remove_fillers(server, 1)
                server.stop(is_clean)

        for is_clean in [False, True]:
            server.start()
            server.check_everything_can_be_had()
            server.stop(is_clean)


check_a_lower_limit()
check_a_download_straight_after_a_crash("128M", 256)
check_a_download_straight_after_a_crash("64M", 128)
check_a_download_straight_after_a_crash("32M", 64)
