#!/usr/bin/env python3
"""Scores that are replaced or removed give their memory back."""
from program import start_worker
from scores import instruments, plain
from small_server import SmallServer


def check_a_full_server_takes_200_corrections():
    with SmallServer("120M") as server:
        bars = plain(500, 30)
        server.fill_with_finished(bars)
        first = next(iter(server.movements))
        assert not server.offer_revision(first, plain(500, 30, "d4"))
        assert server.librarian.send_score(f"REVISE {first}", bars) == "OK 1"
        for name in list(server.movements)[:10]:
            server.remove(name)

        assert (name := server.offer(bars))
        worker, errata = start_worker(), []
        for revision in range(2, 202):
            player = revision % 30
            bars = [list(bar) for bar in bars]
            bars[revision - 1][player + 1] = "d4"
            assert server.librarian.send_score(f"REVISE {name}", bars) == f"OK {revision}"
            errata.append(f"{revision} {instruments(bars)[player]} {revision}")
            status = server.librarian.wait_until_done(server.movements, pause=0.005)
            assert status[-1] == f"{name} done rev={revision}"

        worker.kill()
        server.movements[name] = bars
        server.restart(is_clean=False)
        assert server.librarian.ask_for_block(f"CHANGES {name}") == errata
        server.check_everything_can_be_had()


def check_hung_workers_keep_no_old_scores():
    """Together these scores are several times the server's memory."""
    with SmallServer("60M") as server:
        assert server.offer(plain(1, 1))
        for turn in range(40):
            name, = server.movements
            server.have_a_worker_hang(has_sent_parts=turn % 3 == 0)
            server.requeued.append(server.hung.pop(name))
            bars = plain(100, 1, "cd"[turn % 2] * 30_000)
            if turn % 4:
                assert server.offer_revision(name, bars), turn
            else:
                server.remove(name)
                assert server.offer(bars), turn

        assert all(worker.ask("ACK").startswith("ERR requeued") for worker in server.requeued)


check_a_full_server_takes_200_corrections()
check_hung_workers_keep_no_old_scores()
