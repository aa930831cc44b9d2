#!/usr/bin/env python3
"""Scores that are replaced or removed give their memory back."""
from plain_parts import expected_cued_download, expected_download
from program import LIBRARIAN_TOKEN, Client, start_worker
from scores import MAX_INSTRUMENTS, cue_request, instruments, most_cues, plain
from small_server import SmallServer


def check_a_full_server_takes_200_corrections():
    with SmallServer("120M") as server:
        bars = plain(500, 30)
        server.fill_with_finished(bars)
        first = next(iter(server.movements))
        assert not server.offer_revision(first, plain(500, 30, "d4"))
        assert server.librarian.send_score(f"REVISE {first}", bars) == "OK 1"
        for name in list(server.movements)[:10]:
            server.remove(name)

        assert (name := server.offer(bars))
        worker, errata = start_worker(), []
        for revision in range(2, 202):
            player = revision % 30
            bars = [list(bar) for bar in bars]
            bars[revision - 1][player + 1] = "d4"
            assert server.librarian.send_score(f"REVISE {name}", bars) == f"OK {revision}"
            errata.append(f"{revision} {instruments(bars)[player]} {revision}")
            status = server.librarian.wait_until_done(server.movements, pause=0.005)
            assert status[-1] == f"{name} done rev={revision}"

        worker.kill()
        server.movements[name] = bars
        server.restart(is_clean=False)
        assert server.librarian.ask_for_block(f"CHANGES {name}") == errata
        server.check_everything_can_be_had()


def check_hung_workers_keep_no_old_scores():
    """Together these scores are several times the server's memory."""
    with SmallServer("60M") as server:
        assert server.offer(plain(1, 1))
        for turn in range(40):
            name, = server.movements
            server.have_a_worker_hang(has_sent_parts=turn % 3 == 0)
            server.requeued.append(server.hung.pop(name))
            bars = plain(100, 1, "cd"[turn % 2] * 30_000)
            if turn % 4:
                assert server.offer_revision(name, bars), turn
            else:
                server.remove(name)
                assert server.offer(bars), turn

        assert all(worker.ask("ACK").startswith("ERR requeued") for worker in server.requeued)


def check_an_emptied_server_takes_as_much_again(bars):
    with SmallServer("40M") as server:
        counts = []
        for _ in range(3):
            server.fill_with_finished(bars)
            counts.append(len(server.movements))
            for name in list(server.movements):
                server.remove(name)

        assert min(counts) >= 0.9 * counts[0], counts


def check_a_server_past_its_limit_can_be_emptied():
    with SmallServer("120M") as server:
        server.fill_with_finished(plain(500, 30))
        server.memory = "100M"
        server.restart()
        assert not server.offer(plain(1, 1))
        for name in list(server.movements)[1:]:
            server.remove(name)

        assert server.offer(plain(500, 30))
        server.check_everything_can_be_had()


def check_errata_can_fill_a_server():
    """Every other bar changes each time, which makes the longest errata."""
    with SmallServer("40M") as server:
        scores = [(plain(1, 30) + plain(1, 30, notes)) * 250 for notes in ["d4", "e4"]]
        assert (name := server.offer(scores[0]))
        revision = 1
        while server.offer_revision(name, scores[revision % 2]):
            revision += 1

        assert revision > 50
        numbers = " ".join(map(str, range(2, 501, 2)))
        errata = [f"{n} {player} {numbers}" for n in range(2, revision + 1) for player in instruments(scores[0])]
        for is_clean in [False, True]:
            server.restart(is_clean)
            assert server.librarian.ask_for_block(f"CHANGES {name}") == errata
            server.check_everything_can_be_had()

        server.remove(name)
        assert server.offer(scores[0])


def check_a_download_outlasts_its_movement():
    with SmallServer("150M") as server:
        bars = plain(250, 2, "c" * 32_000)
        assert (name := server.offer(bars))
        server.finish()
        reader = Client(LIBRARIAN_TOKEN)
        assert reader.ask(f"DOWNLOAD {name}") == "OK"

        server.remove(name)
        server.fill_with_finished(plain(300, 30))
        assert reader.read_block() == expected_download(bars)
        assert server.offer(plain(300, 30))


def check_cues_outlast_their_revision():
    with SmallServer("200M") as server:
        bars = most_cues("c" * 15_000)
        assert (name := server.offer(bars))
        server.finish()
        reader = Client(LIBRARIAN_TOKEN)
        assert reader.ask(cue_request(name, bars)) == "OK"

        assert server.offer_revision(name, most_cues("d4"))
        server.fill_with_finished(plain(300, 30))
        assert reader.read_block() == expected_cued_download(bars)
        server.check_everything_can_be_had()


check_a_full_server_takes_200_corrections()
check_hung_workers_keep_no_old_scores()
check_an_emptied_server_takes_as_much_again(plain(300, 30))
check_an_emptied_server_takes_as_much_again(plain(1, MAX_INSTRUMENTS))
check_a_server_past_its_limit_can_be_emptied()
check_errata_can_fill_a_server()
check_a_download_outlasts_its_movement()
check_cues_outlast_their_revision()
