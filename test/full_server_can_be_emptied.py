#!/usr/bin/env python3
"""However a server was filled, its movements can be removed, and it then takes as much again."""
from scores import MAX_INSTRUMENTS, instruments, plain
from small_server import SmallServer


def check_an_emptied_server_takes_as_much_again(bars):
    with SmallServer("40M") as server:
        counts = []
        for _ in range(3):
            server.fill_with_finished(bars)
            counts.append(len(server.movements))
            for name in list(server.movements):
                server.remove(name)

        assert min(counts) >= 0.9 * counts[0], counts


def check_a_server_past_its_limit_can_be_emptied():
    with SmallServer("120M") as server:
        server.fill_with_finished(plain(500, 30))
        server.memory = "100M"
        server.restart()
        assert not server.offer(plain(1, 1))
        for name in list(server.movements)[1:]:
            server.remove(name)

        assert server.offer(plain(500, 30))
        server.check_everything_can_be_had()


def check_errata_can_fill_a_server():
    """Every other bar changes each time, which makes the longest errata."""
    with SmallServer("40M") as server:
        scores = [(plain(1, 30) + plain(1, 30, notes)) * 250 for notes in ["d4", "e4"]]
        assert (name := server.offer(scores[0]))
        revision = 1
        while server.offer_revision(name, scores[revision % 2]):
            revision += 1

        assert revision > 50
        numbers = " ".join(map(str, range(2, 501, 2)))
        errata = [f"{n} {player} {numbers}" for n in range(2, revision + 1) for player in instruments(scores[0])]
        for is_clean in [False, True]:
            server.restart(is_clean)
            assert server.librarian.ask_for_block(f"CHANGES {name}") == errata
            server.check_everything_can_be_had()

        server.remove(name)
        assert server.offer(scores[0])


check_an_emptied_server_takes_as_much_again(plain(300, 30))
check_an_emptied_server_takes_as_much_again(plain(1, MAX_INSTRUMENTS))
check_a_server_past_its_limit_can_be_emptied()
check_errata_can_fill_a_server()
