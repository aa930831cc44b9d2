#!/usr/bin/env python3
"""A score that's too large for the memory left is answered, and known if it's sent again.

Most requests are sent on a new connection, as the runtime is strictest with those.
"""
from program import LIBRARIAN_TOKEN, Client, is_development_build
from scores import FILLER, MAX_LINE, instruments, plain
from small_server import SmallServer


def check_refusals(server, bar_count):
    name = next(iter(server.movements))
    librarian, block = Client(LIBRARIAN_TOKEN), plain(bar_count, 16, "c" * 200)
    status = librarian.ask_for_block("STATUS")
    assert librarian.send_score("LOAD big", block, is_slow=True).startswith("ERR unavailable")
    assert librarian.send_score(f"REVISE {name}", block, is_slow=True).startswith("ERR unavailable")
    assert librarian.send_score(f"LOAD {name}", block, is_slow=True).startswith("ERR exists")
    assert librarian.send_score("REVISE no", block, is_slow=True).startswith("ERR missing")
    assert librarian.ask_for_block("STATUS") == status

    for request in ["LOAD big", f"REVISE {name}"]:
        too_long = plain(257, 1, "c" * 65_534)
        reply = Client(LIBRARIAN_TOKEN).send_score(request, too_long, is_slow=True)
        assert reply.startswith("ERR too_long"), reply


def check_a_large_block(memory, bar_count, least_taken=1):
    with SmallServer(memory) as server:
        while len(server.movements) < least_taken:
            assert server.offer(FILLER, patience=10), f"it took only {len(server.movements)}"
            server.fill_with_finished(FILLER)

        check_refusals(server, bar_count)


def check_a_block_as_large_as_the_server():
    with SmallServer("16M") as server:
        assert server.offer(plain(1, 1))
        check_refusals(server, 5_000)


def check_a_padded_score_can_be_sent_again():
    with SmallServer("256M") as server:
        padded = plain(5_000, 16, "c4 d4".ljust(200))
        assert (name := server.offer(padded))
        server.fill_with_finished(FILLER)
        reply = Client(LIBRARIAN_TOKEN).send_score(f"LOAD {name}", padded, is_slow=True)
        assert reply.startswith("ERR exists"), reply
        reply = Client(LIBRARIAN_TOKEN).send_score(f"REVISE {name}", padded, is_slow=True)
        assert reply == "OK 1", reply

        changed = [*padded[:-1], [*padded[-1][:-1], "e4 d4".ljust(200)]]
        reply = Client(LIBRARIAN_TOKEN).send_score(f"REVISE {name}", changed, is_slow=True)
        assert reply.startswith("ERR unavailable"), reply


def check_a_score_can_be_sent_again_to_the_smallest_server():
    with SmallServer("16M") as server:
        signs = " ".join(f"{kind}={'A' * 17}" for kind in ["mark", "key", "meter"])
        bars = [[signs, *["c" * 33] * 9]] * 513
        assert (name := server.offer(bars))
        server.fill_with_finished(plain(10, 10, "c4 d4"))
        for _ in range(4):
            reply = Client(LIBRARIAN_TOKEN).send_score(f"LOAD {name}", bars, is_slow=True)
            assert reply.startswith("ERR exists"), reply
        for _ in range(4):
            reply = Client(LIBRARIAN_TOKEN).send_score(f"REVISE {name}", bars, is_slow=True)
            assert reply == "OK 1", reply


def check_lines_of_many_pieces():
    """A list of a line's words or cells would be many times the size of the line."""
    with SmallServer("16M") as server:
        bars = plain(2, 1, "c" * 65_000)
        assert (name := server.offer(bars))
        server.have_a_worker_hang()
        server.fill_with_finished(plain(10, 10))
        for bar in [[""] * MAX_LINE, ["a " * (MAX_LINE // 2 - 1), ""]]:
            lines = ["|".join(bar)] * 8
            reply = Client(LIBRARIAN_TOKEN).ask_slowly(f"REVISE {name} {instruments(bars)[0]}", lines)
            assert reply.startswith("ERR unavailable")

        lines = ["PLAY " + "a " * (MAX_LINE - 4) + "|c"] * 8
        assert server.hung[name].ask_slowly(f"PART {instruments(bars)[0]}", lines).startswith("ERR syntax")


# A score takes about a quarter more memory in a development build.
least_taken = 250 if is_development_build() else 320
check_a_large_block("256M", 5_000, least_taken)
check_a_large_block("120M", 2_500)
check_a_large_block("40M", 1_250)
check_a_block_as_large_as_the_server()
check_a_padded_score_can_be_sent_again()
check_a_score_can_be_sent_again_to_the_smallest_server()
check_lines_of_many_pieces()
