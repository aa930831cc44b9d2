#!/usr/bin/env python3
"""Runs the built server and worker, for what a simulation can't show: real sockets and sizes."""
from plain_parts import expected_cued_download, expected_download
from program import LIBRARIAN_TOKEN, WORKER_TOKEN, Client, Server, start_worker
from scores import MAX_BARS, cue_request, instruments, largest_movements


def check_a_long_line_of_workers(librarian, bars):
    """Each worker takes the one movement and leaves, so it has to reach them all in order."""
    workers = []
    for _ in range(200):
        workers.append(Client(WORKER_TOKEN))
        workers[-1].send("TAKE")
        librarian.ask_for_block("STATUS")  # By the time of this reply, the worker is in line.

    assert librarian.send_score("LOAD tacet", bars) == "OK"
    for worker in workers:
        assert worker.read_line().startswith("OK tacet")
        worker.close()


def check_the_largest_revisions(librarian, movements):
    """Every other bar of every part changes, which makes the longest errata."""
    errata = {}
    for name, bars in movements.items():
        changed = [[bar[0], *("x" * max(len(notes), 1) for notes in bar[1:])] for bar in bars]
        movements[name] = [changed[i] if i % 2 else bar for i, bar in enumerate(bars)]
        for _ in range(2):
            assert librarian.send_score(f"REVISE {name}", movements[name]) == "OK 2"

        numbers = " ".join(map(str, range(2, len(bars) + 1, 2)))
        errata[name] = [f"2 {instrument} {numbers}" for instrument in instruments(bars)]

    assert librarian.wait_until_done(movements) == [f"{name} done rev=2" for name in movements]
    return errata


def check_restarts(server, movements, errata):
    # A kill leaves a log to replay, and a clean stop leaves a snapshot.
    for is_clean in [False, True]:
        server.restart(is_clean)
        librarian = server.librarian
        for name, bars in movements.items():
            assert librarian.ask_for_block(f"DOWNLOAD {name}") == expected_download(bars), name
            assert librarian.ask_for_block(cue_request(name, bars)) == expected_cued_download(bars), name
            assert librarian.ask_for_block(f"CHANGES {name}") == errata[name], name


def main():
    movements = {"tacet": [["", ""]] * MAX_BARS, **largest_movements()}
    with Server() as server:
        librarian = server.librarian
        check_a_long_line_of_workers(librarian, movements["tacet"])

        for name in ["tutti", "solo", "duet"]:
            assert librarian.send_score(f"LOAD {name}", movements[name]) == "OK"

        too_long = movements["solo"] + [["", ""]]
        assert Client(LIBRARIAN_TOKEN).send_score("LOAD over", too_long).startswith("ERR too_long")

        for _ in range(2):
            start_worker()

        assert librarian.wait_until_done(movements) == [f"{name} done" for name in movements]
        check_restarts(server, movements, {name: [] for name in movements})

        assert Client(LIBRARIAN_TOKEN).send_score("REVISE solo", too_long).startswith("ERR too_long")
        errata = check_the_largest_revisions(Client(LIBRARIAN_TOKEN), movements)
        check_restarts(server, movements, errata)

        librarian = Client(LIBRARIAN_TOKEN)
        for name in movements:
            assert librarian.ask(f"REMOVE {name}") == "OK"

        assert librarian.ask_for_block("STATUS") == []


main()
