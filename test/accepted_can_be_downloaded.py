#!/usr/bin/env python3
"""Whatever a server has accepted can be finished and downloaded, after these ways of filling it."""
import signal

from program import LIBRARIAN_TOKEN, Client
from scores import MAX_INSTRUMENTS, most_cues, plain, score_request
from small_server import SmallServer, requeue_after_hangs

LONG_SOLO = [["", "c" * 65_000]] * 250


def check_a_full_server_can_restart():
    with SmallServer("120M") as server:
        server.fill(plain(513, 30))
        server.finish()
        server.fill(plain(513, 30))
        server.restart()
        server.check_everything_can_be_had()


def check_a_large_part_outlasts_small_movements(is_held):
    """Small movements use up the room, after the large one is done or while a worker is slow."""
    with SmallServer("150M") as server:
        assert server.offer(LONG_SOLO)
        if is_held:
            server.have_a_worker_hang()

        for _ in range(4):
            server.fill(plain(300, 30))
            server.finish()

        server.check_everything_can_be_had()


def check_cues_outlast_small_movements(notes, memory):
    """With its cues, a part can be far larger than it is as stored."""
    with SmallServer(memory) as server:
        assert server.offer(most_cues(notes))
        for _ in range(4):
            server.fill(plain(100, 30))
            server.finish()

        server.check_everything_can_be_had()


def check_many_short_movements():
    with SmallServer("40M") as server:
        server.fill([["mark=A key=D meter=4/4", *["c1"] * MAX_INSTRUMENTS]])
        assert len(server.movements) >= 200
        server.check_everything_can_be_had()


def offer_together(server, bars, count):
    """Ends that many LOADs at the same moment, and returns how many were accepted."""
    desks = {next(server.names): Client(LIBRARIAN_TOKEN) for _ in range(count)}
    for name, desk in desks.items():
        desk.send(*score_request(f"LOAD {name}", bars))

    server.process.send_signal(signal.SIGSTOP)
    for desk in desks.values():
        desk.send("END")

    server.process.send_signal(signal.SIGCONT)
    accepted = sum(server.note_reply(name, bars, desk.read_line()) for name, desk in desks.items())
    for desk in desks.values():
        desk.close()

    # They took their turns in any order.
    listed = [line.split()[0] for line in server.librarian.ask_for_block("STATUS")]
    assert sorted(listed) == sorted(server.movements)
    server.movements = {name: server.movements[name] for name in listed}
    return accepted


def check_loads_that_arrive_together():
    with SmallServer("120M") as server:
        assert offer_together(server, plain(1_000, 30), count=40) >= 5
        server.check_everything_can_be_had()


def check_requeued_workers_who_stay_connected():
    with SmallServer("120M") as server:
        server.fill(plain(1_000, 30))
        for _ in range(2):
            requeue_after_hangs(server)

        server.check_everything_can_be_had()
        assert all(worker.ask("ACK").startswith("ERR requeued") for worker in server.requeued)


check_a_full_server_can_restart()
check_a_large_part_outlasts_small_movements(is_held=False)
check_a_large_part_outlasts_small_movements(is_held=True)
check_cues_outlast_small_movements("c" * 15_000, "150M")
check_cues_outlast_small_movements("c", "20M")
check_many_short_movements()
check_loads_that_arrive_together()
check_requeued_workers_who_stay_connected()
