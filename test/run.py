#!/usr/bin/env python3
"""Runs the built server and worker, for what a simulation can't show: real sockets and sizes."""
import subprocess

from harness import (
    LIBRARIAN_TOKEN, MAX_BARS, WORKER_TOKEN, Client, expected_download, largest_movements, load,
    start_server, start_worker, wait_until_done,
)


def check_a_long_line_of_workers(librarian, bars):
    """Each worker takes the one movement and leaves, so it has to reach them all in order."""
    workers = []
    for _ in range(200):
        workers.append(Client(WORKER_TOKEN))
        workers[-1].send("TAKE")
        librarian.ask_for_block("STATUS")  # By the time of this reply, the worker is in line.

    assert load(librarian, "tacet", bars) == "OK"
    for worker in workers:
        assert worker.read_line().startswith("OK tacet")
        worker.close()


def main():
    movements = {"tacet": [["", ""]] * MAX_BARS, **largest_movements()}
    server = start_server()
    librarian = Client(LIBRARIAN_TOKEN)
    check_a_long_line_of_workers(librarian, movements["tacet"])

    for name in ["tutti", "solo"]:
        assert load(librarian, name, movements[name]) == "OK"
    assert load(Client(LIBRARIAN_TOKEN), "over", movements["solo"] + [["", ""]]).startswith("ERR too_long")

    for _ in range(2):
        start_worker()

    wait_until_done(librarian, movements)

    # A kill leaves a log to replay, and a clean stop leaves a snapshot.
    for stop, exit_code in [(subprocess.Popen.kill, -9), (subprocess.Popen.terminate, 0)]:
        stop(server)
        assert server.wait(60) == exit_code
        server = start_server()
        librarian = Client(LIBRARIAN_TOKEN)
        for name, bars in movements.items():
            assert librarian.ask_for_block(f"DOWNLOAD {name}") == expected_download(bars), name

    server.terminate()
    assert server.wait(60) == 0


main()
