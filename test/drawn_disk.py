#!/usr/bin/env python3
"""Once a full disk has room again, a server has the memory that it had before, and all goes on.

Each run leaves clients partway through drawn jobs on a nearly full server, and then has a drawn
change fail for lack of disk.
"""
from plain_parts import expected_cued_download, expected_download
from program import LIBRARIAN_TOKEN, WORKER_TOKEN, Client
from scores import FILLER, cue_request, draw_bars, plain
from seeds import run_each_seed
from small_server import SmallServer, remove_fillers


# Each of these begins a job, and returns a function that ends it.
def download(server, name):
    return pause(f"DOWNLOAD {name}", expected_download(server.movements[name]))


def download_with_cues(server, name):
    bars = server.movements[name]
    return pause(cue_request(name, bars), expected_cued_download(bars))


def pause(request, expected):
    reader = Client(LIBRARIAN_TOKEN)
    assert reader.ask(request) == "OK"

    def read_on():
        assert reader.read_block() == expected
    return read_on


def take(server, name):
    worker = Client(WORKER_TOKEN)
    assert worker.ask("TAKE").startswith(f"OK {name} ")

    def read_on():
        assert len(worker.read_block()) == len(server.movements[name])
        worker.close()
    return read_on


def hold(server, name):
    server.have_a_worker_hang()
    return server.hung[name].close


def send_parts(server, name):
    server.have_a_worker_hang(has_sent_parts=True)

    def acknowledge():
        assert server.hung[name].ask("ACK") == "OK"
    return acknowledge


def make_room_for(server, bars):
    """Removes the newest fillers until the score is accepted, and returns its name."""
    while not (name := server.offer(bars)):
        remove_fillers(server, 1)
    return name


def run(_seed, rng):
    reading = rng.choice([download, download_with_cues])
    jobs = [reading, *rng.sample([take, hold, send_parts], 2)]
    restart = rng.choice([None, "stop", "kill"])
    change = rng.choice(["LOAD", "REVISE", "REMOVE"])
    print(*(job.__name__ for job in jobs), restart, change, flush=True)

    with SmallServer("100M") as server:
        assert (first := server.offer(draw_bars(rng, 5_000_000, 6_000_000)))
        server.fill_with_finished(FILLER)
        names = [first, *(make_room_for(server, draw_bars(rng, 3_000_000, 4_000_000)) for _ in range(2))]
        if restart:
            server.restart(is_clean=restart == "stop")

        endings = [job(server, name) for job, name in zip(jobs, names)]

        # This leaves room for a filler, and less to spare than any of those movements takes.
        server.fill(FILLER)
        make_room_for(server, FILLER)
        remove_fillers(server, 4)

        server.set_disk_full(True)
        if change == "REMOVE":
            reply = server.librarian.ask(f"REMOVE {rng.choice(names)}")
        elif change == "REVISE":
            first_filler = list(server.movements)[1]
            reply = server.librarian.send_score(f"REVISE {first_filler}", plain(1, 1))
        else:
            reply = server.librarian.send_score("LOAD encore", plain(1, 1))

        assert reply.startswith("ERR unavailable"), reply
        assert len(Client(LIBRARIAN_TOKEN).ask_for_block("STATUS")) == len(server.movements)
        server.set_disk_full(False)

        assert server.offer(FILLER, patience=20), "the server has less room than it had"
        for end in endings:
            end()

        server.check_everything_can_be_had()


run_each_seed(run, 6)
