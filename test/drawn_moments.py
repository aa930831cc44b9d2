#!/usr/bin/env python3
"""A lone request is answered in full at any moment, whatever the server is doing behind the scenes.

Each run gives a server the largest movement of a drawn shape that it will take. Each request then
comes straight after a change or a crash, when a snapshot may be using the memory that's spare.
"""
from plain_parts import expected_cued_download, expected_download
from program import LIBRARIAN_TOKEN, Client
from scores import MAX_BARS, MAX_BLOCK, MAX_LINE, cue_request, draw_size, most_cues, plain
from seeds import run_each_seed
from small_server import SmallServer


def load_the_largest(rng, server, megabytes):
    if rng.random() < 0.3:
        bars = most_cues("c" * (megabytes * 150))
    else:
        size, players = min(megabytes << 18, MAX_BLOCK), rng.choice([1, 1, 1, 2, 5])
        line = draw_size(rng, size // MAX_BARS + 10, MAX_LINE)
        bars = plain(size // line, players, "c" * (line // players - 2))

    while not (name := server.offer(bars)):
        bars = bars[:len(bars) * 19 // 20]
    return name, bars


def run(_seed, rng):
    megabytes = rng.choice([24, 32, 64, 96])
    with SmallServer(f"{megabytes}M") as server:
        name, bars = load_the_largest(rng, server, megabytes)
        print(f"{len(bars)} bars of {len(bars[0]) - 1} at {megabytes}M", flush=True)
        downloads = [
            (f"DOWNLOAD {name}", expected_download(bars)),
            (cue_request(name, bars), expected_cued_download(bars)),
        ]
        rng.shuffle(downloads)

        if rng.random() < 0.5:
            server.restart(is_clean=False)

        server.have_a_worker_hang(has_sent_parts=True)
        assert server.hung[name].ask("ACK") == "OK"
        if rng.random() < 0.5:
            server.restart(is_clean=False)

        for request, expected in downloads:
            assert Client(LIBRARIAN_TOKEN).ask_for_block(request) == expected

        server.stop(is_clean=False)


run_each_seed(run, 20)
