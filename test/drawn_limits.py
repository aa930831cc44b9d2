#!/usr/bin/env python3
"""Under any limit, a server either refuses to start or can be used, and it loses nothing.

Each run fills a server with drawn movements, and searches for the lowest limit that it starts with.
"""
import time

from plain_parts import expected_cued_download, expected_download
from program import LIBRARIAN_TOKEN, WORKER_TOKEN, Client
from scores import MAX_LINE, cue_request, draw_bars, instruments
from seeds import run_each_seed
from small_server import SmallServer


def check_it_can_be_used(server, kilobytes):
    """Each request is on a new connection, as the runtime is strictest with those."""
    def ask_for_block(request):
        return Client(LIBRARIAN_TOKEN).ask_for_block(request)

    # Workers take all that's left, and keep its parts. A connection keeps its buffers for a few
    # seconds after a request, and until then the next one isn't alone.
    status = [line.split() for line in ask_for_block("STATUS")]
    for _ in range(sum(words[1] == "queued" for words in status)):
        server.have_a_worker_hang(has_sent_parts=True)

    if server.hung:
        time.sleep(6)

    assert [line.split()[0] for line in ask_for_block("STATUS")] == list(server.movements)
    name, bars = next(iter(server.movements.items()))
    if name not in server.hung:
        assert ask_for_block(f"DOWNLOAD {name}") == expected_download(bars)
        assert ask_for_block(cue_request(name, bars)) == expected_cued_download(bars)

    # These take the most memory: a request of as many words as fit, and the longest lines. Below
    # 32M those may be cut off, as README.md's limits say.
    longest = MAX_LINE if kilobytes >= 32 << 10 else 8 << 10
    reply = Client(LIBRARIAN_TOKEN).ask_slowly(f"REVISE {name}{' a' * 8_180}", ["|" * longest] * 99)
    assert reply.startswith("ERR unavailable"), reply
    for worker in [Client(WORKER_TOKEN), *list(server.hung.values())[:1]]:
        junk = ["PLAY | ".ljust(2 * longest, "c")] * 99
        reply = worker.ask_slowly(f"PART {instruments(bars)[0]}", junk)
        assert reply.startswith("ERR wrong" if worker in server.hung.values() else "ERR not_held"), reply

    last = server.movements.popitem()[0]
    assert Client(LIBRARIAN_TOKEN).ask(f"REMOVE {last}") == "OK"


def run(seed, rng):
    megabytes = rng.choice([32, 48, 96])
    has_backlog = seed % 2 == 1
    print(f"{megabytes}M", "with a backlog" if has_backlog else "", flush=True)

    with SmallServer(f"{megabytes}M") as server:
        assert server.offer(draw_bars(rng, megabytes * 2_000, megabytes * 50_000))
        if has_backlog:
            server.fill(draw_bars(rng, megabytes * 5_000, megabytes * 20_000))
        else:
            server.fill_with_finished(draw_bars(rng, megabytes * 100, megabytes * 10_000))

        # It always starts with the limit under which it accepted its data.
        server.restart(is_clean=rng.random() < 0.5)
        server.stop(is_clean=rng.random() < 0.5)

        too_low, enough = 15 << 10, megabytes << 10
        while enough - too_low > 256:
            kilobytes = (too_low + enough) // 2
            if server.try_to_start(f"{kilobytes}K"):
                enough = kilobytes
                assert len(server.librarian.ask_for_block("STATUS")) == len(server.movements)
                server.stop(is_clean=rng.random() < 0.5)
            else:
                too_low = kilobytes

        # The memory in use varies a little from one start to the next.
        while not server.try_to_start(f"{enough}K"):
            enough += 128

        print(f"started with {enough}K", flush=True)
        check_it_can_be_used(server, enough)
        server.stop(is_clean=rng.random() < 0.5)

        server.start()
        server.check_everything_can_be_had()


run_each_seed(run, 4)
