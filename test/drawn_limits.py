#!/usr/bin/env python3
"""Under any limit, a server either refuses to start or can be used, and it loses nothing.

Each run fills a server with drawn movements, and searches for the lowest limit that it starts with.
To try other runs, pass their seeds as arguments.
"""
import random
import shutil
import sys

from harness import (
    LIBRARIAN_TOKEN, MAX_LINE, WORKER_TOKEN, Client, SmallServer, cue_request, draw_bars,
    expected_cued_download, expected_download,
)


def check_it_can_be_used(server):
    """Each request is on a new connection, as the runtime is strictest with those."""
    def ask_for_block(request):
        return Client(LIBRARIAN_TOKEN).ask_for_block(request)

    # Workers take all that's left, and keep its parts.
    status = [line.split() for line in ask_for_block("STATUS")]
    for _ in range(sum(words[1] == "queued" for words in status)):
        server.have_a_worker_hang(has_sent_parts=True)

    assert [line.split()[0] for line in ask_for_block("STATUS")] == list(server.movements)
    name, bars = next(iter(server.movements.items()))
    if name not in server.hung:
        assert ask_for_block(f"DOWNLOAD {name}") == expected_download(bars)
        assert ask_for_block(cue_request(name, bars)) == expected_cued_download(bars)

    junk = ["c" * MAX_LINE] * 200
    assert Client(LIBRARIAN_TOKEN).ask_slowly("REVISE no flute", junk).startswith("ERR missing")
    assert Client(WORKER_TOKEN).ask_slowly("PART flute", junk).startswith("ERR not_held")
    last = server.movements.popitem()[0]
    assert Client(LIBRARIAN_TOKEN).ask(f"REMOVE {last}") == "OK"


def run(seed):
    rng = random.Random(seed)
    megabytes = rng.choice([32, 48, 96])
    has_backlog = seed % 2 == 1
    print(f"seed {seed}: {megabytes}M", "with a backlog" if has_backlog else "", flush=True)

    server = SmallServer("drawn", f"{megabytes}M")
    assert server.offer(draw_bars(rng, megabytes * 2_000, megabytes * 50_000))
    if has_backlog:
        server.fill(draw_bars(rng, megabytes * 5_000, megabytes * 20_000))
    else:
        server.fill_with_finished(draw_bars(rng, megabytes * 100, megabytes * 10_000))

    # It always starts with the limit under which it accepted its data.
    server.restart(is_clean=rng.random() < 0.5)
    server.stop(is_clean=rng.random() < 0.5)

    too_low, enough = 15 << 10, megabytes << 10
    while enough - too_low > 256:
        kilobytes = (too_low + enough) // 2
        if server.try_to_start(f"{kilobytes}K"):
            print(f"started with {kilobytes}K", flush=True)
            enough = kilobytes
            check_it_can_be_used(server)
            server.stop(is_clean=rng.random() < 0.5)
        else:
            too_low = kilobytes

    server.start()
    server.check_everything_can_be_had()
    server.stop()
    shutil.rmtree(server.folder)


for seed in sys.argv[1:] or range(6):
    run(int(seed))
