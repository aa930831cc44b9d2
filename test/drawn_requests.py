#!/usr/bin/env python3
"""However full a server is, it answers any request that comes alone and is within the limits.

Each run fills a small server, and sends it drawn blocks, each on a new connection.
"""
from plain_parts import expected_download
from program import LIBRARIAN_TOKEN, WORKER_TOKEN, Client
from scores import MAX_BLOCK, MAX_LINE, draw_bars, draw_size, instruments, plain
from seeds import run_each_seed
from small_server import SmallServer

MAX_REQUEST, MAX_BLOCK_LINES = 16 << 10, 100_000


def written(rng, bars):
    """The score's lines, with its cells padded by a drawn amount."""
    room = min(MAX_LINE, MAX_BLOCK // len(bars) - 1) - len("|".join(bars[0]))
    padding = " " * rng.choice([0, draw_size(rng, 1, room + 1) - 1, room])
    return ["|".join(bar) + padding for bar in bars]


def draw_junk(rng, start, max_line, max_block):
    """A block that's as hard to hold or to take apart as the limits allow."""
    piece = rng.choice(["|", "a ", "c", " ", "key=A "])
    size = rng.choice([0, draw_size(rng, 1, max_line), max_line, max_line])
    line = (start + piece * size)[:size]
    return [line] * min(MAX_BLOCK_LINES, max_block // (len(line) + 1))


def send_a_score(rng, server, revisions):
    name, bars = next(iter(server.movements.items()))
    names, lines, changed = instruments(bars), written(rng, bars), None
    kind = rng.choice(["same", "same", "changed", "shorter", "junk", "junk", "names"])
    if kind == "changed":
        at = rng.choice([0, rng.randrange(len(bars)), len(bars) - 1])
        *others, notes = bars[at]
        changed = [*bars[:at], [*others, "de"[notes[0] == "d"] + notes[1:]], *bars[at + 1:]]
        lines = written(rng, changed)
    elif kind == "shorter":
        lines, changed = lines[:-1], bars[:-1]
    elif kind == "junk":
        lines = draw_junk(rng, rng.choice(["", "|" * len(names)]), MAX_LINE, MAX_BLOCK)
        if rng.random() < 0.5:
            lines = [line[:-len(names)] + "|" * len(names) for line in lines[:200]]
        lines[-1] = ""  # Otherwise it might be a score.
    elif kind == "names":
        names = ["a"] * (MAX_REQUEST // 2 - 10)

    request = rng.choice([f"LOAD {name}", "REVISE no", "LOAD a|b", *[f"REVISE {name}"] * 4])
    print(request, kind, len(lines), len(lines[0]) if lines else 0, flush=True)
    librarian = Client(LIBRARIAN_TOKEN)
    reply = librarian.ask_slowly(" ".join([request, *names]), lines)
    word = reply.split()[1]
    if request == f"LOAD {name}":
        assert word == "exists", reply
    elif request == "REVISE no":
        assert word == "missing", reply
    elif request == f"REVISE {name}" and kind == "same":
        assert reply == f"OK {len(revisions) + 1}", reply
    elif request == f"REVISE {name}" and changed and word != "unavailable":
        revisions.append(changed)
        server.movements[name] = changed
        assert reply == f"OK {len(revisions) + 1}", reply
    else:
        assert word in ["unavailable", "syntax"], reply

    # No bar was taken for a command.
    assert [line.split()[0] for line in librarian.ask_for_block("STATUS")] == list(server.movements)
    librarian.close()


def send_a_part(rng, server, _revisions):
    worker, bars = Client(WORKER_TOKEN), plain(1, 1)
    is_holding = rng.random() < 0.8
    if is_holding:
        bars = server.movements[worker.ask("TAKE").split()[1]]
        assert len(worker.read_block()) == len(bars)

    heading, *right = expected_download([bar[:2] for bar in bars])
    start = rng.choice(["PLAY | ", "PLAY ", "REST 1 "])
    junk = draw_junk(rng, start, 2 * MAX_LINE, MAX_BLOCK)[:MAX_BLOCK_LINES - len(right)]
    lines = rng.choice([right, junk, junk, right + junk])
    print(heading[:13], is_holding, lines is right, len(lines), lines[-1][:12], len(lines[-1]), flush=True)
    reply = worker.ask_slowly(heading, lines)
    if not is_holding:
        assert reply.startswith("ERR not_held"), reply
    elif lines is right:
        assert reply == "OK", reply
    else:
        assert reply.startswith(("ERR wrong", "ERR syntax")), reply

    assert worker.ask("PART nobody", "END").startswith("ERR missing" if is_holding else "ERR not_held")
    worker.close()


def run(seed, rng):
    megabytes = [16, 16, 24, 48][seed % 4]
    print(f"{megabytes}M", flush=True)
    with SmallServer(f"{megabytes}M") as server:
        for _ in range(2):
            assert server.offer(draw_bars(rng, megabytes * 20_000, megabytes * 30_000), patience=10)

        # Both stay unfinished, so there's always one to take.
        for _ in range(2):
            server.have_a_worker_hang()

        server.fill_with_finished(draw_bars(rng, megabytes * 1_000, megabytes * 4_000))
        while server.hung:
            server.hung.popitem()[1].close()

        revisions = []
        for _ in range(24):
            rng.choice([send_a_score, send_a_part])(rng, server, revisions)

        server.check_everything_can_be_had()


run_each_seed(run, 4)
