#!/usr/bin/env python3
"""Whatever a server has accepted can be finished, listed and downloaded, however full it gets.

Each run gives a small server one large movement, and fills it with smaller ones by drawn steps.
The shapes are drawn too.
"""
from scores import MAX_BARS, draw_bars
from seeds import run_each_seed
from small_server import SmallServer, requeue_after_hangs


def fill(server, bars):
    server.fill(bars)


def finish(server, _bars):
    server.finish()


def requeue(server, _bars):
    for _ in range(2):
        requeue_after_hangs(server)


def revise(server, bars):
    """Some small movements are made longer, for as long as there's room."""
    longer = (bars * 2)[:MAX_BARS]
    for name in list(server.movements)[1::2]:
        if not server.offer_revision(name, longer):
            return


def remove(server, _bars):
    for name in list(server.movements)[3::4]:
        server.remove(name)


def restart(server, _bars):
    server.restart()


def crash(server, _bars):
    server.restart(is_clean=False)


def run(_seed, rng):
    bars = draw_bars(rng, 150_000, 3_000_000)
    steps = []
    for _ in range(2):
        steps += [fill, finish] * rng.randrange(3) + [fill, rng.choice([restart, crash])]

    large = draw_bars(rng, 12_000_000, 14_000_000)
    has_slow_worker = rng.random() < 0.5
    steps.insert(rng.choice([i for i, step in enumerate(steps) if step is fill][:2]) + 1, requeue)
    for step in [revise, remove, revise]:
        steps.insert(rng.randrange(steps.index(requeue) + 1, len(steps) + 1), step)

    print(f"{len(bars)} bars of {len(bars[0]) - 1},", *(s.__name__ for s in steps), flush=True)

    with SmallServer("130M") as server:
        assert server.offer(large)
        if has_slow_worker:
            server.have_a_worker_hang()

        for step in steps:
            step(server, bars)

        assert len(server.movements) >= 3, "it should have had room for several"
        server.check_everything_can_be_had()


run_each_seed(run, 8)
