"""The scores that the scripts send.

A movement here is a list of bars, and a bar is a list of its signs and each instrument's notes.
"""
import random

MAX_BARS, MAX_INSTRUMENTS, MAX_LINE, MAX_BLOCK = 5_000, 128, 64 << 10, 16 << 20


def instruments(bars):
    return [f"player-{i}".ljust(64, "x") for i in range(len(bars[0]) - 1)]


def plain(bar_count, players, notes="c4"):
    return [["", *[notes] * players]] * bar_count


FILLER = plain(100, 30, "c4 d4")


def draw_size(rng, low, high):
    """Each doubling is as likely as the next."""
    return round(low * (high / low) ** rng.random())


def draw_bars(rng, least, most):
    """A movement whose parts take roughly between that many bytes."""
    while True:
        bar_count, players = draw_size(rng, 1, MAX_BARS), draw_size(rng, 1, MAX_INSTRUMENTS)
        notes = "c" * draw_size(rng, 1, MAX_LINE // players - 200)
        value = "A" * draw_size(rng, 1, 64)
        signs = rng.choice(["", f"mark={value}", f"mark={value} key={value} meter={value}"])
        if least < bar_count * players * (100 + len(notes) + len(signs)) < most:
            return [[signs, *[notes] * players]] * bar_count


def score_request(request, bars):
    """The lines of a LOAD or a REVISE, up to its END."""
    return [" ".join([request, *instruments(bars)]), *("|".join(bar) for bar in bars)]


def cue_request(name, bars):
    """Asks for the last instrument's part, with cues from the first."""
    return f"DOWNLOAD {name} {instruments(bars)[-1]} CUE {instruments(bars)[0]}"


def most_cues(notes):
    """The second instrument enters as often as it can, and the first plays only its cues."""
    passage = [["", "", ""]] * 6 + [["", notes, ""], ["mark=A", notes, ""], ["", "", "g1"]]
    return passage * (MAX_BARS // len(passage))


def largest_movements():
    rng = random.Random(1)
    signs = [""] * 20 + ["mark=A", "key=F♯m", "meter=6/8", "mark=B key=D meter=2/2"]
    tutti = [
        [rng.choice(signs), *(rng.choice(["", "c8 d8 e8 f8 " * 4 + "g"]) for _ in range(MAX_INSTRUMENTS))]
        for _ in range(MAX_BARS)
    ]

    # This fills a line and the block exactly, so its part is larger than any score may be.
    solo = [["", "c" * (MAX_LINE - 1)], ["", "c" * (MAX_LINE - 3)]]
    solo += [["", "c" * (MAX_LINE - 2)]] * (MAX_BLOCK // MAX_LINE - 2)

    # Nearly the whole block is sent as cues.
    return {"tutti": tutti, "solo": solo, "duet": most_cues("c" * 15_000)}
