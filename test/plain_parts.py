"""A plain model of what a DOWNLOAD sends, which shares nothing with the program."""
import re

from scores import instruments


def expected_download(bars):
    """The parts, worked out from SPEC.md and from nothing in the program."""
    lines = []
    for player, instrument in enumerate(instruments(bars), 1):
        runs = []
        for bar in bars:
            signs, notes = bar[0], bar[player]
            if runs and not runs[-1][1] and not notes and not signs:
                runs[-1][2] += 1
            else:
                runs.append([signs, notes, 1])

        lines.append(f"PART {instrument}")
        for signs, notes, count in runs:
            words = ["PLAY", signs, "|", notes] if notes else ["REST", str(count), signs]
            lines.append(" ".join(filter(None, words)))
    return lines


def expected_cued_download(bars):
    """The reply to `cue_request`. A cue is written as if the player had its notes, and then relabeled."""
    merged = [[bar[0], bar[-1]] for bar in bars]
    for at in range(8, len(bars)):
        if bars[at][-1] and not any(bar[-1] for bar in bars[at - 8:at]):
            for cued in [at - 2, at - 1]:
                merged[cued][1] = bars[cued][1]

    cue = f"CUE {instruments(bars)[0]}"
    labels = ("PLAY" if bar[-1] else cue for bar, (_, notes) in zip(bars, merged) if notes)
    lines = [re.sub("^PLAY", lambda _: next(labels), line) for line in expected_download(merged)[1:]]
    return [f"PART {instruments(bars)[-1]}", *lines]
