#!/usr/bin/env python3
"""A DOWNLOAD under way finishes, even if its score is replaced or removed and the server fills up."""
from plain_parts import expected_cued_download, expected_download
from program import LIBRARIAN_TOKEN, Client
from scores import cue_request, most_cues, plain
from small_server import SmallServer


def check_a_download_outlasts_its_movement():
    with SmallServer("150M") as server:
        bars = plain(250, 2, "c" * 32_000)
        assert (name := server.offer(bars))
        server.finish()
        reader = Client(LIBRARIAN_TOKEN)
        assert reader.ask(f"DOWNLOAD {name}") == "OK"

        server.remove(name)
        server.fill_with_finished(plain(300, 30))
        assert reader.read_block() == expected_download(bars)
        assert server.offer(plain(300, 30))


def check_cues_outlast_their_revision():
    with SmallServer("200M") as server:
        bars = most_cues("c" * 15_000)
        assert (name := server.offer(bars))
        server.finish()
        reader = Client(LIBRARIAN_TOKEN)
        assert reader.ask(cue_request(name, bars)) == "OK"

        assert server.offer_revision(name, most_cues("d4"))
        server.fill_with_finished(plain(300, 30))
        assert reader.read_block() == expected_cued_download(bars)
        server.check_everything_can_be_had()


check_a_download_outlasts_its_movement()
check_cues_outlast_their_revision()
