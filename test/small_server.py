"""A server that can be filled, and that's held to all that it has accepted."""
import itertools
import time

from plain_parts import expected_cued_download, expected_download
from program import WORKER_TOKEN, Client, Server, start_worker
from scores import FILLER, cue_request


class SmallServer(Server):
    def __init__(self, memory):
        self.movements = {}  # the bars of each that it has accepted, in its order
        self.names = (f"copy-{number}" for number in itertools.count())
        super().__init__(memory)

    def launch(self, memory, log=None):
        self.hung = {}  # each movement that a hung worker holds, and that worker
        self.requeued = []  # hung workers who are still connected
        return super().launch(memory, log)

    def note_reply(self, name, bars, reply):
        """Returns whether a score was accepted. It may be refused only for lack of room."""
        assert reply == "OK" or reply.startswith("ERR unavailable"), reply
        if reply == "OK":
            self.movements[name] = bars
        return reply == "OK"

    def offer(self, bars, patience=0):
        """Returns the movement's name if it's accepted within that many seconds, or else None.

        A snapshot takes up room for a moment, so one refusal doesn't show that the server is full.
        """
        deadline = time.monotonic() + patience
        while True:
            name = next(self.names)
            if self.note_reply(name, bars, self.librarian.send_score(f"LOAD {name}", bars)):
                return name
            if time.monotonic() >= deadline:
                return None
            time.sleep(0.05)

    def offer_revision(self, name, bars):
        reply = self.librarian.send_score(f"REVISE {name}", bars)
        return self.note_reply(name, bars, reply.rstrip("0123456789 "))

    def remove(self, name):
        assert self.librarian.ask(f"REMOVE {name}") == "OK"
        del self.movements[name]

    def fill(self, bars):
        while self.offer(bars):
            pass

    def fill_with_finished(self, bars):
        while self.offer(bars, patience=0.3):
            self.fill(bars)
            self.finish()

    def have_a_worker_hang(self, has_sent_parts=False):
        """A worker takes the next movement, and never acknowledges."""
        worker = Client(WORKER_TOKEN)
        name = worker.ask("TAKE").split()[1]
        worker.read_block()
        self.hung[name] = worker
        if has_sent_parts:
            for part in "\n".join(["", *expected_download(self.movements[name])]).split("\nPART ")[1:]:
                assert worker.ask(f"PART {part}", "END") == "OK"

    def finish(self):
        """Runs a worker until every movement is done, apart from those of hung workers."""
        worker = start_worker()
        self.librarian.wait_until_done(self.movements, apart_from=self.hung)
        worker.kill()
        worker.wait()

    def check_everything_can_be_had(self):
        while self.hung:
            self.hung.popitem()[1].close()

        self.finish()
        expected = {}
        for name, bars in self.movements.items():
            if id(bars) not in expected:
                expected[id(bars)] = expected_download(bars), expected_cued_download(bars)
            whole, cued = expected[id(bars)]
            assert self.librarian.ask_for_block(f"DOWNLOAD {name}") == whole, name
            assert self.librarian.ask_for_block(cue_request(name, bars)) == cued, name


def remove_fillers(server, count):
    for name in [name for name, bars in server.movements.items() if bars is FILLER][-count:]:
        server.remove(name)


def requeue_after_hangs(server):
    """Up to 50 movements are requeued, each from a worker who sent its parts and then hung."""
    already_hung = set(server.hung)
    queued = [line for line in server.librarian.ask_for_block("STATUS") if line.endswith(" queued")]
    for _ in queued[:50]:
        server.have_a_worker_hang(has_sent_parts=True)

    for name in set(server.hung) - already_hung:
        assert server.librarian.ask(f"REQUEUE {name}") == "OK"
        server.requeued.append(server.hung.pop(name))
