"""What the scripts share: running the built program, a client for it, and the right parts."""
import atexit
import itertools
import os
import random
import re
import resource
import signal
import socket
import subprocess
import tempfile
import time

PROGRAM, PORT = os.environ["PROGRAM"], int(os.environ["PORT"])
ADDRESS = f"127.0.0.1:{PORT}"
LIBRARIAN_TOKEN, WORKER_TOKEN, BO_TOKEN = (os.urandom(16).hex() for _ in range(3))
MAX_BARS, MAX_INSTRUMENTS, MAX_LINE, MAX_BLOCK = 5_000, 128, 64 << 10, 16 << 20

processes = []


@atexit.register
def end_processes():
    while processes:
        process = processes.pop()
        process.kill()
        process.wait()


def launch(arguments, stderr=None, **variables):
    environment = {**os.environ, **variables}
    processes.append(subprocess.Popen([PROGRAM, *arguments], env=environment, stdout=subprocess.PIPE, stderr=stderr))
    return processes[-1]


def launch_server(folder, **options):
    tokens = f"librarian:{LIBRARIAN_TOKEN},ann:{WORKER_TOKEN},bo:{BO_TOKEN}"
    return launch(["serve", "--listen", ADDRESS, "--data", folder], TOKENS=tokens, **options)


def start_server(folder="data", **variables):
    server = launch_server(folder, **variables)
    assert server.stdout.readline().startswith(b"listening"), "the server didn't start"
    return server


def start_worker():
    return launch(["work", "--server", ADDRESS], WORKER_TOKEN=WORKER_TOKEN)


class Client:
    def __init__(self, token):
        self.socket = socket.create_connection(("127.0.0.1", PORT), timeout=120)
        self.socket.setsockopt(socket.IPPROTO_TCP, socket.TCP_NODELAY, 1)
        self.replies = self.socket.makefile(encoding="utf-8")
        assert self.ask(f"AUTH {token}").startswith("OK")

    def send(self, *lines):
        self.socket.sendall("".join(line + "\n" for line in lines).encode())

    def read_line(self):
        line = self.replies.readline()
        assert line, "the server closed the connection"
        return line[:-1]

    def ask(self, *lines):
        self.send(*lines)
        return self.read_line()

    def ask_slowly(self, heading, lines):
        """The runtime samples memory every 10 ms, so a request that's quicker may get past it."""
        self.send(heading)
        step = len(lines) // 4 + 1
        for at in range(0, len(lines), step):
            self.send(*lines[at:at + step])
            time.sleep(0.015)
        return self.ask("END")

    def read_block(self):
        return list(iter(self.read_line, "END"))

    def ask_for_block(self, request):
        assert self.ask(request) == "OK"
        return self.read_block()

    def send_score(self, request, bars, is_slow=False):
        """Sends a request such as `LOAD adagio`, with this score, and returns the reply."""
        heading, *lines = score_request(request, bars)
        return self.ask_slowly(heading, lines) if is_slow else self.ask(heading, *lines, "END")

    def wait_until_done(self, names, apart_from=(), pause=0.02):
        """Returns the last STATUS. Each one has to list just these movements, in order."""
        left, deadline = None, None
        while True:
            status = self.ask_for_block("STATUS")
            states = [line.split()[:2] for line in status]
            assert [name for name, _ in states] == list(names)
            was_left, left = left, {name for name, state in states if state != "done"} - set(apart_from)
            if not left:
                return status

            if left != was_left:
                deadline = time.monotonic() + 30
            assert time.monotonic() < deadline, f"{len(left)} movements can't be finished"
            time.sleep(pause)

    def close(self):
        self.replies.close()
        self.socket.close()


# A movement here is a list of bars, and a bar is a list of its signs and each instrument's notes.
def instruments(bars):
    return [f"player-{i}".ljust(64, "x") for i in range(len(bars[0]) - 1)]


def plain(bar_count, players, notes="c4"):
    return [["", *[notes] * players]] * bar_count


FILLER = plain(100, 30, "c4 d4")


def draw_size(rng, low, high):
    """Each doubling is as likely as the next."""
    return round(low * (high / low) ** rng.random())


def draw_bars(rng, least, most):
    """A movement whose parts take roughly between that many bytes."""
    while True:
        bar_count, players = draw_size(rng, 1, MAX_BARS), draw_size(rng, 1, MAX_INSTRUMENTS)
        notes = "c" * draw_size(rng, 1, MAX_LINE // players - 200)
        value = "A" * draw_size(rng, 1, 64)
        signs = rng.choice(["", f"mark={value}", f"mark={value} key={value} meter={value}"])
        if least < bar_count * players * (100 + len(notes) + len(signs)) < most:
            return [[signs, *[notes] * players]] * bar_count


def score_request(request, bars):
    """The lines of a LOAD or a REVISE, up to its END."""
    return [" ".join([request, *instruments(bars)]), *("|".join(bar) for bar in bars)]


def expected_download(bars):
    """The parts, worked out from SPEC.md and from nothing in the program."""
    lines = []
    for player, instrument in enumerate(instruments(bars), 1):
        runs = []
        for bar in bars:
            signs, notes = bar[0], bar[player]
            if runs and not runs[-1][1] and not notes and not signs:
                runs[-1][2] += 1
            else:
                runs.append([signs, notes, 1])

        lines.append(f"PART {instrument}")
        for signs, notes, count in runs:
            words = ["PLAY", signs, "|", notes] if notes else ["REST", str(count), signs]
            lines.append(" ".join(filter(None, words)))
    return lines


def cue_request(name, bars):
    """Asks for the last instrument's part, with cues from the first."""
    return f"DOWNLOAD {name} {instruments(bars)[-1]} CUE {instruments(bars)[0]}"


def expected_cued_download(bars):
    """The reply to that. A cue is written as if the player had its notes, and then relabeled."""
    merged = [[bar[0], bar[-1]] for bar in bars]
    for at in range(8, len(bars)):
        if bars[at][-1] and not any(bar[-1] for bar in bars[at - 8:at]):
            for cued in [at - 2, at - 1]:
                merged[cued][1] = bars[cued][1]

    cue = f"CUE {instruments(bars)[0]}"
    labels = ("PLAY" if bar[-1] else cue for bar, (_, notes) in zip(bars, merged) if notes)
    lines = [re.sub("^PLAY", lambda _: next(labels), line) for line in expected_download(merged)[1:]]
    return [f"PART {instruments(bars)[-1]}", *lines]


def most_cues(notes):
    """The second instrument enters as often as it can, and the first plays only its cues."""
    passage = [["", "", ""]] * 6 + [["", notes, ""], ["mark=A", notes, ""], ["", "", "g1"]]
    return passage * (MAX_BARS // len(passage))


def largest_movements():
    rng = random.Random(1)
    signs = [""] * 20 + ["mark=A", "key=F♯m", "meter=6/8", "mark=B key=D meter=2/2"]
    tutti = [
        [rng.choice(signs), *(rng.choice(["", "c8 d8 e8 f8 " * 4 + "g"]) for _ in range(MAX_INSTRUMENTS))]
        for _ in range(MAX_BARS)
    ]

    # This fills a line and the block exactly, so its part is larger than any score may be.
    solo = [["", "c" * (MAX_LINE - 1)], ["", "c" * (MAX_LINE - 3)]]
    solo += [["", "c" * (MAX_LINE - 2)]] * (MAX_BLOCK // MAX_LINE - 2)

    # Nearly the whole block is sent as cues.
    return {"tutti": tutti, "solo": solo, "duet": most_cues("c" * 15_000)}


class SmallServer:
    """A server with little memory, and the movements that it has accepted."""

    def __init__(self, folder, memory="120M"):
        self.folder, self.memory, self.movements = folder, memory, {}
        self.names = (f"copy-{number}" for number in itertools.count())
        self.start()

    def start(self):
        self.sign_in(start_server(self.folder, STET_MEMORY=self.memory))

    def try_to_start(self, memory):
        """Returns whether it starts with that limit. If it doesn't, it has to say why."""
        with tempfile.TemporaryFile() as log:
            process = launch_server(self.folder, stderr=log, STET_MEMORY=memory)
            if process.stdout.readline().startswith(b"listening"):
                self.sign_in(process)
                return True

            assert process.wait(60) == 1
            log.seek(0)
            assert b"so raise STET_MEMORY" in log.read()
            return False

    def sign_in(self, process):
        self.process = process
        self.librarian = Client(LIBRARIAN_TOKEN)
        self.hung = {}  # each movement that a hung worker holds, and that worker
        self.requeued = []  # hung workers who are still connected

    def stop(self, is_clean=True):
        self.process.terminate() if is_clean else self.process.kill()
        assert self.process.wait(60) == (0 if is_clean else -9)

    def restart(self, is_clean=True):
        self.stop(is_clean)
        self.start()

    def note_reply(self, name, bars, reply):
        """Returns whether a score was accepted. It may be refused only for lack of room."""
        assert reply == "OK" or reply.startswith("ERR unavailable"), reply
        if reply == "OK":
            self.movements[name] = bars
        return reply == "OK"

    def offer(self, bars):
        name = next(self.names)
        return self.note_reply(name, bars, self.librarian.send_score(f"LOAD {name}", bars))

    def offer_revision(self, name, bars):
        reply = self.librarian.send_score(f"REVISE {name}", bars)
        return self.note_reply(name, bars, reply.rstrip("0123456789 "))

    def remove(self, name):
        assert self.librarian.ask(f"REMOVE {name}") == "OK"
        del self.movements[name]

    def offer_together(self, bars, count):
        """Ends that many LOADs at the same moment, and returns how many were accepted."""
        desks = {next(self.names): Client(LIBRARIAN_TOKEN) for _ in range(count)}
        for name, desk in desks.items():
            desk.send(*score_request(f"LOAD {name}", bars))

        self.process.send_signal(signal.SIGSTOP)
        for desk in desks.values():
            desk.send("END")

        self.process.send_signal(signal.SIGCONT)
        accepted = sum(self.note_reply(name, bars, desk.read_line()) for name, desk in desks.items())
        for desk in desks.values():
            desk.close()

        # They took their turns in any order.
        listed = [line.split()[0] for line in self.librarian.ask_for_block("STATUS")]
        assert sorted(listed) == sorted(self.movements)
        self.movements = {name: self.movements[name] for name in listed}
        return accepted

    def fill(self, bars):
        while self.offer(bars):
            pass

    def make_room_for(self, bars):
        """Removes the newest fillers until the score is accepted, and returns its name."""
        while not self.offer(bars):
            self.remove_fillers(1)
        return list(self.movements)[-1]

    def remove_fillers(self, count):
        for name in [name for name, bars in self.movements.items() if bars is FILLER][-count:]:
            self.remove(name)

    def offer_for(self, seconds, bars):
        """A snapshot takes up room for a moment, so one refusal doesn't show that it's full."""
        deadline = time.monotonic() + seconds
        while not self.offer(bars):
            if time.monotonic() > deadline:
                return False
            time.sleep(0.05)
        return True

    def fill_with_finished(self, bars):
        while self.offer_for(0.3, bars):
            self.fill(bars)
            self.finish()

    def set_disk_full(self, is_full):
        """A limit on the size of its files stands in for a full disk."""
        size = 1 if is_full else resource.RLIM_INFINITY
        resource.prlimit(self.process.pid, resource.RLIMIT_FSIZE, (size, resource.RLIM_INFINITY))

    def have_a_worker_hang(self, has_sent_parts=False):
        """A worker takes the next movement, and never acknowledges."""
        worker = Client(WORKER_TOKEN)
        name = worker.ask("TAKE").split()[1]
        worker.read_block()
        self.hung[name] = worker
        if has_sent_parts:
            for part in "\n".join(["", *expected_download(self.movements[name])]).split("\nPART ")[1:]:
                assert worker.ask(f"PART {part}", "END") == "OK"

    def requeue_after_hangs(self):
        """Up to 50 movements are requeued, each from a worker who sent its parts and then hung."""
        already_hung = set(self.hung)
        queued = [line for line in self.librarian.ask_for_block("STATUS") if line.endswith(" queued")]
        for _ in queued[:50]:
            self.have_a_worker_hang(has_sent_parts=True)

        for name in set(self.hung) - already_hung:
            assert self.librarian.ask(f"REQUEUE {name}") == "OK"
            self.requeued.append(self.hung.pop(name))

    def finish(self):
        """Runs a worker until every movement is done, apart from those of hung workers."""
        worker = start_worker()
        self.librarian.wait_until_done(self.movements, apart_from=self.hung)
        worker.kill()
        worker.wait()

    def check_everything_can_be_had(self):
        while self.hung:
            self.hung.popitem()[1].close()

        self.finish()
        expected = {}
        for name, bars in self.movements.items():
            if id(bars) not in expected:
                expected[id(bars)] = expected_download(bars), expected_cued_download(bars)
            plain, cued = expected[id(bars)]
            assert self.librarian.ask_for_block(f"DOWNLOAD {name}") == plain, name
            assert self.librarian.ask_for_block(cue_request(name, bars)) == cued, name
