"""Runs the built program as a server or a worker, and talks to it."""
import atexit
import os
import resource
import shutil
import socket
import subprocess
import tempfile
import time

from scores import score_request

PROGRAM, PORT = os.environ["PROGRAM"], int(os.environ["PORT"])
ADDRESS = f"127.0.0.1:{PORT}"
LIBRARIAN_TOKEN, WORKER_TOKEN, BO_TOKEN = (os.urandom(16).hex() for _ in range(3))

processes = []


@atexit.register
def end_processes():
    while processes:
        process = processes.pop()
        process.kill()
        process.wait()


def launch(arguments, stderr=None, **variables):
    environment = {**os.environ, **variables}
    processes.append(subprocess.Popen([PROGRAM, *arguments], env=environment, stdout=subprocess.PIPE, stderr=stderr))
    return processes[-1]


def is_development_build():
    """`stet test` makes one unless it's given --thorough, and doesn't tell its scripts which it made.

    Only such a build skips the slow test of Score's `where`, and it has a note that says so, with
    these words. If they ever change, every build is taken for a full one, which asks more of it.
    """
    with open(PROGRAM, "rb") as program:
        return b"so this development build" in program.read()


def start_worker():
    return launch(["work", "--server", ADDRESS], WORKER_TOKEN=WORKER_TOKEN)


class Client:
    def __init__(self, token):
        self.socket = socket.create_connection(("127.0.0.1", PORT), timeout=120)
        self.socket.setsockopt(socket.IPPROTO_TCP, socket.TCP_NODELAY, 1)
        self.replies = self.socket.makefile(encoding="utf-8")
        assert self.ask(f"AUTH {token}").startswith("OK")

    def send(self, *lines):
        self.socket.sendall("".join(line + "\n" for line in lines).encode())

    def read_line(self):
        line = self.replies.readline()
        assert line, "the server closed the connection"
        return line[:-1]

    def ask(self, *lines):
        self.send(*lines)
        return self.read_line()

    def ask_slowly(self, heading, lines):
        """The runtime samples memory every 10 ms, so a request that's quicker may get past it."""
        self.send(heading)
        step = len(lines) // 4 + 1
        for at in range(0, len(lines), step):
            self.send(*lines[at:at + step])
            time.sleep(0.015)
        return self.ask("END")

    def read_block(self):
        return list(iter(self.read_line, "END"))

    def ask_for_block(self, request):
        assert self.ask(request) == "OK"
        return self.read_block()

    def send_score(self, request, bars, is_slow=False):
        """Sends a request such as `LOAD adagio`, with this score, and returns the reply."""
        heading, *lines = score_request(request, bars)
        return self.ask_slowly(heading, lines) if is_slow else self.ask(heading, *lines, "END")

    def wait_until_done(self, names, apart_from=(), pause=0.02):
        """Returns the last STATUS. Each one has to list just these movements, in order."""
        left, deadline = None, None
        while True:
            status = self.ask_for_block("STATUS")
            states = [line.split()[:2] for line in status]
            assert [name for name, _ in states] == list(names)
            was_left, left = left, {name for name, state in states if state != "done"} - set(apart_from)
            if not left:
                return status

            if left != was_left:
                deadline = time.monotonic() + 30
            assert time.monotonic() < deadline, f"{len(left)} movements can't be finished"
            time.sleep(pause)

    def close(self):
        self.replies.close()
        self.socket.close()


class Server:
    """The server's process, on a data folder of its own, with a librarian who has signed in.

    At the end of a `with`, it has to stop cleanly unless it has been stopped, and its folder goes.
    """

    def __init__(self, memory=None):
        self.folder, self.memory = tempfile.mkdtemp(dir="."), memory
        self.start()

    def __enter__(self):
        return self

    def __exit__(self, failure, *_):
        if failure is None:
            if self.librarian:
                self.stop()
            shutil.rmtree(self.folder)

    def start(self):
        assert self.launch(self.memory), "the server didn't start"

    def try_to_start(self, memory):
        """Returns whether it starts with that limit. If it doesn't, it has to say why."""
        with tempfile.TemporaryFile() as log:
            if self.launch(memory, log):
                return True

            assert self.process.wait(60) == 1
            log.seek(0)
            assert b"so raise STET_MEMORY" in log.read()
            return False

    def launch(self, memory, log=None):
        """Returns whether it's listening."""
        tokens = f"librarian:{LIBRARIAN_TOKEN},ann:{WORKER_TOKEN},bo:{BO_TOKEN}"
        limit = {"STET_MEMORY": memory} if memory else {}
        self.process = launch(["serve", "--listen", ADDRESS, "--data", self.folder], log, TOKENS=tokens, **limit)
        is_listening = self.process.stdout.readline().startswith(b"listening")
        if is_listening:
            self.librarian = Client(LIBRARIAN_TOKEN)
        return is_listening

    def stop(self, is_clean=True):
        self.process.terminate() if is_clean else self.process.kill()
        assert self.process.wait(60) == (0 if is_clean else -9)
        self.librarian = None

    def restart(self, is_clean=True):
        self.stop(is_clean)
        self.start()

    def set_disk_full(self, is_full):
        """A limit on the size of its files stands in for a full disk."""
        size = 1 if is_full else resource.RLIM_INFINITY
        resource.prlimit(self.process.pid, resource.RLIMIT_FSIZE, (size, resource.RLIM_INFINITY))
