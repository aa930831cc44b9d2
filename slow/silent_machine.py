#!/usr/bin/env python3
"""A machine that goes silent is noticed within four minutes, whether or not it was being sent data.

This takes that long, and needs Linux. Run it in an empty folder, with PROGRAM and PORT set as for
the scripts in test/.
"""
import ctypes
import os
import socket
import struct
import sys
import time

sys.path.insert(0, os.path.join(os.path.dirname(os.path.abspath(__file__)), "..", "test"))
from program import WORKER_TOKEN, Client, Server, launch

LIMIT = 240
SO_ATTACH_FILTER, BPF_RETURN = 26, 6
BARS = [["", "c1"]]


def silence(connection):
    """Drops every packet that reaches this socket, as a machine that has lost its power does."""
    time.sleep(0.5)  # so that this end has nothing left to send again
    drop_all = ctypes.create_string_buffer(struct.pack("HBBI", BPF_RETURN, 0, 0, 0))
    program = struct.pack("HP", 1, ctypes.addressof(drop_all))
    connection.setsockopt(socket.SOL_SOCKET, SO_ATTACH_FILTER, program)


def silence_a_workers_server(is_sent_a_part):
    """Returns a listener that the worker will come back to, and its silent connection."""
    listener = socket.create_server(("127.0.0.1", 0))
    launch(["work", "--server", f"127.0.0.1:{listener.getsockname()[1]}"], WORKER_TOKEN=WORKER_TOKEN)
    connection, _ = listener.accept()
    connection.recv(100)
    connection.sendall(b"OK worker\n")
    assert connection.recv(100) == b"TAKE\n"
    silence(connection)
    if is_sent_a_part:
        connection.sendall(b"OK adagio flute\n| c1\nEND\n")
    return listener, connection


def has_come_back(listener):
    listener.settimeout(0.1)
    try:
        return bool(listener.accept())
    except TimeoutError:
        return False


librarian = Server().librarian
slow, holder, waiter = (Client(WORKER_TOKEN) for _ in range(3))
for name, worker in [("slow", slow), ("held", holder)]:
    assert librarian.send_score(f"LOAD {name}", BARS) == "OK"
    assert worker.ask("TAKE").startswith(f"OK {name}")

silence(holder.socket)
waiter.send("TAKE")
silence(waiter.socket)
assert librarian.send_score("LOAD sent", BARS) == "OK"
servers = [silence_a_workers_server(is_sent_a_part) for is_sent_a_part in [False, True]]

time.sleep(LIMIT)
seen = librarian.ask_for_block("STATUS"), [has_come_back(listener) for listener, _ in servers]
assert seen == (["slow held ann", "held queued", "sent queued"], [True, True]), seen
