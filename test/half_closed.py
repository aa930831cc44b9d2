#!/usr/bin/env python3
"""A worker that closes its sending side gives back its own movement, and no other.

A scene can only close a connection whole, so this needs real sockets.
"""
import socket

from program import BO_TOKEN, WORKER_TOKEN, Client, Server

librarian = Server().librarian
for name in ["a", "b"]:
    assert librarian.ask(f"LOAD {name} oboe", "| a1", "END") == "OK"

leaving, staying, bo = Client(WORKER_TOKEN), Client(WORKER_TOKEN), Client(BO_TOKEN)
for name, ann in [("a", leaving), ("b", staying)]:
    assert (ann.ask("TAKE"), ann.read_block()) == (f"OK {name} oboe", ["| a1"])

bo.send("TAKE")
assert librarian.ask_for_block("STATUS") == ["a held ann", "b held ann"]

leaving.socket.shutdown(socket.SHUT_WR)
assert (bo.read_line(), bo.read_block()) == ("OK a oboe", ["| a1"])
assert librarian.ask_for_block("STATUS") == ["a held bo", "b held ann"]
assert staying.ask("PART oboe", "PLAY | a1", "END") == "OK"
assert staying.ask("ACK") == "OK"
