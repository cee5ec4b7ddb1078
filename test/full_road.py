#!/usr/bin/env python3
"""Fills the built server's road with 100 players on real sockets, and then kills and restarts it."""
import os
import re
import socket
import subprocess
import time

PORT = int(os.environ["PORT"])


def start():
    command = [os.environ["PROGRAM"], "--listen", f"127.0.0.1:{PORT}", "--data", "data"]
    server = subprocess.Popen(command, stdout=subprocess.PIPE)
    assert server.stdout.readline().startswith(b"listening on")
    return server


class Client:
    def __init__(self):
        self.socket = socket.create_connection(("127.0.0.1", PORT), timeout=30)
        self.lines = self.socket.makefile("r")

    def send(self, text):
        self.socket.sendall(text.encode() + b"\n")

    def until(self, pattern):
        deadline = time.monotonic() + 60
        for line in self.lines:
            if found := re.search(pattern, line):
                return found
            assert time.monotonic() < deadline, f"never saw {pattern}"
        raise AssertionError(f"closed before {pattern}")


server = start()
try:
    players = [Client() for _ in range(100)]
    for number, player in enumerate(players):
        player.send(f"join rider{number}\nwatch 1")
    keys = [player.until(r"resume rider\d+ \w+")[0] for player in players]
    extra = Client()
    extra.send("join extra")
    extra.until("The road is full")

    # A player can take over their own seat, even now.
    older, players[99] = players[99], Client()
    players[99].send(f"{keys[99]}\nwatch 1")
    older.until("resumed on another connection")

    # One player asks for far more than it reads, which mustn't hold up the others.
    players[1].send("help\n" * 10_000)
    for player in players[2:]:
        player.until("strength")
        player.send("look\ngaps\naccount\nresults")
    for player in players[2:]:
        player.until("^Total")

    # Everyone picks a wheel and asks for a lead-out at once, by the longest name that a line holds.
    for number in range(2, 100):
        players[number].send(f"follow rider{number - 1} 10\nfollow {'x' * 240}\nleadout {'x' * 240}")
    for player in players[2:]:
        player.until("You can't see that rider")
        player.until(r"^\* You can only ask for a lead-out")

    players[0].send("sprint")
    players[0].until(r"strength [0-6]?\d%")
    server.kill()
    server.wait()

    server = start()
    back = Client()
    back.send(f"{keys[0]}\n5")
    # The rider may have soft-pedaled for one second before the order arrived.
    assert int(back.until(r"strength (\d+)%")[1]) <= 71

    back.send("x" * 100_000)
    back.until("too long")

    server.terminate()
    assert server.wait(10) == 0
finally:
    server.kill()
