#!/usr/bin/env python3
"""Crowds the built server with clients that never sign in, and has 100 players join at once."""
import os
import resource
import socket
import subprocess
import threading
import time

PORT = int(os.environ["PORT"])
CHATTER = [b"\n", b" ", b"help\n" * 20_000, b"nonsense\n"]  # None of them reads its replies.

_, most_files = resource.getrlimit(resource.RLIMIT_NOFILE)
resource.setrlimit(resource.RLIMIT_NOFILE, (min(most_files, 4_096), most_files))


def connect():
    return socket.create_connection(("127.0.0.1", PORT), timeout=30)


def chatter(crowd, stop):
    while not stop.wait(0.5):
        for number, client in enumerate(crowd):
            try:
                client.send(CHATTER[number % len(CHATTER)])
            except OSError:
                pass  # The server has closed it, or isn't reading.


command = [os.environ["PROGRAM"], "--listen", f"127.0.0.1:{PORT}", "--data", "data"]
server = subprocess.Popen(command, stdout=subprocess.PIPE)
stop = threading.Event()
try:
    assert server.stdout.readline().startswith(b"listening on")
    crowd = [connect() for _ in range(440)]
    for client in crowd:
        client.setblocking(False)
    threading.Thread(target=chatter, args=(crowd, stop)).start()
    time.sleep(8)

    players = [connect() for _ in range(100)]
    for number, player in enumerate(players):
        player.sendall(f"join rider{number}\n".encode())
    for number, player in enumerate(players):
        assert any(" m to go | " in line for line in player.makefile("r")), f"{number} was kept out"
finally:
    stop.set()
    server.kill()
