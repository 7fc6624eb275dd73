#!/usr/bin/env python3
"""Fills the built server's memory, and checks that it turns new readings away and loses none."""
import os
import socket
import subprocess

PROGRAM = os.environ["PROGRAM"]
PORT = int(os.environ["PORT"])
SERVE = [PROGRAM, "serve", "--listen", f"127.0.0.1:{PORT}", "--data", "season"]
MORE_THAN_FIT = 100_000


def start_server(memory):
    server = subprocess.Popen(
        SERVE,
        env={**os.environ, "STET_MEMORY": memory},
        stdout=subprocess.PIPE,
        stderr=subprocess.DEVNULL,
    )
    assert server.stdout.readline().startswith(b"listening on")
    return server


def send(number):
    """Each reading has a unit and a stake of its own, with the longest name, to fill up sooner."""
    name = f"{number:032}"
    relay.send(f"reading {name} 1 2020-06-01T12:00:00Z {name} install 100".encode())
    verdict, _unit, highest, _seq = relay.recv(512).decode().split()
    return verdict, highest


ACK = ("ack", "highest=1")
RETRY = ("retry", "highest=none")
relay = socket.socket(socket.AF_INET, socket.SOCK_DGRAM)
relay.settimeout(30)
relay.connect(("127.0.0.1", PORT))
server = start_server("16M")
try:
    stored = next(number for number in range(MORE_THAN_FIT) if send(number) != ACK)
    assert stored > 1000, stored
    assert send(stored) == RETRY
    assert send(stored - 1) == ACK
    totals = subprocess.check_output([PROGRAM, "totals", "--data", "season"], text=True)
    assert len(totals.splitlines()) == 1 + stored

    # It can replay all that it took, in the same memory. With more, it takes new readings again.
    for memory, number in [("16M", stored - 1), ("64M", stored)]:
        server.kill()
        server.wait()
        server = start_server(memory)
        assert send(number) == ACK
finally:
    server.kill()
