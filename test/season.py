#!/usr/bin/env python3
"""Relays a large season to the built server, kills it partway, and checks the reports.

Then it amends the season, breaks a copy of it, and checks that this is noticed.
"""
import csv
import os
import random
import shutil
import socket
import subprocess
from collections import Counter
from datetime import datetime, timedelta
from pathlib import Path

PROGRAM = os.environ["PROGRAM"]
PORT = int(os.environ["PORT"])
SERVE = [PROGRAM, "serve", "--listen", f"127.0.0.1:{PORT}", "--data", "season"]
STAKES = 20
VISITS = 100
BURST = 50
VISITS_5_TO_50 = ("2020-06-01T05:00:00Z", "2020-06-03T02:00:00Z")
ALL_TIME = ("0000-01-01T00:00:00Z", "9999-12-31T23:59:59Z")


def start_server():
    server = subprocess.Popen(SERVE, stdout=subprocess.PIPE, stderr=subprocess.DEVNULL)
    assert server.stdout.readline().startswith(b"listening on")
    return server


def new_relay():
    relay = socket.socket(socket.AF_INET, socket.SOCK_DGRAM)
    relay.settimeout(30)
    relay.connect(("127.0.0.1", PORT))
    return relay


def season():
    """Each stake melts by 7 mm between visits, and gets a section at every tenth."""
    for stake in range(STAKES):
        exposed = 100
        for visit in range(VISITS):
            if visit == 0:
                event = f"install {exposed}"
            elif visit % 10 == 0:
                exposed += 7 + 500
                event = f"extend 500 {exposed}"
            else:
                exposed += 7
                event = f"measure {exposed}"
            taken_at = (datetime(2020, 6, 1) + timedelta(hours=visit)).isoformat()
            yield f"reading U{visit % 3} {stake * VISITS + visit} {taken_at}Z S{stake} {event}"


def amendments():
    """Each section is withdrawn and then corrected by 100 mm, and each `measure` is withdrawn."""
    for stake in range(STAKES):
        for visit in range(1, VISITS):
            number = stake * VISITS + visit
            target = f"U{visit % 3} {number}"
            yield f"reading A {number} 2020-09-01T00:00:00Z S{stake} withdraw {target}"
            if visit % 10 == 0:
                event = f"extend 400 {100 + 7 * visit + 50 * visit}"
                yield f"reading B {number} 2020-09-02T00:00:00Z S{stake} correct {target} {event}"


def deliver(relay, readings):
    """Sends the readings in bursts, and returns the numbers that were acknowledged."""
    acknowledged = set()
    for at in range(0, len(readings), BURST):
        burst = readings[at : at + BURST]
        for reading in burst:
            relay.send(reading.encode())
        for _ in burst:
            verdict, _unit, _highest, number = relay.recv(512).decode().split()
            assert verdict == "ack", verdict
            acknowledged.add(number.removeprefix("seq="))
    return acknowledged


def run_report(*command):
    run = subprocess.run([PROGRAM, *command, "--data", "season"], capture_output=True, text=True)
    assert run.returncode == 0, run
    return run


def report(*command):
    return list(csv.DictReader(run_report(*command).stdout.splitlines()))


def lacks(unit):
    """A unit only has the numbers of every third visit."""
    own = [number for number in range(STAKES * VISITS) if number % VISITS % 3 == unit]
    gaps = [(below + 1, above - 1) for below, above in zip(own, own[1:]) if above - below > 1]
    return f"stakelog: unit U{unit} lacks " + ", ".join(f"{first}-{last}" for first, last in gaps)


def melts(start, end):
    return [int(row["ablation_mm"]) for row in report("melt", "--from", start, "--to", end)]


def check_a_broken_copy(had):
    shutil.copytree("season", "copy")
    log = max(Path("copy").iterdir(), key=lambda file: file.stat().st_size)
    left = log.read_bytes()[:8192]
    log.write_bytes(left)
    history, serve = [
        subprocess.run(command + ["--data", "copy"], capture_output=True, text=True, timeout=30)
        for command in [[PROGRAM, "history"], SERVE[:-2]]
    ]
    rows = history.stdout.splitlines()[1:]
    assert len(rows) > 100, rows
    for run in [history, serve]:
        assert run.returncode == 4, run
        assert f"had {had} readings at its last clean stop, and has {len(rows)} now" in run.stderr
    assert log.read_bytes() == left


traffic = list(season()) * 3
random.Random(1).shuffle(traffic)
server = start_server()
try:
    assert subprocess.run(SERVE, capture_output=True, timeout=30).returncode == 3, "a second server"

    relay = new_relay()
    acknowledged = deliver(relay, traffic[:1000])
    for reading in traffic[1000 : 1000 + BURST]:
        relay.send(reading.encode())
    server.kill()
    server.wait()
    assert acknowledged <= {row["seq"] for row in report("history")}

    server = start_server()
    relay = new_relay()
    deliver(relay, traffic[1000:])
    assert len(report("history")) == STAKES * VISITS
    totals = [(row["ablation_mm"], row["rejected"]) for row in report("totals")]
    assert totals == [(str(7 * (VISITS - 1)), "0")] * STAKES, totals
    assert melts(*VISITS_5_TO_50) == [7 * 45] * STAKES
    assert run_report("totals").stderr.splitlines() == [lacks(unit) for unit in range(3)]

    slips = list(amendments())
    deliver(relay, random.Random(2).sample(slips * 2, 2 * len(slips)))
    sections = (VISITS - 1) // 10
    totals = [(row["ablation_mm"], row["accepted"]) for row in report("totals")]
    assert totals == [(str((70 + 100) * sections), str(1 + sections))] * STAKES, totals
    assert melts(*VISITS_5_TO_50) == [(70 + 100) * 4] * STAKES
    assert len(report("history")) == STAKES * (VISITS + sections)
    outcomes = Counter(row["outcome"] for row in report("amendments"))
    assert outcomes == {"in-force": STAKES * (VISITS - 1), "superseded": STAKES * sections}

    # The largest reading is answered, and a datagram that's any longer is dropped.
    name, number = "N" * 32, 2**63 - 1
    largest = f"reading {name} {number} 9999-12-31T23:59:59Z {name} extend 100000 100000"
    relay.send(b"status S0".ljust(513))
    relay.send(largest.encode().ljust(512))
    assert relay.recv(512).decode() == f"ack unit={name} highest={number} seq={number}\n"

    # So is the largest amendment.
    unit = "B" * 32
    largest = largest.replace(name, unit, 1).replace("extend", f"correct {name} {number} extend")
    relay.send(largest.encode().ljust(512))
    assert relay.recv(512).decode() == f"ack unit={unit} highest={number} seq={number}\n"
    assert report("amendments")[0]["target_seq"] == str(number)
    assert [row["outcome"] for row in report("history")[:2]] == ["corrected", "postdated"]
    assert melts(*ALL_TIME) == [(70 + 100) * sections] * STAKES

    server.terminate()
    assert server.wait(timeout=30) == 0
    check_a_broken_copy(had=STAKES * VISITS + len(slips) + 2)

    server = start_server()
    assert subprocess.run(SERVE, capture_output=True, timeout=30).returncode == 3, "a second server"
finally:
    server.kill()
