#!/usr/bin/env python3
"""Runs the built server on real sockets, with the largest datagrams, window and period."""
import hmac
import os
import socket
import subprocess
import time
from concurrent.futures import ThreadPoolExecutor
from datetime import datetime, timedelta, timezone

ADDRESS = ("127.0.0.1", int(os.environ["PORT"]))
KEY = "the-key-of-the-shore-gateway"
TOKEN = "token-of-the-sari-family"
OTHER_TOKEN = "token-of-the-budi-family"
MAX_DATAGRAM = 8192
MAX_READINGS = 100_000
MAX_CHECKS = 10_000
READINGS_PER_VISIT = 1_000
READINGS_PER_CHECK = MAX_READINGS // MAX_CHECKS
LAUNCH = datetime(2020, 1, 1, tzinfo=timezone.utc)


def start(key=KEY):
    address = "%s:%d" % ADDRESS
    return subprocess.Popen(
        [os.environ["PROGRAM"], "--listen", address, "--gateway", address],
        env={**os.environ, "GATEWAY_KEY": key, "TOKENS": f"sari:{TOKEN},budi:{OTHER_TOKEN}"},
        stdout=subprocess.PIPE,
    )


def at(index):
    """The time of a reading. There's one every ten minutes."""
    return (LAUNCH + timedelta(minutes=10 * index)).strftime("%Y-%m-%dT%H:%M:%SZ")


def sea(index):
    """In hundredths. Every other reading is low, which makes as many spells as there can be."""
    return 3200 if index % 2 == 0 else 2500


def sensor(index):
    """It loses a hundredth with each reading, until it's cleaned."""
    return sea(index) - index % READINGS_PER_VISIT


def wandering_sensor(index):
    """It's never cleaned, and its error turns round at each lone check."""
    leg, step = divmod(index, READINGS_PER_CHECK)
    return sea(index) - 50 * (step if leg % 2 == 0 else READINGS_PER_CHECK - step)


def ppt(hundredths):
    return "%d.%02d" % divmod(hundredths, 100)


class Family:
    def __init__(self, token=TOKEN):
        self.stream = socket.create_connection(ADDRESS, timeout=60).makefile("rw")
        assert self.send(f"LOGIN {token}") == "OK"

    def send(self, request):
        self.stream.write(request + "\n")
        self.stream.flush()
        return self.stream.readline().rstrip("\n")

    def listing(self, request):
        reply = self.send(request)
        assert reply.startswith("OK "), reply
        return [self.stream.readline().rstrip("\n") for _ in range(int(reply[3:]))]


def forward(lines):
    body = "\n".join(lines).ljust(MAX_DATAGRAM - 65).encode()
    signature = hmac.new(KEY.encode(), body, "sha256").hexdigest()
    with socket.socket(socket.AF_INET, socket.SOCK_DGRAM) as gateway:
        gateway.settimeout(30)
        gateway.sendto(signature.encode() + b"\n" + body, ADDRESS)
        assert gateway.recv(65536).decode().split() == [signature] + ["ok"] * len(lines)


def launch(family, buoy, plot, raw):
    assert family.send(f"BUOY {buoy} {at(0)}") == "OK"
    assert family.send(f"PLOT {plot} {buoy}") == "OK"
    lines = [f"{buoy} {at(i)} {ppt(raw(i))}" for i in range(MAX_READINGS + 1)]
    with ThreadPoolExecutor(4) as pool:
        list(pool.map(forward, [lines[i : i + 250] for i in range(0, len(lines), 250)]))


def report_checks(token, first, error):
    """Reports every other lone check, which is all that one family may."""
    family = Family(token)
    for i in range(first, MAX_READINGS + 1, 2 * READINGS_PER_CHECK):
        assert family.send(f"CHECK cove {at(i)} {ppt(sea(i))}") == f"OK {error}"
    assert family.send(f"CHECK cove {at(1)} 32") == "ERR full"


def fill():
    family = Family()
    launch(family, "cove", "south", wandering_sensor)
    with ThreadPoolExecutor(2) as pool:
        firsts = [READINGS_PER_CHECK, 2 * READINGS_PER_CHECK]
        list(pool.map(report_checks, [TOKEN, OTHER_TOKEN], firsts, ["-5.00", "0.00"]))

    launch(family, "reef", "north", sensor)
    for i in range(READINGS_PER_VISIT, MAX_READINGS + 1, READINGS_PER_VISIT):
        checks = f"{at(i - 1)} {ppt(sea(i - 1))} {at(i)} {ppt(sea(i))}"
        assert family.send(f"VISIT reef {checks}") == "OK -9.99 0.00"


def check_spells(plot):
    lines = Family().listing(f"SPELLS {plot} {at(0)} {at(MAX_READINGS)}")
    assert lines[:2] == ["corrected watched 999990 low 499990", "provisional watched 0 low 0"]
    assert len(lines) == 2 + MAX_READINGS // 2
    assert all(line.endswith(" 10 25.00 corrected sea sea") for line in lines[2:-1])
    assert Family().listing(f"SPELLS {plot} {at(0)} {at(MAX_READINGS)} 360") == lines[:2] + [
        f"spell {at(1)} {at(MAX_READINGS - 1)} 999980 25.00 corrected sea open"
    ]


def check():
    family = Family()
    for buoy, raw in [("reef", sensor), ("cove", wandering_sensor)]:
        assert family.listing(f"READINGS {buoy} {at(0)} {at(MAX_READINGS)}") == [
            f"{at(i)} {ppt(raw(i))} {ppt(sea(i))} corrected" for i in range(MAX_READINGS)
        ]
    assert family.send(f"READINGS reef {at(0)} {at(MAX_READINGS + 1)}") == "ERR long"
    assert len(family.listing("VISITS reef")) == MAX_READINGS // READINGS_PER_VISIT
    assert len(family.listing("CHECKS cove")) == MAX_CHECKS
    assert [line.split()[4] for line in family.listing("CLEANING")] == ["-", "-1.44"]
    with ThreadPoolExecutor(20) as pool:
        list(pool.map(check_spells, ["north"] * 20 + ["south"] * 20))


def with_server(work):
    """Returns the server's exit code, once `work` has stopped it."""
    server, began = start(), time.monotonic()
    try:
        assert server.stdout.readline().startswith(b"listening")
        work(server)
        return server.wait(20)
    finally:
        server.kill()
        print(f"{work.__name__}: {time.monotonic() - began:.1f} s")


def fill_and_crash(server):
    fill()
    server.kill()


def check_and_stop(server):
    check()
    server.terminate()


assert start(key="short").wait(20) == 2
with_server(fill_and_crash)
assert with_server(check_and_stop) == 0
