#!/usr/bin/env python3
"""Runs the built server on the largest suite, with several clients and the largest requests.

Each check gets a fresh server, and sets up the state that it needs.
"""
import json
import os
import socket
import struct
import subprocess
import time
from concurrent.futures import ThreadPoolExecutor

ROOMS, HOODS, DOORWAYS = 100, 1000, 1000
MAX_READ, MAX_WRITE = 125, 123
IDLE_HOODS = HOODS - MAX_WRITE  # `make_busy` puts the rest in use.
CAPACITY = 30_000
STUCK, SHUT, WIDE_OPEN = 1, 2, 3
PORT = int(os.environ["PORT"])


def describe_suite():
    rooms = [
        dict(name=f"room {i}", setpoint_pa=-10 - i % 20, min_supply_lps=0, max_supply_lps=250,
             general_exhaust_lps=100)
        for i in range(ROOMS)
    ]
    # Each room has a protected door from the outside, and the other doorways join distant rooms.
    doorways = [
        dict(name=f"doorway {i}", dirty=f"room {i % ROOMS}", protected=i < ROOMS,
             clean="outside" if i < ROOMS else f"room {(i + (i // ROOMS) ** 2) % ROOMS}",
             gap_cm2=20 + i % 150, door_cm2=18_000)
        for i in range(DOORWAYS)
    ]
    hoods = [
        dict(name=f"hood {i}", room=f"room {i % ROOMS}", width_mm=1200, max_sash_mm=600,
             face_velocity_mps=0.5, min_exhaust_lps=20)
        for i in range(HOODS)
    ]
    # The first doorway is the one that refusals name, and no connection has the memory to copy this.
    doorways[0]["name"] = hoods[0]["name"] = "x" * 5_000_000
    return dict(exhaust_capacity_lps=CAPACITY, rooms=rooms, doorways=doorways, hoods=hoods)


class Client:
    def __init__(self):
        self.stream = socket.create_connection(("127.0.0.1", PORT), timeout=60).makefile("rwb")

    def ask(self, pdu):
        self.stream.write(struct.pack(">HHHB", 1, 0, len(pdu) + 1, 1) + pdu)
        self.stream.flush()
        _, _, length, _ = struct.unpack(">HHHB", self.stream.read(7))
        return self.stream.read(length - 1)

    def read_input(self, start, count):
        values = []
        while len(values) < count:
            part = min(MAX_READ, count - len(values))
            reply = self.ask(struct.pack(">BHH", 4, start + len(values), part))
            values += struct.unpack(f">{part}H", reply[2:])
        return values

    def write(self, start, values):
        """Returns false if the write is refused."""
        count = len(values)
        request = struct.pack(f">BHHB{count}H", 16, start, count, 2 * count, *values)
        reply = self.ask(request)
        assert reply in (request[:5], b"\x90\x04"), reply
        return reply == request[:5]


def move_sashes(number):
    client = Client()
    for step in range(5):
        assert client.write(2000, [400 + 5 * number + step] * MAX_WRITE)
        assert len(set(client.read_input(4000, MAX_WRITE))) == 1, "a read saw part of a write"


def move_sashes_together(when):
    started = time.monotonic()
    with ThreadPoolExecutor(20) as pool:
        list(pool.map(move_sashes, range(20)))
    print(f"100 writes {when} took {time.monotonic() - started:.2f} s")


def make_busy(client):
    """Puts the last hoods in use, opens the last doors and raises the first, idle hoods' sashes."""
    assert client.write(3000 + IDLE_HOODS, [1] * MAX_WRITE)
    assert client.write(4000 + DOORWAYS - MAX_WRITE, [1] * MAX_WRITE)
    assert client.write(2000, [400] * MAX_WRITE)


def assert_only_idle_hoods_starve(client):
    needed, drawn, alarms = (client.read_input(start, HOODS) for start in (4000, 5000, 6000))
    assert sum(drawn) == CAPACITY
    assert alarms == [int(got < need) for got, need in zip(drawn, needed)]
    assert any(alarms) and not any(alarms[IDLE_HOODS:])


def assert_only_unprotected_doorways_reverse(client):
    directions = client.read_input(7000, DOORWAYS)
    causes = client.read_input(10_000, 6 * DOORWAYS)
    assert directions[:ROOMS] == [1] * ROOMS and 2 in directions
    assert any(causes) and not any(causes[:6 * ROOMS])


def check_counts(client):
    assert client.read_input(0, 3) == [ROOMS, HOODS, DOORWAYS]


def check_many_writers(client):
    make_busy(client)
    move_sashes_together("with the drill off")
    assert_only_idle_hoods_starve(client)
    assert_only_unprotected_doorways_reverse(client)


def check_refusal(client):
    make_busy(client)
    assert client.write(0, [0])  # With no hood drawing, the valves can raise the pressures.
    pressures = client.read_input(1000, ROOMS)
    assert not client.write(1000, [100] * ROOMS)
    assert client.read_input(1000, ROOMS) == pressures


def check_shortage(client):
    make_busy(client)
    assert client.write(2000 + IDLE_HOODS, [100] * MAX_WRITE)  # Each hood in use now needs 60.

    assert client.write(0, [20 * MAX_WRITE + 41])
    assert client.read_input(5000, HOODS) == [0] * IDLE_HOODS + [60, 21] + [20] * (MAX_WRITE - 2)
    assert client.write(0, [60 * MAX_WRITE + 20 * IDLE_HOODS + 1])
    assert client.read_input(5000, HOODS) == [21] + [20] * (IDLE_HOODS - 1) + [60] * MAX_WRITE


def check_sticking(client):
    make_busy(client)
    assert client.write(0, [24_921])  # The valves stick during a deep shortage.

    def air():
        return ([client.read_input(start, ROOMS) for start in (1000, 2000)]
                + [client.read_input(start, DOORWAYS) for start in (7000, 8000, 9000)])

    before = air()
    assert client.write(6000, [STUCK, 0] * (ROOMS // 2)) and client.write(5000, [1])
    assert air() == before
    assert client.write(6000, [STUCK] * ROOMS)
    assert air() == before and client.read_input(3000, ROOMS) == [3] * ROOMS
    assert client.write(5000, [0])


def check_drill(client):
    make_busy(client)
    pressures, flows = client.read_input(1000, ROOMS), client.read_input(8000, DOORWAYS)
    supplies = client.read_input(2000, ROOMS)

    assert client.write(6000, [STUCK, SHUT, WIDE_OPEN, WIDE_OPEN] * (ROOMS // 4))
    assert client.write(7000, [1] * ROOMS)
    for first in range(ROOMS, DOORWAYS, MAX_WRITE):
        assert client.write(8000 + first, [1] * min(MAX_WRITE, DOORWAYS - first))

    # `make_busy` opened the last doors. This write runs on from them into the drill's registers.
    assert client.write(5002 - MAX_WRITE, [1] * (MAX_WRITE - 1) + [50])
    start = client.read_input(10, 6)
    assert start[2:] == [5000, 0, 1, 2]
    move_sashes_together("during a drill")

    assert client.read_input(3, 2) == [ROOMS, CAPACITY // 2]
    assert client.read_input(3000, ROOMS) == [3] * ROOMS
    assert client.read_input(2000, ROOMS)[::4] == supplies[::4]
    assert client.read_input(9000, DOORWAYS) == [1] * ROOMS + [0] * (DOORWAYS - ROOMS)
    assert client.read_input(20_000, 6 * DOORWAYS) == start * ROOMS + [0] * 6 * (DOORWAYS - ROOMS)

    assert client.write(5000, [0])
    assert client.read_input(3, 2) == [0, CAPACITY]
    assert client.write(2000, [400] * MAX_WRITE)
    assert client.read_input(1000, ROOMS) == pressures
    assert client.read_input(8000, DOORWAYS) == flows


def run_on_fresh_server(check):
    command = [os.environ["PROGRAM"], "--listen", f"127.0.0.1:{PORT}", "--suite", "suite.json"]
    with subprocess.Popen(command, stdout=subprocess.PIPE) as server:
        try:
            assert server.stdout.readline().startswith(b"listening on"), "the server didn't start"
            check(Client())
        finally:
            server.terminate()
    assert server.returncode == 0, "the server didn't stop cleanly"


with open("suite.json", "w") as file:
    json.dump(describe_suite(), file)

for check in (check_counts, check_many_writers, check_refusal, check_shortage, check_sticking,
              check_drill):
    run_on_fresh_server(check)
