#!/usr/bin/env python3
"""Runs the built server on real sockets, with a large day, the largest party and many kiosks."""
import json
import os
import socket
import subprocess
import time
from concurrent.futures import ThreadPoolExecutor

PORT = int(os.environ["PORT"])
SOLO_BOOKINGS = 50_000
KIOSKS = 100


def write_bookings():
    def travelers(fares):
        return [{"given_name": "G" * 100, "surname": "Lee", "fare": fare, "child": True} for fare in fares]

    flights = [
        {"number": f"KA{i}", "from": f"AA{i}", "to": f"AA{i + 1}", "max_kg": 45, "max_cm": 300, "customs": True}
        for i in range(8)
    ]
    route = [flight["number"] for flight in flights]
    parties = {f"{i:06}": ["standard"] for i in range(SOLO_BOOKINGS)}
    parties["LARGE1"] = ["basic", "standard", "plus", "business"] * 3
    parties["LARGE2"] = ["basic"] * 12
    bookings = [
        {"reference": reference, "flights": route, "travelers": travelers(fares)}
        for reference, fares in parties.items()
    ]
    with open("bookings.json", "w") as file:
        json.dump({"date": "2027-03-01", "flights": flights, "bookings": bookings}, file)


class Kiosk:
    def __init__(self):
        self.lines = socket.create_connection(("127.0.0.1", PORT), timeout=50).makefile("rw")

    def send(self, request):
        """Returns the reply's lines, the last of which has to begin with OK."""
        self.lines.write(request + "\n")
        self.lines.flush()
        reply = []
        for line in self.lines:
            reply.append(line.rstrip())
            if line.startswith(("OK", "ERR")):
                break
        assert reply and reply[-1].startswith("OK"), (request, reply)
        return reply


def check_in(reference, weights):
    """Returns the tags' numbers."""
    kiosk = Kiosk()
    kiosk.send(f"PARTY {reference} Lee")
    for answer in ["packed yes", "others no", "dangerous no"]:
        kiosk.send(f"ANSWER {answer}")
    for index, weight in enumerate(weights):
        kiosk.send(f"BAG b{index} {weight} 70x45x28")
    kiosk.send("QUOTE")
    tags = kiosk.send("ACCEPT 1")[:-1]
    assert len(tags) == len(weights), tags
    return [int(tag.split()[1]) for tag in tags]


def timed(what, work):
    began = time.monotonic()
    result = work()
    print(f"{what}: {time.monotonic() - began:.2f} s")
    return result


write_bookings()
command = [os.environ["PROGRAM"], "--listen", f"127.0.0.1:{PORT}", "--bookings", "bookings.json"]
server = subprocess.Popen(command, stdout=subprocess.PIPE)
try:
    assert timed("starting", server.stdout.readline).startswith(b"listening")

    # Light bags fit under the most choices of caps, so they're the most work to repack.
    numbers = timed("24 mixed bags", lambda: check_in("LARGE1", [3 + i * 7 % 40 for i in range(24)]))
    numbers += timed("24 light bags", lambda: check_in("LARGE2", [5] * 23 + [33]))

    def solo(index):
        return check_in(f"{index:06}", [20, 25, 9])

    with ThreadPoolExecutor(KIOSKS) as pool:
        numbers += timed("1,000 parties", lambda: sum(pool.map(solo, range(1000)), []))
    assert sorted(numbers) == list(range(1, 48 + 3000 + 1))

    server.terminate()
    assert server.wait(10) == 0
finally:
    server.kill()
