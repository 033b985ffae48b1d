#!/usr/bin/env python3
"""Runs the built server on real sockets, with a large day, the largest party and many kiosks."""
import json
import os
import socket
import subprocess
import time
from concurrent.futures import ThreadPoolExecutor
from contextlib import contextmanager
from decimal import Decimal

PORT = int(os.environ["PORT"])
SOLO_BOOKINGS = 50_000
KIOSKS = 100
JOINED = [f"{i:06}" for i in range(SOLO_BOOKINGS - 12, SOLO_BOOKINGS)]


def write_bookings(canceled):
    def travelers(fares):
        return [{"given_name": "G" * 100, "surname": "Lee", "fare": fare, "child": True} for fare in fares]

    flights = [
        {"number": f"KA{i}", "from": f"AA{i}", "to": f"AA{i + 1}", "max_kg": 45, "max_cm": 300, "customs": True}
        for i in range(8)
    ]
    route = [flight["number"] for flight in flights]
    parties = {f"{i:06}": ["standard"] for i in range(SOLO_BOOKINGS)}
    parties["LARGE1"] = ["basic", "standard", "plus", "business"] * 3
    parties["LARGE2"] = ["basic"] * 12
    bookings = [
        {"reference": reference, "flights": route, "travelers": travelers(fares)}
        for reference, fares in parties.items()
        if reference != canceled
    ]
    with open("bookings.json", "w") as file:
        json.dump({"date": "2027-03-01", "flights": flights, "bookings": bookings}, file)


class Kiosk:
    def __init__(self):
        self.lines = socket.create_connection(("127.0.0.1", PORT), timeout=50).makefile("rw", encoding="utf-8")

    def send(self, request, status="OK"):
        """Returns the reply's lines, the last of which has to begin with `status`."""
        self.lines.write(request + "\n")
        self.lines.flush()
        reply = []
        for line in self.lines:
            reply.append(line.rstrip())
            if line.startswith(("OK", "ERR")):
                break
        assert reply and reply[-1].startswith(status), (request, reply)
        return reply


def receipt(name, reference):
    """Returns a receipt of the greatest length."""
    return f"{name}-{reference.lower()}".rjust(40, "0")


def begin(reference, joined=(), command="PARTY"):
    kiosk = Kiosk()
    kiosk.send(f"{command} {reference} Lee")
    for other in joined:
        kiosk.send(f"JOIN {other} Lee")
    for answer in ["packed yes", "others no", "dangerous no"]:
        kiosk.send(f"ANSWER {answer}")
    return kiosk


def check_in(reference, weights, joined=()):
    """Returns the tags' numbers."""
    kiosk = begin(reference, joined)
    for index, weight in enumerate(weights):
        kiosk.send(f"BAG b{index} {weight} 70x45x28")
    kiosk.send("QUOTE")
    tags = kiosk.send(f"ACCEPT 1 {receipt('first', reference)}")[:-1]
    assert len(tags) == len(weights), tags
    return [int(tag.split()[1]) for tag in tags]


def amend(reference, requests):
    """Returns the numbers of the voided, the kept and the new tags."""
    kiosk = begin(reference, command="AMEND")
    for request in requests + ["QUOTE"]:
        kiosk.send(request)
    lines = [line.split() for line in kiosk.send(f"ACCEPT 1 {receipt('amend', reference)}", "OK amended")]
    return [[int(line[1]) for line in lines if line[0] == word] for word in ["VOID", "KEEP", "TAG"]]


def fields(reply, word):
    """Returns the name=value fields of each line that begins with this word."""
    lines = [line.split() for line in reply if line.startswith(word)]
    return [dict(field.split("=") for field in line if "=" in field) for line in lines]


def follow_advice(reference, weights):
    """Repacks as told, from bags of which some are over the limit, and gets the promised fee."""
    kiosk = begin(reference)
    bags = {f"b{index}": weight for index, weight in enumerate(weights)}

    def quote(status):
        for label, weight in bags.items():
            kiosk.send(f"BAG {label} {weight} 70x45x28")
        return kiosk.send("QUOTE", status)

    advice = quote("ERR over_limit")
    for shift in fields(advice, "SHIFT"):
        bags[shift["from"]] -= Decimal(shift["kg"])
        bags[shift["to"]] += Decimal(shift["kg"])

    reply = quote("OK")
    promised = int(fields(advice, "REPACKED")[0]["fee"])
    charges = [int(line[name]) for line in fields(reply, "ASSIGN") for name in ["extra", "overweight", "oversize"]]
    assert int(fields(reply, "OK")[0]["fee"]) == sum(charges) == promised, (advice, reply)
    assert not fields(reply, "SHIFT"), reply


def ask_for_tags(references, status, numbers):
    """Sends PARTY for each booking, on a line of nearly the greatest length."""
    kiosk = Kiosk()
    for reference in references:
        reply = kiosk.send(f"PARTY {reference} Lee" + "\u0301\u0323" * 123, status)
        assert [int(tag.split()[1]) for tag in reply[:-1]] == numbers, reply


def reprint_all(reference):
    """Sends REPRINT for each of the booking's tags, on a line of nearly the greatest length."""
    kiosk = Kiosk()
    for tag in kiosk.send(f"PARTY {reference} Lee", "OK checked_in")[:-1]:
        reply = kiosk.send(f"REPRINT {tag.split()[1]} Lee" + "\u0301\u0323" * 122)
        assert reply == [tag, "OK reprinted"], reply


def settle_all(reference):
    """Asks about a party's check-in, its amendment, and an ACCEPT that never came."""
    kiosk = Kiosk()
    kiosk.send(f"OUTCOME {receipt('first', reference)}", "OK saved fee=155 due=155 refund=0")
    kiosk.send(f"OUTCOME {receipt('amend', reference)}", "OK saved fee=265 due=110 refund=0")
    kiosk.send(f"OUTCOME {receipt('lost', reference)}", "OK not_saved")


def timed(what, work):
    began = time.monotonic()
    result = work()
    print(f"{what}: {time.monotonic() - began:.2f} s")
    return result


@contextmanager
def running_server(canceled=None):
    write_bookings(canceled)
    command = [os.environ["PROGRAM"], "--listen", f"127.0.0.1:{PORT}", "--bookings", "bookings.json"]
    server = subprocess.Popen(command, stdout=subprocess.PIPE)
    try:
        assert timed("starting", server.stdout.readline).startswith(b"listening")
        yield
        server.terminate()
        assert server.wait(10) == 0
    finally:
        server.kill()


with running_server():
    tenths = [Decimal(31 + i * 173 % 470) / 10 for i in range(24)]
    timed("repacking 24 bags", lambda: follow_advice("LARGE1", tenths))

    # Light bags fit under the most choices of caps, so they're the most work to repack.
    numbers = timed("24 mixed bags", lambda: check_in("LARGE1", [3 + i * 7 % 40 for i in range(24)]))
    numbers += timed("24 light bags", lambda: check_in("LARGE2", [5] * 23 + [33]))

    def solo(index):
        return check_in(f"{index:06}", [20, 25, 9])

    with ThreadPoolExecutor(KIOSKS) as pool:
        numbers += timed("1,000 parties", lambda: sum(pool.map(solo, range(1000)), []))
    assert sorted(numbers) == list(range(1, 48 + 3000 + 1))

    shared = timed("12 joined bookings", lambda: check_in(JOINED[0], [20] * 24, JOINED[1:]))

with running_server():
    timed("repeating their tags", lambda: ask_for_tags(JOINED, "OK checked_in", shared))
    timed("reprinting their tags", lambda: reprint_all(JOINED[0]))
    with ThreadPoolExecutor(KIOSKS) as pool:
        timed("3,000 reprints", lambda: list(pool.map(reprint_all, [f"{i:06}" for i in range(1000)])))

with running_server(canceled=JOINED[-1]):
    timed("withholding their tags", lambda: ask_for_tags(JOINED[:-1], "ERR flights_changed", []))
    Kiosk().send(f"AMEND {JOINED[0]} Lee", "ERR flights_changed")
    Kiosk().send(f"REPRINT {shared[-1]} Lee", "ERR flights_changed")

with running_server():
    readings = [f"BAG b{index} 21 70x45x28" for index in range(12)]
    voided, kept, issued = timed("amending their check-in", lambda: amend(JOINED[5], readings))
    assert (voided, kept, issued) == (shared[:12], shared[12:], [shared[-1] + 1 + i for i in range(12)])

    def add_bag(index):
        return amend(f"{index:06}", ["BAG late 20 70x45x28"])[2]

    with ThreadPoolExecutor(KIOSKS) as pool:
        added = timed("1,000 amendments", lambda: sum(pool.map(add_bag, range(1000)), []))
    assert sorted(added) == [issued[-1] + 1 + i for i in range(1000)]

with running_server():
    ask_for_tags(JOINED, "OK checked_in", kept + issued)
    reprint_all(JOINED[0])
    for number in voided:
        Kiosk().send(f"REPRINT {number} Lee", "ERR not_found")
    removals = [f"REMOVE b{index}" for index in range(24)]
    assert timed("canceling it", lambda: amend(JOINED[-1], removals)) == [kept + issued, [], []]
    for reference in JOINED:
        Kiosk().send(f"AMEND {reference} Lee", "ERR not_checked_in")

    with ThreadPoolExecutor(KIOSKS) as pool:
        timed("3,000 outcomes", lambda: list(pool.map(settle_all, [f"{i:06}" for i in range(1000)])))
