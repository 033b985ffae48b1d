#!/usr/bin/env python3
"""Runs the built server on real sockets, with a large day, the largest party and many kiosks."""
import json
import time
from concurrent.futures import ThreadPoolExecutor
from contextlib import contextmanager
from decimal import Decimal

from kiosk import SAFE_ANSWERS, Kiosk, running_server

SOLO_BOOKINGS = 50_000
KIOSKS = 100
JOINED = [f"{i:06}" for i in range(SOLO_BOOKINGS - 12, SOLO_BOOKINGS)]


def write_bookings(canceled):
    def travelers(fares):
        return [{"given_name": "G" * 100, "surname": "Lee", "fare": fare, "child": True} for fare in fares]

    flights = [
        {"number": f"KA{i}", "from": f"AA{i}", "to": f"AA{i + 1}", "max_kg": 45, "max_cm": 300, "customs": True}
        for i in range(8)
    ]
    route = [flight["number"] for flight in flights]
    parties = {f"{i:06}": ["standard"] for i in range(SOLO_BOOKINGS)}
    parties["LARGE1"] = ["basic", "standard", "plus", "business"] * 3
    parties["LARGE2"] = ["basic"] * 12
    bookings = [
        {"reference": reference, "flights": route, "travelers": travelers(fares)}
        for reference, fares in parties.items()
        if reference != canceled
    ]
    with open("bookings.json", "w") as file:
        json.dump({"date": "2027-03-01", "flights": flights, "bookings": bookings}, file)


def receipt(name, reference):
    """Returns a receipt of the greatest length."""
    return f"{name}-{reference.lower()}".rjust(40, "0")


def begin(reference, joined=(), command="PARTY"):
    kiosk = Kiosk()
    kiosk.expect(f"{command} {reference} Lee")
    for other in joined:
        kiosk.expect(f"JOIN {other} Lee")
    for answer in SAFE_ANSWERS:
        kiosk.expect(answer)
    return kiosk


def check_in(reference, weights, joined=()):
    """Returns the tags' numbers."""
    kiosk = begin(reference, joined)
    for index, weight in enumerate(weights):
        kiosk.expect(f"BAG b{index} {weight} 70x45x28")
    kiosk.expect("QUOTE")
    tags = kiosk.expect(f"ACCEPT 1 {receipt('first', reference)}")[:-1]
    assert len(tags) == len(weights), tags
    return [int(tag.split()[1]) for tag in tags]


def amend(reference, requests):
    """Returns the numbers of the voided, the kept and the new tags."""
    kiosk = begin(reference, command="AMEND")
    for request in requests + ["QUOTE"]:
        kiosk.expect(request)
    lines = [line.split() for line in kiosk.expect(f"ACCEPT 1 {receipt('amend', reference)}", "OK amended")]
    return [[int(line[1]) for line in lines if line[0] == word] for word in ["VOID", "KEEP", "TAG"]]


def fields(reply, word):
    """Returns the name=value fields of each line that begins with this word."""
    lines = [line.split() for line in reply if line.startswith(word)]
    return [dict(field.split("=") for field in line if "=" in field) for line in lines]


def follow_advice(reference, weights):
    """Repacks as told, from bags of which some are over the limit, and gets the promised fee."""
    kiosk = begin(reference)
    bags = {f"b{index}": weight for index, weight in enumerate(weights)}

    def quote(status):
        for label, weight in bags.items():
            kiosk.expect(f"BAG {label} {weight} 70x45x28")
        return kiosk.expect("QUOTE", status)

    advice = quote("ERR over_limit")
    for shift in fields(advice, "SHIFT"):
        bags[shift["from"]] -= Decimal(shift["kg"])
        bags[shift["to"]] += Decimal(shift["kg"])

    reply = quote("OK")
    promised = int(fields(advice, "REPACKED")[0]["fee"])
    charges = [int(line[name]) for line in fields(reply, "ASSIGN") for name in ["extra", "overweight", "oversize"]]
    assert int(fields(reply, "OK")[0]["fee"]) == sum(charges) == promised, (advice, reply)
    assert not fields(reply, "SHIFT"), reply


def ask_for_tags(references, status, numbers):
    """Sends PARTY for each booking, on a line of nearly the greatest length."""
    kiosk = Kiosk()
    for reference in references:
        reply = kiosk.expect(f"PARTY {reference} Lee" + "\u0301\u0323" * 123, status)
        assert [int(tag.split()[1]) for tag in reply[:-1]] == numbers, reply


def reprint_all(reference):
    """Sends REPRINT for each of the booking's tags, on a line of nearly the greatest length."""
    kiosk = Kiosk()
    for tag in kiosk.expect(f"PARTY {reference} Lee", "OK checked_in")[:-1]:
        reply = kiosk.expect(f"REPRINT {tag.split()[1]} Lee" + "\u0301\u0323" * 122)
        assert reply == [tag, "OK reprinted"], reply


def settle_all(reference):
    """Asks about a party's check-in, its amendment, and an ACCEPT that never came."""
    kiosk = Kiosk()
    kiosk.expect(f"OUTCOME {receipt('first', reference)}", "OK saved fee=155 due=155 refund=0")
    kiosk.expect(f"OUTCOME {receipt('amend', reference)}", "OK saved fee=265 due=110 refund=0")
    kiosk.expect(f"OUTCOME {receipt('lost', reference)}", "OK not_saved")


def timed(what, work):
    began = time.monotonic()
    result = work()
    print(f"{what}: {time.monotonic() - began:.2f} s")
    return result


@contextmanager
def large_day(canceled=None):
    """Serves every booking but the canceled one, and has to shut down cleanly."""
    write_bookings(canceled)
    began = time.monotonic()
    with running_server("bookings.json") as server:
        print(f"starting: {time.monotonic() - began:.2f} s")
        yield
        server.terminate()
        assert server.wait(10) == 0


with large_day():
    tenths = [Decimal(31 + i * 173 % 470) / 10 for i in range(24)]
    timed("repacking 24 bags", lambda: follow_advice("LARGE1", tenths))

    # Light bags fit under the most choices of caps, so they're the most work to repack.
    numbers = timed("24 mixed bags", lambda: check_in("LARGE1", [3 + i * 7 % 40 for i in range(24)]))
    numbers += timed("24 light bags", lambda: check_in("LARGE2", [5] * 23 + [33]))

    def solo(index):
        return check_in(f"{index:06}", [20, 25, 9])

    with ThreadPoolExecutor(KIOSKS) as pool:
        numbers += timed("1,000 parties", lambda: sum(pool.map(solo, range(1000)), []))
    assert sorted(numbers) == list(range(1, 48 + 3000 + 1))

    shared = timed("12 joined bookings", lambda: check_in(JOINED[0], [20] * 24, JOINED[1:]))

with large_day():
    timed("repeating their tags", lambda: ask_for_tags(JOINED, "OK checked_in", shared))
    timed("reprinting their tags", lambda: reprint_all(JOINED[0]))
    with ThreadPoolExecutor(KIOSKS) as pool:
        timed("3,000 reprints", lambda: list(pool.map(reprint_all, [f"{i:06}" for i in range(1000)])))

with large_day(canceled=JOINED[-1]):
    timed("withholding their tags", lambda: ask_for_tags(JOINED[:-1], "ERR flights_changed", []))
    Kiosk().expect(f"AMEND {JOINED[0]} Lee", "ERR flights_changed")
    Kiosk().expect(f"REPRINT {shared[-1]} Lee", "ERR flights_changed")

with large_day():
    readings = [f"BAG b{index} 21 70x45x28" for index in range(12)]
    voided, kept, issued = timed("amending their check-in", lambda: amend(JOINED[5], readings))
    assert (voided, kept, issued) == (shared[:12], shared[12:], [shared[-1] + 1 + i for i in range(12)])

    def add_bag(index):
        return amend(f"{index:06}", ["BAG late 20 70x45x28"])[2]

    with ThreadPoolExecutor(KIOSKS) as pool:
        added = timed("1,000 amendments", lambda: sum(pool.map(add_bag, range(1000)), []))
    assert sorted(added) == [issued[-1] + 1 + i for i in range(1000)]

with large_day():
    ask_for_tags(JOINED, "OK checked_in", kept + issued)
    reprint_all(JOINED[0])
    for number in voided:
        Kiosk().expect(f"REPRINT {number} Lee", "ERR not_found")
    removals = [f"REMOVE b{index}" for index in range(24)]
    assert timed("canceling it", lambda: amend(JOINED[-1], removals)) == [kept + issued, [], []]
    for reference in JOINED:
        Kiosk().expect(f"AMEND {reference} Lee", "ERR not_checked_in")

    with ThreadPoolExecutor(KIOSKS) as pool:
        timed("3,000 outcomes", lambda: list(pool.map(settle_all, [f"{i:06}" for i in range(1000)])))
