#!/usr/bin/env python3
"""Settles lost replies on the built server, with real sockets and a disk that strace slows or breaks.

A scene can't do this: its slow disk holds up every kiosk, and its failing one can still truncate.
"""
import os
import shutil
import subprocess
import time
from contextlib import contextmanager
from pathlib import Path

from kiosk import SAFE_ANSWERS, Kiosk, running_server

BOOKINGS = Path(__file__).resolve().parent.parent / "sample" / "bookings.json"
TOM = "P3LD9W de Groot"
NOT_SAVED = "OK not_saved"

SLOW = ["fsync,fdatasync:delay_enter=300ms"]
READ_ONLY = ["fsync,fdatasync:error=EIO:delay_enter=300ms", "ftruncate:error=EROFS"]


def quoted(command, change):
    """Returns a kiosk where Tom has quote 1, after this change to his bags."""
    kiosk = Kiosk()
    for request in [f"{command} {TOM}", *SAFE_ANSWERS, change, "QUOTE"]:
        kiosk.expect(request)
    return kiosk


def ask(receipt):
    kiosk = Kiosk()
    return kiosk.send(f"OUTCOME {receipt}")[-1], kiosk.send(f"PARTY {TOM}")[-1]


def ask_until_sure(receipt):
    deadline = time.monotonic() + 20
    while (answers := ask(receipt))[0].startswith("ERR down"):
        assert time.monotonic() < deadline, "the server hasn't recovered"
        time.sleep(0.1)
    return answers


def skip(reason):
    Path(os.environ["SKIP_FILE"]).write_text(reason)
    raise SystemExit(0)


@contextmanager
def disk_faults(server, faults):
    if not shutil.which("strace"):
        skip("the disk faults need strace")
    command = ["strace", "-f", "-o", os.devnull, "-p", str(server.pid)] + [f"--inject={fault}" for fault in faults]
    with subprocess.Popen(command, stderr=subprocess.PIPE, text=True) as tracer:
        try:
            if "attached" not in (message := tracer.stderr.readline()):
                skip(message)
            yield
        finally:
            tracer.kill()


def hang_up_on_accepts(tries):
    """Checks Tom in, adds a bag and takes both off, over and over. Returns each receipt's outcome."""
    # The visit, its change, the amounts if it's saved, and what PARTY then gives.
    steps = [
        ("PARTY", "BAG a 25 70x45x28", "fee=45 due=45 refund=0", "OK checked_in fee=45"),
        ("AMEND", "BAG b 15 70x45x28", "fee=85 due=40 refund=0", "OK checked_in fee=85"),
        ("AMEND", "REMOVE b", "fee=45 due=0 refund=40", "OK checked_in fee=45"),
        ("AMEND", "REMOVE a", "fee=0 due=0 refund=45", "OK party"),
    ]
    outcomes, saves, shown = {}, 0, "OK party"
    for index in range(tries):
        command, change, amounts, shown_if_saved = steps[saves % len(steps)]
        kiosk = quoted(command, change)
        kiosk.post(f"ACCEPT 1 r{index}")
        kiosk.hang_up()
        answers = ask(f"r{index}")
        assert answers in [(f"OK saved {amounts}", shown_if_saved), (NOT_SAVED, shown)], answers
        outcomes[f"r{index}"], shown = answers
        saves += answers[0] != NOT_SAVED

    print(f"{saves} of {tries} were saved")
    return outcomes, shown


def check_unchanged(outcomes, shown):
    for receipt, outcome in outcomes.items():
        assert ask(receipt) == (outcome, shown), receipt


def cancel_on_a_failing_disk(data, heals):
    with running_server(BOOKINGS, data) as server:
        assert quoted("PARTY", "BAG a 25 70x45x28").send("ACCEPT 1")[-1] == "OK accepted fee=45"
        kiosk = quoted("AMEND", "REMOVE a")
        with disk_faults(server, READ_ONLY):
            kiosk.post("ACCEPT 1 r1")
            time.sleep(0.1)  # So this is asked while the sync that will fail is under way.
            assert ask("r1")[0].startswith("ERR down")
            assert kiosk.read()[-1].startswith("ERR down")
            kiosk.expect("OUTCOME r1", "ERR down")
            if not heals:
                server.kill()

        earlier = ask_until_sure("r1") if heals else None

    with running_server(BOOKINGS, data):
        answers = ask("r1")
        assert answers in [("OK saved fee=0 due=0 refund=45", "OK party"), (NOT_SAVED, "OK checked_in fee=45")], answers
        assert not heals or answers == earlier, (earlier, answers)


with running_server(BOOKINGS, "fast"):
    told = hang_up_on_accepts(300)
    check_unchanged(*told)
with running_server(BOOKINGS, "fast"):
    check_unchanged(*told)

with running_server(BOOKINGS, "slow") as server, disk_faults(server, SLOW):
    told = hang_up_on_accepts(8)
    check_unchanged(*told)
with running_server(BOOKINGS, "slow"):
    check_unchanged(*told)

cancel_on_a_failing_disk("killed", heals=False)
cancel_on_a_failing_disk("healed", heals=True)
