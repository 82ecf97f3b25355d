#!/usr/bin/env python3
"""Sends the largest files of landings that are allowed to the built server, reminds the boats that
then owe, and ends the year.

The server is killed after the files. What each boat has landed, holds and owes is compared with
what's worked out here. Set BOATS to try a larger fleet, and FILES for a longer year.
"""
import os
import random
import re
import time
import urllib.error
from datetime import datetime, timedelta, timezone

from helpers import PASSWORD, Person, add_owner, start_server, wait_for

BOATS = int(os.environ.get("BOATS", 20))
FILES = int(os.environ.get("FILES", 2))
ROWS, MAX_BYTES, ALLOWANCE = 5_000, 10_000_000, 100_000
HEADINGS = "\ufeffNote,Date,Registration,Species,Kilograms\r\n"


def timed(what, work):
    began = time.monotonic()
    result = work()
    print(f"{what}: {time.monotonic() - began:.2f} s")
    return result


def upload(office, rows, filler=b",,,,\r\n"):
    """Sends these rows, followed by as much filler as fits."""
    file = (HEADINGS + "".join(f"{row}\r\n" for row in rows)).encode()
    file += filler * ((MAX_BYTES - len(file)) // len(filler))
    body = (
        b'--edge\r\nContent-Disposition: form-data; name="arguments"\r\n\r\n{"file": 1}\r\n'
        b'--edge\r\nContent-Disposition: form-data; name="file"; filename="week.csv"\r\n\r\n'
        + file + b"\r\n--edge--\r\n"
    )
    return office.post("upload/send", "multipart/form-data; boundary=edge", body)


def send_files(office):
    """Returns the kilograms that each boat has landed. Those with low numbers land the most."""
    dice, landed = random.Random(1), [0] * BOATS
    for week in range(FILES):
        rows = []
        for i in range(ROWS):
            boat, kilograms = min(dice.randrange(BOATS), dice.randrange(BOATS)), dice.randint(1, 400)
            note = f"{week}/{i}".ljust(40, "\U0001f41f")
            rows.append(f"{note},2027-01-04,pd-{boat},COD,{kilograms}")
            landed[boat] += kilograms
        told = timed("A new file", lambda: upload(office, rows))
        assert told == {"recorded": [ROWS, 0]}, told

    told = timed("The same file", lambda: upload(office, rows, filler=b"\n"))
    assert told == {"recorded": [0, ROWS]}, told
    day_first = [row.replace("2027-01-04", "04/01/2027") for row in rows]
    told = timed("The same with the day first", lambda: upload(office, day_first))
    assert told == {"recorded": [0, ROWS]}, told
    told = timed("A file of clashes", lambda: upload(office, [f"{row}0" for row in rows]))
    assert [problem["line"] for problem in told["refused"]] == list(range(2, ROWS + 2))
    return landed


def overfish(office, landed):
    """Leaves every other boat owing, however large the fleet is."""
    boats = range(0, BOATS, 2)
    upload(office, [f"over {boat},04/01/2027,PD {boat},Cod,{ALLOWANCE + 1}" for boat in boats])
    for boat in boats:
        landed[boat] += ALLOWANCE + 1


def send_damaged_files(office):
    for filler in [b",", b'"', b"x"]:
        told = timed(f"A row of {filler}", lambda: upload(office, [], filler))
        assert [problem["line"] for problem in told["refused"]] == [2], told
    try:
        upload(office, [], b"x\n")
        assert False, "that has too many rows"
    except urllib.error.HTTPError as refusal:
        assert refusal.code == 400 and b"5,000 rows" in refusal.read()


def check_fleet(office, landed, balances):
    rows = timed("The Fleet list", lambda: office.call("fleet/list", chosen=1))["rows"]
    shown = {row["boat"]["details"]["registration"]: (row["landed"], row["held"], row["owed"]) for row in rows}
    assert shown == {f"PD {i}": (landed[i], max(left, 0), max(-left, 0)) for i, left in enumerate(balances)}


def remind(office, balances):
    closes_at = datetime.now(timezone.utc) + timedelta(hours=1)
    office.call("rounds/open", species_id=1, closes_at=closes_at.isoformat(timespec="seconds"))
    owed = sorted(f"{-left:,}" for left in balances if left < 0)
    timed(f"Reminding {len(owed)} boats", lambda: office.call("reminders/send", number=1))
    assert office.call("reminders/sent", number=1)["boats"] == len(owed)

    def mailed():
        return sorted(re.findall(r"Your boat owes ([\d,]+) kg of Cod", open("server.log").read()))

    timed("Mailing them", lambda: wait_for(lambda: mailed() == owed))
    office.call("rounds/close", seen=office.call("market/round", number=1))


server = start_server()
try:
    office = Person()
    office.call("account/sign_in", email="admin@example.com", password=PASSWORD)
    office.call("species/add", name="Cod")
    owners = [add_owner(office, number) for number in range(BOATS)]
    landed = send_files(office)
    overfish(office, landed)
    send_damaged_files(office)
    server.kill()
    server.wait()
    server = timed("Restarting", start_server)

    balances = [ALLOWANCE - kilograms for kilograms in landed]
    check_fleet(office, landed, balances)
    lines = timed("A statement", lambda: owners[0].call("quota/mine"))["lines"]
    assert lines[0]["balance"] == sum(line["change"] for line in lines) == balances[0]
    remind(office, balances)

    figures, lapsing = office.call("years/figures", species_id=1), [left for left in balances if left > 0]
    assert (figures["boats"], figures["kilograms"]) == (len(lapsing), sum(lapsing)), figures
    timed("Ending the year", lambda: office.call("years/end", seen=figures))
    check_fleet(office, [0] * BOATS, [min(left, 0) for left in balances])
finally:
    server.kill()
