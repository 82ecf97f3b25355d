#!/usr/bin/env python3
"""Runs a large round through the built server, which is killed before the round closes.

Every boat makes as many offers as it may, each at a different price. Then most boats land a catch,
and the others' owners are disabled. The result is compared with one that's worked out here.
Set BOATS to try a larger fleet.
"""
import json
import os
import random
import re
import subprocess
import time
import urllib.request
import uuid
from datetime import datetime, timedelta, timezone

BOATS = int(os.environ.get("BOATS", 40))
URL = os.environ["URL"]
PASSWORD = "a-long-test-password"
SETTINGS = {"ADMIN_EMAIL": "admin@example.com", "ADMIN_PASSWORD": PASSWORD, "SMTP": "log"}


def wait_for(find):
    for _ in range(600):
        try:
            if found := find():
                return found
        except OSError:
            pass
        time.sleep(0.05)
    raise TimeoutError("the server took too long")


def start_server():
    log = open("server.log", "a")
    server = subprocess.Popen(os.environ["PROGRAM"], env=os.environ | SETTINGS, stdout=log, stderr=log)
    wait_for(lambda: urllib.request.urlopen(f"{URL}/healthz"))
    return server


class Person:
    def __init__(self):
        self.cookie = ""

    def call(self, export, **arguments):
        headers = {
            "Content-Type": "application/json",
            "Cookie": self.cookie,
            "Idempotency-Key": str(uuid.uuid4()),
            "Origin": URL,
        }
        request = urllib.request.Request(f"{URL}/_calls/{export}", json.dumps(arguments).encode(), headers)
        with urllib.request.urlopen(request, timeout=60) as reply:
            self.cookie = reply.headers.get("Set-Cookie", self.cookie).split(";")[0]
            return json.loads(reply.read() or "null")


def mailed_codes():
    return re.findall(r"/reset#([\w.-]+)", open("server.log").read())


def add_owner(office, number):
    """Invites an owner, registers their boat, and gives it 100,000 kg."""
    email, owner = f"owner{number}@example.com", Person()
    office.call("people/invite", name=f"Owner {number}", email=email, role="owner")
    owner.call("reset/set_password", code=wait_for(lambda: mailed_codes()[number:])[0], password=PASSWORD)
    owner.call("account/sign_in", email=email, password=PASSWORD)
    owner_id = office.call("fleet/newcomers")[0]["id"]
    office.call("fleet/register", owner_id=owner_id, details={"name": "Tern", "registration": f"PD {number}"})
    entry = {"species_id": 1, "direction": "add", "kilograms": 100_000, "reason": "Allowance"}
    office.call("quota/adjust", owner_id=owner_id, entry=entry)
    return owner


def expected_result(offers):
    """Returns the price in pence, and the weight that it trades."""
    def weight(price):
        supply = sum(kg for side, kg, limit in offers if side == "lease_out" and limit <= price)
        demand = sum(kg for side, kg, limit in offers if side == "take_on" and limit >= price)
        return min(supply, demand)

    price = max(sorted(limit for _, _, limit in offers), key=weight)
    return price, weight(price)


def make_offers(office):
    office.call("species/add", name="Cod")
    owners = [add_owner(office, number) for number in range(BOATS)]
    closes_at = datetime.now(timezone.utc) + timedelta(hours=1)
    office.call("rounds/open", species_id=1, closes_at=closes_at.isoformat(timespec="seconds"))

    dice, offers = random.Random(1), []
    for i, pence in enumerate(dice.sample(range(1, 100_000), BOATS * 10)):
        side, kilograms = ["lease_out", "take_on"][i % BOATS % 2], dice.randint(1, 10_000)
        terms = {"side": side, "kilograms": kilograms, "limit": pence / 100}
        owners[i % BOATS].call("offers/make", round=1, terms=terms)
        offers.append((side, kilograms, pence))
    return offers


def land_and_disable(office, offers):
    """Returns the offers as they should stand at closing, and the kilograms that were landed."""
    stood, landed = [], 0
    for row in office.call("fleet/list", chosen=1)["rows"]:
        boat = row["boat"]
        number = int(boat["details"]["registration"].removeprefix("PD "))
        if number % 5 == 0:
            office.call("people/set_disabled", id=boat["owner_id"], is_disabled=True)
            continue

        entry = {"species_id": 1, "direction": "deduct", "kilograms": 80_000, "reason": "Landed"}
        office.call("quota/adjust", owner_id=boat["owner_id"], entry=entry)
        landed, left = landed + 80_000, 20_000
        for side, kilograms, pence in sorted(offers[number::BOATS], key=lambda offer: offer[2]):
            if side == "lease_out":
                kilograms = min(kilograms, left)
                left -= kilograms
            if kilograms > 0:
                stood.append((side, kilograms, pence))
    return stood, landed


def close_and_check(office, stood, landed):
    seen, began = office.call("market/round", number=1), time.monotonic()
    office.call("rounds/close", seen=seen)
    print(f"Settled {BOATS * 10} offers, of which {len(stood)} stood, in {time.monotonic() - began:.2f} s.")

    [result] = Person().call("market/past_rounds")
    assert (round(result["price"] * 100), result["kilograms"]) == expected_result(stood), result
    assert sum(row["held"] for row in office.call("fleet/list", chosen=1)["rows"]) == BOATS * 100_000 - landed


server = start_server()
try:
    office = Person()
    office.call("account/sign_in", email="admin@example.com", password=PASSWORD)
    stood, landed = land_and_disable(office, make_offers(office))
    server.kill()
    server.wait()
    server = start_server()
    close_and_check(office, stood, landed)
finally:
    server.kill()
