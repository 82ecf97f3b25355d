#!/usr/bin/env python3
"""Runs a large round through the built server, which is killed before the round closes.

Every boat makes as many offers as it may, each at a different price. Then most have quota deducted,
and the others' owners are disabled. The result is compared with one that's worked out here.
Set BOATS to try a larger fleet.
"""
import os
import random
import time
from datetime import datetime, timedelta, timezone

from helpers import PASSWORD, Person, add_owner, start_server

BOATS = int(os.environ.get("BOATS", 40))


def expected_result(offers):
    """Returns the price in pence, and the weight that it trades."""
    def weight(price):
        supply = sum(kg for side, kg, limit in offers if side == "lease_out" and limit <= price)
        demand = sum(kg for side, kg, limit in offers if side == "take_on" and limit >= price)
        return min(supply, demand)

    price = max(sorted(limit for _, _, limit in offers), key=weight)
    return price, weight(price)


def make_offers(office):
    office.call("species/add", name="Cod")
    owners = [add_owner(office, number) for number in range(BOATS)]
    closes_at = datetime.now(timezone.utc) + timedelta(hours=1)
    office.call("rounds/open", species_id=1, closes_at=closes_at.isoformat(timespec="seconds"))

    dice, offers = random.Random(1), []
    for i, pence in enumerate(dice.sample(range(1, 100_000), BOATS * 10)):
        side, kilograms = ["lease_out", "take_on"][i % BOATS % 2], dice.randint(1, 10_000)
        terms = {"side": side, "kilograms": kilograms, "limit": pence / 100}
        owners[i % BOATS].call("offers/make", round=1, terms=terms)
        offers.append((side, kilograms, pence))
    return offers


def deduct_and_disable(office, offers):
    """Returns the offers as they should stand at closing, and the kilograms that were deducted."""
    stood, deducted = [], 0
    for row in office.call("fleet/list", chosen=1)["rows"]:
        boat = row["boat"]
        number = int(boat["details"]["registration"].removeprefix("PD "))
        if number % 5 == 0:
            office.call("people/set_disabled", id=boat["owner_id"], is_disabled=True)
            continue

        entry = {"species_id": 1, "direction": "deduct", "kilograms": 80_000, "reason": "Penalty"}
        office.call("quota/adjust", owner_id=boat["owner_id"], entry=entry)
        deducted, left = deducted + 80_000, 20_000
        for side, kilograms, pence in sorted(offers[number::BOATS], key=lambda offer: offer[2]):
            if side == "lease_out":
                kilograms = min(kilograms, left)
                left -= kilograms
            if kilograms > 0:
                stood.append((side, kilograms, pence))
    return stood, deducted


def close_and_check(office, stood, deducted):
    seen, began = office.call("market/round", number=1), time.monotonic()
    office.call("rounds/close", seen=seen)
    print(f"Settled {BOATS * 10} offers, of which {len(stood)} stood, in {time.monotonic() - began:.2f} s.")

    [result] = Person().call("market/past_rounds")
    assert (round(result["price"] * 100), result["kilograms"]) == expected_result(stood), result
    assert sum(row["held"] for row in office.call("fleet/list", chosen=1)["rows"]) == BOATS * 100_000 - deducted


server = start_server()
try:
    office = Person()
    office.call("account/sign_in", email="admin@example.com", password=PASSWORD)
    stood, deducted = deduct_and_disable(office, make_offers(office))
    server.kill()
    server.wait()
    server = start_server()
    close_and_check(office, stood, deducted)
finally:
    server.kill()
