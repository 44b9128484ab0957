#!/usr/bin/env python3
"""Plans thirty years for a very large operator, and checks that the money adds up.

Cash is always short and every resident has a hardship, which is the most work for the forecast.
"""
import json
import os
import random
import subprocess
import sys
import time
from decimal import Decimal

size = int(sys.argv[1]) if len(sys.argv) > 1 else 5000
rng = random.Random(1)


def date(month):
    return f"{2027 + month // 12}-{month % 12 + 1:02}-{rng.randint(1, 28):02}"


records = {name: [] for name in ["contracts", "departures", "resales", "hardships"]}
for number in range(size):
    contract = f"C{number}"
    left = rng.randrange(360)
    terms = {
        "id": contract,
        "resident": f"Resident {number}",
        "home": f"Home {number}",
        "moved_in": "2020-01-01",
        "entry_payment": 300_000,
        "funding": rng.choice(["queue", "own_home"]),
    }
    if number % 2:
        terms["guarantee"] = {"months_after_leaving": rng.randint(18, 120)}
    records["contracts"].append(terms)
    records["departures"].append({"contract": contract, "date": date(left)})
    resold = date(left + rng.randint(1, 24))
    records["resales"].append({"contract": contract, "date": resold, "proceeds": 200_000})
    records["hardships"].append(
        {"contract": contract, "date": date(left), "amount": 150_000, "reason": "care"}
    )


def check_plan(name, **options):
    started = time.monotonic()
    printed = subprocess.run(
        [os.environ["PROGRAM"], "--json"],
        input=json.dumps({"month": "2027-01", **options, **records}).encode(),
        stdout=subprocess.PIPE,
        check=True,
    ).stdout
    print(f"{size} residents with {name} took {time.monotonic() - started:.1f} s")

    plan = json.loads(printed, parse_float=Decimal)
    paid = sum(payment["amount"] for month in plan["months"] for payment in month["payments"])
    assert len(plan["standings"]) == size
    assert paid + plan["months"][-1]["cash_left"] == 200_000 * size
    assert paid + sum(standing["unfunded"] for standing in plan["standings"]) == 300_000 * size
    return plan


check_plan("firm sales")

for resale in records["resales"]:
    resale["expected"] = True
plan = check_plan("expected sales", delay_months=6)
assert sum(month.get("expected", 0) for month in plan["months"]) == 200_000 * size
assert all("if_late" in standing for standing in plan["standings"])

plan = check_plan("a smallest payment", delay_months=6, smallest_payment=120_000)
owed = {standing["contract"]: standing["owed"] for standing in plan["standings"]}
for payment in (payment for month in plan["months"] for payment in month["payments"]):
    owed[payment["contract"]] -= payment["amount"]
    if payment["basis"] == "queue":
        assert payment["amount"] >= 120_000 or owed[payment["contract"]] == 0
