#!/usr/bin/env python3
"""Plans thirty years for a very large operator, and checks that the money adds up.

Cash is always short and every resident has a hardship, which is the most work for the forecast.
"""
import json
import os
import random
import subprocess
import sys
import time
from decimal import Decimal

size = int(sys.argv[1]) if len(sys.argv) > 1 else 5000
rng = random.Random(1)


def date(month):
    return f"{2027 + month // 12}-{month % 12 + 1:02}-{rng.randint(1, 28):02}"


records = {name: [] for name in ["contracts", "departures", "resales", "hardships"]}
for number in range(size):
    contract = f"C{number}"
    left = rng.randrange(360)
    terms = {
        "id": contract,
        "resident": f"Resident {number}",
        "home": f"Home {number}",
        "moved_in": "2020-01-01",
        "entry_payment": 300_000,
        "funding": rng.choice(["queue", "own_home"]),
    }
    if number % 2:
        terms["guarantee"] = {"months_after_leaving": rng.randint(18, 120)}
    records["contracts"].append(terms)
    records["departures"].append({"contract": contract, "date": date(left)})
    resold = date(left + rng.randint(1, 24))
    records["resales"].append({"contract": contract, "date": resold, "proceeds": 200_000})
    records["hardships"].append(
        {"contract": contract, "date": date(left), "amount": 150_000, "reason": "care"}
    )


def plan_of(name, **village):
    started = time.monotonic()
    printed = subprocess.run(
        [os.environ["PROGRAM"], "--json"],
        input=json.dumps({"month": "2027-01", **village}).encode(),
        stdout=subprocess.PIPE,
        check=True,
    ).stdout
    print(f"{size} residents with {name} took {time.monotonic() - started:.1f} s")
    return json.loads(printed, parse_float=Decimal)


def check_plan(name, **options):
    plan = plan_of(name, **options, **records)
    paid = sum(payment["amount"] for month in plan["months"] for payment in month["payments"])
    assert len(plan["standings"]) == size
    assert paid + plan["months"][-1]["cash_left"] == 200_000 * size
    assert paid + sum(standing["unfunded"] for standing in plan["standings"]) == 300_000 * size
    return plan


check_plan("firm sales")

for resale in records["resales"]:
    resale["expected"] = True
plan = check_plan("expected sales", delay_months=6)
assert sum(month.get("expected", 0) for month in plan["months"]) == 200_000 * size
assert all("if_late" in standing for standing in plan["standings"])

plan = check_plan("a smallest payment", delay_months=6, smallest_payment=120_000)
owed = {standing["contract"]: standing["owed"] for standing in plan["standings"]}
for payment in (payment for month in plan["months"] for payment in month["payments"]):
    owed[payment["contract"]] -= payment["amount"]
    if payment["basis"] == "queue":
        assert payment["amount"] >= 120_000 or owed[payment["contract"]] == 0

# The cash stays too little for someone who's overdue, and distant dates stop every small advance.
# Each tied resident is owed the last dollar of their share, as after a lowered fee.
stalled = {name: [] for name in ["contracts", "departures", "resales", "hardships", "payments"]}
stalled["cash"] = [{"date": date(month), "amount": size // 25} for month in range(360)]
for number, terms in enumerate(records["contracts"]):
    record = {"contract": terms["id"], "date": "2026-06-01"}
    funding = "own_home" if number % 2 else "queue"
    guarantee = {"date": "2057-06-30" if number % 4 else "2026-12-01"}
    stalled["contracts"].append({**terms, "funding": funding, "guarantee": guarantee})
    stalled["departures"].append(record)
    stalled["hardships"].append({**record, "amount": 1, "reason": "care"})
    if funding == "own_home":
        stalled["resales"].append({**record, "proceeds": 100_001})
        stalled["payments"].append({**record, "amount": 100_000, "basis": "own_home"})

plan = plan_of("stalled cash", smallest_payment=100_000, **stalled)
payments = [payment for month in plan["months"] for payment in month["payments"]]
assert sum(one["amount"] for one in payments if one["basis"] == "own_home") == size // 2
assert all(one["basis"] in ["own_home", "guarantee"] for one in payments)
