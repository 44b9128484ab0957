#!/usr/bin/env python3
"""Plans thirty years for two very large villages, and checks where their money goes.

The busy village is the most work for the forecast of what can be spared, and is planned in three
ways. The stalled one is the most work for deciding whose date stops a payment. An argument sets the
number of residents.
"""
import json
import os
import random
import subprocess
import sys
import time
from decimal import Decimal

size = int(sys.argv[1]) if len(sys.argv) > 1 else 5000
rng = random.Random(1)


def date(month):
    return f"{2027 + month // 12}-{month % 12 + 1:02}-{rng.randint(1, 28):02}"


def contract(number, funding):
    return {
        "id": f"C{number}",
        "resident": f"Resident {number}",
        "home": f"Home {number}",
        "moved_in": "2020-01-01",
        "entry_payment": 300_000,
        "funding": funding,
    }


def busy_village():
    """Residents keep leaving, each with a hardship, and every home sells for too little."""
    records = {name: [] for name in ["contracts", "departures", "resales", "hardships"]}
    for number in range(size):
        left = rng.randrange(360)
        terms = contract(number, rng.choice(["queue", "own_home"]))
        if number % 2:
            terms["guarantee"] = {"months_after_leaving": rng.randint(18, 120)}
        record = {"contract": terms["id"]}
        records["contracts"].append(terms)
        records["departures"].append({**record, "date": date(left)})
        resold = date(left + rng.randint(1, 24))
        records["resales"].append({**record, "date": resold, "proceeds": 200_000})
        records["hardships"].append(
            {**record, "date": date(left), "amount": 150_000, "reason": "care"}
        )
    return records


def stalled_village():
    """The cash stays too little for someone who's overdue, and distant dates stop every advance.

    Each tied resident is owed the last dollar of their share, as after a lowered fee.
    """
    records = {name: [] for name in ["contracts", "departures", "resales", "hardships", "payments"]}
    records["cash"] = [{"date": date(month), "amount": size // 25} for month in range(360)]
    for number in range(size):
        terms = contract(number, "own_home" if number % 2 else "queue")
        terms["guarantee"] = {"date": "2057-06-30" if number % 4 else "2026-12-01"}
        record = {"contract": terms["id"], "date": "2026-06-01"}
        records["contracts"].append(terms)
        records["departures"].append(record)
        records["hardships"].append({**record, "amount": 1, "reason": "care"})
        if terms["funding"] == "own_home":
            records["resales"].append({**record, "proceeds": 100_001})
            records["payments"].append({**record, "amount": 100_000, "basis": "own_home"})
    return records


def plan_of(name, records, **options):
    started = time.monotonic()
    printed = subprocess.run(
        [os.environ["PROGRAM"], "--json"],
        input=json.dumps({"month": "2027-01", **options, **records}).encode(),
        stdout=subprocess.PIPE,
        check=True,
    ).stdout
    print(f"{size} residents with {name} took {time.monotonic() - started:.1f} s")
    return json.loads(printed, parse_float=Decimal)


def payments_in(plan):
    return [payment for month in plan["months"] for payment in month["payments"]]


def check_busy_totals(plan):
    paid = sum(payment["amount"] for payment in payments_in(plan))
    assert len(plan["standings"]) == size
    assert paid + plan["months"][-1]["cash_left"] == 200_000 * size
    assert paid + sum(standing["unfunded"] for standing in plan["standings"]) == 300_000 * size


def check_busy_village():
    records = busy_village()
    check_busy_totals(plan_of("firm sales", records))

    for resale in records["resales"]:
        resale["expected"] = True
    plan = plan_of("expected sales", records, delay_months=6)
    check_busy_totals(plan)
    assert sum(month.get("expected", 0) for month in plan["months"]) == 200_000 * size
    assert all("if_late" in standing for standing in plan["standings"])

    plan = plan_of("a smallest payment", records, delay_months=6, smallest_payment=120_000)
    check_busy_totals(plan)
    owed = {standing["contract"]: standing["owed"] for standing in plan["standings"]}
    for payment in payments_in(plan):
        owed[payment["contract"]] -= payment["amount"]
        if payment["basis"] == "queue":
            assert payment["amount"] >= 120_000 or owed[payment["contract"]] == 0


def check_stalled_village():
    payments = payments_in(plan_of("stalled cash", stalled_village(), smallest_payment=100_000))
    assert sum(one["amount"] for one in payments if one["basis"] == "own_home") == size // 2
    assert all(one["basis"] in ["own_home", "guarantee"] for one in payments)


check_busy_village()
check_stalled_village()
