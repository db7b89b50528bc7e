#!/usr/bin/env python3
"""An officer changes the program during a claim of 600,000 lines, and 20 small claims wait for both.

It takes over a minute, so the gate doesn't run it. After `stet build`, on an empty database:

    PROGRAM=tmp/main PORT=8090 DATA=$(mktemp -d) PYTHONPATH=test kit/bin/with-database slow/long_claim.py
"""
import concurrent.futures
import time

from support.harness import LINES, MATERIALS, add_product, call, claim, exported, imported, join, promptly, run


def tin_trader(at):
    trader = join(f"trader {at}")
    add_product(trader, "CAN", ["TIN"])
    imported(trader, f"T{at}", [("TIN", 1, 1)])
    return trader, exported(trader, f"T{at}", [("CAN", 1)])


def long_claim():
    acme, officer, codes = join("acme"), join("olga", "officer"), [f"M{at}" for at in range(MATERIALS)]
    add_product(acme, "P", codes)
    for at in range(600):
        imported(acme, f"A{at}", [(code, 1, 1) for code in codes] * 10)
    large = exported(acme, "A", [("P", 6)] * LINES)
    *small, (reader, export_id) = [tin_trader(at) for at in range(21)]

    with concurrent.futures.ThreadPoolExecutor(22) as pool:
        first = pool.submit(claim, acme, large)
        time.sleep(1)
        change = pool.submit(call, officer, "PUT", "/time-limits/ZINC", {"days": 90})
        time.sleep(0.5)
        claims = [pool.submit(claim, *each) for each in small]
        while concurrent.futures.wait([first], timeout=0.5).not_done:
            with promptly():
                call(reader, "GET", f"/exports/{export_id}")
                call(reader, "GET", "/reports/expiring")

    assert first.result()["refund"] == 600_000
    change.result()
    assert {"applies_to": "ZINC", "days": 90} in call(reader, "GET", "/time-limits")["items"]
    assert [each.result()["refund"] for each in claims] == [1] * 20


run(long_claim)
