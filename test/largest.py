#!/usr/bin/env python3
"""Runs the largest requests through the built program."""
from support.harness import (
    ADMIN, LINES, MATERIALS, add_product, amend_import, call, claim, exported, imported, join, permit, run, send,
)


def largest_claim():
    """1,000 export lines of 100 materials each, which make a claim of 100,000 lines."""
    trader, analyst = join("large"), join("analyst", "analyst")
    codes = [f"{at:040}" for at in range(MATERIALS)]
    add_product(trader, "CAR", codes, salable_waste=0.1)
    lots = [(codes[at % MATERIALS], 100, 100) for at in range(LINES)]
    import_id = imported(trader, "LARGE", lots)
    for at in range(20):
        imported(trader, f"SPARE{at}", lots, "2026-01-11")

    export_id = exported(trader, "LARGE", [("CAR", 1)] * LINES)
    one_more = exported(trader, "ONEMORE", [("CAR", 1)])
    assert send(trader, "POST", "/claims", {"exports": [export_id, one_more]})[0] == 422

    first = claim(trader, export_id)
    assert (first["duty"], first["refund"]) == (100_000, 90_000), first
    assert len(call(analyst, "GET", f"/claims/{first['id']}/lines")["items"]) == 500
    assert len(call(analyst, "GET", f"/imports/{import_id}")["lines"]) == LINES
    assert send(trader, "POST", "/claims", {"exports": [export_id]})[0] == 409
    expiring = call(analyst, "GET", "/reports/expiring?within_days=36500")["items"]
    assert {line["number"] for line in expiring} == {"SPARE0"}

    amend_import(trader, import_id, lots, "2026-01-12")
    [affected] = call(analyst, "GET", "/reports/affected-claims")["items"]
    assert (affected["struck_lines"], affected["struck_refund"]) == (100_000, 90_000), affected
    assert call(analyst, "GET", f"/claims/{first['id']}")["refund"] == 0

    again = claim(trader, export_id)
    withdrawal = call(ADMIN, "POST", f"/exports/{export_id}/withdrawal", {"reason": "x" * 1000})
    [affected] = call(analyst, "GET", f"/reports/affected-claims?declaration_id={export_id}")["items"]
    assert (affected["amendment_id"], affected["claim_id"]) == (withdrawal["id"], again["id"]), affected
    assert (affected["struck_lines"], affected["struck_refund"]) == (100_000, 90_000), affected


def duty_runs_out():
    """A claim of 100,000 lines on one import line. Each is half a cent, so the last 50,000 are cut to nothing."""
    trader, codes = join("fastener"), [f"FIXING{at}" for at in range(MATERIALS)]
    permit(codes, "SCREW")
    add_product(trader, "KIT", codes)
    imported(trader, "SCREWS", [("SCREW", 100_000, 500)])
    prepared = claim(trader, exported(trader, "KITS", [("KIT", 1)] * LINES))
    assert (prepared["duty"], prepared["refund"]) == (500, 500), prepared
    assert call(trader, "GET", "/reports/expiring?within_days=36500")["items"] == []


def many_small_lots():
    """One export line that takes 20,000 import lines."""
    trader = join("many")
    add_product(trader, "VAT", ["OIL"])
    for at in range(20):
        imported(trader, f"MANY{at}", [("OIL", 1, 1)] * LINES)
    assert claim(trader, exported(trader, "MANY", [("VAT", 20_000)]))["refund"] == 20_000


run(largest_claim, duty_runs_out, many_small_lots)
