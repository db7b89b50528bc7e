#!/usr/bin/env python3
"""Checks that one trader's lopsided history doesn't slow down anyone else.

Postgres plans by statistics, which it gathers about a minute after a table has changed. Here they're
gathered at once, so that nothing has to wait.
"""
from support.harness import LINES, add_product, call, claim, exported, imported, join, promptly, run, sql


def claims_on_one_import():
    """25,000 claim lines all use one import line, and another trader has 20,000 that are open."""
    acme, bolt, officer = join("acme"), join("bolt"), join("olga", "officer")
    add_product(acme, "BAR", ["STEEL"])
    imported(acme, "A", [("STEEL", 100_000, 50_000)])
    for at in range(25):
        claim(acme, exported(acme, f"A{at}", [("BAR", 1)] * LINES))

    add_product(bolt, "CAN", ["TIN"])
    for at in range(20):
        imported(bolt, f"B{at}", [("TIN", 10, 10)] * LINES)
    export_id = exported(bolt, "B", [("CAN", 1)])

    sql("analyze")
    with promptly():
        assert len(call(officer, "GET", "/reports/expiring?within_days=36500")["items"]) == 500
    with promptly():
        assert claim(bolt, export_id)["refund"] == 1


run(claims_on_one_import)
