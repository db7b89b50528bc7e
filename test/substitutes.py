#!/usr/bin/env python3
"""Claims on a large stock of a substitute that's permitted for many materials."""
from support.harness import (
    ADMIN, LINES, MATERIALS, add_product, call, claim, exported, imported, join, permit, run, send, sql,
)

CODES = [f"M{at}" for at in range(MATERIALS)]


def set_program():
    """SUB may stand in for each of the 100 materials of the product P."""
    call(ADMIN, "PUT", "/time-limits/general", {"days": 1095})
    permit(CODES, "SUB")


def stocked(name, imports):
    trader = join(name)
    add_product(trader, "P", CODES)
    for at in range(imports):
        imported(trader, f"{name}{at}", [("SUB", 1, 1)] * LINES)
    return trader


def imports_used(trader, prepared):
    lines = call(trader, "GET", f"/claims/{prepared['id']}/lines")["items"]
    return [(line["import_number"], line["import_line"]) for line in lines]


def one_unit():
    """A claim for one unit, among 200,000 open import lines."""
    trader = stocked("A", 200)
    export_id = exported(trader, "A", [("P", 1)])
    first = claim(trader, export_id)
    assert first["refund"] == 100, first
    assert imports_used(trader, first) == [("A0", line) for line in range(1, 101)]

    # The same again, with an older import of one of the materials, and one of the substitute that has expired.
    call(ADMIN, "POST", f"/claims/{first['id']}/rejection", {"reason": "To be made again"})
    imported(trader, "OLDER", [("M7", 1, 3)], "2026-01-05")
    imported(trader, "EXPIRED", [("SUB", 1, 50)], "2022-01-05")
    second = claim(trader, export_id)
    assert second["refund"] == 102, second
    assert sorted(imports_used(trader, second)) == [("A0", line) for line in range(1, 100)] + [("OLDER", 1)]


def largest():
    """A claim of 100,000 lines, each on an import line of its own."""
    trader = stocked("B", 100)
    export_id = exported(trader, "B", [("P", 1)] * LINES)
    prepared = claim(trader, export_id)
    assert (prepared["number"], prepared["refund"]) == (1, 100_000), prepared
    assert sql(f"select count(*) from claim_line where claim_id = {prepared['id']}") == "100000"
    status, again = send(trader, "POST", "/claims", {"exports": [export_id]})
    assert (status, again.get("code")) == (409, "nothing_to_claim"), again


def many_substitutes():
    """A claim for one unit, among 30,000 import lines of a material that stands in for 1,000 others."""
    trader, codes = join("stockist"), [f"GRADE-{at:034}" for at in range(1000)]
    permit(codes, "STEEL")
    add_product(trader, "BAR", codes[:1])
    for at in range(30):
        imported(trader, f"STOCK{at}", [("STEEL", 1, 1)] * LINES)
    assert claim(trader, exported(trader, "BAR", [("BAR", 1)]))["refund"] == 1


run(set_program, one_unit, largest, many_substitutes)
