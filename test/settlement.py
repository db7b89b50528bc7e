#!/usr/bin/env python3
"""Decides the largest claims in the built program, and races approvals on two copies of it."""
from decimal import Decimal

from support.harness import (
    ADMIN, LINES, MATERIALS, PORTS, add_product, at_once, call, claim, exported, imported, join, run,
)


def balance(trader):
    [shown] = call(trader, "GET", "/reports/balances")["items"]
    return [shown[name] for name in ["pending", "approved", "paid", "repaid", "owed"]]


def largest_decisions():
    """A claim of 100,000 lines is rejected. It's then made again, approved, struck and repaid."""
    trader, codes = join("large"), [f"{at:040}" for at in range(MATERIALS)]
    add_product(trader, "CAR", codes)
    imported(trader, "LARGE", [(code, LINES, LINES) for code in codes])
    export_id = exported(trader, "LARGE", [("CAR", 1)] * LINES)

    first = claim(trader, export_id)
    assert call(ADMIN, "POST", f"/claims/{first['id']}/rejection", {"reason": "x" * 1000})["rejected_refund"] == 100_000
    again = claim(trader, export_id)
    assert call(ADMIN, "POST", f"/claims/{again['id']}/approval", {"refund": 100_000})["paid"] == 100_000

    call(ADMIN, "POST", f"/exports/{export_id}/withdrawal", {"reason": "Never left"})
    call(ADMIN, "POST", "/repayments", {"trader_id": again["trader_id"], "amount": 100_000, "reference": "x" * 100})
    assert balance(trader) == [0, 0, 100_000, 100_000, 0]


def largest_debt():
    """Two claims, on 47,000 lines of the largest duty each, whose total in cents is over 64 bits."""
    trader, half = join("rich"), 47 * LINES * 10**12
    add_product(trader, "BAR", ["GOLD"])
    for at in range(94):
        imported(trader, f"GOLD{at}", [("GOLD", 1, 10**12)] * LINES)
    exports = [exported(trader, f"GOLD{at}", [("BAR", 47 * LINES)]) for at in range(2)]
    for export_id in exports:
        prepared = claim(trader, export_id)
        assert call(ADMIN, "POST", f"/claims/{prepared['id']}/approval", {"refund": half})["paid"] == half
    for export_id in exports:
        call(ADMIN, "POST", f"/exports/{export_id}/withdrawal", {"reason": "Never left"})

    call(ADMIN, "POST", "/repayments", {"trader_id": prepared["trader_id"], "amount": 0.01, "reference": "Coin"})
    assert balance(trader) == [0, 0, 2 * half, Decimal("0.01"), 2 * half - Decimal("0.01")]


def bike_maker(name):
    """Returns a trader, and a function that has them claim on a new export, at 1.80 a bike."""
    trader = join(name)
    add_product(trader, "BIKE", ["STEEL"], amount=2.5, salable_waste=0.25)
    imported(trader, name, [("STEEL", 1000, 800)])

    def claim_for(bikes):
        export_id = exported(trader, f"{name}X{bikes}", [("BIKE", bikes)])
        return export_id, claim(trader, export_id)["id"]

    return trader, claim_for


def two_approvals():
    """Twenty times, officers at two copies each approve a claim of a trader who owes 189.00."""
    officers = [join(f"approver {at}", "officer") for at in range(2)]
    for at in range(20):
        trader, claim_for = bike_maker(f"DEBTOR{at}")
        export_id, claim_id = claim_for(105)
        call(ADMIN, "POST", f"/claims/{claim_id}/approval", {"refund": 189})
        call(ADMIN, "POST", f"/exports/{export_id}/withdrawal", {"reason": "Never left"})
        requests = [
            (officer, "POST", f"/claims/{claim_for(bikes)[1]}/approval", {"refund": refund}, port)
            for officer, port, (bikes, refund) in zip(officers, PORTS, [(100, 180), (40, 72)])
        ]
        replies = at_once(requests, is_reversed=at % 2 == 0)

        assert [status for status, _ in replies] == [201, 201], replies
        assert [sum(reply[name] for _, reply in replies) for name in ["set_off", "paid"]] == [189, 63], replies
        assert balance(trader) == [0, 252, 252, 0, 0]


def approval_or_amendment():
    """Twenty times, an officer approves a claim at one copy while its trader empties its export at the other."""
    for at in range(20):
        trader, claim_for = bike_maker(f"HASTY{at}")
        export_id, claim_id = claim_for(40)
        amendment = {"reason": "Never left", "date": "2026-06-01", "lines": []}
        requests = [
            (ADMIN, "POST", f"/claims/{claim_id}/approval", {"refund": 72}, PORTS[0]),
            (trader, "POST", f"/exports/{export_id}/amendments", amendment, PORTS[1]),
        ]
        (status, reply), amended = at_once(requests, is_reversed=at % 2 == 0)

        assert amended[0] == 201, amended
        [affected] = call(trader, "GET", "/reports/affected-claims")["items"]
        if status == 201:
            assert (reply["paid"], affected["was_approved"], balance(trader)) == (72, True, [0, 0, 72, 0, 72])
        else:
            assert (status, reply.get("code")) == (409, "refund_changed"), (status, reply)
            assert (affected["was_approved"], balance(trader)) == (False, [0] * 5)


run(largest_decisions, largest_debt, two_approvals, approval_or_amendment)
