#!/usr/bin/env python3
"""Decides the largest claims in the built program, and races approvals on two copies of it."""
from decimal import Decimal

from support.harness import ADMIN, LINES, MATERIALS, PORTS, at_once, call, declare, join, run


def balance(trader):
    [shown] = call(trader, "GET", "/reports/balances")["items"]
    return [shown[name] for name in ["pending", "approved", "paid", "repaid", "owed"]]


def largest_decisions():
    """A claim of 100,000 lines is rejected. It's then made again, approved, struck and repaid."""
    trader, codes = join("large"), [f"{at:040}" for at in range(MATERIALS)]
    call(trader, "POST", "/products", {"code": "CAR", "materials": [{"material": code, "amount": 1} for code in codes]})
    declare(trader, "/imports", "LARGE", "2020-01-01", [{"material": code, "quantity": LINES, "duty": LINES} for code in codes])
    export_id = declare(trader, "/exports", "LARGE", "2020-02-01", [{"product": "CAR", "quantity": 1}] * LINES)

    first = call(trader, "POST", "/claims", {"exports": [export_id]})
    assert call(ADMIN, "POST", f"/claims/{first['id']}/rejection", {"reason": "x" * 1000})["rejected_refund"] == 100_000
    again = call(trader, "POST", "/claims", {"exports": [export_id]})
    assert call(ADMIN, "POST", f"/claims/{again['id']}/approval", {"refund": 100_000})["paid"] == 100_000

    call(ADMIN, "POST", f"/exports/{export_id}/withdrawal", {"reason": "Never left"})
    call(ADMIN, "POST", "/repayments", {"trader_id": again["trader_id"], "amount": 100_000, "reference": "x" * 100})
    assert balance(trader) == [0, 0, 100_000, 100_000, 0]


def largest_debt():
    """Two claims, on 47,000 lines of the largest duty each, whose total in cents is over 64 bits."""
    trader, half = join("rich"), 47 * LINES * 10**12
    call(trader, "POST", "/products", {"code": "BAR", "materials": [{"material": "GOLD", "amount": 1}]})
    for at in range(94):
        declare(trader, "/imports", f"GOLD{at}", "2020-01-01", [{"material": "GOLD", "quantity": 1, "duty": 10**12}] * LINES)
    exports = [declare(trader, "/exports", f"GOLD{at}", "2020-02-01", [{"product": "BAR", "quantity": 47 * LINES}]) for at in range(2)]
    for export_id in exports:
        claim = call(trader, "POST", "/claims", {"exports": [export_id]})
        assert call(ADMIN, "POST", f"/claims/{claim['id']}/approval", {"refund": half})["paid"] == half
    for export_id in exports:
        call(ADMIN, "POST", f"/exports/{export_id}/withdrawal", {"reason": "Never left"})

    call(ADMIN, "POST", "/repayments", {"trader_id": claim["trader_id"], "amount": 0.01, "reference": "Coin"})
    assert balance(trader) == [0, 0, 2 * half, Decimal("0.01"), 2 * half - Decimal("0.01")]


def bike_maker(name):
    """Returns a trader, and a function that has them claim on a new export, at 1.80 a bike."""
    trader = join(name)
    steel = {"material": "STEEL", "amount": 2.5, "salable_waste": 0.25}
    call(trader, "POST", "/products", {"code": "BIKE", "materials": [steel]})
    declare(trader, "/imports", name, "2026-01-10", [{"material": "STEEL", "quantity": 1000, "duty": 800}])

    def claim_for(bikes):
        export_id = declare(trader, "/exports", f"{name}X{bikes}", "2026-06-01", [{"product": "BIKE", "quantity": bikes}])
        return export_id, call(trader, "POST", "/claims", {"exports": [export_id]})["id"]

    return trader, claim_for


def two_approvals():
    """Twenty times, officers at two copies each approve a claim of a trader who owes 189.00."""
    officers = [join(f"approver {at}", "officer") for at in range(2)]
    for at in range(20):
        trader, claim_for = bike_maker(f"DEBTOR{at}")
        export_id, claim_id = claim_for(105)
        call(ADMIN, "POST", f"/claims/{claim_id}/approval", {"refund": 189})
        call(ADMIN, "POST", f"/exports/{export_id}/withdrawal", {"reason": "Never left"})
        requests = [
            (officer, "POST", f"/claims/{claim_for(bikes)[1]}/approval", {"refund": refund}, port)
            for officer, port, (bikes, refund) in zip(officers, PORTS, [(100, 180), (40, 72)])
        ]
        replies = at_once(requests, is_reversed=at % 2 == 0)

        assert [status for status, _ in replies] == [201, 201], replies
        assert [sum(claim[name] for _, claim in replies) for name in ["set_off", "paid"]] == [189, 63], replies
        assert balance(trader) == [0, 252, 252, 0, 0]


def approval_or_amendment():
    """Twenty times, an officer approves a claim at one copy while its trader empties its export at the other."""
    for at in range(20):
        trader, claim_for = bike_maker(f"HASTY{at}")
        export_id, claim_id = claim_for(40)
        amendment = {"reason": "Never left", "date": "2026-06-01", "lines": []}
        requests = [
            (ADMIN, "POST", f"/claims/{claim_id}/approval", {"refund": 72}, PORTS[0]),
            (trader, "POST", f"/exports/{export_id}/amendments", amendment, PORTS[1]),
        ]
        (status, claim), amended = at_once(requests, is_reversed=at % 2 == 0)

        assert amended[0] == 201, amended
        [affected] = call(trader, "GET", "/reports/affected-claims")["items"]
        if status == 201:
            assert (claim["paid"], affected["was_approved"], balance(trader)) == (72, True, [0, 0, 72, 0, 72])
        else:
            assert (status, claim.get("code")) == (409, "refund_changed"), (status, claim)
            assert (affected["was_approved"], balance(trader)) == (False, [0] * 5)


run(largest_decisions, largest_debt, two_approvals, approval_or_amendment)
