#!/usr/bin/env python3
"""Sends claims and other changes at once, to two copies of the built program. settlement.py races approvals."""
import concurrent.futures

from support.harness import LINES, PORTS, add_product, at_once, call, claim, exported, imported, join, run


def claims_for_one_import():
    """Four traders each send 12 claims at once to two copies, with imports enough for 5."""
    traders, requests = [join(f"racer {at}") for at in range(4)], []
    for who, trader in enumerate(traders):
        add_product(trader, "CAN", ["TIN"])
        imported(trader, f"RACE{who}", [("TIN", 50, 5)])
        for at in range(12):
            export_id = exported(trader, f"RACE{who}X{at}", [("CAN", 10)])
            requests.append((trader, "POST", "/claims", {"exports": [export_id]}, PORTS[at % 2]))

    statuses = sorted(status for status, _ in at_once(requests))
    assert statuses == [201] * 20 + [409] * 28, statuses
    for trader in traders:
        saved = call(trader, "GET", "/claims")["items"]
        assert [(each["number"], each["refund"]) for each in saved] == [(n, 1) for n in range(1, 6)]


def claim_or_withdrawal():
    """Forty times, a trader claims at one copy while an officer withdraws the import at the other."""
    trader, officer, analyst = join("bolt"), join("olga", "officer"), join("ana", "analyst")
    add_product(trader, "BIKE", ["STEEL"], amount=2.5, salable_waste=0.25)
    export_id = exported(trader, "EXB", [("BIKE", 100)])
    for at in range(40):
        import_id = imported(trader, "IM2", [("STEEL", 1000, 800)])
        requests = [
            (trader, "POST", "/claims", {"exports": [export_id]}, PORTS[0]),
            (officer, "POST", f"/imports/{import_id}/withdrawal", {"reason": "Not Bolt's entry"}, PORTS[1]),
        ]
        (status, reply), withdrawal = at_once(requests, is_reversed=at % 2 == 0)

        assert withdrawal[0] == 201, withdrawal
        affected = call(analyst, "GET", f"/reports/affected-claims?declaration_id={import_id}")["items"]
        if status == 201:
            shown = call(trader, "GET", f"/claims/{reply['id']}")
            assert (shown["struck_refund"], shown["refund"]) == (180, 0), shown
            assert [each["claim_id"] for each in affected] == [reply["id"]], affected
        else:
            assert (status, reply.get("code"), affected) == (409, "nothing_to_claim", []), (status, reply)


def beside_another_trader():
    """A claim of 30,000 lines, while another trader keeps submitting imports to the other copy."""
    trader, other = join("patient"), join("busy")
    codes = [f"PART{at}" for at in range(30)]
    add_product(trader, "VAN", codes)
    imported(trader, "PARTS", [(code, LINES, LINES) for code in codes])
    export_id = exported(trader, "VANS", [("VAN", 1)] * LINES)

    with concurrent.futures.ThreadPoolExecutor(1) as pool:
        large = pool.submit(claim, trader, export_id)
        for at in range(1500):
            imported(other, f"BUSY{at}", [("TIN", 1, 1)], port=PORTS[1])
            if concurrent.futures.wait([large], timeout=0.2).done:
                break
        assert large.result()["refund"] == 30_000


def several_at_once():
    """Four traders each prepare five claims of 10,000 lines, while a fifth keeps submitting exports."""
    codes = [f"PART{at}" for at in range(10)]

    def trade(who):
        trader = join(f"peer {who}")
        add_product(trader, "BUS", codes)
        imported(trader, f"PEER{who}", [(code, 5000, 5000) for code in codes])
        for at in range(5):
            export_id = exported(trader, f"PEER{who}X{at}", [("BUS", 1)] * LINES)
            assert claim(trader, export_id)["refund"] == 10_000

    other = join("small")
    add_product(other, "CAN", ["TIN"])
    with concurrent.futures.ThreadPoolExecutor(4) as pool:
        trades = [pool.submit(trade, who) for who in range(4)]
        for at in range(1500):
            exported(other, f"SMALL{at}", [("CAN", 1)])
            if not concurrent.futures.wait(trades, timeout=0.2).not_done:
                break
        for each in trades:
            each.result()


run(claims_for_one_import, claim_or_withdrawal, beside_another_trader, several_at_once)
