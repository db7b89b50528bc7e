#!/usr/bin/env python3
"""Runs the largest requests through the built program, and races two copies of it."""
import concurrent.futures

from support.harness import ADMIN, LINES, MATERIALS, PORTS, at_once, call, declare, join, numbered, run, send


def largest_claim():
    """1,000 export lines of 100 materials each, which make a claim of 100,000 lines."""
    trader, analyst = join("large"), join("analyst", "analyst")
    codes = [f"{at:040}" for at in range(MATERIALS)]
    materials = [{"material": code, "amount": 1, "salable_waste": 0.1} for code in codes]
    call(trader, "POST", "/products", {"code": "CAR", "materials": materials})
    lots = [{"material": codes[at % MATERIALS], "quantity": 100, "duty": 100} for at in range(LINES)]
    import_id = declare(trader, "/imports", "LARGE", "2020-01-01", lots)
    for at in range(20):
        declare(trader, "/imports", f"SPARE{at}", "2020-01-02", lots)

    cars = [{"product": "CAR", "quantity": 1}] * LINES
    export_id = declare(trader, "/exports", "LARGE", "2020-02-01", cars)
    one_more = declare(trader, "/exports", "ONEMORE", "2020-02-01", cars[:1])
    assert send(trader, "POST", "/claims", {"exports": [export_id, one_more]})[0] == 422

    claim = call(trader, "POST", "/claims", {"exports": [export_id]})
    assert (claim["duty"], claim["refund"]) == (100_000, 90_000), claim
    assert len(call(analyst, "GET", f"/claims/{claim['id']}/lines")["items"]) == 500
    assert len(call(analyst, "GET", f"/imports/{import_id}")["lines"]) == LINES
    assert send(trader, "POST", "/claims", {"exports": [export_id]})[0] == 409
    expiring = call(analyst, "GET", "/reports/expiring?within_days=36500")["items"]
    assert {line["number"] for line in expiring} == {"SPARE0"}

    amendment = {"reason": "A wrong date", "date": "2020-01-03", "lines": numbered(lots)}
    call(trader, "POST", f"/imports/{import_id}/amendments", amendment)
    [affected] = call(analyst, "GET", "/reports/affected-claims")["items"]
    assert (affected["struck_lines"], affected["struck_refund"]) == (100_000, 90_000), affected
    assert call(analyst, "GET", f"/claims/{claim['id']}")["refund"] == 0

    again = call(trader, "POST", "/claims", {"exports": [export_id]})
    withdrawal = call(ADMIN, "POST", f"/exports/{export_id}/withdrawal", {"reason": "x" * 1000})
    [affected] = call(analyst, "GET", f"/reports/affected-claims?declaration_id={export_id}")["items"]
    assert (affected["amendment_id"], affected["claim_id"]) == (withdrawal["id"], again["id"]), affected
    assert (affected["struck_lines"], affected["struck_refund"]) == (100_000, 90_000), affected


def duty_runs_out():
    """A claim of 100,000 lines on one import line. Each is half a cent, so the last 50,000 are cut to nothing."""
    trader, codes = join("fastener"), [f"FIXING{at}" for at in range(MATERIALS)]
    for code in codes:
        call(ADMIN, "PUT", f"/substitutes/{code}/SCREW")
    call(trader, "POST", "/products", {"code": "KIT", "materials": [{"material": code, "amount": 1} for code in codes]})
    declare(trader, "/imports", "SCREWS", "2020-01-01", [{"material": "SCREW", "quantity": 100_000, "duty": 500}])
    export_id = declare(trader, "/exports", "KITS", "2020-02-01", [{"product": "KIT", "quantity": 1}] * LINES)
    claim = call(trader, "POST", "/claims", {"exports": [export_id]})
    assert (claim["duty"], claim["refund"]) == (500, 500), claim
    assert call(trader, "GET", "/reports/expiring?within_days=36500")["items"] == []


def many_small_lots():
    """One export line that takes 20,000 import lines."""
    trader = join("many")
    call(trader, "POST", "/products", {"code": "VAT", "materials": [{"material": "OIL", "amount": 1}]})
    lots = [{"material": "OIL", "quantity": 1, "duty": 1}] * LINES
    for at in range(20):
        declare(trader, "/imports", f"MANY{at}", "2020-01-01", lots)
    export_id = declare(trader, "/exports", "MANY", "2020-02-01", [{"product": "VAT", "quantity": 20_000}])
    assert call(trader, "POST", "/claims", {"exports": [export_id]})["refund"] == 20_000


def many_substitutes():
    """A claim for one unit, among 30,000 import lines of a material that stands in for 1,000 others."""
    trader, codes = join("stockist"), [f"GRADE-{at:034}" for at in range(1000)]
    for code in codes:
        call(ADMIN, "PUT", f"/substitutes/{code}/STEEL")
    call(trader, "POST", "/products", {"code": "BAR", "materials": [{"material": codes[0], "amount": 1}]})
    for at in range(30):
        declare(trader, "/imports", f"STOCK{at}", "2020-01-01", [{"material": "STEEL", "quantity": 1, "duty": 1}] * LINES)
    export_id = declare(trader, "/exports", "BAR", "2020-02-01", [{"product": "BAR", "quantity": 1}])
    assert call(trader, "POST", "/claims", {"exports": [export_id]})["refund"] == 1


def race():
    """Four traders each send 12 claims at once to two copies, with imports enough for 5."""
    traders, claims = [join(f"racer {at}") for at in range(4)], []
    for who, trader in enumerate(traders):
        call(trader, "POST", "/products", {"code": "CAN", "materials": [{"material": "TIN", "amount": 1}]})
        declare(trader, "/imports", f"RACE{who}", "2020-01-01", [{"material": "TIN", "quantity": 50, "duty": 5}])
        for at in range(12):
            cans = [{"product": "CAN", "quantity": 10}]
            body = {"exports": [declare(trader, "/exports", f"RACE{who}X{at}", "2020-02-01", cans)]}
            claims.append((trader, "POST", "/claims", body, PORTS[at % 2]))

    with concurrent.futures.ThreadPoolExecutor(len(claims)) as pool:
        statuses = sorted(pool.map(lambda claim: send(*claim)[0], claims))
    assert statuses == [201] * 20 + [409] * 28, statuses
    for trader in traders:
        saved = call(trader, "GET", "/claims")["items"]
        assert [(claim["number"], claim["refund"]) for claim in saved] == [(n, 1) for n in range(1, 6)]


def claim_or_withdrawal():
    """Forty times, a trader claims at one copy while an officer withdraws the import at the other."""
    trader, officer, analyst = join("bolt"), join("olga", "officer"), join("ana", "analyst")
    steel = {"material": "STEEL", "amount": 2.5, "salable_waste": 0.25}
    call(trader, "POST", "/products", {"code": "BIKE", "materials": [steel]})
    export_id = declare(trader, "/exports", "EXB", "2026-06-01", [{"product": "BIKE", "quantity": 100}])
    for at in range(40):
        import_id = declare(trader, "/imports", "IM2", "2026-01-10", [{"material": "STEEL", "quantity": 1000, "duty": 800}])
        requests = [
            (trader, "POST", "/claims", {"exports": [export_id]}, PORTS[0]),
            (officer, "POST", f"/imports/{import_id}/withdrawal", {"reason": "Not Bolt's entry"}, PORTS[1]),
        ]
        (status, claim), withdrawal = at_once(requests, is_reversed=at % 2 == 0)

        assert withdrawal[0] == 201, withdrawal
        affected = call(analyst, "GET", f"/reports/affected-claims?declaration_id={import_id}")["items"]
        if status == 201:
            shown = call(trader, "GET", f"/claims/{claim['id']}")
            assert (shown["struck_refund"], shown["refund"]) == (180, 0), shown
            assert [each["claim_id"] for each in affected] == [claim["id"]], affected
        else:
            assert (status, claim.get("code"), affected) == (409, "nothing_to_claim", []), (status, claim)


def beside_another_trader():
    """A claim of 30,000 lines, while another trader keeps submitting imports to the other copy."""
    trader, other = join("patient"), join("busy")
    codes = [f"PART{at}" for at in range(30)]
    call(trader, "POST", "/products", {"code": "VAN", "materials": [{"material": code, "amount": 1} for code in codes]})
    declare(trader, "/imports", "PARTS", "2020-01-01", [{"material": code, "quantity": LINES, "duty": LINES} for code in codes])
    export_id = declare(trader, "/exports", "VANS", "2020-02-01", [{"product": "VAN", "quantity": 1}] * LINES)

    with concurrent.futures.ThreadPoolExecutor(1) as pool:
        claim = pool.submit(call, trader, "POST", "/claims", {"exports": [export_id]})
        for at in range(1500):
            lines = numbered([{"material": "TIN", "quantity": 1, "duty": 1}])
            body = {"number": f"BUSY{at}", "date": "2020-01-01", "lines": lines}
            assert send(other, "POST", "/imports", body, PORTS[1])[0] == 201
            if concurrent.futures.wait([claim], timeout=0.2).done:
                break
        assert claim.result()["refund"] == 30_000


def several_at_once():
    """Four traders each prepare five claims of 10,000 lines, while a fifth keeps submitting exports."""
    codes = [f"PART{at}" for at in range(10)]

    def trade(who):
        trader = join(f"peer {who}")
        call(trader, "POST", "/products", {"code": "BUS", "materials": [{"material": code, "amount": 1} for code in codes]})
        declare(trader, "/imports", f"PEER{who}", "2020-01-01", [{"material": code, "quantity": 5000, "duty": 5000} for code in codes])
        for at in range(5):
            export_id = declare(trader, "/exports", f"PEER{who}X{at}", "2020-02-01", [{"product": "BUS", "quantity": 1}] * LINES)
            assert call(trader, "POST", "/claims", {"exports": [export_id]})["refund"] == 10_000

    other = join("small")
    call(other, "POST", "/products", {"code": "CAN", "materials": [{"material": "TIN", "amount": 1}]})
    with concurrent.futures.ThreadPoolExecutor(4) as pool:
        trades = [pool.submit(trade, who) for who in range(4)]
        for at in range(1500):
            declare(other, "/exports", f"SMALL{at}", "2020-02-01", [{"product": "CAN", "quantity": 1}])
            if not concurrent.futures.wait(trades, timeout=0.2).not_done:
                break
        for each in trades:
            each.result()


run(largest_claim, duty_runs_out, many_small_lots, many_substitutes, race, claim_or_withdrawal, beside_another_trader, several_at_once)
