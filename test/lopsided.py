#!/usr/bin/env python3
"""Checks that one trader's lopsided history doesn't slow down anyone else.

Postgres plans by statistics, which it gathers about a minute after a table has changed. Here they're
gathered at once, so that nothing has to wait.
"""
from support.harness import (
    ADMIN, LINES, add_product, amend_import, call, claim, exported, imported, join, promptly, run, sql,
)


def claims_on_one_import():
    """25,000 claim lines all use one import line, and another trader has 20,000 that are open."""
    acme, bolt, officer = join("acme"), join("bolt"), join("olga", "officer")
    add_product(acme, "BAR", ["STEEL"])
    imported(acme, "A", [("STEEL", 100_000, 50_000)])
    for at in range(25):
        claim(acme, exported(acme, f"A{at}", [("BAR", 1)] * LINES))

    add_product(bolt, "CAN", ["TIN"])
    for at in range(20):
        imported(bolt, f"B{at}", [("TIN", 10, 10)] * LINES)
    export_id = exported(bolt, "B", [("CAN", 1)])

    sql("analyze")
    with promptly():
        assert len(call(officer, "GET", "/reports/expiring?within_days=36500")["items"]) == 500
    with promptly():
        assert claim(bolt, export_id)["refund"] == 1


# In each of these histories, all of a table's rows have the same value in some column.

def one_import_line(trader):
    add_product(trader, "BAR", ["STEEL"])
    imported(trader, "A", [("STEEL", 100_000, 50_000)])
    for at in range(3):
        claim(trader, exported(trader, f"A{at}", [("BAR", 1)] * LINES))


def one_export_line(trader):
    add_product(trader, "VAT", ["OIL"])
    for at in range(3):
        imported(trader, f"A{at}", [("OIL", 1, 1)] * LINES)
    claim(trader, exported(trader, "A", [("VAT", 3 * LINES)]))


def one_withdrawal(trader):
    add_product(trader, "KIT", ["NUT", "BOLT", "PIN"])
    import_id = imported(trader, "A", [(material, LINES, LINES) for material in ["NUT", "BOLT", "PIN"]])
    claim(trader, exported(trader, "A", [("KIT", 1)] * LINES))
    call(ADMIN, "POST", f"/imports/{import_id}/withdrawal", {"reason": "Not theirs"})


def one_small_claim(trader):
    add_product(trader, "BAR", ["STEEL"])
    imported(trader, "A", [("STEEL", 150, 150)])
    claim(trader, exported(trader, "A", [("BAR", 1)] * 150))


def rows_read():
    """So far, from each table and index. A connection's counts are only sure to be in once it has ended."""
    sql("""
        select pg_terminate_backend(pid) from pg_stat_activity
        where datname = current_database() and usename = current_user and pid <> pg_backend_pid();
        do $$ begin
          while exists (
            select from pg_stat_activity
            where datname = current_database() and usename = current_user and pid <> pg_backend_pid()
              and backend_start < now())
          loop
            perform pg_sleep(0.005), pg_stat_clear_snapshot();
          end loop;
        end $$
        """)
    counts = sql("""
        select oid, pg_stat_get_tuples_returned(oid),
          relkind = 'r' and relname <> 'claim_line' and pg_relation_size(oid) <= 8 * 8192
        from pg_class where relnamespace::regnamespace::text !~ '^pg_'
        """)
    return {oid: (int(rows), is_tiny == "t") for oid, rows, is_tiny in (line.split("|") for line in counts.split())}


def work_is_linear(history, is_newcomer):
    """No request reads the stored rows over and over. The statistics know nothing of a newcomer's."""
    history(join("acme"))
    if is_newcomer:
        sql("analyze")

    bolt, codes = join("bolt"), ["TIN", "ZINC", "LEAD"]
    products = [add_product(bolt, f"CAN{at}", codes) for at in range(200)]
    for at in range(200):
        imported(bolt, f"B{at}", [(code, 1, 1) for code in codes] * 7)
    small = exported(bolt, "SMALL", [("CAN0", 1)])
    large = exported(bolt, "LARGE", [(f"CAN{at % 100}", 1) for at in range(LINES)])
    exported(bolt, "SPARE", [("CAN199", 1)] * LINES)
    recounted = imported(bolt, "RECOUNTED", [("IRON", 1, 1)])
    for at in range(200):
        amend_import(bolt, recounted, [("IRON", at + 2, 1)])
    if not is_newcomer:
        sql("analyze")

    counts, faults = [rows_read()], []

    def counted(token, method, path, body=None):
        reply = call(token, method, path, body)
        counts.append(rows_read())
        # There are under 20,000 rows in all. Up to eight pages, Postgres rightly prefers a table to its index,
        # except for claim_line, which may be searched for each of millions of import lines.
        total = sum(rows - counts[-2][oid][0] for oid, (rows, is_tiny) in counts[-1].items() if not is_tiny)
        if total > 100_000:
            faults.append(f"{method} {path} read {total:,} rows")
        return reply

    assert counted(bolt, "POST", "/claims", {"exports": [small]})["refund"] == 3
    claim_id = counted(bolt, "POST", "/claims", {"exports": [large]})["id"]
    counted(bolt, "GET", f"/claims/{claim_id}/lines")
    counted(bolt, "PUT", f"/products/{products[-1]}", {"materials": [{"material": "TIN", "amount": 2}]})
    counted(ADMIN, "POST", f"/claims/{claim_id}/approval", {"refund": 3 * LINES})
    counted(ADMIN, "POST", f"/exports/{large}/withdrawal", {"reason": "Never left"})
    for path in ["/reports/expiring?within_days=36500", "/reports/affected-claims", "/reports/balances"]:
        for reader in [ADMIN, bolt]:
            counted(reader, "GET", path)

    assert not faults, (history.__name__, f"{is_newcomer=}", faults)


run(claims_on_one_import)
for history in [one_import_line, one_export_line, one_withdrawal, one_small_claim]:
    for is_newcomer in [False, True]:
        run(lambda: work_is_linear(history, is_newcomer), schema=f"{history.__name__}_{int(is_newcomer)}")
