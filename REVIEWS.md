# Reviews

## 2027-01-09, at 8cb9d31

I found no wrong amount, lost record or leak between traders. I found three cases where a quick request takes minutes
or times out.

### Bugs

Each starts from an empty database on Postgres 15, with a general time limit of 1,095 days. Imports are dated
2026-01-10, and exports 2026-06-01. A product has 1 of each of its materials. "Wait" means until Postgres has analyzed
`claim_line` by itself, which took about a minute. All three need a lopsided history, as a young service may have,
and each says what cleared it. Several ran side by side on four cores, so the times are rough.

**1. The affected-claims report times out after one large withdrawal.**

- Input: trader A imports 100 materials (100,000 of each, duty 50,000), exports 1,000 lines of one unit of a product
  made of all 100, and claims. An officer withdraws that import. Trader B amends an unclaimed import 8,000 times. Wait.
  An officer sends `GET /reports/affected-claims`.
- Right answer: the one affected claim, at once. SPEC.md has analysts see those, and before the wait it took 0.06 s.
- What it did: 504 after 30 s, and the same on a restarted server minutes later. With 2,000 amendments it took 11 s.
- `?declaration_id=` still worked. It didn't happen when 20 of B's amendments also struck a claim.

**2. The expiry report times out, and a claim for one unit takes half a minute.**

- Input: trader A imports one line of 100,000 units (duty 50,000), and makes 25 claims on it, each for 1,000 export
  lines of one unit. Trader B submits 20 imports of 1,000 lines of TIN (10 units, duty 10), and exports one unit of a
  product made of TIN. Wait. An officer sends `GET /reports/expiring?within_days=36500`, and then B claims.
- Right answer: both in under a second. Before the wait the report took 0.07 s, and A's records are nothing to do
  with B's claim.
- What it did: the report got 504 after 30 s, and B's claim took 28 s. Later, on a restarted server and an idle
  machine, the report took 19 s.
- If B had made one claim before the wait, each took 0.4 s.

**3. A large claim takes two minutes because of another trader's claim.**

- Input: trader A submits 20 imports of 1,000 lines of OIL (1 unit, duty 1), and claims for one export line of 20,000.
  Trader B imports 100 materials (100,000 of each, duty 50,000), and exports 1,000 lines of one unit of a product made
  of all 100. Wait. B claims.
- Right answer: about ten seconds, which README.md gives for 100,000 lines.
- What it did: the claim was right, but took 122 s. With 25 materials it took 39 s, where such a claim otherwise
  takes under 2 s.
- If A's 20,000 were on two export lines, B's claim took 11 s.

### For the owner to decide

These follow the written rules, but could hurt someone. I saw each happen.

- **Splitting exports gains money.** 1,000 screws paid 5.00. 500 export lines of one screw refunded all of it, and the
  other 500 screws then got 0.00. NOTES.md already asks about this.
- **Splitting also wins back some of the waste deduction,** though NOTES.md says that salable waste earns no refund.
  1,000 units paid 15.00, and half of each is salable waste, so 7.50 is due. 1,000 lines of one unit refunded 10.00.
- **Small lines with any waste can lose everything.** 1,000 units paid 10.00, and 1% is salable waste, so 9.90 is due.
  1,000 lines of one unit refunded 0.00 and used up the units, since `refund` is still rounded down on each line.
- **One cheque can clear a debt twice, for good.** "Cheque 17" for 2.50, recorded twice, cleared a debt of 5.00. The
  last ticket accepted this, and README.md warns of it.
- **A trader can take back a number that an officer has just freed,** before its rightful holder does.
- **The admin can act as any officer or trader** by issuing their token, and the records name only that account.

### What I tried

- README.md's first claim. Odd numbers, dates, text, fields, query strings and page cursors. Writes by a stranger, an
  analyst and the wrong trader, and reads of another trader's records.
- 200 random histories of 80 steps against my own model in exact fractions, with substitutes, time limits, ties, waste,
  cut lines, amendments, withdrawals, decisions, repayments and the three reports. All 1,238 claims agreed, line by line.
- Repeats with an `Idempotency-Key`, four approvals at once on two servers, and reading declarations while they were
  amended. A server killed during a claim of 50,000 lines: the retry made one claim, with the next number.
- Claims of 100,000 lines (8 s), a claim for one unit among a million open import lines (3 s), and a claim that used
  200,000 of those (22 s).

I didn't try an upgrade from an older build, so not the claims that were paid by hand before there were decisions.
