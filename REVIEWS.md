# Reviews

## 2027-01-09, at 8cb9d31

I found no wrong amount, lost record or leak between traders. I found three cases where a quick request takes minutes
or times out.

### Bugs

Each starts from an empty database on Postgres 15, with a general time limit of 1,095 days. Imports are dated
2026-01-10, and exports 2026-06-01. A product has 1 of each of its materials. "Wait" means until Postgres has analyzed
`claim_line` by itself, which took about a minute. All three need a lopsided history, as a young service may have,
and each says what cleared it. Several ran side by side on four cores, so the times are rough.

**1. The affected-claims report times out after one large withdrawal.**

- Input: trader A imports 100 materials (100,000 of each, duty 50,000), exports 1,000 lines of one unit of a product
  made of all 100, and claims. An officer withdraws that import. Trader B amends an unclaimed import 8,000 times. Wait.
  An officer sends `GET /reports/affected-claims`.
- Right answer: the one affected claim, at once. SPEC.md has analysts see those, and before the wait it took 0.06 s.
- What it did: 504 after 30 s, and the same on a restarted server minutes later. With 2,000 amendments it took 11 s.
- `?declaration_id=` still worked. It didn't happen when 20 of B's amendments also struck a claim.

**2. The expiry report times out, and a claim for one unit takes half a minute.**

- Input: trader A imports one line of 100,000 units (duty 50,000), and makes 25 claims on it, each for 1,000 export
  lines of one unit. Trader B submits 20 imports of 1,000 lines of TIN (10 units, duty 10), and exports one unit of a
  product made of TIN. Wait. An officer sends `GET /reports/expiring?within_days=36500`, and then B claims.
- Right answer: both in under a second. Before the wait the report took 0.07 s, and A's records are nothing to do
  with B's claim.
- What it did: the report got 504 after 30 s, and B's claim took 28 s. Later, on a restarted server and an idle
  machine, the report took 19 s.
- If B had made one claim before the wait, each took 0.4 s.

**3. A large claim takes two minutes because of another trader's claim.**

- Input: trader A submits 20 imports of 1,000 lines of OIL (1 unit, duty 1), and claims for one export line of 20,000.
  Trader B imports 100 materials (100,000 of each, duty 50,000), and exports 1,000 lines of one unit of a product made
  of all 100. Wait. B claims.
- Right answer: about ten seconds, which README.md gives for 100,000 lines.
- What it did: the claim was right, but took 122 s. With 25 materials it took 39 s, where such a claim otherwise
  takes under 2 s.
- If A's 20,000 were on two export lines, B's claim took 11 s.

### For the owner to decide

These follow the written rules, but could hurt someone. I saw each happen.

- **Splitting exports gains money.** 1,000 screws paid 5.00. 500 export lines of one screw refunded all of it, and the
  other 500 screws then got 0.00. NOTES.md already asks about this.
- **Splitting also wins back some of the waste deduction,** though NOTES.md says that salable waste earns no refund.
  1,000 units paid 15.00, and half of each is salable waste, so 7.50 is due. 1,000 lines of one unit refunded 10.00.
- **Small lines with any waste can lose everything.** 1,000 units paid 10.00, and 1% is salable waste, so 9.90 is due.
  1,000 lines of one unit refunded 0.00 and used up the units, since `refund` is still rounded down on each line.
- **One cheque can clear a debt twice, for good.** "Cheque 17" for 2.50, recorded twice, cleared a debt of 5.00. The
  last ticket accepted this, and README.md warns of it.
- **A trader can take back a number that an officer has just freed,** before its rightful holder does.
- **The admin can act as any officer or trader** by issuing their token, and the records name only that account.

### What I tried

- README.md's first claim. Odd numbers, dates, text, fields, query strings and page cursors. Writes by a stranger, an
  analyst and the wrong trader, and reads of another trader's records.
- 200 random histories of 80 steps against my own model in exact fractions, with substitutes, time limits, ties, waste,
  cut lines, amendments, withdrawals, decisions, repayments and the three reports. All 1,238 claims agreed, line by line.
- Repeats with an `Idempotency-Key`, four approvals at once on two servers, and reading declarations while they were
  amended. A server killed during a claim of 50,000 lines: the retry made one claim, with the next number.
- Claims of 100,000 lines (8 s), a claim for one unit among a million open import lines (3 s), and a claim that used
  200,000 of those (22 s).

I didn't try an upgrade from an older build, so not the claims that were paid by hand before there were decisions.

## 2027-01-09, second review, at dbd6d24

I looked where the review above didn't. I too found no wrong amount and no lost record. I found three more cases where
an allowed request fails. Each needs a very large trader, but none needs a wait for Postgres to analyze anything.

### Bugs

Each starts from an empty database on Postgres 15, on four cores, with a general time limit of 1,095 days. Imports
are dated 2026-01-10 and have 1,000 lines, each of one unit with a duty of 1.00. Exports are dated 2026-06-01. The
product P has 1 of each of 100 materials, M0 to M99. In the first two, an officer permits SUB in place of each of those.

**1. A claim within all the limits gets 503 each time, and can fail another trader's request.**

- Input: a trader submits 100 imports of SUB, exports 1,000 lines of one P, and claims.
- Right answer: a claim of 100,000 lines that refunds 100,000.00. It's within the sizes in NOTES.md, and README.md
  gives about ten seconds for one as large.
- What it did: 503 "it can't be done now" after about 6 s, on all seven tries. Nothing was saved. The log says that
  the transaction was idle for too long. With 70 imports, and with 50, it failed on all three tries.
- During three of those tries, eight other traders were sending one-line exports and claims. In one, such a request
  got the same 503, and the slowest took 4.7 s.
- Once the export was amended into two of 500 lines, both were claimed. Nothing in the reply suggests that.

**2. A trader with a large stock of a substitute can't claim for even one unit.**

- Input: a trader submits 200 imports of SUB, exports one line of one P, and claims.
- Right answer: a claim of 100 lines that refunds 100.00. NOTES.md sets no quota on what a trader stores.
- What it did: 500 "this needs more than a request's memory limit of 1073741824 bytes: it may have been done", on
  every try and after a restart. A one-line export has no lines to split off.
- With 175 imports it was right, in 2 s. With 200, a claim for 100 units of a product made of M0 alone took 0.6 s.

**3. A change to the program fails behind a long claim, and other traders' reads time out meanwhile.**

- Input: trader A submits 600 imports, each with ten lines of each of M0 to M99, exports 1,000 lines of six P, and
  claims. That takes about 35 s. A second later, an officer sends `PUT /time-limits/ZINC`. Then 20 other traders each
  claim for one unit of something else. Then one more sends `GET /exports/:id` and `GET /reports/expiring`.
- Right answer: the officer gets 204 once A's claim is saved, since NOTES.md says that a change to the program waits
  for the claims that are being prepared. The reads are answered at once, as only new claims are said to wait.
- What it did: the officer got 503 after 30 s, and the limit wasn't set. Both reads got 504 after 30 s. It did the
  same on a second run. All of the claims succeeded.
- Without the officer's change, the small claims took at most 0.5 s and the reads under 0.1 s. Without the 20 claims,
  the reads were quick, but the officer still got 503.
- With eight traders' claims of 100,000 lines in place of A's, nothing failed, but the reads and an import took 10 s.
  Sixteen such claims at once held them up for 14 s, even with no change to the program.

### For the owner to decide

I saw each of these happen.

- **A second admin can keep a hidden way in.** They send `POST /accounts/1/token`. `ADMIN_TOKEN` goes on working, so
  the one sign that README.md gives is missing. After their own token was replaced and `ADMIN_TOKEN` was changed, the
  token that they had kept still approved a claim, as account 1. Issuing another token for account 1 ends it.
- **A claim that was paid by hand can be paid again after an upgrade.** It comes back as pending, and its approval
  recorded a payment in full. Rejecting one let its units be claimed afresh. README.md warns of this, but neither
  decision can close such a claim as already paid.
- **Permitting a substitute can halve a refund.** A product has 1 of ALU and 1 of ZINC. A trader imports 10 of ZINC
  and later 10 of ALU, each with a duty of 100.00, and exports 10. That refunds 200.00. If ZINC may stand in for ALU,
  it refunds 100.00: ALU takes the ZINC, which expires sooner, and nothing is left for ZINC.
- **An amendment can cost a whole refund if the program has changed since.** A claim for 100.00 was approved, and
  then its material's limit was cut to 90 days. The trader corrected the import from 10 units to 11. They then owed
  100.00, and a new claim got `nothing_to_claim`.
- **A product can be rewritten after a rejection, and its old materials aren't kept.** A claim for 10.00 was rejected.
  The trader changed the product from 2 with 1 of waste to 10 with none, and the same export then claimed 100.00.
  `GET /amendments` shows nothing.

### What I tried

- Upgrades from four older builds (78b11e5, edff4e7, 14fdf29 and 47b0e36), each with stored claims and an amendment.
  The claims kept their amounts, and could be approved, rejected and struck. A repeat with an old `Idempotency-Key`
  got its first reply. As README.md says, an old copy's claim got 500, and it wouldn't start again.
- Four years of varied history for 100 traders: 4,799 claims with 1.6 million lines. No request took a second.
- 1,080 writes by six traders and six officers at once, each repeated under its `Idempotency-Key`, while connections
  to the database were cut 1,368 times. Claims' numbers, repayments and balances all came out right.
- Eleven lists and the expiry report, paged one item at a time. The year 1, a leap day, and an import that expires today.
- A claim just under the largest total, its approval and its debt, and one that is over. A claim of a million lines (63 s).
- Product corrections, claims' lines, decisions, amendments and repayments after five lopsided histories. None stalled.
