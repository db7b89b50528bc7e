# drawback

A customs service that matches exported goods to earlier imports of their materials, and works out
how much of the duty can be refunded. It speaks JSON over HTTP, and keeps its data in Postgres.

## Running it

`stet build` writes the server to tmp/main. Give it a database on Postgres 14 or later, where it makes
its own tables, and a token of at least 16 bytes for the first admin. It listens on 127.0.0.1:8080,
unless `HOST` and `PORT` say otherwise.

    export ADMIN_TOKEN=$(openssl rand -hex 16)
    DATABASE_URL=postgres://user:password@localhost/drawback tmp/main &

To upgrade from a build that rounded duty down, stop all of its copies first. The upgraded database refuses a line
that's rounded the old way, so some of its claims would get 500. It won't start again on that database.

## A first claim

This starts from an empty database.

```sh
call() { curl -s -X "$2" "127.0.0.1:8080$3" -H "Authorization: Bearer $1" ${4:+--json "$4"}; }

call $ADMIN_TOKEN PUT /time-limits/general '{"days": 1095}'
call $ADMIN_TOKEN POST /accounts '{"name": "Acme Bikes", "role": "trader"}'
ACME=$(call $ADMIN_TOKEN POST /accounts/2/token | cut -d '"' -f 4)

call $ACME POST /products '{"code": "BIKE",
  "materials": [{"material": "STEEL", "amount": 2.5, "salable_waste": 0.25}]}'
call $ACME POST /imports '{"number": "IM1", "date": "2026-01-10",
  "lines": [{"line": 1, "material": "STEEL", "quantity": 1000, "duty": 800}]}'
call $ACME POST /exports '{"number": "EX1", "date": "2026-06-01",
  "lines": [{"line": 1, "product": "BIKE", "quantity": 100}]}'

# The bikes took 250 of the 1,000 units: a duty of 200.00, less 20.00 for waste, refunds 180.00.
call $ACME POST /claims '{"exports": [2]}'
call $ADMIN_TOKEN POST /claims/1/approval '{"refund": 180}'

# The duty turns out to have been 600. That strikes the 180.00, and a new claim refunds 135.00.
call $ACME POST /imports/1/amendments '{"reason": "Duty reassessed", "date": "2026-01-10",
  "lines": [{"line": 1, "material": "STEEL", "quantity": 1000, "duty": 600}]}'
call $ADMIN_TOKEN GET '/reports/affected-claims?declaration_id=1'
call $ACME POST /claims '{"exports": [2]}'

# Acme owes the 180.00 that it was paid. So all of the 135.00 is set off, and it repays the rest.
call $ADMIN_TOKEN POST /claims/2/approval '{"refund": 135}'
call $ADMIN_TOKEN POST /repayments '{"trader_id": 2, "amount": 45, "reference": "Cheque 17"}'
call $ACME GET /reports/balances
```

## Routes

An account is a `trader`, an `analyst`, an `officer` or an `admin`. The last three are staff, and each
can do all that the one before can. Staff read every trader's records, and a trader only their own.

Only `ADMIN_TOKEN` signs in as account 1, the first admin, so asking for its token gets 409 `first_admin`. One that
an older build issued for it gets 401. To change `ADMIN_TOKEN`, restart every copy of the server with the new one.

An admin is trusted with every other token. They can issue one for any other account and use it, and what they then do
is recorded as that account's. The only sign is that its own token stops working.

| Who | Route | Body |
|-|-|-|
| Admin | `GET /accounts`, `POST /accounts` | `name`, `role` |
| Admin | `POST /accounts/:id/token`, for any account but 1, which ends its last token | |
| Officer | `PUT /time-limits/general`, `PUT` or `DELETE /time-limits/:material` | `days` |
| Officer | `PUT` or `DELETE /substitutes/:material/:substitute` | |
| Officer | `POST /imports/:id/withdrawal`, `POST /exports/:id/withdrawal`, for any trader's | `reason` |
| Officer | `POST /claims/:id/approval` | `refund`, as they examined it |
| Officer | `POST /claims/:id/rejection` | `reason` |
| Officer | `POST /repayments` | `trader_id`, `amount`, `reference` |
| Trader | `POST /products` | `code`, `materials` |
| Trader | `PUT /products/:id` | `materials` |
| Trader | `POST /imports`, `POST /exports` | `number`, `date`, `lines` |
| Trader | `POST /imports/:id/amendments`, `POST /exports/:id/amendments` | `reason`, `date`, and all the `lines` as they should be |
| Trader | `POST /claims` | `exports`, a list of ids |
| All | `GET /time-limits`, `/substitutes` | |
| All | `GET /products`, `/imports`, `/exports`, `/claims`, each also with `/:id` | |
| All | `GET /claims/:id/lines`, `/amendments`, `/repayments` | |
| All | `GET /reports/expiring?within_days=30`: unclaimed quantities nearing expiry | |
| All | `GET /reports/affected-claims`: what each amendment took off each claim | |
| All | `GET /reports/balances`: what each trader has claimed, been paid and owes | |

A list returns up to 500 `items`, or `?limit=`, and a `next` to pass as `?after=`. Narrow traders'
records with `?trader_id=`, declarations with `?number=`, claims with `?status=`, and amendments or
affected claims with `?declaration_id=`. A write that's repeated with the same `Idempotency-Key` header gets
its first reply. An error is `{"error": "…"}`, with a `code` if a program might act on it. `GET /healthz` needs no
token. NOTES.md has the finer rules.

**Permitting a substitute can lower a refund.** The import that expires soonest goes first, even if it's a substitute
that another of the product's materials then lacks. Say that a product has 1 of ALU and 1 of ZINC, and a trader imports
10 of ZINC and later 10 of ALU, each with a duty of 100.00. Exporting 10 refunds 200.00. If ZINC may stand in for ALU,
it refunds 100.00, because ALU takes the ZINC.

## How amounts are rounded

- A claim line's `duty` is its share of the import line's duty, by quantity, to the nearest cent. Exactly half a
  cent goes up, and each line is rounded by itself. So a third of 200.00 is 66.67.
- Its `refund` is that `duty` less the share on salable waste, rounded down. `waste_deduction` is the difference.
- A claim's totals are the sums of its lines.
- The material in an export line is rounded down to six places. Rounding money never changes which imports a claim
  uses, or how much of each.

**An import line never refunds more than it paid.** If a line's refund would take it past that, the line's `duty` is
cut to the most whose refund fits. So three thirds of 200.00 get 66.67, 66.67 and 66.66, in one claim or in several.
After many small lines that were rounded up, the cut can be more than a cent, and may leave 0.00. Lines that were
struck or rejected don't count.

**Officers should look out for claims of many tiny lines, which can refund far more than is due.** If 1,000 screws
paid 5.00, then 500 export lines of one screw each refund all of it, though half of the screws never left. Nothing
stops a trader from splitting exports in that way, so reject such a claim.

Claims that were prepared when `duty` was rounded down keep their amounts.

## Decisions and debts

A claim's `status` is `pending` until an officer makes it `approved` or `rejected`, which is final. It then shows
`decided_by` and `decided_at`. A rejected one also has its `rejection_reason`, its `refund` moves to
`rejected_refund`, and its imports and exports can be claimed again.

If an amendment or a withdrawal strikes lines of a claim that's already approved, the trader owes their refund,
and the affected claim has `was_approved` true. An approval settles that debt first, as its `set_off`, and only the
rest is `paid`. Money that comes back is recorded as a repayment. A balance has `pending` and `approved`, which
total the present `refund` of such claims, and the totals `paid`, `repaid` and `owed`.

**A repayment that's recorded in error can't be put right.** It's final, and a reference may be used again, so nothing
stops one cheque from being recorded twice. Officers should look through the trader's repayments first, with
`GET /repayments?trader_id=`.

**The service knows nothing of payments made before it could decide claims.** Every claim from then is pending, even
one that was paid by hand, and what was struck from it isn't owed. Approving it records a new payment, and rejecting
it frees its units, so check those claims against the old books.

## A number that the wrong trader took

A declaration's number can be in use only once, so the rightful trader gets `number_taken`. An officer finds
who has it with `GET /imports?number=IM1`, and withdraws that declaration. That does what the trader's own
amendment with no lines would: it strikes the claims' lines that relied on it, and frees the number. The trader
sees the amendment and its reason. Each amendment and affected claim has the id of whoever made it in `amended_by`.

The service can't know whose goods they are. So a freed number goes to whoever submits it next, even the
trader who had it.

## What's proved, and what isn't

**Proved** of how a claim's lines are worked out, from the import and export lines that were loaded for it:

- An import supports only exports that leave after it and by its expiry date, and that are made of its
  material or of one that it stands in for.
- What's open of an export line is the material that went into it, rounded down to six places, less what
  has been claimed.
- A claim takes no more of an import line than is unclaimed, and no more for an export line than is open.
- A claim refunds no more on an import line than is left of its duty.
- A claim line's `duty` is its share to the nearest cent. If that would refund more than is left, it's cut to the
  most that fits. Its `refund` is that `duty` less the share on salable waste, rounded down.
- Rounding adds at most half a cent to one line's refund. It takes off less than a cent and a half, unless all of
  the import line's duty has been refunded. These limits are for each line, so over many small lines a trader can
  gain or lose much of a refund, or get some of it for salable waste.
- Of the imports that could support an export, the one that expires soonest is used up first. In a tie, it's the
  one that was loaded first.
- An export goes short only when no import that could support it is left. Exports are served in the order that
  they were loaded, so a later one never takes what an earlier one went short of.

**Proved** of amendments and decisions:

- An amendment picks out just the lines that it changes, removes or adds, or every line if there's a new date.
- An officer's withdrawal asks for an amendment with no lines, the officer's reason and the same date. It never
  adds a line.
- A decision succeeds only if its claim was pending when it was read. An approval also needs that claim's `refund`
  to be the one that the officer sent.
- Only the withdrawal routes use the function by which staff amend for a trader. Only the routes for decisions and
  repayments use those by which staff settle with one. That staff have no other way in is only tested.

**The proofs stop at SQL.** They say nothing of which rows are loaded, in what order, or what's saved. They take as
given each import's expiry date, each material's substitutes, and what earlier claims have used. So the rules that
span several claims aren't proved, such as that no unit is claimed twice and that refunds never exceed the duty paid.
Nor are striking a claim's lines, debts, set-offs or what's paid. Those are checked or tested, as follows. That lines
were loaded in order of their dates is checked on every claim.

**Checked by the database** on each write, whichever route makes it:

- Across all claims that aren't rejected, leaving out struck lines: an import line's claims are within its
  quantity and its refunds within its duty, an export line's claims are within the material that went into it,
  and no claim relies on a line that has been amended.
- For each claim line as it's added, by the program and the product as they then stand: its expiry date
  is the one that the time limits give, its export left after its import and by that date, its import is
  of the export's material or a permitted substitute, and its duty and refund are right to the cent,
  including any cut.
- A claim's duty and refund, as it was prepared, are the sums of its lines'.
- A current line has its declaration's date and kind, and a withdrawn declaration has none.
- No line is deleted, and what it says is never edited. A claim line is struck only by the first amendment
  to replace its import line or its export line, and stays struck.
- An amendment in the name of anyone but its trader is an officer's or an admin's, has a reason, and leaves the
  declaration withdrawn. No amendment is edited.
- No token is stored for the first admin.
- A claim starts as pending, and only an approved one has anything set off or paid. No decided claim is edited, and
  no repayment is edited or deleted. Both are in the name of an officer or an admin.
- An approval's `set_off` and `paid` add up to the claim's refund at that time, and it pays nothing if it leaves a
  debt. No approval or repayment settles more than is owed.
- A rejection has a reason, and frees all of its claim's lines that weren't struck, and no others. None is struck later.

The last two count on a trader's changes taking turns, which the server sees to.

**Only tested:** that a claim finds every open export, and every open import that it could reach, and lists them in
the right order, so that the soonest to expire really goes first; that it loads no other import; that it finds how
much of each import's duty is left; that stored claims keep their amounts through an upgrade; that an amendment saves
what was picked out, in the name of whoever sent it; that a claimed product can't be corrected; claims' numbers; the
reports, including the balances; who may see and do what; that a token ends when it's replaced; that changes to a
trader's records which are sent at once take turns, whoever makes them; and how long anything takes or waits. The
tests include:

- A plain model with two traders, several products, fractions and declarations of several lines. Claims,
  their totals, amendments, officers' withdrawals, decisions, repayments and all three reports are compared with it
  after each generated step. It keeps a running debt, where the server takes `owed` to be `paid` less `repaid`
  and `approved`. A second run of it starts with an import whose duty is about to run out.
- A generated test that tries every route with another trader's records, and every write as an analyst.
  It can't make up a `salable_waste`, and it lets declaration numbers repeat. Other tests cover both.
  It also checks that an admin's writes leave traders' records alone, apart from repayments and what it can't
  repeat: amendments, withdrawals and decisions. Scenes and the model cover those.
- A scene that's played with and without one trader's records, in which another trader has to be sent the
  same bytes. It leaves out the two things that NOTES.md says a trader can learn, which are that a number
  is taken and how many ids others have used. It doesn't compare how long replies take.
- A withdrawal that races a claim, on one server and on two, or an amendment. One that waits 33 s for a claim,
  and a trader's changes that wait as long for one. A withdrawal of 100,000 claim lines, which takes about five seconds.
- Decisions that race each other, an amendment or a repayment, or wait 33 s for an amendment. On two servers, an
  approval that races another, or an amendment. A rejection of 100,000 lines, which takes about as long as their
  withdrawal, and a debt of more cents than 64 bits hold.
- Claims sent at once to two servers, several traders' large claims at once, a claim while the program
  changes, and a claim of 100,000 lines, which takes about ten seconds. Another as large uses up its import's duty
  halfway through.
- Generated replacements of tokens and of `ADMIN_TOKEN`, and changes whose token is replaced while they wait.
- Reads while more claims, withdrawals or changes to the program are waiting than the server has connections. In slow/,
  which the gate doesn't run, a change to the program and 20 claims wait for a claim of 600,000 lines.
- A substitute that's permitted for 100 materials: a claim for one unit among 200,000 of its open import lines, which
  takes under a second, and a claim that uses 100,000 of them, which takes about ten.
- A count of the rows that Postgres reads for one trader's claims and for the reports, after four lopsided histories of
  another's. A claim still adds up its own trader's open lines of the materials that it needs, and the expiry report
  all that its reader can see. Each takes a second or two for 600,000.

The scripts in test/ need Python 3 and `psql`.
