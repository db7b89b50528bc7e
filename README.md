# Drawback

A manufacturer who paid duty to import materials can sometimes get it back when they leave the country again inside
finished goods. Customs calls that refund a *drawback*. This service matches exported goods to earlier imports of
their materials, and works out how much of the duty can be refunded. It speaks JSON over HTTP, and keeps its data
in Postgres.

Officers enter the terms on which refunds are given, which are called *the program*. It says how long an import can
support an export, and which materials may stand in for others. Traders submit their products, and their *declarations*
of imports and exports. They then ask for a *claim*, which an officer approves or rejects. Analysts watch for
unclaimed imports that are about to expire, and for claims that an amended declaration has affected.

## Running it

You need Stet, and Postgres 14 or later. These commands build the server, and start it on a new, empty database that's
only for trying it out.

```sh
stet build
export ADMIN_TOKEN=$(openssl rand -hex 16)
DATA=$(mktemp -d) kit/bin/with-database tmp/main > server.log 2>&1 &
curl -s --retry 30 --retry-delay 1 --retry-all-errors -o /dev/null 127.0.0.1:8080/healthz
```

To keep real records, set `DATABASE_URL` and run `tmp/main` by itself. It makes its own tables, and any number of copies
can share them. If a setting is wrong, it names that setting and exits with status 2.

| Setting | What it is | Default |
|-|-|-|
| `DATABASE_URL` | The database, as in `postgres://user:password@localhost/drawback` | It has to be set |
| `ADMIN_TOKEN` | The first admin's token, of at least 16 bytes | It has to be set |
| `HOST`, `PORT` | Where the server listens | 127.0.0.1 and 8080 |
| `HOSTS` | The host names that it answers to, if it's called by one | None |
| `SQL_POOL` | How many connections each copy makes to the database, from 1 to 1,024 | 16 |

## A first claim

Run this in the same shell. Each call prints its reply and its status on a line.

```sh
call() {
  curl -s -w ' %{http_code}\n' -X "$2" "127.0.0.1:8080$3" -H "Authorization: Bearer $1" ${4:+--json "$4"}
}

# Imports can support exports for three years. Acme gets an account, which is number 2, and a token.
call $ADMIN_TOKEN PUT /time-limits/general '{"days": 1095}'
call $ADMIN_TOKEN POST /accounts '{"name": "Acme Bikes", "role": "trader"}'
ACME=$(call $ADMIN_TOKEN POST /accounts/2/token | cut -d '"' -f 4)

# A bike takes 2.5 units of steel, of which 0.25 is sold as scrap. The import's id is 1, and the export's is 2.
call $ACME POST /products '{"code": "BIKE",
  "materials": [{"material": "STEEL", "amount": 2.5, "salable_waste": 0.25}]}'
call $ACME POST /imports '{"number": "IM1", "date": "2026-01-10",
  "lines": [{"line": 1, "material": "STEEL", "quantity": 1000, "duty": 800}]}'
call $ACME POST /exports '{"number": "EX1", "date": "2026-06-01",
  "lines": [{"line": 1, "product": "BIKE", "quantity": 100}]}'

# The bikes took 250 of the 1,000 units. That's a duty of 200.00, less 20.00 for waste, so the refund is 180.00.
call $ACME POST /claims '{"exports": [2]}'
call $ADMIN_TOKEN POST /claims/1/approval '{"refund": 180}'

# The duty turns out to have been 600. That strikes the 180.00 off the claim, and a new claim refunds 135.00.
call $ACME POST /imports/1/amendments '{"reason": "Duty reassessed", "date": "2026-01-10",
  "lines": [{"line": 1, "material": "STEEL", "quantity": 1000, "duty": 600}]}'
call $ADMIN_TOKEN GET '/reports/affected-claims?declaration_id=1'
call $ACME POST /claims '{"exports": [2]}'

# Acme owes the 180.00 that it was paid. So all of the 135.00 is set off, and it repays the rest.
call $ADMIN_TOKEN POST /claims/2/approval '{"refund": 135}'
call $ADMIN_TOKEN POST /repayments '{"trader_id": 2, "amount": 45, "reference": "Cheque 17"}'
call $ACME GET /reports/balances
```

The last line shows that Acme owes nothing. `kill $!` then stops the server.

    {"items":[{"trader_id":2,"pending":0.00,"approved":135.00,"paid":180.00,"repaid":45.00,"owed":0.00}]} 200

## Accounts and routes

An account is a `trader`, an `analyst`, an `officer` or an `admin`. The last three are staff, and each
can do all that the one before can. Staff read every trader's records, and a trader only their own.

Only `ADMIN_TOKEN` signs in as account 1, the first admin, so asking for its token gets 409 `first_admin`. To change
`ADMIN_TOKEN`, restart every copy of the server with the new one.

**An admin is trusted with every other token.** They can issue one for any other account and use it, and what they then
do is recorded as that account's. The only sign is that its own token stops working.

| Who | Route | Body |
|-|-|-|
| Admin | `GET /accounts`, `POST /accounts` | `name`, `role` |
| Admin | `POST /accounts/:id/token`, for any account but 1, which ends its last token | |
| Officer | `PUT /time-limits/general`, `PUT` or `DELETE /time-limits/:material` | `days` |
| Officer | `PUT` or `DELETE /substitutes/:material/:substitute` | |
| Officer | `POST /imports/:id/withdrawal`, `POST /exports/:id/withdrawal`, for any trader's | `reason` |
| Officer | `POST /claims/:id/approval` | `refund`, as they examined it |
| Officer | `POST /claims/:id/rejection` | `reason` |
| Officer | `POST /repayments` | `trader_id`, `amount`, `reference` |
| Trader | `POST /products` | `code`, `materials` |
| Trader | `PUT /products/:id` | `materials` |
| Trader | `POST /imports`, `POST /exports` | `number`, `date`, `lines` |
| Trader | `POST /imports/:id/amendments`, `POST /exports/:id/amendments` | `reason`, `date`, and all the `lines` as they should be |
| Trader | `POST /claims` | `exports`, a list of ids |
| All | `GET /time-limits`, `/substitutes` | |
| All | `GET /products`, `/imports`, `/exports`, `/claims`, each also with `/:id` | |
| All | `GET /claims/:id/lines`, `/amendments`, `/repayments` | |
| All | `GET /reports/expiring?within_days=30`: unclaimed quantities nearing expiry | |
| All | `GET /reports/affected-claims`: what each amendment took off each claim | |
| All | `GET /reports/balances`: what each trader has claimed, been paid and owes | |

A list returns up to 500 `items`, or `?limit=`, and a `next` to pass as `?after=`. Narrow traders'
records with `?trader_id=`, declarations with `?number=`, claims with `?status=`, and amendments or
affected claims with `?declaration_id=`. A write that's repeated with the same `Idempotency-Key` header gets
its first reply, except that a request for a token gets a new one. An error is `{"error": "…"}`, with a `code` if a
client might act on it. `GET /healthz` needs no token. NOTES.md has the finer rules.

## How amounts are rounded

A claim has a line for each import line that went to each material of an export line. Its totals are their sums.

- The material in an export line is rounded down to six places, and the rest stays on the import.
- A line's `duty` is its share of the import line's duty, by quantity, to the nearest cent. Exactly half a cent goes
  up, and each line is rounded by itself. So a third of 200.00 is 66.67.
- Its `refund` is that `duty` less the share on salable waste, rounded down. `waste_deduction` is the difference.
- If that refund would take the import line's refunds past the duty that it paid, the line's `duty` is cut to the most
  whose refund fits. So three thirds of 200.00 get 66.67, 66.67 and 66.66, in one claim or in several. After many small
  lines that were rounded up, the cut can be more than a cent, and may leave 0.00. Lines that were struck or rejected
  don't count.

Rounding money never changes which imports a claim uses, or how much of each. But it adds up over many small lines,
either way. They can lose all of their refund, gain much more than is due, or win back some of the waste deduction.

## Amendments, decisions and debts

A trader corrects a declaration by amending it. That *strikes* the claims' lines that relied on whatever it replaced,
and the trader may claim those units afresh. An amendment with no lines withdraws the declaration for good, and frees
its number. Each amendment and affected claim has the id of whoever made it in `amended_by`.

A declaration's number can be in use only once. If the wrong trader has taken one, the rightful trader gets 409
`number_taken`. An officer finds who has it with `GET /imports?number=IM1`, and withdraws that declaration. That does
what the trader's own amendment with no lines would, and the trader sees the amendment and its reason.

A claim's `status` is `pending` until an officer makes it `approved` or `rejected`, which is final. It then shows
`decided_by` and `decided_at`. A rejected one also has its `rejection_reason`, what was left of its `refund` moves to
`rejected_refund`, and its imports and exports can be claimed again.

If lines are struck from a claim that's already approved, the trader owes their refund, and the affected claim has
`was_approved` true. An approval settles that debt first, as its `set_off`, and only the rest is `paid`. Money that
comes back is recorded as a repayment. A balance has `pending` and `approved`, which total the present `refund` of such
claims, and the totals `paid`, `repaid` and `owed`.

## Warnings to officers

**Look out for claims of many tiny lines, which can refund far more than is due.** If 1,000 screws paid 5.00, then 500
export lines of one screw each refund all of it, though half of the screws never left. Nothing stops a trader from
splitting exports in that way, so reject such a claim.

**Permitting a substitute can lower a refund.** The import that expires soonest goes first, even if it's a substitute
that another of the product's materials then lacks. Say that a product has 1 of ALU and 1 of ZINC, and a trader imports
10 of ZINC and later 10 of ALU, each with a duty of 100.00. Exporting 10 refunds 200.00. If ZINC may stand in for ALU,
it refunds 100.00, because ALU takes the ZINC.

**A repayment that's recorded in error can't be put right.** It's final, and a reference may be used again, so nothing
stops one cheque from being recorded twice. Look through the trader's repayments first, with
`GET /repayments?trader_id=`.

**A freed number goes to whoever submits it next,** even the trader who had it. The service can't know whose goods
they are.

Claims that were paid by hand need care too. See "Before an upgrade".

## How long things take

A claim of 100,000 lines takes about ten seconds, and striking or rejecting it takes about five. A claim adds up its
trader's open import lines of the materials that it needs, and the expiry report all that its reader can see. Each takes
a second or two for 600,000.

A change to the program waits for the claims that are being prepared, and new claims wait for it. **So one long claim
can hold up everyone's.** A claim of 600,000 lines took about a minute, and a change to the program during it made every
new claim wait as long. Reads weren't held up.

With the default `SQL_POOL`, each copy of the server makes up to ten changes at once, of which seven may be claims. The
rest wait, which leaves connections for reads. Both numbers go up and down with `SQL_POOL`.

## Before an upgrade

A new build updates the database as it starts. What to know depends on the build that you're leaving.

- **If it couldn't decide claims,** the service knows nothing of the payments that were made then. Every claim from then
  is pending, even one that was paid by hand, and what was struck from it isn't owed. Approving it records a new
  payment, and rejecting it frees its units, so officers should check those claims against the old books.
- **If it rounded duty down,** stop all of its copies first. The upgraded database refuses a line that's rounded the old
  way, so some of its claims would get 500, and it won't start again on that database. Claims that it prepared keep
  their amounts.
- **If it issued a token for account 1,** that token now gets 401. Use `ADMIN_TOKEN`.
- **If it didn't record who made an amendment,** its amendments show their trader in `amended_by`.

## What's proved, and what's only tested

The compiler proves some rules for every input. **The proofs stop at SQL.** They say nothing of which rows are loaded,
in what order, or what's saved. Those of a claim take as given each import's expiry date, each material's substitutes,
and what earlier claims have used. So the database checks the main rules again on each write, whichever route makes it.
Its checks of decisions and debts count on a trader's changes taking turns, which is only tested.

| Rule | Proved | Checked by the database | Only tested |
|-|-|-|-|
| An import supports only later exports, within its time limit, of its material or one that it stands in for | For the lines that a claim loaded | Yes, with its expiry date | |
| No imported unit is claimed twice, and no export for more than went into it | Within one claim | Across all claims | |
| Refunds never exceed the duty paid | Within one claim | Across all claims | |
| Each line's duty and refund are rounded and cut as described above | For the lines that a claim loaded, as is the rounding of an export's material | Yes, with the claim's totals | That old claims keep their amounts through an upgrade |
| The import that expires soonest goes first. An export goes short only if none is left for it, and a later one never takes what it lacked | For the lines that a claim loaded. Their order by date is checked on every claim | | That it loads the right lines, and how ties are ordered |
| An amendment replaces just the lines that differ, or all of them if it has a new date | Which lines it picks | That no claim relies on a replaced line, each strike has the right amendment, and no line is edited | That it saves what it picked, in its sender's name |
| An officer's withdrawal leaves no lines | That it asks for none, with the same date and the officer's reason, and adds none | That staff amend only to withdraw, with a reason | |
| A claim is decided once, by an officer or an admin | That it was pending when it was read, and that an approval named its refund | Yes. Only an approved claim is paid, and a rejected one frees just its own lines | |
| A debt is settled before anything is paid, and never by more than is owed | | Yes | |
| Staff change a trader's records only by a withdrawal, a decision or a repayment | That only those routes use the functions by which staff act for a trader | That each is an officer's or an admin's, and isn't edited | That staff have no other way in |
| A trader never sees or changes another's records, and a replaced token stops working | | That no token is stored for the first admin | The rest, and who may use each route |

The reports, claims' numbers, the refusal to correct a claimed product, and how long anything takes or waits are only
tested too.

`stet prove` runs the proofs, and `stet test --scripts` runs the tests. They compare the server with a plain model, try
every route as the wrong caller, race changes on one copy and on two, and send the largest requests. The scripts in
test/ need Python 3 and `psql`. The claim of 600,000 lines is in slow/, and is run by hand.
