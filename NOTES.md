# Notes

## Open questions

None.

## What must always hold

1. An import supports only exports that leave after it and within the time limit, and that are made
   of its material or of one that it may stand in for.
2. Among the claims that aren't rejected, no imported unit is claimed twice, and no export is claimed for more
   material than went into it.
3. Refunds never exceed the duty paid on their import line, and salable waste earns none, except by rounding.
4. Among eligible imports, the one expiring soonest is used first, however the money rounds.
5. No claim goes on relying on a line that has been amended or a declaration that has been withdrawn, and
   analysts see each claim that did, even if it was being prepared at that moment.
6. A trader never sees or changes another's records, and only an officer changes the program.
7. The only changes that staff can make to a trader's records are an officer's or an admin's: withdrawing a
   whole declaration, deciding a claim and recording a repayment. Each shows who made it, and a withdrawal
   or a rejection shows why.
8. For each trader, `paid` less `repaid` equals `approved` plus `owed`, and `owed` is never negative.
9. Nothing is paid on a rejected claim, or by an approval that leaves its trader in debt.
10. The amounts on a claim's lines, a decision with its `set_off` and `paid`, and a repayment never change.
11. Once an account's token is replaced, or `ADMIN_TOKEN` is changed, no earlier token acts as that account.
12. The shape of one trader's history never stalls a report or another trader's claim, and claims that are
    waiting never hold up a read.

## Other rules

These add to SPEC.md and README.md.

### The program

- There's a general time limit, and one for any material that needs its own. Claims and the expiry report get 409
  `no_time_limit` until there's a general one.
- Goods can't leave on the day of their import, and the limit's last day counts. There's no deadline for a claim.
- A change to the program applies to all that's unclaimed, including units that are struck later. Prepared claims stand.
- A substitute stands in unit for unit, one way only, and its own substitutes don't follow from it. It keeps its own
  time limit, is refunded its own duty, and ranks with other imports by expiry alone.

### Products and declarations

- A material or a product has one unit wherever its code is used, and nothing is converted.
- A product's `amount` of a material includes its `salable_waste`, which has to be less. The wasted units still count
  as claimed. Waste that can't be sold isn't deducted.
- A product's materials can't be corrected while a claim's line relies on them. The trader first amends those exports,
  unless the claim is rejected. The old materials aren't kept. If the product itself has changed, it gets a new code.
- Imports and exports are numbered separately, and each across the whole service.
- Today is the date in UTC, and no declaration may be dated after it. The expiry report runs from today, so it leaves
  out what has already expired.
- An amendment knows lines by their numbers. Any change to a line replaces it, and a new date replaces them all. One
  that changes nothing gets 409 `no_change`.
- An officer's withdrawal keeps the declaration's date. Amending or withdrawing one that's already withdrawn gets 409
  `withdrawn`.

### Claims

- A trader claims only on their own imports. One with no duty is matched like any other.
- A claim serves its exports by date, then in the order that they were submitted, then by line and by material. Of
  imports that expire together, the older goes first, and then the one submitted first.
- A claim takes what can be matched now, and the rest stays open for a later one. If nothing can, it's refused and uses
  no number. Each trader's claims are numbered from 1, with no gaps.
- An import that's submitted or amended later doesn't displace one that a claim already uses, even if it expires sooner.
- A line is cut on account of the refunds before it, in its own claim and in earlier ones. The cut isn't made up if one
  of those is later struck or rejected.
- Only refunds are held to the duty paid. With salable waste, the `duty` of an import line's claims may add up to more.

### Decisions and debts

- A second decision gets 409 `decided`, whatever its `refund`.
- An approval names the claim's present `refund`, which may be 0.00, or it gets 409 `refund_changed`. A negative one
  gets 400.
- A rejected claim keeps its number, its lines and its earlier strikes, and later amendments don't affect it. The
  trader may claim its units again even with nothing changed.
- A struck refund is owed even if it was set off and not paid. `was_approved` is as of that amendment.
- A repayment is above zero. More than the trader owes gets 409 `more_than_owed`, and an id that isn't a trader's
  gets 404.
- A trader has a balance once they have a claim, even a rejected one. Its totals have no upper limit.

### Waiting

- An account's changes are made one at a time, and one that's waiting for something else still has its turn. One that
  has waited 25 s for its turn gets 429 `busy`, and can be sent again.
- Each change to a trader's records takes effect wholly before or wholly after any other, whoever makes them, and
  neither fails because they came together. Different traders' changes run side by side, though one may wait a second
  or two while another's very large claim or amendment is saved.
- A change to a trader's records or to the program has five minutes in all, including its waits. If it's still waiting
  then, it gets 503 and isn't made.
- A change gets 401 if its token is replaced while it waits. One that's past its waits is finished.
- `decided_at`, `recorded_at` and `amended_at` are when the change began, before any wait for its trader. So they may
  not show which of two came first, though `was_approved` does.

### Privacy and sizes

- A trader may learn that a declaration's number is taken, and gaps in ids may show how busy the others are.
- There's no quota on what a trader stores, since an admin lets each trader in and can end their token.
- Codes are capital letters, digits, dots and hyphens, and a declaration's number is capital letters and digits. Both
  have up to 40. A reason has 1 to 1,000 characters, and a repayment's reference 1 to 100.
- The most allowed is 1,000 lines in a declaration, 1,000 export lines in a claim, 100 materials in a product, 36,500
  days in a time limit, and a trillion for a quantity, a duty, or one material of an export line. A body of over 1 MiB
  gets 413.
- Quantities have up to six decimal places, and money, which is all in one currency, has two.
