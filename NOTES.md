# Notes

## Open questions

None.

## What must always hold

1. An import supports only exports that leave after it and within the time limit, and that are made
   of its material or of one that it may stand in for.
2. No imported unit is claimed twice among the claims that aren't rejected.
3. Refunds never exceed the duty paid on their import line, and salable waste earns none, except by rounding.
4. Among eligible imports, the one expiring soonest is used first.
5. Among those claims, no export is claimed for more material than went into it.
6. No claim goes on relying on a line that has been amended or a declaration that has been withdrawn, and
   analysts see each claim that did, even if it was being prepared at that moment.
7. A trader never sees or changes another's records, and only an officer changes the program.
8. The only changes that staff can make to a trader's records are an officer's or an admin's: withdrawing a
   whole declaration, deciding a claim and recording a repayment. Each shows who made it, and a withdrawal
   or a rejection shows why.
9. For each trader, `paid` less `repaid` equals `approved` plus `owed`, and `owed` is never negative.
10. No approval pays a trader anything while leaving them in debt.
11. A rejected claim is never paid.
12. A decision, its `set_off` and `paid`, and a repayment never change.
13. A stored claim keeps its amounts, however they were rounded.
14. Rounding never changes which imports a claim uses, or how much of each.
15. Once an account's token is replaced, or `ADMIN_TOKEN` is changed, no earlier token acts as that account.
16. The shape of one trader's history never stalls a report or another trader's claim, and claims that are
    waiting never hold up a read.

## Other rules

- There's a general time limit, and one for any material that needs its own. There's no deadline for a
  claim. Goods can't leave on the day of their import, and the limit's last day counts.
- A change to the program applies to all that's unclaimed, and prepared claims stand.
- A trader claims only on their own imports. A declaration's number is in use only once in the whole
  service, so a trader may learn that one is taken.
- A material or a product has one unit wherever its code is used, and nothing is converted. A
  substitute stands in unit for unit, one way only, and its own substitutes don't follow from it. It
  keeps its own time limit, is refunded its own duty, and ranks with other imports by expiry alone.
- A product's `amount` of a material includes its `salable_waste`, which has to be less. Waste is
  deducted by quantity, and the wasted units still count as claimed. Waste that can't be sold isn't deducted.
- The material in an export line is rounded down to six places, and the rest stays on the import.
- A claim line's `duty` is its share of the import line's, to the nearest cent, and half a cent goes up. Its
  `refund` is that less the share on salable waste, rounded down.
- If that refund would take the import line's refunds past its duty, the line's `duty` is cut to the most whose
  refund fits, which may be 0.00. It still takes its units. The refunds that count are those of the claim's earlier
  lines, and of earlier claims' lines that aren't struck or rejected. A cut isn't made up if one of those goes later.
- Only refunds are held to the duty paid. With salable waste, the `duty` of an import line's claims may add up to more.
- Rounding adds up over lines, either way. If 100,000 screws paid 700.00, then 1,000 export lines of one screw each
  refund 10.00, where one line of 1,000 refunds 7.00. If they paid 400.00, those lines refund 0.00 and not 4.00.
- Rounding can give back some of the waste deduction, or lose a small line's whole refund. If 1,000 units paid 15.00
  and half of each is salable waste, 1,000 lines of one unit refund 10.00 and not 7.50. If they paid 10.00 and 1% is
  waste, those lines refund 0.00 and not 9.90.
- Nothing stops a trader from splitting exports to gain by rounding, since an officer can reject the claim.
- A claim serves its exports by date, then in the order that they were submitted, then by line and by
  material. Of imports that expire together, the older goes first, and then the one submitted first.
- An import with no duty is matched like any other.
- A claim takes what can be matched now, and the rest stays open for a later one. If nothing can, it's
  refused and uses no number. Each trader's claims are numbered from 1, with no gaps.
- An import that's submitted or amended later doesn't displace one that a claim already uses, even if
  it expires sooner.
- An account's changes are made one at a time. One that has waited 25 s for its turn is refused with 429
  and the code `busy`, and can be sent again. Different traders' changes run side by side, though one may
  wait a second or two while another's very large claim or amendment is saved.
- A change gets 401 if its token is replaced while it waits. One that's past its waits is finished.
- A change to the program waits for the claims that are being prepared, and new claims wait for it. It has five
  minutes in all, including its wait, and then gets 503 and isn't made.
- Each copy of the server makes up to ten changes at once, of which seven may be claims, and the rest wait within
  their time limits. That leaves connections for reads. Both numbers go up and down with `SQL_POOL`, which is 16 by default.
- Claims and the expiry report are refused until there's a general time limit.
- Only its trader restates a declaration. Lines are known by their numbers, any change to a line replaces
  it, and a new date replaces them all. An amendment that changes nothing is refused.
- An amendment strikes the claims' lines that relied on what it replaced, and the trader may claim those
  units afresh. If the claim was already approved, the trader owes those lines' refund, even if it was set
  off and not paid. An affected claim's `was_approved` is as of that amendment.
- An amendment that leaves no lines withdraws the declaration for good, and frees its number. Imports
  and exports are numbered separately.
- An officer or an admin may withdraw any trader's declaration, with a reason of 1 to 1,000 characters.
  That's an amendment with no lines and the same date, and is one of the trader's records. One that's
  already withdrawn is refused with 409 and the code `withdrawn`.
- A withdrawal, a decision or a repayment takes effect wholly before or wholly after any other change to that
  trader's records, and neither fails because they came together. Each has five minutes in all, including its
  wait. While one waits, it's still its account's turn, so a further change from that same account may get `busy`.
- An amendment's `amended_by` is the account that made it. For those from before that was recorded, it's
  the trader.
- A claim is pending until it's approved or rejected. A further decision gets 409 `decided`, whatever its `refund`.
- An approval names the claim's present `refund`, which may be 0.00, or it gets 409 `refund_changed`. A negative
  one gets 400. Its `set_off` is the lesser of that refund and what the trader owes, and `paid` is the rest.
- A rejection has a reason of 1 to 1,000 characters. The claim keeps its number, its lines and its earlier strikes,
  and what was left of its `refund` becomes its `rejected_refund`. It then relies on nothing, so later amendments
  don't affect it, and the trader may claim the same units again, even with nothing changed.
- A repayment is above zero, and has a reference of 1 to 100 characters. More than the trader owes gets 409
  `more_than_owed`, and an id that isn't a trader's gets 404. A reference may be used again.
- A trader has a balance once they have a claim, even a rejected one. Its totals have no upper limit.
- `decided_at`, `recorded_at` and `amended_at` are when the change began, before any wait for its trader. So
  they may not show which of two came first, though `was_approved` does.
- A product's materials can't be corrected while a claim's line relies on them. The trader first amends
  those exports, unless the claim is rejected. If the product itself has changed, it gets a new code.
- Today is the date in UTC, and no declaration may be dated after it. The expiry report runs from
  today, so it leaves out what has already expired.
- Codes are capital letters, digits, dots and hyphens, and a declaration's number is capital letters
  and digits. Both have up to 40.
- There's no quota on what a trader stores, since an admin lets each trader in and can end their token.
- Gaps in ids may show a trader how busy the others are.
- Sizes: 1,000 lines in a declaration, 1,000 export lines in a claim, 100 materials in a product,
  36,500 days in a time limit, and a trillion for a quantity, a duty, or one material of an export line.
  Quantities have up to six decimal places, and money, which is all in one currency, has two.
