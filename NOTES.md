# Notes

## Open questions

- **Should an admin be able to sign in as a trader?** The admin hands out every token, so they can make one
  for a trader and use it. What they then do is recorded as that trader's, and rule 8 can't tell. The
  trader's own token stops working, which is the only sign of it.

## What must always hold

1. An import supports only exports that leave after it and within the time limit, and that are made
   of its material or of one that it may stand in for.
2. No imported unit is claimed twice.
3. Refunds never exceed the duty paid on their import line, and salable waste earns none.
4. Among eligible imports, the one expiring soonest is used first.
5. No export is claimed for more material than went into it.
6. No claim goes on relying on a line that has been amended or a declaration that has been withdrawn, and
   analysts see each claim that did, even if it was being prepared at that moment.
7. A trader never sees or changes another's records, and only an officer changes the program.
8. The only change that staff can make to a trader's records is an officer's or an admin's withdrawal of
   a whole declaration, and it always shows who made it and why.

## Other rules

- There's a general time limit, and one for any material that needs its own. There's no deadline for a
  claim. Goods can't leave on the day of their import, and the limit's last day counts.
- A change to the program applies to all that's unclaimed, and prepared claims stand.
- A trader claims only on their own imports. A declaration's number is in use only once in the whole
  service, so a trader may learn that one is taken.
- A material or a product has one unit wherever its code is used, and nothing is converted. A
  substitute stands in unit for unit, one way only, and its own substitutes don't follow from it. It
  keeps its own time limit, is refunded its own duty, and ranks with other imports by expiry alone.
- A product's `amount` of a material includes its `salable_waste`, which has to be less. Waste is
  deducted by quantity, and the wasted units still count as claimed. Waste that can't be sold isn't deducted.
- The material in an export line is rounded down to six places, and the rest stays on the import.
- Each of a claim's lines has its duty and then its refund rounded down to a cent. That costs less than
  a cent a line, or less than two if there's salable waste, and it never comes back. It adds up over
  lines with no other limit, so it can take all of an import's duty. If 100,000 screws paid 700.00, then
  1,000 export lines of one screw each refund 0.00, where one line of 1,000 refunds 7.00.
- A claim serves its exports by date, then in the order that they were submitted, then by line and by
  material. Of imports that expire together, the older goes first, and then the one submitted first.
- An import with no duty is matched like any other.
- A claim takes what can be matched now, and the rest stays open for a later one. If nothing can, it's
  refused and uses no number. Each trader's claims are numbered from 1, with no gaps.
- An import that's submitted or amended later doesn't displace one that a claim already uses, even if
  it expires sooner.
- An account's changes are made one at a time. One that has waited 25 s for its turn is refused with 429
  and the code `busy`, and can be sent again. Different traders' changes run side by side, though one may
  wait a second or two while another's very large claim or amendment is saved.
- A change to the program waits for the claims that are being prepared, and new claims wait for it.
- Claims and the expiry report are refused until there's a general time limit.
- Only its trader restates a declaration. Lines are known by their numbers, any change to a line replaces
  it, and a new date replaces them all. An amendment that changes nothing is refused.
- An amendment strikes the claims' lines that relied on what it replaced, and the trader may claim those
  units afresh. Whoever pays recovers or sets off the struck refund.
- An amendment that leaves no lines withdraws the declaration for good, and frees its number. Imports
  and exports are numbered separately.
- An officer or an admin may withdraw any trader's declaration, with a reason of 1 to 1,000 characters.
  That's an amendment with no lines and the same date, and is one of the trader's records. One that's
  already withdrawn is refused with 409 and the code `withdrawn`.
- A withdrawal takes effect wholly before or wholly after a change that its trader is making, and neither
  fails because they came together. Each has five minutes in all, including its wait. While one waits, it's
  still its account's turn, so a further change from that same account may get `busy`.
- An amendment's `amended_by` is the account that made it. For those from before that was recorded, it's
  the trader.
- A product's materials can't be corrected while a claim's line relies on them. The trader first amends
  those exports. If the product itself has changed, it gets a new code.
- Today is the date in UTC, and no declaration may be dated after it. The expiry report runs from
  today, so it leaves out what has already expired.
- Codes are capital letters, digits, dots and hyphens, and a declaration's number is capital letters
  and digits. Both have up to 40.
- There's no quota on what a trader stores, since an admin lets each trader in and can end their token.
- Gaps in ids may show a trader how busy the others are.
- Sizes: 1,000 lines in a declaration, 1,000 export lines in a claim, 100 materials in a product,
  36,500 days in a time limit, and a trillion for a quantity, a duty, or one material of an export line.
  Quantities have up to six decimal places, and money, which is all in one currency, has two.
