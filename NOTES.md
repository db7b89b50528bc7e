# Notes

## Open questions

SPEC.md is silent on these. Each says what the service does until the owner decides.

- **Is waste deducted by quantity or by value?** By quantity, since a trader submits no prices. If a
  tenth of a material ends as salable waste, a tenth of its duty is kept back. The wasted units still
  count as claimed.
- **What does an amendment do to a claim?** It strikes the claim's lines that relied on a line that
  it changed or removed, and the trader may claim those units afresh. The service doesn't know what
  has been paid out, so whoever pays has to recover or set off a claim's struck refund. Otherwise a trader
  could be paid for the same units again and again, by amending them back and forth.
- **Which time limits are there?** A general number of days from import to export, and one for any
  material that needs its own. There's no deadline for preparing the claim.
- **Does a new time limit, or a withdrawn substitute, reach back?** It applies to everything that's
  still unclaimed, however old. Claims that were already prepared stand.
- **May goods leave on the day of the import?** No. Declarations have dates and no times, so "after"
  means a later day. The last day of the time limit counts.
- **May one trader claim on another's imports?** No. And so that two can't claim on the same goods, a
  declaration's number can be in use only once in the whole service. A trader can therefore learn
  that a number is taken.
- **What if a trader takes a number that's another's?** The first to submit it keeps it. The rightful trader
  is refused, and can't claim on those goods until the first withdraws it. Staff can see who has it, but
  can't free it. The alternative is to let an officer withdraw a declaration.
- **Is there a limit on what a trader stores?** No. Struck lines are kept for good, so a trader who keeps
  amending a declaration and claiming again can add 100,000 lines with every two requests. A quota would
  stop that, but needs the size of the largest honest trader.
- **May a trader learn how busy the others are?** For now, yes. Products, declarations, amendments, claims
  and claims' lines each get their ids from one sequence, so the gaps in a trader's ids count what all the
  others added in between. They don't show who added it, or what it says. Hiding that would change the
  API's ids.

## What must always hold

1. An import supports only exports that leave after it and within the time limit, and that are made
   of its material or of one that it may stand in for.
2. No imported unit is claimed twice.
3. Refunds never exceed the duty paid on their import line, and salable waste earns none.
4. Among eligible imports, the one expiring soonest is used first.
5. No export is claimed for more material than went into it.
6. No claim goes on relying on a line that has been amended, and analysts see each claim that did.
7. A trader never sees or changes another's records, and only an officer changes the program.

## Other rules

- A material or a product has one unit wherever its code is used, and nothing is converted. A
  substitute stands in unit for unit, one way only, and its own substitutes don't follow from it. It
  keeps its own time limit, is refunded its own duty, and ranks with other imports by expiry alone.
- A product's `amount` of a material includes its `salable_waste`, which has to be less. Waste that
  can't be sold isn't deducted.
- The material in an export line is rounded down to six places, and the rest stays on the import.
- Each of a claim's lines has its duty and then its refund rounded down to a cent. That costs less than
  a cent a line, or less than two if there's salable waste, and it never comes back. It adds up over
  lines with no other limit, so it can take all of an import's duty. If 100,000 screws paid 700.00, then
  1,000 export lines of one screw each refund 0.00, where one line of 1,000 refunds 7.00.
- A claim serves its exports by date, then in the order that they were submitted, then by line and by
  material. Of imports that expire together, the older goes first, and then the one submitted first.
- An import with no duty is matched like any other.
- A claim takes what can be matched now, and the rest stays open for a later one. If nothing can, it's
  refused and uses no number. Each trader's claims are numbered from 1, with no gaps.
- An import that's submitted or amended later doesn't displace one that a claim already uses, even if
  it expires sooner.
- An account's changes are made one at a time. One that has waited 25 s for its turn is refused with 429
  and the code `busy`, and can be sent again. Different traders' changes run side by side, though one may
  wait a second or two while another's very large claim or amendment is saved.
- A change to the program waits for the claims that are being prepared, and new claims wait for it.
- Claims and the expiry report are refused until there's a general time limit.
- Only its trader amends a declaration. Lines are known by their numbers, any change to a line replaces
  it, and a new date replaces them all. An amendment that changes nothing is refused.
- An amendment that leaves no lines withdraws the declaration for good, and frees its number. Imports
  and exports are numbered separately.
- A product's materials can't be corrected while a claim's line relies on them. The trader first amends
  those exports. If the product itself has changed, it gets a new code.
- Today is the date in UTC, and no declaration may be dated after it. The expiry report runs from
  today, so it leaves out what has already expired.
- Codes are capital letters, digits, dots and hyphens, and a declaration's number is capital letters
  and digits. Both have up to 40.
- Sizes: 1,000 lines in a declaration, 1,000 export lines in a claim, 100 materials in a product,
  36,500 days in a time limit, and a trillion for a quantity, a duty, or one material of an export line.
  Quantities have up to six decimal places, and money, which is all in one currency, has two.
