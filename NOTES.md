# Notes

## Open questions

SPEC.md is silent on these. Each says what the service does until the owner decides.

- **Is waste deducted by quantity or by value?** By quantity, since a trader submits no prices. If a
  tenth of a material ends as salable waste, a tenth of its duty is kept back. The wasted units still
  count as claimed.
- **What does an amendment do to a claim?** It strikes the claim's lines that relied on a line that
  it changed or removed, and the trader may claim those units afresh. The service doesn't know what
  has been paid out, so whoever pays has to recover or set off a claim's struck refund.
- **Which time limits are there?** A general number of days from import to export, and one for any
  material that needs its own. There's no deadline for preparing the claim.
- **Does a new time limit, or a withdrawn substitute, reach back?** It applies to everything that's
  still unclaimed, however old. Claims that were already prepared stand.
- **May goods leave on the day of the import?** No. Declarations have dates and no times, so "after"
  means a later day. The last day of the time limit counts.
- **May one trader claim on another's imports?** No. And so that two can't claim on the same goods, a
  declaration's number can be in use only once in the whole service. A trader can therefore learn
  that a number is taken.

## What must always hold

1. An import supports only exports that leave after it and within the time limit, and that are made
   of its material or of one that it may stand in for.
2. No imported unit is claimed twice.
3. Refunds never exceed the duty paid on their import line, and salable waste earns none.
4. Among eligible imports, the one expiring soonest is used first.
5. No export is claimed for more material than went into it.
6. No claim goes on relying on a line that has been amended, and analysts see each claim that did.
7. A trader never sees or changes another's records, and only an officer changes the program.
