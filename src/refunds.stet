// How much material an export accounts for, and how much duty comes back for it.
import sql { Row }
import ./amounts { Duty, Measure, Money, PositiveQuantity, Quantity }

// How much of a material goes into one unit of a product, and how much of that ends as waste that
// can be sold.
pub data Usage { amount: PositiveQuantity, salable_waste: Quantity } where salable_waste < amount
pub Usage is Row

// The material that went into `exported` units of a product, with its waste. Returns none if that's
// more than a Quantity can hold.
pub fn material_used(exported: PositiveQuantity, usage: Usage) -> Quantity? {
  spec exact = exported.units * usage.amount.units
  claim if result is some(used) {
    used.units * 1_000_000 <= exact < (used.units + 1) * 1_000_000
  }

  claim if exact <= 1_000_000_000_000 * 1_000_000 * 1_000_000 { result is not none }

  Quantity.of(Measure.units(try exported.units.mul_div(usage.amount.units, 1_000_000, :floor)))
}

// The duty that was paid on `part` of an import line's units, to the nearest cent. Half a cent goes
// up.
pub fn duty_on(part: Quantity, imported: PositiveQuantity, paid: Duty) -> Duty {
  require part <= imported
  claim (2 * result.units - 1) * imported.units <= 2 * paid.units * part.units
  claim 2 * paid.units * part.units < (2 * result.units + 1) * imported.units

  Money.units(paid.units.mul_div(part.units, imported.units, :half_up) else never)
}

// What's left of `duty` once the share that fell on salable waste is deducted.
pub fn after_waste(duty: Duty, usage: Usage) -> Duty {
  spec in_product = usage.amount.units - usage.salable_waste.units
  claim result.units * usage.amount.units <= duty.units * in_product
  claim duty.units * in_product < (result.units + 1) * usage.amount.units
  claim result <= duty

  kept = usage.amount - usage.salable_waste
  Money.units(duty.units.mul_div(kept.units, usage.amount.units, :floor) else never)
}

// The most of `duty` whose refund is within `limit`. Shares that were rounded up can come to more
// than was paid, so an import line's last ones may have to be cut.
pub fn duty_within(duty: Duty, usage: Usage, limit: Duty) -> Duty {
  spec in_product = usage.amount.units - usage.salable_waste.units
  spec too_much = (limit.units + 1) * usage.amount.units
  claim result <= duty and result.units * in_product < too_much
  claim result == duty or (result.units + 1) * in_product >= too_much
  claim never panics

  if after_waste(duty, usage) <= limit { return duty }

  kept = usage.amount - usage.salable_waste
  least_over = (limit.units + 1).mul_div(usage.amount.units, kept.units, :ceiling)
    else panic("it's at most `duty`, which is over")
  Money.units(least_over - 1)
}
