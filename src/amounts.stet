// Quantities and money. Both are exact, and their limits only keep them from overflowing.

// An amount of a material or a product, in whichever unit goes with its code.
pub type Measure = Decimal(6)
pub type Quantity = Measure where 0 <= it <= 1_000_000_000_000
pub type PositiveQuantity = Measure where 0 < it <= 1_000_000_000_000

pub const millionths_per_unit = Measure(1).units

pub type Money = Decimal(2)
pub type Duty = Money where 0 <= it <= 1_000_000_000_000
