const no_waste = Usage { amount: 2.5, salable_waste: 0 }
const a_tenth_wasted = Usage { amount: 2.5, salable_waste: 0.25 }

test "an export accounts for its waste too" {
  expect material_used(40, a_tenth_wasted) == 100
  expect material_used(0.000001, no_waste) == 0.000002
  expect material_used(400_000_000_000, no_waste) == 1_000_000_000_000
  expect material_used(400_000_000_001, no_waste) is none
  expect material_used(1_000_000_000_000, Usage { amount: 1_000_000, salable_waste: 0 }) is none
}

test "duty is shared by quantity, and rounded to the nearest cent" {
  expect duty_on(250, 1000, 80) == 20
  expect duty_on(1, 3, 1) == 0.33
  expect duty_on(2, 3, 1) == 0.67
  expect duty_on(0.999999, 1000, 5) == 0
  expect duty_on(1, 1000, 5) == 0.01
  expect duty_on(5, 1000, 5) == 0.03
  expect duty_on(3, 3, 1) == 1
  expect duty_on(1_000_000_000_000, 1_000_000_000_000, 1_000_000_000_000) == 1_000_000_000_000
}

test "salable waste earns no refund" {
  expect after_waste(20, no_waste) == 20
  expect after_waste(20, a_tenth_wasted) == 18
  expect after_waste(0.15, a_tenth_wasted) == 0.13
}

test "a duty is cut only as far as its refund has to be" {
  expect duty_within(20, no_waste, limit: 20) == 20
  expect duty_within(20, no_waste, limit: 19.99) == 19.99
  expect duty_within(20, no_waste, limit: 0) == 0
  expect duty_within(20, a_tenth_wasted, limit: 18) == 20
  expect duty_within(20, a_tenth_wasted, limit: 9) == 10.01
  expect duty_within(20, a_tenth_wasted, limit: 0) == 0.01

  nearly_all_wasted = Usage { amount: 1_000_000, salable_waste: 999_999.999999 }
  expect duty_within(1_000_000_000_000, nearly_all_wasted, limit: 0.99) == 999_999_999_999.99
}
