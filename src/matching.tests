fn day(number: Int) -> Date { Date.from_day_number(20_000 + number) }

// A lot of steel, on which a duty of 1.00 was paid for each of 100 units.
fn steel(imported: Int, expires: Int, unclaimed: Quantity = 100) -> Lot {
  Lot {
    id: 0,
    material: "STEEL",
    imported_on: day(imported),
    expires_on: day(expires),
    quantity: 100,
    duty: 100,
    unclaimed,
    unrefunded: 100,
  }
}

fn alloy(imported: Int, expires: Int, unclaimed: Quantity = 100) -> Lot {
  Lot { ..steel(imported, expires, unclaimed), material: "ALLOY" }
}

// Alloy may stand in for steel, and both may for iron.
fn need_of(quantity: Quantity, exported: Int, material: Str = "STEEL") -> Need {
  substitutes: List<Text> = match material {
    "STEEL" => ["ALLOY"]
    "IRON" => ["ALLOY", "STEEL"]
    else => []
  }

  usage = Usage { amount: 1, salable_waste: 0.1 }
  Need {
    export_line_id: 0,
    material,
    substitutes: Frozen.of(substitutes),
    exported_on: day(exported),
    usage,
    quantity,
  }
}

// Each draw's need, lot and whole units.
fn matched(needs: [Need], lots: [Lot]) -> List<(Int, Int, Int)> {
  match_needs(needs, lots).map(draw => (Int(draw.need), Int(draw.lot), draw.quantity.to_int(:down)))
}

test "an export has to leave after the import, and by its last day" {
  lots = [steel(10, 20)]
  for exported in [9, 10, 21, 2_000_000] { expect matched([need_of(5, exported)], lots).is_empty() }
  for exported in [11, 20] { expect matched([need_of(5, exported)], lots) == [(0, 0, 5)] }
}

test "the lot that expires soonest goes first, even if it came later" {
  lots = [alloy(5, 20, unclaimed: 30), steel(1, 40)]
  expect matched([need_of(50, 10), need_of(90, 10)], lots) == [(0, 0, 30), (0, 1, 20), (1, 1, 80)]
}

test "a lot that's too new for one export is kept for the next" {
  lots = [alloy(15, 20), steel(1, 40)]
  expect matched([need_of(5, 10), need_of(5, 16)], lots) == [(0, 1, 5), (1, 0, 5)]
}

test "lots that expire together go in the order given" {
  expect matched([need_of(101, 10)], [steel(1, 20), steel(1, 20)]) == [(0, 0, 100), (0, 1, 1)]
}

test "a substitute shares its units between the materials that it supplies" {
  needs = [need_of(60, 10), need_of(60, 10, "ALLOY"), need_of(1, 10, "TIN")]
  expect matched(needs, [alloy(1, 20), steel(1, 30)]) == [(0, 0, 60), (1, 0, 40)]
}

test "a draw is refunded its share of the duty, less the waste's" {
  expect match_needs([need_of(40, 10)], [steel(1, 20)])
    == [Draw { need: 0, lot: 0, quantity: 40, duty: 40, refund: 36 }]
}

test "rounding can take nearly a cent and a half off a draw" {
  lot = Lot { ..steel(1, 20), duty: 1.49, unrefunded: 1.49 }
  need = Need { ..need_of(1, 10), usage: Usage { amount: 1, salable_waste: 0.000001 } }
  expect match_needs([need], [lot])
    == [Draw { need: 0, lot: 0, quantity: 1, duty: 0.01, refund: 0 }]
}

test "a lot whose duty has run out still gives its units, and the next lot's duty is its own" {
  lots = [Lot { ..steel(1, 20), unrefunded: 45 }, steel(1, 40)]
  expect match_needs([need_of(40, 10), need_of(40, 10), need_of(40, 10)], lots) == [
    Draw { need: 0, lot: 0, quantity: 40, duty: 40, refund: 36 },
    Draw { need: 1, lot: 0, quantity: 40, duty: 10.01, refund: 9 },
    Draw { need: 2, lot: 0, quantity: 20, duty: 0.01, refund: 0 },
    Draw { need: 2, lot: 1, quantity: 20, duty: 20, refund: 18 },
  ]
}

test "nothing comes of nothing" {
  expect matched([], [steel(1, 20)]).is_empty()
  expect matched([need_of(5, 10)], []).is_empty()
  expect matched([need_of(0, 10)], [steel(1, 20)]).is_empty()
  expect matched([need_of(5, 10)], [steel(1, 20, unclaimed: 0)]).is_empty()
}

type Obstacle = used_up | expired | too_new

// Going past each of these lots for each need would take more steps than a test is allowed.
test "matching takes time for its needs and its lots, and not for each pair of them" {
  (count, obstacle, is_substitute) = (100_000, each(Obstacle.all), each(false, true))
  in_the_way = match obstacle {
    :used_up => steel(1, 5000, unclaimed: 1)
    :expired => steel(1, 5)
    :too_new => steel(4000, 5000)
  }

  lots = List.filled(count, in_the_way)
    + [Lot { ..alloy(1, 9000), quantity: 100_000, unclaimed: 100_000 }]
  needs = List.filled_by(
    count,
    at => need_of(1, 10 + at / 100, if is_substitute { "IRON" } else { "STEEL" }),
  )
  expect matched(needs, lots)
    == List.filled_by(count, at => (Int(at), Int(if obstacle is :used_up { at } else { count }), 1))
}

test "a material that's listed twice as a substitute gives its units once" {
  need = Need { ..need_of(250, 10), substitutes: Frozen.of(["ALLOY", "STEEL", "ALLOY"]) }
  expect matched([need], [alloy(1, 20), steel(1, 30)]) == [(0, 0, 100), (0, 1, 100)]
}
