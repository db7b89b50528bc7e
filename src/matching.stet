// Matches exports to imports. Nothing here reads the database or the clock.
import sql { Row }
import time { Date }
import ./amounts { Duty, PositiveQuantity, Quantity }
import ./refunds { Usage }

// An import line, and how much of its quantity and its duty earlier claims have left.
pub data Lot {
  id: Int,
  material: Text,
  stands_in_for: List<Text>,
  imported_on: Date,
  expires_on: Date,  // The last day on which an export that it supports may leave.
  quantity: PositiveQuantity,
  duty: Duty,
  unclaimed: Quantity,
  unrefunded: Duty,
} where unclaimed <= quantity

pub Lot is Row

// The quantity of one material that went into an export line, and hasn't been claimed for yet.
pub data Need {
  export_line_id: Int,
  material: Text,
  exported_on: Date,
  usage: Usage,
  quantity: Quantity,
}

// Some units of a lot that go to meet a need. `lot` and `need` are positions in their lists.
pub data Draw { need: Size, lot: Size, quantity: PositiveQuantity, duty: Duty, refund: Duty }

// Meets each need in turn, from the eligible lots that expire soonest. `lots` has to be in order of
// expiry, and that order also settles ties.
pub fn match_needs(needs: [Need], lots: [Lot]) -> List<Draw> {
  require every at in 1..lots.size { lots[at - 1].expires_on <= lots[at].expires_on }

  // An import supports only the exports that it's eligible for.
  claim every draw in result { is_sound(draw, needs, lots) }

  // Each draw's duty is its share to the nearest cent, or the most of that whose refund fits in
  // what the draws before it have left. It's refunded that duty, less the waste's.
  claim are_priced(result, needs, lots)

  // Rounding adds at most half a cent to a draw's refund. It takes less than a cent and a half off
  // it, unless all of the lot's duty has been refunded.
  claim every draw in result {
    lot = lots[draw.lot]
    is_all_refunded = refunded_on(result, draw.lot) == lot.unrefunded.units
    is_nearly_exact(draw, lot, needs[draw.need].usage, is_all_refunded)
  }

  // No imported unit is claimed twice.
  claim every at, lot in lots { drawn_from(result, at) <= lot.unclaimed.units }

  // No export is claimed for more than went into it.
  claim every at, need in needs { drawn_for(result, at) <= need.quantity.units }

  // A lot's refunds are at most what earlier claims have left of its duty.
  claim every at, lot in lots { refunded_on(result, at) <= lot.unrefunded.units }

  // A lot is only drawn on once every eligible lot that expires sooner, or that ties with it and is
  // listed first, has been used up.
  claim every turn, draw in result { uses_soonest(draw, result[..turn], needs, lots) }

  // A need only goes short if nothing is left that could meet it.
  claim every at, need in needs { is_met_or_exhausted(at, need, result, lots) }

  // No need takes units that an earlier one went short of.
  claim every draw in result { waits_its_turn(draw, result, needs, lots) }

  positions = lots_by_material(lots)
  var left = lots.map(lot => lot.unclaimed), duty_left = lots.map(lot => lot.unrefunded)
  var draws = List<Draw>()
  for need_at, need in needs {
    invariant is_tallied(draws, left, lots), are_in_order(draws, needs, lots)
    invariant is_duty_tallied(draws, duty_left, lots), are_priced(draws, needs, lots)
    invariant every draw in draws {
      draw.need < need_at and waits_its_turn(draw, draws, needs, lots)
    }

    invariant every at in 0..need_at { is_settled(at, needs[at], draws, left, lots) }

    candidates = positions.get(need.material) else continue
    meet(needs, need_at, lots, candidates, edit left, edit duty_left, edit draws)
  }

  prove every turn, draw in draws {
    lot = lots[draw.lot]
    is_all_refunded = refunded_on(draws, draw.lot) == lot.unrefunded.units
    is_nearly_exact(draw, lot, needs[draw.need].usage, is_all_refunded)
  } by {
    limit = lots[draw.lot].unrefunded.units - refunded_on(draws[..turn], draw.lot)
    rounding_is_small(draw, lots[draw.lot], needs[draw.need].usage, limit)
    refunds_only_grow(draws, turn)
  }

  draws
}

// Draws on each of `candidates` in turn, until one need is met. `left` and `duty_left` are what
// remains of each lot.
fn meet(
  needs: [Need],
  need_at: Size,
  lots: [Lot],
  candidates: [Size],
  edit left: List<Quantity>,
  edit duty_left: List<Duty>,
  edit draws: List<Draw>,
) {
  proved require need_at < needs.size, is_by_expiry(lots)
  proved require lists_suppliers(candidates, needs[need_at].material, lots, lots.size, lots.size)
  proved require is_tallied(draws, left, lots), are_in_order(draws, needs, lots)
  proved require is_duty_tallied(draws, duty_left, lots), are_priced(draws, needs, lots)
  proved require every draw in draws { is_sound(draw, needs, lots) }
  proved require drawn_for(draws, need_at) == 0
  claim is_tallied(draws, left, lots), are_in_order(draws, needs, lots)
  claim is_duty_tallied(draws, duty_left, lots), are_priced(draws, needs, lots)
  claim every draw in draws { is_sound(draw, needs, lots) }
  claim is_settled(need_at, needs[need_at], draws, left, lots)
  claim every at in 0..needs.size {
    at == need_at or drawn_for(draws, at) == drawn_for(old draws, at)
  }

  claim every at in 0..lots.size { left[at] <= (old left)[at] }
  claim every draw in draws {
    (old draws).has(draw) or (draw.need == need_at and (old left)[draw.lot] > 0)
  }

  need = needs[need_at]
  var wanted = need.quantity
  for tried, lot_at in candidates {
    invariant is_tallied(draws, left, lots), are_in_order(draws, needs, lots)
    invariant is_duty_tallied(draws, duty_left, lots), are_priced(draws, needs, lots)
    invariant every draw in draws { is_sound(draw, needs, lots) }
    invariant drawn_for(draws, need_at) + wanted.units == need.quantity.units
    invariant every at in 0..needs.size {
      at == need_at or drawn_for(draws, at) == drawn_for(old draws, at)
    }

    invariant every at in 0..lots.size { left[at] <= (old left)[at] }
    invariant every draw in draws {
      (old draws).has(draw) or (draw.need == need_at and (old left)[draw.lot] > 0)
    }

    invariant wanted == 0
      or every at in candidates[..tried] { left[at] == 0 or not is_eligible(lots[at], need) }

    if wanted == 0 { return }
    lot = lots[lot_at]
    if left[lot_at] == 0 or not is_in_time(lot, need.exported_on) { continue }

    quantity = min(wanted, left[lot_at])
    share = refunds.duty_on(quantity, lot.quantity, lot.duty)
    duty = refunds.duty_within(share, need.usage, limit: duty_left[lot_at])
    refund = refunds.after_waste(duty, need.usage)
    draw = Draw { need: need_at, lot: lot_at, quantity, duty, refund }
    prove every at in 0..lot_at {
      if is_eligible(lots[at], need) { left[at] == 0 }
    }

    prove uses_soonest(draw, draws, needs, lots)
    prove is_priced(draw, lot, need.usage, duty_left[lot_at].units)
    proof pricing_extends(draws, draw, needs, lots)
    draws.push(draw)
    left[lot_at] -= quantity
    duty_left[lot_at] -= refund
    wanted -= quantity
  }
}

pub fn is_in_time(lot: Lot, exported_on: Date) -> Bool {
  lot.imported_on < exported_on <= lot.expires_on
}

// For each material, the positions of the lots that can supply it, in order.
fn lots_by_material(lots: [Lot]) -> Map<Text, List<Size>> {
  claim is_index(result, lots, lots.size)

  var positions = Map<Text, List<Size>>()
  for at, lot in lots {
    invariant is_index(positions, lots, at)

    supplied = [copy lot.material] + lot.stands_in_for
    for done, material in supplied {
      invariant every other: Text {
        lists_suppliers(
          positions.get(other) else [],
          other,
          lots,
          at + 1,
          if supplied[..done].has(other) { at + 1 } else { at },
        )
      }

      positions.get_or_insert(material, []).push(at)
    }
  }

  positions
}

// ## The terms that the claims use

pub spec fn can_supply(lot: Lot, material: Text) -> Bool {
  lot.material == material or lot.stands_in_for.has(material)
}

spec fn is_eligible(lot: Lot, need: Need) -> Bool {
  can_supply(lot, need.material)
    and need.exported_on > lot.imported_on
    and need.exported_on <= lot.expires_on
}

spec fn drawn_from(draws: [Draw], lot: Int) -> Int {
  draws.sum(draw => if draw.lot == lot { draw.quantity.units } else { 0 })
}

spec fn drawn_for(draws: [Draw], need: Int) -> Int {
  draws.sum(draw => if draw.need == need { draw.quantity.units } else { 0 })
}

spec fn refunded_on(draws: [Draw], lot: Int) -> Int {
  draws.sum(draw => if draw.lot == lot { draw.refund.units } else { 0 })
}

spec fn is_sound(draw: Draw, needs: [Need], lots: [Lot]) -> Bool {
  draw.need < needs.size and draw.lot < lots.size and is_eligible(lots[draw.lot], needs[draw.need])
}

spec fn are_priced(draws: [Draw], needs: [Need], lots: [Lot]) -> Bool {
  every turn, draw in draws {
    draw.need < needs.size
      and draw.lot < lots.size
      and is_priced(
        draw,
        lots[draw.lot],
        needs[draw.need].usage,
        lots[draw.lot].unrefunded.units - refunded_on(draws[..turn], draw.lot),
      )
  }
}

// `limit` is the cents of the lot's duty that hadn't been refunded before this draw.
spec fn is_priced(draw: Draw, lot: Lot, usage: Usage, limit: Int) -> Bool {
  (duty, refund) = (draw.duty.units, draw.refund.units)
  in_product = usage.amount.units - usage.salable_waste.units
  twice_exact = 2 * lot.duty.units * draw.quantity.units
  is_cut = twice_exact >= (2 * duty + 1) * lot.quantity.units
  (2 * duty - 1) * lot.quantity.units <= twice_exact
    and is_share(refund, duty, in_product, usage.amount.units)
    and refund <= limit
    and if is_cut { (duty + 1) * in_product >= (limit + 1) * usage.amount.units }
}

// Whether `share` is `part / whole` of `total`, rounded down.
spec fn is_share(share: Int, total: Int, part: Int, whole: Int) -> Bool {
  share * whole <= total * part < (share + 1) * whole
}

// With no rounding, the refund would be `exact / scale` cents.
spec fn is_nearly_exact(draw: Draw, lot: Lot, usage: Usage, is_all_refunded: Bool) -> Bool {
  exact = lot.duty.units * draw.quantity.units * (usage.amount.units - usage.salable_waste.units)
  scale = lot.quantity.units * usage.amount.units
  (2 * draw.refund.units - 1) * scale <= 2 * exact
    and (2 * exact < (2 * draw.refund.units + 3) * scale or is_all_refunded)
}

spec fn uses_soonest(draw: Draw, earlier: [Draw], needs: [Need], lots: [Lot]) -> Bool {
  draw.need < needs.size and draw.lot < lots.size and every at, lot in lots {
    if is_eligible(lot, needs[draw.need])
        and (lot.expires_on < lots[draw.lot].expires_on or at < draw.lot) {
      drawn_from(earlier, at) == lot.unclaimed.units
    }
  }
}

spec fn waits_its_turn(draw: Draw, draws: [Draw], needs: [Need], lots: [Lot]) -> Bool {
  draw.need < needs.size and draw.lot < lots.size and every at in 0..draw.need {
    if is_eligible(lots[draw.lot], needs[at]) { drawn_for(draws, at) == needs[at].quantity.units }
  }
}

spec fn is_met_or_exhausted(need_at: Int, need: Need, draws: [Draw], lots: [Lot]) -> Bool {
  drawn_for(draws, need_at) == need.quantity.units or every at, lot in lots {
    if is_eligible(lot, need) { drawn_from(draws, at) == lot.unclaimed.units }
  }
}

// ## The terms that only the proofs use

proof fn rounding_is_small(draw: Draw, lot: Lot, usage: Usage, limit: Int) {
  require is_priced(draw, lot, usage, limit)
  claim is_nearly_exact(draw, lot, usage, draw.refund.units == limit)
}

proof fn pricing_extends(draws: [Draw], draw: Draw, needs: [Need], lots: [Lot]) {
  require are_priced(draws, needs, lots), draw.need < needs.size, draw.lot < lots.size

  spec limit = lots[draw.lot].unrefunded.units - refunded_on(draws, draw.lot)

  require is_priced(draw, lots[draw.lot], needs[draw.need].usage, limit)

  claim are_priced(draws + [draw], needs, lots)
}

proof fn refunds_only_grow(draws: [Draw], turn: Size) {
  require turn < draws.size

  spec draw = draws[turn]
  claim refunded_on(draws[..turn], draw.lot) + draw.refund.units <= refunded_on(draws, draw.lot)
}

spec fn is_by_expiry(lots: [Lot]) -> Bool {
  every later in 0..lots.size {
    every at in 0..later { lots[at].expires_on <= lots[later].expires_on }
  }
}

// `listed` is in order, and has only lots before `end` that can supply `material`. It has all of
// those that are before `complete_to`.
spec fn lists_suppliers(
  listed: [Size],
  material: Text,
  lots: [Lot],
  end: Int,
  complete_to: Int,
) -> Bool {
  end <= lots.size
    and complete_to <= end
    and listed.is_sorted()
    and (every at in listed { at < end and can_supply(lots[at], material) })
    and (every at in 0..complete_to {
      if can_supply(lots[at], material) { listed.has(at) }
    })
}

spec fn is_index(positions: Map<Text, List<Size>>, lots: [Lot], end: Int) -> Bool {
  every material: Text {
    lists_suppliers(positions.get(material) else [], material, lots, end, end)
  }
}

spec fn is_tallied(draws: [Draw], left: [Quantity], lots: [Lot]) -> Bool {
  left.size == lots.size and every at, lot in lots {
    drawn_from(draws, at) + left[at].units == lot.unclaimed.units
  }
}

spec fn is_duty_tallied(draws: [Draw], duty_left: [Duty], lots: [Lot]) -> Bool {
  duty_left.size == lots.size and every at, lot in lots {
    refunded_on(draws, at) + duty_left[at].units == lot.unrefunded.units
  }
}

spec fn are_in_order(draws: [Draw], needs: [Need], lots: [Lot]) -> Bool {
  every turn, draw in draws { uses_soonest(draw, draws[..turn], needs, lots) }
}

spec fn is_settled(need_at: Int, need: Need, draws: [Draw], left: [Quantity], lots: [Lot]) -> Bool {
  left.size == lots.size
    and drawn_for(draws, need_at) <= need.quantity.units
    and (drawn_for(draws, need_at) == need.quantity.units or every at, lot in lots {
      if is_eligible(lot, need) { left[at] == 0 }
    })
}
