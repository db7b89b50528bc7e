// Matches exports to imports. Nothing here reads the database or the clock.
import sql { Row }
import time { Date }
import ./amounts { Duty, PositiveQuantity, Quantity }
import ./refunds { Usage }

// An import line, and how much of its quantity and its duty earlier claims have left.
pub data Lot {
  id: Int,
  material: Text,
  imported_on: Date,
  expires_on: Date,  // The last day on which an export that it supports may leave.
  quantity: PositiveQuantity,
  duty: Duty,
  unclaimed: Quantity,
  unrefunded: Duty,
} where unclaimed <= quantity

pub Lot is Row

// The quantity of one material that went into an export line, and hasn't been claimed for yet.
pub data Need {
  export_line_id: Int,
  material: Text,
  substitutes: Frozen<List<Text>>,  // The materials that may stand in for it.
  exported_on: Date,
  usage: Usage,
  quantity: Quantity,
}

// Some units of a lot that go to meet a need. `lot` and `need` are positions in their lists.
pub data Draw { need: Size, lot: Size, quantity: PositiveQuantity, duty: Duty, refund: Duty }

// Meets each need in turn, from the eligible lots that expire soonest. `lots` has to be in order of
// expiry, and that order also settles ties. A material has one time limit, so its lots are then in
// order of import too, and it panics if they aren't.
pub fn match_needs(needs: [Need], lots: [Lot]) -> List<Draw> {
  require every at in 1..lots.size { lots[at - 1].expires_on <= lots[at].expires_on }
  require every at in 1..needs.size { needs[at - 1].exported_on <= needs[at].exported_on }

  // An import supports only the exports that it's eligible for.
  claim every draw in result { is_sound(draw, needs, lots) }

  // Each draw's duty is its share to the nearest cent, or the most of that whose refund fits in
  // what the draws before it have left. It's refunded that duty, less the waste's.
  claim are_priced(result, needs, lots)

  // Rounding adds at most half a cent to a draw's refund. It takes less than a cent and a half off
  // it, unless all of the lot's duty has been refunded.
  claim every draw in result {
    lot = lots[draw.lot]
    is_all_refunded = refunded_on(result, draw.lot) == lot.unrefunded.units
    is_nearly_exact(draw, lot, needs[draw.need].usage, is_all_refunded)
  }

  // No imported unit is claimed twice.
  claim every at, lot in lots { drawn_from(result, at) <= lot.unclaimed.units }

  // No export is claimed for more than went into it.
  claim every at, need in needs { drawn_for(result, at) <= need.quantity.units }

  // A lot's refunds are at most what earlier claims have left of its duty.
  claim every at, lot in lots { refunded_on(result, at) <= lot.unrefunded.units }

  // A lot is only drawn on once every eligible lot that expires sooner, or that ties with it and is
  // listed first, has been used up.
  claim every turn, draw in result { uses_soonest(draw, result[..turn], needs, lots) }

  // A need only goes short if nothing is left that could meet it.
  claim every at, need in needs { is_met_or_exhausted(at, need, result, lots) }

  // No need takes units that an earlier one went short of.
  claim every draw in result { waits_its_turn(draw, result, needs, lots) }

  var queues = Queues.of(lots)
  var left = lots.map(lot => lot.unclaimed), duty_left = lots.map(lot => lot.unrefunded)
  var draws = List<Draw>()
  for need_at, need in needs {
    invariant is_duty_tallied(draws, duty_left, lots), are_priced(draws, needs, lots)
    invariant every draw in draws {
      draw.need < need_at and waits_its_turn(draw, draws, needs, lots)
    }

    invariant every at in 0..need_at { is_settled(at, needs[at], draws, left, lots) }
    invariant need_at == needs.size
      or skips_only_spent(queues.first, lots, left, needs[need_at].exported_on)

    fronts = queues.fronts_for(need, lots, left)
    meet(needs, need_at, lots, queues.next, fronts, edit left, edit duty_left, edit draws)
  }

  prove every turn, draw in draws {
    lot = lots[draw.lot]
    is_all_refunded = refunded_on(draws, draw.lot) == lot.unrefunded.units
    is_nearly_exact(draw, lot, needs[draw.need].usage, is_all_refunded)
  } by {
    limit = lots[draw.lot].unrefunded.units - refunded_on(draws[..turn], draw.lot)
    rounding_is_small(draw, lots[draw.lot], needs[draw.need].usage, limit)
  }

  draws
}

// Draws on the soonest of `fronts`, and moves that along its queue, until one need is met. `left`
// and `duty_left` are what remains of each lot.
fn meet(
  needs: [Need],
  need_at: Size,
  lots: [Lot],
  next: [Size],
  take fronts: List<Size>,
  edit left: List<Quantity>,
  edit duty_left: List<Duty>,
  edit draws: List<Draw>,
) {
  proved require need_at < needs.size, is_by_expiry(lots)
  proved require are_linked(next, lots, 0), lead_to_all(fronts, needs[need_at], lots, left)
  proved require is_tallied(draws, left, lots), are_in_order(draws, needs, lots)
  proved require is_duty_tallied(draws, duty_left, lots), are_priced(draws, needs, lots)
  proved require every draw in draws { is_sound(draw, needs, lots) }
  proved require drawn_for(draws, need_at) == 0
  claim is_tallied(draws, left, lots), are_in_order(draws, needs, lots)
  claim is_duty_tallied(draws, duty_left, lots), are_priced(draws, needs, lots)
  claim every draw in draws { is_sound(draw, needs, lots) }
  claim is_settled(need_at, needs[need_at], draws, left, lots)
  claim every at in 0..needs.size {
    at == need_at or drawn_for(draws, at) == drawn_for(old draws, at)
  }

  claim every at in 0..lots.size { left[at] <= (old left)[at] }
  claim every draw in draws {
    (old draws).has(draw) or (draw.need == need_at and (old left)[draw.lot] > 0)
  }

  need = needs[need_at]
  var wanted = need.quantity
  while wanted > 0 {
    invariant drawn_for(draws, need_at) + wanted.units == need.quantity.units

    // No lot that this need could use is behind a front, so the least front is the soonest.
    invariant wanted == 0 or lead_to_all(fronts, need, lots, left)

    queue = fronts.find_min_by(at => at) else return
    lot_at = fronts[queue]
    if lot_at == lots.size { return }
    lot = lots[lot_at]

    // If this lot came in too late, so did the rest of its queue.
    fronts[queue] = if lot.imported_on < need.exported_on { next[lot_at] } else { lots.size }
    if left[lot_at] == 0 or not is_in_time(lot, need.exported_on) { continue }

    quantity = min(wanted, left[lot_at])
    share = refunds.duty_on(quantity, lot.quantity, lot.duty)
    duty = refunds.duty_within(share, need.usage, limit: duty_left[lot_at])
    refund = refunds.after_waste(duty, need.usage)
    draw = Draw { need: need_at, lot: lot_at, quantity, duty, refund }
    prove every at in 0..lot_at {
      if is_eligible(lots[at], need) { left[at] == 0 }
    }

    prove is_priced(draw, lot, need.usage, duty_left[lot_at].units)
    draws.push(draw)
    left[lot_at] -= quantity
    duty_left[lot_at] -= refund
    wanted -= quantity
  }
}

pub fn is_in_time(lot: Lot, exported_on: Date) -> Bool {
  lot.imported_on < exported_on <= lot.expires_on
}

// Each material's lots, as positions that are linked in order. A queue ends at `lots.size`. A lot
// is in just one, however many materials it may stand in for.
type Queues { first: Map<Text, Size>, next: List<Size> }

fn Queues.of(lots: [Lot]) -> Queues {
  claim are_linked(result.next, lots, 0), start_from(result.first, lots, 0)

  var first = Map<Text, Size>(), next = List<Size>.filled(lots.size, lots.size)
  for at, lot in reverse lots {
    invariant are_linked(next, lots, at), start_from(first, lots, at)

    if first.get(lot.material) is some(later) {
      if lots[later].imported_on < lot.imported_on { panic("a material has one time limit") }
      next[at] = later
    } else {
      next[at] = lots.size
    }

    first[lot.material] = at
  }

  Queues { first, next }
}

// Where the queue now begins for the need's material, and for each of its substitutes.
fn Queues.fronts_for(edit self, need: Need, lots: [Lot], left: [Quantity]) -> List<Size> {
  proved require are_linked(@next, lots, 0), skips_only_spent(@first, lots, left, need.exported_on)
  claim @next == old @next, skips_only_spent(@first, lots, left, need.exported_on)
  claim lead_to_all(result, need, lots, left)

  var fronts: List<Size> = [@front(need.material, need.exported_on, lots, left)]
  for substitute in need.substitutes.value {
    fronts.push(@front(substitute, need.exported_on, lots, left))
  }

  fronts
}

// Drops the lots that are used up or have expired by `day`, since no later need can use them.
fn Queues.front(edit self, material: Text, day: Date, lots: [Lot], left: [Quantity]) -> Size {
  proved require are_linked(@next, lots, 0), skips_only_spent(@first, lots, left, day)
  claim @next == old @next, skips_only_spent(@first, lots, left, day)
  claim is_front(result, material, lots, left, day)

  var at = @first.get(material) else return lots.size
  while at < lots.size and (left[at] == 0 or lots[at].expires_on < day) {
    invariant is_front(at, material, lots, left, day)

    at = @next[at]
  }

  @first[material] = at
  at
}

// ## The terms that the claims use

pub spec fn can_supply(lot: Lot, need: Need) -> Bool {
  lot.material == need.material or need.substitutes.has(lot.material)
}

spec fn is_eligible(lot: Lot, need: Need) -> Bool {
  can_supply(lot, need)
    and need.exported_on > lot.imported_on
    and need.exported_on <= lot.expires_on
}

spec fn drawn_from(draws: [Draw], lot: Int) -> Int {
  draws.sum(draw => if draw.lot == lot { draw.quantity.units } else { 0 })
}

spec fn drawn_for(draws: [Draw], need: Int) -> Int {
  draws.sum(draw => if draw.need == need { draw.quantity.units } else { 0 })
}

spec fn refunded_on(draws: [Draw], lot: Int) -> Int {
  draws.sum(draw => if draw.lot == lot { draw.refund.units } else { 0 })
}

spec fn is_sound(draw: Draw, needs: [Need], lots: [Lot]) -> Bool {
  draw.need < needs.size and draw.lot < lots.size and is_eligible(lots[draw.lot], needs[draw.need])
}

spec fn are_priced(draws: [Draw], needs: [Need], lots: [Lot]) -> Bool {
  every turn, draw in draws {
    draw.need < needs.size
      and draw.lot < lots.size
      and is_priced(
        draw,
        lots[draw.lot],
        needs[draw.need].usage,
        lots[draw.lot].unrefunded.units - refunded_on(draws[..turn], draw.lot),
      )
  }
}

// `limit` is the cents of the lot's duty that hadn't been refunded before this draw.
spec fn is_priced(draw: Draw, lot: Lot, usage: Usage, limit: Int) -> Bool {
  (duty, refund) = (draw.duty.units, draw.refund.units)
  in_product = usage.amount.units - usage.salable_waste.units
  twice_exact = 2 * lot.duty.units * draw.quantity.units
  is_cut = twice_exact >= (2 * duty + 1) * lot.quantity.units
  (2 * duty - 1) * lot.quantity.units <= twice_exact
    and is_share(refund, duty, in_product, usage.amount.units)
    and refund <= limit
    and if is_cut { (duty + 1) * in_product >= (limit + 1) * usage.amount.units }
}

// Whether `share` is `part / whole` of `total`, rounded down.
spec fn is_share(share: Int, total: Int, part: Int, whole: Int) -> Bool {
  share * whole <= total * part < (share + 1) * whole
}

// With no rounding, the refund would be `exact / scale` cents.
spec fn is_nearly_exact(draw: Draw, lot: Lot, usage: Usage, is_all_refunded: Bool) -> Bool {
  exact = lot.duty.units * draw.quantity.units * (usage.amount.units - usage.salable_waste.units)
  scale = lot.quantity.units * usage.amount.units
  (2 * draw.refund.units - 1) * scale <= 2 * exact
    and (2 * exact < (2 * draw.refund.units + 3) * scale or is_all_refunded)
}

spec fn uses_soonest(draw: Draw, earlier: [Draw], needs: [Need], lots: [Lot]) -> Bool {
  draw.need < needs.size and draw.lot < lots.size and every at, lot in lots {
    if is_eligible(lot, needs[draw.need])
        and (lot.expires_on < lots[draw.lot].expires_on or at < draw.lot) {
      drawn_from(earlier, at) == lot.unclaimed.units
    }
  }
}

spec fn waits_its_turn(draw: Draw, draws: [Draw], needs: [Need], lots: [Lot]) -> Bool {
  draw.need < needs.size and draw.lot < lots.size and every at in 0..draw.need {
    if is_eligible(lots[draw.lot], needs[at]) { drawn_for(draws, at) == needs[at].quantity.units }
  }
}

spec fn is_met_or_exhausted(need_at: Int, need: Need, draws: [Draw], lots: [Lot]) -> Bool {
  drawn_for(draws, need_at) == need.quantity.units or every at, lot in lots {
    if is_eligible(lot, need) { drawn_from(draws, at) == lot.unclaimed.units }
  }
}

// ## The terms that only the proofs use

proof fn rounding_is_small(draw: Draw, lot: Lot, usage: Usage, limit: Int) {
  require is_priced(draw, lot, usage, limit)
  claim is_nearly_exact(draw, lot, usage, draw.refund.units == limit)
}

spec fn is_by_expiry(lots: [Lot]) -> Bool {
  every later in 0..lots.size {
    every at in 0..later { lots[at].expires_on <= lots[later].expires_on }
  }
}

// From `start` on, each lot is linked to the next of its material, and none of those is older.
spec fn are_linked(next: [Size], lots: [Lot], start: Int) -> Bool {
  next.size == lots.size and start >= 0 and every at in start..lots.size {
    at < next[at] <= lots.size
      and (next[at] == lots.size or lots[next[at]].material == lots[at].material)
      and every later in at + 1..lots.size {
        if lots[later].material == lots[at].material {
          next[at] <= later and lots[at].imported_on <= lots[later].imported_on
        }
      }
  }
}

// Each material's queue begins at its first lot from `start` on.
spec fn start_from(first: Map<Text, Size>, lots: [Lot], start: Int) -> Bool {
  start >= 0
    and (every material, at in first { start <= at < lots.size and lots[at].material == material })
    and every at in start..lots.size { first.get(lots[at].material) is some(front) and front <= at }
}

// It's a place in the material's queue, and nothing before it is of use on `day` or later.
spec fn is_front(front: Int, material: Text, lots: [Lot], left: [Quantity], day: Date) -> Bool {
  left.size == lots.size
    and 0 <= front <= lots.size
    and (front == lots.size or lots[front].material == material)
    and every at in 0..front {
      if lots[at].material == material { left[at] == 0 or lots[at].expires_on < day }
    }
}

spec fn skips_only_spent(first: Map<Text, Size>, lots: [Lot], left: [Quantity], day: Date) -> Bool {
  every material: Text {
    is_front(first.get(material) else lots.size, material, lots, left, day)
  }
}

spec fn supplier(need: Need, queue: Int) -> Text {
  need.substitutes.get(queue - 1) else need.material
}

// There's a front in each queue that can supply the need, and nothing before it is left and in
// time.
spec fn lead_to_all(fronts: [Size], need: Need, lots: [Lot], left: [Quantity]) -> Bool {
  left.size == lots.size
    and fronts.size == need.substitutes.size + 1
    and every queue, front in fronts {
      front <= lots.size
        and (front == lots.size or lots[front].material == supplier(need, queue))
        and every at in 0..front {
          if lots[at].material == supplier(need, queue) {
            left[at] == 0 or not is_in_time(lots[at], need.exported_on)
          }
        }
    }
}

spec fn is_tallied(draws: [Draw], left: [Quantity], lots: [Lot]) -> Bool {
  left.size == lots.size and every at, lot in lots {
    drawn_from(draws, at) + left[at].units == lot.unclaimed.units
  }
}

spec fn is_duty_tallied(draws: [Draw], duty_left: [Duty], lots: [Lot]) -> Bool {
  duty_left.size == lots.size and every at, lot in lots {
    refunded_on(draws, at) + duty_left[at].units == lot.unrefunded.units
  }
}

spec fn are_in_order(draws: [Draw], needs: [Need], lots: [Lot]) -> Bool {
  every turn, draw in draws { uses_soonest(draw, draws[..turn], needs, lots) }
}

spec fn is_settled(need_at: Int, need: Need, draws: [Draw], left: [Quantity], lots: [Lot]) -> Bool {
  left.size == lots.size
    and drawn_for(draws, need_at) <= need.quantity.units
    and (drawn_for(draws, need_at) == need.quantity.units or every at, lot in lots {
      if is_eligible(lot, need) { left[at] == 0 }
    })
}
