// What's left to claim, on imports and on exports. It's always worked out from the claims' lines,
// so there's no balance that could drift from them.
import error
import json
import sql { Row }
import time { Date }
import server/db { Tx }
import ./access { ClaimLines, ImportLines, Substitute, Trader }
import ./amounts { Measure, PositiveQuantity, Quantity, millionths_per_unit }
import ./matching { Lot, Need }
import ./program { Days }
import ./refunds { Usage }

// Changes how Postgres plans every statement until the transaction ends. Call it before reading
// anything that's unclaimed. While there are only a few hundred claim lines, Postgres would
// otherwise read them all for each line that's looked at here. It inflates the estimated costs,
// which would have Postgres compile even the smallest statement, so that's turned off too.
pub fn keep_to_indexes(edit tx: Tx) {
  _ = tx.one<Text>(
    "select set_config('enable_seqscan', 'off', true) || set_config('jit', 'off', true)"
  )
}

// ## Imports

// A lot that still has unclaimed units, and where it was declared.
pub data Stock is Row { lot: Lot, trader_id: Int, declaration_id: Int, line: Int }

pub fn stock(
  lines: sql.Rows<ImportLines>,
  claim_lines: sql.Rows<ClaimLines>,
  general_limit: Days,
) -> sql.Rows<Stock> {
  """
    select import_line.id, import_line.trader_id, declaration_id, line, material, imported_on,
      imported_on + coalesce(time_limit.days, {general_limit}::int) as expires_on,
      quantity, duty, quantity - claimed.total as unclaimed, duty - claimed.refund as unrefunded
    from {lines}
    left join {access.time_limits()} on time_limit.applies_to = import_line.material
    cross join lateral (
      select coalesce(sum(claim_line.quantity), 0) as total,
        coalesce(sum(claim_line.refund), 0) as refund
      from {claim_lines} where claim_line.import_line_id = import_line.id) claimed
    where claimed.total < quantity
    """
}

// The trader's lots that might meet some of `needs`, in order of expiry. Of those that expire
// together, the older import comes first, and then the one that was submitted first.
pub fn lots_for(trader: Trader, edit tx: Tx, needs: [Need]) -> List<Lot> {
  // There may be millions of lots, so nothing is loaded that these needs have no use for.
  tested claim if succeeds {
    every lot in result {
      any need in needs { matching.can_supply(lot, need) }
    }
  }

  tested claim if succeeds {
    every at, lot in result { may_be_reached(lot, result[..at], needs) }
  }

  general_limit = program.general_limit(edit tx)  // This refusal comes first, even with no needs.
  if needs.is_empty() { return [] }

  wanted = most_wanted(needs)
  export_days = Set.of(needs.map(need => need.exported_on)).keys().sorted()
  open = stock(trader.import_lines().read_only(), trader.claim_lines().read_only(), general_limit)
  candidates = in_time(open, wanted.keys(), export_days)
  tx.all<Lot>("""
    select * from {within_reach(queued(candidates), wanted)} lot
    order by expires_on, imported_on, declaration_id, line
    """)
}

// `last_export` is the latest of the exports' days that's no later than the lot's expiry.
data Candidate is Row { stock: Stock, last_export: Date }

// The lots of these materials that are in time for an export on one of `days`, which are in order.
//
// `width_bucket` is a binary search, which counts the days up to the lot's expiry. If there are
// none, `last_export` is null and the lot is left out. The test against `latest` leaves out no more
// than the last line does, but an index can answer it.
fn in_time(open: sql.Rows<Stock>, materials: [Text], days: [Date]) -> sql.Rows<Candidate> {
  require not days.is_empty()

  latest = days[days.size - 1]
  dated: sql.Rows<Candidate> = """
    select *, ({days}::date[])[width_bucket(expires_on, {days}::date[])] as last_export
    from {open} stock where material = any({materials}) and imported_on < {latest}
    """
  dated.where("imported_on < last_export")
}

// `ahead` is the unclaimed quantity of the lots that have to be used up before this one.
data Queued is Row { stock: Stock, ahead: Measure }

// A material's lots that have the same last export are used strictly in order, since each is in
// time for any export that a later one is. So they form a queue.
fn queued(candidates: sql.Rows<Candidate>) -> sql.Rows<Queued> {
  """
    select *, sum(unclaimed) over queue - unclaimed as ahead from {candidates} candidate
    window queue as (partition by material, last_export order by imported_on, declaration_id, line)
    """
}

// The front of each queue, up to where it holds all that's wanted of its material.
//
// `wanted` is sent as a JSON object, which each lot looks its material up in. As a table it would
// need a join, which lopsided statistics could turn into a pass over all of it for each lot. The
// inner `select` has it parsed just once.
fn within_reach(lots: sql.Rows<Queued>, wanted: Map<Text, i128>) -> sql.Rows<Queued> {
  lots.where("""
    ahead * {millionths_per_unit}
      < ((select {json.encode(wanted)}::text::jsonb) ->> material)::numeric
    """)
}

// For each material that could be drawn on, the most millionths that the needs could take of it.
fn most_wanted(needs: [Need]) -> Map<Text, i128> {
  var wanted = Map<Text, i128>()
  for material, same in needs.group_by(need => copy need.material) {
    total = same.sum(need => i128(need.quantity.units))
    for supplier in [copy material] + same[0].substitutes.value {
      wanted.get_or_insert(supplier, 0) += total
    }
  }

  wanted
}

// Whether, on some export's day, the earlier lots of its material might run out.
spec fn may_be_reached(lot: Lot, earlier: [Lot], needs: [Need]) -> Bool {
  wanted = needs.sum(need => if matching.can_supply(lot, need) { need.quantity.units } else { 0 })
  any need in needs {
    matching.is_in_time(lot, need.exported_on)
      and wanted > earlier.sum(other => {
        is_ahead = other.material == lot.material and matching.is_in_time(other, need.exported_on)
        if is_ahead { other.unclaimed.units } else { 0 }
      })
  }
}

// ## Exports

// One material of an export line.
data Content is Row {
  export_line_id: Int,
  exported_on: Date,
  exported: PositiveQuantity,
  material: Text,
  usage: Usage,
  claimed: Quantity,
}

// What the trader's exports with these ids have still to be claimed for, earliest export first.
// Each `offset 0` keeps Postgres from turning its lookup into a join. If it expected the trader to
// have few products, it would then go through all of them, or their materials, for each line.
pub fn needs_of(trader: Trader, edit tx: Tx, export_ids: [Int]) -> List<Need> {
  contents = tx.all<Content>("""
    select export_line.id as export_line_id, exported_on, export_line.quantity as exported,
      component.material, amount, salable_waste, (
        select coalesce(sum(claim_line.quantity), 0) from {trader.claim_lines()}
        where claim_line.export_line_id = export_line.id
          and claim_line.material = component.material) as claimed
    from {trader.export_lines()}
    cross join lateral (
      select id from {trader.products()} where product.code = export_line.product offset 0) product
    cross join lateral (
      select * from {trader.components()} where component.product_id = product.id offset 0) component
    where declaration_id = any({export_ids})
    order by exported_on, declaration_id, line, component.material
    """)

  substitutes =
    substitutes_for(edit tx, Set.of(contents.map(content => copy content.material)).keys())
  contents
    .map(
      content => need_of(content, substitutes.get(content.material) else panic("it was asked for"))
    )
    .filter(need => need.quantity > 0)
}

// A material may be in a thousand needs, so they share its list.
fn substitutes_for(edit tx: Tx, materials: [Text]) -> Map<Text, Frozen<List<Text>>> {
  pairs =
    tx.all<Substitute>("select * from {access.substitutes()} where material = any({materials})")
  var lists = Map<Text, List<Text>>()
  for pair in pairs { lists.get_or_insert(pair.material, []).push(pair.substitute) }
  Map.of(materials, material => (copy material, Frozen.of(copy lists.get(material) else [])))
}

fn need_of(content: Content, take substitutes: Frozen<List<Text>>) -> Need {
  // What's been claimed and what's open come to the material that went in, to the last millionth.
  spec exact = content.exported.units * content.usage.amount.units
  claim if succeeds {
    total = content.claimed.units + result.quantity.units
    total * 1_000_000 <= exact < (total + 1) * 1_000_000
  }

  claim if succeeds {
    result.export_line_id == content.export_line_id
      and result.material == content.material
      and result.substitutes == old substitutes
      and result.exported_on == content.exported_on
      and result.usage == content.usage
  }

  // Only a line with over a trillion units is refused.
  claim if exact <= 1_000_000_000_000 * 1_000_000 * 1_000_000 { succeeds }

  used = refunds.material_used(content.exported, content.usage) else fail error.new(
    422,
    "An export line has over a trillion units of a material.",
    code: "too_large",
  )

  Need {
    export_line_id: content.export_line_id,
    material: content.material,
    substitutes,
    exported_on: content.exported_on,
    usage: content.usage,
    quantity: used - content.claimed,
  }
}
