// What's left to claim, on imports and on exports. It's always worked out from the claims' lines,
// so there's no balance that could drift from them.
import error
import json
import sql { Row }
import time { Date }
import server/db { Tx }
import ./access { ClaimLines, ImportLines, Substitute, Trader }
import ./amounts { Duty, PositiveQuantity, Quantity }
import ./matching { Lot, Need }
import ./program
import ./refunds { Usage }

// An import line that still has unclaimed units.
pub data Stock is Row {
  id: Int,
  trader_id: Int,
  declaration_id: Int,
  line: Int,
  material: Text,
  imported_on: Date,
  expires_on: Date,
  quantity: PositiveQuantity,
  duty: Duty,
  unclaimed: Quantity,
  unrefunded: Duty,
}

// Fails until there's a general time limit, since nobody can say when an import expires.
pub fn stock(
  edit tx: Tx,
  lines: sql.Rows<ImportLines>,
  claim_lines: sql.Rows<ClaimLines>,
) -> sql.Rows<Stock> {
  general_days = program.general_limit(edit tx) else fail error.conflict(
    "An officer has to set the general time limit first.",
    code: "no_time_limit",
  )

  """
    select import_line.id, import_line.trader_id, declaration_id, line, material, imported_on,
      imported_on + coalesce(time_limit.days, {general_days}::int) as expires_on,
      quantity, duty, quantity - claimed.total as unclaimed, duty - claimed.refund as unrefunded
    from {lines}
    left join {access.time_limits()} on time_limit.applies_to = import_line.material
    cross join lateral (
      select coalesce(sum(claim_line.quantity), 0) as total,
        coalesce(sum(claim_line.refund), 0) as refund
      from {claim_lines} where claim_line.import_line_id = import_line.id) claimed
    where claimed.total < quantity
    """
}

// The trader's lots that might meet some of `needs`, in order of expiry. Of those that expire
// together, the older import comes first, and then the one that was submitted first.
pub fn lots_for(trader: Trader, edit tx: Tx, needs: [Need]) -> List<Lot> {
  // There may be millions of lots, so nothing is loaded that these needs have no use for.
  tested claim if succeeds { result.all(lot => is_only_for(lot, needs)) }
  tested claim if succeeds {
    every at, lot in result { may_be_reached(lot, result[..at], needs) }
  }

  rows = stock(edit tx, trader.import_lines().read_only(), trader.claim_lines().read_only())
  days = Set.of(needs.map(need => need.exported_on)).keys().sorted()
  latest = days.last() else return []
  materials = Set.of(needs.map(need => copy need.material)).keys()
  substitutes =
    tx.all<Substitute>("select * from {access.substitutes()} where material = any({materials})")
  wanted = most_wanted(needs, substitutes)

  // A material's lots that expire between the same two exports are used strictly in order, since
  // each is in time for any export that a later one is. So only the first few can be reached.
  tx.all<Lot>("""
    select lot.*, coalesce(permitted.materials, array[]::text[]) as stands_in_for
    from (
      select *, sum(unclaimed) over queue - unclaimed as ahead
      from (
        select *, ({days}::date[])[width_bucket(expires_on, {days}::date[])] as last_export
        from {rows} stock where material = any({wanted.keys()}) and imported_on < {latest}) stock
      where imported_on < last_export
      window queue as (partition by material, last_export order by imported_on, declaration_id, line)) lot
    left join (
      select substitute.substitute, array_agg(substitute.material) as materials
      from {access.substitutes()} where substitute.material = any({materials})
      group by substitute.substitute) permitted on permitted.substitute = lot.material
    where ahead * 1000000 < ((select {json.encode(wanted)}::text::jsonb) ->> material)::numeric
    order by expires_on, imported_on, declaration_id, line
    """)
}

// For each material that could be drawn on, the most millionths that the needs could take of it.
fn most_wanted(needs: [Need], substitutes: [Substitute]) -> Map<Text, i128> {
  var needed = Map<Text, i128>()
  for need in needs {
    needed.get_or_insert(need.material, 0) += need.quantity.units
  }

  var wanted = copy needed
  for pair in substitutes {
    wanted.get_or_insert(pair.substitute, 0) += needed.get(pair.material)
      else panic("it was asked for")
  }

  wanted
}

spec fn is_only_for(lot: Lot, needs: [Need]) -> Bool {
  (every material in lot.stands_in_for {
    any need in needs { need.material == material }
  }) and (not lot.stands_in_for.is_empty() or any need in needs { need.material == lot.material })
}

// Whether, on some export's day, the earlier lots of its material might run out.
spec fn may_be_reached(lot: Lot, earlier: [Lot], needs: [Need]) -> Bool {
  wanted =
    needs.sum(need => if matching.can_supply(lot, need.material) { need.quantity.units } else { 0 })
  any need in needs {
    matching.is_in_time(lot, need.exported_on)
      and wanted > earlier.sum(other => {
        is_ahead = other.material == lot.material and matching.is_in_time(other, need.exported_on)
        if is_ahead { other.unclaimed.units } else { 0 }
      })
  }
}

// One material of an export line.
data Content is Row {
  export_line_id: Int,
  exported_on: Date,
  exported: PositiveQuantity,
  material: Text,
  usage: Usage,
  claimed: Quantity,
}

// What the trader's exports with these ids have still to be claimed for, earliest export first.
pub fn needs_of(trader: Trader, edit tx: Tx, export_ids: [Int]) -> List<Need> {
  contents = tx.all<Content>("""
    select export_line.id as export_line_id, exported_on, export_line.quantity as exported,
      component.material, amount, salable_waste, (
        select coalesce(sum(claim_line.quantity), 0) from {trader.claim_lines()}
        where claim_line.export_line_id = export_line.id
          and claim_line.material = component.material) as claimed
    from {trader.export_lines()}
    cross join lateral (
      select id from {trader.products()} where product.code = export_line.product offset 0) product
    cross join lateral (
      select * from {trader.components()} where component.product_id = product.id offset 0) component
    where declaration_id = any({export_ids})
    order by exported_on, declaration_id, line, component.material
    """)

  contents.map(content => need_of(content)).filter(need => need.quantity > 0)
}

fn need_of(content: Content) -> Need {
  // What's been claimed and what's open come to the material that went in, to the last millionth.
  spec exact = content.exported.units * content.usage.amount.units
  claim if succeeds {
    total = content.claimed.units + result.quantity.units
    total * 1_000_000 <= exact < (total + 1) * 1_000_000
  }

  claim if succeeds {
    result.export_line_id == content.export_line_id
      and result.material == content.material
      and result.exported_on == content.exported_on
      and result.usage == content.usage
  }

  // Only a line with over a trillion units is refused.
  claim if exact <= 1_000_000_000_000 * 1_000_000 * 1_000_000 { succeeds }

  used = refunds.material_used(content.exported, content.usage) else fail error.new(
    422,
    "An export line has over a trillion units of a material.",
    code: "too_large",
  )

  Need {
    export_line_id: content.export_line_id,
    material: content.material,
    exported_on: content.exported_on,
    usage: content.usage,
    quantity: used - content.claimed,
  }
}
