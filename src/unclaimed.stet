// What's left to claim, on imports and on exports. It's always worked out from the claims' lines,
// so there's no balance that could drift from them.
import error
import json
import sql { Row }
import time { Date }
import server/db { Tx }
import ./access { ClaimLines, ImportLines, Substitute, Trader }
import ./amounts { Duty, PositiveQuantity, Quantity }
import ./matching { Lot, Need }
import ./program
import ./refunds { Usage }

// An import line that still has unclaimed units.
pub data Stock is Row {
  id: Int,
  trader_id: Int,
  declaration_id: Int,
  line: Int,
  material: Text,
  imported_on: Date,
  expires_on: Date,
  quantity: PositiveQuantity,
  duty: Duty,
  unclaimed: Quantity,
  unrefunded: Duty,
}

// While there are only a few hundred claim lines, Postgres would read them all for each line that's
// looked at here. This lasts until the transaction ends. It inflates the estimated costs, which
// would have Postgres compile even the smallest statement.
fn keep_to_indexes(edit tx: Tx) {
  _ = tx.one<Text>(
    "select set_config('enable_seqscan', 'off', true) || set_config('jit', 'off', true)"
  )
}

// Fails until there's a general time limit, since nobody can say when an import expires.
pub fn stock(
  edit tx: Tx,
  lines: sql.Rows<ImportLines>,
  claim_lines: sql.Rows<ClaimLines>,
) -> sql.Rows<Stock> {
  general_days = program.general_limit(edit tx) else fail error.conflict(
    "An officer has to set the general time limit first.",
    code: "no_time_limit",
  )

  keep_to_indexes(edit tx)
  """
    select import_line.id, import_line.trader_id, declaration_id, line, material, imported_on,
      imported_on + coalesce(time_limit.days, {general_days}::int) as expires_on,
      quantity, duty, quantity - claimed.total as unclaimed, duty - claimed.refund as unrefunded
    from {lines}
    left join {access.time_limits()} on time_limit.applies_to = import_line.material
    cross join lateral (
      select coalesce(sum(claim_line.quantity), 0) as total,
        coalesce(sum(claim_line.refund), 0) as refund
      from {claim_lines} where claim_line.import_line_id = import_line.id) claimed
    where claimed.total < quantity
    """
}

// The trader's lots that might meet some of `needs`, in order of expiry. Of those that expire
// together, the older import comes first, and then the one that was submitted first.
pub fn lots_for(trader: Trader, edit tx: Tx, needs: [Need]) -> List<Lot> {
  // There may be millions of lots, so nothing is loaded that these needs have no use for.
  tested claim if succeeds {
    every lot in result {
      any need in needs { matching.can_supply(lot, need) }
    }
  }

  tested claim if succeeds {
    every at, lot in result { may_be_reached(lot, result[..at], needs) }
  }

  rows = stock(edit tx, trader.import_lines().read_only(), trader.claim_lines().read_only())
  days = Set.of(needs.map(need => need.exported_on)).keys().sorted()
  latest = days.last() else return []
  wanted = most_wanted(needs)

  // A material's lots that expire between the same two exports are used strictly in order, since
  // each is in time for any export that a later one is. So only the first few can be reached.
  tx.all<Lot>("""
    select * from (
      select *, sum(unclaimed) over queue - unclaimed as ahead
      from (
        select *, ({days}::date[])[width_bucket(expires_on, {days}::date[])] as last_export
        from {rows} stock where material = any({wanted.keys()}) and imported_on < {latest}) stock
      where imported_on < last_export
      window queue as (partition by material, last_export order by imported_on, declaration_id, line)) lot
    where ahead * 1000000 < ((select {json.encode(wanted)}::text::jsonb) ->> material)::numeric
    order by expires_on, imported_on, declaration_id, line
    """)
}

// For each material that could be drawn on, the most millionths that the needs could take of it.
fn most_wanted(needs: [Need]) -> Map<Text, i128> {
  var wanted = Map<Text, i128>()
  for material, same in needs.group_by(need => copy need.material) {
    total = same.sum(need => i128(need.quantity.units))
    for supplier in [copy material] + same[0].substitutes.value {
      wanted.get_or_insert(supplier, 0) += total
    }
  }

  wanted
}

// Whether, on some export's day, the earlier lots of its material might run out.
spec fn may_be_reached(lot: Lot, earlier: [Lot], needs: [Need]) -> Bool {
  wanted = needs.sum(need => if matching.can_supply(lot, need) { need.quantity.units } else { 0 })
  any need in needs {
    matching.is_in_time(lot, need.exported_on)
      and wanted > earlier.sum(other => {
        is_ahead = other.material == lot.material and matching.is_in_time(other, need.exported_on)
        if is_ahead { other.unclaimed.units } else { 0 }
      })
  }
}

// One material of an export line.
data Content is Row {
  export_line_id: Int,
  exported_on: Date,
  exported: PositiveQuantity,
  material: Text,
  usage: Usage,
  claimed: Quantity,
}

// What the trader's exports with these ids have still to be claimed for, earliest export first.
pub fn needs_of(trader: Trader, edit tx: Tx, export_ids: [Int]) -> List<Need> {
  keep_to_indexes(edit tx)
  contents = tx.all<Content>("""
    select export_line.id as export_line_id, exported_on, export_line.quantity as exported,
      component.material, amount, salable_waste, (
        select coalesce(sum(claim_line.quantity), 0) from {trader.claim_lines()}
        where claim_line.export_line_id = export_line.id
          and claim_line.material = component.material) as claimed
    from {trader.export_lines()}
    cross join lateral (
      select id from {trader.products()} where product.code = export_line.product offset 0) product
    cross join lateral (
      select * from {trader.components()} where component.product_id = product.id offset 0) component
    where declaration_id = any({export_ids})
    order by exported_on, declaration_id, line, component.material
    """)

  substitutes =
    substitutes_for(edit tx, Set.of(contents.map(content => copy content.material)).keys())
  contents
    .map(
      content => need_of(content, substitutes.get(content.material) else panic("it was asked for"))
    )
    .filter(need => need.quantity > 0)
}

// A material may be in a thousand needs, so they share its list.
fn substitutes_for(edit tx: Tx, materials: [Text]) -> Map<Text, Frozen<List<Text>>> {
  pairs =
    tx.all<Substitute>("select * from {access.substitutes()} where material = any({materials})")
  var lists = Map<Text, List<Text>>()
  for pair in pairs { lists.get_or_insert(pair.material, []).push(pair.substitute) }
  Map.of(materials, material => (copy material, Frozen.of(copy lists.get(material) else [])))
}

fn need_of(content: Content, take substitutes: Frozen<List<Text>>) -> Need {
  // What's been claimed and what's open come to the material that went in, to the last millionth.
  spec exact = content.exported.units * content.usage.amount.units
  claim if succeeds {
    total = content.claimed.units + result.quantity.units
    total * 1_000_000 <= exact < (total + 1) * 1_000_000
  }

  claim if succeeds {
    result.export_line_id == content.export_line_id
      and result.material == content.material
      and result.substitutes == old substitutes
      and result.exported_on == content.exported_on
      and result.usage == content.usage
  }

  // Only a line with over a trillion units is refused.
  claim if exact <= 1_000_000_000_000 * 1_000_000 * 1_000_000 { succeeds }

  used = refunds.material_used(content.exported, content.usage) else fail error.new(
    422,
    "An export line has over a trillion units of a material.",
    code: "too_large",
  )

  Need {
    export_line_id: content.export_line_id,
    material: content.material,
    substitutes,
    exported_on: content.exported_on,
    usage: content.usage,
    quantity: used - content.claimed,
  }
}
