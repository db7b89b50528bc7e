// Prepares numbered claims, and shows them.
import error
import json { Json }
import sql { Row }
import time { Date }
import server/db { Page, Tx }
import server/http { Created }
import server/row
import server/row_ids { Id }
import server/verbs { Verbs }
import ./access { ClaimLines, Claims, Login, Reader, Settler, Trader }
import ./amounts { Duty, Money, PositiveQuantity }
import ./api { Added, ByTrader, Paging }
import ./declarations { Kind, max_lines }
import ./matching { Draw }
import ./turns
import ./unclaimed

pub fn add_routes(edit router: http.Router<Login>) {
  router.read("GET /claims", list_claims)
  router.read("GET /claims/:id", show_claim)
  router.query("GET /claims/:id/lines", list_lines)
  turns.change(edit router, "POST /claims", prepare_claim, :new_claim)
}

pub type Status = pending | approved | rejected
pub Status is Json
pub Status is Row

// `duty` was paid on the units that were matched. `refund` is that less `waste_deduction`, and less
// the `struck_refund` and the `rejected_refund` that amendments and a rejection have since taken
// off the claim. `set_off` and `paid` add up to the refund that was approved.
pub data Claim is Json, Row {
  id: Id<Claims>,
  trader_id: Int,
  number: Int,
  prepared_at: Moment,
  status: Status,
  duty: Money,
  waste_deduction: Money,
  struck_refund: Money,
  rejected_refund: Money,
  refund: Money,
  set_off: Money,
  paid: Money,
  decided_by: Int?,
  decided_at: Moment?,
  rejection_reason: Text?,
}

// `lines` has to include those that were struck. With `=` for the `between`, statistics that one
// huge claim has skewed would have Postgres go through all of the lines for each claim.
fn summaries(claims: sql.Rows<Claims>, lines: sql.Rows<ClaimLines>) -> sql.Rows<Claim> {
  """
    select id, trader_id, number, prepared_at, status, duty, duty - refund as waste_deduction,
      struck.total as struck_refund,
      case when status = {Status.rejected} then refund - struck.total else 0 end as rejected_refund,
      case when status = {Status.rejected} then 0 else refund - struck.total end as refund,
      set_off, paid, decided_by, decided_at, rejection_reason
    from {claims} cross join lateral (
      select coalesce(sum(claim_line.refund), 0) as total from {lines}
      where claim_line.claim_id between claim.id and claim.id and struck_by is not null) struck
    """
}

pub fn seen_by(reader: Reader) -> sql.Rows<Claim> {
  summaries(access.claims(reader), access.claim_lines(reader, :included))
}

pub fn settled_by(settler: Settler) -> sql.Rows<Claim> {
  summaries(settler.claims().read_only(), settler.claim_lines(:included).read_only())
}

data Search is http.Query { trader_id: Int? = none, status: Status? = none }

fn list_claims(reader: Reader, search: Search, paging: Paging) -> Page<Claim> {
  var rows = ByTrader { trader_id: search.trader_id }.narrow(seen_by(reader))
  if search.status is some(status) { rows = rows.where("status = {status}") }
  db.page<Claim>(rows, "id", paging.page())
}

fn show_claim(reader: Reader, id: Int) -> Claim { error.found(db.find<Claim>(seen_by(reader), id)) }

// Some units of an import line that went to one material of an export line. `imported_material`
// differs from `material` if it's a substitute.
data ClaimLine is Json, Row {
  id: Int,
  export_number: Text,
  export_line: Int,
  exported_on: Date,
  product: Text,
  material: Text,
  import_number: Text,
  import_line: Int,
  imported_on: Date,
  expires_on: Date,
  imported_material: Text,
  quantity: PositiveQuantity,
  duty: Duty,
  waste_deduction: Duty,
  refund: Duty,
  struck_by: Int?,  // The amendment that took this line off the claim, if one has.
}

// The `offset 0`s keep each of these a lookup by id, however few rows Postgres expects the trader
// to have.
fn list_lines(reader: Reader, edit tx: Tx, id: Int, paging: Paging) -> Page<ClaimLine> {
  _ = error.found(tx.find<Added>(access.claims(reader), id))
  lines: sql.Rows<ClaimLine> = """
    select claim_line.id,
      export.number as export_number, export_line.line as export_line, exported_on, product,
      claim_line.material,
      import.number as import_number, import_line.line as import_line, imported_on, expires_on,
      import_line.material as imported_material,
      claim_line.quantity, claim_line.duty, claim_line.duty - refund as waste_deduction, refund,
      struck_by
    from {access.claim_lines(reader, :included)}
    cross join lateral (
      select * from {access.export_lines(reader, :included)}
      where export_line.id = claim_line.export_line_id offset 0) export_line
    cross join lateral (
      select number from {access.declarations(reader)}
      where declaration.id = export_line.declaration_id offset 0) export
    cross join lateral (
      select * from {access.import_lines(reader, :included)}
      where import_line.id = claim_line.import_line_id offset 0) import_line
    cross join lateral (
      select number from {access.declarations(reader)}
      where declaration.id = import_line.declaration_id offset 0) import
    where claim_id = {id}
    """
  tx.page<ClaimLine>(lines, "id", paging.page())
}

type ExportIds = List<Int> where 1 <= it.size <= max_lines
data NewClaim is Json { exports: ExportIds }

data LineRow is Row {
  claim_id: Int,
  export_line_id: Int,
  material: Text,
  import_line_id: Int,
  expires_on: Date,
  quantity: PositiveQuantity,
  duty: Duty,
  refund: Duty,
}

// Claims whatever can be matched now. The rest of those exports stays open for a later claim.
fn prepare_claim(trader: Trader, edit tx: Tx, new: NewClaim) -> Created<Claim> {
  trader.hold_program(edit tx)
  check_exports(trader, edit tx, new.exports)
  unclaimed.keep_to_indexes(edit tx)
  needs = unclaimed.needs_of(trader, edit tx, new.exports)
  lots = unclaimed.lots_for(trader, edit tx, needs)
  draws = matching.match_needs(needs, lots)
  if draws.is_empty() {
    fail error.conflict(
      "No import can support what's unclaimed of those exports.",
      code: "nothing_to_claim",
    )
  }

  prepared = add_claim(trader, edit tx, draws)
  rows = draws.map(draw => LineRow {
    claim_id: prepared.id.value,
    export_line_id: needs[draw.need].export_line_id,
    material: needs[draw.need].material,
    import_line_id: lots[draw.lot].id,
    expires_on: lots[draw.lot].expires_on,
    quantity: draw.quantity,
    duty: draw.duty,
    refund: draw.refund,
  })

  _ = tx.insert_all(trader.claim_lines(), rows)
  Created(prepared)
}

// A claim can cover as many lines as a declaration can have, so that every export fits in one.
fn check_exports(trader: Trader, edit tx: Tx, ids: [Int]) {
  found = row.required(tx.one<Int>("""
    select count(*) from {trader.declarations()} where kind = {Kind.exported} and id = any({ids})
    """))
  if found != Set.of(ids).size { fail error.not_found("One of those exports wasn't found.") }

  lines = row.required(tx.one<Int>("""
    select count(*) from {trader.export_lines()} where declaration_id = any({ids})
    """))
  if lines > max_lines {
    fail error.new(422, "A claim can cover at most {max_lines} export lines.", code: "too_large")
  }
}

// Gives the claim the trader's next number, which a sequence couldn't do without gaps.
fn add_claim(trader: Trader, edit tx: Tx, draws: [Draw]) -> Claim {
  var duty = Money(0)
  for draw in draws {
    duty = duty.checked_add(draw.duty)
      else fail error.new(422, "That claim's total is too large.", code: "too_large")
  }

  refund: Money = draws.sum(draw => draw.refund)
  number = row.required(tx.one<Int>("select coalesce(max(number), 0) + 1 from {trader.claims()}"))
  row.required(tx.execute_one<Claim>("""
    insert into {trader.claims()} (number, duty, refund) values ({number}, {duty}, {refund})
    returning *, duty - refund as waste_deduction, 0 as struck_refund, 0 as rejected_refund
    """))
}
