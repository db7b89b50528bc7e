// What analysts watch. They see every trader's rows, and a trader sees their own.
import json { Json }
import sql { Row }
import time { Date }
import server/db { Page, Tx }
import server/http
import server/verbs { Verbs }
import ./access { Login, Reader }
import ./amendments { ByDeclaration }
import ./amounts { Duty, Money, PositiveQuantity }
import ./api { ByTrader, Paging }
import ./claims { Status }
import ./declarations { Kind }
import ./program
import ./unclaimed

pub fn add_routes(edit router: http.Router<Login>) {
  router.query("GET /reports/expiring", list_expiring)
  router.read("GET /reports/affected-claims", list_affected_claims)
}

type Horizon = Int where 0 <= it <= 36_500
data Soon is http.Query { within_days: Horizon = 30, trader_id: Int? = none }

data Expiring is Json, Row {
  trader_id: Int,
  declaration_id: Int,
  number: Text,
  line: Int,
  material: Text,
  imported_on: Date,
  expires_on: Date,
  quantity: PositiveQuantity,
  duty: Duty,
  unclaimed: PositiveQuantity,
}

// Import lines with unclaimed units, whose last day is today or soon after.
fn list_expiring(reader: Reader, edit tx: Tx, soon: Soon, paging: Paging) -> Page<Expiring> {
  today = time.date(Clock.now())
  lines = ByTrader { trader_id: soon.trader_id }.narrow(access.import_lines(reader))
  stock = unclaimed.stock(lines, access.claim_lines(reader), program.general_limit(edit tx))
  rows: sql.Rows<Expiring> = """
    select stock.*,
      (select number from {access.declarations(reader)} where declaration.id = stock.declaration_id)
    from {stock} stock
    where expires_on between {today} and {today}::date + {soon.within_days}::int
    """
  unclaimed.keep_to_indexes(edit tx)
  tx.page<Expiring>(rows, "expires_on, declaration_id, line", paging.page())
}

// What one amendment took off one claim.
data AffectedClaim is Json, Row {
  amendment_id: Int,
  amended_at: Moment,
  amended_by: Int,
  reason: Text,
  trader_id: Int,
  declaration_id: Int,
  declaration_kind: Kind,
  declaration_number: Text,
  claim_id: Int,
  claim_number: Int,
  struck_lines: Int,
  struck_refund: Money,
  was_approved: Bool,  // Whether the claim's approval came before the amendment.
}

// The `coalesce`s match the index struck_in_amendment. Each `offset 0` keeps its lookup by id from
// becoming a join, which lopsided statistics could turn into a pass over the table for each row.
fn list_affected_claims(reader: Reader, by: ByDeclaration, paging: Paging) -> Page<AffectedClaim> {
  rows: sql.Rows<AffectedClaim> = """
    select amendment.id as amendment_id, amended_at, amended_by, reason, amendment.trader_id,
      declaration_id, declaration.kind as declaration_kind, declaration.number as declaration_number,
      claim_id, claim.number as claim_number, struck_lines, struck_refund,
      status = {Status.approved} and coalesce(approved_after, 0) < amendment.id as was_approved
    from {by.amendments(reader)} amendment
    cross join lateral (
      select claim_id, count(*) as struck_lines, sum(claim_line.refund) as struck_refund
      from {access.claim_lines(reader, :included)}
      where coalesce(struck_by, 0) = amendment.id and coalesce(struck_by, 0) > 0
      group by claim_id) struck
    cross join lateral (
      select kind, number from {access.declarations(reader)}
      where declaration.id = amendment.declaration_id offset 0) declaration
    cross join lateral (
      select number, status, approved_after from {access.claims(reader)}
      where claim.id = struck.claim_id offset 0) claim
    """
  db.page<AffectedClaim>(rows, "amendment_id, claim_id", paging.page())
}
