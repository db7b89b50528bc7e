// What each trader has been paid, and what they owe. Like what's unclaimed, that's always worked
// out from the records, so there's no running total that could drift from them.
import json { Json }
import sql { Row }
import server/db { Page, Tx }
import server/http
import server/verbs { Verbs }
import ./access { Login, Reader, Repayments, Settler }
import ./amounts { Money }
import ./api { ByTrader, Paging }
import ./claims { Claim, Status }

pub fn add_routes(edit router: http.Router<Login>) {
  router.read("GET /reports/balances", list_balances)
}

// A trader's claims may add up to more than Money holds, so this is the number as Postgres wrote
// it.
type Total = json.AsText<json.RawJson>

data Balance is Json, Row {
  trader_id: Int,
  pending: Total,
  approved: Total,
  paid: Total,
  repaid: Total,
  owed: Total,
}

// A trader owes whatever they've kept beyond what their approved claims now refund. So a strike
// adds to that if its claim was approved, and a set-off or a repayment takes from it.
fn balances(all_claims: sql.Rows<Claim>, repayments: sql.Rows<Repayments>) -> sql.Rows<Balance> {
  """
    select trader_id, pending::text, approved::text, paid::text, repaid::text,
      (paid - repaid - approved)::text as owed
    from (
      select trader_id, sum(paid) as paid,
        coalesce(sum(refund) filter (where status = {Status.pending}), 0.00) as pending,
        coalesce(sum(refund) filter (where status = {Status.approved}), 0.00) as approved
      from {all_claims} claim group by trader_id) totals
    cross join lateral (
      select coalesce(sum(amount), 0.00) as repaid from {repayments}
      where repayment.trader_id = totals.trader_id) returned
    """
}

fn list_balances(reader: Reader, by: ByTrader, paging: Paging) -> Page<Balance> {
  rows = balances(claims.seen_by(reader), access.repayments(reader))
  db.page<Balance>(by.narrow(rows), "trader_id", paging.page())
}

// The lesser of what the trader owes and `most`.
pub fn debt_up_to(settler: Settler, edit tx: Tx, most: Money) -> Money {
  rows = balances(claims.settled_by(settler), settler.repayments().read_only())

  // A trader who has no claim has no balance, and owes nothing.
  tx.one<Money>("select least(owed::numeric, {most}) from {rows} balance") else 0
}
