// Money that came back from a trader who owed it.
import error
import json { Json }
import sql { Row }
import server/db { Page, Tx }
import server/http { Created }
import server/row
import server/verbs { Verbs }
import ./access { Caseworker, Login, Reader }
import ./amounts { Money }
import ./api { Added, ByTrader, Paging }
import ./balances
import ./turns

pub fn add_routes(edit router: http.Router<Login>) {
  router.read("GET /repayments", list_repayments)
  turns.change(edit router, "POST /repayments", record_repayment, :small)
}

type Amount = Money where it > 0
type Reference = Text where 1 <= it.char_count() <= 100

data NewRepayment is Json { trader_id: Int, amount: Amount, reference: Reference }

data Repayment is Json, Row {
  id: Int,
  trader_id: Int,
  amount: Amount,
  reference: Text,
  recorded_by: Int,
  recorded_at: Moment,
}

fn list_repayments(reader: Reader, by: ByTrader, paging: Paging) -> Page<Repayment> {
  db.page<Repayment>(by.narrow(access.repayments(reader)), "id", paging.page())
}

fn record_repayment(officer: Caseworker, edit tx: Tx, new: NewRepayment) -> Created<Added> {
  settler = officer.settler_of_trader(edit tx, new.trader_id)
  if balances.debt_up_to(settler, edit tx, new.amount) < new.amount {
    fail error.conflict("That's more than the trader owes.", code: "more_than_owed")
  }

  Created(row.required(tx.execute_one<Added>("""
    insert into {settler.repayments()} (amount, reference, recorded_by)
    values ({new.amount}, {new.reference}, {settler.account_id}::int8) returning id
    """)))
}
