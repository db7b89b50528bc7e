// An officer decides a claim, once and for good.
import error
import json { Json }
import server/db { Tx }
import server/http { Created }
import ./access { Caseworker, Login, Settler }
import ./amendments { Reason }
import ./amounts { Money }
import ./balances
import ./claims { Claim, Status }
import ./turns

pub fn add_routes(edit router: http.Router<Login>) {
  turns.change(edit router, "POST /claims/:id/approval", approve_claim, :small)
  turns.change(edit router, "POST /claims/:id/rejection", reject_claim, :large)
}

// A claim adds up many lines, so its refund may be more than a Duty.
type Refund = Money where it >= 0

// The refund that the officer examined, which an amendment may have lowered since.
data Approval is Json { refund: Refund }

fn approve_claim(officer: Caseworker, edit tx: Tx, id: Int, approval: Approval) -> Created<Claim> {
  claim if succeeds {
    any find_pending(_, _, found_id) returned found {
      found_id == id and found.refund == approval.refund
    }
  }

  settler = officer.settler_of_claim(edit tx, id)
  refund = find_pending(settler, edit tx, id).refund
  if approval.refund != refund {
    fail error.conflict("That isn't the claim's refund now.", code: "refund_changed")
  }

  set_off = balances.debt_up_to(settler, edit tx, refund)
  tx.must_change("""
    update {settler.claims()}
    set status = {Status.approved}, decided_by = {settler.account_id}::int8, decided_at = now(),
      approved_after = (select max(amendment.id) from {settler.amendments()}),
      set_off = {set_off}, paid = {refund - set_off}
    where id = {id}
    """)
  Created(find(settler, edit tx, id))
}

data Rejection is Json { reason: Reason }

fn reject_claim(officer: Caseworker, edit tx: Tx, id: Int, rejection: Rejection) -> Created<Claim> {
  claim if succeeds { find_pending(_, _, id) returned _ }

  settler = officer.settler_of_claim(edit tx, id)
  _ = find_pending(settler, edit tx, id)
  tx.must_change("""
    update {settler.claims()}
    set status = {Status.rejected}, decided_by = {settler.account_id}::int8, decided_at = now(),
      rejection_reason = {rejection.reason}
    where id = {id}
    """)
  tx.execute("update {settler.claim_lines()} set is_released = true where claim_id = {id}")
  Created(find(settler, edit tx, id))
}

fn find(settler: Settler, edit tx: Tx, id: Int) -> Claim {
  error.found(tx.find<Claim>(claims.settled_by(settler), id))
}

fn find_pending(settler: Settler, edit tx: Tx, id: Int) -> Claim {
  claim if succeeds { result.status == :pending }

  found = find(settler, edit tx, id)
  if found.status != :pending {
    fail error.conflict("That claim was already decided.", code: "decided")
  }

  found
}
