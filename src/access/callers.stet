// The callers that a handler can take. Each is proof of a role, and of the locks that it has taken.
part of access

// A trader who is making a change. Their changes run one at a time, across all copies of the
// server, so none of their rows can change under a handler. Staff have no goods of their own, so
// they aren't traders.
pub check Trader { member: SignedIn<Login> }

pub Trader is verbs.Caller<Login> {
  checks = ["trader"]
  fn admit(take by: SignedIn<Login>, _given: (), edit tx: Tx) -> Trader {
    claim if succeeds { Tx.lock returned _ }

    if by.role != Int(Role.trader) { fail error.forbidden("Only a trader may do that.") }
    lock_trader(by, edit tx, by.owner())
    Trader { member: by }
  }
}

// Staff may read every trader's records, and a trader only their own.
pub type Reader = MaybeStaff<Login>

// An officer who is changing the program. They wait for the claims that are being prepared.
pub check Officer { staff: Staff<Login> }

pub Officer is verbs.Caller<Login> {
  checks = ["officer"]
  role = Int(Role.officer)
  fn admit(take by: Staff<Login>, _given: (), edit tx: Tx) -> Officer {
    _ = tx.one<Int>("select 1 from pg_advisory_xact_lock({program_lock})")
    confirm_token(http.caller_of_staff(by), edit tx)
    Officer { staff: by }
  }
}

// An officer who is acting on a trader's records. They mustn't hold the program's lock, since they
// wait for the trader's, and a claim takes the two in the other order.
pub check Caseworker { staff: Staff<Login> }

pub Caseworker is verbs.Caller<Login> {
  checks = ["officer"]
  role = Int(Role.officer)
  fn admit(take by: Staff<Login>, _given: (), edit _tx: NoDatabase) -> Caseworker {
    Caseworker { staff: by }
  }
}

// An account that's amending a trader's declaration, and holds that trader's lock. Adding lines
// takes a Trader.
pub check Amender { pub readonly account_id: Text, trader: auth.Owner }

pub fn Trader.amender(self) -> Amender {
  Amender { account_id: @member.id.account_id, trader: @member.owner() }
}

// Waits for the declaration's trader to finish any change. Read the declaration only after this.
pub fn Caseworker.amender_of(self, edit tx: Tx, declaration_id: Int) -> Amender {
  claim if succeeds {
    Tx.lock returned _ and result.account_id == @staff.id.account_id
  }

  trader = error.found(owned.owner_by_row_in(edit tx, Declarations.whole(), "id", declaration_id))
  lock_trader(http.caller_of_staff(@staff), edit tx, trader)
  Amender { account_id: @staff.id.account_id, trader }
}

// An officer who is deciding a trader's claim or recording their repayment, and holds that trader's
// lock.
pub check Settler { pub readonly account_id: Text, trader: auth.Owner }

// Waits for the claim's trader to finish any change. Read the claim only after this.
pub fn Caseworker.settler_of_claim(self, edit tx: Tx, claim_id: Int) -> Settler {
  claim if succeeds {
    Tx.lock returned _ and result.account_id == @staff.id.account_id
  }

  trader = error.found(owned.owner_by_row_in(edit tx, Claims.whole(), "id", claim_id))
  lock_trader(http.caller_of_staff(@staff), edit tx, trader)
  Settler { account_id: @staff.id.account_id, trader }
}

// Waits for the trader to finish any change. An account that isn't a trader's isn't found.
pub fn Caseworker.settler_of_trader(self, edit tx: Tx, trader_id: Int) -> Settler {
  claim if succeeds {
    Tx.lock returned _ and result.account_id == @staff.id.account_id
  }

  trader = error.found(owned.owner_by_row_in(edit tx, Accounts.whole(), "id", trader_id))
  _ = error.found(
    tx.one<Int>("select id from {Accounts.readable(trader)} where role = {Role.trader}")
  )
  lock_trader(http.caller_of_staff(@staff), edit tx, trader)
  Settler { account_id: @staff.id.account_id, trader }
}

pub check Admin { staff: Staff<Login> }

pub Admin is verbs.Caller<Login> {
  checks = ["admin"]
  role = Int(Role.admin)
  fn admit(take by: Staff<Login>, _given: (), edit tx: Tx) -> Admin {
    confirm_token(http.caller_of_staff(by), edit tx)
    Admin { staff: by }
  }
}

// A caller who may make a change. It waits for its account's turn before they're admitted.
pub trait Changer: verbs.Caller<Login> { login(by: Self.By) -> Login }

pub Trader is Changer {
  fn login(by: SignedIn<Login>) -> Login { by.id }
}

pub Officer is Changer {
  fn login(by: Staff<Login>) -> Login { by.id }
}

pub Caseworker is Changer {
  fn login(by: Staff<Login>) -> Login { by.id }
}

pub Admin is Changer {
  fn login(by: Staff<Login>) -> Login { by.id }
}
