// The callers that a handler can take. Each is proof of a role, and of the locks that it has taken.
part of access

// Staff may read every trader's records, and a trader only their own.
pub type Reader = MaybeStaff<Login>

// A caller who may make a change. `login` says whose turn it waits for, before they're admitted.
pub trait Changer: verbs.Caller<Login> { const login: fn(Self.By) -> Login }

fn member_login(by: SignedIn<Login>) -> Login { by.id }
fn staff_login(by: Staff<Login>) -> Login { by.id }

// ## Traders

// A trader who is making a change. They hold their own lock, so none of their rows can change under
// a handler. Staff have no goods of their own, so they aren't traders.
pub check Trader { member: SignedIn<Login> }

pub Trader is verbs.Caller<Login>, Changer {
  checks = ["trader"]
  login = member_login
  fn admit(take by: SignedIn<Login>, _given: (), edit tx: Tx) -> Trader {
    claim if succeeds { Tx.lock returned _ }

    if by.role != Int(Role.trader) { fail error.forbidden("Only a trader may do that.") }
    wait_for(:trader(by.owner()), by, edit tx)
    Trader { member: by }
  }
}

// Keeps officers from changing the program until this transaction ends.
pub fn Trader.hold_program(self, edit tx: Tx) { wait_for(:program_to_read, @member, edit tx) }

// ## Staff

// An officer who is changing the program. They wait for the claims that are being prepared.
pub check Officer { staff: Staff<Login> }

pub Officer is verbs.Caller<Login>, Changer {
  checks = ["officer"]
  role = Int(Role.officer)
  login = staff_login
  fn admit(take by: Staff<Login>, _given: (), edit tx: Tx) -> Officer {
    wait_for(:program_to_change, http.caller_of_staff(by), edit tx)
    Officer { staff: by }
  }
}

// An officer who is about to act on a trader's records. They hold no lock, and can reach no table,
// until they become that trader's Amender or Settler.
pub check Caseworker { staff: Staff<Login> }

pub Caseworker is verbs.Caller<Login>, Changer {
  checks = ["officer"]
  role = Int(Role.officer)
  login = staff_login
  fn admit(take by: Staff<Login>, _given: (), edit _tx: NoDatabase) -> Caseworker {
    Caseworker { staff: by }
  }
}

pub check Admin { staff: Staff<Login> }

pub Admin is verbs.Caller<Login>, Changer {
  checks = ["admin"]
  role = Int(Role.admin)
  login = staff_login
  fn admit(take by: Staff<Login>, _given: (), edit tx: Tx) -> Admin {
    wait_for(:no_lock, http.caller_of_staff(by), edit tx)
    Admin { staff: by }
  }
}

// ## Acting on one trader's records

// An account that's amending a trader's declaration, and holds that trader's lock. Adding lines
// takes a Trader.
pub check Amender { pub readonly account_id: Text, trader: auth.Owner }

pub fn Trader.amender(self) -> Amender {
  Amender { account_id: @member.id.account_id, trader: @member.owner() }
}

// Waits for the declaration's trader to finish any change. Read the declaration only after this.
pub fn Caseworker.amender_of(self, edit tx: Tx, declaration_id: Int) -> Amender {
  claim if succeeds {
    Tx.lock returned _ and result.account_id == @staff.id.account_id
  }

  trader = error.found(owned.owner_by_row_in(edit tx, Declarations.whole(), "id", declaration_id))
  wait_for(:trader(trader), http.caller_of_staff(@staff), edit tx)
  Amender { account_id: @staff.id.account_id, trader }
}

// An officer who is deciding a trader's claim or recording their repayment, and holds that trader's
// lock.
pub check Settler { pub readonly account_id: Text, trader: auth.Owner }

// Waits for the claim's trader to finish any change. Read the claim only after this.
pub fn Caseworker.settler_of_claim(self, edit tx: Tx, claim_id: Int) -> Settler {
  claim if succeeds {
    Tx.lock returned _ and result.account_id == @staff.id.account_id
  }

  trader = error.found(owned.owner_by_row_in(edit tx, Claims.whole(), "id", claim_id))
  wait_for(:trader(trader), http.caller_of_staff(@staff), edit tx)
  Settler { account_id: @staff.id.account_id, trader }
}

// Waits for the trader to finish any change. An account that isn't a trader's isn't found.
pub fn Caseworker.settler_of_trader(self, edit tx: Tx, trader_id: Int) -> Settler {
  claim if succeeds {
    Tx.lock returned _ and result.account_id == @staff.id.account_id
  }

  trader = error.found(owned.owner_by_row_in(edit tx, Accounts.whole(), "id", trader_id))
  _ = error.found(
    tx.one<Int>("select id from {Accounts.readable(trader)} where role = {Role.trader}")
  )
  wait_for(:trader(trader), http.caller_of_staff(@staff), edit tx)
  Settler { account_id: @staff.id.account_id, trader }
}
