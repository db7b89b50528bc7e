// The locks that keep what a handler has checked true until it commits.
part of access

// A change may wait for minutes after its caller was signed in, so this comes after each wait.
fn confirm_token(by: SignedIn<Login>, edit tx: Tx) {
  hash = by.id.token_hash else return
  if tx.one<Int>("select id from {Accounts.readable(by.owner())} where token_hash = {hash}")
      is none {
    fail error.new(401, "That token has been replaced.")
  }
}

fn lock_trader(by: SignedIn<Login>, edit tx: Tx, trader: auth.Owner) {
  tx.lock(trader)
  confirm_token(by, edit tx)
}

// The key of an advisory lock. Unlike a row's lock, it's granted in order, so a stream of claims
// can't keep an officer waiting.
const program_lock: Sql = "hashtext(current_schema() || '.program')"

// Keeps officers from changing the program until this transaction ends.
pub fn Trader.hold_program(self, edit tx: Tx) {
  _ = tx.one<Int>("select 1 from pg_advisory_xact_lock_shared({program_lock})")
  confirm_token(@member, edit tx)
}
