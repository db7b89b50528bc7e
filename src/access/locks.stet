// The locks that keep what a handler has checked true until it commits. Each lasts until then, and
// holds across all copies of the server. A change takes them after its turn in src/turns.stet.
//
// A claim takes its trader's lock and then the program's, so nothing may take them in the other
// order.
part of access

type Lock =
  | trader(auth.Owner)  // One change at a time to this trader's records, whoever makes it.
  | program_to_read     // Any number of claims may hold the program at once.
  | program_to_change   // An officer holds it alone.
  | no_lock             // A change to an account only waits for its turn.

// The key of an advisory lock. Unlike a row's lock, it's granted in order, so a stream of claims
// can't keep an officer waiting.
const program_lock: Sql = "hashtext(current_schema() || '.program')"

// Every change comes through here. It may be minutes since its caller was signed in, so their token
// is looked at again once the wait is over.
fn wait_for(lock: Lock, by: SignedIn<Login>, edit tx: Tx) {
  match lock {
    :trader(owner) => tx.lock(owner)
    :program_to_read =>
      _ = tx.one<Int>("select 1 from pg_advisory_xact_lock_shared({program_lock})")
    :program_to_change => _ = tx.one<Int>("select 1 from pg_advisory_xact_lock({program_lock})")
    :no_lock => {}
  }

  confirm_token(by, edit tx)
}
