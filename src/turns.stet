// How a change waits. In order, that's for:
// 1. Its account's earlier changes.
// 2. A place among the claims, if it's one.
// 3. A place among all changes.
// 4. Its locks, which are in src/access/locks.stet.
//
// Only the last holds a database connection, so changes that wait can't take those that reads need.
import error
import json
import settings
import type_parts
import server/db { Tx }
import server/http { Input }
import server/marks
import server/repeats
import server/row_ids
import server/slots
import server/verbs
import ./access { Changer, Login }

// ## Kinds of change

// Each route that saves is one of these, which sets both its limits and the queues that it joins.
pub type Kind =
  | lock_free  // It takes no lock, so the server's usual limits will do.
  | small      // It's quick itself, but its lock may be held by a large one.
  | large      // It may write a hundred thousand of a claim's lines.
  | new_claim  // It's large, and also waits for any change to the program.

// This includes all of its waits.
const longest_change = 5m

table limits(kind: Kind) -> http.Options {
  :lock_free           => http.Options {}
  :small               => http.Options { time_limit: longest_change }
  :large or :new_claim => http.Options { time_limit: longest_change, cpu: 10s, memory: 1 << 30 }
}

// ## Taking turns

const max_wait_for_own = 25s

// How many changes may run at once, and how many of those may be claims.
pub type Shares { changes: Int, claims: Int }

// The library keeps two connections from transactions, but most reads are transactions too. So a
// quarter of the rest is left for reads. Every claim waits for a change to the program, so a
// quarter of the changes' share is left for those that don't.
pub fn Shares.new(connections: Int) -> Shares {
  changes = three_quarters(connections - 2)
  Shares { changes, claims: three_quarters(changes) }
}

fn three_quarters(count: Int) -> Int { max(count * 3 / 4, 1) }

type Change = fn() -> http.Response fails error.Error | json.Error

// Each account's changes go one at a time, so that it can't fill a queue that others share.
fn in_turn(login: Login, kind: Kind, run: Change) -> http.Response {
  shares = settings.Given<Shares>.get()
  slots.run_when_free("writes of {login.account_id}", () => 1, max_wait_for_own, () => {
    match kind {
      :lock_free | :small | :large => in_queue("changes", shares.changes, run)
      :new_claim =>
        in_queue("claims", shares.claims, () => in_queue("changes", shares.changes, run))
    }
  }) else fail error.new(429, "Your earlier changes are still being made.", code: "busy")
}

// Waits for as long as the route's time limit allows.
fn in_queue(name: Str, at_once: Int, run: Change) -> http.Response {
  slots.run_when_free(name, () => at_once, forever, run)
    else fail error.new(503, "It ran out of time while it waited for other changes.")
}

// ## Routes that take turns

// This is the library's `router.change`, with the wait ahead of its transaction. An `http.Order`
// couldn't do the waiting, since it has 30 s whatever the route's time limit is.
pub fn change<W: Changer, A: record of Input, O: row_ids.Searchable + verbs.Outcome of db.Recorded>(
  edit router: http.Router<Login>,
  route: Route<W, A>,
  handler: pure fn(W, edit Tx, ..A) -> O fails error.Error | json.Error allowing marks.InTx,
  kind: Kind,
  key: repeats.Use = :optional,
) {
  from handler

  use = router.use_of_keys<O>(key)
  router.with(limits(kind), group => {
    group.writes(route.planned, call => in_turn(W.login(call.by), kind, () => {
      verbs.change_once<http.Router<Login>, W, A, O>(
        call,
        repeats.key_sent(call, use),
        use,
        (caller, tx) => handler(caller, edit tx, ..call.inputs<A>()),
      )
    }))
  })
}

// A method and a path, as in "POST /claims". It's checked against A, the handler's inputs.
pub type Route<W: Changer, A> { planned: read http.Planned<http.Writes, W.By> }

pub Route<W: Changer, A: record of Input> is FromLiteral<()> {
  fn plan(pieces: [Str], _known: [type_parts.Nothing?]) -> http.Planned<http.Writes, W.By>
      fails type_parts.Refused {
    http.plan<http.Writes, Login, W.By>(pieces[0], W.checks, http.taken_by<A>, role: W.role)
  }

  fn fill(plan: http.Planned<http.Writes, W.By>, .._holes: ()) -> Route<W, A> {
    Route { planned: plan }
  }
}
