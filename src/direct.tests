// Helpers that go straight to a scene's database, and not through the server. Each opens it for
// itself, since a `with` doesn't reach into a closure that its function was passed.
import sql
import tasks
import server/db
import server/row
import server/test_db

// Commits one statement, or fails with the database's refusal.
pub fn run_sql(statement: sql.Statement) {
  with db.Pool = db.new_pool(), db.Db = test_db.of_scene() {
    db.transaction(tx => tx.execute(statement))
  }
}

// Holds a lock for this long, which makes every change that needs it slow.
pub fn hold_up(lock: sql.Statement, duration: Duration) {
  with db.Pool = db.new_pool(), db.Db = test_db.of_scene() {
    db.transaction_no_retry(tx => {
      // Postgres ends a transaction that's idle, so this asks for the lock again and again.
      end = Clock.now() + duration
      while Clock.now() < end {
        _ = tx.execute_and_count(lock)
        _ = tasks.sleep(100ms)
      }
    })
  }
}

// How many entries Postgres goes through to run `query`, in tables of lines and in their indexes.
pub fn entries_read_by(query: sql.Statement<Int>) -> Int {
  with db.Pool = db.new_pool(), db.Db = test_db.of_scene() {
    db.transaction(tx => {
      before = entries_read(edit tx)
      _ = tx.all<Int>(query)
      entries_read(edit tx) - before
    })
  }
}

fn entries_read(edit tx: db.Tx) -> Int {
  row.required(tx.one<Int>("""
    select sum(pg_stat_get_xact_tuples_returned(oid))::int8 from pg_class
    where relname ~ '^(import_line|export_line|claim_line|struck_by)'
    """))
}
