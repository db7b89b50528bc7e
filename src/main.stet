// A customs service that refunds import duty on materials that leave again inside finished goods.
// Any number of copies can share the database. NOTES.md lists what must always hold.

import cores
import keys
import settings
import system
import server/config
import server/db { Db }
import server/http
import server/kept_replies
import ./access { Login, Role }
import ./accounts
import ./amendments
import ./balances
import ./claims
import ./database
import ./decisions
import ./exports
import ./imports
import ./products
import ./program
import ./repayments
import ./reports
import ./turns

// Only these routes let staff act on a trader's records.
claim never uses access.Caseworker.amender_of except [
  imports.withdraw_import,
  exports.withdraw_export,
]

claim never uses access.Caseworker.settler_of_claim except [
  decisions.approve_claim,
  decisions.reject_claim,
]

claim never uses access.Caseworker.settler_of_trader except [repayments.record_repayment]

fn add_routes(edit router: http.Router<Login>) {
  accounts.add_routes(edit router)
  program.add_routes(edit router)
  products.add_routes(edit router)
  imports.add_routes(edit router)
  exports.add_routes(edit router)
  claims.add_routes(edit router)
  decisions.add_routes(edit router)
  amendments.add_routes(edit router)
  reports.add_routes(edit router)
  repayments.add_routes(edit router)
  balances.add_routes(edit router)
  kept_replies.delete_when_expired(edit router)
  router.health("/healthz", () => true)
}

// HOSTS lists the names that the server answers to, and DATABASE_URL names the database.
fn main() {
  system.private_file_modes()  // so that this machine's other users can't read what it saves
  host = settings.host("HOST") else "127.0.0.1"
  port = settings.port("PORT") else 8080
  connections = settings.int("SQL_POOL", 1, 1024) else 16
  admin_token = Keys.get("ADMIN_TOKEN") else fail config.invalid("ADMIN_TOKEN", "it isn't set")
  if not keys.has_min_size(admin_token, 16) {
    fail config.invalid("ADMIN_TOKEN", "it's under 16 bytes, so it could be guessed")
  }

  http_config = http.Config { max_body: 1 << 20, staff_role: Int(Role.analyst) }

  // Check the settings first, since a migration can't be undone.
  http_config.validate(host)

  // What a handler has checked stays true because of the locks in src/access/locks.stet. At
  // serializable, Postgres would see conflicts between traders, though they share no rows.
  var opened = db.open_from_settings(db.all_read_committed())
  opened.set_max_connections(connections)
  opened.migrate<database.Migrations>()

  // The cores share what's created above, and the database's connections.
  cores.each(config.core_count(port), _ => {
    with Db = opened, settings.Given = settings.give(turns.Shares(connections)) {
      http.serve(
        host,
        port,
        http_config,
        request => access.sign_in(request, admin_token),
        http.json_errors,
        add_routes,
      )
    }
  })
}
