// Plays a scene twice, with and without Acme's records, and compares each byte that Bolt is sent.
import keys
import server/scenarios { Reply, TestClient }
import server/two_worlds
import ./direct { run_sql }
import ./scenes {
  add_product, admin, amend_export, amend_import, approve, imported, join, repay, send_claim,
  send_correction, send_export, set_limit, test_keys, with_server,
}

with scenarios
with Keys, keys.KeyChecks = test_keys()

// Leaves a row in each of a trader's tables, with an import that's about to expire, a claim that
// was paid and then struck, a repayment, and a claim that stands. Returns the reply to the export.
fn trade(trader: TestClient, number: Str) -> Reply {
  _ = add_product(trader, "BIKE", "STEEL 2 0.2")
  import_id = imported(trader, number, "2027-01-01", "STEEL 30 30")
  reply = send_export(trader, number, "2027-02-01", "BIKE 10")
  export_id = reply.int_at("id")
  prepared = send_claim(trader.with_header("idempotency-key", "k"), [export_id])
  expect prepared.status() == 201
  expect approve(admin(), prepared.int_at("id"), "18").status() == 201
  expect amend_import(trader, import_id, "2027-01-01", "STEEL 30 20").status() == 201
  expect repay(admin(), prepared.int_at("trader_id"), "1").status() == 201
  expect send_claim(trader, [export_id]).status() == 201
  reply
}

// Traders draw their ids from the same sequences, so one can tell how many the others have used
// (NOTES.md). This moves on to the same ids in both worlds, so that all else can be compared.
fn skip_ids() {
  for name in ["product", "declaration", "amendment", "claim", "claim_line", "repayment"] {
    run_sql("select setval(pg_get_serial_sequence({name}, 'id'), 2)")
  }
}

// These tell a trader that a number is taken, as they're meant to. The scene has Bolt send both
// with numbers of its own, and those replies are compared.
const taking_a_number: [Str] = ["POST /imports", "POST /exports"]

test "a trader's replies don't depend on another trader's records" {
  set_time_limit(10m)
  two_worlds.run(with_server, except: taking_a_number, scene: worlds => {
    (acme, bolt) = (join("acme", :trader), join("bolt", :trader))
    set_limit("general", 70)
    secret = worlds.secretly(owner: acme, outsiders: [bolt], () => trade(acme, "ACME"))
    skip_ids()

    // Bolt asks for Acme's export and product.
    hidden = secret.int_at("id")
    _ = send_claim(bolt, [hidden])
    _ = amend_export(bolt, hidden, "2027-02-01", "")
    _ = send_export(bolt, "EARLY", "2027-02-01", "BIKE 1")

    // It uses the same code, material and idempotency key, and needs the steel that Acme has left.
    own = trade(bolt, "BOLT").int_at("id")
    expect amend_export(bolt, own, "2027-02-01", "BIKE 20").status() == 201
    expect send_correction(bolt, 3, "STEEL 3 0").status() == 204
    expect send_claim(bolt, [own]).status() == 201

    worlds.also_get(["/imports?limit=1", "/claims?limit=3", "/reports/expiring?limit=1"])
  })
}
