import keys
import sql
import server/access_test { Customer }
import server/request_search
import server/scenarios
import server/test_db
import ./claims
import ./database
import ./direct { entries_read_by, run_sql }
import ./main
import ./scenes {
  acme_id, add_product, admin, admin_id, amend_export, amend_import, approve, exported, forbid,
  imported, join, permit, reject, repay, send_claim, send_correction, set_limit, test_keys,
  with_bike_maker, with_server, withdraw,
}

with scenarios
with Keys, keys.KeyChecks = test_keys()

// A trader who has used each route that writes. Materials are common to all traders, so only
// products and declarations have this one's name.
fn set_up_trader(name: Str) -> Customer {
  (trader, code) = (join(name, :trader), name.upper_ascii())
  set_limit("general", 70)
  set_limit("TIN", 70)
  permit("STEEL", "TIN")
  forbid("STEEL", "TIN")
  expect admin().delete("/time-limits/TIN").status() == 204

  spare = add_product(trader, "{code}-SPARE", "TIN 5000 0.5")
  expect send_correction(trader, spare, "TIN 6000 0.5").status() == 204
  _ = add_product(trader, code, "STEEL 2 0.2")

  // Every trader has a BIKE, so that this export works for whoever it's copied to. Withdrawing a
  // declaration frees its number, so that the search can send the same request again.
  _ = add_product(trader, "BIKE", "STEEL 2 0.2")
  recalled = exported(trader, "{code}0", "2027-02-01", "BIKE 1")
  expect amend_export(trader, recalled, "2027-02-01", "").status() == 201
  withdrawn = imported(trader, "{code}0", "2027-01-01", "TIN 30 30")
  expect amend_import(trader, withdrawn, "2027-01-01", "").status() == 201
  for path in [
    "/imports/{imported(trader, "{code}0", "2027-01-01", "TIN 30 30")}",
    "/exports/{exported(trader, "{code}0", "2027-02-01", "BIKE 1")}",
  ] {
    expect withdraw(admin(), path).status() == 201
  }

  import_id = imported(trader, code, "2027-01-01", "STEEL 30 30")
  export_id = exported(trader, code, "2027-02-01", "{code} 10")
  expect reject(admin(), send_claim(trader, [export_id]).int_at("id"), code).status() == 201
  approved = approve(admin(), send_claim(trader, [export_id]).int_at("id"), "18")
  expect amend_import(trader, import_id, "2027-01-01", "STEEL 30 20").status() == 201
  expect amend_export(trader, export_id, "2027-02-01", "{code} 9").status() == 201
  expect repay(admin(), approved.int_at("trader_id"), "0.01", code).status() == 201

  Customer {
    people: [trader],
    staff: [admin()],
    staff_only: [
      "/accounts/*",
      "PUT DELETE /time-limits/*",
      "PUT DELETE /substitutes/*",
      "POST /imports/:id/withdrawal",
      "POST /exports/:id/withdrawal",
      "POST /claims/:id/approval",
      "POST /claims/:id/rejection",
      "POST /repayments",
    ],
  }
}

// All of traders' records, but for what an officer's withdrawal, decision or repayment changes.
const beyond_casework: [Sql] = [
  "select * from product",
  "select * from component",
  "select id, trader_id, kind, number, date from declaration",
  "select id, declaration_id, line, imported_on, material, quantity, duty from import_line",
  "select id, declaration_id, line, exported_on, product, quantity from export_line",
  "select id, trader_id, number, prepared_at, duty, refund from claim",
  "select id, claim_id, quantity, duty, refund from claim_line",
  "select * from amendment where coalesce(amended_by, trader_id) = trader_id",
]

// The access test has to be able to repeat each request, so imports mustn't run out.
fn set_up_with_stock(name: Str) -> Customer {
  analyst = join("{name}'s analyst", :analyst)
  customer = set_up_trader(name)
  trader = customer.people[0]
  _ = imported(trader, "{name.upper_ascii()}1", "2027-01-02", "STEEL 9000000 9, TIN 9000000 9")
  Customer {
    ..copy customer,
    staff: [admin(), copy analyst],
    refused: [(analyst, "POST PUT DELETE /*")],
    never_changes: beyond_casework.map(query => ([admin()], copy query)),
  }
}

// Each table gets its own range of ids, so that the test can tell whose an id is. And the test
// can't make up a declaration's number, so here one may be used again. imports.tests covers that
// rule.
const for_access_test: [Sql] = [
  """
    select setval('product_id_seq', 1000), setval('declaration_id_seq', 2000),
      setval('amendment_id_seq', 3000), setval('claim_id_seq', 4000),
      setval('claim_line_id_seq', 5000), setval('repayment_id_seq', 6000)
    """,
  "drop index declaration_number",
]

fn with_repeatable_server(scene: fn()) {
  test_db.run(main.main, database.Migrations.steps, inserts: for_access_test, scene)
}

// This finds each route by itself, including any that's added later.
test "each route keeps traders apart, an analyst changes nothing, and other staff only do casework" {
  set_time_limit(10m)
  access_test.run(
    with_repeatable_server,
    set_up_with_stock,
    [:shared("GET /time-limits"), :shared("GET /substitutes")],
    read_rows: test_db.rows,
  )
}

// Each seed takes most of a minute, so this tries one.
test "no request gets a 500, or breaks one of the database's rules" {
  set_time_limit(10m)
  request_search.run(with_server, 1, set_up_trader, requests: 300)
}

// Each approval adds up all of its trader's claims. This is here because it has to make a Settler.
test "a claim's struck lines are found at once, even if the statistics know of only one claim" {
  with_bike_maker(acme => {
    _ = imported(acme, "I1", "2027-01-01", "STEEL 9000 9000")
    large = exported(acme, "LARGE", "2027-02-01", "BIKE 1,".repeat(1000))
    expect send_claim(acme, [large]).status() == 201
    expect amend_export(acme, large, "2027-02-01", "").status() == 201
    run_sql("analyze claim_line")

    for at in 0..5 {
      expect send_claim(acme, [exported(acme, "E{at}", "2027-02-01", "BIKE 1")]).status() == 201
    }

    rows =
      claims.settled_by(Settler { account_id: "{admin_id}", trader: test_db.owner("{acme_id}") })
    expect entries_read_by("select count(*) from {rows} claim where refund > 0") == 1000
  })
}
