import keys
import server/access_test { Customer }
import server/request_search
import server/scenarios
import ./scenes {
  add_product, admin, amend_export, amend_import, exported, imported, join, materials, send_claim,
  set_limit, test_keys, with_server,
}

with scenarios
with Keys, keys.KeyChecks = test_keys()

// A trader who has used each route that writes. Materials are common to all traders, so only
// products and declarations have this one's name.
fn set_up_trader(name: Str) -> Customer {
  (trader, code) = (join(name, :trader), name.upper_ascii())
  set_limit("general", 70)
  set_limit("TIN", 70)
  expect admin().put("/substitutes/STEEL/TIN", "").status() == 204
  expect admin().delete("/substitutes/STEEL/TIN").status() == 204
  expect admin().delete("/time-limits/TIN").status() == 204

  spare = add_product(trader, "{code}-SPARE", "TIN 5000 0.5")
  correction = "\{\"materials\":{materials("TIN 6000 0.5")}}"
  expect trader.put("/products/{spare}", correction).status() == 204
  _ = add_product(trader, code, "STEEL 2 0.2")

  // Withdrawing this frees its number, so that the test can send the same request again.
  withdrawn = imported(trader, "{code}0", "2027-01-01", "TIN 30 30")
  expect amend_import(trader, withdrawn, "2027-01-01", "").status() == 201

  import_id = imported(trader, code, "2027-01-01", "STEEL 30 30")
  export_id = exported(trader, code, "2027-02-01", "{code} 10")
  expect send_claim(trader, [export_id]).status() == 201
  expect amend_import(trader, import_id, "2027-01-01", "STEEL 30 20").status() == 201
  expect amend_export(trader, export_id, "2027-02-01", "{code} 9").status() == 201

  Customer {
    people: [trader],
    staff: [admin()],
    staff_only: ["/accounts/*", "PUT DELETE /time-limits/*", "PUT DELETE /substitutes/*"],
  }
}

// This finds each route by itself, including any that's added later.
test "each route keeps traders apart" {
  set_time_limit(10m)
  access_test.run(with_server, set_up_trader, [
    :shared("GET /time-limits"),
    :shared("GET /substitutes"),

    // The test can't make up working requests for these, so exports.tests and products.tests try
    // them with another trader's records.
    :untested("POST /exports"),
    :untested("PUT /products/:id"),
  ])
}

// Each seed takes most of a minute, so this tries one.
test "no request gets a 500, or breaks one of the database's rules" {
  set_time_limit(10m)
  request_search.run(with_server, 1, set_up_trader, requests: 300)
}
