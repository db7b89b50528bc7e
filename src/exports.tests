import keys
import server/scenarios
import ./scenes {
  add_product, exported, join, refusal, send_export, send_import, set_limit, test_keys,
  with_any_pool, with_server, withdraw,
}

with scenarios
with Keys, keys.KeyChecks = test_keys()

test "a trader submits an export once, and it's kept apart from imports" {
  with_server(() => {
    acme = join("acme", :trader)
    _ = add_product(acme, "BIKE", "STEEL 2 0")
    import_id = send_import(acme, "D1", "2027-01-01", "STEEL 1 1").int_at("id")
    id = send_export(acme, "D1", "2027-02-01", "BIKE 10, BIKE 5").int_at("id")
    expect send_export(acme, "D1", "2027-02-02", "BIKE 1").text_at("code") == "number_taken"
    expect send_export(acme, "E2", "2027-03-02", "BIKE 1").status() == 400

    expect acme.get("/exports/{id}").json_at("lines.1")
      == `{"line":2,"product":"BIKE","quantity":5.000000}`
    expect acme.get("/exports").int_at("items.size") == 1
    expect acme.get("/exports/{import_id}").status() == 404
    expect acme.get("/imports/{id}").status() == 404
  })
}

test "an export can only have the trader's own products" {
  with_server(() => {
    (acme, bolt) = (join("acme", :trader), join("bolt", :trader))
    _ = add_product(acme, "BIKE", "STEEL 2 0")
    _ = add_product(bolt, "CAN", "TIN 1 0")
    refused = send_export(acme, "E1", "2027-02-01", "BIKE 1, CAN 1")
    expect refused.status() == 422
    expect refused.text_at("error") == "Line 2 has a product that you haven't entered."
    expect send_export(acme, "E1", "2027-02-01", "BIKE 1").status() == 201
  })
}

test "an unknown product is the last reason to refuse an export or its amendment" {
  with_any_pool(() => {
    set_limit("general", 1095)
    acme = join("acme", :trader)
    _ = add_product(acme, "BIKE", "STEEL 2.5 0.25")
    id = exported(acme, "E1", "2026-06-01", "BIKE 1")
    expect refusal(send_export(acme, "E1", "2026-06-01", "CAR 1")) == "409 number_taken"
    expect send_export(acme, "E1", "9999-01-01", "CAR 1").status() == 400

    with_a_car = "BIKE 1, 7: CAR 1"
    refused = scenes.amend_export(acme, id, "2026-06-01", with_a_car)
    expect refusal(refused) == "422 unknown_product"
    expect refused.text_at("error") == "Line 7 has a product that you haven't entered."
    expect acme.get("/amendments").int_at("items.size") == 0

    expect withdraw(join("olga", :officer), "/exports/{id}").status() == 201
    expect refusal(scenes.amend_export(acme, id, "2026-06-01", with_a_car)) == "409 withdrawn"
    expect scenes.amend_export(acme, id, "9999-01-01", with_a_car).status() == 400
  })
}
