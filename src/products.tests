import keys
import server/scenarios
import ./scenes {
  acme_id, amend_export, claimed, exported, imported, join, send_correction, send_product,
  test_keys, with_bike_maker, with_server,
}

with scenarios
with Keys, keys.KeyChecks = test_keys()

test "a trader enters a product and corrects it" {
  with_server(() => {
    acme = join("acme", :trader)
    id = send_product(acme, "BIKE", "STEEL 2.5 0.25").int_at("id")
    expect send_product(acme, "BIKE", "STEEL 2.5 0.25").text_at("code") == "code_taken"
    expect acme.get("/products/{id}").json_at("materials")
      == `[{"material":"STEEL","amount":2.500000,"salable_waste":0.250000}]`

    // This leaves out `salable_waste`, which the helpers always send.
    expect acme.put("/products/{id}", `{"materials":[{"material":"TIN","amount":1}]}`).status()
      == 204
    expect acme.get("/products/{id}").json_at("materials")
      == `[{"material":"TIN","amount":1.000000,"salable_waste":0.000000}]`
  })
}

test "materials that make no sense are refused" {
  with_server(() => {
    acme = join("acme", :trader)
    for materials in [
      "",
      `{"material":"TIN","amount":0}`,
      `{"material":"TIN","amount":0.0000001}`,
      `{"material":"tin","amount":1}`,
      `{"material":"TIN","amount":1,"salable_waste":1}`,
      `{"material":"TIN","amount":1,"salable_waste":-1}`,
      `{"material":"TIN","amount":1},{"material":"TIN","amount":2}`,
    ] {
      expect acme.post("/products", `{"code":"CAN","materials":[` + materials + "]}").status()
        == 400
    }

    expect acme.get("/products").int_at("items.size") == 0
  })
}

test "staff read every trader's products, and a trader only their own" {
  with_server(() => {
    (acme, bolt, ana) = (join("acme", :trader), join("bolt", :trader), join("ana", :analyst))
    id = send_product(acme, "BIKE", "STEEL 2.5 0.25").int_at("id")
    expect send_product(bolt, "BIKE", "STEEL 2.5 0.25").status() == 201
    expect send_product(ana, "BIKE", "STEEL 2.5 0.25").status() == 403
    expect bolt.get("/products/{id}").status() == 404
    expect send_correction(bolt, id, "TIN 1 0").status() == 404
    expect bolt.get("/products?trader_id={acme_id}").int_at("items.size") == 0
    expect ana.get("/products").int_at("items.size") == 2
    expect ana.get("/products?trader_id={acme_id}").json_at("items")
      == `[{"id":1,"trader_id":2,"code":"BIKE"}]`
  })
}

test "a product's materials can't change while a claim relies on them" {
  with_bike_maker(acme => {
    _ = imported(acme, "I1", "2027-01-01", "STEEL 20 20, TIN 20 20")
    id = exported(acme, "E1", "2027-02-01", "BIKE 10")
    _ = claimed(acme, [id])
    expect send_correction(acme, 1, "TIN 1 0").text_at("code") == "product_claimed"

    _ = amend_export(acme, id, "2027-02-01", "BIKE 9")
    expect send_correction(acme, 1, "TIN 1 0").status() == 204
    expect claimed(acme, [id]) == ["E1 I1 9"]
  })
}

test "a claim on one product doesn't stop another from being corrected" {
  with_bike_maker(acme => {
    bolt = join("bolt", :trader)
    (axle, cart) =
      (scenes.add_product(acme, "AXLE", "ZINC 1 0"), scenes.add_product(acme, "CART", "ZINC 1 0"))
    bolts_bike = scenes.add_product(bolt, "BIKE", "STEEL 1 0")
    _ = imported(acme, "I1", "2027-01-01", "STEEL 20 20")
    id = exported(acme, "E1", "2027-02-01", "AXLE 1, BIKE 10, CART 1")
    expect claimed(acme, [id]) == ["E1 I1 20"]

    expect send_correction(acme, axle, "TIN 1 0").status() == 204
    expect send_correction(acme, cart, "TIN 1 0").status() == 204
    expect send_correction(bolt, bolts_bike, "TIN 1 0").status() == 204
    expect send_correction(acme, 1, "TIN 1 0").text_at("code") == "product_claimed"
    expect acme.get("/products/1").text_at("materials.0.material") == "STEEL"
  })
}
