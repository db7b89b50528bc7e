import keys
import server/scenarios
import ./scenes {
  amend_export, claimed, exported, imported, join, test_keys, with_bike_maker, with_server,
}

with scenarios
with Keys, keys.KeyChecks = test_keys()

const bike: Str =
  `{"code":"BIKE","materials":[{"material":"STEEL","amount":2.5,"salable_waste":0.25}]}`

test "a trader enters a product and corrects it" {
  with_server(() => {
    acme = join("acme", :trader)
    id = acme.post("/products", bike).int_at("id")
    expect acme.post("/products", bike).text_at("code") == "code_taken"
    expect acme.get("/products/{id}").json_at("materials")
      == `[{"material":"STEEL","amount":2.500000,"salable_waste":0.250000}]`

    expect acme.put("/products/{id}", `{"materials":[{"material":"TIN","amount":1}]}`).status()
      == 204
    expect acme.get("/products/{id}").json_at("materials")
      == `[{"material":"TIN","amount":1.000000,"salable_waste":0.000000}]`
  })
}

test "materials that make no sense are refused" {
  with_server(() => {
    acme = join("acme", :trader)
    for materials in [
      "",
      `{"material":"TIN","amount":0}`,
      `{"material":"TIN","amount":0.0000001}`,
      `{"material":"tin","amount":1}`,
      `{"material":"TIN","amount":1,"salable_waste":1}`,
      `{"material":"TIN","amount":1,"salable_waste":-1}`,
      `{"material":"TIN","amount":1},{"material":"TIN","amount":2}`,
    ] {
      expect acme.post("/products", `{"code":"CAN","materials":[` + materials + "]}").status()
        == 400
    }

    expect acme.get("/products").int_at("items.size") == 0
  })
}

test "staff read every trader's products, and a trader only their own" {
  with_server(() => {
    (acme, bolt, ana) = (join("acme", :trader), join("bolt", :trader), join("ana", :analyst))
    id = acme.post("/products", bike).int_at("id")
    expect bolt.post("/products", bike).status() == 201
    expect ana.post("/products", bike).status() == 403
    expect bolt.get("/products/{id}").status() == 404
    expect bolt.put("/products/{id}", `{"materials":[{"material":"TIN","amount":1}]}`).status()
      == 404
    expect bolt.get("/products?trader_id=2").int_at("items.size") == 0
    expect ana.get("/products").int_at("items.size") == 2
    expect ana.get("/products?trader_id=2").json_at("items")
      == `[{"id":1,"trader_id":2,"code":"BIKE"}]`
  })
}

test "a product's materials can't change while a claim relies on them" {
  with_bike_maker(acme => {
    tin = `{"materials":[{"material":"TIN","amount":1}]}`
    _ = imported(acme, "I1", "2027-01-01", "STEEL 20 20, TIN 20 20")
    id = exported(acme, "E1", "2027-02-01", "BIKE 10")
    _ = claimed(acme, [id])
    expect acme.put("/products/1", tin).text_at("code") == "product_claimed"

    _ = amend_export(acme, id, "2027-02-01", "BIKE 9")
    expect acme.put("/products/1", tin).status() == 204
    expect claimed(acme, [id]) == ["E1 I1 9"]
  })
}

test "a claim on one product doesn't stop another from being corrected" {
  with_bike_maker(acme => {
    bolt = join("bolt", :trader)
    (axle, cart) =
      (scenes.add_product(acme, "AXLE", "ZINC 1 0"), scenes.add_product(acme, "CART", "ZINC 1 0"))
    bolts_bike = scenes.add_product(bolt, "BIKE", "STEEL 1 0")
    _ = imported(acme, "I1", "2027-01-01", "STEEL 20 20")
    id = exported(acme, "E1", "2027-02-01", "AXLE 1, BIKE 10, CART 1")
    expect claimed(acme, [id]) == ["E1 I1 20"]

    tin = `{"materials":[{"material":"TIN","amount":1}]}`
    expect acme.put("/products/{axle}", tin).status() == 204
    expect acme.put("/products/{cart}", tin).status() == 204
    expect bolt.put("/products/{bolts_bike}", tin).status() == 204
    expect acme.put("/products/1", tin).text_at("code") == "product_claimed"
    expect acme.get("/products/1").text_at("materials.0.material") == "STEEL"
  })
}
