import keys
import server/scenarios
import ./scenes { join, test_keys, with_server }

with scenarios
with Keys, keys.KeyChecks = test_keys()

test "an officer sets time limits, and everyone can read them" {
  with_server(() => {
    (olga, acme) = (join("olga", :officer), join("acme", :trader))
    expect olga.put("/time-limits/general", `{"days":30}`).status() == 204
    expect olga.put("/time-limits/general", `{"days":365}`).status() == 204
    expect olga.put("/time-limits/SUGAR", `{"days":90}`).status() == 204
    expect acme.get("/time-limits").json_at("items")
      == `[{"applies_to":"SUGAR","days":90},{"applies_to":"general","days":365}]`

    expect olga.put("/time-limits/SUGAR", `{"days":0}`).status() == 400
    expect olga.put("/time-limits/sugar", `{"days":9}`).status() == 404
    expect olga.delete("/time-limits/general").status() == 404
    expect olga.delete("/time-limits/SUGAR").status() == 204
    expect acme.get("/time-limits").json_at("items") == `[{"applies_to":"general","days":365}]`
  })
}

test "an officer permits and withdraws substitutes" {
  with_server(() => {
    olga = join("olga", :officer)
    for _ in 0..2 {
      expect olga.put("/substitutes/CANE/BEET", "").status() == 204
    }

    expect olga.put("/substitutes/CANE/CANE", "").status() == 400
    expect olga.get("/substitutes").json_at("items") == `[{"material":"CANE","substitute":"BEET"}]`
    expect olga.delete("/substitutes/BEET/CANE").status() == 404
    expect olga.delete("/substitutes/CANE/BEET").status() == 204
    expect olga.get("/substitutes").int_at("items.size") == 0
  })
}

test "neither a trader nor an analyst changes the program" {
  with_server(() => {
    for client in [join("acme", :trader), join("ana", :analyst)] {
      expect client.put("/time-limits/general", `{"days":9999}`).status() == 403
      expect client.put("/time-limits/SUGAR", `{"days":9999}`).status() == 403
      expect client.delete("/time-limits/SUGAR").status() == 403
      expect client.put("/substitutes/GOLD/LEAD", "").status() == 403
      expect client.delete("/substitutes/GOLD/LEAD").status() == 403
    }
  })
}
