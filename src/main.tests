// Who waits for whom, when changes are sent at once.
import keys
import tasks
import server/scenarios { TestClient }
import ./scenes {
  add_product, admin, amend_export, amend_import, columns, exported, forbid, imported, join, permit,
  send_claim, send_correction, set_limit, test_keys, with_bike_maker, with_server,
}

with scenarios
with Keys, keys.KeyChecks = test_keys()

// Makes each kind of change that a trader can, and expects it to be saved.
fn trade(trader: TestClient, number: Str) {
  product = add_product(trader, "BIKE", "STEEL 1 0")
  expect send_correction(trader, product, "STEEL 2 0.2").status() == 204

  import_id = imported(trader, number, "2027-01-01", "STEEL 30 30")
  export_id = exported(trader, number, "2027-02-01", "BIKE 10")
  expect send_claim(trader, [export_id]).json_at("refund") == "18.00"
  expect amend_import(trader, import_id, "2027-01-01", "STEEL 30 15").status() == 201
  expect send_claim(trader, [export_id]).json_at("refund") == "9.00"
  expect amend_export(trader, export_id, "2027-02-01", "BIKE 5").status() == 201
}

// A change that loses to another is rolled back and run again, and the ids that it drew are lost.
test "no trader's change has to be made again because of another trader's" {
  with_server(() => {
    set_limit("general", 100)
    traders = ["acme", "bolt", "cog"].map(name => join(name, :trader))
    _ = simulate(only: [], () => tasks.map_index(traders.size, at => trade(traders[at], "D{at}")))

    expect columns(admin().get("/products"), ["id"]) == ["1", "2", "3"]
    for path in ["/claims", "/amendments"] {
      expect columns(admin().get(path), ["id"]) == ["1", "2", "3", "4", "5", "6"]
    }

    expect (
      columns(admin().get("/imports"), ["id"]) + columns(admin().get("/exports"), ["id"])
    ).sorted() == ["1", "2", "3", "4", "5", "6"]
  })
}

// A claim reads the program in several statements, and the database then checks it in another.
test "a change to the program can't come in the middle of a claim" {
  with_bike_maker(acme => {
    _ = imported(acme, "I1", "2027-01-01", "ALLOY 100 200, STEEL 100 100")
    for delay in 0..40 {
      permit("STEEL", "ALLOY")
      id = exported(acme, "E{delay}", "2027-02-01", "BIKE 1")
      (reply, _) = tasks.all(
        () => send_claim(acme, [id]),
        () => {
          _ = tasks.sleep(Duration.from_ms(delay))
          if delay % 2 == 0 { return set_limit("general", 100 + delay) }
          forbid("STEEL", "ALLOY")
        },
      )

      expect reply.status() == 201 and reply.json_at("duty") is "4.00" | "2.00"
    }
  })
}
