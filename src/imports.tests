import keys
import tasks
import server/scenarios
import ./scenes { bolt_id, declaration, join, send_import, test_keys, with_server }

with scenarios
with Keys, keys.KeyChecks = test_keys()

test "a trader submits an import, which staff can read and other traders can't" {
  with_server(() => {
    (acme, bolt, ana) = (join("acme", :trader), join("bolt", :trader), join("ana", :analyst))
    id = send_import(acme, "I1", "2027-03-01", "STEEL 100 50, TIN 0.5 0").int_at("id")
    expect send_import(bolt, "I2", "2027-01-01", "TIN 1 1").status() == 201
    expect send_import(ana, "I3", "2027-01-01", "TIN 1 1").status() == 403

    expect ana.get("/imports/{id}").json_at("lines.0")
      == `{"line":1,"material":"STEEL","quantity":100.000000,"duty":50.00}`
    expect ana.get("/imports").int_at("items.size") == 2
    expect ana.get("/imports?number=I2").int_at("items.0.trader_id") == bolt_id
    expect acme.get("/imports").int_at("items.size") == 1
    expect bolt.get("/imports/{id}").status() == 404
  })
}

test "the same import can't be submitted twice, even by two traders at once" {
  with_server(() => {
    traders = [join("acme", :trader), join("bolt", :trader)]
    statuses =
      tasks.map_index(2, at => send_import(traders[at], "I1", "2027-01-01", "TIN 1 1").status())
    expect statuses.sorted() == [201, 409]
    for trader in traders {
      expect send_import(trader, "I1", "2027-01-02", "TIN 2 2").text_at("code") == "number_taken"
      for number in ["i1", "I-1", "I1 "] {
        expect send_import(trader, number, "2027-01-01", "TIN 1 1").status() == 400
      }
    }
  })
}

test "an import that makes no sense is refused" {
  with_server(() => {
    acme = join("acme", :trader)
    for lines in ["", "TIN 0 1", "TIN 1 -1", "TIN 1 0.001", "TIN 1000000000001 1"] {
      expect send_import(acme, "I1", "2027-01-01", lines).status() == 400
    }

    for date in ["2027-03-02", "9999-12-31", "2027-02-30", "0000-01-01"] {
      expect send_import(acme, "I1", date, "TIN 1 1").status() == 400
    }

    line = `{"line":1,"material":"TIN","quantity":1,"duty":1}`
    expect acme.post("/imports", declaration("I1", "2027-01-01", "[{line},{line}]")).status() == 400
    expect acme.get("/imports").int_at("items.size") == 0
  })
}
