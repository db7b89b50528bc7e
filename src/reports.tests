import keys
import server/scenarios { TestClient, day, wait }
import ./scenes {
  acme_id, amend_export, amend_import, claimed, columns, exported, imported, join, set_limit,
  test_keys, with_bike_maker,
}

with scenarios
with Keys, keys.KeyChecks = test_keys()

fn expiring(client: TestClient, query: Str = "") -> List<Text> {
  columns(client.get("/reports/expiring?{query}"), ["number", "expires_on", "unclaimed"])
}

fn affected(client: TestClient, query: Str = "") -> List<Text> {
  fields = [
    "declaration_kind", "declaration_number", "claim_number", "struck_lines", "struck_refund",
  ]
  columns(client.get("/reports/affected-claims?{query}"), fields)
}

test "analysts see what's unclaimed from today to the end of the horizon, soonest first" {
  with_bike_maker(acme => {
    (bolt, ana) = (join("bolt", :trader), join("ana", :analyst))
    set_limit("general", 40)
    _ = imported(acme, "DAY31", "2027-02-20", "TIN 1 1")
    _ = imported(acme, "DAY30", "2027-02-19", "TIN 2 1")
    _ = imported(bolt, "TODAY", "2027-01-20", "TIN 3 1")
    _ = imported(acme, "GONE", "2027-01-19", "TIN 4 1")

    expect expiring(ana) == ["TODAY 2027-03-01 3.000000", "DAY30 2027-03-31 2.000000"]
    expect expiring(ana, "within_days=0") == ["TODAY 2027-03-01 3.000000"]
    expect expiring(ana, "trader_id={acme_id}") == ["DAY30 2027-03-31 2.000000"]
    expect expiring(bolt, "within_days=99") == ["TODAY 2027-03-01 3.000000"]
    next = ana.get("/reports/expiring?limit=1").text_at("next")
    expect expiring(ana, "after={next}") == ["DAY30 2027-03-31 2.000000"]

    wait(day)
    expect expiring(ana) == ["DAY30 2027-03-31 2.000000", "DAY31 2027-04-01 1.000000"]
  })
}

test "what's expiring follows claims, amendments and a material's own time limit" {
  with_bike_maker(acme => {
    import_id = imported(acme, "I1", "2027-01-01", "STEEL 20 20, STEEL 30 30")
    export_id = exported(acme, "E1", "2027-02-01", "BIKE 12")
    _ = claimed(acme, [export_id])
    expect expiring(acme).is_empty()

    set_limit("STEEL", 60)
    expect expiring(acme) == ["I1 2027-03-02 26.000000"]
    _ = amend_export(acme, export_id, "2027-02-01", "")
    expect expiring(acme) == ["I1 2027-03-02 20.000000", "I1 2027-03-02 30.000000"]
    _ = amend_import(acme, import_id, "2027-01-02", "STEEL 7 7")
    expect expiring(acme) == ["I1 2027-03-03 7.000000"]
  })
}

test "analysts see each claim that an amendment affected, and by how much" {
  with_bike_maker(acme => {
    ana = join("ana", :analyst)
    first_import = imported(acme, "I1", "2027-01-01", "STEEL 30 30")
    _ = imported(acme, "I2", "2027-01-02", "STEEL 99 99")
    ids = ["E1", "E2", "E3"].map(number => exported(acme, number, "2027-02-01", "BIKE 5, BIKE 5"))
    for id in ids { _ = claimed(acme, [id]) }
    expect affected(ana).is_empty()

    _ = amend_import(acme, first_import, "2027-01-01", "STEEL 30 3")
    _ = amend_export(acme, ids[1], "2027-02-01", "")
    expect affected(ana) == ["import I1 1 2 18.00", "import I1 2 1 9.00", "export E2 2 1 9.00"]
    expect affected(ana, "declaration_id={first_import}")
      == ["import I1 1 2 18.00", "import I1 2 1 9.00"]
    expect affected(acme) == affected(ana)
    expect affected(join("bolt", :trader), "trader_id={acme_id}").is_empty()
  })
}
