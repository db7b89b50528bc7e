import keys
import server/scenarios
import ./scenes {
  People, amend_export, amend_import, approve, balances_seen, bolt_id, claim_for, columns, exported,
  fields, imported, join, send_claim, test_keys, with_people, withdraw,
}

with scenarios
with Keys, keys.KeyChecks = test_keys()

test "amending a duty back and forth gets the steel refunded only once" {
  with_people(people => {
    People { acme, officer, .. } = people
    import_id = imported(acme, "I1", "2026-01-10", "STEEL 1000 800")
    export_id = exported(acme, "E1", "2026-06-01", "BIKE 400")
    expect approve(officer, send_claim(acme, [export_id]).int_at("id"), "720").status() == 201
    for (duty, refund) in [("801", "720.90"), ("800", "720.00")] {
      expect amend_import(acme, import_id, "2026-01-10", "STEEL 1000 {duty}").status() == 201
      expect approve(officer, send_claim(acme, [export_id]).int_at("id"), refund).status() == 201
    }

    expect columns(acme.get("/claims"), ["refund", "set_off", "paid"])
      == ["0.00 0.00 720.00", "0.00 720.00 0.90", "720.00 720.00 0.00"]
    expect balances_seen(acme) == ["0.00 / 720.00 / 720.90 / 0.00 / 0.90"]
  })
}

test "only what's struck after an approval is owed, and only by that trader" {
  with_people(people => {
    People { acme, bolt, officer, .. } = people
    (export_id, id) = claim_for(acme, "A1", "BIKE 100, BIKE 40, BIKE 10")
    expect amend_export(acme, export_id, "2026-06-01", "BIKE 100, BIKE 40").status() == 201
    expect balances_seen(acme) == ["252.00 / 0.00 / 0.00 / 0.00 / 0.00"]

    expect approve(officer, id, "252").status() == 201
    expect amend_export(acme, export_id, "2026-06-01", "BIKE 100").status() == 201
    expect balances_seen(acme) == ["0.00 / 180.00 / 252.00 / 0.00 / 72.00"]

    (_, unrelated) = claim_for(bolt, "B1", "BIKE 40")
    expect fields(approve(officer, unrelated, "72"), ["set_off", "paid"]) == "0.00 72.00"
    (_, as_much) = claim_for(acme, "A2", "BIKE 40")
    expect fields(approve(officer, as_much, "72"), ["set_off", "paid"]) == "72.00 0.00"
    expect balances_seen(acme) == ["0.00 / 252.00 / 252.00 / 0.00 / 0.00"]
  })
}

test "balances are listed by trader, for those who have a claim" {
  with_people(people => {
    People { acme, bolt, analyst, .. } = people
    idle = join("cog", :trader)
    _ = (claim_for(bolt, "B1", "BIKE 40"), claim_for(acme, "A1", "BIKE 100"))
    first = analyst.get("/reports/balances?limit=1")
    expect first.json_at("items")
      == `[{"trader_id":2,"pending":180.00,"approved":0.00,"paid":0.00,"repaid":0.00,"owed":0.00}]`

    bolts = "72.00 / 0.00 / 0.00 / 0.00 / 0.00"
    expect balances_seen(analyst, "?after={first.text_at("next")}") == [bolts]
    only_bolt = "?trader_id={bolt_id}"
    expect balances_seen(analyst, only_bolt) == [bolts] and balances_seen(bolt) == [bolts]
    expect balances_seen(acme, only_bolt).is_empty() and balances_seen(idle).is_empty()
  })
}

test "a refund and a debt may be more than any one line's duty" {
  with_people(people => {
    People { acme, officer, .. } = people
    import_id = imported(acme, "I1", "2026-01-10", "STEEL 125 1000000000000,".repeat(2))
    id = send_claim(acme, [exported(acme, "E1", "2026-06-01", "BIKE 100")]).int_at("id")
    expect approve(officer, id, "1800000000000").status() == 201
    expect withdraw(officer, "/imports/{import_id}").status() == 201
    expect balances_seen(acme) == ["0.00 / 0.00 / 1800000000000.00 / 0.00 / 1800000000000.00"]
  })
}
