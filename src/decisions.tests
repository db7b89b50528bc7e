import keys
import sql
import server/scenarios { anonymous }
import ./database
import ./scenes {
  People, acme_id, admin, amend_export, amend_import, approve, balances_seen, claim_for, claimed,
  columns, exported, fields, imported, officer_id, overpay, refusal, reject, send_claim,
  send_correction, test_keys, with_old_database, with_people, withdraw,
}

with scenarios
with Keys, keys.KeyChecks = test_keys()

test "an officer approves a claim once, with the refund that it has now" {
  with_people(people => {
    People { acme, officer, .. } = people
    (export_id, id) = claim_for(acme, "A1", "BIKE 100, BIKE 40")
    pending = acme.get("/claims/{id}")
    expect fields(pending, ["status", "refund", "paid"]) == `"pending" 252.00 0.00`
    expect not pending.contains("decided")

    expect amend_export(acme, export_id, "2026-06-01", "BIKE 100").status() == 201
    for refund in ["252.00", "180.01", "179.99", "0"] {
      expect refusal(approve(officer, id, refund)) == "409 refund_changed"
    }

    approved = approve(officer, id, "180")
    expect approved.status() == 201 and approved.body == acme.get("/claims/{id}").body
    expect fields(approved, ["status", "refund", "paid"]) == `"approved" 180.00 180.00`
    expect approved.int_at("decided_by") == officer_id
    expect approved.text_at("decided_at").starts_with("2027-03-01T09:")

    for refund in ["180", "1"] {
      expect refusal(approve(admin(), id, refund)) == "409 decided"
    }

    expect acme.get("/claims/{id}").body == approved.body
  })
}

test "an approval takes an officer, a claim that exists and a sum of money" {
  with_people(people => {
    People { acme, bolt, officer, analyst } = people
    (_, id) = claim_for(acme, "A1", "BIKE 100")
    for caller in [acme, bolt, analyst] {
      expect [id, 99].all(each => approve(caller, each, "180").status() == 403)
    }

    expect approve(anonymous(), id, "180").status() == 401
    expect approve(officer, 99, "180").status() == 404
    for refund in ["-180", "180.001", "null", `180,"paid":1`] {
      expect approve(officer, id, refund).status() == 400
    }

    expect acme.get("/claims/{id}").text_at("status") == "pending"
  })
}

test "claims are listed by status, within what the reader may see" {
  with_people(people => {
    People { acme, bolt, officer, analyst } = people
    for at, trader in [acme, bolt, acme, bolt, acme] { _ = claim_for(trader, "D{at}", "BIKE 100") }
    for id in [2, 3] { expect approve(officer, id, "180").status() == 201 }

    expect columns(analyst.get("/claims?status=approved"), ["id"]) == ["2", "3"]
    expect columns(analyst.get("/claims?status=pending&trader_id={acme_id}"), ["id"]) == ["1", "5"]
    expect columns(bolt.get("/claims?status=pending"), ["id"]) == ["4"]

    first = analyst.get("/claims?status=pending&limit=2")
    rest = analyst.get("/claims?status=pending&after={first.text_at("next")}")
    expect (columns(first, ["id"]), columns(rest, ["id"])) == (["1", "4"], ["5"])
  })
}

test "an affected claim says whether it was approved before that amendment" {
  with_people(people => {
    People { acme, officer, analyst, .. } = people
    (export_id, id) = claim_for(acme, "A1", "BIKE 100, BIKE 40, BIKE 10")
    expect amend_export(acme, export_id, "2026-06-01", "BIKE 100, BIKE 40").status() == 201
    expect approve(officer, id, "252").status() == 201
    expect amend_export(acme, export_id, "2026-06-01", "BIKE 100").status() == 201
    expect withdraw(officer, "/exports/{export_id}").status() == 201

    expect columns(analyst.get("/reports/affected-claims"), ["struck_refund", "was_approved"])
      == ["18.00 false", "72.00 true", "180.00 true"]
    expect fields(acme.get("/claims/{id}"), ["status", "refund", "paid"])
      == `"approved" 0.00 252.00`
  })
}

test "a repeated approval gets its first reply" {
  with_people(people => {
    People { acme, officer, .. } = people
    (export_id, id) = claim_for(acme, "A1", "BIKE 100")
    retrying = officer.with_header("idempotency-key", "k")
    _ = simulate(only: [:lost_reply], () => approve(retrying, id, "180"))
    first = approve(retrying, id, "180")
    expect first.status() == 201

    expect withdraw(officer, "/exports/{export_id}").status() == 201
    expect approve(retrying, id, "180").body == first.body
  })
}

test "a rejected claim keeps its lines and its strikes, and settles nothing" {
  with_people(people => {
    People { acme, officer, analyst, .. } = people
    overpay(acme, "A0")
    (export_id, id) = claim_for(acme, "A1", "BIKE 100, BIKE 40")
    expect amend_export(acme, export_id, "2026-06-01", "BIKE 100").status() == 201
    expect not acme.get("/claims/{id}").contains("rejection_reason")
    history = ["/claims/{id}/lines", "/reports/affected-claims"]
    before = history.map(path => copy analyst.get(path).body)

    rejected = reject(officer, id, "No proof of export")
    expect rejected.status() == 201
    expect fields(rejected, ["status", "number", "rejection_reason"])
      == `"rejected" 2 "No proof of export"`
    expect rejected.int_at("decided_by") == officer_id
    expect rejected.text_at("decided_at").starts_with("2027-03-01T09:")
    expect fields(rejected, ["struck_refund", "rejected_refund", "refund", "set_off", "paid"])
      == "72.00 180.00 0.00 0.00 0.00"

    for again in [reject(admin(), id), approve(officer, id, "0"), approve(officer, id, "180")] {
      expect refusal(again) == "409 decided"
    }

    // Later amendments pass it by.
    expect amend_export(acme, export_id, "2026-06-01", "BIKE 1").status() == 201
    expect amend_import(acme, 1, "2026-01-10", "").status() == 201
    expect acme.get("/claims/{id}").body == rejected.body
    expect history.map(path => copy analyst.get(path).body) == before
    expect columns(acme.get("/claims?status=rejected"), ["id"]) == ["{id}"]
    expect balances_seen(acme) == ["0.00 / 0.00 / 180.00 / 0.00 / 180.00"]
  })
}

test "a rejection frees its own units and its product, and no other claim's" {
  with_people(people => {
    People { acme, officer, .. } = people
    _ = imported(acme, "I1", "2026-01-10", "STEEL 100 80")
    export_id = exported(acme, "E1", "2026-06-01", "BIKE 100")
    expect claimed(acme, [export_id]) == ["E1 I1 100"]
    _ = imported(acme, "I2", "2026-01-11", "STEEL 150 120")
    expect claimed(acme, [export_id]) == ["E1 I2 150"]

    expect reject(officer, 1).status() == 201
    expect columns(acme.get("/reports/expiring?within_days=36500"), ["number", "unclaimed"])
      == ["I1 100.000000"]
    expect refusal(send_correction(acme, 1, "STEEL 2 0")) == "409 product_claimed"
    expect claimed(acme, [export_id]) == ["E1 I1 100"]
    expect refusal(send_claim(acme, [export_id])) == "409 nothing_to_claim"

    for id in [2, 3] { expect reject(officer, id).status() == 201 }
    expect balances_seen(acme) == ["0.00 / 0.00 / 0.00 / 0.00 / 0.00"]
    expect send_correction(acme, 1, "STEEL 2 0").status() == 204
    expect claimed(acme, [export_id]) == ["E1 I1 100", "E1 I2 100"]
  })
}

test "a rejection takes an officer, a claim that exists and a reason, and may be repeated" {
  with_people(people => {
    People { acme, bolt, officer, analyst } = people
    (export_id, id) = claim_for(acme, "A1", "BIKE 100")
    for caller in [acme, bolt, analyst] { expect reject(caller, id).status() == 403 }
    expect reject(officer, 99).status() == 404
    for reason in ["", "a\0", "é".repeat(1001)] {
      expect reject(officer, id, reason).status() == 400
    }

    // Even a claim with nothing left can be rejected.
    expect withdraw(officer, "/exports/{export_id}").status() == 201
    retrying = officer.with_header("idempotency-key", "k")
    first = reject(retrying, id, "é".repeat(1000))
    expect fields(first, ["struck_refund", "rejected_refund"]) == "180.00 0.00"
    expect reject(retrying, id, "é".repeat(1000)).body == first.body
  })
}

// A claim of 18.00, of which an amendment struck 9.00. The block makes it one transaction.
const old_rows: [Sql] = [
  """
    do $$ begin
    insert into account (name, role) values ('acme', 'trader');
    insert into time_limit values ('general', 100);
    insert into product (trader_id, code) values (2, 'BIKE');
    insert into component values (2, 1, 'STEEL', 2, 0.2);
    insert into declaration (trader_id, kind, number, date)
    values (2, 'import', 'I1', '2027-01-01'), (2, 'export', 'E1', '2027-02-01');
    insert into import_line (trader_id, declaration_id, line, imported_on, material, quantity, duty)
    values (2, 1, 1, '2027-01-01', 'STEEL', 30, 30);
    insert into export_line (trader_id, declaration_id, line, exported_on, product, quantity)
    select 2, 2, line, '2027-02-01', 'BIKE', 5 from generate_series(1, 2) line;
    insert into claim (trader_id, number, duty, refund) values (2, 1, 20, 18);
    insert into claim_line (trader_id, claim_id, export_line_id, material, import_line_id,
      expires_on, quantity, duty, refund)
    select 2, 1, id, 'STEEL', 1, '2027-04-11', 10, 10, 9 from export_line;
    insert into amendment (trader_id, declaration_id, reason, changed_lines)
    values (2, 2, 'Recounted', array[2]);
    update export_line set replaced_by = 1 where line = 2;
    update claim_line set struck_by = 1 where export_line_id = 2;
    end $$
    """,
]

test "a claim that was stored before there were decisions is pending" {
  with_old_database(before: database.add_approvals, old_rows, () => {
    expect columns(admin().get("/claims?status=pending"), ["refund", "paid"]) == ["9.00 0.00"]
    expect approve(admin(), 1, "9").json_at("paid") == "9.00"
    expect withdraw(admin(), "/imports/1").status() == 201
    expect columns(admin().get("/reports/affected-claims"), ["was_approved"]) == ["false", "true"]
  })
}
