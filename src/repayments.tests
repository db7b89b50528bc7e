import keys
import server/scenarios { anonymous }
import ./scenes {
  People, acme_id, admin, admin_id, analyst_id, approve, balances_seen, bolt_id, claim_for, columns,
  fields, officer_id, overpay, refusal, repay, test_keys, unknown_id, with_people,
}

with scenarios
with Keys, keys.KeyChecks = test_keys()

test "repayments settle a debt, to the cent and no further" {
  with_people(people => {
    People { acme, officer, .. } = people
    expect refusal(repay(officer, acme_id, "0.01")) == "409 more_than_owed"

    overpay(acme, "A1")
    for amount in ["180.01", "92233720368547758.07"] {
      expect refusal(repay(officer, acme_id, amount)) == "409 more_than_owed"
    }

    expect refusal(repay(officer, bolt_id, "1")) == "409 more_than_owed"
    expect repay(officer, acme_id, "179.99").status() == 201
    expect balances_seen(acme) == ["0.00 / 0.00 / 180.00 / 179.99 / 0.01"]
    expect repay(admin(), acme_id, "0.01").status() == 201
    expect refusal(repay(officer, acme_id, "0.01")) == "409 more_than_owed"

    (_, id) = claim_for(acme, "A2", "BIKE 40")
    expect fields(approve(officer, id, "72"), ["set_off", "paid"]) == "0.00 72.00"
    expect balances_seen(acme) == ["0.00 / 72.00 / 252.00 / 180.00 / 0.00"]
  })
}

test "a repayment takes an officer, a trader, an amount and a reference" {
  with_people(people => {
    People { acme, bolt, officer, analyst } = people
    overpay(acme, "A1")
    for caller in [acme, bolt, analyst] { expect repay(caller, acme_id, "1").status() == 403 }
    expect repay(anonymous(), acme_id, "1").status() == 401
    for id in [-1, 0, admin_id, officer_id, analyst_id, unknown_id] {
      expect repay(officer, id, "1").status() == 404
    }

    for amount in ["0", "-1", "0.001", "null"] {
      expect repay(officer, acme_id, amount).status() == 400
    }

    for reference in ["", "a\0", "é".repeat(101)] {
      expect repay(officer, acme_id, "1", reference).status() == 400
    }

    expect repay(officer, acme_id, "1", "é".repeat(100)).status() == 201
    expect columns(acme.get("/repayments"), ["reference"]) == ["é".repeat(100)]
  })
}

test "staff see every repayment, and a trader their own" {
  with_people(people => {
    People { acme, bolt, officer, analyst } = people
    overpay(acme, "A1")
    overpay(bolt, "B1")
    expect repay(officer, bolt_id, "1", "One").int_at("id") == 1
    expect repay(admin(), acme_id, "2", "Two").int_at("id") == 2
    expect repay(officer, bolt_id, "3", "One").int_at("id") == 3

    first = analyst.get("/repayments?limit=2")
    expect columns(first, ["id", "trader_id", "amount", "reference", "recorded_by"])
      == ["1 {bolt_id} 1.00 One {officer_id}", "2 {acme_id} 2.00 Two {admin_id}"]
    expect first.text_at("items.0.recorded_at").starts_with("2027-03-01T09:")
    expect columns(analyst.get("/repayments?after={first.text_at("next")}"), ["id"]) == ["3"]
    expect columns(analyst.get("/repayments?trader_id={bolt_id}"), ["id"]) == ["1", "3"]
    expect columns(acme.get("/repayments"), ["id"]) == ["2"]
    expect acme.get("/repayments?trader_id={bolt_id}").int_at("items.size") == 0
    expect columns(analyst.get("/reports/balances"), ["repaid"]) == ["2.00", "4.00"]
  })
}

test "a repayment is recorded once, even if its reply was lost" {
  with_people(people => {
    overpay(people.acme, "A1")
    retrying = people.officer.with_header("idempotency-key", "k")
    _ = simulate(only: [:lost_reply], () => repay(retrying, acme_id, "20"))
    id = repay(retrying, acme_id, "20").int_at("id")
    expect columns(people.acme.get("/repayments"), ["id", "amount"]) == ["{id} 20.00"]
  })
}
