// Decisions, debts and repayments together: over two traders' dealings, and when sent at once.
import keys
import tasks
import server/scenarios { Reply, TestClient }
import ./scenes {
  People, acme_id, add_product, admin, amend_export, amend_import, analyst_id, approve,
  balances_seen, claim_for, columns, exported, fields, imported, join, officer_id, overpay, race,
  refusal, reject, repay, send_claim, send_correction, test_keys, with_people, withdraw,
}

with scenarios
with Keys, keys.KeyChecks = test_keys()

// ## Two traders' dealings
// Each part goes on from the one before, and names what that made by its id.

const im1 = 1
const ex1 = 2
const ex2 = 3
const split: [Str] = ["set_off", "paid"]
const strikes: [Str] = ["claim_number", "struck_refund", "was_approved"]

// Prepares a claim that has to have this number and refund, and returns its id.
fn prepare(trader: TestClient, export_id: Int, number: Int, refund: Str) -> Int {
  reply = send_claim(trader, [export_id])
  expect fields(reply, ["number", "status", "refund"]) == "{number} \"pending\" {refund}"
  reply.int_at("id")
}

fn approve_a_first_claim(people: People) {
  People { acme, bolt, officer, .. } = people
  expect imported(acme, "IM1", "2026-01-10", "STEEL 1000 800.00") == im1
  expect exported(acme, "EX1", "2026-06-01", "BIKE 100") == ex1
  id = prepare(acme, ex1, 1, "180.00")
  expect balances_seen(acme) == ["180.00 / 0.00 / 0.00 / 0.00 / 0.00"]
  expect balances_seen(bolt).is_empty()

  expect refusal(approve(officer, id, "179.99")) == "409 refund_changed"
  approved = approve(officer, id, "180.00")
  expect approved.status() == 201
  expect fields(approved, ["status", "set_off", "paid"]) == `"approved" 0.00 180.00`
  expect approved.int_at("decided_by") == officer_id
  expect refusal(approve(officer, id, "1.00")) == "409 decided"
  expect refusal(reject(officer, id)) == "409 decided"
  expect officer.get("/claims?status=pending").int_at("items.size") == 0
  expect officer.get("/claims?status=paid").status() == 400
}

fn lower_the_duty(people: People) {
  People { acme, officer, .. } = people
  expect amend_import(acme, im1, "2026-01-10", "STEEL 1000 600.00").status() == 201
  expect fields(acme.get("/claims/1"), ["status", "paid", "struck_refund", "refund"])
    == `"approved" 180.00 180.00 0.00`
  expect columns(acme.get("/reports/affected-claims"), strikes) == ["1 180.00 true"]
  expect balances_seen(acme) == ["0.00 / 0.00 / 180.00 / 0.00 / 180.00"]

  expect fields(approve(officer, prepare(acme, ex1, 2, "135.00"), "135.00"), split) == "135.00 0.00"
  expect balances_seen(acme) == ["0.00 / 135.00 / 180.00 / 0.00 / 45.00"]
}

fn repay_a_part(people: People) {
  People { acme, officer, .. } = people
  expect refusal(repay(officer, acme_id, "45.01")) == "409 more_than_owed"
  expect repay(officer, acme_id, "0.00").status() == 400
  retrying = officer.with_header("idempotency-key", "k")
  for _ in 0..2 {
    expect repay(retrying, acme_id, "20.00", "Cheque 17").status() == 201
  }

  expect columns(acme.get("/repayments"), ["amount", "reference"]) == ["20.00 Cheque 17"]

  expect exported(acme, "EX2", "2026-07-01", "BIKE 40") == ex2
  expect fields(approve(admin(), prepare(acme, ex2, 3, "54.00"), "54.00"), split) == "25.00 29.00"
  expect balances_seen(acme) == ["0.00 / 189.00 / 209.00 / 20.00 / 0.00"]
}

fn reject_a_wrong_recipe(people: People) {
  People { acme, officer, .. } = people
  cart = add_product(acme, "CART", "STEEL 5 0")
  ex3 = exported(acme, "EX3", "2026-08-01", "CART 130")
  id = prepare(acme, ex3, 4, "390.00")
  report = "/reports/expiring?within_days=36500"
  expect acme.get(report).int_at("items.size") == 0
  expect refusal(send_correction(acme, cart, "STEEL 4 0")) == "409 product_claimed"

  rejected = reject(officer, id, "A cart takes 4")
  expect fields(rejected, ["rejection_reason", "duty", "rejected_refund", "refund", "paid"])
    == `"A cart takes 4" 390.00 390.00 0.00 0.00`
  expect columns(acme.get("/claims/{id}/lines"), ["quantity"]) == ["650.000000"]
  expect columns(acme.get(report), ["number", "unclaimed"]) == ["IM1 650.000000"]
  expect send_correction(acme, cart, "STEEL 4 0").status() == 204
  _ = prepare(acme, ex3, 5, "312.00")
}

fn withdraw_the_import(people: People) {
  People { acme, officer, .. } = people
  rejected = ["/claims/4", "/claims/4/lines"]
  before = rejected.map(path => copy acme.get(path).body)
  expect withdraw(officer, "/imports/{im1}").status() == 201
  expect columns(acme.get("/reports/affected-claims"), strikes)
    == ["1 180.00 true", "2 135.00 true", "3 54.00 true", "5 312.00 false"]
  expect rejected.map(path => copy acme.get(path).body) == before

  expect refusal(approve(officer, 5, "312.00")) == "409 refund_changed"
  expect fields(approve(officer, 5, "0.00"), split) == "0.00 0.00"
  expect balances_seen(acme) == ["0.00 / 0.00 / 209.00 / 20.00 / 189.00"]
}

fn approve_another_trader(people: People) {
  People { bolt, officer, analyst, .. } = people
  _ = imported(bolt, "IM2", "2026-01-10", "STEEL 1000 800.00")
  exb = exported(bolt, "EXB", "2026-06-01", "BIKE 100, BIKE 40")
  id = prepare(bolt, exb, 1, "252.00")
  expect amend_export(bolt, exb, "2026-06-01", "BIKE 100").status() == 201
  for caller in [bolt, analyst] {
    replies = [approve(caller, id, "180.00"), reject(caller, id), repay(caller, acme_id, "1.00")]
    expect replies.all(reply => reply.status() == 403)
  }

  expect fields(approve(officer, id, "180.00"), split) == "0.00 180.00"
  expect columns(bolt.get("/reports/affected-claims"), strikes) == ["1 72.00 false"]
  expect bolt.get("/repayments").int_at("items.size") == 0
  expect balances_seen(bolt) == ["0.00 / 180.00 / 180.00 / 0.00 / 0.00"]
  expect balances_seen(analyst).size == 2
  expect repay(officer, analyst_id, "1.00").status() == 404
}

// test/settlement.py does this on two copies of the server.
fn approve_two_at_once(people: People) {
  People { acme, officer, .. } = people
  _ = imported(acme, "IM3", "2026-01-10", "STEEL 1000 800.00")
  (sixth, seventh) = (prepare(acme, ex1, 6, "180.00"), prepare(acme, ex2, 7, "72.00"))
  other = join("otto", :officer)
  (first, second) =
    tasks.all(() => approve(officer, sixth, "180.00"), () => approve(other, seventh, "72.00"))

  expect "{fields(first, split)}, {fields(second, split)}" is "180.00 0.00, 9.00 63.00"
    | "117.00 63.00, 72.00 0.00"
  expect balances_seen(acme) == ["0.00 / 252.00 / 272.00 / 20.00 / 0.00"]
}

fn approve_during_an_amendment(people: People) {
  People { bolt, officer, .. } = people
  exc = exported(bolt, "EXC", "2026-07-01", "BIKE 40")
  id = prepare(bolt, exc, 2, "72.00")
  (approval, amended) =
    tasks.all(() => approve(officer, id, "72.00"), () => amend_export(bolt, exc, "2026-07-01", ""))

  expect amended.status() == 201
  affected = columns(bolt.get("/reports/affected-claims?declaration_id={exc}"), strikes)
  if approval.status() == 201 {
    expect approval.json_at("paid") == "72.00" and affected == ["2 72.00 true"]
    expect balances_seen(bolt) == ["0.00 / 180.00 / 252.00 / 0.00 / 72.00"]
  } else {
    expect refusal(approval) == "409 refund_changed" and affected == ["2 72.00 false"]
    expect balances_seen(bolt) == ["0.00 / 180.00 / 180.00 / 0.00 / 0.00"]
  }
}

test "claims are decided, overpaid, set off and repaid" {
  with_people(people => {
    approve_a_first_claim(people)
    lower_the_duty(people)
    repay_a_part(people)
    reject_a_wrong_recipe(people)
    withdraw_the_import(people)
    approve_another_trader(people)
    approve_two_at_once(people)
    approve_during_an_amendment(people)
  })
}

// ## Changes that are sent at once

// Has `round` race two changes with each gap between them, and expects both of its outcomes.
fn in_either_order(round: fn(People, Int) -> Text) {
  with_people(people => {
    var outcomes = Set<Text>()
    for delay in 0..40 by 2 { outcomes.add(round(people, delay)) }
    expect outcomes.size == 2
  })
}

fn outcome(reply: Reply) -> Text {
  if reply.status() == 201 { "201" } else { refusal(reply) }
}

fn owed(trader: TestClient) -> Text { trader.get("/reports/balances").json_at("items.0.owed") }

test "an approval that races an amendment is refused, or leaves a debt" {
  in_either_order((people, delay) => {
    People { acme, officer, .. } = people
    (export_id, id) = claim_for(acme, "D{delay}", "BIKE 40")
    (approval, amended) = race(
      delay,
      () => approve(officer, id, "72"),
      () => amend_export(acme, export_id, "2026-06-01", ""),
    )

    expect amended.status() == 201
    affected = acme.get("/reports/affected-claims?declaration_id={export_id}")
    seen = "{outcome(approval)}, {affected.json_at("items.0.was_approved")}, {owed(acme)}"
    expect seen is "201, true, 72.00" | "409 refund_changed, false, 0.00"
    if approval.status() == 201 { expect repay(officer, acme_id, "72").status() == 201 }
    seen
  })
}

test "a rejection that races an amendment takes the refund, or finds it struck" {
  in_either_order((people, delay) => {
    People { acme, officer, .. } = people
    (export_id, id) = claim_for(acme, "D{delay}", "BIKE 40")
    (rejected, amended) =
      race(delay, () => reject(officer, id), () => amend_export(acme, export_id, "2026-06-01", ""))

    expect amended.status() == 201 and acme.get("/claims/{id}").body == rejected.body
    seen = fields(rejected, ["struck_refund", "rejected_refund", "refund"])
    expect seen is "72.00 0.00 0.00" | "0.00 72.00 0.00"
    seen
  })
}

test "of an approval and a rejection that race, just one decides the claim" {
  in_either_order((people, delay) => {
    (_, id) = claim_for(people.acme, "D{delay}", "BIKE 40")
    (approval, rejection) =
      race(delay, () => approve(people.officer, id, "72"), () => reject(admin(), id))

    shown = fields(people.acme.get("/claims/{id}"), ["paid", "rejected_refund"])
    seen = "{outcome(approval)}, {outcome(rejection)}, {shown}"
    expect seen is "201, 409 decided, 72.00 0.00" | "409 decided, 201, 0.00 72.00"
    seen
  })
}

test "a debt is settled just once by a repayment and an approval that race" {
  in_either_order((people, delay) => {
    People { acme, officer, .. } = people
    overpay(acme, "OVER{delay}")
    (_, id) = claim_for(acme, "D{delay}", "BIKE 100")
    (approval, repayment) =
      race(delay, () => approve(officer, id, "180"), () => repay(admin(), acme_id, "180"))

    seen = "{fields(approval, split)}, {outcome(repayment)}, {owed(acme)}"
    expect seen is "0.00 180.00, 201, 0.00" | "180.00 0.00, 409 more_than_owed, 0.00"
    seen
  })
}

test "repayments that are sent at once stop at what's owed" {
  with_people(people => {
    overpay(people.acme, "A1")
    officers = List.filled_by(4, at => join("officer {at}", :officer))
    outcomes = tasks.map_index(4, at => outcome(repay(officers[at], acme_id, "70")))
    expect outcomes.sorted() == ["201", "201", "409 more_than_owed", "409 more_than_owed"]
    expect owed(people.acme) == "40.00"
  })
}
