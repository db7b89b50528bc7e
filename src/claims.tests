import keys
import tasks
import server/scenarios
import ./scenes {
  add_product, exported, imported, join, send_claim, set_limit, test_keys, with_bike_maker,
  with_server,
}

with scenarios
with Keys, keys.KeyChecks = test_keys()

test "a claim refunds the duty on what left, less the waste's, and gets the next number" {
  with_bike_maker(acme => {
    _ = imported(acme, "I1", "2027-01-01", "STEEL 100 50")
    first = send_claim(acme, [exported(acme, "E1", "2027-02-01", "BIKE 10")])
    expect first.status() == 201 and first.int_at("number") == 1
    expect ["duty", "waste_deduction", "refund"].map(field => first.json_at(field))
      == ["10.00", "1.00", "9.00"]
    expect acme.get("/claims/{first.int_at("id")}").body == first.body

    // Only 80 of the 200 units that these took are left.
    second = send_claim(acme, [exported(acme, "E2", "2027-02-02", "BIKE 100")])
    expect second.int_at("number") == 2 and second.json_at("refund") == "36.00"
    expect acme.get("/claims").int_at("items.size") == 2
  })
}

test "an export is claimed once, and what went short can be claimed later" {
  with_bike_maker(acme => {
    _ = imported(acme, "I1", "2027-01-01", "STEEL 15 15")
    id = exported(acme, "E1", "2027-02-01", "BIKE 10")
    expect send_claim(acme, [id, id]).json_at("duty") == "15.00"
    expect send_claim(acme, [id]).text_at("code") == "nothing_to_claim"

    _ = imported(acme, "I2", "2027-01-02", "STEEL 100 100")
    rest = send_claim(acme, [id])
    expect rest.json_at("duty") == "5.00" and rest.int_at("number") == 2
    expect send_claim(acme, [id]).text_at("code") == "nothing_to_claim"
  })
}

test "a claim needs a time limit, and the trader's own exports and imports" {
  with_server(() => {
    (acme, bolt) = (join("acme", :trader), join("bolt", :trader))
    _ = add_product(acme, "BIKE", "STEEL 2 0")
    import_id = imported(bolt, "I1", "2027-01-01", "STEEL 100 50")
    id = exported(acme, "E1", "2027-02-01", "BIKE 10")
    expect send_claim(acme, [id]).text_at("code") == "no_time_limit"

    set_limit("general", 100)
    expect send_claim(acme, [id]).text_at("code") == "nothing_to_claim"
    expect send_claim(bolt, [id]).status() == 404
    expect send_claim(bolt, [import_id]).status() == 404
    expect send_claim(acme, []).status() == 400
  })
}

test "claims that are sent at once share the import, and their numbers have no gaps" {
  with_bike_maker(acme => {
    _ = imported(acme, "I1", "2027-01-01", "STEEL 30 30")
    ids = ["E1", "E2", "E3"].map(number => exported(acme, number, "2027-02-01", "BIKE 10"))
    replies = tasks.map_index(4, at => send_claim(acme, [ids[at % 3]]))
    expect replies.map(reply => reply.status()).sorted() == [201, 201, 409, 409]
    expect replies
        .filter(reply => reply.status() == 201)
        .map(reply => "{reply.int_at("number")}: {reply.json_at("duty")}")
        .sorted()
      == ["1: 20.00", "2: 10.00"]
  })
}

test "a retry gets the first claim, even if its reply was lost" {
  with_bike_maker(acme => {
    _ = imported(acme, "I1", "2027-01-01", "STEEL 100 50")
    id = exported(acme, "E1", "2027-02-01", "BIKE 10")
    retrying = acme.with_header("idempotency-key", "k")
    _ = simulate(only: [:lost_reply], () => send_claim(retrying, [id]))
    expect send_claim(retrying, [id]).int_at("number") == 1
    expect acme.get("/claims").int_at("items.size") == 1
  })
}

test "an export that's too large to count is refused" {
  with_bike_maker(acme => {
    expect send_claim(acme, [exported(acme, "E1", "2027-02-01", "BIKE 500000000001")]).status()
      == 422
  })
}
