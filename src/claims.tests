import keys
import tasks
import server/scenarios
import ./scenes {
  add_product, admin, claimed, columns, exported, fields, forbid, imported, join, permit, refusal,
  send_claim, set_limit, test_keys, with_any_pool, with_bike_maker, with_server, withdraw,
}

with scenarios
with Keys, keys.KeyChecks = test_keys()

test "a claim refunds the duty on what left, less the waste's, and gets the next number" {
  with_bike_maker(acme => {
    _ = imported(acme, "I1", "2027-01-01", "STEEL 100 50")
    first = send_claim(acme, [exported(acme, "E1", "2027-02-01", "BIKE 10")])
    expect first.status() == 201 and first.int_at("number") == 1
    expect ["duty", "waste_deduction", "refund"].map(field => first.json_at(field))
      == ["10.00", "1.00", "9.00"]
    expect acme.get("/claims/{first.int_at("id")}").body == first.body

    // Only 80 of the 200 units that these took are left.
    second = send_claim(acme, [exported(acme, "E2", "2027-02-02", "BIKE 100")])
    expect second.int_at("number") == 2 and second.json_at("refund") == "36.00"
    expect acme.get("/claims").int_at("items.size") == 2
  })
}

test "an export is claimed once, and what went short can be claimed later" {
  with_bike_maker(acme => {
    _ = imported(acme, "I1", "2027-01-01", "STEEL 15 15")
    id = exported(acme, "E1", "2027-02-01", "BIKE 10")
    expect send_claim(acme, [id, id]).json_at("duty") == "15.00"
    expect send_claim(acme, [id]).text_at("code") == "nothing_to_claim"

    _ = imported(acme, "I2", "2027-01-02", "STEEL 100 100")
    rest = send_claim(acme, [id])
    expect rest.json_at("duty") == "5.00" and rest.int_at("number") == 2
    expect send_claim(acme, [id]).text_at("code") == "nothing_to_claim"
  })
}

test "a claim needs a time limit, and the trader's own exports and imports" {
  with_server(() => {
    (acme, bolt) = (join("acme", :trader), join("bolt", :trader))
    _ = add_product(acme, "BIKE", "STEEL 2 0")
    import_id = imported(bolt, "I1", "2027-01-01", "STEEL 100 50")
    id = exported(acme, "E1", "2027-02-01", "BIKE 10")
    expect send_claim(acme, [id]).text_at("code") == "no_time_limit"

    set_limit("general", 100)
    expect send_claim(acme, [id]).text_at("code") == "nothing_to_claim"
    expect send_claim(bolt, [id]).status() == 404
    expect send_claim(bolt, [import_id]).status() == 404
    expect send_claim(acme, []).status() == 400
  })
}

test "a material's own time limit is no use until there's a general one" {
  with_any_pool(() => {
    set_limit("STEEL", 1095)
    acme = join("acme", :trader)
    _ = add_product(acme, "BIKE", "STEEL 2.5 0.25")
    import_id = imported(acme, "I1", "2026-01-10", "STEEL 1000 800")
    export_id = exported(acme, "E1", "2026-06-01", "BIKE 100")
    expect refusal(acme.get("/reports/expiring")) == "409 no_time_limit"
    expect refusal(send_claim(acme, [export_id])) == "409 no_time_limit"
    expect send_claim(acme, [import_id]).status() == 404

    // That's the answer even for an export that needs nothing.
    withdrawn = exported(acme, "E2", "2026-06-01", "BIKE 1")
    expect withdraw(admin(), "/exports/{withdrawn}").status() == 201
    expect refusal(send_claim(acme, [withdrawn])) == "409 no_time_limit"

    set_limit("general", 1)
    expect fields(send_claim(acme, [export_id]), ["number", "refund"]) == "1 180.00"
  })
}

test "claims that are sent at once share the import, and their numbers have no gaps" {
  with_bike_maker(acme => {
    _ = imported(acme, "I1", "2027-01-01", "STEEL 30 30")
    ids = ["E1", "E2", "E3"].map(number => exported(acme, number, "2027-02-01", "BIKE 10"))
    replies = tasks.map_index(4, at => send_claim(acme, [ids[at % 3]]))
    expect replies.map(reply => reply.status()).sorted() == [201, 201, 409, 409]
    expect replies
        .filter(reply => reply.status() == 201)
        .map(reply => "{reply.int_at("number")}: {reply.json_at("duty")}")
        .sorted()
      == ["1: 20.00", "2: 10.00"]
  })
}

test "a claim that races a change to the program goes by the old one or the new" {
  with_bike_maker(acme => {
    permit("STEEL", "ALLOY")
    _ = imported(acme, "I1", "2027-01-01", "ALLOY 20 20, STEEL 20 10")
    id = exported(acme, "E1", "2027-02-01", "BIKE 10")
    statuses = tasks.map_index(3, at => match at {
      0 => send_claim(acme, [id]).status()
      1 => admin().delete("/substitutes/STEEL/ALLOY").status()
      else => admin().put("/time-limits/general", `{"days":50}`).status()
    })

    expect statuses == [201, 204, 204]
    [line] = columns(acme.get("/claims/1/lines"), ["expires_on", "imported_material", "refund"])
      else panic("either import has enough")
    expect line.cut(' ').0 is "2027-04-11" | "2027-02-20"
    expect line.ends_with("ALLOY 18.00") or line.ends_with("STEEL 9.00")
  })
}

test "a retry gets the first claim, even if its reply was lost" {
  with_bike_maker(acme => {
    _ = imported(acme, "I1", "2027-01-01", "STEEL 100 50")
    id = exported(acme, "E1", "2027-02-01", "BIKE 10")
    retrying = acme.with_header("idempotency-key", "k")
    _ = simulate(only: [:lost_reply], () => send_claim(retrying, [id]))
    expect send_claim(retrying, [id]).int_at("number") == 1
    expect acme.get("/claims").int_at("items.size") == 1
  })
}

test "an export that's too large to count is refused" {
  with_bike_maker(acme => {
    expect send_claim(acme, [exported(acme, "E1", "2027-02-01", "BIKE 500000000001")]).status()
      == 422
  })
}

test "a claim's line shows how its refund came about" {
  with_bike_maker(acme => {
    _ = imported(acme, "I1", "2027-01-01", "TIN 1 1, STEEL 30 10")
    id = send_claim(acme, [exported(acme, "E1", "2027-02-01", "BIKE 10")]).int_at("id")
    expect join("ana", :analyst).get("/claims/{id}/lines").json_at("items.0")
      == `{"id":1,"export_number":"E1","export_line":1,"exported_on":"2027-02-01","product":"BIKE",`
        + `"material":"STEEL","import_number":"I1","import_line":2,"imported_on":"2027-01-01",`
        + `"expires_on":"2027-04-11","imported_material":"STEEL","quantity":20.000000,`
        + `"duty":6.67,"waste_deduction":0.67,"refund":6.00}`
    expect join("bolt", :trader).get("/claims/{id}/lines").status() == 404
  })
}

test "only imports from the day before an export back to the time limit support it" {
  with_bike_maker(acme => {
    set_limit("general", 10)
    _ = imported(acme, "LATER", "2027-01-21", "STEEL 1 1")
    _ = imported(acme, "SAMEDAY", "2027-01-20", "STEEL 1 1")
    _ = imported(acme, "DAYBEFORE", "2027-01-19", "STEEL 1 1")
    _ = imported(acme, "LASTDAY", "2027-01-10", "STEEL 1 1")
    _ = imported(acme, "EXPIRED", "2027-01-09", "STEEL 1 1")
    expect claimed(acme, [exported(acme, "E1", "2027-01-20", "BIKE 10")])
      == ["E1 LASTDAY 1", "E1 DAYBEFORE 1"]
  })
}

test "a newer substitute goes first if its own time limit ends sooner" {
  with_bike_maker(acme => {
    set_limit("ALLOY", 30)
    permit("STEEL", "ALLOY")
    _ = imported(acme, "OLD", "2027-01-01", "STEEL 100 100")
    _ = imported(acme, "NEW", "2027-01-15", "ALLOY 5 5")
    expect claimed(acme, [exported(acme, "E1", "2027-02-01", "BIKE 10")])
      == ["E1 NEW 5", "E1 OLD 15"]
  })
}

test "of imports that expire together, the older goes first, and then the one submitted first" {
  with_bike_maker(acme => {
    set_limit("ALLOY", 90)
    permit("STEEL", "ALLOY")
    _ = imported(acme, "NEWER", "2027-01-11", "ALLOY 9 9")
    _ = imported(acme, "OLDB", "2027-01-01", "STEEL 1 1, STEEL 2 2")
    _ = imported(acme, "OLDA", "2027-01-01", "STEEL 3 3")
    expect claimed(acme, [exported(acme, "E1", "2027-02-01", "BIKE 5")])
      == ["E1 OLDB 1", "E1 OLDB 2", "E1 OLDA 3", "E1 NEWER 4"]
  })
}

test "a substitution works one way, doesn't chain, and ends when it's withdrawn" {
  with_bike_maker(acme => {
    permit("IRON", "STEEL")
    permit("STEEL", "ALLOY")
    permit("ALLOY", "TIN")
    permit("STEEL", "ZINC")
    forbid("STEEL", "ZINC")
    _ = imported(acme, "I1", "2027-01-01", "IRON 9 9, TIN 9 9, ZINC 9 9, ALLOY 3 3")
    expect claimed(acme, [exported(acme, "E1", "2027-02-01", "BIKE 10")]) == ["E1 I1 3"]
  })
}

test "a substitute that stands in for several materials meets whichever an export needs" {
  with_bike_maker(acme => {
    for material in ["STEEL", "TIN", "ZINC"] { permit(material, "ALLOY") }
    _ = add_product(acme, "CAN", "TIN 3 0, LEAD 1 0")
    _ = imported(acme, "I1", "2027-01-01", "ALLOY 9 9, ZINC 9 9")
    expect claimed(acme, [exported(acme, "E1", "2027-02-01", "BIKE 1, CAN 1")])
      == ["E1 I1 2", "E1 I1 3"]
  })
}

test "a material that also stands in for two others is shared among all three, in order" {
  with_any_pool(() => {
    set_limit("general", 1095)
    for material in ["IRON", "TIN"] { permit(material, "ALLOY") }
    acme = join("acme", :trader)
    _ = add_product(acme, "CAN", "TIN 1 0, IRON 2 0.2, ALLOY 1 0")
    alloy = "ALLOY 10 10, ALLOY 10 20, ALLOY 10 30, ALLOY 10 40, ALLOY 10 50"
    _ = imported(acme, "I1", "2026-01-10", alloy)

    prepared = send_claim(acme, [exported(acme, "E1", "2026-06-01", "CAN 10.25")])
    expect fields(prepared, ["duty", "waste_deduction", "refund"]) == "105.00 5.25 99.75"
    expect columns(acme.get("/claims/1/lines"), ["material", "quantity", "import_line"]) == [
      "ALLOY 10.000000 1",
      "ALLOY 0.250000 2",
      "IRON 9.750000 2",
      "IRON 10.000000 3",
      "IRON 0.750000 4",
      "TIN 9.250000 4",
      "TIN 1.000000 5",
    ]
    expect columns(acme.get("/reports/expiring?within_days=1095"), ["line", "unclaimed"])
      == ["5 9.000000"]
  })
}

test "the earliest export is served first, so that an old import isn't taken from it" {
  with_bike_maker(acme => {
    _ = imported(acme, "I1", "2027-01-01", "STEEL 20 20")
    _ = imported(acme, "I2", "2027-02-01", "STEEL 20 20")
    late = exported(acme, "LATE", "2027-02-15", "BIKE 10")
    early = exported(acme, "EARLY", "2027-01-15", "BIKE 10")
    expect claimed(acme, [late, early]) == ["EARLY I1 20", "LATE I2 20"]
  })
}

test "an export is served by line number and then by material, however they were listed" {
  with_bike_maker(acme => {
    permit("TIN", "STEEL")
    _ = add_product(acme, "CAN", "TIN 1 0, STEEL 1 0")
    _ = imported(acme, "I1", "2027-01-01", "STEEL 7 7")
    id = exported(acme, "E1", "2027-02-01", "30: CAN 2, 4: CAN 2, 10: CAN 2")
    expect send_claim(acme, [id]).status() == 201
    expect columns(acme.get("/claims/1/lines"), ["export_line", "material", "quantity"])
      == ["4 STEEL 2.000000", "4 TIN 2.000000", "10 STEEL 2.000000", "10 TIN 1.000000"]
  })
}

// The first import has plenty for the earlier export, and has expired by the later one.
test "each export finds its imports, however much stock is ahead of them for another" {
  with_bike_maker(acme => {
    set_limit("general", 10)
    _ = imported(acme, "I1", "2027-01-01", "STEEL 2 2,".repeat(9))
    _ = imported(acme, "BETWEEN", "2027-01-05", "STEEL 2 2")
    _ = imported(acme, "I2", "2027-01-10", "STEEL 1.999999 2, STEEL 2 2,".repeat(4))
    ids = [
      exported(acme, "E1", "2027-01-05", "BIKE 1"),
      exported(acme, "E2", "2027-01-20", "BIKE 1"),
    ]
    expect claimed(acme, ids) == ["E1 I1 2", "E2 I2 1.999999", "E2 I2 0.000001"]
  })
}

test "permitting a substitute can lower a refund, since the soonest to expire still goes first" {
  with_bike_maker(acme => {
    set_limit("general", 1095)
    is_permitted = each(false, true)
    if is_permitted { permit("ALU", "ZINC") }
    _ = add_product(acme, "CAN", "ALU 1 0, ZINC 1 0")
    _ = imported(acme, "I1", "2026-01-10", "ZINC 10 100")
    _ = imported(acme, "I2", "2026-02-10", "ALU 10 100")
    expect send_claim(acme, [exported(acme, "E1", "2026-06-01", "CAN 10")]).json_at("refund")
      == if is_permitted { "100.00" } else { "200.00" }
  })
}
