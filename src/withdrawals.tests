// An officer withdraws a trader's declaration.
import keys
import tasks
import server/scenarios { Reply, TestClient, anonymous }
import ./scenes {
  People, acme_id, add_product, admin, admin_id, amend_export, amend_import, bolt_id, columns,
  exported, fields, imported, join, officer_id, race, refusal, send_claim, send_export, send_import,
  set_limit, test_keys, with_any_pool, with_people, withdraw,
}

with scenarios
with Keys, keys.KeyChecks = test_keys()

test "an officer frees a number that the wrong trader took, and the right one gets the refund" {
  with_people(people => {
    People { acme, bolt, officer, analyst } = people
    taken = imported(bolt, "IM1", "2026-01-10", "STEEL 1000 800")
    exb = exported(bolt, "EXB", "2026-06-01", "BIKE 100")
    expect send_claim(bolt, [exb]).json_at("refund") == "180.00"
    expect refusal(send_import(acme, "IM1", "2026-01-10", "STEEL 1000 800")) == "409 number_taken"

    withdrawal = withdraw(officer, "/imports/{taken}", "Not Bolt's entry")
    expect withdrawal.status() == 201
    expect columns(bolt.get("/amendments"), ["id", "amended_by", "reason", "changed_lines"])
      == ["{withdrawal.int_at("id")} {officer_id} Not Bolt's entry [1]"]
    expect fields(bolt.get("/imports/{taken}"), ["is_withdrawn", "date", "lines"])
      == `true "2026-01-10" []`
    expect fields(bolt.get("/claims/1"), ["struck_refund", "refund"]) == "180.00 0.00"
    for reader in [bolt, analyst] {
      shown = ["reason", "struck_lines", "struck_refund", "trader_id", "amended_by"]
      expect columns(reader.get("/reports/affected-claims"), shown)
        == ["Not Bolt's entry 1 180.00 {bolt_id} {officer_id}"]
    }

    // Acme has the number now, and is shown nothing of Bolt's.
    im1 = imported(acme, "IM1", "2026-01-10", "STEEL 1000 800")
    exa = exported(acme, "EXA", "2026-06-01", "BIKE 40")
    expect fields(send_claim(acme, [exa]), ["number", "duty", "waste_deduction", "refund"])
      == "1 80.00 8.00 72.00"
    for path in ["/amendments", "/reports/affected-claims"] {
      expect acme.get(path).int_at("items.size") == 0
    }

    expect refusal(send_claim(bolt, [exb])) == "409 nothing_to_claim"

    // A withdrawn export gives its units back, and its own trader may take the number again.
    expect withdraw(admin(), "/exports/{exa}").status() == 201
    expect columns(acme.get("/claims"), ["number", "refund"]) == ["1 0.00"]
    expect columns(acme.get("/reports/expiring?within_days=1095"), ["number", "unclaimed"])
      == ["IM1 1000.000000"]
    again = send_claim(acme, [exported(acme, "EXA", "2026-06-01", "BIKE 400")])
    expect fields(again, ["number", "duty", "refund"]) == "2 800.00 720.00"

    // What's refused changes nothing.
    for caller in [analyst, bolt, acme] {
      expect withdraw(caller, "/imports/{im1}").status() == 403
    }

    expect withdraw(anonymous(), "/imports/{im1}").status() == 401
    expect withdraw(officer, "/imports/{im1}", "").status() == 400
    expect withdraw(officer, "/exports/{im1}").status() == 404
    expect refusal(withdraw(officer, "/imports/{taken}")) == "409 withdrawn"
    expect amend_import(officer, im1, "2026-01-10", "").status() == 403
    expect columns(acme.get("/claims"), ["number", "refund"]) == ["1 0.00", "2 720.00"]
    expect analyst.get("/amendments").int_at("items.size") == 2

    expect amend_import(acme, im1, "2026-01-10", "STEEL 1000 600").status() == 201
    expect columns(analyst.get("/amendments"), ["trader_id", "amended_by"])
      == ["{bolt_id} {officer_id}", "{acme_id} {admin_id}", "{acme_id} {acme_id}"]
  })
}

test "withdrawing an import leaves the export of the same number, and staff can find both" {
  with_any_pool(() => {
    set_limit("general", 1095)
    (acme, bolt) = (join("acme", :trader), join("bolt", :trader))
    (officer, analyst) = (join("olga", :officer), join("ana", :analyst))
    for trader in [acme, bolt] { _ = add_product(trader, "BIKE", "STEEL 2.5 0.25") }
    import_id = imported(acme, "D1", "2026-01-10", "STEEL 1 1")
    _ = exported(acme, "D1", "2026-06-01", "BIKE 1")

    expect withdraw(officer, "/imports/{import_id}").status() == 201
    expect send_import(bolt, "D1", "2026-01-10", "STEEL 1 1").status() == 201
    expect refusal(send_export(bolt, "D1", "2026-06-01", "BIKE 1")) == "409 number_taken"

    shown = ["trader_id", "is_withdrawn"]
    expect columns(analyst.get("/imports?number=D1"), shown)
      == ["{acme_id} true", "{bolt_id} false"]
    expect columns(analyst.get("/imports?number=D1&trader_id={bolt_id}"), shown)
      == ["{bolt_id} false"]
    expect columns(analyst.get("/exports?number=D1"), shown) == ["{acme_id} false"]
    expect bolt.get("/exports?number=D1").int_at("items.size") == 0

    amendments = "/amendments?declaration_id={import_id}"
    expect analyst.get("{amendments}&trader_id={acme_id}").int_at("items.size") == 1
    expect analyst.get("{amendments}&trader_id={bolt_id}").int_at("items.size") == 0
  })
}

test "a withdrawal takes a reason and nothing else, for a declaration that's in force" {
  with_people(people => {
    People { acme, officer, analyst, .. } = people
    import_id = imported(acme, "I1", "2026-01-10", "STEEL 1000 800")
    export_id = exported(acme, "E1", "2026-06-01", "BIKE 100")
    for (kind, id, other) in [
      ("imports", import_id, export_id),
      ("exports", export_id, import_id),
    ] {
      for missing in [other, 99] {
        expect withdraw(officer, "/{kind}/{missing}").status() == 404
        expect withdraw(analyst, "/{kind}/{missing}").status() == 403
      }

      for body in [`{}`, `{"reason":"a\u0000"}`, `{"reason":"Redated","date":"2026-01-09"}`] {
        expect officer.post("/{kind}/{id}/withdrawal", body).status() == 400
      }

      expect withdraw(acme, "/{kind}/{id}").status() == 403
      expect withdraw(officer, "/{kind}/{id}", "é".repeat(1001)).status() == 400
      expect withdraw(officer, "/{kind}/{id}", "é".repeat(1000)).status() == 201
    }

    expect refusal(amend_export(acme, export_id, "2026-06-01", "BIKE 1")) == "409 withdrawn"
    expect columns(acme.get("/amendments"), ["reason"]) == List.filled(2, "é".repeat(1000))
  })
}

test "staff can't submit, restate or claim anything for a trader" {
  with_people(people => {
    import_id = imported(people.acme, "I1", "2026-01-10", "STEEL 1000 800")
    export_id = exported(people.acme, "E1", "2026-06-01", "BIKE 100")
    for staff in [people.officer, admin()] {
      replies = [
        send_import(staff, "I2", "2026-01-10", "STEEL 1 1"),
        send_export(staff, "E2", "2026-06-01", "BIKE 1"),
        amend_import(staff, import_id, "2026-01-10", "STEEL 1 1"),
        amend_export(staff, export_id, "2026-06-01", "BIKE 1"),
        send_claim(staff, [export_id]),
      ]
      expect replies.all(reply => reply.status() == 403)
    }
  })
}

test "a repeated withdrawal gets its first reply, and leaves whoever has the number since" {
  with_people(people => {
    People { acme, bolt, officer, .. } = people
    path = "/imports/{imported(bolt, "IM1", "2026-01-10", "STEEL 1000 800")}"
    retrying = officer.with_header("idempotency-key", "k")
    _ = simulate(only: [:lost_reply], () => withdraw(retrying, path))
    first = withdraw(retrying, path).int_at("id")
    expect columns(bolt.get("/amendments"), ["id"]) == ["{first}"]

    id = imported(acme, "IM1", "2026-01-10", "STEEL 1000 800")
    expect withdraw(retrying, path).int_at("id") == first
    expect refusal(withdraw(retrying, "/imports/{id}")) == "409 key_reused"
    expect columns(officer.get("/imports"), ["trader_id", "is_withdrawn"])
      == ["{bolt_id} true", "{acme_id} false"]
  })
}

test "a claim that races a withdrawal is struck, or finds nothing, even as the program changes" {
  with_people(people => {
    People { acme, officer, analyst, .. } = people
    var struck = List<Text>()
    for delay in 0..40 {
      import_id = imported(acme, "I{delay}", "2026-01-10", "STEEL 250 200")
      export_id = exported(acme, "E{delay}", "2026-06-01", "BIKE 100")
      path = if delay % 2 == 0 { "/imports/{import_id}" } else { "/exports/{export_id}" }
      ((prepared, withdrawal), _) = tasks.all(
        () => race(delay, () => send_claim(acme, [export_id]), () => withdraw(officer, path)),
        () => {
          _ = tasks.sleep(20ms)
          set_limit("general", 1000 + delay)
        },
      )

      expect withdrawal.status() == 201
      if prepared.status() == 201 {
        struck.push("{prepared.int_at("id")} 180.00")
      } else {
        expect refusal(prepared) == "409 nothing_to_claim"
      }

      if delay % 2 == 1 {
        expect withdraw(officer, "/imports/{import_id}").status() == 201
      }
    }

    expect 0 < struck.size < 40
    expect columns(analyst.get("/reports/affected-claims"), ["claim_id", "struck_refund"]) == struck
    expect columns(acme.get("/claims"), ["refund"]) == List.filled(struck.size, "0.00")
  })
}

test "a withdrawal that races an amendment takes all of it away, or comes first" {
  with_people(people => {
    People { acme, officer, .. } = people
    var outcomes = Set<Text>()
    for delay in 0..40 {
      id = imported(acme, "I1", "2026-01-10", "STEEL 1 1")
      (amended, withdrawal) = race(
        delay,
        () => amend_import(acme, id, "2026-01-11", "STEEL 1 1, TIN 1 1"),
        () => withdraw(officer, "/imports/{id}"),
      )

      expect withdrawal.status() == 201
      shown = fields(acme.get("/imports/{id}"), ["is_withdrawn", "date", "lines"])
      history =
        columns(acme.get("/amendments?declaration_id={id}"), ["amended_by", "changed_lines"])
      if amended.status() == 201 {
        expect shown == `true "2026-01-11" []`
        expect history == ["{acme_id} [1,2]", "{officer_id} [1,2]"]
      } else {
        expect refusal(amended) == "409 withdrawn"
        expect shown == `true "2026-01-10" []` and history == ["{officer_id} [1]"]
      }

      outcomes.add(shown)
    }

    expect outcomes.size == 2
  })
}

test "of several who withdraw a declaration at once, just one does" {
  with_people(people => {
    People { acme, officer, .. } = people
    id = exported(acme, "E1", "2026-06-01", "BIKE 1")
    replies = tasks.map_index(3, at => match at {
      0 => withdraw(officer, "/exports/{id}")
      1 => withdraw(admin(), "/exports/{id}")
      else => amend_export(acme, id, "2026-06-01", "")
    })

    expect replies.filter(reply => reply.status() != 201).map(reply => refusal(reply))
      == ["409 withdrawn", "409 withdrawn"]
    expect acme.get("/amendments").int_at("items.size") == 1
  })
}
