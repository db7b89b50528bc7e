// Who waits for whom, and for how long, when changes are sent at once.
import keys
import tasks
import server/scenarios { TestClient }
import ./direct { hold_up }
import ./scenes {
  acme_id, add_product, admin, amend_export, amend_import, approve, balances_seen, claim_for,
  columns, end_token, exported, forbid, imported, join, permit, reject, repay, send_claim,
  send_correction, send_export, send_import, send_product, set_limit, test_keys, with_bike_maker,
  with_people, with_pool, with_server, withdraw,
}

with scenarios
with Keys, keys.KeyChecks = test_keys()

// ## Changes that are sent at once

// Makes each kind of change that a trader can, and expects it to be saved.
fn trade(trader: TestClient, number: Str) {
  product = add_product(trader, "BIKE", "STEEL 1 0")
  expect send_correction(trader, product, "STEEL 2 0.2").status() == 204

  import_id = imported(trader, number, "2027-01-01", "STEEL 30 30")
  export_id = exported(trader, number, "2027-02-01", "BIKE 10")
  expect send_claim(trader, [export_id]).json_at("refund") == "18.00"
  expect amend_import(trader, import_id, "2027-01-01", "STEEL 30 15").status() == 201
  expect send_claim(trader, [export_id]).json_at("refund") == "9.00"
  expect amend_export(trader, export_id, "2027-02-01", "BIKE 5").status() == 201
}

// A change that loses to another is rolled back and run again, and the ids that it drew are lost.
test "no trader's change has to be made again because of another trader's" {
  with_server(() => {
    set_limit("general", 100)
    traders = ["acme", "bolt", "cog"].map(name => join(name, :trader))
    _ = simulate(only: [], () => tasks.map_index(traders.size, at => trade(traders[at], "D{at}")))

    expect columns(admin().get("/products"), ["id"]) == ["1", "2", "3"]
    for path in ["/claims", "/amendments"] {
      expect columns(admin().get(path), ["id"]) == ["1", "2", "3", "4", "5", "6"]
    }

    expect (
      columns(admin().get("/imports"), ["id"]) + columns(admin().get("/exports"), ["id"])
    ).sorted() == ["1", "2", "3", "4", "5", "6"]
  })
}

// A claim reads the program in several statements, and the database then checks it in another.
test "a change to the program can't come in the middle of a claim" {
  with_bike_maker(acme => {
    _ = imported(acme, "I1", "2027-01-01", "ALLOY 100 200, STEEL 100 100")
    for delay in 0..40 {
      permit("STEEL", "ALLOY")
      id = exported(acme, "E{delay}", "2027-02-01", "BIKE 1")
      (reply, _) = tasks.all(
        () => send_claim(acme, [id]),
        () => {
          _ = tasks.sleep(Duration.from_ms(delay))
          if delay % 2 == 0 { return set_limit("general", 100 + delay) }
          forbid("STEEL", "ALLOY")
        },
      )

      expect reply.status() == 201 and reply.json_at("duty") is "4.00" | "2.00"
    }
  })
}

// ## Changes that wait for a slow one

test "a trader's waiting changes hold up nobody else, and are refused if they wait too long" {
  with_bike_maker(acme => {
    bolt = join("bolt", :trader)
    _ = imported(acme, "I1", "2027-01-01", "STEEL 30 30")
    id = exported(acme, "E1", "2027-02-01", "BIKE 10")
    _ = tasks.all(
      () => hold_up("lock table claim", 28s),
      () => {
        _ = tasks.sleep(1s)
        expect send_claim(acme, [id]).status() == 201
      },
      () => {
        // These are more than the server has connections.
        _ = tasks.sleep(2s)
        replies = tasks.map_index(40, at => send_import(acme, "A{at}", "2027-01-01", "TIN 1 1"))
        expect replies.all(reply => reply.status() == 429 and reply.text_at("code") == "busy")
      },
      () => {
        _ = tasks.sleep(3s)
        began = Clock.now()
        expect send_import(bolt, "B1", "2027-01-01", "TIN 1 1").status() == 201
        expect acme.get("/imports").status() == 200
        expect Clock.now() - began < 1s
      },
    )

    expect columns(admin().get("/imports"), ["number"]) == ["I1", "B1"]
  })
}

// This wait and the next are longer than the 30 s that a request has by default.
test "a withdrawal waits for its own trader's slow claim and then strikes it, but not for another's" {
  set_time_limit(120s)
  with_bike_maker(acme => {
    import_id = imported(acme, "I1", "2027-01-01", "STEEL 30 30")
    export_id = exported(acme, "E1", "2027-02-01", "BIKE 10")
    (bolt, officer) = (join("bolt", :trader), join("olga", :officer))
    unrelated = imported(bolt, "B1", "2027-01-01", "TIN 1 1")
    _ = tasks.all(
      () => hold_up("lock table claim in share mode", 35s),
      () => {
        _ = tasks.sleep(1s)
        expect send_claim(acme, [export_id]).status() == 201
      },
      () => {
        _ = tasks.sleep(2s)
        expect withdraw(admin(), "/imports/{import_id}").status() == 201
      },
      () => {
        _ = tasks.sleep(3s)
        began = Clock.now()
        expect withdraw(officer, "/imports/{unrelated}").status() == 201
        expect Clock.now() - began < 1s
      },
    )

    expect columns(admin().get("/reports/affected-claims"), ["struck_refund"]) == ["18.00"]
  })
}

test "a trader's small change waits for a slow withdrawal" {
  set_time_limit(120s)
  with_bike_maker(acme => {
    traders = [copy acme] + ["bolt", "cog", "dyna"].map(name => join(name, :trader))
    officers = List.filled_by(4, at => join("officer {at}", :officer))
    ids = List.filled_by(4, at => imported(traders[at], "I{at}", "2027-01-01", "TIN 1 1"))
    product = add_product(traders[3], "CAN", "TIN 1 0")
    (_, withdrawals, changes) = tasks.all(
      () => hold_up("lock table amendment", 35s),
      () => {
        _ = tasks.sleep(1s)
        tasks.map_index(4, at => withdraw(officers[at], "/imports/{ids[at]}").status())
      },
      () => {
        _ = tasks.sleep(2s)
        tasks.map_index(4, at => match at {
          0 => send_export(traders[0], "E1", "2027-02-01", "BIKE 1").status()
          1 => send_import(traders[1], "I1", "2027-01-01", "TIN 1 1").status()
          2 => send_product(traders[2], "CAN", "TIN 2 0").status()
          else => send_correction(traders[3], product, "TIN 2 0").status()
        })
      },
    )

    expect withdrawals == [201, 201, 201, 201]
    expect changes == [201, 201, 201, 204]
  })
}

test "decisions and a repayment wait for their trader's slow amendment, and go by it" {
  set_time_limit(120s)
  with_people(people => {
    acme = people.acme
    (export_id, first) = claim_for(acme, "A1", "BIKE 100, BIKE 40")
    ((_, second), (_, third)) = (claim_for(acme, "A2", "BIKE 10"), claim_for(acme, "A3", "BIKE 10"))
    expect approve(admin(), first, "252").status() == 201
    officers = List.filled_by(3, at => join("officer {at}", :officer))
    (_, amended, statuses) = tasks.all(
      () => hold_up("lock table amendment in share mode", 35s),
      () => {
        _ = tasks.sleep(1s)
        amend_export(acme, export_id, "2026-06-01", "BIKE 100")
      },
      () => {
        _ = tasks.sleep(2s)
        tasks.map_index(3, at => match at {
          0 => approve(officers[0], second, "18").status()
          1 => reject(officers[1], third).status()
          else => repay(officers[2], acme_id, "50").status()
        })
      },
    )

    expect amended.status() == 201 and statuses == [201, 201, 201]
    expect balances_seen(acme) == ["0.00 / 198.00 / 252.00 / 50.00 / 4.00"]
  })
}

test "a change isn't made if its token is replaced while it waits" {
  with_people(people => {
    (export_id, claim_id) = claim_for(people.acme, "A1", "BIKE 100")
    slow = exported(people.acme, "A2", "2026-06-01", "BIKE 1")
    _ = imported(people.bolt, "B1", "2026-01-10", "STEEL 9 9")
    queued = exported(people.bolt, "B1", "2026-06-01", "BIKE 1")
    officers = List.filled_by(4, at => join("officer {at}", :officer))
    (_, _, statuses, _) = tasks.all(
      () => hold_up("lock table claim in share mode", 5s),
      () => {
        _ = tasks.sleep(1s)
        expect send_claim(people.acme, [slow]).status() == 201
      },
      () => tasks.map_index(5, at => {
        _ = tasks.sleep(2s + 100ms * at)
        match at {
          0 => withdraw(officers[0], "/exports/{export_id}").status()
          1 => approve(officers[1], claim_id, "180").status()
          2 => repay(officers[2], acme_id, "1").status()
          3 => officers[3].put("/time-limits/ZINC", `{"days":90}`).status()
          else => send_claim(people.bolt, [queued]).status()
        }
      }),
      () => {
        _ = tasks.sleep(3s)
        end_token(people.bolt)
        for officer in officers { end_token(officer) }
      },
    )

    expect statuses == [401, 401, 401, 401, 401]
  })
}

// Returns a new trader, and an export of theirs whose claim refunds 1.00.
fn tin_trader(at: Int) -> (TestClient, Int) {
  trader = join("trader {at}", :trader)
  _ = add_product(trader, "CAN", "TIN 1 0")
  _ = imported(trader, "T{at}", "2027-01-01", "TIN 1 1")
  (copy trader, exported(trader, "T{at}", "2027-02-01", "CAN 1"))
}

test "a change to the program waits for a slow claim, new claims wait for it, and nothing else does" {
  set_time_limit(120s)
  with_bike_maker(acme => {
    _ = imported(acme, "I1", "2027-01-01", "STEEL 30 30")
    slow = exported(acme, "E1", "2027-02-01", "BIKE 10")
    (officer, small) = (join("olga", :officer), List.filled_by(20, at => tin_trader(at)))
    (reader, export_id) = tin_trader(20)
    (_, first, changed, refunds, _) = tasks.all(
      () => hold_up("lock table claim in share mode", 39s),
      () => {
        _ = tasks.sleep(1s)
        send_claim(acme, [slow])
      },
      () => {
        _ = tasks.sleep(2s)
        officer.put("/time-limits/TIN", `{"days":90}`)
      },
      () => {
        _ = tasks.sleep(3s)
        tasks.map_index(small.size, at => send_claim(small[at].0, [small[at].1]).json_at("refund"))
      },
      () => {
        _ = tasks.sleep(4s)
        began = Clock.now()
        expect reader.get("/exports/{export_id}").status() == 200
        expect reader.get("/reports/expiring").status() == 200
        expect send_import(reader, "MORE", "2027-01-01", "TIN 1 1").status() == 201
        expect Clock.now() - began < 1s
      },
    )

    expect first.json_at("refund") == "18.00" and changed.status() == 204
    expect columns(reader.get("/time-limits"), ["applies_to", "days"]) == ["TIN 90", "general 100"]
    expect refunds == List.filled(20, "1.00")
    for id in 2..=21 {
      expect columns(admin().get("/claims/{id}/lines"), ["expires_on"]) == ["2027-04-01"]
    }
  })
}

type Crowd = claims | program_changes | withdrawals

// Each of these has to wait, and there are more of each than the server has connections.
test "whatever waits behind a slow claim is made in the end, and holds up no read" {
  set_time_limit(120s)
  (crowd, pool) = (each(Crowd.all), each(16, 4))
  with_pool(pool, () => {
    set_limit("general", 100)
    (acme, slow) = tin_trader(99)
    traders = List.filled_by(pool + 1, at => tin_trader(at))
    officers = List.filled_by(pool + 1, at => join("officer {at}", :officer))
    spare = List.filled_by(pool + 1, at => imported(acme, "I{at}", "2027-01-01", "ZINC 1 1"))
    for at in 0..=pool {
      set_limit("OLD{at}", 9)
      permit("ZINC", "OLD{at}")
    }

    (_, _, statuses, _) = tasks.all(
      () => hold_up("lock table claim in share mode", 4m),
      () => {
        _ = tasks.sleep(1s)
        expect send_claim(acme.with_timeout(5m), [slow]).status() == 201
      },
      () => tasks.map_index(pool + 1, at => {
        _ = tasks.sleep(2s)
        officer = officers[at].with_timeout(5m)
        reply = match crowd {
          :claims => send_claim(traders[at].0.with_timeout(5m), [traders[at].1])
          :withdrawals => withdraw(officer, "/imports/{spare[at]}")
          :program_changes => match at % 5 {
            0 => officer.put("/time-limits/general", `{"days":90}`)
            1 => officer.put("/time-limits/NEW{at}", `{"days":90}`)
            2 => officer.delete("/time-limits/OLD{at}")
            3 => officer.put("/substitutes/ZINC/NEW{at}", "")
            else => officer.delete("/substitutes/ZINC/OLD{at}")
          }
        }

        reply.status()
      }),
      () => {
        _ = tasks.sleep(3s)
        began = Clock.now()
        for path in ["/exports/{slow}", "/reports/expiring", "/claims", "/accounts"] {
          expect admin().get(path).status() == 200
        }

        expect Clock.now() - began < 1s
      },
    )

    expect statuses == List.filled(pool + 1, if crowd is :program_changes { 204 } else { 201 })
  })
}

test "changes to the program have five minutes in all, and then aren't made" {
  set_time_limit(120s)
  with_bike_maker(_ => {
    (acme, slow) = tin_trader(0)
    officers = List.filled_by(12, at => join("officer {at}", :officer).with_timeout(10m))
    _ = tasks.all(
      () => hold_up("select pg_advisory_xact_lock_shared(hashtext('public.program'))", 6m),
      () => tasks.map_index(officers.size, at => {
        _ = tasks.sleep(1s)
        began = Clock.now()
        expect officers[at].put("/time-limits/ZINC", `{"days":90}`).status() == 503
        expect 299s < Clock.now() - began < 301s
      }),
    )

    expect columns(acme.get("/time-limits"), ["applies_to"]) == ["general"]
    expect send_claim(acme, [slow]).status() == 201
  })
}

test "changes that are sent slowly hold up no other" {
  with_bike_maker(acme => {
    senders = List.filled_by(17, at => join("sender {at}", :trader).with_slow_body(20s))
    _ = tasks.all(
      () => tasks.map_index(
        senders.size,
        at => imported(senders[at], "S{at}", "2027-01-01", "TIN 1 1"),
      ),
      () => {
        _ = tasks.sleep(1s)
        began = Clock.now()
        _ = imported(acme, "I1", "2027-01-01", "TIN 1 1")
        expect Clock.now() - began < 1s
      },
    )

    expect acme.post("/imports", " ".repeat(2 << 20)).status() == 413
  })
}

test "more waiting claims than the server has room for short requests hold up no read" {
  set_time_limit(120s)
  with_bike_maker(_ => {
    (acme, export_id) = tin_trader(0)
    _ = tasks.all(
      () => hold_up("lock table claim in share mode", 30s),
      () => tasks.map_index(600, _ => {
        _ = tasks.sleep(1s)
        send_claim(acme, [export_id]).status()
      }),
      () => {
        _ = tasks.sleep(5s)
        began = Clock.now()
        expect acme.get("/exports/{export_id}").status() == 200
        expect Clock.now() - began < 1s
      },
    )

    expect columns(acme.get("/claims"), ["refund"]) == ["1.00"]
  })
}
