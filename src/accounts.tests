import keys
import tasks
import server/scenarios { TestClient, anonymous, start }
import ./database
import ./scenes {
  acme_id, add_product, admin, admin_id, approve, claim_for, declaration, end_token, export_lines,
  id_of, join, overpay, refusal, set_limit, test_keys, unknown_id, with_any_pool, with_old_database,
  with_people, with_server, with_token,
}

with scenarios
with Keys, keys.KeyChecks = test_keys()

test "the admin adds accounts, and a stranger can't" {
  with_server(() => {
    body = `{"name":"Acme","role":"trader"}`
    expect admin().post("/accounts", body).int_at("id") == acme_id
    expect admin().post("/accounts", `{"name":"Acme","role":"king"}`).status() == 400
    expect anonymous().post("/accounts", body).status() == 401
    expect with_token("eve", "a guess at the admin's token").post("/accounts", body).status() == 401
  })
}

test "only the admin manages accounts, and a new token ends the last one" {
  with_server(() => {
    acme = join("acme", :trader)
    for client in [copy acme, join("ana", :analyst), join("olga", :officer)] {
      expect client.get("/accounts").status() == 403
      expect client.post("/accounts", `{"name":"Me","role":"admin"}`).status() == 403
      expect client.post("/accounts/{acme_id}/token", "").status() == 403
    }

    expect admin().get("/accounts").json_at("items.1") == `{"id":2,"name":"acme","role":"trader"}`
    expect admin().post("/accounts/{unknown_id}/token", "").status() == 404
    expect admin().post("/accounts/{acme_id}/token", "").status() == 201
    expect acme.get("/accounts").status() == 401
  })
}

test "a repeated request adds one account, but gets a new token each time" {
  with_any_pool(() => {
    adding = admin().with_header("idempotency-key", "account")
    for _ in 0..2 {
      expect adding.post("/accounts", `{"name":"Acme","role":"trader"}`).int_at("id") == acme_id
    }

    issuing = admin().with_header("idempotency-key", "token")
    replies = List.filled_by(2, _ => issuing.post("/accounts/{acme_id}/token", ""))
    expect replies.map(reply => reply.status()) == [201, 201]
    holders = replies.map(reply => with_token("acme", reply.text_at("token")))
    expect holders.map(holder => holder.get("/claims").status()) == [401, 200]
  })
}

test "nobody is issued a token for the first admin" {
  with_server(() => {
    (second, acme) = (join("second", :admin), join("acme", :trader))
    for client in [admin(), copy second] {
      expect refusal(client.post("/accounts/{admin_id}/token", "")) == "409 first_admin"
    }

    expect join("olga", :officer).post("/accounts/{admin_id}/token", "").status() == 403
    expect admin().get("/accounts").status() == 200

    renewed = with_token("acme", second.post("/accounts/{id_of(acme)}/token", "").text_at("token"))
    expect (acme.get("/claims").status(), renewed.get("/claims").status()) == (401, 200)
  })
}

// Each account's token is its name, and that includes the first admin's.
const old_rows: [Sql] = [
  "insert into account (name, role) values ('acme', 'trader'), ('second', 'admin')",
  "update account set token_hash = sha256(name::bytea)",
]

test "a token that an older build issued for the first admin has ended, and no other has" {
  with_old_database(before: database.first_admin_has_no_token, old_rows, () => {
    (kept, acme) = (with_token("kept", "admin"), with_token("acme", "acme"))
    set_limit("general", 1095)
    _ = add_product(acme, "BIKE", "STEEL 2.5 0.25")
    (_, claim_id) = claim_for(acme, "A1", "BIKE 100")

    expect kept.get("/accounts").status() == 401
    expect approve(kept, claim_id, "180").status() == 401
    expect admin().get("/claims/{claim_id}").text_at("status") == "pending"
    expect with_token("second", "second").get("/accounts").status() == 200
  })
}

// Accounts 1 and 2 are admins, 3 is an officer and 4 a trader.
type AccountId = Int where 1 <= it <= 4
type Issuer = Int where 1 <= it <= 2
type Renewal = issue(Issuer, AccountId) | change_setting
type Renewals = List<Renewal> where it.size <= 5

test "only an account's newest token signs in, however it got that" (renewals: Renewals) {
  with_server(() => {
    var newest = [admin(), join("second", :admin), join("olga", :officer), join("acme", :trader)]
    var ended = List<TestClient>()
    for at, renewal in renewals {
      (account, token) = match renewal {
        :issue(by, id) => {
          reply = newest[by - 1].post("/accounts/{id}/token", "")
          if reply.status() == 409 { continue }
          (Int(id), reply.text_at("token"))
        }
        :change_setting => {
          setting = "the admin's token after change {at}"
          Keys.put("ADMIN_TOKEN", setting.bytes)
          start([])
          (admin_id, setting)
        }
      }

      ended.push(replace(edit newest[account - 1], with_token("holder {at}", token)))
      for client in ended { expect client.get("/time-limits").status() == 401 }
      for client in newest { expect client.get("/time-limits").status() == 200 }
    }
  })
}

// A token is looked up as its request arrives, and the sender can take their time over the rest.
test "a change isn't made if its token is replaced while it's on its way" {
  with_people(people => {
    overpay(people.acme, "A1")
    (export_id, claim_id) = claim_for(people.acme, "A2", "BIKE 100")
    second = join("second", :admin)
    repayment = "\{\"trader_id\":{acme_id},\"amount\":1,\"reference\":\"Cheque\"}"
    (client, method, path, body) = each(
      (people.acme, "POST", "/exports", declaration("E", "2026-06-01", export_lines("BIKE 1"))),
      (people.officer, "PUT", "/time-limits/general", `{"days":1}`),
      (people.officer, "POST", "/exports/{export_id}/withdrawal", `{"reason":"Unproven"}`),
      (people.officer, "POST", "/claims/{claim_id}/approval", `{"refund":180}`),
      (people.officer, "POST", "/repayments", repayment),
      (second, "POST", "/accounts", `{"name":"Me again","role":"admin"}`),
      (second, "POST", "/accounts/{id_of(second)}/token", "\{}"),
    )

    (reply, _) = tasks.all(
      () => client.with_slow_body(2s).call(method, path, body),
      () => {
        _ = tasks.sleep(1s)
        end_token(client)
      },
    )

    expect reply.status() == 401
  })
}
