import keys
import server/scenarios { anonymous }
import ./scenes { admin, join, test_keys, with_server, with_token }

with scenarios
with Keys, keys.KeyChecks = test_keys()

test "the admin adds accounts, and a stranger can't" {
  with_server(() => {
    body = `{"name":"Acme","role":"trader"}`
    expect admin().post("/accounts", body).int_at("id") == 2
    expect admin().post("/accounts", `{"name":"Acme","role":"king"}`).status() == 400
    expect anonymous().post("/accounts", body).status() == 401
    expect with_token("eve", "a guess at the admin's token").post("/accounts", body).status() == 401
  })
}

test "only the admin manages accounts, and a new token ends the last one" {
  with_server(() => {
    acme = join("acme", :trader)
    for client in [copy acme, join("ana", :analyst), join("olga", :officer)] {
      expect client.get("/accounts").status() == 403
      expect client.post("/accounts", `{"name":"Me","role":"admin"}`).status() == 403
      expect client.post("/accounts/2/token", "").status() == 403
    }

    expect admin().get("/accounts").json_at("items.1") == `{"id":2,"name":"acme","role":"trader"}`
    expect admin().post("/accounts/99/token", "").status() == 404
    expect admin().post("/accounts/2/token", "").status() == 201
    expect acme.get("/accounts").status() == 401
  })
}
