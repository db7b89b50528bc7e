import keys
import server/scenarios { anonymous }
import ./scenes { admin, test_keys, with_server, with_token }

with scenarios
with Keys, keys.KeyChecks = test_keys()

test "the admin adds accounts, and a stranger can't" {
  with_server(() => {
    body = `{"name":"Acme","role":"trader"}`
    expect admin().post("/accounts", body).int_at("id") == 2
    expect admin().post("/accounts", `{"name":"Acme","role":"king"}`).status() == 400
    expect anonymous().post("/accounts", body).status() == 401
    expect with_token("eve", "a guess at the admin's token").post("/accounts", body).status() == 401
  })
}
