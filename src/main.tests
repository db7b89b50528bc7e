// The server's settings, and its limit on a request's size.
import keys
import server/scenarios { run_command }
import ./scenes { declaration, import_lines, join, set_limit, test_keys, with_any_pool }

with scenarios
with Keys, keys.KeyChecks = test_keys()

test "the server doesn't start with a bad setting, and names it" {
  (setting, admin_token, pool) = each(
    ("ADMIN_TOKEN", none, 16),
    ("ADMIN_TOKEN", some("x".repeat(15)), 16),
    ("SQL_POOL", some("x".repeat(16)), 0),
  )

  _ = Keys.known.swap_remove("ADMIN_TOKEN")
  if admin_token is some(token) { Keys.put("ADMIN_TOKEN", token.bytes) }
  scenarios.run(main, autostart: false, () => {
    ended = run_command("SQL_POOL={pool}")
    expect ended.exit_code == 2 and ended.stderr.contains(setting)
  })
}

test "a body may have 1 MiB, and a larger one is refused before its sender's role is looked at" {
  with_any_pool(() => {
    set_limit("general", 1095)
    (acme, officer) = (join("acme", :trader), join("olga", :officer))
    largest = declaration("I1", "2026-01-10", import_lines("STEEL 1 1")).pad_end(1_048_576)
    expect acme.post("/imports", largest).status() == 201
    expect officer.post("/imports", largest).status() == 403
    for sender in [acme, officer] {
      expect sender.post("/imports", largest + " ").status() == 413
    }
  })
}
