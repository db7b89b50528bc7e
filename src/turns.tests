import keys
import tasks
import server/db
import server/scenarios
import server/test_db
import ./scenes {
  admin, columns, exported, imported, join, send_claim, send_import, test_keys, with_bike_maker,
}

with scenarios
with Keys, keys.KeyChecks = test_keys()

// Makes every claim slow, by keeping it from being saved.
fn hold_up_claims(duration: Duration) {
  end = Clock.now() + duration
  with db.Pool = db.new_pool(), db.Db = test_db.of_scene() {
    db.transaction(tx => {
      // A transaction can't sleep, but each trip to the database takes some of the test's time.
      while Clock.now() < end { _ = tx.execute_and_count("lock table claim") }
    })
  }
}

test "a trader's waiting changes hold up nobody else, and are refused if they wait too long" {
  with_bike_maker(acme => {
    bolt = join("bolt", :trader)
    _ = imported(acme, "I1", "2027-01-01", "STEEL 30 30")
    id = exported(acme, "E1", "2027-02-01", "BIKE 10")
    _ = tasks.all(
      () => hold_up_claims(28s),
      () => {
        _ = tasks.sleep(1s)
        expect send_claim(acme, [id]).status() == 201
      },
      () => {
        // These are more than the server has connections.
        _ = tasks.sleep(2s)
        replies = tasks.map_index(40, at => send_import(acme, "A{at}", "2027-01-01", "TIN 1 1"))
        expect replies.all(reply => reply.status() == 429 and reply.text_at("code") == "busy")
      },
      () => {
        _ = tasks.sleep(3s)
        began = Clock.now()
        expect send_import(bolt, "B1", "2027-01-01", "TIN 1 1").status() == 201
        expect acme.get("/imports").status() == 200
        expect Clock.now() - began < 1s
      },
    )

    expect columns(admin().get("/imports"), ["number"]) == ["I1", "B1"]
  })
}
