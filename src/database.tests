// No route should be able to break the database's rules, so these tests write to it directly.
import error
import keys
import sql
import server/scenarios
import server/test_db
import ./scenes { claimed, exported, imported, test_keys, with_bike_maker }

with scenarios
with Keys, keys.KeyChecks = test_keys()

// Import line 1 has 30 units and a duty of 30.00. Export line 1 has had its 20, for a refund of
// 18.00, and line 2 has 20 to come. Import line 2 came in on the day that those left.
fn with_a_claim(scene: fn()) {
  with_bike_maker(acme => {
    _ = imported(acme, "I1", "2027-01-01", "STEEL 30 30")
    _ = imported(acme, "I2", "2027-02-01", "STEEL 30 30")
    _ = claimed(acme, [exported(acme, "E1", "2027-02-01", "BIKE 10")])
    _ = exported(acme, "E2", "2027-02-01", "BIKE 10")
    scene()
  })
}

// Returns false if a rule refuses the statement. Any other failure fails the test.
fn is_saved(statement: sql.Statement) -> Bool {
  with db.Pool = db.new_pool(), db.Db = test_db.of_scene() {
    db.transaction(tx => tx.execute(statement)) catch error.Error { code: "23R01", .. } {
      return false
    }
  }

  true
}

fn claim_line(
  import_line: Int = 1,
  export_line: Int = 2,
  quantity: Int = 10,
  refund: Int = 12,
  expires_on: Str = "2027-02-01",
) -> sql.Statement {
  """
    insert into claim_line (trader_id, claim_id, export_line_id, material, import_line_id,
      expires_on, quantity, duty, refund)
    values (2, 1, {export_line}, 'STEEL', {import_line}, {expires_on}::date, {quantity}, 99, {refund})
    """
}

test "the database refuses a claim's line that breaks a rule" {
  with_a_claim(() => {
    expect not is_saved(claim_line(quantity: 11))
    expect not is_saved(claim_line(refund: 13))
    expect not is_saved(claim_line(export_line: 1))
    expect not is_saved(claim_line(import_line: 2))
    expect not is_saved(claim_line(expires_on: "2027-01-31"))
    expect is_saved(claim_line())
  })
}

test "the database refuses to change a line under a claim that isn't struck" {
  with_a_claim(() => {
    expect is_saved("""
      insert into amendment (trader_id, declaration_id, reason, changed_lines)
      values (2, 1, 'test', array[1])
      """)
    expect not is_saved("update import_line set replaced_by = 1 where id = 1")
    expect not is_saved("update import_line set duty = 17 where id = 1")
    expect not is_saved("update export_line set replaced_by = 1 where id = 1")
    expect not is_saved("delete from component")
    expect is_saved("update export_line set replaced_by = 1 where id = 2")
    expect not is_saved(claim_line())
  })
}
