// No route should be able to break the database's rules, so these tests write to it directly.
import error
import keys
import sql
import server/scenarios
import ./amounts { Money }
import ./direct { entries_read_by, run_sql }
import ./scenes {
  People, acme_id, add_product, admin, admin_id, amend_export, amend_import, analyst_id, approve,
  bolt_id, claim_for, claimed, exported, imported, join, officer_id, overpay, permit, reject,
  set_limit, test_keys, unknown_id, with_bike_maker, with_people, withdraw,
}

with scenarios
with Keys, keys.KeyChecks = test_keys()

// Import line 1 has 30 units of steel and a duty of 30.00. Export line 1 has had its 20, for a
// refund of 18.00, and line 2 has 20 to come. Import line 2 is alloy, at 2.00 for every 3 units,
// and line 3 came in on the day that the exports left.
fn with_a_claim(scene: fn()) {
  with_bike_maker(acme => {
    _ = imported(acme, "I1", "2027-01-01", "STEEL 30 30, ALLOY 30 20")
    _ = imported(acme, "I2", "2027-02-01", "STEEL 30 30")
    _ = claimed(acme, [exported(acme, "E1", "2027-02-01", "BIKE 10")])
    _ = exported(acme, "E2", "2027-02-01", "BIKE 10")
    scene()
  })
}

// Returns the name of the rule that refuses the statement, or none if it's saved. Any other failure
// fails the test.
fn refusal_of(statement: sql.Statement) -> Text? {
  run_sql(statement) catch error.Error { code: "23R01", reason, .. } {
    return "{reason}".trim_prefix("it broke the rule ")
  }

  none
}

// By default, it takes the rest of import line 1 for export line 2.
data Line {
  import_line: Int = 1,
  export_line: Int = 2,
  material: Text = "STEEL",
  expires_on: Text = "2027-04-11",
  quantity: Int = 10,
  duty: Money = 10,
  refund: Money = 9,
  is_released: Bool = false,
  claim_status: Text = "pending",
}

const alloy = Line { import_line: 2, quantity: 1, duty: 0.67, refund: 0.6 }

fn refusal_of_claim(line: Line) -> Text? {
  refusal_of("""
    with added as (
      insert into claim (trader_id, number, duty, refund, status)
      select {acme_id}, max(number) + 1, {line.duty}, {line.refund}, {line.claim_status} from claim
      returning id)
    insert into claim_line (trader_id, claim_id, export_line_id, material, import_line_id,
      expires_on, quantity, duty, refund, is_released)
    select {acme_id}, id, {line.export_line}, {line.material}, {line.import_line},
      {line.expires_on}::date, {line.quantity}, {line.duty}, {line.refund}, {line.is_released}
    from added
    """)
}

test "the database refuses to claim more than an import or an export has left" {
  with_a_claim(() => {
    expect refusal_of_claim(Line { quantity: 11, duty: 11, refund: 9.9 })
      == "import_covers_standing_claims"
    expect refusal_of_claim(Line { export_line: 1 }) == "export_covers_standing_claims"

    // These shares are whole cents, so overdrawing the duty takes a line that's priced wrongly.
    run_sql("alter table claim_line disable trigger check_new_claim_lines")
    expect refusal_of_claim(Line { duty: 99, refund: 12.01 }) == "import_covers_standing_claims"
    expect refusal_of_claim(Line { duty: 99, refund: 12 }) is none
  })
}

test "the database works out a new line's last day from the time limits" {
  with_a_claim(() => {
    expect refusal_of_claim(Line { import_line: 3, expires_on: "2027-05-12" })
      == "export_is_in_time"
    for day in ["2027-04-10", "2027-04-12"] {
      expect refusal_of_claim(Line { expires_on: day }) == "expiry_follows_time_limit"
    }

    set_limit("STEEL", 30)
    expect refusal_of_claim(Line {}) == "expiry_follows_time_limit"
    expect refusal_of_claim(Line { expires_on: "2027-01-31" }) == "export_is_in_time"

    // A substitute keeps its own time limit.
    permit("STEEL", "ALLOY")
    expect refusal_of_claim(alloy) is none

    set_limit("STEEL", 31)
    expect refusal_of_claim(Line { expires_on: "2027-02-01" }) is none
  })
}

test "the database refuses an import that isn't of the material or a permitted substitute" {
  with_a_claim(() => {
    permit("ALLOY", "STEEL")
    permit("STEEL", "TIN")
    permit("TIN", "ALLOY")
    expect refusal_of_claim(alloy) == "import_supplies_material"

    // A bike has no alloy in it.
    expect refusal_of_claim(Line { ..alloy, material: "ALLOY" }) == "refund_is_duty_less_waste"

    permit("STEEL", "ALLOY")
    expect refusal_of_claim(alloy) is none
  })
}

test "the database refuses a line that's a cent out" {
  with_a_claim(() => {
    permit("STEEL", "ALLOY")
    expect refusal_of_claim(Line { ..alloy, duty: 0.68, refund: 0.61 }) == "duty_is_its_share"
    expect refusal_of_claim(Line { ..alloy, duty: 0.66, refund: 0.59 }) == "duty_is_its_share"
    expect refusal_of_claim(Line { ..alloy, refund: 0.61 }) == "refund_is_duty_less_waste"
    expect refusal_of_claim(Line { ..alloy, refund: 0.59 }) == "refund_is_duty_less_waste"
  })
}

// Two thirds of the import's 200.00 have been refunded as 133.34. Export line 3 is still to come.
fn with_a_third_left(scene: fn(Line)) {
  with_bike_maker(acme => {
    _ = add_product(acme, "CART", "STEEL 1 0")
    _ = imported(acme, "I1", "2027-01-01", "STEEL 300 200")
    _ = claimed(acme, [exported(acme, "E1", "2027-02-01", "CART 100, CART 100")])
    _ = exported(acme, "E2", "2027-02-01", "CART 100")
    scene(Line { export_line: 3, quantity: 100, duty: 66.66, refund: 66.66 })
  })
}

test "the database has a line cut to what's left of its import's duty, and no further" {
  with_a_third_left(cut => {
    expect refusal_of_claim(Line { ..cut, duty: 66.67, refund: 66.67 })
      == "import_covers_standing_claims"
    expect refusal_of_claim(Line { ..cut, duty: 66.65, refund: 66.65 }) == "duty_is_its_share"
    expect refusal_of_claim(Line { ..cut, duty: 66.67 }) == "refund_is_duty_less_waste"
    expect refusal_of_claim(cut) is none
  })
}

test "the database refuses a cut on account of refunds that were rejected or struck" {
  with_a_third_left(cut => {
    undone = if each(true, false) { reject(admin(), 1) } else { withdraw(admin(), "/exports/2") }
    expect undone.status() == 201
    expect refusal_of_claim(cut) == "duty_is_its_share"
  })
}

fn refusal_of_thirds(duties: [Money]) -> Text? {
  refusal_of("""
    with added as (
      insert into claim (trader_id, number, duty, refund) values ({acme_id}, 1, 200, 200) returning id)
    insert into claim_line (trader_id, claim_id, export_line_id, material, import_line_id,
      expires_on, quantity, duty, refund)
    select {acme_id}, id, 1, 'STEEL', 1, '2027-04-11', 100, duty, duty
    from added, unnest({duties}::numeric[]) duty
    """)
}

test "the database refuses a cut that comes before the duty has run out" {
  with_bike_maker(acme => {
    _ = add_product(acme, "CART", "STEEL 1 0")
    _ = imported(acme, "I1", "2027-01-01", "STEEL 300 200")
    _ = exported(acme, "E1", "2027-02-01", "CART 300")
    expect refusal_of_thirds([66.67, 66.66, 66.67]) == "duty_is_its_share"
    expect refusal_of_thirds([66.67, 66.67, 66.66]) is none
  })
}

test "the database refuses a cut that takes nothing off the refund" {
  with_bike_maker(acme => {
    _ = add_product(acme, "CART", "STEEL 1 0")
    _ = imported(acme, "I1", "2027-01-01", "STEEL 2 0.01")
    _ = claimed(acme, [exported(acme, "E1", "2027-02-01", "CART 1")])
    _ = exported(acme, "E2", "2027-02-01", "BIKE 1")
    expect refusal_of_claim(Line { quantity: 1, duty: 0, refund: 0 }) == "duty_is_its_share"
    expect refusal_of_claim(Line { quantity: 1, duty: 0.01, refund: 0 }) is none
  })
}

test "the database refuses to change a line under a claim that isn't struck" {
  with_a_claim(() => {
    expect refusal_of("""
      insert into amendment (trader_id, declaration_id, reason, changed_lines)
      values ({acme_id}, 1, 'test', array[1])
      """)
      is none
    expect refusal_of("update import_line set replaced_by = 1 where id = 1")
      == "import_covers_standing_claims"
    expect refusal_of("update import_line set duty = 17 where id = 1") == "line_is_final"
    expect refusal_of("update export_line set replaced_by = 1 where id = 1")
      == "export_covers_standing_claims"
    expect refusal_of("delete from component") == "export_covers_standing_claims"
    expect refusal_of("update export_line set replaced_by = 1 where id = 2") is none
    expect refusal_of_claim(Line {}) == "export_covers_standing_claims"
  })
}

test "the database refuses to edit or delete a line" {
  with_a_claim(() => {
    expect refusal_of("update import_line set material = 'TIN' where id = 1") == "line_is_final"
    expect refusal_of("update export_line set quantity = 99 where id = 1") == "line_is_final"
    expect refusal_of("update claim_line set expires_on = expires_on + 1") == "line_is_final"
    expect refusal_of("delete from import_line where id = 2") == "line_is_final"
    expect refusal_of("delete from export_line where id = 2") == "line_is_final"
    expect refusal_of("delete from claim_line") == "line_is_final"
  })
}

test "the database refuses a strike by the wrong amendment, or one that is undone" {
  with_bike_maker(acme => {
    import_id = imported(acme, "I1", "2027-01-01", "STEEL 30 30")
    export_id = exported(acme, "E1", "2027-02-01", "BIKE 1, BIKE 1")
    _ = claimed(acme, [export_id])
    rule = "strike_follows_amendment"

    expect amend_export(acme, export_id, "2027-02-01", "BIKE 2, BIKE 1").status() == 201
    expect refusal_of("update claim_line set struck_by = 1 where id = 2") == rule

    expect amend_import(acme, import_id, "2027-01-01", "").status() == 201
    expect refusal_of("update claim_line set struck_by = 2 where id = 1") == rule
    expect refusal_of("update claim_line set struck_by = null where id = 1") == rule
  })
}

test "the database refuses a claim whose totals aren't the sums of its lines" {
  with_a_claim(() => {
    expect refusal_of("update claim set duty = duty + 0.01") == "claim_adds_up"
    expect refusal_of("update claim set refund = refund - 0.01") == "claim_adds_up"
    expect refusal_of("""
      insert into claim (trader_id, number, duty, refund) values ({acme_id}, 2, 0, 0)
      """)
      == "claim_adds_up"
    expect refusal_of("""
      insert into claim_line (trader_id, claim_id, export_line_id, material, import_line_id,
        expires_on, quantity, duty, refund)
      values ({acme_id}, 1, 2, 'STEEL', 1, '2027-04-11', 10, 10, 9)
      """)
      == "claim_adds_up"
  })
}

fn refusal_of_amendment(declaration_id: Int, by: Int, reason: Str = "test") -> Text? {
  refusal_of("""
    insert into amendment (trader_id, declaration_id, amended_by, reason, changed_lines)
    values ({acme_id}, {declaration_id}, {by}, {reason}, array[1])
    """)
}

test "the database lets only an officer or an admin amend for a trader, and only to withdraw" {
  with_bike_maker(acme => {
    _ = (join("bolt", :trader), join("olga", :officer), join("ana", :analyst))
    in_force = imported(acme, "I1", "2027-01-01", "STEEL 1 1")
    withdrawn = imported(acme, "I2", "2027-01-01", "STEEL 1 1")
    expect amend_import(acme, withdrawn, "2027-01-01", "").status() == 201
    rule = "staff_only_withdraw"

    for by in [bolt_id, analyst_id, unknown_id] {
      expect refusal_of_amendment(withdrawn, by) == rule
    }

    for by in [admin_id, officer_id] {
      expect refusal_of_amendment(in_force, by) == rule
      expect refusal_of_amendment(withdrawn, by, reason: "") == rule
      expect refusal_of_amendment(withdrawn, by) is none
    }

    expect refusal_of_amendment(in_force, acme_id) is none
    expect refusal_of("update amendment set amended_by = null") == "amendment_is_final"
    expect refusal_of("update amendment set reason = 'other'") == "amendment_is_final"
  })
}

fn refusal_of_import_line(declaration_id: Int, date: Str) -> Text? {
  refusal_of("""
    insert into import_line (trader_id, declaration_id, line, imported_on, material, quantity, duty)
    values ({acme_id}, {declaration_id}, 9, {date}::date, 'TIN', 1, 1)
    """)
}

fn refusal_of_export_line(declaration_id: Int, date: Str) -> Text? {
  refusal_of("""
    insert into export_line (trader_id, declaration_id, line, exported_on, product, quantity)
    values ({acme_id}, {declaration_id}, 9, {date}::date, 'BIKE', 1)
    """)
}

test "the database refuses a line that doesn't go with its declaration" {
  with_a_claim(() => {
    (rule, import_id, export_id) = ("lines_follow_their_declaration", 2, 4)
    for id in [import_id, export_id] {
      expect refusal_of("update declaration set date = date + 1 where id = {id}") == rule
      expect refusal_of("update declaration set is_withdrawn = true where id = {id}") == rule
    }

    expect refusal_of_import_line(import_id, "2027-01-31") == rule
    expect refusal_of_import_line(export_id, "2027-02-01") == rule
    expect refusal_of_import_line(import_id, "2027-02-01") is none
    expect refusal_of_export_line(export_id, "2027-02-02") == rule
    expect refusal_of_export_line(import_id, "2027-02-01") == rule
    expect refusal_of_export_line(export_id, "2027-02-01") is none
  })
}

// Acme was paid 180.00 on claim 1, which amendment 1 then struck. Claim 2 is pending. It refunds
// 252.00, after amendment 2 struck 18.00.
fn with_a_debt(scene: fn(People)) {
  with_people(people => {
    overpay(people.acme, "A1")
    (export_id, _) = claim_for(people.acme, "A2", "BIKE 100, BIKE 40, BIKE 10")
    expect amend_export(people.acme, export_id, "2026-06-01", "BIKE 100, BIKE 40").status() == 201
    scene(people)
  })
}

// By default, it's the right approval of claim 2.
data Approval { by: Int = officer_id, after: Int? = 2, set_off: Money = 180, paid: Money = 72 }

fn refusal_of_approval(approval: Approval) -> Text? {
  refusal_of("""
    update claim set status = 'approved', decided_by = {approval.by}, decided_at = now(),
      approved_after = {approval.after}, set_off = {approval.set_off}, paid = {approval.paid}
    where id = 2
    """)
}

test "the database refuses an approval that's a cent out, or isn't an officer's" {
  with_a_debt(_ => {
    for by in [acme_id, analyst_id, unknown_id] {
      expect refusal_of_approval(Approval { by }) == "officer_decides"
    }

    expect refusal_of_approval(Approval { after: 1 }) == "approval_follows_amendments"
    expect refusal_of_approval(Approval { after: none }) == "approval_follows_amendments"
    expect refusal_of_approval(Approval { paid: 72.01 }) == "approval_is_its_refund"
    expect refusal_of_approval(Approval { paid: 71.99 }) == "approval_is_its_refund"
    expect refusal_of_approval(Approval { set_off: 180.01, paid: 71.99 }) == "debt_is_not_negative"
    expect refusal_of_approval(Approval { set_off: 179.99, paid: 72.01 }) == "debt_is_settled_first"
    expect refusal_of_approval(Approval {}) is none
  })
}

test "the database refuses to change a decision, or to pay a claim that isn't approved" {
  with_a_debt(people => {
    expect refusal_of("update claim set paid = 1 where id = 2") == "only_approved_is_paid"
    expect refusal_of("update claim set set_off = -1, paid = 1 where id = 2")
      == "only_approved_is_paid"
    expect refusal_of("update claim set status = 'pending', paid = 0 where id = 1")
      == "decision_is_final"

    expect reject(people.officer, 2).status() == 201
    expect refusal_of_approval(Approval {}) == "decision_is_final"
    expect refusal_of("update claim set rejection_reason = 'Other' where id = 2")
      == "decision_is_final"
  })
}

test "the database refuses a new claim that's already decided" {
  with_a_claim(() => {
    expect refusal_of_claim(Line { claim_status: "approved" }) == "claim_starts_pending"
  })
}

fn refusal_of_rejection(reason: Str, releases: Bool) -> Text? {
  refusal_of("""
    with rejected as (
      update claim
      set status = 'rejected', decided_by = {admin_id}, decided_at = now(),
        rejection_reason = {reason})
    update claim_line set is_released = true where {releases}
    """)
}

test "the database releases a claim's lines if it's rejected, and only then" {
  with_a_claim(() => {
    rule = "rejection_releases_lines"
    expect refusal_of("update claim_line set is_released = true") == rule
    expect refusal_of_claim(Line { is_released: true }) == rule
    expect refusal_of_rejection("Unproven", releases: false) == rule
    expect refusal_of_rejection("", releases: true) == "rejection_has_reason"
    expect refusal_of_rejection("Unproven", releases: true) is none
    expect refusal_of("update claim_line set is_released = false") == rule

    // Its units can be claimed again, but only once.
    again = Line { export_line: 1, quantity: 20, duty: 20, refund: 18 }
    expect refusal_of_claim(again) is none
    expect refusal_of_claim(Line { ..again, export_line: 2 }) == "import_covers_standing_claims"
    expect refusal_of_claim(Line { export_line: 1 }) == "export_covers_standing_claims"

    expect withdraw(admin(), "/imports/1").status() == 201
    expect refusal_of("update claim_line set struck_by = 1 where id = 1")
      == "strike_follows_amendment"
  })
}

fn refusal_of_repayment(trader_id: Int, amount: Money, by: Int = officer_id) -> Text? {
  refusal_of("""
    insert into repayment (trader_id, amount, reference, recorded_by)
    values ({trader_id}, {amount}, 'test', {by})
    """)
}

test "the database refuses a repayment of more than is owed, and any change to one" {
  with_a_debt(people => {
    for by in [acme_id, analyst_id, unknown_id] {
      expect refusal_of_repayment(acme_id, 1, by) == "officer_records_repayment"
    }

    expect refusal_of_repayment(bolt_id, 0.01) == "debt_is_not_negative"
    expect refusal_of_repayment(acme_id, 180.01) == "debt_is_not_negative"
    expect refusal_of_repayment(acme_id, 100) is none
    expect refusal_of_repayment(acme_id, 80.01) == "debt_is_not_negative"
    expect approve(people.officer, 2, "252").json_at("set_off") == "80.00"
    expect refusal_of_repayment(acme_id, 0.01) == "debt_is_not_negative"

    expect refusal_of("update repayment set reference = 'other'") == "repayment_is_final"
    expect refusal_of("delete from repayment") == "repayment_is_kept"
  })
}

test "the database stores no token for the first admin" {
  with_bike_maker(_ => {
    expect refusal_of("update account set token_hash = 'new' where id = {acme_id}") is none
    expect run_sql(
      "update account set token_hash = 'other' where id = {admin_id}"
    ) fails error.Error { code: "23514", .. }
  })
}

// Each line of a claim looks up its import line and its export line in this way, for its foreign
// keys. Postgres goes by its statistics, which lag behind a trader who has just sent many lines.
test "a line is found at once, even if the statistics say that each trader has only one" {
  with_bike_maker(acme => {
    _ = imported(acme, "I1", "2027-01-01", "STEEL 1 1")
    _ = exported(acme, "E1", "2027-02-01", "BIKE 1")
    run_sql("analyze import_line, export_line")

    _ = imported(acme, "I2", "2027-01-01", "STEEL 1 1,".repeat(1000))
    _ = exported(acme, "E2", "2027-02-01", "BIKE 1,".repeat(1000))
    expect (
      entries_read_by("select line from import_line where trader_id = {acme_id} and id = 500"),
      entries_read_by("select line from export_line where trader_id = {acme_id} and id = 500"),
    ) == (1, 1)
  })
}
