// How a claim's lines are rounded, and cut if they would refund more than their import line paid.
import keys
import sql
import tasks
import server/scenarios { Reply, TestClient }
import ./database
import ./scenes {
  acme_id, add_product, admin, amend_export, amend_import, approve, bolt_id, columns, exported,
  fields, imported, join, refusal, reject, send_claim, set_limit, sign_in, test_keys,
  with_bike_maker, with_old_database, with_server,
}

with scenarios
with Keys, keys.KeyChecks = test_keys()

const amounts: [Str] = ["duty", "waste_deduction", "refund"]

// Starts the server with a trader who makes one product, and has one import.
fn with_maker(product: Str, materials: Str, import_lines: Str, scene: fn(TestClient)) {
  with_server(() => {
    set_limit("general", 1095)
    trader = join("acme", :trader)
    _ = add_product(trader, product, materials)
    _ = imported(trader, "I1", "2026-01-10", import_lines)
    scene(trader)
  })
}

fn export_and_claim(trader: TestClient, number: Str, lines: Str) -> Reply {
  send_claim(trader, [exported(trader, number, "2026-06-01", lines)])
}

fn lines_of(prepared: Reply, names: [Str]) -> List<Text> {
  columns(admin().get("/claims/{prepared.int_at("id")}/lines"), names)
}

// ## To the nearest cent

test "a third of 200.00 is 66.67, which is what's approved and later owed" {
  with_maker("BIKE", "STEEL 1 0", "STEEL 300 200.00", trader => {
    export_id = exported(trader, "E1", "2026-06-01", "BIKE 100")
    expect lines_of(send_claim(trader, [export_id]), [
      "quantity", "duty", "waste_deduction", "refund",
    ]) == ["100.000000 66.67 0.00 66.67"]
    expect columns(trader.get("/reports/expiring?within_days=36500"), ["unclaimed"])
      == ["200.000000"]

    expect refusal(approve(admin(), 1, "66.66")) == "409 refund_changed"
    expect approve(admin(), 1, "66.67").json_at("paid") == "66.67"
    expect amend_import(trader, 1, "2026-01-10", "STEEL 300 50.00").status() == 201
    expect columns(trader.get("/reports/balances"), ["owed"]) == ["66.67"]

    expect send_claim(trader, [export_id]).json_at("refund") == "16.67"
    expect fields(approve(admin(), 2, "16.67"), ["set_off", "paid"]) == "16.67 0.00"
    expect columns(trader.get("/reports/balances"), ["owed"]) == ["50.00"]
  })
}

test "a third of 100.00 is still 33.33" {
  with_maker("BELL", "BRASS 1 0", "BRASS 300 100.00", trader => {
    expect fields(export_and_claim(trader, "E1", "BELL 100"), amounts) == "33.33 0.00 33.33"
  })
}

test "exactly half a cent goes up" {
  with_maker("COIL", "WIRE 1 0", "WIRE 1000 5.00", trader => {
    prepared = export_and_claim(trader, "E1", "COIL 1, COIL 5, COIL 0.999999")
    expect lines_of(prepared, ["duty"]) == ["0.01", "0.03", "0.00"]
    expect prepared.json_at("refund") == "0.04"
  })
}

test "a refund is its rounded duty less the waste's, rounded down" {
  with_maker("FRAME", "TUBE 2.5 0.25", "TUBE 900 800.00", trader => {
    prepared = export_and_claim(trader, "E1", "FRAME 30, FRAME 20")
    expect lines_of(prepared, amounts) == ["66.67 6.67 60.00", "44.44 4.45 39.99"]
    expect fields(prepared, amounts) == "111.11 11.12 99.99"
  })
}

test "each import line's share is rounded by itself" {
  with_maker("PAIL", "ZINC 1 0", "ZINC 10 10.01, ZINC 30 20.00", trader => {
    prepared = export_and_claim(trader, "E1", "PAIL 20")
    expect lines_of(prepared, ["import_line", "quantity", "duty"])
      == ["1 10.000000 10.01", "2 10.000000 6.67"]
    expect prepared.json_at("refund") == "16.68"
  })
}

// ## Many small lines

test "each line is rounded by itself, so many small ones can lose all of their duty, or gain" {
  with_bike_maker(acme => {
    _ = add_product(acme, "KIT", "SCREW 1 0")
    _ = imported(acme, "I1", "2027-01-01", "SCREW 2000 8, SCREW 100000 700")
    apart = exported(acme, "APART", "2027-02-01", "KIT 1,".repeat(1000))
    expect send_claim(acme, [apart]).json_at("refund") == "0.00"
    expect send_claim(acme, [apart]).text_at("code") == "nothing_to_claim"

    together = exported(acme, "TOGETHER", "2027-02-01", "KIT 1000")
    expect send_claim(acme, [together]).json_at("refund") == "4.00"

    // The second line of the import paid 7.00 on as many.
    dearer = exported(acme, "DEARER", "2027-02-01", "KIT 1,".repeat(1000))
    expect send_claim(acme, [dearer]).json_at("refund") == "10.00"
  })
}

test "small lines can get back some of the waste deduction, or lose all of their refund" {
  with_bike_maker(acme => {
    (waste, duty, refund) = each(("0.5", "15", "10.00"), ("0.01", "10", "0.00"))
    _ = add_product(acme, "KIT", "SCREW 1 {waste}")
    _ = imported(acme, "I1", "2027-01-01", "SCREW 1000 {duty}")
    id = exported(acme, "E1", "2027-02-01", "KIT 1,".repeat(1000))
    expect send_claim(acme, [id]).json_at("refund") == refund
  })
}

// ## Claims that were rounded down

// Traders 2 and 3 have each claimed 66.66 for 100 of their 300 STEEL. Their exports are 3 and 4.
const old_rows: [Sql] = [
  """
    do $$ begin
    insert into account (name, role) values ('acme', 'trader'), ('bolt', 'trader');
    insert into time_limit values ('general', 1095);
    insert into product (trader_id, code) values (2, 'BIKE'), (3, 'BIKE');
    insert into component select trader_id, id, 'STEEL', 1, 0 from product;
    insert into declaration (trader_id, kind, number, date)
    values (2, 'import', 'A', '2026-01-10'), (3, 'import', 'B', '2026-01-10'),
      (2, 'export', 'A', '2026-06-01'), (3, 'export', 'B', '2026-06-01');
    insert into import_line (trader_id, declaration_id, line, imported_on, material, quantity, duty)
    select trader_id, id, 1, date, 'STEEL', 300, 200 from declaration where id <= 2 order by id;
    insert into export_line (trader_id, declaration_id, line, exported_on, product, quantity)
    select trader_id, id, 1, date, 'BIKE', 100 from declaration where id > 2 order by id;
    insert into claim (trader_id, number, duty, refund) values (2, 1, 66.66, 66.66), (3, 1, 66.66, 66.66);
    insert into claim_line (trader_id, claim_id, export_line_id, material, import_line_id,
      expires_on, quantity, duty, refund)
    select trader_id, id, id, 'STEEL', id, '2029-01-09', 100, 66.66, 66.66 from claim;
    end $$
    """,
]

fn with_old_claims(scene: fn(TestClient, TestClient)) {
  with_old_database(before: database.round_duty_to_nearest, old_rows, () => {
    scene(sign_in("acme", acme_id), sign_in("bolt", bolt_id))
  })
}

test "a stored claim keeps its amounts, and the next on its import is rounded to the nearest cent" {
  with_old_claims((acme, bolt) => {
    for id in [1, 2] {
      stored = admin().get("/claims/{id}")
      expect fields(stored, amounts) == "66.66 0.00 66.66"
      expect lines_of(stored, amounts) == ["66.66 0.00 66.66"]
    }

    expect approve(admin(), 1, "66.66").json_at("paid") == "66.66"
    expect export_and_claim(acme, "E2", "BIKE 100").json_at("refund") == "66.67"
    expect reject(admin(), 2).json_at("rejected_refund") == "66.66"
    expect send_claim(bolt, [4]).json_at("refund") == "66.67"

    // The cent that the stored claim went without leaves room for the last third.
    expect export_and_claim(acme, "E3", "BIKE 100").json_at("refund") == "66.67"
  })
}

test "a stored claim is struck for what it was paid" {
  with_old_claims((acme, _) => {
    expect approve(admin(), 1, "66.66").status() == 201
    expect amend_import(acme, 1, "2026-01-10", "").status() == 201
    expect fields(acme.get("/claims/1"), ["struck_refund", "refund"]) == "66.66 0.00"
    expect columns(acme.get("/reports/balances"), ["owed"]) == ["66.66"]
  })
}

// ## Refunds never exceed the duty paid

test "three thirds refund no more than was paid" {
  with_maker("BIKE", "STEEL 1 0", "STEEL 300 200", trader => {
    prepared = export_and_claim(trader, "E1", "BIKE 100, BIKE 100, BIKE 100")
    expect lines_of(prepared, amounts)
      == ["66.67 0.00 66.67", "66.67 0.00 66.67", "66.66 0.00 66.66"]
    expect fields(prepared, amounts) == "200.00 0.00 200.00"
  })
}

test "three thirds that are claimed at once refund no more than was paid" {
  with_maker("BIKE", "STEEL 1 0", "STEEL 300 200", trader => {
    ids = ["E1", "E2", "E3"].map(number => exported(trader, number, "2026-06-01", "BIKE 100"))
    _ = tasks.map_index(3, at => send_claim(trader, [ids[at]]))
    expect columns(trader.get("/claims"), ["number", "refund"]) == ["1 66.67", "2 66.67", "3 66.66"]
  })
}

test "a refund that's rejected or struck can be had again, and a line that was cut stays so" {
  with_maker("BIKE", "STEEL 1 0", "STEEL 300 200", trader => {
    ids = ["E1", "E2", "E3"].map(number => exported(trader, number, "2026-06-01", "BIKE 100"))
    for id in ids { _ = send_claim(trader, [id]) }
    expect reject(admin(), 1).status() == 201
    expect approve(admin(), 2, "66.67").status() == 201
    expect amend_export(trader, ids[1], "2026-06-01", "").status() == 201

    expect send_claim(trader, [ids[0]]).json_at("refund") == "66.67"
    expect export_and_claim(trader, "E4", "BIKE 100").json_at("refund") == "66.67"
    expect approve(admin(), 3, "66.66").status() == 201
  })
}

test "an import line whose duty has run out still gives its units first" {
  with_maker("COIL", "WIRE 1 0", "WIRE 6 0.03, WIRE 6 6", trader => {
    first = export_and_claim(trader, "E1", "COIL 1,".repeat(4))
    expect lines_of(first, ["import_line", "duty"]) == ["1 0.01", "1 0.01", "1 0.01", "1 0.00"]
    second = export_and_claim(trader, "E2", "COIL 3")
    expect lines_of(second, ["import_line", "quantity", "duty"])
      == ["1 2.000000 0.00", "2 1.000000 1.00"]
  })
}

test "a line isn't cut if salable waste leaves room for its refund" {
  with_maker("BIKE", "STEEL 1 0.1", "STEEL 300 200", trader => {
    expect fields(export_and_claim(trader, "E1", "BIKE 100, BIKE 100"), amounts)
      == "133.34 13.34 120.00"
    expect fields(export_and_claim(trader, "E2", "BIKE 100"), amounts) == "66.67 6.67 60.00"
  })
}

test "a line with salable waste is cut only as far as its refund has to be" {
  with_maker("COIL", "WIRE 1 0", "WIRE 20 0.10", trader => {
    _ = add_product(trader, "MESH", "WIRE 1 0.5")
    expect export_and_claim(trader, "E1", "COIL 1,".repeat(9)).json_at("refund") == "0.09"

    // Its share is 0.05, which would refund 0.02.
    expect fields(export_and_claim(trader, "E2", "MESH 10"), amounts) == "0.03 0.02 0.01"
  })
}
