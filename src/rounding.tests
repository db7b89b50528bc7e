// How a claim's lines are rounded, and cut if they would refund more than their import line paid.
import keys
import tasks
import server/scenarios { Reply, TestClient }
import ./scenes {
  add_product, admin, amend_export, approve, columns, exported, fields, imported, join, reject,
  send_claim, set_limit, test_keys, with_server,
}

with scenarios
with Keys, keys.KeyChecks = test_keys()

const amounts: [Str] = ["duty", "waste_deduction", "refund"]

// Starts the server with a trader who makes one product, and has one import.
fn with_maker(product: Str, materials: Str, import_lines: Str, scene: fn(TestClient)) {
  with_server(() => {
    set_limit("general", 1095)
    trader = join("acme", :trader)
    _ = add_product(trader, product, materials)
    _ = imported(trader, "I1", "2026-01-10", import_lines)
    scene(trader)
  })
}

fn export_and_claim(trader: TestClient, number: Str, lines: Str) -> Reply {
  send_claim(trader, [exported(trader, number, "2026-06-01", lines)])
}

fn lines_of(prepared: Reply, names: [Str]) -> List<Text> {
  columns(admin().get("/claims/{prepared.int_at("id")}/lines"), names)
}

// ## Refunds never exceed the duty paid

test "three thirds refund no more than was paid" {
  with_maker("BIKE", "STEEL 1 0", "STEEL 300 200", trader => {
    prepared = export_and_claim(trader, "E1", "BIKE 100, BIKE 100, BIKE 100")
    expect lines_of(prepared, amounts)
      == ["66.67 0.00 66.67", "66.67 0.00 66.67", "66.66 0.00 66.66"]
    expect fields(prepared, amounts) == "200.00 0.00 200.00"
  })
}

test "three thirds that are claimed at once refund no more than was paid" {
  with_maker("BIKE", "STEEL 1 0", "STEEL 300 200", trader => {
    ids = ["E1", "E2", "E3"].map(number => exported(trader, number, "2026-06-01", "BIKE 100"))
    _ = tasks.map_index(3, at => send_claim(trader, [ids[at]]))
    expect columns(trader.get("/claims"), ["number", "refund"]) == ["1 66.67", "2 66.67", "3 66.66"]
  })
}

test "a refund that's rejected or struck can be had again, and a line that was cut stays so" {
  with_maker("BIKE", "STEEL 1 0", "STEEL 300 200", trader => {
    ids = ["E1", "E2", "E3"].map(number => exported(trader, number, "2026-06-01", "BIKE 100"))
    for id in ids { _ = send_claim(trader, [id]) }
    expect reject(admin(), 1).status() == 201
    expect approve(admin(), 2, "66.67").status() == 201
    expect amend_export(trader, ids[1], "2026-06-01", "").status() == 201

    expect send_claim(trader, [ids[0]]).json_at("refund") == "66.67"
    expect export_and_claim(trader, "E4", "BIKE 100").json_at("refund") == "66.67"
    expect approve(admin(), 3, "66.66").status() == 201
  })
}

test "an import line whose duty has run out still gives its units first" {
  with_maker("COIL", "WIRE 1 0", "WIRE 6 0.03, WIRE 6 6", trader => {
    first = export_and_claim(trader, "E1", "COIL 1,".repeat(4))
    expect lines_of(first, ["import_line", "duty"]) == ["1 0.01", "1 0.01", "1 0.01", "1 0.00"]
    second = export_and_claim(trader, "E2", "COIL 3")
    expect lines_of(second, ["import_line", "quantity", "duty"])
      == ["1 2.000000 0.00", "2 1.000000 1.00"]
  })
}

test "a line isn't cut if salable waste leaves room for its refund" {
  with_maker("BIKE", "STEEL 1 0.1", "STEEL 300 200", trader => {
    expect fields(export_and_claim(trader, "E1", "BIKE 100, BIKE 100"), amounts)
      == "133.34 13.34 120.00"
    expect fields(export_and_claim(trader, "E2", "BIKE 100"), amounts) == "66.67 6.67 60.00"
  })
}

test "a line with salable waste is cut only as far as its refund has to be" {
  with_maker("COIL", "WIRE 1 0", "WIRE 20 0.10", trader => {
    _ = add_product(trader, "MESH", "WIRE 1 0.5")
    expect export_and_claim(trader, "E1", "COIL 1,".repeat(9)).json_at("refund") == "0.09"

    // Its share is 0.05, which would refund 0.02.
    expect fields(export_and_claim(trader, "E2", "MESH 10"), amounts) == "0.03 0.02 0.01"
  })
}
