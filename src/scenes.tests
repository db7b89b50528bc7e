// Helpers for the tests that run the real server beside an empty database, on a simulated network
// and clock. The clock starts on 2027-03-01.
import json
import keys { FakeKeys }
import sql
import tasks
import server/db { Schema }
import server/scenarios { Reply, TestClient, as_user }
import server/test_db
import ./access { Role }
import ./database
import ./main

const admin_token: Str = "the admin's token for tests"

// The test database accepts any client, so its password is empty.
pub fn test_keys() -> FakeKeys {
  FakeKeys.with_keys([("DATABASE_URL", "".bytes), ("ADMIN_TOKEN", admin_token.bytes)])
}

pub fn with_server(scene: fn()) { test_db.run(main.main, database.Migrations.steps, scene) }

// Starts the server with this many connections to the database.
pub fn with_pool(connections: Int, scene: fn()) {
  test_db.run(main.main, database.Migrations.steps, settings: ["SQL_POOL={connections}"], scene)
}

// Plays the scene with the usual connections, and again with just one.
pub fn with_any_pool(scene: fn()) { with_pool(each(16, 1), scene) }

// Starts the server on an older build's database, which has these rows and has yet to run the step
// `before`, or any after it.
pub fn with_old_database(before: db.Step, rows: [Sql], scene: fn()) {
  steps = database.Migrations.steps
  at = steps.find_where(step => step.statement() == before.statement()) else panic("it's listed")
  test_db.run(main.main, steps[..at], inserts: rows, scene)
}

pub fn with_token(name: Str, token: Str) -> TestClient {
  as_user(name).with_header("authorization", "Bearer {token}")
}

pub fn admin() -> TestClient { with_token("admin", admin_token) }

// Adds an account, and returns a client who is signed in to it.
pub fn join(name: Str, role: Role) -> TestClient {
  body = json.object().text("name", name).text("role", role.name).finish()
  sign_in(name, admin().post("/accounts", body).int_at("id"))
}

pub fn sign_in(name: Str, id: Int) -> TestClient {
  with_token(name, admin().post("/accounts/{id}/token", "").text_at("token"))
}

// The account that `client` joined as.
pub fn id_of(client: TestClient) -> Int {
  accounts = admin().get("/accounts")
  at = columns(accounts, ["name"]).find(client.name) else panic("it has joined")
  accounts.int_at("items.{at}.id")
}

// Has the admin issue another token for the client's account, which ends the one that it has.
pub fn end_token(client: TestClient) { _ = sign_in("rightful holder", id_of(client)) }

// Accounts are numbered as they join. Most scenes have these, or the first few of them.
pub const admin_id = 1
pub const acme_id = 2
pub const bolt_id = 3
pub const officer_id = 4
pub const analyst_id = 5
pub const unknown_id = 99

// A declaration's lines are written as "STEEL 100 50.00, TIN 5 1.25", and are numbered from 1. Each
// has a material, its quantity and its duty. To give one another number, write "30: TIN 5 1.25".
pub fn import_lines(lines: Str) -> Text {
  numbered(
    lines,
    words => `"material":"` + words[0] + `","quantity":` + words[1] + `,"duty":` + words[2],
  )
}

fn numbered(lines: Str, fields: fn([Str]) -> Text) -> Text {
  var items = List<Text>()
  for line in lines.split(',') {
    if line.is_blank() { continue }
    (number, words) = match line.cut(':') {
      (given, some(rest)) => (copy given.trim(), rest.words().list())
      (_, none) => ("{items.size + 1}", line.words().list())
    }

    items.push("\{\"line\":{number},{fields(words)}}")
  }

  "[{items.join(",")}]"
}

pub fn declaration(number: Str, date: Str, lines: Str) -> Text {
  "\{\"number\":\"{number}\",\"date\":\"{date}\",\"lines\":{lines}}"
}

pub fn send_import(trader: TestClient, number: Str, date: Str, lines: Str) -> Reply {
  trader.post("/imports", declaration(number, date, import_lines(lines)))
}

// These have a product and its quantity, as in "BIKE 10, CAN 5".
pub fn export_lines(lines: Str) -> Text {
  numbered(lines, words => `"product":"` + words[0] + `","quantity":` + words[1])
}

pub fn send_export(trader: TestClient, number: Str, date: Str, lines: Str) -> Reply {
  trader.post("/exports", declaration(number, date, export_lines(lines)))
}

// A product's materials each have an amount and its salable waste, as in "STEEL 2.5 0.25, TIN 1 0".
fn materials(list: Str) -> Text {
  items = list.split(',').map(item => {
    words = item.words().list()
    "\{\"material\":\"{words[0]}\",\"amount\":{words[1]},\"salable_waste\":{words[2]}}"
  })

  "[{items.join(",")}]"
}

pub fn send_product(trader: TestClient, code: Str, list: Str) -> Reply {
  trader.post("/products", "\{\"code\":\"{code}\",\"materials\":{materials(list)}}")
}

pub fn add_product(trader: TestClient, code: Str, list: Str) -> Int {
  send_product(trader, code, list).int_at("id")
}

pub fn send_correction(trader: TestClient, id: Int, list: Str) -> Reply {
  trader.put("/products/{id}", "\{\"materials\":{materials(list)}}")
}

pub fn set_limit(applies_to: Str, days: Int) {
  expect admin().put("/time-limits/{applies_to}", json.object().int("days", days).finish()).status()
    == 204
}

// Lets `substitute` stand in for `material`.
pub fn permit(material: Str, substitute: Str) {
  expect admin().put("/substitutes/{material}/{substitute}", "").status() == 204
}

pub fn forbid(material: Str, substitute: Str) {
  expect admin().delete("/substitutes/{material}/{substitute}").status() == 204
}

pub fn send_claim(trader: TestClient, exports: [Int]) -> Reply {
  trader.post("/claims", json.object().put("exports", exports).finish())
}

// Starts the server with a general limit of 100 days, and a trader whose bikes take 2 units of
// steel each, a tenth of which ends as salable waste.
pub fn with_bike_maker(scene: fn(TestClient)) {
  with_server(() => {
    set_limit("general", 100)
    acme = join("acme", :trader)
    _ = add_product(acme, "BIKE", "STEEL 2 0.2")
    scene(acme)
  })
}

// These two return the new declaration's id.
pub fn imported(trader: TestClient, number: Str, date: Str, lines: Str) -> Int {
  send_import(trader, number, date, lines).int_at("id")
}

pub fn exported(trader: TestClient, number: Str, date: Str, lines: Str) -> Int {
  send_export(trader, number, date, lines).int_at("id")
}

// Some fields of each item on a list's page, with spaces between them.
pub fn columns(page: Reply, fields: [Str]) -> List<Text> {
  List.filled_by(page.int_at("items.size"), at => {
    fields.map(field => page.json_at("items.{at}.{field}").replace("\"", "")).join(" ")
  })
}

// Prepares a claim, and returns the export, the import and the quantity on each of its lines.
pub fn claimed(trader: TestClient, exports: [Int]) -> List<Text> {
  id = send_claim(trader, exports).int_at("id")
  columns(trader.get("/claims/{id}/lines"), ["export_number", "import_number", "quantity"])
    .map(line => line.replace(".000000", ""))
}

pub fn amendment(date: Str, lines: Str) -> Text {
  "\{\"reason\":\"Recounted\",\"date\":\"{date}\",\"lines\":{lines}}"
}

pub fn amend_import(trader: TestClient, id: Int, date: Str, lines: Str) -> Reply {
  trader.post("/imports/{id}/amendments", amendment(date, import_lines(lines)))
}

pub fn amend_export(trader: TestClient, id: Int, date: Str, lines: Str) -> Reply {
  trader.post("/exports/{id}/amendments", amendment(date, export_lines(lines)))
}

// `path` is the declaration's, as in "/imports/1".
pub fn withdraw(officer: TestClient, path: Str, reason: Str = "Not theirs") -> Reply {
  officer.post("{path}/withdrawal", json.object().text("reason", reason).finish())
}

pub fn approve(officer: TestClient, claim_id: Int, refund: Str) -> Reply {
  officer.post("/claims/{claim_id}/approval", "\{\"refund\":{refund}}")
}

pub fn reject(officer: TestClient, claim_id: Int, reason: Str = "Unproven") -> Reply {
  officer.post("/claims/{claim_id}/rejection", json.object().text("reason", reason).finish())
}

pub fn repay(officer: TestClient, trader_id: Int, amount: Str, reference: Str = "Cheque") -> Reply {
  officer.post(
    "/repayments",
    "\{\"trader_id\":{trader_id},\"amount\":{amount},\"reference\":{json.quote(reference)}}",
  )
}

pub data People { acme: TestClient, bolt: TestClient, officer: TestClient, analyst: TestClient }

pub fn with_people(scene: fn(People)) {
  with_server(() => {
    set_limit("general", 1095)
    (acme, bolt) = (join("acme", :trader), join("bolt", :trader))
    for trader in [acme, bolt] { _ = add_product(trader, "BIKE", "STEEL 2.5 0.25") }
    scene(People { acme, bolt, officer: join("olga", :officer), analyst: join("ana", :analyst) })
  })
}

pub fn fields(reply: Reply, names: [Str]) -> Text {
  names.map(name => reply.json_at(name)).join(" ")
}

// The status and the code of a request that was refused, as in "409 withdrawn".
pub fn refusal(reply: Reply) -> Text { "{reply.status()} {reply.text_at("code")}" }

// Sends `first` at 20 ms, and `second` at `delay`.
pub fn race(
  delay: Int,
  first: concurrent fn() -> Reply,
  second: concurrent fn() -> Reply,
) -> (Reply, Reply) {
  tasks.all(
    () => {
      _ = tasks.sleep(20ms)
      first()
    },
    () => {
      _ = tasks.sleep(Duration.from_ms(delay))
      second()
    },
  )
}

// Claims for a new export of these bikes, on steel of their own that refunds 1.80 a bike. Returns
// the export's id and the claim's.
pub fn claim_for(trader: TestClient, number: Str, bikes: Str) -> (Int, Int) {
  _ = imported(trader, number, "2026-01-10", "STEEL 1000 800")
  export_id = exported(trader, number, "2026-06-01", bikes)
  (export_id, send_claim(trader, [export_id]).int_at("id"))
}

// Each balance that `reader` sees, as pending / approved / paid / repaid / owed.
pub fn balances_seen(reader: TestClient, query: Str = "") -> List<Text> {
  columns(reader.get("/reports/balances{query}"), ["pending", "approved", "paid", "repaid", "owed"])
    .map(balance => balance.replace(" ", " / "))
}

// Has the trader paid 180.00 for an export that's then withdrawn.
pub fn overpay(trader: TestClient, number: Str) {
  (export_id, claim_id) = claim_for(trader, number, "BIKE 100")
  expect approve(admin(), claim_id, "180").json_at("paid") == "180.00"
  expect amend_export(trader, export_id, "2026-06-01", "").status() == 201
}
