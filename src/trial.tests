// Runs generated steps on the server and on the plain model, and compares what they show.
import keys
import server/scenarios { Reply, TestClient, kill, start }
import ./model { Component, Declaration, Kind, Line, Match, Model, Status, Trader }
import ./scenes {
  acme_id, add_product, admin, approve, balances_seen, bolt_id, columns, declaration, join,
  officer_id, reject, repay, send_claim, send_correction, set_limit, test_keys, with_server,
  withdraw,
}

with scenarios
with Keys, keys.KeyChecks = test_keys()

// ## The steps
// They choose among few values, so that they often meet.

type Material = alloy | steel | tin
type Product = axle | bike | cart
type Day = Int where 1 <= it <= 9
type Days = Int where 1 <= it <= 12
type Pick = Int where 0 <= it <= 5
type Cents = Int where 0 <= it <= 99_999
type LineNumber = Int where 1 <= it <= 4
type Sevenths = Int where 0 <= it <= 6

table Amount | millionths: Int {
  one        | 1_000_000
  seven      | 7_000_000
  a_third    | 333_333
  two_and_up | 2_500_001
  twenty     | 20_000_000
  a_speck    | 1
}

// An import's line takes the material and the cents, and an export's the product.
data Goods { material: Material, cents: Cents, product: Product, amount: Amount }
data Part { material: Material, amount: Amount, wasted: Sevenths }

type Lines = List<(LineNumber, Goods)> where 1 <= it.size <= 4
type Parts = List<Part> where 1 <= it.size <= 3

type Edit =
  | set_line(LineNumber, Goods)
  | drop_line(Pick)
  | redate(Day)
  | restate(Day, Lines)
  | reorder
  | withdraw

// How much of their debt a trader repays.
type Share = a_cent | half | all | a_cent_more

type Step =
  | submit(Kind, Day, Lines)
  | amend(Kind, Pick, Edit)
  | officer_withdraws(Kind, Pick)
  | correct(Product, Parts)
  | claim_one(Pick)
  | claim_all
  | approve(Pick)
  | approve_as_prepared(Pick)
  | reject(Pick)
  | repay(Share)
  | limit(Material?, Days)
  | remove_limit(Material)
  | toggle_substitute(Material, Material)
  | crash

// Each step has a trader, though the admin changes the program and the officer withdraws,
// decides and records repayments.
type Steps = List<(Trader, Step)> where it.size <= 24

fn line_of(kind: Kind, number: Int, goods: Goods) -> Line {
  (name, cents) = match kind {
    :imports => (goods.material.name, Int(goods.cents))
    :exports => (goods.product.name, 0)
  }

  Line { number, code: name.upper_ascii(), millionths: goods.amount.millionths, cents }
}

// If a line's number or a part's material is repeated, the last one counts.
fn declared(trader: Trader, kind: Kind, day: Day, lines: Lines) -> Declaration {
  by_number = Map.of(lines, ((number, goods)) => (number, line_of(kind, number, goods)))
  Declaration { trader, kind, day, lines: by_number.values() }
}

fn components_of(parts: Parts) -> List<Component> {
  by_material = Map.of(parts, part => (part.material, part))
  by_material.values().map(part => Component {
    material: part.material.name.upper_ascii(),
    millionths: part.amount.millionths,
    wasted: part.amount.millionths * part.wasted / 7,
  })
}

fn edited(before: Declaration, change: Edit) -> Declaration {
  var after = copy before
  match change {
    :set_line(number, goods) => {
      after.lines.retain(line => line.number != number)
      after.lines.push(line_of(before.kind, number, goods))
    }
    :drop_line(pick) => if not after.lines.is_empty() {
      _ = after.lines.remove(pick % after.lines.size)
    }
    :redate(day) => after.day = day
    :restate(day, lines) => after = declared(before.trader, before.kind, day, lines)
    :reorder => after.lines.reverse()
    :withdraw => after.lines.clear()
  }

  after
}

// ## The model's values, as the server writes them

const today = 10

fn date(day: Int) -> Text {
  if day < today { "2027-02-{19 + day}" } else { "2027-03-{(day - 9).zero_pad(2)}" }
}

fn money(cents: Int) -> Text { "{cents / 100}.{(cents % 100).zero_pad(2)}" }

fn units(millionths: Int) -> Text {
  "{millionths / 1_000_000}.{(millionths % 1_000_000).zero_pad(6)}"
}

fn lines_json(kind: Kind, lines: [Line]) -> Text {
  items = lines.map(line => {
    (field, duty) = match kind {
      :imports => ("material", ",\"duty\":{money(line.cents)}")
      :exports => ("product", "")
    }

    "\{\"line\":{line.number},\"{field}\":\"{line.code}\",\"quantity\":{units(line.millionths)}{duty}}"
  })

  "[{items.join(",")}]"
}

fn recipe(components: [Component]) -> Text {
  components.map(each => "{each.material} {units(each.millionths)} {units(each.wasted)}").join(",")
}

const line_fields: [Str] = [
  "export_number", "export_line", "material", "import_number", "import_line", "expires_on",
  "quantity", "duty", "refund",
]

fn line_text(m: Match) -> Text {
  "D{m.export.declaration} {m.export.line} {m.material} D{m.source.declaration} {m.source.line} "
    + "{date(m.expires)} {units(m.millionths)} {money(m.duty)} {money(m.refund)}"
}

// It's none if the request succeeded, as the model's answer is.
fn error_code(reply: Reply) -> Text? {
  if reply.status() < 300 { none } else { reply.text_at("code") }
}

// ## Taking a step on both

table account_id(trader: Trader) -> Int {
  :acme => acme_id
  :bolt => bolt_id
}

data Trial {
  clients: List<TestClient>,  // One for each Trader.
  officer: TestClient,
  analyst: TestClient,
  model: Model = Model {},
  product_ids: Map<(Trader, Text), Int> = Map(),
  declaration_ids: List<Int> = [],
  claim_ids: List<Int> = [],
}

fn Trial.client(self, trader: Trader) -> TestClient { @clients[Int(trader)] }

fn Trial.run(edit self, trader: Trader, step: Step) {
  match step {
    :submit(kind, day, lines) => @submit(declared(trader, kind, day, lines))
    :amend(kind, pick, change) => {
      at = @pick(trader, kind, pick)
      @amend(at, edited(@model.declarations[at], change))
    }
    :officer_withdraws(kind, pick) => @withdraw(@pick(trader, kind, pick))
    :correct(product, parts) => @correct(trader, product.name.upper_ascii(), components_of(parts))
    :claim_one(pick) => @prepare(trader, [@pick(trader, :exports, pick)])
    :claim_all => @prepare(trader, @model.positions(trader, :exports).reversed())
    :approve(pick) => {
      at = @pick_claim(trader, pick)
      @approve(at, @model.refund(at))
    }
    :approve_as_prepared(pick) => {
      at = @pick_claim(trader, pick)
      @approve(at, @model.matches.filter(m => m.in_claim == at).sum(m => m.refund))
    }
    :reject(pick) => {
      at = @pick_claim(trader, pick)
      expect error_code(reject(@officer, @claim_ids[at])) == @model.reject(at)
    }
    :repay(share) => @repay(trader, share)
    :limit(material, days) => {
      applies_to = material.map(each => each.name.upper_ascii()) else "general"
      set_limit(applies_to, days)
      @model.days[applies_to] = days
    }
    :remove_limit(material) => {
      code = material.name.upper_ascii()
      was_set = @model.days.swap_remove(code) is not none
      expect admin().delete("/time-limits/{code}").status() == if was_set { 204 } else { 404 }
    }
    :toggle_substitute(material, substitute) => {
      @toggle_substitute(material.name.upper_ascii(), substitute.name.upper_ascii())
    }
    :crash => {
      kill()
      start([])
    }
  }
}

fn Trial.pick(self, trader: Trader, kind: Kind, pick: Pick) -> Int {
  positions = @model.positions(trader, kind)
  positions[pick % positions.size]
}

// Counts back from the latest, which is the likeliest to be pending.
fn Trial.pick_claim(self, trader: Trader, pick: Pick) -> Int {
  positions = @model.claims_of(trader).reversed()
  positions[pick % positions.size]
}

fn Trial.submit(edit self, new: Declaration) {
  number = "D{@declaration_ids.size}"
  body = declaration(number, date(new.day), lines_json(new.kind, new.lines))
  @declaration_ids.push(@client(new.trader).post("/{new.kind.name}", body).int_at("id"))
  @model.declarations.push(new)
}

fn Trial.amend(edit self, at: Int, after: Declaration) {
  body = scenes.amendment(date(after.day), lines_json(after.kind, after.lines))
  expect error_code(@client(after.trader).post("{@path(at)}/amendments", body))
    == @model.amend(at, after)
  @compare_declaration(at)
}

fn Trial.withdraw(edit self, at: Int) {
  expect error_code(withdraw(@officer, @path(at))) == @model.withdraw(at)
  @compare_declaration(at)
}

fn Trial.path(self, at: Int) -> Text {
  "/{@model.declarations[at].kind.name}/{@declaration_ids[at]}"
}

fn Trial.compare_declaration(self, at: Int) {
  expected = @model.declarations[at]
  shown = @client(expected.trader).get(@path(at))
  expect shown.json_at("is_withdrawn") == "{expected.lines.is_empty()}"
  expect shown.text_at("date") == date(expected.day)
  expect shown.json_at("lines")
    == lines_json(expected.kind, expected.lines.sorted_by(line => line.number))
}

// Enters the product, if it's new.
fn Trial.correct(edit self, trader: Trader, code: Text, components: List<Component>) {
  expected = @model.correct(trader, code, components)
  if @product_ids.get((trader, code)) is some(id) {
    expect error_code(send_correction(@client(trader), id, recipe(components))) == expected
  } else {
    @product_ids[(trader, code)] = add_product(@client(trader), code, recipe(components))
  }
}

fn Trial.prepare(edit self, trader: Trader, exports: [Int]) {
  reply = send_claim(@client(trader), exports.map(at => @declaration_ids[at]))
  expect error_code(reply) == @model.prepare(trader, exports)
  if error_code(reply) is none {
    @claim_ids.push(reply.int_at("id"))
    expect reply.body == @client(trader).get("/claims/{reply.int_at("id")}").body
  }
}

fn Trial.approve(edit self, at: Int, examined: Int) {
  reply = approve(@officer, @claim_ids[at], money(examined))
  expect error_code(reply) == @model.approve(at, examined)

  // Nobody is paid and left in debt.
  if error_code(reply) is none and reply.json_at("paid") != "0.00" {
    expect @client(@model.claims[at].trader).get("/reports/balances").json_at("items.0.owed")
      == "0.00"
  }
}

fn Trial.repay(edit self, trader: Trader, share: Share) {
  owed = @model.ledgers[Int(trader)].owed
  cents = match share {
    :a_cent => 1
    :half => max(owed / 2, 1)
    :all => max(owed, 1)
    :a_cent_more => owed + 1
  }

  expect error_code(repay(@officer, account_id(trader), money(cents)))
    == @model.repay(trader, cents)
}

fn Trial.toggle_substitute(edit self, material: Text, substitute: Text) {
  path = "/substitutes/{material}/{substitute}"
  if @model.substitutes.has((material, substitute)) {
    expect admin().delete(path).status() == 204
    _ = @model.substitutes.swap_remove((material, substitute))
  } else {
    expect admin().put(path, "").status() == if material == substitute { 400 } else { 204 }
    if material != substitute { @model.substitutes.add((material, substitute)) }
  }
}

// ## Comparing what they show

// `reader` has to be shown the records of `traders`, and no others.
fn Trial.compare(self, reader: TestClient, traders: [Trader]) {
  @compare_claims(reader, traders)
  @compare_expiring(reader, traders)
  @compare_amendments(reader, traders)
  @compare_balances(reader, traders)
}

fn Trial.compare_claims(self, reader: TestClient, traders: [Trader]) {
  var totals = List<Text>()
  for at, prepared in @model.claims {
    shown = reader.get("/claims/{@claim_ids[at]}/lines")
    if not traders.has(prepared.trader) {
      expect shown.status() == 404
      continue
    }

    lines = @model.matches.filter(m => m.in_claim == at)
    expect columns(shown, line_fields) == lines.map(m => line_text(m))

    amounts = [
      lines.sum(m => m.duty),
      lines.sum(m => m.duty - m.refund),
      lines.filter(m => m.struck_by is not none).sum(m => m.refund),
      prepared.rejected_refund,
      @model.refund(at),
      prepared.set_off,
      prepared.paid,
    ]
    totals.push(
      "{prepared.number} {prepared.status.name} {amounts.map(cents => money(cents)).join(" ")}"
    )
  }

  fields = [
    "number", "status", "duty", "waste_deduction", "struck_refund", "rejected_refund", "refund",
    "set_off", "paid",
  ]
  expect columns(reader.get("/claims"), fields) == totals
}

fn Trial.compare_expiring(self, reader: TestClient, traders: [Trader]) {
  expected = @model.expiring(traders, today, within_days: 4).map(source => {
    line = @model.line(source)
    "D{source.declaration} {line.number} {line.code} {date(@model.expiry(source))} "
      + "{units(line.millionths)} {money(line.cents)} {units(@model.unclaimed(source))}"
  })

  fields = ["number", "line", "material", "expires_on", "quantity", "duty", "unclaimed"]
  expect columns(reader.get("/reports/expiring?within_days=4"), fields) == expected
}

fn Trial.compare_amendments(self, reader: TestClient, traders: [Trader]) {
  var amendments = List<Text>(), affected = List<Text>()
  for at, amendment in @model.amendments {
    trader = @model.declarations[amendment.declaration].trader
    if not traders.has(trader) { continue }
    by = if amendment.is_by_officer { officer_id } else { account_id(trader) }
    numbers = amendment.changed_lines.map(number => "{number}").join(",")
    amendments.push("{@declaration_ids[amendment.declaration]} [{numbers}] {by}")
    for claim_at, prepared in @model.claims {
      struck = @model.matches.filter(m => m.in_claim == claim_at and m.struck_by == some(at))
      if struck.is_empty() { continue }
      refund = money(struck.sum(m => m.refund))
      affected.push(
        "D{amendment.declaration} {prepared.number} {struck.size} {refund} {by} "
          + "{struck[0].was_approved}"
      )
    }
  }

  expect columns(reader.get("/amendments"), ["declaration_id", "changed_lines", "amended_by"])
    == amendments
  fields = [
    "declaration_number", "claim_number", "struck_lines", "struck_refund", "amended_by",
    "was_approved",
  ]
  expect columns(reader.get("/reports/affected-claims"), fields) == affected
}

fn Trial.compare_balances(self, reader: TestClient, traders: [Trader]) {
  expected = traders.map(trader => {
    (pending, approved) = (@total_refund(trader, :pending), @total_refund(trader, :approved))
    paid = @model.claims_of(trader).sum(at => @model.claims[at].paid)
    ledger = @model.ledgers[Int(trader)]
    expect paid - ledger.repaid == approved + ledger.owed and ledger.owed >= 0
    [pending, approved, paid, ledger.repaid, ledger.owed].map(cents => money(cents)).join(" / ")
  })

  expect balances_seen(reader) == expected
}

fn Trial.total_refund(self, trader: Trader, status: Status) -> Int {
  @model.claims_of(trader)
    .filter(at => @model.claims[at].status == status)
    .sum(at => @model.refund(at))
}

// ## The test

fn part(material: Material, amount: Amount, wasted: Sevenths = 0) -> Part {
  Part { material, amount, wasted }
}

fn lot(material: Material, amount: Amount, cents: Cents) -> Goods {
  Goods { material, cents, product: :axle, amount }
}

fn batch(product: Product, amount: Amount) -> Goods {
  Goods { material: :alloy, cents: 0, product, amount }
}

// These come first, so that most generated steps have something to act on. The traders use the same
// codes for different products. Acme runs short of steel, and Bolt has some to spare. Acme's
// claim is paid, so that an amendment leaves it in debt, and Bolt's is still to be decided.
const opening: List<(Trader, Step)> = [
  (:acme, :limit(none, 7)),
  (:acme, :toggle_substitute(:steel, :alloy)),
  (:acme, :correct(:axle, [part(:alloy, :a_third)])),
  (:acme, :correct(:bike, [part(:tin, :one), part(:steel, :two_and_up, 1)])),
  (:acme, :correct(:cart, [part(:steel, :one, 3)])),
  (:bolt, :correct(:axle, [part(:tin, :seven, 2)])),
  (:bolt, :correct(:bike, [part(:steel, :a_third)])),
  (:bolt, :correct(:cart, [part(:alloy, :one), part(:steel, :one, 5)])),
  (:acme, :submit(:imports, 3, [(2, lot(:steel, :seven, 100)), (1, lot(:steel, :one, 5000))])),
  (:bolt, :submit(:imports, 3, [(1, lot(:steel, :twenty, 999)), (2, lot(:tin, :seven, 0))])),
  (:acme, :submit(:imports, 4, [(1, lot(:alloy, :seven, 777)), (3, lot(:tin, :seven, 1000))])),
  (:acme, :submit(:exports, 6, [(3, batch(:bike, :one)), (1, batch(:bike, :two_and_up))])),
  (:bolt, :submit(:exports, 7, [(1, batch(:bike, :a_third)), (2, batch(:cart, :seven))])),
  (:acme, :submit(:exports, 5, [(1, batch(:cart, :seven)), (2, batch(:axle, :a_third))])),
  (:acme, :claim_one(0)),
  (:bolt, :claim_one(0)),
  (:acme, :approve(0)),
]

// These bring out whatever the generated steps have left to claim, and to set off.
const closing: List<(Trader, Step)> = [
  (:acme, :claim_all),
  (:bolt, :claim_all),
  (:acme, :approve(0)),
  (:bolt, :approve(0)),
]

fn run_trial(steps: [(Trader, Step)]) {
  with_server(() => {
    clients = Trader.all.map(trader => join(trader.name, :trader))
    var trial = Trial { clients, officer: join("olga", :officer), analyst: join("ana", :analyst) }
    for (trader, step) in opening { trial.run(trader, step) }
    for (trader, step) in copy steps + closing {
      trial.run(trader, step)
      trial.compare(trial.client(trader), [trader])
    }

    trial.compare(trial.analyst, Trader.all)
  })
}

test "the server agrees with a plain model" (steps: Steps) {
  set_time_limit(5m)
  run_trial(steps)
}

type FewSteps = List<Step> where it.size <= 6

// Steps like those above seldom use up an import's duty. Here 20 units of alloy paid 0.10, and are
// exported one at a time, for 0.01 each. When the generated steps begin, eight have been claimed,
// and the next export asks for more than the 0.02 that's left.
test "the server agrees with the model as an import's duty runs out" (
  wasted: Sevenths,
  steps: FewSteps,
) {
  set_time_limit(5m)
  singles: Lines = [
    (1, batch(:axle, :one)),
    (2, batch(:axle, :one)),
    (3, batch(:axle, :one)),
    (4, batch(:axle, :one)),
  ]
  running_out: List<Step> = [
    :correct(:axle, [part(:alloy, :one)]),
    :submit(:imports, 7, [(1, lot(:alloy, :twenty, 10))]),
    :submit(:exports, 8, singles),
    :submit(:exports, 8, singles),
    :claim_all,
    :amend(:exports, 0, :withdraw),
    :correct(:bike, [part(:alloy, :one, wasted)]),
    :submit(:exports, 9, [
      (1, batch(:axle, :one)),
      (2, batch(:bike, :seven)),
      (3, batch(:axle, :one)),
    ]),
  ]

  run_trial((running_out + steps).map(step => (Trader.bolt, copy step)))
}
