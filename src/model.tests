// Runs generated steps on the server and on a plain model of the spec, and compares every claim.
// The model moves one unit at a time, counts in whole cents, and calls none of the server's code.
import keys
import server/scenarios { TestClient, kill, start }
import ./scenes {
  add_product, admin, amend_export, amend_import, columns, exported, imported, join, send_claim,
  set_limit, test_keys, with_server,
}

with scenarios
with Keys, keys.KeyChecks = test_keys()

type Material = steel | alloy | tin
type DayOfMonth = Int where 1 <= it <= 9
type Count = Int where 1 <= it <= 6
type Pick = Int where 0 <= it <= 5
type Cents = Int where 0 <= it <= 999

data Import { day: DayOfMonth, material: Material, units: Count, cents: Cents }
data Export { day: DayOfMonth, bikes: Count }

type Step =
  | bring_in(Import)
  | ship(Export)
  | amend_an_import(Pick, Import)
  | amend_an_export(Pick, Export)
  | limit(Material, Count)
  | toggle_substitute(Material, Material)
  | claim_one(Pick)
  | claim_all
  | crash

type Steps = List<Step> where it.size <= 14

// What a bike takes of each material: its units, and the tenths of them that are salable waste.
const recipe: List<(Material, Int, Int)> = [(:steel, 2, 1), (:tin, 1, 0)]

data Used { export_at: Int, material: Material, import_at: Int }

data Model {
  imports: List<Import> = [],
  exports: List<Export> = [],
  days: Map<Material, Int> = Map(),
  substitutes: Set<(Material, Material)> = Set(),
  used: List<Used> = [],  // One for each unit that's claimed.
}

fn Model.expiry(self, at: Int) -> Int {
  @imports[at].day + (@days.get(@imports[at].material) else 4)
}

fn Model.best_import(self, export: Export, material: Material) -> Int? {
  var eligible = List<Int>()
  for at, import_ in @imports {
    is_kind = import_.material == material or @substitutes.has((material, import_.material))
    is_left = @used.count(unit => unit.import_at == at) < import_.units
    if is_kind and is_left and import_.day < export.day <= @expiry(at) { eligible.push(at) }
  }

  copy eligible.min_by(at => (@expiry(at), Int(@imports[at].day), at))
}

// Returns the claim's lines.
fn Model.prepare(edit self, chosen: [Int]) -> List<Text> {
  var lines = List<Text>()
  for export_at in chosen.sorted_by(at => (Int(@exports[at].day), at)) {
    export = copy @exports[export_at]
    for (material, per_bike, tenths_wasted) in recipe {
      var taken = Map<Int, Int>()
      while @used.count(unit => unit.export_at == export_at and unit.material == material)
          < export.bikes * per_bike {
        import_at = @best_import(export, material) else break
        @used.push(Used { export_at, material, import_at })
        taken.increment(import_at)
      }

      for import_at, units in taken {
        duty = @imports[import_at].cents * units / @imports[import_at].units
        refund = duty * (10 - tenths_wasted) / 10
        lines.push("E{export_at} {code(material)} I{import_at} {units}.000000 {money(refund)}")
      }
    }
  }

  lines
}

fn code(material: Material) -> Text { material.name.upper_ascii() }
fn date(day: Int) -> Text { "2027-01-{day.zero_pad(2)}" }
fn money(cents: Int) -> Text { "{cents / 100}.{(cents % 100).zero_pad(2)}" }
fn Import.lines(self) -> Text { "{code(@material)} {@units} {money(@cents)}" }

data Trial {
  trader: TestClient,
  model: Model = Model {},
  import_ids: List<Int> = [],
  export_ids: List<Int> = [],
}

fn Trial.run(edit self, step: Step) {
  match step {
    :bring_in(new) => {
      @import_ids.push(imported(@trader, "I{@import_ids.size}", date(new.day), new.lines()))
      @model.imports.push(new)
    }
    :ship(new) => {
      @export_ids.push(exported(@trader, "E{@export_ids.size}", date(new.day), "BIKE {new.bikes}"))
      @model.exports.push(new)
    }
    :amend_an_import(pick, new) => {
      at = pick % @import_ids.size
      status = amend_import(@trader, @import_ids[at], date(new.day), new.lines()).status()
      expect status == if new == @model.imports[at] { 409 } else { 201 }
      if status == 201 { @model.used.retain(unit => unit.import_at != at) }
      @model.imports[at] = new
    }
    :amend_an_export(pick, new) => {
      at = pick % @export_ids.size
      status = amend_export(@trader, @export_ids[at], date(new.day), "BIKE {new.bikes}").status()
      expect status == if new == @model.exports[at] { 409 } else { 201 }
      if status == 201 { @model.used.retain(unit => unit.export_at != at) }
      @model.exports[at] = new
    }
    :limit(material, days) => {
      set_limit(code(material), days)
      @model.days[material] = days
    }
    :toggle_substitute(material, substitute) => {
      path = "/substitutes/{code(material)}/{code(substitute)}"
      if @model.substitutes.has((material, substitute)) {
        expect admin().delete(path).status() == 204
        _ = @model.substitutes.swap_remove((material, substitute))
      } else {
        expect admin().put(path, "").status() == if material == substitute { 400 } else { 204 }
        if material != substitute { @model.substitutes.add((material, substitute)) }
      }
    }
    :claim_one(pick) => @compare_claim([pick % @export_ids.size])
    :claim_all => @compare_claim(List.filled_by(@export_ids.size, at => at))
    :crash => {
      kill()
      start([])
    }
  }
}

fn Trial.compare_claim(edit self, chosen: [Int]) {
  expected = @model.prepare(chosen)
  reply = send_claim(@trader, chosen.map(at => @export_ids[at]))
  if expected.is_empty() {
    expect reply.text_at("code") == "nothing_to_claim"
    return
  }

  lines = @trader.get("/claims/{reply.int_at("id")}/lines")
  expect columns(lines, ["export_number", "material", "import_number", "quantity", "refund"])
    == expected
}

// These come first, so that most generated steps have something to act on.
const opening: List<Step> = [
  :bring_in(Import { day: 2, material: :steel, units: 5, cents: 100 }),
  :bring_in(Import { day: 3, material: :alloy, units: 6, cents: 777 }),
  :bring_in(Import { day: 4, material: :tin, units: 3, cents: 10 }),
  :toggle_substitute(:steel, :alloy),
  :ship(Export { day: 5, bikes: 2 }),
  :ship(Export { day: 6, bikes: 3 }),
  :claim_one(0),
]

test "the server agrees with a plain model" (steps: Steps) {
  set_time_limit(5m)
  with_server(() => {
    set_limit("general", 4)
    var trial = Trial { trader: join("acme", :trader) }
    _ = add_product(trial.trader, "BIKE", "STEEL 2 0.2, TIN 1 0")
    for step in opening + steps + [:claim_all] { trial.run(step) }
  })
}
