// A plain model of SPEC.md and NOTES.md, which trial.tests compares the server with. It counts in
// millionths of a unit and in cents, numbers its days, and calls none of the server's code.

pub type Kind = imports | exports

// `code` is an import's material or an export's product. An export has no cents.
pub data Line { number: Int, code: Text, millionths: Int, cents: Int }

// A declaration is known by its position in the model. One that has no lines was withdrawn.
pub data Declaration { kind: Kind, day: Int, lines: List<Line> }

pub data Component { material: Text, millionths: Int, wasted: Int }

pub data Place { declaration: Int, line: Int }

// A line of a claim. `struck_by` is a position among the amendments.
pub data Match {
  claim_number: Int,
  export: Place,
  material: Text,
  source: Place,
  expires: Int,
  millionths: Int,
  duty: Int,
  refund: Int,
  struck_by: Int? = none,
}

pub data Amendment { declaration: Int, changed_lines: List<Int> }

pub data Model {
  days: Map<Text, Int> = Map(),  // The time limits, by material or "general".
  substitutes: Set<(Text, Text)> = Set(),
  products: Map<Text, List<Component>> = Map(),
  declarations: List<Declaration> = [],
  amendments: List<Amendment> = [],
  claims: Int = 0,
  matches: List<Match> = [],
}

fn Model.standing(self) -> List<Match> { @matches.filter(m => m.struck_by is none) }

pub fn Model.positions(self, kind: Kind) -> List<Int> {
  List.filled_by(@declarations.size, at => at).filter(at => @declarations[at].kind == kind)
}

pub fn Model.line(self, place: Place) -> Line {
  @declarations[place.declaration].lines.first_where(line => line.number == place.line)
    else panic("a match that isn't struck has both of its lines")
}

fn Model.import_lines(self) -> List<Place> {
  @positions(:imports).flat_map(at => {
    @declarations[at].lines.map(line => Place { declaration: at, line: line.number })
  })
}

pub fn Model.expiry(self, source: Place) -> Int {
  days = @days.get(@line(source).code) else @days.get("general") else panic("it's set first")
  @declarations[source.declaration].day + days
}

pub fn Model.unclaimed(self, source: Place) -> Int {
  @line(source).millionths - @standing().filter(m => m.source == source).sum(m => m.millionths)
}

fn Model.best_import(self, export: Declaration, material: Text) -> Place? {
  eligible = @import_lines().filter(source => {
    code = @line(source).code
    (code == material or @substitutes.has((material, code)))
      and @declarations[source.declaration].day < export.day <= @expiry(source)
      and @unclaimed(source) > 0
  })

  copy eligible.min_by(source => {
    (@expiry(source), @declarations[source.declaration].day, source.declaration, source.line)
  })
}

pub fn Model.expiring(self, today: Int, within_days: Int) -> List<Place> {
  @import_lines()
    .filter(source => @unclaimed(source) > 0 and 0 <= @expiry(source) - today <= within_days)
    .sorted_by(source => (@expiry(source), source.declaration, source.line))
}

// This and the other changes return the code of their refusal, if there is one.
pub fn Model.prepare(edit self, exports: [Int]) -> Text? {
  matched_before = @matches.size
  for at in exports.sorted_by(at => (@declarations[at].day, at)) {
    for line in @declarations[at].lines.sorted_by(line => line.number) {
      components = @products.get(line.code) else panic("every product is entered first")
      for component in components.sorted_by(component => component.material[..]) {
        @serve(Place { declaration: at, line: line.number }, component)
      }
    }
  }

  if @matches.size == matched_before { return "nothing_to_claim" }
  @claims += 1
  none
}

fn Model.serve(edit self, export: Place, component: Component) {
  Component { material, millionths: amount, wasted } = component
  loop {
    claimed = @standing().filter(m => m.export == export and m.material == material)
    open = @line(export).millionths * amount / 1_000_000 - claimed.sum(m => m.millionths)
    if open == 0 { return }

    source = @best_import(@declarations[export.declaration], material) else return
    millionths = min(open, @unclaimed(source))
    duty = @line(source).cents * millionths / @line(source).millionths
    refund = duty * (amount - wasted) / amount
    (claim_number, expires) = (@claims + 1, @expiry(source))
    @matches.push(Match { claim_number, export, material, source, expires, millionths, duty, refund })
  }
}

pub fn Model.amend(edit self, at: Int, after: Declaration) -> Text? {
  before = copy @declarations[at]
  if before.lines.is_empty() { return "withdrawn" }

  stands = before.lines.filter(line => after.day == before.day and after.lines.has(line))
  changed = (before.lines + after.lines).filter(line => not stands.has(line))
  if changed.is_empty() { return "no_change" }

  changed_lines = Set.of(changed.map(line => line.number)).keys().sorted()
  amendment = @amendments.size
  for edit m in @matches {
    relied = [m.export, m.source].any(place => place.declaration == at and changed_lines.has(place.line))
    if relied and m.struck_by is none { m.struck_by = amendment }
  }

  @amendments.push(Amendment { declaration: at, changed_lines })
  @declarations[at] = after
  none
}

pub fn Model.correct(edit self, product: Text, components: List<Component>) -> Text? {
  if @standing().any(m => @line(m.export).code == product) { return "product_claimed" }
  @products[product] = components
  none
}
