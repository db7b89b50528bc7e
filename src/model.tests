// A plain model of SPEC.md and NOTES.md, which trial.tests compares the server with. It counts in
// millionths of a unit and in cents, numbers its days, and calls none of the server's code.

pub type Trader = acme | bolt
pub type Kind = imports | exports

// `code` is an import's material or an export's product. An export has no cents.
pub data Line { number: Int, code: Text, millionths: Int, cents: Int }

// A declaration is known by its position in the model. One that has no lines was withdrawn.
pub data Declaration { trader: Trader, kind: Kind, day: Int, lines: List<Line> }

pub data Component { material: Text, millionths: Int, wasted: Int }

pub data Place { declaration: Int, line: Int }

pub type Status = pending | approved | rejected

pub data Claim {
  trader: Trader,
  number: Int,
  status: Status = :pending,
  rejected_refund: Int = 0,
  set_off: Int = 0,
  paid: Int = 0,
}

// Running totals, which each change adds to or takes from.
pub data Ledger { owed: Int = 0, repaid: Int = 0 }

// A line of a claim. `in_claim` and `struck_by` are positions among the claims and the amendments.
pub data Match {
  in_claim: Int,
  export: Place,
  material: Text,
  source: Place,
  expires: Int,
  millionths: Int,
  duty: Int,
  refund: Int,
  struck_by: Int? = none,
  was_approved: Bool = false,  // When it was struck.
}

pub data Amendment { declaration: Int, changed_lines: List<Int>, is_by_officer: Bool = false }

pub data Model {
  days: Map<Text, Int> = Map(),  // The time limits, by material or "general".
  substitutes: Set<(Text, Text)> = Set(),
  products: Map<(Trader, Text), List<Component>> = Map(),
  declarations: List<Declaration> = [],
  amendments: List<Amendment> = [],
  claims: List<Claim> = [],
  matches: List<Match> = [],
  ledgers: List<Ledger> = Trader.all.map(_ => Ledger {}),
}

// The claim that's being prepared isn't among the claims yet.
fn Model.standing(self) -> List<Match> {
  @matches.filter(m => m.struck_by is none and @claims.get(m.in_claim)?.status != some(:rejected))
}

pub fn Model.refund(self, claim_at: Int) -> Int {
  @standing().filter(m => m.in_claim == claim_at).sum(m => m.refund)
}

pub fn Model.claims_of(self, trader: Trader) -> List<Int> {
  List.filled_by(@claims.size, at => at).filter(at => @claims[at].trader == trader)
}

pub fn Model.positions(self, trader: Trader, kind: Kind) -> List<Int> {
  List
    .filled_by(@declarations.size, at => at)
    .filter(at => @declarations[at].trader == trader and @declarations[at].kind == kind)
}

pub fn Model.line(self, place: Place) -> Line {
  @declarations[place.declaration].lines.first_where(line => line.number == place.line)
    else panic("a match that isn't struck has both of its lines")
}

fn Model.import_lines(self, trader: Trader) -> List<Place> {
  @positions(trader, :imports).flat_map(at => {
    @declarations[at].lines.map(line => Place { declaration: at, line: line.number })
  })
}

pub fn Model.expiry(self, source: Place) -> Int {
  days = @days.get(@line(source).code) else @days.get("general") else panic("it's set first")
  @declarations[source.declaration].day + days
}

pub fn Model.unclaimed(self, source: Place) -> Int {
  @line(source).millionths - @standing().filter(m => m.source == source).sum(m => m.millionths)
}

fn Model.best_import(self, export: Declaration, material: Text) -> Place? {
  eligible = @import_lines(export.trader).filter(source => {
    code = @line(source).code
    (code == material or @substitutes.has((material, code)))
      and @declarations[source.declaration].day < export.day <= @expiry(source)
      and @unclaimed(source) > 0
  })

  copy eligible.min_by(source => {
    (@expiry(source), @declarations[source.declaration].day, source.declaration, source.line)
  })
}

pub fn Model.expiring(self, traders: [Trader], today: Int, within_days: Int) -> List<Place> {
  traders
    .flat_map(trader => @import_lines(trader))
    .filter(source => @unclaimed(source) > 0 and 0 <= @expiry(source) - today <= within_days)
    .sorted_by(source => (@expiry(source), source.declaration, source.line))
}

// This and the other changes return the code of their refusal, if there is one.
pub fn Model.prepare(edit self, trader: Trader, exports: [Int]) -> Text? {
  matched_before = @matches.size
  for at in exports.sorted_by(at => (@declarations[at].day, at)) {
    for line in @declarations[at].lines.sorted_by(line => line.number) {
      components = @products.get((trader, line.code)) else panic("every product is entered first")
      for component in components.sorted_by(component => component.material[..]) {
        @serve(Place { declaration: at, line: line.number }, component)
      }
    }
  }

  if @matches.size == matched_before { return "nothing_to_claim" }
  @claims.push(Claim { trader, number: @claims.count(each => each.trader == trader) + 1 })
  none
}

fn Model.serve(edit self, export: Place, component: Component) {
  Component { material, millionths: amount, wasted } = component
  loop {
    claimed = @standing().filter(m => m.export == export and m.material == material)
    open = @line(export).millionths * amount / 1_000_000 - claimed.sum(m => m.millionths)
    if open == 0 { return }

    source = @best_import(@declarations[export.declaration], material) else return
    millionths = min(open, @unclaimed(source))
    (paid, imported) = (@line(source).cents, @line(source).millionths)
    var duty = paid * millionths / imported
    if 2 * (paid * millionths % imported) >= imported { duty += 1 }

    refunded = @standing().filter(m => m.source == source).sum(m => m.refund)
    while refunded + duty * (amount - wasted) / amount > paid { duty -= 1 }
    refund = duty * (amount - wasted) / amount
    (in_claim, expires) = (@claims.size, @expiry(source))
    @matches.push(Match { in_claim, export, material, source, expires, millionths, duty, refund })
  }
}

pub fn Model.amend(edit self, at: Int, after: Declaration) -> Text? {
  before = copy @declarations[at]
  if before.lines.is_empty() { return "withdrawn" }

  stands = before.lines.filter(line => after.day == before.day and after.lines.has(line))
  changed = (before.lines + after.lines).filter(line => not stands.has(line))
  if changed.is_empty() { return "no_change" }

  changed_lines = Set.of(changed.map(line => line.number)).keys().sorted()
  amendment = @amendments.size
  for edit m in @matches {
    relied =
      [m.export, m.source].any(place => place.declaration == at and changed_lines.has(place.line))
    status = @claims[m.in_claim].status
    if not relied or m.struck_by is not none or status == :rejected { continue }
    m.struck_by = amendment
    m.was_approved = status == :approved
    if m.was_approved { @ledgers[Int(before.trader)].owed += m.refund }
  }

  @amendments.push(Amendment { declaration: at, changed_lines })
  @declarations[at] = after
  none
}

// An officer's withdrawal, which does what the trader's own amendment with no lines would do.
pub fn Model.withdraw(edit self, at: Int) -> Text? {
  refused = @amend(at, Declaration { ..copy @declarations[at], lines: [] })
  if refused is none { @amendments[@amendments.size - 1].is_by_officer = true }
  refused
}

pub fn Model.correct(
  edit self,
  trader: Trader,
  product: Text,
  components: List<Component>,
) -> Text? {
  if @standing()
      .any(m => @claims[m.in_claim].trader == trader and @line(m.export).code == product) {
    return "product_claimed"
  }

  @products[(trader, product)] = components
  none
}

pub fn Model.approve(edit self, at: Int, examined: Int) -> Text? {
  if @claims[at].status != :pending { return "decided" }
  if examined != @refund(at) { return "refund_changed" }

  edit ledger = @ledgers[Int(@claims[at].trader)]
  set_off = min(ledger.owed, examined)
  ledger.owed -= set_off
  @claims[at] = Claim { ..@claims[at], status: :approved, set_off, paid: examined - set_off }
  none
}

pub fn Model.reject(edit self, at: Int) -> Text? {
  if @claims[at].status != :pending { return "decided" }
  @claims[at] = Claim { ..@claims[at], status: :rejected, rejected_refund: @refund(at) }
  none
}

pub fn Model.repay(edit self, trader: Trader, cents: Int) -> Text? {
  edit ledger = @ledgers[Int(trader)]
  if cents > ledger.owed { return "more_than_owed" }
  ledger.owed -= cents
  ledger.repaid += cents
  none
}
