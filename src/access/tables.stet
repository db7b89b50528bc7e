// Which rows each caller may reach. A statement takes each table from one of these functions, and
// the library adds the owner's condition, so a handler can't forget it.
part of access

// ## Accounts

pub type Accounts {}

Accounts is tables.OfMember {
  name = "account"
  member_column = "id"
}

pub fn Admin.accounts(self) -> sql.Writable<Accounts, sql.Everyone> {
  Accounts.whole().for_staff(@staff)
}

// ## The program, which everyone reads and officers change

pub type TimeLimits {}
pub data TimeLimit is Json, Row { applies_to: Text, days: Int }

TimeLimits is tables.Unowned {
  name = "time_limit"
  Public = TimeLimit
}

pub type Substitutes {}
pub data Substitute is Json, Row { material: Text, substitute: Text }

Substitutes is tables.Unowned {
  name = "substitute"
  Public = Substitute
}

pub fn time_limits() -> sql.Rows<TimeLimit> { TimeLimits.readable() }
pub fn substitutes() -> sql.Rows<Substitute> { Substitutes.readable() }

pub fn Officer.time_limits(self) -> sql.Writable<TimeLimits, sql.Everyone> {
  TimeLimits.whole().for_staff(@staff)
}

pub fn Officer.substitutes(self) -> sql.Writable<Substitutes, sql.Everyone> {
  Substitutes.whole().for_staff(@staff)
}

// ## Traders' records

fn visible<T: tables.OfMember>(reader: Reader, hidden: Hidden = :left_out) -> sql.Rows<T> {
  if reader.staff is some(staff) { return T.whole(hidden).for_staff(staff).read_only() }
  T.readable(reader.caller.owner(), hidden)
}

pub type Products {}

Products is tables.OfMember {
  name = "product"
  member_column = "trader_id"
}

pub fn products(reader: Reader) -> sql.Rows<Products> { visible<Products>(reader) }
pub fn Trader.products(self) -> sql.Writable<Products> { Products.writable(@member.owner()) }

pub type Components {}

Components is tables.OfMember {
  name = "component"
  member_column = "trader_id"
}

pub fn components(reader: Reader) -> sql.Rows<Components> { visible<Components>(reader) }
pub fn Trader.components(self) -> sql.Writable<Components> { Components.writable(@member.owner()) }

pub type Declarations {}

Declarations is tables.OfMember {
  name = "declaration"
  member_column = "trader_id"
}

pub fn declarations(reader: Reader) -> sql.Rows<Declarations> { visible<Declarations>(reader) }

pub fn Trader.declarations(self) -> sql.Writable<Declarations> {
  Declarations.writable(@member.owner())
}

pub fn Amender.declarations(self) -> sql.Writable<Declarations> { Declarations.writable(@trader) }

pub type Amendments {}

Amendments is tables.OfMember {
  name = "amendment"
  member_column = "trader_id"
}

pub fn amendments(reader: Reader) -> sql.Rows<Amendments> { visible<Amendments>(reader) }
pub fn Amender.amendments(self) -> sql.Writable<Amendments> { Amendments.writable(@trader) }
pub fn Settler.amendments(self) -> sql.Rows<Amendments> { Amendments.readable(@trader) }

pub type Claims {}

Claims is tables.OfMember {
  name = "claim"
  member_column = "trader_id"
}

pub Claims is row_ids.Table {
  Key = Int
  fn column() -> row_ids.Column { Claims.whole().ids_in("id") }
}

pub fn claims(reader: Reader) -> sql.Rows<Claims> { visible<Claims>(reader) }
pub fn Trader.claims(self) -> sql.Writable<Claims> { Claims.writable(@member.owner()) }
pub fn Settler.claims(self) -> sql.Writable<Claims> { Claims.writable(@trader) }

pub type Repayments {}

Repayments is tables.OfMember {
  name = "repayment"
  member_column = "trader_id"
}

pub fn repayments(reader: Reader) -> sql.Rows<Repayments> { visible<Repayments>(reader) }
pub fn Settler.repayments(self) -> sql.Writable<Repayments> { Repayments.writable(@trader) }

// ## Lines
// A line is never edited. An amendment replaces a declaration's line, and strikes the claims' lines
// that relied on it. A rejection releases the rest of its claim's lines. All of those are kept as
// history, which a statement only sees if it asks.

pub type ImportLines {}

ImportLines is tables.OfMember {
  name = "import_line"
  member_column = "trader_id"
  shown_if = "replaced_by is null"
}

pub fn import_lines(reader: Reader, hidden: Hidden = :left_out) -> sql.Rows<ImportLines> {
  visible<ImportLines>(reader, hidden)
}

pub fn Trader.import_lines(self) -> sql.Writable<ImportLines> {
  ImportLines.writable(@member.owner())
}

pub fn Amender.import_lines(self) -> sql.Writable<ImportLines> { ImportLines.writable(@trader) }

pub type ExportLines {}

ExportLines is tables.OfMember {
  name = "export_line"
  member_column = "trader_id"
  shown_if = "replaced_by is null"
}

pub fn export_lines(reader: Reader, hidden: Hidden = :left_out) -> sql.Rows<ExportLines> {
  visible<ExportLines>(reader, hidden)
}

pub fn Trader.export_lines(self) -> sql.Writable<ExportLines> {
  ExportLines.writable(@member.owner())
}

pub fn Amender.export_lines(self) -> sql.Writable<ExportLines> { ExportLines.writable(@trader) }

pub type ClaimLines {}

ClaimLines is tables.OfMember {
  name = "claim_line"
  member_column = "trader_id"
  shown_if = "struck_by is null and not is_released"
  outlives = ["import_line_id", "export_line_id"]
}

pub fn claim_lines(reader: Reader, hidden: Hidden = :left_out) -> sql.Rows<ClaimLines> {
  visible<ClaimLines>(reader, hidden)
}

pub fn Trader.claim_lines(self) -> sql.Writable<ClaimLines> { ClaimLines.writable(@member.owner()) }
pub fn Amender.claim_lines(self) -> sql.Writable<ClaimLines> { ClaimLines.writable(@trader) }

pub fn Settler.claim_lines(self, hidden: Hidden = :left_out) -> sql.Writable<ClaimLines> {
  ClaimLines.writable(@trader, hidden)
}
