// Who is calling, and which rows they may reach. A statement takes each table from one of these
// functions, and the library adds the owner's condition, so a handler can't forget it.

import error
import json { Json }
import keys
import sql { Row }
import server/auth
import server/db { Tx }
import server/http { MaybeStaff, SignedIn, Staff }
import server/owned
import server/row_ids
import server/tables { Hidden }
import server/verbs { NoDatabase }

// ## Callers

// In order of rank, since the library knows a role by its number. All but traders are staff.
pub type Role = trader | analyst | officer | admin
pub Role is Json
pub Role is Row

// The first migration adds this account.
pub const first_admin_id = 1

// Who sent a request, and with which of the stored tokens. The first admin has none.
pub type Login { pub readonly account_id: Text, token_hash: [u8; 32]? }

data TokenOwner is Row { id: Int, role: Role }

// The first admin's token is a setting. Every other is stored, as its hash.
pub fn sign_in(request: http.SignInRequest, admin_token: keys.Key) -> auth.SignIn<Login> {
  proof = auth.verify_key("ADMIN_TOKEN", request.bearer(), admin_token) catch e {
    return auth.key_unavailable(e)
  }

  if proof is not none {
    admin = Login { account_id: "{first_admin_id}", token_hash: none }
    return auth.by_proof_lookup_with_id<Login>(
      proof,
      _ => :found(copy admin, Int(Role.admin)),
      id_of,
    )
  }

  auth.by_hash_with_id(request.bearer(), find_login, id_of)
}

fn find_login(take hash: [u8; 32]) -> auth.LookupResult<Login> {
  owner = Accounts.whole().find_by_token<TokenOwner>("token_hash", hash) else return :unknown
  :found(Login { account_id: "{owner.id}", token_hash: hash }, Int(owner.role))
}

fn id_of(login: Login) -> Text { login.account_id }

// A change may wait for minutes after its caller was signed in, so this comes after each wait.
fn confirm_token(by: SignedIn<Login>, edit tx: Tx) {
  hash = by.id.token_hash else return
  if tx.one<Int>("select id from {Accounts.readable(by.owner())} where token_hash = {hash}")
      is none {
    fail error.new(401, "That token has been replaced.")
  }
}

fn lock_trader(by: SignedIn<Login>, edit tx: Tx, trader: auth.Owner) {
  tx.lock(trader)
  confirm_token(by, edit tx)
}

// A trader who is making a change. Their changes run one at a time, across all copies of the
// server, so none of their rows can change under a handler. Staff have no goods of their own, so
// they aren't traders.
pub check Trader { member: SignedIn<Login> }

pub Trader is verbs.Caller<Login> {
  checks = ["trader"]
  fn admit(take by: SignedIn<Login>, _given: (), edit tx: Tx) -> Trader {
    claim if succeeds { Tx.lock returned _ }

    if by.role != Int(Role.trader) { fail error.forbidden("Only a trader may do that.") }
    lock_trader(by, edit tx, by.owner())
    Trader { member: by }
  }
}

// Staff may read every trader's records, and a trader only their own.
pub type Reader = MaybeStaff<Login>

// An officer who is changing the program. They wait for the claims that are being prepared.
pub check Officer { staff: Staff<Login> }

pub Officer is verbs.Caller<Login> {
  checks = ["officer"]
  role = Int(Role.officer)
  fn admit(take by: Staff<Login>, _given: (), edit tx: Tx) -> Officer {
    _ = tx.one<Int>("select 1 from pg_advisory_xact_lock({program_lock})")
    confirm_token(http.caller_of_staff(by), edit tx)
    Officer { staff: by }
  }
}

// An officer who is acting on a trader's records. They mustn't hold the program's lock, since they
// wait for the trader's, and a claim takes the two in the other order.
pub check Caseworker { staff: Staff<Login> }

pub Caseworker is verbs.Caller<Login> {
  checks = ["officer"]
  role = Int(Role.officer)
  fn admit(take by: Staff<Login>, _given: (), edit _tx: NoDatabase) -> Caseworker {
    Caseworker { staff: by }
  }
}

// An account that's amending a trader's declaration, and holds that trader's lock. Adding lines
// takes a Trader.
pub check Amender { pub readonly account_id: Text, trader: auth.Owner }

pub fn Trader.amender(self) -> Amender {
  Amender { account_id: @member.id.account_id, trader: @member.owner() }
}

// Waits for the declaration's trader to finish any change. Read the declaration only after this.
pub fn Caseworker.amender_of(self, edit tx: Tx, declaration_id: Int) -> Amender {
  claim if succeeds {
    Tx.lock returned _ and result.account_id == @staff.id.account_id
  }

  trader = error.found(owned.owner_by_row_in(edit tx, Declarations.whole(), "id", declaration_id))
  lock_trader(http.caller_of_staff(@staff), edit tx, trader)
  Amender { account_id: @staff.id.account_id, trader }
}

// An officer who is deciding a trader's claim or recording their repayment, and holds that trader's
// lock.
pub check Settler { pub readonly account_id: Text, trader: auth.Owner }

// Waits for the claim's trader to finish any change. Read the claim only after this.
pub fn Caseworker.settler_of_claim(self, edit tx: Tx, claim_id: Int) -> Settler {
  claim if succeeds {
    Tx.lock returned _ and result.account_id == @staff.id.account_id
  }

  trader = error.found(owned.owner_by_row_in(edit tx, Claims.whole(), "id", claim_id))
  lock_trader(http.caller_of_staff(@staff), edit tx, trader)
  Settler { account_id: @staff.id.account_id, trader }
}

// Waits for the trader to finish any change. An account that isn't a trader's isn't found.
pub fn Caseworker.settler_of_trader(self, edit tx: Tx, trader_id: Int) -> Settler {
  claim if succeeds {
    Tx.lock returned _ and result.account_id == @staff.id.account_id
  }

  trader = error.found(owned.owner_by_row_in(edit tx, Accounts.whole(), "id", trader_id))
  _ = error.found(
    tx.one<Int>("select id from {Accounts.readable(trader)} where role = {Role.trader}")
  )
  lock_trader(http.caller_of_staff(@staff), edit tx, trader)
  Settler { account_id: @staff.id.account_id, trader }
}

pub check Admin { staff: Staff<Login> }

pub Admin is verbs.Caller<Login> {
  checks = ["admin"]
  role = Int(Role.admin)
  fn admit(take by: Staff<Login>, _given: (), edit tx: Tx) -> Admin {
    confirm_token(http.caller_of_staff(by), edit tx)
    Admin { staff: by }
  }
}

// A caller who may make a change. It waits for its account's turn before they're admitted.
pub trait Changer: verbs.Caller<Login> { login(by: Self.By) -> Login }

pub Trader is Changer {
  fn login(by: SignedIn<Login>) -> Login { by.id }
}

pub Officer is Changer {
  fn login(by: Staff<Login>) -> Login { by.id }
}

pub Caseworker is Changer {
  fn login(by: Staff<Login>) -> Login { by.id }
}

pub Admin is Changer {
  fn login(by: Staff<Login>) -> Login { by.id }
}

// ## Accounts

pub type Accounts {}

Accounts is tables.OfMember {
  name = "account"
  member_column = "id"
}

pub fn Admin.accounts(self) -> sql.Writable<Accounts, sql.Everyone> {
  Accounts.whole().for_staff(@staff)
}

// ## The program, which everyone reads and officers change

pub type TimeLimits {}
pub data TimeLimit is Json, Row { applies_to: Text, days: Int }

TimeLimits is tables.Unowned {
  name = "time_limit"
  Public = TimeLimit
}

pub type Substitutes {}
pub data Substitute is Json, Row { material: Text, substitute: Text }

Substitutes is tables.Unowned {
  name = "substitute"
  Public = Substitute
}

// The key of an advisory lock. Unlike a row's lock, it's granted in order, so a stream of claims
// can't keep an officer waiting.
const program_lock: Sql = "hashtext(current_schema() || '.program')"

// Keeps officers from changing the program until this transaction ends.
pub fn Trader.hold_program(self, edit tx: Tx) {
  _ = tx.one<Int>("select 1 from pg_advisory_xact_lock_shared({program_lock})")
  confirm_token(@member, edit tx)
}

pub fn time_limits() -> sql.Rows<TimeLimit> { TimeLimits.readable() }
pub fn substitutes() -> sql.Rows<Substitute> { Substitutes.readable() }

pub fn Officer.time_limits(self) -> sql.Writable<TimeLimits, sql.Everyone> {
  TimeLimits.whole().for_staff(@staff)
}

pub fn Officer.substitutes(self) -> sql.Writable<Substitutes, sql.Everyone> {
  Substitutes.whole().for_staff(@staff)
}

// ## Traders' records

fn visible<T: tables.OfMember>(reader: Reader, hidden: Hidden = :left_out) -> sql.Rows<T> {
  if reader.staff is some(staff) { return T.whole(hidden).for_staff(staff).read_only() }
  T.readable(reader.caller.owner(), hidden)
}

pub type Products {}

Products is tables.OfMember {
  name = "product"
  member_column = "trader_id"
}

pub fn products(reader: Reader) -> sql.Rows<Products> { visible<Products>(reader) }
pub fn Trader.products(self) -> sql.Writable<Products> { Products.writable(@member.owner()) }

pub type Components {}

Components is tables.OfMember {
  name = "component"
  member_column = "trader_id"
}

pub fn components(reader: Reader) -> sql.Rows<Components> { visible<Components>(reader) }
pub fn Trader.components(self) -> sql.Writable<Components> { Components.writable(@member.owner()) }

pub type Declarations {}

Declarations is tables.OfMember {
  name = "declaration"
  member_column = "trader_id"
}

pub fn declarations(reader: Reader) -> sql.Rows<Declarations> { visible<Declarations>(reader) }

pub fn Trader.declarations(self) -> sql.Writable<Declarations> {
  Declarations.writable(@member.owner())
}

pub fn Amender.declarations(self) -> sql.Writable<Declarations> { Declarations.writable(@trader) }

pub type Amendments {}

Amendments is tables.OfMember {
  name = "amendment"
  member_column = "trader_id"
}

pub fn amendments(reader: Reader) -> sql.Rows<Amendments> { visible<Amendments>(reader) }
pub fn Amender.amendments(self) -> sql.Writable<Amendments> { Amendments.writable(@trader) }
pub fn Settler.amendments(self) -> sql.Rows<Amendments> { Amendments.readable(@trader) }

pub type Claims {}

Claims is tables.OfMember {
  name = "claim"
  member_column = "trader_id"
}

pub Claims is row_ids.Table {
  Key = Int
  fn column() -> row_ids.Column { Claims.whole().ids_in("id") }
}

pub fn claims(reader: Reader) -> sql.Rows<Claims> { visible<Claims>(reader) }
pub fn Trader.claims(self) -> sql.Writable<Claims> { Claims.writable(@member.owner()) }
pub fn Settler.claims(self) -> sql.Writable<Claims> { Claims.writable(@trader) }

pub type Repayments {}

Repayments is tables.OfMember {
  name = "repayment"
  member_column = "trader_id"
}

pub fn repayments(reader: Reader) -> sql.Rows<Repayments> { visible<Repayments>(reader) }
pub fn Settler.repayments(self) -> sql.Writable<Repayments> { Repayments.writable(@trader) }

// ## Lines
// A line is never edited. An amendment replaces a declaration's line, and strikes the claims' lines
// that relied on it. A rejection releases the rest of its claim's lines. All of those are kept as
// history, which a statement only sees if it asks.

pub type ImportLines {}

ImportLines is tables.OfMember {
  name = "import_line"
  member_column = "trader_id"
  shown_if = "replaced_by is null"
}

pub fn import_lines(reader: Reader, hidden: Hidden = :left_out) -> sql.Rows<ImportLines> {
  visible<ImportLines>(reader, hidden)
}

pub fn Trader.import_lines(self) -> sql.Writable<ImportLines> {
  ImportLines.writable(@member.owner())
}

pub fn Amender.import_lines(self) -> sql.Writable<ImportLines> { ImportLines.writable(@trader) }

pub type ExportLines {}

ExportLines is tables.OfMember {
  name = "export_line"
  member_column = "trader_id"
  shown_if = "replaced_by is null"
}

pub fn export_lines(reader: Reader, hidden: Hidden = :left_out) -> sql.Rows<ExportLines> {
  visible<ExportLines>(reader, hidden)
}

pub fn Trader.export_lines(self) -> sql.Writable<ExportLines> {
  ExportLines.writable(@member.owner())
}

pub fn Amender.export_lines(self) -> sql.Writable<ExportLines> { ExportLines.writable(@trader) }

pub type ClaimLines {}

ClaimLines is tables.OfMember {
  name = "claim_line"
  member_column = "trader_id"
  shown_if = "struck_by is null and not is_released"
  outlives = ["import_line_id", "export_line_id"]
}

pub fn claim_lines(reader: Reader, hidden: Hidden = :left_out) -> sql.Rows<ClaimLines> {
  visible<ClaimLines>(reader, hidden)
}

pub fn Trader.claim_lines(self) -> sql.Writable<ClaimLines> { ClaimLines.writable(@member.owner()) }
pub fn Amender.claim_lines(self) -> sql.Writable<ClaimLines> { ClaimLines.writable(@trader) }

pub fn Settler.claim_lines(self, hidden: Hidden = :left_out) -> sql.Writable<ClaimLines> {
  ClaimLines.writable(@trader, hidden)
}
