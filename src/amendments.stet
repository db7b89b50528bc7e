// An amendment restates a whole declaration. It replaces the lines that differ, and strikes the
// claims' lines that relied on them. All of this serves both imports and exports.
import error
import json { Json }
import sql { Row }
import time { Date }
import server/db { Page, Tx }
import server/http
import server/row
import server/verbs { Verbs }
import ./access { Amender, Caseworker, Login, Reader, Trader }
import ./api { Added, ByTrader, Paging }
import ./declarations { Declaration, Line, max_lines }

pub fn add_routes(edit router: http.Router<Login>) {
  router.read("GET /amendments", list_amendments)
}

// ## Amending and withdrawing

pub type Reason = Text where 1 <= it.char_count() <= 1000

pub type AmendedLines<L> = List<L> where it.size <= max_lines

// A declaration as it should be. With no lines it's withdrawn, which frees its number.
pub data Restatement<L> { reason: Reason, date: Date, lines: AmendedLines<L> }

pub Restatement<L: Json> is Json

pub fn amend<L: Line>(trader: Trader, edit tx: Tx, id: Int, new: Restatement<L>) -> Added {
  amender = trader.amender()
  declaration = declarations.find(edit tx, amender.declarations().read_only(), L.kind, id)
  changed = check_changes(amender, edit tx, declaration, new)
  amendment = record_and_strike(amender, edit tx, declaration, new, changed)
  L.insert(trader, edit tx, id, new.date, changed.fresh)
  amendment
}

pub data Withdrawal is Json { reason: Reason }

// An officer's amendment, which keeps the date and leaves no lines.
pub fn withdraw<L: Line>(officer: Caseworker, edit tx: Tx, id: Int, new: Withdrawal) -> Added {
  amender = officer.amender_of(edit tx, id)
  declaration = declarations.find(edit tx, amender.declarations().read_only(), L.kind, id)
  emptied = Restatement<L> { reason: new.reason, date: declaration.date, lines: [] }
  changed = check_changes(amender, edit tx, declaration, emptied)
  record_and_strike(amender, edit tx, declaration, emptied, changed)
}

// The numbers of the lines that no longer hold, and the lines to add.
data Changes<L> { stale: List<Int>, fresh: List<L> }

// Returns what `new` would change, or refuses it.
fn check_changes<L: Line>(
  amender: Amender,
  edit tx: Tx,
  declaration: Declaration,
  new: Restatement<L>,
) -> Changes<L> {
  declarations.validate(new.date, new.lines)
  if declaration.is_withdrawn {
    fail error.conflict("That declaration was withdrawn.", code: "withdrawn")
  }

  before = declarations.lines_of<L>(edit tx, L.writable_by(amender).read_only(), declaration)
  changed = changes(before, new.lines, has_new_date: new.date != declaration.date)
  if changed.stale.is_empty() and changed.fresh.is_empty() {
    fail error.conflict("That would change nothing.", code: "no_change")
  }

  changed
}

// A new date changes every line, since it decides which imports and exports go together.
fn changes<L: Line>(before: [L], after: [L], has_new_date: Bool) -> Changes<L> {
  // No line outlasts a change to it or to its date.
  claim every line in before {
    if has_new_date or not after.has(line) { result.stale.has(line.line_number()) }
  }

  // Only such a line's number is stale, so claims on the others stand.
  claim every number in result.stale {
    any line in before {
      line.line_number() == number and (has_new_date or not after.has(line))
    }
  }

  // Each line of the amendment is there afterward, and none is added beside itself.
  claim every line in after {
    result.fresh.has(line) == (has_new_date or not before.has(line))
  }

  claim every line in result.fresh { after.has(line) }

  Changes {
    stale: before
      .filter(line => has_new_date or not after.has(line))
      .map(line => Int(line.line_number())),
    fresh: after.filter(line => has_new_date or not before.has(line)),
  }
}

// Saves the amendment and the declaration's new date, marks the stale lines as replaced, and
// strikes the claims' lines that relied on them.
fn record_and_strike<L: Line>(
  amender: Amender,
  edit tx: Tx,
  declaration: Declaration,
  new: Restatement<L>,
  changed: Changes<L>,
) -> Added {
  tx.must_change("""
    update {amender.declarations()} set date = {new.date}, is_withdrawn = {new.lines.is_empty()}
    where id = {declaration.id}
    """)
  numbers =
    Set.of(changed.stale + changed.fresh.map(line => Int(line.line_number()))).keys().sorted()
  amendment = row.required(tx.execute_one<Added>("""
    insert into {amender.amendments()} (declaration_id, amended_by, reason, changed_lines)
    values ({declaration.id}, {amender.account_id}::int8, {new.reason}, {numbers}::int8[])
    returning id
    """))

  replaced = tx.execute_all<Int>("""
    update {L.writable_by(amender)} set replaced_by = {amendment.id}
    where declaration_id = {declaration.id} and line = any({changed.stale}) returning id
    """)
  tx.execute("""
    update {amender.claim_lines()} set struck_by = {amendment.id}
    where {L.claim_line_column} = any({replaced})
    """)
  amendment
}

// ## Listing

pub data Amendment is Json, Row {
  id: Int,
  trader_id: Int,
  declaration_id: Int,
  amended_at: Moment,
  amended_by: Int,
  reason: Text,
  changed_lines: List<Int>,
}

pub data ByDeclaration is http.Query { trader_id: Int? = none, declaration_id: Int? = none }

pub fn ByDeclaration.amendments(self, reader: Reader) -> sql.Rows<Amendment> {
  // Older builds saved no `amended_by`, and only let a trader amend.
  all: sql.Rows<Amendment> = """
    select id, trader_id, declaration_id, amended_at, coalesce(amended_by, trader_id) as amended_by,
      reason, changed_lines
    from {access.amendments(reader)}
    """
  rows = ByTrader { trader_id: @trader_id }.narrow(all)
  if @declaration_id is some(id) { rows.where("declaration_id = {id}") } else { rows }
}

fn list_amendments(reader: Reader, by: ByDeclaration, paging: Paging) -> Page<Amendment> {
  db.page<Amendment>(by.amendments(reader), "id", paging.page())
}
