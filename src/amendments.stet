// An amendment restates a whole declaration. imports.stet and exports.stet take the requests, and
// replace their own lines.
import error
import json { Json }
import sql { Row }
import time { Date }
import server/db { Page, Tx }
import server/http
import server/row
import server/verbs { Verbs }
import ./access { Amender, Login, Reader }
import ./api { Added, ByTrader, Paging }
import ./declarations { Declaration, Line }

pub fn add_routes(edit router: http.Router<Login>) {
  router.read("GET /amendments", list_amendments)
}

pub type Reason = Text where 1 <= it.char_count() <= 1000

// What an officer sends for an amendment that keeps the date and leaves no lines.
pub data Withdrawal is Json { reason: Reason }

// The numbers of the lines that no longer hold, and the lines to add.
pub data Changes<L> { stale: List<Int>, fresh: List<L> }

// A new date changes every line, since it decides which imports and exports go together.
pub fn changes<L: Line>(before: [L], after: [L], has_new_date: Bool) -> Changes<L> {
  // No line outlasts a change to it or to its date.
  claim every line in before {
    if has_new_date or not after.has(line) { result.stale.has(line.number()) }
  }

  // Only such a line's number is stale, so claims on the others stand.
  claim every number in result.stale {
    any line in before {
      line.number() == number and (has_new_date or not after.has(line))
    }
  }

  // Each line of the amendment is there afterward, and none is added beside itself.
  claim every line in after {
    result.fresh.has(line) == (has_new_date or not before.has(line))
  }

  claim every line in result.fresh { after.has(line) }

  Changes {
    stale: before
      .filter(line => has_new_date or not after.has(line))
      .map(line => Int(line.number())),
    fresh: after.filter(line => has_new_date or not before.has(line)),
  }
}

// Saves the amendment and the declaration's new date. One that leaves no lines withdraws the
// declaration, which frees its number.
pub fn record<L: Line>(
  amender: Amender,
  edit tx: Tx,
  declaration: Declaration,
  before: [L],
  reason: Reason,
  date: Date,
  after: [L],
) -> (Added, Changes<L>) {
  declarations.validate(date, after)
  if declaration.is_withdrawn {
    fail error.conflict("That declaration was withdrawn.", code: "withdrawn")
  }

  changed = changes(before, after, has_new_date: date != declaration.date)
  numbers = Set.of(changed.stale + changed.fresh.map(line => Int(line.number()))).keys().sorted()
  if numbers.is_empty() {
    fail error.conflict("That would change nothing.", code: "no_change")
  }

  tx.must_change("""
    update {amender.declarations()} set date = {date}, is_withdrawn = {after.is_empty()}
    where id = {declaration.id}
    """)
  added = row.required(tx.execute_one<Added>("""
    insert into {amender.amendments()} (declaration_id, amended_by, reason, changed_lines)
    values ({declaration.id}, {amender.account_id}::int8, {reason}, {numbers}::int8[]) returning id
    """))
  (added, changed)
}

pub data Amendment is Json, Row {
  id: Int,
  trader_id: Int,
  declaration_id: Int,
  amended_at: Moment,
  amended_by: Int,
  reason: Text,
  changed_lines: List<Int>,
}

pub data ByDeclaration is http.Query { trader_id: Int? = none, declaration_id: Int? = none }

pub fn ByDeclaration.amendments(self, reader: Reader) -> sql.Rows<Amendment> {
  // Older builds saved no `amended_by`, and only let a trader amend.
  all: sql.Rows<Amendment> = """
    select id, trader_id, declaration_id, amended_at, coalesce(amended_by, trader_id) as amended_by,
      reason, changed_lines
    from {access.amendments(reader)}
    """
  rows = ByTrader { trader_id: @trader_id }.narrow(all)
  if @declaration_id is some(id) { rows.where("declaration_id = {id}") } else { rows }
}

fn list_amendments(reader: Reader, by: ByDeclaration, paging: Paging) -> Page<Amendment> {
  db.page<Amendment>(by.amendments(reader), "id", paging.page())
}
