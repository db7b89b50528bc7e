// Import declarations, whose lines say what came in and how much duty was paid on it.
import format
import json { Json }
import sql { Row }
import time { Date }
import server/db { Page, Tx }
import server/http { Created }
import server/verbs { Verbs }
import ./access { Amender, Caseworker, ImportLines, Login, Reader, Trader }
import ./amendments { Reason, Withdrawal }
import ./amounts { Duty, PositiveQuantity }
import ./api { Added, Code, Paging }
import ./declarations { Declaration, LineNumber, Number, Search, max_lines }
import ./turns

pub fn add_routes(edit router: http.Router<Login>) {
  router.read("GET /imports", list_imports)
  router.query("GET /imports/:id", show_import)
  router.with(api.small_change, group => turns.change(edit group, "POST /imports", add_import))
  router.with(api.large_change, group => {
    turns.change(edit group, "POST /imports/:id/amendments", amend_import)
    turns.change(edit group, "POST /imports/:id/withdrawal", withdraw_import)
  })
}

data ImportLine is Json, Row {
  line: LineNumber,
  material: Code,
  quantity: PositiveQuantity,
  duty: Duty,
}

ImportLine is declarations.Line {
  fn number(self) -> LineNumber { @line }
}

type Lines = List<ImportLine> where 1 <= it.size <= max_lines
type AmendedLines = List<ImportLine> where it.size <= max_lines

data NewImport is Json { number: Number, date: Date, lines: Lines }
data AmendedImport is Json { reason: Reason, date: Date, lines: AmendedLines }
data Import is Json { declaration: format.Flat<Declaration>, lines: List<ImportLine> }
data LineRow is Row { declaration_id: Int, imported_on: Date, line: ImportLine }

fn list_imports(reader: Reader, search: Search, paging: Paging) -> Page<Declaration> {
  declarations.list(reader, :imported, search, paging)
}

fn show_import(reader: Reader, edit tx: Tx, id: Int) -> Import {
  declaration = declarations.find(edit tx, access.declarations(reader), :imported, id)
  lines = lines_of(edit tx, access.import_lines(reader), declaration)
  Import { declaration: format.Flat(declaration), lines }
}

fn add_import(trader: Trader, edit tx: Tx, new: NewImport) -> Created<Added> {
  declarations.validate(new.date, new.lines)
  added = declarations.add(trader, edit tx, :imported, new.number, new.date)
  add_lines(trader, edit tx, added.id, new.date, new.lines)
  Created(added)
}

fn amend_import(trader: Trader, edit tx: Tx, id: Int, new: AmendedImport) -> Created<Added> {
  declaration = declarations.find(edit tx, trader.declarations().read_only(), :imported, id)
  (amendment, fresh) =
    amend(trader.amender(), edit tx, declaration, new.reason, new.date, new.lines)
  add_lines(trader, edit tx, id, new.date, fresh)
  Created(amendment)
}

fn withdraw_import(officer: Caseworker, edit tx: Tx, id: Int, new: Withdrawal) -> Created<Added> {
  claim before amendments.record<ImportLine>(_, _, found, _, reason, date, after) {
    after.is_empty() and date == found.date and reason == new.reason
  }

  claim add_lines never called

  amender = officer.amender_of(edit tx, id)
  declaration = declarations.find(edit tx, amender.declarations().read_only(), :imported, id)
  (amendment, _) = amend(amender, edit tx, declaration, new.reason, declaration.date, [])
  Created(amendment)
}

// Saves the amendment, and strikes what relied on the lines that it replaces. Returns it, and the
// lines that are still to be added.
fn amend(
  amender: Amender,
  edit tx: Tx,
  declaration: Declaration,
  reason: Reason,
  date: Date,
  after: [ImportLine],
) -> (Added, List<ImportLine>) {
  before = lines_of(edit tx, amender.import_lines().read_only(), declaration)
  (amendment, changed) =
    amendments.record(amender, edit tx, declaration, before, reason, date, after)

  replaced = tx.execute_all<Int>("""
    update {amender.import_lines()} set replaced_by = {amendment.id}
    where declaration_id = {declaration.id} and line = any({changed.stale}) returning id
    """)
  tx.execute("""
    update {amender.claim_lines()} set struck_by = {amendment.id}
    where import_line_id = any({replaced})
    """)
  (amendment, changed.fresh)
}

fn lines_of(
  edit tx: Tx,
  rows: sql.Rows<ImportLines>,
  declaration: Declaration,
) -> List<ImportLine> {
  tx.all<ImportLine>("""
    select * from {rows}
    where trader_id = {declaration.trader_id} and declaration_id = {declaration.id} order by line
    """)
}

fn add_lines(trader: Trader, edit tx: Tx, declaration_id: Int, date: Date, lines: [ImportLine]) {
  rows = lines.map(line => LineRow { declaration_id, imported_on: date, line })
  _ = tx.insert_all(trader.import_lines(), rows)
}
