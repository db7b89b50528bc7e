// Export declarations, whose lines say how much of each product left.
import error
import format
import json { Json }
import sql { Row }
import time { Date }
import server/db { Page, Tx }
import server/http { Created }
import server/verbs { Verbs }
import ./access { Amender, Caseworker, ExportLines, Login, Reader, Trader }
import ./amendments { Reason, Withdrawal }
import ./amounts { PositiveQuantity }
import ./api { Added, Code, Paging }
import ./declarations { Declaration, LineNumber, Number, Search, max_lines }
import ./turns

pub fn add_routes(edit router: http.Router<Login>) {
  router.read("GET /exports", list_exports)
  router.query("GET /exports/:id", show_export)
  router.with(api.small_change, group => turns.change(edit group, "POST /exports", add_export))
  router.with(api.large_change, group => {
    turns.change(edit group, "POST /exports/:id/amendments", amend_export)
    turns.change(edit group, "POST /exports/:id/withdrawal", withdraw_export)
  })
}

data ExportLine is Json, Row { line: LineNumber, product: Code, quantity: PositiveQuantity }

ExportLine is declarations.Line {
  fn number(self) -> LineNumber { @line }
}

type Lines = List<ExportLine> where 1 <= it.size <= max_lines
type AmendedLines = List<ExportLine> where it.size <= max_lines

data NewExport is Json { number: Number, date: Date, lines: Lines }
data AmendedExport is Json { reason: Reason, date: Date, lines: AmendedLines }
data Export is Json { declaration: format.Flat<Declaration>, lines: List<ExportLine> }
data LineRow is Row { declaration_id: Int, exported_on: Date, line: ExportLine }

fn list_exports(reader: Reader, search: Search, paging: Paging) -> Page<Declaration> {
  declarations.list(reader, :exported, search, paging)
}

fn show_export(reader: Reader, edit tx: Tx, id: Int) -> Export {
  declaration = declarations.find(edit tx, access.declarations(reader), :exported, id)
  lines = lines_of(edit tx, access.export_lines(reader), declaration)
  Export { declaration: format.Flat(declaration), lines }
}

fn add_export(trader: Trader, edit tx: Tx, new: NewExport) -> Created<Added> {
  declarations.validate(new.date, new.lines)
  added = declarations.add(trader, edit tx, :exported, new.number, new.date)
  add_lines(trader, edit tx, added.id, new.date, new.lines)
  Created(added)
}

fn amend_export(trader: Trader, edit tx: Tx, id: Int, new: AmendedExport) -> Created<Added> {
  declaration = declarations.find(edit tx, trader.declarations().read_only(), :exported, id)
  (amendment, fresh) =
    amend(trader.amender(), edit tx, declaration, new.reason, new.date, new.lines)
  add_lines(trader, edit tx, id, new.date, fresh)
  Created(amendment)
}

fn withdraw_export(officer: Caseworker, edit tx: Tx, id: Int, new: Withdrawal) -> Created<Added> {
  claim before amendments.record<ExportLine>(_, _, found, _, reason, date, after) {
    after.is_empty() and date == found.date and reason == new.reason
  }

  claim add_lines never called

  amender = officer.amender_of(edit tx, id)
  declaration = declarations.find(edit tx, amender.declarations().read_only(), :exported, id)
  (amendment, _) = amend(amender, edit tx, declaration, new.reason, declaration.date, [])
  Created(amendment)
}

// Saves the amendment, and strikes what relied on the lines that it replaces. Returns it, and the
// lines that are still to be added.
fn amend(
  amender: Amender,
  edit tx: Tx,
  declaration: Declaration,
  reason: Reason,
  date: Date,
  after: [ExportLine],
) -> (Added, List<ExportLine>) {
  before = lines_of(edit tx, amender.export_lines().read_only(), declaration)
  (amendment, changed) =
    amendments.record(amender, edit tx, declaration, before, reason, date, after)

  replaced = tx.execute_all<Int>("""
    update {amender.export_lines()} set replaced_by = {amendment.id}
    where declaration_id = {declaration.id} and line = any({changed.stale}) returning id
    """)
  tx.execute("""
    update {amender.claim_lines()} set struck_by = {amendment.id}
    where export_line_id = any({replaced})
    """)
  (amendment, changed.fresh)
}

fn lines_of(
  edit tx: Tx,
  rows: sql.Rows<ExportLines>,
  declaration: Declaration,
) -> List<ExportLine> {
  tx.all<ExportLine>("""
    select * from {rows}
    where trader_id = {declaration.trader_id} and declaration_id = {declaration.id} order by line
    """)
}

fn add_lines(trader: Trader, edit tx: Tx, declaration_id: Int, date: Date, lines: [ExportLine]) {
  codes: List<Text> = lines.map(line => copy line.product)
  known = Set.of(tx.all<Text>("select code from {trader.products()} where code = any({codes})"))
  if lines.first_where(line => not known.has(line.product)) is some(unknown) {
    fail error.new(
      422,
      "Line {unknown.line} has a product that you haven't entered.",
      code: "unknown_product",
    )
  }

  rows = lines.map(line => LineRow { declaration_id, exported_on: date, line })
  _ = tx.insert_all(trader.export_lines(), rows)
}
