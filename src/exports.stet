// Export declarations, whose lines say how much of each product left. What they have in
// common with imports is in declarations.stet and amendments.stet.
import error
import json { Json }
import sql { Row }
import time { Date }
import server/db { Page, Tx }
import server/http { Created }
import server/verbs { Verbs }
import ./access { Amender, Caseworker, ExportLines, Login, Reader, Trader }
import ./amendments { Restatement, Withdrawal }
import ./amounts { PositiveQuantity }
import ./api { Added, Code, Paging }
import ./declarations { Declaration, LineNumber, Search, Submission, WithLines }
import ./turns

pub fn add_routes(edit router: http.Router<Login>) {
  router.read("GET /exports", list_exports)
  router.query("GET /exports/:id", show_export)
  turns.change(edit router, "POST /exports", add_export, :small)
  turns.change(edit router, "POST /exports/:id/amendments", amend_export, :large)
  turns.change(edit router, "POST /exports/:id/withdrawal", withdraw_export, :large)
}

fn list_exports(reader: Reader, search: Search, paging: Paging) -> Page<Declaration> {
  declarations.list(reader, :exported, search, paging)
}

fn show_export(reader: Reader, edit tx: Tx, id: Int) -> WithLines<ExportLine> {
  declarations.show<ExportLine>(reader, edit tx, id)
}

fn add_export(trader: Trader, edit tx: Tx, new: Submission<ExportLine>) -> Created<Added> {
  Created(declarations.submit(trader, edit tx, new))
}

fn amend_export(
  trader: Trader,
  edit tx: Tx,
  id: Int,
  new: Restatement<ExportLine>,
) -> Created<Added> {
  Created(amendments.amend(trader, edit tx, id, new))
}

fn withdraw_export(officer: Caseworker, edit tx: Tx, id: Int, new: Withdrawal) -> Created<Added> {
  claim before amendments.record_and_strike<ExportLine>(_, _, found, asked, _) {
    asked.lines.is_empty() and asked.date == found.date and asked.reason == new.reason
  }

  claim ExportLine.insert never called

  Created(amendments.withdraw<ExportLine>(officer, edit tx, id, new))
}

data ExportLine is Json, Row { line: LineNumber, product: Code, quantity: PositiveQuantity }
data LineRow is Row { declaration_id: Int, exported_on: Date, line: ExportLine }

ExportLine is declarations.Line {
  Table = ExportLines
  kind = :exported
  claim_line_column = "export_line_id"

  fn line_number(self) -> LineNumber { @line }
  fn readable_by(reader: Reader) -> sql.Rows<ExportLines> { access.export_lines(reader) }
  fn writable_by(amender: Amender) -> sql.Writable<ExportLines> { amender.export_lines() }

  fn insert(trader: Trader, edit tx: Tx, declaration_id: Int, date: Date, lines: [ExportLine]) {
    check_products(trader, edit tx, lines)
    rows = lines.map(line => LineRow { declaration_id, exported_on: date, line })
    _ = tx.insert_all(trader.export_lines(), rows)
  }
}

fn check_products(trader: Trader, edit tx: Tx, lines: [ExportLine]) {
  codes: List<Text> = lines.map(line => copy line.product)
  known = Set.of(tx.all<Text>("select code from {trader.products()} where code = any({codes})"))
  if lines.first_where(line => not known.has(line.product)) is some(unknown) {
    fail error.new(
      422,
      "Line {unknown.line} has a product that you haven't entered.",
      code: "unknown_product",
    )
  }
}
