// Import declarations, whose lines say what came in and how much duty was paid on it. What they
// have in common with exports is in declarations.stet and amendments.stet.
import json { Json }
import sql { Row }
import time { Date }
import server/db { Page, Tx }
import server/http { Created }
import server/verbs { Verbs }
import ./access { Amender, Caseworker, ImportLines, Login, Reader, Trader }
import ./amendments { Restatement, Withdrawal }
import ./amounts { Duty, PositiveQuantity }
import ./api { Added, Code, Paging }
import ./declarations { Declaration, LineNumber, Search, Submission, WithLines }
import ./turns

pub fn add_routes(edit router: http.Router<Login>) {
  router.read("GET /imports", list_imports)
  router.query("GET /imports/:id", show_import)
  turns.change(edit router, "POST /imports", add_import, :small)
  turns.change(edit router, "POST /imports/:id/amendments", amend_import, :large)
  turns.change(edit router, "POST /imports/:id/withdrawal", withdraw_import, :large)
}

fn list_imports(reader: Reader, search: Search, paging: Paging) -> Page<Declaration> {
  declarations.list(reader, :imported, search, paging)
}

fn show_import(reader: Reader, edit tx: Tx, id: Int) -> WithLines<ImportLine> {
  declarations.show<ImportLine>(reader, edit tx, id)
}

fn add_import(trader: Trader, edit tx: Tx, new: Submission<ImportLine>) -> Created<Added> {
  Created(declarations.submit(trader, edit tx, new))
}

fn amend_import(
  trader: Trader,
  edit tx: Tx,
  id: Int,
  new: Restatement<ImportLine>,
) -> Created<Added> {
  Created(amendments.amend(trader, edit tx, id, new))
}

fn withdraw_import(officer: Caseworker, edit tx: Tx, id: Int, new: Withdrawal) -> Created<Added> {
  claim before amendments.record_and_strike<ImportLine>(_, _, found, asked, _) {
    asked.lines.is_empty() and asked.date == found.date and asked.reason == new.reason
  }

  claim ImportLine.insert never called

  Created(amendments.withdraw<ImportLine>(officer, edit tx, id, new))
}

data ImportLine is Json, Row {
  line: LineNumber,
  material: Code,
  quantity: PositiveQuantity,
  duty: Duty,
}

data LineRow is Row { declaration_id: Int, imported_on: Date, line: ImportLine }

ImportLine is declarations.Line {
  Table = ImportLines
  kind = :imported
  claim_line_column = "import_line_id"

  fn line_number(self) -> LineNumber { @line }
  fn readable_by(reader: Reader) -> sql.Rows<ImportLines> { access.import_lines(reader) }
  fn writable_by(amender: Amender) -> sql.Writable<ImportLines> { amender.import_lines() }

  fn insert(trader: Trader, edit tx: Tx, declaration_id: Int, date: Date, lines: [ImportLine]) {
    rows = lines.map(line => LineRow { declaration_id, imported_on: date, line })
    _ = tx.insert_all(trader.import_lines(), rows)
  }
}
