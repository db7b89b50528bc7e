// Submits and shows declarations, which have a number, a date and numbered lines. Imports and
// exports differ only in their lines, so all of this serves both.
import error
import format
import json { Json }
import sql { Row }
import time { Date }
import server/db { Page, Tx }
import server/http
import server/row
import ./access { Amender, Declarations, Reader, Trader }
import ./api { Added, ByTrader, Paging }

pub type Kind = imported | exported

pub Kind is Json {
  imported as "import"
  exported as "export"
}

pub Kind is Row {
  imported as "import"
  exported as "export"
}

// It has no punctuation or lower case, so the same goods can't come back under another spelling.
pub type Number = Text where is_number(it), "must be 1 to 40 capital letters or digits"

fn is_number(text: Str) -> Bool {
  1 <= text.size <= 40 and text.bytes.all(byte => byte is 'A'..='Z' | '0'..='9')
}

pub const max_lines = 1000

pub type LineNumber = Int where 1 <= it <= 999_999

// A line of an import or of an export, and all else that differs between the two.
pub trait Line: Equal + Copy + Owned + Json + Row {
  type Table: sql.Named
  const kind: Kind
  const claim_line_column: Sql  // The column by which a claim's line relies on one of these.

  line_number(self) -> LineNumber
  readable_by(reader: Reader) -> sql.Rows<Self.Table> fails error.Error
  writable_by(amender: Amender) -> sql.Writable<Self.Table> fails error.Error
  insert(trader: Trader, edit tx: Tx, declaration_id: Int, date: Date, lines: [Self])
    fails error.Error
}

pub data Declaration is Json, Row {
  id: Int,
  trader_id: Int,
  number: Text,
  date: Date,
  is_withdrawn: Bool,
}

// ## Reading

pub data Search is http.Query { trader_id: Int? = none, number: Number? = none }

pub fn list(reader: Reader, kind: Kind, search: Search, paging: Paging) -> Page<Declaration> {
  var rows = ByTrader { trader_id: search.trader_id }.narrow(access.declarations(reader))
  if search.number is some(number) { rows = rows.where("number = {number}") }
  db.page<Declaration>(rows.where("kind = {kind}"), "id", paging.page())
}

pub data WithLines<L> { declaration: format.Flat<Declaration>, lines: List<L> }

pub WithLines<L: Json> is Json

pub fn show<L: Line>(reader: Reader, edit tx: Tx, id: Int) -> WithLines<L> {
  declaration = find(edit tx, access.declarations(reader), L.kind, id)
  lines = lines_of<L>(edit tx, L.readable_by(reader), declaration)
  WithLines { declaration: format.Flat(declaration), lines }
}

pub fn find(edit tx: Tx, take rows: sql.Rows<Declarations>, kind: Kind, id: Int) -> Declaration {
  error.found(tx.find<Declaration>(rows.where("kind = {kind}"), id))
}

pub fn lines_of<L: Line>(
  edit tx: Tx,
  rows: sql.Rows<L.Table>,
  declaration: Declaration,
) -> List<L> {
  tx.all<L>("""
    select * from {rows}
    where trader_id = {declaration.trader_id} and declaration_id = {declaration.id} order by line
    """)
}

// ## Submitting

pub type Lines<L> = List<L> where 1 <= it.size <= max_lines
pub data Submission<L> { number: Number, date: Date, lines: Lines<L> }

pub Submission<L: Json> is Json

// Its number has to be free among all traders' declarations of its kind.
pub fn submit<L: Line>(trader: Trader, edit tx: Tx, new: Submission<L>) -> Added {
  validate(new.date, new.lines)
  inserted = tx.execute_one<Added>("""
    insert into {trader.declarations()} (kind, number, date)
    values ({L.kind}, {new.number}, {new.date}) returning id
    """) catch error.Error { cause: :duplicate(_), .. } {
    fail error.conflict("That declaration was already submitted.", code: "number_taken")
  }

  added = row.required(inserted)
  L.insert(trader, edit tx, added.id, new.date, new.lines)
  added
}

// Refuses a date that hasn't come yet, since those goods haven't moved, and a repeated line number.
pub fn validate<L: Line>(date: Date, lines: [L]) {
  error.check(date <= time.date(Clock.now()), "The date is in the future.")
  error.check(date.year >= 1, "There is no year 0.")
  error.check(
    Set.of(lines.map(line => line.line_number())).size == lines.size,
    "A line number is used twice.",
  )
}
