// What import and export declarations have in common: a number, a date and numbered lines.
import error
import json { Json }
import sql { Row }
import time { Date }
import server/db { Page, Tx }
import server/http
import server/row
import ./access { Declarations, Reader, Trader }
import ./api { Added, ByTrader, Paging }

pub type Kind = imported | exported

pub Kind is Json {
  imported as "import"
  exported as "export"
}

pub Kind is Row {
  imported as "import"
  exported as "export"
}

// It has no punctuation or lower case, so the same goods can't come back under another spelling.
pub type Number = Text where is_number(it), "must be 1 to 40 capital letters or digits"

fn is_number(text: Str) -> Bool {
  1 <= text.size <= 40 and text.bytes.all(byte => byte is 'A'..='Z' | '0'..='9')
}

pub const max_lines = 1000

pub type LineNumber = Int where 1 <= it <= 999_999

pub trait Line: Equal + Copy + Owned { number(self) -> LineNumber }

pub data Declaration is Json, Row {
  id: Int,
  trader_id: Int,
  number: Text,
  date: Date,
  is_withdrawn: Bool,
}

pub data Search is http.Query { trader_id: Int? = none, number: Number? = none }

pub fn list(reader: Reader, kind: Kind, search: Search, paging: Paging) -> Page<Declaration> {
  var rows = ByTrader { trader_id: search.trader_id }.narrow(access.declarations(reader))
  if search.number is some(number) { rows = rows.where("number = {number}") }
  db.page<Declaration>(rows.where("kind = {kind}"), "id", paging.page())
}

pub fn find(edit tx: Tx, take rows: sql.Rows<Declarations>, kind: Kind, id: Int) -> Declaration {
  error.found(tx.find<Declaration>(rows.where("kind = {kind}"), id))
}

// Adds a declaration without its lines. Its number has to be free among all traders'.
pub fn add(trader: Trader, edit tx: Tx, kind: Kind, number: Number, date: Date) -> Added {
  added = tx.execute_one<Added>("""
    insert into {trader.declarations()} (kind, number, date) values ({kind}, {number}, {date})
    returning id
    """) catch error.Error { cause: :duplicate(_), .. } {
    fail error.conflict("That declaration was already submitted.", code: "number_taken")
  }

  row.required(added)
}

// Refuses a date that hasn't come yet, since those goods haven't moved, and a repeated line number.
pub fn validate<L: Line>(date: Date, lines: [L]) {
  error.check(date <= time.date(Clock.now()), "The date is in the future.")
  error.check(date.year >= 1, "There is no year 0.")
  error.check(
    Set.of(lines.map(line => line.number())).size == lines.size,
    "A line number is used twice.",
  )
}
