// What several routes' requests and replies have in common.
import json { Json }
import sql { Row }
import server/http
import server/owned

// Reads a list's `after` and `limit` from the query string.
pub type Paging = owned.Wanted<500>

pub data Added is Json, Row { id: Int }

// Names a material or a product. It has no lower case, so that each has one spelling.
pub type Code = Text where is_code(it), "must be 1 to 40 capital letters, digits, dots or hyphens"

fn is_code(text: Str) -> Bool {
  1 <= text.size <= 40 and text.bytes.all(byte => byte is 'A'..='Z' | '0'..='9' | '.' | '-')
}

// Lets staff narrow a list to one trader's records.
pub data ByTrader is http.Query { trader_id: Int? = none }

pub fn ByTrader.narrow<T: sql.Named>(self, take rows: sql.Rows<T>) -> sql.Rows<T> {
  if @trader_id is some(id) { rows.where("trader_id = {id}") } else { rows }
}
