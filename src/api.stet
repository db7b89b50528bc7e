// What several routes' requests and replies have in common.
import json { Json }
import sql { Row }
import server/owned

// Reads a list's `after` and `limit` from the query string.
pub type Paging = owned.Wanted<500>

pub data Added is Json, Row { id: Int }
