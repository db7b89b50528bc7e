// The refund program's time limits and permitted substitutes, which an officer enters.
import error
import json { Json }
import server/db { Page, Tx }
import server/http { SignedIn }
import server/verbs { Verbs }
import ./access { Login, Officer, Substitute, TimeLimit }
import ./api { Code, Paging }
import ./turns

pub fn add_routes(edit router: http.Router<Login>) {
  router.read("GET /time-limits", list_time_limits)
  router.read("GET /substitutes", list_substitutes)
  turns.change(edit router, "PUT /time-limits/general", set_general_limit, :small)
  turns.change(edit router, "PUT /time-limits/:material", set_material_limit, :small)
  turns.change(edit router, "DELETE /time-limits/:material", remove_material_limit, :small)
  turns.change(edit router, "PUT /substitutes/:material/:substitute", permit_substitute, :small)
  turns.change(
    edit router,
    "DELETE /substitutes/:material/:substitute",
    withdraw_substitute,
    :small,
  )
}

// A time limit applies to a material, or else is the general one. No Code is in lower case.
const general: Str = "general"

pub type Days = Int where 1 <= it <= 36_500
data NewLimit is Json { days: Days }

// Fails until there is one, since nobody can say when an import expires.
pub fn general_limit(edit tx: Tx) -> Days {
  tx.one<Days>("select days from {access.time_limits()} where applies_to = {general}")
    else fail error.conflict(
      "An officer has to set the general time limit first.",
      code: "no_time_limit",
    )
}

fn list_time_limits(_: SignedIn<Login>, paging: Paging) -> Page<TimeLimit> {
  db.page<TimeLimit>(access.time_limits(), "applies_to", paging.page())
}

fn set_general_limit(officer: Officer, edit tx: Tx, new: NewLimit) {
  set_limit(officer, edit tx, general, new.days)
}

fn set_material_limit(officer: Officer, edit tx: Tx, material: Code, new: NewLimit) {
  set_limit(officer, edit tx, material, new.days)
}

fn set_limit(officer: Officer, edit tx: Tx, applies_to: Str, days: Days) {
  tx.execute("""
    insert into {officer.time_limits()} (applies_to, days) values ({applies_to}, {days})
    on conflict (applies_to) do update set days = excluded.days
    """)
}

fn remove_material_limit(officer: Officer, edit tx: Tx, material: Code) {
  tx.must_change("delete from {officer.time_limits()} where applies_to = {material}")
}

fn list_substitutes(_: SignedIn<Login>, paging: Paging) -> Page<Substitute> {
  db.page<Substitute>(access.substitutes(), "material, substitute", paging.page())
}

// Imports of `substitute` may then support exports that are made of `material`, unit for unit.
fn permit_substitute(officer: Officer, edit tx: Tx, material: Code, substitute: Code) {
  error.check(material != substitute, "A material can't be its own substitute.")
  tx.execute("""
    insert into {officer.substitutes()} (material, substitute) values ({material}, {substitute})
    on conflict (material, substitute) do nothing
    """)
}

fn withdraw_substitute(officer: Officer, edit tx: Tx, material: Code, substitute: Code) {
  tx.must_change("""
    delete from {officer.substitutes()} where material = {material} and substitute = {substitute}
    """)
}
