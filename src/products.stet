// A trader's products, and the amount of each material in them.
import error
import format
import json { Json }
import sql { Row }
import server/db { Page, Tx }
import server/http { Created }
import server/verbs { Verbs }
import ./access { Login, Reader, Trader }
import ./amounts { PositiveQuantity, Quantity }
import ./api { Added, ByTrader, Code, Paging }
import ./turns

pub fn add_routes(edit router: http.Router<Login>) {
  router.read("GET /products", list_products)
  router.query("GET /products/:id", show_product)
  turns.change(edit router, "POST /products", add_product, :small)
  turns.change(edit router, "PUT /products/:id", correct_product, :small)
}

// `amount` goes into one unit of the product, and includes `salable_waste`.
data Component is Json, Row {
  material: Code,
  amount: PositiveQuantity,
  salable_waste: Quantity = 0,
} where salable_waste < amount, "must have less salable_waste than its amount"

type Materials = List<Component> where 1 <= it.size <= 100, "must list 1 to 100 materials"

data NewProduct is Json { code: Code, materials: Materials }
data Correction is Json { materials: Materials }
data Product is Json, Row { id: Int, trader_id: Int, code: Text }
data FullProduct is Json { product: format.Flat<Product>, materials: List<Component> }
data ComponentRow is Row { product_id: Int, component: Component }

fn list_products(reader: Reader, by: ByTrader, paging: Paging) -> Page<Product> {
  db.page<Product>(by.narrow(access.products(reader)), "id", paging.page())
}

fn show_product(reader: Reader, edit tx: Tx, id: Int) -> FullProduct {
  product = error.found(tx.find<Product>(access.products(reader), id))
  materials = tx.all<Component>("""
    select * from {access.components(reader)}
    where trader_id = {product.trader_id} and product_id = {id} order by material
    """)
  FullProduct { product: format.Flat(product), materials }
}

fn add_product(trader: Trader, edit tx: Tx, new: NewProduct) -> Created<Added> {
  added = tx.execute_one<Added>("""
    insert into {trader.products()} (code) values ({new.code})
    on conflict (trader_id, code) do nothing returning id
    """)
    else fail error.conflict("You already have a product with that code.", code: "code_taken")

  add_components(trader, edit tx, added.id, new.materials)
  Created(added)
}

// A product's materials are fixed while a claim relies on them. Otherwise its exports could be
// claimed once for the old materials, and again for the new.
fn correct_product(trader: Trader, edit tx: Tx, id: Int, correction: Correction) {
  product = error.found(tx.find<Product>(trader.products(), id))
  claim_id = tx.one<Int>("""
    select claim_id from {trader.export_lines()} cross join lateral (
      select claim_id from {trader.claim_lines()}
      where claim_line.export_line_id = export_line.id limit 1) claimed
    where export_line.product = {product.code} limit 1
    """)
  if claim_id is not none {
    fail error.conflict("A claim relies on that product's materials.", code: "product_claimed")
  }

  tx.execute("delete from {trader.components()} where product_id = {id}")
  add_components(trader, edit tx, id, correction.materials)
}

fn add_components(trader: Trader, edit tx: Tx, product_id: Int, materials: Materials) {
  distinct_materials = Set.of(materials.map(component => copy component.material))
  error.check(distinct_materials.size == materials.size, "A material is listed twice.")
  rows = materials.map(component => ComponentRow { product_id, component })
  _ = tx.insert_all(trader.components(), rows)
}
