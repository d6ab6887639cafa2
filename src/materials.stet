// The routes for the workshop's materials.
import error
import json { Json }
import server/db { Page, Tx }
import server/http { Created }
import server/owned
import server/row_ids { Id }
import server/verbs { Verbs }
import ./access { Bearer, Materials, Member }
import ./labels { Label }
import ./workshop/material { Material, Minutes, Product, Uses }
import ./workshop/sizes { Shrinkage }

pub fn add_routes(edit router: http.Router<Bearer>) {
  router.change("POST /materials", add_material)
  router.read("GET /materials", list_materials)
  router.change("PATCH /materials/:id", set_stock)
}

// Returns the material that a request's field names.
pub fn named(edit tx: Tx, id: Id<Materials>, field: Str = "material_id") -> Material {
  error.check_field(field, tx.find<Material>(access.materials(), id), "isn't a material")
}

data NewMaterial is Json {
  name: Label,
  makes: Product,
  shrinkage_percent: Shrinkage,
  minutes: Minutes,
  uses: Uses?,
}

fn add_material(_: Member, edit tx: Tx, new: NewMaterial) -> Created<Material> {
  match new.makes {
    :mold =>
      error.check(new.uses is some(uses) and uses > 0, "a mold material needs 1 or more uses")
    :cast => error.check(new.uses is none, "only a mold material has uses")
  }

  added = tx.execute_one<Material>("""
    insert into {access.materials()} (name, makes, shrinkage_percent, minutes, uses)
    values ({new.name}, {new.makes}, {new.shrinkage_percent}, {new.minutes}, {new.uses})
    on conflict do nothing returning *
    """)
    else fail name_taken()

  Created(added)
}

fn list_materials(_: Member, paging: owned.Wanted<100>) -> Page<Material> {
  db.page<Material>(access.materials(), "id", paging.page())
}

data Stock is Json { in_stock: Bool }

// A material that was entered wrongly is taken out of stock, and added again.
fn set_stock(_: Member, edit tx: Tx, id: Int, stock: Stock) -> Material {
  before = error.found(tx.find<Material>(access.materials(), id))
  namesake = tx.one<Int>("""
    select id from {access.materials()}
    where in_stock and name = {before.name} and makes = {before.makes} and id <> {id}
    """)
  if stock.in_stock and namesake is not none { fail name_taken() }

  after = Material { ..copy before, in_stock: stock.in_stock }
  tx.save(access.materials(), before, after)
  after
}

fn name_taken() -> error.Error {
  error.conflict("a material of that name is already in stock", code: "name_taken")
}
