// Which materials can't be taken from which.
import json { Json }
import sql { Row }
import server/row_ids { Id }
import /src/access { Clashes, Materials }
import ./material { Material }

// While it's in force, a piece in `material_id` can't be taken from one in `parent_material_id`.
pub data Clash {
  id: Id<Clashes>,
  parent_material_id: Id<Materials>,
  material_id: Id<Materials>?,  // If it's none, nothing at all can be taken.
  reason: Text,
  in_force: Bool,
}

pub Clash is Json
pub Clash is Row

// Whether the clash stops a piece in `material` being taken from one in `parent`. A sculpture has
// no material, so there `parent` is none.
spec fn covers(clash: Clash, parent: Id<Materials>?, material: Id<Materials>) -> Bool {
  if not clash.in_force or parent != some(clash.parent_material_id) { return false }
  named = clash.material_id else return true
  named == material
}

pub spec fn is_barred(clashes: [Clash], parent: Id<Materials>?, material: Id<Materials>) -> Bool {
  any clash in clashes { covers(clash, parent, material) }
}

// Whether no step clashes, if these are taken in turn from a piece in `source`.
pub spec fn is_clear(clashes: [Clash], source: Id<Materials>?, way: [Material]) -> Bool {
  (way.size == 0 or not is_barred(clashes, source, way[0].id))
    and every i in 1..way.size { not is_barred(clashes, way[i - 1].id, way[i].id) }
}

pub fn Clash.bars(self, parent: Id<Materials>?, material: Id<Materials>) -> Bool {
  claim result == covers(self, parent, material)

  @in_force and parent == @parent_material_id and (@material_id is none or @material_id == material)
}

// Returns a clash that one of these steps meets, if there is one.
pub fn first_met(clashes: [Clash], source: Id<Materials>?, way: [Material]) -> Clash? {
  claim (result is none) == is_clear(clashes, source, way)
  claim if result is some(met) { clashes.has(met) and not is_clear([met], source, way) }

  for at, material in way {
    parent = if at == 0 { source } else { way[at - 1].id }
    if clashes.first_where(clash => clash.bars(parent, material.id)) is some(met) { return met }
  }

  none
}
