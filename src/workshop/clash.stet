// Which materials can't be taken from which.
import json { Json }
import sql { Row }
import server/row_ids { Id }
import /src/access { Clashes, Materials }

// While it's in force, a piece in `material_id` can't be taken from one in `parent_material_id`.
pub data Clash {
  id: Id<Clashes>,
  parent_material_id: Id<Materials>,
  material_id: Id<Materials>?,  // If it's none, nothing at all can be taken.
  reason: Text,
  in_force: Bool,
}

pub Clash is Json
pub Clash is Row
