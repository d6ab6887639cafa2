// Pieces, materials and orders for tests that use no database.
import server/row_ids { Id }
import /src/access { Clashes, Materials, Pieces }
import ./clash { Clash }
import ./material { Material, Minutes, Product }
import ./piece { Kind, Piece }
import ./recipe { Order }
import ./sizes { Millimeters, Shrinkage, Tolerance }

pub fn a_material(id: Int, makes: Product, shrinkage: Shrinkage, minutes: Minutes) -> Material {
  Material {
    id: Id<Materials>(id),
    name: "material {id}",
    makes,
    shrinkage_percent: shrinkage,
    minutes,
    uses: if makes == :mold { 5 } else { none },
    in_stock: true,
  }
}

// An intact piece of design 1.
pub fn a_piece(id: Int, kind: Kind, size: Millimeters) -> Piece {
  Piece {
    id: Id<Pieces>(id),
    name: "piece {id}",
    kind,
    design_id: Id<Pieces>(1),
    parent_id: none,
    material_id: none,
    size_mm: size,
    condition: :intact,
    uses_left: if kind == :mold { 5 } else { none },
    reservations: 0,
    replaced_by_id: none,
  }
}

// An intact mold or cast of design 1.
pub fn made_in(material: Material, id: Int, size: Millimeters) -> Piece {
  Piece {
    ..a_piece(id, if material.makes == :mold { :mold } else { :cast }, size),
    material_id: material.id,
  }
}

// An order to replace a damaged cast of design 1.
pub fn an_order(wanted: Material, size: Millimeters, tolerance: Tolerance) -> Order {
  torn = Piece { ..a_piece(99, :cast, size), condition: :damaged }
  Order { piece: torn, material_id: wanted.id, size, tolerance, clashes: [] }
}

// With no material, nothing can be taken from the other.
pub fn a_clash(material: Material?, from: Material) -> Clash {
  Clash {
    id: Id<Clashes>(1),
    parent_material_id: from.id,
    material_id: material?.id,
    reason: "it doesn't set",
    in_force: true,
  }
}
