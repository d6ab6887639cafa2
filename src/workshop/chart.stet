// What can be taken from what, in the form that the search needs.
//
// Pieces that can give the same materials are in one *group*, and the search tells a group's pieces
// apart only by size. With no clashes, positives are one group and molds are the other.
import server/row_ids { Id }
import /src/access { Materials }
import ./clash { Clash, is_barred }
import ./material { Material, Product }
import ./piece { Piece, gives }
import ./sizes { Millimeters }

// Its pieces give `product`, in any material but those that are `barred`.
pub data Group { product: Product, barred: List<Id<Materials>> }

// A piece in this material can be taken from any of the groups in `parents`, and belongs to
// `group`.
pub data Move { material: Material, parents: List<Size>, group: Size }

// A piece that a plan could start from.
pub data Start { size: Millimeters, group: Size }

// A move or a start names a group by its place in `groups`.
pub data Chart { groups: List<Group>, moves: List<Move>, starts: List<Start> }

pub fn of(pieces: [Piece], stock: [Material], clashes: [Clash]) -> Chart {
  claim result.has_moves_for(stock, clashes)
  claim every move in result.moves { stock.has(move.material) }
  claim every piece in pieces {
    any start in result.starts { result.fits(start, piece, clashes) }
  }

  of_pieces = pieces.map(piece => group_of(gives(piece.kind), piece.material_id, stock, clashes))
  of_stock = stock.map(material => group_of(material.makes.other(), material.id, stock, clashes))
  var groups = List<Group>()
  for group in of_pieces { groups.push_unique(group) }
  for group in of_stock { groups.push_unique(group) }

  moves = List.filled_by(stock.size, at => Move {
    material: stock[at],
    parents: parents_of(stock[at], groups),
    group: place_of(of_stock[at], groups),
  })

  starts = List.filled_by(pieces.size, at => {
    Start { size: pieces[at].size_mm, group: place_of(of_pieces[at], groups) }
  })

  Chart { groups, moves, starts }
}

fn group_of(
  product: Product,
  parent: Id<Materials>?,
  stock: [Material],
  clashes: [Clash],
) -> Group {
  claim result.product == product
  claim every id in result.barred { is_barred(clashes, parent, id) }

  own = clashes.filter(clash => parent == clash.parent_material_id)
  var barred = List<Id<Materials>>()
  for material in stock {
    if material.makes == product and own.any(clash => clash.bars(parent, material.id)) {
      barred.push(material.id)
    }
  }

  Group { product, barred }
}

fn Group.can_give(self, material: Material) -> Bool {
  material.makes == @product and not @barred.has(material.id)
}

fn parents_of(material: Material, groups: [Group]) -> List<Size> {
  claim every at in 0..groups.size { result.has(at) == groups[at].can_give(material) }

  var parents = List<Size>()
  for at, group in groups {
    if group.can_give(material) { parents.push(at) }
  }

  parents
}

fn place_of(group: Group, groups: [Group]) -> Size {
  claim result < groups.size and groups[result] == group

  groups.find(group) else panic("every group is listed")
}

// ## That a chart leaves nothing out

// Whether this group has each move that a piece in `parent`, which gives `product`, could make.
pub spec fn Chart.serves(
  self,
  group: Size,
  product: Product,
  parent: Id<Materials>?,
  clashes: [Clash],
) -> Bool {
  every move in @moves {
    if move.material.makes == product and not is_barred(clashes, parent, move.material.id) {
      move.parents.has(group)
    }
  }
}

pub spec fn Chart.fits(self, start: Start, piece: Piece, clashes: [Clash]) -> Bool {
  start.size == piece.size_mm
    and @serves(start.group, gives(piece.kind), piece.material_id, clashes)
}

pub spec fn Chart.has_moves_for(self, stock: [Material], clashes: [Clash]) -> Bool {
  (every material in stock {
    any move in @moves { move.material == material }
  })
    and every move in @moves {
      @serves(move.group, move.material.makes.other(), move.material.id, clashes)
    }
}
