// A sculpture, a mold or a cast, and what can still be taken from it.
import json { Json }
import sql { Row }
import server/row_ids { Id }
import /src/access { Materials, Pieces }
import ./material { Product, Uses }
import ./sizes { Millimeters }

// Sculptures and casts are the positive forms.
pub type Kind = sculpture | mold | cast
pub Kind is Json
pub Kind is Row

// An altered piece has been reworked into a new sculpture, so its own shape is gone for good.
pub type Condition = intact | damaged | lost | altered
pub Condition is Json
pub Condition is Row

pub data Piece {
  id: Id<Pieces>,
  name: Text,
  kind: Kind,
  design_id: Id<Pieces>,   // The sculpture whose shape it has. For a sculpture, that's itself.
  parent_id: Id<Pieces>?,  // What it was taken from, or for a sculpture, reworked from.
  material_id: Id<Materials>?,
  size_mm: Millimeters,
  condition: Condition,
  uses_left: Uses?,  // Only a mold has these.
}

pub Piece is Json
pub Piece is Row

// What can be taken from a piece of this kind.
pub table gives(kind: Kind) -> Product {
  :sculpture or :cast => :mold
  :mold               => :cast
}

// Why nothing can be taken from a piece.
pub type Obstacle = not_intact(Condition) | worn_out

pub fn Piece.obstacle(self) -> Obstacle? {
  if @condition != :intact { return :not_intact(@condition) }
  if @uses_left == 0 { return :worn_out }
  none
}

pub fn Piece.needs_remaking(self) -> Bool { @condition != :intact or @uses_left == 0 }
