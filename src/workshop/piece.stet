// A sculpture, a mold or a cast, and what can still be taken from it.
import json { Json }
import sql { Row }
import server/row_ids { Id }
import /src/access { Materials, Pieces }
import ./material { Product, Uses }
import ./sizes { Millimeters }

// Sculptures and casts are the positive forms.
pub type Kind = sculpture | mold | cast
pub Kind is Json
pub Kind is Row

// An altered piece has been reworked into a new sculpture, so its own shape is gone for good.
pub type Condition = intact | damaged | lost | altered
pub Condition is Json
pub Condition is Row

pub data Piece {
  id: Id<Pieces>,
  name: Text,
  kind: Kind,
  design_id: Id<Pieces>,   // The sculpture whose shape it has. For a sculpture, that's itself.
  parent_id: Id<Pieces>?,  // What it was taken from, or for a sculpture, reworked from.
  material_id: Id<Materials>?,
  size_mm: Millimeters,
  condition: Condition,
  uses_left: Uses?,             // Only a mold has these.
  reservations: Size,           // How many approved plans are waiting to take a piece from it.
  replaced_by_id: Id<Pieces>?,  // What its most recently completed plan made.
} where (kind == :mold) == (uses_left is not none)

pub Piece is Json
pub Piece is Row

// What can be taken from a piece of this kind.
pub table gives(kind: Kind) -> Product {
  :sculpture or :cast => :mold
  :mold               => :cast
}

// How many plans may hold the piece at once. A positive can be molded any number of times, but
// only on one bench at a time.
fn Piece.capacity(self) -> Int {
  if @condition == :intact { @uses_left else 1 } else { 0 }
}

// Why nothing more can be taken from a piece, or booked on it.
pub type Obstacle = not_intact(Condition) | worn_out | reserved

pub fn Piece.obstacle(self) -> Obstacle? {
  claim (result is none) == can_serve(self, @reservations + 1)

  if @condition != :intact { return :not_intact(@condition) }
  if @uses_left == 0 { return :worn_out }
  if @reservations >= @capacity() { return :reserved }
  none
}

// How many reservations have to go, once damage or wear has been found.
pub fn Piece.overbooking(self) -> Int {
  claim 0 <= result <= @reservations and can_serve(self, @reservations - result)

  // Nobody loses a reservation that could have been kept.
  claim result == 0 or not can_serve(self, @reservations - result + 1)

  max(@reservations - @capacity(), 0)
}

// Whether this many plans could each take their next piece from it.
pub spec fn can_serve(piece: Piece, plans: Int) -> Bool {
  if plans == 0 { return true }
  if piece.condition != :intact { return false }
  if piece.kind == :mold { piece.uses_left is some(casts) and plans <= casts } else { plans == 1 }
}

pub fn Piece.needs_remaking(self) -> Bool { @condition != :intact or @uses_left == 0 }
