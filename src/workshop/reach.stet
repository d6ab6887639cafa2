// Bounds the sizes that any number of steps could make from some pieces. With these, the search
// can tell that a piece is out of reach without trying every larger or smaller size.
import ./material { Material, Product }
import ./piece { Piece }
import ./sizes { Span }

// In micrometers. It's empty if `low` is over `high`.
pub data Bounds { low: Int, high: Int }

const empty = Bounds { low: sizes.largest + 1, high: 0 }

fn Bounds.join(self, other: Bounds) -> Bounds {
  Bounds { low: min(@low, other.low), high: max(@high, other.high) }
}

fn Bounds.after_step(self, materials: [Material], product: Product) -> Bounds {
  span = sizes.span(@low, @high) else return empty
  var bounds = empty
  for material in materials {
    if material.makes != product { continue }

    // If an end leaves the range of sizes, the sizes beside it may still come right up to its edge.
    low = sizes.shrink(span.low, material.shrinkage_percent)?.units else 1
    high = sizes.shrink(span.high, material.shrinkage_percent)?.units else sizes.largest
    bounds = bounds.join(Bounds { low, high })
  }

  bounds
}

// Returns the sizes that are out of bounds.
pub fn Bounds.outside(self) -> List<Span> {
  [sizes.span(1, @low - 1), sizes.span(@high + 1, sizes.largest)].filter_map(span => span)
}

pub data Reach { positives: Bounds, molds: Bounds }

pub fn of(pieces: [Piece], materials: [Material]) -> Reach {
  var positives = empty, molds = empty
  for piece in pieces {
    edit bounds = if piece.kind == :mold { molds } else { positives }
    bounds = bounds.join(Bounds { low: piece.size_mm.units, high: piece.size_mm.units })
  }

  // If one more generation passes a bound, the next may too. If it doesn't, none ever will.
  positives = positives.join(molds.after_step(materials, :cast))
  copies = positives.after_step(materials, :mold).after_step(materials, :cast)
  if copies.low < positives.low { positives.low = 1 }
  if copies.high > positives.high { positives.high = sizes.largest }

  Reach { positives, molds: molds.join(positives.after_step(materials, :mold)) }
}
