// Bounds the sizes that any number of steps could make from some pieces. With these, the search
// can tell that a piece is out of reach without trying every larger or smaller size.
import ./material { Material, Product }
import ./piece { Piece }
import ./sizes { Millimeters, Span }

// In micrometers. It's empty if `low` is over `high`.
pub data Bounds { low: Int, high: Int }

const empty = Bounds { low: sizes.largest + 1, high: 0 }

pub spec fn Bounds.has(self, size: Millimeters) -> Bool { @low <= size.units <= @high }

spec fn Bounds.is_span(self) -> Bool { 1 <= @low <= @high <= sizes.largest }

spec fn Bounds.covers(self, other: Bounds) -> Bool { @low <= other.low and other.high <= @high }

fn Bounds.join(self, other: Bounds) -> Bounds {
  Bounds { low: min(@low, other.low), high: max(@high, other.high) }
}

// Whether whatever is taken from a piece within these bounds is within the next ones. Each end is
// taken by itself, since `of` widens one without the other.
spec fn Bounds.leads_into(self, next: Bounds, material: Material) -> Bool {
  every size: Millimeters {
    if sizes.shrink(size, material.shrinkage_percent) is some(made) {
      (size.units < @low or made.units >= next.low)
        and (size.units > @high or made.units <= next.high)
    }
  }
}

spec fn least(size: Millimeters, materials: [Material], product: Product) -> Int {
  material = materials.last() else return empty.low
  others = least(size, materials[..materials.size - 1], product)
  if material.makes != product { return others }
  min(others, sizes.shrink(size, material.shrinkage_percent)?.units else 1)
}

spec fn greatest(size: Millimeters, materials: [Material], product: Product) -> Int {
  material = materials.last() else return empty.high
  others = greatest(size, materials[..materials.size - 1], product)
  if material.makes != product { return others }
  max(others, sizes.shrink(size, material.shrinkage_percent)?.units else sizes.largest)
}

fn Bounds.after_step(self, materials: [Material], product: Product) -> Bounds {
  proved require self == empty or @is_span()
  claim result == empty or result.is_span()
  claim if self == empty { result == empty }
  claim every material in materials {
    if material.makes == product { @leads_into(result, material) }
  }

  // Each end comes from the same end of these bounds, and not from the other.
  claim if sizes.span(@low, @high) is some(span) {
    result.low == least(span.low, materials, product)
      and result.high == greatest(span.high, materials, product)
  }

  span = sizes.span(@low, @high) else return empty
  var bounds = empty
  for at, material in materials {
    invariant bounds.low == least(span.low, materials[..at], product)
    invariant bounds.high == greatest(span.high, materials[..at], product)
    invariant every i in 0..at {
      if materials[i].makes == product { @leads_into(bounds, materials[i]) }
    }

    if material.makes != product { continue }
    bounds = bounds.join(taken_from(span, material))
  }

  bounds
}

// If an end leaves the range of sizes, the sizes beside it may still come right up to its edge.
fn taken_from(span: Span, material: Material) -> Bounds {
  // The ends stay in order, since a larger piece never gives a smaller one.
  claim result.is_span() by {
    sizes.keeps_order(span.low, span.high, material.shrinkage_percent)
  }

  low = sizes.shrink(span.low, material.shrinkage_percent)?.units else 1
  high = sizes.shrink(span.high, material.shrinkage_percent)?.units else sizes.largest
  Bounds { low, high }
}

// Returns the sizes that are out of bounds.
pub fn Bounds.outside(self) -> List<Span> {
  claim every size: Millimeters {
    @has(size) == every span in result { not span.has(size) }
  }

  [sizes.span(1, @low - 1), sizes.span(@high + 1, sizes.largest)].filter_map(span => span)
}

pub data Reach { positives: Bounds, molds: Bounds }

pub fn Reach.side(self, is_mold: Bool) -> Bounds {
  if is_mold { @molds } else { @positives }
}

pub spec fn Reach.has(self, is_mold: Bool, size: Millimeters) -> Bool {
  if is_mold { @molds.has(size) } else { @positives.has(size) }
}

pub spec fn Reach.covers(self, other: Reach) -> Bool {
  @positives.covers(other.positives) and @molds.covers(other.molds)
}

// Whether whatever this material makes from a size that's in this reach is in the next.
pub spec fn Reach.leads_into(self, next: Reach, material: Material) -> Bool {
  every size: Millimeters {
    if @has(material.makes != :mold, size)
        and sizes.shrink(size, material.shrinkage_percent) is some(made) {
      next.has(material.makes == :mold, made)
    }
  }
}

// Returns this reach, widened by what the material makes from the sizes in `start`.
pub fn Reach.with_step(self, start: Reach, material: Material) -> Reach {
  claim result.covers(self) and start.leads_into(result, material)

  before = start.side(material.makes != :mold)
  made = taken_from(sizes.span(before.low, before.high) else return self, material)
  match material.makes {
    :mold => Reach { ..self, molds: @molds.join(made) }
    :cast => Reach { ..self, positives: @positives.join(made) }
  }
}

// Whether no step leads from a size that's in reach to one that isn't.
pub spec fn Reach.is_closed(self, materials: [Material]) -> Bool {
  every material in materials { @leads_into(self, material) }
}

// The sizes that the pieces have now.
pub fn at_hand(pieces: [Piece]) -> Reach {
  claim every piece in pieces { result.has(piece.kind == :mold, piece.size_mm) }
  claim result.positives == empty or result.positives.is_span()
  claim result.molds == empty or result.molds.is_span()

  var positives = empty, molds = empty
  for piece in pieces {
    edit bounds = if piece.kind == :mold { molds } else { positives }
    bounds = bounds.join(Bounds { low: piece.size_mm.units, high: piece.size_mm.units })
  }

  Reach { positives, molds }
}

pub fn of(pieces: [Piece], materials: [Material]) -> Reach {
  claim every piece in pieces { result.has(piece.kind == :mold, piece.size_mm) }
  claim result.is_closed(materials)

  start = at_hand(pieces)
  molds = start.molds

  // If one more generation passes a bound, the next may too. If it doesn't, none ever will.
  var positives = start.positives.join(molds.after_step(materials, :cast))
  copies = positives.after_step(materials, :mold).after_step(materials, :cast)
  if copies.low < positives.low { positives.low = 1 }
  if copies.high > positives.high { positives.high = sizes.largest }

  Reach { positives, molds: molds.join(positives.after_step(materials, :mold)) }
}
