// Sizes and shrinkage, in exact decimals. A size's `units` are micrometers, and a percentage's are
// parts in 100,000.

pub type Length = Decimal(3)
pub type Percent = Decimal(3)

pub type Millimeters = Length where 0 < it <= 100_000

// A negative shrinkage is a material that expands, as plaster does when it sets.
pub type Shrinkage = Percent where -100 <= it < 100

pub type Tolerance = Percent where 0 <= it <= 100

const whole = 100_000
pub const largest = 100_000_000  // The largest size, in micrometers.

// Whether `after` is the nearest micrometer to `before` less its shrinkage. A half rounds up.
pub spec fn shrinks_to(before: Int, shrinkage: Int, after: Int) -> Bool {
  -50_000 < after * 100_000 - before * (100_000 - shrinkage) <= 50_000
}

// Whether `size` differs from `target` by no more than that share of `target`.
pub spec fn is_within(size: Int, target: Int, tolerance: Int) -> Bool {
  (size - target) * 100_000 <= target * tolerance
    and (target - size) * 100_000 <= target * tolerance
}

// Returns the size of a piece that's taken from one of this size, or none if that's out of range.
pub fn shrink(size: Millimeters, shrinkage: Shrinkage) -> Millimeters? {
  claim every after: Millimeters {
    (result == some(after)) == shrinks_to(size.units, shrinkage.units, after.units)
  }

  // What shrinks never comes out larger, and what expands never comes out smaller.
  claim if result is some(after) and shrinkage >= 0 { after <= size }
  claim if result is some(after) and shrinkage <= 0 { after >= size }

  Millimeters.of(Length.units((size.units * (whole - shrinkage.units) + whole / 2) / whole))
}

// A larger piece never gives a smaller one.
pub proof fn keeps_order(small: Millimeters, large: Millimeters, shrinkage: Shrinkage) {
  claim if small <= large
      and shrink(small, shrinkage) is some(a)
      and shrink(large, shrinkage) is some(b) {
    a <= b
  }
}

// The sizes from `low` to `high`, with both included.
pub data Span { low: Millimeters, high: Millimeters } where low <= high

pub fn Span.has(self, size: Millimeters) -> Bool { @low <= size <= @high }

// Returns the sizes from `low` to `high` micrometers that a piece can have, if there are any.
pub fn span(low: Int, high: Int) -> Span? {
  (first, last) = (max(low, 1), min(high, largest))
  if first > last { return none }
  Span { low: Length.units(first), high: Length.units(last) }
}

// Returns the sizes that are close enough to `target`.
pub fn acceptable(target: Millimeters, tolerance: Tolerance) -> Span {
  claim every size: Millimeters {
    result.has(size) == is_within(size.units, target.units, tolerance.units)
  }

  slack = target.units * tolerance.units / whole
  span(target.units - slack, target.units + slack) else panic("the target itself is acceptable")
}

// Returns the sizes that end up in this span after that shrinkage, if there are any.
pub fn Span.before(self, shrinkage: Shrinkage) -> Span? {
  claim every size: Millimeters {
    (result is some(earlier) and earlier.has(size))
      == (shrink(size, shrinkage) is some(after) and @has(after))
  }

  kept = whole - shrinkage.units
  span(
    (@low.units * whole - whole / 2).ceil_div(kept),
    (@high.units * whole + whole / 2 - 1) / kept,
  )
}
