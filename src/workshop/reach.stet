// Bounds the sizes that any number of steps could make from some pieces. With these, the search
// can tell that a piece is out of reach without trying every larger or smaller size.
import ./chart { Chart, Move }
import ./material { Material }
import ./sizes { Millimeters, Span }

// In micrometers. It's empty if `low` is over `high`.
pub data Bounds { low: Int, high: Int }

const empty = Bounds { low: sizes.largest + 1, high: 0 }

pub spec fn Bounds.has(self, size: Millimeters) -> Bool { @low <= size.units <= @high }

spec fn Bounds.covers(self, other: Bounds) -> Bool { @low <= other.low and other.high <= @high }

fn Bounds.join(self, other: Bounds) -> Bounds {
  Bounds { low: min(@low, other.low), high: max(@high, other.high) }
}

// If an end leaves the range of sizes, the sizes beside it may still come right up to its edge.
fn taken_from(span: Span, material: Material) -> Bounds {
  // Every size in between lands between the ends, since a larger piece never gives a smaller one.
  claim every size: Millimeters {
    if span.has(size) and sizes.shrink(size, material.shrinkage_percent) is some(made) {
      result.has(made)
    }
  } by {
    // Shrinking keeps sizes in order, so the span's ends bound all that it gives.
    sizes.keeps_order(span.low, size, material.shrinkage_percent)
    sizes.keeps_order(size, span.high, material.shrinkage_percent)
  }

  low = sizes.shrink(span.low, material.shrinkage_percent)?.units else 1
  high = sizes.shrink(span.high, material.shrinkage_percent)?.units else sizes.largest
  Bounds { low, high }
}

// Returns the sizes that are out of bounds.
pub fn Bounds.outside(self) -> List<Span> {
  claim every size: Millimeters {
    @has(size) == every span in result { not span.has(size) }
  }

  [sizes.span(1, @low - 1), sizes.span(@high + 1, sizes.largest)].filter_map(span => span)
}

// It has bounds for each of a chart's groups.
pub data Reach { groups: List<Bounds> }

pub spec fn Reach.has(self, group: Size, size: Millimeters) -> Bool {
  group < @groups.size and @groups[group].has(size)
}

pub spec fn Reach.covers(self, other: Reach) -> Bool {
  @groups.size == other.groups.size
    and every group in 0..@groups.size { @groups[group].covers(other.groups[group]) }
}

// Whether whatever this move makes from a size that's in this reach is in the next.
pub spec fn Reach.leads_into(self, next: Reach, move: Move) -> Bool {
  every parent in move.parents {
    every size: Millimeters {
      if @has(parent, size) and sizes.shrink(size, move.material.shrinkage_percent) is some(made) {
        next.has(move.group, made)
      }
    }
  }
}

// Widens this reach by what the move makes from the sizes in `start`.
pub fn Reach.add_step(edit self, start: Reach, move: Move) {
  claim @covers(old self) and start.leads_into(self, move)

  var before = empty
  for at, parent in move.parents {
    invariant every done in move.parents[..at] {
      done < start.groups.size and before.covers(start.groups[done])
    }

    before = before.join(start.groups[parent])
  }

  made = taken_from(sizes.span(before.low, before.high) else return, move.material)
  @groups[move.group] = @groups[move.group].join(made)
}

// Whether no step leads from a size that's in reach to one that isn't.
pub spec fn Reach.is_closed(self, chart: Chart) -> Bool {
  every move in chart.moves { @leads_into(self, move) }
}

pub spec fn Reach.has_starts(self, chart: Chart) -> Bool {
  every start in chart.starts { @has(start.group, start.size) }
}

// The sizes that the pieces have now.
pub fn at_hand(chart: Chart) -> Reach {
  claim result.has_starts(chart)

  var groups = List.filled(chart.groups.size, empty)
  for start in chart.starts {
    edit bounds = groups[start.group]
    bounds = bounds.join(Bounds { low: start.size.units, high: start.size.units })
  }

  Reach { groups }
}

pub fn of(chart: Chart) -> Reach {
  claim result.has_starts(chart) and result.is_closed(chart)

  // A way to a positive that's this long has been in some group twice. So if it still passes a
  // bound, going round again may pass the next.
  looping = 2 * chart.groups.count(group => group.product == :mold)
  var reach = at_hand(chart), steps = 0
  loop {
    var next = reach.after_a_step(chart.moves)
    if next == reach { return reach }
    steps += 1
    if steps >= looping { next.free_moving_ends(reach, chart) }
    reach = next
  }
}

fn Reach.after_a_step(self, moves: [Move]) -> Reach {
  claim result.covers(self) and every move in moves { @leads_into(result, move) }

  var next = copy self
  for move in moves { next.add_step(self, move) }
  next
}

// Lifts each bound on positives that has moved since `before`. Those on molds follow from these.
fn Reach.free_moving_ends(edit self, before: Reach, chart: Chart) {
  claim every start in chart.starts {
    if (old self).has(start.group, start.size) { @has(start.group, start.size) }
  }

  for at, group in chart.groups {
    if group.product != :mold { continue }
    edit bounds = @groups[at]
    if bounds.low < before.groups[at].low { bounds.low = 1 }
    if bounds.high > before.groups[at].high { bounds.high = sizes.largest }
  }
}
