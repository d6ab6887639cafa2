// A slow model of the search. It goes forward from the pieces, one size at a time, and rules
// nothing out ahead of time.
import ./material { Material }
import ./piece { Piece }
import ./recipe { Order }

type Made { minutes: Int, steps: Int, is_mold: Bool, size: Int, is_wanted: Bool }

fn is_earlier(a: Made, b: Made) -> Bool { (a.minutes, a.steps) < (b.minutes, b.steps) }

pub fn made_from(size: Int, material: Material) -> Int {
  (2 * size * (100_000 - material.shrinkage_percent.units) + 100_000) / 200_000
}

// Returns the minutes and the steps of the best way. All the pieces and materials have to be
// usable.
pub fn best_forward(order: Order, pieces: [Piece], materials: [Material]) -> (Int, Int)? {
  var waiting = Heap<Made>(), done = Set<(Bool, Int)>()
  for source in pieces {
    (is_mold, size) = (source.kind == :mold, source.size_mm.units)
    waiting.push(Made { minutes: 0, steps: 0, is_mold, size, is_wanted: false }, is_earlier)
  }

  while waiting.pop(is_earlier) is some(made) {
    if made.is_wanted { return (made.minutes, made.steps) }
    if done.has((made.is_mold, made.size)) { continue }
    done.add((made.is_mold, made.size))

    for material in materials {
      size = made_from(made.size, material)
      if (material.makes == :mold) == made.is_mold or not (1 <= size <= 100_000_000) { continue }
      fits = (size - order.size.units).abs() * 100_000 <= order.size.units * order.tolerance.units
      next = Made {
        minutes: made.minutes + material.minutes,
        steps: made.steps + 1,
        is_mold: not made.is_mold,
        size,
        is_wanted: fits and material.id == order.material_id,
      }

      waiting.push(next, is_earlier)
    }
  }

  none
}
