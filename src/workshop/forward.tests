// A slow model of the search. It goes forward from the pieces, one size at a time, and rules
// nothing out ahead of time.
import server/row_ids { Id }
import /src/access { Materials }
import ./clash { Clash }
import ./material { Material }
import ./piece { Piece }
import ./recipe { Order }

type Made {
  minutes: Int,
  steps: Int,
  is_mold: Bool,
  size: Int,
  material: Id<Materials>?,
  is_wanted: Bool,
}

fn is_earlier(a: Made, b: Made) -> Bool { (a.minutes, a.steps) < (b.minutes, b.steps) }

pub fn made_from(size: Int, material: Material) -> Int {
  (2 * size * (100_000 - material.shrinkage_percent.units) + 100_000) / 200_000
}

pub fn is_clashing(clashes: [Clash], parent: Id<Materials>?, material: Material) -> Bool {
  clashes.any(clash => {
    clash.in_force
      and some(clash.parent_material_id) == parent
      and (clash.material_id else material.id) == material.id
  })
}

// Returns the minutes and the steps of the best way. All the pieces and materials have to be
// usable. It makes nothing over `largest` micrometers.
pub fn best_forward(
  order: Order,
  pieces: [Piece],
  materials: [Material],
  largest: Int = 100_000_000,
) -> (Int, Int)? {
  var waiting = Heap<Made>(), done = Set<(Bool, Int, Id<Materials>?)>()
  for source in pieces {
    (is_mold, size, material) = (source.kind == :mold, source.size_mm.units, source.material_id)
    waiting.push(
      Made { minutes: 0, steps: 0, is_mold, size, material, is_wanted: false },
      is_earlier,
    )
  }

  while waiting.pop(is_earlier) is some(made) {
    if made.is_wanted { return (made.minutes, made.steps) }

    // What a piece is made of only matters if some clash names that.
    matters = order.clashes.any(clash => made.material == clash.parent_material_id)
    state = (made.is_mold, made.size, if matters { made.material } else { none })
    if done.has(state) { continue }
    done.add(state)

    for material in materials {
      size = made_from(made.size, material)
      if (material.makes == :mold) == made.is_mold or not (1 <= size <= largest) { continue }
      if is_clashing(order.clashes, made.material, material) { continue }
      fits = (size - order.size.units).abs() * 100_000 <= order.size.units * order.tolerance.units
      next = Made {
        minutes: made.minutes + material.minutes,
        steps: made.steps + 1,
        is_mold: not made.is_mold,
        size,
        material: material.id,
        is_wanted: fits and material.id == order.material_id,
      }

      waiting.push(next, is_earlier)
    }
  }

  none
}
