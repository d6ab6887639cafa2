// A slow model of the search, which tries every sequence of up to a few steps.
import server/row_ids { Id }
import /src/access { Materials }
import ./forward { is_clashing }
import ./material { Material }
import ./recipe { Order }

// Returns the minutes and the steps of the best way on from a piece, in up to `left` steps. Its
// size is in micrometers.
pub fn best_from(
  is_mold: Bool,
  made_of: Id<Materials>?,
  size: Int,
  order: Order,
  materials: [Material],
  left: Int,
) -> (Int, Int)? {
  if left == 0 { return none }
  var ways = List<(Int, Int)>()
  for material in materials {
    if not material.in_stock or (material.makes == :mold) == is_mold { continue }
    if is_clashing(order.clashes, made_of, material) { continue }
    made = (2 * size * (100_000 - material.shrinkage_percent.units) + 100_000) / 200_000
    fits = (made - order.size.units).abs() * 100_000 <= order.size.units * order.tolerance.units
    if fits and material.id == order.material_id { ways.push((material.minutes, 1)) }
    if best_from(not is_mold, material.id, made, order, materials, left - 1)
        is some((minutes, steps)) {
      ways.push((minutes + material.minutes, steps + 1))
    }
  }

  ways.min()
}
