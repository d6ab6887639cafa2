// Makes a piece by random steps, and asks the search for another like it. That there's a plan is
// known beforehand, so giving up is no answer.
import random
import server/row_ids { Id }
import /src/access { Pieces }
import ./budget { Limits, service_limits }
import ./clash { Clash }
import ./forward { is_clashing, made_from }
import ./material { Material, Product }
import ./piece { Piece }
import ./recipe { Order }
import ./samples { a_clash, a_material, a_piece, an_order, made_in }
import ./search { quickest }
import ./shelves { everyday_shelf, full_shelf, plenty, some_clashes, strict_limits }
import ./sizes { Length, Percent, Tolerance }

// Takes up to this many random steps from a piece, mostly in any `favorite` where it can. Returns
// the last piece, and the minutes that it took.
fn some_descendant(
  edit rng: random.Rng,
  from: Piece,
  steps: Int,
  materials: [Material],
  clashes: [Clash],
  favorite: Material? = none,
) -> (Piece, Int) {
  var last = copy from, minutes = 0
  for _ in 0..steps {
    suitable = materials.filter(material => {
      (material.makes == :mold) != (last.kind == :mold)
        and not is_clashing(clashes, last.material_id, material)
        and made_from(last.size_mm.units, material) <= sizes.largest
    })

    var used = rng.choice(suitable) else break
    if favorite is some(material) and suitable.has(material) and rng.below(3) > 0 {
      used = material
    }

    last = made_in(used, 2, Length.units(made_from(last.size_mm.units, used)))
    minutes += used.minutes
  }

  (last, minutes)
}

// An order for a piece of the same material and size.
fn another_like(
  torn: Piece,
  materials: [Material],
  tolerance: Tolerance,
  clashes: [Clash],
) -> Order {
  wanted =
    materials.first_where(material => material.id == torn.material_id) else panic("it was made")
  Order { ..an_order(wanted, torn.size_mm, tolerance), clashes }
}

// ## Everyday materials

// Makes a piece in up to four steps from a sculpture.
fn is_remade(seed: Int) -> Bool {
  var rng = random.new(seed)
  materials = full_shelf.filter(material => everyday_shelf.has(material) or rng.below(4) > 0)
  sculpture = a_piece(1, :sculpture, Length.units(20_000 + rng.below(480_000)))
  steps = 1 + rng.below(4)
  (torn, minutes) = some_descendant(edit rng, sculpture, steps, materials, clashes: [])

  order = another_like(torn, materials, Percent.units([0, 1, 10, 100][rng.below(4)]), clashes: [])
  quickest(order, [sculpture], materials, plenty) is :found(found) and found.minutes() <= minutes
}

test "in 200 workshops, what was made from a sculpture can be made again, however exactly" {
  set_time_limit(5m)
  expect List.filled_by(200, seed => seed).filter(seed => not is_remade(seed)) == []
}

// Makes a piece in up to six steps, on the full shelf with thirty clashes, from a mold or a cast of
// up to 3 m. In every other workshop, only the slowest material can be taken from that piece. So
// the quick ones have days in which to offer sizes that lead nowhere.
fn is_remade_among_clashes(seed: Int) -> Bool {
  var rng = random.new(seed), clashes = List<Clash>()
  first = full_shelf[rng.below(20)]
  if seed % 2 == 0 {
    by_time = full_shelf
      .filter(material => material.makes != first.makes)
      .sorted_by(material => material.minutes)
    clashes = by_time[..by_time.size - 1].map(material => a_clash(material, from: first))
  }

  while clashes.size < 30 {
    for drawn in some_clashes(edit rng, full_shelf, 1) { clashes.push_unique(drawn) }
  }

  source = made_in(first, 1, Length.units(20_000 + rng.below(2_980_000)))
  steps = 1 + rng.below(6)
  (torn, minutes) = some_descendant(edit rng, source, steps, full_shelf, clashes)

  order = another_like(torn, full_shelf, 0.1, clashes)
  outcome = quickest(order, [source], full_shelf, strict_limits)
  if minutes == 0 { return outcome is :impossible }
  outcome is :found(found) and found.minutes() <= minutes
}

test "in 300 workshops with twenty materials and thirty clashes, a remake of a few steps is found" {
  set_time_limit(5m)
  expect List.filled_by(300, seed => seed).filter(seed => not is_remade_among_clashes(seed)) == []
}

// ## A slow material that changes the size a lot, among quick ones that hardly do

fn one_of(edit rng: random.Rng, choices: [Int]) -> Int { choices[rng.below(choices.size)] }

// Twenty materials, with the slow one first. Up to two others also change the size a lot, in a day
// or less, and so lead to many sizes that are no use.
fn some_lopsided_shelf(edit rng: random.Rng) -> List<Material> {
  (most, unit, decoys) = (one_of(edit rng, [30, 100]), one_of(edit rng, [1, 10]), rng.below(3))
  (molds, first_mold) = (3 + rng.below(15), rng.below(20))
  var materials = List<Material>()
  for id in 0..20 {
    (change, minutes) = if id == 0 {
      (10_000 + rng.below(50_000), 1_440 * one_of(edit rng, [3, 7, 14, 30]))
    } else if id <= decoys {
      (8_000 + rng.below(22_000), one_of(edit rng, [30, 240, 1_440]))
    } else {
      (unit * rng.below(most / unit + 1), 10 + rng.below(140))
    }

    makes: Product = if (first_mold + 7 * id) % 20 < molds { :mold } else { :cast }
    materials.push(
      a_material(id, makes, Percent.units(change * one_of(edit rng, [1, -1])), minutes)
    )
  }

  materials
}

// Makes a piece in up to six steps from a sculpture of up to 30 m, mostly in the slow material. Up
// to three descendants of either survive too.
fn is_remade_on_a_lopsided_shelf(seed: Int) -> Bool {
  var rng = random.new(seed)
  materials = some_lopsided_shelf(edit rng)
  slow = materials[0]
  clashes = some_clashes(edit rng, materials, if seed % 3 == 0 { 0 } else { 30 })
  sculpture = a_piece(1, :sculpture, Length.units(300_000 * one_of(edit rng, [1, 3, 10, 100])))
  steps = 2 + rng.below(5)
  (torn, minutes) = some_descendant(edit rng, sculpture, steps, materials, clashes, slow)

  var survivors: List<Piece> = [sculpture]
  for id in 2..2 + rng.below(4) {
    (ancestor, distance) = (if rng.below(2) == 0 { sculpture } else { torn }, 1 + rng.below(6))
    (relative, _) = some_descendant(edit rng, ancestor, distance, materials, clashes, slow)
    survivors.push(Piece { ..relative, id: Id<Pieces>(id) })
  }

  tolerance = Percent.units(one_of(edit rng, [100, 100, 250, 2_000]))
  order = another_like(torn, materials, tolerance, clashes)

  // Thousands of quick steps may beat a slow one. The search has to find that out too, though the
  // service wouldn't offer them.
  quickest(order, survivors, materials, Limits { ..service_limits, steps: plenty.steps })
      is :found(found)
    and found.minutes() <= minutes
}

test "on 600 shelves with one slow material, a remake of a few steps is found whatever survives" {
  set_time_limit(10m)
  expect List.filled_by(600, seed => seed).filter(seed => not is_remade_on_a_lopsided_shelf(seed))
    == []
}
