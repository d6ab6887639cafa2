// Compares the search with the slow models in exhaustive.tests and forward.tests.
import random
import server/row_ids { Id }
import /src/access { Materials, Pieces }
import ./budget { Limits }
import ./exhaustive { best_from }
import ./forward { best_forward }
import ./material { Material, Product }
import ./piece { Kind, Piece }
import ./recipe { Order }
import ./samples { a_material, a_piece, an_order, made_in }
import ./search { quickest }
import ./shelves { everyday_shelf, plenty, some_clashes, strict_limits }
import ./sizes { Length, Percent }

// ## Short answers
// These are compared with trying every sequence of up to `depth` steps.

const depth = 6

// Sizes are in micrometers, and percentages in thousandths.
const model_shrinkages = [0, 1_000, 2_500, 10_000, -1_000, -12_000]
const model_minutes = [1, 1, 2, 3, 10, 40]
const model_sizes = [100, 104, 111, 125, 91, 140]
const model_tolerances = [0, 500, 1_000, 2_000, 5_000, 20_000]

// Any material that a piece of this kind could be in.
fn some_material(edit rng: random.Rng, materials: [Material], kind: Kind) -> Id<Materials>? {
  rng.choice(materials.filter(material => material.makes.name == kind.name))?.id
}

// Returns how many steps the answer has, or 0 if there's none.
fn compare_with_model(seed: Int, clashes: Size) -> Int {
  var rng = random.new(seed)
  scale = if rng.below(2) == 0 { 1 } else { 3_001 }  // Rounding matters most in tiny pieces.
  var materials = List<Material>(), pieces = List<Piece>(), ways = List<(Int, Int)>()
  for id in 0..2 + rng.below(5) {
    makes: Product = if rng.below(2) == 0 { :mold } else { :cast }
    shrinkage = Percent.units(model_shrinkages[rng.below(6)])
    made = a_material(id, makes, shrinkage, model_minutes[rng.below(6)])
    materials.push(Material { ..made, in_stock: rng.below(10) > 0 })
  }

  size = Length.units(model_sizes[rng.below(6)] * scale)
  var order = an_order(materials[0], size, Percent.units(model_tolerances[rng.below(6)]))
  order.clashes = some_clashes(edit rng, materials, clashes)
  for id in 0..rng.below(5) {
    size_mm = Length.units(model_sizes[rng.below(6)] * scale)
    var made = a_piece(id, Kind.all[rng.below(3)], size_mm)
    if clashes > 0 {
      made.material_id = some_material(edit rng, materials, made.kind)
    }

    is_mold = made.kind == :mold
    match rng.below(10) {
      0 => made.condition = :damaged
      1 => made.design_id = Id<Pieces>(7)
      2 if is_mold => made.uses_left = 0
      3 => made.reservations = if is_mold { 5 } else { 1 }
      else => if best_from(is_mold, made.material_id, size_mm.units, order, materials, depth)
          is some(way) {
        ways.push(way)
      }
    }

    pieces.push(made)
  }

  // With under a micrometer of tolerance and a material that expands, there's no end to the
  // sequences that might hit the size. The search may give up then, but not miss a short one.
  is_endless = size.units * order.tolerance.units < 100_000
    and materials.any(material => material.shrinkage_percent < 0)
  match quickest(
    order,
    pieces,
    materials,
    if is_endless { Limits { ..plenty, leads: 50_000 } } else { plenty },
  ) {
    :found(found) => {
      cost = (found.minutes(), found.steps.size)
      expect ways.all(way => cost <= way)
      expect found.steps.size > depth or ways.has(cost)
      found.steps.size
    }
    :impossible => {
      expect ways.is_empty()
      0
    }
    :gave_up => {
      expect is_endless
      expect ways.is_empty()
      0
    }
  }
}

test "it agrees with trying every sequence, in 3,000 small workshops, with and without clashes" {
  set_time_limit(120s)
  var lengths = Map<Int, Int>()
  clashes = each(0, 1, 3)
  for seed in 0..3_000 { lengths.increment(compare_with_model(seed, clashes)) }

  // The workshops are varied enough to have answers of every length.
  for steps in 0..=depth { expect (lengths.get(steps) else 0) >= 20 }
}

// ## Long answers
// Trying every sequence is too slow past a few steps, so these use the model in forward.tests.

// Returns how many steps the answer has, 0 if there's no plan, or none if the search gave up.
fn compare_going_forward(
  order: Order,
  pieces: [Piece],
  materials: [Material],
  largest: Int = sizes.largest,
) -> Int? {
  outcome = quickest(order, pieces, materials, strict_limits)
  best = best_forward(order, pieces, materials, largest)
  match outcome {
    :found(found) => {
      expect best == (found.minutes(), found.steps.size)
      found.steps.size
    }
    :impossible => {
      expect best is none
      0
    }
    :gave_up => {
      expect materials.any(material => material.shrinkage_percent < 0)
      none
    }
  }
}

const small_sculpture = a_piece(1, :sculpture, 30)

fn steps_to_resin(size: Length, tolerance: Percent) -> Int? {
  order = an_order(everyday_shelf[1], size, tolerance)
  compare_going_forward(order, [small_sculpture], everyday_shelf)
}

test "with eight everyday materials, a long plan is found and is the quickest" {
  set_time_limit(120s)
  expect steps_to_resin(20, 0) == 22
  expect steps_to_resin(15, 0.1) == 36
  expect steps_to_resin(31.2, 1) == 30
  expect steps_to_resin(33, 1) == 70
  expect steps_to_resin(31.2, 0.1) == 36
}

// The test above finds this plan, in 36 steps.
test "a plan that's too hard to find isn't said to be impossible" {
  set_time_limit(120s)
  order = an_order(everyday_shelf[1], 31.2, 0.1)
  expect quickest(order, [small_sculpture], everyday_shelf, Limits { ..plenty, leads: 100 })
    is :gave_up
}

// Without a material that expands, the model runs out of sizes and can say that there's no plan.
// The other workshops have the everyday shelf, and enough tolerance that there's always one.
fn compare_in_a_tiny_workshop(seed: Int) -> Int? {
  var rng = random.new(seed), materials = List<Material>()
  expands = rng.below(2) == 0
  for id in 0..2 + rng.below(5) {
    shrinkage = Percent.units(rng.below(3_000))
    makes = Product.all[id % 2]
    materials.push(a_material(id + 10, makes, shrinkage, model_minutes[rng.below(6)]))
  }

  if expands { materials.extend(everyday_shelf) }
  tolerance = Percent.units(if expands { 2_000 } else { model_tolerances[rng.below(3)] })
  pieces = List.filled_by(1 + rng.below(3), id => {
    a_piece(id, Kind.all[rng.below(3)], Length.units(900 + rng.below(200)))
  })

  size = Length.units(400 + rng.below(800))
  order = an_order(materials[rng.below(2)], size, tolerance)
  compare_going_forward(order, pieces, materials)
}

test "it agrees with the forward model in 300 workshops, whose plans are of any length" {
  set_time_limit(120s)
  lengths = List.filled_by(300, seed => compare_in_a_tiny_workshop(seed)).filter_map(steps => steps)
  expect lengths.size == 300
  for (fewest, most) in [(0, 0), (7, 15), (16, 40), (41, 1_000)] {
    expect lengths.count(steps => fewest <= steps <= most) >= 20
  }
}

// Returns how many steps the answer has, and whether the clashes changed it. Where there's no plan,
// the model would go on expanding a piece up to 100 m, so it stops at about twice their size.
fn compare_among_clashes(seed: Int) -> (Int?, Bool) {
  var rng = random.new(seed)
  var order = an_order(everyday_shelf[rng.below(8)], Length.units(700 + rng.below(400)), 1)
  pieces = List.filled_by(1 + rng.below(3), id => {
    made_in(everyday_shelf[rng.below(8)], id, Length.units(900 + rng.below(200)))
  })

  without = best_forward(order, pieces, everyday_shelf)
  order.clashes = some_clashes(edit rng, everyday_shelf, 4 + rng.below(16))
  steps = compare_going_forward(order, pieces, everyday_shelf, largest: 2_000)
  (steps, best_forward(order, pieces, everyday_shelf, largest: 2_000) != without)
}

test "it agrees with the forward model in 300 workshops that have many clashes" {
  set_time_limit(120s)
  answers = List.filled_by(300, seed => compare_among_clashes(seed))
  expect answers.all(answer => answer.0 is not none)
  for (fewest, most) in [(0, 0), (1, 6), (7, 1_000)] {
    expect answers.count(((steps, changed)) => changed and steps is some(n) and fewest <= n <= most)
      >= 20
  }
}
