import random
import ./budget { ExtraEffort, service_limits }
import ./clash { Clash }
import ./material { Product }
import /src/access { Pieces }
import ./forward { best_forward, is_clashing, made_from }
import ./piece { Kind }
import ./samples { a_clash, a_material, a_piece, an_order }
import ./sizes { Length, Percent }

const plenty = Limits { leads: 1_000_000, steps: 1_000_000 }
const silicone = a_material(1, :mold, 0, 1440)
const alginate = a_material(2, :mold, 3, 30)
const foam = a_material(3, :cast, 10, 240)
const swelling_rubber = a_material(4, :cast, -11, 2000)
const shelf = [silicone, alginate, foam, swelling_rubber]

// The source's id, and each step's material's.
fn answer(order: Order, pieces: [Piece], materials: [Material] = shelf) -> Text {
  match quickest(order, pieces, materials, plenty) {
    :found(found) => "{found.source.id}: {found.steps.map(step => step.material.id)}"
    :impossible => "impossible"
    :gave_up => "gave up"
  }
}

test "a quicker material is used only if the tolerance allows it" {
  master = a_piece(1, :cast, 300)
  expect answer(an_order(foam, 270, 3), [master]) == "1: [2, 3]"
  expect answer(an_order(foam, 270, 2.999), [master]) == "1: [1, 3]"
}

test "a mold with a use left is quicker than a new one" {
  (master, old_mold) = (a_piece(1, :cast, 300), a_piece(2, :mold, 300))
  expect answer(an_order(foam, 270, 0), [master, old_mold]) == "2: [3]"
  expect answer(an_order(foam, 270, 0), [master, Piece { ..old_mold, uses_left: 0 }]) == "1: [1, 3]"
}

test "a copy of a copy is too small, unless something expands on the way" {
  spare_mask = a_piece(1, :cast, 270)
  expect answer(an_order(foam, 270, 1), [spare_mask], [silicone, alginate, foam]) == "impossible"
  expect answer(an_order(foam, 270, 1), [spare_mask]) == "1: [1, 4, 1, 3]"
}

test "another design is no use, however well it fits" {
  long_ears = Piece { ..a_piece(2, :mold, 300), design_id: Id<Pieces>(7) }
  expect answer(an_order(foam, 270, 5), [long_ears]) == "impossible"
}

test "of several molds that would do, the nearest in size is used" {
  molds = [a_piece(1, :mold, 295), a_piece(2, :mold, 301), a_piece(3, :mold, 304)]
  expect answer(an_order(foam, 270, 2), molds) == "2: [3]"
}

// Materials 1 and 5 are equally quick, and the nearest mold would suit either.
test "the nearest mold is used even if other steps would suit it too" {
  materials = [
    a_material(1, :mold, 4, 2),
    a_material(2, :cast, 1, 1),
    a_material(3, :mold, 2, 1),
    a_material(4, :cast, 6, 2),
    a_material(5, :mold, 6, 2),
    a_material(6, :cast, 4, 2),
  ]

  molds = [a_piece(1, :mold, 116), a_piece(2, :mold, 114), a_piece(3, :mold, 113)]
  expect answer(an_order(materials[1], 100, 3), molds, materials) == "2: [4, 5, 2]"
}

test "of two equally quick recipes, the shorter is used" {
  materials = [a_material(5, :mold, 19, 3), a_material(6, :mold, 10, 1), a_material(7, :cast, 0, 1)]
  order = an_order(materials[2], 81, 0)
  expect answer(order, [a_piece(1, :cast, 100)], materials) == "1: [5, 7]"
}

test "a search that's cut short doesn't say that there's no plan" {
  (order, spare_mask) = (an_order(foam, 270, 1), a_piece(1, :cast, 270))
  expect quickest(order, [spare_mask], shelf, Limits { ..plenty, leads: 2 }) is :gave_up
  expect quickest(order, [spare_mask], shelf, Limits { ..plenty, steps: 3 }) is :gave_up
  expect quickest(order, [spare_mask], shelf, Limits { ..plenty, steps: 4 }) is :found(_)
}

// At 200,000 minutes, the plan is too slow for any deadline.
test "extra leads find a plan however slow it is, but aren't spent on a tolerance under 0.1%" {
  materials = [Material { ..silicone, minutes: each(1_440, 200_000) }, foam, swelling_rubber]
  (order, spare_mask) = (an_order(foam, 269.73, 0.1), a_piece(1, :cast, 270))
  limits = Limits { ..plenty, leads: 2, extra: ExtraEffort { leads: 1_000, costly_after: 2 } }
  expect quickest(order, [spare_mask], materials, limits) is :found(found) and found.steps.size == 4
  expect quickest(Order { ..order, tolerance: 0.099 }, [spare_mask], materials, limits) is :gave_up
}

// ## Clashes

fn made_in(material: Material, id: Int, size: Millimeters) -> Piece {
  Piece {
    ..a_piece(id, if material.makes == :mold { :mold } else { :cast }, size),
    material_id: material.id,
  }
}

// The quickest way on from this size is barred to the spare, but not the next quickest.
test "a slower step is used where the quicker one clashes with the source" {
  order = Order { ..an_order(foam, 243, 5), clashes: [a_clash(alginate, from: foam)] }
  expect answer(order, [made_in(foam, 1, 270)]) == "1: [1, 3]"
  expect answer(order, [a_piece(1, :sculpture, 270)]) == "1: [2, 3]"
}

test "a plan goes a longer way round a clash" {
  clashes = [a_clash(foam, from: alginate), a_clash(silicone, from: foam)]
  order = Order { ..an_order(foam, 260, 1), clashes }
  expect answer(order, [made_in(foam, 1, 270)]) == "1: [2, 4, 1, 3]"
}

test "of the sources that don't clash, the nearest is used, whatever their materials" {
  (putty, stone) = (a_material(5, :mold, 0, 10), a_material(6, :mold, 0, 10))
  clashes = [a_clash(foam, from: alginate), a_clash(swelling_rubber, from: putty)]
  order = Order { ..an_order(foam, 270, 2), clashes }
  barred = made_in(alginate, 1, 300)
  expect answer(order, [barred, made_in(stone, 2, 304), made_in(putty, 3, 301)]) == "3: [3]"
  expect answer(order, [barred, made_in(stone, 2, 301), made_in(putty, 3, 304)]) == "2: [3]"

  // One that clashes doesn't hide another of its size. Equally near ones go by size and then by id.
  expect answer(order, [barred, made_in(putty, 2, 300), made_in(stone, 3, 300)]) == "2: [3]"
  expect answer(order, [made_in(putty, 2, 301), made_in(stone, 3, 299)]) == "3: [3]"
}

test "it knows at once that there's no plan if clashes rule out all that expands" {
  blocked = each(a_clash(none, from: swelling_rubber), a_clash(swelling_rubber, from: silicone))
  clashes = [blocked, a_clash(swelling_rubber, from: alginate)]
  order = Order { ..an_order(foam, 270, 0), clashes }
  expect quickest(order, [made_in(foam, 1, 270)], shelf, Limits { ..plenty, leads: 10 })
    is :impossible
}

// ## A plain model, which tries every sequence of up to `depth` steps

const depth = 6

// Sizes are in micrometers, and percentages in thousandths.
const model_shrinkages = [0, 1_000, 2_500, 10_000, -1_000, -12_000]
const model_minutes = [1, 1, 2, 3, 10, 40]
const model_sizes = [100, 104, 111, 125, 91, 140]
const model_tolerances = [0, 500, 1_000, 2_000, 5_000, 20_000]

// Returns the minutes and the steps of the best way on from a piece.
fn best_from(
  is_mold: Bool,
  made_of: Id<Materials>?,
  size: Int,
  order: Order,
  materials: [Material],
  left: Int,
) -> (Int, Int)? {
  if left == 0 { return none }
  var ways = List<(Int, Int)>()
  for material in materials {
    if not material.in_stock or (material.makes == :mold) == is_mold { continue }
    if is_clashing(order.clashes, made_of, material) { continue }
    made = (2 * size * (100_000 - material.shrinkage_percent.units) + 100_000) / 200_000
    fits = (made - order.size.units).abs() * 100_000 <= order.size.units * order.tolerance.units
    if fits and material.id == order.material_id { ways.push((material.minutes, 1)) }
    if best_from(not is_mold, material.id, made, order, materials, left - 1)
        is some((minutes, steps)) {
      ways.push((minutes + material.minutes, steps + 1))
    }
  }

  ways.min()
}

// Returns up to this many clashes, with no two the same. A few are with every material.
fn some_clashes(edit rng: random.Rng, materials: [Material], count: Size) -> List<Clash> {
  var clashes = List<Clash>()
  for _ in 0..4 * count {
    (parent, material) =
      (materials[rng.below(materials.size)], materials[rng.below(materials.size)])
    if clashes.size == count or material.makes == parent.makes { continue }
    clashes.push_unique(a_clash(if rng.below(20) == 0 { none } else { material }, from: parent))
  }

  clashes
}

// Any material that a piece of this kind could be in.
fn some_material(edit rng: random.Rng, materials: [Material], kind: Kind) -> Id<Materials>? {
  rng.choice(materials.filter(material => material.makes.name == kind.name))?.id
}

// Returns how many steps the answer has, or 0 if there's none.
fn compare_with_model(seed: Int, clashes: Size) -> Int {
  var rng = random.new(seed)
  scale = if rng.below(2) == 0 { 1 } else { 3_001 }  // Rounding matters most in tiny pieces.
  var materials = List<Material>(), pieces = List<Piece>(), ways = List<(Int, Int)>()
  for id in 0..2 + rng.below(5) {
    makes: Product = if rng.below(2) == 0 { :mold } else { :cast }
    shrinkage = Percent.units(model_shrinkages[rng.below(6)])
    made = a_material(id, makes, shrinkage, model_minutes[rng.below(6)])
    materials.push(Material { ..made, in_stock: rng.below(10) > 0 })
  }

  size = Length.units(model_sizes[rng.below(6)] * scale)
  var order = an_order(materials[0], size, Percent.units(model_tolerances[rng.below(6)]))
  order.clashes = some_clashes(edit rng, materials, clashes)
  for id in 0..rng.below(5) {
    size_mm = Length.units(model_sizes[rng.below(6)] * scale)
    var made = a_piece(id, Kind.all[rng.below(3)], size_mm)
    if clashes > 0 {
      made.material_id = some_material(edit rng, materials, made.kind)
    }

    is_mold = made.kind == :mold
    match rng.below(10) {
      0 => made.condition = :damaged
      1 => made.design_id = Id<Pieces>(7)
      2 if is_mold => made.uses_left = 0
      3 => made.reservations = if is_mold { 5 } else { 1 }
      else => if best_from(is_mold, made.material_id, size_mm.units, order, materials, depth)
          is some(way) {
        ways.push(way)
      }
    }

    pieces.push(made)
  }

  // With under a micrometer of tolerance and a material that expands, there's no end to the
  // sequences that might hit the size. The search may give up then, but not miss a short one.
  is_endless = size.units * order.tolerance.units < 100_000
    and materials.any(material => material.shrinkage_percent < 0)
  match quickest(
    order,
    pieces,
    materials,
    if is_endless { Limits { ..plenty, leads: 50_000 } } else { plenty },
  ) {
    :found(found) => {
      cost = (found.minutes(), found.steps.size)
      expect ways.all(way => cost <= way)
      expect found.steps.size > depth or ways.has(cost)
      found.steps.size
    }
    :impossible => {
      expect ways.is_empty()
      0
    }
    :gave_up => {
      expect is_endless
      expect ways.is_empty()
      0
    }
  }
}

test "it agrees with trying every sequence, in 3,000 small workshops, with and without clashes" {
  set_time_limit(120s)
  var lengths = Map<Int, Int>()
  clashes = each(0, 1, 3)
  for seed in 0..3_000 { lengths.increment(compare_with_model(seed, clashes)) }

  // The workshops are varied enough to have answers of every length.
  for steps in 0..=depth { expect (lengths.get(steps) else 0) >= 20 }
}

// ## A well-stocked workshop

// Twenty materials of each sort, with no two alike. Those that shrink more are slower, so that
// none is a plain winner. The first for molds expands a little, as plaster does.
fn big_shelf() -> List<Material> {
  var materials = List<Material>()
  for n in 0..20 {
    materials.push(a_material(2 * n, :mold, Percent.units(n * n * 7 + n * 31 - 80), 30 + n * n * 3))
    materials.push(a_material(2 * n + 1, :cast, Percent.units(113 + n * n * 41), 20 + n * n * 5))
  }

  materials
}

test "with forty materials, it finds a half-size copy" {
  materials = big_shelf()
  order = an_order(materials[1], 150, each(0.01, 0.1, 1))
  expect quickest(order, [a_piece(1, :sculpture, 300)], materials, plenty) is :found(_)
}

test "with forty materials, it knows at once that nothing is large enough" {
  materials = big_shelf()
  order = an_order(materials[1], 310, each(0, 0.01, 1))
  expect quickest(order, [a_piece(1, :sculpture, 300)], materials, Limits { ..plenty, leads: 100 })
    is :impossible
}

// ## Long answers
// Trying every sequence is too slow past a few steps, so these use the model in forward.tests.

// Returns how many steps the answer has, 0 if there's no plan, or none if the search gave up.
fn compare_going_forward(
  order: Order,
  pieces: [Piece],
  materials: [Material],
  largest: Int = sizes.largest,
) -> Int? {
  outcome = quickest(order, pieces, materials, Limits { leads: 1_000_000, steps: 1_000 })
  best = best_forward(order, pieces, materials, largest)
  match outcome {
    :found(found) => {
      expect best == (found.minutes(), found.steps.size)
      found.steps.size
    }
    :impossible => {
      expect best is none
      0
    }
    :gave_up => {
      expect materials.any(material => material.shrinkage_percent < 0)
      none
    }
  }
}

const everyday_shelf = [
  a_material(1, :cast, 10, 240),     // foam latex
  a_material(2, :cast, 0.8, 45),     // urethane resin
  a_material(3, :cast, 2, 120),      // wax
  a_material(4, :cast, -0.2, 90),    // dental stone
  a_material(5, :mold, 0.1, 960),    // platinum silicone
  a_material(6, :mold, 1, 480),      // tin silicone
  a_material(7, :mold, 3, 30),       // alginate
  a_material(8, :mold, -0.08, 600),  // plaster
]

const small_sculpture = a_piece(1, :sculpture, 30)

fn steps_to_resin(size: Length, tolerance: Percent) -> Int? {
  order = an_order(everyday_shelf[1], size, tolerance)
  compare_going_forward(order, [small_sculpture], everyday_shelf)
}

test "with eight everyday materials, a long plan is found and is the quickest" {
  set_time_limit(120s)
  expect steps_to_resin(20, 0) == 22
  expect steps_to_resin(15, 0.1) == 36
  expect steps_to_resin(31.2, 1) == 30
  expect steps_to_resin(33, 1) == 70
  expect steps_to_resin(31.2, 0.1) == 36
}

test "a plan that's too hard to find isn't said to be impossible" {
  set_time_limit(120s)
  order = an_order(everyday_shelf[1], 31.2, 0.1)
  expect best_forward(order, [small_sculpture], everyday_shelf) is not none
  expect quickest(order, [small_sculpture], everyday_shelf, plenty) is not :impossible
  expect quickest(order, [small_sculpture], everyday_shelf, Limits { ..plenty, leads: 100 })
    is :gave_up
}

// Without a material that expands, the model runs out of sizes and can say that there's no plan.
// The other workshops have the everyday shelf, and enough tolerance that there's always one.
fn compare_in_a_tiny_workshop(seed: Int) -> Int? {
  var rng = random.new(seed), materials = List<Material>()
  expands = rng.below(2) == 0
  for id in 0..2 + rng.below(5) {
    shrinkage = Percent.units(rng.below(3_000))
    makes = Product.all[id % 2]
    materials.push(a_material(id + 10, makes, shrinkage, model_minutes[rng.below(6)]))
  }

  if expands { materials.extend(everyday_shelf) }
  tolerance = Percent.units(if expands { 2_000 } else { model_tolerances[rng.below(3)] })
  pieces = List.filled_by(1 + rng.below(3), id => {
    a_piece(id, Kind.all[rng.below(3)], Length.units(900 + rng.below(200)))
  })

  size = Length.units(400 + rng.below(800))
  order = an_order(materials[rng.below(2)], size, tolerance)
  compare_going_forward(order, pieces, materials)
}

test "it agrees with the forward model in 300 workshops, whose plans are of any length" {
  set_time_limit(120s)
  lengths = List.filled_by(300, seed => compare_in_a_tiny_workshop(seed)).filter_map(steps => steps)
  expect lengths.size == 300
  for (fewest, most) in [(0, 0), (7, 15), (16, 40), (41, 1_000)] {
    expect lengths.count(steps => fewest <= steps <= most) >= 20
  }
}

// Returns how many steps the answer has, and whether the clashes changed it. Where there's no plan,
// the model would go on expanding a piece up to 100 m, so it stops at about twice their size.
fn compare_among_clashes(seed: Int) -> (Int?, Bool) {
  var rng = random.new(seed)
  var order = an_order(everyday_shelf[rng.below(8)], Length.units(700 + rng.below(400)), 1)
  pieces = List.filled_by(1 + rng.below(3), id => {
    made_in(everyday_shelf[rng.below(8)], id, Length.units(900 + rng.below(200)))
  })

  without = best_forward(order, pieces, everyday_shelf)
  order.clashes = some_clashes(edit rng, everyday_shelf, 4 + rng.below(16))
  steps = compare_going_forward(order, pieces, everyday_shelf, largest: 2_000)
  (steps, best_forward(order, pieces, everyday_shelf, largest: 2_000) != without)
}

test "it agrees with the forward model in 300 workshops that have many clashes" {
  set_time_limit(120s)
  answers = List.filled_by(300, seed => compare_among_clashes(seed))
  expect answers.all(answer => answer.0 is not none)
  for (fewest, most) in [(0, 0), (1, 6), (7, 1_000)] {
    expect answers.count(((steps, changed)) => changed and steps is some(n) and fewest <= n <= most)
      >= 20
  }
}

// ## Remaking a piece the way that it was made

const full_shelf: List<Material> = everyday_shelf[..] + [
  a_material(9, :cast, 0.6, 15),      // fast resin
  a_material(10, :cast, 1.5, 60),     // gelatin
  a_material(11, :cast, 0.3, 720),    // epoxy
  a_material(12, :cast, 4, 1440),     // slip latex
  a_material(13, :cast, -0.39, 75),   // gypsum cement
  a_material(14, :cast, 0.1, 240),    // silicone skin
  a_material(15, :cast, 1.2, 30),     // urethane foam
  a_material(16, :mold, 0.25, 20),    // lifecasting silicone
  a_material(17, :mold, 0.4, 25),     // putty
  a_material(18, :mold, 0.5, 1440),   // fiberglass
  a_material(19, :mold, 0.15, 1440),  // urethane rubber
  a_material(20, :mold, 0.05, 2880),  // epoxy
]

test "with twenty materials, a mask is remade exactly from its sculpture, in the same two steps" {
  order = an_order(full_shelf[0], 269.73, 0)
  outcome = quickest(order, [a_piece(1, :sculpture, 300)], full_shelf, plenty)
  expect outcome is :found(found) and found.steps.size == 2 and found.minutes() == 1_200
}

// Makes a piece in up to four steps, and asks for another like it. That there's a plan is known
// beforehand, so giving up is no answer.
fn is_remade(seed: Int) -> Bool {
  var rng = random.new(seed)
  materials = full_shelf.filter(material => everyday_shelf.has(material) or rng.below(4) > 0)
  sculpture = a_piece(1, :sculpture, Length.units(20_000 + rng.below(480_000)))
  var size = sculpture.size_mm.units, way = List<Material>()
  for step in 0..1 + rng.below(4) {
    suitable = materials.filter(material => material.makes == Product.all[step % 2])
    way.push(suitable[rng.below(suitable.size)])
    size = made_from(size, way[step])
  }

  tolerance = Percent.units([0, 1, 10, 100][rng.below(4)])
  order = an_order(way[way.size - 1], Length.units(size), tolerance)
  quickest(order, [sculpture], materials, plenty) is :found(found)
    and found.minutes() <= way.sum(material => material.minutes)
}

test "in 200 workshops, what was made from a sculpture can be made again, however exactly" {
  set_time_limit(5m)
  var missed = List<Int>()
  for seed in 0..200 {
    if not is_remade(seed) { missed.push(seed) }
  }

  expect missed == []
}

// As above, on the full shelf with thirty clashes, from a mold or a cast of up to 3 m. In every
// other workshop, only the slowest material can be taken from that piece. So the quick ones have
// days in which to offer sizes that lead nowhere.
fn is_remade_among_clashes(seed: Int) -> Bool {
  var rng = random.new(seed), clashes = List<Clash>()
  first = full_shelf[rng.below(20)]
  if seed % 2 == 0 {
    by_time = full_shelf
      .filter(material => material.makes != first.makes)
      .sorted_by(material => material.minutes)
    clashes = by_time[..by_time.size - 1].map(material => a_clash(material, from: first))
  }

  while clashes.size < 30 {
    for drawn in some_clashes(edit rng, full_shelf, 1) { clashes.push_unique(drawn) }
  }

  source = made_in(first, 1, Length.units(20_000 + rng.below(2_980_000)))
  var size = source.size_mm.units, last = first, minutes = 0
  for _ in 0..1 + rng.below(6) {
    suitable = full_shelf.filter(
      material => material.makes != last.makes and not is_clashing(clashes, last.id, material)
    )
    last = rng.choice(suitable) else break
    size = made_from(size, last)
    minutes += last.minutes
  }

  order = Order { ..an_order(last, Length.units(size), 0.1), clashes }
  outcome = quickest(order, [source], full_shelf, Limits { leads: 1_000_000, steps: 1_000 })
  if minutes == 0 { return outcome is :impossible }
  outcome is :found(found) and found.minutes() <= minutes
}

test "in 300 workshops with twenty materials and thirty clashes, a remake of a few steps is found" {
  set_time_limit(5m)
  expect List.filled_by(300, seed => seed).filter(seed => not is_remade_among_clashes(seed)) == []
}

test "a search under a deadline keeps clear of clashes too" {
  (resin, epoxy) = (full_shelf[8], full_shelf[19])
  others = full_shelf.filter(material => material.makes == :mold and material != epoxy)
  clashes = others.map(material => a_clash(material, from: full_shelf[0]))
  order = Order { ..an_order(resin, 298.051, 0), clashes }

  // With no deadline, it would weigh far more leads than this.
  outcome =
    quickest(order, [made_in(full_shelf[0], 1, 300)], full_shelf, Limits { ..plenty, leads: 1_000 })
  expect outcome is :found(found) and found.steps.map(step => step.material) == [epoxy, resin]
}

// ## A slow material that changes the size a lot, among quick ones that hardly do

fn one_of(edit rng: random.Rng, choices: [Int]) -> Int { choices[rng.below(choices.size)] }

// Twenty materials, with the slow one first. Up to two others also change the size a lot, in a day
// or less, and so lead to many sizes that are no use.
fn some_lopsided_shelf(edit rng: random.Rng) -> List<Material> {
  (most, unit, decoys) = (one_of(edit rng, [30, 100]), one_of(edit rng, [1, 10]), rng.below(3))
  (molds, first_mold) = (3 + rng.below(15), rng.below(20))
  var materials = List<Material>()
  for id in 0..20 {
    (change, minutes) = if id == 0 {
      (10_000 + rng.below(50_000), 1_440 * one_of(edit rng, [3, 7, 14, 30]))
    } else if id <= decoys {
      (8_000 + rng.below(22_000), one_of(edit rng, [30, 240, 1_440]))
    } else {
      (unit * rng.below(most / unit + 1), 10 + rng.below(140))
    }

    makes: Product = if (first_mold + 7 * id) % 20 < molds { :mold } else { :cast }
    materials.push(
      a_material(id, makes, Percent.units(change * one_of(edit rng, [1, -1])), minutes)
    )
  }

  materials
}

// Takes up to this many steps from a piece, mostly in the shelf's slow material where it can.
// Returns the last piece, and the minutes that it took.
fn some_descendant(
  edit rng: random.Rng,
  from: Piece,
  steps: Int,
  materials: [Material],
  clashes: [Clash],
) -> (Piece, Int) {
  var last = copy from, minutes = 0
  for _ in 0..steps {
    suitable = materials.filter(material => {
      (material.makes == :mold) != (last.kind == :mold)
        and not is_clashing(clashes, last.material_id, material)
        and made_from(last.size_mm.units, material) <= sizes.largest
    })

    drawn = rng.choice(suitable) else break
    used = if suitable.has(materials[0]) and rng.below(3) > 0 { materials[0] } else { drawn }
    last = made_in(used, 2, Length.units(made_from(last.size_mm.units, used)))
    minutes += used.minutes
  }

  (last, minutes)
}

// Makes a piece in up to six steps from a sculpture of up to 30 m, and asks for another like it. Up
// to three descendants of either survive too.
fn is_remade_on_a_lopsided_shelf(seed: Int) -> Bool {
  var rng = random.new(seed)
  materials = some_lopsided_shelf(edit rng)
  clashes = some_clashes(edit rng, materials, if seed % 3 == 0 { 0 } else { 30 })
  sculpture = a_piece(1, :sculpture, Length.units(300_000 * one_of(edit rng, [1, 3, 10, 100])))
  steps = 2 + rng.below(5)
  (torn, minutes) = some_descendant(edit rng, sculpture, steps, materials, clashes)

  var survivors: List<Piece> = [sculpture]
  for id in 2..2 + rng.below(4) {
    (ancestor, distance) = (if rng.below(2) == 0 { sculpture } else { torn }, 1 + rng.below(6))
    (relative, _) = some_descendant(edit rng, ancestor, distance, materials, clashes)
    survivors.push(Piece { ..relative, id: Id<Pieces>(id) })
  }

  wanted =
    materials.first_where(material => material.id == torn.material_id) else panic("it was made")
  tolerance = Percent.units(one_of(edit rng, [100, 100, 250, 2_000]))
  order = Order { ..an_order(wanted, torn.size_mm, tolerance), clashes }

  // Thousands of quick steps may beat a slow one. The search has to find that out too, though the
  // service wouldn't offer them.
  quickest(order, survivors, materials, Limits { ..service_limits, steps: plenty.steps })
      is :found(found)
    and found.minutes() <= minutes
}

test "on 600 shelves with one slow material, a remake of a few steps is found whatever survives" {
  set_time_limit(10m)
  expect List.filled_by(600, seed => seed).filter(seed => not is_remade_on_a_lopsided_shelf(seed))
    == []
}
