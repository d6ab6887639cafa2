// Small examples. comparisons.tests checks the search against two slow models, and
// drawn_remakes.tests checks that it doesn't give up where it shouldn't.
import /src/access { Pieces }
import ./budget { ExtraEffort }
import ./samples { a_clash, a_material, a_piece, an_order, made_in }
import ./shelves { full_shelf, plenty }
import ./sizes { Percent }

const silicone = a_material(1, :mold, 0, 1440)
const alginate = a_material(2, :mold, 3, 30)
const foam = a_material(3, :cast, 10, 240)
const swelling_rubber = a_material(4, :cast, -11, 2000)
const shelf = [silicone, alginate, foam, swelling_rubber]

// The source's id, and each step's material's.
fn answer(order: Order, pieces: [Piece], materials: [Material] = shelf) -> Text {
  match quickest(order, pieces, materials, plenty) {
    :found(found) => "{found.source.id}: {found.steps.map(step => step.material.id)}"
    :impossible => "impossible"
    :gave_up => "gave up"
  }
}

test "a quicker material is used only if the tolerance allows it" {
  master = a_piece(1, :cast, 300)
  expect answer(an_order(foam, 270, 3), [master]) == "1: [2, 3]"
  expect answer(an_order(foam, 270, 2.999), [master]) == "1: [1, 3]"
}

test "a mold with a use left is quicker than a new one" {
  (master, old_mold) = (a_piece(1, :cast, 300), a_piece(2, :mold, 300))
  expect answer(an_order(foam, 270, 0), [master, old_mold]) == "2: [3]"
  expect answer(an_order(foam, 270, 0), [master, Piece { ..old_mold, uses_left: 0 }]) == "1: [1, 3]"
}

test "a copy of a copy is too small, unless something expands on the way" {
  spare_mask = a_piece(1, :cast, 270)
  expect answer(an_order(foam, 270, 1), [spare_mask], [silicone, alginate, foam]) == "impossible"
  expect answer(an_order(foam, 270, 1), [spare_mask]) == "1: [1, 4, 1, 3]"
}

test "another design is no use, however well it fits" {
  long_ears = Piece { ..a_piece(2, :mold, 300), design_id: Id<Pieces>(7) }
  expect answer(an_order(foam, 270, 5), [long_ears]) == "impossible"
}

test "of several molds that would do, the nearest in size is used" {
  molds = [a_piece(1, :mold, 295), a_piece(2, :mold, 301), a_piece(3, :mold, 304)]
  expect answer(an_order(foam, 270, 2), molds) == "2: [3]"
}

// Materials 1 and 5 are equally quick, and the nearest mold would suit either.
test "the nearest mold is used even if other steps would suit it too" {
  materials = [
    a_material(1, :mold, 4, 2),
    a_material(2, :cast, 1, 1),
    a_material(3, :mold, 2, 1),
    a_material(4, :cast, 6, 2),
    a_material(5, :mold, 6, 2),
    a_material(6, :cast, 4, 2),
  ]

  molds = [a_piece(1, :mold, 116), a_piece(2, :mold, 114), a_piece(3, :mold, 113)]
  expect answer(an_order(materials[1], 100, 3), molds, materials) == "2: [4, 5, 2]"
}

test "of two equally quick recipes, the shorter is used" {
  materials = [a_material(5, :mold, 19, 3), a_material(6, :mold, 10, 1), a_material(7, :cast, 0, 1)]
  order = an_order(materials[2], 81, 0)
  expect answer(order, [a_piece(1, :cast, 100)], materials) == "1: [5, 7]"
}

test "a search that's cut short doesn't say that there's no plan" {
  (order, spare_mask) = (an_order(foam, 270, 1), a_piece(1, :cast, 270))
  expect quickest(order, [spare_mask], shelf, Limits { ..plenty, leads: 2 }) is :gave_up
  expect quickest(order, [spare_mask], shelf, Limits { ..plenty, steps: 3 }) is :gave_up
  expect quickest(order, [spare_mask], shelf, Limits { ..plenty, steps: 4 }) is :found(_)
}

// At 200,000 minutes, the plan is too slow for any deadline.
test "extra leads find a plan however slow it is, but aren't spent on a tolerance under 0.1%" {
  materials = [Material { ..silicone, minutes: each(1_440, 200_000) }, foam, swelling_rubber]
  (order, spare_mask) = (an_order(foam, 269.73, 0.1), a_piece(1, :cast, 270))
  limits = Limits { ..plenty, leads: 2, extra: ExtraEffort { leads: 1_000, costly_after: 2 } }
  expect quickest(order, [spare_mask], materials, limits) is :found(found) and found.steps.size == 4
  expect quickest(Order { ..order, tolerance: 0.099 }, [spare_mask], materials, limits) is :gave_up
}

// ## Clashes

// The quickest way on from this size is barred to the spare, but not the next quickest.
test "a slower step is used where the quicker one clashes with the source" {
  order = Order { ..an_order(foam, 243, 5), clashes: [a_clash(alginate, from: foam)] }
  expect answer(order, [made_in(foam, 1, 270)]) == "1: [1, 3]"
  expect answer(order, [a_piece(1, :sculpture, 270)]) == "1: [2, 3]"
}

test "a plan goes a longer way round a clash" {
  clashes = [a_clash(foam, from: alginate), a_clash(silicone, from: foam)]
  order = Order { ..an_order(foam, 260, 1), clashes }
  expect answer(order, [made_in(foam, 1, 270)]) == "1: [2, 4, 1, 3]"
}

test "of the sources that don't clash, the nearest is used, whatever their materials" {
  (putty, stone) = (a_material(5, :mold, 0, 10), a_material(6, :mold, 0, 10))
  clashes = [a_clash(foam, from: alginate), a_clash(swelling_rubber, from: putty)]
  order = Order { ..an_order(foam, 270, 2), clashes }
  barred = made_in(alginate, 1, 300)
  expect answer(order, [barred, made_in(stone, 2, 304), made_in(putty, 3, 301)]) == "3: [3]"
  expect answer(order, [barred, made_in(stone, 2, 301), made_in(putty, 3, 304)]) == "2: [3]"

  // One that clashes doesn't hide another of its size. Equally near ones go by size and then by id.
  expect answer(order, [barred, made_in(putty, 2, 300), made_in(stone, 3, 300)]) == "2: [3]"
  expect answer(order, [made_in(putty, 2, 301), made_in(stone, 3, 299)]) == "3: [3]"
}

test "it knows at once that there's no plan if clashes rule out all that expands" {
  blocked = each(a_clash(none, from: swelling_rubber), a_clash(swelling_rubber, from: silicone))
  clashes = [blocked, a_clash(swelling_rubber, from: alginate)]
  order = Order { ..an_order(foam, 270, 0), clashes }
  expect quickest(order, [made_in(foam, 1, 270)], shelf, Limits { ..plenty, leads: 10 })
    is :impossible
}

// ## Well-stocked workshops

// Twenty materials of each sort, with no two alike. Those that shrink more are slower, so that
// none is a plain winner. The first for molds expands a little, as plaster does.
fn big_shelf() -> List<Material> {
  var materials = List<Material>()
  for n in 0..20 {
    materials.push(a_material(2 * n, :mold, Percent.units(n * n * 7 + n * 31 - 80), 30 + n * n * 3))
    materials.push(a_material(2 * n + 1, :cast, Percent.units(113 + n * n * 41), 20 + n * n * 5))
  }

  materials
}

test "with forty materials, it finds a half-size copy" {
  materials = big_shelf()
  order = an_order(materials[1], 150, each(0.01, 0.1, 1))
  expect quickest(order, [a_piece(1, :sculpture, 300)], materials, plenty) is :found(_)
}

test "with forty materials, it knows at once that nothing is large enough" {
  materials = big_shelf()
  order = an_order(materials[1], 310, each(0, 0.01, 1))
  expect quickest(order, [a_piece(1, :sculpture, 300)], materials, Limits { ..plenty, leads: 100 })
    is :impossible
}

test "with twenty materials, a mask is remade exactly from its sculpture, in the same two steps" {
  order = an_order(full_shelf[0], 269.73, 0)
  outcome = quickest(order, [a_piece(1, :sculpture, 300)], full_shelf, plenty)
  expect outcome is :found(found) and found.steps.size == 2 and found.minutes() == 1_200
}

test "a search under a deadline keeps clear of clashes too" {
  (resin, epoxy) = (full_shelf[8], full_shelf[19])
  others = full_shelf.filter(material => material.makes == :mold and material != epoxy)
  clashes = others.map(material => a_clash(material, from: full_shelf[0]))
  order = Order { ..an_order(resin, 298.051, 0), clashes }

  // With no deadline, it would weigh far more leads than this.
  outcome =
    quickest(order, [made_in(full_shelf[0], 1, 300)], full_shelf, Limits { ..plenty, leads: 1_000 })
  expect outcome is :found(found) and found.steps.map(step => step.material) == [epoxy, resin]
}
