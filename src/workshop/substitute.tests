import ./samples { a_clash, a_material }

const plaster = a_material(1, :mold, 0, 600)
const silicone = a_material(2, :mold, 1, 600)
const foam = a_material(3, :cast, 10, 240)
const resin = a_material(4, :cast, 0, 60)

// A plaster mold from a 300 mm master, and a foam mask from that.
const mask = Remainder { held_size: 300, next: plaster, later: [foam], target: 270, tolerance: 1 }

test "later steps keep their materials, and their sizes follow from the substitute" {
  steps = vet(Remainder { ..mask, later: [resin, plaster, foam] }, silicone, [])
  expect steps.map(step => step.material) == [silicone, resin, plaster, foam]
  expect steps.map(step => step.size) == [297, 297, 297, 267.3]
}

test "a substitute is of the step's own kind, and isn't for the last step" {
  expect vet(mask, resin, []) fails :wrong_kind
  last = Remainder { ..mask, next: foam, later: [] }
  expect vet(last, silicone, []) fails :wrong_kind
  expect vet(last, Material { ..resin, shrinkage_percent: 10 }, []) fails :last_step
}

test "a micrometer past either end of the tolerance is the wrong size" {
  swelling = a_material(5, :mold, -1, 600)
  expect vet(mask, silicone, [])[1].size == 267.3 and vet(mask, swelling, [])[1].size == 272.7
  expect vet(Remainder { ..mask, held_size: 299.999 }, silicone, []) fails :wrong_size
  expect vet(Remainder { ..mask, held_size: 300.001 }, swelling, []) fails :wrong_size
}

test "no piece on the way may be out of range, even if the last would fit" {
  swelling = a_material(5, :mold, -1, 600)
  giant = Remainder { ..mask, held_size: 100_000, target: 90_000, tolerance: 100 }
  expect vet(giant, swelling, []) fails :wrong_size

  doubling = a_material(6, :cast, -100, 60)
  by_doubling = Remainder { ..giant, held_size: 50_000, later: [doubling, plaster, foam] }
  expect vet(by_doubling, silicone, [])[1].size == 99_000
  expect vet(by_doubling, swelling, []) fails :wrong_size
}

test "the next step mustn't clash with the substitute" {
  expect vet(mask, silicone, [a_clash(each(some(foam), none), from: silicone)]) fails :clash(_)
}

test "neither stock nor any other clash is in the way" {
  others = [
    a_clash(foam, from: plaster),
    a_clash(resin, from: silicone),
    a_clash(silicone, from: foam),
    Clash { ..a_clash(foam, from: silicone), in_force: false },
  ]

  bare = Remainder { ..mask, later: [Material { ..foam, in_stock: false }] }
  expect vet(bare, Material { ..silicone, in_stock: false }, others).size == 2
}
