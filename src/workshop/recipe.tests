import /src/access { Pieces }
import ./samples { a_clash, a_material, a_piece, an_order }

const silicone = a_material(1, :mold, 1, 600)
const foam = a_material(2, :cast, 10, 240)
const master = a_piece(2, :cast, 300)
const mask = an_order(foam, 270, 1)

test "a recipe has each step's size, and the total time" {
  found = vet(mask, master, [silicone, foam])
  expect found.steps[0].size == 297 and found.size() == 267.3
  expect found.minutes() == 840
}

test "a micrometer past the tolerance is the wrong size" {
  expect vet(mask, Piece { ..master, size_mm: 299.999 }, [silicone, foam]) fails :wrong_size
  expect vet(mask, a_piece(3, :mold, 303), [foam]).size() == 272.7
  expect vet(mask, a_piece(3, :mold, 303.001), [foam]) fails :wrong_size
}

test "steps have to alternate, and end in the material that's wanted" {
  expect vet(mask, master, [foam]) fails :out_of_turn
  expect vet(mask, master, [silicone, silicone, foam]) fails :out_of_turn
  expect vet(mask, master, [silicone]) fails :wrong_material
  expect vet(mask, master, []) fails :wrong_material
}

test "the source has to be of the design, and everything has to be at hand" {
  long_ears = Piece { ..master, design_id: Id<Pieces>(7) }
  expect vet(mask, long_ears, [silicone, foam]) fails :other_design
  expect vet(mask, Piece { ..master, condition: :altered }, [silicone, foam]) fails :source(_)
  expect vet(mask, Piece { ..a_piece(3, :mold, 300), uses_left: 0 }, [foam]) fails :source(
    :worn_out
  )
  expect vet(mask, master, [Material { ..silicone, in_stock: false }, foam]) fails :out_of_stock
}

test "no step may clash with the one before, nor the first with the source" {
  spare = Piece { ..master, material_id: foam.id }
  for met in [
    a_clash(foam, from: silicone),
    a_clash(silicone, from: foam),
    a_clash(none, from: foam),
  ] {
    expect vet(Order { ..mask, clashes: [met] }, spare, [silicone, foam]) fails :clash(_)
    lifted = Clash { ..met, in_force: false }
    expect vet(Order { ..mask, clashes: [lifted] }, spare, [silicone, foam]).minutes() == 840
  }
}

test "a clash goes one way, and none is with a sculpture" {
  order = Order { ..mask, clashes: [a_clash(silicone, from: foam), a_clash(none, from: foam)] }
  expect vet(order, a_piece(1, :sculpture, 300), [silicone, foam]).minutes() == 840
}
