import ./samples { a_clash, a_material, a_piece }

const silicone = a_material(1, :mold, 0, 1440)
const alginate = a_material(2, :mold, 3, 30)
const foam = a_material(3, :cast, 10, 240)
const resin = a_material(4, :cast, 1, 45)
const shelf = [silicone, alginate, foam, resin]

const sculpture = a_piece(1, :sculpture, 300)
const spare = Piece { ..a_piece(2, :cast, 270), material_id: foam.id }

fn Chart.materials_from(self, group: Size) -> List<Material> {
  @moves.filter(move => move.parents.has(group)).map(move => move.material)
}

test "with no clashes, there are just positives and molds" {
  chart = of([sculpture, spare], shelf, [])
  expect chart.starts.map(start => start.group) == [0, 0]
  expect chart.moves.map(move => move.group) == [1, 1, 0, 0]
  expect chart.materials_from(0) == [silicone, alginate]
    and chart.materials_from(1) == [foam, resin]
}

test "materials that clash with the same ones share a group" {
  chart = of([sculpture], shelf, [a_clash(foam, from: alginate), a_clash(foam, from: silicone)])
  expect chart.groups.size == 2 and chart.materials_from(chart.moves[0].group) == [resin]
}

test "a piece's material clashes even when it's out of stock" {
  chart = of([sculpture, spare], [silicone, alginate], [a_clash(alginate, from: foam)])
  expect chart.materials_from(chart.starts[0].group) == [silicone, alginate]
  expect chart.materials_from(chart.starts[1].group) == [silicone]
}

test "nothing is taken from a material that clashes with every other" {
  chart = of([spare], shelf, [a_clash(none, from: foam)])
  expect chart.starts[0].group == chart.moves[2].group
  expect chart.materials_from(chart.starts[0].group).is_empty()
}
