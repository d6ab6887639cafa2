// A way to remake a piece, and the rules that every one has to keep. A plan is only saved or
// approved from a Recipe, and `vet` is the only way to get one.
import server/row_ids { Id }
import /src/access { Materials }
import ./clash { Clash, is_barred, is_clear }
import ./material { Material }
import ./piece { Obstacle, Piece, can_serve, gives }
import ./sizes { Millimeters, Tolerance }

// What's wanted in place of `piece`, and the clashes to keep clear of on the way.
pub data Order {
  piece: Piece,
  material_id: Id<Materials>,
  size: Millimeters,
  tolerance: Tolerance,
  clashes: List<Clash>,
}

// Each step makes one piece from the one before, and the first makes one from the source.
pub data Step { material: Material, size: Millimeters }

pub type Recipe {
  pub readonly order: Order,
  pub readonly source: Piece,
  pub readonly steps: List<Step>,
}
  claim @steps.size > 0

  // Molds and positive forms alternate.
  claim (@source.kind == :mold) != (@steps[0].material.makes == :mold)
  claim every i in 1..@steps.size { @steps[i - 1].material.makes != @steps[i].material.makes }

  // Shrinkage builds up from the source's size, and ends within the tolerance.
  claim follows(@source.size_mm, @steps[0])
  claim every i in 1..@steps.size { follows(@steps[i - 1].size, @steps[i]) }
  claim sizes.is_within(
    @steps[@steps.size - 1].size.units,
    @order.size.units,
    @order.tolerance.units,
  )

  // It gives the design and the material that were asked for.
  claim @source.design_id == @order.piece.design_id
  claim @steps[@steps.size - 1].material.id == @order.material_id

  // All that it needs is there to be used.
  claim can_serve(@source, @source.reservations + 1)
  claim every step in @steps { step.material.in_stock }

  // No piece is taken from one that it clashes with.
  claim not is_barred(@order.clashes, @source.material_id, @steps[0].material.id)
  claim every i in 1..@steps.size {
    not is_barred(@order.clashes, @steps[i - 1].material.id, @steps[i].material.id)
  }

pub spec fn follows(size_before: Millimeters, step: Step) -> Bool {
  sizes.shrinks_to(size_before.units, step.material.shrinkage_percent.units, step.size.units)
}

// Whether taking a piece in each of these materials in turn, starting from `source`, is a good
// plan.
pub spec fn works(order: Order, source: Piece, way: [Material]) -> Bool {
  source.design_id == order.piece.design_id
    and can_serve(source, source.reservations + 1)
    and is_clear(order.clashes, source.material_id, way)
    and fills(order, source.kind == :mold, source.size_mm, way)
}

// The same, for any mold or positive of this size, and leaving clashes aside.
pub spec fn fills(order: Order, is_mold: Bool, size: Millimeters, way: [Material]) -> Bool {
  claim if result { way.size > 0 and way[way.size - 1].id == order.material_id }

  material = way.first() else return false
  if not material.in_stock or (material.makes == :mold) == is_mold { return false }
  made = sizes.shrink(size, material.shrinkage_percent) else return false
  if way.size > 1 { return fills(order, not is_mold, made, way[1..]) }

  material.id == order.material_id
    and sizes.is_within(made.units, order.size.units, order.tolerance.units)
}

// The size that these steps make from a piece of this size, if they all stay in range.
pub spec fn size_after(size: Millimeters, way: [Material]) -> Millimeters? {
  material = way.first() else return size
  size_after(try sizes.shrink(size, material.shrinkage_percent), way[1..])
}

pub type Flaw =
  | other_design
  | clash(Clash)
  | source(Obstacle)
  | out_of_stock
  | out_of_turn
  | wrong_material
  | wrong_size

// Returns the recipe that starts from `source` and uses these materials in turn, or fails with a
// rule that it would break.
pub fn vet(order: Order, source: Piece, materials: [Material]) -> Recipe {
  claim succeeds == works(order, source, materials)
  claim if succeeds { result.order == order and result.source == source }
  claim if succeeds { result.way() == materials }
  claim if succeeds { size_after(source.size_mm, materials) == result.size() }
  claim if succeeds { result.steps.size == materials.size }
  claim if succeeds {
    every i in 0..materials.size { result.steps[i].material == materials[i] }
  }

  if source.design_id != order.piece.design_id { fail Flaw.other_design }
  if clash.first_met(order.clashes, source.material_id, materials) is some(met) {
    fail Flaw.clash(met)
  }

  if source.obstacle() is some(obstacle) { fail Flaw.source(obstacle) }
  if materials.last()?.id != order.material_id { fail Flaw.wrong_material }

  var steps = List<Step>(), size = source.size_mm, due = gives(source.kind)
  for at, material in materials {
    // `size` and `due` follow from the step before, or at first from the source.
    invariant if at == 0 { size == source.size_mm and due == gives(source.kind) }
    invariant if at > 0 {
      size == steps[at - 1].size and due != materials[at - 1].makes
    }

    invariant if at > 0 {
      materials[0].makes == gives(source.kind) and follows(source.size_mm, steps[0])
    }

    invariant size_after(source.size_mm, materials) == size_after(size, materials[at..])

    // The whole way works exactly if what's left of it does.
    invariant if at < materials.size {
      works(order, source, materials) == fills(order, due == :cast, size, materials[at..])
    }

    invariant if at == materials.size {
      works(order, source, materials)
        == sizes.is_within(size.units, order.size.units, order.tolerance.units)
    }

    if not material.in_stock { fail Flaw.out_of_stock }
    if material.makes != due { fail Flaw.out_of_turn }
    size = sizes.shrink(size, material.shrinkage_percent) else fail Flaw.wrong_size
    steps.push(Step { material, size })
    due = due.other()
  }

  if not sizes.acceptable(order.size, order.tolerance).has(size) { fail Flaw.wrong_size }
  Recipe { order, source, steps }
}

pub spec fn minutes_of(way: [Material]) -> Int { way.sum(material => material.minutes) }

pub spec fn Recipe.way(self) -> [Material] { @steps.map(step => step.material) }

pub fn Recipe.minutes(self) -> Int {
  claim result == minutes_of(@way())

  @steps.sum(step => step.material.minutes)
}

// The size of the finished piece.
pub fn Recipe.size(self) -> Millimeters {
  claim sizes.is_within(result.units, @order.size.units, @order.tolerance.units)

  @steps[@steps.size - 1].size
}
