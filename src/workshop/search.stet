// Finds the quickest recipe for an order.
//
// This is Dijkstra's algorithm, run backward from the finished piece. Undoing a step turns a span
// of sizes into another span, so one lead stands for every size that its steps would suit, and the
// work doesn't grow with the number of surviving pieces. The quickest leads are followed first, so
// a size that has been seen is never worth seeing again. proofs/search.stet has the argument.
//
// Where many quick materials offer too many sizes, it searches again under a deadline, which rules
// most of them out. It puts the deadline off a little at a time, until some plan meets it.
part proofs/search

import ./deadline { Deadline, allows_a_step }
import ./material { Material, Product }
import ./piece { Piece, gives }
import ./reach { Reach }
import ./recipe { Order, Recipe, fills, minutes_of, size_after, works }
import ./seen { Seen }
import ./sizes { Millimeters, Span }

pub type Outcome = found(Recipe) | impossible | gave_up

// The most leads to weigh, and the longest recipe to return. Past either, the search gives up. It
// may weigh that many leads with no deadline, and as many again under all of its deadlines.
pub data Limits { leads: Int, steps: Int }

// Of equally quick recipes, this returns one with the fewest steps.
pub fn quickest(order: Order, pieces: [Piece], materials: [Material], limits: Limits) -> Outcome {
  claim if result is :found(found) { found.order == order }
  claim if result is :found(found) { pieces.has(found.source) and is_from(materials, found.way()) }

  // No good plan, however long, is denied or passed over for a worse one.
  claim every source in pieces {
    every way: List<Material> {
      if is_from(materials, way) and works(order, source, way) { is_fair_to(result, way) }
    }
  }

  // No other piece that suits its steps would end nearer to the size that's wanted.
  claim if result is :found(found) {
    every source in pieces {
      if works(order, source, found.way()) { is_as_near(found, source.size_mm) }
    }
  }

  usable = pieces.filter(piece => {
    piece.design_id == order.piece.design_id and piece.obstacle() is none
  })

  stock = materials.filter(material => material.in_stock)
  prove every source in pieces {
    every way: List<Material> {
      if is_from(materials, way) and works(order, source, way) {
        usable.has(source) and is_from(stock, way)
      }
    }
  } by {
    uses_stock(order, source.kind == :mold, source.size_mm, way)
  }

  // Only a search with no deadline can tell that there's no plan.
  var weighed = 0
  outcome = search(order, usable, stock, Deadline.unset(), limits, edit weighed)
  if outcome is :gave_up { search_by_deadlines(order, usable, stock, limits) } else { outcome }
}

pub spec fn is_from(materials: [Material], way: [Material]) -> Bool {
  every material in way { materials.has(material) }
}

// Whether someone who knows of this way could accept the outcome.
pub spec fn is_fair_to(outcome: Outcome, way: [Material]) -> Bool {
  match outcome {
    :found(found) => is_no_worse(minutes_of(found.way()), found.steps.size, way)
    :impossible => false
    :gave_up => true
  }
}

pub spec fn is_no_worse(minutes: Int, steps: Int, way: [Material]) -> Bool {
  minutes < minutes_of(way) or (minutes == minutes_of(way) and steps <= way.size)
}

// Whether the recipe ends at least as near the wanted size as it would from a piece of this size.
pub spec fn is_as_near(found: Recipe, size: Millimeters) -> Bool {
  other = size_after(size, found.way()) else return true
  (found.size().units - found.order.size.units).abs()
    <= (other.units - found.order.size.units).abs()
}

// About ten weeks, in minutes. A deadline takes memory and work for each of its minutes.
const last_deadline = 100_000

fn search_by_deadlines(
  order: Order,
  usable: [Piece],
  stock: [Material],
  limits: Limits,
) -> Outcome {
  claim if result is :found(found) {
    found.order == order and usable.has(found.source) and is_from(stock, found.way())
  }

  claim every source in usable {
    every way: List<Material> {
      if is_way(order, stock, source.kind == :mold, source.size_mm, way) { is_fair_to(result, way) }
    }
  }

  claim if result is :found(found) {
    every source in usable {
      if fills(order, source.kind == :mold, source.size_mm, found.way()) {
        is_as_near(found, source.size_mm)
      }
    }
  }

  var deadline = Deadline.now(usable), weighed = 0
  while deadline.minutes() < last_deadline {
    invariant deadline.is_set() and deadline.suits(usable, stock)

    // The less time that the quickest plan has to spare, the more sizes are ruled out.
    for _ in 0..=deadline.minutes() / 16 { deadline.put_off(stock) }

    outcome = search(order, usable, stock, deadline, limits, edit weighed)
    if outcome is not :impossible { return outcome }
  }

  :gave_up
}

// Here `:impossible` only means that no plan meets the deadline.
fn search(
  order: Order,
  usable: [Piece],
  stock: [Material],
  deadline: Deadline,
  limits: Limits,
  edit weighed: Int,
) -> Outcome {
  proved require deadline.suits(usable, stock)
  claim if result is :found(found) {
    found.order == order and usable.has(found.source) and is_from(stock, found.way())
  }

  claim every source in usable {
    every way: List<Material> {
      if is_way(order, stock, source.kind == :mold, source.size_mm, way) {
        is_fair_to(result, way)
          or (result is :impossible and deadline.is_missed_by(minutes_of(way)))
      }
    }
  }

  claim if result is :found(found) {
    every source in usable {
      if fills(order, source.kind == :mold, source.size_mm, found.way()) {
        is_as_near(found, source.size_mm)
      }
    }
  }

  reachable = reach.of(usable, stock)
  var positives = Side.new(usable, :mold, reachable.positives)
  var molds = Side.new(usable, :cast, reachable.molds)
  var waiting = last_leads(order, stock), followed = List<Lead>()
  proof all_start_pursued(
    order,
    usable,
    reachable,
    progress(stock, deadline, waiting, positives, molds),
  )

  loop {
    invariant positives.stands_for(usable, :mold) and molds.stands_for(usable, :cast)
    invariant are_linked(waiting.items(), followed, stock) and are_linked(followed, followed, stock)
    invariant pursues_all(order, usable, progress(stock, deadline, waiting, positives, molds))

    spec before = progress(stock, deadline, waiting, positives, molds)

    lead = next_lead(edit waiting) else break
    product = stock[lead.material].makes
    edit side = if product == :mold { positives } else { molds }
    timely = deadline.trim(product == :cast, lead.sizes, lead.minutes)
    fresh = (if timely is some(span) { side.seen.trim(span) } else { none }) else {
      spec after = progress(stock, deadline, waiting, positives, molds)
      proof all_outlast_a_skip(order, usable, before, lead, after)
      continue
    }

    side.seen.add(fresh)
    followed.push(Lead { ..lead, sizes: fresh })

    if not side.sources_in(fresh).is_empty() {
      if lead.steps > limits.steps { return :gave_up }
      proof none_is_better(order, usable, before, lead)
      way = materials_of_last(followed, stock)
      return :found(closest(order, side.sources_in(sizes_that_suit(way, order)), way))
    }

    weighed += stock.count(material => material.makes != product)
    if weighed > limits.leads { return :gave_up }
    add_earlier_leads(edit waiting, followed, stock)
    spec after = progress(stock, deadline, waiting, positives, molds)
    proof all_outlast_a_lead(order, usable, before, lead, fresh, after)
  }

  proof none_is_left(order, usable, progress(stock, deadline, waiting, positives, molds))

  :impossible
}

// ## Sources

// There's one side for molds, and one for positive forms.
type Side { sources: List<Piece>, seen: Seen }

fn Side.new(pieces: [Piece], product: Product, bounds: reach.Bounds) -> Side {
  claim result.stands_for(pieces, product)
  claim every size: Millimeters {
    if bounds.has(size) { not result.seen.has(size.units) }
  }

  var sources = pieces.filter(piece => gives(piece.kind) == product)
  sources.sort_by(piece => piece.size_mm.units)
  proof keeps_each_size(sources)
  sources.dedup_by(piece => piece.size_mm.units)

  // A size that nothing leads to counts as seen, so that the search never goes there.
  var unreachable = Seen.new()
  for span in bounds.outside() {
    invariant every size: Millimeters {
      if bounds.has(size) { not unreachable.has(size.units) }
    }

    unreachable.add(span)
  }

  Side { sources, seen: unreachable }
}

fn Side.sources_in(self, span: Span) -> [Piece] {
  proved require is_by_size(@sources)
  claim every source in result { @sources.has(source) }
  claim every source in @sources {
    if span.has(source.size_mm) { result.has(source) }
  }

  start = @sources.partition_point(piece => piece.size_mm < span.low)
  end = @sources.partition_point(piece => piece.size_mm <= span.high)
  @sources[start..end]
}

// ## Leads

// A piece with one of these `sizes` can be turned into what's wanted, by taking a piece of this
// material from it and then following the next lead.
type Lead { sizes: Span, material: Size, next: Size?, minutes: Int, steps: Int }

fn is_quicker(a: Lead, b: Lead) -> Bool { (a.minutes, a.steps) < (b.minutes, b.steps) }

fn add_lead(edit waiting: Heap<Lead>, lead: Lead) {
  proved require is_heap(waiting.items(), is_quicker)
  claim is_heap(waiting.items(), is_quicker) and waiting.items().has(lead)
  claim every other in (old waiting).items() { waiting.items().has(other) }
  claim every other in waiting.items() { other == lead or (old waiting).items().has(other) }

  waiting.push(lead, is_quicker)
}

fn next_lead(edit waiting: Heap<Lead>) -> Lead? {
  proved require is_heap(waiting.items(), is_quicker)
  claim is_heap(waiting.items(), is_quicker)
  claim if result is none {
    (old waiting).items().size == 0 and waiting.items().size == 0
  }

  claim if result is some(lead) { is_taken_first(lead, (old waiting).items(), waiting.items()) }
  claim if result is some(lead) { (old waiting).items().has(lead) }
  claim every other in waiting.items() { (old waiting).items().has(other) }

  waiting.pop(is_quicker)
}

// Returns the leads for a recipe's last step.
fn last_leads(order: Order, stock: [Material]) -> Heap<Lead> {
  claim is_heap(result.items(), is_quicker) and are_linked(result.items(), [], stock)
  claim has_last_leads(result.items(), order, stock)

  goal = sizes.acceptable(order.size, order.tolerance)
  var waiting = Heap<Lead>()
  for index, material in stock {
    invariant every i in 0..index {
      if stock[i].id == order.material_id { undoes(waiting.items(), stock, stock[i], goal, 0, 0) }
    }

    if material.id != order.material_id { continue }
    last = Lead {
      sizes: goal.before(material.shrinkage_percent) else continue,
      material: index,
      next: none,
      minutes: material.minutes,
      steps: 1,
    }

    add_lead(edit waiting, last)
  }

  waiting
}

// Adds a lead for each step that could come before the lead that was followed last.
fn add_earlier_leads(edit waiting: Heap<Lead>, followed: [Lead], stock: [Material]) {
  proved require followed.size > 0 and followed[followed.size - 1].material < stock.size
  proved require is_heap(waiting.items(), is_quicker)
    and are_linked(waiting.items(), followed, stock)
  claim is_heap(waiting.items(), is_quicker) and are_linked(waiting.items(), followed, stock)
  claim every other in (old waiting).items() { waiting.items().has(other) }
  claim has_earlier_leads(waiting.items(), followed[followed.size - 1], stock)

  lead = followed[followed.size - 1]
  product = stock[lead.material].makes
  for index, material in stock {
    invariant every i in 0..index {
      if stock[i].makes != product {
        undoes(waiting.items(), stock, stock[i], lead.sizes, lead.minutes, lead.steps)
      }
    }

    if material.makes == product { continue }
    earlier = Lead {
      sizes: lead.sizes.before(material.shrinkage_percent) else continue,
      material: index,
      next: followed.size - 1,
      minutes: lead.minutes + material.minutes,
      steps: lead.steps + 1,
    }

    add_lead(edit waiting, earlier)
  }
}

// ## From a lead to a recipe

fn materials_of_last(followed: [Lead], stock: [Material]) -> List<Material> {
  proved require followed.size > 0 and are_linked(followed, followed, stock)
  claim is_from(stock, result)
  claim result.size > 0 and result[0] == stock[followed[followed.size - 1].material]
  claim minutes_of(result) == followed[followed.size - 1].minutes
  claim result.size == followed[followed.size - 1].steps

  var materials = List<Material>(), next: Size? = followed.size - 1
  while next is some(at) {
    invariant if materials.size == 0 {
      next == followed.size - 1
    } else {
      materials[0] == stock[followed[followed.size - 1].material]
    }

    invariant minutes_of(materials) + (if next is some(n) { followed[n].minutes } else { 0 })
      == followed[followed.size - 1].minutes
    invariant materials.size + (if next is some(n) { followed[n].steps } else { 0 })
      == followed[followed.size - 1].steps

    materials.push(stock[followed[at].material])
    next = followed[at].next
  }

  materials
}

// A lead lacks the sizes that an equally quick one saw first, but its steps may suit those too.
fn sizes_that_suit(way: [Material], order: Order) -> Span {
  claim every size: Millimeters {
    every is_mold: Bool {
      if fills(order, is_mold, size, way) { result.has(size) }
    }
  }

  var span = sizes.acceptable(order.size, order.tolerance)
  for at, material in reverse way {
    invariant if at == way.size { span == sizes.acceptable(order.size, order.tolerance) }
    invariant every size: Millimeters {
      every is_mold: Bool {
        if fills(order, is_mold, size, way[at..]) { span.has(size) }
      }
    }

    span =
      span.before(material.shrinkage_percent) else panic("the way suits the piece that was found")
  }

  span
}

// Any of these sources would do, so this takes the one that ends nearest to the size that's wanted.
fn closest(order: Order, sources: [Piece], materials: [Material]) -> Recipe {
  claim result.order == order and sources.has(result.source) and result.way() == materials
  claim every source in sources { is_as_near(result, source.size_mm) }

  nearest = sources.min_by(source => {
    (vetted(order, source, materials).size().units - order.size.units).abs()
  })

  vetted(order, nearest else panic("there's a source"), materials)
}

fn vetted(order: Order, source: Piece, materials: [Material]) -> Recipe {
  claim result.order == order and result.source == source and result.way() == materials
  claim size_after(source.size_mm, materials) == result.size()

  recipe.vet(order, source, materials) catch flaw { panic("the search broke a rule: {flaw}") }
}
