// Finds the quickest recipe for an order.
//
// This is Dijkstra's algorithm, run backward from the finished piece. Undoing a step turns a span
// of sizes into another span, so one lead stands for every size that its steps would suit, and the
// work doesn't grow with the number of surviving pieces. The quickest leads are followed first, so
// a size that has been seen is never worth seeing again.
import ./material { Material, Product }
import ./piece { Piece, gives }
import ./reach
import ./recipe { Order, Recipe }
import ./seen { Seen }
import ./sizes { Span }

pub type Outcome = found(Recipe) | impossible | gave_up

// The most leads to weigh, and the longest recipe to return. Past either, the search gives up.
pub data Limits { leads: Int, steps: Int }

// A piece with one of these `sizes` can be turned into what's wanted, by taking a piece of this
// material from it and then following the next lead.
type Lead { sizes: Span, material: Size, next: Size?, minutes: Int, steps: Int }

fn is_quicker(a: Lead, b: Lead) -> Bool { (a.minutes, a.steps) < (b.minutes, b.steps) }

// There's one side for molds, and one for positive forms.
type Side { sources: List<Piece>, seen: Seen }

fn Side.new(pieces: [Piece], product: Product, bounds: reach.Bounds) -> Side {
  var sources = pieces.filter(piece => gives(piece.kind) == product)
  sources.sort_by(piece => piece.size_mm.units)
  sources.dedup_by(piece => piece.size_mm.units)

  // A size that nothing leads to counts as seen, so that the search never goes there.
  var unreachable = Seen.new()
  for span in bounds.outside() { unreachable.add(span) }
  Side { sources, seen: unreachable }
}

fn Side.sources_in(self, span: Span) -> [Piece] {
  start = @sources.partition_point(piece => piece.size_mm < span.low)
  end = @sources.partition_point(piece => piece.size_mm <= span.high)
  @sources[start..end]
}

// Of equally quick recipes, this returns one with the fewest steps.
pub fn quickest(order: Order, pieces: [Piece], materials: [Material], limits: Limits) -> Outcome {
  claim if result is :found(found) { found.order == order }

  usable = pieces.filter(piece => {
    piece.design_id == order.piece.design_id and piece.obstacle() is none
  })

  stock = materials.filter(material => material.in_stock)
  wanted = stock.find_where(material => material.id == order.material_id) else return :impossible

  reachable = reach.of(usable, stock)
  var positives = Side.new(usable, :mold, reachable.positives)
  var molds = Side.new(usable, :cast, reachable.molds)
  var waiting = Heap<Lead>(), followed = List<Lead>(), weighed = 0
  goal = sizes.acceptable(order.size, order.tolerance)
  if goal.before(stock[wanted].shrinkage_percent) is some(span) {
    last = Lead {
      sizes: span,
      material: wanted,
      next: none,
      minutes: stock[wanted].minutes,
      steps: 1,
    }

    waiting.push(last, is_quicker)
  }

  while waiting.pop(is_quicker) is some(lead) {
    product = stock[lead.material].makes
    edit side = if product == :mold { positives } else { molds }
    fresh = side.seen.trim(lead.sizes) else continue
    side.seen.add(fresh)
    followed.push(lead)

    if not side.sources_in(fresh).is_empty() {
      if lead.steps > limits.steps { return :gave_up }
      way = materials_of_last(followed, stock)
      return :found(closest(order, side.sources_in(sizes_that_suit(way, goal)), way))
    }

    for index, material in stock {
      if material.makes == product { continue }
      weighed += 1
      if weighed > limits.leads { return :gave_up }

      earlier = Lead {
        sizes: fresh.before(material.shrinkage_percent) else continue,
        material: index,
        next: followed.size - 1,
        minutes: lead.minutes + material.minutes,
        steps: lead.steps + 1,
      }

      waiting.push(earlier, is_quicker)
    }
  }

  :impossible
}

fn materials_of_last(followed: [Lead], stock: [Material]) -> List<Material> {
  var materials = List<Material>(), next: Size? = followed.size - 1
  while next is some(at) {
    materials.push(stock[followed[at].material])
    next = followed[at].next
  }

  materials
}

// A lead lacks the sizes that an equally quick one saw first, but its steps may suit those too.
fn sizes_that_suit(way: [Material], goal: Span) -> Span {
  var span = goal
  for material in reverse way {
    span =
      span.before(material.shrinkage_percent) else panic("the way suits the piece that was found")
  }

  span
}

// Any of these sources would do, so this takes the one that ends nearest to the size that's wanted.
fn closest(order: Order, sources: [Piece], materials: [Material]) -> Recipe {
  claim result.order == order

  nearest = sources.min_by(source => {
    (vetted(order, source, materials).size().units - order.size.units).abs()
  })

  vetted(order, nearest else panic("there's a source"), materials)
}

fn vetted(order: Order, source: Piece, materials: [Material]) -> Recipe {
  claim result.order == order

  recipe.vet(order, source, materials) catch flaw { panic("the search broke a rule: {flaw}") }
}
