// Finds the quickest recipe for an order.
//
// This is Dijkstra's algorithm, run backward from the finished piece. Undoing a step turns a span
// of sizes into another span, so one lead stands for every size that its steps would suit, and the
// work doesn't grow with the number of surviving pieces. The quickest leads are followed first, so
// a size that has been seen in one of the chart's groups is never worth seeing there again.
// proofs/search.stet has the argument.
//
// Where many quick materials offer too many sizes, it searches again under a deadline, which rules
// most of them out. It puts the deadline off again and again, until some plan meets it.
// budget.stet says when it gives up.
part proofs/search

import server/row_ids { Id }
import /src/access { Materials }
import ./budget { Budget, Limits }
import ./chart { Chart, Move, Start }
import ./clash { is_clear }
import ./deadline { Deadline, allows_a_step }
import ./material { Material }
import ./piece { Piece, gives }
import ./reach { Reach }
import ./recipe { Order, Recipe, fills, minutes_of, size_after, works }
import ./seen { Seen }
import ./sizes { Millimeters, Span }

pub type Outcome = found(Recipe) | impossible | gave_up

// Of equally quick recipes, this returns one with the fewest steps.
pub fn quickest(order: Order, pieces: [Piece], materials: [Material], limits: Limits) -> Outcome {
  claim if result is :found(found) { found.order == order }
  claim if result is :found(found) { pieces.has(found.source) and is_from(materials, found.way()) }

  // No good plan, however long, is denied or passed over for a worse one.
  claim every source in pieces {
    every way: List<Material> {
      if is_from(materials, way) and works(order, source, way) { is_fair_to(result, way) }
    }
  }

  // No other piece that suits its steps would end nearer to the size that's wanted.
  claim if result is :found(found) {
    every source in pieces {
      if works(order, source, found.way()) { is_as_near(found, source.size_mm) }
    }
  }

  usable = pieces.filter(piece => {
    piece.design_id == order.piece.design_id and piece.obstacle() is none
  })

  stock = materials.filter(material => material.in_stock)
  charted = chart.of(usable, stock, order.clashes)
  prove every source in pieces {
    every way: List<Material> {
      if is_from(materials, way) and works(order, source, way) {
        any start in charted.starts { is_way(order, charted, start.group, start.size, way) }
      }
    }
  } by {
    uses_stock(order, source.kind == :mold, source.size_mm, way)
    has_a_start(order, charted, stock, source, way)
  }

  // Only a search with no deadline can tell that there's no plan.
  var first_round = limits.first_round()
  outcome = search(order, usable, charted, Deadline.unset(), edit first_round)
  if outcome is not :gave_up { return outcome }

  var second_round = limits.second_round(order, charted)
  search_by_deadlines(order, usable, charted, edit second_round)
}

pub spec fn is_from(materials: [Material], way: [Material]) -> Bool {
  every material in way { materials.has(material) }
}

// Whether someone who knows of this way could accept the outcome.
pub spec fn is_fair_to(outcome: Outcome, way: [Material]) -> Bool {
  match outcome {
    :found(found) => is_no_worse(minutes_of(found.way()), found.steps.size, way)
    :impossible => false
    :gave_up => true
  }
}

pub spec fn is_no_worse(minutes: Int, steps: Int, way: [Material]) -> Bool {
  minutes < minutes_of(way) or (minutes == minutes_of(way) and steps <= way.size)
}

// Whether the recipe ends at least as near the wanted size as it would from a piece of this size.
pub spec fn is_as_near(found: Recipe, size: Millimeters) -> Bool {
  other = size_after(size, found.way()) else return true
  (found.size().units - found.order.size.units).abs()
    <= (other.units - found.order.size.units).abs()
}

fn search_by_deadlines(
  order: Order,
  usable: [Piece],
  charted: Chart,
  edit budget: Budget,
) -> Outcome {
  claim if result is :found(found) {
    starts_nearest(order, usable, found) and is_on(charted.moves, found.way())
  }

  claim every start in charted.starts {
    every way: List<Material> {
      if is_way(order, charted, start.group, start.size, way) { is_fair_to(result, way) }
    }
  }

  var deadline = Deadline.now(charted)
  while budget.next_delay(deadline.minutes(), charted) is some(delay) {
    for _ in 0..delay { deadline.put_off(charted) }
    outcome = search(order, usable, charted, deadline, edit budget)
    if outcome is not :impossible { return outcome }
  }

  // Any plan is too slow for a deadline.
  if not budget.has_a_last_try() { return :gave_up }
  search(order, usable, charted, Deadline.unset(), edit budget)
}

// Here `:impossible` only means that no plan meets the deadline.
fn search(
  order: Order,
  usable: [Piece],
  charted: Chart,
  deadline: Deadline,
  edit budget: Budget,
) -> Outcome {
  proved require deadline.suits(charted)
  claim if result is :found(found) {
    starts_nearest(order, usable, found) and is_on(charted.moves, found.way())
  }

  claim every start in charted.starts {
    every way: List<Material> {
      if is_way(order, charted, start.group, start.size, way) {
        is_fair_to(result, way)
          or (result is :impossible and deadline.is_missed_by(minutes_of(way)))
      }
    }
  }

  moves = charted.moves
  reachable = reach.of(charted)
  sources = List.filled_by(charted.groups.size, group => sizes_in(charted.starts, group))
  var seen = reachable.groups.map(bounds => out_of_reach(bounds))
  var waiting = last_leads(order, moves), followed = List<Lead>()
  proof all_start_pursued(order, reachable, progress(charted, deadline, waiting.items(), seen))

  loop {
    // The whole argument rests on this: every good plan is still pursued.
    invariant pursues_all(order, progress(charted, deadline, waiting.items(), seen))

    spec at_first = progress(charted, deadline, waiting.items(), seen)
    lead = next_lead(edit waiting) else break
    proof all_outlast_a_drop(
      order,
      at_first,
      progress(charted, deadline, waiting.items() + [lead], seen),
    )

    parents = moves[lead.move].parents
    for at, group in parents {
      invariant is_heap(waiting.items(), is_quicker) and is_first(lead, waiting.items())
      invariant are_linked(waiting.items(), followed, moves)
        and are_linked(followed, followed, moves)
      invariant are_linked([lead], followed, moves)
      invariant pursues_all(order, progress(charted, deadline, waiting.items() + [lead], seen))
      invariant every done in parents[..at] { is_spent(lead, done, deadline, seen) }

      spec before = progress(charted, deadline, waiting.items() + [lead], seen)
      timely = deadline.trim(group, lead.sizes, lead.minutes) else continue
      fresh = seen[group].trim(timely) else continue
      seen[group].add(fresh)

      // The whole lead is followed, and not just its fresh sizes. Earlier leads would inherit each
      // cut and add their own, until they were a few micrometers wide. So one copy serves all of
      // its groups, and if one of those has already kept it, it's the last that was kept.
      if followed.last() != lead { followed.push(lead) }
      place: Size = followed.size - 1

      if has_any_in(sources[group], fresh) {
        if not budget.allows_steps(lead.steps) { return :gave_up }
        proof none_is_better(order, before, lead)
        way = materials_from(followed, place, moves)
        return :found(closest(order, sources_for(way, order, usable), way))
      }

      earlier = moves.count(move => move.group == group)
      if not budget.spend(earlier, kept: waiting.size + followed.size) { return :gave_up }
      add_earlier_leads(edit waiting, followed, place, moves, group)
      spec after = progress(charted, deadline, waiting.items() + [lead], seen)
      proof all_outlast_a_lead(order, before, lead, group, fresh, after)
    }

    proof all_outlast_a_drop(
      order,
      progress(charted, deadline, waiting.items() + [lead], seen),
      progress(charted, deadline, waiting.items(), seen),
    )
  }

  proof none_is_left(order, progress(charted, deadline, waiting.items(), seen))

  :impossible
}

// ## A group's sizes

// Returns the sizes of the group's pieces, in order.
fn sizes_in(starts: [Start], group: Size) -> List<Millimeters> {
  claim is_rising(result)
  claim every start in starts {
    if start.group == group { result.has(start.size) }
  }

  var found = starts.filter(start => start.group == group).map(start => start.size)
  found.sort_by(size => size.units)
  found
}

fn has_any_in(rising: [Millimeters], span: Span) -> Bool {
  proved require is_rising(rising)
  claim result == any size in rising { span.has(size) }

  at = rising.partition_point(size => size < span.low)
  at < rising.size and rising[at] <= span.high
}

// A size that nothing leads to counts as seen, so that the search never goes there.
fn out_of_reach(bounds: reach.Bounds) -> Seen {
  claim every size: Millimeters {
    if bounds.has(size) { not result.has(size.units) }
  }

  var unreachable = Seen.new()
  for span in bounds.outside() { unreachable.add(span) }

  unreachable
}

// ## Leads

// A piece with one of these `sizes` can be turned into what's wanted, by making this move and
// then following the next lead. It has to be in one of the move's parent groups.
type Lead { sizes: Span, move: Size, next: Size?, minutes: Int, steps: Int }

fn is_quicker(a: Lead, b: Lead) -> Bool { (a.minutes, a.steps) < (b.minutes, b.steps) }

fn add_lead(edit waiting: Heap<Lead>, lead: Lead) {
  proved require is_heap(waiting.items(), is_quicker)
  claim is_heap(waiting.items(), is_quicker) and waiting.items().has(lead)
  claim every other in (old waiting).items() { waiting.items().has(other) }
  claim every other in waiting.items() { other == lead or (old waiting).items().has(other) }

  waiting.push(lead, is_quicker)
}

fn next_lead(edit waiting: Heap<Lead>) -> Lead? {
  proved require is_heap(waiting.items(), is_quicker)
  claim is_heap(waiting.items(), is_quicker)
  claim if result is none {
    (old waiting).items().size == 0 and waiting.items().size == 0
  }

  claim if result is some(lead) { is_taken_first(lead, (old waiting).items(), waiting.items()) }
  claim if result is some(lead) { (old waiting).items().has(lead) }
  claim every other in waiting.items() { (old waiting).items().has(other) }

  waiting.pop(is_quicker)
}

// Returns the leads for a recipe's last step.
fn last_leads(order: Order, moves: [Move]) -> Heap<Lead> {
  claim is_heap(result.items(), is_quicker) and are_linked(result.items(), [], moves)
  claim has_last_leads(result.items(), order, moves)

  goal = sizes.acceptable(order.size, order.tolerance)
  var waiting = Heap<Lead>()
  for index, move in moves {
    invariant every i in 0..index {
      if moves[i].material.id == order.material_id {
        undoes(waiting.items(), moves, moves[i], goal, 0, 0)
      }
    }

    if move.material.id != order.material_id { continue }
    last = Lead {
      sizes: goal.before(move.material.shrinkage_percent) else continue,
      move: index,
      next: none,
      minutes: move.material.minutes,
      steps: 1,
    }

    add_lead(edit waiting, last)
  }

  waiting
}

// Adds a lead for each move that makes a piece of this group, for the followed lead at `place`.
fn add_earlier_leads(
  edit waiting: Heap<Lead>,
  followed: [Lead],
  place: Size,
  moves: [Move],
  group: Size,
) {
  proved require place < followed.size
  proved require is_heap(waiting.items(), is_quicker)
    and are_linked(waiting.items(), followed, moves)
  claim is_heap(waiting.items(), is_quicker) and are_linked(waiting.items(), followed, moves)
  claim every other in (old waiting).items() { waiting.items().has(other) }
  claim every other in waiting.items() {
    (old waiting).items().has(other) or other.minutes > followed[place].minutes
  }

  claim has_earlier_leads(waiting.items(), followed[place], moves, group)

  lead = followed[place]
  for index, move in moves {
    invariant every i in 0..index {
      if moves[i].group == group {
        undoes(waiting.items(), moves, moves[i], lead.sizes, lead.minutes, lead.steps)
      }
    }

    if move.group != group { continue }
    earlier = Lead {
      sizes: lead.sizes.before(move.material.shrinkage_percent) else continue,
      move: index,
      next: place,
      minutes: lead.minutes + move.material.minutes,
      steps: lead.steps + 1,
    }

    add_lead(edit waiting, earlier)
  }
}

// ## From a lead to a recipe

// Returns the steps of the followed lead at `place`, and of those that come next.
fn materials_from(followed: [Lead], place: Size, moves: [Move]) -> List<Material> {
  proved require place < followed.size and are_linked(followed, followed, moves)
  claim is_on(moves, result)
  claim minutes_of(result) == followed[place].minutes
  claim result.size == followed[place].steps

  var materials = List<Material>(), next: Size? = place
  while next is some(at) {
    invariant minutes_of(materials) + (if next is some(n) { followed[n].minutes } else { 0 })
      == followed[place].minutes
    invariant materials.size + (if next is some(n) { followed[n].steps } else { 0 })
      == followed[place].steps

    materials.push(moves[followed[at].move].material)
    next = followed[at].next
  }

  materials
}

// Returns the sizes that these steps turn into what's wanted.
fn sizes_that_suit(way: [Material], order: Order) -> Span {
  claim every size: Millimeters {
    every is_mold: Bool {
      if fills(order, is_mold, size, way) { result.has(size) }
    }
  }

  var span = sizes.acceptable(order.size, order.tolerance)
  for at, material in reverse way {
    invariant if at == way.size { span == sizes.acceptable(order.size, order.tolerance) }
    invariant every size: Millimeters {
      every is_mold: Bool {
        if fills(order, is_mold, size, way[at..]) { span.has(size) }
      }
    }

    span =
      span.before(material.shrinkage_percent) else panic("the way suits the piece that was found")
  }

  span
}

// Returns a piece of each size that these steps could start from. They may be in several groups.
fn sources_for(way: [Material], order: Order, usable: [Piece]) -> List<Piece> {
  claim every source in result { usable.has(source) }
  claim every piece in usable {
    if works(order, piece, way) {
      any source in result { source.size_mm == piece.size_mm }
    }
  }

  span = sizes_that_suit(way, order)
  var sources = usable.filter(piece => {
    gives(piece.kind) == way[0].makes
      and span.has(piece.size_mm)
      and clash.first_met(order.clashes, piece.material_id, way[..1]) is none
  })

  sources.sort_by(piece => piece.size_mm.units)
  proof keeps_each_size(sources)
  sources.dedup_by(piece => piece.size_mm.units)
  sources
}

// Any of these sources would do, so this takes the one that ends nearest to the size that's wanted.
fn closest(order: Order, sources: [Piece], materials: [Material]) -> Recipe {
  claim result.order == order and sources.has(result.source) and result.way() == materials
  claim every source in sources { is_as_near(result, source.size_mm) }

  nearest = sources.min_by(source => {
    (vetted(order, source, materials).size().units - order.size.units).abs()
  })

  vetted(order, nearest else panic("there's a source"), materials)
}

fn vetted(order: Order, source: Piece, materials: [Material]) -> Recipe {
  claim result.order == order and result.source == source and result.way() == materials
  claim size_after(source.size_mm, materials) == result.size()

  recipe.vet(order, source, materials) catch flaw { panic("the search broke a rule: {flaw}") }
}
