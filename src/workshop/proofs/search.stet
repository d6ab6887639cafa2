// Why the search misses no plan.
//
// Take any good plan, and the groups and sizes of the pieces along it. The search keeps it
// *pursued*: some waiting lead has one of those pieces and is no worse than the rest of the plan
// from there, and no piece up to that one has been seen. Following a lead can only move that point
// toward the plan's source. So leads don't run out before a source is found, and the one that finds
// it, being the quickest that was waiting, is no worse than the plan. A lead counts as waiting
// until it has been followed in each of its groups.
//
// Under a deadline, that's so of each plan that meets it, since each of its pieces is made in time
// for the rest. Any other plan is slower than one that's found.
part of search

// ## A good plan is a way through the chart

spec fn move_in(moves: [Move], material: Material) -> Move? {
  claim (result is not none) == any move in moves { move.material == material }
  claim if result is some(move) { moves.has(move) and move.material == material }

  first = moves.first() else return none
  if first.material == material { first } else { move_in(moves[1..], material) }
}

spec fn is_way(
  order: Order,
  charted: Chart,
  group: Size,
  size: Millimeters,
  way: [Material],
) -> Bool {
  material = way.first() else return false
  move = move_in(charted.moves, material) else return false
  made = sizes.shrink(size, material.shrinkage_percent) else return false
  if not move.parents.has(group) { return false }
  if way.size > 1 { return is_way(order, charted, move.group, made, way[1..]) }

  material.id == order.material_id
    and sizes.is_within(made.units, order.size.units, order.tolerance.units)
}

proof fn is_charted(
  order: Order,
  charted: Chart,
  stock: [Material],
  group: Size,
  is_mold: Bool,
  parent: Id<Materials>?,
  size: Millimeters,
  way: [Material],
) {
  require charted.has_moves_for(stock, order.clashes), is_from(stock, way)
  require charted.serves(group, if is_mold { :cast } else { :mold }, parent, order.clashes)
  require fills(order, is_mold, size, way), is_clear(order.clashes, parent, way)
  claim is_way(order, charted, group, size, way)

  if way.size > 1
      and move_in(charted.moves, way[0]) is some(move)
      and sizes.shrink(size, way[0].shrinkage_percent) is some(made) {
    is_charted(order, charted, stock, move.group, not is_mold, way[0].id, made, way[1..])
  }
}

proof fn has_a_start(
  order: Order,
  charted: Chart,
  stock: [Material],
  source: Piece,
  way: [Material],
) {
  require charted.has_moves_for(stock, order.clashes),
    is_from(stock, way),
    works(order, source, way)
  require any start in charted.starts { charted.fits(start, source, order.clashes) }
  claim any start in charted.starts { is_way(order, charted, start.group, start.size, way) }

  if charted.starts.first_where(start => charted.fits(start, source, order.clashes))
      is some(start) {
    is_charted(
      order,
      charted,
      stock,
      start.group,
      source.kind == :mold,
      source.material_id,
      start.size,
      way,
    )
  }
}

// ## What the search knows as it goes

spec data Progress { charted: Chart, deadline: Deadline, waiting: [Lead], seen: [Seen] }

spec fn progress(charted: Chart, deadline: Deadline, waiting: [Lead], seen: [Seen]) -> Progress {
  Progress { charted, deadline, waiting, seen }
}

spec fn is_seen(seen: [Seen], group: Size, size: Millimeters) -> Bool {
  group < seen.size and seen[group].has(size.units)
}

spec fn Lead.starts_from(self, moves: [Move], group: Size) -> Bool {
  @move < moves.size and moves[@move].parents.has(group)
}

spec fn Progress.pursues(self, group: Size, size: Millimeters, way: [Material]) -> Bool {
  material = way.first() else return false
  if is_seen(@seen, group, size) or not @deadline.allows(group, size, minutes_of(way)) {
    return false
  }

  is_led_to = any lead in @waiting {
    lead.starts_from(@charted.moves, group)
      and lead.sizes.has(size)
      and is_no_worse(lead.minutes, lead.steps, way)
  }

  is_led_to
    or (move_in(@charted.moves, material) is some(move)
      and sizes.shrink(size, material.shrinkage_percent) is some(made)
      and @pursues(move.group, made, way[1..]))
}

spec fn Progress.keeps(self, start: Start, way: [Material]) -> Bool {
  @deadline.is_missed_by(minutes_of(way)) or @pursues(start.group, start.size, way)
}

spec fn pursues_all(order: Order, now: Progress) -> Bool {
  opaque
  every start in now.charted.starts {
    every way: List<Material> {
      if is_way(order, now.charted, start.group, start.size, way) { now.keeps(start, way) }
    }
  }
}

// ## What the code's helpers do

spec fn is_on(moves: [Move], way: [Material]) -> Bool {
  every material in way {
    any move in moves { move.material == material }
  }
}

spec fn starts_nearest(order: Order, usable: [Piece], found: Recipe) -> Bool {
  found.order == order and usable.has(found.source) and every source in usable {
    if works(order, source, found.way()) { is_as_near(found, source.size_mm) }
  }
}

spec fn is_rising(list: [Millimeters]) -> Bool {
  every j in 0..list.size {
    every i in 0..j { list[i] <= list[j] }
  }
}

spec fn is_by_size(pieces: [Piece]) -> Bool {
  every j in 0..pieces.size {
    every i in 0..j { pieces[i].size_mm <= pieces[j].size_mm }
  }
}

// Whether each lead's minutes and steps are those of its own step and the next lead's.
spec fn are_linked(leads: [Lead], followed: [Lead], moves: [Move]) -> Bool {
  every lead in leads {
    lead.move < moves.size
      and if lead.next is some(at) {
        at < followed.size
          and lead.minutes == followed[at].minutes + moves[lead.move].material.minutes
          and lead.steps == followed[at].steps + 1
      } else {
        lead.minutes == moves[lead.move].material.minutes and lead.steps == 1
      }
  }
}

// Whether a lead is waiting for the sizes that this move would turn into those of `span`.
spec fn undoes(
  waiting: [Lead],
  moves: [Move],
  move: Move,
  span: Span,
  minutes: Int,
  steps: Int,
) -> Bool {
  earlier = span.before(move.material.shrinkage_percent) else return true
  any lead in waiting {
    lead.sizes == earlier
      and lead.move < moves.size
      and moves[lead.move] == move
      and lead.minutes == minutes + move.material.minutes
      and lead.steps == steps + 1
  }
}

spec fn has_last_leads(waiting: [Lead], order: Order, moves: [Move]) -> Bool {
  every move in moves {
    if move.material.id == order.material_id {
      undoes(waiting, moves, move, sizes.acceptable(order.size, order.tolerance), 0, 0)
    }
  }
}

spec fn has_earlier_leads(waiting: [Lead], lead: Lead, moves: [Move], group: Size) -> Bool {
  every move in moves {
    if move.group == group {
      undoes(waiting, moves, move, lead.sizes, lead.minutes, lead.steps)
    }
  }
}

spec fn is_first(lead: Lead, waiting: [Lead]) -> Bool {
  every other in waiting { not is_quicker(other, lead) }
}

spec fn is_taken_first(lead: Lead, before: [Lead], after: [Lead]) -> Bool {
  is_first(lead, before) and every other in before { other == lead or after.has(other) }
}

proof fn keeps_each_size(pieces: [Piece]) {
  require is_by_size(pieces)

  spec kept = pieces.deduped_by(piece => piece.size_mm.units)
  claim is_by_size(kept)
  claim every source in kept { pieces.has(source) }
  claim every piece in pieces {
    any source in kept { source.size_mm == piece.size_mm }
  }

  if pieces.size > 0 { keeps_each_size(pieces[..pieces.size - 1]) }
}

proof fn uses_stock(order: Order, is_mold: Bool, size: Millimeters, way: [Material]) {
  require fills(order, is_mold, size, way)
  claim every material in way { material.in_stock }

  if way.size > 1 and sizes.shrink(size, way[0].shrinkage_percent) is some(made) {
    uses_stock(order, not is_mold, made, way[1..])
  }
}

// ## One plan, from the search's start to its end

spec fn is_start(order: Order, reachable: Reach, now: Progress) -> Bool {
  reachable.is_closed(now.charted)
    and now.deadline.suits(now.charted)
    and has_last_leads(now.waiting, order, now.charted.moves)
    and every group: Size {
      every size: Millimeters {
        if reachable.has(group, size) { not is_seen(now.seen, group, size) }
      }
    }
}

proof fn starts_pursued(
  order: Order,
  reachable: Reach,
  now: Progress,
  group: Size,
  size: Millimeters,
  way: [Material],
) {
  require is_start(order, reachable, now), reachable.has(group, size)
  require is_way(order, now.charted, group, size, way)
  require now.deadline.allows(group, size, minutes_of(way))
  claim now.pursues(group, size, way)

  if way.size > 1
      and move_in(now.charted.moves, way[0]) is some(move)
      and sizes.shrink(size, way[0].shrinkage_percent) is some(made) {
    allows_a_step(now.deadline, now.charted, move, group, size, minutes_of(way[1..]))
    starts_pursued(order, reachable, now, move.group, made, way[1..])
  }
}

proof fn first_is_no_worse(
  now: Progress,
  lead: Lead,
  group: Size,
  size: Millimeters,
  way: [Material],
) {
  require is_first(lead, now.waiting), now.pursues(group, size, way)
  claim is_no_worse(lead.minutes, lead.steps, way)

  if move_in(now.charted.moves, way[0]) is some(move)
      and sizes.shrink(size, way[0].shrinkage_percent) is some(made)
      and now.pursues(move.group, made, way[1..]) {
    first_is_no_worse(now, lead, move.group, made, way[1..])
  }
}

// Whether the group has seen each of the lead's sizes that might be made in time for it.
spec fn is_spent(lead: Lead, group: Size, deadline: Deadline, seen: [Seen]) -> Bool {
  every size: Millimeters {
    if lead.sizes.has(size) and deadline.allows(group, size, lead.minutes) {
      is_seen(seen, group, size)
    }
  }
}

// Only the waiting leads change, and any that's dropped is spent in all of its groups.
spec fn is_drop(before: Progress, after: Progress) -> Bool {
  identical(after, Progress { ..before, waiting: after.waiting }) and every lead in before.waiting {
    after.waiting.has(lead) or every group: Size {
      if lead.starts_from(before.charted.moves, group) {
        is_spent(lead, group, before.deadline, before.seen)
      }
    }
  }
}

proof fn outlasts_a_drop(
  before: Progress,
  after: Progress,
  group: Size,
  size: Millimeters,
  way: [Material],
) {
  require is_drop(before, after), before.pursues(group, size, way)
  claim after.pursues(group, size, way)

  if move_in(before.charted.moves, way[0]) is some(move)
      and sizes.shrink(size, way[0].shrinkage_percent) is some(made)
      and before.pursues(move.group, made, way[1..]) {
    outlasts_a_drop(before, after, move.group, made, way[1..])
  }
}

// The lead's `fresh` sizes become seen in one group, and the steps that could come before it wait.
spec fn is_follow(before: Progress, lead: Lead, into: Size, fresh: Span, after: Progress) -> Bool {
  identical(after.charted, before.charted)
    and identical(after.deadline, before.deadline)
    and is_first(lead, before.waiting)
    and (every other in before.waiting { after.waiting.has(other) })
    and has_earlier_leads(after.waiting, lead, before.charted.moves, into)
    and lead.sizes.has(fresh.low)
    and lead.sizes.has(fresh.high)
    and every group: Size {
      every size: Millimeters {
        is_seen(after.seen, group, size)
          == (is_seen(before.seen, group, size) or (group == into and fresh.has(size)))
      }
    }
}

proof fn outlasts_a_lead(
  order: Order,
  before: Progress,
  lead: Lead,
  into: Size,
  fresh: Span,
  after: Progress,
  group: Size,
  size: Millimeters,
  way: [Material],
) {
  require is_follow(before, lead, into, fresh, after), before.pursues(group, size, way)
  require is_way(order, before.charted, group, size, way)
  claim after.pursues(group, size, way) or (group == into and fresh.has(size))

  if move_in(before.charted.moves, way[0]) is some(move)
      and sizes.shrink(size, way[0].shrinkage_percent) is some(made)
      and before.pursues(move.group, made, way[1..]) {
    outlasts_a_lead(order, before, lead, into, fresh, after, move.group, made, way[1..])
    first_is_no_worse(before, lead, move.group, made, way[1..])

    // If the next piece's size has just been seen, one of the new leads has this piece's.
    if move.group == into and fresh.has(made) {
      prove undoes(after.waiting, after.charted.moves, move, lead.sizes, lead.minutes, lead.steps)
      prove lead.sizes.before(way[0].shrinkage_percent) is some(earlier) and earlier.has(size)
      prove is_no_worse(lead.minutes + way[0].minutes, lead.steps + 1, way)
    }
  }
}

proof fn needs_a_lead(now: Progress, group: Size, size: Millimeters, way: [Material]) {
  require now.waiting.size == 0
  claim not now.pursues(group, size, way)

  if way.size > 0
      and move_in(now.charted.moves, way[0]) is some(move)
      and sizes.shrink(size, way[0].shrinkage_percent) is some(made) {
    needs_a_lead(now, move.group, made, way[1..])
  }
}

// ## The same for every plan

proof fn all_start_pursued(order: Order, reachable: Reach, now: Progress) {
  require is_start(order, reachable, now), reachable.has_starts(now.charted)
  claim pursues_all(order, now)

  prove every start in now.charted.starts {
    every way: List<Material> {
      if is_way(order, now.charted, start.group, start.size, way) { now.keeps(start, way) }
    }
  } by {
    if not now.deadline.is_missed_by(minutes_of(way)) {
      starts_pursued(order, reachable, now, start.group, start.size, way)
    }
  }
}

proof fn all_outlast_a_drop(order: Order, before: Progress, after: Progress) {
  require pursues_all(order, before), is_drop(before, after)
  claim pursues_all(order, after)

  prove every start in after.charted.starts {
    every way: List<Material> {
      if is_way(order, after.charted, start.group, start.size, way) { after.keeps(start, way) }
    }
  } by {
    if not before.deadline.is_missed_by(minutes_of(way)) {
      outlasts_a_drop(before, after, start.group, start.size, way)
    }
  }
}

proof fn all_outlast_a_lead(
  order: Order,
  before: Progress,
  lead: Lead,
  into: Size,
  fresh: Span,
  after: Progress,
) {
  require pursues_all(order, before), is_follow(before, lead, into, fresh, after)
  require every start in before.charted.starts { start.group != into or not fresh.has(start.size) }
  claim pursues_all(order, after)

  prove every start in after.charted.starts {
    every way: List<Material> {
      if is_way(order, after.charted, start.group, start.size, way) { after.keeps(start, way) }
    }
  } by {
    if not before.deadline.is_missed_by(minutes_of(way)) {
      outlasts_a_lead(order, before, lead, into, fresh, after, start.group, start.size, way)
    }
  }
}

proof fn none_is_better(order: Order, now: Progress, lead: Lead) {
  require pursues_all(order, now), is_first(lead, now.waiting)
  require not now.deadline.is_missed_by(lead.minutes)
  claim every start in now.charted.starts {
    every way: List<Material> {
      if is_way(order, now.charted, start.group, start.size, way) {
        is_no_worse(lead.minutes, lead.steps, way)
      }
    }
  } by {
    if not now.deadline.is_missed_by(minutes_of(way)) {
      first_is_no_worse(now, lead, start.group, start.size, way)
    }
  }
}

proof fn none_is_left(order: Order, now: Progress) {
  require pursues_all(order, now), now.waiting.size == 0
  claim every start in now.charted.starts {
    every way: List<Material> {
      if is_way(order, now.charted, start.group, start.size, way) {
        now.deadline.is_missed_by(minutes_of(way))
      }
    }
  } by {
    needs_a_lead(now, start.group, start.size, way)
  }
}
