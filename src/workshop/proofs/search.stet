// Why the search misses no plan.
//
// Take any good plan, and the sizes of the pieces along it. The search keeps it *pursued*: some
// waiting lead has one of those sizes and is no worse than the rest of the plan from there, and no
// size up to that one has been seen. Following a lead can only move that point toward the plan's
// source. So leads don't run out before a source is found, and the one that finds it, being the
// quickest that was waiting, is no worse than the plan.
//
// Under a deadline, that's so of each plan that meets it, since each of its pieces is made in time
// for the rest. Any other plan is slower than one that's found.
part of search

// What the search knows between one lead and the next.
spec data Progress {
  stock: [Material],
  deadline: Deadline,
  waiting: [Lead],
  positives: Seen,
  molds: Seen,
}

spec fn progress(
  stock: [Material],
  deadline: Deadline,
  waiting: Heap<Lead>,
  positives: Side,
  molds: Side,
) -> Progress {
  Progress {
    stock,
    deadline,
    waiting: waiting.items(),
    positives: positives.seen,
    molds: molds.seen,
  }
}

spec fn Progress.has_seen(self, is_mold: Bool, size: Millimeters) -> Bool {
  if is_mold { @molds.has(size.units) } else { @positives.has(size.units) }
}

spec fn is_way(
  order: Order,
  stock: [Material],
  is_mold: Bool,
  size: Millimeters,
  way: [Material],
) -> Bool {
  is_from(stock, way) and fills(order, is_mold, size, way)
}

spec fn Lead.starts_from_mold(self, stock: [Material]) -> Bool {
  @material < stock.size and stock[@material].makes == :cast
}

spec fn Progress.pursues(self, is_mold: Bool, size: Millimeters, way: [Material]) -> Bool {
  material = way.first() else return false
  if @has_seen(is_mold, size) or not @deadline.allows(is_mold, size, minutes_of(way)) {
    return false
  }

  is_led_to = any lead in @waiting {
    lead.starts_from_mold(@stock) == is_mold
      and lead.sizes.has(size)
      and is_no_worse(lead.minutes, lead.steps, way)
  }

  is_led_to
    or (sizes.shrink(size, material.shrinkage_percent) is some(made)
      and @pursues(not is_mold, made, way[1..]))
}

spec fn Progress.keeps(self, source: Piece, way: [Material]) -> Bool {
  @deadline.is_missed_by(minutes_of(way)) or @pursues(source.kind == :mold, source.size_mm, way)
}

spec fn pursues_all(order: Order, usable: [Piece], now: Progress) -> Bool {
  opaque
  every source in usable {
    every way: List<Material> {
      if is_way(order, now.stock, source.kind == :mold, source.size_mm, way) {
        now.keeps(source, way)
      }
    }
  }
}

// ## What the code's helpers do

spec fn is_by_size(pieces: [Piece]) -> Bool {
  every j in 0..pieces.size {
    every i in 0..j { pieces[i].size_mm <= pieces[j].size_mm }
  }
}

spec fn Side.stands_for(self, pieces: [Piece], product: Product) -> Bool {
  is_by_size(@sources)
    and (every source in @sources { pieces.has(source) })
    and every piece in pieces {
      if gives(piece.kind) == product {
        any source in @sources { source.size_mm == piece.size_mm }
      }
    }
}

// Whether each lead's minutes and steps are those of its own step and the next lead's.
spec fn are_linked(leads: [Lead], followed: [Lead], stock: [Material]) -> Bool {
  every lead in leads {
    lead.material < stock.size
      and if lead.next is some(at) {
        at < followed.size
          and lead.minutes == followed[at].minutes + stock[lead.material].minutes
          and lead.steps == followed[at].steps + 1
      } else {
        lead.minutes == stock[lead.material].minutes and lead.steps == 1
      }
  }
}

// Whether a lead is waiting for the sizes that this material would turn into those of `span`.
spec fn undoes(
  waiting: [Lead],
  stock: [Material],
  material: Material,
  span: Span,
  minutes: Int,
  steps: Int,
) -> Bool {
  earlier = span.before(material.shrinkage_percent) else return true
  any lead in waiting {
    lead.sizes == earlier
      and lead.starts_from_mold(stock) == (material.makes == :cast)
      and lead.minutes == minutes + material.minutes
      and lead.steps == steps + 1
  }
}

spec fn has_last_leads(waiting: [Lead], order: Order, stock: [Material]) -> Bool {
  every material in stock {
    if material.id == order.material_id {
      undoes(waiting, stock, material, sizes.acceptable(order.size, order.tolerance), 0, 0)
    }
  }
}

spec fn has_earlier_leads(waiting: [Lead], lead: Lead, stock: [Material]) -> Bool {
  every material in stock {
    if (material.makes == :mold) == lead.starts_from_mold(stock) {
      undoes(waiting, stock, material, lead.sizes, lead.minutes, lead.steps)
    }
  }
}

spec fn is_first(lead: Lead, waiting: [Lead]) -> Bool {
  every other in waiting { not is_quicker(other, lead) }
}

spec fn is_taken_first(lead: Lead, before: [Lead], after: [Lead]) -> Bool {
  is_first(lead, before) and every other in before { other == lead or after.has(other) }
}

proof fn keeps_each_size(pieces: [Piece]) {
  require is_by_size(pieces)

  spec kept = pieces.deduped_by(piece => piece.size_mm.units)
  claim is_by_size(kept)
  claim every source in kept { pieces.has(source) }
  claim every piece in pieces {
    any source in kept { source.size_mm == piece.size_mm }
  }

  if pieces.size > 0 { keeps_each_size(pieces[..pieces.size - 1]) }
}

proof fn uses_stock(order: Order, is_mold: Bool, size: Millimeters, way: [Material]) {
  require fills(order, is_mold, size, way)
  claim every material in way { material.in_stock }

  if way.size > 1 and sizes.shrink(size, way[0].shrinkage_percent) is some(made) {
    uses_stock(order, not is_mold, made, way[1..])
  }
}

// ## One plan, from the search's start to its end

spec fn is_start(order: Order, usable: [Piece], reachable: Reach, now: Progress) -> Bool {
  reachable.is_closed(now.stock)
    and now.deadline.suits(usable, now.stock)
    and has_last_leads(now.waiting, order, now.stock)
    and (every size: Millimeters {
      if reachable.molds.has(size) { not now.molds.has(size.units) }
    })
    and every size: Millimeters {
      if reachable.positives.has(size) { not now.positives.has(size.units) }
    }
}

proof fn starts_pursued(
  order: Order,
  usable: [Piece],
  reachable: Reach,
  now: Progress,
  is_mold: Bool,
  size: Millimeters,
  way: [Material],
) {
  require is_start(order, usable, reachable, now), reachable.has(is_mold, size)
  require is_way(order, now.stock, is_mold, size, way)
  require now.deadline.allows(is_mold, size, minutes_of(way))
  claim now.pursues(is_mold, size, way)

  if way.size > 1 and sizes.shrink(size, way[0].shrinkage_percent) is some(made) {
    allows_a_step(now.deadline, usable, now.stock, way[0], size, minutes_of(way[1..]))
    starts_pursued(order, usable, reachable, now, not is_mold, made, way[1..])
  }
}

proof fn first_is_no_worse(
  now: Progress,
  lead: Lead,
  is_mold: Bool,
  size: Millimeters,
  way: [Material],
) {
  require is_first(lead, now.waiting), now.pursues(is_mold, size, way)
  claim is_no_worse(lead.minutes, lead.steps, way)

  if sizes.shrink(size, way[0].shrinkage_percent) is some(made)
      and now.pursues(not is_mold, made, way[1..]) {
    first_is_no_worse(now, lead, not is_mold, made, way[1..])
  }
}

// Whether the lead has this size, and a piece of that size might be made in time for it.
spec fn Progress.offers(self, lead: Lead, size: Millimeters) -> Bool {
  lead.sizes.has(size) and @deadline.allows(lead.starts_from_mold(@stock), size, lead.minutes)
}

// The lead is dropped, since all the sizes that it offers have been seen.
spec fn is_skip(before: Progress, lead: Lead, after: Progress) -> Bool {
  identical(after, Progress { ..before, waiting: after.waiting })
    and is_taken_first(lead, before.waiting, after.waiting)
    and every size: Millimeters {
      if before.offers(lead, size) { before.has_seen(lead.starts_from_mold(before.stock), size) }
    }
}

proof fn outlasts_a_skip(
  before: Progress,
  lead: Lead,
  after: Progress,
  is_mold: Bool,
  size: Millimeters,
  way: [Material],
) {
  require is_skip(before, lead, after), before.pursues(is_mold, size, way)
  claim after.pursues(is_mold, size, way)

  if sizes.shrink(size, way[0].shrinkage_percent) is some(made)
      and before.pursues(not is_mold, made, way[1..]) {
    outlasts_a_skip(before, lead, after, not is_mold, made, way[1..])
  }
}

// The lead's `fresh` sizes become seen, and the steps that could come before it take its place.
spec fn is_follow(before: Progress, lead: Lead, fresh: Span, after: Progress) -> Bool {
  from_mold = lead.starts_from_mold(before.stock)
  identical(after.stock, before.stock)
    and identical(after.deadline, before.deadline)
    and is_taken_first(lead, before.waiting, after.waiting)
    and has_earlier_leads(after.waiting, Lead { ..lead, sizes: fresh }, before.stock)
    and every size: Millimeters {
      (not before.offers(lead, size) or before.has_seen(from_mold, size) or fresh.has(size))
        and after.has_seen(from_mold, size) == (before.has_seen(from_mold, size) or fresh.has(size))
        and after.has_seen(not from_mold, size) == before.has_seen(not from_mold, size)
    }
}

proof fn outlasts_a_lead(
  order: Order,
  before: Progress,
  lead: Lead,
  fresh: Span,
  after: Progress,
  is_mold: Bool,
  size: Millimeters,
  way: [Material],
) {
  require is_follow(before, lead, fresh, after), before.pursues(is_mold, size, way)
  require is_way(order, before.stock, is_mold, size, way)
  claim after.pursues(is_mold, size, way)
    or (lead.starts_from_mold(before.stock) == is_mold and fresh.has(size))

  if sizes.shrink(size, way[0].shrinkage_percent) is some(made)
      and before.pursues(not is_mold, made, way[1..]) {
    outlasts_a_lead(order, before, lead, fresh, after, not is_mold, made, way[1..])
    first_is_no_worse(before, lead, not is_mold, made, way[1..])

    // If the next piece's size has just been seen, one of the new leads has this piece's.
    if lead.starts_from_mold(before.stock) != is_mold and fresh.has(made) {
      prove undoes(after.waiting, after.stock, way[0], fresh, lead.minutes, lead.steps)
      prove fresh.before(way[0].shrinkage_percent) is some(earlier) and earlier.has(size)
      prove is_no_worse(lead.minutes + way[0].minutes, lead.steps + 1, way)
      prove after.pursues(is_mold, size, way)
    }
  }
}

proof fn needs_a_lead(now: Progress, is_mold: Bool, size: Millimeters, way: [Material]) {
  require now.waiting.size == 0
  claim not now.pursues(is_mold, size, way)

  if way.size > 0 and sizes.shrink(size, way[0].shrinkage_percent) is some(made) {
    needs_a_lead(now, not is_mold, made, way[1..])
  }
}

// ## The same for every plan

proof fn all_start_pursued(order: Order, usable: [Piece], reachable: Reach, now: Progress) {
  require is_start(order, usable, reachable, now)
  require every source in usable { reachable.has(source.kind == :mold, source.size_mm) }
  claim pursues_all(order, usable, now)

  prove every source in usable {
    every way: List<Material> {
      if is_way(order, now.stock, source.kind == :mold, source.size_mm, way) {
        now.keeps(source, way)
      }
    }
  } by {
    if not now.deadline.is_missed_by(minutes_of(way)) {
      starts_pursued(order, usable, reachable, now, source.kind == :mold, source.size_mm, way)
    }
  }
}

proof fn all_outlast_a_skip(
  order: Order,
  usable: [Piece],
  before: Progress,
  lead: Lead,
  after: Progress,
) {
  require pursues_all(order, usable, before), is_skip(before, lead, after)
  claim pursues_all(order, usable, after)

  prove every source in usable {
    every way: List<Material> {
      if is_way(order, after.stock, source.kind == :mold, source.size_mm, way) {
        after.keeps(source, way)
      }
    }
  } by {
    if not before.deadline.is_missed_by(minutes_of(way)) {
      outlasts_a_skip(before, lead, after, source.kind == :mold, source.size_mm, way)
    }
  }
}

proof fn all_outlast_a_lead(
  order: Order,
  usable: [Piece],
  before: Progress,
  lead: Lead,
  fresh: Span,
  after: Progress,
) {
  require pursues_all(order, usable, before), is_follow(before, lead, fresh, after)
  require every source in usable {
    (source.kind == :mold) != lead.starts_from_mold(before.stock) or not fresh.has(source.size_mm)
  }

  claim pursues_all(order, usable, after)

  prove every source in usable {
    every way: List<Material> {
      if is_way(order, after.stock, source.kind == :mold, source.size_mm, way) {
        after.keeps(source, way)
      }
    }
  } by {
    if not before.deadline.is_missed_by(minutes_of(way)) {
      outlasts_a_lead(order, before, lead, fresh, after, source.kind == :mold, source.size_mm, way)
    }
  }
}

proof fn none_is_better(order: Order, usable: [Piece], now: Progress, lead: Lead) {
  require pursues_all(order, usable, now), is_first(lead, now.waiting)
  require not now.deadline.is_missed_by(lead.minutes)
  claim every source in usable {
    every way: List<Material> {
      if is_way(order, now.stock, source.kind == :mold, source.size_mm, way) {
        is_no_worse(lead.minutes, lead.steps, way)
      }
    }
  } by {
    if not now.deadline.is_missed_by(minutes_of(way)) {
      first_is_no_worse(now, lead, source.kind == :mold, source.size_mm, way)
    }
  }
}

proof fn none_is_left(order: Order, usable: [Piece], now: Progress) {
  require pursues_all(order, usable, now), now.waiting.size == 0
  claim every source in usable {
    every way: List<Material> {
      if is_way(order, now.stock, source.kind == :mold, source.size_mm, way) {
        now.deadline.is_missed_by(minutes_of(way))
      }
    }
  } by {
    needs_a_lead(now, source.kind == :mold, source.size_mm, way)
  }
}
