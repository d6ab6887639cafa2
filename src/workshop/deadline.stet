// Bounds the sizes that could be made from some pieces by a certain time. With these, the search
// can drop a size that would take too long to grow or shrink to.
import ./chart { Chart, Move }
import ./reach { Reach }
import ./sizes { Millimeters, Span }

// There's a row for each minute from 0 to the deadline, or none if there's no deadline.
pub type Deadline { rows: List<Reach> }
  claim every later in 0..@rows.size {
    every earlier in 0..later { @rows[later].covers(@rows[earlier]) }
  }

pub spec fn Deadline.is_set(self) -> Bool { @rows.size > 0 }

pub fn Deadline.minutes(self) -> Int { @rows.size - 1 }

pub spec fn Deadline.is_missed_by(self, minutes: Int) -> Bool { @is_set() and minutes > @minutes() }

// Whether a piece of this size might be made with this many minutes to spare.
pub spec fn Deadline.allows(self, group: Size, size: Millimeters, spare: Int) -> Bool {
  not @is_set() or any minute in 0..@rows.size {
    minute + spare < @rows.size and @rows[minute].has(group, size)
  }
}

// Whether the rows have the chart's starts, and whatever its moves can make in their time.
pub spec fn Deadline.suits(self, chart: Chart) -> Bool {
  not @is_set()
    or (@rows[0].has_starts(chart) and every minute in 0..@rows.size {
      every move in chart.moves {
        if move.material.minutes <= minute {
          @rows[minute - move.material.minutes].leads_into(@rows[minute], move)
        }
      }
    })
}

pub fn Deadline.unset() -> Deadline {
  claim not result.is_set()

  Deadline { rows: [] }
}

pub fn Deadline.now(chart: Chart) -> Deadline {
  claim result.is_set() and result.suits(chart)

  Deadline { rows: [reach.at_hand(chart)] }
}

// Moves the deadline on by a minute.
pub fn Deadline.put_off(edit self, chart: Chart) {
  proved require @is_set() and @suits(chart)
  claim @is_set() and @suits(chart)

  minute = @rows.size
  var row = copy @rows[minute - 1]
  for at, move in chart.moves {
    invariant every earlier in chart.moves[..at] {
      if earlier.material.minutes <= minute {
        @rows[minute - earlier.material.minutes].leads_into(row, earlier)
      }
    }

    if move.material.minutes <= minute { row.add_step(@rows[minute - move.material.minutes], move) }
  }

  @rows.push(row)
}

// Returns the span less the ends that can't be made with this many minutes to spare.
pub fn Deadline.trim(self, group: Size, span: Span, spare: Int) -> Span? {
  claim every size: Millimeters {
    if span.has(size) and @allows(group, size, spare) {
      result is some(timely) and timely.has(size)
    }
  }

  claim if result is some(timely) { span.has(timely.low) and span.has(timely.high) }
  claim if @is_missed_by(spare) { result is none }

  if @rows.is_empty() { return span }
  if spare > @minutes() { return none }
  bounds = @rows[@minutes() - spare].groups[group]
  sizes.span(max(span.low.units, bounds.low), min(span.high.units, bounds.high))
}

// If a piece is made in time for a step and all that follows, what the step makes is in time too.
pub proof fn allows_a_step(
  deadline: Deadline,
  chart: Chart,
  move: Move,
  group: Size,
  size: Millimeters,
  spare: Int,
) {
  require deadline.suits(chart), chart.moves.has(move), move.parents.has(group), spare >= 0
  require deadline.allows(group, size, move.material.minutes + spare)
  claim if sizes.shrink(size, move.material.shrinkage_percent) is some(made) {
    deadline.allows(move.group, made, spare)
  }

  if deadline.is_set() {
    spec finish = deadline.minutes() - spare
    spec start = finish - move.material.minutes
    prove deadline.rows[start].leads_into(deadline.rows[finish], move)
  }
}
