// Bounds the sizes that could be made from some pieces by a certain time. With these, the search
// can drop a size that would take too long to grow or shrink to.
import ./material { Material }
import ./piece { Piece }
import ./reach { Reach }
import ./sizes { Millimeters, Span }

// There's a row for each minute from 0 to the deadline, or none if there's no deadline.
pub type Deadline { rows: List<Reach> }
  claim every later in 0..@rows.size {
    every earlier in 0..later { @rows[later].covers(@rows[earlier]) }
  }

pub spec fn Deadline.is_set(self) -> Bool { @rows.size > 0 }

pub fn Deadline.minutes(self) -> Int { @rows.size - 1 }

pub spec fn Deadline.is_missed_by(self, minutes: Int) -> Bool { @is_set() and minutes > @minutes() }

// Whether a piece of this size might be made with this many minutes to spare.
pub spec fn Deadline.allows(self, is_mold: Bool, size: Millimeters, spare: Int) -> Bool {
  not @is_set() or any minute in 0..@rows.size {
    minute + spare < @rows.size and @rows[minute].has(is_mold, size)
  }
}

// Whether the rows have the pieces, and whatever these materials can make in their time.
pub spec fn Deadline.suits(self, pieces: [Piece], materials: [Material]) -> Bool {
  not @is_set()
    or ((every piece in pieces { @rows[0].has(piece.kind == :mold, piece.size_mm) })
      and every minute in 0..@rows.size {
        every material in materials {
          if material.minutes <= minute {
            @rows[minute - material.minutes].leads_into(@rows[minute], material)
          }
        }
      })
}

pub fn Deadline.unset() -> Deadline {
  claim not result.is_set()

  Deadline { rows: [] }
}

pub fn Deadline.now(pieces: [Piece]) -> Deadline {
  claim result.is_set()
  claim every materials: List<Material> { result.suits(pieces, materials) }

  Deadline { rows: [reach.at_hand(pieces)] }
}

// Moves the deadline on by a minute.
pub fn Deadline.put_off(edit self, materials: [Material]) {
  proved require @is_set()
  claim @is_set()
  claim every pieces: List<Piece> {
    if (old self).suits(pieces, materials) { @suits(pieces, materials) }
  }

  minute = @rows.size
  var row = @rows[minute - 1]
  for at, material in materials {
    invariant every i in 0..at {
      if materials[i].minutes <= minute {
        @rows[minute - materials[i].minutes].leads_into(row, materials[i])
      }
    }

    if material.minutes <= minute {
      row = row.with_step(@rows[minute - material.minutes], material)
    }
  }

  @rows.push(row)
}

// Returns the span less the ends that can't be made with this many minutes to spare.
pub fn Deadline.trim(self, is_mold: Bool, span: Span, spare: Int) -> Span? {
  claim every size: Millimeters {
    if span.has(size) and @allows(is_mold, size, spare) {
      result is some(timely) and timely.has(size)
    }
  }

  claim if @is_missed_by(spare) { result is none }

  if @rows.is_empty() { return span }
  if spare > @minutes() { return none }
  bounds = @rows[@minutes() - spare].side(is_mold)
  sizes.span(max(span.low.units, bounds.low), min(span.high.units, bounds.high))
}

// If a piece is made in time for a step and all that follows, what the step makes is in time too.
pub proof fn allows_a_step(
  deadline: Deadline,
  pieces: [Piece],
  materials: [Material],
  material: Material,
  size: Millimeters,
  spare: Int,
) {
  require deadline.suits(pieces, materials), materials.has(material), spare >= 0
  require deadline.allows(material.makes != :mold, size, material.minutes + spare)
  claim if sizes.shrink(size, material.shrinkage_percent) is some(made) {
    deadline.allows(material.makes == :mold, made, spare)
  }

  if deadline.is_set() {
    spec finish = deadline.minutes() - spare
    spec start = finish - material.minutes
    prove deadline.rows[start].leads_into(deadline.rows[finish], material)
  }
}
