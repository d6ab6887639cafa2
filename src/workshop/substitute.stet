// Whether an approved plan can carry on, once its next step has been made in another material.
import ./clash { Clash, is_clear }
import ./material { Material }
import ./recipe { Step, follows, size_after }
import ./sizes { Millimeters, Tolerance }

// What's left of an approved plan.
pub data Remainder {
  held_size: Millimeters,  // Of the piece that the next step is taken from.
  next: Material,
  later: List<Material>,
  target: Millimeters,
  tolerance: Tolerance,
}

pub type Objection = wrong_kind | last_step | clash(Clash) | wrong_size

// Whether the plan can carry on with `used` in place of its next material. The piece has already
// been made, so neither stock nor a clash with what it was taken from counts.
spec fn can_carry_on(left: Remainder, used: Material, clashes: [Clash]) -> Bool {
  used.makes == left.next.makes
    and left.later.size > 0
    and is_clear(clashes, used.id, left.later)
    and size_after(left.held_size, [used] + left.later) is some(size)
    and sizes.is_within(size.units, left.target.units, left.tolerance.units)
}

// Returns the next step as it was made in `used`, and then the later ones at their new sizes.
pub fn vet(left: Remainder, used: Material, clashes: [Clash]) -> List<Step> {
  claim succeeds == can_carry_on(left, used, clashes)
  claim if succeeds { result.size == left.later.size + 1 }
  claim if succeeds {
    result[0].material == used and follows(left.held_size, result[0])
  }

  claim if succeeds {
    every i in 1..result.size {
      result[i].material == left.later[i - 1] and follows(result[i - 1].size, result[i])
    }
  }

  // The replacement is still in the material that was asked for, and still fits.
  claim if succeeds {
    result[result.size - 1].material == left.later[left.later.size - 1]
  }

  claim if succeeds {
    sizes.is_within(result[result.size - 1].size.units, left.target.units, left.tolerance.units)
  }

  if used.makes != left.next.makes { fail Objection.wrong_kind }
  if left.later.is_empty() { fail Objection.last_step }
  if clash.first_met(clashes, used.id, left.later) is some(met) { fail Objection.clash(met) }

  way: List<Material> = [used] + left.later
  var steps = List<Step>(), size = left.held_size
  for at, material in way {
    invariant size_after(left.held_size, way) == size_after(size, way[at..])
    invariant steps.size == at and every i in 0..at { steps[i].material == way[i] }

    // Each size follows from the one before, and the first from the held piece's.
    invariant if at == 0 { size == left.held_size }
    invariant if at > 0 {
      size == steps[at - 1].size and follows(left.held_size, steps[0])
    }

    size = sizes.shrink(size, material.shrinkage_percent) else fail Objection.wrong_size
    steps.push(Step { material, size })
  }

  if not sizes.acceptable(left.target, left.tolerance).has(size) { fail Objection.wrong_size }
  steps
}
