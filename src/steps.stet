// The route that records a step of an approved plan, in its own material or in a substitute.
import error
import json { Json }
import server/db { Tx }
import server/http
import server/row_ids { Id }
import server/verbs { Verbs }
import ./access { Bearer, Materials, Member, Plans }
import ./clashes
import ./labels { Label }
import ./lifecycle
import ./materials
import ./pieces
import ./plans { FullPlan, Plan, Step }
import ./workshop/piece { Piece }
import ./workshop/substitute { Objection, Remainder }

pub fn add_routes(edit router: http.Router<Bearer>) {
  router.change("POST /plans/:id/steps/:number", finish_step)
}

data Made is Json { name: Label, material_id: Id<Materials>? }

// Records the step's piece, and moves the plan's reservation on to it. A substitute revises the
// steps first, and is then recorded like any other.
fn finish_step(_: Member, edit tx: Tx, id: Id<Plans>, number: Int, new: Made) -> FullPlan {
  plan = plans.find(edit tx, id)
  held_id = plan.held_id else fail plans.wrong_status(plan)
  var steps = plans.steps_of(edit tx, id)
  at = steps.find_where(each => each.made_id is none) else panic("an approved plan has a step left")
  if number != steps[at].number {
    fail error.conflict("the next step is number {steps[at].number}", code: "out_of_order")
  }

  held = pieces.find(edit tx, held_id)
  if new.material_id is some(used_id) and used_id != steps[at].material.id {
    revise(edit tx, plan, held, edit steps[at..], used_id)
  }

  // The plan's own reservation isn't in its way.
  released = Piece { ..copy held, reservations: held.reservations - 1 }
  step = steps[at]
  made = pieces.take_from(edit tx, released, step.material, new.name)
  tx.must_change("""
    update {access.steps()}
    set made_id = {made.id}, material_id = {step.material.id}, size_mm = {step.size_mm},
      planned_material_id = {step.planned_material_id}
    where plan_id = {id} and number = {number}
    """)
  if step.planned_material_id is not none { save_sizes_after(edit tx, id, number, steps) }

  if number < steps.size {
    move_on(edit tx, id, made, steps)
  } else {
    lifecycle.complete(edit tx, id, plan.piece_id)
  }

  plans.in_full(edit tx, id)
}

// Reserves the piece that was just made, and keeps the plan's totals those of its steps.
fn move_on(edit tx: Tx, id: Id<Plans>, made: Piece, steps: [Step]) {
  tx.must_change("""
    update {access.plans()}
    set held_id = {made.id}, size_mm = {steps[steps.size - 1].size_mm},
      minutes = {steps.sum(step => step.material.minutes)}
    where id = {id}
    """)
}

// ## Substitutes

// Changes the first of the steps that are `left` to another material, and resizes them all. It
// fails if the plan couldn't carry on from that.
fn revise(edit tx: Tx, plan: Plan, held: Piece, edit left: [Step], used_id: Id<Materials>) {
  used = materials.named(edit tx, used_id)
  remainder = Remainder {
    held_size: held.size_mm,
    next: left[0].material,
    later: left[1..].map(step => step.material),
    target: plan.target_mm,
    tolerance: plan.tolerance_percent,
  }

  in_force = clashes.in_force(edit tx)
  revised = substitute.vet(remainder, used, in_force) catch objection { fail refusal(objection) }
  left[0].planned_material_id = left[0].material.id
  left[0].material = used
  for at, step in revised { left[at].size_mm = step.size }
}

fn save_sizes_after(edit tx: Tx, id: Id<Plans>, number: Int, steps: [Step]) {
  by_number = steps.map(step => step.size_mm)
  tx.must_change("""
    update {access.steps()} set size_mm = ({by_number}::numeric[])[number]
    where plan_id = {id} and number > {number}
    """)
}

fn refusal(objection: Objection) -> error.Error {
  match objection {
    :wrong_kind => error.with_field(
      error.bad_request("that's the wrong kind of material for this step"),
      "material_id",
    )
    :last_step => error.conflict(
      "the last step has to be in the material that was asked for",
      code: "wrong_material",
    )
    :clash(met) => clashes.refusal(met)
    :wrong_size => error.conflict(
      "with that material, the plan wouldn't give the right size",
      code: "wrong_size",
    )
  }
}
