// The route that records a step of an approved plan, in its own material or in a substitute.
import error
import json { Json }
import server/db { Tx }
import server/http
import server/row_ids { Id }
import server/verbs { Verbs }
import ./access { Bearer, Materials, Member, Plans }
import ./clashes
import ./labels { Label }
import ./lifecycle
import ./materials
import ./pieces
import ./plans { FullPlan, Plan, Step }
import ./workshop/piece { Piece }
import ./workshop/substitute { Objection, Remainder }

pub fn add_routes(edit router: http.Router<Bearer>) {
  router.change("POST /plans/:id/steps/:number", finish_step)
}

data Made is Json { name: Label, material_id: Id<Materials>? }

// Records the step's piece, and moves the plan's reservation on to it.
fn finish_step(_: Member, edit tx: Tx, id: Id<Plans>, number: Int, new: Made) -> FullPlan {
  plan = plans.find(edit tx, id)
  held_id = plan.held_id else fail plans.wrong_status(plan)
  steps = plans.steps_of(edit tx, id)
  step =
    steps.first_where(each => each.made_id is none) else panic("an approved plan has a step left")
  if number != step.number {
    fail error.conflict("the next step is number {step.number}", code: "out_of_order")
  }

  // The plan's own reservation isn't in its way.
  held = pieces.find(edit tx, held_id)
  released = Piece { ..copy held, reservations: held.reservations - 1 }
  if new.material_id is some(used_id) and used_id != step.material.id {
    record_substitute(edit tx, plan, released, steps[number - 1..], used_id, new.name)
    return plans.in_full(edit tx, id)
  }

  made = pieces.take_from(edit tx, released, step.material, new.name)
  tx.must_change(
    "update {access.steps()} set made_id = {made.id} where plan_id = {id} and number = {number}"
  )
  if number < steps.size {
    tx.must_change("update {access.plans()} set held_id = {made.id} where id = {id}")
  } else {
    lifecycle.complete(edit tx, id, plan.piece_id)
  }

  plans.in_full(edit tx, id)
}

// Records the first of the steps that are `left` in another material, and resizes the rest.
fn record_substitute(
  edit tx: Tx,
  plan: Plan,
  held: Piece,
  left: [Step],
  used_id: Id<Materials>,
  name: Str,
) {
  (step, used) = (left[0], materials.named(edit tx, used_id))
  remainder = Remainder {
    held_size: held.size_mm,
    next: step.material,
    later: left[1..].map(each => each.material),
    target: plan.target_mm,
    tolerance: plan.tolerance_percent,
  }

  in_force = clashes.in_force(edit tx)
  revised = substitute.vet(remainder, used, in_force) catch why { fail refusal(why) }
  made = pieces.take_from(edit tx, held, used, name)
  tx.must_change("""
    update {access.steps()}
    set made_id = {made.id}, material_id = {used.id}, size_mm = {made.size_mm},
      planned_material_id = {step.material.id}
    where plan_id = {plan.id} and number = {step.number}
    """)

  later_sizes = revised[1..].map(each => each.size)
  tx.must_change("""
    update {access.steps()} set size_mm = ({later_sizes}::numeric[])[number - {step.number}]
    where plan_id = {plan.id} and number > {step.number}
    """)
  tx.must_change("""
    update {access.plans()}
    set held_id = {made.id}, size_mm = {revised[revised.size - 1].size},
      minutes = {plan.minutes - step.material.minutes + used.minutes}
    where id = {plan.id}
    """)
}

fn refusal(why: Objection) -> error.Error {
  match why {
    :wrong_kind => error.with_field(
      error.bad_request("that's the wrong kind of material for this step"),
      "material_id",
    )
    :last_step => error.conflict(
      "the last step has to be in the material that was asked for",
      code: "wrong_material",
    )
    :clash(met) => clashes.refusal(met)
    :wrong_size => error.conflict(
      "with that material, the plan wouldn't give the right size",
      code: "wrong_size",
    )
  }
}
