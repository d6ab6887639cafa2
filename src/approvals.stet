// The routes by which a supervisor approves or cancels a plan.
import error
import server/db { Tx }
import server/http
import server/row_ids { Id }
import server/verbs { Verbs }
import ./access { Bearer, Plans, Supervisor }
import ./clashes
import ./lifecycle
import ./pieces
import ./plans { FullPlan, Plan }
import ./workshop/recipe { Flaw, Order, Recipe }

pub fn add_routes(edit router: http.Router<Bearer>) {
  router.change("POST /plans/:id/approve", approve)
  router.change("POST /plans/:id/cancel", cancel)
}

fn approve(supervisor: Supervisor, edit tx: Tx, id: Id<Plans>) -> FullPlan {
  plan = plans.find(edit tx, id)
  if plan.status != :proposed { fail plans.wrong_status(plan) }

  rival = tx.one<Int>(
    "select id from {access.plans()} where piece_id = {plan.piece_id} and status = 'approved'"
  )
  if rival is some(other) {
    fail error.conflict("plan {other} is already remaking this piece", code: "already_planned")
  }

  current = vet_again(edit tx, plan)
  lifecycle.approve(edit tx, id, current.source.id, supervisor)
  plans.in_full(edit tx, id)
}

// Anything may have happened to the pieces, the materials and the clashes since the plan was
// proposed.
fn vet_again(edit tx: Tx, plan: Plan) -> Recipe {
  order = Order {
    piece: plans.find_damaged(edit tx, plan.piece_id),
    material_id: plan.material_id,
    size: plan.target_mm,
    tolerance: plan.tolerance_percent,
    clashes: clashes.in_force(edit tx),
  }

  source = pieces.find(edit tx, plan.source_id)
  materials = plans.steps_of(edit tx, plan.id).map(step => step.material)
  recipe.vet(order, source, materials) catch flaw { fail refusal(flaw) }
}

fn refusal(flaw: Flaw) -> error.Error {
  match flaw {
    :clash(met) => clashes.refusal(met)
    :source(obstacle) => pieces.refusal(obstacle)
    :out_of_stock => plans.out_of_stock()
    :other_design | :out_of_turn | :wrong_material | :wrong_size =>
      panic("designs, sizes and shrinkages never change, but a saved plan has the flaw {flaw}")
  }
}

fn cancel(_: Supervisor, edit tx: Tx, id: Id<Plans>) -> FullPlan {
  plan = plans.find(edit tx, id)
  if plan.status is not (:proposed | :approved) { fail plans.wrong_status(plan) }

  lifecycle.cancel(edit tx, id)
  plans.in_full(edit tx, id)
}
