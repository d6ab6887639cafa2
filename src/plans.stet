// The routes that propose and show plans. A proposal reserves nothing.
import error
import format
import json { Json }
import sql { Row }
import server/db { Page, Tx }
import server/http { Created }
import server/owned
import server/row
import server/row_ids { Id }
import server/verbs { Verbs }
import ./access { Bearer, Materials, Member, Pieces, Plans }
import ./clashes
import ./lifecycle { BrokenReason, Status }
import ./materials
import ./pieces
import ./workshop/budget
import ./workshop/material { Material }
import ./workshop/piece { Piece, gives }
import ./workshop/recipe { Order, Recipe }
import ./workshop/search
import ./workshop/sizes { Millimeters, Tolerance }

pub fn add_routes(edit router: http.Router<Bearer>) {
  // A search has a thread of its own, but its CPU time still counts as the request's. With the
  // usual limit, a request could be stopped as it saved a plan that was hard to find. The
  // largest searches also come too near the usual limit on memory.
  router.with(http.Options { cpu: 30s, memory: 512 << 20 }, group => {
    group.change_after("POST /pieces/:id/plans", find_recipe, propose)
  })

  router.read("GET /plans", list_plans)
  router.query("GET /plans/:id", show_plan)
}

pub data Plan {
  id: Id<Plans>,
  status: Status,
  piece_id: Id<Pieces>,  // The piece that's to be remade.
  material_id: Id<Materials>,
  target_mm: Millimeters,
  tolerance_percent: Tolerance,
  source_id: Id<Pieces>,
  size_mm: Millimeters,
  minutes: Int,
  proposed_by: Int,
  approved_by: Int?,
  approved_at: Moment?,
  held_id: Id<Pieces>?,  // The piece that's reserved for the next step.

  // Only a broken plan has these, and not one that broke before they were kept.
  broken_by: Int?,
  broken_at: Moment?,
  broken_reason: BrokenReason?,
}

pub Plan is Json
pub Plan is Row

pub data Step {
  number: Int,
  material: Material,
  size_mm: Millimeters,
  made_id: Id<Pieces>?,                 // The piece that it made, once it's done.
  planned_material_id: Id<Materials>?,  // What `material` replaced, if it's a substitute.
}

pub Step is Json
pub Step is Row

pub data FullPlan is Json { plan: format.Flat<Plan>, steps: List<Step> }

// ## Reading

pub fn find(edit tx: Tx, id: Id<Plans>) -> Plan {
  tx.find<Plan>(access.plans(), id) else fail error.not_found("there's no such plan")
}

pub fn steps_of(edit tx: Tx, id: Id<Plans>) -> List<Step> {
  tx.all<Step>("""
    select plan_step.number, plan_step.size_mm, plan_step.made_id, plan_step.planned_material_id,
      material.*
    from {access.steps()} join {access.materials()} on material.id = plan_step.material_id
    where plan_step.plan_id = {id} order by plan_step.number
    """)
}

pub fn in_full(edit tx: Tx, id: Id<Plans>) -> FullPlan {
  FullPlan { plan: format.Flat(find(edit tx, id)), steps: steps_of(edit tx, id) }
}

pub fn wrong_status(plan: Plan) -> error.Error {
  error.conflict("the plan is {plan.status}", code: "wrong_status")
}

fn show_plan(_: Member, edit tx: Tx, id: Id<Plans>) -> FullPlan { in_full(edit tx, id) }

data Filter is http.Query { piece_id: Int?, status: Status? }

fn list_plans(_: Member, filter: Filter, paging: owned.Wanted<100>) -> Page<Plan> {
  var rows = access.plans()
  if filter.piece_id is some(piece_id) { rows = rows.where("piece_id = {piece_id}") }
  if filter.status is some(status) { rows = rows.where("status = {status}") }
  db.page<Plan>(rows, "id", paging.page())
}

// ## Proposing

// Unless they're given, the material is the damaged piece's, and the size is its `intended_size`.
data Wanted is Json {
  tolerance_percent: Tolerance,
  material_id: Id<Materials>?,
  size_mm: Millimeters?,
}

// The search runs outside the transaction, so that it holds nobody up. The workshop may change
// before the plan is saved, just as it may afterward.
fn find_recipe(
  _: Member,
  take _key: http.CallKey,
  request: http.Request,
  id: Id<Pieces>,
  wanted: Wanted,
) -> Recipe {
  (order, relatives, stock) = db.snapshot(tx => {
    asked = read_order(edit tx, id, wanted)
    design_id = asked.piece.design_id
    (
      asked,
      tx.all<Piece>("select * from {pieces.all()} where design_id = {design_id} order by id"),
      tx.all<Material>("select * from {access.materials()} where in_stock order by id"),
    )
  })

  match request.compute(() => search.quickest(order, relatives, stock, budget.service_limits)) {
    :found(found) => found
    :impossible =>
      fail error.conflict("no free piece of this design leads to that size", code: "no_plan")
    :gave_up => fail error.new(
      422,
      "the search is too large, so try a wider tolerance",
      code: "search_too_large",
    )
  }
}

fn read_order(edit tx: Tx, id: Id<Pieces>, wanted: Wanted) -> Order {
  piece = find_damaged(edit tx, id)
  material_id = wanted.material_id else piece.material_id
  material = materials.named(
    edit tx,
    error.check_field("material_id", material_id, "is needed for a sculpture"),
  )
  error.check(
    material.makes != gives(piece.kind),
    "a {material.makes} can't replace a {piece.kind}",
  )
  if not material.in_stock { fail out_of_stock() }

  Order {
    piece,
    material_id: material.id,
    size: wanted.size_mm else intended_size(edit tx, piece),
    tolerance: wanted.tolerance_percent,
    clashes: clashes.in_force(edit tx),
  }
}

// What a plan's last step makes is a replacement. It was meant to be the plan's target, and going
// by its own size would let the misses add up from one remake to the next.
fn intended_size(edit tx: Tx, piece: Piece) -> Millimeters {
  target = tx.one<Millimeters>("""
    select plan.target_mm from {access.plans()} join {access.steps()} on plan_step.plan_id = plan.id
    where plan_step.made_id = {piece.id}
      and plan_step.number = (select max(step.number) from {access.steps()} step where step.plan_id = plan.id)
    """)
  target else piece.size_mm
}

// Until its damage is recorded, a torn mask could be chosen as the master for its own remake.
pub fn find_damaged(edit tx: Tx, id: Id<Pieces>) -> Piece {
  piece = pieces.find(edit tx, id)
  if not piece.needs_remaking() {
    fail error.conflict("the piece isn't recorded as damaged or worn out", code: "not_damaged")
  }

  piece
}

pub fn out_of_stock() -> error.Error {
  error.conflict("a material that's needed is out of stock", code: "out_of_stock")
}

data NewStep is Row {
  plan_id: Id<Plans>,
  number: Int,
  material_id: Id<Materials>,
  size_mm: Millimeters,
}

fn propose(caller: Member, edit tx: Tx, found: Recipe) -> Created<FullPlan> {
  order = found.order
  plan_id = row.required(tx.execute_one<Id<Plans>>("""
    insert into {access.plans()} (
      piece_id, material_id, target_mm, tolerance_percent, source_id, size_mm, minutes, proposed_by)
    values (
      {order.piece.id}, {order.material_id}, {order.size}, {order.tolerance},
      {found.source.id}, {found.size()}, {found.minutes()}, {caller.account_id})
    returning id
    """))

  var steps = List<NewStep>()
  for index, step in found.steps {
    steps.push(NewStep {
      plan_id,
      number: index + 1,
      material_id: step.material.id,
      size_mm: step.size,
    })
  }

  _ = tx.insert_all(access.steps(), steps)

  // If the piece was remade during the search, this is a leftover that the completion couldn't see.
  if pieces.find(edit tx, order.piece.id).replaced_by_id != order.piece.replaced_by_id {
    lifecycle.supersede(edit tx, plan_id)
  }

  Created(in_full(edit tx, plan_id))
}
