// The routes that record which materials clash.
import error
import format
import json { Json }
import server/db { Page, Tx }
import server/http { Created }
import server/owned
import server/row_ids { Id }
import server/verbs { Verbs }
import ./access { Bearer, Clashes, Materials, Member, Supervisor }
import ./errors
import ./labels { Label }
import ./lifecycle
import ./materials
import ./workshop/clash { Clash }

pub fn add_routes(edit router: http.Router<Bearer>) {
  router.change("POST /clashes", record_clash)
  router.read("GET /clashes", list_clashes)
  router.change("POST /clashes/:id/lift", lift_clash)
}

pub fn in_force(edit tx: Tx) -> List<Clash> {
  tx.all<Clash>("select * from {access.clashes()} where in_force order by id")
}

pub fn refusal(met: Clash) -> error.Error {
  errors.quoting(error.conflict("a step meets clash {met.id}", code: "clash"), met.reason)
}

data NewClash is Json {
  parent_material_id: Id<Materials>,
  material_id: Id<Materials>?,
  reason: Label,
}

data Recorded is Json { clash: format.Flat<Clash>, broken_plan_ids: List<Int> }

fn record_clash(supervisor: Supervisor, edit tx: Tx, new: NewClash) -> Created<Recorded> {
  parent = materials.named(edit tx, new.parent_material_id, field: "parent_material_id")
  if new.material_id is some(id) and materials.named(edit tx, id).makes == parent.makes {
    fail error.with_field(
      error.bad_request("a {parent.makes} is never taken from a {parent.makes}"),
      "material_id",
    )
  }

  added = tx.execute_one<Clash>("""
    insert into {access.clashes()} (parent_material_id, material_id, reason)
    values ({new.parent_material_id}, {new.material_id}, {new.reason})
    on conflict do nothing returning *
    """)
    else fail error.conflict("that clash is already in force", code: "already_recorded")

  broken_plan_ids = plans_that_meet(edit tx, added)
  lifecycle.break_all(edit tx, broken_plan_ids, supervisor.account_id, :clash)
  Created(Recorded { clash: format.Flat(added), broken_plan_ids })
}

// Returns the approved plans that still have a step to do which meets this clash.
fn plans_that_meet(edit tx: Tx, met: Clash) -> List<Int> {
  tx.all<Int>("""
    select distinct plan.id from {access.plans()}
    join {access.pieces()} source on source.id = plan.source_id
    join {access.steps()} step on step.plan_id = plan.id
    left join {access.steps()} prior on prior.plan_id = plan.id and prior.number = step.number - 1
    where plan.status = 'approved' and step.made_id is null
      and coalesce(prior.material_id, source.material_id) = {met.parent_material_id}
      and step.material_id = coalesce({met.material_id}, step.material_id)
    order by plan.id
    """)
}

fn list_clashes(_: Member, paging: owned.Wanted<100>) -> Page<Clash> {
  db.page<Clash>(access.clashes(), "id", paging.page())
}

fn lift_clash(_: Supervisor, edit tx: Tx, id: Id<Clashes>) -> Clash {
  before = tx.find<Clash>(access.clashes(), id) else fail error.not_found("there's no such clash")
  if not before.in_force {
    fail error.conflict("the clash has been lifted", code: "wrong_status")
  }

  tx.must_change("update {access.clashes()} set in_force = false where id = {id}")
  Clash { ..before, in_force: false }
}
