// Starts the server on rows that an earlier release saved.
import keys
import sql
import server/db { Schema }
import server/scenarios
import server/test_db
import ./database
import ./main
import ./studio {
  admin, ask, decide, do_step, do_step_in, is_conflict, mark, new_token_for, status_of, stock,
  try_to_clash,
}

with scenarios
with Keys, keys.KeyChecks = studio.test_keys()

// Each earlier release is named for the first thing that it lacked.
table Release        | migrations: Int {
  before_superseding | 36
  before_clashes     | 41
  before_breakages   | 54
}

// Runs the scene on a database that has this release's migrations and these rows.
fn upgrade_from(release: Release, rows: [Sql], scene: fn()) {
  test_db.run(main.main, database.Migrations.steps[..release.migrations], inserts: rows, scene)
}

// ## Saved rows

// A plan to cast the piece from mold 2, which gives 294 mm.
fn proposal(piece: Int, target: Int) -> Sql {
  """
    with added as (
      insert into plan (
        piece_id, material_id, target_mm, tolerance_percent, source_id, size_mm, minutes, proposed_by)
      values ({piece}, 2, {target}, 3, 2, 294, 60, 1) returning id)
    insert into plan_step select id, 1, 2, 294 from added
    """
}

fn approval(plan: Int) -> Sql {
  "update plan set status = 'approved', held_id = 2, approved_by = 1, approved_at = now() where id = {plan}"
}

fn completion(plan: Int, made: Int) -> Sql {
  """
    with step as (update plan_step set made_id = {made} where plan_id = {plan})
    update plan set status = 'completed', held_id = null where id = {plan}
    """
}

// Sculpture 1, its mold 2, and casts 3 to 6.
fn saved_pieces() -> List<Sql> {
  [
    "insert into account (name, role) values ('  ', 'supervisor')",
    """
      insert into material (name, makes, shrinkage_percent, minutes, uses)
      values ('Plaster', 'mold', 0, 600, 10), ('Resin', 'cast', 2, 60, null)
      """,
    """
      insert into piece (name, kind, design_id, parent_id, material_id, size_mm, uses_left)
      values ('Goblin', 'sculpture', 1, null, null, 300, null), ('Mold', 'mold', 1, 1, 1, 300, 6)
      """,
    """
      insert into piece (name, kind, design_id, parent_id, material_id, size_mm)
      select 'Mask', 'cast', 1, 2, 2, 294 from generate_series(3, 6)
      """,
    "update piece set condition = 'damaged' where id in (3, 4)",
  ]
}

// Casts 3 and 4 are damaged. Cast 3 was remade by plan 2 and then by plan 1, which made 5 and 6.
// Plan 3 was left waiting for it, and plan 4 was approved. Cast 4 has plans 5, canceled, and 6.
fn a_cast_remade_twice() -> List<Sql> {
  saved_pieces() + [
    proposal(3, target: 290),
    proposal(3, target: 294),
    proposal(3, target: 294),
    proposal(3, target: 294),
    proposal(4, target: 294),
    proposal(4, target: 294),
    approval(2),
    completion(2, made: 5),
    approval(1),
    completion(1, made: 6),
    approval(4),
    "update plan set status = 'canceled' where id = 5",
  ]
}

// Plan 7 is approved, to remake cast 4 by a plaster mold of the sculpture.
fn an_approved_plan_of_two_steps() -> List<Sql> {
  [
    """
      with added as (
        insert into plan (
          piece_id, material_id, target_mm, tolerance_percent, source_id, size_mm, minutes, proposed_by)
        values (4, 2, 294, 3, 1, 294, 660, 1) returning id)
      insert into plan_step select id, step.* from added, (values (1, 1, 300), (2, 2, 294)) step
      """,
    "update plan set status = 'approved', held_id = 1, approved_by = 1, approved_at = now() where id = 7",
  ]
}

// Plan 1 is broken, and plans 2 and 3 are approved.
fn a_broken_plan_among_others() -> List<Sql> {
  saved_pieces() + [
    "update piece set condition = 'damaged' where id = 5",
    proposal(3, target: 294),
    proposal(4, target: 294),
    proposal(5, target: 294),
    approval(1),
    approval(2),
    approval(3),
    "update plan set status = 'broken', held_id = null where id = 1",
  ]
}

// ## Upgrading

test "saved proposals for a piece that has been remade are superseded, and no other plan changes" {
  upgrade_from(:before_superseding, a_cast_remade_twice(), () => {
    expect [1, 2, 3, 4, 5, 6].map(id => status_of(id))
      == ["completed", "completed", "superseded", "approved", "canceled", "proposed"]
    expect is_conflict(decide(3, "approve"), "wrong_status")
    expect decide(6, "approve").status() == 200
  })
}

test "a replacement that was made before the upgrade is remade at its plan's target" {
  upgrade_from(:before_superseding, a_cast_remade_twice(), () => {
    _ = mark(6, "damaged")
    expect ask(6, 3).json_at("target_mm") == "290.000"
  })
}

test "a saved piece shows the replacement that was made last, though its plan was proposed first" {
  upgrade_from(:before_superseding, a_cast_remade_twice(), () => {
    expect admin().get("/pieces/3").int_at("replaced_by_id") == 6
    expect admin().get("/pieces").body.count("replaced_by_id") == 1
  })
}

test "a saved account with a blank name goes on working" {
  upgrade_from(:before_superseding, a_cast_remade_twice(), () => {
    nameless = new_token_for("nameless", 2)
    expect nameless.get("/accounts").text_at("items.1.name") == "  "
    expect nameless.post("/plans/6/approve", "").int_at("approved_by") == 2
  })
}

test "saved data starts with no clashes, and a new one breaks a plan that was approved earlier" {
  upgrade_from(:before_superseding, a_cast_remade_twice(), () => {
    expect admin().get("/clashes").int_at("items.size") == 0
    expect try_to_clash(2, from: 1).json_at("broken_plan_ids") == "[4]"
    expect is_conflict(decide(6, "approve"), "clash")
  })
}

test "a plan that was approved before the upgrade takes a substitute" {
  rows = a_cast_remade_twice() + an_approved_plan_of_two_steps()
  upgrade_from(:before_superseding, rows, () => {
    expect not admin().get("/plans/1").contains("planned_material_id")
    plan = do_step_in(admin(), 7, 1, stock("mold", 1, minutes: 30))
    expect plan.int_at("steps.0.planned_material_id") == 1
    expect plan.int_at("minutes") == 90 and plan.json_at("size_mm") == "291.060"
    expect do_step(7, 2).text_at("status") == "completed"
  })
}

test "a plan that broke before the upgrade doesn't say why, but one that breaks after it does" {
  upgrade_from(:before_breakages, a_broken_plan_among_others(), () => {
    expect do_step(2, 1).text_at("status") == "completed"
    _ = mark(2, "lost")
    expect status_of(1) == "broken" and not admin().get("/plans/1").contains("broken_")
    expect admin().get("/plans/3").text_at("broken_reason") == "lost"
  })
}

// ## Going back to an earlier build

// Whether a build with these migrations would refuse to start on the scene's database.
fn is_shut_out<Build: Schema>() -> Bool {
  with db.Pool = db.new_pool() {
    var opened = test_db.of_scene()
    opened.migrate<Build>() catch e { return e.operator_message().contains("block_rollback") }
    false
  }
}

type BeforeClashes {}

BeforeClashes is Schema {
  steps = database.Migrations.steps[..Release.before_clashes.migrations]
}

type BeforeBreakages {}

BeforeBreakages is Schema {
  steps = database.Migrations.steps[..Release.before_breakages.migrations]
}

test "once this build has started, an earlier one won't, and this one still does" {
  upgrade_from(:before_breakages, a_broken_plan_among_others(), () => {
    before = admin().get("/plans").body
    expect is_shut_out<BeforeClashes>() and is_shut_out<BeforeBreakages>()
    scenarios.start([])
    expect admin().get("/plans").body == before
  })
}

// Every earlier build lacks the latest migration, whichever that is.
type BeforeTheLatest {}

BeforeTheLatest is Schema {
  steps = database.Migrations.steps[..database.Migrations.steps.size - 1]
}

test "a build that lacks even the latest migration won't start" {
  studio.with_server(() => { expect is_shut_out<BeforeTheLatest>() })
}
