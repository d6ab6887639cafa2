// The database has to refuse these by itself, in case a later route forgets to.
import keys
import sql
import server/scenarios
import server/test_db
import ./workshop/sizes { Length }
import ./studio {
  Shop, admin, ask, carry_out, cast, clash, lift, set_uses, decide, do_step, hire, mark, mold,
  rework, sculpt, stock, torn_mask, with_server,
}

with scenarios
with Keys, keys.KeyChecks = studio.test_keys()

// Runs the statement, and returns the database's objection if it has one.
fn objection(statement: Sql) -> Text? {
  with db.Pool = db.new_pool(), db.Db = test_db.of_scene() {
    _ = db.execute(db.unchecked(statement)) catch e { return e.operator_message() }
    none
  }
}

fn breaks(rule: Str, statement: Sql) -> Bool {
  objection(statement) is some(message) and message.contains(rule)
}

test "the database refuses what would break a rule" {
  with_server(() => {
    shop = torn_mask()
    (first, second) = (ask(shop.mask, 0).int_at("id"), ask(shop.mold, 0).int_at("id"))
    _ = decide(first, "approve")
    altered = sculpt(300)
    stranger = rework(altered).int_at("id")

    expect breaks("never_overbooked", "update plan set held_id = {shop.mold} where id = {first}")
    expect breaks("never_overbooked", approval(second, by: 1))
    expect breaks(
      "never_overbooked",
      "update piece set condition = 'lost' where id = {shop.sculpture}",
    )
    expect breaks("within_tolerance", "update plan set size_mm = 270.001 where id = {first}")
    expect breaks(
      "alteration_is_final",
      "update piece set condition = 'intact' where id = {altered}",
    )
    expect breaks(
      "lineage_is_final",
      "update piece set design_id = {stranger} where id = {shop.mold}",
    )

    expect objection(a_cast(shop.mold, shop.sculpture, shop.foam)) is none
    expect breaks("piece_follows_its_parent", a_cast(shop.mold, stranger, shop.foam))
    expect breaks("piece_follows_its_parent", a_cast(shop.mask, shop.sculpture, shop.foam))

    expect objection(remake(shop).insert()) is none
    expect breaks("plan_keeps_the_design", Draft { ..remake(shop), source: stranger }.insert())
  })
}

test "the database refuses a size that doesn't follow from the parent's" {
  with_server(() => {
    shop = torn_mask()
    expect breaks("size_follows_the_parent", a_cast(shop.mold, shop.sculpture, shop.foam, 270.001))
    expect breaks("size_follows_the_parent", a_cast(shop.mold, shop.sculpture, shop.foam, 269.999))

    // It rounds half a micrometer up, as the service does.
    (speck, halving) = (sculpt(0.003), stock("cast", 50))
    speck_mold = mold(speck, shop.plaster)
    expect breaks("size_follows_the_parent", a_cast(speck_mold, speck, halving, 0.001))
    expect objection(a_cast(speck_mold, speck, halving, 0.002)) is none
  })
}

test "the database lets nothing about a material change but its stock" {
  with_server(() => {
    _ = torn_mask()
    expect breaks("only_stock_changes", "update material set shrinkage_percent = 9.999")
    expect breaks("only_stock_changes", "update material set minutes = minutes + 1")
    expect breaks("only_stock_changes", "update material set uses = uses + 1")
    expect breaks("only_stock_changes", "update material set makes = 'cast', uses = null")
    expect objection("update material set in_stock = false") is none
  })
}

test "the database keeps an altered piece's descendants out of the earlier design" {
  with_server(() => {
    shop = torn_mask()
    a_mold: Sql = """
      insert into piece (name, kind, parent_id, design_id, material_id, size_mm, uses_left)
      values ('Mold', 'mold', {shop.sculpture}, {shop.sculpture}, {shop.plaster}, 300, 3)
      """
    expect objection(a_mold) is none
    expect breaks("rework_ends_the_old_shape", a_rework(shop.sculpture))

    _ = rework(shop.sculpture)
    expect breaks("taken_from_an_intact_piece", a_mold)
    expect objection(a_rework(shop.sculpture)) is none

    _ = mark(shop.mold, "lost")
    expect breaks("taken_from_an_intact_piece", a_cast(shop.mold, shop.sculpture, shop.foam))
    expect breaks("pieces_are_kept", "delete from piece where id = {shop.mask}")
  })
}

test "the database stores a token for anyone but the admin" {
  with_server(() => {
    _ = hire("ann")
    expect breaks("admin_has_no_stored_token", "update account set token_hash = 'x' where id = 1")
    expect objection("update account set token_hash = 'x' where id = 2") is none
  })
}

fn a_cast(parent: Int, design: Int, material: Int, size: Length = 270) -> Sql {
  """
    insert into piece (name, kind, parent_id, design_id, material_id, size_mm)
    values ('Mask', 'cast', {parent}, {design}, {material}, {size})
    """
}

fn a_rework(parent: Int) -> Sql {
  """
    insert into piece (id, name, kind, parent_id, design_id, size_mm)
    values (1000, 'Longer ears', 'sculpture', {parent}, 1000, 300)
    """
}

// ## Saved plans

// A plan with exactly the size that's wanted. Each step has its number, its material and its size.
data Draft {
  piece: Int,
  material: Int,
  source: Int,
  size: Length,
  minutes: Int,
  steps: List<(Int, Int, Length)>,
}

// The good plan for the torn mask, which each case below spoils in one way.
fn remake(shop: Shop) -> Draft {
  Draft {
    piece: shop.mask,
    material: shop.foam,
    source: shop.sculpture,
    size: 270,
    minutes: 840,
    steps: [(1, shop.plaster, 300), (2, shop.foam, 270)],
  }
}

fn Draft.insert(self) -> Sql {
  """
    with added as (
      insert into plan (
        piece_id, material_id, target_mm, tolerance_percent, source_id, size_mm, minutes, proposed_by)
      values ({@piece}, {@material}, {@size}, 0, {@source}, {@size}, {@minutes}, 1)
      returning id)
    insert into plan_step (plan_id, number, material_id, size_mm)
    select added.id, step.* from added, unnest(
      {@steps.map(step => step.0)}::bigint[],
      {@steps.map(step => step.1)}::bigint[],
      {@steps.map(step => step.2)}::numeric[]) step
    """
}

test "the database refuses steps that don't alternate" {
  with_server(() => {
    shop = torn_mask()
    (good, plaster, foam) = (remake(shop), shop.plaster, shop.foam)
    cast_of_a_sculpture = Draft { ..copy good, minutes: 240, steps: [(1, foam, 270)] }
    mold_of_a_mold = Draft { ..copy good, source: shop.mold }
    two_molds = Draft {
      ..copy good,
      minutes: 1440,
      steps: [(1, plaster, 300), (2, plaster, 300), (3, foam, 270)],
    }

    with_a_gap = Draft { ..copy good, steps: [(1, plaster, 300), (3, foam, 270)] }
    for bad in [cast_of_a_sculpture, mold_of_a_mold, two_molds, with_a_gap] {
      expect breaks("steps_alternate", bad.insert())
    }

    expect objection(
      Draft { ..copy good, source: shop.mold, minutes: 240, steps: [(1, foam, 270)] }.insert()
    ) is none
    expect breaks("plan_replaces_like_with_like", Draft { ..good, piece: shop.mold }.insert())
  })
}

test "the database refuses a step whose size doesn't follow from the one before" {
  with_server(() => {
    shop = torn_mask()
    (good, plaster, foam) = (remake(shop), shop.plaster, shop.foam)
    first_is_off = Draft {
      ..copy good,
      size: 270.009,
      steps: [(1, plaster, 300.01), (2, foam, 270.009)],
    }

    last_is_off = Draft { ..good, size: 270.001, steps: [(1, plaster, 300), (2, foam, 270.001)] }
    for bad in [first_is_off, last_is_off] { expect breaks("steps_follow_in_size", bad.insert()) }
  })
}

test "the database refuses steps that don't make up their plan" {
  with_server(() => {
    shop = torn_mask()
    (good, plaster, foam) = (remake(shop), shop.plaster, shop.foam)
    for bad in [
      Draft { ..copy good, minutes: 839 },
      Draft { ..copy good, size: 270.001 },
      Draft { ..copy good, material: stock("cast", 10, minutes: 1) },
      Draft { ..copy good, steps: [(1, plaster, 300)] },
    ] {
      expect breaks("steps_make_up_the_plan", bad.insert())
    }

    expect breaks("plan_has_steps", Draft { ..good, steps: [] }.insert())
  })
}

test "the database keeps a plan as it was proposed" {
  with_server(() => {
    shop = torn_mask()
    id = ask(shop.mask, 1).int_at("id")
    changes: List<Sql> = [
      "piece_id = {shop.mold}",
      "material_id = {shop.plaster}",
      "target_mm = 271",
      "tolerance_percent = 2",
      "source_id = {shop.mold}",
      "size_mm = 271",
      "minutes = 1",
    ]
    for change in changes {
      expect breaks("plan_changes_only_with_its_steps", "update plan set {change}")
    }

    expect breaks("changed_step_follows_in_size", "update plan_step set size_mm = 271")
    expect breaks(
      "step_changes_only_by_a_substitute",
      "update plan_step set material_id = {shop.foam}",
    )
    expect breaks(
      "step_changes_only_by_a_substitute",
      "update plan_step set material_id = {stock("mold", 0, minutes: 600)} where number = 1",
    )
    expect breaks(
      "step_changes_only_by_a_substitute",
      "update plan_step set number = 3 where number = 2",
    )
    expect breaks("steps_are_kept", "delete from plan_step where number = 1")
    expect breaks(
      "steps_make_up_the_plan",
      "insert into plan_step values ({id}, 3, {shop.plaster}, 270)",
    )
  })
}

// ## Approving a plan, and carrying it out

fn approval(plan: Int, by: Int?) -> Sql {
  """
    update plan set status = 'approved', held_id = source_id, approved_by = {by}, approved_at = now()
    where id = {plan}
    """
}

fn copy_of_the_plan(status: Str, first_made: Int?) -> Sql {
  """
    with added as (
      insert into plan (status, held_id, piece_id, material_id, target_mm, tolerance_percent,
        source_id, size_mm, minutes, proposed_by)
      select {status}::text, case {status}::text when 'approved' then source_id end, piece_id,
        material_id, target_mm, tolerance_percent, source_id, size_mm, minutes, proposed_by
      from plan returning id)
    insert into plan_step
    select added.id, number, material_id, size_mm, case number when 1 then {first_made}::bigint end
    from added, plan_step
    """
}

test "the database lets only a supervisor approve, and only a proposal" {
  with_server(() => {
    id = ask(torn_mask().mask, 0).int_at("id")
    (_, _) = (hire("ann"), hire("sue", "supervisor"))
    (ann, sue) = (2, 3)
    expect breaks("only_a_supervisor_approves", approval(id, by: ann))
    expect breaks("only_a_supervisor_approves", approval(id, by: none))
    expect breaks("only_a_supervisor_approves", "update plan set approved_by = {sue}")
    expect breaks(
      "plan_starts_as_a_proposal",
      copy_of_the_plan(status: "approved", first_made: none),
    )

    expect objection(approval(id, by: sue)) is none
    expect breaks("only_a_supervisor_approves", "update plan set approved_by = 1")
    expect breaks(
      "status_only_moves_forward",
      "update plan set status = 'proposed', held_id = null",
    )

    _ = decide(id, "cancel")
    expect breaks(
      "status_only_moves_forward",
      "update plan set status = 'approved', held_id = source_id",
    )
  })
}

// Records `piece` as what the step made, and moves the reservation on to it.
fn step_done(number: Int, piece: Int) -> Sql {
  """
    with step as (update plan_step set made_id = {piece} where number = {number})
    update plan set held_id = {piece} where status = 'approved'
    """
}

test "the database keeps a plan's progress in step with the pieces that were made" {
  with_server(() => {
    shop = torn_mask()
    id = ask(shop.mask, 0).int_at("id")
    right = mold(shop.sculpture, shop.plaster)
    other_material = mold(shop.sculpture, stock("mold", 0))
    other_parent = mold(sculpt(300), shop.plaster)
    expect breaks("step_makes_what_it_says", step_done(1, right))
    expect breaks("step_starts_undone", copy_of_the_plan(status: "proposed", first_made: right))

    _ = decide(id, "approve")
    expect breaks("plan_holds_what_it_needs_next", "update plan set held_id = {right}")
    expect breaks(
      "plan_holds_what_it_needs_next",
      "update plan_step set made_id = {right} where number = 1",
    )
    expect breaks(
      "completed_when_all_is_made",
      "update plan set status = 'completed', held_id = null",
    )
    for wrong in [other_material, other_parent] {
      expect breaks("step_makes_what_it_says", step_done(1, wrong))
    }

    expect objection(step_done(1, right)) is none
    expect do_step(id, 2).text_at("status") == "completed"
    expect breaks("step_makes_what_it_says", step_done(1, shop.mold))
  })
}

test "the database doesn't let a plan be completed while a proposal for its piece is waiting" {
  with_server(() => {
    shop = torn_mask()
    (id, twin) = (ask(shop.mold, 0).int_at("id"), ask(shop.mold, 1).int_at("id"))
    _ = ask(shop.mask, 0)
    made = mold(shop.sculpture, shop.plaster)
    _ = decide(id, "approve")
    completion: Sql = """
      with step as (update plan_step set made_id = {made} where plan_id = {id})
      update plan set status = 'completed', held_id = null where id = {id}
      """
    expect breaks("completion_leaves_no_proposal", completion)

    _ = decide(twin, "cancel")
    expect objection(completion) is none
  })
}

test "the database supersedes only a proposal whose piece has been remade, and that's final" {
  with_server(() => {
    shop = torn_mask()
    (plan, twin) = (ask(shop.mask, 0), ask(shop.mask, 1).int_at("id"))
    other = ask(shop.mold, 0).int_at("id")
    _ = carry_out(plan)
    changes: List<Sql> = [
      "update plan set status = 'superseded' where id = {other}",
      "update plan set status = 'proposed' where id = {twin}",
      "update plan set status = 'canceled' where id = {twin}",
      "update plan set status = 'approved', held_id = source_id where id = {twin}",
    ]
    for change in changes { expect breaks("status_only_moves_forward", change) }
  })
}

// ## Broken plans

fn breakage(by: Int? = 1, at: Sql = "now()", reason: Str? = "lost", status: Str = "broken") -> Sql {
  """
    update plan
    set status = {status}, held_id = null, broken_by = {by}, broken_at = {at}, broken_reason = {reason}
    """
}

test "the database lets a plan break only with who, when and why, and keeps those as they are" {
  with_server(() => {
    _ = decide(ask(torn_mask().mask, 0).int_at("id"), "approve")
    _ = hire("ann")
    for partial in [breakage(by: none), breakage(at: "null"), breakage(reason: none)] {
      expect breaks("breakage_is_recorded_once", partial)
    }

    expect breaks("known_reason", breakage(reason: "altered"))
    expect breaks("broken_after_approval", breakage(at: "approved_at - interval '1 second'"))
    expect breaks("only_a_broken_plan_says_why", breakage(status: "canceled"))

    expect objection(breakage()) is none
    changes: List<Sql> = ["broken_by = 2", "broken_at = null", "broken_reason = 'worn'"]
    for change in changes {
      expect breaks("breakage_is_recorded_once", "update plan set {change}")
    }
  })
}

// ## Clashes

test "the database lets nothing happen to a clash but being lifted" {
  with_server(() => {
    shop = torn_mask()
    _ = clash(shop.foam, from: shop.plaster)
    changes: List<Sql> = ["material_id = null", "parent_material_id = {shop.foam}", "reason = 'x'"]
    for change in changes {
      expect breaks("a_clash_is_only_lifted", "update clash set in_force = false, {change}")
    }

    expect objection("update clash set in_force = false") is none
    expect breaks("a_clash_is_only_lifted", "update clash set in_force = true")
  })
}

fn a_clash(material: Int?, from: Int) -> Sql {
  "insert into clash (parent_material_id, material_id, reason) values ({from}, {material}, 'x')"
}

test "the database leaves no approved plan with a clashing step to do" {
  with_server(() => {
    shop = torn_mask()
    _ = set_uses(shop.mold, 1)
    resin = stock("cast", 0)
    _ = cast(shop.mold, resin)
    _ = mark(shop.sculpture, "lost")
    id = ask(shop.mask, 0).int_at("id")
    in_the_way: List<(Int?, Int)> = [
      (shop.plaster, resin),
      (none, resin),
      (shop.foam, shop.plaster),
      (none, shop.plaster),
    ]

    for (material, parent) in in_the_way {
      met = clash(material, from: parent)
      expect breaks("approval_meets_no_clash", approval(id, by: 1))
      _ = lift(met)
    }

    expect objection(a_clash(none, from: shop.foam)) is none
    expect objection(a_clash(resin, from: shop.plaster)) is none
    expect objection(approval(id, by: 1)) is none
    for (material, parent) in in_the_way {
      expect breaks("clash_leaves_no_approved_step", a_clash(material, from: parent))
    }

    _ = do_step(id, 1)
    expect objection(a_clash(none, from: resin)) is none
    expect breaks("clash_leaves_no_approved_step", a_clash(none, from: shop.plaster))
  })
}

// ## Substitutes

// Records `made` as a step of the only plan, and gives every step's size and the plan's totals.
data Swap {
  number: Int = 1,
  made: Int,
  material: Int,
  planned: Int?,
  sizes: List<Length>,
  size: Length,
  minutes: Int,
}

fn Swap.update(self) -> Sql {
  """
    with recorded as (
      update plan_step
      set made_id = {@made}, material_id = {@material}, planned_material_id = {@planned},
        size_mm = ({@sizes}::numeric[])[number]
      where number = {@number}),
    later as (update plan_step set size_mm = ({@sizes}::numeric[])[number] where number > {@number})
    update plan set held_id = {@made}, size_mm = {@size}, minutes = {@minutes}
    """
}

// Approves the plan for the torn mask, and returns a good substitute for its plaster mold.
fn in_silicone(shop: Shop) -> Swap {
  id = ask(shop.mask, 1).int_at("id")
  silicone = stock("mold", 1, minutes: 900)
  made = mold(shop.sculpture, silicone)
  _ = decide(id, "approve")
  Swap {
    made,
    material: silicone,
    planned: shop.plaster,
    sizes: [297, 267.3],
    size: 267.3,
    minutes: 1_140,
  }
}

test "the database takes a substitute only with the sizes and totals that follow from it" {
  with_server(() => {
    shop = torn_mask()
    too_small = mold(shop.sculpture, stock("mold", 2, minutes: 900))
    good = in_silicone(shop)
    for (rule, bad) in [
      ("changed_step_follows_in_size", Swap { ..copy good, sizes: [300, 270], size: 270 }),
      ("changed_step_follows_in_size", Swap { ..copy good, sizes: [297, 270], size: 270 }),
      ("substitute_changes_the_totals", Swap { ..copy good, size: 270, minutes: 840 }),
      ("substitute_changes_the_totals", Swap { ..copy good, size: 270 }),
      ("substitute_changes_the_totals", Swap { ..copy good, minutes: 840 }),
      ("step_changes_only_by_a_substitute", Swap { ..copy good, planned: none }),
      ("step_changes_only_by_a_substitute", Swap { ..copy good, planned: shop.foam }),
      ("step_makes_what_it_says", Swap { ..copy good, made: too_small }),
      ("within_tolerance", Swap { ..copy good, sizes: [294, 264.6], size: 264.6 }),
    ] {
      expect breaks(rule, bad.update())
    }

    expect objection(good.update()) is none
  })
}

test "the database keeps a substitute as it was recorded, and takes none for the last step" {
  with_server(() => {
    shop = torn_mask()
    expect objection(in_silicone(shop).update()) is none
    changes: List<Sql> = [
      "planned_material_id = null",
      "material_id = {stock("mold", 1, minutes: 900, uses: 1)}, planned_material_id = material_id",
    ]
    for change in changes {
      expect breaks(
        "step_changes_only_by_a_substitute",
        "update plan_step set {change} where number = 1",
      )
    }

    expect breaks("plan_changes_only_with_its_steps", "update plan set minutes = 840")
    expect breaks("plan_changes_only_with_its_steps", "update plan set size_mm = 270")
    expect breaks("plan_changes_only_with_its_steps", "update plan set tolerance_percent = 2")
    expect breaks(
      "substitute_was_made",
      "update plan_step set planned_material_id = {shop.plaster}",
    )

    other_foam = stock("cast", 10, minutes: 240, uses: 1)
    made = cast(admin().get("/plans/1").int_at("held_id"), other_foam)
    expect breaks(
      "step_changes_only_by_a_substitute",
      """
        with step as (
          update plan_step set made_id = {made}, material_id = {other_foam}, planned_material_id = material_id
          where number = 2)
        update plan set status = 'completed', held_id = null
        """,
    )
  })
}

test "the database takes no substitute that the next step clashes with" {
  with_server(() => {
    shop = torn_mask()
    good = in_silicone(shop)
    for material in [some(shop.foam), none] {
      met = clash(material, from: good.material)
      expect breaks("substitute_leaves_no_clashing_step", good.update())
      _ = lift(met)
    }

    _ = clash(stock("cast", 0), from: good.material)
    expect objection(good.update()) is none
    expect breaks("clash_leaves_no_approved_step", a_clash(shop.foam, from: good.material))
  })
}

test "the database lets no steps be added to a plan, even with totals to match" {
  with_server(() => {
    shop = torn_mask()
    id = ask(shop.mask, 10).int_at("id")
    longer: Sql = """
      with added as (
        insert into plan_step values ({id}, 3, {shop.plaster}, 270), ({id}, 4, {shop.foam}, 243))
      update plan set size_mm = 243, minutes = 1680
      """
    expect breaks("plan_changes_only_with_its_steps", longer)
    _ = decide(id, "approve")
    expect breaks("steps_come_before_approval", longer)
  })
}
