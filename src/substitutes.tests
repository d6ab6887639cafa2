// Steps that are recorded in another material than the plan's.
import keys
import tasks
import server/scenarios { Reply, set_peer, wait }
import ./model { saved_lines }
import ./workshop/sizes { Length, Percent }
import ./studio {
  Family, PlanView, StepView, a_step, admin, ask, clash, decide, do_step_in, hire, is_conflict,
  length_at, lift, mark, mask_and_master, readme_example, set_in_stock, stock, try_to_clash, view,
  with_server,
}

with scenarios
with Keys, keys.KeyChecks = studio.test_keys()

// Each material's id, in the order that `shop_with_epoxy` adds them.
const ultracal = 1
const epoxy = 2
const foam = 3
const resin = 4
const plaster = 5
const stone = 6

// Epoxy and stone are slower, and are there to stand in for ultracal and plaster. The mask was
// 276.221 mm, and has a master but no spare.
fn shop_with_epoxy() -> Family {
  expect stock("mold", -0.08, minutes: 720, uses: 12) == ultracal
  expect stock("mold", 0.02, minutes: 1_500, uses: 100) == epoxy
  expect stock("cast", 8, minutes: 360) == foam
  expect stock("cast", 0.5, minutes: 45) == resin
  expect stock("cast", -0.15, minutes: 90) == plaster
  expect stock("cast", -0.2, minutes: 120) == stone
  mask_and_master(ultracal, resin, foam, spare_count: 0)
}

fn approved_plan(family: Family, tolerance: Percent) -> Int {
  id = ask(family.mask, tolerance).int_at("id")
  expect decide(id, "approve").status() == 200
  id
}

fn made_by(plan: Reply, number: Int) -> Reply {
  admin().get("/pieces/{plan.int_at("steps.{number - 1}.made_id")}")
}

// An approved plan to remake the mask from the master.
fn Family.plan(self, minutes: Int, steps: [StepView]) -> PlanView {
  PlanView { status: "approved", source: @master, target: 276.221, minutes, steps }
}

fn Family.as_planned(self) -> PlanView {
  @plan(1_080, [a_step(ultracal, 298.978), a_step(foam, 275.06)])
}

fn Family.with_epoxy(self) -> PlanView {
  @plan(1_860, [a_step(epoxy, 298.679, planned: ultracal), a_step(foam, 274.785)])
}

test "a step is recorded in a substitute, and the plan carries on to its own material" {
  with_server(() => {
    (family, ann) = (shop_with_epoxy(), hire("ann"))
    id = approved_plan(family, 1)
    set_in_stock(ultracal, false)
    first = do_step_in(ann, id, 1, epoxy)
    expect first.status() == 200 and view(first) == family.with_epoxy()
    expect admin().get("/plans/{id}").body == first.body

    new_mold = made_by(first, 1)
    expect new_mold.int_at("material_id") == epoxy and length_at(new_mold, "size_mm") == 298.679
    expect new_mold.int_at("uses_left") == 100 and new_mold.int_at("reservations") == 1
    expect admin().get("/pieces/{family.master}").int_at("reservations") == 0

    before = saved_lines()
    expect is_conflict(do_step_in(ann, id, 2, resin), "wrong_material")
    expect saved_lines() == before

    last = do_step_in(ann, id, 2, foam)
    expect last.status() == 200
      and view(last) == PlanView { ..family.with_epoxy(), status: "completed" }
    expect made_by(last, 1).int_at("uses_left") == 99

    new_mask = made_by(last, 2).int_at("id")
    expect admin().get("/pieces/{family.mask}").int_at("replaced_by_id") == new_mask
    expect length_at(mark(new_mask, "damaged"), "size_mm") == 274.785
    expect length_at(ask(new_mask, 1), "target_mm") == 276.221
  })
}

test "a plan takes substitutes at more than one step" {
  with_server(() => {
    (family, ann) = (shop_with_epoxy(), hire("ann"))
    id = approved_plan(family, 0.25)
    var steps: List<StepView> = [
      a_step(ultracal, 298.978),
      a_step(plaster, 299.426),
      a_step(ultracal, 299.666),
      a_step(foam, 275.693),
    ]

    expect view(ann.post("/plans/{id}/steps/1", `{"name":"Mold"}`)) == family.plan(1_890, steps)

    second = do_step_in(ann, id, 2, stone)
    steps[1] = a_step(stone, 299.576, planned: plaster)
    steps[2].size = 299.816
    steps[3].size = 275.831
    expect view(second) == family.plan(1_920, steps)
    expect made_by(second, 1).int_at("uses_left") == 11

    expect length_at(made_by(do_step_in(ann, id, 3, epoxy), 3), "size_mm") == 299.516
    steps[2] = a_step(epoxy, 299.516, planned: ultracal)
    steps[3].size = 275.555
    expect view(ann.post("/plans/{id}/steps/4", `{"name":"Mask"}`))
      == PlanView { ..family.plan(2_700, steps), status: "completed" }
  })
}

test "an unknown material or one of the wrong kind is refused, and a null is the step's own" {
  with_server(() => {
    (family, ann) = (shop_with_epoxy(), hire("ann"))
    id = approved_plan(family, 1)
    before = saved_lines()
    for material in [foam, 99, 0, -1] {
      refused = do_step_in(ann, id, 1, material)
      expect (refused.status(), refused.text_at("field")) == (400, "material_id")
    }

    expect is_conflict(do_step_in(ann, id, 2, resin), "out_of_order")
    expect saved_lines() == before
    expect admin().get("/pieces/{family.master}").int_at("reservations") == 1

    first = do_step_in(ann, id, 1, none)
    expect view(first) == family.as_planned()
    expect made_by(first, 1).int_at("material_id") == ultracal
    expect length_at(made_by(first, 1), "size_mm") == 298.978

    for material in [epoxy, 99] {
      refused = do_step_in(ann, id, 2, material)
      expect (refused.status(), refused.text_at("field")) == (400, "material_id")
    }
  })
}

test "a substitute needs an approved plan, but no stock" {
  with_server(() => {
    (family, ann) = (shop_with_epoxy(), hire("ann"))
    set_in_stock(epoxy, false)
    id = ask(family.mask, 1).int_at("id")
    expect is_conflict(do_step_in(ann, id, 1, epoxy), "wrong_status")
    _ = decide(id, "approve")

    // Nor does the later step's stock matter, or that the mask has been patched.
    set_in_stock(foam, false)
    _ = mark(family.mask, "intact")
    expect view(do_step_in(ann, id, 1, epoxy)) == family.with_epoxy()
  })
}

test "a plan whose substitute is lost is broken, and keeps what the substitute changed" {
  with_server(() => {
    id = decide(ask(readme_example().mask, 0.5).int_at("id"), "approve").int_at("id")
    revised = do_step_in(admin(), id, 1, stock("mold", 0.02, minutes: 1_500, uses: 100))
    expect length_at(revised, "size_mm") == 269.946 and revised.int_at("minutes") == 1_740

    new_mold = revised.int_at("steps.0.made_id")
    lost = admin().patch("/pieces/{new_mold}", `{"condition":"lost","uses_left":0}`)
    expect lost.json_at("broken_plan_ids") == "[1]"

    plan = admin().get("/plans/{id}")
    expect plan.text_at("status") == "broken" and plan.text_at("broken_reason") == "lost"
    expect not plan.contains("held_id")
    expect length_at(plan, "size_mm") == 269.946 and plan.int_at("minutes") == 1_740
    expect plan.int_at("steps.0.planned_material_id") == 1
    expect is_conflict(decide(id, "cancel"), "wrong_status")
  })
}

// ## The right size

test "a substitute that would take the plan outside its tolerance is refused" {
  with_server(() => {
    (family, ann) = (shop_with_epoxy(), hire("ann"))
    id = approved_plan(family, 1)
    before = (saved_lines(), admin().get("/plans/{id}").body)

    // The mask may be from 273.459 to 278.983 mm.
    misses: List<Percent> = [0.503, 99.999, -1.508, -100]
    for shrinkage in misses {
      expect is_conflict(do_step_in(ann, id, 1, stock("mold", shrinkage)), "wrong_size")
    }

    expect (saved_lines(), admin().get("/plans/{id}").body) == before
    fits: List<(Percent, Length)> = [(0.502, 273.46), (-1.507, 278.982)]
    (shrinkage, size) = each(fits)
    plan = view(do_step_in(ann, id, 1, stock("mold", shrinkage)))
    expect plan.target == 276.221 and plan.steps.last()?.size == size
  })
}

test "substitutes that would each fit can't add up to a miss" {
  with_server(() => {
    (family, ann) = (shop_with_epoxy(), hire("ann"))
    id = approved_plan(family, 0.25)
    silicone = stock("mold", -0.04)
    plan = view(do_step_in(ann, id, 1, silicone))
    expect plan.target == 276.221 and plan.steps.last()?.size == 275.581
    _ = do_step_in(ann, id, 2, plaster)
    expect is_conflict(do_step_in(ann, id, 3, silicone), "wrong_size")
  })
}

test "a remake's substitute is measured against the first size" {
  with_server(() => {
    (family, ann) = (shop_with_epoxy(), hire("ann"))
    id = approved_plan(family, 1)
    new_mold = made_by(do_step_in(ann, id, 1, epoxy), 1).int_at("id")
    new_mask = made_by(do_step_in(ann, id, 2, foam), 2).int_at("id")
    for piece in [new_mold, new_mask] { _ = mark(piece, "damaged") }

    // This gives 273.191 mm, which is within 1% of the new mask but not of the first.
    again = approved_plan(Family { ..copy family, mask: new_mask }, 1)
    expect is_conflict(do_step_in(ann, again, 1, stock("mold", 0.6)), "wrong_size")
  })
}

// ## Clashes

test "a substitute that the next step clashes with is refused until the clash is lifted" {
  with_server(() => {
    (family, ann) = (shop_with_epoxy(), hire("ann"))
    id = approved_plan(family, 1)
    met = try_to_clash(each(some(foam), none), from: epoxy, reason: "it sticks").int_at("id")
    before = saved_lines()
    refused = do_step_in(ann, id, 1, epoxy)
    expect is_conflict(refused, "clash") and refused.text_at("error").contains("it sticks")
    expect saved_lines() == before and view(admin().get("/plans/{id}")) == family.as_planned()

    _ = lift(met)
    expect view(do_step_in(ann, id, 1, epoxy)) == family.with_epoxy()
  })
}

test "a clash is reported before a wrong size, and the step's own material is no substitute" {
  with_server(() => {
    shop = readme_example()
    id = decide(ask(shop.mask, 0.5).int_at("id"), "approve").int_at("id")
    alginate = stock("mold", 3, minutes: 30, uses: 1)
    met = try_to_clash(shop.foam, from: alginate, reason: "It can't be baked").int_at("id")
    refused = do_step_in(admin(), id, 1, alginate)
    expect refused.status() == 409
    expect refused.body == `{"error":"a step meets clash 1: It can't be baked","code":"clash"}`

    _ = lift(met)
    expect is_conflict(do_step_in(admin(), id, 1, alginate), "wrong_size")

    plan = do_step_in(admin(), id, 1, shop.plaster)
    expect plan.status() == 200 and plan.int_at("steps.0.made_id") == 4
    expect not plan.contains("planned_material_id")
    expect length_at(plan, "size_mm") == 270.216 and plan.int_at("minutes") == 840
  })
}

test "a clash with the piece that a substitute was taken from doesn't refuse it" {
  with_server(() => {
    (family, ann) = (shop_with_epoxy(), hire("ann"))
    id = approved_plan(family, 1)
    _ = clash(epoxy, from: resin)
    expect view(do_step_in(ann, id, 1, epoxy)) == family.with_epoxy()
  })
}

test "a later clash goes by the material that was used, and not the one that was planned" {
  with_server(() => {
    (family, ann) = (shop_with_epoxy(), hire("ann"))
    id = approved_plan(family, 1)
    _ = do_step_in(ann, id, 1, epoxy)
    expect try_to_clash(foam, from: ultracal).json_at("broken_plan_ids") == "[]"
    expect try_to_clash(foam, from: epoxy).json_at("broken_plan_ids") == "[{id}]"
    expect view(admin().get("/plans/{id}")) == PlanView { ..family.with_epoxy(), status: "broken" }
  })
}

// ## At the same time

test "a clash and a substitute that arrive together never leave a clashing step to do" {
  with_server(() => {
    (family, ann) = (shop_with_epoxy(), hire("ann"))
    set_peer("sql", :slow(10ms))

    var endings = Set<Text>()
    for lead in -14..=14 {
      id = approved_plan(family, 1)
      replies = tasks.map_index(2, at => {
        wait(if at == 0 { 300ms } else { 300ms + 20ms * lead })
        if at == 0 { do_step_in(ann, id, 1, epoxy) } else { try_to_clash(foam, from: epoxy) }
      })

      plan = view(admin().get("/plans/{id}"))
      if replies[0].status() == 200 {
        expect plan == PlanView { ..family.with_epoxy(), status: "broken" }
        expect replies[1].json_at("broken_plan_ids") == "[{id}]"
        _ = mark(made_by(replies[0], 1).int_at("id"), "lost")
      } else {
        expect is_conflict(replies[0], "clash") and plan == family.as_planned()
        _ = decide(id, "cancel")
      }

      endings.add(plan.status)
      _ = lift(replies[1].int_at("id"))
    }

    expect endings.size == 2
  })
}

test "a step that two technicians record at once in different materials shows the winner's" {
  with_server(() => {
    (family, ann) = (shop_with_epoxy(), hire("ann"))
    id = approved_plan(family, 1)
    materials = each([epoxy, ultracal], [ultracal, epoxy])
    replies = tasks.map_index(2, at => do_step_in(ann, id, 1, materials[at]))
    won = replies.find_where(reply => reply.status() == 200) else panic("one is recorded")
    expect is_conflict(replies[1 - won], "out_of_order")
    expect view(admin().get("/plans/{id}"))
      == if materials[won] == epoxy { family.with_epoxy() } else { family.as_planned() }
    expect admin().get("/pieces?kind=mold").int_at("items.size") == 2
  })
}

test "whatever fails, a substitute is recorded whole or not at all" {
  set_time_limit(5m)
  with_server(() => {
    (family, ann) = (shop_with_epoxy(), hire("ann"))
    id = approved_plan(family, 1)
    _ = simulate(() => do_step_in(ann, id, 1, epoxy))

    expect scenarios.becomes_true(1m, () => do_step_in(ann, id, 1, epoxy).end is :status(200 | 409))
    expect view(admin().get("/plans/{id}")) == family.with_epoxy()
    expect admin().get("/pieces?kind=mold").int_at("items.size") == 2
  })
}
