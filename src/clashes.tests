import keys
import tasks
import server/scenarios { Reply, anonymous, set_peer, wait }
import ./studio {
  Family, PlanView, StepView, a_step, admin, ask, carry_out, cast, clash, decide, do_step, hire,
  is_conflict, lift, mark, mask_and_master, mold, rework, set_in_stock, set_uses, status_of, stock,
  try_to_clash, try_to_take, view, with_server,
}

with scenarios
with Keys, keys.KeyChecks = studio.test_keys()

// Each material's id, in the order that `shop_with_alginate` adds them.
const ultracal = 1
const alginate = 2
const foam = 3
const resin = 4
const plaster = 5

// Alginate is the quickest for a mold. The mask has a master and one spare.
fn shop_with_alginate() -> Family {
  expect stock("mold", -0.08, minutes: 720, uses: 12) == ultracal
  expect stock("mold", 1, minutes: 30, uses: 1) == alginate
  expect stock("cast", 8, minutes: 360) == foam
  expect stock("cast", 0.5, minutes: 45) == resin
  expect stock("cast", -0.15, minutes: 90) == plaster
  mask_and_master(ultracal, resin, foam, spare_count: 1)
}

// ## Recording and lifting

test "only a supervisor records or lifts a clash, and everyone can list them" {
  with_server(() => {
    _ = shop_with_alginate()
    (ann, sue) = (hire("ann"), hire("sue", "supervisor"))
    body = `{"parent_material_id":2,"material_id":3,"reason":"can't be baked"}`
    expect ann.post("/clashes", body).status() == 403

    added = sue.post("/clashes", body)
    expect added.status() == 201
    expect added.body
      == `{"id":1,"parent_material_id":2,"material_id":3,"reason":"can't be baked","in_force":true,"broken_plan_ids":[]}`
    expect is_conflict(sue.post("/clashes", body), "already_recorded")

    expect ann.post("/clashes/1/lift", "").status() == 403
    lifted = sue.post("/clashes/1/lift", "")
    expect lifted.status() == 200 and lifted.json_at("in_force") == "false"
    expect is_conflict(lift(1), "wrong_status")
    expect lift(99).status() == 404

    again = sue.post("/clashes", body)
    expect again.status() == 201 and again.int_at("id") != 1

    listed = ann.get("/clashes")
    expect listed.int_at("items.size") == 2 and listed.json_at("items.0") == lifted.body
    expect listed.json_at("items.1.in_force") == "true"
    expect anonymous().get("/clashes").status() == 401
  })
}

test "a clash that makes no sense is refused, and the reply names the field" {
  with_server(() => {
    _ = shop_with_alginate()
    for (reply, field) in [
      (try_to_clash(alginate, from: ultracal), "material_id"),
      (try_to_clash(foam, from: resin), "material_id"),
      (try_to_clash(foam, from: foam), "material_id"),
      (try_to_clash(99, from: alginate), "material_id"),
      (try_to_clash(foam, from: 99), "parent_material_id"),
      (try_to_clash(none, from: 99), "parent_material_id"),
      (try_to_clash(foam, from: alginate, reason: "  "), "reason"),
      (try_to_clash(foam, from: alginate, reason: "é".repeat(201)), "reason"),
    ] {
      expect (reply.status(), reply.text_at("field")) == (400, field)
    }

    expect admin().get("/clashes").int_at("items.size") == 0
  })
}

test "a clash with every material stands beside particular ones, whatever is in stock" {
  with_server(() => {
    _ = shop_with_alginate()
    for id in [foam, alginate] { set_in_stock(id, false) }
    particular = clash(alginate, from: foam)
    blanket = try_to_clash(none, from: foam)
    expect blanket.status() == 201 and not blanket.contains(`"material_id"`)
    expect is_conflict(try_to_clash(none, from: foam), "already_recorded")
    for (material, parent) in [(ultracal, foam), (foam, alginate)] {
      expect try_to_clash(material, from: parent).status() == 201
    }

    _ = lift(particular)
    expect admin().get("/clashes").body.count(`"in_force":true`) == 3
  })
}

test "a clash that two supervisors record or lift at once is recorded or lifted once" {
  with_server(() => {
    _ = shop_with_alginate()
    material = each(some(foam), none)
    replies = tasks.map_index(2, _ => try_to_clash(material, from: alginate))
    expect replies.map(reply => reply.status()).sorted() == [201, 409]

    id = admin().get("/clashes").int_at("items.0.id")
    expect tasks.map_index(2, _ => lift(id).status()).sorted() == [200, 409]
  })
}

test "clashes are listed a hundred at a time" {
  with_server(() => {
    _ = shop_with_alginate()
    for _ in 0..101 { _ = lift(clash(foam, from: alginate)) }
    first = admin().get("/clashes")
    expect first.int_at("items.size") == 100
    expect admin().get("/clashes?after={first.text_at("next")}").int_at("items.size") == 1
  })
}

// ## Searching

// A plan for the mask, which was 276.221 mm.
fn remake(source: Int, minutes: Int, steps: [StepView]) -> PlanView {
  PlanView { source, target: 276.221, minutes, steps }
}

fn by_alginate(master: Int) -> PlanView {
  remake(master, 390, [a_step(alginate, 295.752), a_step(foam, 272.092)])
}

fn by_ultracal(master: Int) -> PlanView {
  remake(master, 1_080, [a_step(ultracal, 298.978), a_step(foam, 275.06)])
}

test "once foam can't be cast in alginate, a slower plan is offered and the first is refused" {
  with_server(() => {
    family = shop_with_alginate()
    first = ask(family.mask, 2)
    expect view(first) == by_alginate(family.master)

    recorded = try_to_clash(foam, from: alginate, reason: "can't be baked")
    expect recorded.json_at("broken_plan_ids") == "[]"
    expect view(ask(family.mask, 2)) == by_ultracal(family.master)

    id = first.int_at("id")
    refused = decide(id, "approve")
    expect is_conflict(refused, "clash") and refused.text_at("error").contains("can't be baked")
    expect status_of(id) == "proposed"
    expect admin().get("/pieces/{family.master}").int_at("reservations") == 0

    _ = lift(recorded.int_at("id"))
    expect decide(id, "approve").status() == 200
  })
}

test "a clash goes one way, and one with every material covers those that are added later" {
  with_server(() => {
    family = shop_with_alginate()
    _ = clash(alginate, from: foam)
    expect view(ask(family.mask, 2)) == by_alginate(family.master)

    _ = mark(family.master, "lost")
    expect view(ask(family.mask, 10))
      == remake(family.spares[0], 1_080, [a_step(ultracal, 276.442), a_step(foam, 254.327)])

    _ = clash(ultracal, from: foam)
    expect is_conflict(ask(family.mask, 10), "no_plan")
    expect is_conflict(ask(family.mask, 0.5), "no_plan")

    blanket = clash(none, from: foam)
    silicone = stock("mold", 0.1, minutes: 960, uses: 40)
    expect is_conflict(ask(family.mask, 10), "no_plan")

    _ = lift(blanket)
    expect view(ask(family.mask, 10))
      == remake(family.spares[0], 1_320, [a_step(silicone, 275.945), a_step(foam, 253.869)])
  })
}

test "a material clashes when it's out of stock, but never stops a piece being recorded by hand" {
  with_server(() => {
    family = shop_with_alginate()
    set_in_stock(resin, false)
    _ = clash(alginate, from: resin)
    expect view(ask(family.mask, 2)) == by_ultracal(family.master)

    by_hand = try_to_take(family.master, "molds", alginate)
    expect by_hand.status() == 201 and by_hand.json_at("size_mm") == "295.752"
    expect view(ask(family.mask, 2)) == remake(by_hand.int_at("id"), 360, [a_step(foam, 272.092)])

    _ = clash(foam, from: alginate)
    expect view(ask(family.mask, 2)) == by_ultracal(family.master)
    expect try_to_take(by_hand.int_at("id"), "casts", foam).status() == 201
  })
}

test "if the nearest master clashes, the same steps start from another" {
  with_server(() => {
    family = shop_with_alginate()
    _ = set_uses(family.mold, 1)
    nearer = cast(family.mold, plaster)
    expect view(ask(family.mask, 2))
      == remake(nearer, 390, [a_step(alginate, 297.683), a_step(foam, 273.868)])

    _ = clash(alginate, from: plaster)
    expect view(ask(family.mask, 2)) == by_alginate(family.master)
  })
}

test "nothing clashes with a sculpture that was reworked from a cast" {
  with_server(() => {
    sculpture = rework(shop_with_alginate().master).int_at("id")
    first_mold = mold(sculpture, alginate)
    _ = cast(first_mold, foam)
    id = ask(first_mold, 0).int_at("id")
    _ = decide(id, "approve")
    expect plans_broken_by(none, from: resin) == "[]"

    _ = decide(id, "cancel")
    again = ask(first_mold, 0)
    expect again.int_at("source_id") == sculpture and carry_out(again).size == 1
  })
}

// ## Plans that already exist

test "a plan goes the long way round, and only a clash with a step that's left breaks it" {
  with_server(() => {
    family = shop_with_alginate()
    _ = clash(foam, from: alginate)
    _ = clash(ultracal, from: resin)
    plan = ask(family.mask, 2)
    steps: List<StepView> = [
      a_step(alginate, 295.752),
      a_step(plaster, 296.196),
      a_step(ultracal, 296.433),
      a_step(foam, 272.718),
    ]
    expect view(plan) == remake(family.master, 1_200, steps)

    id = plan.int_at("id")
    _ = decide(id, "approve")
    new_mold = do_step(id, 1).int_at("steps.0.made_id")
    expect plans_broken_by(alginate, from: resin) == "[]" and status_of(id) == "approved"

    recorded = try_to_clash(foam, from: ultracal)
    expect recorded.json_at("broken_plan_ids") == "[{id}]" and status_of(id) == "broken"
    left = admin().get("/pieces/{new_mold}")
    expect left.text_at("condition") == "intact"
    expect left.int_at("uses_left") == 1 and left.int_at("reservations") == 0

    _ = lift(recorded.int_at("id"))
    expect status_of(id) == "broken" and is_conflict(do_step(id, 2), "wrong_status")
    expect view(ask(family.mask, 2)) == remake(new_mold, 1_170, steps[1..])
  })
}

test "a proposal with a step that now clashes isn't approved until nothing clashes" {
  with_server(() => {
    family = shop_with_alginate()
    id = ask(family.mask, 2).int_at("id")
    with_source = try_to_clash(none, from: resin, reason: "too brittle").int_at("id")
    between_steps = try_to_clash(foam, from: alginate, reason: "can't be baked").int_at("id")
    set_in_stock(resin, false)

    for (met, reason) in [(with_source, "too brittle"), (between_steps, "can't be baked")] {
      refused = decide(id, "approve")
      expect is_conflict(refused, "clash") and refused.text_at("error").contains(reason)
      expect status_of(id) == "proposed"
      expect admin().get("/pieces/{family.master}").int_at("reservations") == 0
      _ = lift(met)
    }

    expect decide(id, "approve").status() == 200
  })
}

test "a refusal has the clash's reason just as it was written" {
  with_server(() => {
    id = ask(shop_with_alginate().mask, 2).int_at("id")
    for reason in [`"wet" \ {reason} <b>`, "two\nlines", "👺".repeat(200)] {
      met = try_to_clash(foam, from: alginate, reason).int_at("id")
      keyed = admin().with_header("idempotency-key", "approval {met}")
      for client in [admin(), keyed, keyed] {
        expect client.post("/plans/{id}/approve", "").text_at("error")
          == "a step meets clash {met}: {reason}"
      }

      _ = lift(met)
    }
  })
}

fn plans_broken_by(material: Int?, from: Int) -> Text {
  try_to_clash(material, from).json_at("broken_plan_ids")
}

test "a clash breaks the approved plans with such a step still to do, and no others" {
  with_server(() => {
    family = shop_with_alginate()
    _ = set_uses(family.mold, 8)
    masks = List.filled_by(4, _ => cast(family.mold, foam))
    for _ in 0..4 { _ = cast(family.mold, resin) }
    _ = mark(family.spares[0], "lost")
    for mask in masks { _ = mark(mask, "damaged") }

    // Each is Alginate and Foam, from a resin master of its own.
    ids = masks.map(mask => {
      id = ask(mask, 2).int_at("id")
      expect decide(id, "approve").status() == 200
      id
    })

    waiting = ask(family.mask, 2).int_at("id")
    for (plan, number) in [(ids[1], 1), (ids[2], 1), (ids[2], 2)] { _ = do_step(plan, number) }
    expect plans_broken_by(alginate, from: foam) == "[]"
    expect plans_broken_by(ultracal, from: resin) == "[]"
    expect plans_broken_by(none, from: foam) == "[]"

    expect plans_broken_by(each(some(alginate), none), from: resin) == "[{ids[0]},{ids[3]}]"
    expect ids.map(id => status_of(id)) == ["broken", "approved", "completed", "broken"]
    expect plans_broken_by(none, from: alginate) == "[{ids[1]}]"
    expect status_of(ids[2]) == "completed" and status_of(waiting) == "proposed"
    expect not admin().get("/pieces").contains(`"reservations":1`)
  })
}

test "a clash and an approval that arrive together never leave the plan approved" {
  with_server(() => {
    family = shop_with_alginate()
    set_peer("sql", :slow(10ms))

    var endings = Set<Text>()
    for lead in -12..=12 {
      id = ask(family.mask, 2).int_at("id")
      replies = tasks.map_index(2, at => {
        wait(if at == 0 { 300ms } else { 300ms + 20ms * lead })
        if at == 0 { decide(id, "approve") } else { try_to_clash(foam, from: alginate) }
      })

      broken_ids = replies[1].json_at("broken_plan_ids")
      if replies[0].status() == 200 {
        expect status_of(id) == "broken" and broken_ids == "[{id}]"
      } else {
        expect is_conflict(replies[0], "clash")
        expect status_of(id) == "proposed" and broken_ids == "[]"
      }

      endings.add(status_of(id))
      _ = lift(replies[1].int_at("id"))
    }

    expect endings.size == 2
  })
}
