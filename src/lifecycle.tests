// A plan from its approval to its end, and what it reserves on the way.
import keys
import tasks
import server/scenarios { wait }
import ./studio {
  Shop, admin, ask, cast, decide, do_step, hire, is_conflict, mark, rework, set_in_stock, set_uses,
  status_of, stock, torn_mask, try_to_take, with_server,
}

with scenarios
with Keys, keys.KeyChecks = studio.test_keys()

// Tears this many more masks, leaves their mold with `uses`, and returns a plan for each.
fn rival_plans(shop: Shop, count: Size, uses: Int) -> List<Int> {
  _ = set_uses(shop.mold, count + uses)
  masks = List.filled_by(count, _ => cast(shop.mold, shop.foam))
  masks.map(mask => {
    _ = mark(mask, "damaged")
    ask(mask, 0).int_at("id")
  })
}

test "only a supervisor approves or cancels a plan, and each only once" {
  with_server(() => {
    id = ask(torn_mask().mask, 0).int_at("id")
    (ann, sue) = (hire("ann"), hire("sue", "supervisor"))
    expect ann.post("/plans/{id}/approve", "").status() == 403
    expect sue.post("/plans/{id}/approve", "").int_at("approved_by") == 3
    expect is_conflict(decide(id, "approve"), "wrong_status")

    expect ann.post("/plans/{id}/cancel", "").status() == 403
    expect sue.post("/plans/{id}/cancel", "").text_at("status") == "canceled"
    expect is_conflict(decide(id, "approve"), "wrong_status")
    expect is_conflict(decide(id, "cancel"), "wrong_status")
  })
}

test "a reserved sculpture is kept for its plan until that's canceled" {
  with_server(() => {
    shop = torn_mask()
    (id, twin) = (ask(shop.mask, 0).int_at("id"), ask(shop.mask, 0).int_at("id"))
    other = ask(shop.mold, 0).int_at("id")
    expect decide(id, "approve").int_at("held_id") == shop.sculpture
    expect admin().get("/pieces/{shop.sculpture}").int_at("reservations") == 1

    expect is_conflict(decide(twin, "approve"), "already_planned")
    expect is_conflict(decide(other, "approve"), "reserved")
    expect is_conflict(try_to_take(shop.sculpture, "molds", shop.plaster), "reserved")
    expect is_conflict(rework(shop.sculpture), "reserved")
    expect is_conflict(ask(shop.mold, 0), "no_plan")

    _ = decide(id, "cancel")
    expect decide(other, "approve").status() == 200
  })
}

test "a plan that has gone stale isn't approved" {
  with_server(() => {
    shop = torn_mask()
    id = ask(shop.mask, 0).int_at("id")
    _ = mark(shop.mask, "intact")
    expect is_conflict(decide(id, "approve"), "not_damaged")
    _ = mark(shop.mask, "damaged")

    set_in_stock(shop.plaster, false)
    expect is_conflict(decide(id, "approve"), "out_of_stock")
    set_in_stock(shop.plaster, true)

    _ = rework(shop.sculpture)
    expect is_conflict(decide(id, "approve"), "not_intact")
  })
}

test "when four approvals and two casts race for three uses, three succeed" {
  with_server(() => {
    shop = torn_mask()
    ids = rival_plans(shop, 4, uses: 3)
    replies = tasks.map_index(6, i => {
      if i % 3 == 1 {
        try_to_take(shop.mold, "casts", shop.foam)
      } else {
        decide(ids[i * 2 / 3], "approve")
      }
    })

    expect replies.count(reply => reply.status() < 300) == 3
    expect replies.count(reply => reply.status() == 409) == 3

    after = admin().get("/pieces/{shop.mold}")
    expect after.int_at("reservations") == after.int_at("uses_left")
  })
}

test "when a mold has fewer uses than was thought, the latest approvals lose theirs" {
  with_server(() => {
    shop = torn_mask()
    ids = rival_plans(shop, 3, uses: 5)
    for at in [1, 2, 0] {
      expect decide(ids[at], "approve").status() == 200
      wait(1s)
    }

    expect set_uses(shop.mold, 3).json_at("broken_plan_ids") == "[]"
    expect set_uses(shop.mold, 1).json_at("broken_plan_ids") == "[{ids[0]},{ids[2]}]"
    expect ids.map(id => status_of(id)) == ["broken", "approved", "broken"]

    cracked = mark(shop.mold, "damaged")
    expect cracked.json_at("broken_plan_ids") == "[{ids[1]}]"
      and cracked.int_at("reservations") == 0
    _ = mark(shop.mold, "intact")
    expect is_conflict(decide(ids[1], "approve"), "wrong_status")
  })
}

test "a plan's steps are done in order, and its reservation moves on with each" {
  with_server(() => {
    shop = torn_mask()
    id = ask(shop.mask, 0).int_at("id")
    expect is_conflict(do_step(id, 1), "wrong_status")
    _ = decide(id, "approve")
    expect is_conflict(do_step(id, 2), "out_of_order")

    new_mold = do_step(id, 1).int_at("steps.0.made_id")
    expect is_conflict(do_step(id, 1), "out_of_order")
    expect admin().get("/pieces/{shop.sculpture}").int_at("reservations") == 0

    // Of the new mold's three uses, one is the plan's.
    for _ in 0..2 { _ = cast(new_mold, shop.foam) }
    expect is_conflict(try_to_take(new_mold, "casts", shop.foam), "reserved")

    done = do_step(id, 2)
    mask = admin().get("/pieces/{done.int_at("steps.1.made_id")}")
    expect done.text_at("status") == "completed"
    expect mask.json_at("size_mm") == "270.000" and mask.int_at("design_id") == shop.sculpture
    expect admin().get("/pieces/{new_mold}").int_at("uses_left") == 0
    expect is_conflict(do_step(id, 2), "wrong_status")
    expect is_conflict(decide(id, "cancel"), "wrong_status")
  })
}

test "with only a spare mask left, a plan goes through an expanding copy" {
  with_server(() => {
    shop = torn_mask()
    _ = set_uses(shop.mold, 1)
    spare = cast(shop.mold, shop.foam)
    _ = mark(shop.sculpture, "lost")
    expect is_conflict(ask(shop.mask, 1), "no_plan")

    _ = stock("cast", -11, minutes: 2_000)
    plan = ask(shop.mask, 1)
    id = plan.int_at("id")
    expect plan.int_at("source_id") == spare and plan.json_at("size_mm") == "269.730"

    _ = decide(id, "approve")
    for number in 1..=4 {
      made_id = do_step(id, number).int_at("steps.{number - 1}.made_id")
      made = admin().get("/pieces/{made_id}")
      expect made.json_at("size_mm") == plan.json_at("steps.{number - 1}.size_mm")
    }

    expect status_of(id) == "completed"
  })
}

test "a step that two technicians record at once makes one piece" {
  with_server(() => {
    shop = torn_mask()
    id = rival_plans(shop, 1, uses: 2)[0]
    _ = decide(id, "approve")
    statuses = tasks.map_index(2, _ => do_step(id, 1).status())
    expect statuses.has(200) and statuses.has(409)
    expect admin().get("/pieces/{shop.mold}").int_at("uses_left") == 1
  })
}

test "a botched step breaks the plan, and another can take its place" {
  with_server(() => {
    shop = torn_mask()
    id = ask(shop.mask, 0).int_at("id")
    _ = decide(id, "approve")
    _ = mark(do_step(id, 1).int_at("held_id"), "damaged")
    expect status_of(id) == "broken" and is_conflict(do_step(id, 2), "wrong_status")
    expect decide(ask(shop.mask, 0).int_at("id"), "approve").status() == 200
  })
}
