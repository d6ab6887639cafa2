import json
import keys
import server/scenarios
import ./studio {
  admin, ask, cast, is_conflict, mark, mold, rework, sculpt, set_uses, stock, torn_mask,
  with_server,
}

with scenarios
with Keys, keys.KeyChecks = studio.test_keys()

test "a torn mask whose mold is worn out is remade from the sculpture" {
  with_server(() => {
    shop = torn_mask()
    plan = ask(shop.mask, 0)
    expect plan.status() == 201 and plan.text_at("status") == "proposed"
    expect plan.int_at("source_id") == shop.sculpture and plan.int_at("steps.size") == 2
    expect plan.int_at("steps.0.material.id") == shop.plaster
    expect plan.int_at("steps.1.material.id") == shop.foam
    expect plan.json_at("size_mm") == "270.000" and plan.int_at("minutes") == 840
    expect admin().get("/plans/{plan.int_at("id")}").body == plan.body
    expect admin().get("/plans?piece_id={shop.mask}&status=proposed").int_at("items.size") == 1
    expect admin().get("/plans?piece_id={shop.mold}").int_at("items.size") == 0
  })
}

test "a wider tolerance lets in a quicker material, while it's in stock" {
  with_server(() => {
    shop = torn_mask()
    alginate = stock("mold", 3, minutes: 30)
    expect ask(shop.mask, 2.999).int_at("minutes") == 840
    expect ask(shop.mask, 3).int_at("minutes") == 270

    _ = admin().patch("/materials/{alginate}", `{"in_stock":false}`)
    expect ask(shop.mask, 3).int_at("minutes") == 840
    _ = admin().patch("/materials/{shop.foam}", `{"in_stock":false}`)
    expect is_conflict(ask(shop.mask, 3), "out_of_stock")
  })
}

test "neither design stands in for the other after an alteration" {
  with_server(() => {
    shop = torn_mask()
    long_ears = rework(shop.sculpture).int_at("id")
    new_mold = mold(long_ears, shop.plaster)
    expect is_conflict(ask(shop.mask, 100), "no_plan")

    _ = set_uses(shop.mold, 1)
    expect ask(shop.mask, 0).int_at("source_id") == shop.mold

    new_mask = cast(new_mold, shop.foam)
    for id in [long_ears, new_mold, new_mask] { _ = mark(id, "damaged") }
    expect is_conflict(ask(new_mask, 100), "no_plan")
  })
}

test "a worn-out mold or a lost sculpture can be remade, and an intact piece can't" {
  with_server(() => {
    shop = torn_mask()
    expect ask(shop.mold, 0).int_at("steps.size") == 1
    expect is_conflict(ask(shop.sculpture, 0), "not_damaged")

    _ = mold(shop.sculpture, shop.plaster)
    _ = mark(shop.sculpture, "lost")
    expect ask(shop.sculpture, 0).status() == 400

    path = "/pieces/{shop.sculpture}/plans"
    body = json.object().int("tolerance_percent", 0).int("size_mm", 270)
    expect admin().post(path, (copy body).int("material_id", shop.plaster).finish()).status() == 400
    expect admin().post(path, body.int("material_id", shop.foam).finish()).int_at("minutes") == 240
  })
}

test "a search that's too large says so, and saves nothing" {
  with_server(() => {
    shop = torn_mask()
    _ = stock("cast", -0.001)  // This would take thousands of copies to gain 4%.
    body = `{"tolerance_percent":0.1,"size_mm":280}`
    reply = admin().post("/pieces/{shop.mask}/plans", body)
    expect reply.status() == 422 and reply.text_at("code") == "search_too_large"
    expect admin().get("/plans").int_at("items.size") == 0
  })
}

test "a request that's repeated with its key proposes one plan" {
  with_server(() => {
    (path, ann) = ("/pieces/{torn_mask().mask}/plans", admin().with_header("idempotency-key", "k"))
    first = ann.post(path, `{"tolerance_percent":1}`)
    expect first.status() == 201 and ann.post(path, `{"tolerance_percent":1}`).body == first.body
    expect admin().get("/plans").int_at("items.size") == 1
  })
}
