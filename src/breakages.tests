// A broken plan shows who broke it, when and why.
import keys
import time
import server/scenarios { wait }
import ./studio {
  admin, ask, cast, decide, do_step, hire, lift, mark, set_uses, status_of, torn_mask, with_server,
}

with scenarios
with Keys, keys.KeyChecks = studio.test_keys()

// Why the plan broke and by whom, or "" if it has no such fields.
fn cause(id: Int) -> Text {
  plan = admin().get("/plans/{id}")
  if not plan.contains("broken_") { return "" }
  "{plan.text_at("broken_reason")} by {plan.int_at("broken_by")}"
}

test "a plan shows who marked its source lost and when, whatever happens to that afterward" {
  with_server(() => {
    (shop, ann) = (torn_mask(), hire("ann"))
    id = ask(shop.mask, 0.5).int_at("id")
    expect not decide(id, "approve").contains("broken_")

    wait(1h)
    _ = ann.patch("/pieces/{shop.sculpture}", `{"condition":"lost"}`)
    plan = admin().get("/plans/{id}")
    expect plan.text_at("status") == "broken" and cause(id) == "lost by 2"
    expect time.parse(plan.text_at("approved_at")) is some(approved_at)
      and time.parse(plan.text_at("broken_at")) is some(broken_at)
      and 1h <= broken_at - approved_at < 61m

    wait(1h)
    _ = ann.patch("/pieces/{shop.sculpture}", `{"condition":"intact"}`)
    _ = mark(shop.sculpture, "damaged")
    expect admin().get("/plans/{id}").body == plan.body
    listed = admin().get("/plans?status=broken")
    for field in ["broken_by", "broken_at", "broken_reason"] {
      expect listed.json_at("items.0.{field}") == plan.json_at(field)
    }
  })
}

test "wear is the reason only if the mold is still intact" {
  with_server(() => {
    (shop, ann, sue) = (torn_mask(), hire("ann"), hire("sue", "supervisor"))
    _ = set_uses(shop.mold, 6)
    masks = List.filled_by(3, _ => mark(cast(shop.mold, shop.foam), "damaged").int_at("id"))
    ids = masks.map(mask => decide(ask(mask, 0).int_at("id"), "approve").int_at("id"))

    _ = ann.patch(
      "/pieces/{shop.mold}",
      each(`{"uses_left":2}`, `{"condition":"intact","uses_left":2}`),
    )
    expect ids.map(id => cause(id)) == ["", "", "worn by 2"]
    _ = sue.patch("/pieces/{shop.mold}", `{"condition":"damaged","uses_left":0}`)
    expect ids.map(id => cause(id)) == ["damaged by 3", "damaged by 3", "worn by 2"]
  })
}

test "a plan shows who recorded the clash that broke it, even once that's lifted" {
  with_server(() => {
    (shop, sue) = (torn_mask(), hire("sue", "supervisor"))
    id = decide(ask(shop.mask, 0).int_at("id"), "approve").int_at("id")
    recorded = sue.post("/clashes", `{"parent_material_id":1,"material_id":2,"reason":"Sticks"}`)
    expect lift(recorded.int_at("id")).status() == 200
    expect status_of(id) == "broken" and cause(id) == "clash by 2"
  })
}

test "a plan that ends in any other way shows nothing about breaking" {
  with_server(() => {
    shop = torn_mask()
    ids = List.filled_by(3, _ => ask(shop.mask, 0).int_at("id"))
    for verb in ["approve", "cancel"] { _ = decide(ids[0], verb) }
    _ = decide(ids[1], "approve")
    for number in 1..=2 { _ = do_step(ids[1], number) }
    _ = mark(shop.sculpture, "lost")
    expect ids.map(id => status_of(id)) == ["canceled", "completed", "superseded"]
    expect not admin().get("/plans").contains("broken_")
  })
}
