// Helpers for scenes, which run the real server beside an empty database.
import json
import keys { FakeKeys }
import server/db { Schema }
import server/scenarios { Reply, TestClient, as_user }
import server/test_db
import ./database
import ./main
import ./workshop/sizes { Length, Percent }

const admin_token: Str = "the admin's token for tests"

// The test database accepts any client, so its password is empty.
pub fn test_keys() -> FakeKeys {
  FakeKeys.with_keys([("DATABASE_URL", "".bytes), ("ADMIN_TOKEN", admin_token.bytes)])
}

pub fn with_server(scene: fn()) { test_db.run(main.main, database.Migrations.steps, scene) }

fn with_token(name: Str, token: Str) -> TestClient {
  as_user(name).with_header("authorization", "Bearer {token}")
}

pub fn admin() -> TestClient { with_token("admin", admin_token) }

pub fn hire(name: Str, role: Str = "technician") -> TestClient {
  body = json.object().text("name", name).text("role", role).finish()
  new_token_for(name, admin().post("/accounts", body).int_at("id"))
}

pub fn new_token_for(name: Str, account: Int) -> TestClient {
  with_token(name, admin().post("/accounts/{account}/token", "").text_at("token"))
}

pub fn is_conflict(reply: Reply, code: Str) -> Bool {
  reply.status() == 409 and reply.text_at("code") == code
}

// ## Setting up a workshop
// Each of these returns the id of what it adds.

pub fn stock(makes: Str, shrinkage: Percent, minutes: Int = 60, uses: Int = 10) -> Int {
  var body = json.object()
    .text("name", "{shrinkage}% in {minutes} minutes, {uses} uses")
    .text("makes", makes)
    .put("shrinkage_percent", shrinkage)
    .int("minutes", minutes)
  if makes == "mold" { body = body.int("uses", uses) }
  admin().post("/materials", body.finish()).int_at("id")
}

pub fn sculpt(size: Length) -> Int {
  body = json.object().text("name", "Goblin").put("size_mm", size).finish()
  admin().post("/sculptures", body).int_at("id")
}

pub fn mold(parent: Int, material_id: Int) -> Int {
  try_to_take(parent, "molds", material_id).int_at("id")
}

pub fn cast(parent: Int, material_id: Int) -> Int {
  try_to_take(parent, "casts", material_id).int_at("id")
}

pub fn clash(material_id: Int?, from: Int) -> Int { try_to_clash(material_id, from).int_at("id") }

// ## Requests

pub fn set_in_stock(id: Int, in_stock: Bool) {
  body = json.object().put("in_stock", in_stock).finish()
  expect admin().patch("/materials/{id}", body).status() == 200
}

pub fn try_to_clash(material_id: Int?, from: Int, reason: Str = "it doesn't set") -> Reply {
  var body = json.object().int("parent_material_id", from).text("reason", reason)
  if material_id is some(id) { body = body.int("material_id", id) }
  admin().post("/clashes", body.finish())
}

pub fn lift(id: Int) -> Reply { admin().post("/clashes/{id}/lift", "") }

pub fn try_to_take(parent: Int, products: Str, material_id: Int) -> Reply {
  body = json.object().text("name", "Goblin").int("material_id", material_id).finish()
  admin().post("/pieces/{parent}/{products}", body)
}

pub fn mark(id: Int, condition: Str) -> Reply {
  admin().patch("/pieces/{id}", json.object().text("condition", condition).finish())
}

pub fn set_uses(id: Int, uses: Int) -> Reply {
  admin().patch("/pieces/{id}", json.object().int("uses_left", uses).finish())
}

pub fn rework(id: Int) -> Reply {
  admin().post("/pieces/{id}/alterations", `{"name":"Goblin, with longer ears"}`)
}

pub fn ask(id: Int, tolerance: Percent) -> Reply {
  admin().post("/pieces/{id}/plans", json.object().put("tolerance_percent", tolerance).finish())
}

pub fn decide(plan_id: Int, verb: Str) -> Reply { admin().post("/plans/{plan_id}/{verb}", "") }

pub fn do_step(plan_id: Int, number: Int) -> Reply {
  admin().post("/plans/{plan_id}/steps/{number}", `{"name":"Goblin, remade"}`)
}

// With no material, this sends a null.
pub fn do_step_in(client: TestClient, plan_id: Int, number: Int, material_id: Int?) -> Reply {
  body = json.object().text("name", "Goblin, remade").put("material_id", material_id).finish()
  client.post("/plans/{plan_id}/steps/{number}", body)
}

// Approves the proposal and does its steps. Returns the pieces that they made.
pub fn carry_out(proposal: Reply) -> List<Int> {
  id = proposal.int_at("id")
  expect decide(id, "approve").status() == 200
  List.filled_by(
    proposal.int_at("steps.size"),
    at => do_step(id, at + 1).int_at("steps.{at}.made_id"),
  )
}

pub fn status_of(plan_id: Int) -> Text { admin().get("/plans/{plan_id}").text_at("status") }

// ## Reading a reply

pub fn length_at(reply: Reply, path: Str) -> Length { json.decode<Length>(reply.json_at(path)) }

pub data StepView { material: Int, size: Length, planned: Int? }

pub data PlanView {
  status: Text = "proposed",
  source: Int,
  target: Length,
  minutes: Int,
  steps: List<StepView>,
}

pub fn a_step(material: Int, size: Length, planned: Int? = none) -> StepView {
  StepView { material, size, planned }
}

// A view has no size of its own, since this checks that the plan's is its last step's.
pub fn view(plan: Reply) -> PlanView {
  body = json.parse(plan.body)
  steps = List.filled_by(plan.int_at("steps.size"), at => StepView {
    material: plan.int_at("steps.{at}.material.id"),
    size: length_at(plan, "steps.{at}.size_mm"),
    planned: body.at("steps").item(at).at("planned_material_id").opt_int(),
  })

  expect length_at(plan, "size_mm") == steps.last()?.size
  expect not plan.contains("null")
  PlanView {
    status: plan.text_at("status"),
    source: plan.int_at("source_id"),
    target: length_at(plan, "target_mm"),
    minutes: plan.int_at("minutes"),
    steps,
  }
}

// ## The story in SPEC.md

pub data Shop { plaster: Int, foam: Int, sculpture: Int, mold: Int, mask: Int }

// A 270 mm foam mask has torn, and its mold is worn out. The 300 mm sculpture survives.
pub fn torn_mask() -> Shop {
  (plaster, foam) = (stock("mold", 0, minutes: 600, uses: 3), stock("cast", 10, minutes: 240))
  sculpture = sculpt(300)
  old_mold = mold(sculpture, plaster)
  mask = cast(old_mold, foam)
  _ = set_uses(old_mold, 0)
  _ = mark(mask, "damaged")
  Shop { plaster, foam, sculpture, mold: old_mold, mask }
}

// The same story with README.md's materials. The plaster expands, so the mask is 270.216 mm, and a
// mold gives just one cast.
pub fn readme_example() -> Shop {
  (plaster, foam) = (stock("mold", -0.08, minutes: 600, uses: 1), stock("cast", 10, minutes: 240))
  sculpture = sculpt(300)
  old_mold = mold(sculpture, plaster)
  mask = cast(old_mold, foam)
  _ = mark(mask, "damaged")
  Shop { plaster, foam, sculpture, mold: old_mold, mask }
}

// ## A mask that has to be remade from a master

pub data Family { mold: Int, master: Int, mask: Int, spares: List<Int> }

// A foam mask has torn. Its 300 mm sculpture is lost and its mold is worn out, but a resin master
// survives, and so do any foam spares.
pub fn mask_and_master(ultracal: Int, resin: Int, foam: Int, spare_count: Size) -> Family {
  sculpture = sculpt(300)
  old_mold = mold(sculpture, ultracal)
  (master, mask) = (cast(old_mold, resin), cast(old_mold, foam))
  spares = List.filled_by(spare_count, _ => cast(old_mold, foam))
  _ = mark(sculpture, "lost")
  _ = set_uses(old_mold, 0)
  _ = mark(mask, "damaged")
  Family { mold: old_mold, master, mask, spares }
}
