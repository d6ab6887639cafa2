import json
import keys
import server/scenarios
import ./workshop/sizes { Length, Percent }
import ./studio {
  PlanView, a_step, admin, ask, cast, clash, is_conflict, length_at, mark, mold, readme_example,
  rework, sculpt, set_in_stock, set_uses, stock, torn_mask, view, with_server,
}

with scenarios
with Keys, keys.KeyChecks = studio.test_keys()

test "a torn mask whose mold is worn out is remade from the sculpture" {
  with_server(() => {
    shop = torn_mask()
    plan = ask(shop.mask, 0)
    expect plan.status() == 201 and plan.text_at("status") == "proposed"
    expect plan.int_at("source_id") == shop.sculpture and plan.int_at("steps.size") == 2
    expect plan.int_at("steps.0.material.id") == shop.plaster
    expect plan.int_at("steps.1.material.id") == shop.foam
    expect plan.json_at("size_mm") == "270.000" and plan.int_at("minutes") == 840
    expect admin().get("/plans/{plan.int_at("id")}").body == plan.body
    expect admin().get("/plans?piece_id={shop.mask}&status=proposed").int_at("items.size") == 1
    expect admin().get("/plans?piece_id={shop.mold}").int_at("items.size") == 0
  })
}

test "a wider tolerance lets in a quicker material, while it's in stock" {
  with_server(() => {
    shop = torn_mask()
    alginate = stock("mold", 3, minutes: 30)
    expect ask(shop.mask, 2.999).int_at("minutes") == 840
    expect ask(shop.mask, 3).int_at("minutes") == 270

    set_in_stock(alginate, false)
    expect ask(shop.mask, 3).int_at("minutes") == 840
    set_in_stock(shop.foam, false)
    expect is_conflict(ask(shop.mask, 3), "out_of_stock")
  })
}

test "neither design stands in for the other after an alteration" {
  with_server(() => {
    shop = torn_mask()
    long_ears = rework(shop.sculpture).int_at("id")
    new_mold = mold(long_ears, shop.plaster)
    expect is_conflict(ask(shop.mask, 100), "no_plan")

    _ = set_uses(shop.mold, 1)
    expect ask(shop.mask, 0).int_at("source_id") == shop.mold

    new_mask = cast(new_mold, shop.foam)
    for id in [long_ears, new_mold, new_mask] { _ = mark(id, "damaged") }
    expect is_conflict(ask(new_mask, 100), "no_plan")
  })
}

test "a worn-out mold or a lost sculpture can be remade, and an intact piece can't" {
  with_server(() => {
    shop = torn_mask()
    expect ask(shop.mold, 0).int_at("steps.size") == 1
    expect is_conflict(ask(shop.sculpture, 0), "not_damaged")

    _ = mold(shop.sculpture, shop.plaster)
    _ = mark(shop.sculpture, "lost")
    expect ask(shop.sculpture, 0).status() == 400

    path = "/pieces/{shop.sculpture}/plans"
    body = json.object().int("tolerance_percent", 0).int("size_mm", 270)
    expect admin().post(path, (copy body).int("material_id", shop.plaster).finish()).status() == 400
    expect admin().post(path, body.int("material_id", shop.foam).finish()).int_at("minutes") == 240
  })
}

test "a search that's too large says so, and saves nothing" {
  with_server(() => {
    shop = torn_mask()
    _ = stock("cast", -0.001)  // This would take thousands of copies to gain 4%.
    body = `{"tolerance_percent":0.1,"size_mm":280}`
    reply = admin().post("/pieces/{shop.mask}/plans", body)
    expect reply.status() == 422 and reply.text_at("code") == "search_too_large"
    expect admin().get("/plans").int_at("items.size") == 0
  })
}

test "the search gives up if the quickest plan has over 1,000 steps, though a short one would do" {
  with_server(() => {
    putty = stock("mold", 0, minutes: 1)
    (resin, clay) = (stock("cast", 0.001, minutes: 1), stock("cast", 1, minutes: 10_080))
    first_mold = mold(sculpt(100), putty)
    master = cast(first_mold, clay)
    second_mold = mold(master, putty)
    torn = cast(second_mold, resin)
    expect mark(torn, "damaged").json_at("size_mm") == "98.999"
    for id in [first_mold, master, second_mold] { _ = mark(id, "lost") }

    // The quickest has 1,806 steps.
    refused = ask(torn, 0.1)
    expect refused.status() == 422 and refused.text_at("code") == "search_too_large"

    plan = ask(torn, 0.6)
    expect plan.status() == 201 and plan.int_at("steps.size") == 816
    expect plan.int_at("minutes") == 816 and plan.json_at("size_mm") == "99.592"
  })
}

test "a piece's plans are listed a hundred at a time" {
  with_server(() => {
    shop = readme_example()
    for _ in 0..101 { _ = ask(shop.mask, 0.5) }
    expect ask(shop.mold, 0.5).status() == 201

    first = admin().get("/plans?piece_id={shop.mask}")
    expect first.int_at("items.size") == 100
    for at in 0..100 { expect first.int_at("items.{at}.id") == at + 1 }

    rest = admin().get("/plans?piece_id={shop.mask}&after={first.text_at("next")}")
    expect rest.int_at("items.size") == 1 and rest.int_at("items.0.id") == 101
    expect not rest.contains(`"next"`)
  })
}

test "a request that's repeated with its key proposes one plan" {
  with_server(() => {
    (path, ann) = ("/pieces/{torn_mask().mask}/plans", admin().with_header("idempotency-key", "k"))
    first = ann.post(path, `{"tolerance_percent":1}`)
    expect first.status() == 201 and ann.post(path, `{"tolerance_percent":1}`).body == first.body
    expect admin().get("/plans").int_at("items.size") == 1
  })
}

// ## A slow material that changes the size a lot, among quick ones that hardly do

// It has the ids of the materials M1, M2 and so on for molds, and C1, C2 and so on for casts.
data Shelf { ids: Map<Text, Int> }

// Each material is given by its shrinkage and its minutes.
fn stock_shelf(molds: [(Percent, Int)], casts: [(Percent, Int)]) -> Shelf {
  var ids = Map<Text, Int>()
  for at, (shrinkage, minutes) in molds {
    ids["M{at + 1}"] = stock("mold", shrinkage, minutes, 1_000)
  }

  for at, (shrinkage, minutes) in casts { ids["C{at + 1}"] = stock("cast", shrinkage, minutes) }
  Shelf { ids }
}

fn shelf_with_a_slow_cast() -> Shelf {
  stock_shelf(
    molds: [(0.03, 41), (0, 138), (0.01, 10), (0, 103), (-0.01, 92), (-0.02, 53)],
    casts: [
      (15, 10_080),
      (0, 53),
      (25, 1_440),
      (-0.03, 38),
      (-0.02, 143),
      (0.02, 46),
      (-0.03, 124),
      (0.01, 22),
    ],
  )
}

fn shelf_with_a_slow_mold() -> Shelf {
  stock_shelf(molds: [(-57, 10_080), (0.09, 51), (-0.08, 95)], casts: [
    (0, 139),
    (-0.01, 86),
    (0.02, 64),
    (0.04, 124),
    (0.04, 73),
    (-0.01, 104),
    (-0.08, 124),
    (-0.02, 77),
    (24, 240),
  ])
}

// Records a sculpture, and takes these materials from it in turn. Returns all of those pieces.
fn Shelf.family(self, size: Length, names: [Str]) -> List<Int> {
  var family: List<Int> = [sculpt(size)]
  for at, name in names {
    family.push(
      if at % 2 == 0 { mold(family[at], @ids[name]) } else { cast(family[at], @ids[name]) }
    )
  }

  family
}

data Torn { id: Int, size: Length, sculpture: Int }

fn tear(id: Int, sculpture: Int) -> Torn {
  Torn { id, size: length_at(mark(id, "damaged"), "size_mm"), sculpture }
}

// Returns a damaged cast, whose only surviving relative is its sculpture.
fn Shelf.shrunken_cast(self, sculpture_size: Length) -> Torn {
  family = @family(sculpture_size, ["M1", "C1", "M2", "C2"])
  for id in family[1..4] { _ = mark(id, "lost") }
  tear(family[4], sculpture: family[0])
}

// Returns a damaged cast. Its sculpture survives, and so does a cast that was enlarged from it.
fn Shelf.enlarged_cast(self, sculpture_size: Length) -> Torn {
  family = @family(sculpture_size, ["M1", "C1", "M1", "C1"])
  for id in [family[1], family[3]] { _ = mark(id, "lost") }
  tear(family[2], sculpture: family[0])
}

// A plan from the sculpture. Each step is given by its material's name and its size.
fn Shelf.remake(self, torn: Torn, minutes: Int, way: [(Str, Length)]) -> PlanView {
  steps = way.map(((name, size)) => a_step(@ids[name], size))
  PlanView { source: torn.sculpture, target: torn.size, minutes, steps }
}

const tolerances: [Percent] = [0.1, 0.25, 0.5, 1, 2]

test "a cast is remade in four steps, by way of a slow material that shrinks" {
  set_time_limit(120s)
  with_server(() => {
    shelf = shelf_with_a_slow_cast()
    torn = shelf.shrunken_cast(300)
    quickest =
      shelf.remake(torn, 10_153, [("M3", 299.97), ("C1", 254.975), ("M3", 254.95), ("C2", 254.95)])
    for tolerance in tolerances[..4] {
      plan = ask(torn.id, tolerance)
      expect plan.status() == 201 and view(plan) == quickest
    }
  })
}

test "a larger cast is remade in four steps, round a clash with the slow material" {
  set_time_limit(120s)
  with_server(() => {
    shelf = shelf_with_a_slow_cast()
    torn = shelf.shrunken_cast(900)
    _ = clash(shelf.ids["C1"], from: shelf.ids["M3"])
    quickest = shelf.remake(torn, 10_184, [
      ("M1", 899.73),
      ("C1", 764.771),
      ("M3", 764.695),
      ("C2", 764.695),
    ])
    plan = ask(torn.id, 0.1)
    expect plan.status() == 201 and view(plan) == quickest
  })
}

test "a cast is remade in its own two steps though a larger relative survives" {
  set_time_limit(120s)
  with_server(() => {
    shelf = shelf_with_a_slow_mold()
    (small, large) = (shelf.enlarged_cast(300), shelf.enlarged_cast(900))
    expect small.size == 471 and large.size == 1_413
    for tolerance in tolerances {
      for torn in [small, large] {
        plan = ask(torn.id, tolerance)
        expect plan.status() == 201
        expect view(plan) == shelf.remake(torn, 10_219, [("M1", torn.size), ("C1", torn.size)])
      }
    }
  })
}

test "a long plan in quick materials is offered where it beats the slow one" {
  set_time_limit(120s)
  with_server(() => {
    plan = ask(shelf_with_a_slow_mold().enlarged_cast(300).id, 5)
    expect plan.int_at("steps.size") == 62 and plan.int_at("minutes") == 6_989
  })
}
