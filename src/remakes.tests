// What one remake means for the next.
import json
import keys
import random
import tasks
import server/scenarios { Reply, set_peer, wait }
import ./workshop/sizes { Length }
import ./studio {
  PlanView, a_step, admin, ask, carry_out, cast, decide, do_step, is_conflict, length_at, mark,
  mold, sculpt, set_uses, status_of, stock, torn_mask, view, with_server,
}

with scenarios
with Keys, keys.KeyChecks = studio.test_keys()

data Pair { plaster: Int, resin: Int, mold: Int, a: Int, b: Int }

// Casts A and B are 294 mm, and wore out their 300 mm mold. The sculpture is lost, and A is
// damaged.
fn two_casts() -> Pair {
  (plaster, resin) = (stock("mold", 0, minutes: 600, uses: 2), stock("cast", 2))
  sculpture = sculpt(300)
  old_mold = mold(sculpture, plaster)
  (a, b) = (cast(old_mold, resin), cast(old_mold, resin))
  _ = mark(sculpture, "lost")
  _ = mark(a, "damaged")
  Pair { plaster, resin, mold: old_mold, a, b }
}

// ## The wanted size

fn Pair.by_one_cast(self, source: Int, target: Length, size: Length) -> PlanView {
  PlanView { source, target, minutes: 60, steps: [a_step(@resin, size)] }
}

fn Pair.by_one_mold(self, source: Int, target: Length, size: Length) -> PlanView {
  PlanView { source, target, minutes: 600, steps: [a_step(@plaster, size)] }
}

fn ask_for_size(id: Int, tolerance: Int, size: Length) -> Reply {
  body = json.object().int("tolerance_percent", tolerance).put("size_mm", size).finish()
  admin().post("/pieces/{id}/plans", body)
}

test "a remake of a remake is measured against the first piece" {
  with_server(() => {
    shop = two_casts()
    [m, c] = carry_out(ask(shop.a, 3)) else panic("it takes a mold and a cast")
    d = cast(m, shop.resin)
    _ = mark(shop.b, "lost")
    _ = mark(c, "damaged")
    expect is_conflict(ask(c, 3), "no_plan")
    second = ask(c, 4)
    expect view(second) == PlanView {
      source: d,
      target: 294,
      minutes: 660,
      steps: [a_step(shop.plaster, 288.12), a_step(shop.resin, 282.358)],
    }

    [n, e] = carry_out(second) else panic("it takes a mold and a cast")
    _ = mark(e, "damaged")
    expect view(ask(e, 4)) == shop.by_one_cast(n, target: 294, size: 282.358)
    expect view(ask_for_size(e, 0, 282.358)) == shop.by_one_cast(n, target: 282.358, size: 282.358)

    // N was only made on the way, and D was recorded by hand.
    _ = mark(n, "damaged")
    expect view(ask(n, 0)) == shop.by_one_mold(d, target: 288.12, size: 288.12)
    _ = set_uses(m, 1)
    _ = mark(d, "damaged")
    expect view(ask(d, 0)) == shop.by_one_cast(m, target: 288.12, size: 288.12)
  })
}

test "a size that was named is wanted of later remakes too" {
  with_server(() => {
    shop = two_casts()
    [m, c] = carry_out(ask_for_size(shop.a, 1, 290)) else panic("it takes a mold and a cast")
    expect length_at(mark(c, "damaged"), "size_mm") == 288.12
    expect view(ask(c, 1)) == shop.by_one_cast(m, target: 290, size: 288.12)
  })
}

test "a mold's remake is measured against the first mold" {
  with_server(() => {
    shop = two_casts()
    [m] = carry_out(ask(shop.mold, 2)) else panic("it takes just a mold")
    expect length_at(mark(m, "damaged"), "size_mm") == 294
    expect is_conflict(ask(m, 1), "no_plan")
    expect view(ask(m, 2)) == shop.by_one_mold(shop.b, target: 300, size: 294)
  })
}

test "the last piece that an unfinished plan made isn't a replacement" {
  with_server(() => {
    shop = two_casts()
    id = ask_for_size(shop.a, 1, 290).int_at("id")
    _ = decide(id, "approve")
    m = do_step(id, 1).int_at("held_id")
    _ = mark(m, "damaged")
    expect view(ask(m, 0)) == shop.by_one_mold(shop.b, target: 294, size: 294)
  })
}

// Takes a copy of the piece in that material, and then loses everything else. So what replaces the
// piece has to come from its own copy, which is how sizes drift.
fn leave_only_a_copy(piece: Int, material: Int, is_mold: Bool) {
  survivors = admin().get("/pieces?condition=intact")
  _ = if is_mold { cast(piece, material) } else { mold(piece, material) }
  for at in 0..survivors.int_at("items.size") {
    _ = mark(survivors.int_at("items.{at}.id"), "lost")
  }
}

test "however often a piece is remade, it fits the first size or the last that was named" {
  set_time_limit(2m)
  with_server(() => {
    molds = [stock("mold", 0, minutes: 600), stock("mold", 1.5, minutes: 30)]
    casts = [stock("cast", 2), stock("cast", -3, minutes: 900)]
    var rng = random.new(1)
    for is_mold in [false, true, false, true] {
      (own, other) = if is_mold { (molds, casts) } else { (casts, molds) }
      var piece = mold(sculpt(Length.units(50_000 + rng.below(900_000))), molds[rng.below(2)])
      if not is_mold { piece = cast(piece, casts[rng.below(2)]) }

      var wanted = length_at(admin().get("/pieces/{piece}"), "size_mm")
      for _ in 0..8 {
        leave_only_a_copy(piece, other[rng.below(2)], is_mold)
        tolerance = 2 + rng.below(4)
        var body = json.object().int("tolerance_percent", tolerance)
        if rng.below(3) == 0 { body = body.int("material_id", own[rng.below(2)]) }
        if rng.below(4) == 0 {
          wanted = Length.units(wanted.units * (97 + rng.below(7)) / 100)
          body = body.put("size_mm", wanted)
        }

        plan = admin().post("/pieces/{piece}/plans", body.finish())
        piece = carry_out(plan).last() else panic("a plan has a step")
        made = length_at(admin().get("/pieces/{piece}"), "size_mm")
        expect (made.units - wanted.units).abs() * 100 <= wanted.units * tolerance
        expect length_at(plan, "target_mm") == wanted
      }
    }
  })
}

// ## Leftover proposals

test "a proposal that was waiting when its piece was remade is never approved" {
  with_server(() => {
    shop = two_casts()
    (p, q) = (ask(shop.a, 3).int_at("id"), ask(shop.a, 4).int_at("id"))
    r = ask(shop.mold, 2).int_at("id")
    _ = decide(p, "approve")
    new_mold = do_step(p, 1).int_at("steps.0.made_id")
    expect status_of(q) == "proposed"

    _ = do_step(p, 2)
    expect [p, q, r].map(id => status_of(id)) == ["completed", "superseded", "proposed"]
    for refused in [decide(q, "approve"), decide(q, "cancel"), do_step(q, 1)] {
      expect is_conflict(refused, "wrong_status")
    }

    expect admin().get("/pieces/{shop.b}").int_at("reservations") == 0
    listed = admin().get("/plans?status=superseded")
    expect listed.int_at("items.size") == 1 and listed.int_at("items.0.id") == q

    // It can still be remade again on purpose.
    again = ask(shop.a, 3)
    expect view(again) == shop.by_one_cast(new_mold, target: 294, size: 288.12)
    _ = carry_out(again)
    expect status_of(again.int_at("id")) == "completed"
  })
}

test "a plan that's canceled or broken supersedes nothing" {
  with_server(() => {
    shop = two_casts()
    ids = List.filled_by(3, _ => ask(shop.a, 3).int_at("id"))
    _ = decide(ids[0], "approve")
    _ = decide(ids[0], "cancel")
    _ = decide(ids[1], "approve")
    _ = mark(do_step(ids[1], 1).int_at("held_id"), "damaged")
    expect ids.map(id => status_of(id)) == ["canceled", "broken", "proposed"]
    expect decide(ids[2], "approve").status() == 200
  })
}

test "approvals that race the last step never get a leftover proposal through" {
  with_server(() => {
    shop = two_casts()
    [p, q, r] = List.filled_by(3, _ => ask(shop.a, 3).int_at("id")) else panic("there are three")
    _ = decide(p, "approve")
    _ = do_step(p, 1)
    statuses = tasks.map_index(3, at => {
      if at == 1 { do_step(p, 2).status() } else { decide([q, p, r][at], "approve").status() }
    })

    expect statuses == [409, 200, 409]
    expect [q, r].map(id => status_of(id)) == ["superseded", "superseded"]
  })
}

test "a plan that was being searched for as its piece was remade is superseded too" {
  with_server(() => {
    shop = torn_mask()
    _ = set_uses(shop.mold, 1)
    spare = cast(shop.mold, shop.foam)
    set_peer("sql", :slow(10ms))

    // The sculpture is reserved until the step is done, so a plan's source says when it was found.
    var sources = Set<Int>()
    for lead in -10..=10 {
      id = ask(shop.mold, 10).int_at("id")
      expect decide(id, "approve").int_at("held_id") == shop.sculpture
      replies = tasks.map_index(2, at => {
        wait(if at == 0 { 300ms } else { 300ms + 30ms * lead })
        if at == 0 { ask(shop.mold, 10) } else { do_step(id, 1) }
      })

      (source, status) = (replies[0].int_at("source_id"), status_of(replies[0].int_at("id")))
      expect (lead, status) == (lead, if source == spare { "superseded" } else { "proposed" })
      sources.add(source)
    }

    expect sources == Set.of([spare, shop.sculpture])
  })
}

// ## Replacements

test "a piece that has been remade shows its latest replacement, and keeps its condition" {
  with_server(() => {
    shop = two_casts()
    id = ask(shop.a, 3).int_at("id")
    _ = decide(id, "approve")
    _ = do_step(id, 1)
    expect not admin().get("/pieces").contains("replaced_by_id")

    first = do_step(id, 2).int_at("steps.1.made_id")
    a = admin().get("/pieces/{shop.a}")
    expect a.int_at("replaced_by_id") == first and a.text_at("condition") == "damaged"
    expect admin().get("/pieces?condition=damaged").json_at("items.0") == a.body
    expect admin().get("/pieces").body.count("replaced_by_id") == 1

    [second] = carry_out(ask(shop.a, 3)) else panic("the new mold has a cast left")
    expect admin().get("/pieces/{shop.a}").int_at("replaced_by_id") == second

    // A later plan that's never finished changes nothing, and nor does a repair.
    unfinished = ask(shop.a, 3).int_at("id")
    _ = decide(unfinished, "approve")
    expect do_step(unfinished, 1).text_at("status") == "approved"
    _ = decide(unfinished, "cancel")
    expect mark(shop.a, "intact").int_at("replaced_by_id") == second
  })
}
