// Tests of the whole service against the rules in NOTES.md.
import keys
import random
import sql
import tasks
import server/scenarios { Reply }
import server/test_db
import ./studio {
  Shop, admin, ask, cast, decide, do_step, hire, mark, rework, set_uses, status_of, stock,
  torn_mask, try_to_take, with_server,
}

with scenarios
with Keys, keys.KeyChecks = studio.test_keys()

// ## A busy week

// Each of these finds the rows that show a harm, by another way than the service prevents it.
const harms: [Sql] = [
  // A mold or a positive is promised to more plans than it can serve.
  """
    select piece.id from piece join plan on plan.held_id = piece.id group by piece.id
    having (piece.condition <> 'intact' or count(*) > coalesce(piece.uses_left, 1))
    """,
  // A finished plan gave the wrong size or material.
  """
    select plan.id from plan join plan_step step on step.plan_id = plan.id
    left join piece made on made.id = step.made_id
    where plan.status = 'completed'
      and step.number = (select max(number) from plan_step where plan_id = plan.id)
      and (made.id is null or made.material_id <> plan.material_id
        or abs(made.size_mm / plan.target_mm - 1) > plan.tolerance_percent / 100)
    """,
  // Going by parents alone, a plan's piece comes from another sculpture than the damaged one did.
  """
    with recursive root (id, sculpture) as (
      select id, id from piece where kind = 'sculpture'
      union select piece.id, root.sculpture from piece join root on piece.parent_id = root.id
      where piece.kind <> 'sculpture')
    select plan.id from plan join plan_step step on step.plan_id = plan.id
    join root wanted on wanted.id = plan.piece_id
    join root got on got.id in (plan.source_id, step.made_id)
    where wanted.sculpture <> got.sculpture
    """,
]

// Returns one of the ids that the query finds, or 0, which is nobody's.
fn pick(edit rng: random.Rng, query: Sql) -> Int {
  ids = test_db.rows(query)
  if ids.is_empty() {
    0
  } else {
    ids[rng.below(ids.size)][0]?.to_int() else panic("it's an id")
  }
}

fn do_something(seed: Int, shop: Shop) -> Reply {
  var rng = random.new(seed)
  piece = pick(edit rng, "select id from piece order by id")
  match rng.below(16) {
    0 | 1 => try_to_take(piece, "molds", shop.plaster)
    2 | 3 | 4 => try_to_take(piece, "casts", shop.foam)
    5 | 6 => mark(piece, ["damaged", "lost", "intact"][rng.below(3)])
    7 => set_uses(piece, rng.below(3))
    8 => rework(piece)
    9 | 10 => {
      id = pick(
        edit rng,
        "select id from piece where (condition <> 'intact' or uses_left = 0) order by id",
      )
      ask(id, if rng.below(2) == 0 { 1 } else { 15 })
    }
    11 | 12 =>
      decide(pick(edit rng, "select id from plan where status = 'proposed' order by id"), "approve")
    13 => decide(pick(edit rng, "select id from plan order by id"), "cancel")
    else => do_step(
      pick(edit rng, "select id from plan where status = 'approved' order by id"),
      1 + rng.below(2),
    )
  }
}

test "three people working at random do none of the harms" {
  set_time_limit(5m)
  with_server(() => {
    shop = torn_mask()
    _ = stock("cast", -11)
    for round in 0..150 {
      statuses = tasks.map_index(3, person => do_something(round * 3 + person, shop).status())
      expect statuses.all(status => status is 200 | 201 | 400 | 404 | 409)
      for harm in harms { expect test_db.rows(harm).is_empty() }
    }

    expect test_db.rows("select id from plan where status = 'completed'").size >= 3
  })
}

// ## Faults

test "whatever fails, a step is recorded whole or not at all" {
  set_time_limit(5m)
  with_server(() => {
    shop = torn_mask()
    _ = set_uses(shop.mold, 1)
    id = ask(shop.mask, 0).int_at("id")
    _ = decide(id, "approve")
    _ = simulate(() => do_step(id, 1))

    expect scenarios.becomes_true(1m, () => do_step(id, 1).end is :status(200 | 409))
    expect status_of(id) == "completed"
    expect admin().get("/pieces?kind=cast").int_at("items.size") == 2
    expect admin().get("/pieces/{shop.mold}").int_at("uses_left") == 0
  })
}
