// Tests of the whole service against the rules in NOTES.md.
import json
import keys
import random
import sql
import tasks
import server/scenarios { Reply, wait }
import server/test_db
import ./model { Action, Job, Model, Person, outcome, saved_lines }
import ./workshop/material { Material }
import ./workshop/samples { a_material }
import ./studio {
  admin, ask, decide, do_step, hire, set_uses, status_of, stock, torn_mask, with_server,
}

with scenarios
with Keys, keys.KeyChecks = studio.test_keys()

// ## A busy week

// Each of these finds the rows that show a harm, by another way than the service prevents it.
const harms: [Sql] = [
  // A mold or a positive is promised to more plans than it can serve.
  """
    select piece.id from piece join plan on plan.held_id = piece.id group by piece.id
    having (piece.condition <> 'intact' or count(*) > coalesce(piece.uses_left, 1))
    """,
  // A finished plan gave the wrong size or material.
  """
    select plan.id from plan join plan_step step on step.plan_id = plan.id
    left join piece made on made.id = step.made_id
    where plan.status = 'completed'
      and step.number = (select max(number) from plan_step where plan_id = plan.id)
      and (made.id is null or made.material_id <> plan.material_id
        or abs(made.size_mm / plan.target_mm - 1) > plan.tolerance_percent / 100)
    """,
  // Going by parents alone, a plan's piece comes from another sculpture than the damaged one did.
  """
    with recursive root (id, sculpture) as (
      select id, id from piece where kind = 'sculpture'
      union select piece.id, root.sculpture from piece join root on piece.parent_id = root.id
      where piece.kind <> 'sculpture')
    select plan.id from plan join plan_step step on step.plan_id = plan.id
    join root wanted on wanted.id = plan.piece_id
    join root got on got.id in (plan.source_id, step.made_id)
    where wanted.sculpture <> got.sculpture
    """,
  // A plan has someone mold a mold, or cast from a positive.
  """
    with form (plan_id, place, is_mold) as (
      select plan.id, 0, piece.kind = 'mold' from plan join piece on piece.id = plan.source_id
      union all select plan_id, number, makes = 'mold'
      from plan_step join material on material.id = plan_step.material_id)
    select plan_id from form group by plan_id
    having (count(distinct (place % 2 = 0) = is_mold) <> 1 or count(*) <> max(place) + 1 or count(*) < 2)
    """,
  // A plan reserved or made something, and no supervisor had approved it.
  """
    select plan.id from plan join plan_step step on step.plan_id = plan.id
    left join account on account.id = plan.approved_by
    where (plan.held_id is not null or step.made_id is not null)
      and account.role is distinct from 'supervisor'
    """,
  // Going by what it has reserved, an approved plan still has someone do what's known not to work.
  """
    with left_to_do as (
      select plan.id, step.material_id,
        lag(step.material_id, 1, held.material_id) over (partition by plan.id order by number) as parent
      from plan join piece held on held.id = plan.held_id
      join plan_step step on step.plan_id = plan.id and step.made_id is null)
    select step.id from left_to_do step join clash on clash.parent_material_id = step.parent
    where clash.in_force and (clash.material_id <> step.material_id) is not true
    """,
  // Someone who reads a recorded step is misled about the piece on the shelf.
  """
    select step.plan_id from plan_step step join piece made on made.id = step.made_id
    where (made.material_id, made.size_mm) <> (step.material_id, step.size_mm)
    """,
  // A plan promises another size or time than its steps come to.
  """
    select plan.id from plan join plan_step step on step.plan_id = plan.id
    join material on material.id = step.material_id group by plan.id
    having (plan.minutes <> sum(material.minutes)
      or plan.size_mm <> (array_agg(step.size_mm order by number desc))[1])
    """,
]

// Plaster, foam latex, alginate and a rubber that swells.
const shelf = [
  Material { ..a_material(1, :mold, 0, 600), uses: 3 },
  a_material(2, :cast, 10, 240),
  Material { ..a_material(3, :mold, 3, 30), uses: 1 },
  a_material(4, :cast, -11, 60),
]

fn open_the_studio(materials: [Material]) -> (Model, List<Person>) {
  for material in materials {
    _ = stock(
      material.makes.name,
      material.shrinkage_percent,
      material.minutes,
      material.uses else 0,
    )
  }

  people: List<Person> = [
    Person { id: 1, is_supervisor: true, client: admin() },
    Person { id: 2, is_supervisor: false, client: hire("ann") },
    Person { id: 3, is_supervisor: true, client: hire("sue", "supervisor") },
  ]

  (Model { shelf: copy materials }, people)
}

// Mostly one of the three latest that are likely to work, so that people get in each other's way.
// Otherwise it's any of them, or 0, which is nobody's.
fn pick<T>(edit rng: random.Rng, all: Map<Int, T>, is_likely: fn(Int, T) -> Bool) -> Int {
  likely = all.keys().filter(id => is_likely(id, all[id]))
  if rng.below(5) == 0 {
    rng.choice(all.keys() + [0]) else 0
  } else {
    rng.choice(likely.last_items(3)) else 0
  }
}

// A clash with one of the plan's steps, which may have been done already.
fn clash_with(edit rng: random.Rng, model: Model, job: Job) -> Action {
  at = rng.below(job.way.size)
  parent = if at == 0 { model.things[job.source].material } else { job.way[at - 1] }
  :clash(job.way[at], parent else rng.below(4))
}

fn some_action(edit rng: random.Rng, model: Model) -> Action {
  if model.things.is_empty() { return :sculpt }
  any_piece = pick(edit rng, model.things, (_, _) => true)
  mold = pick(edit rng, model.things, (_, thing) => thing.kind == "mold")
  positive = pick(edit rng, model.things, (_, thing) => thing.kind != "mold" and thing.is_sound())
  ruined = pick(edit rng, model.things, (_, thing) => not thing.is_sound())
  proposal = pick(edit rng, model.jobs, (_, job) => job.status == "proposed")
  approved = pick(edit rng, model.jobs, (_, job) => job.status == "approved")
  stale = pick(
    edit rng,
    model.jobs,
    (_, job) => job.status == "proposed" and not model.things[job.source].is_sound(),
  )
  contested = pick(edit rng, model.jobs, (_, job) => {
    job.status == "proposed"
      and model.jobs.any((_, other) => other.held() == job.source and other.piece != job.piece)
  })

  ended = pick(edit rng, model.jobs, (_, job) => job.status is not ("proposed" | "approved"))
  held = model.jobs.get(approved)?.held() else 0
  source = model.jobs.get(proposal)?.source else 0
  piece = [any_piece, any_piece, held, source][rng.below(4)]

  ban = pick(edit rng, model.bans, (_, each) => each.in_force)
  next_job = model.jobs.get([approved, proposal][rng.below(2)])

  match rng.below(48) {
    0 => :sculpt
    1..=3 => :take_from(positive, "mold", 2 * rng.below(2))
    4..=7 => :take_from(mold, "cast", 1 + 2 * rng.below(2))
    8..=10 => :take_from(held, ["mold", "cast"][rng.below(2)], rng.below(4))
    11..=14 => :mark(piece, ["damaged", "lost", "intact"][rng.below(3)])
    15 => :mark(ruined, "intact")
    16..=17 => :set_uses([held, mold, source][rng.below(3)], rng.below(3))
    18..=19 => :rework(piece)
    20 => :set_stock(rng.below(4), false)
    21..=22 => :set_stock(model.shelf.find_where(material => not material.in_stock) else 0, true)
    23..=28 => :ask(ruined, [1, 15][rng.below(2)])
    29..=32 => :approve(if contested > 0 { contested } else { proposal })
    33..=34 => :approve(stale)
    35..=36 => :cancel([proposal, approved, ended][rng.below(3)])
    37 => :clash(if rng.below(3) == 0 { none } else { rng.below(4) }, rng.below(4))
    38..=39 => clash_with(edit rng, model, next_job else return :lift(ban))
    40..=42 => :lift(ban)
    else => :do_step(approved, (model.jobs.get(approved)?.made.size else 0) + 1 + rng.below(5) / 4)
  }
}

// How many pairs of an action and an outcome the model has, apart from a substitute's. The test
// goes on until it has met all.
const possible_outcomes = 53

test "one person at a time gets just the replies that the model gives" {
  set_time_limit(5m)
  var outcomes = Set<Text>()
  for seed in 0..20 {
    if seed >= 3 and outcomes.size == possible_outcomes { break }
    with_server(() => {
      var (model, people) = open_the_studio(shelf)
      var rng = random.new(seed)
      for _ in 0..300 {
        (who, action) = (people[rng.below(3)], some_action(edit rng, model))
        reply = model.send(who.client, action)
        expect (action, outcome(reply)) == (action, model.outcome(who, action))
        expect model.follow(who, action, reply)
        expect saved_lines() == model.lines()
        outcomes.add("{"{action}".cut('(').0} {outcome(reply)}")
        wait(1s)
      }

      expect model.shows_replacements(admin())
    })
  }

  expect outcomes.size == possible_outcomes
}

const orders = [[0, 1, 2], [0, 2, 1], [1, 0, 2], [1, 2, 0], [2, 0, 1], [2, 1, 0]]

// Returns the model after these requests, if in some order it gives their replies and the saved
// rows.
fn explain(before: Model, people: [Person], actions: [Action], replies: [Reply]) -> Model? {
  saved = saved_lines()
  for order in orders {
    var model = copy before
    if order.all(at => model.follow(people[at], actions[at], replies[at]))
        and model.lines() == saved {
      return model
    }
  }

  none
}

// Has each of the three people send their action at the same moment. Their replies and the saved
// rows have to be as if they took turns, and show none of the harms.
fn Model.act_at_once(edit self, people: [Person], actions: [Action]) -> List<Reply> {
  replies = tasks.map_index(3, at => @send(people[at].client, actions[at]))
  self = explain(self, people, actions, replies)
    else panic("no order of {actions} gives {replies.map(reply => outcome(reply))}")
  for harm in harms { expect test_db.rows(harm).is_empty() }
  replies
}

test "three people working at once are answered as if they took turns, and do none of the harms" {
  set_time_limit(5m)
  with_server(() => {
    var (model, people) = open_the_studio(shelf)
    var rng = random.new(each(100, 101))
    for _ in 0..200 {
      actions = List.filled_by(3, _ => some_action(edit rng, model))
      _ = model.act_at_once(people, actions)
      wait(1s)
    }

    expect test_db.rows("select id from plan where status = 'completed'").size >= 3
    expect model.shows_replacements(admin())
  })
}

// ## Substitutes
// The week above has few plans that are long enough to take one.

// A slower plaster and a slower rubber, which are near enough to the others that they often fit.
const near_misses = [a_material(5, :mold, 0.3, 700), a_material(6, :cast, -10.9, 900)]

fn Model.act(edit self, who: Person, action: Action) -> Reply {
  reply = @send(who.client, action)
  expect @follow(who, action, reply)
  reply
}

// Tears a mask of a new design that has only a spare left, and approves a plan of four steps or
// more.
fn Model.start_a_long_plan(edit self, who: Person) -> Int {
  for id in @bans.keys().filter(id => @bans[id].in_force) { _ = @act(who, :lift(id)) }
  sculpture = @act(who, :sculpt).int_at("id")
  mold = @act(who, :take_from(sculpture, "mold", 0)).int_at("id")
  mask = @act(who, :take_from(mold, "cast", 1)).int_at("id")
  _ = @act(who, :take_from(mold, "cast", 1))
  for piece in [sculpture, mold, mask] { _ = @act(who, :mark(piece, "lost")) }
  plan = @act(who, :ask(mask, 1)).int_at("id")
  expect @act(who, :approve(plan)).int_at("steps.size") >= 4
  plan
}

// Mostly the plan's next step in a material of the right kind, or a clash with what follows that.
fn some_substitute(edit rng: random.Rng, model: Model, plan: Int) -> Action {
  job = model.jobs[plan]
  at = job.made.size
  material = job.way[at] % 2 + 2 * rng.below(3)
  match rng.below(16) {
    0 => :do_step_in(plan, at + 1, rng.below(6))
    1 => :set_stock(material, rng.below(2) == 0)
    2 if at + 1 < job.way.size => :clash(job.way[at + 1], material)
    else => :do_step_in(plan, at + 1, material)
  }
}

test "three people who record substitutes and clashes at once take turns, and do no harm" {
  set_time_limit(5m)
  with_server(() => {
    var (model, people) = open_the_studio(shelf[..] + near_misses)
    var rng = random.new(1), outcomes = Set<Text>()
    for _ in 0..15 {
      for at in 0..6 {
        if not model.shelf[at].in_stock { _ = model.act(people[0], :set_stock(at, true)) }
      }

      plan = model.start_a_long_plan(people[0])
      while model.jobs[plan].status == "approved" {
        actions = List.filled_by(3, _ => some_substitute(edit rng, model, plan))
        replies = model.act_at_once(people, actions)
        for at, action in actions {
          if action is :do_step_in(_, _, _) { outcomes.add(outcome(replies[at])) }
        }
      }
    }

    expect outcomes == Set.of([
      "200", "400", "wrong_status", "out_of_order", "wrong_material", "clash", "wrong_size",
    ])
    expect model.jobs.count((_, job) => job.status == "completed" and job.replaced.size >= 2) >= 3
    expect model.shows_replacements(admin())
  })
}

// ## Names

test "every route takes a name up to its limit, and refuses one that's blank or longer" {
  with_server(() => {
    shop = torn_mask()
    plan = ask(shop.mask, 0).int_at("id")
    _ = decide(plan, "approve")
    _ = set_uses(shop.mold, 1)

    for (method, path, other_fields, limit) in [
      ("POST", "/sculptures", `,"size_mm":900`, 200),
      ("POST", "/materials", `,"makes":"cast","shrinkage_percent":2,"minutes":9`, 200),
      ("POST", "/plans/{plan}/steps/1", "", 200),
      ("POST", "/pieces/{shop.sculpture}/molds", `,"material_id":1`, 200),
      ("POST", "/pieces/{shop.mold}/casts", `,"material_id":2`, 200),
      ("POST", "/pieces/{shop.sculpture}/alterations", "", 200),
      ("PATCH", "/pieces/{shop.mask}", "", 200),
      ("POST", "/accounts", `,"role":"technician"`, 100),
    ] {
      longest: Text = " " + "é".repeat(limit - 1)
      for name in ["", " ", "\t\r\n", "\u{a0}\u{3000}", "\u{200b}", longest + "é", longest] {
        reply = admin().call(method, path, "\{\"name\":{json.quote(name)}{other_fields}}")
        if name == longest {
          expect reply.status() is 200 | 201
        } else {
          expect "{path} '{name}' {reply.status()}" == "{path} '{name}' 400"
          expect reply.text_at("field") == "name"
        }
      }
    }
  })
}

// ## Faults

test "whatever fails, a step is recorded whole or not at all" {
  set_time_limit(5m)
  with_server(() => {
    shop = torn_mask()
    _ = set_uses(shop.mold, 1)
    id = ask(shop.mask, 0).int_at("id")
    _ = decide(id, "approve")
    _ = simulate(() => do_step(id, 1))

    expect scenarios.becomes_true(1m, () => do_step(id, 1).end is :status(200 | 409))
    expect status_of(id) == "completed"
    expect admin().get("/pieces?kind=cast").int_at("items.size") == 2
    expect admin().get("/pieces/{shop.mold}").int_at("uses_left") == 0
  })
}
