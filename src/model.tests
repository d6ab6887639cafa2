// A plain model of the service, written from NOTES.md, that says which reply each request should
// get. It takes new ids from the replies, and also the choice between equally quick plans.
import json
import server/scenarios { Reply, TestClient }
import server/test_db
import ./workshop/forward { best_forward, made_from }
import ./workshop/material { Material }
import ./workshop/piece { Piece }
import ./workshop/recipe { Order }
import ./workshop/samples { a_clash, a_piece, an_order }
import ./workshop/sizes { Length, Percent }

pub data Person { id: Int, is_supervisor: Bool, client: TestClient }

pub type Action =
  | sculpt
  | take_from(piece: Int, product: Text, material: Size)  // A material is a place on the shelf.
  | mark(piece: Int, condition: Text)
  | set_uses(piece: Int, uses: Int)
  | rework(piece: Int)
  | set_stock(material: Size, in_stock: Bool)
  | clash(material: Size?, parent: Size)
  | lift(clash: Int)
  | ask(piece: Int, tolerance: Int)
  | approve(plan: Int)
  | cancel(plan: Int)
  | do_step(plan: Int, number: Int)
  | do_step_in(plan: Int, number: Int, material: Size)

pub data Thing {
  kind: Text,
  design: Int,
  parent: Int = 0,
  material: Size? = none,
  size: Int,                   // In micrometers.
  stands_in_for: Int? = none,  // For a replacement, the size that was wanted.
  condition: Text = "intact",
  uses: Int = 0,
  replaced_by: Int? = none,
}

pub data Job {
  status: Text = "proposed",
  piece: Int,
  target: Int,
  tolerance: Int,
  source: Int,
  way: List<Size>,
  // The planned material, by the number of each step that used another.
  replaced: Map<Int, Size> = Map(),
  made: List<Int> = [],
  approved_by: Int = 0,
  approved_at: Text = "",
  broken_by: Int = 0,
  broken_reason: Text = "-",
}

pub data Ban { material: Size?, parent: Size, in_force: Bool = true }

pub data Model {
  shelf: List<Material>,
  things: Map<Int, Thing> = Map(),
  jobs: Map<Int, Job> = Map(),
  bans: Map<Int, Ban> = Map(),
}

pub fn Model.send(self, client: TestClient, action: Action) -> Reply {
  named = json.object().text("name", "Goblin")
  match action {
    :sculpt => client.post("/sculptures", named.int("size_mm", 300).finish())
    :take_from(piece, product, material) => client.post(
      "/pieces/{piece}/{product}s",
      named.put("material_id", @shelf[material].id).finish(),
    )
    :mark(piece, condition) =>
      client.patch("/pieces/{piece}", json.object().text("condition", condition).finish())
    :set_uses(piece, uses) =>
      client.patch("/pieces/{piece}", json.object().int("uses_left", uses).finish())
    :rework(piece) => client.post("/pieces/{piece}/alterations", named.finish())
    :set_stock(material, in_stock) => client.patch(
      "/materials/{@shelf[material].id}",
      json.object().put("in_stock", in_stock).finish(),
    )
    :clash(material, parent) => {
      var body = json.object().put("parent_material_id", @shelf[parent].id).text("reason", "Sticks")
      if material is some(at) { body = body.put("material_id", @shelf[at].id) }
      client.post("/clashes", body.finish())
    }
    :lift(clash) => client.post("/clashes/{clash}/lift", "")
    :ask(piece, tolerance) => client.post(
      "/pieces/{piece}/plans",
      json.object().int("tolerance_percent", tolerance).finish(),
    )
    :approve(plan) => client.post("/plans/{plan}/approve", "")
    :cancel(plan) => client.post("/plans/{plan}/cancel", "")
    :do_step(plan, number) => client.post("/plans/{plan}/steps/{number}", named.finish())
    :do_step_in(plan, number, material) => client.post(
      "/plans/{plan}/steps/{number}",
      named.put("material_id", @shelf[material].id).finish(),
    )
  }
}

// ## Which requests are refused

// A reply's status, or for a conflict, its code.
pub fn outcome(reply: Reply) -> Text {
  if reply.status() == 409 { reply.text_at("code") } else { "{reply.status()}" }
}

// Returns the outcome that the request should have.
pub fn Model.outcome(self, who: Person, action: Action) -> Text {
  match action {
    :sculpt => "201"
    :take_from(piece, product, material) => {
      if @shelf[material].makes.name != product { return "400" }
      parent = @things.get(piece) else return "404"
      if (parent.kind == "mold") == (product == "mold") { return "wrong_kind" }
      @why_not_free(piece) else "201"
    }
    :mark(piece, _) => {
      thing = @things.get(piece) else return "404"
      if thing.condition == "altered" { "not_intact" } else { "200" }
    }
    :set_uses(piece, _) => {
      thing = @things.get(piece) else return "404"
      if thing.kind == "mold" { "200" } else { "400" }
    }
    :rework(piece) => {
      thing = @things.get(piece) else return "404"
      if thing.kind == "mold" { return "wrong_kind" }
      if thing.condition is "lost" | "altered" { return "not_intact" }
      if @holders(piece).is_empty() { "201" } else { "reserved" }
    }
    :set_stock(_, _) => "200"
    :clash(material, parent) => {
      if not who.is_supervisor { return "403" }
      if material is some(at) and @shelf[at].makes == @shelf[parent].makes { return "400" }
      if @bans.values().has(Ban { material, parent }) { "already_recorded" } else { "201" }
    }
    :lift(clash) => {
      if not who.is_supervisor { return "403" }
      ban = @bans.get(clash) else return "404"
      if ban.in_force { "200" } else { "wrong_status" }
    }
    :ask(piece, tolerance) => {
      thing = @things.get(piece) else return "404"
      if thing.is_sound() { return "not_damaged" }
      material = thing.material else return "400"
      if not @shelf[material].in_stock { return "out_of_stock" }
      if @best(piece, tolerance, @free_relatives(piece)) is none { "no_plan" } else { "201" }
    }
    :approve(plan) => {
      if not who.is_supervisor { return "403" }
      job = @jobs.get(plan) else return "404"
      if job.status != "proposed" { return "wrong_status" }
      if @jobs.any((_, other) => other.piece == job.piece and other.status == "approved") {
        return "already_planned"
      }

      if @things[job.piece].is_sound() { return "not_damaged" }
      if @has_a_clash_left(job) { return "clash" }
      @why_not_free(job.source)
        else (if job.way.all(at => @shelf[at].in_stock) { "200" } else { "out_of_stock" })
    }
    :cancel(plan) => {
      if not who.is_supervisor { return "403" }
      job = @jobs.get(plan) else return "404"
      if job.status is "proposed" | "approved" { "200" } else { "wrong_status" }
    }
    :do_step(plan, number) => {
      job = @jobs.get(plan) else return "404"
      if job.status != "approved" { return "wrong_status" }
      if number == job.made.size + 1 { "200" } else { "out_of_order" }
    }
    :do_step_in(plan, number, material) => {
      as_planned = @outcome(who, :do_step(plan, number))
      if as_planned != "200" { return as_planned }
      var job = copy @jobs[plan]
      planned = job.way[number - 1]
      if material == planned { return "200" }
      if @shelf[material].makes != @shelf[planned].makes { return "400" }
      if number == job.way.size { return "wrong_material" }
      if @is_banned(job.way[number], material) { return "clash" }
      job.way[number - 1] = material
      if @fits(job) { "200" } else { "wrong_size" }
    }
  }
}

// The size that each step makes.
fn Model.sizes(self, job: Job) -> List<Int> {
  var size = @things[job.source].size, made = List<Int>()
  for at in job.way {
    size = made_from(size, @shelf[at])
    made.push(size)
  }

  made
}

fn Model.fits(self, job: Job) -> Bool {
  (@sizes(job)[job.way.size - 1] - job.target).abs() * 100 <= job.target * job.tolerance
}

pub fn Thing.is_sound(self) -> Bool { @condition == "intact" and (@kind != "mold" or @uses > 0) }

fn Thing.wanted_size(self) -> Int { @stands_in_for else @size }

// The piece that the plan has reserved, or 0.
pub fn Job.held(self) -> Int {
  if @status == "approved" { @made.last() else @source } else { 0 }
}

// The plans that have reserved the piece, in the order that they were approved.
fn Model.holders(self, piece: Int) -> List<Int> {
  ids = @jobs.keys().filter(id => @jobs[id].held() == piece)
  ids.sorted_by(id => (@jobs[id].approved_at, id))
}

fn Model.why_not_free(self, piece: Int) -> Text? {
  thing = @things[piece]
  if thing.condition != "intact" { return "not_intact" }
  if not thing.is_sound() { return "worn_out" }
  if @holders(piece).size >= (if thing.kind == "mold" { thing.uses } else { 1 }) {
    return "reserved"
  }

  none
}

fn Model.is_banned(self, material: Size, parent: Size?) -> Bool {
  @bans.any(
    (_, ban) => ban.in_force and parent == ban.parent and (ban.material else material) == material
  )
}

fn Model.has_a_clash_left(self, job: Job) -> Bool {
  var parent = @things[job.made.last() else job.source].material
  for material in job.way[job.made.size..] {
    if @is_banned(material, parent) { return true }
    parent = material
  }

  false
}

// Whether any steps lead from these pieces to one in this material, at any size.
fn Model.leads_to(self, wanted: Size, sources: [Int]) -> Bool {
  var parents = sources.map(id => (@things[id].kind == "mold", @things[id].material))
  for _ in @shelf {
    for at, material in @shelf {
      is_mold = material.makes == :mold
      if material.in_stock
          and parents.any(parent => parent.0 != is_mold and not @is_banned(at, parent.1)) {
        if at == wanted { return true }
        parents.push_unique((is_mold, at))
      }
    }
  }

  false
}

fn Model.free_relatives(self, piece: Int) -> List<Int> {
  @things.keys()
    .filter(id => @things[id].design == @things[piece].design and @why_not_free(id) is none)
}

// The minutes and the steps of the best way to remake the piece from one of these.
fn Model.best(self, piece: Int, tolerance: Int, sources: [Int]) -> (Int, Int)? {
  thing = @things[piece]
  wanted = try thing.material

  // Otherwise the forward search would try every size that there is.
  if not @leads_to(wanted, sources) { return none }

  clashes = @bans.values().filter(ban => ban.in_force).map(ban => {
    a_clash(ban.material.map(at => @shelf[at]), from: @shelf[ban.parent])
  })

  size = Length.units(thing.wanted_size())
  order = Order { ..an_order(@shelf[wanted], size, Percent.units(tolerance * 1_000)), clashes }
  pieces = sources.map(id => {
    source = @things[id]
    Piece {
      ..a_piece(id, if source.kind == "mold" { :mold } else { :cast }, Length.units(source.size)),
      material_id: source.material.map(at => @shelf[at].id),
    }
  })

  best_forward(order, pieces, @shelf.filter(material => material.in_stock))
}

// ## What a request changes

// Returns false if this isn't the right reply. Otherwise it does what the request did.
pub fn Model.follow(edit self, who: Person, action: Action, reply: Reply) -> Bool {
  if outcome(reply) != @outcome(who, action) { return false }
  if reply.status() >= 300 { return true }

  match action {
    :sculpt => {
      id = reply.int_at("id")
      @things[id] = Thing { kind: "sculpture", design: id, size: 300_000 }
    }
    :take_from(piece, _, material) => @make(reply.int_at("id"), piece, material)
    :mark(piece, condition) => {
      @things[piece].condition = condition
      if condition != "intact" { @break_plans(piece, who, condition, keep: 0) }
    }
    :set_uses(piece, uses) => {
      @things[piece].uses = uses
      @break_plans(piece, who, "worn", keep: uses)
    }
    :rework(piece) => {
      id = reply.int_at("id")
      @things[piece].condition = "altered"
      @things[id] = Thing {
        kind: "sculpture",
        design: id,
        parent: piece,
        size: @things[piece].size,
      }
    }
    :set_stock(material, in_stock) => @shelf[material].in_stock = in_stock
    :clash(material, parent) => {
      @bans[reply.int_at("id")] = Ban { material, parent }
      broken = @jobs.keys()
        .sorted()
        .filter(id => @jobs[id].status == "approved" and @has_a_clash_left(@jobs[id]))
      if reply.json_at("broken_plan_ids") != json.encode(broken) { return false }
      for id in broken { @jobs[id].break_off(who, "clash") }
    }
    :lift(clash) => @bans[clash].in_force = false
    :ask(piece, tolerance) => {
      way: List<Size> = List.filled_by(reply.int_at("steps.size"), step => {
        id = reply.text_at("steps.{step}.material.id")
        @shelf.find_where(material => "{material.id}" == id) else panic("it's on the shelf")
      })

      job = Job {
        piece,
        target: @things[piece].wanted_size(),
        tolerance,
        source: reply.int_at("source_id"),
        way,
      }

      if not @is_best(job, reply.int_at("minutes")) { return false }
      @jobs[reply.int_at("id")] = job
    }
    :approve(plan) => {
      edit job = @jobs[plan]
      job.status = "approved"
      job.approved_by = who.id
      job.approved_at = reply.text_at("approved_at")
    }
    :cancel(plan) => @jobs[plan].status = "canceled"
    :do_step(plan, number) => @finish_step(plan, number, reply)
    :do_step_in(plan, number, material) => {
      edit job = @jobs[plan]
      planned = replace(edit job.way[number - 1], material)
      if planned != material { job.replaced[number] = planned }
      @finish_step(plan, number, reply)
    }
  }

  true
}

fn Model.finish_step(edit self, plan: Int, number: Int, reply: Reply) {
  id = reply.int_at("steps.{number - 1}.made_id")
  @make(id, @jobs[plan].held(), @jobs[plan].way[number - 1])
  edit job = @jobs[plan]
  job.made.push(id)
  if job.made.size == job.way.size { @complete(plan, replacement: id) }
}

fn Model.make(edit self, id: Int, parent: Int, material: Size) {
  if @things[parent].kind == "mold" { @things[parent].uses -= 1 }
  @things[id] = Thing {
    kind: @shelf[material].makes.name,
    design: @things[parent].design,
    parent,
    material,
    size: made_from(@things[parent].size, @shelf[material]),
    uses: @shelf[material].uses else 0,
  }
}

fn Model.complete(edit self, plan: Int, replacement: Int) {
  @jobs[plan].status = "completed"
  @things[replacement].stands_in_for = @jobs[plan].target
  piece = @jobs[plan].piece
  @things[piece].replaced_by = replacement
  for id in @jobs.keys() {
    if @jobs[id].piece == piece and @jobs[id].status == "proposed" {
      @jobs[id].status = "superseded"
    }
  }
}

fn Model.break_plans(edit self, piece: Int, who: Person, reason: Str, keep: Int) {
  for place, id in @holders(piece) {
    if place >= keep { @jobs[id].break_off(who, reason) }
  }
}

fn Job.break_off(edit self, who: Person, reason: Str) {
  @status = "broken"
  @broken_by = who.id
  @broken_reason = reason
}

fn Model.is_best(self, job: Job, minutes: Int) -> Bool {
  sources = @free_relatives(job.piece)
  if not sources.has(job.source) or @has_a_clash_left(job) { return false }

  var is_mold = @things[job.source].kind == "mold"
  for at in job.way {
    if not @shelf[at].in_stock or (@shelf[at].makes == :mold) == is_mold { return false }
    is_mold = not is_mold
  }

  job.way.last() == @things[job.piece].material
    and @fits(job)
    and minutes == job.way.sum(at => @shelf[at].minutes)
    and @best(job.piece, job.tolerance, sources) == (minutes, job.way.size)
}

// ## Comparing it with the database

// A line for each piece, each clash and each plan.
pub fn Model.lines(self) -> List<Text> {
  things = @things.keys().sorted().map(id => {
    thing = @things[id]
    material = if thing.material is some(at) { "{@shelf[at].id}" } else { "0" }
    "{id} {thing.kind} {thing.design} {thing.parent} {material} {thing.size} {thing.condition} {thing.uses}"
  })

  bans = @bans.keys().sorted().map(id => {
    ban = @bans[id]
    material = if ban.material is some(at) { "{@shelf[at].id}" } else { "0" }
    "{id} {@shelf[ban.parent].id} {material} {ban.in_force}"
  })

  things + bans + @jobs.keys().sorted().map(id => {
    job = @jobs[id]
    (sizes, minutes) = (@sizes(job), job.way.sum(at => @shelf[at].minutes))
    steps = List.filled_by(job.way.size, at => {
      planned = if job.replaced.get(at + 1) is some(place) { "{@shelf[place].id}" } else { "0" }
      "{@shelf[job.way[at]].id}/{planned}/{sizes[at]}"
    })

    "{id} {job.status} {job.piece} {job.target} {job.source} {job.held()} {job.approved_by} {job.made} "
      + "{steps.join(" ")} {sizes[sizes.size - 1]} {minutes} {job.broken_by} {job.broken_reason}"
  })
}

// Replacements aren't stored, so this asks the server.
pub fn Model.shows_replacements(self, client: TestClient) -> Bool {
  @things.all((id, thing) => {
    shown = json.parse(client.get("/pieces/{id}").body)
    shown.at("replaced_by_id").opt_int() == thing.replaced_by
  })
}

pub fn saved_lines() -> List<Text> {
  things = test_db.rows("""
    select concat_ws(' ', id, kind, design_id, coalesce(parent_id, 0), coalesce(material_id, 0),
      (size_mm * 1000)::bigint, condition, coalesce(uses_left, 0))
    from piece order by id
    """)
  bans = test_db.rows("""
    select concat_ws(' ', id, parent_material_id, coalesce(material_id, 0), in_force::text)
    from clash order by id
    """)
  jobs = test_db.rows("""
    select concat_ws(' ', id, status, piece_id, (target_mm * 1000)::bigint, source_id,
      coalesce(held_id, 0), coalesce(approved_by, 0),
      (select concat('[', string_agg(made_id::text, ', ' order by number), ']')
        from plan_step where plan_id = plan.id),
      (select string_agg(
          concat_ws('/', material_id, coalesce(planned_material_id, 0), (size_mm * 1000)::bigint),
          ' ' order by number)
        from plan_step where plan_id = plan.id),
      (size_mm * 1000)::bigint, minutes, coalesce(broken_by, 0), coalesce(broken_reason, '-'))
    from plan order by id
    """)
  (things + bans + jobs).filter_map(row => row[0])
}
