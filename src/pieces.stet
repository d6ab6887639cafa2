// The routes that record sculptures, and the molds and casts that descend from them.
import error
import format
import json { Json }
import sql
import server/db { Page, Tx }
import server/http { Created }
import server/owned
import server/row
import server/row_ids { Id }
import server/verbs { Verbs }
import ./access { Bearer, Materials, Member, Pieces }
import ./labels { Label }
import ./lifecycle { BrokenReason }
import ./materials
import ./workshop/material { Material, Product, Uses }
import ./workshop/piece { Condition, Kind, Obstacle, Piece, gives }
import ./workshop/sizes { Millimeters }

pub fn add_routes(edit router: http.Router<Bearer>) {
  router.change("POST /sculptures", add_sculpture)
  router.change("POST /pieces/:id/alterations", alter)
  router.change("POST /pieces/:id/molds", add_mold)
  router.change("POST /pieces/:id/casts", add_cast)
  router.read("GET /pieces", list_pieces)
  router.query("GET /pieces/:id", show_piece)
  router.change("PATCH /pieces/:id", report)
}

// Reservations and replacements are read from the plans, so that they can't disagree. A piece's
// plans are carried out one at a time, though not always in the order of their ids, so its latest
// replacement is the newest piece that a completed one made.
pub fn all() -> sql.Rows<Piece> {
  """
    select piece.*,
      (select count(*) from {access.plans()} where plan.held_id = piece.id) as reservations,
      (select max((select made_id from {access.steps()} where plan_id = plan.id order by number desc limit 1))
        from {access.plans()} where plan.piece_id = piece.id and plan.status = 'completed') as replaced_by_id
    from {access.pieces()}
    """
}

pub fn find(edit tx: Tx, id: Id<Pieces>) -> Piece {
  tx.find<Piece>(all(), id) else fail error.not_found("there's no such piece")
}

pub fn refusal(obstacle: Obstacle) -> error.Error {
  match obstacle {
    :not_intact(condition) => error.conflict("the piece is {condition}", code: "not_intact")
    :worn_out => error.conflict("the mold has no casts left", code: "worn_out")
    :reserved => error.conflict("the piece is reserved for an approved plan", code: "reserved")
  }
}

// ## Reading

fn show_piece(_: Member, edit tx: Tx, id: Id<Pieces>) -> Piece { find(edit tx, id) }

data Filter is http.Query { design_id: Int?, kind: Kind?, condition: Condition? }

fn list_pieces(_: Member, filter: Filter, paging: owned.Wanted<100>) -> Page<Piece> {
  var rows = all()
  if filter.design_id is some(design_id) { rows = rows.where("design_id = {design_id}") }
  if filter.kind is some(kind) { rows = rows.where("kind = {kind}") }
  if filter.condition is some(condition) { rows = rows.where("condition = {condition}") }
  db.page<Piece>(rows, "id", paging.page())
}

// ## Sculptures

data NewSculpture is Json { name: Label, size_mm: Millimeters }

fn add_sculpture(_: Member, edit tx: Tx, new: NewSculpture) -> Created<Piece> {
  Created(start_design(edit tx, new, reworked_from: none))
}

data Alteration is Json { name: Label, size_mm: Millimeters? }

// The reworked piece gets a new id and a new design. Whatever was taken from it before keeps the
// earlier design, and nothing more can be taken under the old id.
fn alter(_: Member, edit tx: Tx, id: Id<Pieces>, change: Alteration) -> Created<Piece> {
  before = find(edit tx, id)
  if before.kind == :mold {
    fail error.conflict("a mold can't be resculpted", code: "wrong_kind")
  }

  if before.condition is :lost | :altered { fail refusal(:not_intact(before.condition)) }
  if before.reservations > 0 { fail refusal(:reserved) }

  tx.must_change("update {access.pieces()} set condition = 'altered' where id = {id}")
  new = NewSculpture { name: change.name, size_mm: change.size_mm else before.size_mm }
  Created(start_design(edit tx, new, reworked_from: id))
}

fn start_design(edit tx: Tx, new: NewSculpture, reworked_from: Id<Pieces>?) -> Piece {
  // A sculpture is its own design, so its id is needed before its row.
  id = row.required(tx.execute_one<Id<Pieces>>("select nextval('piece_id_seq')"))
  tx.execute("""
    insert into {access.pieces()} (id, name, kind, design_id, parent_id, size_mm)
    values ({id}, {new.name}, 'sculpture', {id}, {reworked_from}, {new.size_mm})
    """)
  find(edit tx, id)
}

// ## Molds and casts

data NewPiece is Json { name: Label, material_id: Id<Materials> }

fn add_mold(_: Member, edit tx: Tx, id: Id<Pieces>, new: NewPiece) -> Created<Piece> {
  Created(record(edit tx, id, :mold, new))
}

fn add_cast(_: Member, edit tx: Tx, id: Id<Pieces>, new: NewPiece) -> Created<Piece> {
  Created(record(edit tx, id, :cast, new))
}

fn record(edit tx: Tx, parent_id: Id<Pieces>, product: Product, new: NewPiece) -> Piece {
  material = materials.named(edit tx, new.material_id)
  error.check(material.makes == product, "that isn't a {product} material")
  take_from(edit tx, find(edit tx, parent_id), material, new.name)
}

// Records a new mold or cast. A cast takes one of its mold's uses.
pub fn take_from(edit tx: Tx, parent: Piece, material: Material, name: Str) -> Piece {
  if gives(parent.kind) != material.makes {
    fail error.conflict("a {parent.kind} doesn't give a {material.makes}", code: "wrong_kind")
  }

  if parent.obstacle() is some(obstacle) { fail refusal(obstacle) }
  size = sizes.shrink(parent.size_mm, material.shrinkage_percent)
    else fail error.conflict("the piece would be under 0.001 mm or over 100 m", code: "wrong_size")

  if parent.kind == :mold {
    tx.must_change("update {access.pieces()} set uses_left = uses_left - 1 where id = {parent.id}")
  }

  id = row.required(tx.execute_one<Id<Pieces>>("""
    insert into {access.pieces()} (name, kind, design_id, parent_id, material_id, size_mm, uses_left)
    values (
      {name}, {material.makes}, {parent.design_id}, {parent.id}, {material.id}, {size}, {material.uses})
    returning id
    """))
  find(edit tx, id)
}

// ## Damage and wear

data Report { name: Label?, condition: Condition?, uses_left: Uses? }
Report is Json { null_is_none = false }

data Reported is Json { piece: format.Flat<Piece>, broken_plan_ids: List<Int> }

// Damage has already happened, so a reservation never stops it from being recorded.
fn report(caller: Member, edit tx: Tx, id: Id<Pieces>, seen: Report) -> Reported {
  before = find(edit tx, id)
  error.check(seen.uses_left is none or before.kind == :mold, "only a mold has uses")
  error.check(seen.condition != :altered, "record an alteration at /pieces/:id/alterations")
  if before.condition == :altered and seen.condition is not none {
    fail refusal(:not_intact(:altered))
  }

  after = Piece {
    ..copy before,
    name: seen.name else before.name,
    condition: seen.condition else before.condition,
    uses_left: seen.uses_left else before.uses_left,
  }

  tx.must_change("""
    update {access.pieces()}
    set name = {after.name}, condition = {after.condition}, uses_left = {after.uses_left}
    where id = {id}
    """)
  broken_plan_ids = break_excess_plans(edit tx, after, caller.account_id)
  Reported { piece: format.Flat(find(edit tx, id)), broken_plan_ids }
}

// Breaks the plans that the piece can no longer serve, the latest approved first. Returns their
// ids.
fn break_excess_plans(edit tx: Tx, held: Piece, account_id: Int) -> List<Int> {
  reason = why_overbooked(held) else return []
  ids = tx.all<Int>("""
    select id from {access.plans()} where held_id = {held.id}
    order by approved_at desc, id desc limit {held.overbooking()}
    """)
  lifecycle.break_all(edit tx, ids, account_id, reason)
  ids
}

// Returns none if the piece can serve all of its plans, as an altered one always can, having none.
fn why_overbooked(held: Piece) -> BrokenReason? {
  if held.overbooking() == 0 { return none }
  match held.condition {
    :damaged => :damaged
    :lost => :lost
    :intact => :worn
    :altered => panic("an altered piece is never reserved")
  }
}
