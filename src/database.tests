// The database has to refuse these by itself, in case a later route forgets to.
import keys
import sql
import server/scenarios
import server/test_db
import ./workshop/sizes { Length }
import ./studio { ask, decide, mark, mold, rework, sculpt, stock, torn_mask, with_server }

with scenarios
with Keys, keys.KeyChecks = studio.test_keys()

// Runs the statement, and returns the database's objection if it has one.
fn objection(statement: Sql) -> Text? {
  with db.Pool = db.new_pool(), db.Db = test_db.of_scene() {
    _ = db.execute(db.unchecked(statement)) catch e { return e.operator_message() }
    none
  }
}

fn breaks(rule: Str, statement: Sql) -> Bool {
  objection(statement) is some(message) and message.contains(rule)
}

test "the database refuses what would break a rule" {
  with_server(() => {
    shop = torn_mask()
    (first, second) = (ask(shop.mask, 0).int_at("id"), ask(shop.mold, 0).int_at("id"))
    _ = decide(first, "approve")
    altered = sculpt(300)
    stranger = rework(altered).int_at("id")

    expect breaks("never_overbooked", "update plan set held_id = {shop.mold} where id = {first}")
    expect breaks(
      "never_overbooked",
      "update plan set status = 'approved', held_id = source_id where id = {second}",
    )
    expect breaks(
      "never_overbooked",
      "update piece set condition = 'lost' where id = {shop.sculpture}",
    )
    expect breaks("within_tolerance", "update plan set size_mm = 270.001 where id = {first}")
    expect breaks(
      "alteration_is_final",
      "update piece set condition = 'intact' where id = {altered}",
    )
    expect breaks(
      "lineage_is_final",
      "update piece set design_id = {stranger} where id = {shop.mold}",
    )

    expect objection(a_cast(shop.mold, shop.sculpture, shop.foam)) is none
    expect breaks("piece_follows_its_parent", a_cast(shop.mold, stranger, shop.foam))
    expect breaks("piece_follows_its_parent", a_cast(shop.mask, shop.sculpture, shop.foam))

    expect objection(copy_of_plan(first, source: shop.mold)) is none
    expect breaks("plan_keeps_the_design", copy_of_plan(first, source: stranger))
  })
}

test "the database refuses a size that doesn't follow from the parent's" {
  with_server(() => {
    shop = torn_mask()
    expect breaks("size_follows_the_parent", a_cast(shop.mold, shop.sculpture, shop.foam, 270.001))
    expect breaks("size_follows_the_parent", a_cast(shop.mold, shop.sculpture, shop.foam, 269.999))

    // It rounds half a micrometer up, as the service does.
    (speck, halving) = (sculpt(0.003), stock("cast", 50))
    speck_mold = mold(speck, shop.plaster)
    expect breaks("size_follows_the_parent", a_cast(speck_mold, speck, halving, 0.001))
    expect objection(a_cast(speck_mold, speck, halving, 0.002)) is none
  })
}

test "the database lets nothing about a material change but its stock" {
  with_server(() => {
    _ = torn_mask()
    expect breaks("only_stock_changes", "update material set shrinkage_percent = 9.999")
    expect breaks("only_stock_changes", "update material set minutes = minutes + 1")
    expect breaks("only_stock_changes", "update material set uses = uses + 1")
    expect breaks("only_stock_changes", "update material set makes = 'cast', uses = null")
    expect objection("update material set in_stock = false") is none
  })
}

test "the database keeps an altered piece's descendants out of the earlier design" {
  with_server(() => {
    shop = torn_mask()
    a_mold: Sql = """
      insert into piece (name, kind, parent_id, design_id, material_id, size_mm, uses_left)
      values ('Mold', 'mold', {shop.sculpture}, {shop.sculpture}, {shop.plaster}, 300, 3)
      """
    expect objection(a_mold) is none
    expect breaks("rework_ends_the_old_shape", a_rework(shop.sculpture))

    _ = rework(shop.sculpture)
    expect breaks("taken_from_an_intact_piece", a_mold)
    expect objection(a_rework(shop.sculpture)) is none

    _ = mark(shop.mold, "lost")
    expect breaks("taken_from_an_intact_piece", a_cast(shop.mold, shop.sculpture, shop.foam))
    expect breaks("pieces_are_kept", "delete from piece where id = {shop.mask}")
  })
}

fn a_cast(parent: Int, design: Int, material: Int, size: Length = 270) -> Sql {
  """
    insert into piece (name, kind, parent_id, design_id, material_id, size_mm)
    values ('Mask', 'cast', {parent}, {design}, {material}, {size})
    """
}

fn a_rework(parent: Int) -> Sql {
  """
    insert into piece (id, name, kind, parent_id, design_id, size_mm)
    values (1000, 'Longer ears', 'sculpture', {parent}, 1000, 300)
    """
}

fn copy_of_plan(id: Int, source: Int) -> Sql {
  """
    insert into plan (
      piece_id, material_id, target_mm, tolerance_percent, source_id, size_mm, minutes, proposed_by)
    select piece_id, material_id, target_mm, tolerance_percent, {source}, size_mm, minutes, proposed_by
    from plan where id = {id}
    """
}
