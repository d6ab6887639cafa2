// What one remake means for the next.
import keys
import server/scenarios
import ./studio { ask, carry_out, cast, is_conflict, mark, mold, sculpt, stock, with_server }

with scenarios
with Keys, keys.KeyChecks = studio.test_keys()

data Pair { plaster: Int, resin: Int, mold: Int, a: Int, b: Int }

// Casts A and B are 294 mm, and wore out their 300 mm mold. The sculpture is lost, and A is
// damaged.
fn two_casts() -> Pair {
  (plaster, resin) = (stock("mold", 0, minutes: 600, uses: 2), stock("cast", 2))
  sculpture = sculpt(300)
  old_mold = mold(sculpture, plaster)
  (a, b) = (cast(old_mold, resin), cast(old_mold, resin))
  _ = mark(sculpture, "lost")
  _ = mark(a, "damaged")
  Pair { plaster, resin, mold: old_mold, a, b }
}

// ## The wanted size

test "a remake of a remake is measured against the first piece" {
  with_server(() => {
    shop = two_casts()
    [m, c] = carry_out(ask(shop.a, 3)) else panic("it takes a mold and a cast")
    _ = cast(m, shop.resin)
    _ = mark(shop.b, "lost")
    _ = mark(c, "damaged")
    expect is_conflict(ask(c, 3), "no_plan")
  })
}
