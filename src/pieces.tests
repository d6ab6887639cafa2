import keys
import tasks
import server/scenarios
import ./studio {
  admin, cast, is_conflict, mark, mold, readme_example, rework, sculpt, set_uses, stock,
  try_to_take, with_server,
}

with scenarios
with Keys, keys.KeyChecks = studio.test_keys()

test "shrinkage builds up through the generations, and each has the sculpture's design" {
  with_server(() => {
    (silicone, resin) = (stock("mold", 1), stock("cast", 10))
    goblin = sculpt(300)
    master = cast(mold(goblin, silicone), resin)
    second = admin().get("/pieces/{cast(mold(master, silicone), resin)}")
    expect admin().get("/pieces/{master}").json_at("size_mm") == "267.300"
    expect second.json_at("size_mm") == "238.164" and second.int_at("design_id") == goblin

    _ = mold(sculpt(80), silicone)
    expect admin().get("/pieces").int_at("items.size") == 7
    expect admin().get("/pieces?design_id={goblin}&kind=mold").int_at("items.size") == 2
  })
}

test "molds come from positives, and casts from molds" {
  with_server(() => {
    (silicone, resin) = (stock("mold", 1), stock("cast", 10))
    goblin = sculpt(300)
    first_mold = mold(goblin, silicone)
    expect is_conflict(try_to_take(goblin, "casts", resin), "wrong_kind")
    expect is_conflict(try_to_take(first_mold, "molds", silicone), "wrong_kind")
    expect is_conflict(try_to_take(cast(first_mold, resin), "casts", resin), "wrong_kind")
    expect try_to_take(goblin, "molds", resin).status() == 400
    expect try_to_take(goblin, "molds", 99).status() == 400
    expect try_to_take(99, "molds", silicone).status() == 404
    expect is_conflict(try_to_take(sculpt(100000), "molds", stock("mold", -1)), "wrong_size")
  })
}

test "when five technicians cast from a mold with two uses, two succeed" {
  with_server(() => {
    resin = stock("cast", 0)
    id = mold(sculpt(300), stock("mold", 0, uses: 2))
    replies = tasks.map_index(5, _ => try_to_take(id, "casts", resin))
    expect replies.count(reply => reply.status() == 201) == 2
    expect replies.count(reply => is_conflict(reply, "worn_out")) == 3
    expect admin().get("/pieces/{id}").int_at("uses_left") == 0
  })
}

test "a retry doesn't wear a mold twice, even if a reply is lost" {
  with_server(() => {
    id = mold(sculpt(300), stock("mold", 0, uses: 2))
    body = json.object().text("name", "Mask").int("material_id", stock("cast", 0)).finish()
    ann = admin().with_header("idempotency-key", "k")
    _ = simulate(only: [:lost_reply], () => ann.post("/pieces/{id}/casts", body))
    expect ann.post("/pieces/{id}/casts", body).status() == 201
    expect admin().get("/pieces/{id}").int_at("uses_left") == 1
  })
}

test "nothing is taken from a damaged or lost piece until it's back" {
  with_server(() => {
    (goblin, silicone) = (sculpt(300), stock("mold", 1))
    for condition in ["damaged", "lost"] {
      expect mark(goblin, condition).text_at("condition") == condition
      expect is_conflict(try_to_take(goblin, "molds", silicone), "not_intact")
      expect admin().get("/pieces?condition={condition}").int_at("items.size") == 1
      expect admin().get("/pieces?condition=intact").int_at("items.size") == 0
    }

    _ = mark(goblin, "intact")
    expect try_to_take(goblin, "molds", silicone).status() == 201
  })
}

test "a technician corrects a mold's uses and its name, and nothing else changes" {
  with_server(() => {
    (goblin, resin) = (sculpt(300), stock("cast", 1))
    id = mold(goblin, stock("mold", 1))
    _ = set_uses(id, 0)
    expect is_conflict(try_to_take(id, "casts", resin), "worn_out")

    _ = set_uses(id, 3)
    renamed = admin().patch("/pieces/{id}", `{"name":"Shelf 4"}`)
    expect renamed.text_at("name") == "Shelf 4" and renamed.int_at("uses_left") == 3
    expect admin().patch("/pieces/{id}", "\{}").body == renamed.body
    expect admin().patch("/pieces/{id}", `{"design_id":1}`).status() == 400
    expect set_uses(id, -1).status() == 400 and set_uses(goblin, 1).status() == 400
  })
}

test "an alteration starts a design, and what was taken before it keeps the earlier one" {
  with_server(() => {
    (goblin, silicone, clay) = (sculpt(300), stock("mold", 0), stock("cast", 10))
    early_mold = mold(goblin, silicone)
    long_ears = rework(goblin).int_at("id")
    expect long_ears != goblin
    expect admin().get("/pieces/{long_ears}").int_at("parent_id") == goblin
    expect try_to_take(mold(long_ears, silicone), "casts", clay).int_at("design_id") == long_ears
    expect try_to_take(early_mold, "casts", clay).int_at("design_id") == goblin

    reworked_cast = rework(cast(early_mold, clay))
    expect reworked_cast.int_at("design_id") == reworked_cast.int_at("id")
    expect reworked_cast.text_at("kind") == "sculpture"
    expect reworked_cast.json_at("size_mm") == "270.000"
    expect is_conflict(rework(early_mold), "wrong_kind")
  })
}

test "an altered piece never comes back" {
  with_server(() => {
    goblin = sculpt(300)
    expect mark(goblin, "altered").status() == 400
    _ = mark(goblin, "lost")
    expect is_conflict(rework(goblin), "not_intact")
    _ = mark(goblin, "damaged")
    expect rework(goblin).status() == 201

    expect is_conflict(try_to_take(goblin, "molds", stock("mold", 0)), "not_intact")
    expect is_conflict(mark(goblin, "intact"), "not_intact")
    expect is_conflict(rework(goblin), "not_intact")
  })
}

test "an alteration may change the size, and the altered piece can only be renamed" {
  with_server(() => {
    shop = readme_example()
    larger = admin().post("/pieces/1/alterations", `{"name":"Larger goblin","size_mm":320}`)
    expect larger.int_at("id") == 4 and larger.json_at("size_mm") == "320.000"
    expect larger.int_at("design_id") == 4 and larger.int_at("parent_id") == 1
    expect try_to_take(4, "molds", shop.plaster).json_at("size_mm") == "320.256"

    renamed = admin().patch("/pieces/1", `{"name":"Goblin, first look"}`)
    expect renamed.status() == 200 and renamed.text_at("condition") == "altered"
    expect renamed.json_at("broken_plan_ids") == "[]"

    refused = admin().patch("/pieces/1", `{"name":"Goblin again","condition":"intact"}`)
    expect is_conflict(refused, "not_intact")
    expect admin().get("/pieces/1").text_at("name") == "Goblin, first look"
  })
}
