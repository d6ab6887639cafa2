import keys
import server/scenarios
import ./studio { admin, hire, is_conflict, with_server }

with scenarios
with Keys, keys.KeyChecks = studio.test_keys()

const plaster: Str =
  `{"name":"Plaster","makes":"mold","shrinkage_percent":-0.08,"minutes":90,"uses":8}`

test "a technician adds a material, once" {
  with_server(() => {
    ann = hire("ann")
    added = ann.post("/materials", plaster)
    expect added.status() == 201
    expect added.json_at("shrinkage_percent") == "-0.080" and added.int_at("uses") == 8
    expect is_conflict(ann.post("/materials", plaster), "name_taken")
  })
}

test "a material that makes no sense is refused" {
  with_server(() => {
    for (good, bad) in [
      ("Plaster", " "),
      ("-0.08", "100"),
      ("-0.08", "-100.001"),
      ("-0.08", "0.0001"),
      ("90", "0"),
      (":8", ":0"),
      (":8", ":null"),
      ("mold", "cast"),
      ("mold", "sculpture"),
    ] {
      expect admin().post("/materials", plaster.replace(good, bad)).status() == 400
    }
  })
}

test "a material that's out of stock is still listed, and its name is free" {
  with_server(() => {
    ann = hire("ann")
    path = "/materials/{ann.post("/materials", plaster).int_at("id")}"
    expect ann.patch(path, `{"in_stock":false}`).json_at("in_stock") == "false"
    expect ann.patch(path, `{"in_stock":true}`).json_at("in_stock") == "true"

    _ = ann.patch(path, `{"in_stock":false}`)
    expect ann.post("/materials", plaster).status() == 201
    expect is_conflict(ann.patch(path, `{"in_stock":true}`), "name_taken")
    expect ann.get("/materials").int_at("items.size") == 2
    expect ann.patch("/materials/99", `{"in_stock":true}`).status() == 404
  })
}
