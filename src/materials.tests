import keys
import server/scenarios
import ./studio { admin, hire, is_conflict, with_server }

with scenarios
with Keys, keys.KeyChecks = studio.test_keys()

const plaster: Str =
  `{"name":"Plaster","makes":"mold","shrinkage_percent":-0.08,"minutes":90,"uses":8}`

test "a technician adds a material, once" {
  with_server(() => {
    ann = hire("ann")
    added = ann.post("/materials", plaster)
    expect added.status() == 201
    expect added.json_at("shrinkage_percent") == "-0.080" and added.int_at("uses") == 8
    expect is_conflict(ann.post("/materials", plaster), "name_taken")
  })
}

test "a material that makes no sense is refused" {
  with_server(() => {
    for (good, bad) in [
      ("Plaster", " "),
      ("-0.08", "100"),
      ("-0.08", "-100.001"),
      ("-0.08", "0.0001"),
      ("90", "0"),
      (":8", ":0"),
      (":8", ":null"),
      ("mold", "cast"),
      ("mold", "sculpture"),
    ] {
      expect admin().post("/materials", plaster.replace(good, bad)).status() == 400
    }
  })
}
