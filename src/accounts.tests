import keys
import tasks
import server/scenarios { TestClient, anonymous, wait }
import server/test_db
import ./studio { admin, hire, is_conflict, new_token_for, torn_mask, with_server }

with scenarios
with Keys, keys.KeyChecks = studio.test_keys()

test "only a supervisor hands out tokens, and a new token ends the last one" {
  with_server(() => {
    ann = hire("ann")
    expect anonymous().post("/accounts/2/token", "").status() == 401
    expect ann.post("/accounts", `{"name":"Ann again","role":"supervisor"}`).status() == 403
    expect ann.post("/accounts/2/token", "").status() == 403
    expect hire("sue", "supervisor").post("/accounts/2/token", "").status() == 201
    expect ann.post("/accounts/2/token", "").status() == 401
  })
}

test "only a supervisor lists the accounts, and the list has no tokens" {
  with_server(() => {
    expect hire("ann").get("/accounts").status() == 403
    expect admin().get("/accounts").json_at("items.1")
      == `{"id":2,"name":"ann","role":"technician"}`
  })
}

test "the admin's token is a setting, so nobody is given a second one" {
  with_server(() => {
    expect is_conflict(hire("sue", "supervisor").post("/accounts/1/token", ""), "set_at_startup")
    expect is_conflict(admin().post("/accounts/1/token", ""), "set_at_startup")
    expect admin().get("/accounts").status() == 200
  })
}

test "an account's name can't be blank" {
  with_server(() => {
    reply = admin().post("/accounts", `{"name":"  ","role":"supervisor"}`)
    expect reply.status() == 400 and reply.text_at("field") == "name"
    expect admin().get("/accounts").int_at("items.size") == 1
  })
}

// Sends the request with a body that takes a second to arrive, and meanwhile ends the token of this
// account. Returns the request's status.
fn status_if_token_ends(
  account: Int,
  client: TestClient,
  method: Str,
  path: Str,
  body: Str,
) -> Int {
  statuses = tasks.map_index(2, at => {
    if at == 0 {
      return client.with_slow_body(1s).call(method, path, body).status()
    }

    wait(300ms)
    admin().post("/accounts/{account}/token", "").status()
  })

  expect statuses[1] == 201
  statuses[0]
}

test "a supervisor whose token has ended can't finish a request for a new one" {
  with_server(() => {
    sue = hire("sue", "supervisor")
    expect status_if_token_ends(2, sue, "POST", "/accounts/2/token", "\{}") == 401
  })
}

test "no write is saved for a token that ended while the request was arriving" {
  with_server(() => {
    shop = torn_mask()
    _ = hire("sue", "supervisor")
    _ = hire("ann")

    // In this order, each of these works for a caller whose token is good.
    for (method, path, body) in [
      ("POST", "/accounts", `{"name":"Bob","role":"supervisor"}`),
      ("POST", "/accounts/3/token", `{}`),
      ("POST", "/pieces/{shop.mask}/plans", `{"tolerance_percent":0}`),
      ("POST", "/plans/1/approve", `{}`),
      ("POST", "/plans/1/steps/1", `{"name":"Mold"}`),
      ("POST", "/plans/1/cancel", `{}`),
      ("POST", "/pieces/{shop.sculpture}/molds", `{"name":"Mold","material_id":1}`),
      ("PATCH", "/pieces/{shop.mold}", `{"uses_left":1}`),
      ("POST", "/pieces/{shop.mold}/casts", `{"name":"Mask","material_id":2}`),
      ("POST", "/pieces/{shop.sculpture}/alterations", `{"name":"Longer ears"}`),
      ("POST", "/sculptures", `{"name":"Troll","size_mm":900}`),
      ("POST", "/materials", `{"name":"Wax","makes":"cast","shrinkage_percent":2,"minutes":9}`),
      ("PATCH", "/materials/{shop.foam}", `{"in_stock":false}`),
      ("POST", "/clashes", `{"parent_material_id":1,"reason":"it crumbles"}`),
      ("POST", "/clashes/1/lift", `{}`),
    ] {
      (sue, before) = (new_token_for("sue", 2), all_but_sues_token())
      expect (path, status_if_token_ends(2, sue, method, path, body)) == (path, 401)
      expect all_but_sues_token() == before

      slow = new_token_for("sue", 2).with_slow_body(1s)
      expect slow.call(method, path, body).status() is 200 | 201
      expect all_but_sues_token() != before
    }
  })
}

fn all_but_sues_token() -> List<Text> {
  rows = test_db.rows("""
    select account::text from account where id <> 2
    union all select material::text from material
    union all select clash::text from clash
    union all select piece::text from piece
    union all select plan::text from plan
    union all select plan_step::text from plan_step
    order by 1
    """)
  rows.filter_map(row => row[0])
}
