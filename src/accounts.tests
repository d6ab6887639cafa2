import keys
import tasks
import server/scenarios { TestClient, anonymous, wait }
import ./studio { admin, hire, is_conflict, with_server }

with scenarios
with Keys, keys.KeyChecks = studio.test_keys()

test "only a supervisor hands out tokens, and a new token ends the last one" {
  with_server(() => {
    ann = hire("ann")
    expect anonymous().post("/accounts/2/token", "").status() == 401
    expect ann.post("/accounts", `{"name":"Ann again","role":"supervisor"}`).status() == 403
    expect ann.post("/accounts/2/token", "").status() == 403
    expect hire("sue", "supervisor").post("/accounts/2/token", "").status() == 201
    expect ann.post("/accounts/2/token", "").status() == 401
  })
}

test "only a supervisor lists the accounts, and the list has no tokens" {
  with_server(() => {
    expect hire("ann").get("/accounts").status() == 403
    expect admin().get("/accounts").json_at("items.1")
      == `{"id":2,"name":"ann","role":"technician"}`
  })
}

test "the admin's token is a setting, so nobody is given a second one" {
  with_server(() => {
    expect is_conflict(hire("sue", "supervisor").post("/accounts/1/token", ""), "set_at_startup")
    expect is_conflict(admin().post("/accounts/1/token", ""), "set_at_startup")
    expect admin().get("/accounts").status() == 200
  })
}

// Sends the request with a body that takes a second to arrive, and meanwhile ends the token of this
// account. Returns the request's status.
fn status_if_token_ends(
  account: Int,
  client: TestClient,
  method: Str,
  path: Str,
  body: Str,
) -> Int {
  statuses = tasks.map_index(2, at => {
    if at == 0 {
      return client.with_slow_body(1s).call(method, path, body).status()
    }

    wait(300ms)
    admin().post("/accounts/{account}/token", "").status()
  })

  expect statuses[1] == 201
  statuses[0]
}

test "a supervisor whose token has ended can't finish a request for a new one" {
  with_server(() => {
    sue = hire("sue", "supervisor")
    expect status_if_token_ends(2, sue, "POST", "/accounts/2/token", "\{}") == 401
  })
}
