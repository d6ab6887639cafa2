import keys
import server/scenarios { anonymous, becomes_true, set_peer, wait }
import ./studio { with_server }

with scenarios
with Keys, keys.KeyChecks = studio.test_keys()

// A monitor has no token, and doesn't wait long.
fn health() -> Int { anonymous().with_timeout(2s).get("/healthz").status() }

test "the health check is 503 while the database is down, and 200 once it's back" {
  with_server(() => {
    expect health() == 200
    set_peer("sql", :down)
    wait(2s)
    expect health() == 503

    set_peer("sql", :ok)
    expect becomes_true(5s, () => health() == 200)
  })
}
