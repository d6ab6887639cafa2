import keys
import server/scenarios { anonymous, becomes_true, set_peer, silence_connections, wait }
import ./studio { admin, with_server }

with scenarios
with Keys, keys.KeyChecks = studio.test_keys()

// A monitor has no token, and doesn't wait long.
fn health() -> Int { anonymous().with_timeout(2s).get("/healthz").status() }

test "the health check is 503 while the database is down, and 200 once it's back" {
  with_server(() => {
    expect health() == 200
    set_peer("sql", :down)
    wait(2s)
    expect health() == 503

    set_peer("sql", :ok)
    expect becomes_true(5s, () => health() == 200)
  })
}

test "however the database is lost, the health check promptly says what a request for data would" {
  with_server(() => {
    for _ in 0..2 {
      expect health() == 200
      if each(false, true) { silence_connections("sql") }
      set_peer("sql", each(:down, :stall, :drop))
      wait(2s)
      expect health() == 503 and admin().get("/pieces").status() >= 500
      wait(1h)
      expect health() == 503

      // Each core reuses its last answer for 250 ms.
      set_peer("sql", :ok)
      wait(300ms)
      for _ in 0..8 { expect health() == 200 }
      expect admin().get("/pieces").status() == 200
    }
  })
}
