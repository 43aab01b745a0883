// These tests run the real server on a simulated network, disk and clock.
import server/scenarios { Reply, TestClient, anonymous, as_user, kill, start }

fn with_server(scenario: fn()) {
  scenarios.run(main, settings: ["ADMIN_NAME=boss", "ADMIN_PASSWORD=boss password"], scenario)
}

fn log_in(name: Str) -> TestClient {
  as_user(name)
    .with_login(anonymous().post("/login", "name={name}&password={name}+password", :form))
}

fn set_limit(client: TestClient, model: Str, limit: Int) -> Reply {
  client.put("/models/{model}", "\{\"run_limit\":{limit}}")
}

test "an admin registers a model, which survives a crash" with scenarios {
  with_server(() => {
    admin = log_in("boss")
    expect set_limit(anonymous(), "CFS", 2).status() == 401
    expect set_limit(admin, "CFS", 2).status() == 201
    expect set_limit(admin, "CFS", -1).status() == 400
    expect set_limit(admin, "CFS", 101).status() == 400
    expect set_limit(admin, "a%20b", 1).status() == 404

    kill()
    start([])
    changed = set_limit(admin, "CFS", 3)
    expect changed.status() == 200 and changed.int_at("run_limit") == 3
  })
}
