// These tests run the real server on a simulated network, disk and clock.
import json
import tasks
import server/scenarios { Reply, TestClient, anonymous, as_user, kill, start }

fn with_server(scenario: fn()) {
  scenarios.run(main, settings: ["ADMIN_NAME=boss", "ADMIN_PASSWORD=boss password"], scenario)
}

fn log_in(name: Str) -> TestClient {
  as_user(name)
    .with_login(anonymous().post("/login", "name={name}&password={name}+password", :form))
}

fn add_member(admin: TestClient, name: Str, role: Role) -> Reply {
  body = json.object().put("name", name).put("password", "{name} password").put("role", role.name)
  admin.post("/members", body.finish())
}

fn new_member(admin: TestClient, name: Str, role: Role) -> TestClient {
  expect add_member(admin, name, role).status() == 201
  log_in(name)
}

fn set_limit(client: TestClient, model: Str, limit: Int) -> Reply {
  client.put("/models/{model}", "\{\"run_limit\":{limit}}")
}

test "an admin registers a model, which survives a crash" with scenarios {
  with_server(() => {
    admin = log_in("boss")
    expect set_limit(anonymous(), "CFS", 2).status() == 401
    expect set_limit(admin, "CFS", 2).status() == 201
    expect set_limit(admin, "CFS", -1).status() == 400
    expect set_limit(admin, "CFS", 101).status() == 400
    expect set_limit(admin, "a%20b", 1).status() == 404

    kill()
    start([])
    changed = set_limit(admin, "CFS", 3)
    expect changed.status() == 200 and changed.int_at("run_limit") == 3
  })
}

test "only an admin adds members, removes them and sets limits" with scenarios {
  with_server(() => {
    admin = log_in("boss")
    id = add_member(admin, "cy", :analyst).text_at("id")
    for member in [new_member(admin, "ann", :analyst), new_member(admin, "bo", :contributor)] {
      expect add_member(member, "dee", :analyst).status() == 403
      expect member.delete("/members/{id}").status() == 403
      expect set_limit(member, "CFS", 1).status() == 403
      expect member.get("/members").int_at("members.size") >= 3
    }

    expect add_member(admin, "cy", :admin).status() == 409
    cy = log_in("cy")
    expect admin.delete("/members/{id}").status() == 204
    expect admin.delete("/members/{id}").status() == 404
    expect cy.get("/members").status() == 401
  })
}

test "a member replaces the password that the admin chose" with scenarios {
  with_server(() => {
    ann = new_member(log_in("boss"), "ann", :analyst)
    change = `{"old_password":"ann password","new_password":"only mine now"}`
    expect ann.put("/me/password", change.replace("ann p", "bad p")).status() == 403
    expect ann.put("/me/password", change).status() == 200
    expect ann.get("/members").status() == 401
    expect anonymous().post("/login", `{"name":"ann","password":"ann password"}`).status() == 401
    login = anonymous().post("/login", `{"name":"ann","password":"only mine now"}`)
    expect login.text_at("role") == "analyst"
  })
}

test "an admin is left, even when two remove each other at once" with scenarios {
  with_server(() => {
    boss = log_in("boss")
    boss_id = boss.get("/members").text_at("members.0.id")
    expect boss.delete("/members/{boss_id}").status() == 409

    ann_id = add_member(boss, "ann", :admin).text_at("id")
    removals = [(boss, ann_id), (log_in("ann"), boss_id)]
    statuses = simulate(only: [], () => {
      tasks.map_index(2, i => removals[i].0.delete("/members/{removals[i].1}").status())
    })

    expect statuses.count(status => status == 204) == 1
  })
}
