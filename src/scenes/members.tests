// Signing in, and adding, listing and removing members.
import tasks
import server/scenarios { anonymous, kill, power_loss, Reply, start, TestClient, wait }
import /src/main { with_server }
import ./helpers/calls {
  add_member, column, issue, january_run, log_in, new_member, set_limit, try_issue, upload,
  upload_run,
}
import ./helpers/checks { expect_refusal }
import ./helpers/setups { admin_with_model, Team, team_with_runs, upload_forecasts }

with scenarios

// Returns "id name" for each member in a reply of GET /members, whether or not they're removed.
fn everyone_in(listed: Reply) -> List<Text> {
  ["members", "removed"]
    .flat_map(list => {
      (ids, names) = (column(listed, list, "id"), column(listed, list, "name"))
      List.filled_by(ids.size, i => "{ids[i]} {names[i]}")
    })
    .sorted()
}

test "logging out ends that token alone, and a restart doesn't bring it back" {
  with_server(() => {
    (first, second) = (log_in("boss"), log_in("boss"))
    expect first.post("/logout", "").status() == 204
    for _ in 0..2 {
      expect first.get("/models").status() == 401 and second.get("/models").status() == 200
      kill()
      start([])
    }
  })
}

test "a member replaces the password that the admin chose" {
  with_server(() => {
    ann = new_member(log_in("boss"), "ann", :analyst)
    change = `{"old_password":"ann password","new_password":"only mine now"}`
    expect ann.put("/me/password", change.replace("ann p", "bad p")).status() == 403
    expect ann.put("/me/password", change).status() == 200
    expect ann.get("/members").status() == 401
    expect anonymous().post("/login", `{"name":"ann","password":"ann password"}`).status() == 401
    login = anonymous().post("/login", `{"name":"ann","password":"only mine now"}`)
    expect login.text_at("role") == "analyst"
  })
}

test "a 21st login ends the token that has gone longest without a request" {
  with_server(() => {
    var clients = List<TestClient>()
    for _ in 0..20 {
      clients.push(log_in("boss"))
      wait(2m)
    }

    ended = each(0, 1)
    if ended == 1 { expect clients[0].get("/models").status() == 200 }
    wait(2m)
    clients.push(log_in("boss"))
    for i, client in clients {
      expect client.get("/models").status() == if i == ended { 401 } else { 200 }
    }
  })
}

test "only an admin adds members, removes them and sets limits" {
  with_server(() => {
    admin = log_in("boss")
    id = add_member(admin, "cy", :analyst).text_at("id")
    for member in [new_member(admin, "ann", :analyst), new_member(admin, "bo", :contributor)] {
      expect add_member(member, "dee", :analyst).status() == 403
      expect member.delete("/members/{id}").status() == 403
      expect set_limit(member, "CFS", 1).status() == 403
      expect member.get("/members").int_at("members.size") >= 3
    }

    expect add_member(admin, "cy", :admin).status() == 409
    cy = log_in("cy")
    expect admin.delete("/members/{id}").status() == 204
    expect admin.delete("/members/{id}").status() == 404
    expect cy.get("/members").status() == 401
  })
}

test "an admin can't remove themselves, or add a member with an unknown role or a short password" {
  with_server(() => {
    admin = log_in("boss")
    before = admin.get("/members")
    expect_refusal(admin.delete("/members/{before.text_at("members.0.id")}"), 409, "is_self")
    owner = `{"name":"cy","password":"cy password","role":"owner"}`
    expect_refusal(admin.post("/members", owner), 400, "bad_request", "role")
    short = `{"name":"cy","password":"k3#vq9z","role":"analyst"}`
    expect_refusal(admin.post("/members", short), 400, "bad_password")
    expect admin.get("/members").body == before.body and before.json_at("removed") == "[]"
  })
}

test "an admin is left, even when two remove each other at once" {
  with_server(() => {
    boss = log_in("boss")
    boss_id = boss.get("/members").text_at("members.0.id")
    expect boss.delete("/members/{boss_id}").status() == 409

    ann_id = add_member(boss, "ann", :admin).text_at("id")
    removals = [(boss, ann_id), (log_in("ann"), boss_id)]
    statuses = simulate(only: [], () => {
      tasks.map_index(2, i => removals[i].0.delete("/members/{removals[i].1}").status())
    })

    expect statuses.count(status => status == 204) == 1
  })
}

test "a removed member's name is kept, and is free for a new member" {
  with_server(() => {
    Team { admin, analyst, .. } = team_with_runs()
    expect analyst.get("/members").json_at("removed") == "[]"
    old_id = add_member(admin, "cid", :contributor).text_at("id")
    cid = log_in("cid")
    run = upload_run(cid, "B 2 2001-01-01")
    second = issue(cid, "second", "min_years=5")
    expect admin.delete("/members/{old_id}").status() == 204
    new_id = add_member(admin, "cid", :contributor).text_at("id")

    for _ in 0..2 {
      listed = analyst.get("/members")
      expect listed.json_at("removed") == "[\{\"id\":\"{old_id}\",\"name\":\"cid\"}]"
      expect column(listed, "members", "name") == ["boss", "ann", "bo", "cid"]
      expect listed.text_at("members.3.id") == new_id and new_id != old_id
      expect analyst.get("/runs/{run}").text_at("contributor") == old_id
      expect analyst.get("/issued/{second}").text_at("issued_by") == old_id
      expect cid.get("/members").status() == 401
      kill()
      wait(72h)  // By then the store has erased what it kept of the member.
      start([])
    }
  })
}

type Person = cid | dee
type MemberStep = contribute(Person) | remove(Person) | crash
type MemberSteps = List<MemberStep> where it.size <= 8

test "whoever comes and goes, each run and issued outlook has its member's name" (
  steps: MemberSteps,
) {
  set_time_limit(120s)
  with_server(() => {
    admin = log_in("boss")
    _ = upload_forecasts(admin, 1)
    var everyone: List<Text> = ["{admin.get("/members").text_at("members.0.id")} boss"]
    var ids = Map<Text, Text>()  // of the present members, by name
    for i, step in steps {
      match step {
        :contribute(person) => {
          if not ids.has(person.name) {
            id = add_member(admin, person.name, :contributor).text_at("id")
            everyone.push("{id} {person.name}")
            ids[person.name] = id
          }

          client = log_in(person.name)
          run = upload(client, "A v{i} 2001-01-01 2001-01 2001-07", "rain")
          summary = try_issue(client, "x{i}", "min_years=1")
          for id in [run.text_at("contributor"), summary.text_at("issued_by")] {
            expect everyone.has("{id} {person.name}")
          }
        }
        :remove(person) => if ids.swap_remove(person.name) is some(id) {
          expect admin.delete("/members/{id}").status() == 204
        }
        :crash => {
          power_loss()
          start([])
        }
      }

      listed = admin.get("/members")
      expect everyone_in(listed) == everyone.sorted()
      expect column(listed, "members", "id")[1..].sorted() == ids.values().sorted()
    }
  })
}

test "a member who's removed twice at once, as they upload and others look, is always named once" {
  set_time_limit(120s)
  with_server(() => {
    admin = admin_with_model()
    id = add_member(admin, "cid", :contributor).text_at("id")
    (cid, everyone) = (log_in("cid"), everyone_in(admin.get("/members")))
    replies = simulate(only: [], () => tasks.map_index(4, i => match i {
      0 | 1 => admin.delete("/members/{id}")
      2 => upload(cid, january_run, "rain")
      else => admin.get("/members")
    }))

    expect replies[..2].map(reply => reply.status()).sorted() == [204, 404]
    expect replies[2].status() == if admin.get("/runs").contains(id) { 201 } else { 401 }
    for listed in [replies[3], admin.get("/members")] { expect everyone_in(listed) == everyone }
  })
}

// This runs many times, each with a different crash, power loss or disk fault inside `simulate`.
test "whatever fails, a member who's being removed keeps their name" {
  set_time_limit(120s)
  with_server(() => {
    admin = log_in("boss")
    id = add_member(admin, "cid", :contributor).text_at("id")
    everyone = everyone_in(admin.get("/members"))
    removal = simulate(() => admin.delete("/members/{id}"))
    listed = admin.get("/members")
    expect everyone_in(listed) == everyone
    if removal.end is :status(204) { expect column(listed, "removed", "id") == [id] }
  })
}
