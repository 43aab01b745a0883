// Registering, listing and deleting models.
import tasks
import server/scenarios { anonymous, kill, start }
import /src/main { with_server }
import ./helpers/calls { column, january_run, log_in, set_limit, upload }
import ./helpers/setups { admin_with_model }

with scenarios

test "an admin registers a model, which survives a crash" {
  with_server(() => {
    admin = log_in("boss")
    expect set_limit(anonymous(), "CFS", 2).status() == 401
    expect set_limit(admin, "CFS", 2).status() == 201
    expect set_limit(admin, "CFS", -1).status() == 400
    expect set_limit(admin, "CFS", 101).status() == 400
    expect set_limit(admin, "a%20b", 1).status() == 404

    kill()
    start([])
    changed = set_limit(admin, "CFS", 3)
    expect changed.status() == 200 and changed.int_at("run_limit") == 3
  })
}

test "models are listed by name, and an unknown one can't be deleted" {
  with_server(() => {
    admin = log_in("boss")
    for model in ["B", "A"] { expect set_limit(admin, model, 1).status() == 201 }
    expect admin.delete("/models/Z").status() == 404
    expect column(admin.get("/models"), "models", "name") == ["A", "B"]
  })
}

test "a 101st model is refused, but the others can still be changed" {
  with_server(() => {
    admin = log_in("boss")
    for i in 1..=100 { expect set_limit(admin, "m{i}", 1).status() == 201 }
    expect set_limit(admin, "m101", 1).status() == 409
    expect set_limit(admin, "m100", 2).status() == 200
  })
}

test "when a model is deleted during an upload, only one of the two succeeds" {
  with_server(() => {
    admin = admin_with_model()
    statuses = simulate(only: [], () => tasks.map_index(2, i => {
      if i == 0 {
        upload(admin, january_run, "rain").status()
      } else {
        admin.delete("/models/CFS").status()
      }
    }))

    expect statuses == [201, 409] or statuses == [409, 204]
  })
}
