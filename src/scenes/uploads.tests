// Uploading runs, and deleting those that no issued outlook uses.
import tasks
import server/scenarios { kill, Reply, start, TestClient, wait }
import /src/main { with_server }
import ./helpers/calls { january_run, new_member, upload }
import ./helpers/checks { expect_refusal }
import ./helpers/setups { admin_with_model, team_with_runs }

with scenarios

fn upload_once(client: TestClient, i: Int) -> Reply {
  keyed = client.with_header("idempotency-key", "key-{i}")
  upload(keyed, "CFS v{i} 2027-01-05 2027-01 2027-09", "file {i}")
}

test "an upload with impossible labels or no contents is refused" {
  with_server(() => {
    admin = admin_with_model()
    for (labels, status, code) in [
      ("cfs v2 2027-01-05 2027-01 2027-09", 409, "unknown_model"),
      ("CFS v2 1899-12-31 2027-01 2027-09", 400, "start_too_early"),
      ("CFS v2 2027-03-02 2027-03 2027-09", 400, "start_in_future"),
      ("CFS v2 2027-01-05 2027-09 2027-08", 400, "months_reversed"),
      ("CFS v2 2027-01-05 2026-12 2027-09", 400, "months_before_start"),
    ] {
      expect_refusal(upload(admin, labels, "rain"), status, code)
    }

    expect upload(admin, "CFS v2 2027-02-29 2027-03 2027-09", "rain").status() == 400
    expect upload(admin, "CFS .. 2027-01-05 2027-01 2027-09", "rain").status() == 400
    expect_refusal(upload(admin, january_run, ""), 400, "empty_file")

    // These are just inside the limits. It's 1 March, and after 10:00 UTC it's the 2nd somewhere.
    expect upload(admin, "CFS v2 1900-01-01 1900-01 1900-01", "rain").status() == 201
    wait(1h)
    expect upload(admin, "CFS v2 2027-03-02 2027-03 2027-09", "rain").status() == 201
  })
}

test "when two contributors upload the same run at once, one is told that it exists" {
  with_server(() => {
    admin = admin_with_model()
    clients = [admin, new_member(admin, "bo", :contributor)]
    replies =
      simulate(only: [], () => tasks.map_index(2, i => upload(clients[i], january_run, "file {i}")))
    winner = replies.find_where(reply => reply.status() == 201) else panic("neither was saved")
    expect_refusal(replies[1 - winner], 409, "duplicate_run")
    expect admin.get(replies[winner].text_at("download")).body == "file {winner}"
  })
}

// This runs many times, each with a different crash, power loss or disk fault inside `simulate`.
test "whatever fails, an acknowledged upload is kept and a retry doesn't save it twice" {
  set_time_limit(120s)
  with_server(() => {
    admin = admin_with_model()
    replies = simulate(() => tasks.map_index(2, i => upload_once(admin, i)))
    for i, reply in replies {
      if reply.end is :status(201) {
        expect admin.get(reply.text_at("download")).body == "file {i}"
      }
    }

    for i in 0..2 {
      retry = upload_once(admin, i)
      expect retry.status() == 201 and admin.get(retry.text_at("download")).body == "file {i}"
    }

    expect admin.get("/runs").int_at("runs.size") == 2
  })
}

test "a repeated upload gets the first reply and stores nothing, even if the run was deleted" {
  with_server(() => {
    (bo, labels) = (team_with_runs().contributor, "A 2 2001-01-01 2001-01 2001-07")
    keyed = bo.with_header("idempotency-key", "one key")
    first = upload(keyed, labels, "rain")
    id = first.text_at("id")
    expect bo.delete("/runs/{id}").status() == 204
    repeat = upload(keyed, labels, "rain")
    expect repeat.status() == 201 and repeat.body == first.body
    expect bo.get("/runs/{id}").status() == 404 and bo.get("/runs").int_at("runs.size") == 24

    again = upload(bo.with_header("idempotency-key", "another key"), labels, "rain")
    expect again.status() == 201 and again.text_at("id") != id
  })
}

test "a run outlasts its contributor, and only they or an admin can delete it" {
  with_server(() => {
    admin = admin_with_model()
    (ann, bo) = (new_member(admin, "ann", :contributor), new_member(admin, "bo", :contributor))
    wrong = upload(ann, january_run, "wrong")
    expect bo.delete("/runs/{wrong.text_at("id")}").status() == 403
    expect ann.delete("/runs/{wrong.text_at("id")}").status() == 204

    right = upload(ann, january_run, "right")
    expect admin.delete("/members/{right.text_at("contributor")}").status() == 204
    wait(72h)  // By then the store has erased what it kept of the member.
    kill()
    start([])
    expect bo.get(wrong.text_at("download")).status() == 404
    expect bo.get(right.text_at("download")).body == "right"

    expect_refusal(admin.delete("/models/CFS"), 409, "has_runs")
    expect admin.delete("/runs/{right.text_at("id")}").status() == 204
    expect bo.delete("/models/CFS").status() == 403
    expect admin.delete("/models/CFS").status() == 204
  })
}
