// GET /runs, and its pages.
import sim
import server/scenarios { anonymous, kill, power_loss, Reply, start, TestClient }
import /src/main { with_server }
import ./helpers/calls {
  column, issue, january_run, log_in, run_id, set_limit, upload, upload_yearly,
}
import ./helpers/checks { expect_refusal }
import ./helpers/setups { add_newer_forecast, admin_with_model, team_with_runs }

with scenarios

fn expect_runs_of_a(page: Reply, first_year: Int, count: Size) {
  expect column(page, "runs", "model") == List<Text>.filled(count, "A")
  expect column(page, "runs", "start") == List.filled_by(count, i => "{first_year + i}-01-01")
}

// A model's name is the start of another's, so that one list could be taken for the other.
table RunList | query: Str {
  everyone    | ""
  of_a        | "model=A&"
  of_ab       | "model=AB&"
}

// Returns the admin, who has uploaded three runs each of A and AB.
fn admin_with_short_lists() -> TestClient {
  admin = log_in("boss")
  for model in ["A", "AB"] {
    expect set_limit(admin, model, 1).status() == 201
    _ = upload_yearly(admin, "{model} 1", "01-01", [2001, 2002, 2003])
  }

  admin
}

// Returns every `next` that the list has.
fn nexts_of(client: TestClient, list: RunList) -> List<Text> {
  count = client.get("/runs?{list.query}").int_at("runs.size")
  List.filled_by(count - 1, i => client.get("/runs?{list.query}limit={i + 1}").text_at("next"))
}

test "runs are listed in pages, for all models or one" {
  with_server(() => {
    admin = admin_with_model()
    expect set_limit(admin, "CFS2", 1).status() == 201
    expect admin.get("/models").json_at("models.1") == `{"name":"CFS2","run_limit":1}`
    for labels in [
      "CFS2 v1 2027-01-01 2027-01 2027-09",
      january_run,
      "CFS v2 2026-01-05 2026-01 2026-09",
    ] {
      expect upload(admin, labels, "rain").status() == 201
    }

    expect admin.get("/runs").int_at("runs.size") == 3
    first = admin.get("/runs?model=CFS&limit=1")
    second = admin.get("/runs?model=CFS&limit=1&from={first.text_at("next")}")
    expect first.text_at("runs.0.start") == "2026-01-05"
    expect second.text_at("runs.0.start") == "2027-01-05" and second.json_at("next") == "null"
    expect admin.get("/runs/{first.text_at("runs.0.id")}").body
      == first.json_at("runs.0").trim_suffix("}") + `,"withdrawn":false,"issued_in":[]}`
  })
}

test "a page has 1 to 1,000 runs, and a next only if more are left" {
  with_server(() => {
    ann = team_with_runs().analyst
    for limit in ["0", "1001", "x"] {
      expect_refusal(ann.get("/runs?limit={limit}"), 400, "bad_request", "limit")
    }

    for limit in [24, 1_000] {
      whole = ann.get("/runs?limit={limit}")
      expect whole.int_at("runs.size") == 24 and whole.json_at("next") == "null"
    }

    last = ann.get("/runs?from={ann.get("/runs?limit=23").text_at("next")}")
    expect column(last, "runs", "id") == [run_id(ann, "B", "2026-01-01")]
  })
}

test "a list of runs refuses an empty model" {
  with_server(() => {
    ann = team_with_runs().analyst
    for query in ["model=", "model", "limit=5&model=&from=", "model=B&model="] {
      expect_refusal(ann.get("/runs?{query}"), 400, "bad_request", "model")
    }

    expect anonymous().get("/runs?model=").status() == 401
    expect ann.get("/runs?model=B").int_at("runs.size") == 12
    expect ann.get("/runs?model=C").body == `{"runs":[],"next":null}`
  })
}

test "from has to be a next of the same list, which outlasts its runs and a restart" {
  with_server(() => {
    team = team_with_runs()
    (ann, doubtful) = (team.analyst, add_newer_forecast(team).newer_a)
    _ = issue(ann, "FMA", "leave_out={doubtful}")
    first = ann.get("/runs?limit=5")
    expect_runs_of_a(first, 2015, 5)
    expect ann.get("/runs?limit=5&from=").body == first.body

    next = first.text_at("next")
    for from in ["2020", "null", doubtful, next[..next.size - 1], "{next}x"] {
      expect_refusal(ann.get("/runs?limit=5&from={from}"), 400, "bad_request", "from")
    }

    expect_refusal(ann.get("/runs?model=B&from={next}"), 400, "bad_request", "from")

    for id in column(first, "runs", "id") {
      expect team.contributor.delete("/runs/{id}").status() == 204
    }

    kill()
    start([])
    expect_runs_of_a(ann.get("/runs?limit=3&from={next}"), 2020, 3)
  })
}

test "a from is accepted just if it's empty or the list gave it" (drawn: Text) {
  set_time_limit(120s)
  with_server(() => {
    admin = admin_with_short_lists()
    var candidates = RunList.all.flat_map(list => nexts_of(admin, list)) + [drawn]
    real = copy candidates[Sim.below(candidates.size - 1)]
    for _ in 0..8 {
      at = Sim.below(real.size)
      (before, after) = (real[..at], real[at + 1..])
      candidates.append(["{before}", "{before}{drawn}{after}", "{before}{drawn}{real[at..]}"])
    }

    candidates.append(["{real}{drawn}", real.upper_ascii(), "{real}=", " {real}"])
    for list in RunList.all {
      nexts = nexts_of(admin, list)
      for from in candidates {
        reply = admin.get("/runs?{list.query}from={from.percent_encode()}")
        if from.is_empty() or nexts.has(from) {
          expect reply.status() == 200
        } else {
          expect_refusal(reply, 400, "bad_request", "from")
        }
      }
    }
  })
}

test "a next gives just the later runs, whichever are deleted" (
  list: RunList,
  is_deleted: [Bool; 6],
) {
  set_time_limit(120s)
  with_server(() => {
    admin = admin_with_short_lists()
    ids = column(admin.get("/runs?{list.query}"), "runs", "id")
    nexts = nexts_of(admin, list)
    deleted = ids.filter(id => is_deleted[ids.find(id) else panic("it's one of them")])
    for id in deleted { expect admin.delete("/runs/{id}").status() == 204 }
    power_loss()
    start([])
    for i, next in nexts {
      page = admin.get("/runs?{list.query}from={next}")
      expect column(page, "runs", "id") == ids[i + 1..].filter(id => not deleted.has(id))
      expect page.json_at("next") == "null"
    }
  })
}

// If the store's cursors ever change, as with a new index, an old one would pass its checksum and
// give the first page. Change the checksum in that release, so that old ones are refused.
test "a next that's in use doesn't start its list over" {
  with_server(() => {
    admin = admin_with_short_lists()
    after_a_of_2001 =
      "2RpWDzEAogfRoQGhD4AwNjY0NzgyYWE4MjI3ODg4MTY5YmYwZGQ5N2ZhZWRiMQ.1c1182be776dec99"
    expect_runs_of_a(admin.get("/runs?model=A&from={after_a_of_2001}"), 2002, 2)
  })
}
