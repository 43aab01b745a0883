// Issuing an outlook, and reading it back.
import json
import tasks
import server/scenarios { anonymous, move_clock, power_loss, start, wait }
import /src/main { with_server }
import ./helpers/calls {
  column, download_ids, fma_2026, get_outlook, issue, issued_ids, log_in, run_id, saved_outlook,
  set_limit, try_issue, upload_run, years_from,
}
import ./helpers/checks { expect_files, expect_refusal, expect_run, refusal_of_both }
import ./helpers/setups { Team, team_with_runs, upload_forecasts }

with scenarios

test "any member issues an outlook, and the latest is listed first" {
  with_server(() => {
    Team { admin, contributor, analyst } = team_with_runs()
    expect analyst.get("/issued").body == `{"issued":[]}`
    first = try_issue(analyst, "FMA-2026", "from_year=2016")
    members = admin.get("/members")
    ann_at = column(members, "members", "name").find("ann") else panic("Ann is a member")
    expect first.status() == 201 and first.text_at("issued_at").starts_with("2027-03-01T09:0")
    expect first.body
      == `{"id":`
        + first.json_at("id")
        + `,"name":"FMA-2026",`
        + `"issued_by":`
        + members.json_at("members.{ann_at}.id")
        + ","
        + `"issued_at":`
        + first.json_at("issued_at")
        + ","
        + `"first_month":"2026-02","last_month":"2026-04",`
        + `"min_years":10,"from_year":2016,"to_year":9999}`

    // Names are compared exactly, and the order doesn't depend on the clock.
    move_clock(-1h)
    second = try_issue(
      contributor,
      "fma-2026",
      "min_years=3&to_year=2020",
      season: "first_month=2026-03&last_month=2026-05",
    )
    expect second.int_at("min_years") == 3
    expect second.int_at("from_year") == 1900 and second.int_at("to_year") == 2020
    expect analyst.get("/issued").body == `{"issued":[` + "{second.body},{first.body}]}"
  })
}

test "an issued outlook stays as it was, whatever happens to runs, limits and members" {
  with_server(() => {
    Team { admin, contributor, analyst } = team_with_runs()
    summary = try_issue(analyst, "FMA-2026", "from_year=2016")
    path = "/issued/{summary.text_at("id")}"
    outlook = get_outlook(analyst, "from_year=2016")
    issued = analyst.get(path)
    expect issued.status() == 200
      and issued.header("content-type") == outlook.header("content-type")
    expect issued.body
      == summary.body.trim_suffix("}") + `,"withdrawn":[],"outlook":` + outlook.body + "}"
    expect outlook.json_at("years") == json.encode(years_from(2016, 2025))
    expect outlook.int_at("downloads.size") == 22
    for model in 0..2 {
      expect column(outlook, "models.{model}.excluded", "start") == ["2015-01-01"]
      expect column(outlook, "models.{model}.excluded", "reason") == ["year_not_used"]
    }

    expect anonymous().get(path).status() == 401
    expect analyst.get("/issued/unknown").status() == 404

    _ = upload_run(contributor, "A 1 2026-01-15")
    excluded = run_id(analyst, "A", "2015-01-01")
    expect contributor.delete("/runs/{excluded}").status() == 204
    expect analyst.get("/runs/{excluded}").status() == 404
    expect column(get_outlook(analyst, "from_year=2016"), "models.0.forecasts", "start")
      == ["2026-01-15"]
    expect analyst.get(path).body == issued.body

    expect set_limit(admin, "B", 0).status() == 200
    expect admin.delete("/members/{summary.text_at("issued_by")}").status() == 204
    wait(72h)  // By then the store has erased what it kept of the member.
    power_loss()
    start([])
    expect contributor.get(path).body == issued.body
  })
}

test "reading an issued outlook ignores a query and a body" {
  with_server(() => {
    ann = team_with_runs().analyst
    path = "/issued/{issue(ann, "X")}"
    issued = ann.get(path)
    expect issued.status() == 200 and issued.int_at("outlook.downloads.size") == 24
    expect ann.get("{path}?leave_out={run_id(ann, "A", "2026-01-01")}").body == issued.body
    expect ann.call("GET", path, "\{}").body == issued.body
  })
}

test "an outlook that can't be issued is refused, and nothing is saved" {
  with_server(() => {
    ann = team_with_runs().analyst
    x = issue(ann, "FMA-2026", "from_year=2016")
    expect_refusal(try_issue(ann, "FMA-2026", "from_year=2016"), 409, "duplicate_name")
    expect_refusal(try_issue(ann, "x", "from_year=2016&min_years=11"), 409, "empty_outlook")
    for name in ["min_year", "outlook", "Name"] {
      expect_refusal(try_issue(ann, "x", "from_year=2016&{name}=3"), 400, "unknown_name", name)
    }

    unnamed = ann.call_with_bytes("POST", "/issued?{fma_2026}&from_year=2016", "")
    expect_refusal(unnamed, 400, "bad_request", "name")
    for name in ["", "-a", "a%20b", "a".repeat(65)] {
      expect_refusal(try_issue(ann, name, "from_year=2016"), 400, "bad_request", "name")
    }

    for query in [
      "first_month=2026-02",
      "first_month=2026-02&last_month=2026-13",
      "first_month=2026-02&last_month=2027-02",
      "{fma_2026}&from_year=2016&min_years=0",
      "{fma_2026}&from_year=2016&to_year=2015",
      "{fma_2026}&from_year=2016&to_year=10000",
    ] {
      expect refusal_of_both(ann, season: query).status() == 400
    }

    expect try_issue(anonymous(), "x", "from_year=2016").status() == 401
    expect anonymous().get("/issued?name=x").status() == 401
    expect_refusal(ann.get("/issued?name=x"), 400, "unknown_name", "name")
    expect issued_ids(ann) == [x]
  })
}

test "a repeated issue gets the first reply, even if the outlook is now empty" {
  with_server(() => {
    Team { admin, analyst, .. } = team_with_runs()
    keyed = analyst.with_header("idempotency-key", "one key")
    first = try_issue(keyed, "FMA-2026", "from_year=2016")
    expect first.status() == 201
      and try_issue(keyed, "FMA-2026", "from_year=2016").body == first.body
    for model in ["A", "B"] { expect set_limit(admin, model, 0).status() == 200 }
    repeat = try_issue(keyed, "FMA-2026", "from_year=2016")
    expect repeat.status() == 201 and repeat.body == first.body
    expect_refusal(try_issue(keyed, "other", "from_year=2016"), 409, "key_reused")
    expect issued_ids(analyst) == [first.text_at("id")]
  })
}

test "a repeated issue gets the first reply and saves nothing, even if the outlook was deleted" {
  with_server(() => {
    Team { admin, analyst, .. } = team_with_runs()
    x = issue(analyst, "X")
    keyed = analyst.with_header("idempotency-key", "one key")
    first = try_issue(keyed, "Y")
    expect first.status() == 201 and admin.delete("/issued/{first.text_at("id")}").status() == 204
    repeat = try_issue(keyed, "Y")
    expect repeat.status() == 201 and repeat.body == first.body
    expect issued_ids(analyst) == [x]
  })
}

test "of two issues with one name at once, one is told that it exists" {
  with_server(() => {
    admin = log_in("boss")
    _ = upload_forecasts(admin, 1)
    replies =
      simulate(only: [], () => tasks.map_index(2, _ => try_issue(admin, "x", "min_years=1")))
    winner = replies.find_where(reply => reply.status() == 201) else panic("neither was saved")
    expect_refusal(replies[1 - winner], 409, "duplicate_name")
    expect issued_ids(admin) == [replies[winner].text_at("id")]
  })
}

test "an issue that races with a deletion keeps the run, or doesn't mention it" {
  set_time_limit(120s)
  with_server(() => {
    Team { contributor, analyst, .. } = team_with_runs()
    newest = upload_run(contributor, "A 1 2026-01-15")
    before = get_outlook(analyst, "from_year=2016").body
    keyed = analyst.with_header("idempotency-key", "one key")
    issuer = each(0, 1)
    replies = simulate(only: [], () => tasks.map_index(2, i => {
      if i == issuer {
        try_issue(keyed, "race", "from_year=2016")
      } else {
        contributor.delete("/runs/{newest}")
      }
    }))

    expect replies[issuer].status() == 201 and replies[1 - issuer].status() == 204
    expect try_issue(keyed, "race", "from_year=2016").body == replies[issuer].body
    id = replies[issuer].text_at("id")
    expect_files(analyst, id)
    if saved_outlook(analyst, id) == before {
      expect_run(analyst, newest, true, [id])
    } else {
      expect saved_outlook(analyst, id) == get_outlook(analyst, "from_year=2016").body
      expect analyst.get("/runs/{newest}").status() == 404
    }
  })
}

test "two issues get through while the newest forecasts are deleted, one after another" {
  set_time_limit(120s)
  with_server(() => {
    admin = log_in("boss")
    forecasts = upload_forecasts(admin, 6)
    _ = simulate(only: [], () => tasks.map_index(3, i => {
      if i > 0 { return issue(admin, "x{i}", "min_years=1").size }
      for id in forecasts[..5] { expect admin.delete("/runs/{id}").status() == 204 }
      0
    }))

    ids = issued_ids(admin)
    expect ids.size == 2
    for id in ids { expect_files(admin, id) }
    for run in forecasts[..5] {
      users = ids.filter(id => download_ids(admin, id).has(run))
      if users.is_empty() {
        expect admin.get("/runs/{run}").status() == 404
      } else {
        expect_run(admin, run, true, users)
      }
    }
  })
}
