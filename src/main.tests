// These tests run the real server on a simulated network, disk and clock.
import json
import sim
import tasks
import server/access_test { Customer }
import server/request_search
import server/scenarios {
  Reply, TestClient, anonymous, as_user, count_files_containing, count_writes_containing, kill,
  move_clock, power_loss, start, wait,
}
import server/verbs { Verbs }
import ./deletions
import ./scenes/helpers/calls {
  column, download_ids, fma_2027, get_outlook, issue, issued_ids, log_in, new_member, run_id,
  saved_outlook, set_limit, try_issue, upload, upload_run, upload_yearly, years_from,
}
import ./scenes/helpers/checks { expect_files, expect_refusal, expect_run }
import ./scenes/helpers/setups { admin_with_two_models, Team, team_with_runs, upload_forecasts }

const admin_settings: [Str] = ["ADMIN_NAME=boss", "ADMIN_PASSWORD=boss password"]

pub fn with_server(scenario: fn()) { scenarios.run(main, settings: admin_settings, scenario) }

test "a run that's in use is withdrawn, and can then be corrected" with scenarios {
  with_server(() => {
    Team { admin, contributor, analyst } = team_with_runs()
    x = issue(analyst, "FMA-2026", "from_year=2016")
    (x_outlook, wrong) = (saved_outlook(analyst, x), run_id(analyst, "B", "2020-01-01"))
    expect contributor.delete("/runs/{wrong}").status() == 204
    for (path, count) in [("/runs", 23), ("/runs?model=B", 11)] {
      expect analyst.get(path).int_at("runs.size") == count
    }

    outlook = get_outlook(analyst, "from_year=2016")
    expect outlook.json_at("years") == json.encode(years_from(2016, 2025))
    expect column(outlook, "downloads", "model") == List<Text>.filled(11, "A")
    expect outlook.text_at("models.1.excluded.10.start") == "2026-01-01"
    expect outlook.text_at("models.1.excluded.10.reason") == "missing_hindcasts"
    expect outlook.json_at("models.1.excluded.10.missing_years") == "[2020]"
    expect not outlook.contains(wrong)

    expect_run(analyst, wrong, true, [x])
    expect analyst.get("/runs/{wrong}/file").body == "B 1 2020-01-01"
    expect saved_outlook(analyst, x) == x_outlook
    expect analyst.get("/issued/{x}").json_at("withdrawn") == json.encode([wrong])
    for owner in [contributor, admin] {
      expect_refusal(owner.delete("/runs/{wrong}"), 409, "in_use")
    }

    for other in [analyst, new_member(admin, "cy", :contributor)] {
      expect other.delete("/runs/{wrong}").status() == 403
    }

    right = upload_run(contributor, "B 1 2020-01-01", "corrected")
    y = issue(analyst, "FMA-2026b", "from_year=2016")
    (y_outlook, y_ids) = (saved_outlook(analyst, y), download_ids(analyst, y))
    expect right != wrong and y_ids.size == 22 and y_ids.has(right) and not y_ids.has(wrong)

    kill()
    start([])
    expect issued_ids(analyst) == [y, x]
    expect saved_outlook(analyst, x) == x_outlook and saved_outlook(analyst, y) == y_outlook
    expect_run(analyst, run_id(analyst, "B", "2026-01-01"), false, [y, x])

    // The correction is withdrawn in its turn.
    expect admin.delete("/runs/{right}").status() == 204
    third = upload_run(contributor, "B 1 2020-01-01", "third")
    expect_run(analyst, right, true, [y])
    expect_run(analyst, third, false, [])
    expect [wrong, right, third].map(id => analyst.get("/runs/{id}/file").body)
      == ["B 1 2020-01-01", "corrected", "third"]
  })
}

test "an outlook is the same whether a run was withdrawn or deleted" with scenarios {
  with_server(() => {
    Team { contributor, analyst, .. } = team_with_runs()
    settings = "from_year=2016&min_years=3"
    day = each("2026-01-01", "2020-01-01")
    expect contributor.delete("/runs/{run_id(analyst, "A", day)}").status() == 204
    without = get_outlook(analyst, settings)

    id = upload_run(contributor, "A 1 {day}")
    x = issue(analyst, "x", settings)
    expect contributor.delete("/runs/{id}").status() == 204
    expect_run(analyst, id, true, [x])
    expect get_outlook(analyst, settings).body == without.body
    expect saved_outlook(analyst, issue(analyst, "y", settings)) == without.body
  })
}

test "an admin deletes an issued outlook, with the withdrawn runs that only it uses"
    with scenarios {
  with_server(() => {
    Team { admin, contributor, analyst } = team_with_runs()
    x = issue(analyst, "FMA-2026", "from_year=2016")
    _ = upload_run(contributor, "A 1 2026-01-15")
    wrong = run_id(analyst, "B", "2020-01-01")
    expect contributor.delete("/runs/{wrong}").status() == 204
    _ = upload_run(contributor, "B 1 2020-01-01", "corrected")
    y = issue(analyst, "FMA-2026b", "from_year=2016")

    for member in [analyst, contributor] { expect member.delete("/issued/{x}").status() == 403 }
    expect count_files_containing("B 1 2020-01-01") == 1
    expect admin.delete("/issued/{x}").status() == 204
    expect admin.delete("/issued/{x}").status() == 404
    for path in ["/issued/{x}", "/runs/{wrong}", "/runs/{wrong}/file"] {
      expect analyst.get(path).status() == 404
    }

    wait(1h)
    expect count_files_containing("B 1 2020-01-01") == 0
    expect_run(analyst, run_id(analyst, "A", "2026-01-01"), false, [])
    z = issue(analyst, "FMA-2026", "from_year=2016")
    expect z != x and issued_ids(analyst) == [z, y]

    runs_of_b = column(analyst.get("/runs?model=B"), "runs", "id")
    expect runs_of_b.size == 12
    for id in runs_of_b { expect contributor.delete("/runs/{id}").status() == 204 }
    expect analyst.get("/runs?model=B").json_at("runs") == "[]"
    for id in [y, z] {
      withdrawn = download_ids(analyst, id).filter(run => runs_of_b.has(run))
      expect withdrawn.size == 11
      expect analyst.get("/issued/{id}").json_at("withdrawn") == json.encode(withdrawn)
    }

    expect_refusal(admin.delete("/models/B"), 409, "has_runs")
    expect admin.delete("/issued/{y}").status() == 204
    expect download_ids(analyst, z).size == 22
    expect_files(analyst, z)
    expect_refusal(admin.delete("/models/B"), 409, "has_runs")
    expect admin.delete("/issued/{z}").status() == 204
    expect admin.delete("/models/B").status() == 204
    expect analyst.get("/runs").int_at("runs.size") == 13
  })
}

test "when a run and its issued outlook are deleted as another is issued, nothing is left over"
    with scenarios {
  set_time_limit(120s)
  with_server(() => {
    admin = log_in("boss")
    newest = upload_forecasts(admin, 2)[0]
    x = issue(admin, "x", "min_years=1")
    first = each(0..3)
    statuses = simulate(only: [], () => tasks.map_index(3, i => match (first + i) % 3 {
      0 => try_issue(admin, "y", "min_years=1").status()
      1 => admin.delete("/runs/{newest}").status()
      else => admin.delete("/issued/{x}").status()
    }))

    expect statuses.sorted() == [201, 204, 204]
    [y] = issued_ids(admin) else panic("Y alone is left")
    expect_files(admin, y)
    if download_ids(admin, y).has(newest) {
      expect_run(admin, newest, true, [y])
    } else {
      expect admin.get("/runs/{newest}").status() == 404
    }
  })
}

// This runs many times, each with a different crash, power loss or disk fault inside `simulate`.
test "whatever fails, an issued outlook keeps its files, and a withdrawn run has its outlook"
    with scenarios {
  set_time_limit(5m)
  with_server(() => {
    admin = log_in("boss")
    newest = upload_forecasts(admin, 2)[0]
    outlook = get_outlook(admin, "min_years=1")
    hindcast = outlook.text_at("downloads.1.id")
    x = issue(admin, "x", "min_years=1")
    keyed = admin.with_header("idempotency-key", "one key")
    (withdrawal, issuing, deletion) = simulate(
      () => (
        admin.delete("/runs/{newest}"),
        try_issue(keyed, "y", "min_years=1"),
        admin.delete("/issued/{x}"),
      )
    )

    ids = issued_ids(admin)
    for id in ids { expect_files(admin, id) }
    if issuing.end is :status(201) { expect ids.has(issuing.text_at("id")) }
    if deletion.end is :status(204) { expect not ids.has(x) }
    if ids.has(x) { expect saved_outlook(admin, x) == outlook.body }
    expect_run(admin, hindcast, false, ids)

    users = ids.filter(id => download_ids(admin, id).has(newest))
    is_listed = admin.get("/runs").contains(newest)
    if withdrawal.end is :status(204) { expect not is_listed }
    if is_listed or not users.is_empty() {
      expect_run(admin, newest, not is_listed, users)
    } else {
      expect admin.get("/runs/{newest}").status() == 404
    }

    retry = try_issue(keyed, "y", "min_years=1")
    expect retry.status() == 201
      and issued_ids(admin).filter(id => id != x) == [retry.text_at("id")]
  })
}

// An outlook takes no simulated time, so this stands in for one that takes 70 seconds.
fn hold_a_turn(_: http.SignedIn<Text>) {
  outlook_route.in_turn(() => { _ = tasks.sleep(70s) })
}

// This stands in for a second try at issuing that takes 40 seconds.
fn pause_deletions(_: http.SignedIn<Text>) {
  deletions.pause_during(() => { _ = tasks.sleep(40s) })
}

// How a test's server differs from `main`, where the real one would take too long or too much data.
pub data Alterations { has_slow_routes: Bool = false, max_bytes_per_member: Size = 1 << 40 }

pub fn with_altered_server(alterations: Alterations, scene: fn()) {
  scenarios.run(() => altered_main(alterations), settings: admin_settings, scene)
}

fn altered_main(alterations: Alterations) -> u8 {
  quotas = attachments.Options { max_bytes_per_owner: alterations.max_bytes_per_member }
  {
    with slots.Slots = slots.SlotTable.new(),
        saved_state.Store = saved_state_disk.open(database, saved_state.Options { files: quotas }) {
      members.add_admin_from_env("ADMIN_NAME", "ADMIN_PASSWORD", database, Role.admin.rank)
      http.serve(
        "127.0.0.1",
        8090,
        http.Config { staff_role: Role.admin.rank },
        sign_in,
        http.coded_errors,
        router => {
          add_routes(edit router)
          if alterations.has_slow_routes { add_slow_routes(edit router) }
        },
        store: database.upkeep(),
      )
    }
  } catch _ {
    return 1
  }

  0
}

fn add_slow_routes(edit router: http.Router<Text>) {
  router.with(http.Options { time_limit: 2m }, group => {
    group.read("GET /slow", hold_a_turn)
    group.read("GET /pause", pause_deletions)
  })
}

test "an outlook that has waited a minute for its turn gets 429, and later ones are served"
    with scenarios {
  with_altered_server(Alterations { has_slow_routes: true }, () => {
    admin = admin_with_two_models().with_timeout(2m)
    alone = get_outlook(admin)

    // Both turns are taken for 70 s, so one outlook would have to wait for 62 s, and one for 58.
    replies = tasks.map_index(4, i => {
      wait([0s, 0s, 8s, 12s][i])
      if i < 2 { admin.get("/slow") } else { get_outlook(admin) }
    })

    expect replies.map(reply => reply.status()) == [204, 204, 429, 200]
    expect replies[2].text_at("error") == "busy"
    expect replies[3].body == alone.body
    expect get_outlook(admin).body == alone.body
  })
}

test "an issue waits for its turn as an outlook does, and gets 429 after a minute" with scenarios {
  with_altered_server(Alterations { has_slow_routes: true }, () => {
    admin = log_in("boss").with_timeout(2m)
    _ = upload_forecasts(admin, 1)
    replies = tasks.map_index(4, i => {
      wait([0s, 0s, 8s, 12s][i])
      if i < 2 { admin.get("/slow") } else { try_issue(admin, "x{i}", "min_years=1") }
    })

    expect replies.map(reply => reply.status()) == [204, 204, 429, 201]
    expect replies[2].text_at("error") == "busy"
    expect issued_ids(admin) == [replies[3].text_at("id")]
  })
}

test "a deletion waits while deletions are paused, and then goes through" with scenarios {
  with_altered_server(Alterations { has_slow_routes: true }, () => {
    admin = log_in("boss").with_timeout(2m)
    run = "/runs/{upload_forecasts(admin, 1)[0]}"
    statuses = tasks.map_index(4, i => {
      wait([0s, 1s, 39s, 41s][i])
      match i {
        0 => admin.get("/pause").status()
        1 => admin.delete(run).status()
        else => admin.get(run).status()
      }
    })

    expect statuses == [204, 204, 200, 404]
  })
}

test "a withdrawn run takes up its contributor's space until its issued outlook is deleted"
    with scenarios {
  with_altered_server(Alterations { max_bytes_per_member: 1_000 }, () => {
    admin = log_in("boss")
    _ = upload_forecasts(admin, 1)
    (labels, large) = ("A 1 2026-01-15 2026-01 2026-07", "x".repeat(600))
    run = upload(admin, labels, large).text_at("id")
    x = issue(admin, "x", "min_years=1")
    expect admin.delete("/runs/{run}").status() == 204
    expect_refusal(upload(admin, labels, large), 403, "over_quota")
    expect admin.delete("/issued/{x}").status() == 204
    expect upload(admin, labels, large).status() == 201
  })
}

// The whole server is one team, so each "customer" is just some more of its members.
fn set_up_team(name: Str) -> Customer {
  admin = log_in("boss")
  analyst = new_member(admin, "{name}-analyst", :analyst)
  contributor = new_member(admin, "{name}-contributor", :contributor)
  expect set_limit(admin, name, 1).status() == 201
  expect set_limit(admin, "{name}-unused", 1).status() == 201
  _ = upload_yearly(contributor, "{name} v1", "01-05", [2001, 2027])
  expect get_outlook(analyst, "min_years=1", fma_2027).status() == 200
  _ = issue(analyst, name, "min_years=1", fma_2027)
  change =
    json.object().put("old_password", "{name}-spare password").put("new_password", "only mine now")
  expect new_member(admin, "{name}-spare", :analyst).put("/me/password", change.finish()).status()
    == 200
  Customer {
    people: [admin, contributor, analyst],
    refused: [
      (contributor, "POST PUT DELETE /* except /login /logout /me/password /issued /runs/*"),
      (analyst, "POST PUT DELETE /* except /login /logout /me/password /issued"),
    ],
  }
}

// These two find each route by themselves, including any that's added later.
test "each route refuses strangers, and members whose role is too low" with scenarios {
  set_time_limit(5m)
  access_test.run(with_server, set_up_team, [:shared("/*")])
}

test "no sequence of requests breaks a rule or gets a 500" (seed: request_search.Seed)
    with scenarios {
  request_search.run(with_server, seed, set_up_team)
}
