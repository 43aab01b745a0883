// Deleting a run that an issued outlook uses, and deleting the issued outlook.
import json
import tasks
import server/scenarios { count_files_containing, kill, start, wait }
import /src/main { Alterations, with_altered_server, with_server }
import ./helpers/calls {
  column, download_ids, get_outlook, issue, issued_ids, log_in, new_member, run_id, saved_outlook,
  try_issue, upload, upload_run, years_from,
}
import ./helpers/checks { expect_files, expect_refusal, expect_run }
import ./helpers/setups { Team, team_with_runs, upload_forecasts }

with scenarios

test "a run that's in use is withdrawn, and can then be corrected" {
  with_server(() => {
    Team { admin, contributor, analyst } = team_with_runs()
    x = issue(analyst, "FMA-2026", "from_year=2016")
    (x_outlook, wrong) = (saved_outlook(analyst, x), run_id(analyst, "B", "2020-01-01"))
    expect contributor.delete("/runs/{wrong}").status() == 204
    for (path, count) in [("/runs", 23), ("/runs?model=B", 11)] {
      expect analyst.get(path).int_at("runs.size") == count
    }

    outlook = get_outlook(analyst, "from_year=2016")
    expect outlook.json_at("years") == json.encode(years_from(2016, 2025))
    expect column(outlook, "downloads", "model") == List<Text>.filled(11, "A")
    expect outlook.text_at("models.1.excluded.10.start") == "2026-01-01"
    expect outlook.text_at("models.1.excluded.10.reason") == "missing_hindcasts"
    expect outlook.json_at("models.1.excluded.10.missing_years") == "[2020]"
    expect not outlook.contains(wrong)

    expect_run(analyst, wrong, true, [x])
    expect analyst.get("/runs/{wrong}/file").body == "B 1 2020-01-01"
    expect saved_outlook(analyst, x) == x_outlook
    expect analyst.get("/issued/{x}").json_at("withdrawn") == json.encode([wrong])
    for owner in [contributor, admin] {
      expect_refusal(owner.delete("/runs/{wrong}"), 409, "in_use")
    }

    for other in [analyst, new_member(admin, "cy", :contributor)] {
      expect other.delete("/runs/{wrong}").status() == 403
    }

    right = upload_run(contributor, "B 1 2020-01-01", "corrected")
    y = issue(analyst, "FMA-2026b", "from_year=2016")
    (y_outlook, y_ids) = (saved_outlook(analyst, y), download_ids(analyst, y))
    expect right != wrong and y_ids.size == 22 and y_ids.has(right) and not y_ids.has(wrong)

    kill()
    start([])
    expect issued_ids(analyst) == [y, x]
    expect saved_outlook(analyst, x) == x_outlook and saved_outlook(analyst, y) == y_outlook
    expect_run(analyst, run_id(analyst, "B", "2026-01-01"), false, [y, x])

    // The correction is withdrawn in its turn.
    expect admin.delete("/runs/{right}").status() == 204
    third = upload_run(contributor, "B 1 2020-01-01", "third")
    expect_run(analyst, right, true, [y])
    expect_run(analyst, third, false, [])
    expect [wrong, right, third].map(id => analyst.get("/runs/{id}/file").body)
      == ["B 1 2020-01-01", "corrected", "third"]
  })
}

test "an outlook is the same whether a run was withdrawn or deleted" {
  with_server(() => {
    Team { contributor, analyst, .. } = team_with_runs()
    settings = "from_year=2016&min_years=3"
    day = each("2026-01-01", "2020-01-01")
    expect contributor.delete("/runs/{run_id(analyst, "A", day)}").status() == 204
    without = get_outlook(analyst, settings)

    id = upload_run(contributor, "A 1 {day}")
    x = issue(analyst, "x", settings)
    expect contributor.delete("/runs/{id}").status() == 204
    expect_run(analyst, id, true, [x])
    expect get_outlook(analyst, settings).body == without.body
    expect saved_outlook(analyst, issue(analyst, "y", settings)) == without.body
  })
}

test "an admin deletes an issued outlook, with the withdrawn runs that only it uses" {
  with_server(() => {
    Team { admin, contributor, analyst } = team_with_runs()
    x = issue(analyst, "FMA-2026", "from_year=2016")
    _ = upload_run(contributor, "A 1 2026-01-15")
    wrong = run_id(analyst, "B", "2020-01-01")
    expect contributor.delete("/runs/{wrong}").status() == 204
    _ = upload_run(contributor, "B 1 2020-01-01", "corrected")
    y = issue(analyst, "FMA-2026b", "from_year=2016")

    for member in [analyst, contributor] { expect member.delete("/issued/{x}").status() == 403 }
    expect count_files_containing("B 1 2020-01-01") == 1
    expect admin.delete("/issued/{x}").status() == 204
    expect admin.delete("/issued/{x}").status() == 404
    for path in ["/issued/{x}", "/runs/{wrong}", "/runs/{wrong}/file"] {
      expect analyst.get(path).status() == 404
    }

    wait(1h)
    expect count_files_containing("B 1 2020-01-01") == 0
    expect_run(analyst, run_id(analyst, "A", "2026-01-01"), false, [])
    z = issue(analyst, "FMA-2026", "from_year=2016")
    expect z != x and issued_ids(analyst) == [z, y]

    runs_of_b = column(analyst.get("/runs?model=B"), "runs", "id")
    expect runs_of_b.size == 12
    for id in runs_of_b { expect contributor.delete("/runs/{id}").status() == 204 }
    expect analyst.get("/runs?model=B").json_at("runs") == "[]"
    for id in [y, z] {
      withdrawn = download_ids(analyst, id).filter(run => runs_of_b.has(run))
      expect withdrawn.size == 11
      expect analyst.get("/issued/{id}").json_at("withdrawn") == json.encode(withdrawn)
    }

    expect_refusal(admin.delete("/models/B"), 409, "has_runs")
    expect admin.delete("/issued/{y}").status() == 204
    expect download_ids(analyst, z).size == 22
    expect_files(analyst, z)
    expect_refusal(admin.delete("/models/B"), 409, "has_runs")
    expect admin.delete("/issued/{z}").status() == 204
    expect admin.delete("/models/B").status() == 204
    expect analyst.get("/runs").int_at("runs.size") == 13
  })
}

test "a withdrawn run takes up its contributor's space until its issued outlook is deleted" {
  with_altered_server(Alterations { max_bytes_per_member: 1_000 }, () => {
    admin = log_in("boss")
    _ = upload_forecasts(admin, 1)
    (labels, large) = ("A 1 2026-01-15 2026-01 2026-07", "x".repeat(600))
    run = upload(admin, labels, large).text_at("id")
    x = issue(admin, "x", "min_years=1")
    expect admin.delete("/runs/{run}").status() == 204
    expect_refusal(upload(admin, labels, large), 403, "over_quota")
    expect admin.delete("/issued/{x}").status() == 204
    expect upload(admin, labels, large).status() == 201
  })
}

test "when a run and its issued outlook are deleted as another is issued, nothing is left over" {
  set_time_limit(120s)
  with_server(() => {
    admin = log_in("boss")
    newest = upload_forecasts(admin, 2)[0]
    x = issue(admin, "x", "min_years=1")
    first = each(0..3)
    statuses = simulate(only: [], () => tasks.map_index(3, i => match (first + i) % 3 {
      0 => try_issue(admin, "y", "min_years=1").status()
      1 => admin.delete("/runs/{newest}").status()
      else => admin.delete("/issued/{x}").status()
    }))

    expect statuses.sorted() == [201, 204, 204]
    [y] = issued_ids(admin) else panic("Y alone is left")
    expect_files(admin, y)
    if download_ids(admin, y).has(newest) {
      expect_run(admin, newest, true, [y])
    } else {
      expect admin.get("/runs/{newest}").status() == 404
    }
  })
}

// This runs many times, each with a different crash, power loss or disk fault inside `simulate`.
test "whatever fails, an issued outlook keeps its files, and a withdrawn run has its outlook" {
  set_time_limit(5m)
  with_server(() => {
    admin = log_in("boss")
    newest = upload_forecasts(admin, 2)[0]
    outlook = get_outlook(admin, "min_years=1")
    hindcast = outlook.text_at("downloads.1.id")
    x = issue(admin, "x", "min_years=1")
    keyed = admin.with_header("idempotency-key", "one key")
    (withdrawal, issuing, deletion) = simulate(
      () => (
        admin.delete("/runs/{newest}"),
        try_issue(keyed, "y", "min_years=1"),
        admin.delete("/issued/{x}"),
      )
    )

    ids = issued_ids(admin)
    for id in ids { expect_files(admin, id) }
    if issuing.end is :status(201) { expect ids.has(issuing.text_at("id")) }
    if deletion.end is :status(204) { expect not ids.has(x) }
    if ids.has(x) { expect saved_outlook(admin, x) == outlook.body }
    expect_run(admin, hindcast, false, ids)

    users = ids.filter(id => download_ids(admin, id).has(newest))
    is_listed = admin.get("/runs").contains(newest)
    if withdrawal.end is :status(204) { expect not is_listed }
    if is_listed or not users.is_empty() {
      expect_run(admin, newest, not is_listed, users)
    } else {
      expect admin.get("/runs/{newest}").status() == 404
    }

    retry = try_issue(keyed, "y", "min_years=1")
    expect retry.status() == 201
      and issued_ids(admin).filter(id => id != x) == [retry.text_at("id")]
  })
}
