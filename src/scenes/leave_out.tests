// Leaving runs out of an outlook, whether or not it's issued.
import json
import tasks
import server/scenarios { anonymous, Reply, TestClient }
import /src/main { with_server }
import ./helpers/calls {
  column, download_ids, get_outlook, issue, issued_ids, log_in, new_member, run_id, saved_outlook,
  try_issue, upload_yearly, years_from,
}
import ./helpers/checks { expect_files, expect_refusal, expect_run, refusal_of_both }
import ./helpers/setups { add_newer_forecast, Forecasts, team_with_runs, upload_forecasts }

with scenarios

fn outlook_without(client: TestClient, ids: Str) -> Reply { get_outlook(client, "leave_out={ids}") }

// Returns one field of each of A's and B's `forecasts`, or of their `excluded`.
fn of_both(outlook: Reply, list: Str, field: Str) -> List<Text> {
  column(outlook, "models.0.{list}", field) + column(outlook, "models.1.{list}", field)
}

fn excluded_as(outlook: Reply, reason: Str) -> List<Text> {
  (ids, reasons) = (of_both(outlook, "excluded", "id"), of_both(outlook, "excluded", "reason"))
  List.filled_by(ids.size, i => i).filter(i => reasons[i] == reason).map(i => ids[i])
}

fn expect_selection(outlook: Reply, forecasts: List<Text>, first_year: Int) {
  expect of_both(outlook, "forecasts", "id") == forecasts
  expect outlook.json_at("years") == json.encode(years_from(first_year, 2025))
}

test "the next newest forecast takes the place of one that's left out, in that outlook alone" {
  with_server(() => {
    team = team_with_runs()
    (ann, Forecasts { newer_a, older_a, b }) = (team.analyst, add_newer_forecast(team))
    without = outlook_without(ann, newer_a)
    expect_selection(without, [older_a, b], 2015)
    expect without.int_at("downloads.size") == 24 and without.json_at("models.1.excluded") == "[]"
    expect without.json_at("models.0.excluded").replace(newer_a, "N")
      == `[{"id":"N","version":"1","start":"2026-01-15","reason":"left_out",`
        + `"message":"The request named it in leave_out."}]`
    for comma in [",", "%2C"] {
      expect outlook_without(ann, "{newer_a}{comma}{newer_a}").body == without.body
    }

    usual = get_outlook(ann)
    expect_selection(usual, [newer_a, b], 2015)
    expect excluded_as(usual, "over_limit") == [older_a]
    expect outlook_without(ann, "").body == usual.body

    unneeded = outlook_without(ann, older_a)
    expect_selection(unneeded, [newer_a, b], 2015)
    expect of_both(unneeded, "excluded", "id") == [older_a]
    expect excluded_as(unneeded, "left_out") == [older_a]
  })
}

test "a model whose forecasts are all left out contributes nothing" {
  with_server(() => {
    team = team_with_runs()
    (ann, Forecasts { newer_a, older_a, b }) = (team.analyst, add_newer_forecast(team))
    only_b = outlook_without(ann, "{newer_a},{older_a}")
    expect_selection(only_b, [b], 2015)
    expect column(only_b, "downloads", "model") == List<Text>.filled(12, "B")
    expect excluded_as(only_b, "no_forecast")
      == column(ann.get("/runs?model=A"), "runs", "id")[..11]

    all_three = "{b},{older_a},{newer_a}"
    empty = outlook_without(ann, all_three)
    expect empty.status() == 200
    expect empty.json_at("years") == "[]" and empty.json_at("downloads") == "[]"
    expect excluded_as(empty, "left_out") == [older_a, newer_a, b]
    expect excluded_as(empty, "no_forecast").size == 22
    expect_refusal(try_issue(ann, "x", "leave_out={all_three}"), 409, "empty_outlook")
  })
}

test "a forecast that's left out doesn't shorten the history" {
  with_server(() => {
    team = team_with_runs()
    (ann, Forecasts { newer_a, b, .. }) = (team.analyst, add_newer_forecast(team))
    new_version = upload_yearly(team.contributor, "B 2", "01-02", years_from(2016, 2026))
    expect_selection(get_outlook(ann), [newer_a, new_version[10]], 2016)
    without = outlook_without(ann, new_version[10])
    expect_selection(without, [newer_a, b], 2015)
    expect excluded_as(without, "other_version") == new_version[..10]
  })
}

test "leaving out a year's only hindcast costs every model that year, or else its forecast" {
  with_server(() => {
    ann = team_with_runs().analyst
    hindcast = run_id(ann, "B", "2020-01-01")
    shorter = outlook_without(ann, hindcast)
    expect shorter.json_at("years") == "[2015,2016,2017,2018,2019,2021,2022,2023,2024,2025]"
    expect shorter.int_at("downloads.size") == 22
    expect excluded_as(shorter, "year_not_used") == [run_id(ann, "A", "2020-01-01")]

    only_a = outlook_without(ann, "{hindcast}&min_years=11")
    expect column(only_a, "downloads", "model") == List<Text>.filled(12, "A")
    expect excluded_as(only_a, "missing_hindcasts") == [run_id(ann, "B", "2026-01-01")]
    expect only_a.json_at("models.1.excluded.11.missing_years") == "[2020]"
    for outlook in [shorter, only_a] {
      expect excluded_as(outlook, "left_out") == [hindcast]
      expect not column(outlook, "downloads", "id").has(hindcast)
    }
  })
}

test "an issued outlook lists the runs that it left out, and doesn't keep them" {
  with_server(() => {
    team = team_with_runs()
    (ann, Forecasts { newer_a, older_a, b }) = (team.analyst, add_newer_forecast(team))
    newer_b = upload_yearly(team.contributor, "B 2", "01-02", years_from(2016, 2026))[10]
    summary = try_issue(ann, "FMA-2026", "leave_out={newer_a},{newer_b}")
    expect summary.status() == 201 and summary.body.ends_with(`"from_year":1900,"to_year":9999}`)
    (x, outlook) = (summary.text_at("id"), outlook_without(ann, "{newer_b},{newer_a}"))
    expect_selection(outlook, [older_a, b], 2015)
    expect excluded_as(outlook, "left_out") == [newer_a, newer_b]
    expect saved_outlook(ann, x) == outlook.body

    issued = ann.get("/issued/{x}")
    expect_run(ann, newer_a, false, [])
    expect team.contributor.delete("/runs/{newer_a}").status() == 204
    expect ann.get("/runs/{newer_a}").status() == 404
    expect ann.get("/issued/{x}").body == issued.body
  })
}

test "leave_out is refused unless it has at most 100 pieces, and each is a run's id" {
  with_server(() => {
    team = team_with_runs()
    (ann, id) = (team.analyst, add_newer_forecast(team).newer_a)
    for ids in [
      "nope",
      "{id},",
      ",{id}",
      ",",
      "{id},,{id}",
      "{id},nope",
      "{id},+{id}",
      "%20",
      "%00",
    ] {
      expect_refusal(refusal_of_both(ann, "leave_out={ids}"), 400, "unknown_run", "leave_out")
    }

    hundred = List.filled(100, id).join(",")
    expect outlook_without(ann, hundred).body == outlook_without(ann, id).body
    expect_refusal(
      refusal_of_both(ann, "leave_out={hundred},{id}"),
      400,
      "bad_request",
      "leave_out",
    )

    // A value that can't be decoded has no pieces, and is refused as in any other parameter.
    expect_refusal(refusal_of_both(ann, "leave_out=%FF"), 400, "bad_request", "leave_out")

    // Neither of two values may be dropped, since its run would then be among the downloads.
    expect_refusal(
      refusal_of_both(ann, "leave_out={id}&leave_out="),
      400,
      "bad_request",
      "leave_out",
    )
    expect issued_ids(ann).is_empty()
    expect outlook_without(anonymous(), "nope").status() == 401
    expect try_issue(anonymous(), "x", "leave_out=nope").status() == 401
    expect_refusal(ann.get("/runs?leave_out={id}"), 400, "unknown_name", "leave_out")
  })
}

test "a run that's deleted or withdrawn can't be left out, but a repeat gets its first reply" {
  with_server(() => {
    team = team_with_runs()
    (ann, doubtful) = (team.analyst, add_newer_forecast(team).newer_a)
    is_withdrawn = each(false, true)
    if is_withdrawn { _ = issue(ann, "earlier", "from_year=2016") }
    keyed = ann.with_header("idempotency-key", "one key")
    first = try_issue(keyed, "x", "leave_out={doubtful}")
    expect first.status() == 201
    expect team.contributor.delete("/runs/{doubtful}").status() == 204
    expect ann.get("/runs/{doubtful}").status() == if is_withdrawn { 200 } else { 404 }

    // This issues under the name that's taken, so it also shows that the 400 comes before a 409.
    expect_refusal(refusal_of_both(ann, "leave_out={doubtful}"), 400, "unknown_run", "leave_out")
    repeat = try_issue(keyed, "x", "leave_out={doubtful}")
    expect repeat.status() == 201 and repeat.body == first.body
    expect_refusal(try_issue(keyed, "x"), 409, "key_reused")
  })
}

test "members who leave out different runs at once each get their own outlook" {
  set_time_limit(120s)
  with_server(() => {
    admin = log_in("boss")
    [newest, second, third] = upload_forecasts(admin, 3) else panic("there are three")
    clients = [new_member(admin, "ann", :analyst), new_member(admin, "bo", :analyst), admin]
    settings = [newest, "{newest},{second}", ""].map(ids => "min_years=1&leave_out={ids}")
    runs = admin.get("/runs")
    replies = simulate(only: [], () => tasks.map_index(4, i => {
      if i < 3 { get_outlook(clients[i], settings[i]) } else { try_issue(admin, "x", settings[0]) }
    }))

    expect replies[..3].map(reply => reply.text_at("downloads.0.id")) == [second, third, newest]
    expect saved_outlook(admin, replies[3].text_at("id")) == replies[0].body
    expect admin.get("/runs").body == runs.body
    expect get_outlook(admin, "min_years=1").body == replies[2].body
  })
}

test "an issue that races with deletions still leaves its run out, or is refused if that's gone" {
  set_time_limit(120s)
  with_server(() => {
    admin = log_in("boss")
    [doubtful, second, _] = upload_forecasts(admin, 3) else panic("there are three")
    (deleted, issuer) = (each(doubtful, second), each(0, 1))
    replies = simulate(only: [], () => tasks.map_index(2, i => {
      if i != issuer { return admin.delete("/runs/{deleted}") }
      try_issue(admin, "x", "min_years=1&leave_out={doubtful}")
    }))

    expect replies[1 - issuer].status() == 204
    if deleted == doubtful {
      expect admin.get("/runs/{doubtful}").status() == 404
      if replies[issuer].status() == 400 {
        expect replies[issuer].text_at("error") == "unknown_run" and issued_ids(admin).is_empty()
        return
      }
    }

    expect replies[issuer].status() == 201
    x = replies[issuer].text_at("id")
    (issued, excluded) = (admin.get("/issued/{x}"), "outlook.models.0.excluded")
    at = column(issued, excluded, "id").find(doubtful) else panic("it isn't listed")
    expect issued.text_at("{excluded}.{at}.reason") == "left_out"
    expect not download_ids(admin, x).has(doubtful)
    expect_files(admin, x)
  })
}
