// GET /outlook.
import json
import tasks
import server/scenarios { anonymous, move_clock, power_loss, start }
import /src/main { with_server }
import ./helpers/calls {
  column, fma_2026, fma_2027, get_outlook, log_in, new_member, set_limit, upload, upload_run,
  upload_yearly, years_from,
}
import ./helpers/checks { expect_refusal }
import ./helpers/setups { admin_with_model, admin_with_two_models, team_with_runs }

with scenarios

test "an analyst names a season, and downloads each of its files once" {
  with_server(() => {
    admin = admin_with_model()
    expect set_limit(admin, "BAM", 1).status() == 201
    _ = upload_yearly(admin, "BAM 1.2", "01-01", [2001, 2002, 2003, 2027])
    _ = upload_yearly(admin, "CFS v2", "01-06", [2002, 2003, 2004, 2027])
    _ = upload_run(admin, "CFS v2 2027-01-11")
    _ = upload_run(admin, "CFS v2 2027-01-01")
    _ = upload_run(admin, "CFS v3 2027-01-21")

    ann = new_member(admin, "ann", :analyst)
    reply = get_outlook(ann, "min_years=2", fma_2027)
    expect reply.json_at("years") == "[2002,2003]"
    expect reply.text_at("models.1.name") == "CFS" and reply.int_at("models.1.forecasts.size") == 2
    expect reply.text_at("models.1.forecasts.0.start") == "2027-01-11"
    expect reply.int_at("models.1.forecasts.0.hindcasts.1.year") == 2003
    expect reply.text_at("models.1.forecasts.0.hindcasts.1.start") == "2003-01-06"
    expect ann.get("/runs/{reply.text_at("models.1.forecasts.0.hindcasts.1.id")}/file").body
      == "CFS v2 2003-01-06"

    files = column(reply, "downloads", "download").map(path => ann.get(path).body)
    expect files == [
      "BAM 1.2 2027-01-01",
      "BAM 1.2 2002-01-01",
      "BAM 1.2 2003-01-01",
      "CFS v2 2027-01-11",
      "CFS v2 2002-01-06",
      "CFS v2 2003-01-06",
      "CFS v2 2027-01-06",
    ]

    excluded = "models.1.excluded"
    expect column(reply, excluded, "start") == ["2004-01-06", "2027-01-01", "2027-01-21"]
    expect column(reply, excluded, "reason") == ["year_not_used", "over_limit", "missing_hindcasts"]
    expect reply.json_at("{excluded}.2.missing_years") == "[2002,2003]"

    expect set_limit(admin, "BAM", 0).status() == 200
    expect get_outlook(ann, "min_years=2", fma_2027).json_at("years") == "[2002,2003,2004]"
    expect get_outlook(ann, "min_years=1&from_year=2003&to_year=2003", fma_2027).json_at("years")
      == "[2003]"
  })
}

test "a model's December and January forecasts each get hindcasts of their own month" {
  with_server(() => {
    admin = admin_with_model()
    uploads = [
      "CFS v2 2027-01-05 2027-01 2027-06",
      "CFS v2 2001-01-06 2001-01 2001-06",
      "CFS v2 2026-12-20 2027-01 2027-05",
      "CFS v2 2000-12-21 2001-01 2001-05",
      "CFS v2 2001-12-21 2002-01 2002-05",
    ].map(labels => upload(admin, labels, labels))

    reply = get_outlook(admin, "min_years=1", fma_2027)
    expect reply.json_at("downloads") == "[{uploads[..4].map(run => copy run.body).join(",")}]"
    expect reply.text_at("first_month") == "2027-02" and reply.text_at("last_month") == "2027-04"
    expect reply.json_at("years") == "[2001]"

    // Each id is replaced by its run's position in `uploads`.
    var model = reply.json_at("models.0")
    for i, run in uploads { model = model.replace(run.text_at("id"), "{i}") }
    expect model
      == `{"name":"CFS","run_limit":2,"forecasts":[`
        + `{"id":"0","version":"v2","start":"2027-01-05",`
        + `"hindcasts":[{"year":2001,"id":"1","start":"2001-01-06"}]},`
        + `{"id":"2","version":"v2","start":"2026-12-20",`
        + `"hindcasts":[{"year":2001,"id":"3","start":"2000-12-21"}]}],`
        + `"excluded":[{"id":"4","version":"v2","start":"2001-12-21","reason":"year_not_used",`
        + `"message":"Its year isn't one of the outlook's years."}]}`
  })
}

test "of two versions that start on one day, the later upload is the newer" {
  with_server(() => {
    admin = log_in("boss")
    expect set_limit(admin, "CFS", 1).status() == 201

    // The versions are in no order, and there are enough of them for a digit of the ids to carry.
    var ids = List<Text>()
    for i in 0..20 {
      if i % 4 == 2 { move_clock(-1h) }
      if i % 7 == 6 {
        power_loss()
        start([])
      }

      version = "v{i * 7 % 20}"
      _ = upload_run(admin, "CFS {version} 2001-01-05")
      ids.push(upload_run(admin, "CFS {version} 2027-01-05"))
      expect get_outlook(admin, "min_years=1", fma_2027).text_at("models.0.forecasts.0.id")
        == ids[i]
    }

    // A run that's corrected counts as a new upload.
    expect admin.delete("/runs/{ids[0]}").status() == 204
    _ = upload_run(admin, "CFS v0 2027-01-05")
    expect get_outlook(admin, "min_years=1", fma_2027).text_at("models.0.forecasts.0.version")
      == "v0"
  })
}

test "an outlook needs ten years unless the analyst says otherwise" {
  with_server(() => {
    admin = admin_with_model()
    _ = upload_yearly(admin, "CFS v2", "01-06", years_from(2018, 2027))
    expect get_outlook(admin, season: fma_2027).json_at("downloads") == "[]"
    _ = upload_run(admin, "CFS v2 1991-01-06")
    expect get_outlook(admin, season: fma_2027).int_at("years.size") == 10
  })
}

test "an outlook with too few years is empty, and gives every run a reason" {
  with_server(() => {
    outlook = get_outlook(team_with_runs().analyst, "from_year=2020&to_year=2025")
    expect outlook.status() == 200
    expect outlook.json_at("years") == "[]" and outlook.json_at("downloads") == "[]"
    for model in 0..2 {
      expect column(outlook, "models.{model}.excluded", "reason")
        == List<Text>.filled(11, "no_forecast") + ["too_few_years"]
      expect outlook.text_at("models.{model}.excluded.11.start") == "2026-01-01"
    }
  })
}

test "one forecast shortens every model's history, unless min_years prevents it" {
  with_server(() => {
    admin = admin_with_two_models()
    short = get_outlook(admin)
    expect short.status() == 200
    expect short.json_at("years") == json.encode(years_from(2011, 2020))
    expect column(short, "models.0.forecasts", "start") == ["2026-01-01", "2025-12-01"]
    expect column(short, "models.1.forecasts", "start") == ["2026-01-01"]
    expect admin.get("/outlook?{fma_2026}&").body == short.body

    long = get_outlook(admin, "min_years=30")
    expect long.status() == 200
    expect long.json_at("years") == json.encode(years_from(1991, 2020))
    for model in 0..2 {
      expect column(long, "models.{model}.forecasts", "start") == ["2026-01-01"]
    }

    expect long.text_at("models.0.excluded.10.start") == "2025-12-01"
    expect long.text_at("models.0.excluded.10.reason") == "missing_hindcasts"
    expect get_outlook(admin, "min%5Fyears=30").body == long.body
    expect admin.get("/outlook?{fma_2026}&&min_years=30&&").body == long.body
  })
}

test "a year isn't historical until its season has ended" {
  with_server(() => {
    admin = admin_with_model()
    for year in 2024..=2027 {
      labels = "CFS v2 {year}-01-05 {year}-01 {year + 1}-12"
      expect upload(admin, labels, "rain").status() == 201
    }

    // It's 09:00 UTC on 1 March 2027, so that year's February is over, and its March isn't.
    february = "first_month=2028-02&last_month=2028-02"
    to_march = "first_month=2028-02&last_month=2028-03"
    expect get_outlook(admin, "min_years=1", february).json_at("years") == "[2025,2026,2027]"
    reply = get_outlook(admin, "min_years=1&to_year=2027", to_march)
    expect reply.json_at("years") == "[2025,2026]"
    expect reply.text_at("models.0.excluded.0.reason") == "year_not_used"
    expect get_outlook(admin, "min_years=3", to_march).text_at("models.0.excluded.3.reason")
      == "too_few_years"

    move_clock(-10h)
    expect get_outlook(admin, "min_years=1", february).json_at("years") == "[2025,2026]"
  })
}

test "an impossible season or range of years is refused" {
  with_server(() => {
    admin = log_in("boss")
    expect get_outlook(anonymous(), season: fma_2027).status() == 401
    expect get_outlook(admin, season: fma_2027).json_at("models") == "[]"
    for query in [
      "first_month=2027-02",
      "first_month=2027-02&last_month=2027-13",
      "first_month=2027-02&last_month=2027-01",
      "first_month=2027-02&last_month=2028-02",
      "{fma_2027}&min_years=0",
      "{fma_2027}&from_year=2002&to_year=2001",
    ] {
      expect admin.get("/outlook?{query}").status() == 400
    }

    expect_refusal(get_outlook(admin, "from_year=2020&to_year=2019"), 400, "years_reversed")
    thirteen_months = "first_month=2026-02&last_month=2027-02"
    expect_refusal(get_outlook(admin, season: thirteen_months), 400, "bad_season")
  })
}

test "an outlook that races with a deletion is the one from before it or after it" {
  with_server(() => {
    admin = admin_with_model()
    _ = upload_yearly(admin, "CFS v2", "01-05", [2001, 2002, 2027])
    path = "/outlook?{fma_2027}&min_years=1"
    before = admin.get(path)
    replies = simulate(only: [], () => tasks.map_index(3, i => {
      if i == 0 {
        admin.delete("/runs/{before.text_at("downloads.1.id")}")
      } else {
        admin.get(path)
      }
    }))

    after = admin.get(path)
    expect replies[0].status() == 204 and after.json_at("years") == "[2002]"
    for reply in replies[1..] { expect reply.body == before.body or reply.body == after.body }
  })
}
