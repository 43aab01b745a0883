// The members, models and runs that scenes start from.
import server/scenarios { TestClient }
import ./calls { log_in, new_member, run_id, set_limit, upload_run, upload_yearly, years_from }

// Returns the admin, who has registered the model CFS with a limit of 2.
pub fn admin_with_model() -> TestClient {
  admin = log_in("boss")
  expect set_limit(admin, "CFS", 2).status() == 201
  admin
}

// A's hindcast of 2025 and its forecasts of 1 to `last_day` January 2026. Returns the forecasts'
// ids, the newest first.
pub fn upload_forecasts(admin: TestClient, last_day: Int) -> List<Text> {
  expect set_limit(admin, "A", 1).status() == 201
  _ = upload_run(admin, "A 1 2025-01-01")
  List.filled_by(last_day, i => upload_run(admin, "A 1 2026-01-{(last_day - i).zero_pad(2)}"))
}

// Model A has a limit of 2, and B of 1. Each starts on 1 January of 1991 to 2020 and of 2026, and A
// also on 1 December of 2010 to 2019 and of 2025. Returns the admin.
pub fn admin_with_two_models() -> TestClient {
  admin = log_in("boss")
  for (model, limit) in [("A", 2), ("B", 1)] {
    expect set_limit(admin, model, limit).status() == 201
    _ = upload_yearly(admin, "{model} 1", "01-01", years_from(1991, 2020) + [2026])
  }

  _ = upload_yearly(admin, "A 1", "12-01", years_from(2010, 2019) + [2025])
  admin
}

pub data Team { admin: TestClient, contributor: TestClient, analyst: TestClient }

// Models A and B have a limit of 1, and the contributor's runs of 1 January 2015 to 2026.
pub fn team_with_runs() -> Team {
  admin = log_in("boss")
  (ann, bo) = (new_member(admin, "ann", :analyst), new_member(admin, "bo", :contributor))
  for model in ["A", "B"] {
    expect set_limit(admin, model, 1).status() == 201
    _ = upload_yearly(bo, "{model} 1", "01-01", years_from(2015, 2026))
  }

  Team { admin, contributor: bo, analyst: ann }
}

// The ids of A's forecasts of 15 and 1 January 2026, and of B's of 1 January.
pub data Forecasts { newer_a: Text, older_a: Text, b: Text }

pub fn add_newer_forecast(team: Team) -> Forecasts {
  Forecasts {
    newer_a: upload_run(team.contributor, "A 1 2026-01-15"),
    older_a: run_id(team.analyst, "A", "2026-01-01"),
    b: run_id(team.analyst, "B", "2026-01-01"),
  }
}
