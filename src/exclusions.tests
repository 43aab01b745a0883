import ./outlook { assemble }
import ./samples { autumn_archive, name, yearly }
import ./years { ModelLimit, YearsWanted }

// Returns a line for each of model A's excluded runs.
fn reasons(
  groups: [List<Run>],
  run_limit: Size,
  min_years: Int = 2,
  leave_out: [Str] = [],
) -> List<Text> {
  archive = autumn_archive(groups, leave_out)
  wanted = YearsWanted { min_years, from_year: 2001, to_year: 2020 }
  outlook = assemble(archive, [ModelLimit { model: "A", run_limit }], wanted)
  exclusions_from(archive, outlook.contributions[0], outlook.years).map(exclusion => {
    "{name(exclusion.run)} {exclusion.reason.name} {exclusion.missing_years}"
  })
}

test "each excluded run has its reason" {
  runs = [
    yearly("A v2", "01-10", [2000, 2001, 2002, 2027, 2028]),
    yearly("A v2", "01-05", [2001, 2027]),
    yearly("A v3", "01-20", [2001, 2027]),
    yearly("A v2", "02-01", [2001]),
    yearly("A v2", "02-02", [2027]),
    yearly("A v1", "01-01", [2027]),
    [
      samples.run("A v2 2002-01-11 2002-01 2002-03"),
      samples.run("A v2 2000-01-11 2001-01 2001-06"),
    ],
  ]
  expect reasons(runs, 1) == [
    "v2 2000-01-10 year_not_used []",
    "v2 2028-01-10 does_not_cover_season []",
    "v2 2001-01-05 nearer_hindcast []",
    "v2 2027-01-05 over_limit []",
    "v3 2001-01-20 other_version []",
    "v3 2027-01-20 missing_hindcasts [2002]",
    "v2 2001-02-01 other_start_month []",
    "v2 2027-02-02 does_not_cover_season []",
    "v1 2027-01-01 over_limit []",
    "v2 2002-01-11 does_not_cover_season []",
    "v2 2000-01-11 does_not_cover_season []",
  ]
}

test "an empty outlook says why it's empty" {
  runs = [yearly("A v1", "01-10", [2001, 2027])]
  expect reasons(runs, 1) == ["v1 2001-01-10 no_forecast []", "v1 2027-01-10 too_few_years []"]
  expect reasons(runs, 0, min_years: 1)
    == ["v1 2001-01-10 no_forecast []", "v1 2027-01-10 over_limit []"]
}

test "a run that's left out has that reason, whatever other it would have had" {
  runs = [yearly("A v1", "01-10", [2000, 2001, 2002, 2027, 2028]), yearly("A v1", "01-05", [2027])]
  expect reasons(runs, 1, leave_out: ["v1 2000-01-10", "v1 2027-01-05", "v1 2028-01-10"])
    == ["v1 2000-01-10 left_out []", "v1 2028-01-10 left_out []", "v1 2027-01-05 left_out []"]
}

test "a hindcast that's left out gives way to the next nearest, or else its year is missing" {
  runs = [
    yearly("A v2", "01-20", [2001, 2002, 2027]),
    yearly("A v2", "01-05", [2001]),
    yearly("A v1", "01-10", [2001, 2002, 2027]),
  ]
  expect reasons(runs, 2) == ["v2 2001-01-05 nearer_hindcast []"]
  expect reasons(runs, 2, leave_out: ["v2 2001-01-20"]) == ["v2 2001-01-20 left_out []"]
  expect reasons(runs, 2, leave_out: ["v2 2002-01-20"]) == [
    "v2 2001-01-20 other_version []",
    "v2 2002-01-20 left_out []",
    "v2 2027-01-20 missing_hindcasts [2002]",
    "v2 2001-01-05 other_version []",
  ]
}
