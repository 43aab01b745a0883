import ./samples

// Returns the start of the hindcast for 2000, for a forecast of February to April 2027.
fn start_of_hindcast(past_runs: [Text]) -> Text? {
  forecast = samples.run("CFS v2 2026-12-15 2026-12 2027-06")
  archive = Archive(
    samples.season("2027-02", "2027-04"),
    past_runs.map(text => samples.run(text)) + [forecast],
    Set(),
  )
  expect archive.hindcast(forecast, 2027) is none  // It isn't its own hindcast.
  archive.hindcast(forecast, 2000).map(run => "{run.labels.start}")
}

test "a hindcast has the forecast's model, version, starting month and lead" {
  expect start_of_hindcast(["CFS v2 1999-12-31 2000-02 2000-04"]) == "1999-12-31"

  wrong = each(
    "BAM v2 1999-12-15 1999-12 2000-06",
    "CFS v1 1999-12-15 1999-12 2000-06",
    "CFS v2 2000-01-01 2000-01 2000-06",
    "CFS v2 1998-12-15 1998-12 2000-06",
    "CFS v2 1999-12-15 1999-12 2000-03",
  )
  expect start_of_hindcast([wrong]) is none
}

test "the hindcast with the nearest start is chosen, and then the earlier" {
  expect start_of_hindcast([
    "CFS v2 1999-12-01 1999-12 2000-06",
    "CFS v2 1999-12-17 1999-12 2000-06",
    "CFS v2 1999-12-15 1999-12 2000-03",  // This is nearer, but it ends too soon.
    "CFS v2 1999-12-13 1999-12 2000-06",
  ]) == "1999-12-13"
}
