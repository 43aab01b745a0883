import ./samples { autumn_archive, yearly }

// Returns the years that models A, B and C share, when each may contribute `limit` forecasts.
fn years_of(groups: [List<Run>], min_years: YearCount, limit: Size = 2) -> List<Int> {
  limits = ["A", "B", "C"].map(model => ModelLimit { model, run_limit: limit })
  shared_years(autumn_archive(groups), limits, YearsWanted {
    min_years,
    from_year: 2001,
    to_year: 2020,
  })
}

test "the years are all the wanted ones that the newest forecasts share" {
  runs = [
    yearly("A v1", "01-05", [2000, 2001, 2002, 2004, 2020, 2021, 2027]),
    yearly("B v1", "01-10", [2000, 2001, 2003, 2004, 2020, 2021, 2027]),
  ]
  expect years_of(runs, each(1..=3)) == [2001, 2004, 2020]
  expect years_of(runs, 5).is_empty()
  expect years_of(runs, 1, limit: 0).is_empty()
}

test "a forecast that's over its model's limit costs no years" {
  runs = [yearly("A v2", "01-20", [2001, 2002, 2027]), yearly("A v1", "01-05", [2001, 2027])]
  expect years_of(runs, 1, limit: 1) == [2001, 2002]
  expect years_of(runs, 1, limit: 2) == [2001]
}

test "of two models that share too few years, the one with the newer forecast stays" {
  runs = [yearly("A v1", "01-05", [2001, 2002, 2027]), yearly("B v1", "01-10", [2002, 2003, 2027])]
  expect years_of(runs, 2) == [2002, 2003]
}

test "one model with an odd history doesn't shut out two others" {
  runs = [
    yearly("A v1", "01-05", [2011, 2012, 2027]),
    yearly("B v1", "01-10", [2011, 2012, 2027]),
    yearly("C v1", "01-31", [2001, 2002, 2003, 2027]),
  ]
  expect years_of(runs, 2) == [2011, 2012]
}

test "a model's second forecast doesn't shut out another model's first" {
  runs = [
    yearly("A v2", "01-30", [2001, 2002, 2003, 2004, 2027]),
    yearly("A v1", "01-20", [2001, 2002, 2027]),
    yearly("B v1", "01-10", [2003, 2004, 2027]),
  ]
  expect years_of(runs, 2) == [2003, 2004]
}
