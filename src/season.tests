import ./samples { month }

test "a season has 1 to 12 months" {
  expect season_of(month("2026-12"), month(each("2026-12", "2027-11"))) is not none
  expect season_of(month("2026-12"), month(each("2026-11", "2027-12"))) is none
}

fn covers_summer(dates: Str, year: Int) -> Bool {
  samples.season("2026-12", "2027-02").is_covered(samples.labels("CFS v2 {dates}"), year)
}

test "a run has to cover the season from its first day to its last" {
  expect covers_summer("2026-12-01 2026-12 2027-02", 2026)
  expect not covers_summer("2026-12-02 2026-12 2027-02", 2026)
  expect not covers_summer("2026-11-01 2027-01 2027-06", 2026)
  expect not covers_summer("2026-11-01 2026-11 2027-01", 2026)
}

test "a season that crosses New Year belongs to the year in which it begins" {
  year = each(1998..=2000)
  expect covers_summer("1999-11-15 1999-11 2000-04", year) == (year == 1999)
}

test "such a season has ended once its last month has, in the next year" {
  summer = samples.season("2030-12", "2031-02")
  expect summer.last_year_ended(month("2027-02").last_day()) == 2025
  expect summer.last_year_ended(month("2027-03").first_day()) == 2026
}
