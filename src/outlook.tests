// Compares outlooks for generated runs with a slow, plain reading of the rules. The plain functions
// here work with dates and search every run, and share no code with the service.
import time { Date }
import ./archive { Run }
import ./exclusions { Exclusion, exclusions_from }
import ./samples
import ./season { Season }

type Choice = Int where 0 <= it <= 2

// Runs that start on the same day of several years. Bit n of `years` stands for 2020 + n.
data Series {
  model: Choice,
  is_new_version: Bool,
  month: Choice,
  day: Choice,
  length: Choice,
  years: u8,
}

const model_names: List<Text> = ["A", "B", "C"]

fn runs_of(all_series: [Series]) -> List<Run> {
  var runs = List<Run>()
  for series in all_series {
    version = if series.is_new_version { "v2" } else { "v1" }
    for bit in 0..8 {
      if ((series.years >> bit) & 1) == 1 { continue }  // A small number then gives many years.
      start =
        Date.of(2020 + bit, 10 + series.month, [1, 11, 21][series.day]) else panic("that's a date")
      last = start.year_month().plus_months([7, 4, 18][series.length]) else panic("that's a month")
      identity = "{model_names[series.model]} {version} {start}"
      if runs.any(run => run.id.starts_with(identity)) { continue }  // The store refuses these.
      runs.push(samples.run("{identity} {start.year_month()} {last}"))
    }
  }

  runs
}

data Plain { runs: List<Run>, season: Season }

fn Plain.covers(self, run: Run, year: Int) -> Bool {
  @season.first_month.through(@season.last_month).all(month => {
    moved = month.plus_months(12 * (year - @season.first_month.year)) else panic("that's a month")
    run.labels.first_month <= moved <= run.labels.last_month
      and run.labels.start <= moved.first_day()
  })
}

fn Plain.hindcasts(self, forecast: Run, year: Int) -> List<Run> {
  years_ago = @season.first_month.year - year
  @runs.filter(run => {
    years_ago > 0
      and run.labels.model == forecast.labels.model
      and run.labels.version == forecast.labels.version
      and run.labels.start.year_month().plus_months(12 * years_ago)
        == forecast.labels.start.year_month()
      and @covers(run, year)
  })
}

// Returns those of `years` that all the forecasts have hindcasts for.
fn Plain.common(self, forecasts: [Run], years: [Int]) -> List<Int> {
  years.filter(year => forecasts.all(forecast => not @hindcasts(forecast, year).is_empty()))
}

fn Plain.newest(self, limit: ModelLimit, is_usable: fn(Run) -> Bool) -> List<Run> {
  usable = @runs.filter(run => {
    run.labels.model == limit.model and @covers(run, @season.first_month.year) and is_usable(run)
  })

  copy usable
    .sorted_by(run => (run.labels.start, run.id[..]))
    .reversed()
    .first_items(limit.run_limit)
}

fn Plain.is_true(
  self,
  exclusion: Exclusion,
  limit: ModelLimit,
  chosen: [Run],
  years: [Int],
) -> Bool {
  Exclusion { run, reason, missing_years } = exclusion
  this_year = Int(@season.first_month.year)
  same_version = chosen.filter(forecast => forecast.labels.version == run.labels.version)
  same_month =
    same_version.filter(forecast => forecast.labels.start.month == run.labels.start.month)
  past_years = List.filled_by(20, i => this_year - 1 - i)
  covers_past = past_years.any(year => @covers(run, year))
  own_years = past_years.filter(year => chosen.any(forecast => @hindcasts(forecast, year).has(run)))

  if @covers(run, this_year) {
    match reason {
      :over_limit => chosen.size == limit.run_limit
        and chosen.all(other => other.labels.start >= run.labels.start)
      :too_few_years => years.is_empty() and limit.run_limit > 0
      :missing_hindcasts => not missing_years.is_empty()
        and missing_years == years.filter(year => @hindcasts(run, year).is_empty())
      else => false
    }
  } else {
    match reason {
      :does_not_cover_season =>
        not covers_past or (own_years.is_empty() and not same_month.is_empty())
      :no_forecast => covers_past and chosen.is_empty()
      :other_version => covers_past and not chosen.is_empty() and same_version.is_empty()
      :other_start_month => covers_past and not same_version.is_empty() and same_month.is_empty()
      :year_not_used => not own_years.is_empty() and not own_years.any(year => years.has(year))
      :nearer_hindcast => own_years.any(year => years.has(year))
      else => false
    }
  }
}

test "an outlook agrees with a plain reading of the rules" (
  all_series: List<Series>,
  run_limits: [Choice; 3],
  extra_years: Choice,
  crosses_new_year: Bool,
) {
  season = if crosses_new_year {
    samples.season("2026-12", "2027-02")
  } else {
    samples.season("2027-01", "2027-03")
  }

  plain = Plain { runs: runs_of(all_series), season }
  limits = List.filled_by(3, i => ModelLimit {
    model: model_names[i],
    run_limit: [2, 1, 0][run_limits[i]],
  })

  (min_years, window) = (2 + extra_years, [2021, 2022, 2023, 2024, 2025, 2026, 2027])

  archive = Archive(season, plain.runs)
  Outlook { years, contributions } =
    assemble(archive, limits, YearsWanted { min_years, from_year: 2021, to_year: 2027 })

  // No year is dropped needlessly, and the outlook is empty only if it has to be.
  selected = contributions.flat_map(part => part.pairings.map(pairing => pairing.forecast))
  ideal = limits.flat_map(
    limit => plain.newest(limit, run => plain.common([run], window).size >= min_years)
  )
  expect selected.is_empty() == ideal.is_empty() and years.is_empty() == ideal.is_empty()
  if not selected.is_empty() { expect years == plain.common(selected, window) }
  if plain.common(ideal, window).size >= min_years { expect selected == ideal }

  for i, part in contributions {
    chosen = part.pairings.map(pairing => pairing.forecast)
    expect chosen == plain.newest(
      limits[i],
      run => not years.is_empty() and plain.common([run], years) == years,
    )
    for pairing in part.pairings {
      day = Int(pairing.forecast.labels.start.day)
      expect pairing.hindcasts == years.map(year => {
        by_start = plain.hindcasts(pairing.forecast, year).sorted_by(run => run.labels.start)
        by_start.sorted_by(run => (day - run.labels.start.day).abs())[0]
      })
    }

    excluded = exclusions_from(archive, part, years)
    for exclusion in excluded { expect plain.is_true(exclusion, limits[i], chosen, years) }
    for run in plain.runs {
      is_used = part.pairings.any(pairing => pairing.forecast == run or pairing.hindcasts.has(run))
      is_left_out = run.labels.model == part.model and not is_used
      expect excluded.count(exclusion => exclusion.run == run) == if is_left_out { 1 } else { 0 }
    }
  }
}
