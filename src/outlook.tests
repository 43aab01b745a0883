// Compares outlooks for generated runs with a slow, plain reading of the rules. The plain functions
// here work with dates and search every run, and share no code with the service.
import random
import time { Date }
import ./archive { Run, RunDetails }
import ./exclusions { Exclusion, exclusions_from }
import ./samples
import ./season { Season }

type Choice = Int where 0 <= it <= 2

type MonthsAfterOctober = Int where 0 <= it <= 4

// Runs that start on the same day of several years. Bit n of `years` drops the run for the
// summer that begins in 2020 + n.
data Series {
  model: Choice,
  is_new_version: Bool,
  month: MonthsAfterOctober,
  day: Choice,
  length: Choice,
  years: u8,
}

const model_names: List<Text> = ["A", "B", "C"]

fn runs_of(all_series: [Series]) -> List<Run> {
  var runs = List<Run>()
  for series in all_series {
    version = if series.is_new_version { "v2" } else { "v1" }
    for bit in 0..8 {
      if ((series.years >> bit) & 1) == 1 { continue }  // A small number then gives many years.
      month =
        samples.month("{2020 + bit}-10").plus_months(series.month) else panic("that's a month")
      start = Date.of(month.year, month.month, [1, 11, 21][series.day]) else panic("that's a date")
      last = start.year_month().plus_months([7, 4, 18][series.length]) else panic("that's a month")
      identity = "{model_names[series.model]} {version} {start}"
      if runs.any(run => run.id.starts_with(identity)) { continue }  // The store refuses these.
      runs.push(samples.run("{identity} {start.year_month()} {last}"))
    }
  }

  runs
}

data Plain { runs: List<Run>, season: Season }

fn Plain.covers(self, run: Run, year: Int) -> Bool {
  @season.first_month.through(@season.last_month).all(month => {
    moved = month.plus_months(12 * (year - @season.first_month.year)) else panic("that's a month")
    run.labels.first_month <= moved <= run.labels.last_month
      and run.labels.start <= moved.first_day()
  })
}

fn Plain.hindcasts(self, forecast: Run, year: Int) -> List<Run> {
  years_ago = @season.first_month.year - year
  @runs.filter(run => {
    years_ago > 0
      and run.labels.model == forecast.labels.model
      and run.labels.version == forecast.labels.version
      and run.labels.start.year_month().plus_months(12 * years_ago)
        == forecast.labels.start.year_month()
      and @covers(run, year)
  })
}

// Returns those of `years` that all the forecasts have hindcasts for.
fn Plain.common(self, forecasts: [Run], years: [Int]) -> List<Int> {
  years.filter(year => forecasts.all(forecast => not @hindcasts(forecast, year).is_empty()))
}

fn Plain.newest(self, limit: ModelLimit, is_usable: fn(Run) -> Bool) -> List<Run> {
  usable = @runs.filter(run => {
    run.labels.model == limit.model and @covers(run, @season.first_month.year) and is_usable(run)
  })

  copy newest_first(usable).first_items(limit.run_limit)
}

fn newest_first(runs: [Run]) -> List<Run> {
  runs.sorted_by(run => (run.labels.start, run.id[..])).reversed()
}

// Follows step 3 of README.md, which says who gives way.
fn Plain.years(self, limits: [ModelLimit], window: [Int], min_years: Int) -> List<Int> {
  forecasts = newest_first(@runs.filter(run => {
    limit_of(limits, run) > 0
      and @covers(run, @season.first_month.year)
      and @common([run], window).size >= min_years
  }))

  one_each = limits.map(limit => ModelLimit { model: limit.model, run_limit: 1 })
  var best = List<Run>()
  for at, leader in forecasts {
    if forecasts[..at].any(newer => newer.labels.model == leader.labels.model) { continue }
    kept = @joined([leader], forecasts, one_each, window, min_years)
    if kept.size > best.size { best = kept }
  }

  if best.is_empty() { return [] }
  @common(@joined(best, forecasts, limits, window, min_years), window)
}

// Returns `first`, and each forecast in turn that fits its model's limit and leaves enough years.
fn Plain.joined(
  self,
  first: [Run],
  forecasts: [Run],
  limits: [ModelLimit],
  window: [Int],
  min_years: Int,
) -> List<Run> {
  var kept = copy first
  for run in forecasts {
    has_room = kept.count(other => other.labels.model == run.labels.model) < limit_of(limits, run)
    if has_room and @common(kept + [run], window).size >= min_years { kept.push_unique(run) }
  }

  kept
}

fn limit_of(limits: [ModelLimit], run: Run) -> Int {
  limits.first_where(limit => limit.model == run.labels.model)?.run_limit
    else panic("each model has a limit")
}

fn Plain.is_true(
  self,
  exclusion: Exclusion,
  limit: ModelLimit,
  chosen: [Run],
  years: [Int],
) -> Bool {
  Exclusion { run, reason, missing_years } = exclusion
  this_year = Int(@season.first_month.year)
  same_version = chosen.filter(forecast => forecast.labels.version == run.labels.version)
  same_month =
    same_version.filter(forecast => forecast.labels.start.month == run.labels.start.month)
  past_years = List.filled_by(20, i => this_year - 1 - i)
  covers_past = past_years.any(year => @covers(run, year))
  own_years = past_years.filter(year => chosen.any(forecast => @hindcasts(forecast, year).has(run)))

  if @covers(run, this_year) {
    match reason {
      :over_limit => chosen.size == limit.run_limit and newest_first(chosen + [run]).last() == run
      :too_few_years => years.is_empty() and limit.run_limit > 0
      :missing_hindcasts => not missing_years.is_empty()
        and missing_years == years.filter(year => @hindcasts(run, year).is_empty())
      else => false
    }
  } else {
    match reason {
      :does_not_cover_season =>
        not covers_past or (own_years.is_empty() and not same_month.is_empty())
      :no_forecast => covers_past and chosen.is_empty()
      :other_version => covers_past and not chosen.is_empty() and same_version.is_empty()
      :other_start_month => covers_past and not same_version.is_empty() and same_month.is_empty()
      :year_not_used => not own_years.is_empty() and not own_years.any(year => years.has(year))
      :nearer_hindcast => own_years.any(year => years.has(year))
      else => false
    }
  }
}

// Returns the selected forecasts, and whether a newer one had to give way. The plain rules never
// see the runs in `left_out`.
fn check_outlook(
  stored: Plain,
  limits: [ModelLimit],
  wanted: YearsWanted,
  left_out: [Run] = [],
) -> (List<Run>, Bool) {
  plain = Plain { runs: stored.runs.filter(run => not left_out.has(run)), season: stored.season }
  YearsWanted { min_years, from_year, to_year } = wanted
  window = List.filled_by(to_year - from_year + 1, i => from_year + i)
  archive = Archive(stored.season, stored.runs, Set.of(left_out.map(run => copy run.id)))
  Outlook { years, contributions } = assemble(archive, limits, wanted)
  expect years == plain.years(limits, window, min_years)

  // No year is dropped needlessly, and the outlook is empty only if it has to be.
  selected = contributions.flat_map(part => part.pairings.map(pairing => pairing.forecast))
  ideal = limits.flat_map(
    limit => plain.newest(limit, run => plain.common([run], window).size >= min_years)
  )
  expect selected.is_empty() == ideal.is_empty() and years.is_empty() == ideal.is_empty()
  if not selected.is_empty() { expect years == plain.common(selected, window) }
  if plain.common(ideal, window).size >= min_years { expect selected == ideal }

  for i, part in contributions {
    chosen = part.pairings.map(pairing => pairing.forecast)
    expect chosen == plain.newest(
      limits[i],
      run => not years.is_empty() and plain.common([run], years) == years,
    )
    for pairing in part.pairings {
      day = Int(pairing.forecast.labels.start.day)
      expect pairing.hindcasts == years.map(year => {
        by_start = plain.hindcasts(pairing.forecast, year).sorted_by(run => run.labels.start)
        by_start.sorted_by(run => (day - run.labels.start.day).abs())[0]
      })
    }

    excluded = exclusions_from(archive, part, years)
    for exclusion in excluded {
      if left_out.has(exclusion.run) {
        expect exclusion.reason is :left_out
      } else {
        expect plain.is_true(exclusion, limits[i], chosen, years)
      }
    }

    for run in stored.runs {
      is_used = part.pairings.any(pairing => pairing.forecast == run or pairing.hindcasts.has(run))
      is_excluded = run.labels.model == part.model and not is_used
      expect excluded.count(exclusion => exclusion.run == run) == if is_excluded { 1 } else { 0 }
    }
  }

  gave_way = selected != ideal
  (selected, gave_way)
}

test "an outlook agrees with a plain reading of the rules" (
  all_series: List<Series>,
  run_limits: [Choice; 3],
  extra_years: Choice,
  years_cut_off: Choice,
  season: Choice,
  picks: List<u8>,
) {
  (first, last) = [("2027-02", "2027-04"), ("2027-01", "2027-03"), ("2026-12", "2027-02")][season]
  plain = Plain { runs: runs_of(all_series), season: samples.season(first, last) }
  limits = List.filled_by(3, i => ModelLimit {
    model: model_names[i],
    run_limit: [2, 1, 0][run_limits[i]],
  })

  wanted = YearsWanted {
    min_years: 2 + extra_years,
    from_year: 2021,
    to_year: 2027 - years_cut_off,
  }

  _ = check_outlook(plain, limits, wanted)
  if plain.runs.is_empty() { return }
  _ = check_outlook(
    plain,
    limits,
    wanted,
    picks.map(pick => plain.runs[Int(pick) % plain.runs.size]),
  )
}

// Gives each model forecasts from December 2026 and January 2027, with gaps in their histories.
// They're uploaded in any order, so a run's id says nothing about its labels.
fn usual_runs(edit rng: random.Rng) -> List<Run> {
  var runs = runs_of(List.filled_by(12, i => Series {
    model: i % 3,
    is_new_version: rng.below(2) == 0,
    month: 2 + i % 2,
    day: rng.below(3),
    length: 0,
    years: u8(rng.below(64)),
  }))

  rng.shuffle(edit runs)
  List.filled_by(runs.size, i => Frozen.of(RunDetails {
    id: i.zero_pad(3),
    labels: runs[i].labels,
  }))
}

// The test above seldom draws a crowded archive, so this one counts the cases that it's there for.
test "so does a February to April outlook, from forecasts of both December and January" {
  set_time_limit(120s)
  var rng = random.new(1), with_both_months = 0, with_giving_way = 0
  for _ in 0..400 {
    plain = Plain { runs: usual_runs(edit rng), season: samples.season("2027-02", "2027-04") }
    limits = model_names.map(model => ModelLimit { model, run_limit: 1 + rng.below(3) })
    wanted = YearsWanted { min_years: 1 + rng.below(4), from_year: 2021, to_year: 2027 }
    (selected, gave_way) = check_outlook(plain, limits, wanted)

    has_both_months = selected.any(a => selected.any(b => {
      a.labels.model == b.labels.model and a.labels.start.month != b.labels.start.month
    }))

    if has_both_months { with_both_months += 1 }
    if gave_way { with_giving_way += 1 }
  }

  expect with_both_months >= 100 and with_giving_way >= 100
}

test "so does one that leaves out a selected forecast, and some other runs" {
  set_time_limit(120s)
  var rng = random.new(2), with_replacement = 0
  for _ in 0..150 {
    plain = Plain { runs: usual_runs(edit rng), season: samples.season("2027-02", "2027-04") }
    limits = model_names.map(model => ModelLimit { model, run_limit: 1 + rng.below(3) })
    wanted = YearsWanted { min_years: 1 + rng.below(4), from_year: 2021, to_year: 2027 }
    (before, _) = check_outlook(plain, limits, wanted)
    doubtful = rng.choice(before) else continue
    others = plain.runs.filter(_ => rng.below(10) == 0)
    (after, _) = check_outlook(plain, limits, wanted, others + [doubtful])
    if after.any(run => run.labels.model == doubtful.labels.model and not before.has(run)) {
      with_replacement += 1
    }
  }

  expect with_replacement >= 30
}
