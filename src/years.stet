// Chooses the historical years that all models share.
//
// Usually they're just the years that every model's newest forecasts have hindcasts for. If those
// are too few, some forecasts have to give way. Finding the years that suit the most models is
// NP-hard, so this tries starting from each model's years in turn, and keeps the best trial. That
// stops one model with an odd history from shutting out all the others.
import time { Date }
import ./archive { Archive, Run }
import ./labels { earliest_year }
import ./pairing { forecasts_of, has_hindcast, has_hindcasts, is_forecast, is_newer }
import ./season { has_ended, Season }

pub data ModelLimit { model: Text, run_limit: Size }

pub type YearCount = Int where it >= 1

// An outlook needs at least `min_years` years, all from `from_year` through `to_year`.
pub data YearsWanted { min_years: YearCount, from_year: Int, to_year: Int }

// Drops the years whose season hasn't ended, which a run of over a year can cover.
pub fn YearsWanted.in_the_past(self, season: Season, today: Date) -> YearsWanted {
  claim result.min_years == @min_years and result.from_year == @from_year
  claim every year: Int {
    (year <= result.to_year) == (year <= @to_year and has_ended(season, year, today))
  }

  YearsWanted { ..self, to_year: min(@to_year, season.last_year_ended(today)) }
}

// The years ascend, so none of them counts twice toward `min_years`.
pub spec fn YearsWanted.accepts(self, years: [Int]) -> Bool {
  years.size >= @min_years
    and is_ascending(years)
    and every year in years { @from_year <= year <= @to_year }
}

pub spec fn is_ascending(years: [Int]) -> Bool {
  every j in 0..years.size {
    every i in 0..j { years[i] < years[j] }
  }
}

// Some model whose limit is above 0 has a forecast with hindcasts for all these years.
pub spec fn has_usable_forecast(archive: Archive, limits: [ModelLimit], years: [Int]) -> Bool {
  any run in archive.runs {
    may_contribute(archive, limits, run) and has_hindcasts(archive, run, years)
  }
}

pub spec fn may_contribute(archive: Archive, limits: [ModelLimit], run: Run) -> Bool {
  any limit in limits {
    limit.run_limit > 0 and is_forecast(archive, run, limit.model)
  }
}

// `State.rules` lets no earlier run be stored, so the search for years doesn't look for one.
pub spec fn has_no_early_run(archive: Archive) -> Bool {
  every run in archive.runs { run.labels.start.year >= earliest_year }
}

// A forecast, and the wanted years that it has hindcasts for.
data Candidate { forecast: Run, run_limit: Size, years: List<Int> }

// Returns the years in ascending order, or none at all if no forecast has enough.
pub fn shared_years(archive: Archive, limits: [ModelLimit], wanted: YearsWanted) -> List<Int> {
  claim result.is_empty() or wanted.accepts(result)
  claim result.is_empty() or has_usable_forecast(archive, limits, result)
  claim if result.is_empty() and has_no_early_run(archive) {
    every years: List<Int> {
      not (wanted.accepts(years) and has_usable_forecast(archive, limits, years))
    }
  }

  candidates = candidates_in(archive, limits, wanted)
  var best: Trial? = none, tried = Set<Text>()
  for at, leader in candidates {
    invariant if best is some(found) {
      suits_one(candidates, found.years, wanted.min_years)
    } else {
      at == 0 and tried.is_empty()
    }

    if tried.has(leader.forecast.labels.model) { continue }
    tried.add(leader.forecast.labels.model)

    // Each model gets a first forecast before any gets a second, which might cost more years.
    var trial = Trial { years: leader.years, is_admitted: List.filled(candidates.size, false) }

    trial.admit(candidates, wanted.min_years, _ => 1)
    if best is some(earlier) and earlier.counts.size >= trial.counts.size { continue }
    best = trial
  }

  var winner = best else return []
  winner.admit(candidates, wanted.min_years, candidate => candidate.run_limit)
  winner.years
}

// Returns the forecasts that have enough years by themselves, newest first.
fn candidates_in(archive: Archive, limits: [ModelLimit], wanted: YearsWanted) -> List<Candidate> {
  claim every candidate in result {
    wanted.accepts(candidate.years)
      and may_contribute(archive, limits, candidate.forecast)
      and has_hindcasts(archive, candidate.forecast, candidate.years)
  }

  claim if result.is_empty() and has_no_early_run(archive) {
    every run in archive.runs {
      if may_contribute(archive, limits, run) { has_too_few(archive, run, wanted) }
    }
  }

  var candidates = List<Candidate>()
  for ModelLimit { model, run_limit } in limits {
    if run_limit == 0 { continue }
    forecasts = forecasts_of(archive, model)
    for at, forecast in forecasts {
      invariant if candidates.is_empty() and has_no_early_run(archive) {
        every run in forecasts[..at] { has_too_few(archive, run, wanted) }
      }

      years = years_with_hindcasts(archive, forecast, wanted)
      if years.size >= wanted.min_years {
        candidates.push(Candidate { forecast, run_limit, years })
      }
    }
  }

  candidates.sort_with((a, b) => is_newer(a.forecast, b.forecast))
  candidates
}

spec fn has_too_few(archive: Archive, forecast: Run, wanted: YearsWanted) -> Bool {
  every years: List<Int> {
    not (wanted.accepts(years) and has_hindcasts(archive, forecast, years))
  }
}

fn years_with_hindcasts(archive: Archive, forecast: Run, wanted: YearsWanted) -> List<Int> {
  claim has_hindcasts(archive, forecast, result)
  claim if result.size >= wanted.min_years { wanted.accepts(result) }
  claim if result.size < wanted.min_years and has_no_early_run(archive) {
    has_too_few(archive, forecast, wanted)
  }

  lead = archive.season.lead(forecast.labels)
  var years = List<Int>()
  for start_year in earliest_year..Int(forecast.labels.start.year) {
    invariant is_ascending(years) and has_hindcasts(archive, forecast, years)
    invariant every found in years {
      wanted.from_year <= found <= wanted.to_year and found < start_year + lead
    }

    invariant every past in earliest_year + lead..start_year + lead {
      if wanted.from_year <= past <= wanted.to_year and has_hindcast(archive, forecast, past) {
        years.has(past)
      }
    }

    year = start_year + lead
    if wanted.from_year <= year <= wanted.to_year and archive.hindcast(forecast, year) is not none {
      years.push(year)
    }
  }

  prove every other: List<Int> {
    if has_no_early_run(archive)
        and wanted.accepts(other)
        and has_hindcasts(archive, forecast, other) {
      other.size <= years.size
    }
  } by {
    part_is_no_longer(other, years)
  }

  years
}

proof fn part_is_no_longer(some_years: [Int], all_years: [Int]) {
  require is_ascending(some_years), every year in some_years { all_years.has(year) }
  claim some_years.size <= all_years.size

  pigeonhole(some_years, year => year, all_years)
}

// There are enough of the years, and one candidate has them all.
spec fn suits_one(candidates: [Candidate], years: [Int], min_years: Int) -> Bool {
  years.size >= min_years and is_ascending(years) and any candidate in candidates {
    every year in years { candidate.years.has(year) }
  }
}

// Some candidates that have been admitted, and years that they all have. `counts` says how many
// come from each model that has any.
data Trial { years: List<Int>, is_admitted: List<Bool>, counts: Map<Text, Int> = Map() }

// Admits each candidate in turn, if its model is under `cap` and enough years would be left.
fn Trial.admit(edit self, candidates: [Candidate], min_years: Int, cap: fn(Candidate) -> Int) {
  proved require every candidate in candidates { is_ascending(candidate.years) }
  proved require suits_one(candidates, @years, min_years)
  claim suits_one(candidates, @years, min_years)

  var shared = Set.of(@years)
  for at, candidate in candidates {
    invariant suits_one(candidates, @years, min_years)

    model = candidate.forecast.labels.model
    if @is_admitted[at] or (@counts.get(model) else 0) >= cap(candidate) { continue }
    left = candidate.years.filter(year => shared.has(year))
    if left.size < min_years { continue }
    shared = Set.of(left)
    @years = left
    @is_admitted[at] = true
    @counts.increment(model)
  }
}
