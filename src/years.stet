// Chooses the historical years that all models share.
//
// Usually they're just the years that every model's newest forecasts have hindcasts for. If those
// are too few, some forecasts have to give way. Finding the years that suit the most models is
// NP-hard, so this tries starting from each model's years in turn, and keeps the best trial. That
// stops one model with an odd history from shutting out all the others.
import ./archive { Archive, Run }
import ./labels { earliest_year }
import ./pairing { forecasts_of, is_newer }

pub data ModelLimit { model: Text, run_limit: Size }

pub type Year = Int where earliest_year <= it <= 9999
pub type YearCount = Int where it >= 1

// An outlook needs at least `min_years` years, all from `from_year` through `to_year`.
pub data YearsWanted { min_years: YearCount, from_year: Year, to_year: Year }

// A forecast, and the wanted years that it has hindcasts for.
data Candidate { forecast: Run, run_limit: Size, years: List<Int> }

// Returns the years in ascending order, or none at all if no forecast has enough.
pub fn shared_years(archive: Archive, limits: [ModelLimit], wanted: YearsWanted) -> List<Int> {
  claim result.is_empty() or result.size >= wanted.min_years

  candidates = candidates_in(archive, limits, wanted)
  var best: Trial? = none, tried = Set<Text>()
  for leader in candidates {
    if tried.has(leader.forecast.labels.model) { continue }
    tried.add(leader.forecast.labels.model)

    // Each model gets a first forecast before any gets a second, which might cost more years.
    var trial = Trial { years: leader.years, is_admitted: List.filled(candidates.size, false) }

    trial.admit(candidates, wanted.min_years, _ => 1)
    if trial.counts.size > (best?.counts.size else 0) { best = trial }
  }

  var winner = best else return []
  winner.admit(candidates, wanted.min_years, candidate => candidate.run_limit)
  winner.years
}

// Returns the forecasts that have enough years by themselves, newest first.
fn candidates_in(archive: Archive, limits: [ModelLimit], wanted: YearsWanted) -> List<Candidate> {
  var candidates = List<Candidate>()
  for ModelLimit { model, run_limit } in limits {
    if run_limit == 0 { continue }
    for forecast in forecasts_of(archive, model) {
      years = years_with_hindcasts(archive, forecast, wanted)
      if years.size >= wanted.min_years {
        candidates.push(Candidate { forecast, run_limit, years })
      }
    }
  }

  candidates.sort_with((a, b) => is_newer(a.forecast, b.forecast))
  candidates
}

fn years_with_hindcasts(archive: Archive, forecast: Run, wanted: YearsWanted) -> List<Int> {
  lead = archive.season.lead(forecast.labels)
  var years = List<Int>()
  for start_year in earliest_year..Int(forecast.labels.start.year) {
    year = start_year + lead
    if wanted.from_year <= year <= wanted.to_year and archive.hindcast(forecast, year) is not none {
      years.push(year)
    }
  }

  years
}

// Some candidates that have been admitted, and years that they all have. `counts` says how many
// come from each model that has any.
data Trial { years: List<Int>, is_admitted: List<Bool>, counts: Map<Text, Int> = Map() }

// Admits each candidate in turn, if its model is under `cap` and enough years would be left.
fn Trial.admit(edit self, candidates: [Candidate], min_years: Int, cap: fn(Candidate) -> Int) {
  var shared = Set.of(@years)
  for at, candidate in candidates {
    model = candidate.forecast.labels.model
    if @is_admitted[at] or (@counts.get(model) else 0) >= cap(candidate) { continue }
    left = candidate.years.filter(year => shared.has(year))
    if left.size < min_years { continue }
    shared = Set.of(left)
    @years = left
    @is_admitted[at] = true
    @counts.increment(model)
  }
}
