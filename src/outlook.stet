// Assembles an outlook: the shared years, and what each model contributes.
import ./archive { Archive }
import ./pairing { is_forecast, is_paired, misses_nothing, newest_usable, Pairing }
import ./years { has_no_early_run, has_usable_forecast, ModelLimit, shared_years, YearsWanted }

pub data Contribution { model: Text, run_limit: Size, pairings: List<Pairing> }
pub data Outlook { years: List<Int>, contributions: List<Contribution> }

pub spec fn Contribution.is_sound(self, archive: Archive, years: [Int]) -> Bool {
  @pairings.size <= @run_limit
    and @pairings.all_distinct(pairing => pairing.forecast.id)
    and misses_nothing(archive, @model, @run_limit, years, @pairings)
    and every pairing in @pairings {
      is_forecast(archive, pairing.forecast, @model) and is_paired(archive, pairing, years)
    }
}

pub fn assemble(archive: Archive, limits: [ModelLimit], wanted: YearsWanted) -> Outlook {
  claim result.contributions.size == limits.size
  claim every i in 0..limits.size {
    result.contributions[i].model == limits[i].model
      and result.contributions[i].run_limit == limits[i].run_limit
  }

  claim every part in result.contributions { part.is_sound(archive, result.years) }
  claim result.years.is_empty() or wanted.accepts(result.years)

  // An analyst never comes away with nothing, if any years that they'd accept have a forecast.
  claim result.years.is_empty() or any part in result.contributions { part.pairings.size > 0 }
  claim if result.years.is_empty() and has_no_early_run(archive) {
    every other: List<Int> {
      not (wanted.accepts(other) and has_usable_forecast(archive, limits, other))
    }
  }

  // The harm that the rules are there to prevent: a bias that's worked out from too little, from
  // another model's behavior, or from a run that's no older than the forecast itself.
  claim every part in result.contributions {
    every pairing in part.pairings {
      pairing.hindcasts.size >= wanted.min_years and every hindcast in pairing.hindcasts {
        hindcast.labels.model == pairing.forecast.labels.model
          and hindcast.labels.version == pairing.forecast.labels.version
          and hindcast.labels.start < pairing.forecast.labels.start
      }
    }
  }

  years = shared_years(archive, limits, wanted)
  contributions = limits.map(limit => contribute(archive, limit, years))
  Outlook { years, contributions }
}

fn contribute(archive: Archive, limit: ModelLimit, years: [Int]) -> Contribution {
  ModelLimit { model, run_limit } = limit
  Contribution { model, run_limit, pairings: newest_usable(archive, model, run_limit, years) }
}
