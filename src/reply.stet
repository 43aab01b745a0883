// The reply that an analyst gets for a season, worked out from the stored data.
part proofs/reply

import json { Json }
import time { Date, YearMonth }
import ./archive { Archive, is_hindcast }
import ./exclusions { Exclusion, exclusions_from, Reason }
import ./outlook { assemble, Contribution, Outlook }
import ./pairing { is_forecast, is_paired, Pairing, run_ids, uses_run }
import ./run_response { describe_run, RunResponse }
import ./season { covers_whole_season, has_ended, Season }
import ./state { State }
import ./stored { stored_archive, stored_limits }
import ./years { YearsWanted }

pub data OutlookResponse is Json {
  first_month: YearMonth,
  last_month: YearMonth,
  years: List<Int>,
  models: List<ContributionResponse>,
  downloads: List<RunResponse>,
}

data ContributionResponse {
  name: Text,
  run_limit: Int,
  forecasts: List<ForecastResponse>,
  excluded: List<ExclusionResponse>,
}

data ForecastResponse { id: Text, version: Text, start: Date, hindcasts: List<HindcastResponse> }
data HindcastResponse { year: Int, id: Text, start: Date }

data ExclusionResponse {
  id: Text,
  version: Text,
  start: Date,
  reason: Reason,
  message: Text,
  missing_years: List<Int>?,
}

pub fn respond(
  state: State,
  season: Season,
  wanted: YearsWanted,
  leave_out: Set<Text>,
  today: Date,
) -> OutlookResponse {
  claim result.first_month == season.first_month and result.last_month == season.last_month
  claim result.shows(
    stored_archive(state, season, leave_out),
    assemble(
      stored_archive(state, season, leave_out),
      stored_limits(state),
      wanted.in_the_past(season, today),
    ),
  )

  // The spec's rules once more, from the analyst's side: of the stored runs that the reply names.
  claim every year in result.years { has_ended(season, year, today) }
  claim every model in result.models {
    state.models.row(model.name) is some(stored)
      and model.forecasts.size <= stored.run_limit
      and every forecast in model.forecasts {
        forecast.is_sound(state, model.name, season, result.years)
      }
  }

  claim every id: Text {
    (any file in result.downloads { file.id == id })
      == any model in result.models { model.selects(id) }
  }

  claim every file in result.downloads { is_stored(state, file) }
  claim result.downloads.all_distinct(file => file.id)

  claim every model in result.models {
    every id: Text {
      if state.uploads.row(id) is some(run) and run.labels.model == model.name {
        run.is_withdrawn or model.selects(id) != model.excludes(id)
      }
    }
  }

  claim every model in result.models {
    every run in model.excluded { state.uploads.row(run.id)?.is_withdrawn == false }
  }

  // A run that the analyst doubts never reaches them, and no other is said to be left out.
  claim every file in result.downloads { not leave_out.has(file.id) }
  claim every model in result.models {
    model.excluded.all_distinct(run => run.id)
      and every run in model.excluded { (run.reason is :left_out) == leave_out.has(run.id) }
  }

  archive = stored_archive(state, season, leave_out)
  outlook = assemble(archive, stored_limits(state), wanted.in_the_past(season, today))
  (years, parts) = (outlook.years, outlook.contributions)
  models = parts.map(part => describe_contribution(archive, part, years))
  prove every i in 0..models.size {
    every forecast in models[i].forecasts {
      forecast.is_sound(state, models[i].name, season, years)
    }
  } by {
    shown_pairs_are_sound(state, archive, parts[i], years, models[i])
  }

  proof same_selection(models, parts)
  OutlookResponse {
    first_month: season.first_month,
    last_month: season.last_month,
    years,
    models,
    downloads: downloads(state, parts),
  }
}

// Returns the number of pairs of a forecast and a hindcast.
pub fn OutlookResponse.pair_count(self) -> Int {
  @models.sum(model => model.forecasts.sum(forecast => forecast.hindcasts.size))
}

spec fn OutlookResponse.shows(self, archive: Archive, outlook: Outlook) -> Bool {
  @years == outlook.years
    and @models.size == outlook.contributions.size
    and every i in 0..@models.size {
      @models[i].shows(outlook.contributions[i], @years)
        and @models[i].gives_true_reasons(archive, outlook.contributions[i], @years)
    }
}

spec fn ContributionResponse.shows(self, part: Contribution, years: [Int]) -> Bool {
  @name == part.model
    and @run_limit == part.run_limit
    and @forecasts.size == part.pairings.size
    and every i in 0..@forecasts.size { @forecasts[i].shows(part.pairings[i], years) }
}

spec fn ForecastResponse.shows(self, pairing: Pairing, years: [Int]) -> Bool {
  Pairing { forecast, hindcasts } = pairing
  @id == forecast.id
    and @version == forecast.labels.version
    and @start == forecast.labels.start
    and @hindcasts.size == years.size
    and hindcasts.size == years.size
    and every i, shown in @hindcasts {
      shown.year == years[i]
        and shown.id == hindcasts[i].id
        and shown.start == hindcasts[i].labels.start
    }
}

spec fn ForecastResponse.is_sound(
  self,
  state: State,
  model: Str,
  season: Season,
  years: [Int],
) -> Bool {
  state.uploads.row(@id) is some(forecast)
    and not forecast.is_withdrawn
    and forecast.labels.model == model
    and covers_whole_season(forecast.labels, season, season.first_month.year)
    and @hindcasts.size == years.size
    and every i, shown in @hindcasts {
      state.uploads.row(shown.id) is some(hindcast)
        and not hindcast.is_withdrawn
        and is_hindcast(hindcast.labels, forecast.labels, season, years[i])
    }
}

spec fn ExclusionResponse.shows(self, exclusion: Exclusion) -> Bool {
  @id == exclusion.run.id
    and @version == exclusion.run.labels.version
    and @start == exclusion.run.labels.start
    and @reason == exclusion.reason
    and if @reason is :missing_hindcasts { @missing_years == exclusion.missing_years }
}

spec fn ContributionResponse.gives_true_reasons(
  self,
  archive: Archive,
  part: Contribution,
  years: [Int],
) -> Bool {
  every shown in @excluded {
    any exclusion: Exclusion {
      shown.shows(exclusion) and exclusion.is_true(archive, part, years)
    }
  }
}

spec fn ContributionResponse.selects(self, id: Str) -> Bool {
  any forecast in @forecasts {
    forecast.id == id or any hindcast in forecast.hindcasts { hindcast.id == id }
  }
}

spec fn ContributionResponse.excludes(self, id: Str) -> Bool {
  any run in @excluded { run.id == id }
}

spec fn is_stored(state: State, file: RunResponse) -> Bool {
  state.uploads.row(file.id) is some(upload) and file.shows(upload)
}

fn describe_contribution(
  archive: Archive,
  part: Contribution,
  years: [Int],
) -> ContributionResponse {
  proved require part.is_sound(archive, years)
  claim result.shows(part, years)
  claim result.gives_true_reasons(archive, part, years)
  claim every shown in result.excluded {
    any run in archive.all_runs { run.id == shown.id }
  }

  claim result.excluded.all_distinct(run => run.id)
  claim every run in result.excluded { (run.reason is :left_out) == archive.leave_out.has(run.id) }
  claim every id: Text {
    if result.selects(id) { not archive.leave_out.has(id) }
  }

  claim every id: Text { result.selects(id) == uses_run(part.pairings, id) }
  claim every run in archive.all_runs {
    if run.labels.model == part.model { result.selects(run.id) != result.excludes(run.id) }
  }

  ContributionResponse {
    name: part.model,
    run_limit: part.run_limit,
    forecasts: part.pairings.map(pairing => describe_forecast(pairing, years)),
    excluded: exclusions_from(archive, part, years).map(describe_exclusion),
  }
}

fn describe_forecast(pairing: Pairing, years: [Int]) -> ForecastResponse {
  proved require pairing.hindcasts.size == years.size
  claim result.shows(pairing, years)

  Pairing { forecast, hindcasts } = pairing
  ForecastResponse {
    id: forecast.id,
    version: forecast.labels.version,
    start: forecast.labels.start,
    hindcasts: List.filled_by(years.size, i => {
      HindcastResponse { year: years[i], id: hindcasts[i].id, start: hindcasts[i].labels.start }
    }),
  }
}

fn describe_exclusion(exclusion: Exclusion) -> ExclusionResponse {
  claim result.shows(exclusion)

  Exclusion { run, reason, missing_years } = exclusion
  ExclusionResponse {
    id: run.id,
    version: run.labels.version,
    start: run.labels.start,
    reason,
    message: reason.message,
    missing_years: if reason is :missing_hindcasts { missing_years } else { none },
  }
}

fn downloads(state: State, parts: [Contribution]) -> List<RunResponse> {
  claim every id: Text {
    (any file in result { file.id == id }) == any part in parts { uses_run(part.pairings, id) }
  }

  claim every file in result { is_stored(state, file) }
  claim result.all_distinct(file => file.id)

  var ids = Set<Text>()
  for at, part in parts {
    invariant every id: Text {
      ids.has(id) == any done in parts[..at] { uses_run(done.pairings, id) }
    }

    ids.add_all(run_ids(part.pairings))
  }

  ids.keys().map(id => {
    describe_run(id, state.uploads.get(id) else panic("the run came from this state"))
  })
}
