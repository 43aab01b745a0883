// The route that an analyst calls for a season's files.
import error
import json { Json }
import time { Date, YearMonth }
import server/http { Request, Response, SignedIn }
import server/verbs { Verbs }
import ./archive { Archive }
import ./exclusions { Exclusion, exclusions_from, Reason }
import ./labels { earliest_year }
import ./outlook { assemble, Contribution }
import ./pairing { Pairing, run_ids }
import ./runs { RunResponse }
import ./season { Season, season_of }
import ./state { database, State }
import ./stored { stored_archive, stored_limits }
import ./years { Year, YearCount, YearsWanted }

pub fn add_routes(edit router: http.Router<Text>) {
  // The largest outlook has over a million pairs: 100 forecasts from each of 100 models, with a
  // hindcast for every year since 1900.
  router.with(http.Options { memory: 1 << 30 }, group => group.read("GET /outlook", show))
}

data OutlookQuery is http.Query {
  first_month: YearMonth,
  last_month: YearMonth,
  min_years: YearCount = 10,
  from_year: Year = earliest_year,
  to_year: Year = 9999,
}

data OutlookResponse is Json {
  first_month: YearMonth,
  last_month: YearMonth,
  years: List<Int>,
  models: List<ModelResponse>,
  downloads: List<RunResponse>,
}

data ModelResponse {
  name: Text,
  run_limit: Int,
  forecasts: List<ForecastResponse>,
  excluded: List<ExclusionResponse>,
}

data ForecastResponse { id: Text, version: Text, start: Date, hindcasts: List<HindcastResponse> }
data HindcastResponse { year: Int, id: Text, start: Date }

data ExclusionResponse {
  id: Text,
  version: Text,
  start: Date,
  reason: Reason,
  message: Text,
  missing_years: List<Int>?,
}

fn show(_: SignedIn<Text>, request: Request, query: OutlookQuery) -> Response {
  OutlookQuery { first_month, last_month, min_years, from_year, to_year } = query
  season = season_of(first_month, last_month)
    else fail error.bad_request("A season has 1 to 12 months.", code: "bad_season")
  error.check(from_year <= to_year, "to_year is before from_year.", code: "years_reversed")

  // The JSON can be long, so it's written inside the read, where other requests get their turns.
  body = database.read(request, state => {
    json.encode(respond(state, season, YearsWanted { min_years, from_year, to_year }))
  })

  http.json(200, body)
}

fn respond(state: State, season: Season, wanted: YearsWanted) -> OutlookResponse {
  archive = stored_archive(state, season)
  outlook = assemble(archive, stored_limits(state), wanted)
  OutlookResponse {
    first_month: season.first_month,
    last_month: season.last_month,
    years: outlook.years,
    models: outlook.contributions.map(part => describe_model(archive, part, outlook.years)),
    downloads: outlook.contributions.flat_map(part => downloads(state, part)),
  }
}

fn describe_model(archive: Archive, part: Contribution, years: [Int]) -> ModelResponse {
  ModelResponse {
    name: part.model,
    run_limit: part.run_limit,
    forecasts: part.pairings.map(pairing => describe_forecast(pairing, years)),
    excluded: exclusions_from(archive, part, years).map(describe_exclusion),
  }
}

fn describe_forecast(pairing: Pairing, years: [Int]) -> ForecastResponse {
  Pairing { forecast, hindcasts } = pairing
  ForecastResponse {
    id: forecast.id,
    version: forecast.labels.version,
    start: forecast.labels.start,
    hindcasts: List.filled_by(years.size, i => {
      HindcastResponse { year: years[i], id: hindcasts[i].id, start: hindcasts[i].labels.start }
    }),
  }
}

fn describe_exclusion(exclusion: Exclusion) -> ExclusionResponse {
  Exclusion { run, reason, missing_years } = exclusion
  ExclusionResponse {
    id: run.id,
    version: run.labels.version,
    start: run.labels.start,
    reason,
    message: reason.message,
    missing_years: if reason is :missing_hindcasts { missing_years } else { none },
  }
}

fn downloads(state: State, part: Contribution) -> List<RunResponse> {
  run_ids(part.pairings).map(id => {
    runs.describe(id, state.uploads.get(id) else panic("the run came from this state"))
  })
}
