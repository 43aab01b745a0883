// The route that an analyst calls for a season's files, and the steps that issuing shares with it.
import error
import json
import time { YearMonth }
import server/http { Later, Request, Response, SignedIn }
import server/slots
import server/verbs { Verbs }
import ./labels { earliest_year }
import ./leave_out { are_all_runs, ids_in, RunIds, unknown_run }
import ./query { read_query }
import ./reply { respond }
import ./season { Season, season_of }
import ./state { database }
import ./years { YearCount, YearsWanted }

// Outlooks wait their turn, since a few at once can use up the memory and so make each other fail.
const max_at_once = 2

// The largest outlook has over a million pairs: 100 forecasts from each of 100 models, with a
// hindcast for every year since 1900. Without a time limit of its own, a request may use only
// `cpu` when the server is busy. With one, it may use 40 times that.
pub const outlook_limits = http.Options { memory: 1 << 30, time_limit: 2m, cpu: 3s }

pub fn add_routes(edit router: http.Router<Text>) {
  router.with(outlook_limits, group => group.read("GET /outlook", show))
}

pub type Year = Int where earliest_year <= it <= 9999

pub data OutlookQuery is http.Query {
  first_month: YearMonth,
  last_month: YearMonth,
  min_years: YearCount = 10,
  from_year: Year = earliest_year,
  to_year: Year = 9999,
  leave_out: RunIds = "",
}

// Returns the season, the years and the ids to leave out. Fails with 400 if the season or the range
// of years is impossible.
pub fn OutlookQuery.validate(self) -> (Season, YearsWanted, Set<Text>) {
  OutlookQuery { first_month, last_month, min_years, from_year, to_year, leave_out } = self
  season = season_of(first_month, last_month)
    else fail error.bad_request("A season has 1 to 12 months.", code: "bad_season")
  error.check(from_year <= to_year, "to_year is before from_year.", code: "years_reversed")
  (season, YearsWanted { min_years, from_year, to_year }, ids_in(leave_out))
}

// Runs `work` when it's this outlook's turn, or fails with 429 after a minute's wait.
pub fn in_turn<R>(work: fn() -> R fails error.Error) -> R {
  slots.run_when_free("outlooks", () => max_at_once, 1m, work)
    else fail error.new(429, "Too many outlooks are waiting. Try again soon.", code: "busy")
}

fn show(_: SignedIn<Text>, request: Request, query: Later<OutlookQuery>) -> Response {
  (season, wanted, leave_out) = read_query(request, query).validate()
  today = time.date(Clock.now())

  // The JSON can be long, so it's written inside the read, where other requests get their turns.
  body = in_turn(() => {
    database.read(request, state => {
      if not are_all_runs(state, leave_out) { fail unknown_run() }
      json.encode(respond(state, season, wanted, leave_out, today))
    })
  })

  http.json(200, body)
}
