// The steps that GET /outlook and POST /issued share: checking the query, waiting for a turn, and
// working the outlook out. A new setting goes in `OutlookQuery`, `OutlookRequest` and `work_out`.
import error
import time { YearMonth }
import server/http { Request }
import server/slots
import ./labels { earliest_year }
import ./leave_out { are_all_runs, ids_in, RunIds }
import ./reply { OutlookResponse, respond }
import ./season { Season, season_of }
import ./state { database }
import ./years { YearCount, YearsWanted }

pub type Year = Int where earliest_year <= it <= 9999

pub data OutlookQuery is http.Query {
  first_month: YearMonth,
  last_month: YearMonth,
  min_years: YearCount = 10,
  from_year: Year = earliest_year,
  to_year: Year = 9999,
  leave_out: RunIds = "",
}

// What an analyst asks for, once the query has been checked.
pub type OutlookRequest { season: Season, wanted: YearsWanted, leave_out: Set<Text> }

// Fails with 400 if the season or the range of years is impossible.
pub fn OutlookQuery.validate(self) -> OutlookRequest {
  OutlookQuery { first_month, last_month, min_years, from_year, to_year, leave_out } = self
  season = season_of(first_month, last_month)
    else fail error.bad_request("A season has 1 to 12 months.", code: "bad_season")
  error.check(from_year <= to_year, "to_year is before from_year.", code: "years_reversed")
  wanted = YearsWanted { min_years, from_year, to_year }
  OutlookRequest { season, wanted, leave_out: ids_in(leave_out) }
}

// Works out the outlook from the stored data, with the years whose season had ended by `now`, and
// returns what `finish` makes of it. That can take long too, so it runs inside the read, where
// other requests get their turns. Returns none if `leave_out` has an id that isn't a run's.
pub fn OutlookRequest.work_out<T: Copy + Owned>(
  self,
  request: Request,
  now: Moment,
  finish: pure fn(OutlookResponse) -> T,
) -> T? {
  today = time.date(now)
  database.read(request, state => {
    if not are_all_runs(state, @leave_out) { return none }
    some(finish(respond(state, @season, @wanted, @leave_out, today)))
  })
}

// The largest outlook has over a million pairs: 100 forecasts from each of 100 models, with a
// hindcast for every year since 1900. Without a time limit of its own, a request may use only
// `cpu` when the server is busy. With one, it may use 40 times that.
pub const outlook_limits = http.Options { memory: 1 << 30, time_limit: 2m, cpu: 3s }

// Outlooks wait their turn, since a few at once can use up the memory and so make each other fail.
const max_at_once = 2

// Runs `work` when it's this outlook's turn, or fails with 429 after a minute's wait.
pub fn in_turn<R>(work: fn() -> R fails error.Error) -> R {
  slots.run_when_free("outlooks", () => max_at_once, 1m, work)
    else fail error.new(429, "Too many outlooks are waiting. Try again soon.", code: "busy")
}
