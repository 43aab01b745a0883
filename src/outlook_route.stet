// The route that an analyst calls for a season's files.
import error
import json
import time { YearMonth }
import server/http { Later, Request, Response, SignedIn }
import server/slots
import server/verbs { Verbs }
import ./labels { earliest_year }
import ./query { read_query }
import ./reply { respond }
import ./season { season_of }
import ./state { database }
import ./years { YearCount, YearsWanted }

// Outlooks wait their turn, since a few at once can use up the memory and so make each other fail.
const max_at_once = 2

pub fn add_routes(edit router: http.Router<Text>) {
  // The largest outlook has over a million pairs: 100 forecasts from each of 100 models, with a
  // hindcast for every year since 1900. Without a time limit of its own, a request may use only
  // `cpu` when the server is busy. With one, it may use 40 times that.
  limits = http.Options { memory: 1 << 30, time_limit: 2m, cpu: 3s }
  router.with(limits, group => group.read("GET /outlook", show))
}

type Year = Int where earliest_year <= it <= 9999

data OutlookQuery is http.Query {
  first_month: YearMonth,
  last_month: YearMonth,
  min_years: YearCount = 10,
  from_year: Year = earliest_year,
  to_year: Year = 9999,
}

fn show(_: SignedIn<Text>, request: Request, query: Later<OutlookQuery>) -> Response {
  OutlookQuery { first_month, last_month, min_years, from_year, to_year } =
    read_query(request, query)
  season = season_of(first_month, last_month)
    else fail error.bad_request("A season has 1 to 12 months.", code: "bad_season")
  error.check(from_year <= to_year, "to_year is before from_year.", code: "years_reversed")
  wanted = YearsWanted { min_years, from_year, to_year }
  today = time.date(Clock.now())

  // The JSON can be long, so it's written inside the read, where other requests get their turns.
  body = slots.run_when_free("outlooks", () => max_at_once, 1m, () => {
    database.read(request, state => json.encode(respond(state, season, wanted, today)))
  }) else fail error.new(429, "Too many outlooks are waiting. Try again soon.", code: "busy")

  http.json(200, body)
}
