// The route that an analyst calls for a season's files.
import error
import json
import time { YearMonth }
import server/http { Request, Response, SignedIn }
import server/verbs { Verbs }
import ./labels { earliest_year }
import ./reply { respond }
import ./season { season_of }
import ./state { database }
import ./years { YearCount, YearsWanted }

pub fn add_routes(edit router: http.Router<Text>) {
  // The largest outlook has over a million pairs: 100 forecasts from each of 100 models, with a
  // hindcast for every year since 1900.
  router.with(http.Options { memory: 1 << 30 }, group => group.read("GET /outlook", show))
}

type Year = Int where earliest_year <= it <= 9999

data OutlookQuery is http.Query {
  first_month: YearMonth,
  last_month: YearMonth,
  min_years: YearCount = 10,
  from_year: Year = earliest_year,
  to_year: Year = 9999,
}

fn show(_: SignedIn<Text>, request: Request, query: OutlookQuery) -> Response {
  OutlookQuery { first_month, last_month, min_years, from_year, to_year } = query
  season = season_of(first_month, last_month)
    else fail error.bad_request("A season has 1 to 12 months.", code: "bad_season")
  error.check(from_year <= to_year, "to_year is before from_year.", code: "years_reversed")
  today = time.date(Clock.now())

  // The JSON can be long, so it's written inside the read, where other requests get their turns.
  body = database.read(request, state => {
    json.encode(respond(state, season, YearsWanted { min_years, from_year, to_year }, today))
  })

  http.json(200, body)
}
