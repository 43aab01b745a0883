import time { Date }
import ./reply
import ./samples
import ./state { Model, State }
import ./years { YearsWanted }

// Returns the reply for this many forecasts, 100 to a model, which each have this many hindcasts.
fn reply_with(forecasts: Int, years: Int) -> OutlookResponse {
  var state = State {}, runs = List<Text>()
  for i in 0..forecasts {
    model = "m{i / 100}"
    day = Date.of(2026, 5 + i % 100 / 25, 1 + i % 25) else panic("that's a date")
    runs.push("{model} v1 {day} {day.year_month()} 2027-06")
    if i % 25 != 0 { continue }
    state.models.put(model, Model { run_limit: 100 })
    for year in 2026 - years..2026 {
      month = "{year}-0{day.month}"
      runs.push("{model} v1 {month}-01 {month} {year + 1}-06")
    }
  }

  for labels in runs { state.uploads.put(labels, samples.upload(labels)) }
  wanted = YearsWanted { min_years: 1, from_year: 1900, to_year: 9999 }
  today = Date.of(2027, 1, 1) else panic("that's a date")
  reply.respond(state, samples.season("2027-02", "2027-04"), wanted, Set(), today)
}

test "50,000 pairs can be issued and 50,001 can't, even if forecasts share their hindcasts" {
  set_time_limit(120s)
  expect draft_of(reply_with(500, 100)) is :ready(_)
  expect draft_of(reply_with(2_381, 21)).outlook() fails error.Error {
    status: 409,
    code: "too_large",
    ..,
  }
}
