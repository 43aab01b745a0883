// The route that an analyst calls for a season's files.
import json
import server/http { Later, Request, Response, SignedIn }
import server/verbs { Verbs }
import ./leave_out { unknown_run }
import ./outlook_request { in_turn, outlook_limits, OutlookQuery }
import ./query { read_query_without_body }

pub fn add_routes(edit router: http.Router<Text>) {
  router.with(outlook_limits, group => group.read("GET /outlook", show))
}

fn show(_: SignedIn<Text>, request: Request, query: Later<OutlookQuery>) -> Response {
  asked = read_query_without_body(request, query).validate()
  asked_at = Clock.now()
  body = in_turn(() => asked.work_out(request, asked_at, reply => json.encode(reply)))
  http.json(200, body else fail unknown_run())
}
