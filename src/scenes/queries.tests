// What the routes do with an unknown name, an empty value or a body.
import server/scenarios { anonymous, count_writes_containing, Reply, TestClient }
import /src/main { with_server }
import /src/issued
import /src/labels { Labels }
import /src/outlook_request
import /src/query { field_names }
import /src/runs
import ./helpers/calls {
  download_ids, fma_2026, get_outlook, issue, issued_ids, log_in, new_member,
}
import ./helpers/checks { expect_refusal }
import ./helpers/setups { add_newer_forecast, admin_with_two_models, team_with_runs }

with scenarios

fn expect_unexpected_body(reply: Reply) {
  expect_refusal(reply, 400, "unexpected_body")
  expect reply.text_at("message").contains("go in the query")
}

// Sends the body as one chunk, with no content-length.
fn call_chunked(client: TestClient, method: Str, path: Str, body: [u8]) -> Reply {
  headers = client.headers.map(((name, value)) => "{name}: {value}\r\n").join("")
  head = "{method} {path} HTTP/1.1\r\nhost: 127.0.0.1\r\n{headers}transfer-encoding: chunked\r\n"
  request = concat([head, "\r\n{body.size.hex(1)}\r\n", body, "\r\n0\r\n\r\n"])
  scenarios.write_bytes("{method} {path}", request, 2s)
}

test "an outlook is refused if its query has a name that it doesn't take" {
  with_server(() => {
    admin = admin_with_two_models()
    for (extra, name) in [
      ("min_year=30", "min_year"),
      ("Min_Years=30", "Min_Years"),
      ("min_years=30&model=A", "model"),
      ("verbose", "verbose"),
      ("verbose=", "verbose"),
      ("min%5Fyear=30", "min_year"),
      ("min%255Fyears=30", "min%5Fyears"),
      ("min_years%3D30", "min_years=30"),
      ("min_years%20=30", "min_years "),
      ("?min_years=30", "?min_years"),
      ("min%_years=30", "min%_years"),
    ] {
      expect_refusal(get_outlook(admin, extra), 400, "unknown_name", name)
    }

    expect_refusal(
      admin.get("/outlook?frist_month=2026-02&last_month=2026-04"),
      400,
      "unknown_name",
      "frist_month",
    )
    for extra in ["=30", "min_years%FF=30"] {
      expect_refusal(get_outlook(admin, extra), 400, "unknown_name")
    }

    expect get_outlook(admin, "min_year=30").body
      == admin.put("/models/A", `{"run_limit":2,"min_year":30}`).body
    expect get_outlook(anonymous(), "min_year=30").status() == 401
  })
}

test "a list of runs refuses an unknown name, and the other routes ignore one" {
  with_server(() => {
    admin = admin_with_two_models()
    expect_refusal(admin.get("/runs?modle=B"), 400, "unknown_name", "modle")
    expect anonymous().get("/runs?modle=B").status() == 401

    first = admin.get("/runs?model=B&limit=30")
    last = admin.get("/runs?model=B&limit=30&from={first.text_at("next")}")
    expect first.int_at("runs.size") == 30 and last.int_at("runs.size") == 1
    expect last.text_at("runs.0.start") == "2026-01-01"
    expect admin.get("/runs?").int_at("runs.size") == 73

    run = "/runs/{last.text_at("runs.0.id")}"
    for path in ["/models", "/members", run, "{run}/file"] {
      expect admin.get("{path}?modle=B").status() == 200
    }

    expect admin.delete("{run}?modle=B").status() == 204
  })
}

test "an upload with an unknown name is refused after 401 and 403, and stores nothing" {
  with_server(() => {
    admin = admin_with_two_models()
    ann = new_member(admin, "ann", :analyst)
    bo = new_member(admin, "bo", :contributor).with_header("idempotency-key", "one key")
    right = "/runs?model=B&version=1&start=2021-01-01&first_month=2021-01&last_month=2021-07"
    wrong = "{right}&member=3"

    expect_refusal(bo.call_with_bytes("POST", wrong, "third member"), 400, "unknown_name", "member")
    expect ann.call_with_bytes("POST", wrong, "third member").status() == 403
    expect anonymous().call_with_bytes("POST", wrong, "third member").status() == 401
    expect ann.get("/runs?model=B").int_at("runs.size") == 31
    expect count_writes_containing("third member") == 0

    // The refusal didn't use up the idempotency key.
    expect bo.call_with_bytes("POST", right, "third member").status() == 201
    expect ann.get("/runs?model=B").int_at("runs.size") == 32
    expect count_writes_containing("third member") > 0
  })
}

// The names come from each route's record, so this covers any that's added later.
test "no parameter may be empty, except from and leave_out" {
  with_server(() => {
    admin = log_in("boss")
    labels = "model=A&version=1&start=2026-01-01&first_month=2026-01&last_month=2026-07"
    for (method, path, query, names) in [
      ("GET", "/outlook", fma_2026, field_names<outlook_request.OutlookQuery>),
      ("POST", "/issued", "name=x&{fma_2026}", field_names<issued.IssueQuery>),
      ("POST", "/runs", labels, field_names<Labels>),
      ("GET", "/runs", "", field_names<runs.RunsQuery>),
    ] {
      for name in names {
        if name is "from" | "leave_out" { continue }
        others = query.split('&').filter(piece => not piece.starts_with("{name}=")).join("&")
        for empty in ["{name}", "{name}="] {
          expect_refusal(
            admin.call_with_bytes(method, "{path}?{others}&{empty}", ""),
            400,
            "bad_request",
            name,
          )
        }
      }
    }
  })
}

test "settings in a body are refused, and nothing is issued" {
  with_server(() => {
    team = team_with_runs()
    doubtful = add_newer_forecast(team).newer_a
    ann = team.analyst.with_header("idempotency-key", "one key")
    path = "/issued?name=FMA&{fma_2026}"
    expect_unexpected_body(ann.post(path, "leave_out={doubtful}", :form))
    for body in [`{"min_years":30}`, "\{}"] { expect_unexpected_body(ann.post(path, body)) }
    expect_unexpected_body(ann.post("/issued", "name=FMA&{fma_2026}", :form))
    expect anonymous().post(path, "\{}").status() == 401
    expect issued_ids(ann).is_empty()
    for read_path in ["/outlook?{fma_2026}", "/issued", "/runs"] {
      expect_unexpected_body(ann.call("GET", read_path, "\{}"))
      expect anonymous().call("GET", read_path, "\{}").status() == 401
    }

    // This one has `content-length: 0`. The refusals didn't use up its idempotency key.
    downloads = download_ids(ann, issue(ann, "FMA", "leave_out={doubtful}"))
    expect downloads.size == 24 and not downloads.has(doubtful)
    expect_unexpected_body(ann.post("{path}&leave_out={doubtful}", "\{}"))
  })
}

// These read their body, or else have no settings that one could be mistaken for.
const routes_allowing_body: [Str] = [
  "POST /login",
  "POST /logout",
  "PUT /me/password",
  "GET /members",
  "POST /members",
  "DELETE /members/:id",
  "GET /models",
  "PUT /models/:name",
  "DELETE /models/:name",
  "POST /runs",
  "GET /runs/:id",
  "DELETE /runs/:id",
  "GET /runs/:id/file",
  "GET /issued/:id",
  "DELETE /issued/:id",
  "GET /healthz",
]

type NonEmptyBody = List<u8> where not it.is_empty()

// This finds each route by itself, so one that's added later has to refuse a body or be listed.
test "every other route refuses any body, however it's sent" (body: NonEmptyBody) {
  with_server(() => {
    admin = log_in("boss")
    for (method, path) in scenarios.served_routes() {
      if routes_allowing_body.has("{method} {path}") { continue }
      expect_unexpected_body(admin.call_with_bytes(method, path, body))
      expect call_chunked(admin, method, path, body).contains(`"error":"unexpected_body"`)
    }
  })
}
