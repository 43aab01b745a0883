// A short check of the built server, with real sockets and files: a large upload survives a kill,
// and comes back, whole or resumed, through an outlook, and then through an issued one after it's
// withdrawn. slow/limits.py tries the largest sizes.
import exec
import json { Json }
import settings
import web

data Session is Json { token: Text }
data Download is Json { id: Text }
data Outlook is Json { years: List<Int>, downloads: List<Download> }
data Summary is Json { id: Text }
data Issued is Json { outlook: Outlook, withdrawn: List<Text> }

const large_file_bytes = 64 << 20

// Starts the server, and waits until it says that it's ready.
fn start() -> exec.Child {
  program = settings.program("PROGRAM") else panic("PROGRAM isn't set")
  options = exec.Start {
    env: [
      exec.Variable { name: "ADMIN_NAME", value: "boss" },
      exec.Variable { name: "ADMIN_PASSWORD", value: "a long password" },
    ],
    output: :pipe,
    error: :inherit,
    overrides: exec.any_environment(),
  }

  :started(server) = exec.start(program, options) else panic("the server didn't start")
  if Exec.stream(server, :output)?.next() is none { panic("the server didn't start") }
  server
}

fn upload(api: web.Client, year: Int, contents: [u8]) {
  _ = api.post(
    "/runs?model=CFS&version=v2&start={year}-01-05&first_month={year}-01&last_month={year}-09",
    :bytes("application/octet-stream", contents),
  )
}

fn check_file(api: web.Client, id: Str, uploaded: [u8]) {
  file = api.request("/runs/{id}/file", web.Request { max_body: large_file_bytes })
  if file.body != uploaded { panic("the forecast's file has changed") }

  etag = file.header("etag") else panic("the file has no ETag")
  headers: List<(Str, Str)> = [("range", "bytes=1000000-"), ("if-range", etag)]
  resume = web.Request { headers, max_body: large_file_bytes }
  rest = api.request("/runs/{id}/file", resume)
  if rest.status != 206 or rest.body != uploaded[1_000_000..] { panic("it isn't resumed") }
}

fn main() {
  url = settings.url("URL") else panic("URL isn't set")
  var api = web.Client { site: web.site(url) }, server = start()
  session = api.post_json<Session>("/login", `{"name":"boss","password":"a long password"}`)
  api.auth = web.bearer_from_secret(copy session.token, url)
  _ = api.request("/models/CFS", web.Request { method: "PUT", body: :json(`{"run_limit":1}`) })

  forecast = List.filled_by(large_file_bytes, i => u8(i % 251))
  upload(api, 2025, forecast)
  for year in 1991..=2020 { upload(api, year, "hindcast for {year}") }

  _ = exec.stop(server, :kill, 0s)
  server = start()
  outlook = api.get_json<Outlook>("/outlook?first_month=2025-02&last_month=2025-04")
  if outlook.years.size != 30 or outlook.downloads.size != 31 { panic("a run is lost") }

  id = outlook.downloads[0].id
  check_file(api, id, forecast)

  reply = api.post("/issued?name=x&first_month=2025-02&last_month=2025-04", :empty)
  summary = reply.parse_json<Summary>()
  _ = api.request("/runs/{id}", web.Request { method: "DELETE" })
  upload(api, 2025, "corrected")
  _ = exec.stop(server, :kill, 0s)
  server = start()
  issued = api.get_json<Issued>("/issued/{summary.id}")
  if issued != Issued { outlook, withdrawn: [id] } { panic("the issued outlook has changed") }
  check_file(api, id, forecast)
  if exec.stop(server, :term, 10s) is not :exited(0) { panic("the server didn't stop cleanly") }
}
