// Requests that the scenes make, and ways to read their replies.
import json
import server/scenarios { anonymous, as_user, Reply, TestClient }
import /src/roles { Role }
import /src/samples

// Returns one field of each item in a reply's list.
pub fn column(reply: Reply, list: Str, field: Str) -> List<Text> {
  List.filled_by(reply.int_at("{list}.size"), i => reply.text_at("{list}.{i}.{field}"))
}

pub fn log_in(name: Str) -> TestClient {
  as_user(name)
    .with_login(anonymous().post("/login", "name={name}&password={name}+password", :form))
}

pub fn add_member(admin: TestClient, name: Str, role: Role) -> Reply {
  body = json.object().put("name", name).put("password", "{name} password").put("role", role.name)
  admin.post("/members", body.finish())
}

pub fn new_member(admin: TestClient, name: Str, role: Role) -> TestClient {
  expect add_member(admin, name, role).status() == 201
  log_in(name)
}

pub fn set_limit(client: TestClient, model: Str, limit: Int) -> Reply {
  client.put("/models/{model}", "\{\"run_limit\":{limit}}")
}

pub const january_run = "CFS v2 2027-01-05 2027-01 2027-09"

// `labels` is written as for `samples.labels`.
pub fn upload(client: TestClient, labels: Str, contents: [u8]) -> Reply {
  [model, version, day, first, last] = labels.words().list() else panic("a run has five labels")
  query = "model={model}&version={version}&start={day}&first_month={first}&last_month={last}"
  client.call_with_bytes("POST", "/runs?{query}", contents)
}

// Uploads a run that covers seven months from its start, such as January to July, and returns its
// id. `name` is its model, version and start, as in "A 1 2026-01-15". Without `contents`, the file
// holds that name.
pub fn upload_run(client: TestClient, name: Str, contents: Str? = none) -> Text {
  first = samples.month(name.last_bytes(10).first_bytes(7))
  last = first.plus_months(6) else panic("that's a month")
  run = upload(client, "{name} {first} {last}", contents else name)
  expect run.status() == 201
  run.text_at("id")
}

// Uploads a run that starts on `day`, as in "01-05", of each year. Returns their ids.
pub fn upload_yearly(
  client: TestClient,
  model_and_version: Str,
  day: Str,
  years: [Int],
) -> List<Text> {
  years.map(year => upload_run(client, "{model_and_version} {year}-{day}"))
}

pub fn years_from(first: Int, through: Int) -> List<Int> {
  List.filled_by(through + 1 - first, i => first + i)
}

// Returns the id of the model's run that starts on `day`.
pub fn run_id(client: TestClient, model: Str, day: Str) -> Text {
  runs = client.get("/runs?model={model}")
  at = column(runs, "runs", "start").find(day) else panic("no run starts on that day")
  runs.text_at("runs.{at}.id")
}

// Each is the query for a season of February to April.
pub const fma_2026 = "first_month=2026-02&last_month=2026-04"
pub const fma_2027 = "first_month=2027-02&last_month=2027-04"

// `settings` is the rest of the query, as in "min_years=1&from_year=2016".
fn outlook_query(season: Str, settings: Str) -> Text {
  if settings.is_empty() { season } else { "{season}&{settings}" }
}

pub fn get_outlook(client: TestClient, settings: Str = "", season: Str = fma_2026) -> Reply {
  client.get("/outlook?{outlook_query(season, settings)}")
}

pub fn try_issue(
  client: TestClient,
  name: Str,
  settings: Str = "",
  season: Str = fma_2026,
) -> Reply {
  client.call_with_bytes("POST", "/issued?name={name}&{outlook_query(season, settings)}", "")
}

// Returns the issued outlook's id.
pub fn issue(client: TestClient, name: Str, settings: Str = "", season: Str = fma_2026) -> Text {
  reply = try_issue(client, name, settings, season)
  expect reply.status() == 201
  reply.text_at("id")
}

pub fn issued_ids(client: TestClient) -> List<Text> {
  column(client.get("/issued"), "issued", "id")
}

pub fn saved_outlook(client: TestClient, id: Str) -> Text {
  client.get("/issued/{id}").json_at("outlook")
}

pub fn download_ids(client: TestClient, issued_id: Str) -> List<Text> {
  column(client.get("/issued/{issued_id}"), "outlook.downloads", "id")
}
