// What several scenes expect of the server.
import codec
import json
import sha256
import server/scenarios { Reply, TestClient }
import ./calls { column, fma_2026, get_outlook, try_issue }

pub fn expect_refusal(reply: Reply, status: Int, code: Str, field: Str? = none) {
  expect reply.status() == status and reply.text_at("error") == code
  if field is some(name) { expect reply.text_at("field") == name }
}

// Returns the reply of GET /outlook, and expects POST /issued to get the same one.
pub fn refusal_of_both(client: TestClient, settings: Str = "", season: Str = fma_2026) -> Reply {
  (outlook, issuing) =
    (get_outlook(client, settings, season), try_issue(client, "x", settings, season))
  expect issuing.status() == outlook.status() and issuing.body == outlook.body
  outlook
}

pub fn expect_run(client: TestClient, id: Str, is_withdrawn: Bool, issued_in: List<Text>) {
  run = client.get("/runs/{id}")
  expect run.json_at("withdrawn") == "{is_withdrawn}"
  expect run.json_at("issued_in") == json.encode(issued_in)
}

// Expects each of the issued outlook's downloads to give the bytes that were uploaded.
pub fn expect_files(client: TestClient, issued_id: Str) {
  issued = client.get("/issued/{issued_id}")
  for i, path in column(issued, "outlook.downloads", "download") {
    expect codec.hex(sha256.sha256(client.get(path).bytes()))
      == issued.text_at("outlook.downloads.{i}.sha256")
  }
}
