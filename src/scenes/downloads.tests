// Downloading a run's file, whole or in ranges.
import codec
import random
import sha256
import server/scenarios { anonymous, power_loss, Reply, start, TestClient }
import /src/main { with_server }
import ./helpers/calls { issue, january_run, new_member, run_id, upload, upload_run }
import ./helpers/setups { admin_with_model, Team, team_with_runs }

with scenarios

fn get_range(client: TestClient, path: Str, range: Str) -> Reply {
  client.with_header("range", "bytes={range}").get(path)
}

// Asks for a range as README.md says to, with the file's ETag in If-Range.
fn resume(client: TestClient, path: Str, range: Str) -> Reply {
  get_range(
    client.with_header("if-range", client.call("HEAD", path, "").header("etag")),
    path,
    range,
  )
}

// No stretch of these bytes repeats, so a range from the wrong place is noticed.
fn noise(size: Size) -> List<u8> {
  var rng = random.new(1)
  List.filled_by(size, _ => u8(rng.below(256)))
}

fn expect_download_headers(reply: Reply, id: Str) {
  expect reply.header("content-type") == "application/octet-stream"
  expect reply.header("content-disposition")
    .starts_with("attachment; filename=\"CFS_v2_2027-01-05_{id}\"")
  expect reply.header("content-security-policy") == "sandbox; default-src 'none'"
  expect reply.header("cache-control") == "private, no-store"
  expect reply.header("accept-ranges") == "bytes"
}

test "a download is the file that was uploaded, even after a power failure" {
  with_server(() => {
    admin = admin_with_model()
    (ann, bo) = (new_member(admin, "ann", :analyst), new_member(admin, "bo", :contributor))
    contents = List.filled_by(100_000, i => u8(i % 256))
    expect upload(ann, january_run, contents).status() == 403
    run = upload(bo, january_run, contents)
    expect run.status() == 201 and run.int_at("size") == 100_000
    expect run.text_at("sha256") == codec.hex(sha256.sha256(contents))

    power_loss()
    start([])
    expect ann.get(run.text_at("download")).bytes() == contents
    expect anonymous().get(run.text_at("download")).status() == 401
    expect ann.get("/runs/unknown/file").status() == 404
  })
}

test "a broken download is resumed, even of a withdrawn run" {
  set_time_limit(120s)
  with_server(() => {
    Team { contributor, analyst, .. } = team_with_runs()
    contents = noise(3_000_000)
    run = upload(contributor, "B 2 2001-01-01 2001-01 2001-07", contents)
    file = run.text_at("download")
    rest = resume(analyst, file, "1000000-")
    expect rest.status() == 206 and rest.header("content-range") == "bytes 1000000-2999999/3000000"
    expect codec.hex(sha256.sha256(concat([contents[..1_000_000], rest.bytes()])))
      == run.text_at("sha256")
    expect resume(analyst, file, "3000000-").status() == 416
    expect get_range(anonymous(), file, "1000000-").status() == 401

    other = "/runs/{run_id(analyst, "A", "2015-01-01")}"
    other_tag = analyst.get("{other}/file").header("etag")
    whole = get_range(analyst.with_header("if-range", other_tag), file, "1000000-")
    expect whole.status() == 200 and whole.bytes() == contents

    _ = issue(analyst, "FMA")
    expect contributor.delete(other).status() == 204
    _ = upload_run(contributor, "A 1 2015-01-01", "corrected")
    withdrawn = resume(analyst, "{other}/file", "1-")
    expect withdrawn.status() == 206 and withdrawn.body == " 1 2015-01-01"
  })
}

// A stored file is checked in blocks, so this one has several, and a last that's short.
const ranged_size = 200_000
type Offset = Int where 0 <= it <= ranged_size + 1

test "a range has just the uploaded bytes, and is only sent with the file's ETag in If-Range" (
  first: Offset,
  last: Offset,
) {
  set_time_limit(120s)
  with_server(() => {
    (admin, contents) = (admin_with_model(), noise(ranged_size))
    run = upload(admin, january_run, contents)
    file = run.text_at("download")
    whole = admin.get(file)
    (low, high) = (min(first, last), max(first, last))
    for (range, from, to) in [
      ("{low}-", low, ranged_size),
      ("{low}-{high}", low, min(high + 1, ranged_size)),
      ("-{high}", max(ranged_size - high, 0), ranged_size),
      ("65535-65536", 65_535, 65_537),
    ] {
      untagged = get_range(admin, file, range)
      expect untagged.status() == 200 and untagged.bytes() == contents
      reply = resume(admin, file, range)
      if from >= to {
        expect reply.status() == 416 and reply.header("content-range") == "bytes */{ranged_size}"
        continue
      }

      expect reply.status() == 206 and reply.bytes() == contents[from..to]
      expect reply.header("content-range") == "bytes {from}-{to - 1}/{ranged_size}"
      expect_download_headers(reply, run.text_at("id"))
    }

    several = resume(admin, file, "0-1,{low}-{high}")
    expect several.status() == 200 and several.bytes() == contents
    expect_download_headers(whole, run.text_at("id"))
  })
}
