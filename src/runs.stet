// The routes for model runs and their files.
import error
import format { Flat }
import json { Json }
import server/attachments
import server/http { Later, Request, Response, SignedIn }
import server/rules
import server/verbs { Verbs }
import ./deletions
import ./labels { Labels, Name }
import ./paging { cursor_in, next_for }
import ./query { read_query, read_query_without_body }
import ./roles { check_role, Contributor, Role }
import ./run_response { describe_run, RunResponse }
import ./state { database, identity, max_runs, State, Upload }

const max_file_bytes = 16 << 30

pub fn add_routes(edit router: http.Router<Text>) {
  router.read("GET /runs", list)
  router.read("GET /runs/:id", show)

  // A deletion may have to wait for an outlook that's being issued.
  router.with(http.Options { time_limit: 2m }, group => group.write("DELETE /runs/:id", delete))
  router.stream("GET /runs/:id/file", download)
  router.with(http.Options { max_body: max_file_bytes, stream_body: true }, group => {
    group.write_stream("POST /runs", receive)
  })
}

fn check_new_run(state: State, labels: Labels, now: Moment) {
  labels.validate(now)
  if not state.models.has(labels.model) {
    fail error.conflict("An admin has to register this model first.", code: "unknown_model")
  }

  if state.uploads.count_by(it => it.identity, identity(labels)) > 0 {
    fail error.conflict("A run with this model, version and start exists.", code: "duplicate_run")
  }

  if state.uploads.size() >= max_runs {
    fail error.conflict("There are too many runs.", code: "too_many_runs")
  }
}

// The labels are in the query string, and the body is the file.
fn receive(
  contributor: Contributor,
  edit out: http.Stream,
  request: Request,
  query: Later<Labels>,
) {
  labels = read_query(request, query)
  attachments.receive(
    request,
    rules.caller(contributor.caller),
    database.upload_folder(),
    max_file_bytes,
    edit out,
    database,
    // This runs before the body is read, and again in the change that saves the run.
    (state, tx) => {
      check_new_run(state, labels, tx.now)
      tx.user_id
    },
    (state, tx, file) => {
      check_role(tx, :contributor)
      check_new_run(state, labels, tx.now)  // The rules' proofs can't see the call above.
      error.check(file.blob.size > 0, "The file is empty.", code: "empty_file")
      id = tx.new_id()
      upload = Upload { labels, file, contributor: tx.user_id, uploaded_at: tx.now }
      state.uploads.insert(id, upload)
      http.json_of(201, describe_run(id, upload))
    },
  )
}

fn download(_: SignedIn<Text>, edit out: http.Stream, request: Request, id: Str) {
  Upload { labels, file, .. } = error.found(database.state().uploads.get(id))

  // The id keeps names apart where the labels don't, as for "a_b" with "c" and "a" with "b_c".
  name = "{labels.model}_{labels.version}_{labels.start}_{id}"
  attachments.send(
    request,
    database.upload_folder(),
    file,
    "application/octet-stream",
    name,
    edit out,
  )
}

type PageSize = Int where 1 <= it <= 1_000
pub data RunsQuery { model: Name?, from: Text = "", limit: PageSize = 100 }

// An empty `model` is refused. Taken as no filter, it would list everyone's runs.
pub RunsQuery is http.Query { null_is_none = false }

data RunsResponse { runs: List<RunResponse>, next: Text? }
RunsResponse is Json { writes_null = true }

// Lists runs by model, version and start date.
fn list(_: SignedIn<Text>, request: Request, unread: Later<RunsQuery>) -> RunsResponse {
  query = read_query_without_body(request, unread)
  start = cursor_in(query.model, query.from)
  database.read(request, state => {
    var rows = state.uploads.all_by(it => it.identity)
    if query.model is some(model) { rows = rows.under(model) }
    page = rows.page(start, query.limit, (id, upload) => describe_run(id, upload))
    RunsResponse { runs: page.items, next: page.next.map(cursor => next_for(query.model, cursor)) }
  })
}

data RunStatus is Json { run: Flat<RunResponse>, withdrawn: Bool, issued_in: List<Text> }

fn show(_: SignedIn<Text>, request: Request, id: Str) -> RunStatus {
  database.read(request, state => {
    upload = error.found(state.uploads.get(id))
    RunStatus {
      run: Flat(describe_run(id, upload)),
      withdrawn: upload.is_withdrawn,
      issued_in: state.issued_in(id),
    }
  })
}

// A run that's uploaded again gets a new id, so an old link never leads to a different file.
fn delete(contributor: Contributor, request: Request, id: Str) -> Response {
  deletions.unless_paused(() => remove_or_withdraw(contributor, request, id))
}

fn remove_or_withdraw(contributor: Contributor, request: Request, id: Str) -> Response {
  database.write(request, contributor.caller, (state, tx) => {
    check_role(tx, :contributor)
    upload = error.found(state.uploads.get(id))
    if upload.contributor != tx.user_id and tx.role < Role.admin.rank {
      fail error.forbidden("Only its contributor or an admin can delete a run.", code: "not_yours")
    }

    if upload.is_withdrawn {
      fail error.conflict("This run is withdrawn, and an issued outlook uses it.", code: "in_use")
    }

    if state.is_in_use(id) {
      state.uploads.put(id, Upload { ..upload, is_withdrawn: true })
    } else {
      state.uploads.remove(id)
    }

    http.empty(204)
  })
}
