// The routes that put an outlook on record, read it back and delete it.
import error
import format { Flat }
import json { Json }
import time { YearMonth }
import server/http { Later, Request, Response, SignedIn, Staff }
import server/verbs { Verbs }
import ./deletions
import ./draft { Draft, draft_of }
import ./labels { Name }
import ./leave_out { unknown_run }
import ./outlook_request { in_turn, outlook_limits, OutlookQuery }
import ./packing { decompress }
import ./query { read_query, refuse_settings }
import ./roles { check_role }
import ./state { database, Issued, max_issued, State }

pub fn add_routes(edit router: http.Router<Text>) {
  router.read("GET /issued", list)

  // A stream can't go past its `cpu`, and this one looks up as many as 60,000 runs.
  router.with(http.Options { cpu: 3s }, group => group.stream("GET /issued/:id", show))
  router.with(outlook_limits, group => {
    group.write("POST /issued", issue)
    group.write("DELETE /issued/:id", delete)  // Up to 60,000 withdrawn runs may go with it.
  })
}

data Summary is Json {
  id: Text,
  name: Text,
  issued_by: Text,
  issued_at: Moment,
  first_month: YearMonth,
  last_month: YearMonth,
  min_years: Int,
  from_year: Int,
  to_year: Int,
}

fn summarize(id: Str, issued: Issued) -> Summary {
  Issued { name, issued_by, issued_at, first_month, last_month, min_years, from_year, to_year } =
    issued
  Summary { id, name, issued_by, issued_at, first_month, last_month, min_years, from_year, to_year }
}

pub data IssueQuery is http.Query { name: Name, outlook: Flat<OutlookQuery> }

// An outlook can take many seconds, and every other write waits for a change. So it's worked out
// first, and then saved. If one of its runs is deleted in between, it's worked out once more, while
// deletions wait.
fn issue(member: SignedIn<Text>, request: Request, unread: Later<IssueQuery>) -> Response {
  query = read_query(request, unread)
  asked = query.outlook.value.validate()
  in_turn(() => {
    save(member, request, query, asked.work_out(request, Clock.now(), draft_of)) catch e {
      if e.status != 429 or e.code != "busy" { fail e }
      deletions.pause_during(
        () => save(member, request, query, asked.work_out(request, Clock.now(), draft_of))
      )
    }
  })
}

// `unknown_run` and every 409 come from inside the write, so that a repeat gets its first reply
// whatever has changed.
fn save(
  member: SignedIn<Text>,
  request: Request,
  query: IssueQuery,
  worked_out: Draft?,
) -> Response {
  OutlookQuery { first_month, last_month, min_years, from_year, to_year, .. } = query.outlook.value
  database.write(request, member, (state, tx) => {
    draft = worked_out else fail unknown_run()
    check_room(state, query.name)
    outlook = draft.outlook()
    if not outlook.run_ids.all(run_id => state.is_current(run_id)) {
      tx.rollback()  // This lets the request make another write.
      fail deletions.busy()
    }

    id = tx.new_id()
    issued = Issued {
      name: query.name,
      issued_by: tx.user_id,
      issued_at: tx.now,
      first_month,
      last_month,
      min_years,
      from_year,
      to_year,
    }

    state.issued.insert(id, issued)
    state.outlooks.insert(id, outlook)
    http.json_of(201, summarize(id, issued))
  })
}

fn check_room(state: State, name: Str) {
  if state.issued.count_by(it => it.name, name) > 0 {
    fail error.conflict("An issued outlook has this name.", code: "duplicate_name")
  }

  if state.issued.size() >= max_issued {
    fail error.conflict("There are too many issued outlooks.", code: "too_many_issued")
  }
}

data IssuedResponse is Json { issued: List<Summary> }

// Ids are in the order of issue.
fn list(_: SignedIn<Text>, request: Request) -> IssuedResponse {
  refuse_settings(request)
  rows = database.state().issued.all().reversed().to_list()
  IssuedResponse { issued: rows.map(((id, issued)) => summarize(id, issued)) }
}

data IssuedStatus is Json { summary: Flat<Summary>, withdrawn: List<Text> }

// The outlook is sent as it's unpacked, so that many readers at once don't use up the memory.
fn show(_: SignedIn<Text>, edit out: http.Stream, request: Request, id: Str) {
  (fields, gzipped_json) = database.read(request, state => {
    summary = summarize(id, error.found(state.issued.get(id)))
    outlook = state.outlooks.get(id) else panic("it's saved with its summary")
    withdrawn = outlook.run_ids.filter(run_id => state.is_withdrawn(run_id))
    (json.encode(IssuedStatus { summary: Flat(summary), withdrawn }), outlook.gzipped_json)
  })

  out.send_with(http.json(200, ""), to => {
    to.add(fields.trim_suffix("}") + `,"outlook":`)
    decompress(gzipped_json, chunk => to.add(chunk))
    to.add("}")
  })
}

fn delete(admin: Staff<Text>, request: Request, id: Str) -> Response {
  database.write(request, admin, (state, tx) => {
    check_role(tx, :admin)
    _ = error.found(state.issued.get(id))
    outlook = state.outlooks.get(id) else panic("it's saved with its summary")
    state.issued.remove(id)
    state.outlooks.remove(id)
    for run_id in outlook.run_ids {
      if state.is_withdrawn(run_id) and not state.is_in_use(run_id) { state.uploads.remove(run_id) }
    }

    http.empty(204)
  })
}
