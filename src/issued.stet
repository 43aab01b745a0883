// The routes that put an outlook on record, read it back and delete it.
import error
import format { Flat }
import json { Json }
import time { YearMonth }
import server/http { Later, Request, Response, SignedIn, Staff }
import server/saved_state { Tx }
import server/verbs { Verbs }
import ./deletions
import ./draft { Draft, draft_of }
import ./labels { Name }
import ./outlook_request { in_turn, outlook_limits, OutlookQuery, OutlookRequest }
import ./packing { decompress }
import ./query { read_query_without_body, refuse_settings }
import ./roles { check_role }
import ./state { database, Issued, max_issued, SavedOutlook, State }

pub fn add_routes(edit router: http.Router<Text>) {
  router.read("GET /issued", list)

  // A stream can't go past its `cpu`, and this one looks up as many as 60,000 runs.
  router.with(http.Options { cpu: 3s }, group => group.stream("GET /issued/:id", show))
  router.with(outlook_limits, group => {
    group.write("POST /issued", issue)
    group.write("DELETE /issued/:id", delete)  // Up to 60,000 withdrawn runs may go with it.
  })
}

data Summary is Json {
  id: Text,
  name: Text,
  issued_by: Text,
  issued_at: Moment,
  first_month: YearMonth,
  last_month: YearMonth,
  min_years: Int,
  from_year: Int,
  to_year: Int,
}

fn summarize(id: Str, issued: Issued) -> Summary {
  Issued { name, issued_by, issued_at, first_month, last_month, min_years, from_year, to_year } =
    issued
  Summary { id, name, issued_by, issued_at, first_month, last_month, min_years, from_year, to_year }
}

pub data IssueQuery is http.Query { name: Name, outlook: Flat<OutlookQuery> }

// How a try at issuing ends, unless it's refused. It's out of date if one of the outlook's runs was
// deleted or withdrawn before it could be saved.
type Attempt = issued(Response) | out_of_date

// An outlook can take many seconds, and every other write waits for a change. So it's worked out
// first, and then saved. If it's out of date by then, it's tried once more, while deletions wait.
fn issue(member: SignedIn<Text>, request: Request, unread: Later<IssueQuery>) -> Response {
  query = read_query_without_body(request, unread)
  asked = query.outlook.value.validate()
  in_turn(() => {
    if try_to_issue(member, request, query, asked) is :issued(reply) { return reply }
    match deletions.pause_during(() => try_to_issue(member, request, query, asked)) {
      :issued(reply) => reply
      :out_of_date => fail deletions.busy()
    }
  })
}

// Every refusal comes from inside the write, so that a repeat gets its first reply whatever has
// changed.
fn try_to_issue(
  member: SignedIn<Text>,
  request: Request,
  query: IssueQuery,
  asked: OutlookRequest,
) -> Attempt {
  draft: Draft = asked.work_out(request, Clock.now(), draft_of) else :unknown_run
  reply = database.write(request, member, (state, tx) => {
    if draft is not :unknown_run { check_room(state, query.name) }  // A 400 comes before any 409.
    outlook = draft.outlook()
    if not outlook.run_ids.all(run_id => state.is_current(run_id)) {
      // The store only lets the request write again after a rollback and a failure. This failure
      // is caught just below, so no client gets it.
      tx.rollback()
      fail error.conflict(code: "out_of_date")
    }

    http.json_of(201, save(edit state, edit tx, query, outlook))
  }) catch error.Error { code: "out_of_date", .. } {
    return :out_of_date
  }

  :issued(reply)
}

fn save(edit state: State, edit tx: Tx, query: IssueQuery, take outlook: SavedOutlook) -> Summary {
  OutlookQuery { first_month, last_month, min_years, from_year, to_year, .. } = query.outlook.value
  id = tx.new_id()
  issued = Issued {
    name: query.name,
    issued_by: tx.user_id,
    issued_at: tx.now,
    first_month,
    last_month,
    min_years,
    from_year,
    to_year,
  }

  state.issued.insert(id, issued)
  state.outlooks.insert(id, outlook)
  summarize(id, issued)
}

fn check_room(state: State, name: Str) {
  if state.issued.count_by(it => it.name, name) > 0 {
    fail error.conflict("An issued outlook has this name.", code: "duplicate_name")
  }

  if state.issued.size() >= max_issued {
    fail error.conflict("There are too many issued outlooks.", code: "too_many_issued")
  }
}

data IssuedResponse is Json { issued: List<Summary> }

// Ids are in the order of issue.
fn list(_: SignedIn<Text>, request: Request) -> IssuedResponse {
  refuse_settings(request)
  rows = database.state().issued.all().reversed().to_list()
  IssuedResponse { issued: rows.map(((id, issued)) => summarize(id, issued)) }
}

data IssuedStatus is Json { summary: Flat<Summary>, withdrawn: List<Text> }

// The outlook is sent as it's unpacked, so that many readers at once don't use up the memory.
fn show(_: SignedIn<Text>, edit out: http.Stream, request: Request, id: Str) {
  (fields, gzipped_json) = database.read(request, state => {
    summary = summarize(id, error.found(state.issued.get(id)))
    outlook = state.outlooks.get(id) else panic("it's saved with its summary")
    withdrawn = outlook.run_ids.filter(run_id => state.is_withdrawn(run_id))
    (json.encode(IssuedStatus { summary: Flat(summary), withdrawn }), outlook.gzipped_json)
  })

  out.send_with(http.json(200, ""), to => {
    to.add(fields.trim_suffix("}") + `,"outlook":`)
    decompress(gzipped_json, chunk => to.add(chunk))
    to.add("}")
  })
}

fn delete(admin: Staff<Text>, request: Request, id: Str) -> Response {
  database.write(request, admin, (state, tx) => {
    check_role(tx, :admin)
    _ = error.found(state.issued.get(id))
    outlook = state.outlooks.get(id) else panic("it's saved with its summary")
    state.issued.remove(id)
    state.outlooks.remove(id)
    for run_id in outlook.run_ids {
      if state.is_withdrawn(run_id) and not state.is_in_use(run_id) { state.uploads.remove(run_id) }
    }

    http.empty(204)
  })
}
