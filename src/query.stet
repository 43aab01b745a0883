// Reads a query string strictly. The library ignores a name that it doesn't know, and a body that
// nothing reads, so a misspelled or misplaced parameter would get its default with no warning.
import error
import format
import url
import server/http { Later, Request }

pub const field_names<T: http.Query>: [Str] = format.names_of<T, http.InQuery>()

// Fails with 400 if the query has a name that isn't one of T's fields. That's checked first, so
// that a misspelled name is reported, and not the required field that then seems to be missing.
pub fn read_query<T: http.Query + Owned + http.Input>(request: Request, unread: Later<T>) -> T {
  check_names(request, field_names<T>)
  unread.read()
}

// For a route that takes no body. Fails with 400 if there is one, before it looks at the query.
pub fn read_query_without_body<T: http.Query + Owned + http.Input>(
  request: Request,
  unread: Later<T>,
) -> T {
  refuse_body(request)
  read_query(request, unread)
}

// Fails with 400 if there's a body, or the query has any name at all.
pub fn refuse_settings(request: Request) {
  refuse_body(request)
  check_names(request, [])
}

fn refuse_body(request: Request) {
  error.check(
    not request.has_body(),
    "This route takes no body. Settings go in the query.",
    code: "unexpected_body",
  )
}

fn check_names(request: Request, known: [Str]) {
  if first_unknown_name(request.target(), known) is some(name) {
    fail error.with_field(error.bad_request("isn't a known field", code: "unknown_name"), name)
  }
}

fn first_unknown_name(target: Str, known: [Str]) -> Text? {
  (_, query) = target.cut('?')
  url.parse_query(try query).first_where(param => not known.has(param.name))?.name
}
