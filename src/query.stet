// Reads a query string strictly. The library ignores a name that it doesn't know, so a misspelled
// parameter would get its default with no warning.
import error
import format
import url
import server/http { Later, Request }

const field_names<T: http.Query>: [Str] = format.names_of<T, http.InQuery>()

// Fails with 400 if the query has a name that isn't one of T's fields. The names are checked first,
// so that a misspelled one is reported as it was typed, even if it leaves a required one missing.
pub fn read_query<T: http.Query + Owned + http.Input>(request: Request, unread: Later<T>) -> T {
  check_names(request, field_names<T>)
  unread.read()
}

// Fails with 400 if the query has any name at all.
pub fn refuse_query(request: Request) { check_names(request, []) }

fn check_names(request: Request, known: [Str]) {
  if first_unknown_name(request.target(), known) is some(name) {
    fail error.with_field(error.bad_request("isn't a known field", code: "unknown_name"), name)
  }
}

fn first_unknown_name(target: Str, known: [Str]) -> Text? {
  (_, query) = target.cut('?')
  url.parse_query(try query).first_where(param => not known.has(param.name))?.name
}
