// Refusals that name the field at fault.
import error
import format
import url
import server/http

pub fn invalid(field: Str, take reason: error.Sentence) -> error.Error {
  error.with_field(error.bad_request(reason, code: "invalid"), field)
}

pub fn wrong_clock(field: Str) -> error.Error {
  refusal = error.bad_request("can't be in the future, or before 2000", code: "wrong_clock")
  error.with_field(refusal, field)
}

// The library skips a name that a query's record doesn't have, so a misspelled one would get its
// default. Each handler that takes a query calls this first.
pub fn check_names<T: http.Query>(request: http.Request, _query: T) {
  names = format.names_of<T, http.InQuery>() catch _ { panic("a query is a record") }
  sent = url.parse_query(request.target().cut('?').1 else return)
  if sent.first_where(param => not names.has(param.name)) is some(stray) {
    fail invalid(stray.name, "isn't a name that this route takes")
  }
}
