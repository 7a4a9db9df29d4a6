// Refusals that name the field at fault.
import error

pub fn invalid(field: Str, take reason: error.Sentence) -> error.Error {
  error.with_field(error.bad_request(reason, code: "invalid"), field)
}

pub fn wrong_clock(field: Str) -> error.Error {
  refusal = error.bad_request("can't be in the future, or before 2000", code: "wrong_clock")
  error.with_field(refusal, field)
}
