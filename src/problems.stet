// How a request is refused. What a client sent may be restricted, so an explanation travels as an
// error's sentence, which reaches the client and never the log.
import error
import json
import server/http

pub fn invalid(field: Str, message: Str) -> error.Error {
  about(error.bad_request(code: "invalid"), field, message)
}

pub fn conflict(field: Str, message: Str) -> error.Error {
  about(error.conflict(code: "conflict"), field, message)
}

// `field` is a type's field, as in batch.cost, that the caller's region may not use in this way.
pub fn restricted(field: Str, message: Str) -> error.Error {
  about(error.forbidden(code: "restricted"), field, message)
}

// It doesn't say which group, or how small.
pub fn group_too_small(field: Str) -> error.Error {
  message = "Too few of a group's records hold a value in {field} for its total to be allowed."
  about(error.forbidden(code: "group_too_small"), field, message)
}

pub fn not_found(message: Str) -> error.Error {
  explained(error.new(404, code: "not_found"), [("message", message)])
}

pub fn in_use(message: Str) -> error.Error {
  explained(error.conflict(code: "in_use"), [("message", message)])
}

pub fn too_large(status: u16, message: Str) -> error.Error {
  explained(error.new(status, code: "too_large"), [("message", message)])
}

pub fn no_room() -> error.Error {
  error.new_with_cause(507, "memory is full, so nothing was saved", :no_memory, code: "memory")
}

fn about(take failure: error.Error, field: Str, message: Str) -> error.Error {
  explained(failure, [("message", message), ("field", field)])
}

fn explained(take failure: error.Error, details: [(Text, Text)]) -> error.Error {
  error.with_sentence(failure, "It was refused.", details)
}

// Every failure comes here, whether it's a handler's or the library's.
pub fn respond(request: http.Request, failure: error.Error) -> http.Response {
  (_, details) = failure.sentence() else return http.coded_errors(request, failure)
  var body = json.object().put("error", failure.client_code())
  for (name, text) in details { body = body.put(name, text) }
  http.json(failure.status, body.finish())
}
