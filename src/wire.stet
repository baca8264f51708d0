// How values are read from a request, and how failures are written.
import error
import json
import server/http { Later, Request, Response }
import ./refusal { Refusal }
import ./values { Name }

// Unwraps what a type's `of` returned, as in `valid(Name.of(text))`.
pub fn valid<T: Owned>(take value: T?) -> T { value else fail Refusal.malformed.as_error() }

// A body declares its integers as json.Number, and reads them here, because an Int field would
// also accept 1.0.
pub fn integer(number: json.Number) -> Int { valid(number.source.to_int()) }

// Reads a name from the path. It's a Later, since a body's missing field is reported first.
pub fn name_in(segment: Later<Text>) -> Name { valid(Name.of(segment.read())) }

pub fn render_error(request: Request, failure: error.Error) -> Response {
  match refusal_by_library(failure) {
    some(refusal) => error_response(refusal.status, refusal.name)
    none => error_response(failure.status, http.error_code(request, failure))
  }
}

fn error_response(status: u16, word: Str) -> Response {
  http.json(status, json.object().put("error", word).finish())
}

// Returns the spec's word for a refusal that the server library made. It's none for our own
// failures, and for those that the spec doesn't speak of, such as a full disk.
fn refusal_by_library(failure: error.Error) -> Refusal? {
  match try http.refusal_of(failure) {
    :not_signed_in => :unauthorized
    :no_route | :bad_path => :not_found
    :wrong_method => :method_not_allowed
    :too_large => :too_large
    :bad_input if failure.problems().any(problem => problem.kind is :missing) => :missing_field
    :bad_input | :bad_param => :malformed
    else => none
  }
}
