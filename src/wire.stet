// How values are read from a request, the order of the checks, and how failures are written.
import error
import json
import server/http { Later, Request, Response }
import ./clock { Day }
import ./refusal { Refusal }
import ./values { BudgetVolume, HoldId, Name }

// Unwraps what a type's `of` returned, as in `valid(Name.of(text))`.
pub fn valid<T: Owned>(take value: T?) -> T { value else fail Refusal.malformed.as_error() }

// A body declares its integers as json.Number, and reads them here, because an Int field would
// also accept 1.0.
pub fn integer(number: json.Number) -> Int { valid(number.source.to_int()) }

// Reads one of a budget's caps, which is an integer or null.
pub fn cap(sent: json.RawJson) -> BudgetVolume? {
  if sent.text() == "null" { return none }
  some(valid(BudgetVolume.of(valid(sent.text().to_int()))))
}

// Reads a name from the path. It's a Later, since a body's missing field is reported first.
pub fn name_in(segment: Later<Text>) -> Name { valid(Name.of(segment.read())) }

pub fn id_in(segment: Later<Text>) -> HoldId { hold_id(segment.read()) }

pub fn hold_id(text: Str) -> HoldId { valid(HoldId.of(digits(text))) }

pub fn day(text: Str) -> Day { valid(Day.of(digits(text))) }

// A number in a URL has only decimal digits, and so no sign.
fn digits(text: Str) -> Int { valid(text.parse_digits(10)) }

// The spec's order of refusals begins with 401, 404 and 405. `run` goes on to 403 and 413.
pub data SpecOrder {}

pub SpecOrder is http.Order<Text> {
  fn answer(self, edit arrived: http.Arrived<Text>, steps: http.OrderSteps<Text>) -> Response {
    // `require_caller` would give a stranger 403 if the call came from another site's page.
    if arrived.caller() is none { fail Refusal.unauthorized.as_error() }
    arrived.blank_unreadable()  // A name such as a%2Fb fits its route, and is then malformed.
    route = arrived.require_route()
    arrived.run(steps, route)
  }
}

pub fn render_error(request: Request, failure: error.Error) -> Response {
  match refusal_by_library(failure) {
    some(refusal) => error_response(refusal.status, refusal.name)
    none => error_response(failure.status, http.error_code(request, failure))
  }
}

fn error_response(status: u16, word: Str) -> Response {
  http.json(status, json.object().put("error", word).finish())
}

// Returns the spec's word for a refusal that the server library made. It's none for our own
// failures, and for those that the spec doesn't speak of, such as a full disk.
fn refusal_by_library(failure: error.Error) -> Refusal? {
  match try http.refusal_of(failure) {
    :not_signed_in => :unauthorized
    :no_route | :bad_path => :not_found
    :wrong_method => :method_not_allowed
    :too_large => :too_large
    :bad_input if failure.problems().any(problem => problem.kind is :missing) => :missing_field
    :bad_input | :bad_param => :malformed
    else => none
  }
}
