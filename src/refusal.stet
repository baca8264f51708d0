// Why a call is refused. A case's name is the word that the caller gets.
import error

pub table Refusal    | status: u16 {
  unauthorized       | 401
  not_found          | 404
  method_not_allowed | 405
  forbidden          | 403
  too_large          | 413
  malformed          | 400
  missing_field      | 400
  clock_backward     | 409
  clock_jump         | 409
  ref_conflict       | 409
  blocked            | 409
  daily_fills        | 409
  daily_volume       | 409
  weekly_volume      | 409
  monthly_volume     | 409
  too_many_open      | 409
  full               | 409
  already_settled    | 409
  cancelled          | 409
  not_extendable     | 409
  too_recent         | 409
  memory             | 507
}

pub fn Refusal.as_error(self) -> error.Error { error.new(@status, code: "{self}") }
