// Why a request is refused. A request may list many ids, so a refusal names the one at fault.
import error
import json { Json }
import server/http { Request, Response }
import ./days { Day }

pub table Conflict   | explanation: Str {
  id_taken           | "is already in use"
  program_full       | "would have more observations than a program may"
  already_delivered  | "already has its data"
  old_delivery       | "can't be delivered over 30 days ago unless backdated is true"
  no_data            | "has no data"
  already_failed     | "has already failed"
  already_linked     | "is in another series"
  in_series          | "has to be unlinked from its series first"
  other_program      | "isn't in the same program as the series"
  already_public     | "is already public"
  extended_further   | "already has a longer extension"
  nothing_to_correct | "has no such entry, or already has that value"
  too_many_products  | "is in as many products as an observation may be"
  embargo_running    | "is under embargo, so send embargo_until: a date, or null for none"
}

pub fn conflict(reason: Conflict, id: Str) -> error.Error {
  about(id, reason.explanation, error.conflict(code: "{reason}"))
}

pub fn unknown(kind: Str, id: Str) -> error.Error {
  about(id, "isn't a known {kind}", error.new(404, code: "not_found"))
}

pub fn not_yours(id: Str) -> error.Error {
  about(id, "belongs to another team", error.forbidden(code: "not_yours"))
}

pub table BadField | explanation: Literal {
  in_future        | "can't be in the future"
  not_in_future    | "must be in the future"
  before_1970      | "can't be before 1970"
  null             | "can't be null"
  not_null         | "can only be null"
  missing_repeat   | "is needed, and is null if there's no repeat"
}

pub fn bad_field(reason: BadField, field: Str) -> error.Error {
  error.with_field(error.bad_request("{reason.explanation}"), field)
}

// Refuses a field whose day, if it has one, isn't after today.
pub fn check_in_future(field: Str, day: Day?, today: Day) {
  if day is some(sent) and sent <= today { fail bad_field(:not_in_future, field) }
}

pub fn not_one_entry() -> error.Error {
  error.bad_request(
    "Send exactly one of delivered_on, failure, series, extended_until and program."
  )
}

pub fn wrong_source_count() -> error.Error {
  error.bad_request("A product is made from 1 to 1,000 observations in all.")
}

pub fn wrong_date() -> error.Error {
  error.conflict("That isn't the date by the machine's clock.", code: "wrong_date")
}

const clock_ahead =
  "The machine's clock is over 7 days ahead, and the policy officer hasn't confirmed its date."

const clock_behind =
  "The machine's clock is over 7 days behind the service's date, which can't go back."

pub fn too_far_behind() -> error.Error { error.conflict(clock_behind, code: "wrong_date") }

pub fn date_unconfirmed(is_behind: Bool) -> error.Error {
  error.with_client_message(
    error.unavailable(code: "date_unconfirmed"),
    if is_behind { clock_behind } else { clock_ahead },
  )
}

fn about(id: Str, explanation: Str, take failure: error.Error) -> error.Error {
  error.with_sentence(failure, `{id} {explanation}`, [("id", id), ("explanation", explanation)])
}

data RefusalView is Json { error: Text, message: Text, id: Text }

pub fn respond(request: Request, failure: error.Error) -> Response {
  if failure.sentence() is some((_, [("id", id), ("explanation", explanation)])) {
    view = RefusalView { error: failure.client_code(), message: "{id} {explanation}", id }
    return http.json(failure.status, json.encode(view))
  }

  http.coded_errors(request, failure)
}
