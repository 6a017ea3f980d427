// The routes by which operations staff record observations and what happens to them.
import json { Json }
import server/http { Request, Response, SignedIn }
import server/verbs { Verbs }
import ./access { Operations }
import ./days { Day }
import ./records { Name, Observation }
import ./refusals
import ./rescheduling { reschedule_without_notice }
import ./saving { save }
import ./schedule
import ./state { database, State }
import ./views { ObservationView }

// A change to a program's terms may rewrite all of these while other writers wait.
const max_per_program = 10_000

// A delivery that's more days old than this may be a typing slip, which could release its data.
const max_trusted_age: Day = 30

pub fn add_routes(edit router: http.Router<Text>) {
  router.read("GET /observations/:id", show)
  router.write("POST /observations", record)
  router.write("POST /observations/:id/delivery", deliver)
  router.write("POST /observations/:id/failure", record_failure)
  router.write("POST /observations/:id/reprocessing", reprocess)
}

fn show(_: SignedIn<Text>, request: Request, id: Name) -> ObservationView {
  database.read(request, state => views.observation(state, id))
}

data NewObservation is Json { id: Name, program: Name }

fn record(staff: Operations, request: Request, new: NewObservation) -> Response {
  save(request, staff.caller, (state, _) => {
    spec was = state
    add(edit state, new.id, Observation { program: new.program })
    proof schedule.kept_if_undisturbed(was, state)
    http.json_of(201, views.observation(state, new.id))
  })
}

fn add(edit state: State, id: Name, observation: Observation) {
  _ = state.program(observation.program)
  if state.observations.has(id) { fail refusals.conflict(:id_taken, id) }
  check_room(state, observation.program, 1)
  state.observations.insert(id, observation)
}

pub fn check_room(state: State, program: Name, newcomers: Size) {
  if state.observations.count_by(it => it.program, program) + newcomers > max_per_program {
    fail refusals.conflict(:program_full, program)
  }
}

data Delivery is Json { on: Day?, backdated: Bool = false }

fn deliver(staff: Operations, request: Request, id: Name, delivery: Delivery) -> Response {
  save(request, staff.caller, (state, _) => {
    mark_delivered(edit state, id, delivery)
    http.json_of(200, views.observation(state, id))
  })
}

fn mark_delivered(edit state: State, id: Name, delivery: Delivery) {
  claim if succeeds { schedule.is_kept(old state, state) }

  // It saves the day that was sent, which is over 30 days ago only if the request said so.
  claim if succeeds {
    state.observations.row(id)?.delivered_on is some(saved)
      and saved == (delivery.on else state.today)
      and 0 <= saved <= state.today
      and (delivery.backdated or Int(state.today) - Int(saved) <= 30)
  }

  var observation = state.observation(id)
  if observation.delivered_on is not none { fail refusals.conflict(:already_delivered, id) }

  on = delivery.on else state.today
  check_delivery_date(id, "on", on, delivery.backdated, state.today)
  observation.delivered_on = on
  state.observations.put(id, observation)
  reschedule_without_notice(edit state, [observation.group(id)])
}

// `field` is what the request calls the date.
pub fn check_delivery_date(id: Str, field: Str, on: Day, is_backdated: Bool, today: Day) {
  if on > today { fail refusals.bad_field(:in_future, field) }
  if on < 0 { fail refusals.bad_field(:before_1970, field) }
  if today - on > max_trusted_age and not is_backdated { fail refusals.conflict(:old_delivery, id) }
}

// `repeat` is the id for a new attempt, or null to give up. It can't be left out, since giving up
// may start the other clocks.
data FailureReport is Json { repeat: Name?? }

fn record_failure(
  staff: Operations,
  request: Request,
  id: Name,
  report: FailureReport,
) -> Response {
  repeat = report.repeat else fail refusals.bad_field(:missing_repeat, "repeat")
  save(request, staff.caller, (state, _) => {
    mark_failed(edit state, id, repeat)
    http.json_of(200, views.observation(state, id))
  })
}

fn mark_failed(edit state: State, id: Name, repeat: Name?) {
  claim if succeeds { schedule.is_kept(old state, state) }

  var failed = state.observation(id)
  if failed.failure is not none { fail refusals.conflict(:already_failed, id) }

  if repeat is some(repeat_id) {
    first_attempt = failed.visit(id)
    attempt = Observation { program: failed.program, series: failed.series, first_attempt }
    add(edit state, repeat_id, attempt)
    failed.failure = :repeated_by(repeat_id)
  } else {
    failed.failure = :abandoned_on(state.today)
  }

  state.observations.put(id, failed)
  reschedule_without_notice(edit state, [failed.group(id)])
}

// Reprocessed data comes from the same exposures, so it keeps their dates.
fn reprocess(staff: Operations, request: Request, id: Name) -> Response {
  save(request, staff.caller, (state, _) => {
    var observation = state.observation(id)
    if observation.delivered_on is none { fail refusals.conflict(:no_data, id) }

    spec was = state
    observation.times_reprocessed += 1
    state.observations.put(id, observation)
    proof schedule.kept_if_undisturbed(was, state)
    http.json_of(200, views.observation(state, id))
  })
}
