// How stored rows are shown in replies.
import json { Json }
import ./days { Day }
import ./records { Failure, Observation }
import ./state { State }

pub type Status = no_data | awaiting_series | exclusive | public

pub data ObservationView {
  id: Text,
  program: Text,
  series: Text?,
  status: Status,
  delivered_on: Day?,
  failure: Failure?,
  clock_starts_on: Day?,
  extended_until: Day?,
  release_on: Day?,
}

pub ObservationView is Json { writes_null = true }

pub fn observation(state: State, id: Str) -> ObservationView {
  row = state.observation(id)
  ObservationView {
    id,
    program: row.program,
    series: row.series,
    status: status_of(row, state.today),
    delivered_on: row.delivered_on,
    failure: row.failure,
    clock_starts_on: row.release?.clock_start,
    extended_until: row.extended_until,
    release_on: row.release?.on,
  }
}

fn status_of(row: Observation, today: Day) -> Status {
  release = row.release else return :no_data
  if row.is_public(today) { return :public }
  if today < release.clock_start { :awaiting_series } else { :exclusive }
}
