// How stored rows are shown in replies.
import json { Json }
import server/http
import ./days { Day }
import ./holds { is_free, is_public_on }
import ./records { Failure, Group, Names, Observation, Product, ProductKey }
import ./state { State }

type PageSize = Int where 1 <= it <= 200

// `from` is the `next` of the page before.
pub data Paging is http.Query { from: Text = "", limit: PageSize = 50 }

pub type Status = no_data | awaiting_series | exclusive | public

pub data ObservationView {
  id: Text,
  program: Text,
  series: Text?,
  status: Status,
  waiting_for: Text?,  // An undelivered visit that keeps its clock from starting.
  delivered_on: Day?,
  times_reprocessed: Size,
  failure: Failure?,
  clock_starts_on: Day?,
  extended_until: Day?,
  notice_until: Day?,
  is_waived: Bool,
  release_on: Day?,
}

pub ObservationView is Json { writes_null = true }

pub fn observation(state: State, id: Str) -> ObservationView {
  claim succeeds == (state.observations.row(id) is not none)
  claim if succeeds {
    result.id == id
      and (result.status is :public) == is_public_on(state, id, state.today)
      and result.release_on == state.observations.row(id)?.release?.on
  }

  row = state.observation(id)
  status = status_of(row, state.today)
  ObservationView {
    id,
    program: row.program,
    series: row.series,
    status,
    waiting_for: if status is :awaiting_series {
      first_awaited(state, row.group(id))
    } else {
      none
    },
    delivered_on: row.delivered_on,
    times_reprocessed: row.times_reprocessed,
    failure: row.failure,
    clock_starts_on: row.release?.clock_start,
    extended_until: row.extended_until,
    notice_until: row.notice_until,
    is_waived: row.release?.is_waived == true,
    release_on: row.release?.on,
  }
}

fn status_of(row: Observation, today: Day) -> Status {
  release = row.release else return :no_data
  if row.is_public(today) { return :public }
  if today < release.clock_start { :awaiting_series } else { :exclusive }
}

fn first_awaited(state: State, group: Group) -> Text? {
  state.observations.all_with_key(it => it.awaited_by, group).limit(1).keys().first()
}

pub data Version { id: Text, version: Int }
pub Version is Json

pub type ProductStatus = held | public

pub data ProductView {
  id: Text,
  version: Int,
  status: ProductStatus,
  release_on: Day?,
  embargo_until: Day?,
  inherited_embargo_until: Day?,
  held_by: ObservationView?,
  observations: Names,
}

pub ProductView is Json { writes_null = true }

pub fn product(state: State, key: ProductKey, row: Product) -> ProductView {
  claim if succeeds { (result.status is :public) == is_free(state, row) }
  claim if succeeds and holds.outlook(state, row) returns expected {
    result.release_on == expected.release_on and result.held_by?.id == expected.held_by
  }

  // It shows its own embargo, and is neither public nor due before that day.
  claim if succeeds { result.embargo_until == row.embargo_until }
  claim if succeeds and result.embargo_until is some(until) {
    (result.status is :held or until <= state.today) and until <= (result.release_on else until)
  }

  claim if succeeds { result.inherited_embargo_until == row.inherited_embargo }

  (id, version) = key
  outlook = holds.outlook(state, row)
  ProductView {
    id,
    version,
    status: if outlook.is_public { :public } else { :held },
    release_on: outlook.release_on,
    embargo_until: row.embargo_until,
    inherited_embargo_until: row.inherited_embargo,
    held_by: if outlook.held_by is some(holder) { observation(state, holder) } else { none },
    observations: row.sources,
  }
}
