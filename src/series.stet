// The routes for series: linked visits that are only useful together, so share one clock.
import json { Json }
import server/http { Request, Response, SignedIn }
import server/verbs { Verbs }
import ./access { Operations }
import ./days { Day }
import ./notice { reschedule_with_notice }
import ./policy
import ./records { Group, Name, Names, Observation, series_group }
import ./refusals
import ./saving { save }
import ./schedule
import ./state { database, State }
import ./visits

pub fn add_routes(edit router: http.Router<Text>) {
  router.read("GET /series/:id", show)
  router.write("POST /series/:id/observations", link)
}

data SeriesView {
  id: Text,
  program: Text,
  observations: List<Text>,
  waiting_for: List<Text>,
  finished_on: Day?,
  limit_on: Day?,
  clock_starts_on: Day?,
}

SeriesView is Json { writes_null = true }

fn view(state: State, id: Str) -> SeriesView {
  // None of a series' dates comes before it has data.
  claim if succeeds and result.finished_on is some(day) { has_data_by(state, id, day) }
  claim if succeeds and result.limit_on is some(day) { has_data_by(state, id, day) }
  claim if succeeds and result.clock_starts_on is some(day) { has_data_by(state, id, day) }

  members = state.members(series_group(id))
  [(_, first), ..] = members else fail refusals.unknown("series", id)
  program = state.program(first.program)
  progress = policy.progress_of(members.map(((_, member)) => member))

  // A series that was abandoned may have stopped waiting before it had any data.
  SeriesView {
    id,
    program: first.program,
    observations: members.map(((name, _)) => name),
    waiting_for: members.filter(((_, member)) => member.is_awaited()).map(((name, _)) => name),
    finished_on: if progress is some(known) {
      known.finished_on.map(day => max(day, known.first_delivery))
    } else {
      none
    },
    limit_on: progress?.limit(program),
    clock_starts_on: progress.map(known => max(known.clock_start(program), known.first_delivery)),
  }
}

spec fn has_data_by(state: State, series: Str, day: Day) -> Bool {
  any id: Text {
    state.observations.row(id) is some(row)
      and row.group(id) == series_group(series)
      and row.delivered_on is some(on)
      and on <= day
  }
}

fn show(_: SignedIn<Text>, request: Request, id: Name) -> SeriesView {
  database.read(request, state => view(state, id))
}

data Links is Json { observations: Names }

// A series begins to exist when its first observation is linked.
fn link(staff: Operations, request: Request, id: Name, links: Links) -> Response {
  save(request, staff.caller, (state, _) => {
    add_links(edit state, id, links.observations)
    http.json_of(200, view(state, id))
  })
}

fn add_links(edit state: State, series: Name, ids: [Name]) {
  claim if succeeds { schedule.is_kept(old state, state) }
  claim if succeeds { notice.hastens_nothing(old state, state) }

  groups = join_all(edit state, series, ids)
  prove schedule.disturbs_only(old state, state, groups)
  reschedule_with_notice(edit state, groups)
}

// Returns the groups that have new members: the series, or none.
fn join_all(edit state: State, series: Name, ids: [Name]) -> List<Group> {
  claim schedule.joins_whole_groups((old state).observations, state.observations, series)
  claim if succeeds {
    every id in ids { state.observations.row(id)?.series == series }
  }

  spec has_newcomer = any id in ids { (old state).observations.row(id)?.series != series }
  claim if succeeds {
    if has_newcomer { result == [series_group(series)] } else { result.is_empty() }
  }

  newcomers = ids.filter(id => state.observations.get(id)?.series != series)
  for id in newcomers { join(edit state, series, id) }
  if newcomers.is_empty() { [] } else { [series_group(series)] }
}

fn join(edit state: State, series: Name, id: Str) {
  claim schedule.joins_whole_groups((old state).observations, state.observations, series)
  claim if succeeds { state.observations.row(id)?.series == series }

  observation = state.observation(id)
  if observation.series == series { return }
  if observation.series is not none { fail refusals.conflict(:already_linked, id) }

  first = state.observations.all_with_key(it => it.group, series_group(series)).limit(1).values()
  if first.any(member => member.program != observation.program) {
    fail refusals.conflict(:other_program, id)
  }

  visits.place(edit state, id, observation.program, series)
}
