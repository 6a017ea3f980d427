// The routes by which staff correct a wrong entry, and the record that's kept of it.
import json { Json, RawJson, encode_raw }
import server/http { Request, Response, SignedIn }
import server/verbs { Verbs }
import ./access { AnyStaff, require_role }
import ./days { Day }
import ./entries { Fix }
import ./notice { reschedule_with_notice }
import ./records { Correction, Effect, Failure, Group, Name, Reason }
import ./refusals
import ./saving { save }
import ./schedule { Observations }
import ./state { database, State }
import ./views { Paging }

pub fn add_routes(edit router: http.Router<Text>) {
  router.read("GET /observations/:id/corrections", list)
  router.write("POST /observations/:id/corrections", submit)
}

// An observation whose release date a correction changed.
data Move { id: Text, was: Day?, now: Day? }
Move is Json { writes_null = true }

data CorrectionView is Json {
  observation: Text,
  field: Text,
  was: RawJson,
  now: RawJson,
  reason: Text,
  by: Text,
  on: Day,
  moved: List<Move>,
}

fn view(correction: Correction, take moved: List<Move>) -> CorrectionView {
  Correction { observation, change, reason, by, on } = correction
  (field, was, now) = match change {
    :delivered_on(from, to) => ("delivered_on", encode_raw(from), encode_raw(to))
    :failure(from) => ("failure", encode_raw(from), encode_raw<Failure?>(none))
    :series(from) => ("series", encode_raw(from), encode_raw<Name?>(none))
    :extended_until(from, to) => ("extended_until", encode_raw(from), encode_raw(to))
    :program(from, to) => ("program", encode_raw(from), encode_raw(to))
  }

  CorrectionView { observation, field, was, now, reason, by, on, moved }
}

data Corrections { corrections: List<CorrectionView>, next: Text? }
Corrections is Json { writes_null = true }

fn list(_: SignedIn<Text>, request: Request, id: Name, paging: Paging) -> Corrections {
  database.read(request, state => {
    _ = state.observation(id)
    page = state.effects.all().under(id).page(paging.from, paging.limit, ((_, number), effect) => {
      correction = state.corrections.get(number) else panic("a correction is never removed")
      some(view(correction, if move_of(id, effect) is some(own) { [own] } else { [] }))
    })

    Corrections { corrections: page.items, next: page.next }
  })
}

// An entry's field is left out to keep it, and null to withdraw it.
data NewCorrection is Json {
  reason: Reason,
  delivered_on: Day??,
  backdated: Bool = false,
  failure: Failure??,
  series: Name??,
  extended_until: Day??,
  program: Name??,
  preview: Bool = false,
}

fn NewCorrection.fix(self) -> Fix {
  if @failure is some(some(_)) { fail refusals.bad_field(:not_null, "failure") }
  if @series is some(some(_)) { fail refusals.bad_field(:not_null, "series") }
  if @program is some(none) { fail refusals.bad_field(:null, "program") }

  var fixes = List<Fix>()
  if @delivered_on is some(on) { fixes.push(:delivered_on(on, @backdated)) }
  if @failure is not none { fixes.push(:failure) }
  if @series is not none { fixes.push(:series) }
  if @extended_until is some(until) { fixes.push(:extended_until(until)) }
  if @program is some(some(program)) { fixes.push(:program(program)) }

  [fix] = fixes else fail refusals.not_one_entry()
  fix
}

fn submit(staff: AnyStaff, request: Request, id: Name, new: NewCorrection) -> Response {
  fix = new.fix()
  require_role(staff.caller, fix.role())

  // Even the policy officer waits for the date, since notice from a stale one could be over.
  save(request, staff.caller, (state, tx) => {
    if new.preview { tx.dry_run() }
    http.json_of(200, correct(edit state, id, fix, new.reason, tx.user_id))
  })
}

fn correct(edit state: State, id: Name, fix: Fix, reason: Reason, by: Str) -> CorrectionView {
  // The reply lists just the observations whose dates changed, with their old and new dates.
  claim if succeeds {
    lists_moves(result.moved, (old state).observations, state.observations)
  }

  // Nothing becomes public in the next 14 days that wouldn't have been by then.
  claim if succeeds { notice.hastens_nothing(old state, state) }

  earlier = copy state.observations
  amended = entries.amend(edit state, id, fix)
  reschedule_with_notice(edit state, amended.groups)
  moved = moves_among(ids_in(state, amended.groups), earlier, state.observations)

  correction = Correction { observation: id, change: amended.change, reason, by, on: state.today }
  number = state.corrections.size()
  state.corrections.insert(number, correction)
  state.effects.insert((id, number), effect_on(id, earlier, state.observations))
  for move in moved {
    if move.id != id {
      state.effects.insert((move.id, number), Effect { was: move.was, now: move.now })
    }
  }

  view(correction, moved)
}

fn ids_in(state: State, groups: [Group]) -> List<Text> {
  claim every id: Text {
    result.has(id) == (state.observations.row(id) is some(row) and groups.has(row.group(id)))
  }

  var ids = List<Text>()
  for done, group in groups {
    invariant every id: Text {
      ids.has(id) == (state.observations.row(id) is some(row) and groups[..done].has(row.group(id)))
    }

    ids.append(state.observations.all_with_key(it => it.group, group).keys())
  }

  ids.sorted()
}

fn effect_on(id: Str, was: Observations, now: Observations) -> Effect {
  Effect { was: was.get(id)?.release?.on, now: now.get(id)?.release?.on }
}

fn move_of(id: Str, effect: Effect) -> Move? {
  Effect { was, now } = effect
  if was == now { none } else { Move { id, was, now } }
}

fn moves_among(ids: [Text], was: Observations, now: Observations) -> List<Move> {
  claim every move: Move {
    result.has(move) == (ids.has(move.id) and is_move(move, was, now))
  }

  ids.filter_map(id => move_of(id, effect_on(id, was, now)))
}

spec fn lists_moves(moves: [Move], was: Observations, now: Observations) -> Bool {
  every move: Move { moves.has(move) == is_move(move, was, now) }
}

spec fn is_move(move: Move, was: Observations, now: Observations) -> Bool {
  move.was != move.now
    and move.was == was.row(move.id)?.release?.on
    and move.now == now.row(move.id)?.release?.on
}
