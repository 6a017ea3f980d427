// What the saved release dates have to be. Only proofs use this. It speaks of whole tables, and
// relies on neither the indexes nor the arithmetic in policy.stet.
part proofs/schedule, proofs/corrections, proofs/notice

import server/store
import ./days { Day }
import ./holds { is_public_on }
import ./records { Change, Group, Name, Observation, Program, Release }
import ./state { ObservationIndexes, State }

pub type Programs = store.Table<Text, Program>
pub type Observations = store.Table<Text, Observation, store.InMemory, ObservationIndexes>

pub spec fn is_valid(state: State) -> Bool {
  are_repeats_linked(state.observations)
    and are_dates_right(state.observations, state.programs, state.observations, state.today)
}

// What every change has to prove. The change may have moved the date on, so it goes by the new one.
pub spec fn is_kept(was: State, now: State) -> Bool {
  if are_repeats_linked(was.observations)
      and are_dates_right(was.observations, was.programs, was.observations, now.today) {
    are_dates_right(was.observations, now.programs, now.observations, now.today)
  }
}

// Whatever was public in `earlier` keeps its release. Everything else is on time, even if it's
// being released this very moment, unless it has just been waived.
pub spec fn are_dates_right(
  earlier: Observations,
  programs: Programs,
  rows: Observations,
  today: Day,
) -> Bool {
  opaque
  every id: Text {
    if rows.row(id) is some(row) {
      if earlier.row(id)?.release is some(release) and release.on <= today {
        row.release == release
      } else {
        is_on_time(programs, rows, today, row.group(id), row)
          or (row.release is some(release) and release.is_waived and release.on == today)
      }
    }
  }
}

// A new server is valid, and this carries what State.rules proves of each change on to the next.
pub proof fn stays_valid(was: State, now: State) {
  require is_valid(was)
  require now.today >= was.today, are_repeats_linked(now.observations), is_kept(was, now)
  claim are_dates_right(was.observations, now.programs, now.observations, now.today)
  claim is_valid(now)
}

// Unless it's waived, data that wasn't public yet has no date before its extension and its notice
// are over, or less than a whole period after it was delivered and its group stopped waiting.
pub proof fn is_never_early(was: State, now: State, id: Text, row: Observation, program: Program) {
  require are_dates_right(was.observations, now.programs, now.observations, now.today)
  require now.observations.row(id) == row, now.programs.row(row.program) == program
  require not is_public_on(was, id, now.today)
  claim if row.release is some(release) and not release.is_waived {
    (row.extended_until else release.on) <= release.on
      and (row.notice_until else release.on) <= release.on
      and row.delivered_on is some(delivery)
      and delivery <= release.clock_start
      and has_stopped_waiting(now.observations, row.group(id), program, release.clock_start)
      and Int(release.on) - Int(release.clock_start) >= program.period_days
  }

  release = row.release else return
  if release.is_waived { return }
  prove is_on_time(now.programs, now.observations, now.today, row.group(id), row)
}

// However its series goes, only an extension or a notice keeps delivered data exclusive for longer
// than the limit and a period together.
pub proof fn is_never_late(now: State, id: Text, row: Observation, program: Program) {
  require is_valid(now)
  require now.observations.row(id) == row, now.programs.row(row.program) == program
  claim if row.delivered_on is some(delivery)
      and Int(now.today) - Int(delivery) >= program.series_limit_days + program.period_days
      and (row.extended_until else now.today) <= now.today
      and (row.notice_until else now.today) <= now.today {
    is_public_on(now, id, now.today)
  }

  delivery = row.delivered_on else return
  if Int(now.today) - Int(delivery) >= program.series_limit_days {
    prove has_stopped_waiting(
      now.observations,
      row.group(id),
      program,
      delivery + Day(program.series_limit_days),
    )
  }
}

// Whether a member of `group` has the very release that's due to it. Its clock starts once its data
// is in and its group has stopped waiting, and it's released as soon as its period and any
// extension or notice are over, but not in the past.
pub spec fn is_on_time(
  programs: Programs,
  rows: Observations,
  today: Day,
  group: Group,
  row: Observation,
) -> Bool {
  opaque
  delivery = row.delivered_on else return row.release is none
  release = row.release else return false
  program = programs.row(row.program) else return false
  period_end = Int(release.clock_start) + program.period_days
  held_until = max(Int(row.extended_until else today), Int(row.notice_until else today))
  not release.is_waived
    and Int(release.on) == max(max(period_end, held_until), Int(today))
    and every day: Day {
      (release.clock_start <= day)
        == (delivery <= day and has_stopped_waiting(rows, group, program, day))
    }
}

pub spec fn has_stopped_waiting(
  rows: Observations,
  group: Group,
  program: Program,
  day: Day,
) -> Bool {
  opaque
  is_complete_by(rows, group, day) or is_overdue_by(rows, group, program, day)
}

// Every visit has been delivered, abandoned or replaced by a repeat, and not all were replaced.
spec fn is_complete_by(rows: Observations, group: Group, day: Day) -> Bool {
  is_settled = every id: Text {
    if rows.row(id) is some(row) and row.group(id) == group {
      (row.delivered_on is some(on) and on <= day)
        or (row.failure is some(:abandoned_on(on)) and on <= day)
        or row.failure is some(:repeated_by(_))
    }
  }

  has_last_attempt = any id: Text {
    rows.row(id) is some(row)
      and row.group(id) == group
      and row.failure is not some(:repeated_by(_))
  }

  is_settled and has_last_attempt
}

spec fn is_overdue_by(rows: Observations, group: Group, program: Program, day: Day) -> Bool {
  any id: Text {
    rows.row(id) is some(row)
      and row.group(id) == group
      and row.delivered_on is some(on)
      and Int(day) - Int(on) >= program.series_limit_days
  }
}

// A failed visit's repeat is an attempt at the same visit, shares its clock, and replaces no other.
// A repeat's first attempt exists.
pub spec fn are_repeats_linked(rows: Observations) -> Bool {
  opaque
  every id: Text {
    if rows.row(id) is some(row) {
      (if row.failure is some(:repeated_by(repeat)) {
        rows.row(repeat)?.group(repeat) == row.group(id)
          and rows.row(repeat)?.visit(repeat) == row.visit(id)
          and every other: Text {
            if is_repeat_of(rows, other, repeat) { other == id }
          }
      }) and (if row.first_attempt is some(first) { rows.row(first) is not none })
    }
  }
}

pub spec fn is_repeat_of(rows: Observations, failed: Text, id: Text) -> Bool {
  rows.row(failed)?.failure is some(:repeated_by(repeat)) and repeat == id
}
