// The terms and lemmas that connect the code to schedule.stet.
part of schedule

import ../policy

// `members` has all of the group's rows, and no others.
pub spec fn lists_group(members: [(Text, Observation)], rows: Observations, group: Group) -> Bool {
  (every (id, member) in members { rows.row(id) == member and member.group(id) == group })
    and every id: Text {
      if rows.row(id) is some(row) and row.group(id) == group {
        any (listed, _) in members { listed == id }
      }
    }
}

pub proof fn progress_matches_rows(
  members: [(Text, Observation)],
  visits: [Observation],
  rows: Observations,
  group: Group,
) {
  require lists_group(members, rows, group)
  require visits.size == members.size, every i in 0..members.size { visits[i] == members[i].1 }
  claim if policy.progress_of(visits) is some(progress) {
    every program: Program {
      every day: Day {
        has_stopped_waiting(rows, group, program, day)
          == ((progress.finished_on is some(on) and on <= day)
            or Int(day) - Int(progress.first_delivery) >= program.series_limit_days)
      }
    }
  }

  progress = policy.progress_of(visits) else return
  prove every day: Day {
    is_complete_by(rows, group, day) == (progress.finished_on is some(on) and on <= day)
  }
}

// The same visits are in the group in both tables, with the same deliveries and failures.
pub spec fn is_same_group(was: Observations, now: Observations, group: Group) -> Bool {
  every id: Text {
    if was.row(id)?.group(id) == group or now.row(id)?.group(id) == group {
      was.row(id) is some(a)
        and now.row(id) is some(b)
        and a.group(id) == b.group(id)
        and a.delivered_on == b.delivered_on
        and a.failure == b.failure
    }
  }
}

spec fn waits_as_long(was: Observations, now: Observations, group: Group) -> Bool {
  every program: Program {
    every day: Day {
      has_stopped_waiting(was, group, program, day) == has_stopped_waiting(now, group, program, day)
    }
  }
}

pub spec fn differs_only_in_releases(was: Observations, now: Observations) -> Bool {
  every id: Text {
    match (was.row(id), now.row(id)) {
      (none, none) => true
      (some(a), some(b)) => b == Observation { ..a, release: b.release }
      else => false
    }
  }
}

// What's due to one observation doesn't depend on the others' releases.
pub proof fn releases_are_independent(
  programs: Programs,
  was: Observations,
  now: Observations,
  today: Day,
) {
  require differs_only_in_releases(was, now)
  claim every group: Group {
    every row: Observation {
      is_on_time(programs, was, today, group, row) == is_on_time(programs, now, today, group, row)
    }
  }
}

// Only releases have changed, and only those in these groups that weren't public.
pub spec fn moves_only(was: State, now: State, groups: [Group]) -> Bool {
  now.today == was.today
    and identical(now.programs, was.programs)
    and now.observations.has_same_origin(was.observations)
    and differs_only_in_releases(was.observations, now.observations)
    and every id: Text {
      if was.observations.row(id) is some(row)
          and (row.is_public(was.today) or not groups.has(row.group(id))) {
        now.observations.row(id) == row
      }
    }
}

// Whatever wasn't public in these groups now has the release that's due to it, unless it had a
// release and no data.
pub spec fn is_rescheduled(was: State, now: State, groups: [Group]) -> Bool {
  every id: Text {
    if was.observations.row(id) is some(old_row)
        and groups.has(old_row.group(id))
        and not old_row.is_public(now.today)
        and (old_row.delivered_on is not none or old_row.release is none) {
      now.observations.row(id) is some(row)
        and is_on_time(now.programs, now.observations, now.today, old_row.group(id), row)
    }
  }
}

// Each new release is a whole period after its delivery, and no earlier than its extension or its
// notice.
pub spec fn gives_whole_periods(was: State, now: State) -> Bool {
  every id: Text {
    if now.observations.row(id) is some(row)
        and row.release is some(release)
        and was.observations.row(id)?.release != release {
      not release.is_waived
        and now.programs.row(row.program) is some(program)
        and row.delivered_on is some(delivery)
        and Int(release.on) - Int(delivery) >= program.period_days
        and release.on >= (row.extended_until else release.on)
        and release.on >= (row.notice_until else release.on)
    }
  }
}

// Some whole groups that weren't in a series have joined this one, and nothing else has changed.
pub spec fn joins_whole_groups(was: Observations, now: Observations, series: Name) -> Bool {
  only_joins = every id: Text {
    now.row(id) == was.row(id)
      or (was.row(id) is some(row)
        and row.series is none
        and now.row(id) == Observation { ..row, series })
  }

  splits_none = every id: Text {
    every other: Text {
      if was.row(id) is some(a) and was.row(other) is some(b) and a.group(id) == b.group(other) {
        now.row(id)?.series == now.row(other)?.series
      }
    }
  }

  // `all_changes` only finds the new link if both tables have the same origin.
  only_joins and splits_none and now.has_same_origin(was)
}

// An edit has moved no release, except by withdrawing data that wasn't public, and has changed
// nothing that a date outside `groups` depends on.
pub spec fn disturbs_only(was: State, now: State, groups: [Group]) -> Bool {
  now.today == was.today and every id: Text {
    if now.observations.row(id) is some(row) {
      old_row = was.observations.row(id)
      is_undisturbed = old_row is some(earlier)
        and earlier.extended_until == row.extended_until
        and earlier.notice_until == row.notice_until
        and was.programs.row(earlier.program) == now.programs.row(row.program)
        and is_same_group(was.observations, now.observations, row.group(id))

      is_withdrawn = row.release is none and not is_public_on(was, id, was.today)
      keeps_release = row.release == old_row?.release
      if row.delivered_on is none {
        is_withdrawn or (keeps_release and old_row?.delivered_on is none)
      } else {
        keeps_release and (groups.has(row.group(id)) or is_undisturbed)
      }
    }
  }
}

// It's enough to reschedule the groups that an edit disturbed.
pub proof fn kept_by_rescheduling(was: State, edited: State, now: State, groups: [Group]) {
  require disturbs_only(was, edited, groups)
  require moves_only(edited, now, groups), is_rescheduled(edited, now, groups)
  claim is_kept(was, now)

  // The groups that the edit left alone wait as long as before, so their dates are still right.
  prove every group: Group {
    if is_same_group(was.observations, edited.observations, group) {
      waits_as_long(was.observations, edited.observations, group)
    }
  }
}

// Cite this after an edit that no date depends on.
pub proof fn kept_if_undisturbed(was: State, now: State) {
  claim if disturbs_only(was, now, []) { is_kept(was, now) }
}
