// The rules that give an observation its release date.
import ./days { Day }
import ./records { Observation, Program, Release }

// How far a group of observations has got. Their clocks wait for it to finish.
pub data Progress { first_delivery: Day, finished_on: Day? }

// Returns none if nothing has been delivered.
pub fn progress_of(group: [Observation]) -> Progress? {
  claim every day: Day {
    happened_by(result?.first_delivery, day) == has_data_by(group, day)
  }

  claim if result is some(progress) and has_last_attempt(group) {
    every day: Day {
      happened_by(progress.finished_on, day) == is_complete_by(group, day)
    }
  }

  claim if result is some(progress) and not has_last_attempt(group) { progress.finished_on is none }

  claim match result {
    none => every member in group { member.delivered_on is none }
    some(progress) => (any member in group { member.delivered_on == progress.first_delivery })
      and every member in group {
        if member.delivered_on is some(on) { progress.first_delivery <= on }
      }
  }

  first_delivery = try group.filter_map(member => member.delivered_on).min()
  if group.any(member => member.is_awaited()) {
    return Progress { first_delivery, finished_on: none }
  }

  Progress { first_delivery, finished_on: group.filter_map(member => member.settled_on()).max() }
}

// The last day on which the group's clocks can start.
pub fn Progress.limit(self, program: Program) -> Day {
  @first_delivery + Day(program.series_limit_days)
}

// While a group is unfinished this is its limit, which a last delivery then brings forward.
pub fn Progress.clock_start(self, program: Program) -> Day {
  limit = @limit(program)
  if @finished_on is some(finish) { min(finish, limit) } else { limit }
}

// Returns when the observation is released, given what's known today, or none if it has no data.
pub fn release_for(
  observation: Observation,
  progress: Progress,
  program: Program,
  today: Day,
) -> Release? {
  spec is_public = happened_by(observation.release?.on, today)
  claim if is_public { result == observation.release }
  claim if not is_public { (result is none) == (observation.delivered_on is none) }

  // It's released on the first day that nothing forbids it.
  claim if not is_public and result is some(release) {
    every day: Day {
      (release.on <= day)
        == (today <= day
          and Int(day) - Int(release.clock_start) >= program.period_days
          and (observation.extended_until else day) <= day
          and (observation.notice_until else day) <= day)
    }
  }

  // However its series has gone, the team has the data to itself for a whole period.
  claim if not is_public
      and result is some(release)
      and observation.delivered_on is some(delivery) {
    Int(release.on) - Int(delivery) >= program.period_days
  }

  if observation.is_public(today) { return observation.release }

  // Data that arrives after the limit has a clock of its own, so that it gets a whole period.
  clock_start = max(try observation.delivered_on, progress.clock_start(program))
  period_end = clock_start + Day(program.period_days)
  access_end = max(period_end, observation.extended_until else period_end)
  due = max(access_end, observation.notice_until else access_end)

  // It has been exclusive until now, even if its period turns out to have ended earlier.
  Release { clock_start, on: max(due, today) }
}

spec fn happened_by(event: Day?, day: Day) -> Bool { event is some(on) and on <= day }

spec fn has_data_by(group: [Observation], day: Day) -> Bool {
  any member in group { happened_by(member.delivered_on, day) }
}

// Every visit has been delivered, replaced by a repeat or abandoned.
spec fn is_complete_by(group: [Observation], day: Day) -> Bool {
  every member in group {
    happened_by(member.delivered_on, day)
      or member.failure is some(:repeated_by(_))
      or (member.failure is some(:abandoned_on(on)) and on <= day)
  }
}

spec fn is_overdue_by(group: [Observation], program: Program, day: Day) -> Bool {
  any member in group {
    member.delivered_on is some(on) and Int(day) - Int(on) >= program.series_limit_days
  }
}

// This is true of any stored group, since a repeat joins the group of the visit that it replaces.
spec fn has_last_attempt(group: [Observation]) -> Bool {
  any member in group { member.failure is not some(:repeated_by(_)) }
}

// A clock has started just when its own data is in, and its group is complete or past its limit.
pub proof fn clock_starts_on_time(
  observation: Observation,
  group: [Observation],
  program: Program,
  today: Day,
  day: Day,
) {
  require has_last_attempt(group), not happened_by(observation.release?.on, today)
  claim if progress_of(group) is some(progress)
      and release_for(observation, progress, program, today) is some(release) {
    (release.clock_start <= day)
      == (happened_by(observation.delivered_on, day)
        and (is_complete_by(group, day) or is_overdue_by(group, program, day)))
  }
}
