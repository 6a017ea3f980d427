// The rules that give an observation its release date.
import ./days { Day }
import ./records { Observation, Program, Release }

// How far a group of observations has got. Their clocks wait for it to finish.
pub data Progress { first_delivery: Day, finished_on: Day? }

// Returns none if nothing has been delivered.
pub fn progress_of(group: [Observation]) -> Progress? {
  first_delivery = try group.filter_map(member => member.delivered_on).min()
  if group.any(member => member.is_awaited()) {
    return Progress { first_delivery, finished_on: none }
  }

  Progress { first_delivery, finished_on: group.filter_map(member => member.settled_on()).max() }
}

// The last day on which the group's clocks can start.
pub fn Progress.limit(self, program: Program) -> Day {
  @first_delivery + Day(program.series_limit_days)
}

// While a group is unfinished this is its limit, which a last delivery then brings forward.
pub fn Progress.clock_start(self, program: Program) -> Day {
  limit = @limit(program)
  if @finished_on is some(finish) { min(finish, limit) } else { limit }
}

// Returns when the observation is released, given what's known today, or none if it has no data.
pub fn release_for(
  observation: Observation,
  progress: Progress,
  program: Program,
  today: Day,
) -> Release? {
  if observation.is_public(today) { return observation.release }

  // Data that arrives after the limit has a clock of its own, so that it gets a whole period.
  clock_start = max(try observation.delivered_on, progress.clock_start(program))
  period_end = clock_start + Day(program.period_days)
  due = max(period_end, observation.extended_until else period_end)

  // It has been exclusive until now, even if its period turns out to have ended earlier.
  Release { clock_start, on: max(due, today) }
}
