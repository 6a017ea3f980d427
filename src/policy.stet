// The rules that give an observation its release date.
import ./days { Day }
import ./records { Observation, Program, Release }

// Returns when the observation is released, given what's known today, or none if it has no data.
pub fn release_for(observation: Observation, program: Program, today: Day) -> Release? {
  if observation.is_public(today) { return observation.release }

  clock_start = try observation.delivered_on
  period_end = clock_start + Day(program.period_days)

  // It has been exclusive until now, even if its period turns out to have ended earlier.
  Release { clock_start, on: max(period_end, today) }
}
