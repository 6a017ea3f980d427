// What a correction may change, and what every other change has to keep.
part of state

// Whether making `change` to the observation `named` is all that happened to the entries of `id`.
pub fn State.explains(
  self,
  named: Str,
  change: Change,
  id: Str,
  was: Observation,
  now: Observation,
) -> Bool {
  is_named = id == named
  keeps_entries(was, now) or match change {
    :delivered_on(from, to) => is_named
      and (was.delivered_on, now.delivered_on) == (some(from), to)
      and keeps_entries(Observation { ..was, delivered_on: to }, now)
    // Later attempts become a visit of their own, so they get a new `first_attempt`.
    :failure(from) => if is_named {
      (was.failure, now.failure) == (some(from), none)
        and keeps_entries(Observation { ..was, failure: none }, now)
    } else {
      from is :repeated_by(repeat)
        and now.visit(id) == repeat
        and keeps_entries(Observation { ..was, first_attempt: now.first_attempt }, now)
    }
    :series(from) => @observations.get(named)?.visit(named) == was.visit(id)
      and (was.series, now.series) == (some(from), none)
      and keeps_entries(Observation { ..was, series: none }, now)
    :extended_until(from, to) => is_named
      and (was.extended_until, now.extended_until) == (some(from), to)
      and keeps_entries(Observation { ..was, extended_until: to }, now)
    :program(from, to) => @observations.get(named)?.visit(named) == was.visit(id)
      and now.series is none
      and (was.program, now.program) == (from, to)
      and keeps_entries(Observation { ..was, program: to }, now)
  }
}

fn keeps_entries(was: Observation, now: Observation) -> Bool {
  now.program == was.program
    and now.first_attempt == was.first_attempt
    and (was.series is none or now.series == was.series)
    and (was.delivered_on is none or now.delivered_on == was.delivered_on)
    and (was.failure is none or now.failure == was.failure)
    and lasts_as_long(was.extended_until, now.extended_until)
}

fn lasts_as_long(was: Day?, now: Day?) -> Bool {
  promised = was else return true
  now is some(until) and until >= promised
}
