// Mixes the things that can happen to the server's machine: stops, a full disk and a clock that
// jumps either way.
import random
import server/scenarios {
  becomes_true, day, kill, move_clock, power_loss, program_is_running, start, wait,
}
import ./comparisons { date }
import ./helpers { clear_disk, fill_disk, operations, today, with_server }

with scenarios

test "whatever happens to its machine, the server answers, and its date catches up when it can" {
  set_time_limit(5m)
  var rng = random.new(each(0..40))
  with_server(() => {
    var clock = 0, latest = 0, shown = today()
    for _ in 0..10 {
      (is_full, is_stopped) = (rng.below(2) == 0, rng.below(2) == 0)
      if is_full { fill_disk() } else { clear_disk() }
      if is_stopped {
        if rng.below(2) == 0 { kill() } else { power_loss() }
      }

      days = rng.below(5) - 1
      move_clock(day * days)
      clock += days
      latest = max(latest, clock)
      if is_stopped { start([]) } else { wait(3s) }

      expect program_is_running()
      if not is_full { expect becomes_true(2m, () => today() >= date(clock)) }
      earlier = replace(edit shown, today())
      expect earlier <= shown <= date(latest)
    }
  })
}
