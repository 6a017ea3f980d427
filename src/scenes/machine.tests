// Mixes the things that can happen to the server's machine: stops, a full disk and a clock that
// jumps either way.
import random
import server/scenarios {
  becomes_true, checkpoint, day, kill, move_clock, power_loss, program_is_running, set_disk_fault,
  start, wait,
}
import ../main
import ./comparisons { date }
import ./helpers { clear_disk, fill_disk, operations, staff_settings, today, with_server }

with scenarios

test "whatever happens to its machine, the server answers, and its date catches up when it can" {
  set_time_limit(5m)
  var rng = random.new(each(0..40))
  with_server(() => {
    var clock = 0, latest = 0, shown = today()
    for _ in 0..10 {
      (is_full, is_stopped) = (rng.below(2) == 0, rng.below(2) == 0)
      if is_full { fill_disk() } else { clear_disk() }
      if is_stopped {
        if rng.below(2) == 0 { kill() } else { power_loss() }
      }

      days = rng.below(5) - 1
      move_clock(day * days)
      clock += days
      latest = max(latest, clock)
      if is_stopped { start([]) } else { wait(3s) }

      expect program_is_running()
      if not is_full { expect becomes_true(2m, () => today() >= date(clock)) }
      earlier = replace(edit shown, today())
      expect earlier <= shown <= date(latest)
    }
  })
}

// The midnight job has no missed run to make up for yet, so it wouldn't set the date.
test "a disk that fails during the very first start doesn't leave the server without a date" {
  scenarios.run(main.main, autostart: false, settings: staff_settings, () => {
    since = checkpoint()
    set_disk_fault(:error_after(each(0..20)), optional: true)
    start([])
    set_disk_fault(:ok)

    // It can't go on if it couldn't even create its store.
    if not program_is_running() {
      expect since.exit_codes() == [1] and not since.was_logged("releases are waiting")
      start([])
    }

    expect becomes_true(2m, () => today() == "2027-03-01")
  })
}
