// The service's date, and when it follows the machine's clock.
part of state

// A clock that's more days ahead or behind than this may be wrong, which could release data early.
const max_trusted_jump: Day = 7

// Saves the clock's date, if that's a new day which needs no confirming.
pub fn catch_up() {
  if database.state().may_begin(day_of(Clock.now())) {
    database.change(rules.no_caller(), begin_day)
  }
}

pub fn begin_day(edit state: State, edit tx: Tx) {
  // Whoever's change this is part of, it confirms nothing.
  claim if (old state).has_date() { Int(state.today) - Int((old state).today) <= 7 }

  tx.allow_when_full()  // A full disk shouldn't hold up releases.
  clock = day_of(tx.now)
  if state.may_begin(clock) { state.today = clock }
}

fn State.may_begin(self, clock: Day) -> Bool { clock > @today and not @doubts(clock) }

// Catches up with the clock however far ahead it is, if `named` is its date.
pub fn State.confirm_day(edit self, named: Day, tx: Tx) {
  require is_by_officer(tx)
  spec is_far_behind = (old self).has_date() and Int(old @today) - Int(day_of(tx.now)) > 7
  claim succeeds == (named == day_of(tx.now) and not is_far_behind)
  claim @today == if succeeds and named > old @today { named } else { old @today }

  clock = day_of(tx.now)
  if clock < @today and @doubts(clock) { fail refusals.too_far_behind() }
  if named != clock { fail refusals.wrong_date() }
  @today = max(@today, named)
}

fn is_by_officer(tx: Tx) -> Bool { tx.role == Int(Role.policy_officer) }

// Whether the clock's date counts as unconfirmed.
pub fn State.doubts(self, clock: Day) -> Bool {
  @has_date() and (clock > @today + max_trusted_jump or @today > clock + max_trusted_jump)
}

// A new store is at day 0. So is one whose clock said 1970-01-01, which counts as a date once there
// are observations to protect.
fn State.has_date(self) -> Bool { @today != 0 or @observations.size() > 0 }
