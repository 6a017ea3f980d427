// The stored data, and the rules that every change to it follows.
import server/saved_state { Tx }
import server/store
import ./days { Day, day_of }
import ./records { Program }

pub type State {
  // The date that every answer goes by. It's saved, and replies never go by the clock itself, so
  // setting the clock back can't hide what has been shown as public.
  pub readonly today: Day = 0,
  pub programs: store.Table<Text, Program> = store.Table(),
}

pub State is store.Tables

pub const database = saved_state.Database<State>.new()

pub fn State.advance_to(edit self, now: Moment) { @today = max(@today, day_of(now)) }

pub State is saved_state.Stored {
  keeps_jobs = true

  fn rules(before: State, after: State, edit tx: Tx) {
    // A new table won't compile until it's listed here.
    State { today, programs: _ } = after

    tx.guard_rule("the date never goes back", today >= before.today)
  }
}
