// Keeps the saved date up with the clock, shows it, and lets the policy officer confirm a jump.
import json { Json }
import tasks
import server/http { Request, Response, SignedIn }
import server/jobs
import server/verbs { Verbs }
import ./access { PolicyOfficer }
import ./days { Day, day_of }
import ./saving { save_even_if_unconfirmed }
import ./state { begin_day, catch_up, database, State }

pub fn add_routes(edit router: http.Router<Text>) {
  router.read("GET /today", show)
  router.write("POST /today", confirm)
  router.background(() => jobs.every(database, "new day", 24h, begin_day))
  router.background(follow_clock)  // It's restarted if a day can't be saved.
}

// The midnight job doesn't notice a wrong clock being put right, or a date that failed at startup.
fn follow_clock() {
  while tasks.sleep(1s) is :woke { catch_up() }
}

data Today { today: Day, unconfirmed: Day? }
Today is Json { writes_null = true }

fn view(state: State, clock: Day) -> Today {
  Today { today: state.today, unconfirmed: if state.doubts(clock) { clock } else { none } }
}

fn show(_: SignedIn<Text>) -> Today { view(database.state(), day_of(Clock.now())) }

data Confirmation is Json { today: Day }

fn confirm(officer: PolicyOfficer, request: Request, confirmation: Confirmation) -> Response {
  claim before State.confirm_day(_, named, _) { named == confirmation.today }

  save_even_if_unconfirmed(request, officer, (state, tx) => {
    state.confirm_day(confirmation.today, tx)
    http.json_of(200, view(state, day_of(tx.now)))
  })
}
