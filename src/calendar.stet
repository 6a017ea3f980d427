// Keeps the saved date up with the clock, and shows it.
import json { Json }
import server/http { SignedIn }
import server/jobs
import server/rules
import server/saved_state { Tx }
import server/verbs { Verbs }
import ./days { Day }
import ./state { database, State }

pub fn add_routes(edit router: http.Router<Text>) {
  router.read("GET /today", show)
  router.background(() => jobs.every(database, "new day", 24h, begin_day))
  router.background(catch_up)  // It's restarted until it works, in case it failed at startup.
}

pub fn catch_up() { database.change(rules.no_caller(), begin_day) }

fn begin_day(edit state: State, edit tx: Tx) {
  tx.allow_when_full()  // A full disk shouldn't hold up releases.
  state.advance_to(tx.now)
}

data Today is Json { today: Day }

fn show(_: SignedIn<Text>) -> Today { Today { today: database.state().today } }
