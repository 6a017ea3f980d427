// Keeps the saved date up with the clock, and shows it.
import json { Json }
import server/http { SignedIn }
import server/jobs
import server/verbs { Verbs }
import ./days { Day }
import ./state { begin_day, catch_up, database }

pub fn add_routes(edit router: http.Router<Text>) {
  router.read("GET /today", show)
  router.background(() => jobs.every(database, "new day", 24h, begin_day))
  router.background(catch_up)  // It's restarted until it works, in case it failed at startup.
}

data Today is Json { today: Day }

fn show(_: SignedIn<Text>) -> Today { Today { today: database.state().today } }
