// How a route makes its change.
import server/http { Request, Response, SignedIn }
import server/saved_state
import ./access { PolicyOfficer }
import ./days { day_of }
import ./refusals
import ./state { catch_up, database, State }

// Makes a request's change. It saves any new day first, in case the midnight job is running late.
pub fn save(
  request: Request,
  caller: SignedIn<Text>,
  change: saved_state.Edit<State, Response>,
) -> Response {
  catch_up()
  database.write(request, caller, (state, tx) => {
    clock = day_of(tx.now)
    if state.doubts(clock) {
      fail refusals.date_unconfirmed(is_behind: clock < state.today)
    }

    change(edit state, edit tx)
  })
}

// Like `save`, but while the date is unconfirmed it goes by the saved one.
pub fn save_even_if_unconfirmed(
  request: Request,
  officer: PolicyOfficer,
  change: saved_state.Edit<State, Response>,
) -> Response {
  catch_up()
  database.write(request, officer.caller, change)
}
