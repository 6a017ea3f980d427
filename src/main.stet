// Works out when astronomers' exclusive access to their observations ends. NOTES.md lists the
// rules that must always hold.

import cores
import settings
import system
import server/config
import server/http
import server/saved_state
import ./access { StaffTokens }
import ./calendar
import ./corrections
import ./extensions
import ./observations
import ./products
import ./programs
import ./refusals
import ./releases
import ./series
import ./state { catch_up, database }
import ./teams
import ./waivers

// State.rules can't tell a confirmation from the policy officer's other changes.
claim never uses state.State.confirm_day except [calendar.confirm]

fn add_routes(edit router: http.Router<Text>) {
  calendar.add_routes(edit router)
  corrections.add_routes(edit router)
  extensions.add_routes(edit router)
  observations.add_routes(edit router)
  products.add_routes(edit router)
  programs.add_routes(edit router)
  releases.add_routes(edit router)
  series.add_routes(edit router)
  teams.add_routes(edit router)
  waivers.add_routes(edit router)
  router.health("/healthz", () => true)
}

fn main() {
  system.private_file_modes()  // so that this machine's other users can't read what it saves
  host = settings.host("HOST") else "127.0.0.1"
  port = settings.port("PORT") else 8080
  staff = StaffTokens.from_env()
  http_config = http.Config {
    max_body: 262_144,
    cpu: 5s,  // Most kinds of write can move the dates of a whole program.
    staff_role: access.reserve_role,
    logged_params: ["id"],
  }

  // Check the settings first, since opening the data may upgrade it, and that can't be undone.
  http_config.validate(host)
  with saved_state.Store = database.open() {
    // Days may have passed while it was stopped. If the new date can't be saved yet, replies go by
    // the old one until it can.
    catch_up() catch e {
      Log.line("releases are waiting for the date to be saved: {e}")
    }

    cores.each(config.core_count(port), _ => {
      http.serve(
        host,
        port,
        http_config,
        request => access.sign_in(staff, request),
        refusals.respond,
        add_routes,
        store: database.upkeep(),
      )
    })
  }
}
