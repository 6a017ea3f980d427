// The route that lists upcoming releases.
import json { Json }
import server/http { Request, SignedIn }
import server/verbs { Verbs }
import ./days { Day }
import ./holds { Outlook }
import ./records { ProductKey }
import ./state { database, State }
import ./views { ObservationView, Paging, Version }

pub fn add_routes(edit router: http.Router<Text>) { router.read("GET /releases", list) }

data Horizon is http.Query { through: Day? }

// An observation that has a date, and the products that it's the last to hold back.
data Upcoming { observation: ObservationView, products: List<Version> }

data Releases { releases: List<Upcoming>, next: Text? }
Releases is Json { writes_null = true }

fn list(_: SignedIn<Text>, request: Request, horizon: Horizon, paging: Paging) -> Releases {
  database.read(request, state => {
    var rows = state.observations.all_by(it => it.release_on).after(Int(state.today))
    if horizon.through is some(last_day) { rows = rows.through(Int(last_day)) }

    var outlooks = Outlooks()
    page = rows.page(paging.from, paging.limit, (id, _) => {
      observation = views.observation(state, id)
      products = freed_by(state, observation, edit outlooks)
      some(Upcoming { observation, products })
    })

    Releases { releases: page.items, next: page.next }
  })
}

// The outlooks that this request has worked out, since a product is met once for each source.
type Outlooks = Map<ProductKey, Outlook>

// An embargo can keep a product past its last observation, which then doesn't free it.
fn freed_by(state: State, observation: ObservationView, edit outlooks: Outlooks) -> List<Version> {
  var freed = List<Version>()
  for key in state.products_from(observation.id) {
    outlook = outlooks.get_or_insert_by(key, () => holds.outlook(state, state.product(key)))
    if outlook.held_by == observation.id and outlook.release_on == observation.release_on {
      freed.push(Version { id: key.0, version: key.1 })
    }
  }

  freed
}
