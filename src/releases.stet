// The route that lists upcoming releases.
import json { Json }
import server/http { Request, SignedIn }
import server/verbs { Verbs }
import ./days { Day }
import ./holds
import ./records { ProductKey }
import ./state { database, State }
import ./views { ObservationView, Paging, Version }

pub fn add_routes(edit router: http.Router<Text>) { router.read("GET /releases", list) }

data Horizon is http.Query { through: Day? }

// An observation that has a date, and the products that it's the last to hold back.
data Upcoming { observation: ObservationView, products: List<Version> }

data Releases { releases: List<Upcoming>, next: Text? }
Releases is Json { writes_null = true }

fn list(_: SignedIn<Text>, request: Request, horizon: Horizon, paging: Paging) -> Releases {
  database.read(request, state => {
    var rows = state.observations.all_by(it => it.release_on).after(Int(state.today))
    if horizon.through is some(last_day) { rows = rows.through(Int(last_day)) }

    var holders = Holders()
    page = rows.page(paging.from, paging.limit, (id, _) => {
      some(Upcoming {
        observation: views.observation(state, id),
        products: held_by(state, id, edit holders),
      })
    })

    Releases { releases: page.items, next: page.next }
  })
}

// The holders that this request has worked out, since a product is met once for each source.
type Holders = Map<ProductKey, Text?>

fn held_by(state: State, observation: Str, edit holders: Holders) -> List<Version> {
  var held = List<Version>()
  for key in state.products_from(observation) {
    holder = holders.get_or_insert_by(key, () => holds.outlook(state, state.product(key)).held_by)
    if holder == observation { held.push(Version { id: key.0, version: key.1 }) }
  }

  held
}
