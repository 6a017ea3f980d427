// The routes for products, which combine observations from any number of programs.
import format
import json { Json }
import server/http { Request, Response, SignedIn }
import server/verbs { Verbs }
import ./access { Operations }
import ./days { Day, later_of }
import ./holds { is_embargoed_on, is_free, is_public_on }
import ./records { Name, Names, Product, ProductKey }
import ./refusals
import ./saving { save }
import ./state { database, State }
import ./views { Paging, ProductView, Version }

// A reply may list all the products that one observation releases.
const max_per_observation = 1_000

pub fn add_routes(edit router: http.Router<Text>) {
  router.read("GET /products", list)
  router.read("GET /products/:id", show)
  router.write("POST /products", record)
  router.write("POST /products/:id/reprocessing", reprocess)
}

data Products { products: List<ProductView>, next: Text? }
Products is Json { writes_null = true }

fn list(_: SignedIn<Text>, request: Request, paging: Paging) -> Products {
  database.read(request, state => {
    rows = state.products.all()
    page = rows.page(paging.from, paging.limit, (key, row) => some(views.product(state, key, row)))
    Products { products: page.items, next: page.next }
  })
}

// Lists the product's versions, newest first.
fn show(_: SignedIn<Text>, request: Request, id: Name, paging: Paging) -> Products {
  database.read(request, state => {
    if state.products.count_under(id) == 0 { fail refusals.unknown("product", id) }

    rows = state.products.all().under(id).reversed()
    page = rows.page(paging.from, paging.limit, (key, row) => some(views.product(state, key, row)))
    Products { products: page.items, next: page.next }
  })
}

// What a product is made from.
data Inputs is Json { observations: List<Name> = [], products: List<Version> = [] }
data NewProduct is Json { id: Name, inputs: format.Flat<Inputs>, embargo_until: Day? }

// A null `embargo_until` asks for no embargo, but one that's left out may have been forgotten.
data NewVersion is Json { inputs: format.Flat<Inputs>, embargo_until: Day?? }

fn record(staff: Operations, request: Request, new: NewProduct) -> Response {
  save(request, staff.caller, (state, _) => {
    if state.products.count_under(new.id) > 0 { fail refusals.conflict(:id_taken, new.id) }
    http.json_of(201, add_version(edit state, (new.id, 1), new.inputs.value, new.embargo_until))
  })
}

// Earlier versions keep their own dates, so new inputs can't hide one that's public.
fn reprocess(staff: Operations, request: Request, id: Name, new: NewVersion) -> Response {
  save(request, staff.caller, (state, _) => {
    http.json_of(201, add_next_version(edit state, id, new))
  })
}

fn add_next_version(edit state: State, id: Name, new: NewVersion) -> ProductView {
  // Unless the request says otherwise, it's under embargo for as long as the version before it is.
  spec versions = (old state).products.count_under(id)
  claim if succeeds
      and new.embargo_until is none
      and (old state).products.row((id, versions)) is some(previous) {
    state.products.row((id, versions + 1)) is some(next) and every day: Day {
      if day >= state.today and is_embargoed_on(previous, day) { is_embargoed_on(next, day) }
    }
  }

  latest = state.products.count_under(id)
  if latest == 0 { fail refusals.unknown("product", id) }

  // A failure discards the new version, so this can come after every other refusal.
  added = add_version(edit state, (id, latest + 1), new.inputs.value, new.embargo_until else none)
  if new.embargo_until is none
      and embargo_end(state, (id, latest + 1)) < embargo_end(state, (id, latest)) {
    fail refusals.conflict(:embargo_running, id)
  }

  added
}

// The first day, from today on, that no embargo holds this version.
fn embargo_end(state: State, key: ProductKey) -> Day {
  max(state.product(key).last_embargo() else state.today, state.today)
}

fn add_version(
  edit state: State,
  key: ProductKey,
  inputs: Inputs,
  embargo_until: Day?,
) -> ProductView {
  claim if succeeds {
    state.products.row(key) is some(product)
      and product.recorded_on == state.today
      and product.embargo_until == embargo_until
      and is_made_from(old state, inputs, product)
  }

  claim if embargo_until is some(until) and until <= state.today { fails }
  claim state.today == (old state).today and identical(state.observations, (old state).observations)

  refusals.check_in_future("embargo_until", embargo_until, state.today)

  sources = sources_of(state, inputs)
  for id in sources {
    if not state.observations.has(id) { fail refusals.unknown("observation", id) }
    if state.products.count_by(it => it.source, id) >= max_per_observation {
      fail refusals.conflict(:too_many_products, id)
    }
  }

  inherited_embargo = last_embargo_of(state, inputs.products)
  product = Product { sources, recorded_on: state.today, embargo_until, inherited_embargo }
  state.products.insert(key, product)
  views.product(state, key, product)
}

// A version never changes, so a product that's made from one can take over its sources.
fn sources_of(state: State, inputs: Inputs) -> Names {
  claim if succeeds { are_sources_of(state, inputs, result) }

  var sources = Set.of(inputs.observations)
  for done, input in inputs.products {
    invariant every id: Name {
      sources.has(id)
        == (inputs.observations.has(id) or is_in_any(state, inputs.products[..done], id))
    }

    sources.extend(state.product((input.id, input.version)).sources)
  }

  Names.of(sources.keys().sorted()) else fail refusals.wrong_source_count()
}

// They're every listed observation and every source of each listed product, and nothing else.
spec fn are_sources_of(state: State, inputs: Inputs, sources: Names) -> Bool {
  (every input in inputs.products { state.products.row((input.id, input.version)) is not none })
    and every id: Name {
      sources.has(id) == (inputs.observations.has(id) or is_in_any(state, inputs.products, id))
    }
}

spec fn is_in_any(state: State, versions: [Version], id: Name) -> Bool {
  any input in versions {
    state.products.row((input.id, input.version)) is some(product) and product.sources.has(id)
  }
}

// An embargo isn't in the sources' dates, so a product has to take that over too.
fn last_embargo_of(state: State, versions: [Version]) -> Day? {
  claim every day: Day {
    (result is some(until) and day < until) == is_any_embargoed_on(state, versions, day)
  }

  var last: Day? = none
  for input in versions {
    embargo = state.products.read((input.id, input.version), product => product.last_embargo())
      else panic("sources_of has found every input")
    last = later_of(last, embargo)
  }

  last
}

spec fn is_any_embargoed_on(state: State, versions: [Version], day: Day) -> Bool {
  any input in versions {
    state.products.row((input.id, input.version)) is some(product) and is_embargoed_on(product, day)
  }
}

spec fn is_made_from(state: State, inputs: Inputs, product: Product) -> Bool {
  are_sources_of(state, inputs, product.sources) and every day: Day {
    (product.inherited_embargo is some(until) and day < until)
      == is_any_embargoed_on(state, inputs.products, day)
  }
}

// Whatever becomes of the dates later, a product is public just when its own embargo has ended, and
// each observation and each product that it was made from is public.
pub proof fn waits_for_its_inputs(state: State, inputs: Inputs, product: Product, later: State) {
  require is_made_from(state, inputs, product)
  claim is_free(later, product)
    == ((product.embargo_until else later.today) <= later.today
      and (every id in inputs.observations { is_public_on(later, id, later.today) })
      and every input in inputs.products {
        state.products.row((input.id, input.version)) is some(used) and is_free(later, used)
      })
}
