// Carries observations' dates into the products that are made from them. A product's date is
// worked out whenever it's asked for and never saved, so it can't fall behind its inputs'.
import ./days { Day }
import ./records { Product }
import ./state { State }

pub data Outlook {
  release_on: Day?,  // None while a source has no data.
  held_by: Text?,    // None once all the sources are public, even if an embargo still holds it.
  is_public: Bool,
}

// Of several sources that are equally late, the first holds the product back.
pub fn outlook(state: State, product: Product) -> Outlook {
  // It's public just when all its sources are, and no embargo holds it.
  claim result.is_public == is_free(state, product)

  // Its date is the first on which it exists, no embargo holds it and all its sources are public.
  claim every day: Day {
    (result.release_on is some(on) and on <= day)
      == (product.recorded_on <= day
        and not is_embargoed_on(product, day)
        and every id in product.sources { is_public_on(state, id, day) })
  }

  claim (result.held_by is none)
    == every id in product.sources { is_public_on(state, id, state.today) }

  // What holds it back is a source that isn't public, and once that one is, they all are.
  claim if result.held_by is some(holder) {
    product.sources.any(id => id == holder) and not is_public_on(state, holder, state.today)
  }

  claim if result.held_by is some(holder) {
    every day: Day {
      if is_public_on(state, holder, day) {
        every id in product.sources { is_public_on(state, id, day) }
      }
    }
  }

  var release_on = product.recorded_on, held_until = state.today
  var held_by: Text? = none
  for id in product.sources {
    invariant match held_by {
      none => held_until == state.today
      some(holder) =>
        held_until > state.today and state.observations.row(holder)?.release?.on == held_until
    }

    source = state.observations.get(id) else panic("a product's sources are never removed")
    release = source.release else return Outlook { release_on: none, held_by: id, is_public: false }
    release_on = max(release_on, release.on)
    if release.on > held_until {
      held_until = release.on
      held_by = id
    }
  }

  embargo = product.last_embargo()
    else return Outlook { release_on, held_by, is_public: held_by is none }
  is_public = held_by is none and embargo <= state.today
  Outlook { release_on: max(release_on, embargo), held_by, is_public }
}

pub spec fn is_public_on(state: State, observation: Str, day: Day) -> Bool {
  state.observations.row(observation)?.release is some(release) and release.on <= day
}

pub spec fn is_embargoed_on(product: Product, day: Day) -> Bool {
  (product.embargo_until is some(until) and day < until)
    or (product.inherited_embargo is some(until) and day < until)
}

// Neither an embargo nor a source holds the product back.
pub spec fn is_free(state: State, product: Product) -> Bool {
  not is_embargoed_on(product, state.today)
    and every id in product.sources { is_public_on(state, id, state.today) }
}
