// Carries observations' dates into the products that are made from them. A product's date is
// worked out whenever it's asked for and never saved, so it can't fall behind its inputs'.
import ./days { Day }
import ./records { Product }
import ./state { State }

pub data Outlook {
  release_on: Day?,  // None while a source has no data.
  held_by: Text?,    // None once the product is public.
}

pub fn Outlook.is_public(self) -> Bool { @held_by is none }

// Of several sources that are equally late, the first holds the product back.
pub fn outlook(state: State, product: Product) -> Outlook {
  // It's public just when all its sources are.
  claim result.is_public() == every id in product.sources { is_public_on(state, id, state.today) }

  // Its date is the first on which it exists and all its sources are public.
  claim every day: Day {
    (result.release_on is some(on) and on <= day)
      == (product.recorded_on <= day
        and every id in product.sources { is_public_on(state, id, day) })
  }

  // What holds it back is a source that isn't public, and once that one is, they all are.
  claim if result.held_by is some(holder) {
    product.sources.any(id => id == holder) and not is_public_on(state, holder, state.today)
  }

  claim if result.held_by is some(holder) {
    every day: Day {
      if is_public_on(state, holder, day) {
        every id in product.sources { is_public_on(state, id, day) }
      }
    }
  }

  var release_on = product.recorded_on, held_until = state.today
  var held_by: Text? = none
  for id in product.sources {
    invariant match held_by {
      none => held_until == state.today
      some(holder) =>
        held_until > state.today and state.observations.row(holder)?.release?.on == held_until
    }

    source = state.observations.get(id) else panic("a product's sources are never removed")
    release = source.release else return Outlook { release_on: none, held_by: id }
    release_on = max(release_on, release.on)
    if release.on > held_until {
      held_until = release.on
      held_by = id
    }
  }

  Outlook { release_on, held_by }
}

pub spec fn is_public_on(state: State, observation: Str, day: Day) -> Bool {
  state.observations.row(observation)?.release is some(release) and release.on <= day
}

// Nothing holds the product back, since all its sources are public.
pub spec fn is_free(state: State, product: Product) -> Bool {
  every id in product.sources { is_public_on(state, id, state.today) }
}
