// Carries observations' dates into the products that are made from them. A product's date is
// worked out whenever it's asked for and never saved, so it can't fall behind its inputs'.
import ./days { Day }
import ./records { Product }
import ./state { State }

pub data Outlook {
  release_on: Day?,  // None while a source has no data.
  held_by: Text?,    // None once the product is public.
}

pub fn Outlook.is_public(self) -> Bool { @held_by is none }

// Of several sources that are equally late, the first holds the product back.
pub fn outlook(state: State, product: Product) -> Outlook {
  var latest = product.recorded_on
  var held_by: Text? = none
  for id in product.sources {
    source = state.observations.get(id) else panic("a product's sources are never removed")
    release = source.release else return Outlook { release_on: none, held_by: id }
    if release.on > latest {
      latest = release.on
      if latest > state.today { held_by = id }
    }
  }

  Outlook { release_on: latest, held_by }
}
