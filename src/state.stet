// The stored tables, and how rows are found in them.
part state/today, state/rules, state/corrections

import error
import server/rules
import server/saved_state { Tx }
import server/store
import ./access { Role }
import ./days { Day, day_of }
import ./records {
  Change, Correction, Effect, Group, Observation, Product, ProductKey, Program, team_user,
}
import ./refusals
import ./schedule

pub type State {
  // The date that every answer goes by. It's saved, and replies never go by the clock itself, so
  // setting the clock back can't hide what has been shown as public.
  pub readonly today: Day = 0,
  pub key_hashes: store.Table<Text, Text, store.InMemory, KeyIndexes> = store.Table(),  // by team
  pub programs: store.Table<Text, Program> = store.Table(),
  pub observations: store.Table<Text, Observation, store.InMemory, ObservationIndexes> =
    store.Table(),
  pub products: store.Table<ProductKey, Product, store.InMemory, ProductIndexes> = store.Table(),
  pub corrections: store.Table<Int, Correction> = store.Table(),  // numbered from 0

  // By observation and correction, for the one that it was made to and each one that it moved.
  pub effects: store.Table<(Text, Int), Effect> = store.Table(),
}

pub State is store.Tables

pub data KeyIndexes { hash: store.Index<Text> }

KeyIndexes is store.Indexes<Text, Text> {
  fn add_keys(edit self, _team: Text, hash: Text) { @hash.add_unique(hash) }
}

pub data ObservationIndexes {
  program: store.Index<Text>,
  group: store.Index<Group>,
  awaited_by: store.Index<Group>,
  release_on: store.Index<Int>,
}

pub ObservationIndexes is store.Indexes<Text, Observation> {
  fn add_keys(edit self, id: Text, observation: Observation) {
    @program.add(observation.program)
    @group.add(observation.group(id))
    if observation.is_awaited() { @awaited_by.add(observation.group(id)) }
    if observation.release is some(release) { @release_on.add(Int(release.on)) }
  }
}

pub data ProductIndexes { source: store.Index<Text> }

ProductIndexes is store.Indexes<ProductKey, Product> {
  fn add_keys(edit self, _key: ProductKey, product: Product) {
    claim every id: Text {
      @source.has(id) == ((old @source).has(id) or product.sources.any(source => source == id))
    }

    for id in product.sources { @source.add(id) }
  }
}

pub const database = saved_state.Database<State>.new()

pub fn State.team_with_key(self, hash: Str) -> Text? {
  (team, _) = try @key_hashes.find(it => it.hash, hash)
  team
}

pub fn State.program(self, id: Str) -> Program {
  @programs.get(id) else fail refusals.unknown("program", id)
}

pub fn State.observation(self, id: Str) -> Observation {
  @observations.get(id) else fail refusals.unknown("observation", id)
}

pub fn State.product(self, key: ProductKey) -> Product {
  @products.get(key) else fail refusals.unknown("product at version {key.1}", key.0)
}

pub fn State.products_from(self, observation: Str) -> List<ProductKey> {
  claim every key: ProductKey {
    result.has(key)
      == (@products.row(key) is some(product) and product.sources.any(id => id == observation))
  }

  @products.all_with_key(it => it.source, observation).keys()
}

pub fn State.members(self, group: Group) -> List<(Text, Observation)> {
  claim schedule.lists_group(result, @observations, group)

  @observations.all_with_key(it => it.group, group).to_list()
}
