// The stored data, and the rules that every change to it follows.
import server/saved_state { Tx }
import server/store
import ./category { Category }
import ./sample { Sample }

pub type State {
  pub samples: store.Table<Text, Sample> = store.Table(),  // by the category's name
}

pub State is store.Tables

pub const database = saved_state.Database<State>.new()

pub fn State.sample(self, category: Category) -> Sample {
  @samples.get(category.name) else Sample.empty()  // It has no row until its first weighing.
}

pub State is saved_state.Stored {
  fn rules(_before: State, after: State, edit _tx: Tx) {
    // A new table won't compile until it's listed here.
    State { samples: _ } = after
  }
}
