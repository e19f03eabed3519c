// What's saved. The telescope is one value and not a set of tables, because it's small, and its
// rules are about all of its groups and nodes together.
import server/saved_state
import server/store
import ./telescope { Telescope }

pub type State { pub telescope: Telescope = Telescope() }

pub State is store.Tables

pub State is saved_state.Stored {
  // Telescope keeps its own rules, since no other module can write its fields.
  fn rules(_before: State, _after: State, edit _tx: saved_state.Tx) {}
}

pub const database = saved_state.Database<State>.new()
