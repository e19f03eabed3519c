// What's saved. The telescope is one value and not a set of tables, because it's small, and its
// rules are about all of its groups and nodes together.
import server/saved_state
import server/store
import ./groups { disturbs_one_at_most, respects_scans, starts_scans_when_ready }
import ./telescope { Telescope }

pub type State { pub telescope: Telescope = Telescope() }

pub State is store.Tables

pub State is saved_state.Stored {
  // These are proved of every change that's saved, including any that's added later, so they never
  // run. The rules about dishes and nodes' limits are Telescope's own claims.
  fn rules(before: State, after: State, edit _tx: saved_state.Tx) {
    proved require disturbs_one_at_most(before.telescope, after.telescope)
    proved require respects_scans(before.telescope, after.telescope)
    proved require starts_scans_when_ready(before.telescope, after.telescope)
    proved require if before.telescope.answers_failures() { after.telescope.answers_failures() }
    proved require after.telescope.is_settled()
    proved require after.telescope.proposes_the_best()
  }
}

pub const database = saved_state.Database<State>.new()
