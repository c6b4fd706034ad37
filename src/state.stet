// The stored data, and the rules that every change to it follows.
import server/saved_state { Tx }
import server/store
import ./access
import ./names { Line }
import ./protection { Period }

pub data Region { name: Line, periods: List<Period> }

pub type State {
  pub regions: store.Table<Text, Region> = store.Table(),  // by code
}

pub State is store.Tables

pub const database = saved_state.Database<State>.new()

pub State is saved_state.Stored {
  keeps_members = true

  fn rules(before: State, after: State, edit tx: Tx) {
    State { regions } = after  // A new table won't compile until it's listed here.
    is_officer = access.is_officer(tx.role)

    officer_sets_periods = regions.all_changes(before.regions, (_, _, _) => is_officer)
    tx.guard_rule("only an officer sets protection periods", officer_sets_periods)
  }
}
