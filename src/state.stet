// The stored data, and the rules that every change to it follows.
import error
import server/saved_state { Tx }
import server/store
import ./access
import ./names { Line }
import ./protection { Period }
import ./record { Record }

pub data Region { name: Line, periods: List<Period> }

pub data Version { revision: Int, record: Record }

pub type State {
  pub regions: store.Table<Text, Region> = store.Table(),  // by code
  pub drafts: store.Table<Text, Version> = store.Table(),  // by record id
}

pub State is store.Tables

pub const database = saved_state.Database<State>.new()

// Fails unless the draft is still at the revision that the caller saw.
pub fn State.draft_at(self, id: Str, revision: Int) -> Version {
  claim if succeeds { result.revision == revision }

  draft = error.found(@drafts.get(id))
  if draft.revision != revision {
    fail error.conflict("that isn't the record's latest revision", code: "stale_revision")
  }

  draft
}

pub State is saved_state.Stored {
  keeps_members = true

  fn rules(before: State, after: State, edit tx: Tx) {
    State { regions, drafts } = after  // A new table won't compile until it's listed here.
    is_officer = access.is_officer(tx.role)

    officer_sets_periods = regions.all_changes(before.regions, (_, _, _) => is_officer)
    tx.guard_rule("only an officer sets protection periods", officer_sets_periods)

    is_numbered = drafts.all_changes(before.drafts, (_, old_draft, new_draft) => {
      new_draft is not some(draft) or draft.revision - 1 == (old_draft?.revision else 0)
    })

    kept_is_numbered = tx.keeps_rule("each edit of a draft makes a new revision", is_numbered)
    proved require kept_is_numbered
  }
}
