// These tests break each rule in `State.rules` on purpose. The routes never do, so nothing else
// would notice if a rule were weakened or removed.
import ./access { Role }
import ./samples { vase }
import ./scenes { poster_under }
import ./shared_terms { Agreement }

fn is_allowed(before: State, role: Role, make_edit: fn(edit State)) -> Bool {
  var after = copy before, tx = saved_state.fake_tx("someone", Moment.epoch(), role.rank)
  make_edit(edit after)
  saved_state.run_rules(before, after, edit tx)
  tx.broken_rule is none
}

test "only an officer sets protection periods" {
  region = Region { name: "Europe", periods: [] }
  expect is_allowed(State {}, :officer, state => state.regions.put("eu", region))
  expect not is_allowed(State {}, :cataloger, state => state.regions.put("eu", region))
}

test "a cataloger can't change or remove a region either" {
  var before = State {}
  before.regions.put("eu", Region { name: "Europe", periods: [] })
  periods: List<Period> = [Period { kind: :artwork, years: 0, after: :death }]
  shorter = Region { name: "Europe", periods, revision: 2 }
  role = each(Role.all)
  expect is_allowed(before, role, state => state.regions.put("eu", shorter))
    == (role is not :cataloger)
  expect is_allowed(before, role, state => state.regions.remove("eu")) == (role is not :cataloger)
}

test "each save of a region makes a new revision" {
  var before = State {}
  before.regions.put("eu", Region { name: "Europe", periods: [], revision: 2 })
  revision = each(0..=4)
  saved = Region { name: "Renamed", periods: [], revision }
  expect is_allowed(before, :officer, state => state.regions.put("eu", saved)) == (revision == 3)
  expect is_allowed(before, :officer, state => state.regions.put("jp", saved)) == (revision == 1)
}

fn version(revision: Int, title: Line) -> Version {
  Version { revision, record: Record { title, object: [] } }
}

fn with_draft() -> State {
  var state = State {}
  state.drafts.put("a", version(1, "Fossil"))
  state
}

test "each edit of a draft makes a new revision" {
  expect is_allowed(with_draft(), :cataloger, state => state.drafts.put("a", version(2, "Shell")))
  expect not is_allowed(with_draft(), :officer, state => state.drafts.put("a", version(1, "Shell")))
}

fn image_of(photograph: Code, contents: Str) -> Image {
  picture = Picture { format: :png, width: 800, height: 600 }
  Image { photograph, picture, file: attachments.fake_file(contents) }
}

test "an image keeps its layers when the names change" {
  images: List<Image> = [image_of("base", "withheld")]
  var before = State {}
  before.drafts.put("a", Version { revision: 1, record: vase(), images })
  for changes_names in [true, false] {
    var record = vase()
    if changes_names { record.photographs.swap(1, 2) }
    kept = Version { revision: 2, record, images }
    moved = Version { ..kept, images: [image_of("front", "withheld")] }
    record.photographs[0].layers = vase().photographs[1].layers
    relayered = Version { ..kept, record }

    expect is_allowed(before, :cataloger, state => state.drafts.put("a", kept))
    for edited in [moved, relayered] {
      expect is_allowed(before, :officer, state => state.drafts.put("a", edited)) != changes_names
    }
  }
}

fn release(edit state: State, take approved: Version, by: Str = "someone") {
  state.releases.put("a", Release {
    version: approved,
    approved_by: by,
    approved_at: Moment.epoch(),
  })
}

test "only an officer approves a release, in their own name" {
  fossil = version(1, "Fossil")
  expect is_allowed(with_draft(), :officer, state => release(edit state, fossil))
  expect not is_allowed(with_draft(), :cataloger, state => release(edit state, fossil))
  expect not is_allowed(with_draft(), :officer, state => release(edit state, fossil, "another"))
}

test "a release is the draft as it stood" {
  expect not is_allowed(with_draft(), :officer, state => release(edit state, version(1, "Shell")))
}

test "replacing a release takes an officer and the draft, as the first one did" {
  var edited = with_draft()
  release(edit edited, version(1, "Fossil"))
  edited.drafts.put("a", version(2, "Shell"))
  expect is_allowed(edited, :officer, state => release(edit state, version(2, "Shell")))
  expect not is_allowed(edited, :cataloger, state => release(edit state, version(2, "Shell")))
  expect not is_allowed(edited, :officer, state => release(edit state, version(2, "Stone")))
}

test "a released record stays in the catalog" {
  var released = with_draft()
  release(edit released, version(1, "Fossil"))
  expect is_allowed(with_draft(), :cataloger, state => state.drafts.remove("a"))
  expect not is_allowed(released, :officer, state => state.drafts.remove("a"))
}

fn save_lind(edit state: State, revision: Int) {
  state.agreements.terms.put("lind", Frozen.of(Agreement { name: "Lind", clauses: [], revision }))
}

fn with_lind() -> State {
  var state = State {}
  save_lind(edit state, 1)
  state
}

test "only an officer saves or deletes an agreement" {
  role = each(Role.all)
  is_officer = role is not :cataloger
  expect is_allowed(State {}, role, state => save_lind(edit state, 1)) == is_officer
  expect is_allowed(with_lind(), role, state => save_lind(edit state, 2)) == is_officer
  expect is_allowed(with_lind(), role, state => state.agreements.terms.remove("lind")) == is_officer
}

test "anyone suspends an agreement, but only an officer lifts that" {
  var suspended = with_lind()
  suspended.agreements.suspended.put("lind", ())
  role = each(Role.all)
  for before in [with_lind(), copy suspended] {
    expect is_allowed(before, role, state => state.agreements.suspended.put("lind", ()))
  }

  expect is_allowed(suspended, role, state => state.agreements.suspended.remove("lind"))
    == (role is not :cataloger)
}

test "a draft names only agreements that exist" {
  named = Version { revision: 1, record: poster_under("lind") }
  expect is_allowed(with_lind(), :cataloger, state => state.drafts.put("a", named))
  expect not is_allowed(State {}, :officer, state => state.drafts.put("a", named))
}

test "an agreement stays while a draft or a release names it" {
  named = Version { revision: 1, record: poster_under("lind") }
  var before = with_lind()
  if each(true, false) { before.drafts.put("a", named) } else { release(edit before, named) }
  expect not is_allowed(before, :officer, state => state.agreements.terms.remove("lind"))
}
