// The stored data, and the rules that every change to it follows.
import error
import time { Date }
import server/attachments
import server/saved_state { Tx }
import server/store
import ./access
import ./names { Code, Line }
import ./pictures { Picture }
import ./protection { Period }
import ./record { Record }
import ./revisions
import ./rights { Occasion, Pixels, Use }
import ./shared_terms { Agreements }

// One that was stored before regions had revisions is at the first.
pub data Region { name: Line, periods: List<Period>, revision: Int = 1 }

// One size of a photograph.
pub data Image { photograph: Code, picture: Picture, file: attachments.File }

pub fn Image.is_at(self, photograph: Str, pixels: Pixels) -> Bool {
  @photograph == photograph and @picture.longer_side() == pixels
}

// The images are part of a revision, so a new one needs an officer's approval too.
pub data Version { revision: Int, record: Record, images: List<Image> = [] }

pub fn Version.image(self, photograph: Str, pixels: Pixels) -> Image? {
  @images.first_where(image => image.is_at(photograph, pixels))
}

// A copy of the version that was approved, so later edits of the draft don't reach visitors.
pub data Release { version: Version, approved_by: Text, approved_at: Moment }

pub data DraftIndexes { agreement: store.Index<Text> }
pub data ReleaseIndexes { agreement: store.Index<Text> }

pub DraftIndexes is store.Indexes<Text, Version> {
  fn add_keys(edit self, _id: Text, draft: Version) { add_codes(edit @agreement, draft.record) }
}

pub ReleaseIndexes is store.Indexes<Text, Release> {
  fn add_keys(edit self, _id: Text, release: Release) {
    add_codes(edit @agreement, release.version.record)
  }
}

fn add_codes(edit index: store.Index<Text>, record: Record) {
  claim every code: Code {
    index.has(code) == ((old index).has(code) or record.names(code))
  }

  codes = record.codes().keys()
  for at, code in codes {
    invariant every other: Code {
      index.has(other) == ((old index).has(other) or codes[..at].has(other))
    }

    index.add(code)
  }
}

// Regions are kept by code, and drafts and releases by record id.
pub type State {
  pub regions: store.Table<Text, Region> = store.Table(),
  pub drafts: store.Table<Text, Version, store.InMemory, DraftIndexes> = store.Table(),
  pub releases: store.Table<Text, Release, store.InMemory, ReleaseIndexes> = store.Table(),
  pub agreements: Agreements = Agreements {},
}

pub State is store.Tables

pub const database = saved_state.Database<State>.new()

// Fails unless the region has been set up.
pub fn State.occasion(self, region: Str, use: Use, day: Date) -> Occasion {
  claim if @regions.row(region) is some(stored) {
    succeeds and identical(result, @occasion_under(stored.periods, region, use, day))
  } else {
    fails
  }

  periods = @regions.get(region)?.periods
    else fail error.bad_request("no such region", code: "unknown_region")
  Occasion { region, periods: Frozen.of(periods), agreements: @agreements, use, day }
}

pub spec fn State.occasion_under(
  self,
  periods: List<Period>,
  region: Str,
  use: Use,
  day: Date,
) -> Occasion {
  Occasion { region, periods: Frozen.of(periods), agreements: @agreements, use, day }
}

pub fn unknown_agreement() -> error.Error {
  error.bad_request("no such agreement", code: "unknown_agreement")
}

// Fails unless the draft is still at the revision that the caller saw.
pub fn State.draft_at(self, id: Str, revision: Int) -> Version {
  claim if succeeds { result.revision == revision }

  draft = error.found(@drafts.get(id))
  revisions.check_is_latest(:record, revision, draft.revision)
  draft
}

pub fn State.released_revision(self, id: Str) -> Int? {
  @releases.read(id, release => release.version.revision)
}

pub fn State.has_agreements_of(self, record: Record) -> Bool {
  claim result == every code: Code {
    if record.names(code) { @agreements.terms.row(code) is not none }
  }

  record.codes().all(code => @agreements.has(code))
}

// True if the record's draft or its release names the agreement.
spec fn State.names(self, id: Str, code: Code) -> Bool {
  (@drafts.row(id) is some(draft) and draft.record.names(code))
    or (@releases.row(id) is some(release) and release.version.record.names(code))
}

// **No draft or release names an agreement that doesn't exist.**
spec fn State.is_valid(self) -> Bool {
  every id: Text, code: Code {
    if @names(id, code) { @agreements.terms.row(code) is not none }
  }
}

pub proof fn new_state_is_valid() { claim State {}.is_valid() }

// True if a draft or a release names the agreement.
pub fn State.is_in_use(self, code: Str) -> Bool {
  claim every id: Text, named: Code {
    if named == code and @names(id, named) { result }
  }

  @drafts.count_by(it => it.agreement, code) > 0 or @releases.count_by(it => it.agreement, code) > 0
}

pub State is saved_state.Stored {
  keeps_members = true
  keeps_files = true

  fn rules(before: State, after: State, edit tx: Tx) {
    // A new table won't compile until it's listed here.
    State { regions: _, drafts: _, releases: _, agreements: _ } = after
    write = Write { before, after, user_id: tx.user_id, is_officer: access.is_officer(tx.role) }

    // Regions
    tx.guard_rule("only an officer sets protection periods", write.officer_sets_periods())
    kept_regions_count_up =
      tx.keeps_rule("each save of a region makes a new revision", write.regions_count_up())
    proved require kept_regions_count_up

    // Agreements
    tx.guard_rule("only an officer saves or deletes an agreement", write.officer_sets_terms())
    tx.guard_rule("only an officer lifts a suspension", write.officer_lifts())
    tx.guard_rule("an agreement stays while it's named", write.named_agreements_stay())

    // Drafts
    tx.guard_rule("a draft names only agreements that exist", write.named_agreements_exist())
    kept_drafts_count_up =
      tx.keeps_rule("each edit of a draft makes a new revision", write.drafts_count_up())
    proved require kept_drafts_count_up
    kept_images_keep_layers =
      tx.keeps_rule("an image keeps its layers when the names change", write.images_keep_layers())
    proved require kept_images_keep_layers

    // Releases
    tx.guard_rule("only an officer approves a release", write.officer_approves())
    kept_release_is_draft =
      tx.keeps_rule("a release is the draft as it stood", write.release_is_the_draft())
    proved require kept_release_is_draft
    kept_released_stay =
      tx.keeps_rule("a released record stays in the catalog", write.released_records_stay())
    proved require kept_released_stay

    if not tx.skips_proof {
      proved require if before.is_valid() { after.is_valid() }
    }
  }
}

// One write to the tables, and who made it. Each of its methods is true if it keeps one rule.
data Write { before: read State, after: read State, user_id: Text, is_officer: Bool }

// ## Regions

fn Write.officer_sets_periods(self) -> Bool {
  @after.regions.all_changes(@before.regions, (_, _, _) => @is_officer)
}

fn Write.regions_count_up(self) -> Bool {
  @after.regions.all_changes(@before.regions, (_, old_region, new_region) => {
    revisions.counts_up(old_region?.revision, new_region?.revision)
  })
}

// ## Agreements

fn Write.officer_sets_terms(self) -> Bool {
  @after.agreements.terms.all_changes(@before.agreements.terms, (_, _, _) => @is_officer)
}

fn Write.officer_lifts(self) -> Bool {
  @after.agreements.suspended.all_old_rows(@before.agreements.suspended, _ => @is_officer)
}

fn Write.named_agreements_stay(self) -> Bool {
  @after.agreements.terms.all_changes(@before.agreements.terms, (code, _, new_terms) => {
    new_terms is not none or not @after.is_in_use(code)
  })
}

// ## Drafts

// A release was a draft, so this covers it as well.
fn Write.named_agreements_exist(self) -> Bool {
  @after.drafts.all_changes(@before.drafts, (_, _, new_draft) => {
    new_draft is not some(draft) or @after.has_agreements_of(draft.record)
  })
}

fn Write.drafts_count_up(self) -> Bool {
  @after.drafts.all_changes(@before.drafts, (_, old_draft, new_draft) => {
    revisions.counts_up(old_draft?.revision, new_draft?.revision)
  })
}

// An edit that leaves the names alone is a correction, and may change any layers.
fn Write.images_keep_layers(self) -> Bool {
  @after.drafts.all_changes(@before.drafts, (_, old_draft, new_draft) => {
    (some(was), some(draft)) = (old_draft, new_draft) else return true
    draft.record.photograph_names() == was.record.photograph_names() or draft.images.all(image => {
      was.images.has(image)
        and draft.record.photograph(image.photograph) == was.record.photograph(image.photograph)
    })
  })
}

// ## Releases

fn Write.officer_approves(self) -> Bool {
  @after.releases.all_changes(@before.releases, (_, _, new_release) => {
    new_release is not some(release) or (@is_officer and release.approved_by == @user_id)
  })
}

fn Write.release_is_the_draft(self) -> Bool {
  @after.releases.all_changes(@before.releases, (id, _, new_release) => {
    new_release is not some(release) or @before.drafts.get(id) == some(release.version)
  })
}

fn Write.released_records_stay(self) -> Bool {
  @after.drafts.all_changes(@before.drafts, (id, _, _) => {
    @after.drafts.has(id) or not @after.releases.has(id)
  })
}
