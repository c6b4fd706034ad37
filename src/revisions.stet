// Drafts, regions and agreements each have a revision, which starts at 1 and grows by one with each
// save. A caller names the one that they saw, so that they can't undo or approve what they haven't.
import error

pub table Subject | stale_message: error.Sentence {
  record          | "that isn't the record's latest revision"
  region          | "that isn't the region's latest revision"
  agreement       | "that isn't the agreement's latest revision"
}

// `latest` is none for something that doesn't exist yet, and a caller names that as 0.
pub fn check_is_latest(subject: Subject, named: Int, latest: Int?) {
  claim succeeds == (named == (latest else 0))

  if named != (latest else 0) {
    fail error.conflict(subject.stale_message, code: "stale_revision")
  }
}

// True if a change deletes a row, or gives it the next revision. Each is none if there's no row.
pub fn counts_up(before: Int?, after: Int?) -> Bool {
  after is not some(revision) or revision - 1 == (before else 0)
}
