// How long the law of a region protects a work.
import json { Json }

pub type WorkKind = artwork | design | photograph | text
pub type Event = death | creation | publication
pub type Years = Int where 0 <= it <= 1_000

// Protects one kind of work for some years after an event, and then to the end of that year. A
// period is either for works with named authors or for anonymous ones.
pub data Period { kind: WorkKind, years: Years, after: Event, anonymous: Bool = false }
  where not (anonymous and after is :death), "an anonymous work has no author's death to count from"

pub Period is Json
