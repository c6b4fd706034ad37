// Proves that what a visitor is sent, or refused, doesn't depend on what they may not see. Nothing
// calls this code.
part of collection

// Each of the visitors' routes that reads records, with its inputs. Add a case for each new one.
pub type Get =
  | page(paging: Paging, q: Query)
  | record(id: Text)
  | image(id: Text, name: Code, pixels: Pixels)

pub data Visit { get: Get, region: Code, use: Use, day: Date }

type Outcome = page(ListReply) | record(RecordReply) | image(Image) | refused(error.Error)

fn outcome(state: State, visit: Visit) -> Outcome {
  answer(state, visit) catch refusal { Outcome.refused(refusal) }
}

fn answer(state: State, visit: Visit) -> Outcome {
  purpose = Purpose { region: visit.region, use: visit.use }
  match visit.get {
    :page(paging, q) => :page(find_page(state, paging, q, purpose, visit.day))
    :record(id) => :record(find_record(state, id, purpose, visit.day))
    :image(id, name, pixels) => :image(find_image(state, id, name, pixels, purpose, visit.day))
  }
}

// **Drafts are secret.** Adding, editing or deleting one changes nothing for a visitor, whether or
// not its record has been released.
pub fn a_draft_changes_no_reply(
  edit state: State,
  visit: Visit,
  id: Str,
  draft: Version?,
) -> ProofOnly<Bool> fails nothing {
  claim result

  before = outcome(state, visit)
  if draft is some(version) { state.drafts.put(id, version) } else { state.drafts.remove(id) }
  after = outcome(state, visit)
  proof_only(identical(before, after))
}

// **A withheld record is like one that was never released,** down to the refusal.
// - For the pages of the list, that's only tested.
pub fn a_withheld_record_changes_no_reply(
  edit state: State,
  visit: Visit,
  id: Str,
) -> ProofOnly<Bool> fails nothing {
  claim result

  if visit.get is :page(_, _) { return proof_only(true) }
  release = state.releases.get(id) else return proof_only(true)
  periods = state.regions.get(visit.region)?.periods else []
  before = outcome(state, visit)
  state.releases.remove(id)
  after = outcome(state, visit)
  spec occasion = state.occasion_under(periods, visit.region, visit.use, visit.day)
  proof_only(not is_wholly_withheld(release.version.record, occasion) or identical(before, after))
}

// True if the versions differ only in photographs, captions and images that are withheld.
spec fn look_the_same(one: Version, other: Version, occasion: Occasion) -> Bool {
  one.record.title == other.record.title
    and publication.permit_the_same(one.record, other.record, occasion)
    and permitted_images(one, occasion) == permitted_images(other, occasion)
}

spec fn permitted_images(version: Version, occasion: Occasion) -> [Image] {
  version.images.filter(image => may_send(image, version.record, occasion))
}

// **Withheld parts are secret,** from a visitor who reads the record.
pub proof fn withheld_parts_change_no_reply(
  id: Str,
  one: Version,
  other: Version,
  occasion: Occasion,
) {
  require look_the_same(one, other, occasion)
  claim reply(id, one, occasion) == reply(id, other, occasion)

  publication.withheld_parts_change_nothing(one.record, other.record, occasion)
  prove every shown in publication.publish(one.record, occasion).photographs {
    photograph_reply(id, one, shown, occasion) == photograph_reply(id, other, shown, occasion)
  } by {
    skips_the_withheld(
      one.images,
      image => may_send(image, one.record, occasion),
      image => is_within(image, shown),
    )
    skips_the_withheld(
      other.images,
      image => may_send(image, other.record, occasion),
      image => is_within(image, shown),
    )
  }
}

// **Withheld parts are secret,** from a visitor who guesses at their words.
pub proof fn withheld_parts_change_no_search(
  one: Version,
  other: Version,
  occasion: Occasion,
  search: Search,
) {
  require look_the_same(one, other, occasion)
  claim if is_found(one.record, occasion, search) returns first
      and is_found(other.record, occasion, search) returns second {
    first == second
  }
}

// **Withheld parts are secret,** from a visitor who guesses at links.
pub proof fn withheld_parts_change_no_download(
  name: Str,
  pixels: Pixels,
  one: Version,
  other: Version,
  occasion: Occasion,
) {
  require look_the_same(one, other, occasion)
  claim permitted_image(one, name, pixels, occasion)
    == permitted_image(other, name, pixels, occasion)

  // The first download is picked from its version's permitted images.
  picks_among_the_permitted(one, name, pixels, occasion)

  // So is the second, and those are the same images.
  picks_among_the_permitted(other, name, pixels, occasion)
}

proof fn picks_among_the_permitted(
  version: Version,
  name: Str,
  pixels: Pixels,
  occasion: Occasion,
) {
  claim permitted_image(version, name, pixels, occasion)
    == permitted_images(version, occasion).first_where(image => image.is_at(name, pixels))

  if permitted_image(version, name, pixels, occasion) is not none {
    skips_the_withheld(
      version.images,
      image => may_send(image, version.record, occasion),
      image => image.is_at(name, pixels),
    )
  }
}

proof fn skips_the_withheld(
  files: [Image],
  is_permitted: fn(Image) -> Bool,
  is_wanted: fn(Image) -> Bool,
) {
  require every image in files {
    if is_wanted(image) { is_permitted(image) }
  }

  claim files.filter(is_permitted).filter(is_wanted) == files.filter(is_wanted)
  claim files.filter(is_permitted).first_where(is_wanted) == files.first_where(is_wanted)
}
