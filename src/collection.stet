// The routes for visitors. They read only releases, and decide afresh on each request.
part secrecy

import error
import json { Json }
import time { Date }
import server/http { Anyone, Request, Response }
import server/verbs { Verbs }
import ./images
import ./names { Code }
import ./paging { Paging }
import ./publication {
  ShownCaption, ShownPhotograph, are_the_captions, are_the_credits, is_size_of, may_quote, may_show,
}
import ./record { Photograph, Record }
import ./rights { Allowance, Occasion, Pixels, Use, fits }
import ./search { Query, Search, Searching, is_in_authors, is_in_caption, is_in_text }
import ./state { database, Image, Region, State, Version }

pub fn add_routes(edit router: http.Router<Text>) {
  router.read("GET /collection", list)
  router.read("GET /collection/:id", show)
  router.stream("GET /collection/:id/photographs/:name/images/:pixels", download)
}

data Purpose is http.Query { region: Code, use: Use }

data ImageReply { width: Int, height: Int, url: Text }
data PhotographReply { name: Text, size: Allowance, images: List<ImageReply> }

data RecordReply is Json {
  id: Text,
  title: Text,
  photographs: List<PhotographReply>,
  captions: List<ShownCaption>,
  credits: List<Text>,
}

data ListReply is Json { records: List<RecordReply>, next: Text? }

// ## The rule, as the claims state it

spec fn is_wholly_withheld(record: Record, occasion: Occasion) -> Bool {
  (every photograph in record.photographs { not may_show(record, photograph, occasion, 1) })
    and every caption in record.captions { not may_quote(caption, occasion) }
}

// True if every layer of the image's photograph permits both its width and its height.
spec fn may_send(image: Image, record: Record, occasion: Occasion) -> Bool {
  any photograph in record.photographs {
    photograph.name == image.photograph
      and may_show(record, photograph, occasion, image.picture.width)
      and may_show(record, photograph, occasion, image.picture.height)
  }
}

spec fn is_asked_for(image: Image, name: Str, pixels: Int) -> Bool {
  image.photograph == name and max(image.picture.width, image.picture.height) == pixels
}

spec fn links_to(link: ImageReply, image: Image, id: Str, occasion: Occasion) -> Bool {
  link.width == image.picture.width
    and link.height == image.picture.height
    and link.url
      == "/collection/{id}/photographs/{image.photograph}/images/{max(link.width, link.height)}"
        + "?region={occasion.region}&use={occasion.use.name}"
}

// True if `listed` gives the photograph's permitted size, and links to just its images that are
// permitted.
spec fn describes(
  listed: PhotographReply,
  photograph: Photograph,
  id: Str,
  version: Version,
  occasion: Occasion,
) -> Bool {
  listed.name == photograph.name
    and is_size_of(listed.size, version.record, photograph, occasion)
    and has_the_links(listed, id, version, occasion)
}

spec fn is_offered(image: Image, listed: PhotographReply) -> Bool {
  image.photograph == listed.name
    and fits(image.picture.width, listed.size)
    and fits(image.picture.height, listed.size)
}

spec fn has_the_links(
  listed: PhotographReply,
  id: Str,
  version: Version,
  occasion: Occasion,
) -> Bool {
  (every link in listed.images {
    any image in version.images {
      is_offered(image, listed) and links_to(link, image, id, occasion)
    }
  })
    and every image in version.images {
      if is_offered(image, listed) {
        any link in listed.images { links_to(link, image, id, occasion) }
      }
    }
}

// True if the term is in the title, or in a part that may be shown.
spec fn is_on_view(term: Str, record: Record, occasion: Occasion) -> Bool {
  is_in_text(term, record.title)
    or (any photograph in record.photographs {
      may_show(record, photograph, occasion, 1)
        and (is_in_authors(term, photograph.layers) or is_in_authors(term, record.object))
    })
    or any caption in record.captions {
      may_quote(caption, occasion) and is_in_caption(term, caption)
    }
}

// ## Working it out

fn reply(id: Str, version: Version, occasion: Occasion) -> RecordReply? {
  // **Not even a title** unless some part may be shown.
  claim (result is none) == is_wholly_withheld(version.record, occasion)
  claim if result is some(sent) { sent.id == id and sent.title == version.record.title }

  // **Only the photographs that are permitted.**
  claim if result is some(sent) {
    every listed in sent.photographs {
      any photograph in version.record.photographs {
        may_show(version.record, photograph, occasion, 1)
          and describes(listed, photograph, id, version, occasion)
      }
    }
  }

  // **All of those.**
  claim every photograph in version.record.photographs {
    if may_show(version.record, photograph, occasion, 1) {
      result is some(sent)
        and any listed in sent.photographs { describes(listed, photograph, id, version, occasion) }
    }
  }

  claim if result is some(sent) { are_the_captions(sent.captions, version.record, occasion) }
  claim if result is some(sent) { are_the_credits(sent.credits, version.record, occasion) }

  // **No part twice.**
  claim if result is some(sent) {
    sent.photographs.all_distinct(part => part.name)
      and sent.captions.all_distinct(part => part.name)
  }

  shown = publication.publish(version.record, occasion)
  if shown.is_empty() { return none }
  RecordReply {
    id,
    title: version.record.title,
    photographs: shown.photographs.map(
      photograph => photograph_reply(id, version, photograph, occasion)
    ),
    captions: shown.captions,
    credits: shown.credits,
  }
}

// A visitor who could search a withheld part could spell it out by guessing.
fn is_found(record: Record, occasion: Occasion, search: Search) -> Bool {
  // **Found by all that's on view,** and by nothing else.
  claim result == every term in search.terms { is_on_view(term, record, occasion) }

  search.terms.is_empty() or search.finds(publication.on_view(record, occasion))
}

fn photograph_reply(
  id: Str,
  version: Version,
  shown: ShownPhotograph,
  occasion: Occasion,
) -> PhotographReply {
  claim result.name == shown.name and result.size == shown.size
  claim has_the_links(result, id, version, occasion)
  claim result.images.size == version.images.count(image => is_offered(image, result))

  path = "/collection/{id}/photographs/{shown.name}/images"
  query = "region={occasion.region}&use={occasion.use.name}"
  links = version.images.filter(image => is_within(image, shown)).map(image => ImageReply {
    width: image.picture.width,
    height: image.picture.height,
    url: "{path}/{image.picture.longer_side()}?{query}",
  })

  PhotographReply { name: shown.name, size: shown.size, images: links }
}

fn is_within(image: Image, shown: ShownPhotograph) -> Bool {
  image.photograph == shown.name and shown.size.admits(image.picture.longer_side())
}

fn permitted_image(version: Version, name: Str, pixels: Pixels, occasion: Occasion) -> Image? {
  // **No file too large,** and none but the one of this version that was asked for.
  claim if result is some(image) {
    version.images.has(image)
      and is_asked_for(image, name, pixels)
      and may_send(image, version.record, occasion)
  }

  // **No permitted file is refused.**
  claim every image in version.images {
    if is_asked_for(image, name, pixels) and may_send(image, version.record, occasion) {
      result is not none
    }
  }

  image = try version.image(name, pixels)
  if publication.shows(version.record, name, pixels, occasion) { image } else { none }
}

// **No dead link.** A record never lists an image that its download would refuse.
pub proof fn listed_images_can_be_downloaded(id: Str, version: Version, occasion: Occasion) {
  claim if reply(id, version, occasion) is some(sent) {
    every listed in sent.photographs, link in listed.images, pixels: Pixels {
      if pixels == max(link.width, link.height) {
        permitted_image(version, listed.name, pixels, occasion) is not none
      }
    }
  }
}

// ## Looking it up in the store

spec fn Purpose.under(self, region: Region, state: State, day: Date) -> Occasion {
  state.occasion_under(region.periods, @region, @use, day)
}

fn find_page(state: State, paging: Paging, q: Query, purpose: Purpose, day: Date) -> ListReply {
  // **Only records that have been released,** and only in a region that's been set up.
  // - That the pages have each that's found, as `find_record` gives it, is only tested.
  claim succeeds == (state.regions.row(purpose.region) is not none)
  claim if succeeds {
    every sent in result.records { state.releases.row(sent.id) is not none }
  }

  occasion = state.occasion(purpose.region, purpose.use, day)
  search = Search(q)
  page = state.releases.all().page(paging.from, paging.limit, (id, release) => {
    if not is_found(release.version.record, occasion, search) { return none }
    reply(id, release.version, occasion)
  })

  ListReply { records: page.items, next: page.next }
}

// A record that's withheld gets the same 404 as one that doesn't exist.
fn find_record(state: State, id: Str, purpose: Purpose, day: Date) -> RecordReply {
  // **Just what was approved,** under the current periods and agreements.
  claim if state.regions.row(purpose.region) is some(region)
      and state.releases.row(id) is some(release)
      and reply(id, release.version, purpose.under(region, state, day)) is some(sent) {
    succeeds and result == sent
  } else {
    fails
  }

  occasion = state.occasion(purpose.region, purpose.use, day)
  release = error.found(state.releases.get(id))
  error.found(reply(id, release.version, occasion))
}

fn find_image(
  state: State,
  id: Str,
  name: Str,
  pixels: Pixels,
  purpose: Purpose,
  day: Date,
) -> Image {
  // **Just what was approved,** under the current periods and agreements.
  claim if state.regions.row(purpose.region) is some(region)
      and state.releases.row(id) is some(release)
      and permitted_image(release.version, name, pixels, purpose.under(region, state, day))
        is some(image) {
    succeeds and result == image
  } else {
    fails
  }

  occasion = state.occasion(purpose.region, purpose.use, day)
  release = error.found(state.releases.get(id))
  error.found(permitted_image(release.version, name, pixels, occasion))
}

// ## The handlers
// They only pass their inputs on, since the proofs don't cover what they do.

fn list(_: Anyone, request: Request, purpose: Purpose, searching: Searching) -> Response {
  day = time.date(Clock.now())
  (paging, q) = searching.split()
  page = database.read(request, state => find_page(state, paging, q, purpose, day))
  uncached(http.json_of(200, page))
}

fn show(_: Anyone, request: Request, id: Str, purpose: Purpose) -> Response {
  day = time.date(Clock.now())
  record = database.read(request, state => find_record(state, id, purpose, day))
  uncached(http.json_of(200, record))
}

fn download(
  _: Anyone,
  edit out: http.Stream,
  request: Request,
  id: Str,
  name: Code,
  pixels: Pixels,
  purpose: Purpose,
) {
  day = time.date(Clock.now())
  image = database.read(request, state => find_image(state, id, name, pixels, purpose, day))

  // The visitor sets the pace, so a download could otherwise outlast its permission by hours.
  out.abort_unless(
    1s,
    () => is_still_permitted(image, id, purpose),
    stream => images.send(request, image, edit stream),
  ) catch error.Error { status: 401, .. } {
    // That's how `abort_unless` says that the file is no longer permitted. Signing in wouldn't
    // help, and a withheld image has to get the same refusal as one that doesn't exist.
    fail error.not_found()
  }
}

fn is_still_permitted(image: Image, id: Str, purpose: Purpose) -> Bool {
  (pixels, day) = (image.picture.longer_side(), time.date(Clock.now()))
  current = find_image(
    database.state(),
    id,
    image.photograph,
    pixels,
    purpose,
    day,
  ) catch error.Error { status: 400 | 404, .. } {
    return false
  }

  current == image
}

// A cached copy would outlive an expired permission.
fn uncached(take response: Response) -> Response { response.header("cache-control", "no-store") }
