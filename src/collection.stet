// The routes for visitors. They read only releases, and decide afresh on each request.
import error
import json { Json }
import time { Date }
import server/http { Anyone, Request, Response }
import server/verbs { Verbs }
import ./images
import ./names { Code, PageSize }
import ./publication { ShownCaption, ShownPhotograph, may_show }
import ./record { Record }
import ./rights { Allowance, Occasion, Pixels, Use }
import ./state { database, Image, Version }

pub fn add_routes(edit router: http.Router<Text>) {
  router.read("GET /collection", list)
  router.read("GET /collection/:id", show)
  router.stream("GET /collection/:id/photographs/:name/images/:pixels", download)
}

data Purpose is http.Query { region: Code, use: Use }
data Wanted is http.Query { from: Text = "", limit: PageSize = 50 }

data ImageReply { width: Int, height: Int, url: Text }
data PhotographReply { name: Text, size: Allowance, images: List<ImageReply> }

data RecordReply is Json {
  id: Text,
  title: Text,
  photographs: List<PhotographReply>,
  captions: List<ShownCaption>,
  credits: List<Text>,
}

data ListReply is Json { records: List<RecordReply>, next: Text? }

// Returns none if no part may be shown.
fn reply(id: Str, version: Version, occasion: Occasion) -> RecordReply? {
  shown = publication.publish(version.record, occasion)
  if shown.is_empty() { return none }
  RecordReply {
    id,
    title: version.record.title,
    photographs: shown.photographs.map(
      photograph => photograph_reply(id, version, photograph, occasion)
    ),
    captions: shown.captions,
    credits: shown.credits,
  }
}

fn photograph_reply(
  id: Str,
  version: Version,
  shown: ShownPhotograph,
  occasion: Occasion,
) -> PhotographReply {
  path = "/collection/{id}/photographs/{shown.name}/images"
  query = "region={occasion.region}&use={occasion.use.name}"
  links = version.images.filter(image => is_within(image, shown)).map(image => ImageReply {
    width: image.picture.width,
    height: image.picture.height,
    url: "{path}/{image.picture.longer_side()}?{query}",
  })

  PhotographReply { name: shown.name, size: shown.size, images: links }
}

fn is_within(image: Image, shown: ShownPhotograph) -> Bool {
  image.photograph == shown.name and shown.size.admits(image.picture.longer_side())
}

fn list(_: Anyone, request: Request, purpose: Purpose, wanted: Wanted) -> Response {
  day = time.date(Clock.now())
  page = database.read(request, state => {
    periods = state.periods_in(purpose.region)
    occasion = Occasion { region: purpose.region, periods, use: purpose.use, day }
    state.releases.all()
      .page(wanted.from, wanted.limit, (id, release) => reply(id, release.version, occasion))
  })

  uncached(http.json_of(200, ListReply { records: page.items, next: page.next }))
}

// A record that's withheld gets the same 404 as one that doesn't exist.
fn show(_: Anyone, request: Request, id: Str, purpose: Purpose) -> Response {
  day = time.date(Clock.now())
  record = database.read(request, state => {
    periods = state.periods_in(purpose.region)
    occasion = Occasion { region: purpose.region, periods, use: purpose.use, day }
    release = error.found(state.releases.get(id))
    error.found(reply(id, release.version, occasion))
  })

  uncached(http.json_of(200, record))
}

fn download(
  _: Anyone,
  edit out: http.Stream,
  request: Request,
  id: Str,
  name: Code,
  pixels: Pixels,
  purpose: Purpose,
) {
  day = time.date(Clock.now())
  image = database.read(request, state => {
    periods = state.periods_in(purpose.region)
    occasion = Occasion { region: purpose.region, periods, use: purpose.use, day }
    release = error.found(state.releases.get(id))
    error.found(permitted_image(release.version, name, pixels, occasion))
  })

  images.send(request, image, edit out)
}

// True if every layer of the image's photograph permits both its width and its height.
spec fn may_send(image: Image, record: Record, occasion: Occasion) -> Bool {
  any photograph in record.photographs {
    photograph.name == image.photograph
      and may_show(record, photograph, occasion, image.picture.width)
      and may_show(record, photograph, occasion, image.picture.height)
  }
}

spec fn is_asked_for(image: Image, name: Str, pixels: Int) -> Bool {
  image.photograph == name and max(image.picture.width, image.picture.height) == pixels
}

fn permitted_image(version: Version, name: Str, pixels: Pixels, occasion: Occasion) -> Image? {
  // **No file too large,** and none but the one of this version that was asked for.
  claim if result is some(image) {
    version.images.has(image)
      and is_asked_for(image, name, pixels)
      and may_send(image, version.record, occasion)
  }

  // **No permitted file is refused.**
  claim every image in version.images {
    if is_asked_for(image, name, pixels) and may_send(image, version.record, occasion) {
      result is not none
    }
  }

  image = try version.image(name, pixels)
  photographs = publication.publish(version.record, occasion).photographs
  if photographs.any(shown => is_within(image, shown)) { image } else { none }
}

// A cached copy would outlive an expired permission.
fn uncached(take response: Response) -> Response { response.header("cache-control", "no-store") }
