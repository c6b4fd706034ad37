// The routes by which staff keep the image files of a draft's photographs, one for each size.
import error
import system
import server/attachments
import server/http { Created, Reply, Request, Response }
import server/rules
import server/verbs { Verbs }
import ./access { Cataloger }
import ./catalog
import ./names { Code }
import ./pictures
import ./rights { Pixels }
import ./state { database, Image, Version }

const max_image_bytes = 50_000_000
const max_images_per_photograph = 10

// All of the files are the museum's, and only its disk limits them.
const owner: Str = "museum"

pub const quota = attachments.Options {
  max_bytes_per_owner: system.no_limit,
  max_files_per_owner: 10_000_000,
}

pub fn add_routes(edit router: http.Router<Text>) {
  router.with(http.Options { max_body: max_image_bytes, cpu: 2s }, group => {
    group.write("POST /records/:id/photographs/:name/images", upload)
  })

  router.stream("GET /records/:id/photographs/:name/images/:pixels", download)
  router.write("DELETE /records/:id/photographs/:name/images/:pixels", delete)
}

// It replaces any image of the same size, so a request that's sent twice leaves one file.
fn upload(cataloger: Cataloger, id: Str, name: Code, body: http.Body) -> Response {
  picture = pictures.measure(body.bytes) catch flaw {
    fail error.new(415, "{flaw.message}", code: "{flaw}")
  }

  by = rules.caller(cataloger)
  attachments.create_many(
    by,
    owner,
    database.upload_folder(),
    [body.bytes],
    database,
    (state, _, files) => {
      draft = error.found(state.drafts.get(id))
      if not draft.record.has_photograph(name) { fail error.not_found() }

      var images = draft.images.filter(image => not image.is_at(name, picture.longer_side()))
      if images.count(image => image.photograph == name) >= max_images_per_photograph {
        fail error.conflict("a photograph has at most 10 images", code: "too_many_images")
      }

      images.push(Image { photograph: name, picture, file: files[0] })
      state.drafts.put(id, Version { ..draft, revision: draft.revision + 1, images })
      Created(catalog.reply(state, id)).respond()
    },
  )
}

fn download(
  _: Cataloger,
  edit out: http.Stream,
  request: Request,
  id: Str,
  name: Code,
  pixels: Pixels,
) {
  image = database.read(
    request,
    state => error.found(error.found(state.drafts.get(id)).image(name, pixels)),
  )
  send(request, image, edit out)
}

// A browser may keep its copy, but has to ask again before each use.
pub fn send(request: Request, image: Image, edit out: http.Stream) {
  attachments.show(
    request,
    database.upload_folder(),
    image.file,
    image.picture.format.media_type,
    edit out,
  )
}

fn delete(cataloger: Cataloger, request: Request, id: Str, name: Code, pixels: Pixels) -> Response {
  database.write(request, cataloger, (state, _) => {
    draft = error.found(state.drafts.get(id))
    if draft.image(name, pixels) is none { fail error.not_found() }
    images = draft.images.filter(image => not image.is_at(name, pixels))
    state.drafts.put(id, Version { ..draft, revision: draft.revision + 1, images })
    http.json_of(200, catalog.reply(state, id))
  })
}
