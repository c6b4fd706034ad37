// The route that shows staff what a draft would allow, and which layer is in the way.
import error
import json { Json }
import time { Date }
import server/http { Request }
import server/verbs { Verbs }
import ./access { Cataloger }
import ./names { Code }
import ./publication { Publication }
import ./record { PartKind }
import ./rights { Allowance, Layer, Occasion, Use }
import ./state { database }

pub fn add_routes(edit router: http.Router<Text>) { router.read("GET /records/:id/preview", show) }

data Question is http.Query { region: Code, use: Use, on: Date? }

// `part` is none for one of the object's layers.
data LayerReply { part: Text?, name: Text, free_from: Date?, allows: Allowance }
data PreviewReply is Json { revision: Int, on: Date, shown: Publication, layers: List<LayerReply> }

fn show(_: Cataloger, request: Request, id: Str, question: Question) -> PreviewReply {
  day = question.on else time.date(Clock.now())
  database.read(request, state => {
    draft = error.found(state.drafts.get(id))
    occasion = state.occasion(question.region, question.use, day)

    var layers = explain(none, draft.record.object, :photograph, occasion)
    for part in draft.record.parts() {
      layers += explain(part.name, part.layers, part.kind, occasion)
    }

    shown = publication.publish(draft.record, occasion)
    PreviewReply { revision: draft.revision, on: day, shown, layers }
  })
}

fn explain(part: Str?, layers: [Layer], kind: PartKind, occasion: Occasion) -> List<LayerReply> {
  layers.map(layer => LayerReply {
    part,
    name: layer.name,
    free_from: layer.work.free_from(occasion.periods),
    allows: layer.allowance(kind, occasion),
  })
}
