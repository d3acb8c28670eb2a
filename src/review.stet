// The routes for reviewing a fix's drafts and publishing them. Each replies with the whole fix.
import json { Json }
import server/http { Request, Response }
import server/verbs { Verbs }
import ./access { Editor, Writer }
import ./drafts
import ./state { database }
import ./views

pub fn add_routes(edit router: http.Router<Text>) {
  router.write("POST /fixes/:id/accept", accept)
  router.write("POST /fixes/:id/publish", publish)
}

// Drafts are named by id and not by version, so a caller acts only on what they have read. If any
// of them is refused, nothing changes.
type DraftIds = List<Text> where 1 <= it.size <= 100
data Chosen is Json { drafts: DraftIds }

fn accept(writer: Writer, request: Request, id: Str, chosen: Chosen) -> Response {
  database.write(request, writer.caller, (state, _) => {
    fix = access.fix(state, writer.caller, id)
    for draft_id in chosen.drafts {
      drafts.accept(edit state, id, drafts.version_of(state, id, draft_id))
    }

    http.json_of(200, views.in_full(state, id, fix))
  })
}

fn publish(editor: Editor, request: Request, id: Str, chosen: Chosen) -> Response {
  database.write(request, editor.caller, (state, tx) => {
    fix = access.fix(state, editor.caller, id)
    for draft_id in chosen.drafts {
      drafts.publish(edit state, id, fix, drafts.version_of(state, id, draft_id), tx.now)
    }

    http.json_of(200, views.in_full(state, id, fix))
  })
}
