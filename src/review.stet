// The routes for reviewing a fix's drafts and publishing them. Each write replies with the whole
// fix.
import error
import json { Json }
import server/http { Request, Response }
import server/verbs { Verbs }
import ./access { Editor, Viewer, Writer }
import ./drafts
import ./pages
import ./publishing
import ./state { database, State }
import ./views { EditView }

pub fn add_routes(edit router: http.Router<Text>) {
  router.read("GET /fixes/:id/versions/:version/preview", preview)
  router.with(
    pages.with_text,
    group => group.write("PUT /fixes/:id/versions/:version/draft", resolve),
  )
  router.write("POST /fixes/:id/versions/:version/reject", reject)
  router.write("POST /fixes/:id/accept", accept)
  router.with(pages.with_following, group => group.write("POST /fixes/:id/publish", publish))
}

pub data Preview is Json { draft: Text, path: Text, text: Text }

fn preview(writer: Writer, request: Request, id: Str, version: Str) -> Preview {
  database.read(request, state => previewed(state, access.reading(writer), id, version))
}

// The whole page as a draft would leave it.
pub fn previewed(state: State, viewer: Viewer, id: Str, version: Str) -> Preview {
  _ = access.fix(state, viewer, id)
  some(:draft(draft) | :accepted(draft)) =
    state.targets.get((id, version)) else fail error.not_found()
  page = drafts.edited_page(state, version, draft)
  Preview { draft: draft.id, path: page.path, text: page.body.text }
}

// A conflict's candidates can be sent back as edits. The path may be any page of the version.
data Resolution is Json { path: Text, revision: Text, edits: List<EditView> }

fn resolve(writer: Writer, request: Request, id: Str, version: Str, given: Resolution) -> Response {
  made = given.edits.map(view => view.to_edit())
  database.write(request, writer.caller, (state, tx) => {
    fix = access.fix(state, access.changing(tx), id)
    draft = drafts.by_hand(state, version, given.path, given.revision, made, tx.new_id())
    drafts.propose(edit state, id, version, draft)
    http.json_of(200, views.in_full(state, id, fix))
  })
}

fn reject(writer: Writer, request: Request, id: Str, version: Str) -> Response {
  database.write(request, writer.caller, (state, tx) => {
    fix = access.fix(state, access.changing(tx), id)
    drafts.reject(edit state, id, version)
    http.json_of(200, views.in_full(state, id, fix))
  })
}

// Drafts are named by id and not by version, so a caller acts only on what they have read. If any
// of them is refused, nothing changes.
type DraftIds = List<Text> where 1 <= it.size <= 100
data Chosen is Json { drafts: DraftIds }

fn accept(writer: Writer, request: Request, id: Str, chosen: Chosen) -> Response {
  database.write(request, writer.caller, (state, tx) => {
    fix = access.fix(state, access.changing(tx), id)
    drafts.accept(edit state, id, chosen.drafts)
    http.json_of(200, views.in_full(state, id, fix))
  })
}

fn publish(editor: Editor, request: Request, id: Str, chosen: Chosen) -> Response {
  database.write(request, editor.caller, (state, tx) => {
    access.check_editor(tx)
    fix = access.fix(state, access.changing(tx), id)
    versions = Set.of(chosen.drafts.map(draft_id => drafts.version_of(state, id, draft_id)))
    publishing.publish(edit state, id, fix, versions, tx.now)
    http.json_of(200, views.in_full(state, id, fix))
  })
}
