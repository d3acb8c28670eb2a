// The route that mends a fix's summary.
import json { Json }
import server/http { Request, Response }
import server/verbs { Verbs }
import ./access { Viewer, Writer }
import ./records { Fix, Summary }
import ./state { database, State }
import ./views

pub fn add_routes(edit router: http.Router<Text>) { router.write("PUT /fixes/:id/summary", mend) }

data Mended is Json { summary: Summary }

fn mend(writer: Writer, request: Request, id: Str, mended: Mended) -> Response {
  database.write(request, writer.caller, (state, tx) => {
    fix = save(edit state, access.changing(tx), id, mended.summary)
    http.json_of(200, views.in_full(state, id, fix))
  })
}

// Returns the mended fix. It may have this summary already, when an editor is passing a writer's
// mend on to readers.
fn save(edit state: State, viewer: Viewer, id: Str, summary: Summary) -> Fix {
  fix = Fix { ..access.fix(state, viewer, id), summary }
  state.fixes.put(id, fix)
  if viewer.may_change_corrections() {
    for version in state.versions.all().keys() {
      if state.is_retired(version) { continue }
      _ = state.corrections.update((version, id), correction => { correction.summary = summary })
    }
  }

  fix
}
