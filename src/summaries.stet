// The route that mends a fix's summary.
import json { Json }
import server/http { Request, Response }
import server/verbs { Verbs }
import ./access { Viewer, Writer }
import ./records { Fix, Summary }
import ./roles
import ./state { database, State }
import ./views

pub fn add_routes(edit router: http.Router<Text>) { router.write("PUT /fixes/:id/summary", mend) }

data Mended is Json { summary: Summary }

fn mend(writer: Writer, request: Request, id: Str, mended: Mended) -> Response {
  database.write(request, writer.caller, (state, tx) => {
    fix = save(edit state, access.changing(tx), id, mended.summary)
    http.json_of(200, views.in_full(state, id, fix))
  })
}

// Returns the mended fix. It may have this summary already, when an editor is passing a writer's
// mend on to readers.
fn save(edit state: State, viewer: Viewer, id: Str, summary: Summary) -> Fix {
  // It succeeds just for the fix's writer and the editors, and saves the summary that they sent.
  claim succeeds
    == ((old state).fixes.row(id) is some(was)
      and (was.author_id == viewer.id or viewer.role >= roles.editor_level))
  claim if succeeds {
    result.summary == summary and state.fixes.row(id) == some(result)
  }

  // An editor's mend reaches each of the fix's corrections that isn't in a retired version.
  claim if succeeds and viewer.role >= roles.editor_level {
    every name: Text {
      if state.versions.row(name) is some(version)
          and version.is_supported()
          and (old state).corrections.row((name, id)) is not none {
        state.corrections.row((name, id)) is some(mended) and mended.summary == summary
      }
    }
  }

  // No other fix or its corrections change.
  claim every other: Text {
    other == id or state.fixes.row(other) == (old state).fixes.row(other)
  }

  claim every key: (Text, Text) {
    key.1 == id or state.corrections.row(key) == (old state).corrections.row(key)
  }

  fix = Fix { ..access.fix(state, viewer, id), summary }
  state.fixes.put(id, fix)
  if viewer.may_change_corrections() {
    for version in state.versions.all().keys() {
      if state.is_retired(version) { continue }
      _ = state.corrections.update((version, id), correction => { correction.summary = summary })
    }
  }

  fix
}
