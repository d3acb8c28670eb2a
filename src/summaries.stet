// The route that mends a fix's summary.
import json { Json }
import server/http { Request, Response }
import server/verbs { Verbs }
import ./access { Writer }
import ./records { Fix, Summary }
import ./state { database }
import ./views

pub fn add_routes(edit router: http.Router<Text>) { router.write("PUT /fixes/:id/summary", mend) }

data Mended is Json { summary: Summary }

fn mend(writer: Writer, request: Request, id: Str, mended: Mended) -> Response {
  database.write(request, writer.caller, (state, tx) => {
    fix = Fix { ..access.fix(state, access.changing(tx), id), summary: mended.summary }
    state.fixes.put(id, fix)
    http.json_of(200, views.in_full(state, id, fix))
  })
}
