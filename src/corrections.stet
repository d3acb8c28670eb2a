// The route that shows readers what has been corrected in a version.
import error
import json { Json }
import server/http { Anyone, Request }
import server/verbs { Verbs }
import ./paging { Paging }
import ./state { database, State }
import ./views { EditView }

pub fn add_routes(edit router: http.Router<Text>) {
  router.read("GET /versions/:version/corrections", list)
}

// `path` is where the page is now, or if it has been deleted, where it was when it was corrected.
data CorrectionView {
  number: Int,
  summary: Text,
  path: Text,
  published_at: Moment,
  edits: List<EditView>,
}

pub data CorrectionList is Json { corrections: List<CorrectionView>, next: Text? }

fn list(_: Anyone, request: Request, version: Str, paging: Paging) -> CorrectionList {
  database.read(request, state => listing(state, version, paging))
}

// The newest come first.
pub fn listing(state: State, version: Str, paging: Paging) -> CorrectionList {
  _ = error.found(state.versions.get(version))
  rows = state.corrections.all_by(it => it.number).under(version).reversed()
  found = rows.page(paging.from, paging.limit, (_, correction) => CorrectionView {
    number: correction.number,
    summary: correction.summary,
    path: state.current_path(version, correction.page_id) else correction.path,
    published_at: correction.published_at,
    edits: correction.edits.map(views.of_edit),
  })

  CorrectionList { corrections: found.items, next: found.next }
}
