// The routes for a version's pages. An editor loads and revises them here, which is how versions
// drift apart. None of this is listed as a correction.
import error
import json { Json }
import system
import server/http { Anyone, Created, Reply, Request, Response, Rest }
import server/verbs { Verbs }
import ./access { Editor }
import ./body
import ./edits
import ./following
import ./identity { PageName }
import ./paging { Paging }
import ./state { database, Page, PagePath, State }

// JSON can take six bytes to write one, so this fits the largest page however it's escaped.
pub const with_text = http.Options { max_body: 2_000_000 }

// For a route that changes a page. It saves each draft that follows, and those mustn't be the cause
// of a refusal, however many or large they are. 60 s is the most that a request can be given.
pub const with_following = http.Options { cpu: 60s, memory: system.no_limit, time_limit: 5m }

pub fn add_routes(edit router: http.Router<Text>) {
  router.read("GET /versions/:version/pages", list)
  router.read("GET /versions/:version/pages/*", show)
  router.write("DELETE /versions/:version/pages/*", delete)
  router.write("POST /versions/:version/renames", rename)
  router.with(with_text, group => {
    group.write("POST /versions/:version/pages", add)
    group.with(with_following, inner => inner.write("PUT /versions/:version/pages/*", revise))
  })
}

data PageHeading is Json { path: Text, revision: Text }
pub data PageList is Json { pages: List<PageHeading>, next: Text? }
pub data PageView is Json { path: Text, revision: Text, text: Text }

fn heading(page: Page) -> PageHeading {
  PageHeading { path: page.path, revision: page.body.revision }
}

fn list(_: Anyone, request: Request, version: Str, paging: Paging) -> PageList {
  database.read(request, state => listing(state, version, paging))
}

pub fn listing(state: State, version: Str, paging: Paging) -> PageList {
  _ = error.found(state.versions.get(version))
  rows = state.pages.all_by(it => it.path).under(version)
  found = rows.page(paging.from, paging.limit, (_, page) => heading(page))
  PageList { pages: found.items, next: found.next }
}

fn show(_: Anyone, request: Request, version: Str, path: Rest) -> PageView {
  database.read(request, state => shown(state, version, path.text))
}

pub fn shown(state: State, version: Str, path: Str) -> PageView {
  (_, page) = error.found(state.page_at(version, path))
  PageView { path: page.path, revision: page.body.revision, text: page.body.text }
}

// `same_as` says that another version has this page under a different path.
data NewPage is Json { path: PagePath, text: Text, same_as: PageName? = none }

fn add(editor: Editor, request: Request, version: Str, new: NewPage) -> Response {
  page = Page { path: new.path, body: body.parse(new.text), is_linked: new.same_as is not none }
  database.write(request, editor.caller, (state, tx) => {
    access.check_editor(tx)
    id = identity.shared_id(state, version, new.path, new.same_as) else tx.new_id()
    state.save_page(version, id, page)
    identity.record_path(edit state, page.path, id)
    if page.is_linked { identity.record_link(edit state, version, page.path, id) }
    Created(heading(page)).respond()
  })
}

// The revision is required, so that an editor can't undo a correction that they haven't seen.
data Revised is Json { revision: Text, text: Text }

fn revise(
  editor: Editor,
  request: Request,
  version: Str,
  path: Rest,
  revised: Revised,
) -> Response {
  new_body = body.parse(revised.text)
  database.write(request, editor.caller, (state, tx) => {
    access.check_editor(tx)
    state.check_supported(version)
    (id, current) = error.found(state.page_at(version, path.text))
    current.body.check_revision(revised.revision)
    page = Page { ..current, body: new_body }
    state.save_page(version, id, page)
    change = edits.between(current.body.lines(), new_body.lines())
    following.update_drafts(edit state, version, id, current.body, change, new_body)
    http.json_of(200, heading(page))
  })
}

data Rename is Json { from: Text, to: PagePath }

fn rename(editor: Editor, request: Request, version: Str, paths: Rename) -> Response {
  database.write(request, editor.caller, (state, tx) => {
    access.check_editor(tx)
    (id, current) = error.found(state.page_at(version, paths.from))
    page = Page { ..current, path: paths.to }
    state.save_page(version, id, page)
    identity.record_path(edit state, page.path, id)
    http.json_of(200, heading(page))
  })
}

fn delete(editor: Editor, request: Request, version: Str, path: Rest) -> Response {
  database.write(request, editor.caller, (state, tx) => {
    access.check_editor(tx)
    state.check_supported(version)
    (id, _) = error.found(state.page_at(version, path.text))
    state.pages.remove((version, id))
    identity.record_deletion(edit state, version, path.text, id)
    http.empty(204)
  })
}
