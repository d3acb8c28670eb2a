// The routes for submitting a fix, and seeing how it stands in each version.
import error
import json { Json }
import server/http { Created, Reply, Request, Response }
import server/verbs { Verbs }
import ./access { Viewer, Writer }
import ./body
import ./carrying { Prepared }
import ./pages
import ./paging { Paging }
import ./records { Basis, Fix, Summary }
import ./roles
import ./state { database, State }
import ./views { FixView }

const max_fixes_per_writer = 100_000

pub fn add_routes(edit router: http.Router<Text>) {
  router.read("GET /fixes", list)
  router.read("GET /fixes/:id", show)

  // Matching the largest fix in every version can take more than the usual time.
  router.with(http.Options { ..pages.with_text, time_limit: 5m }, group => {
    group.write("POST /fixes", submit)
    group.write("POST /fixes/:id/carry", carry_again)
  })
}

data FixList is Json { fixes: List<FixView>, next: Text? }

fn list(writer: Writer, request: Request, paging: Paging) -> FixList {
  database.read(request, state => listing(state, access.reading(writer), paging))
}

// It's never none. An optional lets a proof use it without showing that it returns.
fn item(state: State, id: Str, fix: Fix) -> FixView? { views.heading(state, id, fix) }

// The newest come first.
fn listing(state: State, viewer: Viewer, paging: Paging) -> FixList {
  // Someone who isn't an editor is shown only fixes that they wrote.
  claim if succeeds and viewer.role < roles.editor_level {
    every listed in result.fixes {
      state.fixes.row(listed.id) is some(fix)
        and fix.author_id == viewer.id
        and item(state, listed.id, fix) == some(listed)
    }
  }

  found = if viewer.sees_all_fixes() {
    state.fixes.all().reversed().page(paging.from, paging.limit, (id, fix) => item(state, id, fix))
  } else {
    state.fixes
      .all_with_key(it => it.author, viewer.id)
      .reversed()
      .page(paging.from, paging.limit, (id, fix) => item(state, id, fix))
  }

  FixList { fixes: found.items, next: found.next }
}

fn show(writer: Writer, request: Request, id: Str) -> FixView {
  database.read(request, state => shown(state, access.reading(writer), id))
}

pub fn shown(state: State, viewer: Viewer, id: Str) -> FixView {
  views.in_full(state, id, access.fix(state, viewer, id))
}

// `text` is the whole page with the correction made, and `revision` is the one that it was made to.
data NewFix is Json { version: Text, path: Text, revision: Text, text: Text, summary: Summary }

fn prepare(state: State, author_id: Str, author_name: Str, new: NewFix, now: Moment) -> Prepared {
  // The fix is of the page that was named, and its own edits make that the text that was sent.
  claim if succeeds {
    state.page_at(new.version, new.path) is some((id, named))
      and result.fix.version == new.version
      and result.fix.basis.page_id == id
      and result.fix.basis.revision == named.body.revision
      and result.fix.page == some(named.body)
      and named.body.becomes(
        result.fix.changes.map(change => change.original_edit()),
        body.parse(new.text),
      )
  }

  state.check_supported(new.version)
  (page_id, page) = error.found(state.page_at(new.version, new.path))
  page.body.check_revision(new.revision)
  fix = Fix {
    author_id,
    author_name,
    summary: new.summary,
    version: new.version,
    basis: Basis { page_id, path: page.path, revision: page.body.revision },
    changes: carrying.compare(page.body, body.parse(new.text)),
    created_at: now,
    page: page.body,
  }

  carrying.prepare(state, fix)
}

fn submit(writer: Writer, request: Request, new: NewFix) -> Response {
  author = database.members().get(writer.caller.id) else panic("members are never removed")
  now = Clock.now()
  prepared = database.read(
    request,
    state => prepare(state, author.id, author.name, new, now),
  ) catch e {
    // A repeat of a request gets its first response, even if the page has changed since.
    return database.write(request, writer.caller, (_, _) => fail e)
  }

  database.write(request, writer.caller, (state, tx) => {
    if state.fixes.count_by(it => it.author, author.id) >= max_fixes_per_writer {
      fail error.conflict("a writer has at most 100,000 fixes", code: "over_quota")
    }

    id = tx.new_id()
    state.fixes.insert(id, prepared.fix)
    fix = access.fix(state, access.changing(tx), id)
    carrying.save(edit state, id, prepared, () => tx.new_id())
    Created(views.in_full(state, id, fix)).respond()
  })
}

// Brings a fix up to date with pages that have changed, and with versions that are new.
fn carry_again(writer: Writer, request: Request, id: Str) -> Response {
  prepared = database.read(request, state => {
    carrying.prepare_again(state, id, access.fix(state, access.reading(writer), id))
  })

  database.write(request, writer.caller, (state, tx) => {
    fix = access.fix(state, access.changing(tx), id)
    carrying.save(edit state, id, prepared, () => tx.new_id())
    http.json_of(200, views.in_full(state, id, fix))
  })
}
