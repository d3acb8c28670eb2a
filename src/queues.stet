// The route that lists what waits in a version.
import error
import json { Json }
import server/http { Request }
import server/verbs { Verbs }
import ./access { Viewer, Writer }
import ./paging { Paging }
import ./records { Fix }
import ./roles
import ./state { database, State }
import ./views { QueueEntry, QueueStatus }

pub fn add_routes(edit router: http.Router<Text>) {
  router.read("GET /versions/:version/queue", list)
}

data Filter { status: QueueStatus? = none }
Filter is http.Query { null_is_none = false }

data Queue is Json { fixes: List<QueueEntry>, next: Text? }

fn list(writer: Writer, request: Request, version: Str, filter: Filter, paging: Paging) -> Queue {
  database.read(request, state => listing(state, access.reading(writer), version, filter, paging))
}

// Returns none if the fix isn't listed.
fn item(state: State, version: Str, filter: Filter, id: Str, fix: Fix) -> QueueEntry? {
  entry = try views.queue_entry(state, version, id, fix)
  if filter.status is some(wanted) and entry.status != wanted { none } else { entry }
}

// The oldest come first. A writer's list is made from their own fixes alone, so that nobody else's
// can affect its pages or its cursor.
fn listing(state: State, viewer: Viewer, version: Str, filter: Filter, paging: Paging) -> Queue {
  // Someone who isn't an editor is shown only fixes that they wrote.
  claim if succeeds and viewer.role < roles.editor_level {
    every listed in result.fixes {
      state.fixes.row(listed.id) is some(fix)
        and fix.author_id == viewer.id
        and item(state, version, filter, listed.id, fix) == some(listed)
    }
  }

  _ = error.found(state.versions.get(version))
  found = if viewer.sees_all_fixes() {
    state.targets
      .all_with_key(it => it.queued, version)
      .page(paging.from, paging.limit, (key, _) => {
        state.fixes.read(key.0, fix => item(state, version, filter, key.0, fix))
          else panic("a fix is never removed")
      })
  } else {
    state.fixes
      .all_with_key(it => it.author, viewer.id)
      .page(paging.from, paging.limit, (id, fix) => item(state, version, filter, id, fix))
  }

  Queue { fixes: found.items, next: found.next }
}
