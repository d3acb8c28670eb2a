// Who may do what. Anyone may read what's published. A fix and its drafts are private to its writer
// and the editors.
import error
import server/http { SignedIn }
import server/saved_state { Tx }
import server/verbs
import ./records { Fix }
import ./roles
import ./state { State }

// A route that takes one of these refuses anyone whose role is lower.
pub type Writer = verbs.HasRole<Text, roles.writer_level>
pub type Editor = verbs.HasRole<Text, roles.editor_level>

// Begin each change to what readers see with this, since a proof of `State.rules` doesn't know who
// the route lets in.
pub fn check_editor(tx: Tx) {
  if tx.role < roles.editor_level { fail error.forbidden() }
}

pub fn sees_all_fixes(caller: SignedIn<Text>) -> Bool { caller.role >= roles.editor_level }

// Another writer's fix gets 404, as if it didn't exist.
pub fn fix(state: State, caller: SignedIn<Text>, id: Str) -> Fix {
  found = error.found(state.fixes.get(id))
  if not sees_all_fixes(caller) and found.author_id != caller.id { fail error.not_found() }
  found
}
