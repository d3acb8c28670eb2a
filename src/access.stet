// Who may do what. Anyone may read what's published. A fix and its drafts are private to its writer
// and the editors.
import error
import server/saved_state { Tx }
import server/verbs
import ./records { Fix }
import ./roles
import ./state { State }

// A route that takes one of these refuses anyone whose role is lower.
pub type Writer = verbs.HasRole<Text, roles.writer_level>
pub type Editor = verbs.HasRole<Text, roles.editor_level>

// Begin each change to what readers see with this, since a proof of `State.rules` doesn't know who
// the route lets in.
pub fn check_editor(tx: Tx) {
  if tx.role < roles.editor_level { fail error.forbidden() }
}

// Whoever is asking about a fix.
pub type Viewer { pub readonly id: Text, pub readonly role: Int }

pub fn reading(writer: Writer) -> Viewer {
  Viewer { id: writer.caller.id, role: writer.caller.role }
}

// Use this inside a change, since it's the user that `State.rules` goes by.
pub fn changing(tx: Tx) -> Viewer { Viewer { id: tx.user_id, role: tx.role } }

pub fn Viewer.sees_all_fixes(self) -> Bool { @role >= roles.editor_level }

// Only an editor changes what readers see.
pub fn Viewer.may_change_corrections(self) -> Bool { @role >= roles.editor_level }

// Another writer's fix gets 404, as if it didn't exist.
pub fn fix(state: State, viewer: Viewer, id: Str) -> Fix {
  found = error.found(state.fixes.get(id))
  if not viewer.sees_all_fixes() and found.author_id != viewer.id { fail error.not_found() }
  found
}
