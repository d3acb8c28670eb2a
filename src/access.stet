// Who may do what. Anyone may read what's published. A fix and its drafts are private to its writer
// and the editors.
import error
import server/verbs
import ./records { Fix }
import ./roles
import ./state { State }

// A route that takes one of these refuses anyone whose role is lower.
pub type Writer = verbs.HasRole<Text, roles.writer_level>
pub type Editor = verbs.HasRole<Text, roles.editor_level>

pub fn sees_all_fixes(writer: Writer) -> Bool { writer.caller.role >= roles.editor_level }

// Another writer's fix gets 404, as if it didn't exist.
pub fn fix(state: State, writer: Writer, id: Str) -> Fix {
  found = error.found(state.fixes.get(id))
  if not sees_all_fixes(writer) and found.author_id != writer.caller.id { fail error.not_found() }
  found
}
