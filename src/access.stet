// Who may do what. Anyone may read what's published.
import server/verbs
import ./roles

// A route that takes one of these refuses anyone whose role is lower.
pub type Editor = verbs.HasRole<Text, roles.editor_level>
