// The stored data, and the rules that it follows. Rows are kept in memory, and each change is
// synced to a log on disk before its response is sent.
import error
import server/saved_state { Tx }
import server/store
import ./roles

const name_bytes = ascii_set_where(c => c is 'a'..='z' | 'A'..='Z' | '0'..='9' | '.' | '-' | '_')

// Whether this can be one part of a URL's path just as it is.
fn is_plain_name(name: Str) -> Bool {
  name != "" and name != "." and name != ".." and name.bytes.all(byte => name_bytes.has(byte))
}

pub type VersionName = Text
  where it.size <= 64 and is_plain_name(it),
    "must be 1 to 64 letters, digits, dots, dashes or underscores"

pub data Version { created_at: Moment, retired_at: Moment? = none }

pub fn Version.is_supported(self) -> Bool { @retired_at is none }

pub type State {
  pub versions: store.Table<Text, Version> = store.Table(),  // by name
}

pub State is store.Tables

pub fn State.is_supported(self, version: Str) -> Bool {
  @versions.get(version) is some(found) and found.is_supported()
}

// Fails unless there is such a version and it may be edited.
pub fn State.check_supported(self, version: Str) {
  if not error.found(@versions.get(version)).is_supported() {
    fail error.conflict("a retired version is never edited", code: "retired")
  }
}

pub const database = saved_state.Database<State>.new()

pub State is saved_state.Stored {
  keeps_members = true

  // This runs after every change, whichever route made it. If a rule is broken, nothing is saved.
  fn rules(before: State, after: State, edit tx: Tx) {
    // A new table won't compile until it's listed here.
    State { versions } = after

    stays_retired = versions.all_old_rows(before.versions, version => version.is_supported())
    tx.guard_rule("a retired version stays retired", stays_retired)

    is_manual_unchanged = versions.all_changes(before.versions, (_, _, _) => false)
    tx.guard_rule(
      "only an editor changes what readers see",
      tx.role >= roles.editor_level or is_manual_unchanged,
    )
  }
}
