// The stored data, and the rules that it follows. Rows are kept in memory, and each change is
// synced to a log on disk before its response is sent.
import server/saved_state { Tx }
import server/store

pub data Version { created_at: Moment, retired_at: Moment? = none }

pub fn Version.is_supported(self) -> Bool { @retired_at is none }

pub type State {
  pub versions: store.Table<Text, Version> = store.Table(),  // by name
}

pub State is store.Tables

pub const database = saved_state.Database<State>.new()

pub State is saved_state.Stored {
  keeps_members = true

  // This runs after every change, whichever route made it. If a rule is broken, nothing is saved.
  fn rules(before: State, after: State, edit tx: Tx) {
    // A new table won't compile until it's listed here.
    State { versions } = after

    stays_retired = versions.all_old_rows(before.versions, version => version.is_supported())
    tx.guard_rule("a retired version stays retired", stays_retired)
  }
}
