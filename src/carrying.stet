// Carrying a fix to the supported versions. Matching can take a while, so it's done on a snapshot
// of the State, and saved afterward. Each result records the revision that it's good for.
import error
import ./body { Body }
import ./carry { Outcome }
import ./changes { Change }
import ./edits
import ./records { Basis, Draft, Fix, Target }
import ./state { State }
import ./untouched { Untouched }

// These bound the time that one request spends matching.
const max_changes = 50
const max_changed_lines = 500

// Compares a page with the writer's correction of it.
pub fn compare(page: Body, corrected: Body) -> List<Change> {
  // The changes are exactly the writer's: made in their page, they give the text that they sent.
  claim if succeeds {
    page.becomes(result.map(change => change.original_edit()), corrected)
  }

  lines = page.lines()
  made = edits.between(lines, corrected.lines())
  if made.is_empty() {
    fail error.bad_request("the text is the same as the page's", code: "no_change")
  }

  if made.size > max_changes
      or made.sum(one => max(one.removed.size, one.added.size)) > max_changed_lines {
    fail error.new(413, "a fix changes at most 50 passages and 500 lines", code: "fix_too_large")
  }

  changes.describe(lines, made)
}

// `found` is none if the version has no such page.
pub data Attempt { version: Text, found: (Basis, Outcome)? }

fn attempt(state: State, fix: Fix, untouched: Untouched, version: Str) -> (Basis, Outcome)? {
  (page_id, page) = try state.counterpart(version, fix.version, fix.basis.page_id, fix.basis.path)
  basis = Basis { page_id, path: page.path, revision: page.body.revision }

  // The writer has already said where the changes go in their own page.
  if version == fix.version and basis.revision == fix.basis.revision {
    return (basis, :draft(fix.changes.map(change => change.original_edit())))
  }

  (basis, carry.carry(fix.changes, untouched, page.body.lines()))
}

// What was found for a version stands until its page changes. Carrying never undoes a publication
// or a rejection.
fn needs_carrying(state: State, fix_id: Str, version: Str) -> Bool {
  if state.is_retired(version) { return false }
  target = state.targets.get((fix_id, version)) else return true
  match target {
    :no_page => true
    :already_fixed(basis) | :conflict(basis, _) => state.unchanged_page(version, basis) is none
    :draft(draft) | :accepted(draft) => state.unchanged_page(version, draft.basis) is none
    :published(_) | :rejected => false
  }
}

// Matches a new fix in every supported version.
pub fn prepare(state: State, fix: Fix) -> List<Attempt> {
  attempts(state, fix, state.versions.all().keys().filter(version => not state.is_retired(version)))
}

pub fn prepare_again(state: State, fix_id: Str, fix: Fix) -> List<Attempt> {
  versions = state.versions.all().keys().filter(version => needs_carrying(state, fix_id, version))
  attempts(state, fix, versions)
}

fn attempts(state: State, fix: Fix, versions: [Text]) -> List<Attempt> {
  untouched = if fix.page is some(page) {
    Untouched(page.lines(), fix.changes)
  } else {
    Untouched([], [])
  }

  versions.map(version => Attempt { version, found: attempt(state, fix, untouched, version) })
}

fn target_for(found: (Basis, Outcome)?, draft_id: Str) -> Target {
  (basis, outcome) = found else return :no_page
  match outcome {
    :draft(made) => :draft(Draft { id: draft_id, basis, edits: made })
    :already_fixed => :already_fixed(basis)
    :conflict(findings) => :conflict(basis, findings)
  }
}

pub fn save(edit state: State, fix_id: Str, prepared: [Attempt], new_id: fn() -> Text) {
  before = copy state
  for Attempt { version, found } in prepared {
    // Someone may have retired the version, or carried the fix there, since the snapshot.
    if not needs_carrying(before, fix_id, version) { continue }
    state.targets.put((fix_id, version), target_for(found, new_id()))
  }
}
