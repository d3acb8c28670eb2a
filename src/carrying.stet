// Carrying a fix to the supported versions. Matching can take a while, so it's done on a snapshot
// of the State, and saved afterward. Each result records the revision that it's good for.
import error
import ./body { Body }
import ./carry { Outcome }
import ./changes { Change }
import ./edits
import ./identity
import ./records { Basis, Draft, Fix, Target }
import ./state { State }
import ./untouched { Untouched, is_left_alone }

// These bound the time that one request spends matching.
const max_changes = 50
const max_changed_lines = 500

// Compares a page with the writer's correction of it.
pub fn compare(page: Body, corrected: Body) -> List<Change> {
  // The changes are exactly the writer's: made in their page, they give the text that they sent.
  claim if succeeds {
    page.becomes(result.map(change => change.original_edit()), corrected)
  }

  lines = page.lines()
  made = edits.between(lines, corrected.lines())
  if made.is_empty() {
    fail error.bad_request("the text is the same as the page's", code: "no_change")
  }

  if made.size > max_changes
      or made.sum(one => max(one.removed.size, one.added.size)) > max_changed_lines {
    fail error.new(413, "a fix changes at most 50 passages and 500 lines", code: "fix_too_large")
  }

  changes.describe(lines, made)
}

// `found` is none if the version has no such page.
data Attempt { version: Text, found: (Basis, Outcome)? }

fn untouched_by(fix: Fix) -> Untouched {
  // It goes by the writer's page as it was when the fix was submitted.
  claim if fix.page is some(own) {
    every at, line in own.lines() {
      if is_left_alone(at, fix.changes) { result.has(line) }
    }
  }

  if fix.page is some(page) { Untouched(page.lines(), fix.changes) } else { Untouched.unknown() }
}

// Whether this is the very text that the writer corrected, in their own version.
spec fn is_writers_own(fix: Fix, version: Str, page: Body) -> Bool {
  version == fix.version and page.revision == fix.basis.revision
}

// Whether this is what the fix comes to in that version: the writer's edits for their own text, and
// for any other, the outcome that `carry.carry` has its claims about.
spec fn is_found_in(state: State, fix: Fix, version: Str, found: (Basis, Outcome)?) -> Bool {
  (page_id, page) = identity.counterpart(state, fix, version) else return found is none
  (basis, outcome) = found else return false
  basis.page_id == page_id
    and basis.revision == page.body.revision
    and if is_writers_own(fix, version, page.body) {
      outcome is :draft(made) and made == fix.changes.map(change => change.original_edit())
    } else {
      outcome == carry.carry(fix.changes, untouched_by(fix), page.body.lines())
    }
}

// A fix, matched in some versions of a snapshot. Nothing else can be saved as a carry.
pub type Prepared { pub readonly fix: Fix, snapshot: ProofOnly<State>, attempts: List<Attempt> }
  claim every one in @attempts { is_found_in(@snapshot, @fix, one.version, one.found) }

pub spec fn Prepared.covers(self, version: Str) -> Bool {
  any one in @attempts { one.version == version }
}

fn attempt(state: State, fix: Fix, untouched: Untouched, version: Str) -> (Basis, Outcome)? {
  proved require identical(untouched, untouched_by(fix))
  claim is_found_in(state, fix, version, result)

  (page_id, page) = try identity.counterpart(state, fix, version)
  basis = Basis { page_id, path: page.path, revision: page.body.revision }

  // The writer has already said where the changes go in their own page.
  if version == fix.version and basis.revision == fix.basis.revision {
    return (basis, :draft(fix.changes.map(change => change.original_edit())))
  }

  (basis, carry.carry(fix.changes, untouched, page.body.lines()))
}

// What was found for a version stands until it goes stale. Carrying never undoes a publication or a
// rejection.
fn needs_carrying(state: State, fix_id: Str, version: Str) -> Bool {
  if state.is_retired(version) { return false }
  target = state.targets.get((fix_id, version)) else return true
  match target {
    :no_page => true
    :already_fixed(basis) | :conflict(basis, _) => state.unchanged_page(version, basis) is none
    :draft(draft) | :accepted(draft) => state.unchanged_page(version, draft.basis) is none
    :published(_) | :rejected => false
  }
}

// Matches a new fix in every supported version.
pub fn prepare(state: State, fix: Fix) -> Prepared {
  claim result.fix == fix
  claim every name: Text {
    result.covers(name) == (state.versions.row(name) is some(version) and version.is_supported())
  }

  versions = state.versions.all().keys().filter(version => not state.is_retired(version))
  prepare_in(state, fix, versions)
}

pub fn prepare_again(state: State, fix_id: Str, fix: Fix) -> Prepared {
  claim result.fix == fix and identical(result.snapshot, state)
  claim every name: Text {
    result.covers(name)
      == (state.versions.row(name) is not none and needs_carrying(state, fix_id, name))
  }

  versions = state.versions.all().keys().filter(version => needs_carrying(state, fix_id, version))
  prepare_in(state, fix, versions)
}

fn prepare_in(state: State, fix: Fix, versions: [Text]) -> Prepared {
  claim result.fix == fix and identical(result.snapshot, state)
  claim every name: Text { result.covers(name) == versions.has(name) }

  untouched = untouched_by(fix)
  attempts =
    versions.map(version => Attempt { version, found: attempt(state, fix, untouched, version) })
  Prepared { fix, snapshot: proof_only(state), attempts }
}

fn target_for(found: (Basis, Outcome)?, draft_id: Str) -> Target {
  (basis, outcome) = found else return :no_page
  match outcome {
    :draft(made) => :draft(Draft { id: draft_id, basis, edits: made })
    :already_fixed => :already_fixed(basis)
    :conflict(findings) => :conflict(basis, findings)
  }
}

// Whether the target records just what the fix came to in that version of the snapshot.
spec fn Prepared.explains(self, version: Str, target: Target) -> Bool {
  match target {
    :no_page => is_found_in(@snapshot, @fix, version, none)
    :already_fixed(basis) => is_found_in(@snapshot, @fix, version, (basis, :already_fixed))
    :conflict(basis, findings) =>
      is_found_in(@snapshot, @fix, version, (basis, :conflict(findings)))
    :draft(draft) => not draft.is_by_hand
      and is_found_in(@snapshot, @fix, version, (draft.basis, :draft(draft.edits)))
    :accepted(_) | :published(_) | :rejected => false
  }
}

pub fn save(edit state: State, fix_id: Str, prepared: Prepared, new_id: fn() -> Text) {
  // Its summary may have been mended since the snapshot.
  require state.fixes.get(fix_id) is some(saved) and saved.is_same_fix(prepared.fix)

  // Each version that was matched and still needs it gets its own outcome, and no other row
  // changes.
  claim every key: (Text, Text) {
    if key.0 == fix_id and prepared.covers(key.1) and needs_carrying(old state, fix_id, key.1) {
      state.targets.row(key) is some(target) and prepared.explains(key.1, target)
    } else {
      state.targets.row(key) == (old state).targets.row(key)
    }
  }

  claim identical(state, State { ..old state, targets: state.targets })

  before = copy state
  for Attempt { version, found } in prepared.attempts {
    // Someone may have retired the version, or carried the fix there, since the snapshot.
    if not needs_carrying(before, fix_id, version) { continue }
    state.targets.put((fix_id, version), target_for(found, new_id()))
  }
}

// Carrying a fix again, straight after a carry, leaves every saved draft and conflict as it is.
// Nothing calls this. It's here to be proved.
pub fn second_carry_saves_nothing(
  edit state: State,
  fix_id: Str,
  fix: Fix,
  first_id: Text,
  second_id: Text,
) -> ProofOnly<Bool> {
  claim result

  save(edit state, fix_id, prepare_again(state, fix_id, fix), () => first_id)
  once = copy state
  save(edit state, fix_id, prepare_again(state, fix_id, fix), () => second_id)
  proof_only(every key: (Text, Text) { state.targets.row(key) == once.targets.row(key) })
}
