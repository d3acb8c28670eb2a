// How fixes are shown. Lines are numbered from 1 here, and from 0 everywhere else.
import json { Json }
import ./edits { Edit }
import ./placing { Candidate, Finding, Reason }
import ./records { Basis, Fix, Target }
import ./state { State, still_stands }

pub type LineNumber = Int where 1 <= it <= 1_000_000

// Replaces the lines `remove`, which begin at `line`, with `insert`.
pub data EditView { line: LineNumber, remove: List<Text>, insert: List<Text> }
pub EditView is Json

pub fn of_edit(one: Edit) -> EditView {
  EditView { line: one.start + 1, remove: one.removed, insert: one.added }
}

pub fn EditView.to_edit(self) -> Edit {
  Edit { start: @line - 1, removed: @remove, added: @insert }
}

// An EditView whose `insert` is left out if the service has nothing to suggest.
data CandidateView { line: LineNumber, remove: List<Text>, insert: List<Text>? }

fn of_candidate(candidate: Candidate) -> CandidateView {
  CandidateView { line: candidate.start + 1, remove: candidate.lines, insert: candidate.suggested }
}

type Match = clear | already_fixed | conflict
data FindingView { status: Match, reason: Reason? = none, candidates: List<CandidateView> = [] }

fn of_finding(finding: Finding) -> FindingView {
  match finding {
    :clear(one) => FindingView {
      status: :clear,
      candidates: [CandidateView { line: one.start + 1, remove: one.removed, insert: one.added }],
    }
    :already_fixed => FindingView { status: :already_fixed }
    :conflict(reason, candidates) => FindingView {
      status: :conflict,
      reason,
      candidates: candidates.map(of_candidate),
    }
  }
}

type Status =
  | no_page
  | already_fixed
  | conflict
  | draft
  | accepted
  | published
  | rejected
  | stale
  | retired

fn unless_stale(state: State, version: Str, basis: Basis, status: Status) -> Status {
  if state.unchanged_page(version, basis) is none { :stale } else { status }
}

fn status_of(state: State, version: Str, target: Target) -> Status {
  // A fix looks out of date just where carrying it again would look at the version anew.
  claim (result is :stale | :no_page)
    == (not state.is_retired(version) and not still_stands(state, version, target))

  if target is not :published(_) and state.is_retired(version) { return :retired }
  match target {
    :no_page => :no_page
    :already_fixed(basis) => unless_stale(state, version, basis, :already_fixed)
    :conflict(basis, _) => unless_stale(state, version, basis, :conflict)
    :draft(draft) => unless_stale(state, version, draft.basis, :draft)
    :accepted(draft) => unless_stale(state, version, draft.basis, :accepted)
    :published(_) => :published
    :rejected => :rejected
  }
}

data TargetView {
  version: Text,
  status: Status,
  path: Text? = none,
  revision: Text? = none,
  draft: Text? = none,
  edits: List<EditView>? = none,
  passages: List<FindingView>? = none,
}

fn TargetView.at(self, state: State, basis: Basis) -> TargetView {
  path = state.current_path(@version, basis.page_id) else basis.path
  TargetView { ..self, path, revision: basis.revision }
}

fn of_target(state: State, version: Str, target: Target) -> TargetView {
  view = TargetView { version, status: status_of(state, version, target) }
  match target {
    :no_page | :rejected => view
    :already_fixed(basis) => view.at(state, basis)
    :conflict(basis, findings) => TargetView {
      ..view.at(state, basis),
      passages: findings.map(of_finding),
    }
    :draft(draft) | :accepted(draft) | :published(draft) => TargetView {
      ..view.at(state, draft.basis),
      draft: draft.id,
      edits: draft.edits.map(of_edit),
    }
  }
}

pub data FixView {
  id: Text,
  summary: Text,
  author: Text,
  created_at: Moment,
  version: Text,
  path: Text,
  edits: List<EditView>?,
  versions: List<TargetView>,
}

pub FixView is Json

fn targets_of(state: State, fix_id: Str) -> List<(Text, Target)> {
  keys = state.targets.keys_in(:under(fix_id))
  keys.map(key => (key.1, state.targets.get(key) else panic("that key was just listed")))
}

// What's shown of a fix doesn't depend on any other fix's drafts.
pub proof fn other_fixes_are_ignored(a: State, b: State, id: Str, fix: Fix) {
  require identical(a.versions, b.versions), identical(a.pages, b.pages)
  require every key: (Text, Text) { key.0 != id or a.targets.row(key) == b.targets.row(key) }
  claim if in_full(a, id, fix) returns first and in_full(b, id, fix) returns second {
    first == second
  }

  same_members_sorted(a.targets.keys_in(:under(id)), b.targets.keys_in(:under(id)), (x, y) => x < y)
}

// A fix with each version's status, and none of its text.
pub fn heading(state: State, id: Str, fix: Fix) -> FixView {
  claim result.id == id

  FixView {
    id,
    summary: fix.summary,
    author: fix.author_name,
    created_at: fix.created_at,
    version: fix.version,
    path: fix.basis.path,
    edits: none,
    versions: targets_of(state, id).map(((version, target)) => TargetView {
      version,
      status: status_of(state, version, target),
    }),
  }
}

pub fn in_full(state: State, id: Str, fix: Fix) -> FixView {
  FixView {
    ..heading(state, id, fix),
    edits: fix.changes.map(change => of_edit(change.original_edit())),
    versions: targets_of(state, id).map(((version, target)) => of_target(state, version, target)),
  }
}

pub type QueueStatus = draft | accepted | conflict | stale

pub data QueueEntry {
  id: Text,
  summary: Text,
  author: Text,
  status: QueueStatus,
  path: Text,
  draft: Text?,
  edits: List<EditView>?,
}

pub QueueEntry is Json

// Returns none if the fix doesn't wait for anyone in this version.
pub fn queue_entry(state: State, version: Str, id: Str, fix: Fix) -> QueueEntry? {
  target = try state.targets.get((id, version))
  basis = match target {
    :conflict(basis, _) => basis
    :draft(draft) | :accepted(draft) => draft.basis
    :no_page | :already_fixed(_) | :published(_) | :rejected => return none
  }

  status: QueueStatus = match status_of(state, version, target) {
    :draft => :draft
    :accepted => :accepted
    :conflict => :conflict
    :stale => :stale
    :no_page | :already_fixed | :published | :rejected | :retired => return none
  }

  shown = if status is :stale { none } else { target.to_draft() }
  QueueEntry {
    id,
    summary: fix.summary,
    author: fix.author_name,
    status,
    path: state.current_path(version, basis.page_id) else basis.path,
    draft: shown?.id,
    edits: shown.map(draft => draft.edits.map(of_edit)),
  }
}
