// Having the drafts that wait on a page follow a change to it. shifts.stet finds their new line
// numbers, and this decides which of them go stale and saves the others.
import ./body { Body }
import ./edits { Edit }
import ./moves { Copies }
import ./readded
import ./records { Basis, Draft, Target }
import ./shifts { Shift }
import ./state { State }

// Whether the draft leaves this page a copy of each line that its fix moves, unless it's by hand or
// has an edit for every passage.
spec fn loses_no_moved_line(state: State, fix_id: Str, draft: Draft, page: [Text]) -> Bool {
  opaque
  fix = state.fixes.row(fix_id) else return true
  draft.is_by_hand
    or draft.edits.size >= fix.changes.size
    or moves.keeps_moved_lines(fix.changes, page, draft.edits)
}

// Returns the draft as it is in the changed page, or none if it goes stale.
fn updated_draft(
  state: State,
  fix_id: Str,
  draft: Draft,
  shift: Shift,
  edit copies: Copies,
  revision: Str,
) -> Draft? {
  claim if result is some(moved) {
    moved.is_same_draft(draft)
      and moved.basis.revision == revision
      and shifts.edits_same_lines(shift.change, shift.before, draft.edits, moved.edits)
      and loses_no_moved_line(state, fix_id, moved, copies.page)
  }

  claim copies.page == old copies.page

  made = try shift.renumber(draft.edits)

  // The change may have removed a line that the fix moves, from outside the draft's stretches.
  // Only a person may put that back, or take away the last copy of a moved line.
  if not draft.is_by_hand {
    needs_person = state.fixes.read(fix_id, fix => {
      // A draft with an edit for every passage puts each moved line back, in the page's own
      // wording.
      has_fixed_passage = made.size < fix.changes.size
      readded.draft_adds_missing_line(fix.changes, shift.after, made)
        or (has_fixed_passage and moves.removes_last_copy(fix.changes, edit copies, made))
    })

    if needs_person == true { return none }
  }

  Draft { ..draft, basis: Basis { ..draft.basis, revision }, edits: made }
}

// The two drafts, if both rows are unpublished drafts with the same status.
pub spec fn waiting_pair(was: Target?, now: Target?) -> (Draft, Draft)? {
  match (was, now) {
    (some(:draft(first)), some(:draft(second)))
      | (some(:accepted(first)), some(:accepted(second))) => (first, second)
    else => none
  }
}

// Call this once `change` has turned a page from `was` into `now`. A draft that can't follow is
// left as it is, which makes it stale.
pub fn update_drafts(
  edit state: State,
  version: Str,
  page_id: Str,
  was: Body,
  change: [Edit],
  now: Body,
) {
  proved require was.becomes(change, now)

  // A row changes only if it's a draft that stood on that page. It keeps its id and its status, and
  // makes the same edits to the very same lines.
  claim every key: (Text, Text) {
    state.targets.row(key) == (old state).targets.row(key)
      or (waiting_pair((old state).targets.row(key), state.targets.row(key))
          is some((first, second))
        and key.1 == version
        and first.basis.page_id == page_id
        and first.basis.revision == was.revision
        and second.basis.revision == now.revision
        and now.revision != was.revision
        and second.is_same_draft(first)
        and shifts.edits_same_lines(change, was.lines(), first.edits, second.edits))
  }

  // Nor does a draft follow to a page where it would take away a moved line's last copy.
  claim every key: (Text, Text) {
    state.targets.row(key) == (old state).targets.row(key)
      or (state.targets.row(key) is some(:draft(moved) | :accepted(moved))
        and loses_no_moved_line(old state, key.0, moved, now.lines()))
  }

  claim identical(state, State { ..old state, targets: state.targets })

  waiting = state.targets.all_with_key(it => it.waiting, (version, page_id, was.revision)).keys()
  if waiting.is_empty() or now.revision == was.revision { return }

  (old_lines, new_lines) = (was.lines(), now.lines())
  shift = Shift(old_lines, change, new_lines)
  var copies = Copies(new_lines)
  before = copy state
  for key in waiting {
    invariant copies.page == new_lines
    invariant every other: (Text, Text) {
      state.targets.row(other) == before.targets.row(other)
        or (state.targets.row(other) is some(:draft(saved) | :accepted(saved))
          and loses_no_moved_line(before, other.0, saved, new_lines))
    }

    moved: Target = match before.targets.get(key) {
      some(:draft(draft)) =>
        :draft(updated_draft(before, key.0, draft, shift, edit copies, now.revision) else continue)
      some(:accepted(draft)) => :accepted(
        updated_draft(before, key.0, draft, shift, edit copies, now.revision) else continue
      )
      else => panic("only an unpublished draft waits")
    }

    state.targets.put(key, moved)
  }
}
