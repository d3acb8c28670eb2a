// What people do with a fix's drafts, and how the drafts follow their page.
import error
import ./body { Body }
import ./edits { Edit }
import ./moves { Copies }
import ./readded
import ./records { Basis, Correction, Draft, Fix, Target }
import ./shifts { Shift }
import ./state { Page, State, follows_page }

// Returns the version that this draft is for.
pub fn version_of(state: State, fix_id: Str, draft_id: Str) -> Text {
  claim if succeeds {
    state.targets.row((fix_id, result)) is some(target)
      and target.to_draft() is some(draft)
      and draft.id == draft_id
  }

  for row in state.targets.all().under(fix_id) {
    if row.value().to_draft()?.id == some(draft_id) { return row.key().1 }
  }

  fail error.conflict("the fix has no such draft, so it may have been replaced", code: "no_draft")
}

// Returns the draft's page as the draft would leave it. Fails if the draft is stale.
pub fn edited_page(state: State, version: Str, draft: Draft) -> Page {
  claim if succeeds {
    state.pages.row((version, draft.basis.page_id)) is some(was)
      and was.body.revision == draft.basis.revision
      and result.path == was.path
      and was.body.becomes(draft.edits, result.body)
  }

  state.check_supported(version)
  page = state.unchanged_page(version, draft.basis)
    else fail error.conflict("a draft's page has changed, so carry the fix again", code: "stale")

  Page { ..page, body: body.of_lines(edits.apply(page.body.lines(), draft.edits)) }
}

fn check_undecided(state: State, fix_id: Str, version: Str) {
  state.check_supported(version)
  if state.targets.get((fix_id, version)) is some(:published(_)) {
    fail error.conflict("the fix is published in that version", code: "published")
  }
}

// Checks a person's own edits to the page at `path`, which they saw at `revision`.
pub fn by_hand(
  state: State,
  version: Str,
  path: Str,
  revision: Str,
  made: [Edit],
  id: Str,
) -> Draft {
  (page_id, page) = error.found(state.page_at(version, path))
  page.body.check_revision(revision)
  (lines, ordered) = (page.body.lines(), edits.in_order(made))
  if not edits.fit(ordered, lines) {
    fail error.bad_request("the edits overlap, or don't match the page's lines", code: "bad_edits")
  }

  if not made.all(one => one.added.all(line => body.is_one_line(line))) {
    fail error.bad_request("a line can't have a line break in it", code: "bad_edits")
  }

  if body.of_lines(edits.apply(lines, ordered)) == page.body {
    fail error.bad_request("the edits change nothing", code: "no_change")
  }

  Draft { id, basis: Basis { page_id, path, revision }, edits: ordered, is_by_hand: true }
}

// Replaces whatever the fix has in this version. The new draft still has to be accepted.
pub fn propose(edit state: State, fix_id: Str, version: Str, draft: Draft) {
  check_undecided(state, fix_id, version)
  state.targets.put((fix_id, version), :draft(draft))
}

pub fn reject(edit state: State, fix_id: Str, version: Str) {
  check_undecided(state, fix_id, version)
  state.targets.put((fix_id, version), :rejected)
}

// Passes over a draft that's accepted or published already.
pub fn accept(edit state: State, fix_id: Str, draft_ids: [Text]) {
  // Only a draft that's named is accepted, and nothing else changes about any fix.
  claim every key: (Text, Text) {
    state.targets.row(key) == (old state).targets.row(key)
      or (key.0 == fix_id
        and state.targets.row(key) is some(:accepted(named))
        and draft_ids.has(named.id))
  }

  before = copy state
  for draft_id in draft_ids {
    version = version_of(before, fix_id, draft_id)
    some(:draft(draft)) = before.targets.get((fix_id, version)) else continue
    _ = edited_page(before, version, draft)
    state.targets.put((fix_id, version), :accepted(draft))
  }
}

// Whether the draft leaves this page a copy of each line that its fix moves, unless it's by hand or
// has an edit for every passage.
spec fn loses_no_moved_line(state: State, fix_id: Str, draft: Draft, page: [Text]) -> Bool {
  opaque
  fix = state.fixes.row(fix_id) else return true
  draft.is_by_hand
    or draft.edits.size >= fix.changes.size
    or moves.keeps_moved_lines(fix.changes, page, draft.edits)
}

// Returns none if the draft goes stale.
fn followed(
  state: State,
  fix_id: Str,
  draft: Draft,
  shift: Shift,
  edit copies: Copies,
  revision: Str,
) -> Draft? {
  claim if result is some(moved) {
    moved.is_same_draft(draft)
      and moved.basis.revision == revision
      and shifts.are_same_edits(shift.change, shift.before, draft.edits, moved.edits)
      and loses_no_moved_line(state, fix_id, moved, copies.page)
  }

  claim copies.page == old copies.page

  made = try shift.renumber(draft.edits)

  // The change may have removed a line that the fix moves, from outside the draft's stretches.
  // Only a person may put that back, or take away the last copy of a moved line.
  if not draft.is_by_hand {
    needs_person = state.fixes.read(fix_id, fix => {
      // A draft with an edit for every passage puts each moved line back, in the page's own
      // wording.
      has_fixed_passage = made.size < fix.changes.size
      readded.draft_adds_missing_line(fix.changes, shift.after, made)
        or (has_fixed_passage and moves.removes_last_copy(fix.changes, edit copies, made))
    })

    if needs_person == true { return none }
  }

  Draft { ..draft, basis: Basis { ..draft.basis, revision }, edits: made }
}

// The two drafts, if both rows are unpublished drafts with the same status.
spec fn waiting_pair(was: Target?, now: Target?) -> (Draft, Draft)? {
  match (was, now) {
    (some(:draft(first)), some(:draft(second)))
      | (some(:accepted(first)), some(:accepted(second))) => (first, second)
    else => none
  }
}

// Call this once `change` has turned a page from `was` into `now`. A draft that can't follow is
// left as it is, which makes it stale.
pub fn follow(edit state: State, version: Str, page_id: Str, was: Body, change: [Edit], now: Body) {
  proved require was.becomes(change, now)

  // A row changes only if it's a draft that stood on that page. It keeps its id and its status, and
  // makes the same edits to the very same lines.
  claim every key: (Text, Text) {
    state.targets.row(key) == (old state).targets.row(key)
      or (waiting_pair((old state).targets.row(key), state.targets.row(key))
          is some((first, second))
        and key.1 == version
        and first.basis.page_id == page_id
        and first.basis.revision == was.revision
        and second.basis.revision == now.revision
        and now.revision != was.revision
        and second.is_same_draft(first)
        and shifts.are_same_edits(change, was.lines(), first.edits, second.edits))
  }

  // Nor does a draft follow to a page where it would take away a moved line's last copy.
  claim every key: (Text, Text) {
    state.targets.row(key) == (old state).targets.row(key)
      or (state.targets.row(key) is some(:draft(moved) | :accepted(moved))
        and loses_no_moved_line(old state, key.0, moved, now.lines()))
  }

  claim identical(state, State { ..old state, targets: state.targets })

  waiting = state.targets.all_with_key(it => it.waiting, (version, page_id, was.revision)).keys()
  if waiting.is_empty() or now.revision == was.revision { return }

  (old_lines, new_lines) = (was.lines(), now.lines())
  shift = Shift(old_lines, change, new_lines)
  var copies = Copies(new_lines)
  before = copy state
  for key in waiting {
    invariant copies.page == new_lines
    invariant every other: (Text, Text) {
      state.targets.row(other) == before.targets.row(other)
        or (state.targets.row(other) is some(:draft(saved) | :accepted(saved))
          and loses_no_moved_line(before, other.0, saved, new_lines))
    }

    moved: Target = match before.targets.get(key) {
      some(:draft(draft)) =>
        :draft(followed(before, key.0, draft, shift, edit copies, now.revision) else continue)
      some(:accepted(draft)) =>
        :accepted(followed(before, key.0, draft, shift, edit copies, now.revision) else continue)
      else => panic("only an unpublished draft waits")
    }

    state.targets.put(key, moved)
  }
}

spec fn is_left_alone(before: State, after: State, fix_id: Str, version: Str) -> Bool {
  after.targets.row((fix_id, version)) == before.targets.row((fix_id, version)) and every id: Text {
    after.pages.row((version, id)) == before.pages.row((version, id))
  }
}

// Whether the version's accepted draft was published, on its own page and no other.
spec fn is_newly_published(before: State, after: State, fix_id: Str, version: Str) -> Bool {
  before.targets.row((fix_id, version)) is some(:accepted(draft))
    and after.targets.row((fix_id, version)) == some(:published(draft))
    and before.pages.row((version, draft.basis.page_id)) is some(was)
    and after.pages.row((version, draft.basis.page_id)) is some(saved)
    and saved.path == was.path
    and was.body.becomes(draft.edits, saved.body)
    and every id: Text {
      id == draft.basis.page_id or after.pages.row((version, id)) == before.pages.row((version, id))
    }
}

// Whether this is a draft that has kept its status, and gone with its page to a new revision.
spec fn has_followed(before: State, after: State, key: (Text, Text)) -> Bool {
  waiting_pair(before.targets.row(key), after.targets.row(key)) is some((was, now))
    and follows_page(before, after, key.1, was, now)
}

// Publishes the fix's draft in each of these versions, unless that's been done. Each draft is
// checked against the State as it was before any of them.
pub fn publish(edit state: State, fix_id: Str, fix: Fix, versions: Set<Text>, now: Moment) {
  // Each version that's named ends up published, and no other is touched.
  claim if succeeds {
    every name: Text {
      if versions.has(name) and (old state).targets.row((fix_id, name)) is not some(:published(_)) {
        is_newly_published(old state, state, fix_id, name)
      } else {
        is_left_alone(old state, state, fix_id, name)
      }
    }
  }

  // Another fix's row changes only if its draft follows a page that this one is published on.
  claim every key: (Text, Text) {
    key.0 == fix_id
      or state.targets.row(key) == (old state).targets.row(key)
      or (versions.has(key.1) and has_followed(old state, state, key))
  }

  before = copy state
  for version in versions {
    invariant every key: (Text, Text) {
      key.0 == fix_id
        or state.targets.row(key) == before.targets.row(key)
        or (versions.has(key.1) and not _rest.has(key.1) and has_followed(before, state, key))
    }

    invariant every name: Text {
      if versions.has(name)
          and not _rest.has(name)
          and before.targets.row((fix_id, name)) is not some(:published(_)) {
        is_newly_published(before, state, fix_id, name)
      } else {
        is_left_alone(before, state, fix_id, name)
      }
    }

    target = before.targets.get((fix_id, version))
    if target is some(:published(_)) { continue }
    some(:accepted(draft)) = target else fail error.conflict(
      "a draft has to be accepted before it's published",
      code: "not_accepted",
    )

    page = edited_page(before, version, draft)
    state.save_page(version, draft.basis.page_id, page)
    state.targets.put((fix_id, version), :published(draft))
    state.corrections.insert((version, fix_id), Correction {
      number: before.corrections.count_under(version) + 1,
      summary: fix.summary,
      page_id: draft.basis.page_id,
      path: page.path,
      edits: draft.edits,
      published_at: now,
    })

    was = before.unchanged_page(version, draft.basis) else panic("that page was just edited")
    follow(edit state, version, draft.basis.page_id, was.body, draft.edits, page.body)
  }
}
