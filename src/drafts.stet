// What people decide about a fix's drafts: making one by hand, rejecting and accepting.
import error
import ./body
import ./edits { Edit }
import ./records { Basis, Draft }
import ./state { Page, State }

// Returns the version that this draft is for.
pub fn version_of(state: State, fix_id: Str, draft_id: Str) -> Text {
  claim if succeeds {
    state.targets.row((fix_id, result)) is some(target)
      and target.to_draft() is some(draft)
      and draft.id == draft_id
  }

  for row in state.targets.all().under(fix_id) {
    if row.value().to_draft()?.id == some(draft_id) { return row.key().1 }
  }

  fail error.conflict("the fix has no such draft, so it may have been replaced", code: "no_draft")
}

// Returns the draft's page as the draft would leave it. Fails if the draft is stale.
pub fn edited_page(state: State, version: Str, draft: Draft) -> Page {
  claim if succeeds {
    state.pages.row((version, draft.basis.page_id)) is some(was)
      and was.body.revision == draft.basis.revision
      and result.path == was.path
      and was.body.becomes(draft.edits, result.body)
  }

  state.check_supported(version)
  page = state.unchanged_page(version, draft.basis)
    else fail error.conflict("a draft's page has changed, so carry the fix again", code: "stale")

  Page { ..page, body: body.of_lines(edits.apply(page.body.lines(), draft.edits)) }
}

fn check_undecided(state: State, fix_id: Str, version: Str) {
  state.check_supported(version)
  if state.targets.get((fix_id, version)) is some(:published(_)) {
    fail error.conflict("the fix is published in that version", code: "published")
  }
}

// Checks a person's own edits to the page at `path`, which they saw at `revision`.
pub fn by_hand(
  state: State,
  version: Str,
  path: Str,
  revision: Str,
  made: [Edit],
  id: Str,
) -> Draft {
  (page_id, page) = error.found(state.page_at(version, path))
  page.body.check_revision(revision)
  (lines, ordered) = (page.body.lines(), edits.in_order(made))
  if not edits.fit(ordered, lines) {
    fail error.bad_request("the edits overlap, or don't match the page's lines", code: "bad_edits")
  }

  if not made.all(one => one.added.all(line => body.is_one_line(line))) {
    fail error.bad_request("a line can't have a line break in it", code: "bad_edits")
  }

  if body.of_lines(edits.apply(lines, ordered)) == page.body {
    fail error.bad_request("the edits change nothing", code: "no_change")
  }

  Draft { id, basis: Basis { page_id, path, revision }, edits: ordered, is_by_hand: true }
}

// Replaces whatever the fix has in this version. The new draft still has to be accepted.
pub fn propose(edit state: State, fix_id: Str, version: Str, draft: Draft) {
  check_undecided(state, fix_id, version)
  state.targets.put((fix_id, version), :draft(draft))
}

pub fn reject(edit state: State, fix_id: Str, version: Str) {
  check_undecided(state, fix_id, version)
  state.targets.put((fix_id, version), :rejected)
}

// Passes over a draft that's accepted or published already.
pub fn accept(edit state: State, fix_id: Str, draft_ids: [Text]) {
  // Only a draft that's named is accepted, and nothing else changes about any fix.
  claim every key: (Text, Text) {
    state.targets.row(key) == (old state).targets.row(key)
      or (key.0 == fix_id
        and state.targets.row(key) is some(:accepted(named))
        and draft_ids.has(named.id))
  }

  before = copy state
  for draft_id in draft_ids {
    version = version_of(before, fix_id, draft_id)
    some(:draft(draft)) = before.targets.get((fix_id, version)) else continue
    _ = edited_page(before, version, draft)
    state.targets.put((fix_id, version), :accepted(draft))
  }
}
