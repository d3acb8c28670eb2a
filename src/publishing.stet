// Publishing a fix's accepted drafts, each on its page and in its version's list of corrections.
import error
import ./drafts
import ./following
import ./records { Correction, Fix }
import ./state { State, is_same_draft_at_new_revision }

spec fn is_version_unchanged(before: State, after: State, fix_id: Str, version: Str) -> Bool {
  after.targets.row((fix_id, version)) == before.targets.row((fix_id, version)) and every id: Text {
    after.pages.row((version, id)) == before.pages.row((version, id))
  }
}

// Whether the version's accepted draft was published, on its own page and no other.
spec fn is_newly_published(before: State, after: State, fix_id: Str, version: Str) -> Bool {
  before.targets.row((fix_id, version)) is some(:accepted(draft))
    and after.targets.row((fix_id, version)) == some(:published(draft))
    and before.pages.row((version, draft.basis.page_id)) is some(was)
    and after.pages.row((version, draft.basis.page_id)) is some(saved)
    and saved.path == was.path
    and was.body.becomes(draft.edits, saved.body)
    and every id: Text {
      id == draft.basis.page_id or after.pages.row((version, id)) == before.pages.row((version, id))
    }
}

// Whether this is a draft that has kept its status, and gone with its page to a new revision.
spec fn is_still_waiting(before: State, after: State, key: (Text, Text)) -> Bool {
  following.waiting_pair(before.targets.row(key), after.targets.row(key)) is some((was, now))
    and is_same_draft_at_new_revision(before, after, key.1, was, now)
}

// Publishes the fix's draft in each of these versions, unless that's been done. Each draft is
// checked against the State as it was before any of them.
pub fn publish(edit state: State, fix_id: Str, fix: Fix, versions: Set<Text>, now: Moment) {
  // Each version that's named ends up published, and no other is touched.
  claim if succeeds {
    every name: Text {
      if versions.has(name) and (old state).targets.row((fix_id, name)) is not some(:published(_)) {
        is_newly_published(old state, state, fix_id, name)
      } else {
        is_version_unchanged(old state, state, fix_id, name)
      }
    }
  }

  // Another fix's row changes only if its draft follows a page that this one is published on.
  claim every key: (Text, Text) {
    key.0 == fix_id
      or state.targets.row(key) == (old state).targets.row(key)
      or (versions.has(key.1) and is_still_waiting(old state, state, key))
  }

  before = copy state
  for version in versions {
    invariant every key: (Text, Text) {
      key.0 == fix_id
        or state.targets.row(key) == before.targets.row(key)
        or (versions.has(key.1) and not _rest.has(key.1) and is_still_waiting(before, state, key))
    }

    invariant every name: Text {
      if versions.has(name)
          and not _rest.has(name)
          and before.targets.row((fix_id, name)) is not some(:published(_)) {
        is_newly_published(before, state, fix_id, name)
      } else {
        is_version_unchanged(before, state, fix_id, name)
      }
    }

    target = before.targets.get((fix_id, version))
    if target is some(:published(_)) { continue }
    some(:accepted(draft)) = target else fail error.conflict(
      "a draft has to be accepted before it's published",
      code: "not_accepted",
    )

    page = drafts.edited_page(before, version, draft)
    state.save_page(version, draft.basis.page_id, page)
    state.targets.put((fix_id, version), :published(draft))
    state.corrections.insert((version, fix_id), Correction {
      number: before.corrections.count_under(version) + 1,
      summary: fix.summary,
      page_id: draft.basis.page_id,
      path: page.path,
      edits: draft.edits,
      published_at: now,
    })

    was = before.unchanged_page(version, draft.basis) else panic("that page was just edited")
    following.update_drafts(
      edit state,
      version,
      draft.basis.page_id,
      was.body,
      draft.edits,
      page.body,
    )
  }
}
