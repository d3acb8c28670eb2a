// The rules that every change to the stored data has to pass.
part of state

fn keeps_retired_versions(before: State, after: State) -> Bool {
  pages =
    after.pages.all_changes(before.pages, ((version, _), _, _) => not before.is_retired(version))
  corrections = after.corrections.all_changes(before.corrections, ((version, _), _, _) => {
    not before.is_retired(version)
  })

  targets = after.targets.all_changes(before.targets, ((_, version), _, _) => {
    not before.is_retired(version)
  })

  pages and corrections and targets
}

fn keeps_fixes(before: State, after: State) -> Bool {
  after.fixes.all_changes(before.fixes, (_, was, now) => {
    earlier = was else return true
    now is some(later) and later.is_same_fix(earlier)
  })
}

// A status is worked out from the versions, the pages and the targets.
fn mends_nothing_else(before: State, after: State) -> Bool {
  after.fixes.all_changes(before.fixes, (id, was, _) => {
    was is none
      or (after.versions.all_changes(before.versions, (_, _, _) => false)
        and after.pages.all_changes(before.pages, (_, _, _) => false)
        and after.targets.all_changes(before.targets, (_, _, _) => false)
        and after.fixes.all_changes(before.fixes, (other, _, _) => other == id)
        and after.corrections.all_changes(before.corrections, ((_, fix), _, _) => fix == id))
  })
}

fn accepts_only_drafts(before: State, after: State) -> Bool {
  after.targets.all_changes(before.targets, ((_, version), was, now) => match now {
    some(:accepted(draft)) => was == some(:draft(draft))
      or (was is some(:accepted(earlier))
        and is_same_draft_at_new_revision(before, after, version, earlier, draft))
    else => true
  })
}

fn publishes_only_accepted(before: State, after: State) -> Bool {
  after.targets.all_changes(before.targets, (_, was, now) => match now {
    some(:published(draft)) => was == some(:accepted(draft))
    else => was is not some(:published(_))
  })
}

// The rules don't call `unchanged_page`, or a mistake there would be in them too.
fn is_current(state: State, version: Str, basis: Basis) -> Bool {
  state.pages.read((version, basis.page_id), page => page.body.revision == basis.revision) == true
}

// Whether a draft that wasn't stale has gone with its page to a new revision, and is still the same
// draft. `following.update_drafts` has the claim about its line numbers.
pub fn is_same_draft_at_new_revision(
  before: State,
  after: State,
  version: Str,
  was: Draft,
  now: Draft,
) -> Bool {
  is_current(before, version, was.basis)
    and is_current(after, version, now.basis)
    and now.basis.revision != was.basis.revision
    and now.is_same_draft(was)
}

pub fn still_stands(state: State, version: Str, target: Target) -> Bool {
  match target {
    :no_page => false
    :already_fixed(basis) | :conflict(basis, _) => is_current(state, version, basis)
    :draft(draft) | :accepted(draft) => is_current(state, version, draft.basis)
    :published(_) | :rejected => true
  }
}

fn keeps_what_stands(before: State, after: State) -> Bool {
  after.targets.all_changes(before.targets, ((_, version), was, now) => {
    earlier = was else return true
    if not still_stands(before, version, earlier) { return true }
    later = now else return false
    later.is_decision()
      or (earlier is :draft(first)
        and later is :draft(second)
        and is_same_draft_at_new_revision(before, after, version, first, second))
  })
}

fn overwrites_nothing(before: State, after: State) -> Bool {
  after.targets.all_changes(before.targets, ((_, version), _, now) => match now {
    some(:published(draft)) => is_current(before, version, draft.basis)
    else => true
  })
}

fn saves_the_drafts_edits(before: State, after: State) -> Bool {
  after.targets.all_changes(before.targets, ((_, version), _, now) => match now {
    some(:published(draft)) => before.pages.get((version, draft.basis.page_id)) is some(was)
      and after.pages.get((version, draft.basis.page_id)) is some(saved)
      and saved.path == was.path
      and was.body.is_edited_into(draft.edits, saved.body)
    else => true
  })
}

// Where a change publishes a fix, each page that it touches, in any version, is one that the fix
// has just been published on.
fn keeps_other_pages(before: State, after: State) -> Bool {
  after.targets.all_changes(before.targets, ((fix, _), _, now) => {
    now is not some(:published(_))
      or after.pages.all_changes(before.pages, ((version, id), _, _) => {
        before.targets.get((fix, version)) is some(:accepted(draft))
          and after.targets.get((fix, version)) is some(:published(_))
          and draft.basis.page_id == id
      })
  })
}

fn lists_what_is_published(before: State, after: State) -> Bool {
  all_listed = after.targets.all_changes(before.targets, ((fix, version), _, now) => {
    now is not some(:published(_)) or after.corrections.has((version, fix))
  })

  no_others = after.corrections.all_changes(before.corrections, ((version, fix), was, now) => {
    correction = now else return false
    if was is some(earlier) {
      return correction == Correction { ..earlier, summary: correction.summary }
    }

    after.targets.get((fix, version)) is some(:published(draft))
      and correction.page_id == draft.basis.page_id
      and correction.edits == draft.edits
  })

  all_listed and no_others
}

fn gives_the_fixs_summary(before: State, after: State) -> Bool {
  after.corrections.all_changes(before.corrections, ((_, id), _, now) => {
    correction = now else return true
    after.fixes.read(id, fix => fix.summary == correction.summary) == true
  })
}

fn looks_the_same_to_readers(before: State, after: State) -> Bool {
  after.versions.all_changes(before.versions, (_, _, _) => false)
    and after.pages.all_changes(before.pages, (_, _, _) => false)
    and after.corrections.all_changes(before.corrections, (_, _, _) => false)
}

fn touches_only_fixes_of(user_id: Str, before: State, after: State) -> Bool {
  after.fixes.all_new_values(before.fixes, fix => fix.author_id, author => author == user_id)
    and after.fixes.all_old_rows(before.fixes, fix => fix.author_id == user_id)
    and after.targets.all_changes(before.targets, ((id, _), _, _) => {
      after.fixes.read(id, fix => fix.author_id == user_id) == true
    })
}

pub State is saved_state.Stored {
  keeps_members = true

  // This runs after every change, whichever route made it. If a rule is broken, nothing is saved.
  fn rules(before: State, after: State, edit tx: Tx) {
    // A new table won't compile until it's listed here. Give it a rule if it needs one.
    State { versions, fixes: _, pages: _, page_ids: _, deletions: _, targets: _, corrections: _ } =
      after

    stays_retired = versions.all_old_rows(before.versions, version => version.is_supported())
    kept_retirement = tx.keeps_rule("a retired version stays retired", stays_retired)
    proved require kept_retirement

    kept_retired =
      tx.keeps_rule("a retired version is never edited", keeps_retired_versions(before, after))
    proved require kept_retired

    kept_fixes = tx.keeps_rule("only a fix's summary changes", keeps_fixes(before, after))
    proved require kept_fixes

    kept_rest = tx.keeps_rule(
      "mending a summary changes no page, draft, status or other fix",
      mends_nothing_else(before, after),
    )
    proved require kept_rest

    kept_order = tx.keeps_rule(
      "only an accepted draft is published, and that's final",
      publishes_only_accepted(before, after),
    )
    proved require kept_order

    kept_standing = tx.keeps_rule(
      "only a person replaces a rejection, or what was found for an unchanged page",
      keeps_what_stands(before, after),
    )
    proved require kept_standing

    kept_drafts =
      tx.keeps_rule("a draft is accepted just as it was saved", accepts_only_drafts(before, after))
    proved require kept_drafts

    kept_edits = tx.keeps_rule(
      "a draft is published only over the text it was prepared from",
      overwrites_nothing(before, after),
    )
    proved require kept_edits

    kept_lists = tx.keeps_rule(
      "a version lists just the fixes published in it",
      lists_what_is_published(before, after),
    )
    proved require kept_lists

    kept_summaries = tx.keeps_rule(
      "a correction is only given its fix's summary",
      gives_the_fixs_summary(before, after),
    )
    proved require kept_summaries

    kept_text = tx.keeps_rule(
      "publishing saves the page with just the draft's edits made",
      saves_the_drafts_edits(before, after),
    )
    proved require kept_text

    kept_others =
      tx.keeps_rule("publishing changes no other page", keeps_other_pages(before, after))
    proved require kept_others

    kept_readers = tx.keeps_rule(
      "only an editor changes what readers see",
      tx.role >= roles.editor_level or looks_the_same_to_readers(before, after),
    )
    proved require kept_readers

    kept_owners = tx.keeps_rule(
      "only its writer or an editor acts on a fix",
      tx.role >= roles.editor_level or touches_only_fixes_of(tx.user_id, before, after),
    )
    proved require kept_owners
  }
}
