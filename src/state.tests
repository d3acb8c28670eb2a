// These tests break each rule in `State.rules` on purpose. The routes never do, so nothing else
// would notice if a rule were weakened or removed.
import ./edits { Edit }
import ./records { Draft }
import ./roles { Role }

const supported = Version { created_at: Moment.epoch() }
const retired = Version { created_at: Moment.epoch(), retired_at: Moment.epoch() }
const typo_fix = Edit { start: 0, removed: ["teh"], added: ["the"] }

fn page(text: Str) -> Page { Page { path: "p", body: body.parse(text) } }

fn draft_for(text: Str) -> Draft {
  Draft {
    id: "d",
    basis: Basis { page_id: "p", path: "p", revision: page(text).body.revision },
    edits: [typo_fix],
  }
}

fn list_correction(edit state: State, version: Str, fix: Str) {
  number = state.corrections.size() + 1
  state.corrections.put((version, fix), Correction {
    number,
    summary: "Typo",
    page_id: "p",
    path: "p",
    edits: [typo_fix],
    published_at: Moment.epoch(),
  })
}

fn mark_published(edit state: State, version: Str, fix: Str) {
  draft = state.targets.get((fix, version))?.to_draft() else panic("the sample has that draft")
  state.targets.put((fix, version), :published(draft))
}

fn publish(edit state: State, version: Str, fix: Str) {
  mark_published(edit state, version, fix)
  list_correction(edit state, version, fix)
  state.pages.put((version, "p"), page("the\nend"))
}

fn fix_by(author: Str) -> Fix {
  Fix {
    author_id: author,
    author_name: author,
    summary: "Typo",
    version: "new",
    basis: draft_for("teh\nend").basis,
    changes: [],
    created_at: Moment.epoch(),
  }
}

fn mend(edit state: State, fix: Str) {
  expect state.fixes.update(fix, row => { row.summary = "Mended" })
}

// Each fix is named for how it stands.
fn sample() -> State {
  var state = State {}
  state.versions.put("old", retired)
  state.versions.put("new", supported)
  state.versions.put("next", supported)
  for version in ["old", "new", "next"] {
    state.pages.put((version, "p"), page("teh\nend"))
    state.pages.put((version, "q"), Page { ..page("teh\nend"), path: "q" })
    state.targets.put(("accepted", version), :accepted(draft_for("teh\nend")))
  }

  state.fixes.put("draft", fix_by("ann"))
  state.fixes.put("accepted", fix_by("bo"))
  state.fixes.put("published", fix_by("ann"))
  state.targets.put(("draft", "new"), :draft(draft_for("teh\nend")))
  state.targets.put(("conflict", "new"), :conflict(draft_for("teh\nend").basis, []))
  state.targets.put(("fixed", "new"), :already_fixed(draft_for("teh\nend").basis))
  state.targets.put(("rejected", "new"), :rejected)
  state.targets.put(("stale", "new"), :accepted(draft_for("other")))
  for version in ["old", "new"] {
    state.targets.put(("published", version), :published(draft_for("other")))
    list_correction(edit state, version, "published")
  }

  state
}

// Returns the name of the rule that this edit of the sample breaks, or "" if it breaks none.
fn broken_rule(role: Role, make_edit: fn(edit State)) -> Text {
  before = sample()
  var after = copy before, tx = saved_state.fake_tx("ann", Moment.epoch(), role.level)
  make_edit(edit after)
  saved_state.run_rules(before, after, edit tx)
  if tx.broken_rule is some(broken) { "{broken.text()}" } else { "" }
}

test "a retired version stays retired" {
  rule = "a retired version stays retired"
  expect broken_rule(:admin, state => state.versions.put("old", supported)) == rule
  expect broken_rule(:admin, state => state.versions.remove("old")) == rule
}

test "a retired version is never edited" {
  rule = "a retired version is never edited"
  expect broken_rule(:admin, state => state.pages.put(("new", "p"), page("the"))) == ""
  expect broken_rule(:admin, state => state.pages.put(("old", "p"), page("the"))) == rule
  expect broken_rule(:admin, state => state.pages.remove(("old", "p"))) == rule
  expect broken_rule(:admin, state => publish(edit state, "old", "accepted")) == rule
  expect broken_rule(:admin, state => state.targets.put(("accepted", "old"), :rejected)) == rule
}

test "only a person replaces a rejection, or what was found for an unchanged page" {
  rule = "only a person replaces a rejection, or what was found for an unchanged page"
  carried = Draft { ..draft_for("teh\nend"), id: "again" }
  by_hand = Draft { ..carried, is_by_hand: true }
  expect broken_rule(:editor, state => state.targets.put(("stale", "new"), :draft(carried))) == ""
  for fix in ["draft", "accepted", "conflict", "fixed", "rejected"] {
    expect broken_rule(:editor, state => state.targets.put((fix, "new"), :draft(carried))) == rule
    expect broken_rule(:editor, state => state.targets.put((fix, "new"), :no_page)) == rule
    expect broken_rule(:editor, state => state.targets.remove((fix, "new"))) == rule
    expect broken_rule(:editor, state => state.targets.put((fix, "new"), :draft(by_hand))) == ""
    expect broken_rule(:editor, state => state.targets.put((fix, "new"), :rejected)) == ""
  }
}

test "a draft is accepted just as it was saved" {
  rule = "a draft is accepted just as it was saved"
  saved = draft_for("teh\nend")
  altered = Draft { ..saved, edits: [] }
  expect broken_rule(:editor, state => state.targets.put(("draft", "new"), :accepted(saved))) == ""
  for (fix, draft) in [
    ("draft", altered),
    ("accepted", altered),
    ("stale", saved),
    ("conflict", saved),
  ] {
    expect broken_rule(:editor, state => state.targets.put((fix, "new"), :accepted(draft))) == rule
  }
}

// Revises the page, and gives this fix a draft in place of the one that it has.
fn broken_by_following(fix: Str, draft: Draft) -> Text {
  broken_rule(:editor, state => {
    state.pages.put(("new", "p"), page("top\nteh\nend"))
    state.targets.put((fix, "new"), if fix == "draft" { :draft(draft) } else { :accepted(draft) })
  })
}

test "a draft that follows its page changes only in its revision and its line numbers" {
  (fix, rule) = each(
    ("draft", "only a person replaces a rejection, or what was found for an unchanged page"),
    ("accepted", "a draft is accepted just as it was saved"),
  )

  one = Edit { ..typo_fix, start: 1 }
  moved = Draft { ..draft_for("top\nteh\nend"), edits: [one] }
  expect broken_by_following(fix, moved) == ""
  for altered in [
    Draft { ..moved, id: "again" },
    Draft { ..moved, basis: draft_for("other").basis },
    Draft { ..moved, edits: [] },
    Draft { ..moved, edits: [Edit { ..one, removed: ["top"] }] },
    Draft { ..moved, edits: [Edit { ..one, added: ["a"] }] },
  ] {
    expect broken_by_following(fix, altered) == rule
  }
}

test "an accepted draft doesn't move unless it stood, and its page has changed" {
  rule = "a draft is accepted just as it was saved"
  expect broken_by_following("stale", draft_for("top\nteh\nend")) == rule

  moved = Draft { ..draft_for("teh\nend"), edits: [Edit { ..typo_fix, start: 1 }] }
  expect broken_rule(:editor, state => state.targets.put(("accepted", "new"), :accepted(moved)))
    == rule
}

test "only an accepted draft is published, and that's final" {
  rule = "only an accepted draft is published, and that's final"
  expect broken_rule(:editor, state => publish(edit state, "new", "accepted")) == ""
  expect broken_rule(:editor, state => publish(edit state, "new", "draft")) == rule
  expect broken_rule(:editor, state => state.targets.put(("published", "new"), :no_page)) == rule
}

test "a draft is published only over the text it was prepared from" {
  expect broken_rule(:editor, state => publish(edit state, "new", "stale"))
    == "a draft is published only over the text it was prepared from"
}

test "a version lists just the fixes published in it" {
  rule = "a version lists just the fixes published in it"
  expect broken_rule(:editor, state => mark_published(edit state, "new", "accepted")) == rule
  expect broken_rule(:editor, state => list_correction(edit state, "new", "accepted")) == rule
  expect broken_rule(:editor, state => list_correction(edit state, "new", "published")) == rule
  expect broken_rule(:editor, state => state.corrections.remove(("new", "published"))) == rule
}

// Returns the rule that's broken if this edit is made along with a publication.
fn broken_by_publishing_and(make_edit: fn(edit State)) -> Text {
  broken_rule(:editor, state => {
    publish(edit state, "new", "accepted")
    make_edit(edit state)
  })
}

test "a correction shows the page and the edits of its draft" {
  for (page_id, edits) in [("q", [typo_fix]), ("p", [Edit { ..typo_fix, added: ["a"] }])] {
    expect broken_by_publishing_and(state => {
      _ = state.corrections.update(("new", "accepted"), listed => {
        (listed.page_id, listed.edits) = (page_id, edits)
      })
    }) == "a version lists just the fixes published in it"
  }
}

test "publishing saves the page with just the draft's edits made" {
  rule = "publishing saves the page with just the draft's edits made"
  for saved in [
    page("teh\nend"),
    page("the"),
    page("the\nEnd"),
    Page { ..page("the\nend"), path: "r" },
  ] {
    expect broken_by_publishing_and(state => state.pages.put(("new", "p"), saved)) == rule
  }

  expect broken_by_publishing_and(state => state.pages.remove(("new", "p"))) == rule
}

test "publishing changes no other page" {
  rule = "publishing changes no other page"
  expect broken_by_publishing_and(state => publish(edit state, "next", "accepted")) == ""
  expect broken_by_publishing_and(state => state.pages.remove(("new", "q"))) == rule
  expect broken_by_publishing_and(state => state.pages.put(("next", "p"), page("the\nend"))) == rule
  expect broken_by_publishing_and(state => {
    state.pages.put(("new", "r"), Page { ..page(""), path: "r" })
  }) == rule
}

test "only an editor changes what readers see" {
  rule = "only an editor changes what readers see"
  expect broken_rule(:editor, state => state.versions.put("new", retired)) == ""
  expect broken_rule(:writer, state => state.versions.put("new", retired)) == rule
  expect broken_rule(:writer, state => publish(edit state, "new", "accepted")) == rule
  expect broken_rule(:writer, state => state.pages.put(("new", "p"), page("the"))) == rule
}

test "only its writer or an editor acts on a fix" {
  rule = "only its writer or an editor acts on a fix"
  expect broken_rule(:writer, state => state.targets.put(("draft", "new"), :rejected)) == ""
  expect broken_rule(:editor, state => state.targets.put(("accepted", "new"), :rejected)) == ""
  expect broken_rule(:writer, state => state.targets.put(("accepted", "new"), :rejected)) == rule
  expect broken_rule(:writer, state => state.fixes.put("another", fix_by("ann"))) == ""
  expect broken_rule(:writer, state => state.fixes.put("another", fix_by("bo"))) == rule
  expect broken_rule(:writer, state => mend(edit state, "draft")) == ""
  expect broken_rule(:writer, state => mend(edit state, "accepted")) == rule
}

test "only a fix's summary changes" {
  rule = "only a fix's summary changes"
  expect broken_rule(:admin, state => mend(edit state, "accepted")) == ""
  for altered in [
    Fix { ..fix_by("bo"), summary: "Mended", version: "next" },
    Fix { ..fix_by("bo"), summary: "Mended", page: body.parse("") },
  ] {
    expect broken_rule(:admin, state => state.fixes.put("accepted", altered)) == rule
  }

  expect broken_rule(:admin, state => state.fixes.put("accepted", fix_by("ann"))) == rule
  expect broken_rule(:admin, state => state.fixes.remove("accepted")) == rule
}

// Returns the rule that's broken if this edit is made along with a new summary.
fn broken_by_mending_and(make_edit: fn(edit State)) -> Text {
  broken_rule(:editor, state => {
    mend(edit state, "accepted")
    make_edit(edit state)
  })
}

test "mending a summary changes no page, draft, status or other fix" {
  rule = "mending a summary changes no page, draft, status or other fix"
  expect broken_by_mending_and(state => state.pages.put(("new", "p"), page("the"))) == rule
  expect broken_by_mending_and(state => state.targets.put(("accepted", "new"), :rejected)) == rule
  expect broken_by_mending_and(state => state.versions.put("new", retired)) == rule
  expect broken_by_mending_and(state => mend(edit state, "draft")) == rule
  expect broken_by_mending_and(state => {
    _ = state.corrections.update(("new", "published"), it => { it.summary = "Mended" })
  }) == rule
}

// Gives the correction that's in the sample a new summary, and makes this edit to it too.
fn broken_by_mending_correction(role: Role, version: Str, make_edit: fn(edit Correction)) -> Text {
  broken_rule(role, state => {
    mend(edit state, "published")
    expect state.corrections.update((version, "published"), correction => {
      correction.summary = "Mended"
      make_edit(edit correction)
    })
  })
}

test "only an editor mends a correction, and never in a retired version" {
  expect broken_by_mending_correction(:editor, "new", _ => {}) == ""
  expect broken_by_mending_correction(:writer, "new", _ => {})
    == "only an editor changes what readers see"
  expect broken_by_mending_correction(:admin, "old", _ => {}) == "a retired version is never edited"
}

test "a mended correction keeps its number, its time and its edits" {
  part = each("number", "time", "edits")
  expect broken_by_mending_correction(:editor, "new", correction => match part {
    "number" => correction.number += 1
    "time" => correction.published_at += 1s
    else => correction.edits = []
  }) == "a version lists just the fixes published in it"
}

test "a correction is only given its fix's summary" {
  rule = "a correction is only given its fix's summary"
  expect broken_by_mending_correction(:editor, "new", it => { it.summary = "Other" }) == rule
  expect broken_by_publishing_and(state => {
    _ = state.corrections.update(("new", "accepted"), it => { it.summary = "Other" })
  }) == rule
}

test "a version has a quota of pages and of bytes" {
  set_time_limit(120s)
  (text, count) = each(("", 5_000), ("a".repeat(256 * 1024 - 1), 128))
  filler = body.parse(text)
  var state = State {}
  state.versions.put("new", supported)
  for id in 0..count {
    state.save_page("new", "{id}", Page { path: "{id}", body: filler })
  }

  expect state.save_page("new", "p", page("a")) fails error.Error { status: 409, .. }
}
