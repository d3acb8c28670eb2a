// These tests break each rule in `State.rules` on purpose. The routes never do, so nothing else
// would notice if a rule were weakened or removed.
import ./roles { Role }

const supported = Version { created_at: Moment.epoch() }
const retired = Version { created_at: Moment.epoch(), retired_at: Moment.epoch() }

fn page(text: Str) -> Page { Page { path: "p", body: body.parse(text) } }

fn sample() -> State {
  var state = State {}
  state.versions.put("old", retired)
  state.versions.put("new", supported)
  for version in ["old", "new"] { state.pages.put((version, "p"), page("teh")) }
  state
}

// Returns the name of the rule that this edit of the sample breaks, or "" if it breaks none.
fn broken_rule(role: Role, make_edit: fn(edit State)) -> Text {
  before = sample()
  var after = copy before, tx = saved_state.fake_tx("ann", Moment.epoch(), role.level)
  make_edit(edit after)
  saved_state.run_rules(before, after, edit tx)
  if tx.broken_rule is some(broken) { "{broken.text()}" } else { "" }
}

test "a retired version stays retired" {
  rule = "a retired version stays retired"
  expect broken_rule(:admin, state => state.versions.put("old", supported)) == rule
  expect broken_rule(:admin, state => state.versions.remove("old")) == rule
}

test "a retired version is never edited" {
  rule = "a retired version is never edited"
  expect broken_rule(:admin, state => state.pages.put(("new", "p"), page("the"))) == ""
  expect broken_rule(:admin, state => state.pages.put(("old", "p"), page("the"))) == rule
  expect broken_rule(:admin, state => state.pages.remove(("old", "p"))) == rule
}

test "only an editor changes what readers see" {
  rule = "only an editor changes what readers see"
  expect broken_rule(:editor, state => state.versions.put("new", retired)) == ""
  expect broken_rule(:writer, state => state.versions.put("new", retired)) == rule
  expect broken_rule(:writer, state => state.pages.put(("new", "p"), page("the"))) == rule
}

test "a version has a quota of pages and of bytes" {
  set_time_limit(120s)
  (text, count) = each(("", 5_000), ("a".repeat(256 * 1024 - 1), 128))
  filler = body.parse(text)
  var state = State {}
  state.versions.put("new", supported)
  for id in 0..count {
    state.save_page("new", "{id}", Page { path: "{id}", body: filler })
  }

  expect state.save_page("new", "p", page("a")) fails error.Error { status: 409, .. }
}

test "a page is found by its id, and then by its path" {
  var state = State {}
  for (version, id, path) in [
    ("source", "a", "setup"),
    ("source", "b", "history"),
    ("renamed", "a", "install"),
    ("renamed", "c", "setup"),
    ("unlinked", "d", "setup"),
    ("reused", "b", "setup"),
  ] {
    state.pages.put((version, id), Page { path, body: body.parse("") })
  }

  expect state.counterpart("renamed", "source", "a", "setup") is some(("a", _))
  expect state.counterpart("unlinked", "source", "a", "setup") is some(("d", _))
  expect state.counterpart("reused", "source", "a", "setup") is none
  expect state.counterpart("empty", "source", "a", "setup") is none
}
