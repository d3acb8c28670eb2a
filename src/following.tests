// How drafts follow their page. Fixes are written in version 6, and the drafts are version 5's.
import server/scenarios { Reply, TestClient, anonymous, kill, start }
import ./scenes {
  accept_and_publish, admin, carry_again, fix_guide, guide, intro_fixed, logs_fixed, page_text,
  port_fixed, revise_guide, shown, upgrade, with_guide,
}

with scenarios

// Returns the status, and unless that's stale, the line of each edit, as in "accepted at 5, 9".
fn standing(editor: TestClient, fix: Reply) -> Text {
  now = shown(editor, fix)
  status = now.text_at("versions.0.status")
  if status == "stale" { return status }
  expect now.text_at("versions.0.draft") == fix.text_at("versions.0.draft")
  expect now.text_at("versions.0.revision") == scenes.read_page("5", "guide.md").text_at("revision")
  "{status} at {scenes.column(now, "versions.0.edits", "line").join(", ")}"
}

fn accepted(editor: TestClient, text: Str) -> Reply {
  scenes.accept(editor, fix_guide(editor, text), ["5"])
}

fn publish_in_5(editor: TestClient, fix: Reply) {
  expect scenes.publish(editor, fix, ["5"]).status() == 200
}

// Returns the text with a line added before the one that begins with `next`.
fn adding(text: Str, line: Str, next: Str) -> Text { text.replace(next, "{line}\n{next}") }

test "drafts follow a publication, and are published by the ids that they had" {
  with_guide(guide, () => {
    ada = admin()
    (intro, port, logs) = (
      accepted(ada, intro_fixed(guide)),
      accepted(ada, port_fixed(guide)),
      accepted(ada, logs_fixed(guide)),
    )
    publish_in_5(ada, intro)
    expect standing(ada, port) == "accepted at 6" and standing(ada, logs) == "accepted at 9"
    expect shown(ada, port).json_at("versions.1") == port.json_at("versions.1")

    followed = [shown(ada, port).body, shown(ada, logs).body]
    expect [carry_again(ada, port).body, carry_again(ada, logs).body] == followed
    kill()
    start([])
    expect [shown(ada, port).body, shown(ada, logs).body] == followed

    publish_in_5(ada, port)
    publish_in_5(ada, logs)
    expect page_text("5", "guide.md") == intro_fixed(port_fixed(logs_fixed(guide)))
    listed = anonymous().get("/versions/5/corrections")
    expect List.filled_by(3, at => listed.int_at("corrections.{at}.edits.0.line")) == [9, 6, 2]
  })
}

test "publishing in any order gives the same page, in each version" {
  order = each([0, 1, 2], [0, 2, 1], [1, 0, 2], [1, 2, 0], [2, 0, 1], [2, 1, 0])
  with_guide("Old\n{guide}", () => {
    ada = admin()
    fixes =
      [intro_fixed(guide), port_fixed(guide), logs_fixed(guide)].map(text => fix_guide(ada, text))
    for at in order { accept_and_publish(ada, fixes[at], ["5", "6"]) }
    expect page_text("6", "guide.md") == intro_fixed(port_fixed(logs_fixed(guide)))
    expect page_text("5", "guide.md") == "Old\n{page_text("6", "guide.md")}"
  })
}

test "a draft by hand follows a revision, and a conflict doesn't" {
  older = guide.replace("8080", "80")
  with_guide(older, () => {
    ada = admin()
    (left, port) = (fix_guide(ada, port_fixed(guide)), fix_guide(ada, port_fixed(guide)))
    expect scenes.statuses(left) == "5 conflict, 6 draft"
    made = `[{"line":5,"remove":["The usual port is 80."],"insert":["The usual port is 443."]}]`
    resolved = scenes.resolve(ada, port, "5", "guide.md", made)

    revise_guide(ada, "One\nTwo\n{older}")
    expect standing(ada, resolved) == "draft at 7" and standing(ada, left) == "stale"
    expect ada.get("/fixes/{port.text_at("id")}/versions/5/preview").text_at("text")
      == "One\nTwo\n{older.replace("80", "443")}"
  })
}

test "a draft follows a revision that's just outside its stretch" {
  (revised, line) = each(
    (guide.replace("It reads", "It loads"), 5),
    (guide.replace("## Logs", "## Logging"), 5),
    (adding(guide, "Then it listens.", "## Ports"), 6),
    (guide, 5),
  )

  with_guide(guide, () => {
    ada = admin()
    port = accepted(ada, port_fixed(guide))
    revise_guide(ada, revised)
    expect standing(ada, port) == "accepted at {line}"
  })
}

test "a revision inside its stretch makes a draft stale, until the old text is back" {
  revised = each(
    guide.replace("## Ports", "## Network"),
    guide.replace("usual", "default"),
    guide.replace("Open it", "Allow it"),
    adding(guide, "It can be changed.", "Open it"),
  )

  with_guide(guide, () => {
    ada = admin()
    port = accepted(ada, port_fixed(guide))
    revise_guide(ada, revised)
    refusal = scenes.publish(ada, port, ["5"])
    expect standing(ada, port) == "stale"
    expect refusal.status() == 409 and refusal.text_at("error") == "stale"

    // It follows nothing while it's stale, even if its stretch is whole again.
    revise_guide(ada, "One\n{guide}")
    expect standing(ada, port) == "stale"
    revise_guide(ada, guide)
    expect standing(ada, port) == "accepted at 5"
  })
}

test "each edit of a draft moves by itself, and one that can't makes it all stale" {
  (revised, wanted) = each(
    (adding(guide, "Restart it then.", "## Logs"), "draft at 5, 9"),
    (guide.replace("at night", "each week"), "stale"),
  )

  with_guide(guide, () => {
    ada = admin()
    both = fix_guide(ada, port_fixed(logs_fixed(guide)))
    revise_guide(ada, revised)
    expect standing(ada, both) == wanted
  })
}

const ports = "## Ports\nThe usual port is 8080.\nOpen it in the firewall.\n"

test "a new copy of its stretch makes a draft stale" {
  with_guide(guide, () => {
    ada = admin()
    (port, logs) = (fix_guide(ada, port_fixed(guide)), fix_guide(ada, logs_fixed(guide)))
    revise_guide(ada, guide + ports)
    expect standing(ada, port) == "stale" and standing(ada, logs) == "draft at 8"
  })
}

test "a draft stays with the copy that it was made for" {
  with_guide(guide + ports, () => {
    ada = admin()
    made = `[{"line":11,"remove":["The usual port is 8080."],"insert":["The usual port is 8443."]}]`
    port = scenes.resolve(ada, fix_guide(ada, port_fixed(guide)), "5", "guide.md", made)
    publish_in_5(ada, accepted(ada, intro_fixed(guide)))
    expect standing(ada, port) == "draft at 12"

    accept_and_publish(ada, port, ["5"])
    expect page_text("5", "guide.md") == intro_fixed(guide) + port_fixed(ports)
  })
}

test "a draft that adds a line follows, until a change adds that line too" {
  restart = "Restart after each change."
  with_guide(guide, () => {
    ada = admin()
    (restarts, same) =
      (fix_guide(ada, adding(guide, restart, "## Logs")), fix_guide(ada, intro_fixed(guide)))
    expect standing(ada, restarts) == "draft at 7"

    publish_in_5(ada, accepted(ada, intro_fixed(guide)))
    expect standing(ada, restarts) == "draft at 8" and standing(ada, same) == "stale"
    expect carry_again(ada, same).text_at("versions.0.status") == "already_fixed"

    revise_guide(ada, intro_fixed(guide) + restart)
    expect standing(ada, restarts) == "stale"
  })
}

test "a draft follows only its own page, under any name, and is stale once that's deleted" {
  with_guide(guide, () => {
    ada = admin()
    port = fix_guide(ada, port_fixed(guide))
    _ = scenes.add_page(ada, "5", "twin.md", guide)
    _ = scenes.revise_page(ada, "5", "twin.md", "One\n{guide}")
    _ = scenes.revise_page(ada, "6", "guide.md", "One\n{guide}")
    expect standing(ada, port) == "draft at 5"

    _ = scenes.rename_page(ada, "5", "guide.md", "other.md")
    _ = scenes.revise_page(ada, "5", "other.md", "One\n{guide}")
    _ = scenes.rename_page(ada, "5", "other.md", "guide.md")
    expect standing(ada, port) == "draft at 6"

    _ = ada.delete("/versions/5/pages/guide.md")
    expect standing(ada, port) == "stale"
  })
}

test "a change isn't refused for leaving too little room for a waiting draft" {
  set_time_limit(120s)
  with_guide(guide, () => {
    ada = admin()
    intro = accepted(ada, intro_fixed(guide))
    revise_guide(ada, guide + "\n".repeat(9_991))
    expect standing(ada, intro) == "accepted at 2"
    expect scenes.publish(ada, intro, ["5"]).text_at("error") == "page_too_large"
  })
}

const index_step = "Back up the search index.\n"
const database_step = "Back up the user database.\n"

fn notes(line: Str = "\n") -> Text { "# Notes\nRead the release notes.\n{line}That is all.\n" }

// The fix swaps two similar steps. Version 5 has one of them only in its notes, far from the edits.
test "only a draft by hand follows to a page that has lost a line which the fix moves" {
  similar = "Now back up the user database.\n"
  texts = [
    ("5", upgrade(index_step, similar) + notes(database_step)),
    ("6", upgrade(index_step, database_step) + notes()),
  ]

  scenes.with_versions(texts, () => {
    ada = admin()
    carried = fix_guide(ada, upgrade(database_step, index_step) + notes())
    other = fix_guide(ada, upgrade(database_step, index_step) + notes())
    chosen = scenes.resolve(ada, other, "5", "guide.md", other.json_at("versions.0.edits"))

    revise_guide(ada, upgrade(index_step, similar) + notes("Tip: {database_step}"))
    expect standing(ada, carried) == "draft at 4, 7"
    revise_guide(ada, upgrade(index_step, similar) + notes())
    expect standing(ada, carried) == "stale" and standing(ada, chosen) == "draft at 4, 7"
    expect carry_again(ada, carried).text_at("versions.0.status") == "conflict"
  })
}

test "a draft that moves a line follows like any other" {
  with_guide(guide, () => {
    ada = admin()
    line = "It reads its settings first."
    moved = fix_guide(ada, adding(guide.replace("{line}\n", ""), line, "## Logs"))
    revise_guide(ada, "One\n{guide}")
    expect standing(ada, moved) == "draft at 4, 8"
  })
}

const backup = "Back up your data before you begin.\n"

fn steps(early: Str, late: Str) -> Text {
  "# Upgrade\n{early}Download the new package.\nCheck its signature.\nStop the running server.\n"
    + "Install the package.\nStart it again.\n{late}Read the log for errors.\n"
}

// The fix moves the backup to the top. Version 5 has it in both places, so its draft only removes.
fn with_half_a_move(scene: fn(TestClient, Reply)) {
  scenes.with_versions([("5", steps(backup, backup)), ("6", steps("", backup))], () => {
    ada = admin()
    fix = fix_guide(ada, steps(backup, ""))
    expect fix.json_at("versions.0.edits")
      == `[{"line":8,"remove":["Back up your data before you begin."],"insert":[]}]`

    scene(ada, fix)
  })
}

test "a draft follows a change to an already fixed passage, while the moved line has another copy" {
  (revised, wanted) = each(
    (steps(backup, backup).replace("# Upgrade", "# Upgrading"), "draft at 8"),
    (steps("- Back up your data, before you begin!\n", backup), "draft at 8"),
    (steps("", backup) + backup, "draft at 7"),
    (steps(backup.replace("Back", "back"), backup), "stale"),
    (steps(backup.replace("begin", "begin to upgrade"), backup), "stale"),
  )

  with_half_a_move((ada, fix) => {
    revise_guide(ada, revised)
    expect standing(ada, fix) == wanted
  })
}

test "a draft goes stale rather than take away the last copy of a moved line, unless it's by hand" {
  is_published = each(false, true)
  with_half_a_move((ada, fix) => {
    other = fix_guide(ada, steps(backup, ""))
    chosen = scenes.resolve(ada, other, "5", "guide.md", other.json_at("versions.0.edits"))
    if is_published {
      _ = scenes.accept(ada, fix, ["5"])
      accept_and_publish(ada, scenes.submit(ada, "5", "guide.md", steps("", backup)), ["5"])
    } else {
      revise_guide(ada, steps("", backup))
    }

    expect standing(ada, fix) == "stale" and standing(ada, chosen) == "draft at 7"
    again = carry_again(ada, fix)
    expect standing(ada, again) == "draft at 2, 7"
    expect again.json_at("versions.0.edits") == fix.json_at("edits")
    accept_and_publish(ada, again, ["5"])
    expect page_text("5", "guide.md") == steps(backup, "")
  })
}

// Accepts the fix from `page` to `fixed`, changes the page, and says how the draft stands. A stale
// one can't be published.
fn expect_after_change(page: Str, fixed: Str, changed: Str, wanted: Str) {
  is_published = each(false, true)
  scenes.with_versions([("5", page), ("6", page)], () => {
    ada = admin()
    fix = accepted(ada, fixed)
    if is_published {
      accept_and_publish(ada, scenes.submit(ada, "5", "guide.md", changed), ["5"])
    } else {
      revise_guide(ada, changed)
    }

    expect standing(ada, fix) == wanted
    expect scenes.publish(ada, fix, ["5"]).status() == if wanted == "stale" { 409 } else { 200 }
  })
}

fn installing(system: Str, user: Str = "root") -> Text {
  "## {system}\nUnpack the package.\nRun the installer as {user}.\nStart the server.\n"
}

test "a draft isn't published in a similar section that has taken the place of its own" {
  page = installing("Windows") + installing("Linux")
  (changed, wanted) = each(
    (installing("Linux") + installing("macOS"), "stale"),
    (installing("On Linux") + installing("On Windows"), "stale"),
    ("# Install\n{page}", "accepted at 4"),
  )

  fixed = installing("Windows", "Administrator") + installing("Linux")
  expect_after_change(page, fixed, changed, wanted)
}

test "a paragraph isn't added to a section that has taken the place of its own" {
  cache = "## Cache\n\nThe cache is kept in /var/cache.\n\n"
  records = "## Database\n\nAll of your records go to /srv/db.\n\n"
  logs = "## Logs\n\nLogs are kept for a week.\n"
  (changed, wanted) = each(
    (records + logs, "stale"),
    ("{records}{logs}\n{cache.trim()}", "stale"),
    (cache.replace("Cache", "Caching") + logs, "accepted at 5"),
    (cache + logs.replace("week", "month"), "accepted at 5"),
  )

  fixed = "{cache}You can delete this folder at any time.\n\n{logs}"
  expect_after_change(cache + logs, fixed, changed, wanted)
}
