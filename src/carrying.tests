import server/scenarios { Reply, kill, start }
import ./scenes {
  accept_and_publish, admin, carry_again, corrected, corrections, fix_guide, mistaken, page_text,
  statuses, submit_typo_fix, with_manual, with_versions,
}

with scenarios

test "carrying a fix twice changes nothing further, before or after it's published" {
  with_manual(() => {
    (ada, fix) = (admin(), submit_typo_fix(admin()))
    expect carry_again(ada, fix).body == fix.body

    _ = scenes.accept(ada, fix, ["5", "6"])
    published = scenes.publish(ada, fix, ["6"])
    expect carry_again(ada, fix).body == published.body
    expect page_text("6", "install.md") == corrected and corrections("6") == 1
  })
}

test "the same fix from a second writer finds that it's already made" {
  with_manual(() => {
    (ada, first, second) = (admin(), submit_typo_fix(admin()), submit_typo_fix(admin()))
    accept_and_publish(ada, first, ["4", "5", "6"])
    expect statuses(carry_again(ada, second))
      == "2 conflict, 3 already_fixed, 4 already_fixed, 5 already_fixed, 6 already_fixed"
  })
}

test "a stale draft is prepared again, keeps the newer edit, and has to be accepted again" {
  with_manual(() => {
    (ada, fix) = (admin(), submit_typo_fix(admin()))
    _ = scenes.accept(ada, fix, ["6"])
    other = scenes.submit(ada, "6", "install.md", mistaken.replace("ends", "stops"))
    accept_and_publish(ada, other, ["6"])

    again = carry_again(ada, fix)
    expect statuses(again).ends_with("6 draft")
    expect scenes.publish(ada, fix, ["6"]).text_at("error") == "no_draft"
    expect scenes.publish(ada, again, ["6"]).text_at("error") == "not_accepted"
    accept_and_publish(ada, again, ["6"])
    expect page_text("6", "install.md") == corrected.replace("ends", "stops")
      and corrections("6") == 2
  })
}

test "carrying again reaches new versions and pages, and passes over retired ones" {
  with_manual(() => {
    (ada, fix) = (admin(), submit_typo_fix(admin()))
    _ = scenes.revise_page(ada, "2", "install.md", mistaken)
    _ = scenes.retire(ada, "5")
    _ = scenes.add_version(ada, "7")
    expect statuses(carry_again(ada, fix))
      == "2 draft, 3 already_fixed, 4 draft, 5 retired, 6 draft, 7 no_page"

    _ = scenes.add_page(ada, "7", "install.md", mistaken)
    expect statuses(carry_again(ada, fix)).ends_with("7 draft")
    expect carry_again(scenes.member("wim", "writer"), fix).status() == 404
  })
}

test "a fix is carried on from a version that has since retired" {
  scenes.with_short_guide(() => {
    ada = admin()
    fix = scenes.fix_guide(ada, scenes.short_guide_fixed)
    _ = scenes.retire(ada, "6")
    _ = scenes.copy_version(ada, "6", "7")
    again = carry_again(ada, fix)
    expect statuses(again) == "5 no_page, 6 retired, 7 draft"

    accept_and_publish(ada, again, ["7"])
    expect page_text("7", "guide.md") == scenes.short_guide_fixed
    expect page_text("6", "guide.md") == scenes.short_guide
  })
}

const usr1 = "On SIGUSR1 the server waits 30 seconds and then reopens its logs.\n"
const term = "On SIGTERM the server waits 30 seconds and then closes its sockets.\n"

fn signals(middle: Str) -> Text {
  "# Signals\n\nThe server answers to these signals from the shell.\n{middle}"
    + "Send each signal to the main process and never to a worker.\n"
}

// Returns the reason for the conflict in a fix's nth version, and the line of its first candidate.
fn conflict_in(fix: Reply, nth: Int) -> (Text, Int) {
  passage = "versions.{nth}.passages.0"
  (fix.text_at("{passage}.reason"), fix.int_at("{passage}.candidates.0.line"))
}

test "a version that lacks the passage gets a conflict, whichever value its neighbor has" {
  neighbor = term.replace("30", each("30", "5"))
  texts = [
    ("4", signals(usr1.replace("logs", "files") + neighbor)),
    ("5", signals(neighbor)),
    ("6", signals(usr1 + neighbor)),
  ]

  with_versions(texts, () => {
    fix = fix_guide(admin(), signals(usr1.replace("30", "5") + neighbor))
    expect statuses(fix) == "4 draft, 5 conflict, 6 draft"
    expect conflict_in(fix, 1) == ("uncertain", 4)

    accept_and_publish(admin(), fix, ["4"])
    expect page_text("4", "guide.md")
      == signals("On SIGUSR1 the server waits 5 seconds and then reopens its files.\n{neighbor}")
  })
}

test "carrying again goes by the writer's page as it was when the fix was submitted" {
  with_versions([("5", signals(term)), ("6", signals(usr1 + term))], () => {
    (ada, fixed) = (admin(), usr1.replace("30", "5"))
    fix = fix_guide(ada, signals(fixed + term))
    accept_and_publish(ada, fix, ["6"])
    expect scenes.revise_page(ada, "6", "guide.md", signals(fixed)).status() == 200
    _ = scenes.copy_version(ada, "5", "5.1")
    kill()
    start([])

    again = carry_again(ada, fix)
    expect statuses(again) == "5 conflict, 5.1 conflict, 6 published"
    expect conflict_in(again, 1) == ("uncertain", 4)
  })
}

fn download(line: Str) -> Text {
  "# Download\nGet the archive from the site.\n{line}\nUnpack it anywhere.\n"
}

test "a version that has another number gets a conflict, and no wording is suggested" {
  (line, before, after, theirs) = each(
    ("This manual covers release # of the tool.", "6.2.1", "6.2.3", "5.2.1"),
    ("This manual covers release # of the tool.", "6.2.1", "6.2.3", "5.2.3"),
    ("Point the client at # to begin with.", "10.0.0.1", "10.0.0.2", "172.16.0.1"),
    ("The limit is # requests a day.", "10,000", "20,000", "10,000,000"),
    ("Support ends on # for this release.", "2026-03-15", "2026-03-31", "2025-03-15"),
    ("Support ends on # for this release.", "15/03/2026", "15/03/2027", "01/03/2026"),
    ("Support ends on # for this release.", "15/03/2026", "15/03/2027", "01/03/2027"),
    ("The limit is # requests a day.", "1 000", "2 000", "1 000 000"),
  )

  found = line.replace("#", theirs)
  with_versions([("5", download(found)), ("6", download(line.replace("#", before)))], () => {
    fix = fix_guide(admin(), download(line.replace("#", after)))
    expect statuses(fix) == "5 conflict, 6 draft"
    expect conflict_in(fix, 0) == ("text_differs", 3)
    expect fix.json_at("versions.0.passages.0.candidates")
      == "[\{\"line\":3,\"remove\":[\"{found}\"]\}]"
  })
}

test "a version that has the whole number is corrected in its own words, or is already fixed" {
  (ours, theirs, before, after) = each(
    (
      "This manual covers release # of the tool.",
      "This guide covers release # of the tool.",
      "6.2.1",
      "6.2.3",
    ),
    ("The default port is #.", "The usual port is #.", "8080", "8443"),
    (
      "Support ends on # for this release.",
      "Support ends on # for this edition.",
      "15/03/2026",
      "15/03/2027",
    ),
    (
      "Open the ports 22 80 # in the firewall.",
      "Open the ports 21 80 # in the firewall.",
      "8080",
      "8443",
    ),
  )

  (older, newer) = (download(theirs.replace("#", before)), download(ours.replace("#", before)))
  with_versions([("5", older), ("6", newer)], () => {
    ada = admin()
    fix = fix_guide(ada, download(ours.replace("#", after)))
    accept_and_publish(ada, fix, ["5"])
    expect page_text("5", "guide.md") == download(theirs.replace("#", after))

    _ = scenes.copy_version(ada, "5", "5.1")
    expect statuses(carry_again(ada, fix)) == "5 published, 5.1 already_fixed, 6 draft"
  })
}

test "thousands are one number, whichever space or apostrophe sets them apart" {
  joiner = each(" ", "\u{a0}", "\u{2009}", "\u{202f}", "'", "’")
  page = download("The limit is 1_000_000 requests a day.".replace("_", joiner))
  smaller = download("The limit is 1_000 requests a day.".replace("_", joiner))
  reworded = page.replace("limit", "cap")
  texts = [("3", smaller), ("4", smaller.replace("1", "2")), ("5", reworded), ("6", page)]
  with_versions(texts, () => {
    fix = fix_guide(admin(), page.replace("1", "2"))
    expect statuses(fix) == "3 conflict, 4 conflict, 5 draft, 6 draft"
    for nth in 0..2 { expect conflict_in(fix, nth) == ("text_differs", 3) }

    accept_and_publish(admin(), fix, ["5"])
    expect page_text("5", "guide.md") == reworded.replace("1", "2")
  })
}

test "a version isn't shown as already fixed once its mistake is back" {
  with_manual(() => {
    (ada, fix) = (admin(), submit_typo_fix(admin()))
    _ = scenes.revise_page(ada, "3", "install.md", mistaken)
    expect statuses(scenes.shown(ada, fix)).contains("3 stale")
    expect statuses(carry_again(ada, fix)).contains("3 draft")
  })
}

const back_up = "Back up the search index.\n"

// The steps of an upgrade, with these lines in an early place and a late one.
fn upgrade(early: Str, late: Str) -> Text {
  "# Upgrade\nTell your users about the downtime.\nStop the server on every node.\n{early}"
    + "Install the new package.\nRun the migration tool.\n{late}Start the server again.\n"
}

test "a moved line is added to a version that never had it only if a person chooses that" {
  moved = each("", "- ") + back_up
  with_versions([("5", upgrade("", "")), ("6", upgrade("", back_up))], () => {
    fix = fix_guide(admin(), upgrade(moved, ""))
    expect statuses(fix) == "5 conflict, 6 draft"
    expect conflict_in(fix, 0) == ("uncertain", 4)
    expect fix.text_at("versions.0.passages.1.status") == "already_fixed"

    candidate = fix.json_at("versions.0.passages.0.candidates.0")
    expect candidate == "\{\"line\":4,\"remove\":[],\"insert\":[\"{moved.trim()}\"]\}"
    resolved = scenes.resolve(admin(), fix, "5", "guide.md", "[{candidate}]")
    accept_and_publish(admin(), resolved, ["5"])
    expect page_text("5", "guide.md") == upgrade(moved, "")
  })
}

test "a version that has a moved line ends up with it in just the new place" {
  longer = upgrade("", back_up).replace("Upgrade\n", "Upgrade\nRead this first.\n")
  texts = [
    ("3", longer),
    ("4", upgrade(back_up, "")),
    ("5", upgrade(back_up, back_up)),
    ("6", upgrade("", back_up)),
  ]

  with_versions(texts, () => {
    fix = fix_guide(admin(), upgrade(back_up, ""))

    addition = `{"line":5,"remove":[],"insert":["Back up the search index."]}`
    removal = `{"line":7,"remove":["Back up the search index."],"insert":[]}`
    expect statuses(fix) == "3 draft, 4 already_fixed, 5 draft, 6 draft"
    expect fix.json_at("versions.0.edits") == "[{addition},{removal}]"
    expect fix.json_at("versions.2.edits") == "[{removal}]"
  })
}

test "a new line is added to a version that lacks another which the fix deletes" {
  with_versions([("5", upgrade("", "")), ("6", upgrade("", back_up))], () => {
    fix = fix_guide(admin(), upgrade("Check the free disk space.\n", ""))
    expect statuses(fix) == "5 draft, 6 draft"
    expect fix.json_at("versions.0.edits")
      == `[{"line":4,"remove":[],"insert":["Check the free disk space."]}]`
  })
}

const upgrading =
  "Copy the new package into place, check its signature, and then restart the sevrer."

// The paragraph under its heading, with a line break before these words.
fn upgrade_section(second_line: Str) -> Text {
  "## Upgrade\n{upgrading.replace(" {second_line}", "\n{second_line}")}\n"
}

test "a paragraph that a version has twice, each wrapped in its own way, is left for a person" {
  (ours, flat) = (upgrade_section("restart"), "## Upgrade\n{upgrading}\n")
  narrow = upgrade_section("and then")
  with_versions([("3", narrow + flat), ("4", flat + narrow), ("5", narrow), ("6", ours)], () => {
    fix = fix_guide(admin(), ours.replace("sevrer", "server"))
    expect statuses(fix) == "3 conflict, 4 conflict, 5 draft, 6 draft"
    expect fix.int_at("versions.2.edits.0.line") == 3
    for nth, wanted in [[3, 5], [2, 5]] {
      listed = "versions.{nth}.passages.0.candidates"
      expect conflict_in(fix, nth).0 == "ambiguous"
      expect List.filled_by(2, at => fix.int_at("{listed}.{at}.line")).sorted() == wanted
    }
  })
}

fn building(label: Str, commands: Str) -> Text {
  "## Build\n\nTo build the program, run these commands in a shell:\n\n"
    + "```{label}\n{commands}make install\n```\n\nThen start the server.\n"
}

test "a label for a block's opening fence isn't put on its closing one" {
  commands = "./configure --prefix=/usr\nmake\nmake check\n"
  ours = building("", commands)
  texts = [("3", building("", "")), ("4", ours), ("5", building("bash", "")), ("6", ours)]
  with_versions(texts, () => {
    fix = fix_guide(admin(), building("sh", commands))
    expect statuses(fix) == "3 draft, 4 draft, 5 conflict, 6 draft"
    for nth in 0..2 { expect fix.int_at("versions.{nth}.edits.0.line") == 5 }
  })
}

test "a fix to the line about C++ isn't made in the one about C#" {
  plus = "For C++ projects, wait 30 seconds for the build server.\n"
  sharp = plus.replace("++", "#")
  ours = "# Building\n\nPick the tools for your language.\n{plus}{sharp}"
    + "Then run the tests before you ship.\n"

  texts = [("3", ours), ("4", ours.replace(sharp, "")), ("5", ours.replace(plus, "")), ("6", ours)]
  with_versions(texts, () => {
    fix = fix_guide(admin(), ours.replace(plus, plus.replace("30", "60")))
    expect statuses(fix) == "3 draft, 4 draft, 5 conflict, 6 draft"
    for nth in 0..2 { expect fix.int_at("versions.{nth}.edits.0.line") == 4 }
  })
}

test "a page's missing last words aren't added to a version that has them on a longer line" {
  top = "# Upgrade\nLog in to the server.\n\nCopy the new package into place, check its"
  ours = "{top}\nsignature, and when both are done, restart\n"
  theirs = "{top} signature,\nand when both are done, restart the server.\n"
  with_versions([("4", ours), ("5", theirs), ("6", ours)], () => {
    fix = fix_guide(admin(), "{ours}the server.\n")
    expect statuses(fix) == "4 draft, 5 conflict, 6 draft"
    expect fix.json_at("versions.0.edits") == `[{"line":6,"remove":[],"insert":["the server."]}]`
  })
}

test "a waiting fix reaches a page that its own is linked to" {
  scenes.with_server(() => {
    ada = admin()
    for (version, path) in [("5", "setup.md"), ("6", "install.md")] {
      _ = scenes.add_version(ada, version)
      _ = scenes.add_page(ada, version, path, mistaken)
    }

    _ = scenes.copy_version(ada, "6", "7")
    fix = scenes.accept(ada, submit_typo_fix(ada), ["6", "7"])
    expect statuses(fix) == "5 no_page, 6 accepted, 7 accepted"

    _ = ada.delete("/versions/6/pages/install.md")
    _ = scenes.link_page(ada, "6", "install.md", mistaken, ("5", "setup.md"))
    kill()
    start([])

    again = carry_again(ada, fix)
    expect statuses(again) == "5 draft, 6 draft, 7 accepted"
    expect again.json_at("versions.2") == fix.json_at("versions.2")
    for version in ["5", "6"] {
      expect ada.get("/versions/{version}/queue").text_at("fixes.0.id") == fix.text_at("id")
    }

    expect carry_again(ada, fix).body == again.body
    accept_and_publish(ada, again, ["5", "6", "7"])
    for (version, path) in [("5", "setup.md"), ("6", "install.md"), ("7", "install.md")] {
      expect page_text(version, path) == corrected
    }
  })
}

// What an editor does to the fix's page in version 6. `link` deletes it, and adds it again as the
// same page as version 3's, 4's or 5's. Version 3 has its first page.
type PageStep = rename | rename_and_reuse_path | link(Other) | add_again
type Other = Int where 3 <= it <= 5
type PageSteps = List<PageStep> where it.size <= 4

test "a fix keeps its page through any renames and links" (steps: PageSteps) {
  scenes.with_server(() => {
    ada = admin()
    for version in 3..=5 {
      _ = scenes.add_version(ada, "{version}")
      _ = scenes.add_page(ada, "{version}", "{version}.md", mistaken)
    }

    _ = scenes.copy_version(ada, "3", "6")
    _ = scenes.rename_page(ada, "6", "3.md", "install.md")
    fix = submit_typo_fix(ada)
    var path = "install.md", linked = 3
    for nth, step in steps {
      if step is :rename | :rename_and_reuse_path {
        old_path = replace(edit path, "renamed-{nth}.md")
        expect scenes.rename_page(ada, "6", old_path, path).status() == 200
        if step is :rename_and_reuse_path { _ = scenes.add_page(ada, "6", old_path, mistaken) }
        continue
      }

      expect ada.delete("/versions/6/pages/{path}").status() == 204
      if step is :link(other) {
        linked = other
        _ = scenes.link_page(ada, "6", path, mistaken, ("{other}", "{other}.md"))
      } else {
        _ = scenes.add_page(ada, "6", path, mistaken)
      }
    }

    again = carry_again(ada, fix)
    for (version, wanted) in [(3, "3.md"), (linked, "{linked}.md"), (6, path)] {
      expect again.text_at("versions.{version - 3}.status") == "draft"
      expect again.text_at("versions.{version - 3}.path") == wanted
    }
  })
}

test "a fix doesn't go to another page that's only renamed to its deleted page's path" {
  with_manual(() => {
    (ada, fix) = (admin(), submit_typo_fix(admin()))
    _ = scenes.add_page(ada, "6", "other.md", mistaken)
    _ = ada.delete("/versions/6/pages/install.md")
    _ = scenes.rename_page(ada, "6", "other.md", "install.md")
    expect statuses(carry_again(ada, fix)).ends_with("5 draft, 6 no_page")
  })
}

test "a renamed page may also be linked at the path that its fix names" {
  with_manual(() => {
    (ada, fix) = (admin(), submit_typo_fix(admin()))
    _ = scenes.add_page(ada, "5", "other.md", mistaken)
    _ = scenes.rename_page(ada, "6", "install.md", "guide.md")
    _ = ada.delete("/versions/6/pages/guide.md")
    _ = scenes.link_page(ada, "6", "install.md", mistaken, ("5", "other.md"))
    expect statuses(carry_again(ada, fix)).ends_with("5 draft, 6 draft")
  })
}
