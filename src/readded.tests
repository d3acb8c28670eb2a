import server/scenarios
import ./samples { carried, carry_between, fix, framed, install, lines, right }
import ./scenes {
  accept_and_publish, admin, conflict_in, fix_guide, page_text, statuses, upgrade, with_versions,
}

const upgrade_steps: List<Text> = [
  "# Upgrade",
  "Stop the server on every node.",
  "Back up the main database.",
  "Back up the search index.",
  "Install the new package.",
  "Run the migration tool.",
  "Start the server on every node.",
]

const back_up = "Back up the search index.\n"

// Returns the steps with one taken out at `from`, and `line` put in at `to`.
fn with_move(from: Int, to: Int, line: Str) -> List<Text> {
  rest = upgrade_steps[..from] + upgrade_steps[from + 1..]
  rest[..to] + [copy line] + rest[to..]
}

// Puts this many blank lines between the steps.
fn spaced(steps: [Text], blanks: Int) -> List<Text> { lines(steps.join("|".repeat(blanks + 1))) }

test "a line counts as re-added even if one passage both removes it and adds it" {
  (page, edited) = (lines("a|Go"), lines("a|Go on"))
  expect adds_missing_line(fix("a|b|c|Go on", "Go on|a|b|c"), page, edited)
  expect adds_missing_line(fix("a|Go on", "a|Go on."), page, edited)
  expect not adds_missing_line(fix("a|Go in", "a|Go on"), page, edited)
}

test "a line is moved if another passage adds just its words, in their order" {
  (page, steps) = (framed("Log in.|Open a shell.|Back up first."), "Log in.|Open a shell.")
  for line in ["Back up first.", "> Back-up, first!", "Check the disk.|Back up first."] {
    expect carried(page, framed("{line}|{steps}"), framed(steps)) == "uncertain, already fixed"
  }

  for line in ["Back first up.", "back up first.", "Back up.", "Back up first of all."] {
    expect carried(page, framed("{line}|{steps}"), framed(steps)) == framed("{line}|{steps}")
  }
}

test "a line without words never counts as moved" {
  (line, steps) = (each("", "---", "```"), "Log in.|Open a shell.")
  after = framed("{line}|{steps}")
  expect carried(framed("{steps}|{line}"), after, framed(steps)) == after
}

test "only the passage that adds a moved line is doubted, and only if its removal is already made" {
  (steps, line) = ("Log in.|Open a shell.", "Back up the search index.")
  before = "{install}|{framed("{steps}|{line}")}"
  after = "{right(install)}|{framed("{line}|{steps}")}"
  expect carried(before, after, "{install}|{framed(steps)}") == "clear, uncertain, already fixed"
  expect carried(before, after, framed(steps)) == "not_found, uncertain, already fixed"
  expect carried(before, after, before.replace("search", "word")) == "clear, clear, text_differs"
}

test "no move of a line adds it to a version that lacks it" {
  (from, blanks) = (each(0..upgrade_steps.size), each(0..=2))
  step = upgrade_steps[from]
  before = spaced(upgrade_steps, blanks)
  target = spaced(upgrade_steps.filter(other => other != step), blanks)
  for to in 0..upgrade_steps.size {
    for line in [step, "  - {step}", "**{step.replace(" ", "  ")}**"] {
      after = spaced(with_move(from, to, line), blanks)
      expect carry_between(before, after, target) is not :draft(_)
    }
  }
}

test "no move of a line adds it to a version where one of its words differs" {
  (from, blanks) = (each(0..upgrade_steps.size), each(0..=2))
  step = upgrade_steps[from]
  for word in step.trim_prefix("# ").words() {
    target = spaced(with_move(from, from, step.replace(word, "other")), blanks)
    for to in 0..upgrade_steps.size {
      after = spaced(with_move(from, to, step), blanks)
      outcome = carry_between(spaced(upgrade_steps, blanks), after, target)
      expect not (outcome is :draft(needed) and edits.apply(target, needed).has(step))
    }
  }
}

test "a moved line isn't added to a version that has a similar one in its old place" {
  (moved, other) = ("Back up the search index.", "Back up the main database.")
  (before, after) = (framed("{moved}|||{other}"), framed("{other}|||{moved}"))
  expect carried(before, after, framed("Rebuild the search index.|||{other}"))
    == "uncertain, uncertain"
  expect carried(before, after, "Preface|{before}") == "Preface|{after}"
}

test "a value that's corrected to another line's old one is carried into a reworded version" {
  page = framed("The read limit is 30 a day.|Log in.|Open a shell.|The read limit is 10 a day.")
  target = page.replace("read limit is 30", "usual limit is 30")
  expect carried(page, page.replace("30", "60").replace("10", "30"), target)
    == target.replace("30", "60").replace("10", "30")
}

test "a moved line isn't removed from its new place" {
  line = "Back up the search index."
  top = "# Upgrade|Tell your users about the downtime.|Stop the server on every node.|"
    + "Install the new package."
  (migrate, last) = ("Run the migration tool.", "Start the server again.")
  (before, after) = ("{top}|{migrate}|{line}|{last}", "{line}|{top}|{migrate}|{last}")
  expect carried(before, after, "{line}|{top}|{last}") == "already fixed, uncertain"
}

test "a move neither loses a line nor doubles one, whichever other the version lacks" {
  (from, to) = (each(0..upgrade_steps.size), each(0..upgrade_steps.size))
  for first in 0..upgrade_steps.size {
    before = upgrade_steps[first..] + upgrade_steps[..first]
    var after = copy before
    moved = after.remove(from)
    after.insert(to, moved)
    for missing in before {
      for steps in [before, after] {
        target = steps.filter(step => step != missing)
        if carry_between(before, after, target) is :draft(needed) {
          expect edits.apply(target, needed).sorted() == target.sorted()
        }
      }
    }
  }
}

test "a moved line is added to a version that never had it only if a person chooses that"
    with scenarios {
  moved = each("", "- ") + back_up
  with_versions([("5", upgrade("", "")), ("6", upgrade("", back_up))], () => {
    fix = fix_guide(admin(), upgrade(moved, ""))
    expect statuses(fix) == "5 conflict, 6 draft"
    expect conflict_in(fix, 0) == ("uncertain", 4)
    expect fix.text_at("versions.0.passages.1.status") == "already_fixed"

    candidate = fix.json_at("versions.0.passages.0.candidates.0")
    expect candidate == "\{\"line\":4,\"remove\":[],\"insert\":[\"{moved.trim()}\"]\}"
    resolved = scenes.resolve(admin(), fix, "5", "guide.md", "[{candidate}]")
    accept_and_publish(admin(), resolved, ["5"])
    expect page_text("5", "guide.md") == upgrade(moved, "")
  })
}

test "a version that has a moved line ends up with it in just the new place" with scenarios {
  longer = upgrade("", back_up).replace("Upgrade\n", "Upgrade\nRead this first.\n")
  texts = [
    ("3", longer),
    ("4", upgrade(back_up, "")),
    ("5", upgrade(back_up, back_up)),
    ("6", upgrade("", back_up)),
  ]

  with_versions(texts, () => {
    fix = fix_guide(admin(), upgrade(back_up, ""))

    addition = `{"line":5,"remove":[],"insert":["Back up the search index."]}`
    removal = `{"line":7,"remove":["Back up the search index."],"insert":[]}`
    expect statuses(fix) == "3 draft, 4 already_fixed, 5 draft, 6 draft"
    expect fix.json_at("versions.0.edits") == "[{addition},{removal}]"
    expect fix.json_at("versions.2.edits") == "[{removal}]"
  })
}

test "a new line is added to a version that lacks another which the fix deletes" with scenarios {
  with_versions([("5", upgrade("", "")), ("6", upgrade("", back_up))], () => {
    fix = fix_guide(admin(), upgrade("Check the free disk space.\n", ""))
    expect statuses(fix) == "5 draft, 6 draft"
    expect fix.json_at("versions.0.edits")
      == `[{"line":4,"remove":[],"insert":["Check the free disk space."]}]`
  })
}
