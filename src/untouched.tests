import server/scenarios { kill, start }
import ./carry
import ./samples { as_page, carry_between, fix, lines, signals, wrapped }
import ./scenes {
  accept_and_publish, admin, carry_again, conflict_in, fix_guide, page_text, statuses,
  with_versions,
}

// The writer's page is `passage` between two lines, and they correct each "teh" in it.
fn is_in_match(passage: Str, matched: Str) -> Bool {
  page = "Read teh notes first|{passage}|Run teh tests on each host. Then wait."
  made = fix(page, page.replace(passage, passage.replace("teh", "the")))
  Untouched(lines(page), made).is_in_match(made[0], lines(matched))
}

const usr1 = "On SIGUSR1 the server waits 30 seconds and then reopens its logs."
const term = "On SIGTERM the server waits 30 seconds and then closes its sockets."

// A list of signals, whose lines differ in little but their names.
table Wait | seconds: Int | corrected: Int {
  short    | 10           | 20
  medium   | 20           | 30
  long     | 30           | 10
}

type Layout = plain | bulleted | wrapped | spaced

// A line that the writer leaves alone, as it's laid out in their page and, unless it's missing
// there, in the target.
data Neighbor { wait: Wait, ours: Layout, theirs: Layout? }

type FewNeighbors = List<Neighbor> where it.size <= 3

fn signal(name: Str, seconds: Int, layout: Layout = :plain) -> Text {
  (head, tail) = ("On {name} the server waits {seconds} seconds and then", "runs on_{name}.")
  match layout {
    :plain => "{head} {tail}|"
    :bulleted => "  * {head} {tail}|"
    :wrapped => "{head}|{tail}|"
    :spaced => "{head} {tail}||"
  }
}

// Returns the lines as the writer's page has them, and as the target does.
fn neighbors(prefix: Str, drawn: [Neighbor]) -> (Text, Text) {
  var ours = "", theirs = ""
  for at, one in drawn {
    ours.add(signal("{prefix}{at}", one.wait.seconds, one.ours))
    if one.theirs is some(layout) { theirs.add(signal("{prefix}{at}", one.wait.seconds, layout)) }
  }

  (ours, theirs)
}

fn signals_page(middle: [Str]) -> Text { as_page(signals("{middle.join("|")}|")) }

test "untouched text is known by its words and their order, wherever its lines break" {
  for matched in [
    "Run teh tests on each host. Then wait.",
    "  * Run `teh` tests|on each host",
    "notes first. Run teh tests",
  ] {
    expect is_in_match("Run teh tool", matched)
  }

  for matched in ["Run teh test", "un teh tests", "teh tests Run", "Run teh tests on one host"] {
    expect not is_in_match("Run teh tool", matched)
  }
}

test "the passage's own words don't count, even if the page has them elsewhere" {
  expect not is_in_match("Run teh tests", "- Run teh|tests")
  expect not is_in_match("Run teh tests|Stop teh tool", "Run teh tests|Stop teh other tool")

  made = fix("Run teh tool|Wait|Run the tool", "Run the tool|Wait|Run the tool")
  untouched = Untouched(lines("Run teh tool|Wait|Run the tool"), made)
  expect not untouched.is_in_match(made[0], ["Run the tool"])
}

test "one untouched line among the matched ones is enough" {
  passage = "Stop teh tool|Run teh tests"
  expect is_in_match(passage, "Stop teh other tool|Run teh tests on each")
  expect is_in_match(passage, "Stop teh tool|Run teh tests on each host. Then wait.")
}

test "the short last line of a rewrapped passage isn't taken for untouched text" {
  expect not is_in_match("Start teh tool on each host", "first. Start teh tool on each|host")
}

test "text that runs into the corrected line counts only if the fix isn't in it" {
  expect is_in_match("Stop teh tool now", "tool now. Run teh tests")
  expect not is_in_match("Stop teh tool now", "teh tool now. Run teh tests")
  expect not is_in_match("Stop teh tool now", "tool now")

  (before, after) = ("Wait|Stop the tool now|Then go", "Wait|Stop the tool, now|Then go")
  made = fix(before, after)
  expect not Untouched(lines(before), made).is_in_match(made[0], ["the tool now. Then"])
}

test "a line that the writer left alone never stands in for one that they corrected" (
  above: FewNeighbors,
  below: FewNeighbors,
  first: Wait,
  second: Wait?,
) {
  (ours_above, theirs_above) = neighbors("UP", above)
  (ours_below, theirs_below) = neighbors("DOWN", below)
  var wrong: List<Text> = [signal("USR1", first.seconds)]
  var mended: List<Text> = [signal("USR1", first.corrected)]
  if second is some(wait) {
    wrong.push(signal("USR2", wait.seconds))
    mended.push(signal("USR2", wait.corrected))
  }

  before = lines(signals(ours_above + wrong.join("") + ours_below))
  after = lines(signals(ours_above + mended.join("") + ours_below))

  // With any line of the passage missing, there's nothing to correct and nothing that's correct.
  for passage in [wrong, mended] {
    for missing in passage {
      rest = passage.join("").replace(missing, "")
      expect carry_between(before, after, lines(signals(theirs_above + rest + theirs_below)))
        is :conflict(_)
    }
  }

  // With all of it there, it's corrected and its neighbors aren't.
  target = lines(signals(theirs_above + wrong.join("") + theirs_below))
  wanted = lines(signals(theirs_above + mended.join("") + theirs_below))
  outcome = carry_between(before, after, target)
  if outcome is :draft(needed) {
    expect edits.apply(target, needed) == wanted
  } else {
    expect outcome is :conflict(_) and target != before
  }
}

test "a sentence that shares a line with the corrected one never stands in for it" {
  (width, seconds, is_first) = (each(6..=20), each(30, 5), each(true, false))
  other = term.replace("30", "{seconds}")
  pages = [30, 5].map(wait => {
    own = usr1.replace("30", "{wait}")
    signals(wrapped(if is_first { "{own} {other}" } else { "{other} {own}" }, width))
  })

  for their_width in 6..=12 {
    target = signals(wrapped(other, their_width))
    expect carry_between(lines(pages[0]), lines(pages[1]), lines(target)) is :conflict(_)
  }
}

test "a version that lacks the passage gets a conflict, whichever value its neighbor has"
    with scenarios {
  neighbor = term.replace("30", each("30", "5"))
  texts = [
    ("4", signals_page([usr1.replace("logs", "files"), neighbor])),
    ("5", signals_page([neighbor])),
    ("6", signals_page([usr1, neighbor])),
  ]

  with_versions(texts, () => {
    fix = fix_guide(admin(), signals_page([usr1.replace("30", "5"), neighbor]))
    expect statuses(fix) == "4 draft, 5 conflict, 6 draft"
    expect conflict_in(fix, 1) == ("uncertain", 4)

    accept_and_publish(admin(), fix, ["4"])
    expect page_text("4", "guide.md") == signals_page([
      "On SIGUSR1 the server waits 5 seconds and then reopens its files.",
      neighbor,
    ])
  })
}

test "carrying again goes by the writer's page as it was when the fix was submitted"
    with scenarios {
  texts = [("5", signals_page([term])), ("6", signals_page([usr1, term]))]
  with_versions(texts, () => {
    (ada, fixed) = (admin(), usr1.replace("30", "5"))
    fix = fix_guide(ada, signals_page([fixed, term]))
    accept_and_publish(ada, fix, ["6"])
    expect scenes.revise_page(ada, "6", "guide.md", signals_page([fixed])).status() == 200
    _ = scenes.copy_version(ada, "5", "5.1")
    kill()
    start([])

    again = carry_again(ada, fix)
    expect statuses(again) == "5 conflict, 5.1 conflict, 6 published"
    expect conflict_in(again, 1) == ("uncertain", 4)
  })
}

test "a fix that was saved without its writer's page is carried as if nothing was left alone" {
  before = "Build|For C++ wait 30 seconds|For C# wait 30 seconds|Then run the tests"
  made = fix(before, before.replace("C++ wait 30", "C++ wait 60"))
  target = lines("Build|For C# wait 30 seconds|For C# wait 30 seconds|Then run the tests")
  expect carry.carry(made, Untouched(lines(before), made), target) is :conflict(_)
  expect carry.carry(made, Untouched.unknown(), target) is :draft([Edit { start: 1, .. }])
}
