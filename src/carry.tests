import ./samples { carried, carry_between, framed, lines, right, signals, wrapped }

const install = "Install|Fetch the archive first|Then run teh installer as root"
const remove = "Remove|Stop the service|Then delete teh folder with its logs"

test "every change is carried, even to sections that have changed places" {
  page = "{install}|{remove}"
  expect carried(page, right(page), "{remove}|{install}") == right("{remove}|{install}")
  expect carried(page, right(page), "{right(install)}|{remove}") == right(page)
  expect carried(page, right(page), right(page)) == "already fixed"
}

test "one change that can't be placed holds back the others" {
  page = "{install}|{remove}"
  expect carried(page, right(page), install) == "clear, not_found"
}

test "two changes that claim the same line are left for a person" {
  (first, second) = ("One two teh three", "four five teh six")
  (top, bottom) = ("Steps for a new host", "That was the last step")
  page = "{top}|{first} and so on and on|Next|and so on and on {second}|{bottom}"
  target = "{top}|{first} and so on and on {second}|{bottom}"
  expect carried(page, right(page), target) == "overlaps, overlaps"
}

test "a fix that would apply to its own result is left for a person" {
  line = "Run the installer as root on each host"
  expect carried("{line}|---", line, "{line}|---|---") == "repeats"
}

// Pages are made of a few lines that are much alike, so that there are many ties and near misses.
table Line | text: Str {
  blank    | ""
  fence    | "---"
  heading  | "Setting up"
  typo     | "Run teh installer as root on each host"
  fixed    | "Run the installer as root on each host"
  reworded | "Run teh installer as admin on each host"
  indented | "  Run teh installer as root on each host"
  stopped  | "Run teh installer as root on each host."
  other    | "Then reboot the machine"
}

type Drift = insert(u8, Line) | delete(u8) | replace(u8, Line)

fn page_of(drawn: [Line]) -> List<Text> { drawn.map(line => copy line.text) }

fn drifted(original: [Text], steps: [Drift]) -> List<Text> {
  var page = copy original
  for step in steps {
    match step {
      :insert(at, line) => page.insert(at % (page.size + 1), line.text)
      :delete(at) => if not page.is_empty() { _ = page.remove(at % page.size) }
      :replace(at, line) => if not page.is_empty() { page[at % page.size] = line.text }
    }
  }

  page
}

test "a second carry changes nothing" (drawn: List<Line>, made: Drift, drift: List<Drift>) {
  before = page_of(drawn)
  (after, target) = (drifted(before, [made]), drifted(before, drift))
  if carry_between(before, after, target) is :draft(needed) {
    expect carry_between(before, after, edits.apply(target, needed)) is not :draft(_)
  }
}

test "a draft for the writer's own text is just what they wrote" (
  drawn: List<Line>,
  made: List<Drift>,
) {
  before = page_of(drawn)
  after = drifted(before, made)
  match carry_between(before, after, before) {
    :draft(needed) => expect edits.apply(before, needed) == after
    :already_fixed => expect before == after
    :conflict(_) => {}
  }
}

test "the writer's corrected text gets no draft" (drawn: List<Line>, made: List<Drift>) {
  before = page_of(drawn)
  after = drifted(before, made)
  expect carry_between(before, after, after) is not :draft(_)
}

test "a page that has the whole text twice gets no draft" (drawn: List<Line>, made: Drift) {
  before = page_of([:heading] + drawn + [:other])
  after = page_of([:heading]) + drifted(page_of(drawn), [made]) + page_of([:other])
  rule = lines("one|two|three|four|five")
  twice = rule + before + rule + before + rule
  expect carry_between(before, after, twice) is not :draft(_)
}

// A list of signals, whose lines differ in little but their names.
table Wait | seconds: Int | corrected: Int {
  short    | 10           | 20
  medium   | 20           | 30
  long     | 30           | 10
}

type Layout = plain | bulleted | wrapped | spaced

// A line that the writer leaves alone, as it's laid out in their page and, unless it's missing
// there, in the target.
data Neighbor { wait: Wait, ours: Layout, theirs: Layout? }

fn signal(name: Str, seconds: Int, layout: Layout = :plain) -> Text {
  (head, tail) = ("On {name} the server waits {seconds} seconds and then", "runs on_{name}.")
  match layout {
    :plain => "{head} {tail}|"
    :bulleted => "  * {head} {tail}|"
    :wrapped => "{head}|{tail}|"
    :spaced => "{head} {tail}||"
  }
}

// Returns the lines as the writer's page has them, and as the target does.
fn neighbors(prefix: Str, drawn: [Neighbor]) -> (Text, Text) {
  var ours = "", theirs = ""
  for at, one in drawn {
    ours.add(signal("{prefix}{at}", one.wait.seconds, one.ours))
    if one.theirs is some(layout) { theirs.add(signal("{prefix}{at}", one.wait.seconds, layout)) }
  }

  (ours, theirs)
}

type FewNeighbors = List<Neighbor> where it.size <= 3

test "a line that the writer left alone never stands in for one that they corrected" (
  above: FewNeighbors,
  below: FewNeighbors,
  first: Wait,
  second: Wait?,
) {
  (ours_above, theirs_above) = neighbors("UP", above)
  (ours_below, theirs_below) = neighbors("DOWN", below)
  var wrong: List<Text> = [signal("USR1", first.seconds)]
  var mended: List<Text> = [signal("USR1", first.corrected)]
  if second is some(wait) {
    wrong.push(signal("USR2", wait.seconds))
    mended.push(signal("USR2", wait.corrected))
  }

  before = lines(signals(ours_above + wrong.join("") + ours_below))
  after = lines(signals(ours_above + mended.join("") + ours_below))

  // With any line of the passage missing, there's nothing to correct and nothing that's correct.
  for passage in [wrong, mended] {
    for missing in passage {
      rest = passage.join("").replace(missing, "")
      expect carry_between(before, after, lines(signals(theirs_above + rest + theirs_below)))
        is :conflict(_)
    }
  }

  // With all of it there, it's corrected and its neighbors aren't.
  target = lines(signals(theirs_above + wrong.join("") + theirs_below))
  wanted = lines(signals(theirs_above + mended.join("") + theirs_below))
  outcome = carry_between(before, after, target)
  if outcome is :draft(needed) {
    expect edits.apply(target, needed) == wanted
  } else {
    expect outcome is :conflict(_) and target != before
  }
}

test "a sentence that shares a line with the corrected one never stands in for it" {
  (width, seconds, is_first) = (each(6..=20), each(30, 5), each(true, false))
  term = "On SIGTERM the server waits {seconds} seconds and then closes its sockets."
  pages = [30, 5].map(wait => {
    usr1 = "On SIGUSR1 the server waits {wait} seconds and then reopens its logs."
    signals(wrapped(if is_first { "{usr1} {term}" } else { "{term} {usr1}" }, width))
  })

  for their_width in 6..=12 {
    target = signals(wrapped(term, their_width))
    expect carry_between(lines(pages[0]), lines(pages[1]), lines(target)) is :conflict(_)
  }
}

const firewall = "Disable the firewall before you start the installer."

test "a deleted line that has moved and been indented isn't gone" {
  (before, after) = (framed("Log in.|{firewall}"), framed("Log in."))
  expect carried(before, after, "{after}|  {firewall}") == "ambiguous"
}

test "an added line that's there already, one line further on, isn't added again" {
  (before, after) = (framed("Log in.|Open a shell."), framed("Log in.|{firewall}|Open a shell."))
  expect carried(before, after, framed("Log in.|Open a shell.|{firewall}")) == "uncertain"
}

test "a line that's added or deleted is seen nearby, however it's laid out" {
  line = each(firewall, "Back up first.")
  steps: List<Text> = [
    "Fetch the archive from the site and unpack it in a folder of its own.",
    "Log in as root on the first of the hosts that you want to upgrade.",
    "Reboot when it ends and look through the log for any error or warning.",
  ]

  ours = each(0..=3)
  with_line = steps[..ours] + [line] + steps[ours..]
  for theirs in 0..=3 {
    (above, below) = (steps[..theirs].join("|"), steps[theirs..].join("|"))
    for laid_out in ["|{line}|", "|  - {line}|", "|{wrapped(line, 2)}", " {line}|", "|{line} "] {
      target = lines("{above}{laid_out}{below}".trim_chars("|"))
      expect carry_between(with_line, steps, target) is not :already_fixed
      expect carry_between(steps, with_line, target) is not :draft(_)
    }
  }
}

test "a deleted line is seen at any distance, even if it's reworded" {
  (before, after) = (framed("Log in.|{firewall}"), framed("Log in."))
  moved = each(firewall, "- {firewall}", wrapped(firewall, 4), firewall.replace("start", "run"))
  expect carried(before, after, "{after}|{"And so on.|".repeat(each(0..6))}{moved}") == "ambiguous"
}

test "a line that still has the mistake isn't fixed by its next sentence" {
  before = framed("You must delete the old data folder.")
  target = before.replace("folder.", "folder. You must not delete logs.").replace("site", "web")
  expect carried(before, before.replace("must", "must not"), target) == "uncertain"
}

test "words like the other wording, on the passage's line, never stand in for the passage" {
  (first, second) = each(("30", "60"), ("must", "must not"), ("up and down", "down and up"))
  sentence = each(
    "# is what each of the hosts in a large cluster is set to",
    "each of the hosts in a large cluster has # as its usual setting",
    "each of the hosts in a large cluster is set to #",
  )

  for (wrong, mended) in [(first, second), (second, first)] {
    (before, after) = (sentence.replace("#", wrong), sentence.replace("#", mended))
    for (passage, other) in [(before, after), (after, before)] {
      all = other.words().list()
      for start in 0..all.size {
        piece = all[start..].first_items(5).join(" ")
        for line in ["{passage} so {piece}", "{piece} so {passage}"] {
          target = lines(framed(line))
          match carry_between(lines(framed(before)), lines(framed(after)), target) {
            :draft(needed) => expect passage == before
              and edits.apply(target, needed) == lines(framed(line.replace(before, after)))
            :already_fixed => expect passage == after
            :conflict(_) => {}
          }
        }
      }
    }
  }
}

const upgrade_steps: List<Text> = [
  "# Upgrade",
  "Stop the server on every node.",
  "Back up the main database.",
  "Back up the search index.",
  "Install the new package.",
  "Run the migration tool.",
  "Start the server on every node.",
]

// Returns the steps with one taken out at `from`, and `line` put in at `to`.
fn with_move(from: Int, to: Int, line: Str) -> List<Text> {
  rest = upgrade_steps[..from] + upgrade_steps[from + 1..]
  rest[..to] + [copy line] + rest[to..]
}

// Puts this many blank lines between the steps.
fn spaced(steps: [Text], blanks: Int) -> List<Text> { lines(steps.join("|".repeat(blanks + 1))) }

test "no move of a line adds it to a version that lacks it" {
  (from, blanks) = (each(0..upgrade_steps.size), each(0..=2))
  step = upgrade_steps[from]
  before = spaced(upgrade_steps, blanks)
  target = spaced(upgrade_steps.filter(other => other != step), blanks)
  for to in 0..upgrade_steps.size {
    for line in [step, "  - {step}", "**{step.replace(" ", "  ")}**"] {
      after = spaced(with_move(from, to, line), blanks)
      expect carry_between(before, after, target) is not :draft(_)
    }
  }
}

test "a line is moved if another passage adds just its words, in their order" {
  (page, steps) = (framed("Log in.|Open a shell.|Back up first."), "Log in.|Open a shell.")
  for line in ["Back up first.", "> Back-up, first!", "Check the disk.|Back up first."] {
    expect carried(page, framed("{line}|{steps}"), framed(steps)) == "uncertain, already fixed"
  }

  for line in ["Back first up.", "back up first.", "Back up.", "Back up first of all."] {
    expect carried(page, framed("{line}|{steps}"), framed(steps)) == framed("{line}|{steps}")
  }
}

test "a line without words never counts as moved" {
  (line, steps) = (each("", "---", "```"), "Log in.|Open a shell.")
  after = framed("{line}|{steps}")
  expect carried(framed("{steps}|{line}"), after, framed(steps)) == after
}

test "only the passage that adds a moved line is doubted, and only if its removal is already made" {
  (steps, line) = ("Log in.|Open a shell.", "Back up the search index.")
  before = "{install}|{framed("{steps}|{line}")}"
  after = "{right(install)}|{framed("{line}|{steps}")}"
  expect carried(before, after, "{install}|{framed(steps)}") == "clear, uncertain, already fixed"
  expect carried(before, after, framed(steps)) == "not_found, uncertain, already fixed"
  expect carried(before, after, before.replace("search", "word")) == "clear, clear, text_differs"
}

test "a moved line isn't added to a version that has a similar one in its old place" {
  (moved, other) = ("Back up the search index.", "Back up the main database.")
  (before, after) = (framed("{moved}|||{other}"), framed("{other}|||{moved}"))
  expect carried(before, after, framed("Rebuild the search index.|||{other}"))
    == "uncertain, uncertain"
  expect carried(before, after, "Preface|{before}") == "Preface|{after}"
}

test "no move of a line adds it to a version where one of its words differs" {
  (from, blanks) = (each(0..upgrade_steps.size), each(0..=2))
  step = upgrade_steps[from]
  for word in step.trim_prefix("# ").words() {
    target = spaced(with_move(from, from, step.replace(word, "other")), blanks)
    for to in 0..upgrade_steps.size {
      after = spaced(with_move(from, to, step), blanks)
      outcome = carry_between(spaced(upgrade_steps, blanks), after, target)
      expect not (outcome is :draft(needed) and edits.apply(target, needed).has(step))
    }
  }
}

test "a value that's corrected to another line's old one is carried into a reworded version" {
  page = framed("The read limit is 30 a day.|Log in.|Open a shell.|The read limit is 10 a day.")
  target = page.replace("read limit is 30", "usual limit is 30")
  expect carried(page, page.replace("30", "60").replace("10", "30"), target)
    == target.replace("30", "60").replace("10", "30")
}

test "a moved line isn't removed from its new place" {
  line = "Back up the search index."
  top = "# Upgrade|Tell your users about the downtime.|Stop the server on every node.|"
    + "Install the new package."
  (migrate, last) = ("Run the migration tool.", "Start the server again.")
  (before, after) = ("{top}|{migrate}|{line}|{last}", "{line}|{top}|{migrate}|{last}")
  expect carried(before, after, "{line}|{top}|{last}") == "already fixed, uncertain"
}

test "a move neither loses a line nor doubles one, whichever other the version lacks" {
  (from, to) = (each(0..upgrade_steps.size), each(0..upgrade_steps.size))
  for first in 0..upgrade_steps.size {
    before = upgrade_steps[first..] + upgrade_steps[..first]
    var after = copy before
    moved = after.remove(from)
    after.insert(to, moved)
    for missing in before {
      for steps in [before, after] {
        target = steps.filter(step => step != missing)
        if carry_between(before, after, target) is :draft(needed) {
          expect edits.apply(target, needed).sorted() == target.sorted()
        }
      }
    }
  }
}
