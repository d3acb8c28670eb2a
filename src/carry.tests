import ./samples { carried, carry_between, install, lines, right }

const remove = "Remove|Stop the service|Then delete teh folder with its logs"

// Pages are made of a few lines that are much alike, so that there are many ties and near misses.
table Line | text: Str {
  blank    | ""
  fence    | "---"
  heading  | "Setting up"
  typo     | "Run teh installer as root on each host"
  fixed    | "Run the installer as root on each host"
  reworded | "Run teh installer as admin on each host"
  indented | "  Run teh installer as root on each host"
  stopped  | "Run teh installer as root on each host."
  other    | "Then reboot the machine"
}

type Drift = insert(u8, Line) | delete(u8) | replace(u8, Line)

fn page_of(drawn: [Line]) -> List<Text> { drawn.map(line => copy line.text) }

fn drifted(original: [Text], steps: [Drift]) -> List<Text> {
  var page = copy original
  for step in steps {
    match step {
      :insert(at, line) => page.insert(at % (page.size + 1), line.text)
      :delete(at) => if not page.is_empty() { _ = page.remove(at % page.size) }
      :replace(at, line) => if not page.is_empty() { page[at % page.size] = line.text }
    }
  }

  page
}

test "every change is carried, even to sections that have changed places" {
  page = "{install}|{remove}"
  expect carried(page, right(page), "{remove}|{install}") == right("{remove}|{install}")
  expect carried(page, right(page), "{right(install)}|{remove}") == right(page)
  expect carried(page, right(page), right(page)) == "already fixed"
}

test "one change that can't be placed holds back the others" {
  page = "{install}|{remove}"
  expect carried(page, right(page), install) == "clear, not_found"
}

test "two changes that claim the same line are left for a person" {
  (first, second) = ("One two teh three", "four five teh six")
  (top, bottom) = ("Steps for a new host", "That was the last step")
  page = "{top}|{first} and so on and on|Next|and so on and on {second}|{bottom}"
  target = "{top}|{first} and so on and on {second}|{bottom}"
  expect carried(page, right(page), target) == "overlaps, overlaps"
}

test "a fix that would apply to its own result is left for a person" {
  line = "Run the installer as root on each host"
  expect carried("{line}|---", line, "{line}|---|---") == "repeats"
}

test "a second carry changes nothing" (drawn: List<Line>, made: Drift, drift: List<Drift>) {
  before = page_of(drawn)
  (after, target) = (drifted(before, [made]), drifted(before, drift))
  if carry_between(before, after, target) is :draft(needed) {
    expect carry_between(before, after, edits.apply(target, needed)) is not :draft(_)
  }
}

test "a draft for the writer's own text is just what they wrote" (
  drawn: List<Line>,
  made: List<Drift>,
) {
  before = page_of(drawn)
  after = drifted(before, made)
  match carry_between(before, after, before) {
    :draft(needed) => expect edits.apply(before, needed) == after
    :already_fixed => expect before == after
    :conflict(_) => {}
  }
}

test "the writer's corrected text gets no draft" (drawn: List<Line>, made: List<Drift>) {
  before = page_of(drawn)
  after = drifted(before, made)
  expect carry_between(before, after, after) is not :draft(_)
}

test "a page that has the whole text twice gets no draft" (drawn: List<Line>, made: Drift) {
  before = page_of([:heading] + drawn + [:other])
  after = page_of([:heading]) + drifted(page_of(drawn), [made]) + page_of([:other])
  rule = lines("one|two|three|four|five")
  twice = rule + before + rule + before + rule
  expect carry_between(before, after, twice) is not :draft(_)
}
