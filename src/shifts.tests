import sim
import ./samples { lines }

fn replacing(start: Size, removed: Str, added: Str) -> Edit {
  Edit { start, removed: lines(removed), added: lines(added) }
}

fn inserting(start: Size, added: Str) -> Edit { Edit { start, removed: [], added: lines(added) } }

fn renumbered(page: [Text], change: [Edit], draft: [Edit]) -> List<Edit>? {
  after = edits.apply(page, change)
  Shift(page, change, after).renumber(draft)
}

// Returns where the edit starts once the page is revised, or none if it goes stale.
fn start_after(before: Str, one: Edit, after: Str) -> Size? {
  page = lines(before)
  (try renumbered(page, edits.between(page, lines(after)), [one]))[0].start
}

test "an edit follows a change that leaves its stretch whole" {
  one = replacing(2, "c", "C")
  for (after, start) in [("x|y|a|b|c|d|e", 4), ("b|c|d", 1), ("a|x|b|c|d|y|e", 3)] {
    expect start_after("a|b|c|d|e", one, after) == start
  }

  for after in ["a|B|c|d|e", "a|b|d|e", "a|b|c|d |e", "a|b||c|d|e", "a|b|c|x|d|e"] {
    expect start_after("a|b|c|d|e", one, after) is none
  }
}

test "the page's start and end each count as a line" {
  expect start_after("a|b|c", replacing(0, "a", "A"), "x|a|b|c") is none
  expect start_after("a|b|c", inserting(3, "d"), "a|b|c|x") is none
  expect start_after("a|b|c", replacing(0, "a", "A"), "a|b|c|a|b") == 0
  expect start_after("a|b|c", inserting(3, "d"), "c|a|b|c") == 4
  expect renumbered([], [inserting(0, "a")], [inserting(0, "b")]) is none
}

test "an edit goes stale if its stretch gains a copy or loses one" {
  one = replacing(1, "b", "B")
  expect start_after("a|b|c|x", one, "a|b|c|x|a|b|c") is none
  expect start_after("a|b|c|x|a|b|c", one, "a|b|c|x|a|b") is none
  expect start_after("a|b|c|x|a|b|y|c", one, "a|b|c|x|a|b|c") is none
  expect start_after("a|b|c|x|a|b|c", one, "a|b|c|y|x|a|b|c|b") == 1
}

test "an edit goes stale if the change adds one of its lines, unless that has no words" {
  one = inserting(1, "New||---")
  expect start_after("a|b|c", one, "a|b|c|New") is none
  expect start_after("a|b|c", one, "a|b|c|new||---") == 1
}

// The shortest comparison takes this for two headings that were reworded.
test "an edit goes stale if its section changes places with one that has a copy of its stretch" {
  (page, swapped) = ("Linux|a|b|c|Mac|a|b|c", "Mac|a|b|c|Linux|a|b|c")
  for one in [replacing(2, "b", "B"), replacing(6, "b", "B"), inserting(8, "d")] {
    expect start_after(page, one, swapped) is none
  }

  // These sections are known by the line below them, which no landmark sees.
  expect start_after("x|a|b|c|Linux|a|b|c|Mac", replacing(2, "b", "B"), "x|a|b|c|Mac|a|b|c|Linux")
    is none
}

test "an edit follows only if the lines from its landmark down to it are as they were" {
  (page, one) = ("x|Linux|a|b|c|Mac|a|b|c", replacing(3, "b", "B"))
  for after in ["y|Linux|a|b|c|macOS|a|b|c", "Mac|Linux|a|b|c|y|a|b|c"] {
    expect start_after(page, one, after) == 3
  }

  for after in [
    "x|Unix|a|b|c|macOS|a|b|c",
    "x|Mac|a|b|c|Windows|a|b|c",
    "x|y|a|b|c|Mac|a|b|c|Linux",
    "x|Linux||a|b|c|Mac|a|b|c",
  ] {
    expect start_after(page, one, after) is none
  }
}

test "a landmark may be a line that the edit removes, or the page's start, but never just marks" {
  expect start_after("x|a|b|c|a", replacing(2, "b", "B"), "y|a|b|c|a") == 2
  expect start_after("a|b|c|a|b", replacing(1, "b", "B"), "x|a|b|c|a|b") is none
  expect start_after("x|---|a", inserting(2, "b"), "y|---|a") is none
}

// The rest compares `renumber` with a model that's written from the words of README.md and
// NOTES.md. In the model each line has a number of its own, so that copies can be told apart. A
// line that's added gets none.
data Line { text: Text, number: Int? }

fn numbered(page: [Text]) -> List<Line> {
  texts: List<Text> = ["<start>"] + page + ["<end>"]
  List.filled_by(texts.size, at => Line { text: texts[at], number: at })
}

fn with_edits(page: [Line], made: [Edit]) -> List<Line> {
  var found = copy page
  for one in made.reversed() {
    added = one.added.map(text => Line { text, number: none })
    found = found[..one.start + 1] + added + found[one.end() + 1..]
  }

  found
}

fn places_of<T: Equal>(run: [T], page: [T]) -> List<Int> {
  List.filled_by(page.size, at => at).filter(at => page[at..].first_items(run.size) == run)
}

fn copies(run: [Line], page: [Line]) -> Int {
  places_of(run.map(line => line.text), page.map(line => line.text)).size
}

// Whether a line that's in each page once has moved, along with all from there through the stretch.
fn is_taken_elsewhere(before: [Line], after: [Line], one: Edit, start: Int) -> Bool {
  for at, line in before {
    if after.has(line) or copies([line], before) != 1 or copies([line], after) != 1 { continue }
    first = max(min(at, one.start), 1)
    run = before[first..min(max(at, one.end() + 1) + 1, before.size - 1)]
    found = places_of(run.map(it => it.text), after.map(it => it.text))
    if found.any(place => place - start != first - one.start) { return true }
  }

  false
}

// Returns the lines from the edit's landmark down to the edit, with those that it removes.
fn from_landmark(page: [Line], one: Edit) -> [Line] {
  through = page[..one.end() + 1]
  through[through.find_last_where(line => line.text != "-" and copies([line], page) == 1) else 0..]
}

fn model(page: [Text], change: [Edit], draft: [Edit]) -> List<Edit>? {
  before = numbered(page)
  after = with_edits(before, change)
  var moved = List<Edit>()
  for one in draft {
    stretch = before[one.start..one.end() + 2]
    start = try places_of(stretch, after).first()
    if copies(stretch, before) != copies(stretch, after) { return none }
    if is_taken_elsewhere(before, after, one, start) { return none }
    if places_of(from_landmark(before, one), after).is_empty() { return none }
    for line in one.added {
      if line != "-" and after.has(Line { text: line, number: none }) { return none }
    }

    moved.push(Edit { ..one, start })
  }

  moved
}

// Every edit that removes up to two lines of the page, and adds one or none.
fn small_edits(page: [Text]) -> List<Edit> {
  additions: List<List<Text>> = [[], ["a"], ["-"]]
  var found = List<Edit>()
  for start in 0..=page.size {
    for end in start..=min(start + 2, page.size) {
      for added in additions {
        found.push(Edit { start, removed: copy page[start..end], added })
      }
    }
  }

  found
}

test "every small edit follows every other as the model says" {
  set_time_limit(120s)
  page = lines(each("a", "a|a|a|a|a", "a|-|a|-|a|-", "-|a|b|-|a|c|b", "a|b|c|x|a|b|c"))
  for change in small_edits(page) {
    for one in small_edits(page) {
      expect renumbered(page, [change], [one]) == model(page, [change], [one])
    }
  }
}

fn random_lines(count: Int) -> List<Text> {
  texts = lines("a|a|b|-|c|d")
  List.filled_by(count, _ => texts[Sim.below(texts.size)])
}

// The edits may touch, or change nothing, as those of a draft by hand may.
fn random_edits(page: [Text]) -> List<Edit> {
  var found = List<Edit>(), start = Sim.below(12)
  while start <= page.size and found.size < 3 {
    removed = page[start..].first_items(Sim.below(3))
    found.push(Edit { start, removed: copy removed, added: random_lines(Sim.below(3)) })
    start += removed.size + Sim.below(20)
  }

  found
}

test "through many changes, a draft edits the very lines that it was made for" (_seed: u8) {
  var page = random_lines(Sim.below(30))
  var draft = random_edits(page), tracked = numbered(page)
  stretches = draft.map(one => copy tracked[one.start..one.end() + 2])
  for _ in 0..20 {
    change = random_edits(page)
    moved = renumbered(page, change, draft)
    expect moved == model(page, change, draft)

    draft = moved else continue
    (page, tracked) = (edits.apply(page, change), with_edits(tracked, change))
    expect edits.fit(draft, page)
    expect draft.map(one => copy tracked[one.start..one.end() + 2]) == stretches
  }
}
