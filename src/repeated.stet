// A passage that the writer's page has again, word for word, in lines that they left alone. Words
// can't show which of the two a version's match is, so this goes by marks, or else by what's
// around.
import ./edits { Edit }
import ./words { Bag, phrase_of }

type Line { phrase: Text, marked: Bag, is_changed: Bool }

// The writer's page before or after the fix, without its blank lines. `sites` has the start and end
// of each of the fix's passages among those.
pub type Original { lines: List<Line>, sites: List<(Int, Int)> }

fn filled(lines: [Text]) -> List<Text> { lines.filter(line => not line.is_blank()) }

// The passages are the lines that these edits remove.
pub fn Original.new(page: [Text], made: [Edit]) -> Original {
  var lines = List<Line>(), filled_before: List<Int> = [0]
  for at, line in page {
    if not line.is_blank() {
      is_changed = made.any(one => one.start <= at < one.end())
      lines.push(Line { phrase: phrase_of([line]), marked: Bag.with_marks(line), is_changed })
    }

    filled_before.push(lines.size)
  }

  Original { lines, sites: made.map(one => (filled_before[one.start], filled_before[one.end()])) }
}

// The fix may have left alone a line that differs from one of its `own` only in marks. Returns
// whether a matched line is at least as like such a line as it's like any of `own`.
fn Original.resembles_variant(self, own: [Line], matched: [Text]) -> Bool {
  (phrases, marks) = (Set.of(own.map(line => line.phrase)), Set.of(own.map(line => line.marked)))
  var others = Set<Bag>()
  for line in @lines {
    if not line.is_changed and phrases.has(line.phrase) and not marks.has(line.marked) {
      others.add(line.marked)
    }
  }

  not others.is_empty() and matched.map(Bag.with_marks).any(found => {
    others.any(other => {
      score = words.agreement(found, other)
      score > 0 and own.all(line => words.agreement(found, line.marked) <= score)
    })
  })
}

// Returns where the page has these lines again, marks and all, and they were left alone.
fn Original.copies_of(self, own: [Line]) -> List<Int> {
  var found = List<Int>()
  for at in 0..=@lines.size - own.size {
    is_copy = every nth, line in own {
      @lines[at + nth].marked == line.marked and not @lines[at + nth].is_changed
    }

    if is_copy { found.push(at) }
  }

  found
}

// None stands for the page's start or end, which is like only itself.
fn likeness(found: Text?, line: Line?) -> Int {
  match (found, line) {
    (some(text), some(other)) => max(words.agreement(Bag.with_marks(text), other.marked), 0)
    (none, none) => 1
    else => 0
  }
}

// Goes by `step` from the lines `own` and `other`, to the first two that differ. It's positive if
// the line that's as far along `beside` is more like the first of them, and negative if the second.
fn Original.leaning(self, beside: [Text], own: Int, other: Int, step: Int) -> Int {
  var distance = 0
  while @lines.get(own + step * distance) is some(ours)
      and @lines.get(other + step * distance) is some(theirs)
      and ours.marked == theirs.marked {
    distance += 1
  }

  found = beside.get(distance)
  likeness(found, @lines.get(own + step * distance))
    - likeness(found, @lines.get(other + step * distance))
}

// Whether lines `start..end` of a version's page, which match the fix's nth passage, may be a copy
// of it that the writer left alone.
pub fn Original.may_be_copy(self, nth: Int, page: [Text], start: Int, end: Int) -> Bool {
  (first, last) = @sites[nth]
  own = @lines[first..last]
  if own.is_empty() { return false }
  if @resembles_variant(own, page[start..end]) { return true }
  copies = @copies_of(own)
  if copies.is_empty() { return false }

  // Text belongs to what's above it, so that has to tell, and what's below only mustn't disagree.
  (above, below) = (filled(page[..start]).reversed(), filled(page[end..]))
  copies.any(at => {
    @leaning(above, first - 1, at - 1, -1) <= 0 or @leaning(below, last, at + own.size, 1) < 0
  })
}
