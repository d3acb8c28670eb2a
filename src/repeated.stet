// Text that the writer left alone, and that has a passage's own words. A variant has other marks,
// as "C#" does beside "C++". A duplicate has the same marks too, as a code block's fences do. Words
// can't show which of them a version's match is, so this goes by marks, or else by what's around.
import ./changes { Change }
import ./edits { Edit }
import ./passages { Match }
import ./phrases { marked_phrase_of, phrase_of }
import ./ranking { Reading }
import ./words { Bag }

type Line { phrase: Text, marked: Bag, is_changed: Bool }

// The writer's page before or after the fix, without its blank lines. `sites` has the start and end
// of each of the fix's passages among those.
type WritersPage { lines: List<Line>, sites: List<(Int, Int)> }

fn filled(lines: [Text]) -> List<Text> { lines.filter(line => not line.is_blank()) }

// The passages are the lines that these edits remove.
fn WritersPage.new(page: [Text], made: [Edit]) -> WritersPage {
  var lines = List<Line>()
  for at, line in page {
    if not line.is_blank() {
      is_changed = made.any(one => one.start <= at < one.end())
      lines.push(Line { phrase: phrase_of([line]), marked: Bag.with_marks(line), is_changed })
    }
  }

  filled_before = passages.count_filled(page)
  WritersPage {
    lines,
    sites: made.map(one => (filled_before[one.start], filled_before[one.end()])),
  }
}

// Whether a matched line is at least as like a variant of one of the nth passage's lines as it's
// like any of those lines.
fn WritersPage.resembles_variant(self, nth: Int, matched: [Text]) -> Bool {
  (first, last) = @sites[nth]
  own = @lines[first..last]
  own_words = Set.of(own.map(line => line.phrase))
  own_marks = Set.of(own.map(line => line.marked))
  var others = Set<Bag>()
  for line in @lines {
    if not line.is_changed and own_words.has(line.phrase) and not own_marks.has(line.marked) {
      others.add(line.marked)
    }
  }

  not others.is_empty() and matched.map(Bag.with_marks).any(found => {
    others.any(other => {
      score = words.agreement(found, other)
      score > 0 and own.all(line => words.agreement(found, line.marked) <= score)
    })
  })
}

// Returns where the page has these lines again, marks and all, and they were left alone.
fn WritersPage.duplicates_of(self, own: [Line]) -> List<Int> {
  var found = List<Int>()
  for at in 0..=@lines.size - own.size {
    is_duplicate = every nth, line in own {
      @lines[at + nth].marked == line.marked and not @lines[at + nth].is_changed
    }

    if is_duplicate { found.push(at) }
  }

  found
}

// None stands for the page's start or end, which is like only itself.
fn likeness(found: Text?, line: Line?) -> Int {
  match (found, line) {
    (some(text), some(other)) => max(words.agreement(Bag.with_marks(text), other.marked), 0)
    (none, none) => 1
    else => 0
  }
}

// Goes by `step` from the lines `own` and `other`, to the first two that differ. It's positive if
// the line that's as far along `beside` is more like the first of them, and negative if the second.
fn WritersPage.leaning(self, beside: [Text], own: Int, other: Int, step: Int) -> Int {
  var distance = 0
  while @lines.get(own + step * distance) is some(ours)
      and @lines.get(other + step * distance) is some(theirs)
      and ours.marked == theirs.marked {
    distance += 1
  }

  found = beside.get(distance)
  likeness(found, @lines.get(own + step * distance))
    - likeness(found, @lines.get(other + step * distance))
}

// Whether the lines around a match for the nth passage fail to tell it from one of its duplicates.
fn WritersPage.may_be_duplicate(self, nth: Int, page: [Text], found: Match) -> Bool {
  (first, last) = @sites[nth]
  own = @lines[first..last]
  if own.is_empty() { return false }
  duplicates = @duplicates_of(own)
  if duplicates.is_empty() { return false }

  // Text belongs to what's above it, so that has to tell, and what's below only mustn't disagree.
  (above, below) = (filled(page[..found.start]).reversed(), filled(page[found.end..]))
  duplicates.any(at => {
    @leaning(above, first - 1, at - 1, -1) <= 0 or @leaning(below, last, at + own.size, 1) < 0
  })
}

// What it takes to tell each of a fix's passages from its variants and duplicates. `kept_marked` is
// the marked phrase of the lines that were left alone.
pub type RepeatedText {
  starts: List<Size>,  // of the fix's changes
  kept_marked: Text,
  before: WritersPage,
  after: WritersPage,
}

// The writer's edits turn `page` into `edited`, and leave the lines `kept` alone.
pub fn RepeatedText.new(page: [Text], made: [Edit], edited: [Text], kept: [Text]) -> RepeatedText {
  RepeatedText {
    starts: made.map(one => one.start),
    kept_marked: marked_phrase_of(kept),
    before: WritersPage(page, made),
    after: WritersPage(edited, edits.undoing(made)),
  }
}

fn RepeatedText.writers_page(self, is_corrected: Bool) -> read WritersPage {
  if is_corrected { @after } else { @before }
}

fn RepeatedText.index_of(self, change: Change) -> Int {
  @starts.find(change.start) else panic("that's one of the fix's changes")
}

// Whether a matched line has the passage's words, but the marks of text that was left alone,
// wherever that text's lines break.
fn RepeatedText.has_other_marks(self, change: Change, matched: [Text]) -> Bool {
  wordings = [change.mistaken.passage.lines, change.corrected.passage.lines]
  (own, own_marked) =
    (wordings.map(lines => phrase_of(lines)), wordings.map(lines => marked_phrase_of(lines)))
  matched.any(line => {
    (phrase, marked) = (phrase_of([line]), marked_phrase_of([line]))
    own.any(text => text.contains(phrase))
      and not own_marked.any(text => text.contains(marked))
      and @kept_marked.contains(marked)
  })
}

pub fn RepeatedText.may_be_variant(self, change: Change, page: [Text], reading: Reading) -> Bool {
  matched = page[reading.at.start..reading.at.end]
  @has_other_marks(change, matched)
    or @writers_page(reading.is_corrected).resembles_variant(@index_of(change), matched)
}

pub fn RepeatedText.may_be_duplicate(self, change: Change, page: [Text], reading: Reading) -> Bool {
  @writers_page(reading.is_corrected).may_be_duplicate(@index_of(change), page, reading.at)
}
