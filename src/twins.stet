// A match's twin is another place in the page that has the same words, with the same ones around
// them. Lines are scored one against one, so a place can lead its twin just by where its lines
// happen to break.
import ./passages { Haystack, Match, Passage }
import ./phrases { phrase_of }
import ./words

// Two words in a row, and whether a line ends between them.
data Join { first: u64, second: u64, is_break: Bool }

fn joins_of(passage: Passage) -> Set<Join> {
  var joins = Set<Join>(), previous: u64? = none
  for line in passage.above.reversed() + passage.lines + passage.below {
    for at, word in words.hashes_of_line(line) {
      if previous is some(first) { joins.add(Join { first, second: word, is_break: at == 0 }) }
      previous = word
    }
  }

  joins
}

// Whether the matched lines, or those around them, break the writer's words in some other place.
fn is_rewrapped(passage: Passage, matched: Passage) -> Bool {
  own = joins_of(passage)
  joins_of(matched).any(join => {
    not own.has(join) and own.has(Join { ..join, is_break: not join.is_break })
  })
}

// Returns the lines on one side of a match that a twin has to have too, the nearest first. They're
// those in `own`, the writer's text on that side, as far as the first line that's whole there.
fn side_of(beside: [Text], own: [Text], is_gap: Bool) -> List<Text> {
  (text, whole) = (phrase_of(own), own.map(line => phrase_of([line])))
  var kept = List<Text>()
  for line in beside.filter(line => not line.is_blank()) {
    phrase = phrase_of([line])

    // A gap is known only by its neighbors, even if they're reworded.
    if text.contains(phrase) or (is_gap and kept.is_empty()) { kept.push(line) }
    if not text.contains(phrase) or whole.has(phrase) { break }
  }

  kept
}

// Returns a match's twins, which are as good as it is. One that's wrapped as the writer's text is
// has none, since its score owes nothing to chance.
pub fn of_match(at: Match, passage: Passage, page: [Text], haystack: Haystack) -> List<Match> {
  if at.misses == 0 { return [] }
  matched = passages.cut(page, at.start, at.end)
  if not is_rewrapped(passage, matched) { return [] }

  above = side_of(matched.above, passage.above.reversed() + passage.lines, passage.is_gap())
  below = side_of(matched.below, passage.lines + passage.below, passage.is_gap())
  (lead, own) = (words.hashes_of(above.reversed()), words.hashes_of(matched.lines))
  haystack.places_of(lead + own + words.hashes_of(below)).filter_map(begins => {
    first = begins + lead.size
    (start, end) = haystack.lines_with(first, own.size)
    if first == haystack.words_above(at.start) { none } else { some(Match { ..at, start, end }) }
  })
}
