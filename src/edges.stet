// A match is whole lines, but another version may break its lines elsewhere. This reads across a
// match's edges, to see whether they're where the passage begins and ends.
import ./passages { Passage }
import ./reword
import ./words

// How many words are compared on each side of an edge.
const reach = 20

// The words of a passage and of the lines around it. The passage's own are `start..end`.
type Stream { all: List<u64>, start: Int, end: Int }

fn words_of(lines: [Text]) -> List<u64> { lines.flat_map(line => words.of_line(line)) }

fn Stream.new(passage: Passage) -> Stream {
  (above, own) = (words_of(passage.above.reversed()), words_of(passage.lines))
  Stream {
    all: above + own + words_of(passage.below),
    start: above.size,
    end: above.size + own.size,
  }
}

// Returns how many words in a row are the same around `at` as around the `edge` of `found`, or 0
// unless there are some on both sides.
fn Stream.likeness(self, at: Int, found: Stream, edge: Int) -> Int {
  var back = 0, ahead = 0
  while back < min(reach, min(at, edge)) and @all[at - back - 1] == found.all[edge - back - 1] {
    back += 1
  }

  while ahead < min(reach, min(@all.size - at, found.all.size - edge))
      and @all[at + ahead] == found.all[edge + ahead] {
    ahead += 1
  }

  if back > 0 and ahead > 0 { back + ahead } else { 0 }
}

fn Stream.best_likeness(self, found: Stream, edge: Int) -> Int {
  var best = 0
  for at in 0..@all.size { best = max(best, @likeness(at, found, edge)) }
  best
}

// `matched` was found for the passage's `wording`, and the fix turns that into `opposite` or back.
// An edge misleads if the words across it are more like `opposite`. So does one that's at some
// other point in the writer's text, if it's what places a change at that end of the passage.
pub fn are_misleading(wording: Passage, opposite: Passage, matched: Passage) -> Bool {
  (own, other, found) = (Stream(wording), Stream(opposite), Stream(matched))
  (changes_start, changes_end) = reword.changed_ends(wording.lines, opposite.lines)
  ends = [(changes_start, own.start, found.start), (changes_end, own.end, found.end)]
  for (is_changed, at, edge) in ends {
    best = own.best_likeness(found, edge)
    if other.best_likeness(found, edge) > best { return true }
    if is_changed and best > own.likeness(at, found, edge) { return true }
  }

  false
}
