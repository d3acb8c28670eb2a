// A match is whole lines, but another version may break its lines elsewhere. This reads across a
// match's edges, to see whether they're where the passage begins and ends.
import ./passages { Passage }
import ./reword
import ./words

// How many words are compared on each side of an edge.
const reach = 20

// The words of a passage and of the lines around it. The passage's own are `start..end`.
type Stream { all: List<u64>, start: Int, end: Int }

fn Stream.new(passage: Passage) -> Stream {
  (above, own) = (words.of_lines(passage.above.reversed()), words.of_lines(passage.lines))
  Stream {
    all: above + own + words.of_lines(passage.below),
    start: above.size,
    end: above.size + own.size,
  }
}

// How many words in a row two streams share before a point in each, and after it.
type Run { back: Int, ahead: Int }

fn Run.size(self) -> Int { @back + @ahead }

fn Stream.run_at(self, at: Int, found: Stream, edge: Int) -> Run {
  var back = 0, ahead = 0
  while back < min(reach, min(at, edge)) and @all[at - back - 1] == found.all[edge - back - 1] {
    back += 1
  }

  while ahead < min(reach, min(@all.size - at, found.all.size - edge))
      and @all[at + ahead] == found.all[edge + ahead] {
    ahead += 1
  }

  Run { back, ahead }
}

// Returns the size of the longest run of these words that crosses the `edge` of `found`.
fn Stream.longest_across(self, found: Stream, edge: Int) -> Int {
  var best = 0
  for at in 0..@all.size {
    run = @run_at(at, found, edge)
    if run.back > 0 and run.ahead > 0 { best = max(best, run.size()) }
  }

  best
}

// `matched` was found for the passage's `wording`, and the fix turns that into `opposite` or back.
// An edge misleads if the words across it are more like `opposite`. So does one that's at some
// other point in the writer's text, if it's what places a change at that end of the passage.
pub fn are_misleading(wording: Passage, opposite: Passage, matched: Passage) -> Bool {
  (own, other, found) = (Stream(wording), Stream(opposite), Stream(matched))
  (changes_start, changes_end) = reword.changed_ends(wording.lines, opposite.lines)
  ends = [(changes_start, own.start, found.start), (changes_end, own.end, found.end)]
  for (is_changed, at, edge) in ends {
    best = own.longest_across(found, edge)
    if other.longest_across(found, edge) > best { return true }
    if is_changed and best > own.run_at(at, found, edge).size() { return true }
  }

  false
}
