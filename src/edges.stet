// A match is whole lines, but another version may break its lines elsewhere. This reads across a
// match's edges, to see whether they're where the passage begins and ends.
import ./passages { Passage }
import ./reword
import ./words

// How many words are compared on each side of an edge.
const reach = 20

// The words of a passage and of the lines around it. The passage's own are `start..end`.
type Stream { all: List<u64>, start: Int, end: Int }

fn Stream.new(passage: Passage) -> Stream {
  (above, own) = (words.hashes_of(passage.above.reversed()), words.hashes_of(passage.lines))
  Stream {
    all: above + own + words.hashes_of(passage.below),
    start: above.size,
    end: above.size + own.size,
  }
}

// How many words in a row two streams share before a point in each, and after it.
type Run { back: Int, ahead: Int }

fn Run.size(self) -> Int { @back + @ahead }

// Returns how many words in a row these both end with.
fn shared_ending(one: [u64], other: [u64]) -> Int {
  var count = 0
  while count < min(reach, min(one.size, other.size))
      and one[one.size - count - 1] == other[other.size - count - 1] {
    count += 1
  }

  count
}

fn Stream.run_at(self, at: Int, found: Stream, edge: Int) -> Run {
  var ahead = 0
  while ahead < min(reach, min(@all.size - at, found.all.size - edge))
      and @all[at + ahead] == found.all[edge + ahead] {
    ahead += 1
  }

  Run { back: shared_ending(@all[..at], found.all[..edge]), ahead }
}

// Returns the size of the longest run of these words that crosses the `edge` of `found`.
fn Stream.longest_across(self, found: Stream, edge: Int) -> Int {
  var best = 0
  for at in 0..@all.size {
    run = @run_at(at, found, edge)
    if run.back > 0 and run.ahead > 0 { best = max(best, run.size()) }
  }

  best
}

// Whether `line`, which is beside a gap, already goes on from the writer's `lead` to the words that
// belong in the gap. All three are in the order that leads up to the gap.
fn runs_into_gap(line: [u64], lead: [u64], missing: [u64]) -> Bool {
  if line.last_items(missing.size) == missing and lead.last_items(missing.size) != missing {
    return true
  }

  at_gap = shared_ending(line, lead)
  any at, word in line {
    word == missing[0] and shared_ending(line[..at], lead) > at_gap
  }
}

fn nearest_words(lines: [Text]) -> List<u64> {
  if lines.first_where(line => not line.is_blank()) is some(line) {
    words.hashes_of_line(line)
  } else {
    []
  }
}

// `gap` is where the writer's text lacks the `missing` lines. No run of words need cross a matched
// gap that's at an end of the page, or beside a reworded line, so this reads each side by itself.
fn has_filled_gap(gap: Passage, missing: [Text], matched: Passage) -> Bool {
  wanted = words.hashes_of(missing)
  if wanted.is_empty() { return false }
  runs_into_gap(nearest_words(matched.above), words.hashes_of(gap.above.reversed()), wanted)
    or runs_into_gap(
      nearest_words(matched.below).reversed(),
      words.hashes_of(gap.below).reversed(),
      wanted.reversed(),
    )
}

// `matched` was found for the passage's `wording`, and the fix turns that into `opposite` or back.
// An edge misleads if the words across it are more like `opposite`. So does one that's at some
// other point in the writer's text, if it's what places a change at that end of the passage.
pub fn are_misleading(wording: Passage, opposite: Passage, matched: Passage) -> Bool {
  if wording.is_gap() and has_filled_gap(wording, opposite.lines, matched) { return true }

  (own, other, found) = (Stream(wording), Stream(opposite), Stream(matched))
  (changes_start, changes_end) = reword.changed_ends(wording.lines, opposite.lines)
  ends = [(changes_start, own.start, found.start), (changes_end, own.end, found.end)]
  for (is_changed, at, edge) in ends {
    best = own.longest_across(found, edge)
    if other.longest_across(found, edge) > best { return true }
    if is_changed and best > own.run_at(at, found, edge).size() { return true }
  }

  false
}
