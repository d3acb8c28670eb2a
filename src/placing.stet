// Deciding where one change belongs in a page, or that a person has to. passages.stet finds the
// places, ranking.stet compares their scores, and doubts.stet checks the best one.
import json { Json }
import ./changes { Change }
import ./doubts { Search }
import ./edits { Edit }
import ./passages { Haystack }
import ./ranking { Reading, Readings }
import ./reword
import ./untouched { Untouched }

const max_candidates = 10

pub type Reason =
  | not_found     // Nothing in the page is like the passage.
  | ambiguous     // Several places are about as good.
  | uncertain     // There is one best place, but it may be some other passage.
  | text_differs  // The passage is there, but the words to correct have drifted too.
  | overlaps      // Two of the fix's changes claim the same lines.
  | repeats       // The fix would apply again after it was made.

pub Reason is Json

// A place that a person may choose, of which the best are listed first.
// `suggested` is how the fix would leave those lines.
pub data Candidate { start: Size, lines: List<Text>, suggested: List<Text>? }

pub type Finding = clear(Edit) | already_fixed | conflict(Reason, List<Candidate>)

// Leaves a clear finding for a person, with its edit as the one candidate.
pub fn Finding.doubted(self, reason: Reason) -> Finding {
  :clear(one) = self else return self
  :conflict(reason, [Candidate { start: one.start, lines: one.removed, suggested: one.added }])
}

// Whether the edit does to its lines just what the writer did to theirs.
pub spec fn makes_change(one: Edit, change: Change) -> Bool {
  (mistaken, corrected) = (change.mistaken.passage.lines, change.corrected.passage.lines)
  reword.is_same_correction(mistaken, corrected, one.removed, one.added)
}

// Whether the best match is for the corrected wording, and isn't text that the writer left alone.
pub spec fn shows_fix(
  change: Change,
  untouched: Untouched,
  page: [Text],
  readings: [Reading],
) -> Bool {
  any reading in readings {
    reading.is_corrected
      and ranking.stands_out(reading, readings)
      and reading.at.start <= reading.at.end <= page.size
      and not untouched.is_in_match(change, page[reading.at.start..reading.at.end])
  }
}

fn candidates(search: Search, readings: [Reading]) -> List<Candidate> {
  var shown = List<Candidate>()
  for Reading { at, .. } in readings.sorted_by(reading => (reading.at.misses, reading.at.start)) {
    if shown.size == max_candidates { break }
    if shown.any(other => other.start == at.start and other.lines.size == at.end - at.start) {
      continue
    }

    lines = search.lines_at(at)
    shown.push(Candidate { start: at.start, lines, suggested: search.change.made_in(lines) })
  }

  shown
}

fn decide(
  change: Change,
  untouched: Untouched,
  page: [Text],
  haystack: Haystack,
  found: Readings,
) -> Finding {
  claim if ranking.has_tie(found.places) { result is :conflict(:ambiguous, _) }
  claim if ranking.has_near_tie(found.all) { result is :conflict(_, _) }
  claim if result is :clear(one) {
    ranking.is_at_best_match(one, found.places) and ranking.meets_every_best_match(one, found.all)
  }

  claim if result is :clear(one) {
    makes_change(one, change) and not untouched.is_in_match(change, one.removed)
  }

  claim if result is :already_fixed { shows_fix(change, untouched, page, found.places) }

  search = Search { change, untouched, page, haystack }
  (reading, rewritten) = search.sure_reading(found) catch doubt {
    return :conflict(doubt.reason(), candidates(search, doubt.choices(found)))
  }

  if reading.is_corrected { return :already_fixed }
  :clear(Edit { start: reading.at.start, removed: search.lines_at(reading.at), added: rewritten })
}

pub fn place(change: Change, untouched: Untouched, page: [Text], haystack: Haystack) -> Finding {
  decide(change, untouched, page, haystack, ranking.readings_of(change, haystack))
}
