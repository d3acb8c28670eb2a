// Deciding where one change belongs in a page, or that a person has to.
import json { Json }
import ./changes { Change, Wording }
import ./edges
import ./edits { Edit }
import ./passages { Haystack, Match }
import ./ranking { Reading, Readings }
import ./reword
import ./twins
import ./untouched { Untouched }

const max_candidates = 10

pub type Reason =
  | not_found     // Nothing in the page is like the passage.
  | ambiguous     // Several places are about as good.
  | uncertain     // There is one best place, but it may be some other passage.
  | text_differs  // The passage is there, but the words to correct have drifted too.
  | overlaps      // Two of the fix's changes claim the same lines.
  | repeats       // The fix would apply again after it was made.

pub Reason is Json

// A place that a person may choose, of which the best are listed first.
// `suggested` is how the fix would leave those lines.
pub data Candidate { start: Size, lines: List<Text>, suggested: List<Text>? }

pub type Finding = clear(Edit) | already_fixed | conflict(Reason, List<Candidate>)

// Leaves a clear finding for a person, with its edit as the one candidate.
pub fn Finding.doubted(self, reason: Reason) -> Finding {
  :clear(one) = self else return self
  :conflict(reason, [Candidate { start: one.start, lines: one.removed, suggested: one.added }])
}

// Whether the edit does to its lines just what the writer did to theirs.
pub spec fn makes_change(one: Edit, change: Change) -> Bool {
  (mistaken, corrected) = (change.mistaken.passage.lines, change.corrected.passage.lines)
  reword.is_same_correction(mistaken, corrected, one.removed, one.added)
}

// Whether the best match is for the corrected wording, and isn't text that the writer left alone.
pub spec fn shows_fix(
  change: Change,
  untouched: Untouched,
  page: [Text],
  readings: [Reading],
) -> Bool {
  any reading in readings {
    reading.is_corrected
      and ranking.stands_out(reading, readings)
      and reading.at.start <= reading.at.end <= page.size
      and not untouched.is_in_match(change, page[reading.at.start..reading.at.end])
  }
}

fn beats_lookalike(found: Match, wording: Wording) -> Bool {
  if wording.lookalike_misses is some(rival) { ranking.beats(found.misses, rival) } else { true }
}

fn is_convincing(reading: Reading, change: Change, untouched: Untouched, page: [Text]) -> Bool {
  Reading { at: found, is_corrected } = reading
  (wording, opposite) = (change.wording(is_corrected), change.wording(not is_corrected))
  matched = passages.cut(page, found.start, found.end)
  found.is_solid
    and beats_lookalike(found, wording)
    and not edges.are_misleading(wording.passage, opposite.passage, matched)
    and not reword.reads_both_ways(wording.passage.lines, opposite.passage.lines, matched.lines)
    and not (untouched.repeats is some(repeats)
      and (repeats.may_be_variant(change, page, reading)
        or repeats.may_be_duplicate(change, page, reading)))
}

// Returns the matched lines as the fix would leave them, or none if it can't be made there.
fn corrected_lines(change: Change, page: [Text], at: Match) -> List<Text>? {
  reword.merge(
    change.mistaken.passage.lines,
    change.corrected.passage.lines,
    page[at.start..at.end],
  )
}

// The fix is there if it could be undone there.
fn has_fix(change: Change, page: [Text], at: Match) -> Bool {
  reword.merge(
    change.corrected.passage.lines,
    change.mistaken.passage.lines,
    page[at.start..at.end],
  ) is not none
}

// Lines that the writer deleted are a mistake in any wording, though only theirs can be removed.
fn has_mistake(change: Change, untouched: Untouched, page: [Text], at: Match) -> Bool {
  if change.is_deletion() {
    return not untouched.is_in_match(change, page[at.start..at.end])
  }

  corrected_lines(change, page, at) is not none
}

// A line that the writer deleted may have moved, and left the same gap as if it were gone.
fn has_mistake_elsewhere(
  change: Change,
  untouched: Untouched,
  page: [Text],
  readings: [Reading],
  fixed: Reading,
) -> Bool {
  readings.any(other => {
    not other.is_corrected
      and not ranking.are_one_place(other, fixed)
      and (other.at.is_solid or not change.mistaken.passage.is_gap())
      and beats_lookalike(other.at, change.mistaken)
      and has_mistake(change, untouched, page, other.at)
  })
}

fn conflict(reason: Reason, change: Change, page: [Text], readings: [Reading]) -> Finding {
  var shown = List<Candidate>()
  for Reading { at, .. } in readings.sorted_by(reading => (reading.at.misses, reading.at.start)) {
    if shown.size == max_candidates { break }
    if shown.any(other => other.start == at.start and other.lines.size == at.end - at.start) {
      continue
    }

    shown.push(Candidate {
      start: at.start,
      lines: copy page[at.start..at.end],
      suggested: corrected_lines(change, page, at),
    })
  }

  :conflict(reason, shown)
}

fn decide(
  change: Change,
  untouched: Untouched,
  page: [Text],
  haystack: Haystack,
  found: Readings,
) -> Finding {
  claim if ranking.has_tie(found.places) { result is :conflict(:ambiguous, _) }
  claim if ranking.has_near_tie(found.all) { result is :conflict(_, _) }
  claim if result is :clear(one) {
    ranking.is_at_best_match(one, found.places) and ranking.meets_every_best_match(one, found.all)
  }

  claim if result is :clear(one) {
    makes_change(one, change) and not untouched.is_in_match(change, one.removed)
  }

  claim if result is :already_fixed { shows_fix(change, untouched, page, found.places) }

  readings = found.places
  if readings.is_empty() {
    if ranking.has_rival([], found.all) { return conflict(:ambiguous, change, page, found.all) }
    return :conflict(:not_found, [])
  }

  best = ranking.best_place(readings)
    else return conflict(:ambiguous, change, page, readings + found.short)
  if ranking.has_rival(best, found.all) { return conflict(:ambiguous, change, page, found.all) }
  for reading in best {
    at = reading.at
    if untouched.is_in_match(change, page[at.start..at.end]) {
      return conflict(:uncertain, change, page, readings)
    }

    equals = twins.of_match(at, change.wording(reading.is_corrected).passage, page, haystack)
    if not equals.is_empty() {
      others = equals.map(twin => Reading { ..reading, at: twin })
      return conflict(:ambiguous, change, page, readings + others)
    }

    if reading.is_corrected {
      if not has_fix(change, page, at) { continue }
      if not is_convincing(reading, change, untouched, page) {
        return conflict(:uncertain, change, page, readings)
      }

      if has_mistake_elsewhere(change, untouched, page, readings, reading) {
        return conflict(:ambiguous, change, page, readings)
      }

      return :already_fixed
    }

    added = corrected_lines(change, page, at) else continue
    if not is_convincing(reading, change, untouched, page) {
      return conflict(:uncertain, change, page, readings)
    }

    return :clear(Edit { start: at.start, removed: copy page[at.start..at.end], added })
  }

  conflict(:text_differs, change, page, readings)
}

// Whether the page has this wording somewhere, and the writer's page has no other copy to explain
// it.
fn has_stray(wording: Wording, untouched: Untouched, haystack: Haystack) -> Bool {
  haystack.has_words_of(wording.passage) and not untouched.always_has(wording.passage.lines)
}

pub fn place(change: Change, untouched: Untouched, page: [Text], haystack: Haystack) -> Finding {
  found = ranking.readings_of(change, haystack)
  finding = decide(change, untouched, page, haystack, found)

  // A gap shows only that some lines aren't in that place. The page may have them in another.
  match finding {
    :clear(_) if change.is_insertion() and has_stray(change.corrected, untouched, haystack) =>
      conflict(:uncertain, change, page, found.places)
    :already_fixed if change.is_deletion() and has_stray(change.mistaken, untouched, haystack) =>
      conflict(:ambiguous, change, page, found.places)
    else => finding
  }
}
