// Deciding where one change belongs in a page, or that a person has to.
import json { Json }
import ./changes { Change, Wording }
import ./edges
import ./edits { Edit }
import ./passages { Haystack, Match }
import ./reword
import ./twins
import ./untouched { Untouched }

// One reworded word costs two misses, and that alone shouldn't settle which passage is meant.
const margin = 2

const max_candidates = 10

pub type Reason =
  | not_found     // Nothing in the page is like the passage.
  | ambiguous     // Several places are about as good.
  | uncertain     // There is one best place, but it may be some other passage.
  | text_differs  // The passage is there, but the words to correct have drifted too.
  | overlaps      // Two of the fix's changes claim the same lines.
  | repeats       // The fix would apply again after it was made.

pub Reason is Json

// A place that a person may choose, of which the best are listed first.
// `suggested` is how the fix would leave those lines.
pub data Candidate { start: Size, lines: List<Text>, suggested: List<Text>? }

pub type Finding = clear(Edit) | already_fixed | conflict(Reason, List<Candidate>)

// Leaves a clear finding for a person, with its edit as the one candidate.
pub fn Finding.doubted(self, reason: Reason) -> Finding {
  :clear(one) = self else return self
  :conflict(reason, [Candidate { start: one.start, lines: one.removed, suggested: one.added }])
}

// A match for the mistaken wording or for the corrected one.
pub data Reading { at: Match, is_corrected: Bool }

// `all` has every match that was found. `places` has one of each wording for each place, and those
// are what's chosen from. `short` has the word-for-word copies of a short passage, which are never
// chosen, but can rival a place that is.
pub data Readings { all: List<Reading>, places: List<Reading>, short: List<Reading> }

// Lines usually match both wordings, since a fix changes few of their words.
fn are_one_place(a: Reading, b: Reading) -> Bool {
  a.is_corrected != b.is_corrected and max(a.at.start, b.at.start) < min(a.at.end, b.at.end)
}

// A perfect match beats any other. One that has drifted has to lead by more than the margin.
fn beats(misses: Int, rival_misses: Int) -> Bool {
  rival_misses > misses and (misses == 0 or rival_misses - misses > margin)
}

// Whether two readings are about different passages: they're matches for the same wording, or they
// have no line in common.
spec fn are_apart(a: Reading, b: Reading) -> Bool {
  a.is_corrected == b.is_corrected or a.at.end <= b.at.start or b.at.end <= a.at.start
}

// Whether two different passages match equally well, and nothing matches better.
pub spec fn has_tie(readings: [Reading]) -> Bool {
  any i in 0..readings.size {
    any j in 0..i {
      are_apart(readings[i], readings[j])
        and readings[i].at.misses == readings[j].at.misses
        and every other in readings { readings[i].at.misses <= other.at.misses }
    }
  }
}

// Whether this reading is better than that of every other passage.
spec fn stands_out(reading: Reading, readings: [Reading]) -> Bool {
  readings.has(reading) and every other in readings {
    if other != reading and are_apart(other, reading) { reading.at.misses < other.at.misses }
  }
}

// Whether the edit replaces just the lines of the best match for the mistaken wording.
pub spec fn is_at_best_match(one: Edit, readings: [Reading]) -> Bool {
  any reading in readings {
    not reading.is_corrected
      and one.start == reading.at.start
      and one.start + one.removed.size == reading.at.end
      and stands_out(reading, readings)
  }
}

spec fn is_best(reading: Reading, readings: [Reading]) -> Bool {
  every other in readings { reading.at.misses <= other.at.misses }
}

// Whether two matches can't be one passage that was found in two ways: they have no line in common,
// or each has all of the same wording's words, and they begin at different ones.
spec fn are_two_copies(a: Reading, b: Reading) -> Bool {
  (a != b and (a.at.end <= b.at.start or b.at.end <= a.at.start))
    or (a.is_corrected == b.is_corrected
      and a.at.first_word is some(i)
      and b.at.first_word is some(j)
      and i != j)
}

// Whether another copy is as good as the best match, or within one reworded word of one that has
// drifted.
pub spec fn has_near_tie(all: [Reading]) -> Bool {
  any best in all {
    is_best(best, all) and any other in all {
      are_two_copies(best, other)
        and other.at.misses - best.at.misses <= if best.at.misses == 0 { 0 } else { 2 }
    }
  }
}

// Whether the edit is on the same lines as each of the best matches, however they were found.
pub spec fn meets_every_best_match(one: Edit, all: [Reading]) -> Bool {
  every best in all {
    if is_best(best, all) {
      (one.start == best.at.start and one.start + one.removed.size == best.at.end)
        or (one.start < best.at.end and best.at.start < one.start + one.removed.size)
    }
  }
}

// Whether the edit does to its lines just what the writer did to theirs.
pub spec fn makes_change(one: Edit, change: Change) -> Bool {
  (mistaken, corrected) = (change.mistaken.passage.lines, change.corrected.passage.lines)
  reword.is_same_correction(mistaken, corrected, one.removed, one.added)
}

// Whether the best match is for the corrected wording, and isn't text that the writer left alone.
pub spec fn shows_fix(
  change: Change,
  untouched: Untouched,
  page: [Text],
  readings: [Reading],
) -> Bool {
  any reading in readings {
    reading.is_corrected
      and stands_out(reading, readings)
      and reading.at.start <= reading.at.end <= page.size
      and not untouched.is_in_match(change, page[reading.at.start..reading.at.end])
  }
}

// Returns the readings of the best place, with the likelier first, or none if no place is clearly
// the best.
fn best_place(readings: [Reading]) -> List<Reading>? {
  claim if has_tie(readings) { result is none }
  claim if result is some(best) {
    every reading in best { stands_out(reading, readings) }
  }

  fewest = try readings.map(reading => reading.at.misses).min()
  match readings.filter(reading => not beats(fewest, reading.at.misses)) {
    [only] => [only]
    [a, b] if are_one_place(a, b) => if (b.at.misses, a.at.agreed) < (a.at.misses, b.at.agreed) {
      [b, a]
    } else {
      [a, b]
    }
    else => none
  }
}

fn are_rivals(a: Reading, b: Reading) -> Bool {
  if a.at.end <= b.at.start or b.at.end <= a.at.start { return a != b }
  a.is_corrected == b.is_corrected
    and a.at.first_word is not none
    and b.at.first_word is not none
    and a.at.first_word != b.at.first_word
}

// A place can seem to be the best just because another's better score was left out of `places`.
fn is_contested(chosen: [Reading], all: [Reading]) -> Bool {
  fewest = all.map(reading => reading.at.misses).min() else return false
  close = all.filter(reading => not beats(fewest, reading.at.misses))
  close.any(leader => {
    leader.at.misses == fewest
      and (close.any(other => are_rivals(leader, other))
        or chosen.any(other => are_rivals(leader, other)))
  })
}

fn beats_lookalike(found: Match, wording: Wording) -> Bool {
  if wording.lookalike_misses is some(rival) { beats(found.misses, rival) } else { true }
}

fn is_convincing(reading: Reading, change: Change, untouched: Untouched, page: [Text]) -> Bool {
  Reading { at: found, is_corrected } = reading
  (wording, opposite) = (change.wording(is_corrected), change.wording(not is_corrected))
  matched = passages.cut(page, found.start, found.end)
  found.is_solid
    and beats_lookalike(found, wording)
    and not edges.are_misleading(wording.passage, opposite.passage, matched)
    and not reword.reads_both_ways(wording.passage.lines, opposite.passage.lines, matched.lines)
    and not untouched.may_be_copy(change, is_corrected, page, found)
}

// Returns the matched lines as the fix would leave them, or none if it can't be made there.
fn corrected_lines(change: Change, page: [Text], at: Match) -> List<Text>? {
  reword.merge(
    change.mistaken.passage.lines,
    change.corrected.passage.lines,
    page[at.start..at.end],
  )
}

// The fix is there if it could be undone there.
fn has_fix(change: Change, page: [Text], at: Match) -> Bool {
  reword.merge(
    change.corrected.passage.lines,
    change.mistaken.passage.lines,
    page[at.start..at.end],
  ) is not none
}

// Lines that the writer deleted are a mistake in any wording, though only theirs can be removed.
fn has_mistake(change: Change, untouched: Untouched, page: [Text], at: Match) -> Bool {
  if change.is_deletion() {
    return not untouched.is_in_match(change, page[at.start..at.end])
  }

  corrected_lines(change, page, at) is not none
}

// A line that the writer deleted may have moved, and left the same gap as if it were gone.
fn has_mistake_elsewhere(
  change: Change,
  untouched: Untouched,
  page: [Text],
  readings: [Reading],
  fixed: Reading,
) -> Bool {
  readings.any(other => {
    not other.is_corrected
      and not are_one_place(other, fixed)
      and (other.at.is_solid or not change.mistaken.passage.is_gap())
      and beats_lookalike(other.at, change.mistaken)
      and has_mistake(change, untouched, page, other.at)
  })
}

fn conflict(reason: Reason, change: Change, page: [Text], readings: [Reading]) -> Finding {
  var shown = List<Candidate>()
  for Reading { at, .. } in readings.sorted_by(reading => (reading.at.misses, reading.at.start)) {
    if shown.size == max_candidates { break }
    if shown.any(other => other.start == at.start and other.lines.size == at.end - at.start) {
      continue
    }

    shown.push(Candidate {
      start: at.start,
      lines: copy page[at.start..at.end],
      suggested: corrected_lines(change, page, at),
    })
  }

  :conflict(reason, shown)
}

fn decide(
  change: Change,
  untouched: Untouched,
  page: [Text],
  haystack: Haystack,
  found: Readings,
) -> Finding {
  claim if has_tie(found.places) { result is :conflict(:ambiguous, _) }
  claim if has_near_tie(found.all) { result is :conflict(_, _) }
  claim if result is :clear(one) {
    is_at_best_match(one, found.places) and meets_every_best_match(one, found.all)
  }

  claim if result is :clear(one) {
    makes_change(one, change) and not untouched.is_in_match(change, one.removed)
  }

  claim if result is :already_fixed { shows_fix(change, untouched, page, found.places) }

  readings = found.places
  if readings.is_empty() {
    if is_contested([], found.all) { return conflict(:ambiguous, change, page, found.all) }
    return :conflict(:not_found, [])
  }

  best = best_place(readings) else return conflict(:ambiguous, change, page, readings + found.short)
  if is_contested(best, found.all) { return conflict(:ambiguous, change, page, found.all) }
  for reading in best {
    at = reading.at
    if untouched.is_in_match(change, page[at.start..at.end]) {
      return conflict(:uncertain, change, page, readings)
    }

    equals = twins.of_match(at, change.wording(reading.is_corrected).passage, page, haystack)
    if not equals.is_empty() {
      others = equals.map(twin => Reading { ..reading, at: twin })
      return conflict(:ambiguous, change, page, readings + others)
    }

    if reading.is_corrected {
      if not has_fix(change, page, at) { continue }
      if not is_convincing(reading, change, untouched, page) {
        return conflict(:uncertain, change, page, readings)
      }

      if has_mistake_elsewhere(change, untouched, page, readings, reading) {
        return conflict(:ambiguous, change, page, readings)
      }

      return :already_fixed
    }

    added = corrected_lines(change, page, at) else continue
    if not is_convincing(reading, change, untouched, page) {
      return conflict(:uncertain, change, page, readings)
    }

    return :clear(Edit { start: at.start, removed: copy page[at.start..at.end], added })
  }

  conflict(:text_differs, change, page, readings)
}

fn add_mistaken(edit readings: List<Reading>, matches: [Match]) {
  claim readings == old readings + matches.map(at => Reading { at, is_corrected: false })

  for at in matches { readings.push(Reading { at, is_corrected: false }) }
}

// A gap with one neighbor is a place where lines might go. It's no sign that any were removed.
fn add_corrected(edit readings: List<Reading>, matches: [Match], is_gap: Bool) {
  spec kept = matches.filter(at => at.is_solid or not is_gap)
  claim readings == old readings + kept.map(at => Reading { at, is_corrected: true })

  for at in matches {
    if at.is_solid or not is_gap { readings.push(Reading { at, is_corrected: true }) }
  }
}

// Returns every place in the page that has the passage, with the mistake or without it.
pub fn readings_of(change: Change, haystack: Haystack) -> Readings {
  // `all` drops nothing but a gap that has just one of its neighbors, where the fix removes lines.
  spec wrong = passages.find_all(change.mistaken.passage, haystack)
  spec right = passages.find_all(change.corrected.passage, haystack)
  spec copies = passages.short_copies(change.mistaken.passage, haystack)
  claim every at in wrong.by_line + wrong.by_word + copies {
    result.all.has(Reading { at, is_corrected: false })
  }

  claim every at in right.by_line + right.by_word {
    result.all.has(Reading { at, is_corrected: true })
      or (change.corrected.passage.is_gap() and not at.is_solid)
  }

  mistaken = passages.find_all(change.mistaken.passage, haystack)
  corrected = passages.find_all(change.corrected.passage, haystack)
  is_gap = change.corrected.passage.is_gap()
  var all = List<Reading>(), places = List<Reading>(), short = List<Reading>()
  add_mistaken(edit short, passages.short_copies(change.mistaken.passage, haystack))
  all.reserve(mistaken.size() + corrected.size() + short.size)
  add_mistaken(edit all, mistaken.by_line)
  add_mistaken(edit all, mistaken.by_word)
  add_corrected(edit all, corrected.by_line, is_gap)
  add_corrected(edit all, corrected.by_word, is_gap)
  all.extend(short)

  places.reserve(all.size)
  add_mistaken(edit places, mistaken.places(haystack))
  add_corrected(edit places, corrected.places(haystack), is_gap)
  Readings { all, places, short }
}

// Whether the page has this wording somewhere, and the writer's page has no other copy to explain
// it.
fn has_stray(wording: Wording, untouched: Untouched, haystack: Haystack) -> Bool {
  haystack.has_words_of(wording.passage) and not untouched.always_has(wording.passage.lines)
}

pub fn place(change: Change, untouched: Untouched, page: [Text], haystack: Haystack) -> Finding {
  found = readings_of(change, haystack)
  finding = decide(change, untouched, page, haystack, found)

  // A gap shows only that some lines aren't in that place. The page may have them in another.
  match finding {
    :clear(_) if change.is_insertion() and has_stray(change.corrected, untouched, haystack) =>
      conflict(:uncertain, change, page, found.places)
    :already_fixed if change.is_deletion() and has_stray(change.mistaken, untouched, haystack) =>
      conflict(:ambiguous, change, page, found.places)
    else => finding
  }
}
