// Ranking the places where a page may have a change's passage, by their scores alone.
import ./changes { Change }
import ./edits { Edit }
import ./passages { Haystack, Match }

// One reworded word costs two misses, and that alone shouldn't settle which passage is meant.
const margin = 2

// A match for the mistaken wording or for the corrected one.
pub data Reading { at: Match, is_corrected: Bool }

// `all` has every match that was found. `places` has one of each wording for each place, and those
// are what's chosen from. `short` has the word-for-word copies of a short passage, which are never
// chosen, but can rival a place that is.
pub data Readings { all: List<Reading>, places: List<Reading>, short: List<Reading> }

// Lines usually match both wordings, since a fix changes few of their words.
pub fn are_one_place(a: Reading, b: Reading) -> Bool {
  a.is_corrected != b.is_corrected and max(a.at.start, b.at.start) < min(a.at.end, b.at.end)
}

// A perfect match beats any other. One that has drifted has to lead by more than the margin.
pub fn beats(misses: Int, rival_misses: Int) -> Bool {
  rival_misses > misses and (misses == 0 or rival_misses - misses > margin)
}

// Whether two readings are about different passages: they're matches for the same wording, or they
// have no line in common.
spec fn are_apart(a: Reading, b: Reading) -> Bool {
  a.is_corrected == b.is_corrected or a.at.end <= b.at.start or b.at.end <= a.at.start
}

// Whether two different passages match equally well, and nothing matches better.
pub spec fn has_tie(readings: [Reading]) -> Bool {
  any i in 0..readings.size {
    any j in 0..i {
      are_apart(readings[i], readings[j])
        and readings[i].at.misses == readings[j].at.misses
        and every other in readings { readings[i].at.misses <= other.at.misses }
    }
  }
}

// Whether this reading is better than that of every other passage.
pub spec fn stands_out(reading: Reading, readings: [Reading]) -> Bool {
  readings.has(reading) and every other in readings {
    if other != reading and are_apart(other, reading) { reading.at.misses < other.at.misses }
  }
}

// Whether the edit replaces just the lines of the best match for the mistaken wording.
pub spec fn is_at_best_match(one: Edit, readings: [Reading]) -> Bool {
  any reading in readings {
    not reading.is_corrected
      and one.start == reading.at.start
      and one.start + one.removed.size == reading.at.end
      and stands_out(reading, readings)
  }
}

spec fn is_best(reading: Reading, readings: [Reading]) -> Bool {
  every other in readings { reading.at.misses <= other.at.misses }
}

// Whether two matches can't be one passage that was found in two ways: they have no line in common,
// or each has all of the same wording's words, and they begin at different ones.
spec fn are_two_copies(a: Reading, b: Reading) -> Bool {
  (a != b and (a.at.end <= b.at.start or b.at.end <= a.at.start))
    or (a.is_corrected == b.is_corrected
      and a.at.first_word is some(i)
      and b.at.first_word is some(j)
      and i != j)
}

// Whether another copy is as good as the best match, or within one reworded word of one that has
// drifted.
pub spec fn has_near_tie(all: [Reading]) -> Bool {
  any best in all {
    is_best(best, all) and any other in all {
      are_two_copies(best, other)
        and other.at.misses - best.at.misses <= if best.at.misses == 0 { 0 } else { 2 }
    }
  }
}

// Whether the edit is on the same lines as each of the best matches, however they were found.
pub spec fn meets_every_best_match(one: Edit, all: [Reading]) -> Bool {
  every best in all {
    if is_best(best, all) {
      (one.start == best.at.start and one.start + one.removed.size == best.at.end)
        or (one.start < best.at.end and best.at.start < one.start + one.removed.size)
    }
  }
}

// Returns the readings of the best place, with the likelier first, or none if there's a tie or a
// near tie for the best.
pub fn best_place(readings: [Reading]) -> List<Reading>? {
  claim if has_tie(readings) { result is none }
  claim if result is some(best) {
    every reading in best { stands_out(reading, readings) }
  }

  fewest = readings.map(reading => reading.at.misses).min() else return some([])
  match readings.filter(reading => not beats(fewest, reading.at.misses)) {
    [only] => [only]
    [a, b] if are_one_place(a, b) => if (b.at.misses, a.at.agreed) < (a.at.misses, b.at.agreed) {
      [b, a]
    } else {
      [a, b]
    }
    else => none
  }
}

fn are_rivals(a: Reading, b: Reading) -> Bool {
  if a.at.end <= b.at.start or b.at.end <= a.at.start { return a != b }
  a.is_corrected == b.is_corrected
    and a.at.first_word is not none
    and b.at.first_word is not none
    and a.at.first_word != b.at.first_word
}

// A rival is a separate place that scores as well as the best, or nearly so. One can be missed by
// `best_place`, since `places` may have left out its better score, so this goes by `all`.
pub fn has_rival(chosen: [Reading], all: [Reading]) -> Bool {
  fewest = all.map(reading => reading.at.misses).min() else return false
  close = all.filter(reading => not beats(fewest, reading.at.misses))
  close.any(leader => {
    leader.at.misses == fewest
      and (close.any(other => are_rivals(leader, other))
        or chosen.any(other => are_rivals(leader, other)))
  })
}

fn add_mistaken(edit readings: List<Reading>, matches: [Match]) {
  claim readings == old readings + matches.map(at => Reading { at, is_corrected: false })

  for at in matches { readings.push(Reading { at, is_corrected: false }) }
}

// A gap with one neighbor is a place where lines might go. It's no sign that any were removed.
fn add_corrected(edit readings: List<Reading>, matches: [Match], is_gap: Bool) {
  spec kept = matches.filter(at => at.is_solid or not is_gap)
  claim readings == old readings + kept.map(at => Reading { at, is_corrected: true })

  for at in matches {
    if at.is_solid or not is_gap { readings.push(Reading { at, is_corrected: true }) }
  }
}

// Returns every place in the page that has the passage, with the mistake or without it.
pub fn readings_of(change: Change, haystack: Haystack) -> Readings {
  // `all` drops nothing but a gap that has just one of its neighbors, where the fix removes lines.
  spec wrong = passages.find_all(change.mistaken.passage, haystack)
  spec right = passages.find_all(change.corrected.passage, haystack)
  spec copies = passages.short_copies(change.mistaken.passage, haystack)
  claim every at in wrong.by_line + wrong.by_word + copies {
    result.all.has(Reading { at, is_corrected: false })
  }

  claim every at in right.by_line + right.by_word {
    result.all.has(Reading { at, is_corrected: true })
      or (change.corrected.passage.is_gap() and not at.is_solid)
  }

  mistaken = passages.find_all(change.mistaken.passage, haystack)
  corrected = passages.find_all(change.corrected.passage, haystack)
  is_gap = change.corrected.passage.is_gap()
  var all = List<Reading>(), places = List<Reading>(), short = List<Reading>()
  add_mistaken(edit short, passages.short_copies(change.mistaken.passage, haystack))
  all.reserve(mistaken.size() + corrected.size() + short.size)
  add_mistaken(edit all, mistaken.by_line)
  add_mistaken(edit all, mistaken.by_word)
  add_corrected(edit all, corrected.by_line, is_gap)
  add_corrected(edit all, corrected.by_word, is_gap)
  all.extend(short)

  places.reserve(all.size)
  add_mistaken(edit places, mistaken.places(haystack))
  add_corrected(edit places, corrected.places(haystack), is_gap)
  Readings { all, places, short }
}
