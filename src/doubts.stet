// Every reason to leave one change's match to a person, and the order in which they're checked.
// carry.stet has the few that are about a fix's changes together.
import ./changes { Change, Wording }
import ./edges
import ./passages { Haystack, Match }
import ./placing { Reason }
import ./ranking { Reading, Readings }
import ./reword
import ./twins
import ./untouched { Untouched }

// These are in the order that they're checked, and the first that applies is given.
//
// A match can be confused with six kinds of other text. Three are in the version's page:
// - A rival is another place that scores as well as the best, or nearly so.
// - A twin has the match's own words, and scores worse only because of where its lines break.
// - A stray has the words of lines that the fix adds or deletes, away from their gap.
// Three are in the writer's page, and the version may have one of those in place of the passage:
// - A lookalike is another place that scores well as a match for the passage.
// - A variant was left alone, and has the passage's very words with other marks.
// - A duplicate was left alone, and has the same marks too.
pub type Doubt =
  | tie                   // No one place is the best (ranking.stet).
  | rival                 // One seems to be, but not by every score that was given.
  | no_match              // There's no place at all.
  | left_alone            // The match is other text that the writer left alone (untouched.stet).
  | twins(List<Reading>)  // The match has these twins (twins.stet).
  | words_differ          // The fix can be neither made nor undone there (reword.stet).
  | weak_match            // Too little agrees to rule out chance.
  | lookalike             // It scores no better than a lookalike does (changes.stet).
  | misleading_edge       // The passage may begin or end at some other point (edges.stet).
  | reads_both_ways       // The lines have some of the other wording too (reword.stet).
  | variant               // It may be a variant (repeated.stet).
  | duplicate             // It may be a duplicate.
  | mistake_elsewhere     // The fix is there, but another place still needs it.
  | stray_deletion        // The lines that seem to be gone are still in the page.
  | stray_addition        // The lines to add are in the page already.

pub fn Doubt.reason(self) -> Reason {
  match self {
    :no_match => :not_found
    :words_differ => :text_differs
    :tie | :rival | :twins(_) | :mistake_elsewhere | :stray_deletion => :ambiguous
    :left_alone | :weak_match | :lookalike | :misleading_edge | :reads_both_ways => :uncertain
    :variant | :duplicate | :stray_addition => :uncertain
  }
}

// Returns what a person is offered. That's the places, with any other match that caused the doubt.
pub fn Doubt.choices(self, found: Readings) -> List<Reading> {
  match self {
    :tie => found.places + found.short
    :rival => found.all
    :twins(others) => found.places + others
    else => found.places
  }
}

// One change, and the version's page that it's looked for in.
pub data Search {
  change: read Change,
  untouched: read Untouched,
  page: [Text],
  haystack: read Haystack,
}

pub fn Search.lines_at(self, at: Match) -> [Text] { @page[at.start..at.end] }

// Returns the reading that nothing puts in doubt, and its lines in the other wording.
pub fn Search.sure_reading(self, found: Readings) -> (Reading, List<Text>) fails Doubt {
  best = ranking.best_place(found.places) else fail Doubt.tie
  if ranking.has_rival(best, found.all) { fail Doubt.rival }
  if best.is_empty() { fail Doubt.no_match }

  // A place may match both wordings. It has the first whose words are there to be changed.
  for reading in best {
    @check_place(reading)
    lines = @lines_at(reading.at)
    rewritten = if reading.is_corrected { @change.undone_in(lines) } else { @change.made_in(lines) }
    if rewritten is some(other_wording) {
      @check_wording(reading)
      @check_rest_of_page(reading, found.places)
      return (reading, other_wording)
    }
  }

  fail Doubt.words_differ
}

// These apply whether or not the fix can be made there.
fn Search.check_place(self, reading: Reading) fails Doubt {
  if @untouched.is_in_match(@change, @lines_at(reading.at)) { fail Doubt.left_alone }

  passage = @change.wording(reading.is_corrected).passage
  others = twins.of_match(reading.at, passage, @page, @haystack)
  if not others.is_empty() {
    fail Doubt.twins(others.map(at => Reading { ..reading, at }))
  }
}

fn beats_lookalike(found: Match, wording: Wording) -> Bool {
  if wording.lookalike_misses is some(misses) { ranking.beats(found.misses, misses) } else { true }
}

// Fails unless the matched lines are surely the passage, in the reading's wording.
fn Search.check_wording(self, reading: Reading) fails Doubt {
  Reading { at, is_corrected } = reading
  if not at.is_solid { fail Doubt.weak_match }
  if not beats_lookalike(at, @change.wording(is_corrected)) { fail Doubt.lookalike }

  own = @change.wording(is_corrected).passage
  opposite = @change.wording(not is_corrected).passage
  matched = passages.cut(@page, at.start, at.end)
  if edges.are_misleading(own, opposite, matched) { fail Doubt.misleading_edge }
  if reword.reads_both_ways(own.lines, opposite.lines, matched.lines) { fail Doubt.reads_both_ways }

  repeated_text = @untouched.repeated_text else return
  if repeated_text.may_be_variant(@change, @page, reading) { fail Doubt.variant }
  if repeated_text.may_be_duplicate(@change, @page, reading) { fail Doubt.duplicate }
}

// A gap shows only that some lines aren't in that place, and a corrected passage only that the
// mistake isn't. The page may have them in another.
fn Search.check_rest_of_page(self, reading: Reading, places: [Reading]) fails Doubt {
  if reading.is_corrected {
    if @has_mistake_elsewhere(reading, places) { fail Doubt.mistake_elsewhere }
    if @change.is_deletion() and @has_stray(@change.mistaken) { fail Doubt.stray_deletion }
  } else if @change.is_insertion() and @has_stray(@change.corrected) {
    fail Doubt.stray_addition
  }
}

fn Search.has_mistake_elsewhere(self, fixed: Reading, places: [Reading]) -> Bool {
  places.any(other => {
    not other.is_corrected
      and not ranking.are_one_place(other, fixed)
      and (other.at.is_solid or not @change.mistaken.passage.is_gap())
      and beats_lookalike(other.at, @change.mistaken)
      and @has_mistake(@lines_at(other.at))
  })
}

// Lines that the writer deleted are a mistake in any wording, though only theirs can be removed.
fn Search.has_mistake(self, lines: [Text]) -> Bool {
  if @change.is_deletion() { return not @untouched.is_in_match(@change, lines) }
  @change.made_in(lines) is not none
}

// Whether the page has this wording somewhere, and the writer's page has no other copy to explain
// it.
fn Search.has_stray(self, wording: Wording) -> Bool {
  @haystack.has_words_of(wording.passage) and not @untouched.always_has(wording.passage.lines)
}
