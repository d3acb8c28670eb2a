// Lines that a fix moves: one of its passages removes a line, and another adds one with the same
// words. Each passage is placed by itself, so this looks at the two together.
import ./changes { Change }
import ./edits { Edit }
import ./phrases { has_phrase, phrase_of }
import ./placing { Finding }
import ./words { has_words }

spec fn is_removed(line: Text, fix: [Change]) -> Bool {
  any change in fix { has_phrase(change.mistaken.passage.lines, phrase_of([line])) }
}

// Whether a passage that removes this line is already fixed.
spec fn is_gone(line: Text, fix: [Change], findings: [Finding]) -> Bool {
  has_words(line) and any at, change in fix {
    findings.get(at) is some(:already_fixed)
      and has_phrase(change.mistaken.passage.lines, phrase_of([line]))
  }
}

pub spec fn adds_line_that_is_gone(change: Change, fix: [Change], findings: [Finding]) -> Bool {
  any line in change.corrected.passage.lines { is_gone(line, fix, findings) }
}

pub spec fn adds_only_moved_lines(fix: [Change]) -> Bool {
  opaque
  every change in fix {
    every line in change.corrected.passage.lines { not has_words(line) or is_removed(line, fix) }
  }
}

// Whether the page has this line's words in a row, wherever its own lines break.
spec fn says(page: [Text], line: Text) -> Bool { phrase_of(page).contains(phrase_of([line])) }

// Whether `edited` has one of the fix's lines that `page` doesn't.
pub spec fn gains_line(fix: [Change], page: [Text], edited: [Text]) -> Bool {
  opaque
  any change in fix {
    any line in change.corrected.passage.lines {
      has_words(line) and not says(page, line) and says(edited, line)
    }
  }
}

fn removed_by(fix: [Change]) -> List<Text> {
  claim every line: Text {
    if has_words(line) { result.has(phrase_of([line])) == is_removed(line, fix) }
  }

  phrases.of_lines_with_words(fix.flat_map(change => change.mistaken.passage.lines))
}

fn added_by(fix: [Change]) -> List<Text> {
  claim every change in fix {
    every line in change.corrected.passage.lines {
      not has_words(line) or result.has(phrase_of([line]))
    }
  }

  claim every phrase in result {
    any change in fix {
      any line in change.corrected.passage.lines { has_words(line) and phrase_of([line]) == phrase }
    }
  }

  phrases.of_lines_with_words(fix.flat_map(change => change.corrected.passage.lines))
}

fn already_made(fix: [Change], findings: [Finding]) -> List<Change> {
  claim every at, change in fix {
    if findings.get(at) is some(:already_fixed) { result.has(change) }
  }

  claim every change in result {
    any at, other in fix { other == change and findings.get(at) is some(:already_fixed) }
  }

  var found = List<Change>()
  for at, change in fix {
    if findings[at] is :already_fixed { found.push(change) }
  }

  found
}

// A page that doesn't have a moved line in its old place may never have had it, so a person decides
// whether to add it in the new one.
pub fn doubt_additions(fix: [Change], findings: [Finding]) -> List<Finding> {
  claim result.size == fix.size
  claim every at, change in fix {
    result[at]
      == if adds_line_that_is_gone(change, fix, findings) {
        findings[at].doubted(:uncertain)
      } else {
        findings[at]
      }
  }

  gone = Set.of(removed_by(already_made(fix, findings)))

  var found = List<Finding>()
  for at, change in fix {
    invariant found.size == at
    invariant every i in 0..at {
      found[i]
        == if adds_line_that_is_gone(fix[i], fix, findings) {
          findings[i].doubted(:uncertain)
        } else {
          findings[i]
        }
    }

    added = change.corrected.passage.lines
    is_moved = added.any(line => has_words(line) and gone.has(phrase_of([line])))
    found.push(if is_moved { findings[at].doubted(:uncertain) } else { findings[at] })
  }

  found
}

// Whether the fix adds only lines that it moves, and `edited` has one that `page` didn't. Two lines
// that change places can be compared as two rewordings, and each of those may match another line.
pub fn adds_missing_line(fix: [Change], page: [Text], edited: [Text]) -> Bool {
  claim if adds_only_moved_lines(fix) and gains_line(fix, page, edited) { result }

  (removed, added) = (Set.of(removed_by(fix)), added_by(fix))
  if not added.all(line => removed.has(line)) { return false }
  (had, has) = (phrase_of(page), phrase_of(edited))
  prove every change in fix {
    every line in change.corrected.passage.lines {
      if has_words(line) and not says(page, line) and says(edited, line) {
        added.any(phrase => not had.contains(phrase) and has.contains(phrase))
      }
    }
  }

  added.any(line => not had.contains(line) and has.contains(line))
}

// The same for a draft. Its own lines nearly always settle that, without reading the whole page.
pub fn draft_adds_missing_line(fix: [Change], page: [Text], made: [Edit]) -> Bool {
  adds_missing_line(fix, made.flat_map(one => one.removed), made.flat_map(one => one.added))
    and adds_missing_line(fix, page, edits.apply(page, made))
}

// Whether `edited` has lost a moved line that was found to be in its new place already. One copy
// has then matched both the old place and the new.
pub fn loses_line(fix: [Change], findings: [Finding], page: [Text], edited: [Text]) -> Bool {
  removed = Set.of(removed_by(fix))
  arrived = added_by(already_made(fix, findings)).filter(line => removed.has(line))
  if arrived.is_empty() { return false }
  (had, has) =
    (Set.of(phrases.of_lines_with_words(page)), Set.of(phrases.of_lines_with_words(edited)))
  arrived.any(line => had.has(line) and not has.has(line))
}

// Whether the passage at `to` adds a line with this phrase, and another removes one.
spec fn is_moved_to(to: Int, phrase: Text, fix: [Change]) -> Bool {
  opaque
  fix.get(to) is some(second)
    and has_phrase(second.corrected.passage.lines, phrase)
    and any from, first in fix {
      from != to and has_phrase(first.mistaken.passage.lines, phrase)
    }
}

spec fn is_moved(phrase: Text, fix: [Change]) -> Bool {
  any to in 0..fix.size { is_moved_to(to, phrase, fix) }
}

// Whether the page has a line with this phrase that the edits leave alone.
spec fn keeps_copy(page: [Text], made: [Edit], phrase: Text) -> Bool {
  opaque
  any at, line in page {
    has_words(line) and phrase_of([line]) == phrase and edits.is_untouched(at, made)
  }
}

// Whether the edits put back each moved line that they remove, or else leave a copy of it.
pub spec fn keeps_moved_lines(fix: [Change], page: [Text], made: [Edit]) -> Bool {
  opaque
  every phrase: Text {
    if is_moved(phrase, fix) and has_phrase(made.flat_map(one => one.removed), phrase) {
      has_phrase(made.flat_map(one => one.added), phrase) or keeps_copy(page, made, phrase)
    }
  }
}

fn phrase_set(lines: [Text]) -> Set<Text> {
  claim every phrase: Text { result.has(phrase) == has_phrase(lines, phrase) }

  Set.of(phrases.of_lines_with_words(lines))
}

fn is_in_another(phrase: Text, sets: [Set<Text>], own: Int) -> Bool {
  claim every at, set in sets {
    if at != own and set.has(phrase) { result }
  }

  any at, set in sets { at != own and set.has(phrase) }
}

fn moved_by(fix: [Change]) -> List<Text> {
  claim every phrase: Text {
    if is_moved(phrase, fix) { result.has(phrase) }
  }

  removed = fix.map(change => phrase_set(change.mistaken.passage.lines))
  var found = List<Text>()
  for to, change in fix {
    invariant every phrase: Text {
      every at in 0..to {
        if is_moved_to(at, phrase, fix) { found.has(phrase) }
      }
    }

    added = phrase_set(change.corrected.passage.lines).keys()
    arrived = added.filter(phrase => is_in_another(phrase, removed, to))
    prove every phrase: Text {
      if is_moved_to(to, phrase, fix) { arrived.has(phrase) }
    }

    found.append(arrived)
  }

  found
}

spec fn lists_only_copies(places: Map<Text, List<Int>>, page: [Text]) -> Bool {
  every phrase, found in places {
    every at in found {
      0 <= at < page.size and has_words(page[at]) and phrase_of([page[at]]) == phrase
    }
  }
}

// Returns the index of each line that has words, by its phrase.
fn places_by_phrase(page: [Text]) -> Map<Text, List<Int>> {
  claim lists_only_copies(result, page)

  var places = Map<Text, List<Int>>()
  for at, line in page {
    if has_words(line) { places.get_or_insert(phrase_of([line]), []).push(at) }
  }

  places
}

// Where a page has the copies of each line. Few drafts ask, so the page is read when the first one
// does, and only once for all of them.
pub type Copies { pub readonly page: [Text], places: Map<Text, List<Int>>? }
  claim if @places is some(places) { lists_only_copies(places, @page) }

pub fn Copies.new(page: [Text]) -> Copies {
  claim result.page == page

  Copies { page, places: none }
}

// Whether the edits leave a line with this phrase where it is.
fn Copies.keeps_one(edit self, phrase: Text, made: [Edit]) -> Bool {
  claim @page == old @page
  claim if result { keeps_copy(@page, made, phrase) }

  if @places is none { @places = places_by_phrase(@page) }
  @places is some(places)
    and places.get(phrase) is some(found)
    and found.any(at => made.all(one => at < one.start or at >= one.end()))
}

// Whether a draft takes away the page's last copy of a moved line, and doesn't put it back.
pub fn draft_loses_line(fix: [Change], edit copies: Copies, made: [Edit]) -> Bool {
  claim copies.page == old copies.page
  claim result or keeps_moved_lines(fix, copies.page, made)

  moved = moved_by(fix)
  if moved.is_empty() { return false }

  removed = phrase_set(made.flat_map(one => one.removed))
  added = phrase_set(made.flat_map(one => one.added))
  for at, phrase in moved {
    invariant copies.page == old copies.page
    invariant every done in moved[..at] {
      not removed.has(done) or added.has(done) or keeps_copy(copies.page, made, done)
    }

    if removed.has(phrase) and not added.has(phrase) and not copies.keeps_one(phrase, made) {
      return true
    }
  }

  false
}
