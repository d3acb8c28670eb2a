// A fix moves a line if one of its passages removes it, and a different one adds a line with the
// same words. A draft that follows its page mustn't take away the last copy of such a line. The
// other checks are in readded.stet, which also counts a line that one passage removes and adds.
import ./changes { Change }
import ./edits { Edit }
import ./phrases { has_phrase, phrase_of }
import ./words { has_words }

// Whether the passage at `to` adds a line with this phrase, and another removes one.
spec fn is_moved_to(to: Int, phrase: Text, fix: [Change]) -> Bool {
  opaque
  fix.get(to) is some(second)
    and has_phrase(second.corrected.passage.lines, phrase)
    and any from, first in fix {
      from != to and has_phrase(first.mistaken.passage.lines, phrase)
    }
}

spec fn is_moved(phrase: Text, fix: [Change]) -> Bool {
  any to in 0..fix.size { is_moved_to(to, phrase, fix) }
}

// Whether the page has a line with this phrase that the edits leave alone.
spec fn keeps_copy(page: [Text], made: [Edit], phrase: Text) -> Bool {
  opaque
  any at, line in page {
    has_words(line) and phrase_of([line]) == phrase and edits.is_untouched(at, made)
  }
}

// Whether the edits put back each moved line that they remove, or else leave a copy of it.
pub spec fn keeps_moved_lines(fix: [Change], page: [Text], made: [Edit]) -> Bool {
  opaque
  every phrase: Text {
    if is_moved(phrase, fix) and has_phrase(made.flat_map(one => one.removed), phrase) {
      has_phrase(made.flat_map(one => one.added), phrase) or keeps_copy(page, made, phrase)
    }
  }
}

fn phrase_set(lines: [Text]) -> Set<Text> {
  claim every phrase: Text { result.has(phrase) == has_phrase(lines, phrase) }

  Set.of(phrases.of_lines_with_words(lines))
}

fn is_in_another(phrase: Text, sets: [Set<Text>], own: Int) -> Bool {
  claim every at, set in sets {
    if at != own and set.has(phrase) { result }
  }

  any at, set in sets { at != own and set.has(phrase) }
}

fn moved_by(fix: [Change]) -> List<Text> {
  claim every phrase: Text {
    if is_moved(phrase, fix) { result.has(phrase) }
  }

  removed = fix.map(change => phrase_set(change.mistaken.passage.lines))
  var found = List<Text>()
  for to, change in fix {
    invariant every phrase: Text {
      every at in 0..to {
        if is_moved_to(at, phrase, fix) { found.has(phrase) }
      }
    }

    added = phrase_set(change.corrected.passage.lines).keys()
    arrived = added.filter(phrase => is_in_another(phrase, removed, to))
    prove every phrase: Text {
      if is_moved_to(to, phrase, fix) { arrived.has(phrase) }
    }

    found.append(arrived)
  }

  found
}

spec fn lists_only_copies(places: Map<Text, List<Int>>, page: [Text]) -> Bool {
  every phrase, found in places {
    every at in found {
      0 <= at < page.size and has_words(page[at]) and phrase_of([page[at]]) == phrase
    }
  }
}

// Returns the index of each line that has words, by its phrase.
fn places_by_phrase(page: [Text]) -> Map<Text, List<Int>> {
  claim lists_only_copies(result, page)

  var places = Map<Text, List<Int>>()
  for at, line in page {
    if has_words(line) { places.get_or_insert(phrase_of([line]), []).push(at) }
  }

  places
}

// Where a page has the copies of each line. Few drafts ask, so the page is read when the first one
// does, and only once for all of them.
pub type Copies { pub readonly page: [Text], places: Map<Text, List<Int>>? }
  claim if @places is some(places) { lists_only_copies(places, @page) }

pub fn Copies.new(page: [Text]) -> Copies {
  claim result.page == page

  Copies { page, places: none }
}

// Whether the edits leave a line with this phrase where it is.
fn Copies.keeps_one(edit self, phrase: Text, made: [Edit]) -> Bool {
  claim @page == old @page
  claim if result { keeps_copy(@page, made, phrase) }

  if @places is none { @places = places_by_phrase(@page) }
  @places is some(places)
    and places.get(phrase) is some(found)
    and found.any(at => made.all(one => at < one.start or at >= one.end()))
}

// Whether a draft takes away the page's last copy of a moved line, and doesn't put it back.
pub fn removes_last_copy(fix: [Change], edit copies: Copies, made: [Edit]) -> Bool {
  claim copies.page == old copies.page
  claim result or keeps_moved_lines(fix, copies.page, made)

  moved = moved_by(fix)
  if moved.is_empty() { return false }

  removed = phrase_set(made.flat_map(one => one.removed))
  added = phrase_set(made.flat_map(one => one.added))
  for at, phrase in moved {
    invariant copies.page == old copies.page
    invariant every done in moved[..at] {
      not removed.has(done) or added.has(done) or keeps_copy(copies.page, made, done)
    }

    if removed.has(phrase) and not added.has(phrase) and not copies.keeps_one(phrase, made) {
      return true
    }
  }

  false
}
