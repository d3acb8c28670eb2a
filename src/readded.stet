// A fix re-adds a line if it removes it, and adds one with the same words. Two passages may do
// that, as when the line moves. So may one, as when only the line's marks change, and that's where
// this differs from moves.stet. Each passage is placed by itself, so this looks at them together.
import ./changes { Change }
import ./edits { Edit }
import ./phrases { has_phrase, phrase_of }
import ./placing { Finding }
import ./words { has_words }

spec fn is_removed(line: Text, fix: [Change]) -> Bool {
  any change in fix { has_phrase(change.mistaken.passage.lines, phrase_of([line])) }
}

// Whether a passage that removes this line is already fixed.
spec fn is_gone(line: Text, fix: [Change], findings: [Finding]) -> Bool {
  has_words(line) and any at, change in fix {
    findings.get(at) is some(:already_fixed)
      and has_phrase(change.mistaken.passage.lines, phrase_of([line]))
  }
}

pub spec fn adds_line_that_is_gone(change: Change, fix: [Change], findings: [Finding]) -> Bool {
  any line in change.corrected.passage.lines { is_gone(line, fix, findings) }
}

pub spec fn adds_only_what_it_removes(fix: [Change]) -> Bool {
  opaque
  every change in fix {
    every line in change.corrected.passage.lines { not has_words(line) or is_removed(line, fix) }
  }
}

// Whether the page has this line's words in a row, wherever its own lines break.
spec fn says(page: [Text], line: Text) -> Bool { phrase_of(page).contains(phrase_of([line])) }

// Whether `edited` has one of the fix's lines that `page` doesn't.
pub spec fn gains_line(fix: [Change], page: [Text], edited: [Text]) -> Bool {
  opaque
  any change in fix {
    any line in change.corrected.passage.lines {
      has_words(line) and not says(page, line) and says(edited, line)
    }
  }
}

fn removed_by(fix: [Change]) -> List<Text> {
  claim every line: Text {
    if has_words(line) { result.has(phrase_of([line])) == is_removed(line, fix) }
  }

  phrases.of_lines_with_words(fix.flat_map(change => change.mistaken.passage.lines))
}

fn added_by(fix: [Change]) -> List<Text> {
  claim every change in fix {
    every line in change.corrected.passage.lines {
      not has_words(line) or result.has(phrase_of([line]))
    }
  }

  claim every phrase in result {
    any change in fix {
      any line in change.corrected.passage.lines { has_words(line) and phrase_of([line]) == phrase }
    }
  }

  phrases.of_lines_with_words(fix.flat_map(change => change.corrected.passage.lines))
}

fn already_made(fix: [Change], findings: [Finding]) -> List<Change> {
  claim every at, change in fix {
    if findings.get(at) is some(:already_fixed) { result.has(change) }
  }

  claim every change in result {
    any at, other in fix { other == change and findings.get(at) is some(:already_fixed) }
  }

  var found = List<Change>()
  for at, change in fix {
    if findings[at] is :already_fixed { found.push(change) }
  }

  found
}

// A page that doesn't have a re-added line in its old place may never have had it, so a person
// decides whether to add it in the new one.
pub fn doubt_additions(fix: [Change], findings: [Finding]) -> List<Finding> {
  claim result.size == fix.size
  claim every at, change in fix {
    result[at]
      == if adds_line_that_is_gone(change, fix, findings) {
        findings[at].doubted(:uncertain)
      } else {
        findings[at]
      }
  }

  gone = Set.of(removed_by(already_made(fix, findings)))

  var found = List<Finding>()
  for at, change in fix {
    invariant found.size == at
    invariant every i in 0..at {
      found[i]
        == if adds_line_that_is_gone(fix[i], fix, findings) {
          findings[i].doubted(:uncertain)
        } else {
          findings[i]
        }
    }

    added = change.corrected.passage.lines
    needs_person = added.any(line => has_words(line) and gone.has(phrase_of([line])))
    found.push(if needs_person { findings[at].doubted(:uncertain) } else { findings[at] })
  }

  found
}

// Whether the fix adds only lines that it removes, and `edited` has one that `page` didn't. Two
// lines that change places can be compared as two rewordings, and each may match another line.
pub fn adds_missing_line(fix: [Change], page: [Text], edited: [Text]) -> Bool {
  claim if adds_only_what_it_removes(fix) and gains_line(fix, page, edited) { result }

  (removed, added) = (Set.of(removed_by(fix)), added_by(fix))
  if not added.all(line => removed.has(line)) { return false }
  (had, has) = (phrase_of(page), phrase_of(edited))
  prove every change in fix {
    every line in change.corrected.passage.lines {
      if has_words(line) and not says(page, line) and says(edited, line) {
        added.any(phrase => not had.contains(phrase) and has.contains(phrase))
      }
    }
  }

  added.any(line => not had.contains(line) and has.contains(line))
}

// The same for a draft. Its own lines nearly always settle that, without reading the whole page.
pub fn draft_adds_missing_line(fix: [Change], page: [Text], made: [Edit]) -> Bool {
  adds_missing_line(fix, made.flat_map(one => one.removed), made.flat_map(one => one.added))
    and adds_missing_line(fix, page, edits.apply(page, made))
}

// Whether `edited` has lost a re-added line whose addition was found to be made already. One copy
// has then matched both the old place and the new.
pub fn loses_line_already_added(
  fix: [Change],
  findings: [Finding],
  page: [Text],
  edited: [Text],
) -> Bool {
  removed = Set.of(removed_by(fix))
  arrived = added_by(already_made(fix, findings)).filter(line => removed.has(line))
  if arrived.is_empty() { return false }
  had = Set.of(phrases.of_lines_with_words(page))
  has = Set.of(phrases.of_lines_with_words(edited))
  arrived.any(line => had.has(line) and not has.has(line))
}
