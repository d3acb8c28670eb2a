// Lines that a fix moves: one of its passages removes a line, and another adds one with the same
// words. Each passage is placed by itself, so this looks at the two together.
import ./changes { Change }
import ./placing { Finding }
import ./words { has_words, phrase_of }

// Returns a phrase for each line that has words.
fn phrases(lines: [Text]) -> List<Text> {
  lines.filter(line => has_words(line)).map(line => phrase_of([line]))
}

fn removed_by(change: Change) -> List<Text> { phrases(change.mistaken.passage.lines) }

fn added_by(change: Change) -> List<Text> { phrases(change.corrected.passage.lines) }

fn already_made(fix: [Change], findings: [Finding]) -> List<Change> {
  var found = List<Change>()
  for at, change in fix {
    if findings[at] is :already_fixed { found.push(change) }
  }

  found
}

// A page that doesn't have a moved line in its old place may never have had it, so a person decides
// whether to add it in the new one.
pub fn doubt_additions(fix: [Change], findings: [Finding]) -> List<Finding> {
  gone = Set.of(already_made(fix, findings).flat_map(removed_by))
  List.filled_by(fix.size, at => {
    is_moved = added_by(fix[at]).any(line => gone.has(line))
    if is_moved { findings[at].doubted(:uncertain) } else { findings[at] }
  })
}

// Whether the fix adds only lines that it moves, and `edited` has one that `page` didn't. Two lines
// that change places can be compared as two rewordings, and each of those may match another line.
pub fn adds_missing_line(fix: [Change], page: [Text], edited: [Text]) -> Bool {
  (removed, added) = (Set.of(fix.flat_map(removed_by)), fix.flat_map(added_by))
  if not added.all(line => removed.has(line)) { return false }
  (had, has) = (phrase_of(page), phrase_of(edited))
  added.any(line => not had.contains(line) and has.contains(line))
}

// Whether `edited` has lost a moved line that was found to be in its new place already. One copy
// has then matched both the old place and the new.
pub fn loses_line(fix: [Change], findings: [Finding], page: [Text], edited: [Text]) -> Bool {
  removed = Set.of(fix.flat_map(removed_by))
  arrived = already_made(fix, findings).flat_map(added_by).filter(line => removed.has(line))
  if arrived.is_empty() { return false }
  (had, has) = (Set.of(phrases(page)), Set.of(phrases(edited)))
  arrived.any(line => had.has(line) and not has.has(line))
}
