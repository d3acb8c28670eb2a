// The text of the writer's page that a fix leaves alone. Where another version has that text, it
// isn't a rewording of a corrected passage, however well it matches one.
import ./changes { Change }
import ./edits { Edit }
import ./words

// Returns the words of these lines, in order, with a line break on each side of every word. So one
// phrase contains another only if it has those whole words in a row.
fn phrase_of(lines: [Text]) -> Text {
  var phrase = "\n"
  for line in lines {
    for word in words.spelled_out(line) { phrase.add("{word}\n") }
  }

  phrase
}

// Returns a phrase for each line that isn't blank.
fn line_phrases(lines: [Text]) -> List<Text> {
  lines.filter(line => not line.is_blank()).map(line => phrase_of([line]))
}

// `kept` is the phrase of the unchanged lines. It runs straight on where a passage was, as a
// version that lacks the passage would. `before` and `after` are the phrases of the whole page.
pub type Untouched { kept: Text, kept_lines: Set<Text>, before: Text, after: Text }

// `page` is the one that the writer made these changes to.
pub fn Untouched.new(page: [Text], fix: [Change]) -> Untouched {
  made = fix.map(change => change.original_edit())
  kept = edits.apply(page, made.map(one => Edit { ..one, added: [] }))
  Untouched {
    kept: phrase_of(kept),
    kept_lines: Set.of(line_phrases(kept)),
    before: phrase_of(page),
    after: phrase_of(edits.apply(page, made)),
  }
}

// A sentence that's left alone may begin or end on a corrected line. Its words are then in the page
// both before and after the fix, though that tells nothing if the fix changes only marks.
fn Untouched.has_overlapping(self, found: Str, mistaken: Str, corrected: Str) -> Bool {
  if mistaken == corrected or mistaken.contains(found) or corrected.contains(found) { return false }
  @before.contains(found) and @after.contains(found)
}

// Whether the lines that were matched for this change are untouched text, or include a line of it.
// Words that are also the passage's own, before or after the fix, don't count.
pub fn Untouched.is_in_match(self, change: Change, matched: [Text]) -> Bool {
  (mistaken, corrected) = (change.mistaken.passage.lines, change.corrected.passage.lines)
  (found, own) = (phrase_of(matched), [phrase_of(mistaken), phrase_of(corrected)])
  if own.has(found) { return false }
  if @kept.contains(found) { return true }

  own_lines = Set.of(line_phrases(mistaken) + line_phrases(corrected))
  other_lines = line_phrases(matched).filter(line => not own_lines.has(line))

  // Rewrapping a passage can leave a few words on a line of their own, which any page might have.
  // So if the passage is there word for word, only a whole line counts.
  if own.any(phrase => phrase != phrase_of([]) and found.contains(phrase)) {
    return other_lines.any(line => @kept_lines.has(line))
  }

  other_lines.any(line => @kept.contains(line)) or @has_overlapping(found, own[0], own[1])
}
