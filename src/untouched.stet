// The text of the writer's page that a fix leaves alone. Where another version has that text, it
// isn't a rewording of a corrected passage, however well it matches one.
import ./changes { Change }
import ./edits { Edit }
import ./words

// Returns the words of these lines, in order, with a line break on each side of every word. So one
// phrase contains another only if it has those whole words in a row.
fn phrase_of(lines: [Text]) -> Text {
  var phrase = "\n"
  for line in lines {
    for word in words.spelled_out(line) { phrase.add("{word}\n") }
  }

  phrase
}

// Returns a phrase for each line that isn't blank.
fn line_phrases(lines: [Text]) -> List<Text> {
  lines.filter(line => not line.is_blank()).map(line => phrase_of([line]))
}

// `whole` runs straight on where a passage was, as a version that lacks the passage would.
pub type Untouched { whole: Text, lines: Set<Text> }

// `page` is the one that the writer made these changes to.
pub fn Untouched.new(page: [Text], fix: [Change]) -> Untouched {
  kept = edits.apply(page, fix.map(change => Edit { ..change.original_edit(), added: [] }))
  Untouched { whole: phrase_of(kept), lines: Set.of(line_phrases(kept)) }
}

// Whether the lines that were matched for this change are untouched text, or include a line of it.
// Words that are also the passage's own, before or after the fix, don't count.
pub fn Untouched.is_in_match(self, change: Change, matched: [Text]) -> Bool {
  wordings = [change.mistaken.passage, change.corrected.passage]
  found = phrase_of(matched)
  if wordings.any(passage => phrase_of(passage.lines) == found) { return false }
  if @whole.contains(found) { return true }

  // Rewrapping a passage can leave a few words on a line of their own, which any page might have.
  is_word_for_word =
    wordings.any(passage => not passage.is_gap() and found.contains(phrase_of(passage.lines)))

  own_lines = Set.of(wordings.flat_map(passage => line_phrases(passage.lines)))
  line_phrases(matched).any(line => {
    not own_lines.has(line)
      and if is_word_for_word { @lines.has(line) } else { @whole.contains(line) }
  })
}
