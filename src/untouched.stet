// The text of the writer's page that a fix leaves alone. Where another version has that text, it
// isn't a rewording of a corrected passage, however well it matches one.
import ./changes { Change }
import ./edits { Edit }
import ./phrases { phrase_of }
import ./repeated { RepeatedText }

// `kept` is the phrase of the unchanged lines. It runs straight on where a passage was, as a
// version that lacks the passage would. `before` and `after` are the phrases of the whole page.
// `repeated_text` is none if the writer's page is unknown.
pub type Untouched {
  lines: ProofOnly<List<Text>>,
  kept: Text,
  kept_lines: Set<Text>,
  before: Text,
  after: Text,
  pub readonly repeated_text: RepeatedText?,
}
  claim @kept == phrase_of(@lines)
  claim every line in @lines { line.is_blank() or @kept_lines.has(phrase_of([line])) }

// Whether the writer left this line alone.
pub spec fn Untouched.has(self, line: Text) -> Bool { @lines.has(line) }

pub spec fn is_left_alone(at: Int, fix: [Change]) -> Bool {
  every change in fix {
    at < change.start or at >= change.start + change.mistaken.passage.lines.size
  }
}

// `page` is the one that the writer made these changes to.
pub fn Untouched.new(page: [Text], fix: [Change]) -> Untouched {
  // It has each line of the page that's outside all of the fix's passages.
  claim every at, line in page {
    if is_left_alone(at, fix) { result.has(line) }
  }

  made = fix.map(change => change.original_edit())
  kept = edits.apply(page, made.map(one => Edit { ..one, added: [] }))
  edited = edits.apply(page, made)
  Untouched {
    lines: proof_only(kept),
    kept: phrase_of(kept),
    kept_lines: Set.of(phrases.of_filled_lines(kept)),
    before: phrase_of(page),
    after: phrase_of(edited),
    repeated_text: RepeatedText(page, made, edited, kept),
  }
}

// For an old fix, which was saved without its writer's page. No text is known to be left alone.
pub fn Untouched.unknown() -> Untouched { Untouched { ..Untouched([], []), repeated_text: none } }

// Whether the writer's page has these lines' words in a row, both before the fix and after it.
pub fn Untouched.always_has(self, lines: [Text]) -> Bool {
  phrase = phrase_of(lines)
  @before.contains(phrase) and @after.contains(phrase)
}

// A sentence that's left alone may begin or end on a corrected line. Its words are then in the page
// both before and after the fix, though that tells nothing if the fix changes only marks.
fn Untouched.has_overlapping(self, found: Str, mistaken: Str, corrected: Str) -> Bool {
  if mistaken == corrected or mistaken.contains(found) or corrected.contains(found) { return false }
  @before.contains(found) and @after.contains(found)
}

// Whether one of these lines has just the words of `wanted`.
spec fn has_words_of(lines: [Text], wanted: Text) -> Bool {
  any line in lines {
    not line.is_blank() and phrase_of([line]) == phrase_of([wanted])
  }
}

// Whether the matched lines have other words than the passage, both before and after the fix.
spec fn is_reworded(change: Change, matched: [Text]) -> Bool {
  phrase_of(matched) != phrase_of(change.mistaken.passage.lines)
    and phrase_of(matched) != phrase_of(change.corrected.passage.lines)
}

// Whether taking these lines for the passage would take `line` for a rewording of one of its own.
pub spec fn stands_in(line: Text, change: Change, matched: [Text]) -> Bool {
  not line.is_blank()
    and is_reworded(change, matched)
    and has_words_of(matched, line)
    and not has_words_of(change.mistaken.passage.lines, line)
    and not has_words_of(change.corrected.passage.lines, line)
}

// Whether the lines that were matched for this change are untouched text, or include a line of it.
// Words that are also the passage's own, before or after the fix, don't count.
pub fn Untouched.is_in_match(self, change: Change, matched: [Text]) -> Bool {
  claim every line: Text {
    if @has(line) and stands_in(line, change, matched) { result }
  }

  // Untouched text is known wherever its lines break.
  claim if is_reworded(change, matched) and phrase_of(@lines).contains(phrase_of(matched)) {
    result
  }

  (mistaken, corrected) = (change.mistaken.passage.lines, change.corrected.passage.lines)
  (found, own) = (phrase_of(matched), [phrase_of(mistaken), phrase_of(corrected)])
  if own.has(found) { return false }
  if @kept.contains(found) { return true }

  own_lines = Set.of(phrases.of_filled_lines(mistaken) + phrases.of_filled_lines(corrected))
  other_lines = phrases.of_filled_lines(matched).filter(line => not own_lines.has(line))
  prove every line: Text {
    if has_words_of(matched, line) { phrases.of_filled_lines(matched).has(phrase_of([line])) }
  }

  prove every line: Text {
    if own_lines.has(phrase_of([line])) {
      has_words_of(mistaken, line) or has_words_of(corrected, line)
    }
  }

  prove every line: Text {
    if stands_in(line, change, matched) { other_lines.has(phrase_of([line])) }
  }

  if other_lines.any(line => @kept_lines.has(line)) { return true }
  prove every line in @lines { not stands_in(line, change, matched) }

  // Rewrapping a passage can leave a few words on a line of their own, which any page might have.
  // So if the passage is there word for word, only a whole line counts.
  if own.any(phrase => phrase != phrase_of([]) and found.contains(phrase)) { return false }

  other_lines.any(line => @kept.contains(line)) or @has_overlapping(found, own[0], own[1])
}
