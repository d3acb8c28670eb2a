// Words in a row, kept as text. A phrase has a line break on each side of every word, so one phrase
// contains another only if it has those whole words in a row.
//
// A phrase is exact, but can't say where on a page it is. Use one to ask whether two texts have the
// same words, or one has the other's, and for anything that a claim says about that. To score
// lines, or to count or locate words, use the hashes in words.stet.
import ./words { has_words }

fn join_tokens(lines: [Text], tokens_of: fn(Str) -> List<Str>) -> Text {
  var phrase = "\n"
  for line in lines {
    for token in tokens_of(line) { phrase.add("{token}\n") }
  }

  phrase
}

pub fn phrase_of(lines: [Text]) -> Text { join_tokens(lines, words.spelled_out) }

// Counts each mark as a word.
pub fn marked_phrase_of(lines: [Text]) -> Text { join_tokens(lines, words.words_and_marks) }

// Returns a phrase for each line that isn't blank. A line of marks, such as a fence, has one.
pub fn of_filled_lines(lines: [Text]) -> List<Text> {
  claim every line in lines { line.is_blank() or result.has(phrase_of([line])) }
  claim every phrase in result {
    any line in lines { not line.is_blank() and phrase_of([line]) == phrase }
  }

  lines.filter(line => not line.is_blank()).map(line => phrase_of([line]))
}

// The same, except that a line of marks is left out.
pub fn of_lines_with_words(lines: [Text]) -> List<Text> {
  claim every line in lines { not has_words(line) or result.has(phrase_of([line])) }
  claim every phrase in result {
    any line in lines { has_words(line) and phrase_of([line]) == phrase }
  }

  lines.filter(line => has_words(line)).map(line => phrase_of([line]))
}

// Whether one of these lines has words, and they make this phrase.
pub spec fn has_phrase(lines: [Text], phrase: Text) -> Bool {
  opaque
  any line in lines { has_words(line) and phrase_of([line]) == phrase }
}
