// Making a writer's change in lines that have been reworded since. Only the words that the writer
// changed are replaced, so a version keeps its own wording, indentation and line breaks.
import ./edits { Edit }
import ./numbers
import ./words

// A passage's tokens. It's given a line break at each end, so that its first and last words have
// white space beside them as the others do.
type Tokens { all: List<Text>, positions: Map<Text, List<Int>> }

fn Tokens.new(lines: [Text]) -> Tokens {
  var text = "\n"
  for line in lines { text.add("{line}\n") }
  all: List<Text> = words.tokens(text).map(token => copy token)
  var positions = Map<Text, List<Int>>()
  for at, token in all { positions.get_or_insert(token, []).push(at) }
  Tokens { all, positions }
}

// Turns tokens back into lines. Returns none if they've lost the line break at either end.
fn lines_from(tokens: [Text]) -> List<Text>? {
  text = tokens.join("")
  if not text.starts_with("\n") or not text.ends_with("\n") { return none }
  text.lines()[1..].map(line => copy line)
}

// What an edit has to find: the tokens that it removes, and those on each side as far as the
// nearest word, or else the passage's edge. So "30 seconds" isn't corrected in "30 minutes".
type Needle { tokens: List<Text>, removed_from: Int, removed_to: Int, at_start: Bool, at_end: Bool }

fn is_word(token: Str) -> Bool { words.kind(token) is :word }

fn Needle.new(tokens: [Text], change: Edit) -> Needle {
  word_before = tokens[..change.start].find_last_where(token => is_word(token))
  word_after = tokens[change.end()..].find_where(token => is_word(token))
  from = word_before else 0
  to = if word_after is some(offset) { change.end() + offset + 1 } else { tokens.size }
  Needle {
    tokens: copy tokens[from..to],
    removed_from: change.start - from,
    removed_to: change.end() - from,
    at_start: word_before is none,
    at_end: word_after is none,
  }
}

// Any white space stands for any other, unless the edit removes it.
fn Needle.is_at(self, tokens: [Text], at: Int) -> Bool {
  end = at + @tokens.size
  if end > tokens.size or (@at_end and end != tokens.size) { return false }
  for i, wanted in @tokens {
    if tokens[at + i] == wanted { continue }
    are_spaces = words.kind(wanted) is :space and words.kind(tokens[at + i]) is :space
    if not are_spaces or @removed_from <= i < @removed_to { return false }
  }

  true
}

// Returns none unless the needle is in just one place.
fn Needle.only_place(self, passage: Tokens) -> Int? {
  if @at_start {
    return if @is_at(passage.all, 0) { 0 } else { none }
  }

  starts = try passage.positions.get(@tokens[0])
  [only] = starts.filter(at => @is_at(passage.all, at)) else return none
  only
}

// Returns `target` with the change from `before` to `after` made in it. Returns none if the words
// that it changes, or those beside them, differ in `target` or could be in more than one place.
// A change to part of a number needs the whole number to be the same.
pub fn merge(before: [Text], after: [Text], target: [Text]) -> List<Text>? {
  if target == before { return copy after }
  (original, drifted) = (Tokens(before), Tokens(target))
  made = edits.between(original.all, Tokens(after).all)
  var moved = List<Edit>()
  for change in made {
    needle = Needle(original.all, change)
    _ = try needle.only_place(original)
    moved.push(Edit { ..change, start: (try needle.only_place(drifted)) + needle.removed_from })
  }

  if not edits.fit(moved, drifted.all) { return none }
  if numbers.changed_by(moved, drifted.all) != numbers.changed_by(made, original.all)
      or numbers.lost_by(moved, drifted.all) != numbers.lost_by(made, original.all) {
    return none
  }

  lines_from(edits.apply(drifted.all, moved))
}
