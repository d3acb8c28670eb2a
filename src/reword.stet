// Making a writer's change in lines that have been reworded since. Only the words that the writer
// changed are replaced, so a version keeps its own wording, indentation and line breaks.
import ./edits { Edit }
import ./numbers
import ./words

// A passage's tokens. It's given a line break at each end, so that its first and last words have
// white space beside them as the others do.
type Tokens { all: List<Text>, positions: Map<Text, List<Int>> }

fn tokens_of(lines: [Text]) -> List<Text> {
  var text = "\n"
  for line in lines { text.add("{line}\n") }
  words.tokens(text).map(token => copy token)
}

fn Tokens.new(lines: [Text]) -> Tokens {
  all = tokens_of(lines)
  var positions = Map<Text, List<Int>>()
  for at, token in all { positions.get_or_insert(token, []).push(at) }
  Tokens { all, positions }
}

// Turns tokens back into lines. Returns none if they've lost the line break at either end.
fn lines_from(tokens: [Text]) -> List<Text>? {
  text = tokens.join("")
  if not text.starts_with("\n") or not text.ends_with("\n") { return none }
  text.lines()[1..].map(line => copy line)
}

// What an edit has to find: the tokens that it removes, and those on each side as far as the
// nearest word, or else the passage's edge. So "30 seconds" isn't corrected in "30 minutes".
type Needle { tokens: List<Text>, removed_from: Int, removed_to: Int, at_start: Bool, at_end: Bool }

fn is_word(token: Str) -> Bool { words.kind(token) is :word }

fn Needle.new(tokens: [Text], change: Edit) -> Needle {
  word_before = tokens[..change.start].find_last_where(token => is_word(token))
  word_after = tokens[change.end()..].find_where(token => is_word(token))
  from = word_before else 0
  to = if word_after is some(offset) { change.end() + offset + 1 } else { tokens.size }
  Needle {
    tokens: copy tokens[from..to],
    removed_from: change.start - from,
    removed_to: change.end() - from,
    at_start: word_before is none,
    at_end: word_after is none,
  }
}

// Any white space stands for any other, unless the edit removes it.
fn Needle.is_at(self, tokens: [Text], at: Int) -> Bool {
  end = at + @tokens.size
  if end > tokens.size or (@at_end and end != tokens.size) { return false }
  for i, wanted in @tokens {
    if tokens[at + i] == wanted { continue }
    are_spaces = words.kind(wanted) is :space and words.kind(tokens[at + i]) is :space
    if not are_spaces or @removed_from <= i < @removed_to { return false }
  }

  true
}

// Returns none unless the needle is in just one place.
fn Needle.only_place(self, passage: Tokens) -> Int? {
  if @at_start {
    return if @is_at(passage.all, 0) { 0 } else { none }
  }

  starts = try passage.positions.get(@tokens[0])
  [only] = starts.filter(at => @is_at(passage.all, at)) else return none
  only
}

// Whether the first words of these tokens are `wanted`.
fn starts_with_words(tokens: [Text], wanted: [Text]) -> Bool {
  var seen = 0
  for token in tokens {
    if seen == wanted.size { break }
    if token == wanted[seen] { seen += 1 } else if is_word(token) { break }
  }

  seen == wanted.size
}

// Returns how many places have the needle's words, whatever the marks and line breaks there.
fn Needle.count_by_words(self, passage: Tokens) -> Int {
  wanted = @tokens.filter(token => is_word(token))
  first = wanted.first() else return 0
  starts = passage.positions.get(first) else return 0
  starts.count(at => starts_with_words(passage.all[at..], wanted))
}

// Returns whether the change has no word before it in the passage, and whether it has none after.
pub fn changed_ends(before: [Text], after: [Text]) -> (Bool, Bool) {
  original = tokens_of(before)
  made = edits.between(original, tokens_of(after))
  (
    made.first() is some(first) and Needle(original, first).at_start,
    made.last() is some(last) and Needle(original, last).at_end,
  )
}

// Whether `target`, which is taken for `before`, also has some of what the change would make it
// say.
pub fn reads_both_ways(before: [Text], after: [Text], target: [Text]) -> Bool {
  if target == before { return false }
  (original, changed, drifted) = (Tokens(before), tokens_of(after), Tokens(target))
  edits.undoing(edits.between(original.all, changed)).any(change => {
    needle = Needle(changed, change)
    needle.count_by_words(drifted) > needle.count_by_words(original)
  })
}

// Whether `moved` removes and adds just the tokens that the writer's edits do, and keeps every
// number whole, unless it's the very number that they corrected.
spec fn are_same_edits(original: [Text], made: [Edit], drifted: [Text], moved: [Edit]) -> Bool {
  opaque
  moved.size == made.size
    and (every i, one in moved {
      one.removed == made[i].removed and one.added == made[i].added
    })
    and every start in 0..drifted.size {
      every end in 0..=drifted.size {
        if numbers.is_number(drifted, start, end) {
          numbers.is_kept(drifted, start, end, moved)
            or numbers.is_lost(drifted[start..end], made, original)
        }
      }
    }
}

// Whether `target` becomes `merged` by the same correction that turned `before` into `after`.
pub spec fn is_same_correction(
  before: [Text],
  after: [Text],
  target: [Text],
  merged: [Text],
) -> Bool {
  opaque
  if target == before { return merged == after }
  (original, drifted) = (tokens_of(before), tokens_of(target))
  any moved: List<Edit> {
    edits.fit(moved, drifted)
      and lines_from(edits.apply(drifted, moved)) == some(merged)
      and are_same_edits(original, edits.between(original, tokens_of(after)), drifted, moved)
  }
}

// Returns `target` with the change from `before` to `after` made in it. Returns none if the words
// that it changes, or those beside them, differ in `target` or could be in more than one place.
// A change to part of a number needs the whole number to be the same.
pub fn merge(before: [Text], after: [Text], target: [Text]) -> List<Text>? {
  claim if target == before { result == some(after) }
  claim if result is some(merged) { is_same_correction(before, after, target, merged) }

  if target == before { return copy after }
  (original, drifted) = (Tokens(before), Tokens(target))
  made = edits.between(original.all, tokens_of(after))
  var moved = List<Edit>()
  for at, change in made {
    invariant moved.size == at
    invariant every i, one in moved {
      one.removed == made[i].removed and one.added == made[i].added
    }

    needle = Needle(original.all, change)
    _ = try needle.only_place(original)

    // The target may begin or end elsewhere in the text than the passage did. So if it has these
    // words more often or less, the ones at its edge needn't be the writer's.
    if needle.count_by_words(drifted) != needle.count_by_words(original) { return none }
    moved.push(Edit { ..change, start: (try needle.only_place(drifted)) + needle.removed_from })
  }

  if not edits.fit(moved, drifted.all) { return none }
  if numbers.changed_by(moved, drifted.all) != numbers.changed_by(made, original.all)
      or numbers.lost_by(moved, drifted.all) != numbers.lost_by(made, original.all) {
    return none
  }

  prove original.all == tokens_of(before) and drifted.all == tokens_of(target)
  prove are_same_edits(original.all, made, drifted.all, moved)
  lines_from(edits.apply(drifted.all, moved))
}
