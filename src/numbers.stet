// Numbers that take up several tokens, such as v6.2.1, 10,000, 09:30:00 or 2026-03-15.
import unicode
import ./edits { Edit }

const joiners = ascii_set(".,:-")

fn starts_with_digit(token: Str) -> Bool { token.chars.first() is some(c) and unicode.is_digit(c) }

fn ends_with_digit(token: Str) -> Bool { token.chars.last() is some(c) and unicode.is_digit(c) }

// Whether the token at this index is a joiner with a digit on each side.
fn joins_digits(tokens: [Text], at: Int) -> Bool {
  0 < at < tokens.size - 1
    and joiners.has(tokens[at][0])
    and ends_with_digit(tokens[at - 1])
    and starts_with_digit(tokens[at + 1])
}

// Whether the token at this index is part of the same number as the one before it. Digits can be
// side by side too, since each full-width one is a token.
fn continues_number(tokens: [Text], at: Int) -> Bool {
  0 < at < tokens.size
    and (joins_digits(tokens, at - 1)
      or joins_digits(tokens, at)
      or (ends_with_digit(tokens[at - 1]) and starts_with_digit(tokens[at])))
}

// Returns the whole of each number that an edit removes part of, or inserts something into.
fn touched(tokens: [Text], made: [Edit]) -> List<Text> {
  var found = List<Text>(), start = 0
  for end in 1..=tokens.size {
    if end < tokens.size and continues_number(tokens, end) { continue }
    next = made.get(made.partition_point(one => one.end() <= start))
    if end - start > 1 and next is some(one) and one.start < end {
      found.push(tokens[start..end].join(""))
    }

    start = end
  }

  found
}

// Returns what the edits do to these numbers, as edits whose items are whole numbers. An edit can
// touch one without changing it, as when "1.2 or 1.3" loses "2 or 1.", and that one is left out.
pub fn changed_by(made: [Edit], tokens: [Text]) -> List<Edit> {
  edits.between(touched(tokens, made), touched(edits.apply(tokens, made), edits.undoing(made)))
}

// Whether the tokens have just this number at `start`, and not a longer one.
fn has_whole(tokens: [Text], start: Int, number: [Text]) -> Bool {
  end = start + number.size
  0 <= start
    and end <= tokens.size
    and tokens[start..end] == number
    and not continues_number(tokens, start)
    and not continues_number(tokens, end)
}

// Returns each number that the edits don't leave whole and in its place. That's where its first or
// last token ends up, so "1.2 or 1.3" keeps 1.3 even if what it loses is "2 or 1.".
pub fn lost_by(made: [Edit], tokens: [Text]) -> List<List<Text>> {
  (edited, places) = (edits.apply(tokens, made), edits.new_places(tokens, made))
  var found = List<List<Text>>(), start = 0
  for last in 0..tokens.size {
    if continues_number(tokens, last + 1) { continue }
    number = tokens[start..=last]
    is_kept = (places[start] is some(at) and has_whole(edited, at, number))
      or (places[last] is some(at) and has_whole(edited, at - (last - start), number))
    if number.size > 1 and not is_kept { found.push(number) }
    start = last + 1
  }

  found
}
