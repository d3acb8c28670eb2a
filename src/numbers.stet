// Numbers that take up several tokens, such as v6.2.1, 10,000, 1 000, 09:30:00 or 15/03/2026.
import unicode
import ./edits { Edit }

fn starts_with_digit(token: Str) -> Bool { token.chars.first() is some(c) and unicode.is_digit(c) }

fn ends_with_digit(token: Str) -> Bool { token.chars.last() is some(c) and unicode.is_digit(c) }

fn is_digits(token: Str, count: Int) -> Bool {
  token.char_count() == count and token.chars.all(c => unicode.is_digit(c))
}

// Whether the tokens begin with a word of just three digits. Full-width ones take a token each.
fn starts_with_three_digits(tokens: [Text]) -> Bool {
  count = tokens.find_where(token => not starts_with_digit(token)) else tokens.size
  match tokens[..count] {
    [word] => is_digits(word, 3)
    [a, b, c] => is_digits(a, 1) and is_digits(b, 1) and is_digits(c, 1)
    else => false
  }
}

// Whether the token at this index joins the digits on each side of it. A run of white space is one
// token, so two spaces don't join.
fn joins_digits(tokens: [Text], at: Int) -> Bool {
  if not (0 < at < tokens.size - 1 and ends_with_digit(tokens[at - 1])) { return false }
  match tokens[at] {
    "." | "," | ":" | "-" | "/" | "'" | "’" => starts_with_digit(tokens[at + 1])
    " " | "\u{a0}" | "\u{2009}" | "\u{202f}" => starts_with_three_digits(tokens[at + 1..])
    else => false
  }
}

// Whether the token at this index is part of the same number as the one before it. Digits can be
// side by side too, since each full-width one is a token.
fn continues_number(tokens: [Text], at: Int) -> Bool {
  0 < at < tokens.size
    and (joins_digits(tokens, at - 1)
      or joins_digits(tokens, at)
      or (ends_with_digit(tokens[at - 1]) and starts_with_digit(tokens[at])))
}

// Returns the whole of each number that an edit removes part of, or inserts something into.
fn touched(tokens: [Text], made: [Edit]) -> List<Text> {
  var found = List<Text>(), start = 0
  for end in 1..=tokens.size {
    if end < tokens.size and continues_number(tokens, end) { continue }
    next = made.get(made.partition_point(one => one.end() <= start))
    if end - start > 1 and next is some(one) and one.start < end {
      found.push(tokens[start..end].join(""))
    }

    start = end
  }

  found
}

// Returns what the edits do to these numbers, as edits whose items are whole numbers. An edit can
// touch one without changing it, as when "1.2 or 1.3" loses "2 or 1.", and that one is left out.
pub fn changed_by(made: [Edit], tokens: [Text]) -> List<Edit> {
  edits.between(touched(tokens, made), touched(edits.apply(tokens, made), edits.undoing(made)))
}

// Whether the tokens have just this number at `start`, and not a longer one.
spec fn is_whole_at(tokens: [Text], start: Int, number: [Text]) -> Bool {
  0 <= start <= tokens.size - number.size
    and tokens[start..start + number.size] == number
    and not continues_number(tokens, start)
    and not continues_number(tokens, start + number.size)
}

fn has_whole(tokens: [Text], start: Int, number: [Text]) -> Bool {
  claim result == is_whole_at(tokens, start, number)

  end = start + number.size
  0 <= start
    and end <= tokens.size
    and tokens[start..end] == number
    and not continues_number(tokens, start)
    and not continues_number(tokens, end)
}

// Whether tokens `start..end` are all of a number that has several parts.
pub spec fn is_number(tokens: [Text], start: Int, end: Int) -> Bool {
  0 <= start
    and start + 1 < end <= tokens.size
    and not continues_number(tokens, start)
    and not continues_number(tokens, end)
    and every at in start + 1..end { continues_number(tokens, at) }
}

// Whether that number is still whole, and in its place, once the edits are made. That's where its
// first or last token ends up, so "1.2 or 1.3" keeps 1.3 even if what it loses is "2 or 1.".
pub spec fn is_kept(tokens: [Text], start: Int, end: Int, made: [Edit]) -> Bool {
  if not (0 <= start < end <= tokens.size and edits.fit(made, tokens)) { return false }
  (edited, number) = (edits.apply(tokens, made), tokens[start..end])
  (edits.place_of(start, made) is some(at) and is_whole_at(edited, at, number))
    or (edits.place_of(end - 1, made) is some(at)
      and is_whole_at(edited, at + 1 - number.size, number))
}

// Whether the tokens have this number, and the edits change or remove it.
pub spec fn is_lost(number: [Text], made: [Edit], tokens: [Text]) -> Bool {
  any start in 0..tokens.size {
    is_number(tokens, start, start + number.size)
      and tokens[start..start + number.size] == number
      and not is_kept(tokens, start, start + number.size, made)
  }
}

// Returns each number that the edits change or remove, in order.
pub fn lost_by(made: [Edit], tokens: [Text]) -> List<List<Text>> {
  claim every number in result { is_lost(number, made, tokens) }
  claim every from in 0..tokens.size {
    every to in 0..=tokens.size {
      if is_number(tokens, from, to) {
        is_kept(tokens, from, to, made) or result.has(tokens[from..to])
      }
    }
  }

  (edited, places) = (edits.apply(tokens, made), edits.new_places(tokens, made))
  var found = List<List<Text>>(), start = 0
  for last in 0..tokens.size {
    invariant 0 <= start <= last and not continues_number(tokens, start)
    invariant every at in start + 1..=last { continues_number(tokens, at) }
    invariant every from in 0..tokens.size {
      every to in 0..=last {
        if is_number(tokens, from, to) {
          is_kept(tokens, from, to, made) or found.has(tokens[from..to])
        }
      }
    }

    if continues_number(tokens, last + 1) { continue }
    number = tokens[start..=last]
    stays = (places[start] is some(at) and has_whole(edited, at, number))
      or (places[last] is some(at) and has_whole(edited, at - (last - start), number))
    if number.size > 1 and not stays { found.push(number) }
    start = last + 1
  }

  found
}
