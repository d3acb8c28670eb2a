// Splitting text into words, and measuring how alike two lines are.
//
// Words are kept here as hashes, one for each word. Use those to score lines, and to count or
// locate words. To ask just whether two texts have the same words in a row, use phrases.stet.
import unicode

pub type Kind = word | space | mark

fn kind_of_char(c: Char) -> Kind {
  if c.is_space() { return :space }
  if c == '_' or unicode.is_letter(c) or unicode.is_digit(c) { :word } else { :mark }
}

pub fn kind(token: Str) -> Kind {
  kind_of_char(token.chars.first() else panic("a token is never empty"))
}

// Splits text into words, runs of white space and single marks, which join up to the text again.
// Chinese and Japanese have no spaces, so each of their wide characters is a word.
pub fn tokens(text: Str) -> List<Str> {
  var found = List<Str>(), start = 0, end = 0, run: Kind? = none
  for c in text.chars {
    this = kind_of_char(c)
    stands_alone = this is :mark or (Int(c) > 127 and unicode.char_width(c) == 2)
    if end > start and (stands_alone or run != some(this)) {
      found.push(text[start..end])
      start = end
    }

    end += c.utf8_size()
    run = if stands_alone { none } else { this }
  }

  if end > start { found.push(text[start..end]) }
  found
}

// FNV-1a. Two words that share a hash only make their lines seem more alike.
fn hash(word: Str) -> u64 {
  var sum: u64 = 0xcbf29ce484222325
  for byte in word.bytes { sum = (sum ^ u64(byte)) *% 0x100000001b3 }
  sum
}

pub fn has_words(line: Str) -> Bool { line.chars.any(c => kind_of_char(c) is :word) }

// Returns a line's words. Marks are left out, or all the rows of a table would be alike. But a line
// of nothing else, such as a code fence, counts as one word.
pub fn spelled_out(line: Str) -> List<Str> {
  found = tokens(line).filter(token => kind(token) is :word)
  if found.is_empty() and not line.is_blank() { [line.trim()] } else { found }
}

pub fn words_and_marks(line: Str) -> List<Str> {
  tokens(line).filter(token => kind(token) is not :space)
}

pub fn hashes_of_line(line: Str) -> List<u64> { spelled_out(line).map(hash) }

pub fn hashes_of(lines: [Text]) -> List<u64> { lines.flat_map(line => hashes_of_line(line)) }

// A line's words, whatever their order.
pub type Bag { hashes: List<u64> }

pub fn Bag.new(line: Str) -> Bag { Bag { hashes: hashes_of_line(line).sorted() } }

// Counts each mark as a word.
pub fn Bag.with_marks(line: Str) -> Bag { Bag { hashes: words_and_marks(line).map(hash).sorted() } }

pub fn Bag.size(self) -> Size { @hashes.size }

pub fn Bag.is_blank(self) -> Bool { @hashes.is_empty() }

// The words that two lines share, less the rest of the longer line's. It's positive if more than
// half are shared, and is a line's size only if both have the same words.
pub fn agreement(left: Bag, right: Bag) -> Int {
  var shared = 0, i = 0, j = 0
  while i < left.size() and j < right.size() {
    (a, b) = (left.hashes[i], right.hashes[j])
    if a == b { shared += 1 }
    if a <= b { i += 1 }
    if b <= a { j += 1 }
  }

  2 * shared - max(left.size(), right.size())
}
