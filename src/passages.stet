// Looking for a passage of one page in another. This only measures the places where it could be,
// and placing.stet decides among them.
import ./words { Bag }

// How many lines on each side of a passage are compared, not counting blank ones.
const context_size = 3

// How far from a match those lines are looked for, since others may have come between.
const context_reach = 5

// This many words in common are unlikely to be chance. So are half as many in the lines around.
const distinctive = 6

// A page may have a short passage at every word, so only this many are compared on each side of it.
const short_reach = 20

// Some lines, with those around them. `above` and `below` both begin with the nearest. If `lines`
// has no words, the passage is a gap: the place where lines were added or removed.
pub data Passage { lines: List<Text>, above: List<Text>, below: List<Text> }

pub fn Passage.is_gap(self) -> Bool { @lines.all(line => line.is_blank()) }

fn nearest(lines: [Text]) -> List<Text> {
  var kept = List<Text>(), filled = 0
  for line in lines {
    if filled == context_size { break }
    kept.push(line)
    if not line.is_blank() { filled += 1 }
  }

  kept
}

pub fn cut(page: [Text], start: Int, end: Int) -> Passage {
  Passage {
    lines: copy page[start..end],
    above: nearest(page[..start].reversed()),
    below: nearest(page[end..]),
  }
}

// Lines `start..end` of a page could be the passage. Of the words in the passage and around it,
// `agreed` are found there and `misses` aren't, so a perfect match has no misses. It's solid if
// enough agrees that it's unlikely to be some other passage. If it was found word for word,
// `first_word` says where among the page's words it begins.
pub data Match {
  start: Size,
  end: Size,
  agreed: Int,
  misses: Int,
  is_solid: Bool,
  first_word: Size? = none,
}

// Returns how many lines that aren't blank come before each line, and then before the page's end.
pub fn count_filled(page: [Text]) -> List<Int> {
  var counts: List<Int> = [0]
  for at, line in page {
    counts.push(counts[at] + if line.is_blank() { 0 } else { 1 })
  }

  counts
}

// A page, ready to be searched. `filled` has the lines that aren't blank, and `filled_before[i]`
// says how many of those come before line i. `stream` has all of the words in order, and `line_of`
// has the line that each is on.
pub type Haystack {
  bags: List<Bag>,
  filled: List<Bag>,
  filled_before: List<Int>,
  stream: List<u64>,
  line_of: List<Size>,
}

pub fn Haystack.new(page: [Text]) -> Haystack {
  (bags, filled_before) = (page.map(line => Bag(line)), count_filled(page))
  var stream = List<u64>(), line_of = List<Size>()
  for at, line in page {
    stream.append(words.hashes_of_line(line))
    line_of.grow_to(stream.size, at)
  }

  Haystack { filled: bags.filter(bag => not bag.is_blank()), bags, filled_before, stream, line_of }
}

// One side of a passage, compared with a page. `step` is -1 above the passage and 1 below it.
// `scores[n][k]` is how well the side's nth filled line agrees with the page's kth.
type Side { step: Int, blanks: Int, size: Int, scores: List<List<Int>> }

fn Side.new(context: [Text], step: Int, page: Haystack) -> Side {
  filled = context.map(line => Bag(line)).filter(bag => not bag.is_blank())
  Side {
    step,
    blanks: context.find_where(line => not line.is_blank()) else context.size,
    size: filled.sum(bag => bag.size()),
    scores: filled.map(bag => page.filled.map(other => words.agreement(bag, other))),
  }
}

// Returns the index in `page.filled` of the nearest line on this side of `edge`.
fn Side.neighbor(self, page: Haystack, edge: Int) -> Int {
  page.filled_before[edge] + min(@step, 0)
}

// A line that's nearer or further than it was counts for half.
fn Side.agreed(self, page: Haystack, edge: Int) -> Int {
  var total = 0
  for place, scores in @scores {
    var best = 0
    for distance in 0..context_reach {
      score = scores.get(@neighbor(page, edge) + @step * distance) else break
      best = max(best, if distance == place { score } else { score / 2 })
    }

    total += best
  }

  total
}

// Whether what's right beside `edge` is what was beside the passage: a similar line after as many
// blank ones, or the end of the page.
fn Side.touches(self, page: Haystack, edge: Int) -> Bool {
  neighbor = @neighbor(page, edge)
  scores = @scores.first() else return page.filled.get(neighbor) is none
  past_blanks = edge + @step * @blanks
  scores.get(neighbor) is some(score)
    and score > 0
    and page.filled_before.get(past_blanks) == some(page.filled_before[edge])
    and page.bags.get(past_blanks + min(@step, 0)) is some(bag)
    and not bag.is_blank()
}

type Surroundings { above: Side, below: Side }

fn Surroundings.agreed(self, page: Haystack, start: Int, end: Int) -> Int {
  @above.agreed(page, start) + @below.agreed(page, end)
}

// Measures lines `start..end`, which agree by `own` with a passage that has `size` words.
fn Surroundings.measure(self, page: Haystack, start: Int, end: Int, own: Int, size: Int) -> Match {
  around = @agreed(page, start, end)
  agreed = own + around
  misses = size + @above.size + @below.size - agreed
  is_distinctive = agreed >= distinctive and (own == size or 2 * around >= distinctive)
  Match { start, end, agreed, misses, is_solid: agreed >= misses or is_distinctive }
}

// A gap has no words of its own, so it's solid only if both of its neighbors are there. The
// lack of one is a miss, even where only a blank line has come between.
fn Surroundings.measure_gap(self, page: Haystack, start: Int, end: Int) -> Match? {
  if page.filled_before[start] != page.filled_before[end] { return none }
  (has_above, has_below) = (@above.touches(page, start), @below.touches(page, end))
  if not has_above and not has_below { return none }
  found = @measure(page, start, end, 0, 0)
  if has_above and has_below { return found }
  if found.agreed > 0 { Match { ..found, misses: found.misses + 1, is_solid: false } } else { none }
}

fn Passage.bags(self) -> List<Bag> { @lines.map(line => Bag(line)) }

fn Passage.stream(self) -> List<u64> { words.hashes_of(@lines) }

// Returns where among the page's words each run of these begins. There's no run of no words.
pub fn Haystack.places_of(self, wanted: [u64]) -> List<Size> {
  claim if not wanted.is_empty() {
    every at in 0..=@stream.size - wanted.size {
      if @stream[at..at + wanted.size] == wanted { result.has(at) }
    }
  }

  first = wanted.first() else return []
  var found = List<Size>()
  for at in 0..=@stream.size - wanted.size {
    if @stream[at] == first and @stream[at..at + wanted.size] == wanted { found.push(at) }
  }

  found
}

// Whether the passage has words, and the page has them in a row, however few they are.
pub fn Haystack.has_words_of(self, passage: Passage) -> Bool {
  not @places_of(passage.stream()).is_empty()
}

pub fn Haystack.words_above(self, line: Int) -> Int { @line_of.partition_point(at => at < line) }

// Returns the start and end of the lines that have `count` words, from the page's word `first` on.
// With no words, that's the gap below the word before.
pub fn Haystack.lines_with(self, first: Int, count: Int) -> (Size, Size) {
  end = if first + count == 0 { 0 } else { @line_of[first + count - 1] + 1 }
  (if count == 0 { end } else { @line_of[first] }, end)
}

// Returns how well the page's lines from `start` on agree with these.
fn Haystack.agreement(self, bags: [Bag], start: Int) -> Int {
  var total = 0
  for at, bag in bags { total += words.agreement(bag, @bags[start + at]) }
  total
}

// Returns each place where most of the passage's words are, line for line.
fn search_by_line(passage: Passage, page: Haystack) -> List<Match> {
  // No such place is passed over, however many others there are.
  claim if passage.bags().any(bag => bag.size() > 0) {
    every at in 0..=page.bags.size - passage.lines.size {
      if page.agreement(passage.bags(), at) > 0 {
        any one in result { one.start == at and one.end == at + passage.lines.size }
      }
    }
  }

  bags = passage.bags()
  size = bags.sum(bag => bag.size())
  around = Surroundings {
    above: Side(passage.above, -1, page),
    below: Side(passage.below, 1, page),
  }

  var found = List<Match>()
  for start in 0..=page.bags.size - bags.size {
    end = start + bags.size
    if size == 0 {
      if around.measure_gap(page, start, end) is some(gap) { found.push(gap) }
      continue
    }

    own = page.agreement(bags, start)
    if own > 0 { found.push(around.measure(page, start, end, own, size)) }
  }

  found
}

// Returns each place that has the passage word for word, wherever its lines break. The lines around
// such a place will have been wrapped anew too, so they're compared as one run of words.
fn copies_of(passage: Passage, page: Haystack, reach: Int?) -> List<Match> {
  claim if passage.stream().size > 0 {
    every at in 0..=page.stream.size - passage.stream().size {
      if page.stream[at..at + passage.stream().size] == passage.stream() {
        any one in result { one.first_word == some(at) }
      }
    }
  }

  wanted = passage.stream()
  if wanted.is_empty() { return [] }
  above = passage.above.flat_map(line => words.hashes_of_line(line).reversed())
  below = words.hashes_of(passage.below)
  var found = List<Match>()
  for first in page.places_of(wanted) {
    last = first + wanted.size - 1
    around = page.run_of(above, first - 1, -1, reach) + page.run_of(below, last + 1, 1, reach)
    found.push(Match {
      start: page.line_of[first],
      end: page.line_of[last] + 1,
      agreed: wanted.size + around,
      misses: above.size + below.size - around + 1,  // The other line breaks count as one.
      is_solid: true,
      first_word: first,
    })
  }

  found
}

fn search_by_word(passage: Passage, page: Haystack) -> List<Match> {
  // No copy of a passage of six words or more is passed over.
  claim if passage.stream().size >= 6 {
    every at in 0..=page.stream.size - passage.stream().size {
      if page.stream[at..at + passage.stream().size] == passage.stream() {
        any one in result { one.first_word == some(at) }
      }
    }
  }

  if passage.stream().size < distinctive { [] } else { copies_of(passage, page, none) }
}

// Returns the copies of a passage that's too short for `search_by_word`, where enough of the words
// around it agree too.
pub fn short_copies(passage: Passage, page: Haystack) -> List<Match> {
  if passage.stream().size >= distinctive { return [] }
  copies_of(passage, page, short_reach)
    .filter(found => found.agreed >= min(distinctive, found.misses))
}

// Returns how many of the first of `wanted` the page has, going by `step` from its word `from`.
// If it has `reach` of them, the rest are taken to be there too.
fn Haystack.run_of(self, wanted: [u64], from: Int, step: Int, reach: Int?) -> Int {
  for count, word in wanted.first_items(reach else wanted.size) {
    if @stream.get(from + step * count) != some(word) { return count }
  }

  wanted.size
}

// All that the two searches found. One place is often in both lists, with different scores.
pub data Matches { by_line: List<Match>, by_word: List<Match> }

pub fn Matches.size(self) -> Int { @by_line.size + @by_word.size }

pub fn find_all(passage: Passage, page: Haystack) -> Matches {
  claim result.by_line == search_by_line(passage, page)
  claim result.by_word == search_by_word(passage, page)

  Matches { by_line: search_by_line(passage, page), by_word: search_by_word(passage, page) }
}

// Returns one match for each place. It may not be the one with the best score.
pub fn Matches.places(self, page: Haystack) -> List<Match> {
  spans = Set.of(@by_line.map(found => (found.start, found.end)))
  rewrapped = @by_word.filter(found => not spans.has((found.start, found.end)))

  // Part of a rewrapped passage is often like the whole, and mustn't be taken for a second place.
  var misses_at: List<Int?> = List.filled(page.bags.size, none)
  for found in rewrapped {
    for line in found.start..found.end { misses_at[line] = found.misses }
  }

  rewrapped + @by_line.filter(found => {
    not misses_at[found.start..found.end].any(
      misses => misses is some(fewer) and fewer <= found.misses
    )
  })
}

// Returns each place where the passage could be.
pub fn search(passage: Passage, page: Haystack) -> List<Match> {
  find_all(passage, page).places(page)
}
