// Counting how many times a page has some lines in a row. A change asks this for each edit of each
// waiting draft, so it mustn't take a pass over the page, however much the page repeats itself.

// `order` is a suffix array: each index of `lines`, sorted by the lines from there to the end.
pub type Runs { lines: [Text], order: List<Int> }

// Numbers the keys from 1 in sorted order. Equal keys get the same number.
fn ranks_of<K: Ordered + Equal + Copy>(keys: [K]) -> List<Int> {
  order = List.filled_by(keys.size, at => at).sorted_by(at => keys[at])
  var ranks = List.filled(keys.size, 0), rank = 0
  for nth, at in order {
    if nth == 0 or keys[at] != keys[order[nth - 1]] { rank += 1 }
    ranks[at] = rank
  }

  ranks
}

pub fn Runs.new(lines: [Text]) -> Runs {
  // Each index is ranked by its next `width` lines, and that doubles until there are no ties.
  var ranks = ranks_of(lines.map(line => line[..])), width = 1
  while ranks.max() is some(highest) and highest < lines.size {
    ranks = ranks_of(List.filled_by(lines.size, at => (ranks[at], ranks.get(at + width) else 0)))
    width *= 2
  }

  Runs { lines, order: List.filled_by(lines.size, at => at).sorted_by(at => ranks[at]) }
}

// Returns each index where the run begins, in no useful order. Copies may overlap.
fn Runs.places(self, run: [Text]) -> [Int] {
  first = @order.partition_point(at => @lines[at..].first_items(run.size) < run)
  @order[first..@order.partition_point(at => @lines[at..].first_items(run.size) <= run)]
}

pub fn Runs.count(self, run: [Text]) -> Int { @places(run).size }

// Returns none unless the page has the run exactly once.
pub fn Runs.only_place(self, run: [Text]) -> Int? {
  if @places(run) is [at] { at } else { none }
}
