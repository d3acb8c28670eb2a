import ./samples { lines }

test "lines count only where they're whole, exact and in a row" {
  page = lines("a|b|a|b|a|ab||A")
  runs = Runs(page)
  for (run, count) in [("a", 3), ("a|b|a", 2), ("b|b", 0), ("ab|", 1), ("A", 1), ("A|a", 0)] {
    expect runs.count(lines(run)) == count
  }

  expect ["b|a|b", "a|b|a", "b|b"].map(run => runs.only_place(lines(run))) == [some(1), none, none]
  expect Runs([]).count(lines("a")) == 0
}

test "the longest page may be one line over and over" {
  page = List<Text>.filled(10_000, "a")
  runs = Runs(page)
  for size in [1, 3, 5_000, 10_000] { expect runs.count(page[..size]) == 10_001 - size }
}

type Letter = a | b

test "each run is counted as a pass over the page would" (one: List<Letter>, other: List<Letter>) {
  page: List<Text> = one.map(letter => copy letter.name)
  source: List<Text> = other.map(letter => copy letter.name)
  runs = Runs(page)
  for start in 0..source.size {
    for end in start + 1..=min(source.size, start + 9) {
      run = source[start..end]
      found = List.filled_by(page.size, at => page[at..].first_items(run.size) == run)
      expect runs.count(run) == found.count(is_there => is_there)
    }
  }
}
