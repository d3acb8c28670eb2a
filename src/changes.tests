import ./samples { fix }

test "each wording has the lines that were around it" {
  [first, second] = fix("a|b|c|d", "a|x|y|c|e") else panic("there are two changes")
  expect first.mistaken.passage == Passage { lines: ["b"], above: ["a"], below: ["c", "d"] }
  expect second.corrected.passage == Passage { lines: ["e"], above: ["c", "y", "x"], below: [] }
  expect second.original_edit() == Edit { start: 3, removed: ["d"], added: ["e"] }
}

test "a passage that the page repeats has a lookalike" {
  line = "The default is 30 for each call"
  change = fix("Timeout|{line}|Retries|{line}", "Timeout|There is no default|Retries|{line}")[0]

  // The second copy has none of the nine words that are around the first.
  expect change.mistaken.lookalike_misses == 9
  expect fix("Run teh tool now|Wait", "Run the tool now|Wait")[0].mistaken.lookalike_misses is none
}
