const page: List<Text> = ["a", "b", "c", "d"]

test "edits replace, insert and delete" {
  edits = [
    Edit { start: 0, removed: ["a"], added: ["x", "y"] },
    Edit { start: 2, removed: [], added: ["z"] },
    Edit { start: 3, removed: ["d"], added: [] },
  ]

  expect apply(page, edits) == ["x", "y", "b", "z", "c"]
  expect new_places(page, edits) == [none, some(2), some(4), none]
  expect between(page, ["x", "y", "b", "z", "c"]) == edits
}

test "edits don't fit if they overlap, are out of order or expect other text" {
  first = Edit { start: 0, removed: ["a", "b"], added: [] }
  second = Edit { start: 2, removed: ["c"], added: [] }
  expect fit([first, second], page) and not fit([second, first], page)
  expect not fit([first, Edit { start: 1, removed: ["b"], added: [] }], page)
  expect not fit([Edit { start: 1, removed: ["c"], added: [] }], page)
  expect not fit([Edit { start: 5, removed: [], added: ["e"] }], page)
}

type Letter = a | b | c

test "the edits between two lists turn one into the other" (from: List<Letter>, to: List<Letter>) {
  before: List<Text> = from.map(letter => copy letter.name)
  after: List<Text> = to.map(letter => copy letter.name)
  expect apply(before, between(before, after)) == after
  expect apply(after, undoing(between(before, after))) == before
}
