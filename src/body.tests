expect parse("").text == "" and parse("\n").text == "\n"
expect parse("a\r\n\r\r\nb").text == "a\n\nb\n"
expect parse("a\r\nb").revision == parse("a\nb\n").revision
expect parse("a").revision != parse("b").revision
expect parse("\n".repeat(10_000)).lines().size == 10_000
expect parse("\n".repeat(10_001)) fails error.Error { status: 413, .. }
expect parse("a".repeat(256 * 1024 - 1)).text.size == 256 * 1024
expect parse("a".repeat(256 * 1024)) fails error.Error { status: 413, .. }

// Only a mark that's sent at the very start is dropped, and never one that has been saved.
expect parse("\u{feff}a").text == "a\n"
expect of_lines(["\u{feff}a", "b"]).lines() == ["\u{feff}a", "b"]

type Piece = letter | space | line_feed | carriage_return | byte_order_mark

test "lines are the same after they're saved" (pieces: List<Piece>) {
  text = pieces
    .map(piece => match piece {
      :letter => "é"
      :space => " "
      :line_feed => "\n"
      :carriage_return => "\r"
      :byte_order_mark => "\u{feff}"
    })
    .join("")

  expect parse(text).lines() == lines_of(text)
}
