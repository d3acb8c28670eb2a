expect phrase_of(["Run  it,", "", "now!"]) == "\nRun\nit\nnow\n"
expect marked_phrase_of(["Run  it,", "", "now!"]) == "\nRun\nit\n,\nnow\n!\n"

test "a line of marks is filled, but has no words" {
  lines: List<Text> = ["Run it.", " ", "---"]
  expect of_filled_lines(lines) == ["\nRun\nit\n", "\n---\n"]
  expect of_lines_with_words(lines) == ["\nRun\nit\n"]
}
