import ./samples { fix, lines }

test "a line counts as re-added even if one passage both removes it and adds it" {
  (page, edited) = (lines("a|Go"), lines("a|Go on"))
  expect adds_missing_line(fix("a|b|c|Go on", "Go on|a|b|c"), page, edited)
  expect adds_missing_line(fix("a|Go on", "a|Go on."), page, edited)
  expect not adds_missing_line(fix("a|Go in", "a|Go on"), page, edited)
}
