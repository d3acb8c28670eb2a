expect tokens("Run  `make_all`, café!")
  == ["Run", "  ", "`", "make_all", "`", ",", " ", "café", "!"]

expect tokens("端口80") == ["端", "口", "80"]

test "tokens join up to the text" (text: Text) {
  expect tokens(text).join("") == text and not tokens(text).has("")
}

fn score(left: Str, right: Str) -> Int { agreement(Bag(left), Bag(right)) }

expect score("The port is 80.", "  * The  port is 80") == 4
expect score("The port is 80.", "The port is 8080.") == 2
expect score("The port is 80.", "The port is always 80.") == 3
expect score("| a | b |", "| c | d |") == -2
expect score("---", " ---") == 1 and score("---", "===") == -1 and score("", " ") == 0

test "no line agrees with another better than with itself" (left: Text, right: Text) {
  expect score(left, right) == score(right, left) and score(left, right) <= score(left, left)
}
