fn lines(text: Str) -> List<Text> { text.lines().map(line => copy line) }

fn merged(before: Str, after: Str, target: Str) -> Text? {
  merge(lines(before), lines(after), lines(target)).map(found => found.join("\n"))
}

test "the target keeps its own wording, indentation and line breaks" {
  (before, after) = ("In 3.0 the defualt port is 80.", "In 3.0 the default port is 80.")
  expect merged(before, after, before) == after
  expect merged(before, after, "In 2.1 the defualt port is 81.") == "In 2.1 the default port is 81."
  expect merged(before, after, "  In 3.0 the\n  defualt port") == "  In 3.0 the\n  default port"
  expect merged("Teh end", "The end", "    Teh end is near") == "    The end is near"
}

test "words are added and removed" {
  expect merged("It is safe here", "It is not safe here", "It is safe now") == "It is not safe now"
  expect merged("Run the the tool now", "Run the tool now", "Run the the tool") == "Run the tool"
  expect merged("Stop it", "Stop it.\nThen wait.", "Now stop it") == "Now stop it.\nThen wait."
  expect merged("Remove this", "", "Remove  this") is none
}

test "a change isn't made if its words or their neighbors differ" {
  (before, after) = ("Wait 30 seconds", "Wait 60 seconds")
  for target in [
    "Wait 45 seconds",
    "Wait 30 minutes",
    "Wait 300 seconds",
    "Sleep 30 seconds",
    after,
  ] {
    expect merged(before, after, target) is none
  }

  expect merged("Use version 2", "Use version 3", "Use version 2.5") is none
  expect merged("Stop it", "Stop it.", "Stop it.") is none
}

test "a change that could be in two places in the passage isn't made" {
  expect merged("Use teh tool", "Use the tool", "Use teh tool, or Use teh tool") is none
  expect merged("a teh b, a teh b", "a teh b, a the b", "a teh b") is none
  expect merged("Set it to 30.", "Set it to 60.", "Set it to 30, and that to 30.") is none
  expect merged("Set it to 30, and that to 30", "Set it to 30, and that to 60", "Set it to 30")
    is none
}

test "a change of white space alone is made only where that space is the same" {
  expect merged("key:  one two", "key: one two", "key:  one three") == "key: one three"
  expect merged("key:  one two", "key: one two", "key: one three") is none
}

test "changes aren't made if the target has them in another order" {
  expect merged("a x b, c y d", "a X b, c Y d", "c y d, a x b") is none
}

test "a number is changed only where all of it is the same" {
  for (before, after, target) in [
    ("Get v6.2.1 now", "Get v6.2.3 now", "Get v5.2.1 now"),
    ("Get 6.2.x now", "Get 6.2.3 now", "Get 5.2.x now"),
    ("Get 6.2.1 now", "Get v6.2.1 now", "Get 6.2.0 now"),
    ("At 2026-03-15 09:30:00", "At 2026-03-15 10:30:00", "At 2026-03-15 09:30:59"),
    ("Use 1,2 here", "Use 1, 2 here", "Use 0,1,2 here"),
    ("From 1.2.3 to 1.2.4 now", "From 1.2.4 to 1.2.3 now", "From 5.2.3 to 5.2.4 now"),
    ("端口８０００です", "端口９０００です", "端口８０８０です"),
  ] {
    expect merged(before, after, target) is none
    expect merged("So, {before}", "So, {after}", "Well, {before}") == "Well, {after}"
  }
}

test "the words around a changed number, and other numbers, may differ" {
  expect merged("release 6.2.1 of it", "release 6.2.3 of it", "version 6.2.1 of it")
    == "version 6.2.3 of it"
  expect merged("In 6.2, use 1.5.0", "In 6.2, use 1.5.1", "In 5.2, use 1.5.0")
    == "In 5.2, use 1.5.1"
  expect merged("Get 6.2.1 now", "Get 6.2.1-beta now", "Get 5.2.1 now") == "Get 5.2.1-beta now"
  expect merged("Get 6.2.1", "Get 6.2.1.", "Get 5.2.1") == "Get 5.2.1."
  expect merged("Get 6.2.1 or 6.3.0", "Get 6.3.0", "Get 6.2.1 or 6.3.1") == "Get 6.3.1"
}

// Whether `gap` makes one number of `first` and `last`, so that changing `first` needs all of it.
fn joins(first: Str, gap: Str, last: Str) -> Bool {
  found = merged("Get {first}{gap}{last}", "Get 9{first}{gap}{last}", "Get {first}{gap}{last}.5")
  if found is some(text) { expect text == "Get 9{first}{gap}{last}.5" }
  found is none
}

test "one space joins a digit to a word of exactly three digits, in any script" {
  (space, digit) = (each(" ", "\u{a0}", "\u{2009}", "\u{202f}"), each("0", "٠", "０"))
  for count in 1..=5 {
    expect joins("1", space, digit.repeat(count)) == (count == 3)
  }

  expect joins("v2026", space, digit.repeat(3)) and not joins("1st", space, digit.repeat(3))
  for word in ["00a", "0a0", "000a", "a000"] { expect not joins("1", space, word) }
}

test "a line break never joins a number, and nor does any other gap" {
  for gap in ["\n", " \n", "\n ", "  ", " \u{a0}", "\t", "\u{2003}", " / ", "//", "' ", "‘"] {
    expect not joins("1", gap, "000")
  }
}

test "a slash or an apostrophe joins only between digits" {
  mark = each("/", "'", "’")
  expect joins("1", mark, "2") and not joins("1", mark, "s") and not joins("s", mark, "2")
}

test "a byte order mark at the start of the passage is kept" {
  expect merge(["Run teh tool"], ["Run the tool"], ["\u{feff}Run teh tool"])
    == some(["\u{feff}Run the tool"])
}

test "a number isn't split just because the fix makes another like it" {
  (before, after) = ("Use 1, 2 here and not 1,2 there", "Use 1,2 here and not 1, 2 there")
  expect merged(before, after, "Use 0,1, 2 here and not 0,1,2 there") is none
  expect merged(before, after, "So {before}") == "So {after}"
}

test "a correction isn't shared between the number and its neighbor" {
  expect merged("Get 3.1.2 now", "Get 1.2.4 now", "Get 3.1.2 1.2 now") is none
  expect merged("Get 1.2.3 now", "Get 3.1.2 now", "Get 1.2 or 1.2.3 now") is none
}

// These share many of their parts, so a diff often pairs the parts of different ones.
table Word | text: Str {
  one      | "1"
  short    | "1.2"
  next     | "1.3"
  long     | "1.2.3"
  older    | "5.2.3"
  rotated  | "3.1.2"
  grouped  | "1,2"
  joining  | "or"
}

type Words = List<Word> where it.size <= 4

fn sentence(drawn: [Word]) -> Text { "Get {drawn.map(word => word.text).join(" ")} now" }

// The claims share the code's idea of a number. This test goes by spaces instead. Each joiner takes
// the dot's place in turn, and a space needs two more digits to do so.
test "a number that the writer never saw is kept whole" (
  before: Words,
  after: Words,
  at: u8,
  replaces: Bool,
) {
  unseen = Word.all.filter(word => not before.has(word) and not after.has(word))
  for other in unseen.filter(word => word is not :one | :joining) {
    place = at % (before.size + 1)
    rest = if replaces and place < before.size { place + 1 } else { place }
    target = sentence(before[..place] + [other] + before[rest..])
    for joiner in [".", "/", "'", "’", " 00", "\u{a0}00", "\u{2009}00", "\u{202f}00"] {
      texts = [sentence(before), sentence(after), target].map(text => text.replace(".", joiner))
      if merged(texts[0], texts[1], texts[2]) is some(text) {
        expect text.replace(joiner, ".").words().has(other.text)
      }
    }
  }
}
