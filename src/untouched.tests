import ./carry
import ./samples { fix, lines }

// The writer's page is `passage` between two lines, and they correct each "teh" in it.
fn is_in_match(passage: Str, matched: Str) -> Bool {
  page = "Read teh notes first|{passage}|Run teh tests on each host. Then wait."
  made = fix(page, page.replace(passage, passage.replace("teh", "the")))
  Untouched(lines(page), made).is_in_match(made[0], lines(matched))
}

test "untouched text is known by its words and their order, wherever its lines break" {
  for matched in [
    "Run teh tests on each host. Then wait.",
    "  * Run `teh` tests|on each host",
    "notes first. Run teh tests",
  ] {
    expect is_in_match("Run teh tool", matched)
  }

  for matched in ["Run teh test", "un teh tests", "teh tests Run", "Run teh tests on one host"] {
    expect not is_in_match("Run teh tool", matched)
  }
}

test "the passage's own words don't count, even if the page has them elsewhere" {
  expect not is_in_match("Run teh tests", "- Run teh|tests")
  expect not is_in_match("Run teh tests|Stop teh tool", "Run teh tests|Stop teh other tool")

  made = fix("Run teh tool|Wait|Run the tool", "Run the tool|Wait|Run the tool")
  untouched = Untouched(lines("Run teh tool|Wait|Run the tool"), made)
  expect not untouched.is_in_match(made[0], ["Run the tool"])
}

test "one untouched line among the matched ones is enough" {
  passage = "Stop teh tool|Run teh tests"
  expect is_in_match(passage, "Stop teh other tool|Run teh tests on each")
  expect is_in_match(passage, "Stop teh tool|Run teh tests on each host. Then wait.")
}

test "the short last line of a rewrapped passage isn't taken for untouched text" {
  expect not is_in_match("Start teh tool on each host", "first. Start teh tool on each|host")
}

test "text that runs into the corrected line counts only if the fix isn't in it" {
  expect is_in_match("Stop teh tool now", "tool now. Run teh tests")
  expect not is_in_match("Stop teh tool now", "teh tool now. Run teh tests")
  expect not is_in_match("Stop teh tool now", "tool now")

  (before, after) = ("Wait|Stop the tool now|Then go", "Wait|Stop the tool, now|Then go")
  made = fix(before, after)
  expect not Untouched(lines(before), made).is_in_match(made[0], ["the tool now. Then"])
}

test "a fix that was saved without its writer's page is carried as if nothing was left alone" {
  before = "Build|For C++ wait 30 seconds|For C# wait 30 seconds|Then run the tests"
  made = fix(before, before.replace("C++ wait 30", "C++ wait 60"))
  target = lines("Build|For C# wait 30 seconds|For C# wait 30 seconds|Then run the tests")
  expect carry.carry(made, Untouched(lines(before), made), target) is :conflict(_)
  expect carry.carry(made, Untouched.unknown(), target) is :draft([Edit { start: 1, .. }])
}
