import ./samples { lines }

const source = "Install|Fetch the archive||Run teh installer now||Then reboot"

// Returns the start, the misses and the solidity of each match for lines `start..end` of `source`.
fn matches(start: Int, end: Int, target: Str) -> List<(Int, Int, Bool)> {
  found = search(cut(lines(source), start, end), Haystack(lines(target)))
  found.map(each => (Int(each.start), each.misses, each.is_solid))
}

test "a passage is found wherever it has moved to" {
  expect matches(3, 4, source) == [(3, 0, true)]
  expect matches(3, 4, "Preface||{source}|Appendix") == [(5, 0, true)]
  expect matches(3, 4, "Install|Fetch the archive|  Run teh installer now|Then reboot")
    == [(2, 0, true)]
}

test "each word that has drifted makes a match worse" {
  expect matches(3, 4, source.replace("now", "today")) == [(3, 2, true)]
  expect matches(3, 4, source.replace("archive", "package")) == [(3, 2, true)]
  expect matches(3, 4, source.replace("Then", "Wait|Then")) == [(3, 1, true)]
}

test "lines that share half of their words or fewer don't match" {
  expect matches(3, 4, source.replace("installer now", "tests twice")).is_empty()
  expect matches(1, 4, "Fetch the archive").is_empty()
}

test "a short passage among other lines isn't solid, and a long one is" {
  expect matches(3, 4, "Upgrade|Run teh installer now|Enjoy") == [(1, 6, false)]
  long = "One two three four five six"
  passage = cut(lines("a b c d|e f g h|{long}"), 2, 3)
  expect search(passage, Haystack(lines(long)))[0].is_solid
  expect not search(passage, Haystack(lines("{long} seven")))[0].is_solid
}

test "a gap is solid only between both of its neighbors" {
  expect matches(3, 3, source) == [(3, 0, true)]
  expect matches(1, 1, source.replace("Fetch", "Log in|Fetch")) == [(1, 6, false), (2, 2, false)]
}

test "a gap at the end of a page is solid only at the end" {
  expect matches(6, 6, source) == [(6, 0, true)]
  expect matches(6, 6, "{source}|Enjoy").all(((_, _, is_solid)) => not is_solid)
  expect search(cut([], 0, 0), Haystack([])).size == 1
}

test "a short passage's copies are found quickly, even if every word of a long page is one" {
  line = "0 ".repeat(20_000)
  page = lines("{line}|0|{line}")
  expect short_copies(cut(page, 1, 2), Haystack(page)).size == 40_001
}
