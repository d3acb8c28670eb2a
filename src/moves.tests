import sim
import ./samples { lines }

fn removing(start: Size, removed: Str) -> Edit {
  Edit { start, removed: lines(removed), added: [] }
}

fn loses(fix: [Change], page: Str, made: [Edit]) -> Bool {
  page_lines = lines(page)
  var copies = Copies(page_lines)
  removes_last_copy(fix, edit copies, made)
}

test "a draft loses a moved line if it removes every copy, and adds none" {
  fix = samples.fix("a|b|c|Go on", "Go on|a|b|c")
  expect loses(fix, "a|Go on", [removing(1, "Go on")])
  expect loses(fix, "Go on|a|Go, on!", [removing(0, "Go on"), removing(2, "Go, on!")])
  expect not loses(fix, "Go on|a|Go, on!", [removing(0, "Go on")])
  expect not loses(fix, "a|Go on", [Edit { ..removing(1, "Go on"), added: ["Go on."] }])
  expect not loses(fix, "a|b", [removing(1, "b")])
}

test "a line isn't moved if it has no words, or is only deleted, or stays in its own passage" {
  expect not loses(samples.fix("a|b|c|---", "---|a|b|c"), "a|---", [removing(1, "---")])
  expect not loses(samples.fix("a|b|c|Go on", "a|b|c"), "a|Go on", [removing(1, "Go on")])
  expect not loses(samples.fix("a|Go on", "a|Go on."), "a|Go on", [removing(1, "Go on")])
}

// The rest compares `removes_last_copy` with a model that's written from NOTES.md's words. A
// line's one word is its first letter, and "-" has none.
fn has_word(page: [Text], word: Str) -> Bool { page.any(line => line.starts_with(word)) }

fn model(fix: [Change], page: [Text], made: [Edit]) -> Bool {
  for word in ["a", "A", "b", "c"] {
    for from, first in fix {
      for to, second in fix {
        is_moved = from != to
          and has_word(first.original_edit().removed, word)
          and has_word(second.original_edit().added, word)
        if is_moved and has_word(page, word) and not has_word(edits.apply(page, made), word) {
          return true
        }
      }
    }
  }

  false
}

fn random_page() -> List<Text> {
  texts = lines("a|a.|A|b|c|-")
  List.filled_by(Sim.below(8), _ => texts[Sim.below(texts.size)])
}

test "drafts that share a page lose a moved line just when the model says" (_seed: u8) {
  page = random_page()
  var copies = Copies(page)
  for _ in 0..20 {
    own = random_page()
    fix = changes.describe(own, edits.between(own, random_page()))
    made = edits.between(page, random_page())
    expect removes_last_copy(fix, edit copies, made) == model(fix, page, made)
  }
}
