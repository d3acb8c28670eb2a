// Sends the built server the largest fix to the longest page, mends its summary, and has it copy a
// version that holds all the text it may.
import ./service

// 10,000 lines and nearly 256 KiB. The lines are all alike, which is the most work to match. With
// `word`, the fix changes 50 passages of 10 lines each.
fn page(first_line: Str, word: Str) -> Text {
  rows = List.filled_by(
    9_999,
    at => "a b c {if 100 <= at % 200 < 110 { word } else { "teh" }} e f g h i {at}\n",
  )
  "{first_line}\n{rows.join("")}"
}

pub fn run(version_count: Int) {
  server = service.start()
  api = service.log_in()
  for version in 1..=version_count - 2 {
    service.add_version(api, "{version}")
    service.add_page(api, "{version}", "table.md", page("Version {version}", "teh"))
  }

  service.add_version(api, "full")
  service.add_page(api, "full", "table.md", page("Full", "teh"))
  filler = "a".repeat(256 * 1024 - 1)
  for number in 1..128 { service.add_page(api, "full", "{number}.md", filler) }
  service.add_version(api, "copy", copy_of: "full")

  fix = service.submit(api, "1", "table.md", page("Version 1", "the"))
  service.publish(api, fix)
  longest = "é".repeat(500)
  service.mend(api, fix, longest)
  for (version, first_line) in [("1", "Version 1"), ("2", "Version 2"), ("copy", "Full")] {
    if service.page_text(api, version, "table.md") != page(first_line, "the") {
      panic("a version doesn't have just the fix")
    }

    if service.summaries(api, version) != [longest] { panic("a correction wasn't mended") }
  }

  service.stop(server)
}
