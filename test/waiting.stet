// Has the built server change the longest page while 200 drafts wait on it.
import web
import ./support/service { Edit, Fix }

const path = "table.md"

fn text_of(lines: [Text]) -> Text { "{lines.join("\n")}\n" }

// Gives the version this page, and a draft by hand for each number from 0 to 199. Their fixes are
// written to another page, so that no time goes on matching them.
fn add_drafts(api: web.Client, version: Str, page: [Text], edit_for: fn(Int) -> Edit) -> List<Fix> {
  service.add_version(api, version)
  service.add_page(api, version, path, text_of(page))
  service.add_page(api, version, "{version}.md", "teh\n")
  var fixes = List<Fix>()
  for nth in 0..200 {
    fix = service.submit(api, version, "{version}.md", "the\n")
    fixes.push(service.draft_by_hand(api, fix, version, path, edit_for(nth)))
  }

  fixes
}

fn within_a_second<E>(work: fn() fails E) {
  began = Clock.monotonic()
  work()
  if Clock.monotonic() - began >= 1s { panic("a change took a second or more") }
}

fn publish_down_the_page(api: web.Client) {
  page = List.filled_by(10_000, at => "a b c teh e f g h i {at}")
  var wanted = copy page
  for nth in 0..200 { wanted[50 * nth + 10] = "Fix {nth}" }
  fixes = add_drafts(api, "small", page, nth => Edit {
    line: 50 * nth + 11,
    remove: [page[50 * nth + 10]],
    insert: ["Fix {nth}"],
  })

  within_a_second(() => service.revise_page(api, "small", path, text_of(page[3..])))
  within_a_second(() => service.publish(api, fixes[0]))
  for fix in fixes[1..] { service.publish(api, fix) }
  if service.page_text(api, "small", path) != text_of(wanted[3..]) {
    panic("the page doesn't have just the 200 fixes")
  }
}

// Each draft but the first replaces nearly all of a page that's one line over and over. Saving them
// again takes more time, memory and bytes than a change is usually allowed.
fn change_under_the_largest_drafts(api: web.Client) {
  rows = List<Text>.filled(9_996, "the same row of a table")
  top: List<Text> = ["a", "b", "c", "d"]
  fixes = add_drafts(api, "large", top + rows, nth => if nth == 0 {
    Edit { line: 1, remove: ["a"], insert: [] }
  } else {
    Edit {
      line: 5,
      remove: rows,
      insert: List.filled_by(rows.size, at => "row {at} of draft {nth}"),
    }
  })

  service.publish(api, fixes[0])
  service.revise_page(api, "large", path, text_of(top[2..] + rows))
  if service.has_stale_fix(api, "large") { panic("a draft didn't follow") }
}

fn main() {
  server = service.start()
  api = service.log_in()
  publish_down_the_page(api)
  change_under_the_largest_drafts(api)
  service.stop(server)
}
