import server/scenarios
import ./samples { carried, carry_between, framed, lines, right, wrapped }
import ./scenes { admin, conflict_in, fix_guide, statuses, with_versions }

// The fixes that can be made to a page's line: a word is corrected, or a line is added or removed.
fn fixes_at(page: [Text], at: Int) -> List<List<Text>> {
  (above, line, below) = (page[..at], page[at], page[at + 1..])
  [above + ["{line}s"] + below, above + [line, "Wait."] + below, above + below]
}

fn section(heading: Str, paragraph: Str, width: Int) -> Text {
  "{heading}|{wrapped(paragraph, width)}Check the log for errors."
}

const upgrading =
  "Copy the new package into place, check its signature, and then restart the sevrer."

// The paragraph under its heading, with a line break before these words.
fn upgrade_section(second_line: Str) -> Text {
  "## Upgrade\n{upgrading.replace(" {second_line}", "\n{second_line}")}\n"
}

test "however two copies of a paragraph are wrapped, a person decides between them" {
  set_time_limit(120s)
  ours = "copy the new package into place on each host and check its signature before you restart"
  (our_width, heading) = (each(3, 5, 7, 13), "Here is how to upgrade a cluster")
  (their_heading, theirs, preface) = each(
    (heading, ours, ""),
    (heading, ours, "Read all of the release notes before you begin.|"),
    (heading.replace("cluster", "site"), ours, ""),
    (heading, ours.replace("host", "node"), ""),
  )

  before = lines(preface + section(heading, ours, our_width))
  widths = [2, 4, 6, 8, 11, 16]
  for at in before.size - 1 - 16.ceil_div(our_width)..before.size - 1 {
    for after in fixes_at(before, at) {
      for first in widths {
        for second in widths {
          copies = [first, second].map(width => section(their_heading, theirs, width))
          expect carry_between(before, after, lines(preface + copies.join("|"))) is :conflict(_)
        }
      }
    }
  }
}

test "two copies of a short passage are both listed, wherever their lines break" {
  paragraph = "check the signature of the new package and then restart teh server"
  before = lines("Upgrade|{wrapped(paragraph, 9)}")
  (first, second) = (each(2, 4, 5, 7, 8, 10, 12), each(2, 4, 5, 7, 8, 10, 12))
  top = lines("Upgrade|{wrapped(paragraph, first)}")
  target = top + lines("Upgrade|{wrapped(paragraph, second)}")
  expect carry_between(before, before.map(line => right(line)), target)
      is :conflict([:conflict(:ambiguous, listed)])
    and listed.any(one => one.start < top.size)
    and listed.any(one => one.start >= top.size)
}

test "the lines around a rewrapped paragraph still tell it from a copy in another section" {
  paragraph = "check teh signature of the new package and then restart it on each of the hosts"
  before = framed(wrapped(paragraph, 8))
  (own, other) = (framed(wrapped(paragraph, 7)), "Going back|{wrapped(paragraph, each(5, 7))}")
  expect carried(before, right(before), "{own}|{other}") == "{right(own)}|{other}"
}

test "a paragraph that a version has twice, each wrapped in its own way, is left for a person"
    with scenarios {
  (ours, flat) = (upgrade_section("restart"), "## Upgrade\n{upgrading}\n")
  narrow = upgrade_section("and then")
  with_versions([("3", narrow + flat), ("4", flat + narrow), ("5", narrow), ("6", ours)], () => {
    fix = fix_guide(admin(), ours.replace("sevrer", "server"))
    expect statuses(fix) == "3 conflict, 4 conflict, 5 draft, 6 draft"
    expect fix.int_at("versions.2.edits.0.line") == 3
    for nth, wanted in [[3, 5], [2, 5]] {
      listed = "versions.{nth}.passages.0.candidates"
      expect conflict_in(fix, nth).0 == "ambiguous"
      expect List.filled_by(2, at => fix.int_at("{listed}.{at}.line")).sorted() == wanted
    }
  })
}
