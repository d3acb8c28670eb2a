import server/scenarios
import ./edits
import ./samples { carried, carry_between, framed, lines, wrapped }
import ./scenes { admin, fix_guide, statuses, with_versions }

const timeouts =
  "set the read timeout of a link to 30 then set the write timeout to 30 and at last "
    + "set the idle timeout for each host to 30"

fn words_in(page: [Text]) -> Text { page.join(" ").words().list().join(" ") }

// Carries a fix to one paragraph into that paragraph as it's wrapped at each width, both with the
// mistake and without it. A conflict is allowed, but any other answer has to be the right one.
fn expect_right_at_any_width(mistaken: Str, corrected: Str) {
  (before, after) = (lines(framed(mistaken)), lines(framed(corrected)))
  for paragraph in [mistaken, corrected] {
    for width in 2..=paragraph.replace("|", " ").words().count() {
      target = lines(framed(wrapped(paragraph.replace("|", " "), width).trim_suffix("|")))
      match carry_between(before, after, target) {
        :draft(needed) => expect words_in(edits.apply(target, needed)) == words_in(after)
        :already_fixed => expect words_in(target) == words_in(after)
        :conflict(_) => expect target != before and target != after
      }
    }
  }
}

test "a correction at the end of a passage isn't made at the end of a longer line" {
  before = framed("For a slow link set the read timeout to 30|and leave the write timeout to 30")
  after = before.replace("read timeout to 30", "read timeout to 60")
  expect carried(before, after, before.replace("30|and", "30 and")) == "text_differs"
}

test "a line's last word is corrected though a neighbor that ends the same way is missing" {
  (passage, neighbor) = ("The read timeout for each host is 30", "|A worker's retry limit is 30")
  mended = passage.replace("30", "60")
  expect carried(framed(passage + neighbor), framed(mended + neighbor), framed(passage))
    == framed(mended)
}

test "a word is corrected where the writer corrected it, however the lines break" {
  paragraph = wrapped(timeouts, each(6..=10)).trim_suffix("|")
  for at in 0..paragraph.size {
    if at == 0 or paragraph[at - 1] is ' ' | '|' {
      expect_right_at_any_width(paragraph, "{paragraph[..at]}1{paragraph[at..]}")
    }
  }
}

test "a word that's added or removed is seen on the other side of a line break" {
  without = framed("When the upgrade has finished you must|restart the server from the console.")
  with_not = without.replace("must|", "must not|")
  target = without.replace("must|restart", each("must|not restart", "must|not stop"))
  expect carried(without, with_not, target) == "uncertain"
  expect carried(with_not, without, target) == "uncertain"
}

test "words are added or removed just once, however the lines break" {
  set_time_limit(120s)
  short = wrapped(
    "when the upgrade has finished you must restart the server from a console and then wait for it",
    each(6, 7),
  ).trim_suffix("|")

  for at in 0..short.size {
    if short[at] is not ' ' | '|' { continue }
    previous = short[..at].replace("|", " ").words().last() else panic("a word comes first")
    for extra in ["not", "on most hosts", previous] {
      for long in [
        "{short[..at]} {extra}{short[at..]}",
        "{short[..=at]}{extra} {short[at + 1..]}",
      ] {
        expect_right_at_any_width(short, long)
        expect_right_at_any_width(long, short)
      }
    }
  }
}

test "a line isn't added in the middle of a sentence that's wrapped differently" {
  before = framed("Stop the server on each host.|Then copy the new files over the old.")
  after = before.replace("host.|", "host.|Back up first.|")
  expect carried(before, after, before.replace("host.|Then ", "host. Then|")) == "uncertain"
}

// The page has the line's words in another place too, so finding them somewhere shows nothing.
test "a line isn't added, or taken for deleted, where its words have joined the one beside it" {
  (line, other) = ("the main server", "Log in to the main server as root.")
  steps = "when both of the long checks are done on each host you restart"
  (is_last, edge) = (each(true, false), each("", "Read the log.", "Now read the log too."))
  beyond = if edge == "" { "" } else { "Read the log." }
  (short, long) = if is_last {
    ("{other}|{steps}|{beyond}", "{other}|{steps}|{line}|{beyond}")
  } else {
    ("{beyond}|{steps}|{other}", "{beyond}|{line}|{steps}|{other}")
  }

  for joined in if is_last {
    [
      "{steps} {line}",
      "{steps} the",
      "{steps} {line} now",
      "{steps.replace("restart", "stop")} {line}",
    ]
  } else {
    [
      "{line} {steps}",
      "server {steps}",
      "on {line} {steps}",
      "{line} {steps.replace("when", "if")}",
    ]
  } {
    for far in [other, "Welcome."] {
      target = if is_last { "{far}|{joined}|{edge}" } else { "{edge}|{joined}|{far}" }
      [without, with_line, theirs] = [short, long, target].map(text => lines(text.trim_chars("|")))
        else panic("there are three pages")

      expect carry_between(without, with_line, theirs) is not :draft(_)
      expect carry_between(with_line, without, theirs) is not :already_fixed
    }
  }
}

test "a line is still added beside one that has gained other words" {
  (first, second) = ("Log in to the first of the hosts.", "Then open a shell on it as root.")
  (before, after) = (framed("{first}|{second}"), framed("{first}|Back up first.|{second}"))
  (was, now) = each(("hosts.", "hosts by ssh."), ("hosts.", "nodes."), ("Then", "And then"))
  expect carried(before, after, before.replace(was, now)) == after.replace(was, now)
}

test "a page's missing last words aren't added to a version that has them on a longer line"
    with scenarios {
  top = "# Upgrade\nLog in to the server.\n\nCopy the new package into place, check its"
  ours = "{top}\nsignature, and when both are done, restart\n"
  theirs = "{top} signature,\nand when both are done, restart the server.\n"
  with_versions([("4", ours), ("5", theirs), ("6", ours)], () => {
    fix = fix_guide(admin(), "{ours}the server.\n")
    expect statuses(fix) == "4 draft, 5 conflict, 6 draft"
    expect fix.json_at("versions.0.edits") == `[{"line":6,"remove":[],"insert":["the server."]}]`
  })
}
