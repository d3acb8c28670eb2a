import ./edits
import ./samples { carried, carry_between, fix, framed, lines, wrapped }

// Returns the doubt about the fix's only change in the target, if there is one.
fn doubt_in(before: Str, after: Str, target: Str) -> Doubt? {
  (made, page) = (fix(before, after), lines(target))
  (untouched, haystack) = (Untouched(lines(before), made), Haystack(page))
  search = Search { change: made[0], untouched, page, haystack }
  _ = search.sure_reading(ranking.readings_of(made[0], haystack)) catch doubt { return doubt }
  none
}

const firewall = "Disable the firewall before you start the installer."

test "a match is given the first doubt that applies to it" {
  page = "Install|Fetch the archive first|Run teh installer as root|Run teh tests as root|Reboot"
  mended = page.replace("teh installer", "the installer")
  expect doubt_in(page, mended, page) is none
  expect doubt_in(page, mended, "{page}|{page}") is some(:tie)
  expect doubt_in(page, mended, "Ask for help") is some(:no_match)

  // The fix couldn't be made in this line either, but that's checked later.
  expect doubt_in(page, mended, page.replace("Run teh installer as root|", "")) is some(:left_alone)
  expect doubt_in(page, mended, page.replace("teh installer", "our installer"))
    is some(:words_differ)
  expect doubt_in(page, mended, "Upgrade|Run teh installer as admin") is some(:weak_match)
}

test "a line that still has the mistake isn't fixed by its next sentence" {
  before = framed("You must delete the old data folder.")
  target = before.replace("folder.", "folder. You must not delete logs.").replace("site", "web")
  expect carried(before, before.replace("must", "must not"), target) == "uncertain"
}

test "words like the other wording, on the passage's line, never stand in for the passage" {
  (first, second) = each(("30", "60"), ("must", "must not"), ("up and down", "down and up"))
  sentence = each(
    "# is what each of the hosts in a large cluster is set to",
    "each of the hosts in a large cluster has # as its usual setting",
    "each of the hosts in a large cluster is set to #",
  )

  for (wrong, mended) in [(first, second), (second, first)] {
    (before, after) = (sentence.replace("#", wrong), sentence.replace("#", mended))
    for (passage, other) in [(before, after), (after, before)] {
      all = other.words().list()
      for start in 0..all.size {
        piece = all[start..].first_items(5).join(" ")
        for line in ["{passage} so {piece}", "{piece} so {passage}"] {
          target = lines(framed(line))
          match carry_between(lines(framed(before)), lines(framed(after)), target) {
            :draft(needed) => expect passage == before
              and edits.apply(target, needed) == lines(framed(line.replace(before, after)))
            :already_fixed => expect passage == after
            :conflict(_) => {}
          }
        }
      }
    }
  }
}

test "a deleted line that has moved and been indented isn't gone" {
  (before, after) = (framed("Log in.|{firewall}"), framed("Log in."))
  expect carried(before, after, "{after}|  {firewall}") == "ambiguous"
}

test "a deleted line is seen at any distance, even if it's reworded" {
  (before, after) = (framed("Log in.|{firewall}"), framed("Log in."))
  moved = each(firewall, "- {firewall}", wrapped(firewall, 4), firewall.replace("start", "run"))
  expect carried(before, after, "{after}|{"And so on.|".repeat(each(0..6))}{moved}") == "ambiguous"
}

test "an added line that's there already, one line further on, isn't added again" {
  (before, after) = (framed("Log in.|Open a shell."), framed("Log in.|{firewall}|Open a shell."))
  expect carried(before, after, framed("Log in.|Open a shell.|{firewall}")) == "uncertain"
}

test "a line that's added or deleted is seen nearby, however it's laid out" {
  line = each(firewall, "Back up first.")
  steps: List<Text> = [
    "Fetch the archive from the site and unpack it in a folder of its own.",
    "Log in as root on the first of the hosts that you want to upgrade.",
    "Reboot when it ends and look through the log for any error or warning.",
  ]

  ours = each(0..=3)
  with_line = steps[..ours] + [line] + steps[ours..]
  for theirs in 0..=3 {
    (above, below) = (steps[..theirs].join("|"), steps[theirs..].join("|"))
    for laid_out in ["|{line}|", "|  - {line}|", "|{wrapped(line, 2)}", " {line}|", "|{line} "] {
      target = lines("{above}{laid_out}{below}".trim_chars("|"))
      expect carry_between(with_line, steps, target) is not :already_fixed
      expect carry_between(steps, with_line, target) is not :draft(_)
    }
  }
}
