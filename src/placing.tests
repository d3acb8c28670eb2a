import ./samples { fix, lines }

// Returns the target once the fix's only change is made, or else what was found.
fn placed(before: Str, after: Str, target: Str) -> Text {
  made = fix(before, after)
  [change] = made else panic("the sample has one change")
  page = lines(target)
  match place(change, Untouched(lines(before), made), page, Haystack(page)) {
    :clear(one) => edits.apply(page, [one]).join("|")
    :already_fixed => "already fixed"
    :conflict(reason, candidates) => "{reason.name} {candidates.map(each => each.start)}"
  }
}

const intro = "Install|Fetch the archive first"
const outro = "Then reboot the machine"
const typo = "{intro}|In 3.0 you run teh installer as root|{outro}"
const fixed = "{intro}|In 3.0 you run the installer as root|{outro}"

test "a passage is corrected where it has moved and been reworded" {
  expect placed(typo, fixed, typo) == fixed
  expect placed(typo, fixed, "Preface||{typo}|Index") == "Preface||{fixed}|Index"
  expect placed(typo, fixed, typo.replace("3.0", "2.0")) == fixed.replace("3.0", "2.0")
  expect placed(typo, fixed, "Setup|In 3.0 you run teh installer as root")
    == "Setup|In 3.0 you run the installer as root"
}

test "a passage that's already right is left alone" {
  expect placed(typo, fixed, fixed) == "already fixed"
  expect placed(typo, fixed, fixed.replace("3.0", "2.0")) == "already fixed"
  expect placed("Intro|Stop it", "Intro|Stop it.", "Intro|Stop it.") == "already fixed"
}

test "two equally good matches are left for a person" {
  expect placed(typo, fixed, "{typo}|{typo}") == "ambiguous [2, 6]"
  expect placed(typo, fixed, "{fixed}|{typo}") == "ambiguous [2, 6]"
}

test "a perfect match beats a near one, but two near ones are too close to call" {
  near = typo.replace("archive", "package")
  expect placed(typo, fixed, "{near}|{typo}") == "{near}|{fixed}"
  expect placed(typo, fixed, "{near}|{near.replace("reboot", "stop")}") == "ambiguous [2, 6]"
}

test "each other doubt has its reason" {
  expect placed(typo, fixed, "{intro}|Ask for help|{outro}") == "not_found []"
  expect placed(typo, fixed, typo.replace("teh", "our")) == "text_differs [2]"
  expect placed(typo, fixed, "Upgrade|In 2.0 you run teh installer as admin") == "uncertain [1]"
}

test "a lookalike that the writer left alone isn't taken for the passage" {
  (timeout, retries) =
    ("Timeout|The default is 30 for each call", "Retries|The default is 30 for each call")
  (before, after) = ("{timeout}|{retries}", "{timeout.replace("30", "60")}|{retries}")
  expect placed(before, after, before) == after
  expect placed(before, after, after) == "already fixed"
  expect placed(before, after, retries) == "uncertain [1]"
}

test "lines are added only between both of their neighbors" {
  (before, after) = ("{intro}|{outro}", "{intro}|Back up your data|{outro}")
  expect placed(before, after, "Preface|{before}") == "Preface|{after}"
  expect placed(before, after, after) == "already fixed"
  expect placed(before, after, "{intro}|Enjoy") == "uncertain [2]"

  // The new line could replace the one that's there, or go on either side of it.
  expect placed(before, after, "{intro}|Back up your files|{outro}") == "ambiguous [2, 2, 3]"
}

test "a deleted line counts as gone only if it isn't somewhere else" {
  (before, after) = ("{intro}|Turn off the firewall|{outro}", "{intro}|{outro}")
  expect placed(before, after, "Preface|{before}") == "Preface|{after}"
  expect placed(before, after, after) == "already fixed"
  expect placed(before, after, "{after}|Turn off the firewall") == "ambiguous [2, 3]"
  expect placed(before, after, "{intro}|Turn off your firewall|{outro}") == "text_differs [2]"
}

test "a doubled line is removed once, and a blank line is added once" {
  for (before, after) in [
    ("{intro}|Wait a while|Wait a while|{outro}", "{intro}|Wait a while|{outro}"),
    ("{intro}|{outro}", "{intro}||{outro}"),
  ] {
    expect placed(before, after, before) == after
    expect placed(before, after, after) == "already fixed"
  }
}

test "a paragraph that's wrapped differently is corrected, and keeps its line breaks" {
  before = "When the download is done, you|run teh installer as root on each|host that you own."
  for target in [
    "When the download is|done, you run teh installer|as root on each host that|you own.",
    "When the download is done, you run teh|installer as root on each host that you own.",
    "When the download is done, you run teh installer as root on each host that you own.",
  ] {
    (after, wanted) = (before.replace("teh", "the"), target.replace("teh", "the"))
    expect placed(before, after, target) == wanted
    expect placed(before, after, wanted) == "already fixed"
  }
}

test "two copies of a paragraph are equally good however each is wrapped" {
  before = "When the download is done, you|run teh installer as root on each|host that you own."
  narrow = "When the download is|done, you run teh installer|as root on each host that|you own."

  // The last candidate is the end of the second copy, which is a little like the corrected line.
  expect placed(before, before.replace("teh", "the"), "{before.replace("|", " ")}||{narrow}")
    == "ambiguous [0, 3, 4]"
}

test "two copies of a passage are equally good even if they share a line" {
  before = "run teh installer as root|on each host that you own"
  after = "run the installer as root|on every host that you own"
  target = "run teh installer as root on|each host that you own. run|teh installer as|"
    + "root on each host that you own"

  expect placed(before, after, target).starts_with("ambiguous")
}

test "a reworded copy doesn't win over one that's only wrapped differently" {
  before = paragraph(3, 10)
  reworded = before.replace("root", "admin")
  expect placed(before, before.replace("teh", "the"), "{reworded}||{paragraph(1, 12)}")
    .starts_with("ambiguous")
}

// A paragraph with line breaks before the words at these indexes.
fn paragraph(first_break: Int, second_break: Int) -> Text {
  var text = ""
  for at, word in "once done you run teh installer as root on each host we own".words().list() {
    if at > 0 {
      text.add(if at == first_break or at == second_break { "|" } else { " " })
    }

    text.add(word)
  }

  text
}

test "no way of wrapping one copy of a paragraph lets another win" {
  set_time_limit(120s)
  (before, first_break) = (paragraph(3, 10), each(0..13))
  for second_break in first_break..13 {
    one = paragraph(first_break, second_break)

    // The writer's own line breaks make a perfect match, which beats any other.
    if one == before { continue }
    for other in [paragraph(0, 0), paragraph(6, 0), paragraph(2, 11), paragraph(3, 0)] {
      for target in ["{one}||{other}", "{other}||{one}"] {
        expect placed(before, before.replace("teh", "the"), target).starts_with("ambiguous")
      }
    }
  }
}

const marks: List<Text> = [".", ",", ":", "-", "/", "'", "’"]
const spaces: List<Text> = [" ", "\u{a0}", "\u{2009}", "\u{202f}"]

// Every number of one to three parts, each of which is 1 or 2, or between spaces 100 or 200.
fn short_numbers(joiner: Str) -> List<Text> {
  parts: List<Text> = if spaces.has(joiner) { ["100", "200"] } else { ["1", "2"] }
  pairs = parts.flat_map(first => parts.map(last => "{first}{joiner}{last}"))
  parts + pairs + pairs.flat_map(pair => parts.map(last => "{pair}{joiner}{last}"))
}

// The pairs include numbers that gain or lose parts at either end.
test "a corrected number is carried only to that whole number" {
  numbers = short_numbers(each(marks + spaces))
  line = each(
    "# is what the tool needs on each host",
    "The tool needs (#) on each host that you own",
    "On each host that you own the tool needs #.",
  )

  page = "{intro}|{line}|{outro}"
  for wrong in numbers {
    for right in numbers.filter(number => number != wrong) {
      (before, after) = (page.replace("#", wrong), page.replace("#", right))
      for theirs in numbers {
        found = placed(before, after, page.replace("#", theirs))
        if theirs == wrong {
          expect found == after
        } else if theirs == right {
          expect found == "already fixed"
        } else {
          expect found == "text_differs [2]"
        }
      }
    }
  }
}

test "a number that the writer didn't change may be any other" {
  numbers = short_numbers(each(marks + spaces))
  for ours in numbers {
    for theirs in numbers {
      expect placed(
        typo.replace("3.0", ours),
        fixed.replace("3.0", ours),
        typo.replace("3.0", theirs),
      ) == fixed.replace("3.0", theirs)
    }
  }
}
