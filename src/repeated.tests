import server/scenarios
import ./samples { carried, carry_between, lines, right, signals, wrapped }
import ./scenes { admin, fix_guide, statuses, with_versions }

table Command | text: Str {
  configure   | "./configure --prefix=/usr"
  make        | "make"
  check       | "make check"
  install     | "make install"
}

type Commands = List<Command> where 1 <= it.size <= 4

// A code block's commands in the writer's page and in the target, which may lack its lead-in.
data Block { ours: Commands, theirs: Commands, has_lead_in: Bool }

fn block(lead_in: Str, label: Str, commands: [Command]) -> Text {
  "{lead_in}```{label}|{commands.map(command => command.text).join("|")}|```||"
}

fn building(label: Str, commands: Str) -> Text {
  "## Build\n\nTo build the program, run these commands in a shell:\n\n"
    + "```{label}\n{commands}make install\n```\n\nThen start the server.\n"
}

test "a line that differs from the corrected one only in its marks never stands in for it" {
  (ours, other) = each(("C++", "C#"), ("C", "C++"), ("x < 5", "x > 5"), ("-v", "--v"))
  (seconds, is_first, second_line) =
    (each(30, 60), each(true, false), each("", "Then try teh door.|"))
  sentence = "With @ the build waits # seconds for the server."
  passage = "{sentence.replace("#", "30").replace("@", ours)}|{second_line}"
  mended = right(passage.replace("30", "60"))
  line = sentence.replace("#", "{seconds}").replace("@", other)
  (above, below) = if is_first { ("", "Or else:|{line}|") } else { ("{line}|Or else:|", "") }
  (before, after) = (signals("{above}{passage}{below}"), signals("{above}{mended}{below}"))

  // The version has only the other line, in its own place or in the passage's.
  for theirs in ["{line}|", "  {line}|", "* {line}|", "{line} Yes.|", wrapped(line, 8)] {
    for rest in [second_line, right(second_line)] {
      for target in [signals(theirs + rest), signals("{above}{theirs}{rest}{below}")] {
        expect carry_between(lines(before), lines(after), lines(target)) is :conflict(_)
      }
    }
  }

  expect carried(before, after, before) == after
  expect carried(before, after, after) == "already fixed"
}

test "a fix to the line about C++ isn't made in the one about C#" with scenarios {
  plus = "For C++ projects, wait 30 seconds for the build server.\n"
  sharp = plus.replace("++", "#")
  ours = "# Building\n\nPick the tools for your language.\n{plus}{sharp}"
    + "Then run the tests before you ship.\n"

  texts = [("3", ours), ("4", ours.replace(sharp, "")), ("5", ours.replace(plus, "")), ("6", ours)]
  with_versions(texts, () => {
    fix = fix_guide(admin(), ours.replace(plus, plus.replace("30", "60")))
    expect statuses(fix) == "3 draft, 4 draft, 5 conflict, 6 draft"
    for nth in 0..2 { expect fix.int_at("versions.{nth}.edits.0.line") == 4 }
  })
}

test "a label for one fence never goes on another" (first: Block, second: Block, is_first: Bool) {
  lead_ins = ["To build the program, run these commands in a shell:||", "Do this on each host:||"]
  var before = "## Build||", after = "## Build||", target = "## Build||"
  for at, one in [first, second] {
    (lead_in, is_fixed) = (lead_ins[at], (at == 0) == is_first)
    before.add(block(lead_in, "", one.ours))
    after.add(block(lead_in, if is_fixed { "sh" } else { "" }, one.ours))
    target.add(
      block(
        if one.has_lead_in { lead_in } else { "" },
        if is_fixed { "bash" } else { "" },
        one.theirs,
      )
    )
  }

  expect carry_between(lines(before), lines(after), lines(target)) is :conflict(_)
}

test "a label for a block's opening fence isn't put on its closing one" with scenarios {
  commands = "./configure --prefix=/usr\nmake\nmake check\n"
  ours = building("", commands)
  texts = [("3", building("", "")), ("4", ours), ("5", building("bash", "")), ("6", ours)]
  with_versions(texts, () => {
    fix = fix_guide(admin(), building("sh", commands))
    expect statuses(fix) == "3 draft, 4 draft, 5 conflict, 6 draft"
    for nth in 0..2 { expect fix.int_at("versions.{nth}.edits.0.line") == 5 }
  })
}

test "a line that each section has is corrected only under its own heading" {
  systems = ["Windows", "Linux", "macOS", "BSD"]
  (count, line) = (each(2, 3), "Run teh installer as root.")
  own = each(systems[..count])
  sections = systems.map(name => "## {name}|Unpack the package.|{line}|Start the server.")
  before = sections[..count].join("|")
  mended = sections.map(text => if text.contains(own) { right(text) } else { text })
  for first in 0..4 {
    for second in 0..4 {
      if second == first { continue }
      target = lines("{sections[first]}|{sections[second]}")
      if carry_between(lines(before), lines(mended[..count].join("|")), target) is :draft(needed) {
        expect edits.apply(target, needed) == lines("{mended[first]}|{mended[second]}")
      }
    }
  }
}
