import ./samples { carried, carry_between, lines, right, signals, wrapped }

table Command | text: Str {
  configure   | "./configure --prefix=/usr"
  make        | "make"
  check       | "make check"
  install     | "make install"
}

type Commands = List<Command> where 1 <= it.size <= 4

// A code block's commands in the writer's page and in the target, which may lack its lead-in.
data Block { ours: Commands, theirs: Commands, has_lead_in: Bool }

fn block(lead_in: Str, label: Str, commands: [Command]) -> Text {
  "{lead_in}```{label}|{commands.map(command => command.text).join("|")}|```||"
}

test "a line that differs from the corrected one only in its marks never stands in for it" {
  (ours, other) = each(("C++", "C#"), ("C", "C++"), ("x < 5", "x > 5"), ("-v", "--v"))
  (seconds, is_first, second_line) =
    (each(30, 60), each(true, false), each("", "Then try teh door.|"))
  sentence = "With @ the build waits # seconds for the server."
  passage = "{sentence.replace("#", "30").replace("@", ours)}|{second_line}"
  mended = right(passage.replace("30", "60"))
  line = sentence.replace("#", "{seconds}").replace("@", other)
  (above, below) = if is_first { ("", "Or else:|{line}|") } else { ("{line}|Or else:|", "") }
  (before, after) = (signals("{above}{passage}{below}"), signals("{above}{mended}{below}"))

  // The version has only the other line, in its own place or in the passage's.
  for theirs in ["{line}|", "  {line}|", "* {line}|", "{line} Yes.|", wrapped(line, 8)] {
    for rest in [second_line, right(second_line)] {
      for target in [signals(theirs + rest), signals("{above}{theirs}{rest}{below}")] {
        expect carry_between(lines(before), lines(after), lines(target)) is :conflict(_)
      }
    }
  }

  expect carried(before, after, before) == after
  expect carried(before, after, after) == "already fixed"
}

test "a label for one fence never goes on another" (first: Block, second: Block, is_first: Bool) {
  lead_ins = ["To build the program, run these commands in a shell:||", "Do this on each host:||"]
  var before = "## Build||", after = "## Build||", target = "## Build||"
  for at, one in [first, second] {
    (lead_in, is_fixed) = (lead_ins[at], (at == 0) == is_first)
    before.add(block(lead_in, "", one.ours))
    after.add(block(lead_in, if is_fixed { "sh" } else { "" }, one.ours))
    target.add(
      block(
        if one.has_lead_in { lead_in } else { "" },
        if is_fixed { "bash" } else { "" },
        one.theirs,
      )
    )
  }

  expect carry_between(lines(before), lines(after), lines(target)) is :conflict(_)
}

test "a line that each section has is corrected only under its own heading" {
  systems = ["Windows", "Linux", "macOS", "BSD"]
  (count, line) = (each(2, 3), "Run teh installer as root.")
  own = each(systems[..count])
  sections = systems.map(name => "## {name}|Unpack the package.|{line}|Start the server.")
  before = sections[..count].join("|")
  mended = sections.map(text => if text.contains(own) { right(text) } else { text })
  for first in 0..4 {
    for second in 0..4 {
      if second == first { continue }
      target = lines("{sections[first]}|{sections[second]}")
      if carry_between(lines(before), lines(mended[..count].join("|")), target) is :draft(needed) {
        expect edits.apply(target, needed) == lines("{mended[first]}|{mended[second]}")
      }
    }
  }
}
