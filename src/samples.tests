// Short pages for tests, in which each "|" ends a line.
import ./carry { Outcome }
import ./changes { Change }
import ./edits
import ./untouched { Untouched }

pub fn lines(text: Str) -> List<Text> { text.split('|').map(line => copy line) }

// Returns a sample as the service saves it.
pub fn as_page(text: Str) -> Text { "{text.replace("|", "\n")}\n" }

pub const install = "Install|Fetch the archive first|Then run teh installer as root"

pub fn fix(before: Str, after: Str) -> List<Change> {
  changes.describe(lines(before), edits.between(lines(before), lines(after)))
}

pub fn right(text: Str) -> Text { text.replace("teh", "the") }

// Breaks a paragraph after every `width` words.
pub fn wrapped(paragraph: Str, width: Int) -> Text {
  paragraph.words().list().chunks(width).map(line => "{line.join(" ")}|").join("")
}

// A page with these lines in the middle of it.
pub fn framed(middle: Str) -> Text {
  "# Upgrade|Fetch the archive from the site.|{middle}|"
    + "Reboot when it ends.|Check the log for errors."
}

// A page about signals. Each line of `middle` has to end with "|".
pub fn signals(middle: Str) -> Text {
  "# Signals||The server answers to these signals from the shell.|{middle}"
    + "Send each signal to the main process and never to a worker."
}

// Carries the fix that turns `before` into `after`.
pub fn carry_between(before: [Text], after: [Text], target: [Text]) -> Outcome {
  made = changes.describe(before, edits.between(before, after))
  carry.carry(made, Untouched(before, made), target)
}

// Returns the target once the fix is carried into it, or else what was found for each change.
pub fn carried(before: Str, after: Str, target: Str) -> Text {
  match carry_between(lines(before), lines(after), lines(target)) {
    :draft(needed) => edits.apply(lines(target), needed).join("|")
    :already_fixed => "already fixed"
    :conflict(findings) => findings
      .map(finding => match finding {
        :clear(_) => "clear"
        :already_fixed => "already fixed"
        :conflict(reason, _) => reason.name
      })
      .join(", ")
  }
}
