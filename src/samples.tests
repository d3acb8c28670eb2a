// Short pages for tests, in which each "|" ends a line.
import ./changes { Change }
import ./edits

pub fn lines(text: Str) -> List<Text> { text.split('|').map(line => copy line) }

pub fn fix(before: Str, after: Str) -> List<Change> {
  changes.describe(lines(before), edits.between(lines(before), lines(after)))
}
