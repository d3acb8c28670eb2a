// A page's text. It's always whole lines that each end with LF, so that a writer whose editor uses
// CR LF, or drops the last line break, doesn't seem to have changed anything.
import codec
import error
import sha256
import server/store
import ./edits { Edit }

const max_bytes = 256 * 1024
const max_lines = 10_000

// The revision is a hash of the text. A caller sends it back to say which text they worked from.
pub type Body { pub readonly text: Text, pub readonly revision: Text }
  claim @text == "" or @text.ends_with("\n")

pub Body is store.Row, Equal

// The text that has just these lines.
pub spec fn joined(lines: [Text]) -> [u8] { lines.flat_map(line => line.bytes + ['\n']) }

pub fn lines_of(text: Str) -> List<Text> { text.lines().map(line => copy without_returns(line)) }

fn without_returns(line: Str) -> Str {
  var end = line.size
  while end > 0 and line[end - 1] == '\r' { end -= 1 }
  line[..end]
}

// Whether this would still be just one line, and the same one, once it's saved.
pub fn is_one_line(text: Str) -> Bool { not text.has('\n') and not text.ends_with("\r") }

fn text_of(lines: [Text]) -> Text {
  claim result == joined(lines)

  var text = ""
  for line in lines { text.add("{line}\n") }
  text
}

// Fails if the page would be too large. No line may have a line break in it.
pub fn of_lines(lines: [Text]) -> Body {
  claim if succeeds { result.text == joined(lines) }

  if lines.size > max_lines or lines.sum(line => line.size + 1) > max_bytes {
    fail error.new(413, "a page has at most 256 KiB and 10,000 lines", code: "page_too_large")
  }

  text = text_of(lines)
  Body { revision: codec.hex(sha256.sha256(text)[..16]), text }
}

pub fn parse(text: Str) -> Body { of_lines(lines_of(text)) }

// This doesn't use `lines_of`, which would drop a byte order mark from the first line.
pub fn Body.lines(self) -> List<Text> {
  claim joined(result) == @text

  var found = List<Text>(), start = 0
  while @text[start..].find('\n') is some(size) {
    // The lines so far are the text so far, and the text ends with a line break.
    invariant joined(found) == @text[..start]

    found.push(@text[start..start + size])
    start += size + 1
  }

  found
}

pub fn Body.check_revision(self, revision: Str) {
  if revision != @revision {
    fail error.conflict("the page has changed since that revision", code: "page_changed")
  }
}

// Whether these edits fit the page, and `other` is the page with them made and nothing else
// changed.
pub spec fn Body.becomes(self, made: [Edit], other: Body) -> Bool {
  edits.fit(made, @lines()) and other.text == joined(edits.applied(@lines(), made))
}

pub fn Body.is_edited_into(self, made: [Edit], other: Body) -> Bool {
  claim result == @becomes(made, other)

  lines = @lines()
  edits.fit(made, lines) and other.text == text_of(edits.apply(lines, made))
}
