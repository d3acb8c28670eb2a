// What a writer changed, in the form that's looked for in other versions.
import ./edits { Edit }
import ./passages { Haystack, Match, Passage }
import ./reword

// A passage as it reads before or after the fix. If the writer's own page has another place much
// like it, `lookalike_misses` is how closely that matches. A match in another version that's no
// better may well be that other place.
pub data Wording { passage: Passage, lookalike_misses: Int? }

// One run of changed lines, which begins at index `start` of the writer's page.
pub data Change { start: Size, mistaken: Wording, corrected: Wording }

pub fn Change.original_edit(self) -> Edit {
  Edit { start: @start, removed: @mistaken.passage.lines, added: @corrected.passage.lines }
}

pub fn Change.wording(self, is_corrected: Bool) -> read Wording {
  if is_corrected { @corrected } else { @mistaken }
}

pub fn Change.is_insertion(self) -> Bool {
  @mistaken.passage.is_gap() and not @corrected.passage.is_gap()
}

pub fn Change.is_deletion(self) -> Bool {
  @corrected.passage.is_gap() and not @mistaken.passage.is_gap()
}

// Returns a version's lines as the fix would leave them, or none if it can't be made there.
pub fn Change.made_in(self, lines: [Text]) -> List<Text>? {
  reword.merge(@mistaken.passage.lines, @corrected.passage.lines, lines)
}

// Returns a version's lines with the mistake put back, or none if they don't have the fix.
pub fn Change.undone_in(self, lines: [Text]) -> List<Text>? {
  reword.merge(@corrected.passage.lines, @mistaken.passage.lines, lines)
}

// The lines that a change takes up in the writer's page, before or after the fix.
type Site { lines: [Text], page: read Haystack, start: Int, end: Int }

fn wording(site: Site, opposite: Site) -> Wording {
  claim 0 <= site.start <= site.end <= site.lines.size
  claim result.passage.lines == site.lines[site.start..site.end]

  passage = passages.cut(site.lines, site.start, site.end)
  others = passages.search(passage, site.page).filter(found => found.start != site.start)
    + passages.search(passage, opposite.page)
      .filter(found => found.end < opposite.start or found.start > opposite.end)

  lookalikes = others.filter(found => found.is_solid)
  Wording { passage, lookalike_misses: lookalikes.map(found => found.misses).min() }
}

// Describes each of the edits that a writer made to `before`.
pub fn describe(before: [Text], made: [Edit]) -> List<Change> {
  claim result.size == made.size
  claim every at in 0..made.size { result[at].original_edit() == made[at] }

  after = edits.apply(before, made)
  (old_page, new_page) = (Haystack(before), Haystack(after))
  var found = List<Change>(), shift = 0
  for at, one in made {
    invariant found.size == at and every i in 0..at { found[i].original_edit() == made[i] }
    invariant shift == edits.growth(made[..at])

    proof edits.added_lines_are_there(before, made, at)
    new_start = one.start + shift
    was = Site { lines: before, page: old_page, start: one.start, end: one.end() }
    now = Site { lines: after, page: new_page, start: new_start, end: new_start + one.added.size }
    found.push(Change {
      start: one.start,
      mistaken: wording(was, now),
      corrected: wording(now, was),
    })

    shift += one.added.size - one.removed.size
  }

  found
}
