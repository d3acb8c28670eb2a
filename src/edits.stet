// Replacing runs of items in a list. The items are a page's lines, or a passage's words.
import diff

// Replaces `removed`, which begins at index `start`, with `added`.
pub data Edit { start: Size, removed: List<Text>, added: List<Text> }

pub fn Edit.end(self) -> Int { @start + @removed.size }

// Whether the edits are in order, don't overlap, and each removes just what's there.
pub fn fit(edits: [Edit], items: [Text]) -> Bool {
  edits.all(one => one.end() <= items.size and items[one.start..one.end()] == one.removed)
    and (every i in 1..edits.size { edits[i - 1].end() <= edits[i].start })
}

// An insertion comes before another edit that has the same start.
pub fn in_order(edits: [Edit]) -> List<Edit> {
  edits.sorted_by(one => (one.start, one.removed.size))
}

// Where the text that follows these edits begins.
spec fn resume_at(edits: [Edit]) -> Int {
  if edits.last() is some(one) { one.start + one.removed.size } else { 0 }
}

// The items up to the end of the last edit: the original's between the edits, and each edit's own.
spec fn edited_part(items: [Text], edits: [Edit]) -> [Text] {
  one = edits.last() else return []
  earlier = edits[..edits.size - 1]
  if not (resume_at(earlier) <= one.start <= items.size) { return [] }
  edited_part(items, earlier) + items[resume_at(earlier)..one.start] + one.added
}

spec fn is_untouched(at: Int, edits: [Edit]) -> Bool {
  every one in edits { at < one.start or at >= one.start + one.removed.size }
}

// Where the item at this index ends up, once the edits before it have been made.
spec fn moved_to(at: Int, edits: [Edit]) -> Int {
  one = edits.last() else return at
  growth = if one.start + one.removed.size <= at { one.added.size - one.removed.size } else { 0 }
  moved_to(at, edits[..edits.size - 1]) + growth
}

pub fn apply(items: [Text], edits: [Edit]) -> List<Text> {
  require fit(edits, items)

  // Everything outside the edits is kept as it was, in order, and nothing else is added.
  claim result == edited_part(items, edits) + items[resume_at(edits)..]

  // No item is lost or altered unless an edit names it.
  claim every index in 0..items.size {
    if is_untouched(index, edits) { result.get(moved_to(index, edits)) == some(items[index]) }
  }

  var edited = List<Text>(), done = 0
  for at, one in edits {
    // What's left of the original will follow on from what has been written.
    invariant every index in done..items.size {
      moved_to(index, edits[..at]) == index - done + edited.size
    }

    invariant every index in 0..done {
      if is_untouched(index, edits[..at]) {
        edited.get(moved_to(index, edits[..at])) == some(items[index])
      }
    }

    edited.extend(items[done..one.start])
    edited.extend(one.added)
    done = one.end()
  }

  edited.extend(items[done..])
  edited
}

// Returns the edits that take these back, once they've been applied.
pub fn undoing(edits: [Edit]) -> List<Edit> {
  var found = List<Edit>(), shift = 0
  for one in edits {
    found.push(Edit { start: one.start + shift, removed: one.added, added: one.removed })
    shift += one.added.size - one.removed.size
  }

  found
}

// Returns the edits that turn `before` into `after`. No two of them touch.
pub fn between(before: [Text], after: [Text]) -> List<Edit> {
  var found = List<Edit>(), passed = 0
  for run in diff.items(before, after).chunks_by(change => change is :same(_, _)) {
    var one = Edit { start: passed, removed: [], added: [] }
    for change in run {
      match change {
        :same(_, _) => {}
        :removed(at) => one.removed.push(before[at])
        :added(at) => one.added.push(after[at])
      }

      if change is not :added(_) { passed += 1 }
    }

    if run[0] is not :same(_, _) { found.push(one) }
  }

  found
}
