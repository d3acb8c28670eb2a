// Replacing runs of items in a list. The items are a page's lines, or a passage's words.
import diff

// Replaces `removed`, which begins at index `start`, with `added`.
pub data Edit { start: Size, removed: List<Text>, added: List<Text> }

pub fn Edit.end(self) -> Int { @start + @removed.size }

// Whether the edits are in order, don't overlap, and each removes just what's there.
pub fn fit(edits: [Edit], items: [Text]) -> Bool {
  edits.all(one => one.end() <= items.size and items[one.start..one.end()] == one.removed)
    and (every i in 1..edits.size { edits[i - 1].end() <= edits[i].start })
}

// An insertion comes before another edit that has the same start.
pub fn in_order(edits: [Edit]) -> List<Edit> {
  edits.sorted_by(one => (one.start, one.removed.size))
}

// Where the text that follows these edits begins.
spec fn resume_at(edits: [Edit]) -> Int {
  if edits.last() is some(one) { one.start + one.removed.size } else { 0 }
}

// The items up to the end of the last edit: the original's between the edits, and each edit's own.
spec fn edited_part(items: [Text], edits: [Edit]) -> [Text] {
  one = edits.last() else return []
  earlier = edits[..edits.size - 1]
  if not (resume_at(earlier) <= one.start <= items.size) { return [] }
  edited_part(items, earlier) + items[resume_at(earlier)..one.start] + one.added
}

// The items once the edits are made: everything outside the edits as it was, and nothing else.
pub spec fn applied(items: [Text], edits: [Edit]) -> [Text] {
  if not (0 <= resume_at(edits) <= items.size) { return [] }
  edited_part(items, edits) + items[resume_at(edits)..]
}

pub spec fn is_untouched(at: Int, edits: [Edit]) -> Bool {
  every one in edits { at < one.start or at >= one.start + one.removed.size }
}

// Where the item at this index ends up, once the edits before it have been made.
spec fn moved_to(at: Int, edits: [Edit]) -> Int {
  one = edits.last() else return at
  growth = if one.start + one.removed.size <= at { one.added.size - one.removed.size } else { 0 }
  moved_to(at, edits[..edits.size - 1]) + growth
}

pub fn apply(items: [Text], edits: [Edit]) -> List<Text> {
  require fit(edits, items)

  // Everything outside the edits is kept as it was, in order, and nothing else is added.
  claim result == applied(items, edits)

  // No item is lost or altered unless an edit names it.
  claim every index in 0..items.size {
    if is_untouched(index, edits) { result.get(moved_to(index, edits)) == some(items[index]) }
  }

  var edited = List<Text>(), done = 0
  for at, one in edits {
    // What's left of the original will follow on from what has been written.
    invariant every index in done..items.size {
      moved_to(index, edits[..at]) == index - done + edited.size
    }

    invariant every index in 0..done {
      if is_untouched(index, edits[..at]) {
        edited.get(moved_to(index, edits[..at])) == some(items[index])
      }
    }

    edited.extend(items[done..one.start])
    edited.extend(one.added)
    done = one.end()
  }

  edited.extend(items[done..])
  edited
}

// The same as `moved_to`, or none if the edits remove the item.
pub spec fn place_of(at: Int, edits: [Edit]) -> Int? {
  if is_untouched(at, edits) { moved_to(at, edits) } else { none }
}

// Returns the index that each item has once the edits are made, or none if they remove it.
pub fn new_places(items: [Text], edits: [Edit]) -> List<Int?> {
  require fit(edits, items)
  claim result.size == items.size
  claim every index, place in result { place == place_of(index, edits) }

  var places = List<Int?>(), shift = 0
  for at, one in edits {
    invariant places.size == resume_at(edits[..at])
    invariant every index in places.size..items.size {
      is_untouched(index, edits[..at]) and moved_to(index, edits[..at]) == index + shift
    }

    for index in places.size..one.start { places.push(index + shift) }
    places.grow_by(one.removed.size, none)
    shift += one.added.size - one.removed.size
  }

  for index in places.size..items.size { places.push(index + shift) }
  places
}

// How many more items there are once the edits are made.
pub spec fn growth(edits: [Edit]) -> Int { edits.sum(one => one.added.size - one.removed.size) }

proof fn size_of_edited_part(items: [Text], edits: [Edit]) {
  require fit(edits, items)
  claim edited_part(items, edits).size == resume_at(edits) + growth(edits)

  if not edits.is_empty() { size_of_edited_part(items, edits[..edits.size - 1]) }
}

proof fn later_edits_only_add(items: [Text], edits: [Edit], count: Int) {
  require fit(edits, items), 0 <= count <= edits.size
  claim edited_part(items, edits[..count]).is_prefix_of(edited_part(items, edits))

  if count < edits.size { later_edits_only_add(items, edits[..edits.size - 1], count) }
}

pub proof fn added_lines_are_there(items: [Text], edits: [Edit], at: Int) {
  require fit(edits, items), 0 <= at < edits.size

  spec from = edits[at].start + growth(edits[..at])
  claim 0 <= from and from + edits[at].added.size <= applied(items, edits).size
  claim applied(items, edits)[from..from + edits[at].added.size] == edits[at].added

  size_of_edited_part(items, edits[..at])
  later_edits_only_add(items, edits, at + 1)
}

// Returns the edits that take these back, once they've been applied.
pub fn undoing(edits: [Edit]) -> List<Edit> {
  var found = List<Edit>(), shift = 0
  for one in edits {
    found.push(Edit { start: one.start + shift, removed: one.added, added: one.removed })
    shift += one.added.size - one.removed.size
  }

  found
}

// Returns the edits that turn `before` into `after`. No two of them touch.
pub fn between(before: [Text], after: [Text]) -> List<Edit> {
  claim fit(result, before) and applied(before, result) == after

  // The edits are what lies between the items that the diff pairs up.
  var found = List<Edit>(), old_at: Size = 0, new_at: Size = 0
  for change in diff.items(before, after) {
    invariant fit(found, before) and resume_at(found) <= old_at
    invariant edited_part(before, found) + before[resume_at(found)..old_at] == after[..new_at]

    :same(i, j) = change else continue
    if i < old_at or j < new_at or before[i] != after[j] {
      panic("a diff pairs equal items in order")
    }

    if i > old_at or j > new_at {
      found.push(Edit {
        start: old_at,
        removed: copy before[old_at..i],
        added: copy after[new_at..j],
      })
    }

    (old_at, new_at) = (i + 1, j + 1)
  }

  if old_at < before.size or new_at < after.size {
    found.push(Edit { start: old_at, removed: copy before[old_at..], added: copy after[new_at..] })
  }

  found
}
