// Where a draft's edits are once their page has changed, if that can be told for sure. An edit's
// stretch is the lines that it removes, with the line before and the line after. Its landmark is
// the nearest line, among those that it removes or above them, that has words and that the page has
// just once.
import ./edits { Edit }
import ./runs { Runs }
import ./words { has_words }

// A line that's in the page just once, and that the page's change removes and adds again.
data Jump { from: Int, to: Int }

// What one change did to a page. It's worked out once, for all of the drafts that wait there.
pub type Shift {
  pub readonly before: [Text],
  pub readonly after: [Text],
  pub readonly change: [Edit],
  places: List<Int?>,
  distances: List<Int?>,
  added: Set<Text>,
  old_runs: Runs,
  new_runs: Runs,
  jumps: List<Jump>,  // in order of `from`
}
  claim @places.size == @before.size
  claim every at, place in @places { place == edits.place_of(at, @change) }
  claim @distances.size == @before.size
  claim every at, found in @distances {
    if found is some(distance) { keeps_landmark(@change, @before, at, distance) }
  }

  claim every line: Text { @added.has(line) == adds(@change, line) }

// Whether the edits add this line, and it has words.
spec fn adds(made: [Edit], line: Text) -> Bool {
  has_words(line) and any one in made { one.added.has(line) }
}

// Returns whether each line could be a landmark.
fn landmarks_of(page: [Text]) -> List<Bool> {
  claim result.size == page.size
  claim every at in 0..page.size { not result[at] or is_landmark(page, at) }

  var first = Map<Text, Int>(), repeated = Set<Text>()
  for at, line in page {
    invariant every done in 0..at {
      repeated.has(page[done]) or first.get(page[done]) == some(done)
    }

    if first.has(line) { repeated.add(line) } else { first[line] = at }
  }

  page.map(line => has_words(line) and not repeated.has(line))
}

// Returns how far the change moves each line, or none unless it keeps all of the lines from that
// one's landmark down to it, in a row.
fn distances_of(page: [Text], change: [Edit]) -> List<Int?> {
  claim result.size == page.size
  claim every at, found in result {
    if found is some(distance) { keeps_landmark(change, page, at, distance) }
  }

  landmarks = landmarks_of(page)
  var distances = List<Int?>()
  for at, place in edits.new_places(page, change) {
    above: Int? = if at == 0 { 0 } else { distances[at - 1] }
    distance = place.map(to => to - at)
    distances.push(if landmarks[at] or distance == above { distance } else { none })
  }

  distances
}

// `after` is `before` with the change made.
pub fn Shift.new(before: [Text], change: [Edit], after: [Text]) -> Shift {
  claim result.before == before and result.change == change

  places = edits.new_places(before, change)
  added = Set.of(change.flat_map(one => one.added).filter(line => has_words(line)))
  (old_runs, new_runs) = (Runs(before), Runs(after))
  var jumps = List<Jump>()
  for from, place in places {
    if place is none
        and old_runs.only_place(before[from..from + 1]) is not none
        and new_runs.only_place(before[from..from + 1]) is some(to) {
      jumps.push(Jump { from, to })
    }
  }

  distances = distances_of(before, change)
  Shift { before, after, change, places, distances, added, old_runs, new_runs, jumps }
}

// Where a line is now. The page's start counts as line -1, and its end as the line after the last.
fn Shift.place(self, at: Int) -> Int? {
  if at == -1 { -1 } else if at == @before.size { @after.size } else { @places[at] }
}

// Whether the change keeps each line of the edit's stretch, in a page of this size, and those very
// lines are then the stretch of an edit at `start`.
spec fn keeps_stretch(change: [Edit], size: Int, one: Edit, start: Int) -> Bool {
  every at in 0..size {
    if one.start - 1 <= at <= one.start + one.removed.size {
      edits.place_of(at, change) is some(place) and place - start == at - one.start
    }
  }
}

// Whether this line has words, and the page has it just once.
spec fn is_landmark(page: [Text], at: Int) -> Bool {
  page.get(at) is some(line)
    and has_words(line)
    and every other, text in page { other == at or text != line }
}

// Whether the change keeps each line from the nearest landmark down to line `last`, or else from
// the page's start, and moves them all by `distance`.
spec fn keeps_landmark(change: [Edit], page: [Text], last: Int, distance: Int) -> Bool {
  every at in -1..=last {
    (any nearer in at + 1..=last { is_landmark(page, nearer) })
      or if at == -1 { distance == 0 } else { edits.place_of(at, change) == some(at + distance) }
  }
}

// Whether `moved` makes the same edits as `made`, to the very same lines and under the same
// landmarks, and adds no line that the change has added.
pub spec fn edits_same_lines(change: [Edit], page: [Text], made: [Edit], moved: [Edit]) -> Bool {
  moved.size == made.size and every at, one in made {
    moved[at].removed == one.removed
      and moved[at].added == one.added
      and keeps_stretch(change, page.size, one, moved[at].start)
      and keeps_landmark(
        change,
        page,
        one.start + one.removed.size - 1,
        moved[at].start - one.start,
      )
      and every line in one.added { not adds(change, line) }
  }
}

// Returns none if the change removed a line of the edit's stretch, or added one inside it.
fn Shift.new_start(self, one: Edit) -> Int? {
  claim if result is some(new_start) { keeps_stretch(@change, @before.size, one, new_start) }

  start = (try @place(one.start - 1)) + 1
  for at in one.start..one.end() + 1 {
    if @place(at) != some(start + at - one.start) { return none }
  }

  start
}

// Whether the edit is still under its landmark, with the same lines between, if it begins at
// `start`.
fn Shift.stays_with_landmark(self, one: Edit, start: Int) -> Bool {
  if one.end() == 0 { start == 0 } else { @distances[one.end() - 1] == some(start - one.start) }
}

// A stretch that has the page's start or end can only be there once.
fn Shift.changes_copies_of(self, one: Edit) -> Bool {
  if one.start == 0 or one.end() == @before.size { return false }
  stretch = @before[one.start - 1..one.end() + 1]
  @old_runs.count(stretch) != @new_runs.count(stretch)
}

// Two similar sections that change places are compared as if just their headings had moved, which
// would leave an edit in the wrong one. Its landmark catches that if the heading is the landmark.
// This catches the rest: a section that's known by a line below the edit, or by one above a
// landmark that the change has copied. It says whether the nearest jump, on either side, is now
// with another copy of all the lines from there through the edit's stretch.
fn Shift.is_swapped_with_copy(self, one: Edit, start: Int) -> Bool {
  next = @jumps.partition_point(jump => jump.from < one.start)
  nearest = @jumps[..next].last_items(1) + @jumps[next..].first_items(1)
  nearest.any(jump => {
    first = min(jump.from, max(one.start - 1, 0))
    end = max(jump.from + 1, min(one.end() + 1, @before.size))
    distance = jump.to - jump.from
    one.start + distance != start
      and first + distance >= 0
      and @after[first + distance..].first_items(end - first) == @before[first..end]
  })
}

// Returns a draft's edits as they are in the new page, or none if the draft goes stale.
pub fn Shift.renumber(self, made: [Edit]) -> List<Edit>? {
  require edits.fit(made, @before)
  claim if result is some(found) { edits_same_lines(@change, @before, made, found) }

  var moved = List<Edit>()
  for one in made {
    start = try @new_start(one)
    if @changes_copies_of(one) or one.added.any(line => @added.has(line)) { return none }
    if not @stays_with_landmark(one, start) or @is_swapped_with_copy(one, start) { return none }
    moved.push(Edit { ..one, start })
  }

  moved
}
